// Decides whether a point of a rim is on its boundary.
//
// A boundary is drawn from the rims of all the shapes that it encloses. A rim has a *stake* in a
// point if the enclosed region is on just one side of it there, which a short step each way tells.
//
// Each step is a search among all the shapes there, so where hundreds of rims coincide, an attempt
// has to get by with the stakes of just a few.

part of territory

// What a rim is to its boundary, at a point. The first case has the best right to label it.
type Face =
  // It's the end of the piece that the boundary has just inside it.
  | own
  // It's the rim of a shape that was subtracted, or is in a mask.
  | cut
  // It's the rim of a kept shape that's been cut away there, or that an earlier one overlaps.
  | spare
  // It's the rim of a shape that's thinner there than the step.
  | thin

// A rim's standing at a point where its boundary's inside ends, as a step of this margin found it.
data Stake { margin: F64, face: Face, outward: Point }

fn Territory.has_interior(self, index: Int) -> Bool {
  claim result == @is_rim(index)

  @interiors[@layout.patches[index].term] is not none
}

// Only a rim may have no stake in a point that it holds.
fn Territory.has_stake(self, index: Int, point: Point, margin: F64, edit hits: Hits) -> Bool {
  claim result == @has_stake_at(index, point, margin)

  @interiors[@layout.patches[index].term] is none
    or @stake(index, point, margin, edit hits) is not none
}

// Returns none unless the patch is a rim that has a stake in this point.
fn Territory.stake(self, rim: Int, point: Point, margin: F64, edit hits: Hits) -> Stake? {
  claim identical(result, @stake_at(rim, point, margin))

  steps = try @steps_off(rim, point, margin)
  if @take_steps(rim, point, margin, steps, edit hits) is :stake(found) { found } else { none }
}

// A step each way off a point of a rim, and where the two end. `term` is the rim's boundary.
data Steps { term: Size, normal: Point, step: Point, ahead: Point, behind: Point }

// Returns none unless the patch is a rim.
fn Territory.steps_off(self, rim: Int, point: Point, margin: F64) -> Steps? {
  patch = @layout.patches[rim]
  interior = try @interiors[patch.term]
  normal = patch.element.normal(point, interior.up) else panic("no rim has such a part")
  step = normal * gap_of(margin)
  Steps { term: patch.term, normal, step, ahead: point + step, behind: point - step }
}

// What a rim's steps find.
type Finding =
  // Both end in the interior, or both outside it. So no rim that takes these steps has a stake.
  | buried
  // The interior ends there, but the rim's own piece doesn't, and mustn't lend it its label.
  | bystander
  | stake(Stake)

// A call of this adds about a hundredth to the work of drawing from a boundary.
inline fn Territory.take_steps(
  self,
  rim: Int,
  point: Point,
  margin: F64,
  steps: Steps,
  edit hits: Hits,
) -> Finding {
  proved require 0 <= rim < @layout.patches.size
  proved require identical(@steps_off(rim, point, margin), steps)

  claim if result is :stake(found) {
    identical(@stake_at(rim, point, margin), found)
  } else {
    @stake_at(rim, point, margin) is none
  }

  claim if result is :buried { @are_buried(steps, margin) }

  interior = @interiors[steps.term] else panic("only a rim takes steps")
  piece = @layout.patches[rim].piece - interior.first_piece
  ahead = interior.probe(piece, steps.ahead, margin, edit hits)
  behind = interior.probe(piece, steps.behind, margin, edit hits)
  if (ahead.owner is none) == (behind.owner is none) { return :buried }

  face: Face = if ahead.is_in_piece == behind.is_in_piece {
    if not interior.ends_nearer(piece, point, steps.step, margin, edit hits) { return :bystander }
    :thin
  } else if (ahead.owner else behind.owner) == piece {
    :own
  } else if interior.layout.roles[piece] is :kept {
    :spare
  } else {
    :cut
  }

  outward = if ahead.owner is none { steps.normal } else { -steps.normal }
  :stake(Stake { margin, face, outward })
}

// Drops the rims that have no stake in a point. One that has is enough for its whole boundary, and
// `known` is a holder that's known to have one.
fn Territory.keep_stakes(
  self,
  edit holders: List<Int>,
  known: Int?,
  point: Point,
  margin: F64,
  edit beside: Hits,
) {
  proved require every index in holders { 0 <= index < @layout.patches.size }
  proved require if known is some(index) {
    holders.has(index) and @has_stake_at(index, point, margin)
  }

  claim @stand_in_for(holders, @with_stakes(old holders, point, margin))
  claim if known is some(index) { holders.has(index) }

  // Most points are on no other rim, and this saves making a list for them.
  if holders.all(holder => holder == known or not @has_interior(holder)) { return }

  var kept = List<Int>(), buried: Steps? = none
  for at, holder in holders {
    invariant every index in holders[..at] {
      kept.has(index) or (index != known and @is_needless(index, kept, known, point, margin))
    }

    if holder == known or not @has_interior(holder) {
      kept.push(holder)
    } else if not (@share_a_term(holder, known) or @share_a_term(holder, kept.last())) {
      if @has_stake_after(edit buried, holder, point, margin, edit beside) { kept.push(holder) }
    }
  }

  holders = kept
}

// Whether a patch has no stake, or is a rim of a boundary that's already known to have one.
spec fn Territory.is_needless(
  self,
  index: Int,
  kept: [Int],
  known: Int?,
  point: Point,
  margin: F64,
) -> Bool {
  not @has_stake_at(index, point, margin)
    or (@is_rim(index)
      and ((known is some(own) and @term_of(own) == @term_of(index))
        or any other in kept { @term_of(other) == @term_of(index) }))
}

spec fn Territory.term_of(self, index: Int) -> Size? { @layout.patches.get(index)?.term }

fn Territory.share_a_term(self, index: Int, other: Int?) -> Bool {
  other is some(own) and @layout.patches[own].term == @layout.patches[index].term
}

// Like `has_stake`, for a rim. Those that coincide mostly take the very same steps, so it remembers
// the last that were found not to cross the boundary.
fn Territory.has_stake_after(
  self,
  edit buried: Steps?,
  rim: Int,
  point: Point,
  margin: F64,
  edit hits: Hits,
) -> Bool {
  proved require if buried is some(steps) { @are_buried(steps, margin) }

  claim result == @has_stake_at(rim, point, margin)
  claim if buried is some(steps) { @are_buried(steps, margin) }

  steps = @steps_off(rim, point, margin) else panic("it's a rim")
  if buried is some(last) and last.are_like(steps) { return false }
  finding = @take_steps(rim, point, margin, steps, edit hits)
  if finding is :buried { buried = steps }
  finding is :stake(_)
}

fn Steps.are_like(self, other: Steps) -> Bool {
  @term == other.term
    and ((is_same(@ahead, other.ahead) and is_same(@behind, other.behind))
      or (is_same(@ahead, other.behind) and is_same(@behind, other.ahead)))
}

fn is_same(a: Point, b: Point) -> Bool {
  claim if result { identical(a, b) }

  a.x.bits() == b.x.bits() and a.y.bits() == b.y.bits() and a.z.bits() == b.z.bits()
}

// Whether the steps both end inside their boundary, or both outside.
spec fn Territory.are_buried(self, steps: Steps, margin: F64) -> Bool {
  @interiors.get(steps.term) is some(some(interior))
    and (interior.owner_at(steps.ahead, margin) is none)
      == (interior.owner_at(steps.behind, margin) is none)
}

// Whether the patches are some of `all`, and leave out only rims whose boundaries they have.
spec fn Territory.stand_in_for(self, patches: [Int], all: [Int]) -> Bool {
  opaque

  (every index in patches { all.has(index) }) and every index in all {
    patches.has(index)
      or (@is_rim(index) and any other in patches { @term_of(other) == @term_of(index) })
  }
}

// A mask passes all of a term's patches or none, so those that it passes still stand in.
proof fn stand_ins_pass(
  territory: Territory,
  patches: [Int],
  all: [Int],
  point: Point,
  margin: F64,
  kind: PointKind,
) {
  require territory.stand_in_for(patches, all)

  claim territory.stand_in_for(
    territory.passed(patches, point, margin, kind),
    territory.passed(all, point, margin, kind),
  )

  prove every index in all {
    every other in patches {
      if territory.term_of(other) == territory.term_of(index) {
        territory.is_passed(other, point, margin, kind)
          == territory.is_passed(index, point, margin, kind)
      }
    }
  }
}

// Patches that stand in for others give each term the same fate.
proof fn stand_ins_agree(territory: Territory, patches: [Int], all: [Int]) {
  require territory.stand_in_for(patches, all)

  spec roles = territory.layout.roles
  spec ours = territory.layout.terms_of(patches)
  spec theirs = territory.layout.terms_of(all)

  claim first_source(roles, ours) == first_source(roles, theirs)
  claim every term in 0..roles.size {
    is_source(roles, ours, 0, term) == is_source(roles, theirs, 0, term)
  }

  only_members_matter(roles, ours, theirs, 0)
}
