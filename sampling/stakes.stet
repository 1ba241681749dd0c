// Finds the boundaries that a point is on, without asking each of the rims that coincide there.

part of territory

// Drops the rims that have no stake in a point. One that has is enough for its whole boundary, and
// `known` is a holder that's known to have one.
fn Territory.keep_stakes(
  self,
  edit holders: List<Int>,
  known: Int?,
  point: Point,
  margin: F64,
  edit beside: Hits,
) {
  proved require every index in holders { 0 <= index < @layout.patches.size }
  proved require if known is some(index) {
    holders.has(index) and @has_stake_at(index, point, margin)
  }

  claim @stand_in_for(holders, @with_stakes(old holders, point, margin))
  claim if known is some(index) { holders.has(index) }

  var found = known, buried: Steps? = none
  holders.retain(holder => {
    if holder == known or not @has_interior(holder) { return true }
    if @share_a_term(holder, known) or @share_a_term(holder, found) { return false }

    // Rims that coincide mostly take the very same steps.
    steps = @steps_off(holder, point, margin)
    if buried is some(last) and last.are_like(steps) { return false }
    if @has_stake(holder, point, margin, edit beside) {
      found = holder
      return true
    }

    if @is_buried(steps, margin, edit beside) { buried = steps }
    false
  })
}

fn Territory.share_a_term(self, index: Int, other: Int?) -> Bool {
  other is some(own) and @layout.patches[own].term == @layout.patches[index].term
}

// Where a step each way off a rim ends, and the term of its boundary.
data Steps { term: Size, ahead: Point, behind: Point }

fn Steps.are_like(self, other: Steps) -> Bool {
  @term == other.term
    and ((is_same(@ahead, other.ahead) and is_same(@behind, other.behind))
      or (is_same(@ahead, other.behind) and is_same(@behind, other.ahead)))
}

fn is_same(a: Point, b: Point) -> Bool {
  claim if result { identical(a, b) }

  a.x.bits() == b.x.bits() and a.y.bits() == b.y.bits() and a.z.bits() == b.z.bits()
}

fn Territory.steps_off(self, rim: Int, point: Point, margin: F64) -> Steps {
  patch = @layout.patches[rim]
  interior = @interiors[patch.term] else panic("it's a rim")
  normal = patch.element.normal(point, interior.up) else panic("no rim has such a part")
  step = normal * reach(margin)
  Steps { term: patch.term, ahead: point + step, behind: point - step }
}

// Whether the steps both end inside their boundary, or both outside.
fn Territory.is_buried(self, steps: Steps, margin: F64, edit hits: Hits) -> Bool {
  interior = @interiors[steps.term] else panic("it's a rim's")
  interior.has(steps.ahead, margin, edit hits) == interior.has(steps.behind, margin, edit hits)
}

fn Interior.has(self, point: Point, margin: F64, edit hits: Hits) -> Bool {
  claim result == (@owner_at(point, margin) is not none)

  @layout.find(point, margin, none, edit hits)
  @layout.owner(edit hits) is not none
}

// Whether the patches are some of `all`, and leave out only rims whose boundaries they have.
spec fn Territory.stand_in_for(self, patches: [Int], all: [Int]) -> Bool {
  (every index in patches { all.has(index) }) and every index in all {
    patches.has(index)
      or (@is_rim(index) and any other in patches {
        @layout.patches.get(other)?.term == @layout.patches.get(index)?.term
      })
  }
}

// Patches that stand in for others give each term the same fate.
proof fn stand_ins_agree(territory: Territory, patches: [Int], all: [Int]) {
  require territory.stand_in_for(patches, all)

  spec roles = territory.layout.roles
  spec ours = territory.layout.terms_of(patches)
  spec theirs = territory.layout.terms_of(all)

  claim first_source(roles, ours) == first_source(roles, theirs)
  claim every term in 0..roles.size {
    is_source(roles, ours, 0, term) == is_source(roles, theirs, 0, term)
  }

  only_members_matter(roles, ours, theirs, 0)
}
