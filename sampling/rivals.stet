// Chooses among the rims of one boundary that have stakes in the same face.
//
// Each is judged where it lies, and they're put in one order, so the first keeps its points and its
// *rivals* give way to it. Only the one that keeps its point has to ask all the rest.
//
// A subtracted shape's rim is only tried in its window, so no rim gives way to it elsewhere. If it
// comes first there, it still labels the point.

part of territory

// A rim with a stake is within a step of where the inside ends, and a rival may be as far beyond.
fn Territory.find_rivals(self, drawn: Int, point: Point, ours: Stake, edit hits: Hits) {
  proved require 0 <= drawn < @layout.patches.size

  claim hits.patches == @rivals(drawn, point, ours.margin)

  @layout.find(point, 2.0 * ours.margin, drawn, edit hits)
}

// Whether another rim of the same boundary stands for the face that this point is on.
fn Territory.gives_way(
  self,
  drawn: Int,
  point: Point,
  ours: Stake,
  rivals: [Int],
  edit across: Hits,
  edit beside: Hits,
) -> Bool {
  proved require 0 <= drawn < @layout.patches.size
  proved require rivals == @rivals(drawn, point, ours.margin)
  proved require identical(@stake_at(drawn, point, ours.margin), ours)

  claim result
    == any rival in @rivals(drawn, point, ours.margin) { @beats(rival, drawn, point, ours.margin) }

  // Of rims that are alike, each beats the next, so the nearest earlier ones are tried first.
  for at, rival in reverse rivals {
    invariant every other in rivals[at..] {
      other >= drawn or not @beats(other, drawn, point, ours.margin)
    }

    if rival >= drawn { continue }
    if @gives_way_to(rival, drawn, point, ours, edit across, edit beside) { return true }
  }

  for rival in rivals {
    if rival < drawn { continue }
    if @gives_way_to(rival, drawn, point, ours, edit across, edit beside) { return true }
  }

  false
}

fn Territory.gives_way_to(
  self,
  rival: Int,
  drawn: Int,
  point: Point,
  ours: Stake,
  edit across: Hits,
  edit beside: Hits,
) -> Bool {
  proved require 0 <= rival < @layout.patches.size
  proved require identical(@stake_at(drawn, point, ours.margin), ours)

  claim result == @beats(rival, drawn, point, ours.margin)

  foot = @layout.patches[rival].element.foot(point) else return false  // It's a zone.
  @tries(rival, foot) and @loses_to(rival, drawn, point, ours, edit across, edit beside)
}

// Returns the rim that labels a point that counts, and the point on it. No rival that's tried here
// came before the rim that was drawn, but one whose window ends short of here may.
fn Territory.label_of(
  self,
  drawn: Int,
  point: Point,
  rivals: [Int],
  edit across: Hits,
  edit beside: Hits,
) -> Spot {
  proved require 0 <= drawn < @layout.patches.size
  proved require rivals == @rivals(drawn, point, @margin_at(drawn, point))

  claim @may_label(result, drawn, point)

  var best = Spot { patch: drawn, point }
  if @window(@layout.patches[drawn]) is none { return best }
  for rival in rivals {
    foot = @layout.patches[rival].element.foot(point) else continue  // It's a zone.
    if @tries(rival, foot) { continue }
    margin = @find_holders(best.patch, best.point, edit across)
    ours = @stake(best.patch, best.point, margin, edit across)
      else panic("only a rim with a stake has rivals")
    if @loses_to(rival, best.patch, best.point, ours, edit across, edit beside) {
      best = Spot { patch: rival, point: foot }
    }
  }

  best
}

// `ours` is the stake of the rim that was drawn.
fn Territory.loses_to(
  self,
  rival: Int,
  drawn: Int,
  point: Point,
  ours: Stake,
  edit across: Hits,
  edit beside: Hits,
) -> Bool {
  proved require 0 <= rival < @layout.patches.size
  proved require identical(@stake_at(drawn, point, ours.margin), ours)

  claim result == @comes_before(rival, drawn, point, ours.margin)
  claim if result {
    @layout.patches.get(drawn)?.term == @layout.patches[rival].term
  }

  patch = @layout.patches[rival]
  if rival == drawn or patch.term != @layout.patches[drawn].term { return false }
  foot = patch.element.foot(point) else panic("no rim has such a part")
  their_margin = @find_holders(rival, foot, edit across)
  theirs = @stake(rival, foot, their_margin, edit across) else return false
  theirs.faces_with(ours)
    and (theirs.outranks(ours) or (not ours.outranks(theirs) and rival < drawn))
    and (not @layout.has_cutters_or_masks
      or @is_left_across(rival, point, edit across, edit beside))
}

// Whether they're within 60 degrees. If not, they're two sides of a wall, a gap or a corner, and
// each is a face of its own.
fn Stake.faces_with(self, other: Stake) -> Bool { @outward.dot(other.outward) > 0.5 }

// The narrower margin comes first, since that rim might not look far enough to find the other.
fn Stake.outranks(self, other: Stake) -> Bool {
  @margin < other.margin or (@margin == other.margin and Int(@face) < Int(other.face))
}
