// Which patch a point belongs to, worked out slowly, by asking every patch. `Territory.settle` is
// proved to agree.

part of territory

// Whether a point that was drawn from a patch belongs to it.
pub spec fn Territory.owns(self, drawn: Int, point: Point) -> Bool {
  opaque

  0 <= drawn < @layout.patches.size and (@is_tiled or @wins(drawn, point))
}

// The patch is tried there and is in the region. No earlier one hides it, and no rim of its own
// boundary does.
spec fn Territory.wins(self, drawn: Int, point: Point) -> Bool {
  require 0 <= drawn < @layout.patches.size

  margin = @margin_at(drawn, point)
  @is_tried(drawn, point)
    and @stands(drawn, point)
    and not @is_hidden(drawn, point)
    and if @is_rim(drawn) {
      every rival in @rivals(drawn, point, margin) { not @beats(rival, drawn, point, margin) }
    }
}

// The patch has a stake in the point, and its term is kept and isn't cut away there.
spec fn Territory.stands(self, index: Int, point: Point) -> Bool {
  opaque

  require 0 <= index < @layout.patches.size

  stakes = @stakes_at(index, point)
  stakes.has(index)
    and is_source(@layout.roles, @layout.terms_of(stakes), 0, @layout.patches[index].term)
}

spec fn Territory.stands_across(self, index: Int, point: Point) -> Bool {
  opaque

  @layout.patches.get(index) is some(patch) and @stands(index, patch.element.foot(point) else point)
}

spec fn Territory.is_hidden(self, drawn: Int, point: Point) -> Bool {
  opaque

  require 0 <= drawn < @layout.patches.size

  (patch, earlier) = (@layout.patches[drawn], @earlier_holders(drawn, point))
  if earlier.is_empty() {
    false
  } else if @is_layered(earlier, point, @margin_at(drawn, point)) {
    any other in earlier {
      @may_be_left_near(other, point, @margin_at(drawn, point)) and @stands_across(other, point)
    }
  } else {
    first_source(@layout.roles, @layout.terms_of(@stakes_at(drawn, point))) != patch.term
      or any other in earlier { @layout.patches.get(other)?.term == patch.term }
  }
}

spec fn Territory.may_be_left_near(self, index: Int, point: Point, margin: F64) -> Bool {
  opaque

  patch = @layout.patches.get(index) else return false
  window = @within_windows.get(patch.piece) else return true
  @is_tried(index, point) or window.bounds.expand(gap_of(margin)).contains_point(point)
}

spec fn Territory.earlier_holders(self, drawn: Int, point: Point) -> [Int] {
  require 0 <= drawn < @layout.patches.size

  holders = @layout.holders(point, @layout.patches[drawn].margin, drawn)
  holders.filter(other => @is_earlier(other, drawn))
}

spec fn Territory.is_earlier(self, other: Int, drawn: Int) -> Bool {
  opaque

  @layout.patches.get(other)?.term is some(theirs)
    and @layout.patches.get(drawn)?.term is some(ours)
    and (theirs < ours or (theirs == ours and other < drawn and not @is_rim(drawn)))
    and @layout.roles.get(theirs) == :kept
}

spec fn Territory.is_layered(self, earlier: [Int], point: Point, margin: F64) -> Bool {
  opaque

  if not @higher_masks.is_empty() { return true }
  may_differ = any other in earlier {
    (@layout.has_cutters_or_masks or @is_rim(other))
      and @layout.patches.get(other) is some(patch)
      and patch.element.foot(point) is not none
  }

  may_differ and any index in @layout.holders(point, 2.0 * margin, none) {
    is_clear(@layout.patches[index], point)
  }
}

spec fn Territory.stakes_at(self, index: Int, point: Point) -> [Int] {
  require 0 <= index < @layout.patches.size

  holders = @layout.holders(point, @layout.patches[index].margin, index)
  stakes = @with_stakes(holders, point, @margin_at(index, point))
  if @higher_masks.is_empty() { return stakes }
  @passed(stakes, point, @layout.patches[index].margin, :unsnapped)
}

// A snapped point is often right on a mask's edge or corner, so it's judged with more care there.
spec type PointKind = unsnapped | snapped

spec fn Territory.passed(
  self,
  holders: [Int],
  point: Point,
  margin: F64,
  kind: PointKind,
) -> [Int] {
  holders.filter(holder => @is_passed(holder, point, margin, kind))
}

// A mask of higher dimension has to hold the point itself, and not just have it in its zone.
spec fn Territory.is_passed(self, index: Int, point: Point, margin: F64, kind: PointKind) -> Bool {
  opaque

  patch = @layout.patches.get(index) else return false
  mask = @higher_masks.get(patch.term) else return true
  if kind is :snapped { mask.holds_snapped(point, margin) } else { mask.holds(point, margin) }
}

spec fn widest_margin(patches: [Patch], indexes: [Int]) -> F64 {
  last = indexes.last() else return 0.0
  max(widest_margin(patches, indexes[..indexes.size - 1]), patches.get(last)?.margin else 0.0)
}

// Whether the patch is part of a boundary that may bury it.
spec fn Territory.is_rim(self, index: Int) -> Bool {
  @layout.patches.get(index) is some(patch) and @interiors.get(patch.term) is some(some(_))
}

// Leaves out the rims that aren't on their boundaries here.
spec fn Territory.with_stakes(self, holders: [Int], point: Point, margin: F64) -> [Int] {
  holders.filter(index => @has_stake_at(index, point, margin))
}

spec fn Territory.has_stake_at(self, index: Int, point: Point, margin: F64) -> Bool {
  opaque

  not @is_rim(index) or @stake_at(index, point, margin) is not none
}

spec fn Territory.rivals(self, drawn: Int, point: Point, margin: F64) -> [Int] {
  @layout.holders(point, 2.0 * margin, drawn)
}

spec fn Territory.window_of(self, patch: Patch) -> Bounds? {
  opaque

  if @within_windows.get(patch.piece) is some(window) { return window.bounds }
  interior = try (try @interiors.get(patch.term))
  try interior.cutter_windows.get(patch.piece - interior.first_piece)
}

spec fn Territory.is_tried(self, index: Int, point: Point) -> Bool {
  opaque

  patch = @layout.patches.get(index) else return false
  window = @window_of(patch) else return true
  window.contains_point(point)
}

// A point keeps its patch, or goes straight across to one of the same term that isn't tried there.
pub spec fn Territory.may_label(self, spot: Spot, drawn: Int, point: Point) -> Bool {
  @layout.patches.get(spot.patch) is some(patch)
    and @layout.patches.get(drawn)?.term == patch.term
    and ((spot.patch == drawn and identical(spot.point, point))
      or (not @is_tried(spot.patch, spot.point)
        and identical(patch.element.foot(point), spot.point)))
}

spec fn Territory.beats(self, rival: Int, drawn: Int, point: Point, margin: F64) -> Bool {
  opaque

  @layout.patches.get(rival) is some(patch)
    and patch.element.foot(point) is some(foot)
    and @is_tried(rival, foot)
    and @comes_before(rival, drawn, point, margin)
}

// A rival is judged at its own point, just as it would be if that point had been drawn.
spec fn Territory.comes_before(self, rival: Int, drawn: Int, point: Point, margin: F64) -> Bool {
  opaque

  rival != drawn
    and @layout.patches.get(rival) is some(patch)
    and @layout.patches.get(drawn)?.term == patch.term
    and patch.element.foot(point) is some(foot)
    and @own_stake(rival, foot) is some(theirs)
    and @stake_at(drawn, point, margin) is some(ours)
    and theirs.faces_with(ours)
    and (theirs.outranks(ours) or (not ours.outranks(theirs) and rival < drawn))
    and (not @layout.has_cutters_or_masks or @stands_across(rival, point))
}

spec fn Territory.margin_at(self, index: Int, point: Point) -> F64 {
  require 0 <= index < @layout.patches.size

  widest_margin(@layout.patches, @layout.holders(point, @layout.patches[index].margin, index))
}

spec fn Territory.own_stake(self, rim: Int, point: Point) -> Stake? {
  require 0 <= rim < @layout.patches.size

  @stake_at(rim, point, @margin_at(rim, point))
}

spec fn Territory.stake_at(self, rim: Int, point: Point, margin: F64) -> Stake? {
  opaque

  patch = try @layout.patches.get(rim)
  interior = try (try @interiors.get(patch.term))
  normal = try patch.element.normal(point, interior.up)
  (step, piece) = (normal * gap_of(margin), patch.piece - interior.first_piece)
  (inside, outward) = match (
    interior.owner_at(point + step, margin),
    interior.owner_at(point - step, margin),
  ) {
    (some(ahead), none) => (ahead, -normal)
    (none, some(behind)) => (behind, normal)
    else => return none
  }

  Stake { margin, face: try interior.face_of(piece, inside, point, step, margin), outward }
}

spec fn Interior.face_of(
  self,
  piece: Int,
  inside: Int,
  point: Point,
  step: Point,
  margin: F64,
) -> Face? {
  if @piece_ends(piece, point, step, margin) {
    if inside == piece { :own } else if @layout.roles.get(piece) == :kept { :spare } else { :cut }
  } else if any share in shorter_steps { @piece_ends(piece, point, step * share, margin) } {
    :thin
  } else {
    none
  }
}

spec fn Interior.piece_ends(self, piece: Int, point: Point, step: Point, margin: F64) -> Bool {
  @is_in_piece(piece, point + step, margin) != @is_in_piece(piece, point - step, margin)
}

spec fn Interior.is_in_piece(self, piece: Int, point: Point, margin: F64) -> Bool {
  opaque

  any index in @layout.holders(point, margin, none) { @layout.patches[index].piece == piece }
}

spec fn Interior.owner_at(self, point: Point, margin: F64) -> Int? {
  opaque

  first_source(@layout.roles, @layout.terms_of(@layout.holders(point, margin, none)))
}
