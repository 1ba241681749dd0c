// Where a snapped point belongs, worked out slowly, by asking every patch. `Territory.snap` is
// proved to agree.

part of territory

// A spot goes to the grid's nearest point. Unless the step is too fine to move it, it's labeled by
// where it lands.
pub spec fn Territory.snaps_to(self, grid: Grid, before: Spot, after: Spot) -> Bool {
  identical(after.point, grid.snap(before.point))
    and @layout.patches.get(before.patch) is some(patch)
    and if is_too_fine(grid, patch, before.point, after.point) {
      after.patch == before.patch
    } else {
      @is_home(after.patch, after.point, patch.margin)
    }
}

// Whether snapping moves a spot to where no kept shape is left.
pub spec fn Territory.snaps_out(self, grid: Grid, spot: Spot) -> Bool {
  opaque

  point = grid.snap(spot.point)
  patch = @layout.patches.get(spot.patch) else return false
  holders = @holders_of_snapped(point, patch.margin)
  not is_too_fine(grid, patch, spot.point, point)
    and first_source(@layout.roles, @layout.terms_of(holders)) is none
}

// Whether a patch has the point, and its term is the first that's kept and is left there.
pub spec fn Territory.is_home(self, index: Int, point: Point, margin: F64) -> Bool {
  opaque

  holders = @holders_of_snapped(point, margin)
  @layout.patches.get(index) is some(patch)
    and @layout.roles.get(patch.term) == :kept
    and @is_snapped_hit(patch, point, margin)
    and first_source(@layout.roles, @layout.terms_of(holders)) == patch.term
}

spec fn Territory.holders_of_snapped(self, point: Point, margin: F64) -> [Int] {
  hits = @snapped_hits(point, margin)
  widest = max(margin, widest_margin(@layout.patches, hits))
  @passed(@with_stakes(hits, point, widest), point, margin, :snapped)
}

// The patches that have a snapped point in them or on their edges, in order.
spec fn Territory.snapped_hits(self, point: Point, margin: F64) -> [Int] {
  opaque

  claim result.strictly_sorted((a, b) => a < b)
  claim every index in result { 0 <= index < @layout.patches.size }
  claim every index, patch in @layout.patches {
    result.has(index) == @is_snapped_hit(patch, point, margin)
  }

  range_list(0, @layout.patches.size)
    .filter(index => @is_snapped_hit(@layout.patches[index], point, margin))
}

pub spec fn Territory.is_snapped_hit(self, patch: Patch, point: Point, margin: F64) -> Bool {
  opaque

  is_near(patch, point, margin) and @is_snapped_onto(patch, point, margin)
}

spec fn Territory.is_snapped_onto(self, patch: Patch, point: Point, margin: F64) -> Bool {
  opaque

  is_kept = @layout.roles.get(patch.term) == :kept
  gap = if is_kept { patch.rounding } else { gap_of(max(margin, patch.margin)) }
  has_snapped(patch.element, point, gap, patch.rounding)
}

pub spec fn has_snapped(element: Element, point: Point, gap: F64, rounding: F64) -> Bool {
  opaque

  element.holds_snapped(point, gap, rounding) returns _
    and element.holds_snapped(point, gap, rounding)
}

// A snapped point is never in a shape that was subtracted from the one that labels it, or on its
// edge, unless something was subtracted from that shape in turn, or it has a mask of its own.
pub proof fn no_snapped_point_is_in_a_cut(
  territory: Territory,
  home: Int,
  cutter: Int,
  point: Point,
  margin: F64,
) {
  require territory.is_home(home, point, margin)
  require 0 <= home < territory.layout.patches.size, 0 <= cutter < territory.layout.patches.size

  spec roles = territory.layout.roles
  spec ours = territory.layout.patches[home]
  spec theirs = territory.layout.patches[cutter]

  require territory.interiors.get(theirs.term) is some(none)
  require roles.get(theirs.term) is some(:cuts(from, to)) and from <= ours.term < to <= theirs.term
  require not any role in roles { role is :cuts(from, to) and from <= theirs.term < to }
  require every head in 0..roles.size {
    if is_nearest(roles, head, theirs.term) { is_nearest(roles, head, ours.term) }
  }

  claim not (territory.is_snapped_hit(theirs, point, margin)
    and territory.is_passed(cutter, point, margin, :snapped))

  holders = territory.holders_of_snapped(point, margin)
  terms = territory.layout.terms_of(holders)
  prove is_live(roles, terms, 0, ours.term)
  if territory.is_snapped_hit(theirs, point, margin)
      and territory.is_passed(cutter, point, margin, :snapped) {
    prove holders.has(cutter)
    prove is_live(roles, terms, 0, theirs.term)
  }
}
