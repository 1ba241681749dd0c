// Moves a point that counts to the grid's nearest one, and finds the piece that it has landed in,
// if it's still in the region.
//
// Here each shape includes its edge, whether it's kept, is subtracted or is in a mask. But a mask
// of higher dimension is judged as a whole, by what's left of it.

part of territory

// Returns the first kept piece that's flat, and that snapping would take points off.
pub fn Territory.find_off_grid(self, grid: Grid) -> Size? {
  @layout.patches.first_where(patch => {
    limit = snap_share * patch.rounding
    @layout.roles[patch.term] is :kept
      and patch.element is :polygon(_) | :disk(_)
      and grid.step > limit
      and not grid.has_plane_through(patch.element.bounds(), limit)
  })?.piece
}

// Returns none if the grid's nearest point isn't in the region. It may be in another piece.
pub fn Territory.snap(self, spot: Spot, grid: Grid, edit scratch: Scratch) -> Spot? {
  proved require 0 <= spot.patch < @layout.patches.size

  claim if result is some(after) { grid.has(after.point) and @snaps_to(grid, spot, after) }
  claim if result is none { @snaps_out(grid, spot) }

  point = grid.snap(spot.point)
  patch = @layout.patches[spot.patch]
  if is_too_fine(grid, patch, spot.point, point) { return Spot { ..spot, point } }
  Spot {
    patch: try @home_of(point, patch.margin, edit scratch.holders, edit scratch.beside),
    point,
  }
}

// Whether the step left a point as it was by being too fine. One that was drawn right on a coarser
// grid may well be on an edge.
fn is_too_fine(grid: Grid, patch: Patch, before: Point, after: Point) -> Bool {
  after == before and grid.step <= snap_share * patch.rounding
}

// Returns the first kept patch that has a snapped point and isn't cut or masked away there.
// `margin` is that of the patch that the point was drawn from.
fn Territory.home_of(
  self,
  point: Point,
  margin: F64,
  edit holders: Hits,
  edit beside: Hits,
) -> Int? {
  spec found = @holders_of_snapped(point, margin)

  claim (result is none) == (first_source(@layout.roles, @layout.terms_of(found)) is none)
  claim if result is some(index) { @is_home(index, point, margin) }

  @find_snapped(point, margin, edit holders)
  widest = max(margin, @widest_of(holders.patches))
  @keep_stakes(edit holders.patches, none, point, widest, edit beside)
  proof stand_ins_pass(
    self,
    holders.patches,
    @with_stakes(@snapped_hits(point, margin), point, widest),
    point,
    margin,
    :snapped,
  )
  @keep_passed(edit holders.patches, mask => mask.holds_snapped(point, margin))
  proof stand_ins_agree(self, holders.patches, found)
  term = try @layout.owner(edit holders)
  for index in holders.patches {
    if @layout.patches[index].term == term { return index }
  }

  panic("an owner is one of the holders")
}

// Finds the patches that have a snapped point in them or on their edges, in order.
fn Territory.find_snapped(self, point: Point, margin: F64, edit hits: Hits) {
  claim hits.patches == @snapped_hits(point, margin)

  @layout.find_near(point, margin, edit hits.patches)
  spec near = hits.patches
  hits.patches.retain(index => @holds_snapped(@layout.patches[index], point, margin))
  prove hits.patches
    == near.filter(index => @is_snapped_onto(@layout.patches[index], point, margin))
  prove every index in hits.patches { near.has(index) and 0 <= index < @layout.patches.size }
  prove every index, patch in @layout.patches {
    hits.patches.has(index) == (near.has(index) and @is_snapped_onto(patch, point, margin))
  }

  prove every index, patch in @layout.patches {
    hits.patches.has(index) == @is_snapped_hit(patch, point, margin)
  }

  hits.patches.sort()
  hits.patches.dedup()
  prove every index in hits.patches { 0 <= index < @layout.patches.size }
  prove every index, patch in @layout.patches {
    hits.patches.has(index) == @is_snapped_hit(patch, point, margin)
  }

  proof same_members_sorted(hits.patches, @snapped_hits(point, margin), (a, b) => a < b)
}

// The tolerance lets a cutter or a mask reach a point. It doesn't let a point leave its own shape.
fn Territory.holds_snapped(self, patch: Patch, point: Point, margin: F64) -> Bool {
  claim result == @is_snapped_onto(patch, point, margin)

  is_kept = @layout.roles[patch.term] is :kept
  gap = if is_kept { patch.rounding } else { gap_of(max(margin, patch.margin)) }
  patch.element.holds_snapped(point, gap, patch.rounding)
}
