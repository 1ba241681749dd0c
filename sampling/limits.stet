// In a region that has a `within`, each piece is only tried in its extent.

part of territory

// Where a piece is tried. What reaches no more than `blur` into the bounds only touches them.
data Limit { bounds: Bounds, blur: F64 }

// How much room extents leave around shapes.
data Padding { is_solid: Bool, tolerance: F64 }

// Solids never coincide, so they only need room for the rounding of the bounds themselves.
fn Padding.around(self, margin: F64) -> F64 {
  if @is_solid { (reach(margin) - @tolerance) / 16.0 } else { reach(margin) }
}

fn Padding.limit_of(self, extent: Extent) -> Limit {
  rounding = max(reach(extent.margin) - @tolerance, 0.0)  // An empty extent has no margin.
  Limit { bounds: extent.bounds, blur: if @is_solid { rounding } else { 3.0 * rounding } }
}

// Gives each piece its limit, unless there's no `within` to set any.
pub fn Territory.limited(take self, is_solid: Bool, tolerance: F64) -> Territory {
  claim result.has_same_makeup(old self)

  has_within = @layout.has_masks()
    or @interiors.any(interior => interior is some(own) and own.layout.has_masks())
  if has_within { @limits = @find_limits(Padding { is_solid, tolerance }) }
  self
}

fn Territory.find_limits(self, padding: Padding) -> List<Limit> {
  far = vec3(F64.infinity(), F64.infinity(), F64.infinity())
  everywhere = Extent { bounds: Bounds { low: -far, high: far } }
  extents = @extents(everywhere, padding)

  // Pieces that have no patches need no limits.
  last = @layout.patches.last() else return []
  var limits = List.filled(last.piece + 1, padding.limit_of(Extent {}))
  for term, extent in extents {
    patches = @layout.patches_of(term)
    if @interiors[term] is some(interior) {
      room = if @layout.masks[term] < extents.size { extent } else { everywhere }
      inner = interior.extents(room, padding)
      for patch in patches {
        limits[patch.piece] = padding.limit_of(inner[patch.piece - interior.first_piece])
      }
    } else {
      for patch in patches { limits[patch.piece] = padding.limit_of(extent) }
    }
  }

  limits
}

fn Territory.extents(self, room: Extent, padding: Padding) -> List<Extent> {
  extents_of(@layout.roles, @layout.masks, room, (term, own) => @measure(term, own, padding))
}

fn Interior.extents(self, room: Extent, padding: Padding) -> List<Extent> {
  extents_of(@layout.roles, @layout.masks, room, (term, own) => {
    extent_of(@layout.patches_of(term), own, padding)
  })
}

fn Territory.measure(self, term: Size, room: Extent, padding: Padding) -> Extent {
  if room.bounds.is_empty() { return Extent {} }
  if @interiors[term] is some(interior) {
    inner = if @layout.roles[term] is :kept { room } else { widened(room, interior.layout) }
    return kept_extent(interior.layout, interior.extents(inner, padding))
  }

  extent = extent_of(@layout.patches_of(term), room, padding)
  mask = @masks.get(term) else return extent

  // A mask of higher dimension also holds points that are a step away from it.
  Extent { bounds, margin } = widened(extent, mask.territory.layout)
  step = 1.5 * reach(margin)
  inner = mask.territory.extents(Extent { bounds: bounds.expand(step), margin }, padding)
  found = kept_extent(mask.territory.layout, inner)
  Extent { ..found, bounds: found.bounds.expand(step) }.within(extent)
}

// A step is as long as the widest margin nearby calls for, even if that's a cutter's.
fn widened(room: Extent, layout: Layout) -> Extent {
  Extent { ..room, margin: max(room.margin, layout.widest_margin_in(room.bounds)) }
}

fn kept_extent(layout: Layout, extents: [Extent]) -> Extent {
  var whole = Extent {}
  for term, extent in extents {
    if layout.roles[term] is :kept { whole = whole.union(extent) }
  }

  whole
}

// The patches are those of one piece.
fn extent_of(patches: [Patch], room: Extent, padding: Padding) -> Extent {
  if patches.is_empty() or room.bounds.is_empty() { return Extent {} }
  margin = max(room.margin, patches[0].margin)
  window = room.bounds.expand(padding.around(margin))
  var bounds = Bounds.empty()
  for patch in patches { bounds = bounds.union(patch.element.bounds_in(window)) }
  Extent { bounds: bounds.expand(padding.around(margin)), margin }.within(room)
}

// Whether a patch misses its limit, or only touches it. To draw from just where it touches would
// find points that only rounding lets in.
pub fn Territory.is_off_limits(self, patch: Patch) -> Bool {
  limit = @limits.get(patch.piece) else return false
  not patch.element.reaches_into(limit.bounds, limit.blur)
}
