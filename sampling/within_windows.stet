// Works out the windows of a region that has a `within`. Each piece's is its extent, which is
// measured twice: with all the room for rounding, and with hardly any.

part of territory

// A piece is tried in `bounds`, which leave room for all that coincides with a mask. Its `core` is
// found with far less room for rounding, and what reaches no more than `bare_gap` into that only
// touches a mask.
data WithinWindow { bounds: Bounds, core: Bounds, bare_gap: F64 }

// Extents leave room around shapes for a `fixed` distance, and for a `share` of their bare gap.
data Padding { fixed: F64, share: F64, tolerance: F64 }

// This is enough for the rounding of the bounds themselves.
const least_share = 1.0 / 16.0

fn Padding.around(self, margin: F64) -> F64 { @fixed + @share * bare_gap_of(margin, @tolerance) }

// Gives each piece its window, unless there's no `within` to set any.
pub fn Territory.narrowed(take self, is_solid: Bool, tolerance: F64) -> Territory {
  claim result.has_same_makeup(old self)
  claim if not (old self).needs_narrowing() { identical(result, old self) }

  if @needs_narrowing() { @within_windows = @find_within_windows(is_solid, tolerance) }
  self
}

pub fn Territory.needs_narrowing(self) -> Bool {
  @layout.has_within()
    or @interiors.any(interior => interior is some(own) and own.layout.has_within())
}

pub proof fn only_within_narrows(
  territory: Territory,
  terms: [Term],
  roles: [Role],
  tolerance: F64,
) {
  require territory.is_made_of(terms, roles, tolerance)

  claim if territory.needs_narrowing() { has_within(terms, roles) }
}

pub fn Territory.is_narrowed(self) -> Bool { not @within_windows.is_empty() }

fn Territory.find_within_windows(self, is_solid: Bool, tolerance: F64) -> List<WithinWindow> {
  fixed = if is_solid { 0.0 } else { tolerance }
  cores = @piece_extents(Padding { fixed, share: least_share, tolerance })
  if is_solid {
    // Solids never coincide, so they need no more room than that, and half the gap will do.
    return cores.map(core => {
      WithinWindow {
        bounds: core.bounds,
        core: core.bounds,
        bare_gap: bare_gap_of(core.margin, tolerance) / 2.0,
      }
    })
  }

  extents = @piece_extents(Padding { fixed: tolerance, share: 1.0, tolerance })
  radius = @flattest_radius()
  List.filled_by(extents.size, piece => {
    window_from(extents[piece], cores[piece].bounds, tolerance, radius)
  })
}

// Straight shapes that touch at a slope of 1 in this many are within a gap of each other for as
// many gaps. Any that are more nearly parallel are taken to run along each other.
const straight_spread = 1e3

// A round shape is within a gap of what it touches for about 3 times the square root of the gap
// times its radius. This leaves room for the several gaps that pad an extent.
const round_spread = 16.0

// A thin ellipsoid's flattest radius has no limit. This many gaps is about the round spread of a
// radius that's as large as the coordinates, and no touch is taken to spread further.
const widest_spread = 1e8

fn window_from(extent: Extent, core: Bounds, tolerance: F64, radius: F64) -> WithinWindow {
  (bounds, bare_gap) = (extent.bounds, bare_gap_of(extent.margin, tolerance))

  // Rounding widens bounds where straight shapes touch at a slant, and by its square root where a
  // round one touches. A core that's lost more than that has missed something that runs along a
  // mask.
  spread = min(
    straight_spread * bare_gap + round_spread * (bare_gap * radius).sqrt(),
    widest_spread * bare_gap,
  )
  WithinWindow {
    bounds,
    core: if core.expand(spread).contains_bounds(bounds) { core } else { bounds },
    bare_gap,
  }
}

fn Territory.flattest_radius(self) -> F64 {
  var radius = 0.0
  for patch in @layout.patches { radius = max(radius, patch.element.flattest_radius()) }

  // allow(deep-input): each level has a higher dimension.
  for _, mask in @higher_masks { radius = max(radius, mask.territory.flattest_radius()) }
  radius
}

fn Territory.piece_extents(self, padding: Padding) -> List<Extent> {
  far = vec3(F64.infinity(), F64.infinity(), F64.infinity())
  everywhere = Extent { bounds: Bounds { low: -far, high: far } }
  extents = @extents(everywhere, padding)

  // Pieces that have no patches need no extents.
  last = @layout.patches.last() else return []
  var found = List.filled(last.piece + 1, Extent {})
  for term, extent in extents {
    patches = @layout.patches_of(term)
    if @interiors[term] is some(interior) {
      room = if @layout.mask_heads[term] < extents.size { extent } else { everywhere }
      inner = interior.extents(room, padding)
      for patch in patches {
        found[patch.piece] = inner[patch.piece - interior.first_piece]
      }
    } else {
      for patch in patches { found[patch.piece] = extent }
    }
  }

  found
}

fn Territory.extents(self, room: Extent, padding: Padding) -> List<Extent> {
  extents_of(@layout.roles, @layout.mask_heads, room, (term, own) => @measure(term, own, padding))
}

fn Interior.extents(self, room: Extent, padding: Padding) -> List<Extent> {
  extents_of(@layout.roles, @layout.mask_heads, room, (term, own) => {
    extent_of(@layout.patches_of(term), own, padding)
  })
}

// A step off a mask's wall overshoots the gap, and at a crease it goes sideways too. Either makes
// it nearly this many times as long, and the padding that every extent has covers the rest.
const step_stretch = 1.5

fn Territory.measure(self, term: Size, room: Extent, padding: Padding) -> Extent {
  if room.bounds.is_empty() { return Extent {} }
  if @interiors[term] is some(interior) {
    inner = if @layout.roles[term] is :kept { room } else { widened(room, interior.layout) }
    return kept_extent(interior.layout, interior.extents(inner, padding))
  }

  extent = extent_of(@layout.patches_of(term), room, padding)
  mask = @higher_masks.get(term) else return extent

  // A mask of higher dimension also holds points that are a step away from it.
  Extent { bounds, margin } = widened(extent, mask.territory.layout)
  step = step_stretch * padding.around(margin)
  inner = mask.territory.extents(Extent { bounds: bounds.expand(step), margin }, padding)
  found = kept_extent(mask.territory.layout, inner)
  Extent { ..found, bounds: found.bounds.expand(step) }.within(extent)
}

// A step is as long as the widest margin nearby calls for, even if that's a cutter's.
fn widened(room: Extent, layout: Layout) -> Extent {
  Extent { ..room, margin: max(room.margin, layout.widest_margin_in(room.bounds)) }
}

fn kept_extent(layout: Layout, extents: [Extent]) -> Extent {
  var whole = Extent {}
  for term, extent in extents {
    if layout.roles[term] is :kept { whole = whole.union(extent) }
  }

  whole
}

// The patches are those of one piece.
fn extent_of(patches: [Patch], room: Extent, padding: Padding) -> Extent {
  if patches.is_empty() or room.bounds.is_empty() { return Extent {} }
  margin = max(room.margin, patches[0].margin)
  padded = room.bounds.expand(padding.around(margin))
  var bounds = Bounds.empty()
  for patch in patches { bounds = bounds.union(patch.element.bounds_in(padded)) }
  Extent { bounds: bounds.expand(padding.around(margin)), margin }.within(room)
}

// A core has a sixteenth of the room for rounding. So a touch at one point is 16 times shorter in
// it if the shapes are straight, and 4 times if one is round. This is safely under both.
const touch_shrinkage = 3.0

fn WithinWindow.excludes(self, patch: Patch) -> Bool {
  WithinWindow { bounds, core, bare_gap } = self
  (outer, inner) = (patch.element.bounds_in(bounds), patch.element.bounds_in(core))
  if outer.is_empty() { return true }
  if inner.is_empty() { return false }

  // Where it touches at one point, all that's there shrinks with the room that's left for rounding.
  touch_shrinkage * inner.size().length() < outer.size().length()
    or patch.element.is_fringe(inner, bare_gap)
    or patch.element.only_skirts(core, bare_gap)
}
