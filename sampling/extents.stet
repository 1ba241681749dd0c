// Measures how much room each term takes up, which is what windows are worked out from.
//
// A term's *extent* is a box around all the points where it holds a point and that matters. A
// masked term only matters near its mask, and a mask or a cutter only near what it acts on, so each
// narrows the other in turn.

import ../geometry/measures { Bounds, overlap }
import ./roles { Role }

// The bounds may be empty. `margin` is the widest of the shapes that they were worked out from.
pub data Extent { bounds: Bounds = Bounds.empty(), margin: F64 = 0.0 }

pub fn Extent.union(self, other: Extent) -> Extent {
  if other.bounds.is_empty() { return self }
  Extent { bounds: @bounds.union(other.bounds), margin: max(@margin, other.margin) }
}

pub fn Extent.within(self, other: Extent) -> Extent {
  bounds = overlap(@bounds, other.bounds) else return Extent {}
  Extent { bounds, margin: max(@margin, other.margin) }
}

// Returns each term's extent within `room`. `mask_heads` are as a Layout has them, and `measure`
// finds the extent of the part of one term that's in a smaller room.
pub fn extents_of(
  roles: [Role],
  mask_heads: [Size],
  room: Extent,
  measure: fn(Size, Extent) -> Extent,
) -> List<Extent> {
  var extents = List<Extent>(), runs = Runs {}
  for term, role in roles {
    extents.push(measure(term, runs.target_of(role, extents) else room))
  }

  // Shapes that cross at a slant take several rounds. Each but the last takes a quarter off a side.
  loop {
    before = copy extents
    var by_head = List.filled(roles.size, Extent {})
    for term, role in reverse roles {
      if by_head.get(mask_heads[term]) is some(mask) {
        narrow(edit extents[term], term, mask, measure)
      }

      if role is :masks(_, head) { by_head[head] = by_head[head].union(extents[term]) }
    }

    runs = Runs {}
    for term, role in roles {
      target = runs.target_of(role, extents) else continue
      narrow(edit extents[term], term, target, measure)
    }

    if not any term, extent in extents { is_much_smaller(extent.bounds, before[term].bounds) } {
      return extents
    }
  }
}

fn narrow(edit extent: Extent, term: Size, room: Extent, measure: fn(Size, Extent) -> Extent) {
  if extent.bounds.is_empty() or room.bounds.contains_bounds(extent.bounds) { return }
  extent = measure(term, extent.within(room))
}

fn is_much_smaller(now: Bounds, before: Bounds) -> Bool {
  if now.is_empty() { return not before.is_empty() }
  any axis in 0..3 {
    now.size().component(axis) < 0.75 * before.size().component(axis)
  }
}

// For a term, the union of the extents from it up to `end`. Each role in a chain acts on all that
// the last one did, so it carries on from there, and a long chain takes linear time.
pub data Runs { by_start: Map<Size, Run> = Map() }
pub data Run { end: Size, extent: Extent = Extent {} }

// Returns the extent of what a role cuts or masks. Roles have to be given in order.
pub fn Runs.target_of(edit self, role: Role, extents: [Extent]) -> Extent? {
  (:cuts(from, to) | :masks(from, to)) = role else return none
  edit run = @by_start.get_or_insert(from, Run { end: from })
  for term in run.end..to { run.extent = run.extent.union(extents[term]) }
  run.end = to
  run.extent
}
