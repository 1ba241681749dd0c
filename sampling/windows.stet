// A subtracted shape can only leave a face within the bounding box of what it's subtracted from.
// That's its *window*, and its rim is only tried there.

import ../geometry/measures { Bounds, overlap }
import ./layout { Piece, reach }
import ./roles { Role }

// Returns each piece's window, which may be empty, or none for a piece that's kept.
pub fn windows_of(pieces: [Piece], roles: [Role]) -> List<Bounds?> {
  if roles.all(role => role is :kept) { return List.filled(roles.size, none) }

  // A cutter's extent stops at its window, so that one which cuts it doesn't reach any further.
  var windows = List<Bounds?>(), extents = List<Bounds>(), runs = Map<Size, Run>()
  for number, piece in pieces {
    var extent = Bounds.empty()
    for part in piece.parts {
      extent = extent.union(part.element.bounds().expand(reach(piece.margin)))
    }

    if roles[number] is :cuts(from, to) {
      edit run = runs.get_or_insert(from, Run { end: from, bounds: Bounds.empty() })
      for cut in run.end..to { run.bounds = run.bounds.union(extents[cut]) }
      run.end = to
      windows.push(run.bounds.expand(reach(piece.margin)))
      extents.push(overlap(extent, run.bounds) else Bounds.empty())
    } else {
      windows.push(none)
      extents.push(extent)
    }
  }

  windows
}

// The bounds of the extents from some piece up to `end`. In `a - b - c`, c cuts all that b does, so
// it carries on from b's run, and a long chain takes linear time.
data Run { end: Size, bounds: Bounds }
