// A subtracted shape can only leave a face within the bounding box of what it's subtracted from.
// That's its *window*, and its rim is only tried there.

import ../geometry/measures { Bounds }
import ../geometry/rounding { gap_of }
import ./extents { Extent, Runs }
import ./layout { Piece }
import ./roles { Role }

// Returns each piece's window, which may be empty, or none for a piece that's kept.
pub fn cutter_windows_of(pieces: [Piece], roles: [Role]) -> List<Bounds?> {
  if roles.all(role => role is :kept) { return List.filled(roles.size, none) }

  // A cutter's extent stops at its window, so that one which cuts it doesn't reach any further.
  var windows = List<Bounds?>(), extents = List<Extent>(), runs = Runs {}
  for number, piece in pieces {
    var extent = Bounds.empty()
    for part in piece.parts {
      extent = extent.union(part.element.bounds().expand(gap_of(piece.margin)))
    }

    if runs.target_of(roles[number], extents) is some(target) {
      windows.push(target.bounds.expand(gap_of(piece.margin)))
      extents.push(Extent { bounds: extent }.within(target))
    } else {
      windows.push(none)
      extents.push(Extent { bounds: extent })
    }
  }

  windows
}
