// A piece's *window* is a box along the axes, and the piece is only tried there. That keeps a huge
// shape from taking attempts where nothing of it can be left. There are two ways to get one:
//
// - If the region has a `within`, every piece has a window (within_windows.stet).
// - Otherwise, only a shape that's subtracted in a boundary has one (cutter_windows.stet).

part of territory

// Returns none if all of the patch is tried.
fn Territory.window(self, patch: Patch) -> Bounds? {
  claim identical(result, @window_of(patch))

  if @within_windows.get(patch.piece) is some(window) { return window.bounds }
  interior = try @interiors[patch.term]
  interior.cutter_windows[patch.piece - interior.first_piece]
}

// Returns the box to draw a patch's points from, which is its window with room for rounding.
pub fn Territory.padded_window(self, patch: Patch) -> Bounds? {
  if @within_windows.get(patch.piece) is some(window) {
    return window.bounds.expand(window.bare_gap / 2.0)
  }

  (try @window(patch)).expand(patch.margin)
}

// Whether a patch is tried at one of its points.
fn Territory.tries(self, index: Int, point: Point) -> Bool {
  claim result == @is_tried(index, point)

  window = @window(@layout.patches[index]) else return true
  window.contains_point(point)
}

// Returns false if a patch is masked away all around a point, as its window shows. That saves a
// search for each copy, where a region is masked by many shapes in turn and the results are united.
fn Territory.is_near_window(self, index: Int, point: Point, margin: F64) -> Bool {
  claim result == @may_be_left_near(index, point, margin)

  window = @within_windows.get(@layout.patches[index].piece) else return true
  @tries(index, point) or window.bounds.expand(gap_of(margin)).contains_point(point)
}

// Whether a patch misses its window, or only touches it. To draw from just where it touches would
// find points that only rounding lets in.
pub fn Territory.misses_window(self, patch: Patch) -> Bool {
  claim result == @is_left_out(patch)

  @within_windows.get(patch.piece) is some(window) and window.excludes(patch)
}

pub spec fn Territory.is_left_out(self, patch: Patch) -> Bool {
  opaque

  @within_windows.get(patch.piece) is some(window) and window.excludes(patch)
}
