// Cuts convex figures down to a window, which is a box along the axes.

import extra/space { Mat3 }
import ./frame { Frame }
import ./measures { Bounds, Point, Tetrahedron }

// Returns the part of a convex ring that's in the window.
pub fn clipped(take ring: List<Point>, window: Bounds) -> List<Point> {
  clipped_by(ring, window, point => point)
}

// The same for a ring in coordinates of its own, which `place` converts to the window's.
pub fn clipped_by(
  take ring: List<Point>,
  window: Bounds,
  place: fn(Point) -> Point,
) -> List<Point> {
  for axis in 0..3 {
    ring = part_below(ring, point => window.low.component(axis) - place(point).component(axis))
    ring = part_below(ring, point => place(point).component(axis) - window.high.component(axis))
  }

  ring
}

// Returns the part of a convex ring whose height is at most 0.
pub fn part_below(ring: [Point], height_of: fn(Point) -> F64) -> List<Point> {
  var kept = List<Point>()
  for at, from in ring {
    to = ring[(at + 1) % ring.size]
    (start, end) = (height_of(from), height_of(to))
    if start <= 0.0 { kept.push(from) }
    if (start <= 0.0) != (end <= 0.0) { kept.push(from + (to - from) * (start / (start - end))) }
  }

  kept
}

// Returns the part of a flat frame's unit square that's in the window.
pub fn square_in(frame: Frame, window: Bounds) -> List<Point> {
  (corner, Mat3 { x, y, .. }) = (frame.origin, frame.axes)
  clipped([corner, corner + x, corner + x + y, corner + y], window)
}

// Returns tetrahedra that fill the part of a frame's unit cube that's in the window.
pub fn cube_in(frame: Frame, window: Bounds) -> List<Tetrahedron> {
  (corner, Mat3 { x, y, z }) = (frame.origin, frame.axes)
  paths = [(x, y), (y, x), (y, z), (z, y), (z, x), (x, z)]
  paths.flat_map(((u, v)) => {
    tetrahedron_in([corner, corner + u, corner + (u + v), corner + (x + y + z)], window)
  })
}

// Returns tetrahedra that fill the part of this one that's in the window.
pub fn tetrahedron_in(corners: Tetrahedron, window: Bounds) -> List<Tetrahedron> {
  if not window.intersects(Bounds.from_points(corners)) { return [] }
  var cells: List<Tetrahedron> = [corners]
  if window.contains_bounds(Bounds.from_points(corners)) { return cells }
  for axis in 0..3 {
    (low, high) = (window.low.component(axis), window.high.component(axis))
    cells = cells_below(cells, point => low - point.component(axis))
    cells = cells_below(cells, point => point.component(axis) - high)
  }

  cells
}

fn cells_below(cells: [Tetrahedron], height_of: fn(Point) -> F64) -> List<Tetrahedron> {
  var kept = List<Tetrahedron>()
  for cell in cells {
    var corners = [Corner { at: cell[0], height: 0.0 }; 4]
    for i, at in cell { corners[i] = Corner { at, height: height_of(at) } }
    corners.sort_with((p, q) => p.height < q.height)
    [a, b, c, d] = corners
    match corners.count(corner => corner.height <= 0.0) {
      0 => {}
      1 => kept.push([a.at, a.toward(b), a.toward(c), a.toward(d)])
      2 => kept.extend(prism([a.at, a.toward(c), a.toward(d), b.at, b.toward(c), b.toward(d)]))
      3 => kept.extend(prism([a.at, b.at, c.at, a.toward(d), b.toward(d), c.toward(d)]))
      else => kept.push(cell)
    }
  }

  kept
}

data Corner { at: Point, height: F64 }

// Returns where the edge to a higher corner has a height of 0.
fn Corner.toward(self, other: Corner) -> Point {
  @at + (other.at - @at) * (@height / (@height - other.height))
}

// The corners are those of one end, and then those of the other in the same order.
fn prism(corners: [Point; 6]) -> [Tetrahedron; 3] {
  [a, b, c, d, e, f] = corners
  [[a, b, c, d], [b, c, d, e], [c, d, e, f]]
}

// Returns the bounds of the part of a frame's unit ball or disk that's in the window.
pub fn ball_bounds_in(frame: Frame, window: Bounds) -> Bounds {
  ball = Ellipsoid { center: frame.origin, axes: frame.axes }
  Mat3 { x, y, z } = Mat3<F64>.identity()
  Bounds.from_points([x, y, z, -x, -y, -z].filter_map(way => ball.furthest(way, window, 3)))
}

// It may be flat, or just a segment or a point.
data Ellipsoid { center: Point, axes: Mat3<F64> }

// Returns the point that's furthest in a direction, of those that are in the window on its first
// `count` axes. If it's past a side when that's ignored, then the true one is on that side.
fn Ellipsoid.furthest(self, way: Point, window: Bounds, count: Int) -> Point? {
  decreases count

  if count <= 0 {
    return @center + @axes.apply(@axes.transpose().apply(way).normalize_or_zero())
  }

  axis = count - 1

  // allow(deep-input): there's a level for each of the three axes.
  free = try @furthest(way, window, axis)
  level = window.closest_point(free).component(axis)
  if level == free.component(axis) { return free }
  (try @section(axis, level)).furthest(way, window, axis)
}

// Returns the part where one coordinate is `level`.
fn Ellipsoid.section(self, axis: Int, level: F64) -> Ellipsoid? {
  Mat3 { x, y, z } = @axes
  slope = Point { x: x.component(axis), y: y.component(axis), z: z.component(axis) }
  share = (level - @center.component(axis)) / slope.length()
  if not (share.abs() <= 1.0) { return none }

  way = slope / slope.length()
  (pole, scale) = (@axes.apply(way), ((1.0 - share) * (1.0 + share)).sqrt())
  rest = Mat3 { x: x - pole * way.x, y: y - pole * way.y, z: z - pole * way.z }
  Ellipsoid { center: @center + pole * share, axes: rest * scale }
}
