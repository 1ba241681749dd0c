// Where a shape has been moved to. Shapes keep the coordinates that they were given in, and are
// only transformed when a region is prepared.

import vectors { vec2, vec3 }
import extra/space { Mat3 }
import ./frame { Frame }
import ./measures { FlatPoint, Point, Triangle, area_vector, ellipsoid_half_size }

pub type Transform = space.Affine<F64>

pub type Placement {
  transform: Transform,
  // The largest size of each of the shape's own coordinates.
  pub readonly largest: Point,
  // Each transform rounds in proportion to the numbers that go into it, and later ones stretch or
  // shrink that error along with the shape. These are the axes of an ellipsoid that sums up those
  // numbers. A ball or a box wouldn't do, since it would grow with each stretch or turn, and never
  // shrink when that was undone.
  history: Mat3<F64>,
}

pub fn Placement.new(largest: Point) -> Placement {
  Placement { transform: Transform.identity(), largest, history: Mat3.from_scale(Point.zero()) }
}

pub fn Placement.followed_by(self, next: Transform) -> Placement {
  Placement {
    transform: next.times(@transform),
    largest: @largest,
    history: widened(
      next.linear.times(@history),
      largest_after(next, largest_after(@transform, @largest)),
    ),
  }
}

// Returns the size of the numbers whose rounding decides where the shape's points are. That's its
// largest coordinate, unless earlier transforms left a larger error. It's infinite if any of them
// overflowed.
pub fn Placement.magnitude(self) -> F64 {
  // A margin allows for many roundings of this size, and each step of the history only has a few.
  (now, before) = (largest_after(@transform, @largest), ellipsoid_half_size(@history) / 4.0)
  if now.is_finite() and before.is_finite() {
    now.max(before).max_abs_component()
  } else {
    F64.infinity()
  }
}

// Returns a bound on the numbers that go into transforming a point that's within `largest`.
fn largest_after(transform: Transform, largest: Point) -> Point {
  Mat3 { x, y, z } = transform.linear
  x.abs() * largest.x + y.abs() * largest.y + z.abs() * largest.z + transform.at.abs()
}

// Returns the axes of an ellipsoid whose half width in any direction is the hypotenuse of two
// others'. Those are the one with `axes`, and an upright one with `radii`.
fn widened(axes: Mat3<F64>, radii: Point) -> Mat3<F64> {
  Mat3 { x, y, z } = Mat3.from_scale(radii)
  var sums = [x, y, z]
  for axis in [axes.x, axes.y, axes.z] {
    // Rotating a pair of vectors keeps their squares' sum. Each rotation clears one of `rest`'s
    // coordinates.
    var rest = axis
    for at in 0..3 {
      pair = vec2(sums[at].component(at), rest.component(at))
      if pair.y == 0.0 { continue }
      FlatPoint { x: cos, y: sin } = pair / pair.x.hypot(pair.y)
      (sums[at], rest) = (sums[at] * cos + rest * sin, rest * cos - sums[at] * sin)
    }
  }

  Mat3 { x: sums[0], y: sums[1], z: sums[2] }
}

pub fn Placement.point(self, point: Point) -> Point { @transform.transform_point(point) }

pub fn Placement.flat_point(self, point: FlatPoint) -> Point { @point(Point.of(point, 0.0)) }

pub fn Placement.triangle(self, corners: Triangle) -> Triangle {
  [@point(corners[0]), @point(corners[1]), @point(corners[2])]
}

// Returns the unit normal of the plane that flat shapes are placed in, or zero if that plane has
// been shrunk to a line or a point.
pub fn Placement.up(self) -> Point { @unit_area().normalize_or_zero() }

// Returns the sine of the angle between that plane's axes. The smaller it is, the further rounding
// may tip `up`.
pub fn Placement.squareness(self) -> F64 { @unit_area().length() }

fn Placement.unit_area(self) -> Point {
  area_vector(direction_of(@transform.linear.x), direction_of(@transform.linear.y))
}

// The axis is scaled first, since its square may underflow or overflow.
fn direction_of(axis: Point) -> Point { (axis / axis.max_abs_component()).normalize_or_zero() }

// Returns a frame for the plane that flat shapes are placed in. Its axes are square and of
// length 1.
pub fn Placement.plane(self) -> Frame? {
  across = direction_of(@transform.linear.x)
  Frame.flat(@transform.at, across, @up().cross(across))
}

// Places a point in the coordinates of `plane`. Points that are level with each other stay so.
pub fn Placement.in_plane(self, plane: Frame, point: FlatPoint) -> Point {
  Mat3 { x, y, .. } = @transform.linear
  across = x.dot(plane.axes.x) * point.x + y.dot(plane.axes.x) * point.y
  vec3(across, y.dot(plane.axes.y) * point.y, 0.0)
}

// Places a frame whose axes are along x, y and z and have these lengths.
pub fn Placement.frame(self, origin: Point, size: Point) -> Frozen<Frame>? {
  axes = @transform.linear
  Frozen.of(try Frame.new(@point(origin), axes.x * size.x, axes.y * size.y, axes.z * size.z))
}

pub fn Placement.flat_frame(self, origin: FlatPoint, size: FlatPoint) -> Frozen<Frame>? {
  axes = @transform.linear
  Frozen.of(try Frame.flat(@flat_point(origin), axes.x * size.x, axes.y * size.y))
}
