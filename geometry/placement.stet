// Where a shape has been moved to. Shapes keep the coordinates that they were given in, and are
// only transformed when a region is prepared.

import extra/space
import ./frame { Frame }
import ./measures { FlatPoint, Point, Triangle, area_vector, largest_stretch }

pub type Transform = space.Affine<F64>

pub type Placement {
  transform: Transform,
  // The total length of the moves so far. They may cancel out, but their rounding errors don't.
  travel: F64,
}

pub fn Placement.new() -> Placement { Placement { transform: Transform.identity(), travel: 0.0 } }

pub fn Placement.followed_by(self, next: Transform) -> Placement {
  stretch = largest_stretch(next.linear.x, next.linear.y, next.linear.z)
  Placement { transform: next.times(@transform), travel: @travel * stretch + next.at.length() }
}

// Returns a bound on the numbers that go into placing a point whose coordinates are within `reach`.
// It's infinite if any of them overflowed.
pub fn Placement.magnitude(self, reach: Point) -> F64 {
  axes = @transform.linear
  bound = axes.x.abs() * reach.x + axes.y.abs() * reach.y + axes.z.abs() * reach.z
  if bound.is_finite() and @travel.is_finite() {
    bound.max_abs_component() + @travel
  } else {
    F64.infinity()
  }
}

pub fn Placement.point(self, point: Point) -> Point { @transform.transform_point(point) }

pub fn Placement.flat_point(self, point: FlatPoint) -> Point { @point(Point.of(point, 0.0)) }

pub fn Placement.triangle(self, corners: Triangle) -> Triangle {
  [@point(corners[0]), @point(corners[1]), @point(corners[2])]
}

// Returns the unit normal of the plane that flat shapes are placed in, or zero if that plane has
// been shrunk to a line or a point.
pub fn Placement.up(self) -> Point {
  area_vector(direction_of(@transform.linear.x), direction_of(@transform.linear.y))
    .normalize_or_zero()
}

// The axis is scaled first, since its square may underflow or overflow.
fn direction_of(axis: Point) -> Point { (axis / axis.max_abs_component()).normalize_or_zero() }

// Places a frame whose axes are along x, y and z and have these lengths.
pub fn Placement.frame(self, origin: Point, size: Point) -> Frozen<Frame>? {
  axes = @transform.linear
  Frozen.of(try Frame.new(@point(origin), axes.x * size.x, axes.y * size.y, axes.z * size.z))
}

pub fn Placement.flat_frame(self, origin: FlatPoint, size: FlatPoint) -> Frozen<Frame>? {
  axes = @transform.linear
  Frozen.of(try Frame.flat(@flat_point(origin), axes.x * size.x, axes.y * size.y))
}
