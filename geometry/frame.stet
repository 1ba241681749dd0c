// A box or an ellipsoid is a cube or a ball in coordinates of its own. A frame converts between
// those and the caller's.

import vectors { vec3 }
import extra/space
import ./measures { Bounds, Point, area_vector, ellipsoid_half_size, largest_stretch }

pub type Frame {
  pub readonly origin: Point,
  pub readonly axes: space.Mat3<F64>,
  // For each of the frame's own coordinates, the direction and the rate of its fastest growth.
  pub readonly gradients: space.Mat3<F64>,
  // A bound on the length of `gradients.apply(unit)`, for any unit vector in the frame's span.
  pub readonly steepest: F64,
  // The volume between the axes, or the area if the frame is flat.
  pub readonly size: F64,
  // How far apart the closest two opposite sides of the frame's unit cube or square are.
  pub readonly thickness: F64,
}

// Returns none if the axes span no volume.
pub fn Frame.new(origin: Point, x: Point, y: Point, z: Point) -> Frame? {
  // Each gradient has a normal of its own, since Mat3.inverse loses too many digits on a needle.
  gradients = space.Mat3 {
    x: try gradient_along(x, area_vector(y, z)),
    y: try gradient_along(y, area_vector(z, x)),
    z: try gradient_along(z, area_vector(x, y)),
  }

  Frame {
    origin,
    axes: space.Mat3 { x, y, z },
    gradients,
    steepest: largest_stretch(gradients.x, gradients.y, gradients.z),
    size: area_vector(x, y).dot(z).abs(),
    thickness: 1.0 / max(gradients.x.length(), max(gradients.y.length(), gradients.z.length())),
  }
}

// A frame for a figure in a plane. A point's z in it is its distance from that plane. Returns none
// if the axes span no area.
pub fn Frame.flat(origin: Point, x: Point, y: Point) -> Frame? {
  frame = try Frame.new(origin, x, y, try area_vector(x, y).normalize())
  Frame {
    ..frame,
    axes: space.Mat3 { x, y, z: Point.zero() },
    steepest: largest_stretch(frame.gradients.x, frame.gradients.y, Point.zero()),
    thickness: 1.0 / max(frame.gradients.x.length(), frame.gradients.y.length()),
  }
}

// Returns a frame whose unit cube or square fits around the points, however they're slanted, unless
// it would have no size. Its first axis is along their greatest length, and its second is across.
pub fn Frame.around(points: [Point], is_flat: Bool) -> Frame? {
  first = try points.first()
  start = try points.max_by(point => (point - first).length_squared())
  end = try points.max_by(point => (point - start).length_squared())
  x = try (end - start).normalize()
  widest = try points.max_by(point => area_vector(x, point - start).length_squared())
  z = try area_vector(x, widest - start).normalize()
  turn = space.Mat3 { x, y: z.cross(x), z }

  var box = Bounds.empty()
  for point in points {
    box = box.expand_to_point(turn.transpose().apply(point - start))
  }

  (corner, sides) = (start + turn.apply(box.low), turn.times(space.Mat3.from_scale(box.size())))
  if is_flat {
    Frame.flat(corner, sides.x, sides.y)
  } else {
    Frame.new(corner, sides.x, sides.y, sides.z)
  }
}

pub fn Frame.upright(box: Bounds) -> Frame? {
  space.Mat3 { x, y, z } = space.Mat3.from_scale(box.size())
  Frame.new(box.low, x, y, z)
}

// Returns the frame of a box that's given in this one's coordinates.
pub fn Frame.inner(self, box: Bounds) -> Frame? {
  space.Mat3 { x, y, z } = @axes.times(space.Mat3.from_scale(box.size()))
  if @is_flat() { Frame.flat(@place(box.low), x, y) } else { Frame.new(@place(box.low), x, y, z) }
}

fn gradient_along(axis: Point, normal: Point) -> Point? {
  gradient = normal / normal.dot(axis)
  if gradient.is_finite() { gradient } else { none }
}

pub fn Frame.is_flat(self) -> Bool { @axes.z == Point.zero() }

// Returns a frame that has the same unit ball or disk, and whose axes are about at right angles.
// Turning two axes in the frame's own coordinates leaves the ball as it is, and squaring each pair
// in turn soon squares them all, as in Jacobi's method.
pub fn Frame.squared(self) -> Frame {
  var axes = [@axes.x, @axes.y, @axes.z]
  for turn in 0..30 {
    (i, j) = (turn % 3, (turn + 1) % 3)
    (a, b) = (axes[i], axes[j])
    if a.dot(b).abs() <= 1e-3 * a.length() * b.length() { continue }
    angle = (2.0 * a.dot(b) / (a.dot(a) - b.dot(b))).atan() / 2.0
    (axes[i], axes[j]) = (a * angle.cos() + b * angle.sin(), b * angle.cos() - a * angle.sin())
  }

  [x, y, z] = axes
  squared = if @is_flat() { Frame.flat(@origin, x, y) } else { Frame.new(@origin, x, y, z) }
  squared else self  // Rounding may flatten one that's barely thicker than it.
}

pub fn Frame.place(self, local: Point) -> Point { @origin + @axes.apply(local) }

// Undoes `place`.
pub fn Frame.locate(self, point: Point) -> Point { @gradients.transpose().apply(point - @origin) }

// Returns the matrix that takes an offset to the frame's own coordinates. Unlike `locate`, it
// ignores any distance from a flat frame's plane.
pub fn Frame.measure(self) -> space.Mat3<F64> {
  space.Mat3 { ..@gradients, z: if @is_flat() { Point.zero() } else { @gradients.z } }.transpose()
}

// Returns the bounds of a box, as `measure` finds them.
pub fn Frame.locate_bounds(self, box: Bounds) -> Bounds {
  (center, half) = (@measure().apply(box.center() - @origin), box.size() / 2.0)
  space.Mat3 { x, y, z } = @measure().transpose()
  half_size = vec3(x.abs().dot(half), y.abs().dot(half), z.abs().dot(half))
  Bounds { low: center - half_size, high: center + half_size }
}

// Returns the closest point of a flat frame's plane.
pub fn Frame.onto_plane(self, point: Point) -> Point {
  point - @gradients.z * @gradients.z.dot(point - @origin)
}

// Returns the bounds of the cube from 0 to 1 on each axis.
pub fn Frame.cube_bounds(self) -> Bounds {
  center = @place(vec3(0.5, 0.5, 0.5))
  half_size = (@axes.x.abs() + @axes.y.abs() + @axes.z.abs()) / 2.0
  Bounds { low: center - half_size, high: center + half_size }
}

// Returns the bounds of the unit ball, or the unit disk if the frame is flat.
pub fn Frame.ball_bounds(self) -> Bounds {
  half_size = ellipsoid_half_size(@axes)
  Bounds { low: @origin - half_size, high: @origin + half_size }
}
