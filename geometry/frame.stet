// A box or an ellipsoid is a cube or a ball in coordinates of its own. A frame converts between
// those and the caller's.

import vectors { vec3 }
import extra/space
import ./measures { Bounds, Point, area_vector }

pub type Frame {
  pub readonly origin: Point,
  pub readonly axes: space.Mat3<F64>,
  // For each of the frame's own coordinates, the direction and the rate of its fastest growth.
  pub readonly gradients: space.Mat3<F64>,
  // The volume between the three axes.
  pub readonly volume: F64,
}

// Returns none if the axes span no volume.
pub fn Frame.new(origin: Point, x: Point, y: Point, z: Point) -> Frame? {
  // Each gradient has a normal of its own, since Mat3.inverse loses too many digits on a needle.
  gradients = space.Mat3 {
    x: try gradient_along(x, area_vector(y, z)),
    y: try gradient_along(y, area_vector(z, x)),
    z: try gradient_along(z, area_vector(x, y)),
  }

  Frame { origin, axes: space.Mat3 { x, y, z }, gradients, volume: area_vector(x, y).dot(z).abs() }
}

fn gradient_along(axis: Point, normal: Point) -> Point? {
  gradient = normal / normal.dot(axis)
  if gradient.is_finite() { gradient } else { none }
}

pub fn Frame.place(self, local: Point) -> Point { @origin + @axes.apply(local) }

// Undoes `place`.
pub fn Frame.locate(self, point: Point) -> Point { @gradients.transpose().apply(point - @origin) }

// Returns how far apart the closest two opposite faces of the frame's unit cube are.
pub fn Frame.thickness(self) -> F64 {
  1.0 / max(@gradients.x.length(), max(@gradients.y.length(), @gradients.z.length()))
}

// Returns the bounds of the cube from 0 to 1 on each axis.
pub fn Frame.cube_bounds(self) -> Bounds {
  center = @place(vec3(0.5, 0.5, 0.5))
  reach = (@axes.x.abs() + @axes.y.abs() + @axes.z.abs()) / 2.0
  Bounds { low: center - reach, high: center + reach }
}

// Returns the bounds of the unit ball.
pub fn Frame.ball_bounds(self) -> Bounds {
  reach = (@axes.x * @axes.x + @axes.y * @axes.y + @axes.z * @axes.z).map(F64.sqrt)
  Bounds { low: @origin - reach, high: @origin + reach }
}
