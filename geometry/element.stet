// The simple figures that shapes are broken into, and how to draw a point from each.

import math { pi, tau }
import vectors { vec3 }
import ./frame { Frame }
import ./measures { Bounds, Point }

// Each is a unit figure in the coordinates of its frame.
pub type Element = box(Frozen<Frame>) | ball(Frozen<Frame>)

// Returns the element's share of the attempts, which is its volume.
pub fn Element.weight(self) -> F64 {
  match self {
    :box(frame) => frame.volume
    :ball(frame) => frame.volume * 4.0 / 3.0 * pi
  }
}

// Returns the element's least width, to within a small factor.
pub fn Element.thickness(self) -> F64 {
  match self {
    :box(frame) | :ball(frame) => frame.thickness()
  }
}

pub fn Element.bounds(self) -> Bounds {
  match self {
    :box(frame) => frame.cube_bounds()
    :ball(frame) => frame.ball_bounds()
  }
}

pub fn Element.holds(self, point: Point) -> Bool {
  match self {
    :box(frame) => (frame.locate(point) - 0.5).max_abs_component() <= 0.5
    :ball(frame) => frame.locate(point).length_squared() <= 1.0
  }
}

// Turns uniform numbers from 0 to 1 into a uniform point.
pub fn Element.draw(self, numbers: [F64; 4]) -> Point? {
  [u, v, w, _] = numbers
  match self {
    :box(frame) => frame.place(vec3(u, v, w))
    // The volume within a radius grows with its cube.
    :ball(frame) => frame.place(on_sphere(u, v) * w.cbrt())
  }
}

// Bands of equal height have equal areas, so it's the height that's uniform and not the latitude.
fn on_sphere(u: F64, v: F64) -> Point {
  radius = 2.0 * (u * (1.0 - u)).sqrt()
  vec3(radius * (tau * v).cos(), radius * (tau * v).sin(), 1.0 - 2.0 * u)
}
