// A shape as the caller described it, and the elements that it breaks into.

import vectors { vec3 }
import ./element { Element }
import ./frame { Frame }
import ./measures { Point }

// Areas are squared on the way to their lengths, and these keep the results within an F64's range.
pub const max_coordinate = 1e60
const min_thickness = 1e-60

pub type Shape = box(Point, Point) | ellipsoid(Point, Point)

// Returns a bound on the coordinates that the shape's points are computed from.
pub fn Shape.magnitude(self) -> F64 {
  reach = match self {
    :box(low, high) => low.abs().max(high.abs())
    :ellipsoid(center, radii) => center.abs() + radii
  }

  reach.max_abs_component()
}

// Returns the shape's elements, or none at all if its size is zero.
pub fn Shape.elements(self) -> List<Element> {
  element: Element = match self {
    :box(low, high) => :box(frame_of(low, high - low) else return [])
    :ellipsoid(center, radii) => :ball(frame_of(center, radii) else return [])
  }

  if has_size(element, @magnitude()) { [element] } else { [] }
}

// Rounding gives a flat figure a little thickness, which mustn't be taken for a real one.
fn has_size(element: Element, magnitude: F64) -> Bool {
  element.thickness() > max(4.0 * F64.epsilon() * magnitude, min_thickness)
}

fn frame_of(origin: Point, size: Point) -> Frozen<Frame>? {
  (x, y, z) = (vec3(size.x, 0.0, 0.0), vec3(0.0, size.y, 0.0), vec3(0.0, 0.0, size.z))
  Frozen.of(try Frame.new(origin, x, y, z))
}
