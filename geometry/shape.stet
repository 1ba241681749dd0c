// A shape as the caller described it, and the elements that it breaks into.

import vectors { vec3 }
import ./element { Element }
import ./solid_mesh { SolidMesh }
import ./frame { Frame }
import ./polygon { triangulate }
import ./measures { FlatPoint, Point, Triangle }

// Areas are squared on the way to their lengths, and these keep the results within an F64's range.
pub const max_coordinate = 1e60
const min_thickness = 1e-60

pub type Shape =
  | polyline(List<Point>)
  | ellipse(FlatPoint, FlatPoint)
  // The outline comes first, and then the holes.
  | polygon(List<List<FlatPoint>>)
  | mesh_surface(List<Triangle>)
  | box(Point, Point)
  | ellipsoid(Point, Point)
  | mesh_solid(List<Triangle>)

// An element, and its number if it's one of a mesh's triangles or a polyline's segments.
pub data Part { element: Element, number: Size? = none }

// Returns a bound on the coordinates that the shape's points are computed from.
pub fn Shape.magnitude(self) -> F64 {
  reach = match self {
    :polyline(points) => reach_of(points)
    :ellipse(center, radii) => Point.of(center.abs() + radii, 0.0)
    :polygon(rings) => reach_of(rings.flat_map(ring => ring.map(point => Point.of(point, 0.0))))
    :mesh_surface(triangles) | :mesh_solid(triangles) =>
      reach_of(triangles.map(triangle => reach_of(triangle)))
    :box(low, high) => reach_of([low, high])
    :ellipsoid(center, radii) => center.abs() + radii
  }

  reach.max_abs_component()
}

fn reach_of(points: [Point]) -> Point {
  var reach = Point.zero()
  for point in points { reach = reach.max(point.abs()) }
  reach
}

// Returns the shape's parts, leaving out any of zero size.
pub fn Shape.parts(self) -> List<Part> {
  var parts: List<Part> = match self {
    :polyline(points) => List.filled_by(max(points.size - 1, 0), number => {
      Part { element: :segment(points[number], points[number + 1]), number }
    })
    :ellipse(center, radii) => [
      Part { element: :disk(flat_frame_of(center, radii) else return []) },
    ]
    :polygon(rings) => triangulate(rings).map(([a, b, c]) => {
      Part { element: :triangle(Point.of(a, 0.0), Point.of(b, 0.0), Point.of(c, 0.0)) }
    })
    :mesh_surface(triangles) => List.filled_by(triangles.size, number => {
      [a, b, c] = triangles[number]
      Part { element: :triangle(a, b, c), number }
    })
    :box(low, high) => [Part { element: :box(frame_of(low, high - low) else return []) }]
    :ellipsoid(center, radii) => [Part { element: :ball(frame_of(center, radii) else return []) }]
    :mesh_solid(triangles) => [
      Part { element: :mesh(Frozen.of(SolidMesh.new(triangles) else return [])) },
    ]
  }

  magnitude = @magnitude()
  parts.retain(part => has_size(part.element, magnitude))
  parts
}

// Rounding gives a flat figure a little thickness, which mustn't be taken for a real one.
fn has_size(element: Element, magnitude: F64) -> Bool {
  element.thickness() > max(4.0 * F64.epsilon() * magnitude, min_thickness)
}

fn frame_of(origin: Point, size: Point) -> Frozen<Frame>? {
  (x, y, z) = (vec3(size.x, 0.0, 0.0), vec3(0.0, size.y, 0.0), vec3(0.0, 0.0, size.z))
  Frozen.of(try Frame.new(origin, x, y, z))
}

fn flat_frame_of(origin: FlatPoint, size: FlatPoint) -> Frozen<Frame>? {
  Frozen.of(try Frame.flat(Point.of(origin, 0.0), vec3(size.x, 0.0, 0.0), vec3(0.0, size.y, 0.0)))
}
