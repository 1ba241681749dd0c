// A shape as the caller described it, and the elements that it breaks into.

import vectors { vec3 }
import extra/space { Mat3 }
import ./frame { Frame }
import ./element { Element }
import ./measures { FlatPoint, Point, Triangle, largest_coordinates }
import ./placement { Placement }
import ./polygon { triangulate }
import ./rounding { false_thickness_of, rounding_of }
import ./solid_mesh { SolidMesh }
import ./tiling { Tiling }

// Areas are squared on the way to their lengths, and these keep the results within an F64's range.
const max_coordinate = 1e60
const min_thickness = 1e-60

pub type Form =
  | polyline(List<Point>)
  | ellipse(FlatPoint, FlatPoint)
  // The outline comes first, and then the holes.
  | polygon(List<List<FlatPoint>>)
  | mesh_surface(List<Triangle>)
  | box(Point, Point)
  | ellipsoid(Point, Point)
  // All the triangles, and the numbers of those that no other cancels.
  | mesh_solid(List<Triangle>, List<Size>)

pub spec fn dimension_of(form: Form) -> Int {
  match form {
    :polyline(_) => 1
    :ellipse(_, _) | :polygon(_) | :mesh_surface(_) => 2
    :box(_, _) | :ellipsoid(_, _) | :mesh_solid(_, _) => 3
  }
}

pub data Shape { form: Form, placement: Placement }

pub fn Shape.new(take form: Form) -> Shape {
  placement = Placement.new(form.largest_coordinates())
  Shape { form, placement }
}

// An element, and its number if it's one of a mesh's triangles or a polyline's segments.
pub data Part { element: Element, number: Size? = none }

// Whether the coordinates are small enough, both as they were given and once they're placed.
pub fn Shape.is_in_range(self) -> Bool {
  @placement.largest.max_abs_component() <= max_coordinate
    and @placement.magnitude() <= max_coordinate
}

// Returns how far rounding may move a point off the shape.
pub fn Shape.rounding(self) -> F64 { rounding_of(@placement.magnitude()) }

pub fn Shape.is_solid(self) -> Bool { @form is :box(_, _) | :ellipsoid(_, _) | :mesh_solid(_, _) }

pub fn Shape.is_flat(self) -> Bool { @form is :ellipse(_, _) | :polygon(_) }

// Whether the shape is sure to be convex, so that none of its rim is buried.
pub fn Shape.is_convex(self) -> Bool { @form is :ellipse(_, _) | :box(_, _) | :ellipsoid(_, _) }

// Whether the shape's parts are sure not to overlap each other.
pub fn Shape.is_tiled(self) -> Bool { @form is not (:polyline(_) | :mesh_surface(_)) }

// Returns the shape whose plane the others are held to. That's the first whose plane is known about
// as well as any.
pub fn plane_setter(shapes: [Shape]) -> read Shape {
  var best = 0.0
  for shape in shapes { best = max(best, shape.placement.squareness()) }
  shapes.first_where(shape => shape.placement.squareness() >= best / 2.0) else panic("one is best")
}

// Whether these are all ellipses or polygons, and lie in one plane.
pub fn share_a_plane(shapes: [Shape]) -> Bool {
  setter = plane_setter(shapes)
  (origin, up) = (setter.placement.point(Point.zero()), setter.placement.up())
  (rounding, squareness) = (setter.rounding(), setter.placement.squareness())
  shapes.all(shape => {
    largest = shape.placement.largest
    limit = (rounding + shape.rounding()) / 4.0
    shape.is_flat()
      and [Point.zero(), vec3(largest.x, 0.0, 0.0), vec3(0.0, largest.y, 0.0)].all(corner => {
        // What's beyond the limit has to be explained by the angle that `up` may be tipped.
        offset = shape.placement.point(corner) - origin
        (offset.dot(up).abs() - limit) * squareness <= 8.0 * F64.epsilon() * offset.length()
      })
  })
}

// Returns the largest size of each coordinate.
fn Form.largest_coordinates(self) -> Point {
  match self {
    :polyline(points) => largest_coordinates(points)
    :ellipse(center, radii) => Point.of(center.abs() + radii, 0.0)
    :polygon(rings) =>
      largest_coordinates(rings.flat_map(ring => ring.map(point => Point.of(point, 0.0))))
    :mesh_surface(triangles) =>
      largest_coordinates(triangles.map(triangle => largest_coordinates(triangle)))
    :mesh_solid(triangles, numbers) =>
      largest_coordinates(numbers.map(number => largest_coordinates(triangles[number])))
    :box(low, high) => largest_coordinates([low, high])
    :ellipsoid(center, radii) => center.abs() + radii
  }
}

pub spec fn has_size(element: Element) -> Bool {
  opaque

  element.thickness() > 0.0
}

// Whether a polyline's segment or a mesh's triangle has its own number, and any other part has
// none.
pub spec fn Shape.is_numbered(self, part: Part) -> Bool {
  match (@form, part.element) {
    (:polyline(points), :segment(a, b)) => part.number is some(number)
      and number + 1 < points.size
      and identical(a, @placement.point(points[number]))
      and identical(b, @placement.point(points[number + 1]))
    (:mesh_surface(triangles) | :mesh_solid(triangles, _), :triangle(a, b, c)) => part.number
        is some(number)
      and number < triangles.size
      and identical([a, b, c], @placement.triangle(triangles[number]))
    (:polyline(_) | :mesh_surface(_), _) => false
    else => part.number is none
  }
}

// Returns the shape's parts, leaving out any of zero size.
pub fn Shape.parts(self) -> List<Part> {
  claim every part in result { has_size(part.element) and @is_numbered(part) }

  place = @placement
  with_size(@least_thickness(), match @form {
    :polyline(points) => List.filled_by(max(points.size - 1, 0), number => {
      Part {
        element: :segment(place.point(points[number]), place.point(points[number + 1])),
        number,
      }
    })
    :ellipse(center, radii) => whole(:disk(place.flat_frame(center, radii) else return []))
    :polygon(rings) => whole(:polygon(Frozen.of(@tiling(rings) else return [])))
    :mesh_surface(triangles) =>
      List.filled_by(triangles.size, number => @mesh_part(triangles, number))
    :box(low, high) => whole(:box(place.frame(low, high - low) else return []))
    :ellipsoid(center, radii) => whole(:ball(place.frame(center, radii) else return []))
    :mesh_solid(triangles, numbers) => {
      placed = numbers.map(number => place.triangle(triangles[number]))
      whole(:mesh(Frozen.of(SolidMesh.new(placed) else return [])))
    }
  })
}

// Returns the parts of a flat shape's edge or a solid's surface. They may overlap, and a polygon's
// or a mesh's may be buried in it.
pub fn Shape.rim(self) -> List<Part> {
  claim every part in result { has_size(part.element) and @is_numbered(part) }

  place = @placement
  with_size(@least_thickness(), match @form {
    :ellipse(center, radii) => whole(:circle(place.flat_frame(center, radii) else return []))
    :polygon(rings) => @sides(rings)
    :box(low, high) => box_faces(place.frame(low, high - low) else return [])
    :ellipsoid(center, radii) => whole(:sphere(place.frame(center, radii) else return []))
    :mesh_solid(triangles, numbers) => numbers.map(number => @mesh_part(triangles, number))
    :polyline(_) | :mesh_surface(_) => panic("Region.boundary refuses these")
  })
}

fn Shape.tiling(self, rings: [List<FlatPoint>]) -> Tiling? {
  place = @placement
  plane = try place.plane()
  tiles = triangulate(rings).map(([a, b, c]) => {
    [place.in_plane(plane, a), place.in_plane(plane, b), place.in_plane(plane, c)]
  })

  // It's measured where the area is, since a move far away may round the sides to nothing.
  perimeter = rings.sum(ring => length_around(ring.map(point => place.in_plane(plane, point))))
  Tiling.new(plane, tiles, perimeter)
}

fn length_around(ring: [Point]) -> F64 {
  var length = 0.0
  for at, from in ring { length += (ring[(at + 1) % ring.size] - from).length() }
  length
}

fn Shape.sides(self, rings: [List<FlatPoint>]) -> List<Part> {
  rings.flat_map(ring => List.filled_by(ring.size, at => {
    (from, to) = (ring[at], ring[(at + 1) % ring.size])
    Part { element: :segment(@placement.flat_point(from), @placement.flat_point(to)) }
  }))
}

fn box_faces(frame: Frame) -> List<Part> {
  var faces = List<Part>()
  Mat3 { x, y, z } = frame.axes
  for (u, v, across) in [(x, y, z), (y, z, x), (z, x, y)] {
    for corner in [frame.origin, frame.origin + across] {
      faces.push(Part { element: :triangle(corner, corner + u, corner + v) })
      faces.push(Part { element: :triangle(corner + u + v, corner + v, corner + u) })
    }
  }

  faces
}

fn whole(take element: Element) -> List<Part> { [Part { element }] }

fn Shape.mesh_part(self, triangles: [Triangle], number: Size) -> Part {
  [a, b, c] = @placement.triangle(triangles[number])
  Part { element: :triangle(a, b, c), number }
}

// A part has zero size unless it's thicker than this.
fn Shape.least_thickness(self) -> F64 {
  max(false_thickness_of(@placement.magnitude()), min_thickness)
}

fn with_size(least_thickness: F64, take parts: List<Part>) -> List<Part> {
  proved require not (least_thickness < 0.0)

  claim every part in result {
    has_size(part.element) and any given in parts { identical(given, part) }
  }

  parts.retain(part => part.element.thickness() > least_thickness)
  parts
}
