// Lengths and areas that stay accurate for long, thin shapes.

import vectors
import extra/space

pub type Point = vectors.Vec3<F64>
pub type FlatPoint = vectors.Vec2<F64>
pub type Triangle = [Point; 3]
pub type Tetrahedron = [Point; 4]
pub type Bounds = space.Bounds<F64>

// Returns a vector at right angles to `u` and `v`, whose length is the area of their parallelogram.
// That's their cross product, but when they're nearly parallel, rounding tilts a plain cross
// product far enough that a sliver's own points seem to be off its plane. So `v` is first made
// perpendicular to `u`.
pub fn area_vector(u: Point, v: Point) -> Point {
  square = u.length_squared()
  if square == 0.0 { return Point.zero() }
  u.cross(v - u * (u.dot(v) / square))
}

pub fn least_height(area: F64, corners: Triangle) -> F64 {
  [a, b, c] = corners
  longest = max((b - a).length(), max((c - b).length(), (a - c).length()))
  if longest == 0.0 { 0.0 } else { 2.0 * area / longest }
}

// Returns a bound on the length of `a * x + b * y + c * z` for any unit vector (x, y, z). It's
// exact when the three are at right angles, and otherwise at most 1.74 times too large.
pub fn largest_stretch(a: Point, b: Point, c: Point) -> F64 {
  (ab, bc, ca) = (a.dot(b).abs(), b.dot(c).abs(), c.dot(a).abs())
  max(a.dot(a) + ab + ca, max(b.dot(b) + ab + bc, c.dot(c) + bc + ca)).sqrt()
}

// Returns how far an ellipsoid with these axes reaches from its center, along x, y and z.
pub fn ellipsoid_half_size(axes: space.Mat3<F64>) -> Point {
  (axes.x * axes.x + axes.y * axes.y + axes.z * axes.z).map(F64.sqrt)
}

// Returns none if the boxes don't meet.
pub fn overlap(a: Bounds, b: Bounds) -> Bounds? {
  if a.intersects(b) { Bounds { low: a.low.max(b.low), high: a.high.min(b.high) } } else { none }
}

// Returns the largest size of each coordinate.
pub fn largest_coordinates(points: [Point]) -> Point {
  var largest = Point.zero()
  for point in points { largest = largest.max(point.abs()) }
  largest
}

// Whether `offset` leads along `direction`, or would if it were moved by `slack`.
pub fn leads_along(direction: Point, offset: Point, slack: Point) -> Bool {
  direction.dot(offset) >= -direction.abs().dot(slack)
}

// Whether a point is over a triangle that runs counterclockwise about `up`, or within `slack` of
// it.
pub fn is_over(corners: Triangle, up: Point, point: Point, slack: Point) -> Bool {
  [a, b, c] = corners
  leads_along(up.cross(b - a), point - a, slack)
    and leads_along(up.cross(c - b), point - b, slack)
    and leads_along(up.cross(a - c), point - c, slack)
}

// Whether a point is within `gap` of a triangle's plane, and about `overhang` of being over it.
pub fn touches_triangle(corners: Triangle, point: Point, gap: F64, overhang: F64) -> Bool {
  [a, b, c] = corners
  normal = area_vector(b - a, c - a)
  is_over(corners, normal, point, Point { x: overhang, y: overhang, z: overhang })
    and normal.dot(point - a).abs() <= gap * normal.length()
}

pub fn volume_of(corners: Tetrahedron) -> F64 {
  [a, b, c, d] = corners
  area_vector(b - a, c - a).dot(d - a).abs() / 6.0
}

// Turns two uniform numbers from 0 to 1 into a uniform point of a triangle. They pick a point of a
// parallelogram, whose far half is folded back onto the near one.
pub fn in_triangle(a: Point, b: Point, c: Point, u: F64, v: F64) -> Point {
  (s, t) = if u + v > 1.0 { (1.0 - u, 1.0 - v) } else { (u, v) }
  a + ((b - a) * s + (c - a) * t)
}

// The same for a tetrahedron. The volume within a distance of its last corner grows with the cube.
pub fn in_tetrahedron(corners: Tetrahedron, u: F64, v: F64, w: F64) -> Point {
  [a, b, c, apex] = corners
  apex.mix(in_triangle(a, b, c, u, v), (1.0 - w).cbrt())
}
