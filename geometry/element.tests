// Counting points only shows an error of a few percent. These measure how `draw` spreads a tiny
// cell of numbers, which shows an error of a millionth.

import random
import ../tests/helpers { any_point }

type Kind = segment | circle | triangle | polygon | disk | sphere | box | ball

fn Kind.dimension(self) -> Int {
  match self {
    :segment | :circle => 1
    :triangle | :polygon | :disk | :sphere => 2
    :box | :ball => 3
  }
}

// Returns an element that's stretched, sheared and maybe mirrored, but is far from flat.
fn skewed(kind: Kind, edit rng: random.Rng) -> Element {
  origin = any_point(edit rng)
  x = any_point(edit rng) + vec3(0.0, 8.0, 0.0)
  y = any_point(edit rng) + vec3(0.0, 4.0, if rng.chance(0.5) { 3.0 } else { -3.0 })
  z = any_point(edit rng) + vec3(5.0, 1.0, 0.0)
  solid = Frozen.of(Frame.new(origin, x, y, z) else panic("the axes span a volume"))
  flat = Frozen.of(Frame.flat(origin, x, y) else panic("the axes span an area"))
  match kind {
    :segment => :segment(origin, origin + x)
    :circle => :circle(flat)
    :triangle => :triangle(origin, origin + x, origin + y)
    :polygon => {
      (u, v) = (x.normalize_or_zero(), x.cross(y).normalize_or_zero())
      plane = Frame.flat(origin, u, v) else panic("the axes are square")
      tile = [Point.of(origin.xy(), 0.0), Point.of(z.xy(), 0.0), Point.of((y + z).xy(), 0.0)]
      :polygon(Frozen.of(Tiling.new(plane, [tile], 20.0) else panic("it has an area")))
    }
    :disk => :disk(flat)
    :sphere => :sphere(solid)
    :box => :box(solid)
    :ball => :ball(solid)
  }
}

// The numbers keep clear of their ends, and of the line where a triangle is folded.
fn any_numbers(edit rng: random.Rng) -> Point {
  numbers = any_point(edit rng) * 0.45 + 0.5
  if (numbers.x + numbers.y).is_near(1.0, 0.01) { numbers + 0.02 } else { numbers }
}

// A circle's or a sphere's third number decides whether it misses, and with 0 it doesn't.
fn point_at(element: Element, numbers: Point) -> Point {
  third = if element is :circle(_) | :sphere(_) { 0.0 } else { numbers.z }
  element.draw([numbers.x, numbers.y, third, 0.5]) else panic("it can't miss")
}

// Returns how fast the point moves with each of the numbers.
fn slopes(element: Element, numbers: Point) -> List<Point> {
  [vec3(1e-6, 0.0, 0.0), vec3(0.0, 1e-6, 0.0), vec3(0.0, 0.0, 1e-6)].map(step => {
    (point_at(element, numbers + step) - point_at(element, numbers - step)) / 2e-6
  })
}

// Returns the share of third numbers that find a point.
fn chance_at(element: Element, numbers: Point) -> F64 {
  var share = 0.0, step = 0.5
  for _ in 0..40 {
    if element.draw([numbers.x, numbers.y, share + step, 0.5]) is not none { share += step }
    step /= 2.0
  }

  share
}

test "every element gives the same density of points for its weight, everywhere" (seed: u32) {
  var rng = random.new(seed)
  kind = each(Kind.all)
  element = skewed(kind, edit rng)
  for _ in 0..20 {
    numbers = any_numbers(edit rng)
    [du, dv, dw] = slopes(element, numbers) else panic("there are three")
    spread = [du.length(), du.cross(dv).length(), du.cross(dv).dot(dw).abs()][kind.dimension() - 1]

    // Two cells of numbers are folded onto each spot of a triangle.
    layers = if kind is :triangle | :polygon { 2.0 } else { 1.0 }
    expect (element.weight() * layers * chance_at(element, numbers) / spread).is_near(1.0, 1e-6)
  }
}

test "an element and its bounds hold the points that it gives" (seed: u32) {
  var rng = random.new(seed)
  element = skewed(each(Kind.all), edit rng)
  for _ in 0..20 {
    point = point_at(element, any_numbers(edit rng))
    Bounds { low, high } = element.bounds().expand(1e-12)
    expect element.holds(point, 1e-12) and point.max(low).min(high) == point
  }
}

test "a rim's normal leads straight off it, and its gap is a true distance" (seed: u32) {
  var rng = random.new(seed)
  kind = each(Kind.segment, :circle, :triangle, :sphere)
  (element, numbers) = (skewed(kind, edit rng), any_numbers(edit rng))
  point = point_at(element, numbers)
  normal = element.normal(point, vec3(1.0, 0.0, 0.0)) else panic("a rim has a normal")
  expect normal.length().is_near(1.0, 1e-12)
  expect slopes(element, numbers).all(slope => slope.dot(normal).abs() < 1e-6)

  off = normal * each(1e-6, -1e-6)
  expect element.holds(point + off * 0.99, 1e-6) and not element.holds(point + off * 1.01, 1e-6)
}

test "a point that's straight off a rim has its foot where it left" (seed: u32) {
  var rng = random.new(seed)
  element = skewed(each(Kind.segment, :circle, :triangle, :sphere), edit rng)
  point = point_at(element, any_numbers(edit rng))
  normal = element.normal(point, vec3(1.0, 0.0, 0.0)) else panic("a rim has a normal")
  expect element.foot(point + normal * each(1e-6, -1e-6)) is some(foot)
    and (foot - point).length() < 1e-10
}

test "a point that's straight off a flat shape has its foot where it left" (seed: u32) {
  var rng = random.new(seed)
  (element, numbers) = (skewed(each(Kind.polygon, :disk), edit rng), any_numbers(edit rng))
  (point, along) = (point_at(element, numbers), slopes(element, numbers))
  off = along[0].cross(along[1]).normalize_or_zero() * each(1e-6, -1e-6)
  expect element.foot(point + off) is some(foot) and (foot - point).length() < 1e-10
}

test "a gap doesn't make a segment longer" {
  (a, b) = (vec3(1.0, 2.0, 3.0), vec3(2.0, 4.0, 5.0))
  expect not Element.segment(a, b).holds(a + (b - a) * each(-1e-9, 1.0 + 1e-9), 1e-6)
}

test "a triangle's thickness is its least height, whichever corner comes first" {
  corners = [vec3(0.0, 0.0, 0.0), vec3(4.0, 0.0, 0.0), vec3(1.0, 1.0, 0.0)]
  first = each(0..3)
  triangle = Element.triangle(corners[first], corners[(first + 1) % 3], corners[(first + 2) % 3])
  expect triangle.thickness().is_near(1.0, 1e-12)
}

test "a convex mesh weighs its volume, as the other solids do" {
  [o, x, y, z] = [Point.zero(), vec3(3.0, 0.0, 0.0), vec3(0.0, 2.0, 0.0), vec3(0.0, 0.0, 1.0)]
  mesh = SolidMesh.new([[o, y, x], [o, x, z], [o, z, y], [x, y, z]]) else panic("it has triangles")
  expect Element.mesh(Frozen.of(mesh)).weight().is_near(1.0, 1e-12)
}
