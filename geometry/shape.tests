import math { pi }
import random
import vectors { vec2, vec3 }
import ../tests/helpers { any_point }
import ./placement { Transform }
import ./rounding { overhang_of }

// Estimates the size of a shape's rim from the attempts that find a point, each of which has to be
// on the part that it came from.
fn rim_size(form: Form) -> F64 {
  var rng = random.new(1), size = 0.0
  for part in Shape.new(form).rim() {
    for _ in 0..40_000 {
      point = part.element.draw([rng.float(), rng.float(), rng.float(), rng.float()]) else continue
      if not part.element.holds(point, 1e-13) { panic("{point} is off its element") }
      size += part.element.weight() / 40_000.0
    }
  }

  size
}

test "a rim's parts add up to its length or area" {
  center = vec3(1.0, 2.0, 3.0)
  expect rim_size(:box(center, center * 2.0)).is_near(22.0, 1e-6)
  expect rim_size(:polygon([[vec2(0.0, 0.0), vec2(3.0, 0.0), vec2(0.0, 4.0)]])).is_near(12.0, 1e-6)
  expect rim_size(:ellipse(center.xy(), vec2(2.0, 2.0))).is_near(4.0 * pi, 1e-6)
  expect rim_size(:ellipsoid(center, vec3(2.0, 2.0, 2.0))).is_near(16.0 * pi, 1e-6)

  // These come from the elliptic integrals, and the tolerances are five standard deviations.
  expect rim_size(:ellipse(center.xy(), vec2(5.0, 3.0))).is_near(25.527, 0.31)
  expect rim_size(:ellipsoid(center, vec3(3.0, 2.0, 1.0))).is_near(48.882, 0.9)
}

// A convex shape around the origin, and some points of its edge.
fn any_edged_form() -> (Form, List<Point>) {
  [a, b, c, d] = [
    vec3(-1.0, -1.0, -1.0),
    vec3(9.0, -1.0, -1.0),
    vec3(-1.0, 5.0, -1.0),
    vec3(-1.0, -1.0, 3.0),
  ]

  flat = [a, b, c].map(corner => Point { ..corner, z: 0.0 })
  sides = flat + [flat[0].mix(flat[1], 0.3), flat[1].mix(flat[2], 0.5)]
  tetrahedron: List<Triangle> = [[a, c, b], [a, b, d], [a, d, c], [b, c, d]]
  match each(0..6) {
    0 => (:polygon([flat.map(corner => corner.xy())]), sides)
    1 => (:mesh_surface([[flat[0], flat[1], flat[2]]]), sides)
    2 => (:ellipse(vec2(0.0, 0.0), vec2(5.0, 10.0)), [vec3(3.0, 8.0, 0.0), vec3(-5.0, 0.0, 0.0)])
    3 => (:ellipsoid(Point.zero(), vec3(3.0, 6.0, 3.0)), [vec3(1.0, 4.0, 2.0), vec3(0.0, 6.0, 0.0)])
    4 => (:box(a, vec3(9.0, 5.0, 3.0)), [a, b, c, d, b.mix(c, 0.5), vec3(9.0, 5.0, 3.0)])
    else => (:mesh_solid(tetrahedron, [0, 1, 2, 3]), [a, b, c, d, b.mix(c, 0.5), (b + c + d) / 3.0])
  }
}

test "a shape touches its edges and corners, and nothing just beyond, however it's placed" {
  var rng = random.new(each(0..100))
  (form, edge) = any_edged_form()
  var shape = Shape.new(form)
  for _ in 0..rng.below(3) {
    linear = Mat3 {
      x: any_point(edit rng) + vec3(0.0, 3.0, 0.0),
      y: any_point(edit rng) + vec3(0.0, 0.0, 3.0),
      z: any_point(edit rng) + vec3(3.0, 0.0, 0.0),
    }

    at = any_point(edit rng) * 10.0.powi(rng.below(7))
    shape.placement = shape.placement.followed_by(Transform { linear, at })
  }

  (element, rounding) = (shape.parts()[0].element, shape.rounding())
  overhang = overhang_of(rounding)
  for point in edge {
    expect element.holds_snapped(shape.placement.point(point), overhang, rounding)
    expect not element.holds_snapped(
      shape.placement.point(point * (1.0 + 20.0 * overhang)),
      overhang,
      rounding,
    )
  }
}
