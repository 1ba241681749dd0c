import math { pi }
import random
import vectors { vec2, vec3 }

// Estimates the size of a shape's rim from the attempts that find a point, each of which has to be
// on the part that it came from.
fn rim_size(form: Form) -> F64 {
  var rng = random.new(1), size = 0.0
  for part in Shape.new(form).rim() {
    for _ in 0..40_000 {
      point = part.element.draw([rng.float(), rng.float(), rng.float(), rng.float()]) else continue
      if not part.element.holds(point, 1e-13) { panic("{point} is off its element") }
      size += part.element.weight() / 40_000.0
    }
  }

  size
}

test "a rim's parts add up to its length or area" {
  center = vec3(1.0, 2.0, 3.0)
  expect rim_size(:box(center, center * 2.0)).is_near(22.0, 1e-6)
  expect rim_size(:polygon([[vec2(0.0, 0.0), vec2(3.0, 0.0), vec2(0.0, 4.0)]])).is_near(12.0, 1e-6)
  expect rim_size(:ellipse(center.xy(), vec2(2.0, 2.0))).is_near(4.0 * pi, 1e-6)
  expect rim_size(:ellipsoid(center, vec3(2.0, 2.0, 2.0))).is_near(16.0 * pi, 1e-6)

  // These come from the elliptic integrals, and the tolerances are five standard deviations.
  expect rim_size(:ellipse(center.xy(), vec2(5.0, 3.0))).is_near(25.527, 0.31)
  expect rim_size(:ellipsoid(center, vec3(3.0, 2.0, 1.0))).is_near(48.882, 0.9)
}
