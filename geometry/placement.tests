import random
import vectors { vec3 }

fn any_point(edit rng: random.Rng) -> Point { vec3(rng.float(), rng.float(), rng.float()) - 0.5 }

test "a widened ellipsoid reaches as far as its two parts do together, in any direction" (
  seed: u32,
) {
  var rng = random.new(seed)
  axes = Mat3 { x: any_point(edit rng), y: any_point(edit rng), z: any_point(edit rng) }
  radii = any_point(edit rng).abs() * each(vec3(1.0, 1.0, 1.0), vec3(0.0, 1.0, 0.0))
  toward = any_point(edit rng)
  expected = axes.transpose().apply(toward).length().hypot((radii * toward).length())
  expect widened(axes, radii).transpose().apply(toward).length().is_near(expected, 1e-14)
}
