import random
import vectors { vec3 }
import ../tests/helpers { any_point }

test "a widened ellipsoid reaches as far as its two parts do together, in any direction" (
  seed: u32,
) {
  var rng = random.new(seed)
  axes = Mat3 {
    x: any_point(edit rng, 0.5),
    y: any_point(edit rng, 0.5),
    z: any_point(edit rng, 0.5),
  }

  radii = any_point(edit rng, 0.5).abs() * each(vec3(1.0, 1.0, 1.0), vec3(0.0, 1.0, 0.0))
  toward = any_point(edit rng, 0.5)
  expected = axes.transpose().apply(toward).length().hypot((radii * toward).length())
  expect widened(axes, radii).transpose().apply(toward).length().is_near(expected, 1e-14)
}
