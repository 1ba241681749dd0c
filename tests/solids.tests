import scatter { Point }
import vectors { vec3 }
import ./helpers { draw, is_even, origin, turn }

test "a box is filled evenly, whichever corners are given" {
  samples = draw(scatter.box(vec3(3.0, -1.0, 5.0), vec3(1.0, 3.0, 5.5)))
  expect is_even(samples, p => [(p.x - 1.0) / 2.0, (p.y + 1.0) / 4.0, (p.z - 5.0) * 2.0])
}

fn ball_coordinates(p: Point) -> [F64; 3] {
  [p.length().powi(3), (p.z / p.length() + 1.0) / 2.0, turn(p)]
}

test "a ball isn't crowded at its center or its poles, at any scale" {
  radius = each(1e-50, 2.0, 1e50)
  expect is_even(draw(scatter.ball(origin, radius)), p => ball_coordinates(p / radius))
}

test "an ellipsoid is filled evenly" {
  (center, radii) = (vec3(1.0, -2.0, 3.0), vec3(5.0, 0.001, 2.0))
  expect is_even(
    draw(scatter.ellipsoid(center, radii)),
    p => ball_coordinates((p - center) / radii),
  )
}

test "a solid of zero size has no points" {
  expect scatter.ball(origin, 0.0).prepare() fails :zero_size
  expect scatter.ellipsoid(origin, vec3(1.0, 0.0, 1.0)).prepare() fails :zero_size
  expect scatter.box(vec3(0.0, 0.0, 0.3), vec3(1.0, 1.0, 0.1 + 0.2)).prepare() fails :zero_size
}

test "numbers that describe no solid are refused" {
  bad = each(F64.nan(), F64.infinity())
  expect scatter.ball(origin, bad) fails :not_finite
  expect scatter.box(origin, vec3(1.0, bad, 1.0)) fails :not_finite
  expect scatter.ball(origin, -1.0) fails :negative_radius
  expect scatter.ball(origin, 1e61).prepare() fails :too_large
}
