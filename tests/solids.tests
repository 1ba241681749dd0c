import scatter { Point }
import vectors { vec3 }
import ./helpers { draw, has_share, is_even, origin, piece_has_share, turn }

test "a box is filled evenly, whichever corners are given" {
  samples = draw(scatter.box(vec3(3.0, -1.0, 5.0), vec3(1.0, 3.0, 5.5)))
  expect is_even(samples, p => [(p.x - 1.0) / 2.0, (p.y + 1.0) / 4.0, (p.z - 5.0) * 2.0])
}

fn ball_coordinates(p: Point) -> List<F64> {
  [p.length().powi(3), (p.z / p.length() + 1.0) / 2.0, turn(p)]
}

test "a ball isn't crowded at its center or its poles, at any scale" {
  radius = each(1e-50, 2.0, 1e50)
  expect is_even(draw(scatter.ball(origin, radius)), p => ball_coordinates(p / radius))
}

test "an ellipsoid is filled evenly" {
  (center, radii) = (vec3(1.0, -2.0, 3.0), vec3(5.0, 0.001, 2.0))
  expect is_even(
    draw(scatter.ellipsoid(center, radii)),
    p => ball_coordinates((p - center) / radii),
  )
}

test "a solid of zero size has no points" {
  expect scatter.ball(origin, 0.0).prepare() fails :zero_size
  expect scatter.ellipsoid(origin, vec3(1.0, 0.0, 1.0)).prepare() fails :zero_size
  expect scatter.box(vec3(0.0, 0.0, 0.3), vec3(1.0, 1.0, 0.1 + 0.2)).prepare() fails :zero_size
}

test "numbers that describe no solid are refused" {
  bad = each(F64.nan(), F64.infinity())
  expect scatter.ball(origin, bad) fails :not_finite
  expect scatter.box(origin, vec3(1.0, bad, 1.0)) fails :not_finite
  expect scatter.ball(origin, -1.0) fails :negative_radius
  expect scatter.ball(origin, 1e61).prepare() fails :too_large
}

test "the lens where two balls overlap counts once, for the first" {
  other = vec3(1.0, 0.0, 0.0)
  samples = draw(scatter.ball(origin, 1.0).union(scatter.ball(other, 1.0)))

  // In twelfths of pi, a ball is 16 and the lens is 5.
  expect has_share(samples, 5.0 / 27.0, p => p.length() < 1.0 and (p - other).length() < 1.0)
  expect samples.all(sample => (sample.piece == 0) == (sample.point.length() <= 1.0))
}

test "pieces of different kinds are weighed by volume" {
  box = scatter.box(vec3(5.0, 5.0, 5.0), vec3(6.0, 7.0, 8.0))
  samples = draw(box.union(scatter.ellipsoid(origin, vec3(1.0, 3.0, 0.5))))
  expect piece_has_share(samples, 0, 6.0 / (6.0 + 6.283185))
}

test "a hollow ball is filled evenly" {
  samples = draw(scatter.ball(origin, 2.0).minus(scatter.ball(origin, 1.0)))
  expect is_even(samples, p => [
    (p.length().powi(3) - 1.0) / 7.0,
    (p.z / p.length() + 1.0) / 2.0,
    turn(p),
  ])
}

test "a piece of zero size is never chosen, even by the most extreme numbers" {
  speck = scatter.ball(origin, 0.0)
  sampler = speck.union(scatter.ball(origin, 1.0)).union(speck).prepare()
  number = each(0.0, 0.5, F64(1).nextafter(0.0))
  expect sampler.sample_with(() => number, 1)[0].piece == 1
  expect speck.minus(scatter.ball(origin, 1.0)).prepare() fails :zero_size
}

test "a union of thousands of pieces labels each one" {
  var row = scatter.box(origin, vec3(2.0, 1.0, 1.0))
  for i in 1..5000 {
    row = row.union(scatter.box(vec3(F64(i), 0.0, 0.0), vec3(F64(i + 2), 1.0, 1.0)))
  }

  samples = draw(row)
  expect is_even(samples, p => [p.x / 5001.0, p.y, p.z])
  expect samples.all(sample => F64(sample.piece) == max(sample.point.x.floor() - 1.0, 0.0))
}
