import math { tau }
import random
import scatter
import vectors { vec2 }
import ./helpers { draw, has_share, is_even, move, ones, piece_has_share, square }

test "a rectangle is covered evenly, whichever corners are given" {
  samples = draw(scatter.rectangle(vec2(3.0, -1.0), vec2(1.0, 3.0)))
  expect is_even(samples, p => [(p.x - 1.0) / 2.0, (p.y + 1.0) / 4.0])
}

test "holes get no points, even if they overlap, run either way or stick out" {
  holes = [square(1.0, 1.0, 2.0), square(2.0, 2.0, 3.0).reversed()]
  samples = draw(scatter.polygon(square(0.0, 0.0, 4.0), holes))
  x = F64(each(0..5))
  y = F64(each(0..5))
  is_hole = (1.0 <= x < 3.0 and 1.0 <= y < 3.0) or (x >= 2.0 and y >= 2.0)
  share = if is_hole or x == 4.0 or y == 4.0 { 0.0 } else { 1.0 / 9.0 }
  expect has_share(samples, share, p => p.x.floor() == x and p.y.floor() == y)
}

test "a ring may repeat its first point, or go around twice" {
  ring = square(0.0, 0.0, 1.0)
  expect is_even(draw(scatter.polygon(ring + each([ring[0]], ring))), p => [p.x, p.y])
}

test "a frame that's nearly all hole wastes no attempts" {
  sampler = scatter.polygon(square(0.0, 0.0, 1.0), [square(1e-9, 1e-9, 1.0 - 2e-9)]).prepare()
  var rng = random.new(1)
  samples = sampler.sample(edit rng, 20_000, max_attempts: 20_000)
  expect has_share(samples, 0.25, p => p.x <= 1e-9) and has_share(samples, 0.25, p => p.y <= 1e-9)
}

test "a disk can fill part of a polygon's hole" {
  frame = scatter.polygon(square(-2.0, -2.0, 4.0), [square(-1.0, -1.0, 2.0)])
  samples = draw(frame.union(scatter.disk(vec2(1.0, 0.0), 1.0)))
  expect piece_has_share(samples, 1, 1.570796 / 13.570796)
}

test "a polygon with no area has no points" {
  ring = square(0.0, 0.0, 1.0)
  expect scatter.polygon(ring[..each(0, 1, 2)]).prepare() fails :zero_size
  expect scatter.polygon(ring, [ring]).prepare() fails :zero_size
  expect scatter.polygon([vec2(0.1, 0.3), vec2(0.2, 0.6), vec2(0.3, 0.9)])
    .prepare() fails :zero_size
  expect scatter.polygon(ring, [[vec2(0.0, F64.nan())]]) fails :not_finite
}

test "a nearly level side of many vertices is part of the edge" {
  top = List.filled_by(2001, i => vec2(1.0 - F64(i) / 2000.0, 1.0 + 1e-12 * F64(i) / 2000.0))
  samples = draw(scatter.polygon(square(0.0, 0.0, 1.0)[..2] + top).boundary(), 2000)
  expect has_share(samples, 0.25, p => p.y >= 1.0)
}

test "a thin polygon of many vertices isn't crowded along its middle" {
  height = each(2e-12, 1e-13)
  ring = List.filled_by(10_000, i => {
    angle = tau * F64(i) / 10_000.0
    vec2(angle.cos(), height * angle.sin())
  })

  // Half of an ellipse is within 0.404 of a radius of its axis.
  expect has_share(draw(scatter.polygon(ring), 2000), 0.5, p => p.y.abs() < 0.404 * height)
}

test "a tiny polygon has its area, however long a tail it has" {
  ring = square(0.0, 0.0, 1e-9) + [vec2(0.0, 0.0), vec2(-1.0, -1.0), vec2(0.0, 0.0)]
  expect is_even(draw(scatter.polygon(ring)), p => [p.x * 1e9, p.y * 1e9])
}

test "a polygon has no points once it's moved so far that its vertices are one point" {
  speck = scatter.polygon(square(0.0, 0.0, 1e-20)).transformed(move(ones))
  expect speck.prepare() fails :zero_size
}
