// What `within` and `outside` keep, and how it's labeled.

import scatter { Region, Transform }
import vectors { vec2, vec3 }
import ./helpers {
  ball, disk, draw, draw_briskly, has_share, is_likely, move, ones, origin, piece_has_share, slab,
  tilt,
}

fn sphere() -> Region { scatter.sphere(origin, 1.0) }

fn lid(w: F64 = 2.0) -> Region { scatter.box(vec3(-w, -w, 0.5), ones * w) }

fn on_x(x: F64) -> scatter.Point { vec3(x, 0.0, 0.0) }

test "a ball within another is a lens, and each leaves half of its surface" {
  other = vec3(1.0, 0.0, 0.0)
  lens = ball().within(scatter.ball(other, 1.0))
  inside = draw_briskly(lens)
  expect piece_has_share(inside, 0, 1.0) and has_share(inside, 0.5, p => p.x < 0.5)
  expect has_share(inside, 1.0, p => p.length() <= 1.0 and (p - other).length() <= 1.0)

  surface = draw_briskly(lens.boundary())
  expect piece_has_share(surface, 0, 0.5) and surface.all(s => s.piece == Int(s.point.x < 0.5))
}

test "a mask only labels a face where the piece inside doesn't end" {
  samples = draw_briskly(slab(0.0, 2.0).within(slab(1.0, 3.0)).boundary())
  expect piece_has_share(samples, 1, 1.0 / 6.0)
  expect samples.all(s => s.piece == Int(s.point.x == 1.0))
}

test "a box parts a sphere into a cap and the rest" {
  mask = lid(each(2.0, 1e6))
  (cap, rest) = (sphere().within(mask), sphere().outside(mask))
  (above, below) = (draw_briskly(cap), draw_briskly(rest))
  expect piece_has_share(above, 0, 1.0)
  expect has_share(above, 1.0, p => p.z >= 0.5) and has_share(above, 0.5, p => p.z > 0.75)
  expect has_share(below, 1.0, p => p.z <= 0.5) and has_share(below, 2.0 / 3.0, p => p.z < 0.0)

  whole = draw_briskly(cap.union(rest).transformed(each(Transform.identity(), tilt(ones, ones))))
  expect piece_has_share(whole, 0, 0.25) and piece_has_share(whole, 2, 0.75)
}

test "a masked region can be united and subtracted" {
  s = scatter.segment(origin, on_x(10.0))
  m = s.within(scatter.ball(on_x(2.0), 2.0).union(scatter.ball(on_x(4.0), 2.0)))
  alone = draw_briskly(m)
  expect has_share(alone, 1.0, p => 0.0 <= p.x <= 6.0)
  expect has_share(alone, 1.0 / 3.0, p => 2.0 <= p.x <= 4.0)

  united = draw_briskly(m.union(scatter.segment(on_x(5.0), on_x(8.0))))
  expect piece_has_share(united, 0, 0.75)
  expect united.all(sample => sample.piece == if 6.0 <= sample.point.x <= 8.0 { 3 } else { 0 })
  expect has_share(draw_briskly(s.minus(m)), 1.0, p => 6.0 <= p.x <= 10.0)
}

test "a masked region can be masked again, or be a mask" {
  s = scatter.segment(origin, on_x(10.0))
  (p, q) = (scatter.ball(on_x(2.0), 2.0), scatter.ball(on_x(4.0), 2.0))
  both = each(s.within(p.within(q)), s.within(p).within(q))
  expect has_share(draw_briskly(both), 1.0, point => 2.0 <= point.x <= 4.0)

  rest = draw_briskly(s.outside(p.within(q)))
  expect has_share(rest, 0.25, point => point.x < 2.0)
  expect has_share(rest, 0.0, point => 2.0 <= point.x <= 4.0)
}

test "the shapes of a nested mask take up piece numbers" {
  mask = disk().outside(scatter.ball(on_x(1.0), 0.5).union(scatter.ball(on_x(-1.0), 0.5)))
  path = scatter.polyline([origin, on_x(1.0), vec3(1.0, 1.0, 0.0)])
  samples = draw(scatter.segment(on_x(-2.0), on_x(2.0)).within(mask).union(path), 10_000)
  expect piece_has_share(samples, 0, 0.4) and samples.all(sample => sample.piece is 0 | 4)
  for part, share in [0.2, 0.4] {
    expect is_likely(samples.count(s => s.piece == 4 and s.part == part), samples.size, share)
  }
}

test "a sheet hides another exactly where it isn't itself masked away" {
  sheet = scatter.rectangle(vec2(0.0, 0.0), vec2(1.0, 1.0))
  (floor, height, piece) = each((0.0008, -0.0004, 0), (0.0012, 0.0004, 2))
  mask = slab(0.0, 1.0).transformed(move(vec3(0.0, 0.0, floor)))
  pair = sheet.within(mask).union(sheet.transformed(move(vec3(0.0, 0.0, height))))
  expect piece_has_share(draw_briskly(pair, 0.001, 500), piece, 1.0)
}

test "a mask can't have a lower dimension, and its own doesn't carry over" {
  expect ball().within(disk()) fails :mixed_dimensions
  expect disk().outside(scatter.circle(origin.xy(), 1.0)) fails :mixed_dimensions
  expect ball().union(sphere().within(lid())) fails :mixed_dimensions
  expect sphere().minus(ball()) fails :mixed_dimensions
  expect disk().within(ball()).dimension == 2
}

test "what's masked by a higher dimension has no boundary" {
  masked = each(disk().within(ball()), disk().outside(lid()))
  expect each(masked, disk().minus(masked), disk().within(masked)).boundary() fails :no_boundary
}

test "a shape that's too large is refused, however deep it is in a mask" {
  mask = disk().outside(scatter.ball(origin, 1.01e60))
  expect scatter.segment(origin, ones).within(mask).prepare() fails :too_large
}

test "with equal dimensions, outside gives the same points as minus" {
  (ours, theirs) = (ball().outside(lid()).boundary(), ball().minus(lid()).boundary())
  expect draw_briskly(ours, count: 100) == draw_briskly(theirs, count: 100)
}

test "the first subtracted or masking shape that ends at a face labels it, wherever it acts" {
  far = scatter.box(vec3(0.0, 5.0, 0.0), vec3(2.0, 6.0, 1.0))
  (left, right) =
    (scatter.box(ones * -9.0, vec3(1.0, 9.0, 9.0)), scatter.box(vec3(1.0, -9.0, -9.0), ones * 9.0))
  region = each(
    far.minus(left).union(slab(0.0, 2.0).within(right)),
    far.within(right).union(slab(0.0, 2.0).minus(left)),
  )
  expect piece_has_share(draw_briskly(region.boundary(), count: 2000), 1, 1.0 / 6.0)
}
