// Tries each distance that NOTES.md gives from both sides.

import random
import scatter { Region, Transform }
import vectors { vec2, vec3 }
import ./helpers {
  box_mesh, draw, has_share, move, ones, origin, piece_has_share, stretch, tilt, undo,
}

type Figure = segment | circle | lifted_circle | triangle | polygon | disk | sphere

// Returns a figure whose largest coordinate is 1, moved straight off itself by `gap`.
fn figure(kind: Figure, gap: F64) -> Region {
  lift = move(vec3(0.0, 0.0, gap))
  match kind {
    :segment => scatter.segment(vec3(-1.0, 0.0, gap), vec3(1.0, 0.0, gap))
    :circle => scatter.circle(vec2(0.0, 0.0), 1.0 + gap)
    :lifted_circle => scatter.circle(vec2(0.0, 0.0), 1.0).transformed(lift)
    :triangle => scatter.mesh_surface(
      [vec3(-1.0, -1.0, gap), vec3(1.0, -1.0, gap), vec3(0.0, 1.0, gap)],
      [[0, 1, 2]],
    )
    :polygon => scatter.rectangle(vec2(-1.0, -1.0), vec2(1.0, 1.0)).transformed(lift)
    :disk => scatter.disk(vec2(0.0, 0.0), 1.0).transformed(lift)
    :sphere => scatter.sphere(origin, 1.0 + gap)
  }
}

test "figures are one if the gap between them is within the tolerance, and otherwise two" {
  kind = each(Figure.all)
  (gap, share) = each((0.95e-6, 0.0), (1.05e-6, 0.5))
  pair = figure(kind, 0.0).union(figure(kind, gap * each(1.0, -1.0)))

  // Once they're tilted, their bounding boxes no longer tell them apart.
  transform = each(Transform.identity(), tilt(ones))
  expect piece_has_share(draw(pair.transformed(transform), 2000, tolerance: 1e-6), 1, share)
}

test "a figure only cuts what's within the tolerance" {
  kind = each(Figure.all)
  var rng = random.new(1)
  near = figure(kind, 0.0).minus(figure(kind, 0.95e-6)).transformed(tilt(ones)).prepare(1e-6)
  expect near.sample(edit rng, 1, max_attempts: 500) fails scatter.OutOfAttempts { .. }

  far = figure(kind, 0.0).minus(figure(kind, 1.05e-6)).transformed(tilt(ones)).prepare(1e-6)
  expect far.sample(edit rng, 500, max_attempts: 500).size == 500
}

test "with no tolerance, figures are one within about 3e-14 of their coordinates" {
  kind = each(Figure.all)
  (gap, share) = each((2e-14, 0.0), (4e-14, 0.5))
  scale = stretch(ones * each(1e-30, 1.0, 1e30))
  pair = figure(kind, 0.0).union(figure(kind, gap)).transformed(scale)
  expect piece_has_share(draw(pair, 2000), 1, share)
}

test "a boundary leaves out a gap or a wall only if it's thinner than the tolerance" {
  (width, share) = each((0.95e-6, 0.0), (1.05e-6, 1.0))
  (cube, transform) = (scatter.box(origin, ones), tilt(ones))
  gap = cube.union(scatter.box(vec3(1.0 + width, 0.0, 0.0), vec3(2.0, 1.0, 1.0)))
  wall = cube.union(scatter.box(vec3(2.0, 0.0, 0.0), vec3(2.0 + width, 1.0, 1.0)))
  (region, x, area) = each((gap, 1.0, 12.0), (wall, 2.0, 8.0))

  // What's counted is the middle quarter of both sides.
  samples = draw(region.boundary().transformed(transform), 2000, tolerance: 1e-6)
  expect has_share(samples, share * 0.5 / area, point => {
    p = undo(transform, point)
    p.x.is_near(x, 1e-5) and p.y.is_near(0.5, 0.25) and p.z.is_near(0.5, 0.25)
  })
}

test "a lone box keeps its whole surface, however thin it is" {
  samples = draw(scatter.box(origin, vec3(1.0, 1.0, 1e-9)).boundary(), 2000, tolerance: 1e-6)
  expect has_share(samples, 0.5, p => p.z == 0.0)
}

test "a thin box's two sides count once when its surface is combined with another" {
  thin = scatter.box(origin, vec3(1.0, 1.0, 1e-9)).boundary()
  far = scatter.rectangle(vec2(2.0, 0.0), vec2(3.0, 1.0))
  expect piece_has_share(draw(thin.union(far), 2000, tolerance: 1e-6), 0, 0.5)
}

type Thin = segment | rectangle | ellipse | triangle | box | ellipsoid | mesh

// Returns a shape whose largest coordinate is `size`, and which is about `thin` across.
fn thin_shape(kind: Thin, size: F64, thin: F64) -> Region {
  corner = vec3(size, thin, size)
  match kind {
    :segment => scatter.segment(vec3(size, 0.0, 0.0), vec3(size, thin, 0.0))
    :rectangle => scatter.rectangle(vec2(0.0, 0.0), corner.xy())
    :ellipse => scatter.ellipse(vec2(0.0, 0.0), corner.xy())
    :triangle => scatter.mesh_surface([origin, vec3(0.0, thin, 0.0), corner], [[0, 1, 2]])
    :box => scatter.box(origin, corner)
    :ellipsoid => scatter.ellipsoid(origin, corner)
    :mesh => box_mesh(origin, corner).solid()
  }
}

test "a shape has zero size if it's thinner than about 1e-15 of its coordinates, or than 1e-60" {
  kind = each(Thin.all)
  (size, limit) = each((1.0, 1e-15), (1e40, 1e25), (1e-55, 1e-60))
  expect thin_shape(kind, size, limit / 2.0).prepare() fails :zero_size
  expect draw(thin_shape(kind, size, limit * 3.0), 2000).all(sample => sample.point.is_finite())
}

test "a shape of any kind has zero size once it's moved 1e16 times its size away, or further" {
  size = each(1e-16, 1e-17, 1e-20, 1e-59)
  placement = each(move(ones), tilt(ones, ones))
  expect thin_shape(each(Thin.all), size, size).transformed(placement).prepare() fails :zero_size
}

test "a surface that's subtracted from a slightly fatter one leaves strips along its creases" {
  fat = scatter.box(ones * -0.0005, ones * 1.0005).boundary()
  samples = draw(fat.minus(scatter.box(origin, ones).boundary()), 200, tolerance: 0.001)
  expect samples.size == 200 and piece_has_share(samples, 0, 1.0)
  expect has_share(samples, 1.0, p => [p.x, p.y, p.z].count(x => not (0.0 < x < 1.0)) >= 2)
}
