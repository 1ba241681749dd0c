// Snapping mustn't take a point out of the region, or out of the piece that labels it.

import random
import scatter { OutOfAttempts, Region }
import vectors { vec2, vec3 }
import extra/space
import ./helpers { attempt, box_mesh, has_spots, move, ones, origin, rectangle, snapped, square }

fn strip() -> Region { rectangle(-0.5, -0.5, 2.5, 0.5) }

fn has_weights(region: Region, weights: [F64], tolerance: F64 = 0.0) -> Bool {
  spots = List.filled_by(weights.size, x => (vec3(F64(x), 0.0, 0.0), weights[x]))
  has_spots(snapped(region, 1.0, tolerance), spots)
}

fn runs_out(region: Region, tolerance: F64 = 0.0) -> Bool {
  var rng = random.new(1)
  _ = region.prepare(tolerance, 1.0).sample(edit rng, 1, 1000) catch OutOfAttempts(report) {
    return report.found == 0 and report.attempts == 1000
  }

  false
}

test "no point is snapped past the region's edge" {
  expect has_weights(rectangle(-0.25, -0.5, each(1.75, 2.0 - 1e-13), 0.5), [3.0, 4.0, 0.0])
}

test "no point is snapped into a hole, a cut or what's masked away" {
  outline = [vec2(-0.5, -0.5), vec2(2.5, -0.5), vec2(2.5, 0.5), vec2(-0.5, 0.5)]
  (pond, pit) = (scatter.disk(vec2(1.0, 0.0), 0.01), scatter.ball(vec3(1.0, 0.0, 0.0), 0.01))
  region = each(
    scatter.polygon(outline, [square(0.99, -0.01, 0.02)]),
    strip().minus(pond),
    strip().outside(pit),
    strip().within(scatter.ball(origin, 9.0).minus(pit)),
    strip().minus(scatter.sphere(vec3(1.0, 0.0, 1.0), 1.0)),
    strip().outside(scatter.box(vec3(0.9, -0.1, 0.0), vec3(1.1, 0.1, 1.0)).boundary()),
    scatter.box(ones * -0.5, vec3(2.5, 0.5, 0.5)).minus(pit),
  )
  expect has_weights(region, [1.0, 0.0, 1.0])
}

test "a shape's edge is in it, so within and outside share no grid point" {
  mask = each(rectangle(1.0, -1.0, 9.0, 1.0), scatter.box(vec3(1.0, -1.0, -1.0), ones * 9.0))
  expect has_weights(strip().within(mask), [0.0, 1.0, 2.0])
  expect has_weights(strip().outside(mask), [1.0, 0.0, 0.0])
}

test "a solid mask holds its corners" {
  (low, high) = (vec3(0.1, 0.1, 0.0), vec3(0.3, 0.3, each(0.7, -0.7)))
  mask = each(scatter.box(low, high), box_mesh(low, high).solid())
  floor = rectangle(0.0, 0.0, 0.4, 0.4)
  (lines, shares) = ([0.1, 0.2, 0.3], [1.0, 2.0, 1.0])
  spots = List.filled_by(9, i => {
    (vec3(lines[i % 3], lines[i / 3], 0.0), shares[i % 3] * shares[i / 3])
  })

  expect has_spots(snapped(floor.within(mask), 0.1), spots)
  expect snapped(floor.outside(mask), 0.1).all(s => not spots.any(spot => spot.0 == s.point))
}

test "a polygon has the edges of its holes, but not where they reach outside it" {
  outline = [vec2(0.0, -0.5), vec2(2.9, -0.5), vec2(2.9, 0.5), vec2(0.0, 0.5)]
  holes: List<List<scatter.FlatPoint>> = [square(1.0, -0.25, 0.5), square(3.0, -1.0, 2.0)]
  expect has_weights(scatter.polygon(outline, holes), [0.5, 0.75, 1.0, 0.0])
}

test "a point is labeled with the first piece that it lands in" {
  (dot, left) = (scatter.disk(vec2(1.0, 0.0), 0.01), rectangle(-0.5, -0.5, 1.9, 0.5))
  samples = snapped(dot.union(left).union(strip()))
  expect has_spots(samples, [0.0, 1.0, 2.0].map(x => (vec3(x, 0.0, 0.0), 1.0)))
  expect samples.all(sample => sample.piece == [1, 0, 2][sample.point.x.to_int_clamped()])
}

test "a piece of zero size labels no point, and cuts none" {
  line = rectangle(-9.0, 0.0, 9.0, 0.0)
  region = line.union(strip()).minus(line)
  expect has_weights(region, [1.0, 1.0, 1.0]) and snapped(region).all(sample => sample.piece == 1)
}

test "a region that has no grid point runs out of attempts, whatever the tolerance" {
  region = each(scatter.ball(ones * 0.5, 0.8), rectangle(1e-9, 0.0, 0.9, 1.0))
  expect runs_out(region, each(0.0, 0.5))
}

test "a shape that's tilted or raised is refused, even if it has grid points or is close to them" {
  ramp = space.Mat3 { ..space.Mat3.from_scale(ones), x: vec3(1.0, 0.0, 0.5) }
  placed = each(scatter.Transform { linear: ramp, at: origin }, move(vec3(0.0, 0.0, 1e-9)))
  expect strip().transformed(placed).prepare(each(0.0, 0.5), 1.0) fails :off_grid(0)
}

test "the tolerance lets a cutter reach a snapped point, but not a label" {
  above = move(vec3(0.0, 0.0, 0.001))
  cutter = scatter.disk(vec2(1.0, 0.0), 0.01).transformed(above)
  expect has_weights(strip().minus(cutter), [1.0, 1.0, 1.0])
  expect has_weights(strip().minus(cutter), [1.0, 0.0, 1.0], 0.01)

  // The upper floor is within the tolerance of one of the lower one's grid points.
  upper = rectangle(-0.1, -0.5, 0.1, 0.5).transformed(move(vec3(0.0, 0.0, 1.0)))
  expect snapped(upper.union(strip()), 1.0, 2.0).all(s => F64(s.piece) == 1.0 - s.point.z)
}

test "a point that's drawn right on the grid is subtracted by an edge, like any other" {
  sampler = scatter.box(origin, ones * 64.0).minus(scatter.ball(origin, 13.0)).prepare(step: 1.0)
  expect attempt(sampler, [0.5, each(5.1, 5.0) / 64.0, 12.0 / 64.0, 0.0, 0.0]) is none

  cube = box_mesh(ones * 4.0, ones * 12.0).solid()
  hollow = scatter.box(origin, ones * 16.0).minus(cube).prepare(step: 1.0)
  expect attempt(hollow, [0.5, 0.25, 0.5, 0.5, 0.5]) is none
}

test "round numbers give no grid point or label that random ones don't" {
  (low, high) = (vec3(1.0, 1.0, 0.0), vec3(3.0, 2.0, 2.0))
  block = each(scatter.box(low, high), box_mesh(low, high).solid(), scatter.ball(low, 1.0))
  mask = each(block, block.minus(scatter.box(vec3(2.0, 0.0, 0.0), ones * 4.0)))
  region = each(rectangle(0.0, 0.0, 4.0, 4.0), scatter.box(origin, vec3(4.0, 4.0, 1.0)))
  sampler = region.outside(mask).union(region.within(mask)).prepare(step: 1.0)
  var rng = random.new(1)
  usual = sampler.sample(edit rng, 2000)
  for _ in 0..500 {
    sample = attempt(sampler, List.filled_by(5, _ => F64(rng.below(4)) / 4.0)) else continue
    expect usual.has(sample)
  }
}
