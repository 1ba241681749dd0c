// `within` and `outside` split a region, however close to an axis it runs and wherever it is.

import math { tau }
import random
import scatter { Point, Region, Transform }
import vectors { vec2, vec3 }
import extra/space
import ./helpers {
  box_mesh, draw_briskly, has_share, move, ones, origin, piece_has_share, rectangle, spin, stretch,
  x_axis, z_axis,
}

const survey = Point { x: 500_000.0, y: 4_100_000.0, z: 0.0 }

fn fence(from_y: F64, to_y: F64) -> Region {
  scatter.segment(vec3(500_000.0, from_y, 0.0), vec3(510_000.0, to_y, 0.0))
}

test "a fence that's nearly due east keeps its stretch in a gate" {
  gate = scatter.box(vec3(505_000.0, 4_099_990.0, -10.0), vec3(505_000.1, 4_100_010.0, 10.0))
  (askew, tolerance) = (fence(4_100_000.0, 4_100_000.000_02), each(0.0, 0.001))
  samples = draw_briskly(askew.within(gate), tolerance)

  // As with any curve that crosses a mask's wall, the tolerance lets in a strip that wide.
  expect has_share(samples, 1.0, p => p.x.is_near(505_000.05, 0.05 + tolerance + 1e-6))
  expect has_share(samples, 0.5, p => p.x < 505_000.05)

  both = draw_briskly(askew.union(fence(4_100_005.0, 4_100_005.0)).within(gate), tolerance)
  expect piece_has_share(both, 0, 0.5) and piece_has_share(both, 1, 0.5)
}

test "a wall that's nearly upright keeps its part in a small ball" {
  cos = -4.371139e-8
  linear = space.Mat3 { x: x_axis, y: vec3(0.0, cos, 1.0), z: vec3(0.0, -1.0, cos) }
  wall = rectangle(0.0, 0.0, 1000.0, 1000.0).transformed(Transform { linear, at: survey })
  center = survey + vec3(500.0, 0.0, 1.0 + 10.0 * F64(each(0..100)))
  samples = draw_briskly(wall.within(scatter.ball(center, 0.002)), count: 100)
  expect has_share(samples, 1.0, p => (p - center).length() <= 0.002 + 1e-6)
}

type Figure = segment | side | arc | polygon | disk | triangle | face | mesh_face | globe

// Each passes through the origin, along the x axis or the plane z = 0, and reaches about 1 from it.
fn figure(kind: Figure) -> Region {
  (low, high) = (vec3(-0.7, -0.4, 0.0), vec3(0.9, 1.0, 1.0))
  corners = [low, vec3(1.0, -0.5, 0.0), vec3(0.1, 1.0, 0.0)]
  match kind {
    :segment => scatter.segment(x_axis * -0.7, x_axis)
    :side => rectangle(-0.7, 0.0, 1.0, 1.0).boundary()
    :arc => scatter.circle(vec2(0.0, 1.0), 1.0)
    :polygon => rectangle(-0.7, -0.4, 1.0, 1.0)
    :disk => scatter.disk(vec2(0.2, 0.1), 1.0)
    :triangle => scatter.mesh_surface(corners, [[0, 1, 2]])
    :face => scatter.box(low, high).boundary()
    :mesh_face => box_mesh(low, high).solid().boundary()
    :globe => scatter.sphere(z_axis, 1.0)
  }
}

fn any_mask(center: Point, radius: F64, kind: Int) -> Region {
  match kind {
    0 => scatter.ball(center, radius)
    1 => scatter.box(center - ones * radius, center + ones * radius)
    else => box_mesh(center - ones * radius, center + ones * radius).solid()
  }
}

test "a small mask splits any curve or surface that runs through it, at any slant" {
  (kind, site) = (each(Figure.all), each(origin, survey))
  var rng = random.new(100 * each(0..40) + Int(kind))
  (size, slant) = ((10.0).pow(1.0 + 3.0 * rng.float()), (10.0).pow(-2.0 - 14.0 * rng.float()))
  placed = move(site)
    .times(spin(ones, tau / 3.0 * F64(rng.below(3))))
    .times(spin(vec3(rng.float(), rng.float(), rng.float()), slant))
    .times(stretch(ones * size))
  (radius, shape) = ((10.0).pow(-1.0 - 3.0 * rng.float()), rng.below(3))
  near = figure(kind).transformed(placed).within(any_mask(site, radius, shape))
  mask = any_mask(site, radius / 2.0, shape)

  tolerance = if rng.chance(0.3) { radius / 1000.0 } else { 0.0 }
  samples = draw_briskly(near.within(mask).union(near.outside(mask)), tolerance, 200)
  share = if near.dimension == 1 { 0.5 } else { 0.25 }
  expect piece_has_share(samples, 0, share)
}

test "a fence keeps its stretch in a gate when it also grazes a shed that's in the mask" {
  gate = scatter.box(survey + vec3(20.0, -1.0, -1.0), survey + vec3(20.1, 1.0, 1.0))
  shed = scatter.box(survey + vec3(15.0, -3.0, -1.0), survey + vec3(19.9, 0.0, 1.0))
  samples = draw_briskly(fence(4_100_000.0, 4_100_000.000_02).within(gate.union(shed)))
  expect has_share(samples, 0.02, p => p.x > 500_019.95)
}

test "a curve or a surface that slowly leaves a mask's side has each stretch in one result" {
  slant = (10.0).pow(-3.0 - F64(each(0..12)) / 2.0)
  placed = move(survey).times(spin(z_axis, slant))
  upright = rectangle(0.0, -0.5, 1.0, 0.5).transformed(spin(x_axis, tau / 4.0))
  wire = each(scatter.segment(origin, x_axis), upright).transformed(placed)
  (low, high) = (survey - ones, survey + vec3(20.0, 0.0, 1.0))
  parcel = each(scatter.box(low, high), box_mesh(low, high).solid())
  samples = draw_briskly(wire.within(parcel).union(wire.outside(parcel)), count: 2000)
  expect has_share(samples, 0.05, p => p.x < survey.x + 0.05)
}
