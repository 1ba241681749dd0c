// A curve or a surface that runs along the boundary of a mask of higher dimension is within it.

import random
import scatter { Point, Region, Sample, Transform }
import vectors { vec2, vec3 }
import ./helpers {
  box_mesh, draw_briskly, has_no_points, has_share, hollow_mesh, is_likely, move, ones, origin,
  spin, tilt, undo,
}

const tolerance = 0.001

// A rectangle, or a box from z = -1 to 1.
fn plot(is_solid: Bool, from: F64, to: F64) -> Region {
  (low, high) = (vec3(from, from, -1.0), vec3(to, to, 1.0))
  if is_solid { scatter.box(low, high) } else { scatter.rectangle(low.xy(), high.xy()) }
}

fn block(from: F64, to: F64, bottom: F64 = 0.0, top: F64 = 1.0) -> Region {
  scatter.box(vec3(from, 0.0, bottom), vec3(to, 1.0, top))
}

fn ground(height: F64, width: F64 = 1.0) -> Region {
  scatter.rectangle(vec2(0.0, 0.0), vec2(width, 1.0)).transformed(move(vec3(0.0, 0.0, height)))
}

fn any_transform() -> Transform { each(Transform.identity(), tilt(ones, ones * 12.3)) }

fn parts_have_shares(samples: [Sample], shares: [F64]) -> Bool {
  every part, share in shares {
    is_likely(samples.count(s => s.part == part), samples.size, share)
  }
}

// Whether all of the region goes to the one result, and none of it to the other.
fn goes(is_within: Bool, region: Region, mask: Region, gap: F64, placed: Transform) -> Bool {
  (inside, rest) =
    (region.within(mask).transformed(placed), region.outside(mask).transformed(placed))
  has_no_points(inside, gap, 300) != is_within and has_no_points(rest, gap, 300) == is_within
}

test "a road is within a parcel along its outline and along its hole" {
  road = scatter.polyline([
    vec3(-2.0, 0.0, 0.0),
    vec3(2.0, 0.0, 0.0),
    vec3(2.0, 3.0, 0.0),
    vec3(8.0, 3.0, 0.0),
  ])
  (is_solid, placed) = (each(false, true), any_transform())
  parcel = plot(is_solid, 0.0, 4.0).minus(plot(is_solid, 1.0, 3.0))
  (kept, shares) =
    each((road.within(parcel), [0.4, 0.2, 0.4]), (road.outside(parcel), [0.25, 0.25, 0.5]))
  expect parts_have_shares(draw_briskly(kept.transformed(placed)), shares)
}

fn units_have_shares(samples: [Sample], shares: [F64]) -> Bool {
  every unit, share in shares {
    has_share(samples, share * 0.996, p => p.x.is_near(F64(unit) + 0.5, 0.498))
  }
}

test "the ground is within the boxes that stand on it, but not where their floor was cut away" {
  (height, gap) = each((0.0, 0.0), (-0.0005, tolerance))
  (land, boxes) = (ground(height, 4.0), block(0.0, 3.0).minus(block(1.0, 2.0)))
  expect units_have_shares(draw_briskly(land.within(boxes), gap), [0.5, 0.0, 0.5, 0.0])
  expect units_have_shares(draw_briskly(land.outside(boxes), gap), [0.0, 0.5, 0.0, 0.5])
}

test "with no tolerance, ground that's a little below some boxes is all outside them" {
  (land, boxes) = (ground(-0.0005, 4.0), block(0.0, 3.0).minus(block(1.0, 2.0)))
  expect has_no_points(land.within(boxes))
  expect units_have_shares(draw_briskly(land.outside(boxes)), [0.25; 4])
}

type Pair = floor | mesh_floor | wire | skin | equator | side | mesh_side | hoop | lying | on_sphere

// Returns a figure that's `gap` outside a mask. Their largest coordinate is 1.
fn pair(kind: Pair, gap: F64) -> (Region, Region) {
  lying = scatter.segment(vec3(0.1, 0.2, -gap), vec3(0.9, 0.7, -gap))
  beside = scatter.segment(vec3(0.1, -gap, 0.0), vec3(0.9, -gap, 0.0))
  (hoop, ball) = (scatter.circle(origin.xy(), 1.0 + gap), scatter.ball(origin, 1.0))
  corners = [origin, vec3(1.0, 0.0, 0.0), vec3(0.0, 1.0, 0.0)]
  match kind {
    :floor => (ground(-gap), block(0.0, 1.0))
    :mesh_floor => (ground(-gap), box_mesh(origin, ones).solid())
    :wire => (lying, block(0.0, 1.0))
    :skin => (scatter.sphere(origin, 1.0 + gap), ball)
    :equator => (hoop, ball)
    :side => (beside, ground(0.0))
    :mesh_side => (beside, scatter.mesh_surface(corners, [[0, 1, 2]]))
    :hoop => (hoop, scatter.disk(origin.xy(), 1.0))
    :lying => (lying, ground(0.0))
    :on_sphere => (hoop, ball.boundary())
  }
}

test "a figure is within a mask if the gap between them is within the tolerance" {
  (gap, is_within) = each((-0.5e-6, true), (0.0, true), (0.95e-6, true), (1.05e-6, false))
  (figure, mask) = pair(each(Pair.all), gap)
  expect goes(is_within, figure, mask, 1e-6, any_transform())
}

test "with no tolerance, a figure is within a mask if their gap is about 3e-14 of their coordinates" {
  (gap, is_within) = each((-2e-14, true), (0.0, true), (2e-14, true), (4e-14, false))
  (figure, mask) = pair(each(Pair.all), gap)
  expect goes(is_within, figure, mask, 0.0, Transform.identity())
}

test "nothing is within a mask that's subtracted from itself" {
  (figure, mask) = pair(each(Pair.all), 0.0)
  twin = mask.transformed(tilt(ones)).transformed(tilt(ones).inverse() else panic("it's a turn"))
  expect goes(false, figure, mask.minus(twin), each(0.0, tolerance), any_transform())
}

test "a seam is within a mask, even if it's open by less than the tolerance" {
  (width, gap) = each((0.0, 0.0), (0.0004, tolerance))
  stack = block(0.0, 1.0, -1.0, -width).union(block(0.0, 1.0, width, 1.0))
  expect goes(true, ground(0.0), stack, gap, any_transform())
}

test "a sheet between two solids is within each, but not within their intersection" {
  (below, above) = (block(0.0, 1.0, -1.0, 0.0), block(0.0, 1.0))
  (gap, placed) = (each(0.0, tolerance), any_transform())
  expect goes(true, ground(0.0).within(below), above, gap, placed)
  expect goes(false, ground(0.0), below.within(above), gap, placed)
}

test "a face is cut away even if the cut falls short of it by less than the tolerance" {
  mask = block(0.0, 1.0).minus(block(0.0, 1.0, 0.0006))
  expect goes(false, ground(each(0.0, -0.0005)), mask, tolerance, any_transform())
}

test "a mask that's thinner than the tolerance holds what's in it, and a shape what's on it too" {
  (mask, height) = each(
    (block(0.0, 1.0, -1.0, 0.0002).within(block(0.0, 1.0)), 0.0001),
    (block(0.0, 1.0, 0.0, 0.0002), each(0.0001, 0.0, -0.0005)),
  )
  expect goes(true, ground(height), mask, tolerance, any_transform())
}

test "a strip that's narrower than the tolerance holds a road that's in it or on it" {
  y = each(0.0001, 0.0, -0.0005)
  road = scatter.segment(vec3(0.1, y, 0.0), vec3(0.9, y, 0.0))
  strip = scatter.rectangle(origin.xy(), vec2(1.0, 0.0002))
  expect goes(true, road, strip, tolerance, any_transform())
}

test "a road along the foot of a box is within it, unless that edge was cut away" {
  road = scatter.segment(origin, vec3(4.0, 0.0, 0.0))
  placed = any_transform()
  kept = road.within(block(0.0, 3.0).minus(block(1.0, 2.0))).transformed(placed)
  samples = draw_briskly(kept, each(0.0, tolerance), 1000)
  expect units_have_shares(samples.map(s => Sample { ..s, point: undo(placed, s.point) }), [
    0.5, 0.0, 0.5, 0.0,
  ])
}

test "a road along the foot of a box isn't within its boundary where that edge was cut away" {
  var rng = random.new(each(0..20))
  axis = vec3(rng.float(), rng.float(), rng.float())
  placed = spin(axis, 6.0 * rng.float(), move: ones)
  solid = each(block(0.0, 3.0), box_mesh(origin, vec3(3.0, 1.0, 1.0)).solid())
  road = scatter.segment(vec3(1.1, 0.0, 0.0), vec3(1.9, 0.0, 0.0))
  expect goes(false, road, solid.minus(block(1.0, 2.0)).boundary(), each(0.0, tolerance), placed)
}

test "a curve along a crease, or the edge of a masked surface, goes to just one result" {
  edge = scatter.segment(origin, vec3(1.0, 0.0, 0.0))
  corners: List<Point> = [
    origin,
    vec3(1.0, 0.0, 0.0),
    vec3(0.5, 1.0, 0.0),
    vec3(0.5, 1.0, each(0.01, 1.0, 9.0)),
  ]
  faces = [[0, 2, 1], [0, 1, 3], [0, 3, 2], [1, 2, 3]]
  neighbor = scatter.box(-ones, vec3(1.0, 0.0, 1.0))
  mask = each(
    scatter.mesh_solid(corners, faces),
    scatter.mesh_surface(corners, faces),
    ground(0.0).within(neighbor),
    ground(0.0).outside(neighbor),
  )
  (gap, placed) = (each(0.0, tolerance), any_transform())
  middle = edge.within(scatter.ball(vec3(0.5, 0.0, 0.0), 0.4))
  expect goes(true, middle, mask, gap, placed) or goes(false, middle, mask, gap, placed)
}

test "a curve that crosses a surface only loses a strip about as wide as the tolerance" {
  post = scatter.segment(vec3(0.5, 0.5, -0.01), vec3(0.5, 0.5, 0.01))
  samples = draw_briskly(post.outside(ground(0.0)), tolerance, 2000)
  expect has_share(samples, 1.0 / 9.0, p => p.z.abs() < 2.0 * tolerance)
}

test "a face stays cut away where a mesh whose shells cancel has a wall on it" {
  sliver = block(0.0, 1.0).minus(block(0.0, 1.0, 0.0006))
  mask = sliver.union(hollow_mesh(origin, ones).solid())
  expect goes(false, ground(0.0), mask, tolerance, any_transform())
}

test "shells that cancel make no difference to any stack of faces and inexact cuts" {
  var rng = random.new(each(0..100))
  heights = List.filled_by(5, _ => 0.0003 * F64(rng.between(-2, 2)))
  var mask = block(0.0, 1.0, heights[0])
  for height in heights[1..3] {
    other = block(0.0, 1.0, height, if rng.chance(0.7) { 1.0 } else { -1.0 })
    mask = if rng.chance(0.7) { mask.minus(other) } else { mask.union(other) }
  }

  (land, nothing) = (ground(heights[3]), hollow_mesh(vec3(0.0, 0.0, heights[4]), ones).solid())
  is_within = has_no_points(land.outside(mask), tolerance, 10)
  both = each(mask.union(nothing), mask.minus(nothing))
  expect has_no_points(land.outside(both), tolerance, 10) == is_within
}
