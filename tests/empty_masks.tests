// What happens when a mask leaves nothing.

import random
import scatter { Region, Transform }
import vectors { vec2, vec3 }
import ./helpers {
  ball, box_mesh, disk, draw, draw_briskly, has_no_points, has_share, move, ones, origin,
  piece_has_share, spin, square, swivel, tilt, z_axis,
}

fn cube() -> Region { scatter.box(origin, ones) }

// Each reaches to x = 1.
fn any_region() -> Region {
  each(
    ball(),
    disk(),
    cube().boundary(),
    ball().union(cube()).boundary(),
    scatter.circle(origin.xy(), 1.0),
    scatter.segment(origin, ones),
  )
}

test "a ball within a box that's far away has zero size, and takes no attempts in a union" {
  nothing = ball().within(scatter.box(ones * 10.0, ones * 11.0))
  expect each(nothing, nothing.boundary()).prepare() fails :zero_size

  var rng = random.new(1)
  united = nothing.union(scatter.ball(vec3(5.0, 0.0, 0.0), 1.0))
  samples = each(united, united.boundary()).prepare().sample(edit rng, 100, max_attempts: 100)
  expect piece_has_share(samples, 2, 1.0)
}

test "anything has zero size within a mask whose bounding box is beyond the tolerance" {
  (tolerance, gap) = each((0.0, 1e-12), (0.001, 0.0011))
  mask = scatter.box(vec3(1.0 + gap, -2.0, -2.0), ones * 2.0)
  expect any_region().within(mask).prepare(tolerance) fails :zero_size
}

test "anything has zero size within a mask of zero size" {
  flat = scatter.box(vec3(-2.0, -2.0, 0.0), vec3(2.0, 2.0, 0.0))
  mask = each(flat, flat.minus(ball()), ball().within(scatter.box(ones * 2.0, ones * 3.0)))
  expect any_region().within(mask).prepare(each(0.0, 0.1)) fails :zero_size
}

test "a disk outside a flat box is the whole disk" {
  flat = scatter.box(vec3(-2.0, -2.0, 0.0), vec3(2.0, 2.0, 0.0))
  expect draw_briskly(disk().outside(flat)) == draw_briskly(disk())
}

test "solids that only touch share no points and no boundary" {
  offset = each(vec3(1.0, 0.0, 0.0), vec3(1.0, 1.0, 0.0), ones)
  other = each(cube(), box_mesh(origin, ones).solid(), scatter.box(origin, ones * 1e6))
  common = cube().within(other.transformed(move(offset)))
  placed = common.transformed(each(Transform.identity(), move(ones * 0.1), tilt(ones, ones)))
  expect has_no_points(each(placed, placed.boundary()), each(0.0, 1e-12, 0.001), 1000)
}

test "solids share no points and no boundary where an edge touches a slanted face" {
  other =
    each(scatter.box(vec3(0.0, -5.0, -5.0), ones * 5.0), scatter.ball(vec3(2.0, 0.0, 0.0), 2.0))
  common = cube().within(other.transformed(swivel(vec3(1.0, 1.0, 0.5))))
  expect has_no_points(common, 0.0, 200_000) and has_no_points(common.boundary())
}

// It has the cube in its corner, once that's moved to x = 2 and y = 1.
fn bracket() -> Region {
  var mesh = box_mesh(vec3(0.0, 2.0, 0.0), ones * 3.0)
  mesh.add_box(vec3(1.0, 1.0, 1.0), vec3(2.0, 3.0, 2.0))
  mesh.add_box(vec3(0.0, 1.0, 0.0), ones * 2.0)
  mesh.solid()
}

test "a mesh or a polygon that only touches a mask on two sides has no points within it" {
  corner = move(vec3(2.0, 1.0, 0.0))
  notched = scatter.polygon(square(0.0, 0.0, 3.0), [square(2.0, 0.0, 2.0)])
  tile = scatter.polygon(square(0.0, 0.0, 1.0))
  (region, mask) = each((bracket(), cube()), (notched, cube()), (notched, tile))
  expect has_no_points(region.within(mask.transformed(corner)))

  // If it reaches in a little further than rounding, it keeps a strip along each side.
  pushed = mask.transformed(corner).transformed(move(vec3(-1e-12, 1e-12, 0.0)))
  expect has_share(draw(region.within(pushed), 200), 0.5, p => p.y < 2.0)
}

test "a mesh has no points within a mask that only its triangles of no area reach into" {
  var mesh = box_mesh(vec3(0.0, 0.0, 2.0), vec3(3.0, 2.0, 2.0))
  mesh.add_box(vec3(1.0, 0.0, 0.0), vec3(2.0, 1.0, 2.0))
  expect has_no_points(mesh.solid().within(cube().transformed(move(ones))))
}

test "a sheet or a segment that only ends at a mask has no points within it" {
  figure =
    each(scatter.rectangle(vec2(1.0, 0.0), vec2(2.0, 1.0)), scatter.segment(ones, ones * 2.0))
  common = figure.within(each(cube(), scatter.rectangle(origin.xy(), ones.xy())))
  var rng = random.new(each(0..12))
  axis = each(vec3(0.0, 1.0, 0.0), vec3(rng.float(), rng.float(), rng.float()))
  turned = common.transformed(spin(axis, 6.0 * rng.float(), move: ones))
  expect has_no_points(common) and has_no_points(turned, 0.0, 300)
}

test "two edges that both end at a mask have no points within it, however they're turned" {
  edge = scatter.rectangle(vec2(1.0, 2.0), vec2(3.0, 3.0)).boundary()
  rails = edge.within(edge.transformed(move(vec3(-1.0, 0.0, 0.0))))
  common = rails.within(scatter.box(vec3(2.0, 1.0, 0.0), vec3(3.0, 3.0, 2.0)))
  turned = common.transformed(spin(z_axis, 0.05 * F64(each(0..32)), move: ones))
  expect has_no_points(turned, 0.0, 100)
}

test "a cap of no height has no points" {
  round = each(ball(), disk()).boundary()
  expect has_no_points(round.within(scatter.box(vec3(1.0, -2.0, -2.0), ones * 2.0)))
}

test "a box that stands on a huge globe has all the ground under it" {
  globe = scatter.sphere(vec3(0.0, 0.0, -1e9), 1e9)
  expect has_share(draw_briskly(globe.within(cube()), count: 1000), 0.25, p => p.x < 0.25)
}

test "solids that overlap by a little more than rounding share that" {
  other = cube().transformed(move(vec3(1.0 - 2e-13, 0.0, 0.0)))
  samples = draw_briskly(cube().within(other), each(0.0, 0.001), 1000)
  expect has_share(samples, 0.5, p => p.x < 1.0 - 1e-13)
}
