import scatter { Problem, Region, Sample }
import vectors { vec2, vec3 }
import ./helpers {
  box_mesh, draw, eight_tiles, has_spots, move, ones, origin, rectangle, snapped, stretch, tiles,
}

test "whole tiles are equally likely, and no zero is negative" {
  samples = snapped(tiles())
  expect has_spots(samples, eight_tiles())
  expect samples.all(sample => every axis in 0..3 {
    sample.point.component(axis).bits() >> 63 == 0
  })
}

test "a narrow tile has the chance of its area" {
  spots = [(origin, 3.0), (vec3(1.0, 0.0, 0.0), 4.0), (vec3(2.0, 0.0, 0.0), 4.0)]
  expect has_spots(snapped(rectangle(-0.25, -0.5, 2.5, 0.5)), spots)
}

test "a solid gives voxels" {
  block = scatter.box(vec3(-3.0, -1.0, 1.0), vec3(3.0, 1.0, 5.0))
  spots = List.filled_by(6, i => (vec3(F64(i % 3 - 1), 0.0, F64(i / 3 + 1)) * 2.0, 1.0))
  expect has_spots(snapped(block, 2.0), spots)
}

test "the grid comes after all transforms" {
  long = scatter.box(origin, ones).transformed(stretch(vec3(2.0, 1.0, 1.0)))
  spots = [(ones, 1.0), (vec3(2.0, 1.0, 1.0), 1.0)]
  expect has_spots(snapped(long.transformed(move(ones * 0.5))), spots)
}

test "a decimal step gives exact decimals" {
  tenths = [0.1, 0.2, 0.3].map(x => (vec3(x, 0.1, 0.0), 1.0))
  expect has_spots(snapped(rectangle(0.05, 0.05, 0.35, 0.15), 0.1), tenths)

  plot = rectangle(500_000.005, 4_100_000.005, 500_000.075, 4_100_000.015)
  stakes = [500_000.01, 500_000.02, 500_000.03, 500_000.04, 500_000.05, 500_000.06, 500_000.07]
  expect has_spots(snapped(plot, 0.01), stakes.map(x => (vec3(x, 4_100_000.01, 0.0), 1.0)))
}

fn has_row(samples: [Sample], xs: [F64]) -> Bool {
  has_spots(samples, xs.map(x => (vec3(x, 0.0, 0.0), 1.0)))
}

test "snapped points carry labels" {
  pair = rectangle(-0.5, -0.5, 1.5, 0.5).union(rectangle(0.5, -0.5, 3.5, 0.5))
  all = snapped(pair)
  some_of = snapped(pair.within(scatter.box(vec3(0.5, -1.0, -1.0), vec3(2.5, 1.0, 1.0))))
  expect has_row(all, [0.0, 1.0, 2.0, 3.0]) and has_row(some_of, [1.0, 2.0])
  expect (all + some_of).all(s => s.piece == Int(s.point.x >= 2.0) and s.part is none)
}

test "a step of 0 snaps nothing" {
  region = each(scatter.ball(origin, 1.0), scatter.sphere(origin, 1.0))
  expect snapped(region, each(0.0, -0.0)) == draw(region, 10_000)
}

test "a step that's too fine changes nothing" {
  region = scatter.box(ones * 1e10, ones * 2e10)
  expect snapped(region, 1e-300) == draw(region, 10_000)
}

test "points are snapped when the caller supplies the numbers" {
  sampler = scatter.box(origin, vec3(3.0, 5.0, 9.0)).prepare(step: 1.0)
  expect sampler.sample_with(() => 0.25, 1)[0].point == vec3(1.0, 1.0, 2.0)
}

test "a step that has no meaning is refused" {
  expect tiles().prepare(step: each(-1.0, -5e-324)) fails :negative_step
  expect tiles().prepare(step: each(F64.infinity(), -F64.infinity(), F64.nan())) fails :not_finite
}

fn any_shell() -> Region {
  cube = box_mesh(vec3(10.0, 0.0, 0.0), vec3(11.0, 1.0, 1.0))
  each(
    scatter.sphere(vec3(10.0, 0.0, 0.0), 1.0),
    scatter.mesh_surface(cube.vertices, cube.triangles),
    scatter.box(vec3(10.0, 0.0, 0.0), vec3(11.0, 1.0, 1.0)).boundary(),
  )
}

test "a region that keeps a curve, a sphere, a mesh surface or a boundary refuses a step" {
  (shell, disk) = (any_shell(), scatter.disk(vec2(0.0, 0.0), 1.0))
  region = each(
    scatter.segment(origin, ones),
    scatter.circle(vec2(0.0, 0.0), 1.0),
    shell,
    disk.union(shell),
    shell.union(disk),
    shell.within(disk),
    disk.union(scatter.sphere(origin, 0.0)),
  )
  expect region.prepare(step: 1.0) fails :cannot_snap
  expect "{Problem.cannot_snap}".starts_with("a step is only for solids and flat shapes, since")
}

test "with a step, a sphere, a mesh surface or a boundary may be subtracted, or be a mask" {
  shell = any_shell()
  region = each(tiles().minus(shell), tiles().outside(shell), tiles().within(tiles().union(shell)))
  expect has_spots(snapped(region), eight_tiles())
}
