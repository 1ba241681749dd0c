// A step is refused unless each flat shape that's kept lies in one of the grid's planes.

import math { pi }
import random
import scatter { Point, Problem, Region, Transform }
import vectors { vec2, vec3 }
import extra/space
import ./helpers {
  draw, eight_tiles, has_spots, move, ones, origin, rectangle, snapped, spin, tiles, undo, x_axis,
  z_axis,
}

fn floor() -> Region { rectangle(0.0, 0.0, 10.0, 6.0) }

fn roof() -> Region { floor().transformed(spin(x_axis, 0.5)) }

fn ramp(slope: F64) -> Region {
  linear = space.Mat3 { ..space.Mat3<F64>.identity(), y: vec3(0.0, 1.0, slope) }
  floor().transformed(Transform { linear, at: origin })
}

test "a flat shape that's off the grid's planes refuses a step, whatever the tolerance" {
  region = each(
    roof(),
    roof().union(floor()),
    floor().union(roof()),
    floor().transformed(move(z_axis * 2.745)).union(floor()),
    ramp(1.0 / 50.0),
    ramp(1.0),
  )
  expect region.prepare(each(0.0, 0.01), 0.01) fails :off_grid(_)
  expect draw(region, 100).size == 100
}

test "a flat shape that's off the grid's planes refuses a step, even if it's all cut or masked away" {
  rest = each(roof().minus(roof()), roof().within(scatter.ball(ones * 99.0, 1.0)))
  expect rest.union(floor()).prepare(step: 0.01) fails :off_grid(0)
}

test "the refusal for being off the grid names the piece, and says why" {
  expect floor()
    .outside(scatter.ball(origin, 1.0))
    .union(roof())
    .prepare(step: 0.01) fails :off_grid(2)
  expect "{Problem.off_grid(2)}".starts_with(
    "piece 2 is a flat shape that isn't in one of the grid's"
  )
}

test "a step's refusal names the first piece that's off the grid" {
  region = floor().union(roof()).union(floor().transformed(move(z_axis * 2.745)))
  expect region.prepare(step: 0.01) fails :off_grid(1)
}

test "being off the grid is refused before having zero size" {
  nothing = roof().within(scatter.ball(ones * 99.0, 1.0))
  expect nothing.prepare(step: 0.01) fails :off_grid(0)
  expect nothing.prepare() fails :zero_size
}

test "a level that's only off by rounding is in the grid" {
  raised = tiles().transformed(move(z_axis * 0.1)).transformed(move(z_axis * 0.2))
  expect snapped(raised, 0.1).all(sample => sample.point.z == 0.3)
}

test "a wall that was stood up by a quarter turn is in the grid" {
  wall = rectangle(0.0, 0.0, 3.0, 2.0).transformed(spin(x_axis, pi / 2.0))
  (widths, heights) = ([1.0, 2.0, 2.0, 1.0], [1.0, 2.0, 1.0])
  spots = List.filled_by(12, i => {
    (vec3(F64(i % 4), 0.0, F64(i / 4)), widths[i % 4] * heights[i / 4])
  })

  expect has_spots(snapped(wall), spots)
}

test "a flat shape may lie anywhere if it's subtracted, is a mask or has zero size" {
  far_roof = roof().transformed(move(x_axis * 20.0))
  region = each(
    tiles().minus(far_roof),
    tiles().within(far_roof.union(tiles())),
    tiles().union(scatter.disk(vec2(0.0, 0.0), 0.0).transformed(spin(x_axis, 0.5))),
  )
  expect has_spots(snapped(region), eight_tiles())
}

test "a flat shape may be turned in its plane, and a solid in any way" {
  region = each(
    floor().transformed(spin(z_axis, 0.5)),
    scatter.box(origin, vec3(10.0, 6.0, 1.0)).transformed(spin(x_axis, 0.5)),
  )
  expect snapped(region, 0.01).size == 10_000
}

test "a step that's too fine to change a tilted shape's points is accepted" {
  expect snapped(roof(), 1e-300) == draw(roof(), 10_000)
}

test "the limit for a step, and for a gap to a plane, is about 7e-15 of the largest coordinate" {
  expect snapped(roof(), 7e-14).size == 10_000
  expect roof().prepare(step: 7.2e-14) fails :off_grid(0)
  expect snapped(floor().transformed(move(z_axis * 7e-14))).all(sample => sample.point.z == 0.0)
  expect floor().transformed(move(z_axis * 7.2e-14)).prepare(step: 1.0) fails :off_grid(0)
}

fn any_flat(edit rng: random.Rng) -> Region {
  if rng.chance(0.5) { floor() } else { scatter.ellipse(vec2(5.0, 3.0), vec2(5.0, 3.0)) }
}

fn any_axis(edit rng: random.Rng) -> Point { [x_axis, vec3(0.0, 1.0, 0.0), z_axis][rng.below(3)] }

// Each power of ten from 1e-18 to 1 is as likely.
fn any_scale(edit rng: random.Rng) -> F64 { (10.0).pow(-18.0 * rng.float()) }

test "however a flat shape lies, a step is refused or leaves it its points" {
  var rng = random.new(each(0..400))
  step = if rng.chance(0.5) { 0.01 } else { 0.01 * any_scale(edit rng) }
  (slant, lift) = match rng.below(3) {
    0 => (any_scale(edit rng), 0.0)
    1 => (0.0, any_scale(edit rng))
    else => (rng.float(), rng.float())
  }

  placed = move(each(origin, vec3(500_000.0, 4_100_000.0, 300.0)))
    .times(spin(any_axis(edit rng), pi / 2.0))
    .times(move(z_axis * lift))
    .times(spin(vec3(rng.float(), rng.float(), 0.0), slant))
  sampler = any_flat(edit rng)
      .transformed(placed)
      .prepare(each(0.0, 0.001), step) catch :off_grid(_) {
    return
  }

  // Only the few attempts that are within a step of the edge may miss.
  samples = sampler.sample(edit rng, 100, max_attempts: 105)
  rounding = 2e-14 * (placed.at.max_abs_component() + 12.0)
  expect samples.all(sample => undo(placed, sample.point).z.abs() <= rounding)
}

test "a flat shape stays in the grid through any number of quarter turns and whole steps" {
  var rng = random.new(each(0..40)), region = any_flat(edit rng)
  for _ in 0..rng.between(1, 20) {
    (axis, parts) = (any_axis(edit rng), [1, 9, 90][rng.below(3)])
    next = if rng.chance(0.5) { spin(axis, pi / 2.0 / F64(parts)) } else { move(axis * 0.1) }
    for _ in 0..parts { region = region.transformed(next) }
  }

  expect region.prepare(step: 0.01).sample(edit rng, 100, max_attempts: 105).size == 100
}
