// Times boundaries where hundreds of faces coincide. Tests aren't optimized, and can't tell the
// time, so this is a script.

import random
import scatter { Point, Region, Sample }
import vectors { vec3 }
import extra/space

data Failed { check: Text }

fn check(name: Str, is_met: Bool) {
  if not is_met { fail Failed { check: name } }
}

// Each cutter is a little further along than the last, and together they span x from 5 to 35.
fn cutter(number: Int, count: Int, bottom: F64 = 5.0) -> Region {
  x = 5.0 + 20.0 * F64(number) / F64(count - 1)
  scatter.box(vec3(x, 5.0, bottom), vec3(x + 10.0, 15.0, 20.0))
}

fn block() -> Region { scatter.box(Point.zero(), vec3(40.0, 20.0, 10.0)) }

fn slot(count: Int, bottom: F64 = 5.0) -> Region {
  var region = block()
  for number in 0..count { region = region.minus(cutter(number, count, bottom)) }
  region
}

fn united(count: Int, shape: fn(Int) -> Region fails scatter.Problem) -> Region {
  var region = shape(0)
  for number in 1..count { region = region.union(shape(number)) }
  region
}

fn copies(count: Int) -> Region { united(count, _ => scatter.ball(Point.zero(), 1.0)) }

// These take a few seconds. The limit leaves room for a slow or a busy machine.
fn draw_in_time(name: Str, region: Region, count: Size) -> List<Sample> {
  var rng = random.new(1)
  start = Clock.monotonic()
  samples = region.prepare().sample(edit rng, count)
  time = Clock.monotonic() - start
  Console.print("{name}: {time.ms()} ms")
  check("{name} takes under 25 s", time < 25s)
  samples
}

fn has_share(samples: [Sample], piece: Int, share: F64) -> Bool {
  (hits, count) = (F64(samples.count(sample => sample.piece == piece)), F64(samples.size))
  (hits - count * share).abs() <= 5.0 * (count * share * (1.0 - share)).sqrt()
}

type Stack =
  | slot
  | one_cut
  | copies
  | inexact_copies
  | many_slots
  | many_masks
  | filled_first
  | turned_and_masked
  | united_boundaries
  | buried_cutter

// Each has `count` faces or more at most of the places where it's tried.
fn stack(kind: Stack, count: Int) -> Region {
  match kind {
    :slot => slot(count).boundary()
    :one_cut => block().minus(united(count, number => cutter(number, count))).boundary()
    :copies => copies(count).boundary()
    :inexact_copies => {
      var rng = random.new(2)
      united(count, _ => {
        scatter.ball(vec3(rng.float(), rng.float(), rng.float()) * (tolerance / 4.0), 1.0)
      }).boundary()
    }
    :many_slots => united(count, _ => block().minus(cutter(0, 2))).boundary()
    :many_masks => united(count, number => block().within(cutter(number, count))).boundary()
    :filled_first => {
      var region = block().union(united(count, number => cutter(number, count)))
      for number in 0..count { region = region.minus(cutter(number, count)) }
      region.boundary()
    }
    :turned_and_masked => {
      turn = space.Quat.from_axis_angle(vec3(0.3, -0.5, 0.8), 1.1) else panic("the axis isn't 0")
      placed =
        scatter.Transform.from_scale_rotation_translation(vec3(1.0, 1.0, 1.0), turn, Point.zero())
      slot(count).boundary().outside(scatter.ball(vec3(20.0, 10.0, 5.0), 6.0)).transformed(placed)
    }
    :united_boundaries => filled(count).boundary().union(slot(count).boundary())
    :buried_cutter => slot(count).boundary().minus(filled(count).boundary())
  }
}

// The slot's faces are all buried in this.
fn filled(count: Int) -> Region { slot(count).union(block()) }

const tolerance = 1e-6

// Returns the least time that a few thousand attempts take, in seconds.
fn time_for_attempts(region: Region) -> F64 {
  sampler = region.prepare(tolerance)
  var least = F64.infinity()
  for _ in 0..3 {
    var rng = random.new(1)
    start = Clock.monotonic()
    _ = sampler.sample(edit rng, 2001, max_attempts: 2000) catch _ {}
    least = min(least, (Clock.monotonic() - start).float_seconds())
  }

  least
}

fn main() {
  // Twice the shapes take up to twice the attempts, so an attempt may only take about twice as
  // long. For 16 times the shapes, that's 16 times, where the square would be 256.
  for kind in Stack.all {
    growth = time_for_attempts(stack(kind, 320)) / time_for_attempts(stack(kind, 20))
    Console.print("{kind}: {growth.to_fixed(1)} times as long")
    check("{kind} grows in proportion", growth < 48.0)
  }

  walls = draw_in_time("a slot of 201 cutters", slot(201).boundary(), 10_000)
  check("the slot's shares", has_share(walls, 0, 25.0 / 32.0) and has_share(walls, 1, 5.0 / 64.0))

  shell = draw_in_time("100 copies of a ball", copies(100).boundary(), 1000)
  check("the first ball's", shell.all(s => s.piece == 0 and s.point.length().is_near(1.0, 1e-14)))
}
