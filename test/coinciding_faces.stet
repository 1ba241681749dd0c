// Times boundaries where hundreds of faces coincide. Tests aren't optimized, and can't tell the
// time, so this is a script.

import random
import scatter { Point, Region, Sample }
import vectors { vec3 }

data Failed { check: Text }

fn check(name: Str, is_met: Bool) {
  if not is_met { fail Failed { check: name } }
}

// Each cutter is a little further along than the last, and together they span x from 5 to 35.
fn cutter(number: Int, count: Int, bottom: F64 = 5.0) -> Region {
  x = 5.0 + 20.0 * F64(number) / F64(count - 1)
  scatter.box(vec3(x, 5.0, bottom), vec3(x + 10.0, 15.0, 20.0))
}

fn block() -> Region { scatter.box(Point.zero(), vec3(40.0, 20.0, 10.0)) }

fn slot(count: Int, bottom: F64 = 5.0) -> Region {
  var region = block()
  for number in 0..count { region = region.minus(cutter(number, count, bottom)) }
  region
}

fn united(count: Int, shape: fn(Int) -> Region fails scatter.Problem) -> Region {
  var region = shape(0)
  for number in 1..count { region = region.union(shape(number)) }
  region
}

fn copies(count: Int) -> Region { united(count, _ => scatter.ball(Point.zero(), 1.0)) }

// These take a few seconds. The limit leaves room for a slow or a busy machine.
fn draw_in_time(name: Str, region: Region, count: Size) -> List<Sample> {
  var rng = random.new(1)
  start = Clock.monotonic()
  samples = region.prepare().sample(edit rng, count)
  time = Clock.monotonic() - start
  Console.print("{name}: {time.ms()} ms")
  check("{name} takes under 25 s", time < 25s)
  samples
}

fn has_share(samples: [Sample], piece: Int, share: F64) -> Bool {
  (hits, count) = (F64(samples.count(sample => sample.piece == piece)), F64(samples.size))
  (hits - count * share).abs() <= 5.0 * (count * share * (1.0 - share)).sqrt()
}

fn main() {
  walls = draw_in_time("a slot of 201 cutters", slot(201).boundary(), 10_000)
  check("the slot's shares", has_share(walls, 0, 25.0 / 32.0) and has_share(walls, 1, 5.0 / 64.0))

  shell = draw_in_time("100 copies of a ball", copies(100).boundary(), 1000)
  check("the first ball's", shell.all(s => s.piece == 0 and s.point.length().is_near(1.0, 1e-14)))
}
