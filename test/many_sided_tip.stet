// Times snapping where the tip of a mesh mask is on a grid point, so that all of its sides meet
// there. Tests aren't optimized, and can't tell the time, so this is a script.

import math { tau }
import random
import scatter { Point, Region }
import vectors { vec2, vec3 }

data Failed { check: Text }

// Its tip is at the origin, and it rises to a circle of radius 2.
fn cone(sides: Size) -> Region {
  var vertices: List<Point> = [Point.zero(), vec3(0.0, 0.0, 6.0)], triangles = List<[Int; 3]>()
  for i in 0..sides {
    angle = tau * F64(i) / F64(sides)
    vertices.push(vec3(2.0 * angle.cos(), 2.0 * angle.sin(), 6.0))
    triangles.append([[0, 2 + (i + 1) % sides, 2 + i], [1, 2 + i, 2 + (i + 1) % sides]])
  }

  scatter.mesh_solid(vertices, triangles)
}

fn main() {
  var rng = random.new(1)
  start = Clock.monotonic()
  floor = scatter.rectangle(vec2(-5.5, -5.5), vec2(5.5, 5.5))
  samples = floor.outside(cone(1024)).prepare(step: 1.0).sample(edit rng, 10_000)
  time = Clock.monotonic() - start
  Console.print("a tip of 1,024 sides: {time.ms()} ms")

  for x in -5..=5 {
    for y in -5..=5 {
      point = vec3(F64(x), F64(y), 0.0)
      if samples.any(sample => sample.point == point) == (point == Point.zero()) {
        fail Failed { check: "it gives every grid point but the tip, at {point}" }
      }
    }
  }

  if Set.of(samples.map(sample => "{sample.point}")).size != 120 {
    fail Failed { check: "it gives no other points" }
  }

  // It takes about 0.1 s. The limit leaves room for a slow or a busy machine.
  if time >= 3s { fail Failed { check: "it takes under 3 s" } }
}
