// Faces that are each close enough to the next to coincide with it, though not all with each other.

import math { tau }
import random
import scatter { Region, Sample }
import vectors { vec2, vec3 }
import ./helpers { has_share }

fn edge_of(take region: Region, tolerance: F64, count: Size = 2000) -> List<Sample> {
  var rng = random.new(1)
  region.boundary().prepare(tolerance).sample(edit rng, count)
}

fn slab(from: F64, to: F64) -> Region { scatter.box(vec3(from, 0.0, 0.0), vec3(to, 1.0, 1.0)) }

test "a brush stroke of many disks keeps its sides when there's a tolerance" {
  var stroke = scatter.disk(vec2(0.0, 0.0), 1.0)
  for i in 1..=100 {
    stroke = stroke.union(scatter.disk(vec2(F64(i) / 50.0, 0.0), 1.0))
  }

  expect has_share(edge_of(stroke, 1e-3, 1000), 4.0 / (4.0 + tau), p => 0.0 < p.x < 2.0)
}

test "three faces that are each a little past the last make one" {
  (tolerance, gap) = each((1e-6, 0.6e-6), (0.0, 2e-14))
  stairs = slab(0.0, 1.0).union(slab(0.0, 1.0 + gap)).union(slab(0.0, 1.0 + 2.0 * gap))
  expect has_share(edge_of(stairs, tolerance), 1.0 / 6.0, p => p.x >= 1.0)
}

test "a coat that's thinner than the tolerance doesn't take away the face under it" {
  coat = each(
    slab(1.0 + 0.5e-6, 1.0 + 1.3e-6),
    slab(1.0, 1.0 + 7e-7).union(slab(1.0 + 7e-7, 1.0 + 14e-7)),
  )
  expect has_share(edge_of(slab(0.0, 1.0).union(coat), 1e-6), 1.0 / 6.0, p => p.x >= 1.0)
}

test "two faces that both coincide with a much larger piece's make one" {
  three = slab(0.0, 1.0).union(slab(0.0, 1.0 + 2e-13)).union(slab(-19.0, 1.0 + 1e-13))
  expect has_share(edge_of(three, 0.0, 10_000), 1.0 / 82.0, p => p.x >= 1.0)
}
