// Where two of a shape's parts meet, a point mustn't slip between them. Random numbers seldom land
// on a seam, but round ones often do, as in a Sobol sequence.

import random
import scatter { OutOfAttempts, Region }
import vectors { vec2, vec3 }
import ./helpers { ones, tilt }

fn is_empty_for_round_numbers(region: Region, edit rng: random.Rng) -> Bool {
  _ = region.prepare().sample_with(() => F64(rng.below(8)) / 8.0, 1, 300) catch OutOfAttempts(_) {
    return true
  }

  false
}

test "a plot that's subtracted has no edge along the diagonal of what subtracted it" {
  plot = scatter.polygon([vec2(0.0, 0.0), vec2(5.0, 3.0), vec2(0.0, 3.0)])
  field = scatter.rectangle(vec2(-15e3, -9e3), vec2(30e3, 18e3))
  sampler = plot.minus(field).transformed(tilt(ones)).boundary().prepare()
  var rng = random.new(1)

  // The smallest first numbers pick the plot's sides, and not the field's.
  expect sampler.sample_with(() => rng.float() * 3e-5, 1) fails OutOfAttempts { .. }
}

test "round numbers find nothing in a closed surface that's subtracted from itself" {
  corners = [vec3(0.1, 0.2, 0.3), vec3(1.0, 0.1, 0.0), vec3(0.0, 1.3, 0.1), vec3(0.2, 0.0, 1.1)]
  surface = scatter.mesh_surface(corners, [[0, 2, 1], [0, 1, 3], [0, 3, 2], [1, 2, 3]])
  var rng = random.new(1)
  expect is_empty_for_round_numbers(surface.minus(surface), edit rng)
}

test "round numbers find nothing in a solid mesh that's only two fins" {
  corners = [vec3(0.1, 0.2, 0.3), vec3(1.0, 0.1, 0.0), vec3(0.0, 1.3, 0.1), vec3(0.2, 0.0, 1.1)]
  fins = scatter.mesh_solid(corners, [[0, 1, 2], [2, 1, 0], [0, 1, 3], [3, 1, 0]])
  var rng = random.new(1)
  expect is_empty_for_round_numbers(fins, edit rng)
}
