// Where two of a shape's parts meet, a point mustn't slip between them. Random numbers seldom land
// on a seam, but round ones often do, as in a Sobol sequence.

import random
import scatter { OutOfAttempts, Point, Region, Transform }
import vectors { vec2, vec3 }
import ./helpers { Mesh, any_point, box_mesh, hollow_mesh, ones, tilt }

fn is_empty_for_round_numbers(region: Region, edit rng: random.Rng) -> Bool {
  _ = region.prepare().sample_with(() => F64(rng.below(8)) / 8.0, 1, 300) catch OutOfAttempts(_) {
    return true
  }

  false
}

test "a plot that's subtracted has no edge along the diagonal of what subtracted it" {
  plot = scatter.polygon([vec2(0.0, 0.0), vec2(5.0, 3.0), vec2(0.0, 3.0)])
  field = scatter.rectangle(vec2(-15e3, -9e3), vec2(30e3, 18e3))
  sampler = plot.minus(field).transformed(tilt(ones)).boundary().prepare()
  var rng = random.new(1)

  // The smallest first numbers pick the plot's sides, and not the field's.
  expect sampler.sample_with(() => rng.float() * 3e-5, 1) fails OutOfAttempts { .. }
}

test "round numbers find nothing in a closed surface that's subtracted from itself" {
  corners = [vec3(0.1, 0.2, 0.3), vec3(1.0, 0.1, 0.0), vec3(0.0, 1.3, 0.1), vec3(0.2, 0.0, 1.1)]
  surface = scatter.mesh_surface(corners, [[0, 2, 1], [0, 1, 3], [0, 3, 2], [1, 2, 3]])
  var rng = random.new(1)
  expect is_empty_for_round_numbers(surface.minus(surface), edit rng)
}

test "round numbers find nothing in a solid mesh that's only two fins" {
  corners = [vec3(0.1, 0.2, 0.3), vec3(1.0, 0.1, 0.0), vec3(0.0, 1.3, 0.1), vec3(0.2, 0.0, 1.1)]
  fins = scatter.mesh_solid(corners, [[0, 1, 2], [2, 1, 0], [0, 1, 3], [3, 1, 0]])
  expect fins.prepare() fails :zero_size

  // Each fin's back is split in two, so that it doesn't cancel the front.
  split = scatter.mesh_solid(corners + [corners[0].mix(corners[1], 0.5)], [
    [0, 1, 2],
    [2, 1, 4],
    [2, 4, 0],
    [3, 1, 0],
    [0, 4, 3],
    [4, 1, 3],
  ])
  var rng = random.new(1)
  expect is_empty_for_round_numbers(split, edit rng)
}

fn any_transform(edit rng: random.Rng) -> Transform {
  tilt(any_point(edit rng, 0.5) + 1.0, any_point(edit rng, 0.5) * each(0.0, 1e3))
}

type Cover = polyline | zigzag | polygon | keyhole | sheet | shell | shells

// Returns a figure, minus one of several parts that reaches past it on all sides.
fn covered(cover: Cover, edit rng: random.Rng) -> Region {
  square = scatter.rectangle(vec2(-1.0, -1.0), vec2(1.0, 1.0))
  corners = [vec2(-2.0, -2.0), vec2(3.0, -2.0), vec2(3.0, 3.0), vec2(-2.0, 3.0)]
  match cover {
    :polyline => scatter.segment(-ones, ones)
      .minus(scatter.polyline([-2.0, -0.5, 0.0, 0.25, 0.75, 2.0].map(at => ones * at)))
    :zigzag => {
      points = List.filled_by(6, _ => any_point(edit rng, 0.5))
      scatter.polyline(points[1..5]).minus(scatter.polyline(points.reversed()))
    }
    :polygon => square.minus(scatter.polygon(corners))
    :keyhole => square.minus(scatter.polygon(corners + [corners[0], vec2(2.5, 2.5), corners[0]]))
    :sheet =>
      square.minus(scatter.mesh_surface(corners.map(p => Point.of(p, 0.0)), [[0, 1, 3], [1, 2, 3]]))
    :shell => {
      Mesh { vertices, triangles } = box_mesh(-ones, ones)
      bent = vertices.map(vertex => vertex + any_point(edit rng, 0.5))
      scatter.mesh_surface(bent, triangles[..5]).minus(scatter.mesh_surface(bent, triangles))
    }
    :shells => {
      var mesh = box_mesh(ones * -2.0, vec3(0.0, 2.0, 2.0))
      mesh.add_box(vec3(0.0, -3.0, -3.0), ones * 3.0)
      scatter.box(-ones, ones).minus(mesh.solid())
    }
  }
}

test "a shape of any kind of parts cuts all that it covers, even at its seams" (seed: u32) {
  var rng = random.new(seed)
  region = covered(each(Cover.all), edit rng).transformed(any_transform(edit rng))
  expect is_empty_for_round_numbers(region, edit rng)
}

test "a mesh whose shells cancel out has no points, even on its triangles" (seed: u32) {
  var rng = random.new(seed)
  mesh = hollow_mesh(-ones, ones)
  expect is_empty_for_round_numbers(mesh.solid().transformed(any_transform(edit rng)), edit rng)
}

test "closing the seams takes little from slivers that lie side by side" {
  rails = List.filled_by(102, i => vec3(F64(i % 2), 1.0 + 1e-13 * F64(i / 2), 0.0))
  strip = scatter.mesh_surface(rails, List.filled_by(100, i => [i, i + 1, i + 2]))
  var rng = random.new(1)
  sampler = strip.transformed(each(Transform.identity(), tilt(ones))).prepare()
  expect sampler.sample(edit rng, 2000, max_attempts: 2100).size == 2000
}
