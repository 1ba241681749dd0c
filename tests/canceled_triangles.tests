// In a solid mesh, two triangles with the same corners that face opposite ways cancel.

import random
import scatter
import vectors { vec3 }
import ./helpers { Mesh, box_mesh, draw_briskly, is_even, is_likely, ones, origin }

fn two_sided_cube() -> Mesh {
  var mesh = box_mesh(origin, ones * 100.0)
  mesh.triangles.append(mesh.triangles.map(([a, b, c]) => [c, b, a]))
  mesh
}

test "a mesh whose triangles are all given both ways has zero size" {
  solid = two_sided_cube().solid()
  expect each(solid, solid.boundary()).prepare() fails :zero_size
}

test "a mesh whose triangles are all given both ways takes no attempts" {
  var rng = random.new(1)
  sampler = two_sided_cube().solid().union(scatter.ball(vec3(200.0, 0.0, 0.0), 1.0)).prepare()
  expect sampler.sample(edit rng, 100, max_attempts: 100).all(sample => sample.piece == 1)
}

test "the triangles that don't cancel keep their numbers" {
  var mesh = two_sided_cube()
  mesh.add_box(vec3(200.0, 0.0, 0.0), vec3(201.0, 1.0, 1.0))
  expect is_even(draw_briskly(mesh.solid()), p => [p.x - 200.0, p.y, p.z])

  samples = draw_briskly(mesh.solid().boundary())
  for part in 24..36 {
    expect is_likely(samples.count(sample => sample.part == part), samples.size, 1.0 / 12.0)
  }
}

test "a mesh surface's triangles don't cancel" {
  Mesh { vertices, triangles } = two_sided_cube()
  samples = draw_briskly(scatter.mesh_surface(vertices, triangles), count: 500)
  expect samples.all(sample => sample.part is some(0..=11))
}
