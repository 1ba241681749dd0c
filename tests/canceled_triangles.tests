// In a solid mesh, two triangles with the same corners that face opposite ways cancel.

import random
import scatter
import vectors { vec3 }
import ./helpers { Mesh, box_mesh, draw_briskly, is_even, is_likely, ones, origin }

fn two_sided_cube() -> Mesh {
  var mesh = box_mesh(origin, ones * 100.0)
  mesh.triangles.append(mesh.triangles.map(([a, b, c]) => [c, b, a]))
  mesh
}

test "a mesh whose triangles are all given both ways has zero size" {
  solid = two_sided_cube().solid()
  expect each(solid, solid.boundary()).prepare() fails :zero_size
}

test "a mesh whose triangles are all given both ways takes no attempts" {
  var rng = random.new(1)
  sampler = two_sided_cube().solid().union(scatter.ball(vec3(200.0, 0.0, 0.0), 1.0)).prepare()
  expect sampler.sample(edit rng, 100, max_attempts: 100).all(sample => sample.piece == 1)
}

test "the triangles that don't cancel keep their numbers" {
  var mesh = two_sided_cube()
  mesh.add_box(vec3(200.0, 0.0, 0.0), vec3(201.0, 1.0, 1.0))
  expect is_even(draw_briskly(mesh.solid()), p => [p.x - 200.0, p.y, p.z])

  samples = draw_briskly(mesh.solid().boundary())
  for part in 24..36 {
    expect is_likely(samples.count(sample => sample.part == part), samples.size, 1.0 / 12.0)
  }
}

test "a mesh surface's triangles don't cancel" {
  Mesh { vertices, triangles } = two_sided_cube()
  samples = draw_briskly(scatter.mesh_surface(vertices, triangles), count: 500)
  expect samples.all(sample => sample.part is some(0..=11))
}

// A unit cube, and pairs of opposite triangles, all shuffled. Some pairs repeat the cube's
// triangles, some have no area, and some reach far away.
fn littered_cube(far: F64, edit rng: random.Rng) -> Mesh {
  var mesh = box_mesh(origin, ones)
  for _ in 0..4 {
    mesh.vertices.push(vec3(rng.float(), rng.float(), rng.float()) * far)
  }

  for _ in 0..20 {
    [a, b, c] = if rng.chance(0.5) {
      mesh.triangles[rng.below(12)]
    } else {
      [rng.below(12), rng.below(12), rng.below(12)]
    }

    mesh.triangles.append([[a, b, c], [[c, b, a], [b, a, c], [a, c, b]][rng.below(3)]])
  }

  rng.shuffle(edit mesh.triangles)
  mesh
}

// Takes pairs out one at a time, the latest first, and returns the numbers that are left.
fn numbers_left(triangles: [[Int; 3]]) -> List<Int> {
  var left = List.filled_by(triangles.size, number => Int(number))
  for later, [a, b, c] in reverse triangles {
    at = left.find(later) else continue
    opposites = [[c, b, a], [b, a, c], [a, c, b]]
    earlier = left[..at].find_last_where(number => opposites.has(triangles[number])) else continue
    _ = left.remove(at)
    _ = left.remove(earlier)
  }

  left
}

test "a mesh gives just the points that it would without the pairs that cancel" {
  var rng = random.new(each(0..20))
  mesh = littered_cube(each(3.0, 1e20), edit rng)
  numbers = numbers_left(mesh.triangles)
  plain = Mesh { ..mesh, triangles: numbers.map(number => mesh.triangles[number]) }.solid()

  // Each corner gets a vertex of its own, so that only positions can match.
  corners = mesh.triangles.flat_map(triangle => triangle.map(index => mesh.vertices[index]))
  triangles = List.filled_by(mesh.triangles.size, i => [3 * i, 3 * i + 1, 3 * i + 2])
  littered = scatter.mesh_solid(corners, triangles)
  expect draw_briskly(littered, count: 50) == draw_briskly(plain, count: 50)

  expected = draw_briskly(plain.boundary(), count: 100)
  for at, sample in draw_briskly(littered.boundary(), count: 100) {
    expect sample.point == expected[at].point
    expect expected[at].part is some(part) and sample.part == numbers[part]
  }
}
