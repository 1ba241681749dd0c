import random
import scatter
import vectors { vec3 }
import ./helpers {
  Mesh, box_mesh, draw, has_share, hollow_mesh, is_even, is_likely, ones, origin, piece_has_share,
}

test "a mesh is filled evenly, whichever way it faces" {
  mesh = each(box_mesh(origin, ones), box_mesh(ones, origin))
  expect is_even(draw(mesh.solid()), p => [p.x, p.y, p.z])
}

test "a thin, slanted mesh wastes no attempts" {
  var mesh = box_mesh(origin, ones)
  for edit p in mesh.vertices { p = vec3(p.x, p.y, p.x + p.y + p.z / 1e4) }
  var rng = random.new(1)
  samples = mesh.solid().prepare().sample(edit rng, 20_000, max_attempts: 20_000)
  expect is_even(samples, p => [p.x, p.y, (p.z - p.x - p.y) * 1e4])
}

// Slanting the mesh makes its bounding box large, so that points are tried in cones instead.
fn slanted(take mesh: Mesh, slope: F64) -> Mesh {
  for edit p in mesh.vertices { p.z += slope * p.x }
  mesh
}

test "shells that overlap count once, even where their faces coincide" {
  var mesh = box_mesh(origin, vec3(3.0, 1.0, 1.0))
  mesh.add_box(vec3(1.0, 0.0, 0.0), vec3(4.0, 1.0, 1.0))
  slope = each(0.0, 3.3)
  expect is_even(draw(slanted(mesh, slope).solid()), p => [p.x / 4.0, p.y, p.z - slope * p.x])
}

test "a cavity gets no points" {
  var mesh = box_mesh(ones * -2.0, ones * 2.0)
  mesh.add_box(ones, -ones)
  slope = each(0.0, 3.3)
  samples = draw(slanted(mesh, slope).solid())
  depth = each((1.0, 0.0), (1.5, 19.0 / 56.0), (2.0, 1.0))
  expect has_share(
    samples,
    depth.1,
    p => vec3(p.x, p.y, p.z - slope * p.x).max_abs_component() < depth.0,
  )
}

test "an inner shell that faces outward is no cavity, and has no surface" {
  var mesh = box_mesh(ones * -2.0, ones * 2.0)
  mesh.add_box(-ones, ones)
  expect has_share(draw(mesh.solid(), 10_000), 1.0 / 8.0, p => p.max_abs_component() < 1.0)

  samples = draw(mesh.solid().boundary(), 10_000)
  expect samples.all(sample => sample.part is some(0..=11))
  for part in 0..12 {
    expect is_likely(samples.count(sample => sample.part == part), samples.size, 1.0 / 12.0)
  }
}

test "a mesh is weighed by its volume, and can cut and be cut" {
  corners = [origin, vec3(3.0, 0.0, 0.0), vec3(0.0, 3.0, 0.0), vec3(0.0, 0.0, 3.0)]
  pyramid = scatter.mesh_solid(corners, [[0, 2, 1], [0, 1, 3], [0, 3, 2], [1, 2, 3]])
  box = scatter.box(-ones, ones)
  expect piece_has_share(draw(pyramid.union(box)), 0, 4.5 / 11.5)
  expect piece_has_share(draw(box.union(pyramid)), 0, 8.0 / 11.5)
  expect has_share(draw(box.minus(pyramid)), 0.0, p => p == p.abs())
}

test "triangles needn't share their vertices" {
  mesh = box_mesh(origin, ones)
  var soup =
    mesh.triangles.flat_map(([a, b, c]) => [mesh.vertices[a], mesh.vertices[b], mesh.vertices[c]])
  soup[0] = -origin
  triangles = List.filled_by(12, i => [3 * i, 3 * i + 1, 3 * i + 2])
  expect draw(scatter.mesh_solid(soup, triangles), 10) == draw(mesh.solid(), 10)
}

test "a mesh with a gap or a flipped triangle is refused" {
  var mesh = box_mesh(origin, ones)
  [a, b, c] = mesh.triangles.remove(0)
  expect mesh.solid() fails :open_mesh
  mesh.triangles.push([c, b, a])
  expect mesh.solid() fails :open_mesh
}

test "a flat or empty mesh has no points" {
  expect Mesh {}.solid().prepare() fails :zero_size
  expect slanted(box_mesh(vec3(0.1, 0.2, 0.3), vec3(1.0, 1.0, 0.3)), 0.7)
    .solid()
    .prepare() fails :zero_size
}

test "round numbers, which aim rays at edges and corners, give no point in a cavity" {
  var mesh = box_mesh(ones * -2.0, ones * 2.0), rng = random.new(1)
  mesh.add_box(ones, -ones)
  samples = slanted(mesh, 4.0).solid().prepare().sample_with(() => F64(rng.below(8)) / 8.0, 2000)
  expect has_share(samples, 0.0, p => vec3(p.x, p.y, p.z - 4.0 * p.x).max_abs_component() < 0.999)
}

test "shells that cancel out leave nothing to find" {
  var mesh = box_mesh(origin, ones), rng = random.new(1)
  mesh.add_box(ones, origin)
  expect mesh.solid().prepare() fails :zero_size

  hollow = hollow_mesh(origin, ones).solid()
  expect hollow.prepare().sample(edit rng, 1) fails scatter.OutOfAttempts { found: 0, .. }
}
