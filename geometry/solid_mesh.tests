import random

fn pyramid(corner: Point, side: F64) -> List<Triangle> {
  [x, y, z] = [vec3(side, 0.0, 0.0), vec3(0.0, side, 0.0), vec3(0.0, 0.0, side)]
  [a, b, c, d] = [corner, corner + x, corner + y, corner + z]
  [[a, c, b], [a, b, d], [a, d, c], [b, c, d]]
}

test "a mesh's weight, times its chance of a hit, is its volume, in cones or in its box" {
  // Repeating a shell adds cones, and no volume.
  copies = each(1, 7, 20)
  triangles = List.filled(copies, pyramid(Point.zero(), 3.0)).flat_map(shell => shell)
  mesh = SolidMesh.new(triangles) else panic("it has triangles")
  expect (mesh.cones is none) == (copies > 1)

  var rng = random.new(1), hits = 0
  for _ in 0..20_000 {
    hits += Int(mesh.draw([rng.float(), rng.float(), rng.float(), rng.float()]) is not none)
  }

  // That's five standard deviations.
  expect (mesh.weight * F64(hits) / 20_000.0).is_near(4.5, 0.36)
}

test "a triangle of no area doesn't make a mesh flat, wherever it's listed" {
  var triangles = pyramid(Point.zero(), 3.0)
  triangles.insert(each(0, 4), [Point.zero(), Point.zero(), Point.zero()])
  expect is_closed(corners_of(triangles))
    and SolidMesh.new(triangles) is some(mesh)
    and mesh.thickness > 0.1
}

test "a mesh is open if any triangle is missing, or any corner is a hair off on any axis" {
  var triangles = pyramid(vec3(1.0, 1.0, 1.0), 1.0)
  at = each(0..4)
  expect is_closed(corners_of(triangles))
    and not is_closed(corners_of(triangles[..at] + triangles[at + 1..]))
  expect not is_closed(corners_of([triangles[at]]))

  triangles[at][each(0..3)] += each(vec3(1.0, 0.0, 0.0), vec3(0.0, 1.0, 0.0), vec3(0.0, 0.0, 1.0))
    * 1e-15
  expect not is_closed(corners_of(triangles))
}

test "an edge turns the other way for its other triangle, even if the ray runs through it" {
  from = vec2(F64(each(-1..=1)), F64(each(-1..=1)))
  to = vec2(F64(each(-1..=1)), F64(each(-1..=1)))
  if from != to {
    expect turn(from, to).abs() == 1.0 and turn(to, from) == -turn(from, to)
  }
}

test "a mesh doesn't touch the walls of shells that cancel" {
  inverted = pyramid(Point.zero(), 3.0).map(([a, b, c]) => [c, b, a])
  mesh = SolidMesh.new(pyramid(Point.zero(), 3.0) + inverted) else panic("it has triangles")
  point = each(Point.zero(), vec3(1.0, 0.0, 0.0), vec3(1.0, 1.0, 0.0), vec3(1.0, 1.0, 1.0))
  expect not mesh.touches(point, 1e-14)
}
