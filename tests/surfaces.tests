import scatter { Point, Region }
import vectors { vec2, vec3 }
import ./helpers { draw, has_share, is_even, origin, piece_has_share, turn }

fn triangle(a: Point, b: Point, c: Point) -> Region { scatter.mesh_surface([a, b, c], [[0, 1, 2]]) }

test "a disk or an ellipse isn't crowded at its center" {
  expect is_even(draw(scatter.disk(vec2(0.0, 0.0), 2.0)), p => [p.dot(p) / 4.0, turn(p)])

  samples = draw(scatter.ellipse(vec2(1.0, 2.0), vec2(5.0, 0.1)))
  expect samples.all(sample => sample.point.z == 0.0 and sample.part is none)
  expect is_even(samples, p => {
    unit = vec3((p.x - 1.0) / 5.0, (p.y - 2.0) / 0.1, 0.0)
    [unit.dot(unit), turn(unit)]
  })
}

test "a triangle is covered evenly" {
  samples = draw(triangle(origin, vec3(1.0, 0.0, 2.0), vec3(0.0, 1.0, 0.0)))
  expect is_even(samples, p => [(p.x + p.y).powi(2), p.x / (p.x + p.y)])
  expect has_share(samples, 1.0, p => p.z.is_near(2.0 * p.x, 1e-14))
}

test "a mesh's triangles are weighed by area, and repeated or flat ones add nothing" {
  vertices = [origin, vec3(1.0, 0.0, 0.0), vec3(0.0, 1.0, 0.0), vec3(0.0, 0.0, 3.0)]
  samples = draw(scatter.mesh_surface(vertices, [[0, 1, 1], [0, 1, 2], [0, 1, 3], [2, 1, 0]]))
  expect has_share(samples, 0.25, p => p.z == 0.0)
  expect samples.all(sample => sample.part == if sample.point.z == 0.0 { 1 } else { 2 })
}

test "a triangle that only rounding keeps from being a line has no points" {
  expect triangle(vec3(0.1, 0.2, 0.3), vec3(0.2, 0.4, 0.6), vec3(0.3, 0.6, 0.9))
    .prepare() fails :zero_size
}

test "a slanted sliver that's given twice counts once" {
  (a, b) = (vec3(0.1, 0.2, 0.3), vec3(1.7, -0.9, 2.3))
  c = a.mix(b, 0.37) + vec3(1e-8, 2e-8, 1e-8)
  expect piece_has_share(draw(triangle(a, b, c).union(triangle(c, b, a))), 0, 1.0)
}

test "a disk and a triangle overlap only if they're in one plane" {
  disk = scatter.disk(vec2(0.0, 0.0), 1.0)
  (z, share) = each((0.0, 2.0 / (2.0 + 2.356194)), (1e-10, 2.0 / (2.0 + 3.141593)))
  corner = triangle(vec3(0.0, 0.0, z), vec3(2.0, 0.0, z), vec3(0.0, 2.0, z))
  expect piece_has_share(draw(corner.union(disk)), 0, share)
  expect has_share(draw(disk.union(corner)), share, p => p.z == z and p.x > 0.0 and p.y > 0.0)
}

test "a tolerance joins surfaces that inexact data keeps apart" {
  lifted = triangle(vec3(0.0, 0.0, 1e-7), vec3(0.5, 0.0, 0.0), vec3(0.0, 0.5, -1e-7))
  region = scatter.disk(vec2(0.0, 0.0), 1.0).union(lifted)
  expect piece_has_share(draw(region, 5000, tolerance: 2e-7), 1, 0.0)
  expect region.prepare(tolerance: -1.0) fails :negative_tolerance
  expect region.prepare(tolerance: F64.nan()) fails :not_finite
}

test "numbers that describe no surface are refused" {
  expect scatter.mesh_surface([origin], [[0, 0, 0], [0, each(-1, 1), 0]]) fails :missing_vertex(1)
  expect triangle(origin, origin, vec3(F64.nan(), 0.0, 0.0)) fails :not_finite
  expect scatter.ellipse(vec2(0.0, 0.0), vec2(1.0, -1.0)) fails :negative_radius
}
