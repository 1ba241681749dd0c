// A lone shape's boundary skips the search for what's buried if the shape is convex. These shapes
// aren't, and each buries some of its own rim.

import scatter { FlatPoint }
import vectors { vec2, vec3 }
import ./helpers { box_mesh, draw, has_share, origin, square }

fn edge_of(outline: [FlatPoint], holes: [List<FlatPoint>] = []) -> List<scatter.Sample> {
  draw(scatter.polygon(outline, holes).boundary())
}

fn is_within(point: scatter.Point, low: F64, high: F64) -> Bool {
  low < point.x < high and low < point.y < high
}

test "holes that overlap have one edge between them" {
  samples = edge_of(square(0.0, 0.0, 5.0), [square(1.0, 1.0, 2.0), square(2.0, 2.0, 2.0)])
  expect has_share(samples, 0.0, p => is_within(p, 1.0, 3.0) or is_within(p, 2.0, 4.0))
  expect has_share(samples, 12.0 / 32.0, p => is_within(p, 0.0, 5.0))
}

test "a hole that sticks out has an edge only where it bites" {
  samples = edge_of(square(0.0, 0.0, 2.0), [square(1.0, 1.0, 2.0)])
  expect has_share(samples, 0.0, p => p.x > 2.0 or p.y > 2.0 or is_within(p, 1.0, 3.0))
  expect has_share(samples, 2.0 / 8.0, p => is_within(p, 0.0, 2.0))
}

test "a pentagram's edge goes around its points, and not through its middle" {
  star = List.filled_by(5, i => {
    angle = F64(144 * i).to_radians()
    vec2(angle.cos(), angle.sin())
  })

  // Its lines cross 0.382 from the center, and the middle of a point's side is 0.664 from it.
  samples = edge_of(star)
  expect has_share(samples, 0.0, p => p.length() < 0.3819)
  expect has_share(samples, 0.5, p => p.length() < 0.664066)
}

test "a ring that goes around twice, or out and back, has its edge once" {
  ring = square(0.0, 0.0, 1.0)
  samples = edge_of(ring + each(ring[..2], [ring[0], vec2(-3.0, -3.0)], ring) + [ring[0]])
  expect has_share(samples, 0.25, p => p.y == 0.0) and has_share(samples, 0.0, p => p.x < 0.0)
}

test "a mesh's shells that overlap have one surface between them" {
  var mesh = box_mesh(origin, vec3(3.0, 1.0, 1.0))
  mesh.add_box(vec3(1.0, 0.0, 0.0), vec3(4.0, 1.0, 1.0))
  samples = draw(mesh.solid().boundary())
  expect has_share(samples, 0.0, p => p.x == 1.0 or p.x == 3.0)
  expect has_share(samples, 8.0 / 18.0, p => 1.0 < p.x < 3.0)
}
