import random

fn winds_around(ring: [FlatPoint], point: FlatPoint) -> Bool {
  var angle = 0.0
  for index, from in ring {
    (a, b) = (from - point, ring[(index + 1) % ring.size] - point)
    angle += a.cross(b).atan2(a.dot(b))
  }

  angle.abs() > 3.0
}

// Each point that's tried has to be in one triangle if it's in the polygon, and otherwise in none.
fn is_tiled(rings: [List<FlatPoint>], edit rng: random.Rng) -> Bool {
  triangles = triangulate(rings)
  for _ in 0..100 {
    point = vec2(rng.float(), rng.float())
    is_inside =
      winds_around(rings[0], point) and not rings[1..].any(hole => winds_around(hole, point))
    if triangles.count(triangle => winds_around(triangle, point)) != Int(is_inside) { return false }
  }

  true
}

test "tangled rings are tiled exactly once" (seed: u32) {
  var rng = random.new(seed)

  // On a coarse grid, vertices and edges often coincide. Turning it a little makes them nearly do
  // so.
  steps = each(3, 7, 1_000_000)
  angle = each(0.0, 3e-16, 0.3)
  rings = List.filled_by(1 + rng.below(4), ring => {
    List.filled_by(rng.below(if ring == 0 { 16 } else { 6 }), _ => {
      point = vec2(F64(rng.below(steps + 1)), F64(rng.below(steps + 1))) / F64(steps)
      point.rotate(vec2(angle.cos(), angle.sin()))
    })
  })

  expect is_tiled(rings, edit rng)
}

test "a comb's triangles grow with its teeth, and not with their square" {
  var ring: List<FlatPoint> = [vec2(200.0, -1.0), vec2(0.0, -1.0)]
  for tooth in 0..200 {
    x = F64(tooth)
    ring.append([vec2(x, 0.0), vec2(x + 0.5, x + 1.0)])
  }

  expect triangulate([ring]).size <= 2 * ring.size
}

test "an edge ends exactly at its vertices" {
  edge = Edge { low: vec2(0.7, 0.0), high: vec2(0.1, 1.0), ring: 0, winding: 1 }
  expect edge.x_at(0.0) == 0.7 and edge.x_at(1.0) == 0.1
}
