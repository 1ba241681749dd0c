// Vertices that are added along a polygon's sides mustn't change its area, what it holds or its
// edge, however thin the bands between their heights get.

import random
import scatter { FlatPoint, Region, Transform }
import vectors { vec2, vec3 }
import ./helpers { draw, move, ones, piece_has_share, square, stretch, tilt }

fn divided(ring: [FlatPoint]) -> List<FlatPoint> {
  List.filled_by(300 * ring.size, i => {
    (from, to) = (ring[i / 300], ring[(i / 300 + 1) % ring.size])
    from + (to - from) * (F64(i % 300) / 300.0)
  })
}

data Twins { plain: Region, fine: Region }

// Returns a square with a hole, twice. Its sides are slanted or very nearly level.
fn any_twins(edit rng: random.Rng) -> Twins {
  slant = each(0.1, 1e-12, 2e-13)
  rings = [square(0.0, 0.0, 1.0), square(0.3, 0.3, 0.4)].map(ring => {
    ring.map(corner => corner + vec2(rng.float(), rng.float()) * slant)
  })

  Twins {
    plain: scatter.polygon(rings[0], [rings[1]]),
    fine: scatter.polygon(divided(rings[0]), [divided(rings[1])]),
  }
}

fn any_transform() -> Transform {
  each(Transform.identity(), tilt(ones, ones), stretch(vec3(1.0, 1e-12, 1.0)))
}

test "a polygon and its edge weigh the same with more vertices" {
  var rng = random.new(each(0..3))
  Twins { plain, fine } = any_twins(edit rng)
  pair = plain.transformed(move(vec3(-1.2, 0.0, 0.0))).union(fine).transformed(any_transform())
  expect piece_has_share(draw(each(pair, pair.boundary()), 3000), 1, 0.5)
}

test "a polygon with more vertices covers the same points" {
  var rng = random.new(each(0..3))
  Twins { plain, fine } = any_twins(edit rng)
  samples = draw(fine.union(plain).transformed(any_transform()), 3000)

  // A few may be a rounding error outside, when the whole polygon is only 1e-12 high.
  expect samples.count(sample => sample.piece == 1) <= 6
}

test "a line has no area, however many vertices it has" (seed: u32) {
  var rng = random.new(seed)
  from = vec2(rng.float(), rng.float())
  to = from + vec2(1.0, rng.float() * each(1.0, 1e-12, 2e-13))
  ring = divided([from, to])[..300] + [to]
  expect scatter.polygon(ring).transformed(any_transform()).prepare() fails :zero_size
}
