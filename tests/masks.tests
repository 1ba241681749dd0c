// What `within` and `outside` keep, and how it's labeled.

import scatter { Region }
import vectors { vec2, vec3 }
import ./helpers { draw_briskly, has_share, origin, piece_has_share }

fn ball() -> Region { scatter.ball(origin, 1.0) }

fn slab(from: F64, to: F64) -> Region { scatter.box(vec3(from, 0.0, 0.0), vec3(to, 1.0, 1.0)) }

test "a ball within another is a lens, and each leaves half of its surface" {
  other = vec3(1.0, 0.0, 0.0)
  lens = ball().within(scatter.ball(other, 1.0))
  inside = draw_briskly(lens)
  expect piece_has_share(inside, 0, 1.0) and has_share(inside, 0.5, p => p.x < 0.5)
  expect has_share(inside, 1.0, p => p.length() <= 1.0 and (p - other).length() <= 1.0)

  surface = draw_briskly(lens.boundary())
  expect piece_has_share(surface, 0, 0.5) and surface.all(s => s.piece == Int(s.point.x < 0.5))
}

test "a mask only labels a face where the piece inside doesn't end" {
  samples = draw_briskly(slab(0.0, 2.0).within(slab(1.0, 3.0)).boundary())
  expect piece_has_share(samples, 1, 1.0 / 6.0)
  expect samples.all(s => s.piece == Int(s.point.x == 1.0))
}
