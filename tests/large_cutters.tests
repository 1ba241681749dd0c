// A boundary takes no more attempts however far a cutter reaches beyond what it cuts.

import math { pi }
import scatter { Region }
import vectors { vec2, vec3 }
import ./helpers { box_mesh, draw_briskly, has_share, ones, origin, piece_has_share, tilt }

fn ball() -> Region { scatter.ball(origin, 1.0) }

fn disk() -> Region { scatter.disk(origin.xy(), 1.0) }

test "a ball can be halved by a box or a mesh of any width" {
  (w, is_mesh) = (each(100.0, 1e6), each(false, true))
  (low, high) = (ones * -w, vec3(w, w, 0.0))
  cutter = if is_mesh { box_mesh(low, high).solid() } else { scatter.box(low, high) }
  surface = ball().minus(cutter).boundary()
  samples = draw_briskly(surface)
  expect piece_has_share(samples, 1, 1.0 / 3.0)

  face = samples.filter(sample => sample.piece == 1)
  expect has_share(face, 0.25, p => p.length() < 0.5) and has_share(face, 1.0, p => p.z == 0.0)
  expect face.all(s => if is_mesh {
    s.part == 2 + Int(s.point.y > s.point.x)
  } else {
    s.part is none
  })

  expect piece_has_share(draw_briskly(surface.transformed(tilt(ones, ones * 7.0))), 1, 1.0 / 3.0)
}

test "a disk can be halved by a huge rectangle or disk" {
  cutter = each(
    scatter.rectangle(vec2(-1e6, -1e6), vec2(1e6, 0.0)),
    scatter.disk(vec2(0.0, -1000.0), 1000.0),
  )
  expect piece_has_share(draw_briskly(disk().minus(cutter).boundary()), 1, 2.0 / (2.0 + pi))
}

test "a ball can be dented by a huge one" {
  dented = ball().minus(scatter.ball(vec3(0.0, 0.0, -1000.0), 1000.0))
  expect piece_has_share(draw_briskly(dented.boundary()), 1, 1.0 / 3.001)
}

test "a huge cutter that misses gives no points" {
  whole = ball().minus(scatter.box(ones * 10.0, ones * 1000.0))
  expect piece_has_share(draw_briskly(whole.boundary()), 0, 1.0)
}

test "a huge shape can be subtracted from a huge cutter" {
  p = scatter.box(ones * -100.0, ones * 100.0)
  q = scatter.box(vec3(-200.0, -200.0, 0.0), ones * 200.0)
  samples = draw_briskly(ball().minus(p.minus(q)).boundary())
  expect piece_has_share(samples, 0, 2.0 / 3.0) and piece_has_share(samples, 2, 1.0 / 3.0)
}
