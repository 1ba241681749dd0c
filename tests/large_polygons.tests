// These run out of time if each point has to be compared with much of the polygon.

import math { tau }
import scatter { Region }
import vectors { vec2, vec3 }
import extra/space
import ./helpers { draw, has_share, ones, origin }

fn round_polygon() -> Region {
  scatter.polygon(List.filled_by(40_000, i => {
    angle = tau * F64(i) / 40_000.0
    vec2(angle.cos(), angle.sin())
  }))
}

test "the edge of a large polygon is quick to draw from after it's turned" {
  rotation = space.Quat.from_axis_angle(vec3(0.0, 0.0, 1.0), 0.7) else panic("the axis isn't 0")
  turn = scatter.Transform.from_scale_rotation_translation(ones, rotation, origin)
  expect has_share(draw(round_polygon().transformed(turn).boundary()), 0.5, p => p.x > 0.0)
}
