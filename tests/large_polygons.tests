// These run out of time if each point has to be compared with much of the polygon.

import math { tau }
import scatter { Region }
import vectors { vec2, vec3 }
import extra/space
import ./helpers { draw, has_share, ones, origin, spin, tilt, undo, z_axis }

fn round_polygon() -> Region {
  scatter.polygon(List.filled_by(40_000, i => {
    angle = tau * F64(i) / 40_000.0
    vec2(angle.cos(), angle.sin())
  }))
}

test "the edge of a large polygon is quick to draw from after it's turned" {
  turn = spin(z_axis, 0.7)
  expect has_share(draw(round_polygon().transformed(turn).boundary()), 0.5, p => p.x > 0.0)
}

test "a large polygon is quick to search, however it's placed and whatever it's used for" {
  shear = space.Mat3 { x: vec3(1.0, 3.0, 0.0), y: vec3(0.0, 1.0, 0.0), z: vec3(0.0, 0.0, 1.0) }
  transform = each(tilt(vec3(1.0, 5.0, 1.0), ones), scatter.Transform { linear: shear, at: origin })
  (polygon, disk) = (round_polygon(), scatter.disk(vec2(0.0, 0.0), 1.2))
  region = each(polygon.union(disk), disk.minus(polygon), polygon.boundary())
  expect has_share(draw(region.transformed(transform)), 0.5, p => undo(transform, p).y > 0.0)
}
