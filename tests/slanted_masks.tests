// `within` and `outside` split a region, however close to an axis it runs and wherever it is.

import scatter { Point, Region, Transform }
import vectors { vec3 }
import extra/space
import ./helpers { draw_briskly, has_share, piece_has_share, rectangle, x_axis }

const survey = Point { x: 500_000.0, y: 4_100_000.0, z: 0.0 }

fn fence(from_y: F64, to_y: F64) -> Region {
  scatter.segment(vec3(500_000.0, from_y, 0.0), vec3(510_000.0, to_y, 0.0))
}

test "a fence that's nearly due east keeps its stretch in a gate" {
  gate = scatter.box(vec3(505_000.0, 4_099_990.0, -10.0), vec3(505_000.1, 4_100_010.0, 10.0))
  (askew, tolerance) = (fence(4_100_000.0, 4_100_000.000_02), each(0.0, 0.001))
  samples = draw_briskly(askew.within(gate), tolerance)
  expect has_share(samples, 1.0, p => p.x.is_near(505_000.05, 0.05 + 1e-6))
  expect has_share(samples, 0.5, p => p.x < 505_000.05)

  both = draw_briskly(askew.union(fence(4_100_005.0, 4_100_005.0)).within(gate), tolerance)
  expect piece_has_share(both, 0, 0.5) and piece_has_share(both, 1, 0.5)
}

test "a wall that's nearly upright keeps its part in a small ball" {
  cos = -4.371139e-8
  linear = space.Mat3 { x: x_axis, y: vec3(0.0, cos, 1.0), z: vec3(0.0, -1.0, cos) }
  wall = rectangle(0.0, 0.0, 1000.0, 1000.0).transformed(Transform { linear, at: survey })
  center = survey + vec3(500.0, 0.0, 1.0 + 10.0 * F64(each(0..100)))
  samples = draw_briskly(wall.within(scatter.ball(center, 0.002)), count: 100)
  expect has_share(samples, 1.0, p => (p - center).length() <= 0.002 + 1e-6)
}
