// Draws from the part of a sphere or a circle that's in a box, by where lines through it meet that.

import vectors { vec3 }
import extra/space { Mat3 }
import ../sampling/lottery { Fraction }
import ./frame { Frame }
import ./measures { Point, area_vector, largest_stretch }

// The lines through a box, the cage, along one of its axes, and the points where they enter or
// leave a frame's unit ball or disk. `shares` says how dense the cage's beams are along each
// axis.
pub type Beam {
  frame: Frozen<Frame>,
  cage: Frozen<Frame>,
  shares: Point,
  axis: Int,
  is_leaving: Bool,
}

// With these shares, a cage's beams are dense enough for any rim.
pub const even_shares = Point { x: 1.0, y: 1.0, z: 1.0 }

// Returns other shares that are dense enough for this rim in this cage, and leave out one or two
// axes. That matters in a thin or a long cage, where most lines across it miss the rim.
pub fn lean_shares(frame: Frame, cage: Frame) -> List<Point> {
  center = frame.measure().apply(cage.place(vec3(0.5, 0.5, 0.5)) - frame.origin)
  halves = frame.measure().times(cage.axes) * 0.5

  // At a point of the unit sphere, the rim's normal along an axis is the point's product with its
  // way.
  scales = slopes_of(cage) * 2.0
  ways = [halves.x * scales.x, halves.y * scales.y, halves.z * scales.z]
  least = ways.map(way => max(center.dot(way).abs() - spread_along(halves, way), 0.0))
  most = ways.map(way => min(center.dot(way).abs() + spread_along(halves, way), way.length()))
  corners = [-1.0, 1.0].flat_map(
    x => [-1.0, 1.0].flat_map(y => [-1.0, 1.0].map(z => center + halves.apply(vec3(x, y, z))))
  )

  var found = List<Point>()
  for i, own in [vec3(1.0, 0.0, 0.0), vec3(0.0, 1.0, 0.0), vec3(0.0, 0.0, 1.0)] {
    (j, k) = ((i + 1) % 3, (i + 2) % 3)
    along = ways[i].normalize() else continue
    var aside = 0.0
    for corner in corners { aside = max(aside, corner.cross(along).length()) }
    alone = max(least[i], ways[i].length() * other_leg(aside))
    if boost(alone, most[j].hypot(most[k])) is some(share) { found.push(own * share) }

    area = area_vector(ways[j], ways[k])
    across = area.normalize() else continue
    radius = other_leg(center.dot(across).abs() + spread_along(halves, across))
    least_stretch = area.length() / largest_stretch(ways[j], ways[k], Point.zero())
    others = max(least[j].hypot(least[k]), least_stretch * radius)
    if boost(others, most[i]) is some(share) { found.push((even_shares - own) * share) }
  }

  found
}

// Returns how far a point's product with `way` may be from the center's, in a box of these half
// axes.
fn spread_along(halves: Mat3<F64>, way: Point) -> F64 {
  halves.x.dot(way).abs() + halves.y.dot(way).abs() + halves.z.dot(way).abs()
}

// Returns the least that's left of a unit vector once a part up to this long is taken out.
fn other_leg(leg: F64) -> F64 { max(1.0 - leg * leg, 0.0).sqrt() }

// Returns the share that makes up for a part of the normal that no beam is along. It allows for a
// cage that's not quite square.
fn boost(covered: F64, left_out: F64) -> F64? {
  share = 1.01 * covered.hypot(left_out) / covered
  if share.is_finite() { share } else { none }
}

pub fn beams(frame: Frozen<Frame>, cage: Frozen<Frame>, shares: Point) -> List<Beam> {
  var found = List<Beam>()
  center = frame.measure().apply(cage.place(vec3(0.5, 0.5, 0.5)) - frame.origin)
  Mat3 { x, y, z } = frame.measure().times(cage.axes)
  for axis, edge in [x, y, z] {
    if edge == Point.zero() { continue }  // A flat cage has two axes.
    if shares.component(axis) == 0.0 { continue }

    // A line can only leave where it leads away from the frame's origin, and enter where it
    // doesn't.
    spread = (x.dot(edge).abs() + y.dot(edge).abs() + z.dot(edge).abs()) / 2.0
    if center.dot(edge) > -spread {
      found.push(Beam { frame, cage, shares, axis, is_leaving: true })
    }

    if center.dot(edge) < spread {
      found.push(Beam { frame, cage, shares, axis, is_leaving: false })
    }
  }

  found
}

// That's the size of the side of the cage that its lines start from, times its share.
pub fn Beam.weight(self) -> F64 { @cage.size * @densities().component(@axis) }

fn Beam.densities(self) -> Point { slopes_of(@cage) * @shares }

fn slopes_of(cage: Frame) -> Point {
  Mat3 { x, y, z } = cage.gradients
  vec3(x.length(), y.length(), z.length())
}

pub fn Beam.draw(self, numbers: [Fraction; 4]) -> Point? {
  [u, v, chance, _] = numbers
  (on_side, along) = match @axis {
    0 => (vec3(0.0, u, v), @cage.axes.x)
    1 => (vec3(u, 0.0, v), @cage.axes.y)
    else => (vec3(u, v, 0.0), @cage.axes.z)
  }

  start = @frame.measure().apply(@cage.place(on_side) - @frame.origin)
  direction = @frame.measure().apply(along).normalize_or_zero()
  middle = start - direction * direction.dot(start)
  if middle.length_squared() > 1.0 { return none }
  half = direction * (1.0 - middle.length_squared()).sqrt()
  unit = if @is_leaving { middle + half } else { middle - half }

  // Each beam's points are denser the more squarely it meets the rim. A cage's beams together are
  // too dense, and this thins them out again.
  normal = @frame.gradients.apply(unit)
  density = @cage.axes.transpose().apply(normal).abs().dot(@densities())
  if chance * density <= normal.length() { @frame.place(unit) } else { none }
}
