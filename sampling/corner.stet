// The faces that meet at a point on an edge or a corner of a solid mask.
//
// The walls there split each other into *facets*. No wall crosses a facet, so it's either all a
// face of what's left of the mask, or all buried or cut away, and its middle tells which.

import extra/space/shapes { closest_point_on_segment }
import ../geometry/clip { clipped, part_below }
import ../geometry/measures { Bounds, Point }
import ../geometry/rounding { gap_of }
import ./walls { Wall, Walls }

// Within `room` of the point, there are no walls but those of these planes.
pub type Corner { point: Point, gap: F64, room: F64, planes: List<Plane> }

// A curved wall has the plane that touches it at the point. The rest is the wall's own.
data Plane { origin: Point, normal: Point, bounds: Bounds, term: Size, rounding: F64 }

fn Plane.height_of(self, point: Point) -> F64 { @normal.dot(point - @origin) }

fn Plane.crosses(self, ring: [Point], rounding: F64) -> Bool {
  ring.any(point => @height_of(point) > rounding)
    and ring.any(point => @height_of(point) < -rounding)
}

// `nearest` is its closest point to the corner.
pub data Facet { middle: Point, nearest: Point }

// A step straight off a wall crosses another that's at less than this sine to it. It would run
// along one that's steeper.
const steep = 0.05

// The margin is the widest of the walls that the point is on.
pub fn Corner.new(walls: Walls, point: Point, margin: F64) -> Corner {
  // Looking further than the gap leaves room for facets that are wider than it.
  planes = walls.at(point, 4.0 * margin).map(wall => {
    Plane {
      origin: wall.foot(point),
      normal: wall.normal(point),
      bounds: wall.element.bounds(),
      term: wall.term,
      rounding: wall.rounding,
    }
  })

  Corner { point, gap: gap_of(margin), room: walls.room_at(point, gap_of(4.0 * margin)), planes }
}

// Returns those of a wall's facets that reach the corner.
pub fn Corner.facets(self, wall: Wall) -> List<Facet> {
  (whole, normal) = (@part_of(wall), wall.normal(@point))
  bounds = Bounds.from_points(whole)
  planes = @planes.filter(plane => plane.bounds.expand(@gap_to(plane, wall)).intersects(bounds))
  if not @is_worth_judging(whole, wall, planes) { return [] }

  var rings: List<List<Point>> = [whole]
  for plane in planes {
    rounding = gap_of(max(wall.rounding, plane.rounding))
    for at in reverse 0..rings.size {
      if not plane.crosses(rings[at], rounding) { continue }
      ring = rings.swap_remove(at)
      for side in [1.0, -1.0] {
        half = part_below(ring, point => side * plane.height_of(point))
        if @is_worth_judging(half, wall, planes) { rings.push(half) }
      }
    }
  }

  rings.map(ring => {
    Facet { middle: wall.foot(middle_of(ring)), nearest: nearest_in(ring, normal, @point) }
  })
}

// Returns the part of a wall that's well within the room. It runs counterclockwise about the wall's
// normal.
fn Corner.part_of(self, wall: Wall) -> List<Point> {
  half = @room / 2.0
  if wall.element is :triangle(a, b, c) {
    return clipped([a, b, c], Bounds { low: @point, high: @point }.expand(half))
  }

  (foot, normal) = (wall.foot(@point), wall.normal(@point))
  across = (normal.unit_perpendicular() else return []) * half
  up = normal.cross(across)
  [foot + across, foot + up, foot - across, foot - up]
}

// Whether a part of a wall reaches the corner, and is more than a strip along another wall. Such a
// strip is no face, since it's what rounding or an inexact cut left behind.
fn Corner.is_worth_judging(self, ring: [Point], wall: Wall, planes: [Plane]) -> Bool {
  normal = wall.normal(@point)
  not ring.is_empty()
    and (nearest_in(ring, normal, @point) - @point).length() <= @gap
    and planes.all(plane => {
      normal.cross(plane.normal).length() <= steep
        or ring.any(point => plane.height_of(point).abs() > @gap_to(plane, wall))
    })
}

// The tolerance doesn't join the walls of one shape, which may be as thin as it likes.
fn Corner.gap_to(self, plane: Plane, wall: Wall) -> F64 {
  if plane.term == wall.term { gap_of(wall.rounding) } else { @gap }
}

// The ring is convex, and runs counterclockwise about `normal`.
fn nearest_in(ring: [Point], normal: Point, point: Point) -> Point {
  sides = List.filled_by(ring.size, at => (ring[at], ring[(at + 1) % ring.size]))
  if sides.all(((from, to)) => normal.cross(to - from).dot(point - from) >= 0.0) {
    return point - normal * normal.dot(point - ring[0])
  }

  feet = sides.map(((from, to)) => closest_point_on_segment(point, from, to))
  feet.min_by(foot => (foot - point).length_squared()) else panic("the ring has sides")
}

fn middle_of(ring: [Point]) -> Point {
  var sum = Point.zero()
  for point in ring { sum = sum + (point - ring[0]) }
  ring[0] + sum / F64(ring.size)
}
