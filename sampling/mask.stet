// Decides whether a point of a curve or a surface is within a mask of higher dimension.
//
// Away from the mask's walls, that's whether the mask has the point. On a wall, rounding would
// decide that, and could find something left of a face that was cut away. So there, it's whether a
// short step to either side ends in the mask.

import ../geometry/measures { Bounds, Point }
import ../geometry/shape { Part }
import ./layout { Hits, reach }
import ./roles { Role }
import ./term { Term }
import ./territory { Territory }
import ./walls { Wall, Walls }

pub type Mask { pub readonly territory: Territory, walls: Walls, tolerance: F64 }

// A step goes this share of the rounding past the widest gap that counts, and at a crease it goes
// this far sideways for its length. They're odd numbers, so that it doesn't end on another wall.
const overshoot = 0.6139
const sidestep = 1.0731

pub fn Mask.new(terms: [Term], roles: [Role], tolerance: F64) -> Mask {
  claim result.territory.is_made_of(terms, roles, tolerance)

  territory = Territory.new(terms, roles, tolerance)
  Mask { walls: Walls.new(terms, territory.layout), territory, tolerance }
}

// Returns the part that stands in for the mask, unless it has zero size. The tolerance is left out,
// since a search adds it.
pub fn Mask.zone(self) -> List<Part> {
  layout = @territory.layout
  var bounds = Bounds.empty()
  for patch in layout.patches {
    if layout.roles[patch.term] is :kept {
      bounds = bounds.union(patch.element.bounds().expand(reach(patch.margin) - @tolerance))
    }
  }

  if bounds.is_empty() { [] } else { [Part { element: :zone(bounds) }] }
}

// The point may be `margin` from where it should be.
pub fn Mask.holds(self, point: Point, margin: F64) -> Bool {
  walls = @walls.at(point, margin)
  if walls.is_empty() { return @territory.contains(point, margin) }

  var widest = margin, rounding = 0.0
  for wall in walls {
    (widest, rounding) = (max(widest, wall.margin), max(rounding, wall.rounding))
  }

  tie = Tie { point, margin, step: reach(widest) + overshoot * rounding, nudge: rounding }
  crease = if @walls.is_solid { crease_of(walls, point) } else { none }
  walls.any(wall => @is_beside(tie, wall, ways_off(wall.normal(point), crease)))
}

// Whether walls meet at a point. At a corner or a sharp crease, all of `holds`'s steps may miss.
pub fn Mask.has_crease_at(self, point: Point, margin: F64) -> Bool {
  walls = @walls.at(point, margin)
  not walls.is_empty() and crease_of(walls, point) is not none
}

// A point that's on some walls. A step crosses all of them, and a nudge only outdoes their
// rounding.
data Tie { point: Point, margin: F64, step: F64, nudge: F64 }

// Returns the direction of a line where the walls meet, unless they're all about parallel.
fn crease_of(walls: [Wall], point: Point) -> Point? {
  first = walls[0].normal(point)
  lines = walls.map(wall => first.cross(wall.normal(point)))
  line = try lines.max_by(own => own.length())
  if line.length() > 1e-3 { line.normalize() } else { none }
}

// At a crease, a step straight off one wall may run along another.
fn ways_off(normal: Point, crease: Point?) -> List<Point> {
  aside = (crease else return [normal, -normal]).cross(normal) * sidestep
  [normal + aside, normal - aside, -normal + aside, -normal - aside]
}

// Whether the mask lies in one of these directions from a wall.
fn Mask.is_beside(self, tie: Tie, wall: Wall, ways: [Point]) -> Bool {
  Tie { point, margin, step, nudge } = tie
  foot = wall.foot(point)
  if ways.any(way => @has_both(point + way * step, foot + way * step, margin)) { return true }

  // A nudge from a boundary's crease leaves the point on the next face too. That face is judged by
  // steps along this one, so rounding would decide unless they were lifted off it.
  lift = if @walls.is_solid { Point.zero() } else { wall.up * (nudge / 2.0) }
  (near, on) = (point + lift, foot + lift)

  // What's thinner than a step holds what's really inside it. If it's a whole shape, it holds
  // what's on it too. If it's what an inexact cut left behind, that face was meant to be cut away.
  if ways.any(way => @has_both(near + way * nudge, near - way * nudge, margin)) { return true }
  ways.any(way => @territory.contains(on + way * nudge, margin))
    and not ways.any(way => @is_in_term(wall.term, foot + way * step, margin))
}

fn Mask.has_both(self, a: Point, b: Point, margin: F64) -> Bool {
  @territory.contains(a, margin) and @territory.contains(b, margin)
}

fn Mask.is_in_term(self, term: Size, point: Point, margin: F64) -> Bool {
  var hits = Hits {}
  @territory.layout.find(point, margin, none, edit hits)
  hits.patches.any(index => @territory.layout.patches[index].term == term)
}
