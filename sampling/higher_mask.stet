// Decides whether a point of a curve or a surface is within a mask of higher dimension.
//
// Away from the mask's walls, that's whether the mask has the point. On a wall, rounding would
// decide that, and could find something left of a face that was cut away. So there, it's whether a
// short step to either side ends in the mask.
//
// Where walls meet, a step may run along one of them, or miss a sharp corner. That's left to chance
// for a random point, but a grid's points are often there. So one of those is within the mask if a
// face that's left reaches it.

import ../geometry/measures { Bounds, Point }
import ../geometry/rounding { bare_gap_of, gap_of }
import ../geometry/shape { Part }
import ./corner { Corner, Facet }
import ./layout { Hits }
import ./roles { Role }
import ./term { Term }
import ./territory { Territory }
import ./walls { Wall, Walls }

pub type HigherMask { pub readonly territory: Territory, walls: Walls, tolerance: F64 }

// A step goes this share of the rounding past the widest gap that counts, and at a crease it goes
// this far sideways for its length. They're odd numbers, so that it doesn't end on another wall.
const overshoot = 0.6139
const sidestep = 1.0731

// Walls that meet at less than this sine are stepped off as one. A step straight off one of them
// crosses the others too, so there's no need to go sideways.
const crease_sine = 1e-3

// A grid point may be right on the edge of a far sharper wedge than that. So for a snapped point,
// walls are only one if rounding could account for the angle between them.
const snapped_crease_sine = 1e-9

pub fn HigherMask.new(terms: [Term], roles: [Role], tolerance: F64) -> HigherMask {
  claim result.territory.is_made_of(terms, roles, tolerance)

  territory = Territory.new(terms, roles, tolerance)
  HigherMask { walls: Walls.new(terms, territory.layout), territory, tolerance }
}

// Returns the part that stands in for the mask, unless it has zero size. The tolerance is left out,
// since a search adds it.
pub fn HigherMask.zone(self) -> List<Part> {
  layout = @territory.layout
  var bounds = Bounds.empty()
  for patch in layout.patches {
    if layout.roles[patch.term] is :kept {
      bounds = bounds.union(patch.element.bounds().expand(bare_gap_of(patch.margin, @tolerance)))
    }
  }

  if bounds.is_empty() { [] } else { [Part { element: :zone(bounds) }] }
}

// The point may be `margin` from where it should be.
pub fn HigherMask.holds(self, point: Point, margin: F64) -> Bool {
  @holds_on(@walls.at(point, margin), point, margin)
}

fn HigherMask.holds_on(self, walls: [Wall], point: Point, margin: F64) -> Bool {
  if walls.is_empty() { return @territory.contains(point, margin) }

  tie = Tie.new(walls, margin)
  crease = if @walls.is_solid { crease_of(walls, point, crease_sine) } else { none }
  walls.any(wall => {
    ways = ways_off(wall.normal(point), crease)
    @is_beside(tie, wall, point, ways) or @surrounds(tie, wall, point, ways)
  })
}

// Like `holds`, for a solid mask and a point that was snapped.
pub fn HigherMask.holds_snapped(self, point: Point, margin: F64) -> Bool {
  walls = @walls.at(point, margin)
  if walls.is_empty() or crease_of(walls, point, snapped_crease_sine) is none {
    return @holds_on(walls, point, margin)
  }

  tie = Tie.new(walls, margin)
  corner = Corner.new(@walls, point, tie.widest)
  var has_facets = false
  for wall in walls {
    for facet in corner.facets(wall) {
      if @has_facet(tie, wall, facet, point) { return true }
      has_facets = true
    }
  }

  // There may be none where meshes that are finer than the tolerance cross.
  not has_facets and @holds_on(walls, point, margin)
}

// Whether the mask holds what's on a facet, or really has the point on the edge of a thin part.
fn HigherMask.has_facet(self, tie: Tie, wall: Wall, facet: Facet, point: Point) -> Bool {
  Facet { middle, nearest } = facet
  normal = wall.normal(middle)
  if @is_beside(tie, wall, middle, [normal, -normal]) { return true }

  // The point is moved a little way over the facet, to take it off the walls that cross this one.
  inward = (middle - nearest) * min(1.0, 1e3 * tie.nudge / (middle - nearest).length())
  normal.cross(point - nearest).length() <= tie.nudge
    and @surrounds(tie, wall, point + inward, [normal])
}

// How to judge a point that's on some walls. A step crosses all of them, and a nudge only outdoes
// their rounding.
data Tie { margin: F64, widest: F64, step: F64, nudge: F64 }

fn Tie.new(walls: [Wall], margin: F64) -> Tie {
  var widest = margin, rounding = 0.0
  for wall in walls {
    (widest, rounding) = (max(widest, wall.margin), max(rounding, wall.rounding))
  }

  Tie { margin, widest, step: gap_of(widest) + overshoot * rounding, nudge: rounding }
}

// Returns the direction of a line where the walls meet, unless they're all parallel to within this
// sine.
fn crease_of(walls: [Wall], point: Point, sine: F64) -> Point? {
  first = walls[0].normal(point)
  lines = walls.map(wall => first.cross(wall.normal(point)))
  line = try lines.max_by(own => own.length())
  if line.length() > sine { line.normalize() } else { none }
}

// At a crease, a step straight off one wall may run along another.
fn ways_off(normal: Point, crease: Point?) -> List<Point> {
  aside = (crease else return [normal, -normal]).cross(normal) * sidestep
  [normal + aside, normal - aside, -normal + aside, -normal - aside]
}

// Whether the mask lies in one of these directions from a wall.
fn HigherMask.is_beside(self, tie: Tie, wall: Wall, point: Point, ways: [Point]) -> Bool {
  Tie { margin, step, nudge, .. } = tie
  foot = wall.foot(point)
  if ways.any(way => @has_both(point + way * step, foot + way * step, margin)) { return true }

  // A whole shape that's thinner than a step holds what's on it. If it's what an inexact cut left
  // behind, that face was meant to be cut away.
  spots = ways.map(way => foot + @lift(tie, wall) + way * nudge)
  spots.any(spot => @territory.contains(spot, margin) and @is_in_term(wall.term, spot, margin))
    and not ways.any(way => @is_in_term(wall.term, foot + way * step, margin))
}

// Whatever is thinner than a step still holds what's really inside it.
fn HigherMask.surrounds(self, tie: Tie, wall: Wall, point: Point, ways: [Point]) -> Bool {
  near = point + @lift(tie, wall)
  ways.any(way => @has_both(near + way * tie.nudge, near - way * tie.nudge, tie.margin))
}

// A nudge from a boundary's crease leaves the point on the next face too. That face is judged by
// steps along this one, so rounding would decide unless they were lifted off it.
fn HigherMask.lift(self, tie: Tie, wall: Wall) -> Point {
  if @walls.is_solid { Point.zero() } else { wall.up * (tie.nudge / 2.0) }
}

fn HigherMask.has_both(self, a: Point, b: Point, margin: F64) -> Bool {
  @territory.contains(a, margin) and @territory.contains(b, margin)
}

fn HigherMask.is_in_term(self, term: Size, point: Point, margin: F64) -> Bool {
  var hits = Hits {}
  @territory.layout.find(point, margin, none, edit hits)
  hits.patches.any(index => @territory.layout.patches[index].term == term)
}
