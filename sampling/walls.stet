// The places where a mask may end: the surfaces of its solids, or the edges of its surfaces. Some
// are buried or cut away.

import extra/space/shapes { closest_point_on_segment }
import ../geometry/element { Element }
import ../geometry/measures { Bounds, Point, area_vector, is_over }
import ../geometry/rounding { gap_of }
import ./box_index { BoxIndex }
import ./layout { Layout }
import ./term { Term }

// `up` is the normal of the surface, if the wall is an edge.
pub data Wall { element: Element, term: Size, margin: F64, rounding: F64, up: Point }

// A surface's triangles stand for their edges, which saves memory.
pub type Walls { walls: List<Wall>, index: BoxIndex, pub readonly is_solid: Bool }

// The layout is that of the terms.
pub fn Walls.new(terms: [Term], layout: Layout) -> Walls {
  var walls = List<Wall>()
  for patch in layout.patches {
    (term, margin, rounding) = (patch.term, patch.margin, patch.rounding)
    if patch.element is :triangle(a, b, c) {
      up = area_vector(b - a, c - a).normalize_or_zero()
      walls.push(Wall { element: patch.element, term, margin, rounding, up })
    } else if terms[term] is :whole(shape) {
      up = shape.placement.up()
      for part in shape.rim() {
        walls.push(Wall { element: part.element, term, margin, rounding, up })
      }
    }
  }

  index = BoxIndex.new(walls.map(wall => wall.element.bounds().expand(gap_of(wall.margin))))
  Walls { walls, index, is_solid: terms[0].is_solid() }
}

// Returns the walls that a point is on, if it may be `margin` from where it should be.
pub fn Walls.at(self, point: Point, margin: F64) -> List<Wall> {
  var near = List<Int>(), found = List<Wall>()
  @index.find(Bounds { low: point, high: point }.expand(gap_of(margin)), edit near)
  for index in near {
    wall = @walls[index]
    gap = gap_of(max(margin, wall.margin))
    if not @is_solid and wall.element is :triangle(a, b, c) {
      for element in [Element.segment(a, b), :segment(b, c), :segment(c, a)] {
        if element.holds(point, gap) { found.push(Wall { ..wall, element }) }
      }
    } else if wall.is_near(point, gap) {
      found.push(wall)
    }
  }

  found
}

// Returns how far one can go from a point of a solid, and find no walls but the planes of those
// that are within `gap` of it. That's at least `gap`.
pub fn Walls.room_at(self, point: Point, gap: F64) -> F64 {
  max(gap, @index.least_distance(point, index => @walls[index].room_at(point, gap)))
}

fn Wall.room_at(self, point: Point, gap: F64) -> F64 {
  if @element is :sphere(frame) {
    // One that's near soon curves away from its plane, and any other is at least this far.
    if @is_near(point, gap) { return (gap * frame.thickness).sqrt() / 2.0 }
    return (frame.locate(point).length() - 1.0).abs() / frame.steepest
  }

  distance = (@foot(point) - point).length()
  if distance > gap { distance } else { F64.infinity() }
}

// A triangle reaches past its edges here, so that a point on a crease finds both of its sides.
fn Wall.is_near(self, point: Point, gap: F64) -> Bool {
  if @element is not :triangle(_, _, _) { return @element.holds(point, gap) }
  (@foot(point) - point).length() <= gap
}

// Returns the wall's closest point to one that's near it.
pub fn Wall.foot(self, point: Point) -> Point {
  if @element is :triangle(a, b, c)
      and not is_over([a, b, c], area_vector(b - a, c - a), point, Point.zero()) {
    feet = [(a, b), (b, c), (c, a)].map(((from, to)) => closest_point_on_segment(point, from, to))
    return feet.min_by(foot => (foot - point).length_squared()) else panic("there are three")
  }

  @element.foot(point) else panic("no wall is solid")
}

pub fn Wall.normal(self, point: Point) -> Point {
  @element.normal(point, @up) else panic("each wall is a rim's part")
}
