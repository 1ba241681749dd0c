// A polygon's inside, as triangles that don't overlap.
//
// They stay in the coordinates of the polygon's plane, where most are long, level strips. There,
// few of their bounding boxes meet at any point, and one that's thinner than a rounding error still
// has its right area. Neither would be so once they were turned.

import vectors { vec3 }
import extra/space/bvh
import ../sampling/lottery { Fraction, Lottery }
import ./clip { clipped_by }
import ./frame { Frame }
import ./measures { Bounds, Point, Triangle, in_triangle, is_over, least_height }
import ./rounding { slack_of }

pub type Tiling {
  // Its axes are square and of length 1.
  pub readonly plane: Frame,
  // These run counterclockwise, at z = 0.
  tiles: List<Triangle>,
  tree: bvh.Tree,
  slack: Point,
  pub readonly areas: Lottery,
  pub readonly bounds: Bounds,
  // That of the thickest tile, or the polygon's mean width if that's more, since many thin tiles
  // may lie side by side.
  pub readonly thickness: F64,
}

// Returns none if no tile has any area.
pub fn Tiling.new(plane: Frame, take tiles: List<Triangle>, perimeter: F64) -> Tiling? {
  tiles.retain(tile => area_of(tile) > 0.0)
  areas = try Lottery.new(tiles.map(area_of))
  var bounds = Bounds.empty(), thickness = 2.0 * areas.total / perimeter
  for tile in tiles {
    for corner in tile { bounds = bounds.expand_to_point(plane.place(corner)) }
    thickness = max(thickness, least_height(area_of(tile), tile))
  }

  tree = bvh.new(tiles.map(tile => Bounds.from_points(tile)))
  slack = slack_of([tree.bounds().low, tree.bounds().high])
  Tiling { plane, tiles, tree, slack, areas, bounds, thickness }
}

fn area_of(tile: Triangle) -> F64 { (tile[1] - tile[0]).cross(tile[2] - tile[0]).z / 2.0 }

// The point may be up to `gap` off the plane, and about `overhang` past an edge.
pub fn Tiling.holds(self, point: Point, gap: F64, overhang: F64 = 0.0) -> Bool {
  local = @plane.locate(point)
  if not (local.z.abs() <= gap) { return false }

  (flat, slack) = (Point { ..local, z: 0.0 }, @slack + vec3(overhang, overhang, overhang))
  var near = List<Int>()
  @tree.query_box(Bounds { low: flat - slack, high: flat + slack }, edit near)
  near.any(index => is_over(@tiles[index], vec3(0.0, 0.0, 1.0), flat, slack))
}

// Visits the part of each tile that's in the window, as a convex ring in the plane's coordinates.
pub fn Tiling.visit_in(self, window: Bounds, visit: fn([Point])) {
  for tile in @tiles {
    [a, b, c] = tile
    bounds = Bounds.from_points([@plane.place(a), @plane.place(b), @plane.place(c)])
    if window.contains_bounds(bounds) {
      visit(tile)
    } else if window.intersects(bounds) {
      visit(clipped_by(tile, window, point => @plane.place(point)))
    }
  }
}

// Turns uniform numbers into a uniform point.
pub fn Tiling.draw(self, numbers: [Fraction; 4]) -> Point {
  [u, v, _, choice] = numbers
  [a, b, c] = @tiles[@areas.pick(choice)]
  @plane.place(in_triangle(a, b, c, u, v))
}
