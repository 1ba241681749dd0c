// The inside of a closed triangle mesh: all that its surface winds around.

import math
import vectors { vec2, vec3 }
import extra/space/bvh
import extra/space/shapes { Ray }
import ../sampling/lottery { Fraction, Lottery }
import ./clip { clipped }
import ./frame { Frame }
import ./measures {
  Bounds, FlatPoint, Point, Tetrahedron, Triangle, area_vector, in_tetrahedron, leads_along,
  touches_triangle,
}
import ./rounding { slack_of }

// Points are tried in the bounding box, or in the cones from a central apex to each triangle,
// whichever has less volume. The cones cover any mesh, and fit a convex one exactly however thin or
// slanted it is, but they overlap where it has many layers.
pub type SolidMesh {
  triangles: List<Triangle>,
  tree: bvh.Tree,
  apex: Point,
  cones: Lottery?,
  // The volume that points are tried in.
  pub readonly weight: F64,
  // That of the thickest cone.
  pub readonly thickness: F64,
}

// No real mesh has edges that line up with this.
const odd_direction = vec3(0.5773184629, 0.3481937561, 0.7385491273)

// A triangle, as a number for the position of each corner.
pub type Corners = [Int; 3]

// Corners are matched by position, so triangles needn't share indexes.
pub fn corners_of(triangles: [Triangle]) -> List<Corners> {
  var numbers = Map<[u64; 3], Int>()
  triangles.map(([a, b, c]) => {
    [number_of(a, edit numbers), number_of(b, edit numbers), number_of(c, edit numbers)]
  })
}

// Gives each position a number of its own. Adding 0 turns -0 into 0.
fn number_of(point: Point, edit numbers: Map<[u64; 3], Int>) -> Int {
  key = [(point.x + 0.0).bits(), (point.y + 0.0).bits(), (point.z + 0.0).bits()]
  numbers.get_or_insert(key, numbers.size)
}

// Whether each edge is run along as often one way as the other.
pub fn is_closed(triangles: [Corners]) -> Bool {
  var balances = Map<(Int, Int), Int>()
  for [a, b, c] in triangles {
    for (from, to) in [(a, b), (b, c), (c, a)] {
      balances.get_or_insert((min(from, to), max(from, to)), 0) += (to - from).sign()
    }
  }

  balances.all((_, balance) => balance == 0)
}

// Returns the numbers of the triangles that are left once opposite ones have canceled in pairs.
// The latest cancel first, so what's left is the earliest of those that face the commoner way.
pub fn uncanceled(triangles: [Corners]) -> List<Size> {
  var counts = Map<Corners, Int>(), left = List<Size>()
  for [a, b, c] in triangles { counts.increment(least_rotation(a, b, c)) }
  for number, [a, b, c] in triangles {
    (front, back) = (least_rotation(a, b, c), least_rotation(c, b, a))
    opposites = counts.get(back) else 0
    edit count = counts.get(front) else panic("each triangle was counted")

    // A triangle that repeats a corner is its own opposite.
    surplus = if front == back { count % 2 } else { count - opposites }
    if surplus > 0 {
      left.push(number)
      count -= 1
    }
  }

  left
}

// This is the same whichever corner a triangle starts at.
fn least_rotation(a: Int, b: Int, c: Int) -> Corners { min([a, b, c], min([b, c, a], [c, a, b])) }

// The triangles must be closed. Returns none if there aren't any.
pub fn SolidMesh.new(take triangles: List<Triangle>) -> SolidMesh? {
  tree = bvh.new(triangles.map(triangle => Bounds.from_points(triangle)))

  apex = center_of(triangles)
  var volumes = List<F64>(), thickness = 0.0
  for [a, b, c] in triangles {
    cone = Frame.new(a, b - a, c - a, apex - a)
    volumes.push((cone?.size else 0.0) / 6.0)
    thickness = max(thickness, cone?.thickness else 0.0)
  }

  cones = try Lottery.new(volumes)
  sides = tree.bounds().size()
  box_volume = sides.x * sides.y * sides.z
  weight = min(cones.total, box_volume)
  SolidMesh {
    triangles,
    tree,
    apex,
    cones: if weight < box_volume { cones } else { none },
    weight,
    thickness,
  }
}

// The mean of the corners, which is inside a convex mesh. Exact sums keep it in a flat one's plane.
fn center_of(triangles: [Triangle]) -> Point {
  var x = math.ExactSum.new(), y = math.ExactSum.new(), z = math.ExactSum.new()
  for [a, b, c] in triangles {
    x.add_all([a.x, b.x, c.x])
    y.add_all([a.y, b.y, c.y])
    z.add_all([a.z, b.z, c.z])
  }

  vec3(x.value(), y.value(), z.value()) / (3.0 * F64(triangles.size))
}

pub fn SolidMesh.bounds(self) -> Bounds { @tree.bounds() }

pub fn SolidMesh.holds(self, point: Point) -> Bool { @way_out(point, odd_direction) is not none }

// Whether a point is inside, or is within about `overhang` of a wall.
pub fn SolidMesh.touches(self, point: Point, overhang: F64) -> Bool {
  if @holds(point) { return true }
  var near = List<Int>()
  @tree.query_box(Bounds { low: point, high: point }.expand(overhang), edit near)
  near.any(index => {
    triangle = @triangles[index]
    touches_triangle(triangle, point, overhang, overhang) and @is_wall(triangle, point, overhang)
  })
}

// Whether the solid is on either side of a triangle, near one of its points. It isn't where shells
// cancel. The sides are tried a little toward the middle, since a sharp corner leaves them no room.
fn SolidMesh.is_wall(self, triangle: Triangle, point: Point, overhang: F64) -> Bool {
  [a, b, c] = triangle
  normal = area_vector(b - a, c - a).normalize() else return false
  middle = (a + b + c) / 3.0
  spot = point.mix(middle, min(1.0, 1e4 * overhang / (middle - point).length()))
  @holds(spot + normal * (3.0 * overhang)) or @holds(spot - normal * (3.0 * overhang))
}

// Returns the corners of the part of the solid that's in the window.
pub fn SolidMesh.corners_in(self, window: Bounds) -> List<Point> {
  // `holds` is unsure of a corner of the window that's on a wall, so that wall has to be found.
  slack = slack_of([@bounds().low, @bounds().high]) * 4.0
  wider = Bounds { low: window.low - slack, high: window.high + slack }
  var near = List<Int>(), corners = List<Point>()
  @tree.query_box(wider, edit near)
  for index in near {
    triangle = @triangles[index]
    [a, b, c] = triangle
    if area_vector(b - a, c - a) == Point.zero() { continue }  // It needn't be near the solid.
    if wider.contains_bounds(Bounds.from_points(triangle)) {
      corners.extend(triangle)
    } else {
      corners.append(clipped(triangle, wider))
    }
  }

  for x in [window.low.x, window.high.x] {
    for y in [window.low.y, window.high.y] {
      for z in [window.low.z, window.high.z] {
        if @holds(vec3(x, y, z)) { corners.push(vec3(x, y, z)) }
      }
    }
  }

  corners
}

// Turns uniform numbers into a uniform point inside, or misses.
pub fn SolidMesh.draw(self, numbers: [Fraction; 4]) -> Point? {
  [u, v, w, choice] = numbers
  cones = @cones else {
    point = @bounds().low + @bounds().size() * vec3(u, v, w)
    return if @holds(point) { point } else { none }
  }

  chosen = cones.pick(choice)
  point = in_tetrahedron(@cone(chosen), u, v, w)
  if @cone_keeps(chosen, point) { point } else { none }
}

// This is 0 if points are tried in the bounding box.
pub fn SolidMesh.cone_count(self) -> Size {
  if @cones is none { 0 } else { @triangles.size }
}

pub fn SolidMesh.cone(self, index: Int) -> Tetrahedron {
  [a, b, c] = @triangles[index]
  [a, b, c, @apex]
}

// Of the cones that hold a point inside, only the one whose base comes next after it keeps it.
pub fn SolidMesh.cone_keeps(self, index: Int, point: Point) -> Bool {
  @way_out(point, point - @apex) == index
}

// If the point is inside, returns the first triangle that a ray from it crosses.
fn SolidMesh.way_out(self, point: Point, direction: Point) -> Int? {
  ray = try Ray.new(point, try direction.normalize())
  across = try ray.direction.unit_perpendicular()
  up = ray.direction.cross(across)
  var candidates = List<Int>(), winding = 0, first: Int? = none, nearest = F64.infinity()
  @tree.query_ray(ray, F64.infinity(), edit candidates)
  for index in candidates {
    [a, b, c] = @triangles[index]
    [p, q, r] = [
      project(a - point, across, up),
      project(b - point, across, up),
      project(c - point, across, up),
    ]
    turns = turn(p, q) + turn(q, r) + turn(r, p)
    if turns.abs() < 3.0 { continue }

    // Ray.intersect_triangle can't tell which side of a sliver a very close point is on.
    normal = area_vector(b - a, c - a)
    approach = normal.dot(ray.direction)

    // A point that's on a wall is taken to be before it, so that its two sides cancel out.
    if not leads_along(normal * approach.sign(), a - point, slack_of([a, b, c])) { continue }

    distance = normal.dot(a - point) / approach

    winding += if turns > 0.0 { 1 } else { -1 }
    if distance < nearest { (first, nearest) = (index, distance) }
  }

  if winding == 0 { none } else { first }
}

fn project(offset: Point, across: Point, up: Point) -> FlatPoint {
  vec2(offset.dot(across), offset.dot(up))
}

// Returns 1 if an edge runs counterclockwise about the origin, and -1 if it runs clockwise. For an
// edge through the origin, it answers as if the origin were nudged aside. So the two triangles that
// share an edge always get opposite answers, and a ray can't slip between them.
fn turn(from: FlatPoint, to: FlatPoint) -> F64 {
  area = from.cross(to)
  if area != 0.0 { return area.sign() }
  if from.y != to.y { (from.y - to.y).sign() } else { (to.x - from.x).sign() }
}
