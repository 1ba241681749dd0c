// The simple figures that shapes are broken into, and how to draw a point from each.

import math { pi, tau }
import vectors { vec3 }
import ../sampling/lottery { Fraction }
import ./clip { ball_bounds_in, clipped, cube_in }
import ./rounding { overhang_of, slack_of }
import ./solid_mesh { SolidMesh }
import ./tiling { Tiling }
import ./frame { Frame }
import ./measures {
  Bounds, Point, area_vector, in_triangle, is_over, largest_stretch, leads_along, least_height,
  overlap, touches_triangle,
}

// Those with only a frame are unit figures in its coordinates.
pub type Element =
  | segment(Point, Point)
  | circle(Frozen<Frame>)
  | triangle(Point, Point, Point)
  | polygon(Frozen<Tiling>)
  | disk(Frozen<Frame>)
  | sphere(Frozen<Frame>)
  | box(Frozen<Frame>)
  | ball(Frozen<Frame>)
  | mesh(Frozen<SolidMesh>)
  // The bounding box of a mask of higher dimension, which stands in for it in searches.
  | zone(Bounds)

// Returns the element's share of the attempts: its length, area or volume, divided by the chance
// that `draw` finds a point.
pub fn Element.weight(self) -> F64 {
  match self {
    :segment(a, b) => (b - a).length()
    :triangle(a, b, c) => area_vector(b - a, c - a).length() / 2.0
    :polygon(tiling) => tiling.areas.total
    :circle(frame) => frame.size * tau * frame.steepest
    :disk(frame) => frame.size * pi
    :sphere(frame) => frame.size * 2.0 * tau * frame.steepest
    :box(frame) => frame.size
    :ball(frame) => frame.size * 4.0 / 3.0 * pi
    :mesh(mesh) => mesh.weight
    :zone(_) => 0.0
  }
}

// Returns the element's least width in its own dimensions, to within a small factor.
pub fn Element.thickness(self) -> F64 {
  match self {
    :segment(a, b) => (b - a).length()
    :triangle(a, b, c) => least_height(@weight(), [a, b, c])
    :polygon(tiling) => tiling.thickness
    :circle(frame) | :disk(frame) | :sphere(frame) | :box(frame) | :ball(frame) => frame.thickness
    :mesh(mesh) => mesh.thickness
    :zone(_) => 0.0
  }
}

// Returns about the radius of a round element's curve where that's flattest, or 0 for any other.
pub fn Element.flattest_radius(self) -> F64 {
  (:circle(frame) | :disk(frame) | :sphere(frame) | :ball(frame)) = self else return 0.0
  longest = largest_stretch(frame.axes.x, frame.axes.y, frame.axes.z)
  longest * longest * frame.steepest
}

pub fn Element.bounds(self) -> Bounds {
  match self {
    :segment(a, b) => Bounds.from_points([a, b])
    :triangle(a, b, c) => Bounds.from_points([a, b, c])
    :polygon(tiling) => tiling.bounds
    :box(frame) => frame.cube_bounds()
    :circle(frame) | :disk(frame) | :sphere(frame) | :ball(frame) => frame.ball_bounds()
    :mesh(mesh) => mesh.bounds()
    :zone(bounds) => bounds
  }
}

// Returns the bounds of the part that's in a window, to within rounding. They may be empty. A
// circle or a sphere is taken to be filled.
pub fn Element.bounds_in(self, window: Bounds) -> Bounds {
  bounds = @bounds()
  if window.contains_bounds(bounds) { return bounds }
  common = overlap(bounds, window) else return Bounds.empty()
  match self {
    :segment(a, b) => Bounds.from_points(clipped([a, b], window))
    :triangle(a, b, c) => Bounds.from_points(clipped([a, b, c], window))
    :polygon(tiling) => {
      var found = Bounds.empty()
      tiling.visit_in(window, ring => {
        for corner in ring { found = found.expand_to_point(tiling.plane.place(corner)) }
      })

      found
    }
    :box(frame) => {
      var found = Bounds.empty()
      for cell in cube_in(frame, window) { found = found.union(Bounds.from_points(cell)) }
      found
    }
    :circle(frame) | :disk(frame) | :sphere(frame) | :ball(frame) => ball_bounds_in(frame, window)
    :mesh(mesh) => Bounds.from_points(mesh.corners_in(window))
    :zone(_) => common
  }
}

// A coordinate that changes more slowly than this along an element can't show how narrow a part of
// it is. Rounding may give both ends of a long part the same value.
const least_slope = 1.0 / 16.0

// An element has to be this many gaps wide to have a fringe. If it's narrower, a part that's a gap
// wide may be much of it, and mustn't be dropped.
const least_fringed_width = 100.0

// Whether a part that has these bounds is narrower than `gap`, though the element is much wider.
pub fn Element.is_fringe(self, part: Bounds, gap: F64) -> Bool {
  (depth, slopes, whole) = (part.size(), @slopes(), @bounds().size())
  any axis in 0..3 {
    slopes.component(axis) >= least_slope
      and depth.component(axis) < slopes.component(axis) * gap
      and whole.component(axis) > least_fringed_width * gap
  }
}

// Whether a polygon or a mesh reaches less than half of `gap` in through a window's sides. One may
// wrap around a corner, and then the bounds of its part don't show how thin that is.
pub fn Element.only_skirts(self, window: Bounds, gap: F64) -> Bool {
  if self is not (:polygon(_) | :mesh(_)) { return false }
  (whole, inset) = (@bounds(), @slopes() * (gap / 2.0))

  // Only the sides that it passes through are moved in.
  middle = Bounds {
    low: window.low + (window.low - whole.low).max(Point.zero()).min(inset),
    high: window.high - (whole.high - window.high).max(Point.zero()).min(inset),
  }

  not middle.is_empty() and @bounds_in(middle).is_empty()
}

// Returns how fast each coordinate can change along the element, wherever one is on it.
fn Element.slopes(self) -> Point {
  normal = match self {
    :segment(a, b) => return (b - a).normalize_or_zero().abs()
    :circle(_) | :sphere(_) => return Point.zero()
    :triangle(a, b, c) => area_vector(b - a, c - a).normalize_or_zero()
    :polygon(tiling) => tiling.plane.gradients.z
    :disk(frame) => frame.gradients.z
    :box(_) | :ball(_) | :mesh(_) | :zone(_) => return vec3(1.0, 1.0, 1.0)
  }

  vec3(normal.y.hypot(normal.z), normal.z.hypot(normal.x), normal.x.hypot(normal.y))
}

// Whether the point is in the element. It may be up to `gap` off a curve or a surface, but the
// gap doesn't extend one past its edge, where it would take points from its neighbor.
pub fn Element.holds(self, point: Point, gap: F64) -> Bool {
  match self {
    :segment(a, b) => {
      (along, slack) = ((point - a).dot(b - a) / (b - a).length_squared(), slack_of([a, b]))
      leads_along(b - a, point - a, slack)
        and leads_along(a - b, point - b, slack)
        and (point - a - (b - a) * along).length() <= gap
    }
    :triangle(a, b, c) => {
      normal = area_vector(b - a, c - a)
      is_over([a, b, c], normal, point, slack_of([a, b, c]))
        and normal.dot(point - a).abs() <= gap * normal.length()
    }
    :polygon(tiling) => tiling.holds(point, gap)
    :disk(frame) => {
      local = frame.locate(point)
      local.xy().length_squared() <= 1.0 and local.z.abs() <= gap
    }
    :circle(frame) => {
      local = frame.locate(point)
      is_on_shell(frame, Point.of(local.xy(), 0.0), gap) and local.z.abs() <= gap
    }
    :sphere(frame) => is_on_shell(frame, frame.locate(point), gap)
    :box(frame) => (frame.locate(point) - 0.5).max_abs_component() <= 0.5
    :ball(frame) => frame.locate(point).length_squared() <= 1.0
    :mesh(mesh) => mesh.holds(point)
    :zone(bounds) => bounds.expand(gap).contains_point(point)
  }
}

// Like `holds`, but it takes in the element's edge, and the overhang beyond. A random point is
// hardly ever on an edge, but a grid's points often are, and rounding mustn't decide for them.
pub fn Element.holds_snapped(self, point: Point, gap: F64, rounding: F64) -> Bool {
  overhang = overhang_of(rounding)
  match self {
    :triangle(a, b, c) => touches_triangle([a, b, c], point, gap, overhang)
    :polygon(tiling) => tiling.holds(point, gap, overhang)
    :disk(frame) => {
      local = frame.locate(point)
      touches_ball(frame, Point.of(local.xy(), 0.0), overhang) and local.z.abs() <= gap
    }
    :box(frame) => {
      (past, gradients) = ((frame.locate(point) - 0.5).abs() - 0.5, frame.gradients)
      past.x <= overhang * gradients.x.length()
        and past.y <= overhang * gradients.y.length()
        and past.z <= overhang * gradients.z.length()
    }
    :ball(frame) => touches_ball(frame, frame.locate(point), overhang)
    :mesh(mesh) => mesh.touches(point, overhang)
    :segment(_, _) | :circle(_) | :sphere(_) | :zone(_) => @holds(point, gap)
  }
}

fn touches_ball(frame: Frame, local: Point, overhang: F64) -> Bool {
  local.length_squared() <= 1.0 or is_on_shell(frame, local, overhang)
}

// Close to the shell, the distance from it is the error in its equation over that error's slope.
fn is_on_shell(frame: Frame, local: Point, gap: F64) -> Bool {
  (local.length_squared() - 1.0).abs() <= 2.0 * gap * frame.gradients.apply(local).length()
}

// Returns the unit vector that leads straight off a rim, at one of its points. For a segment,
// that's the one in the plane whose normal is `up`. Returns none for an element that no rim has.
pub fn Element.normal(self, point: Point, up: Point) -> Point? {
  direction = match self {
    :segment(a, b) => (b - a).cross(up)
    :triangle(a, b, c) => area_vector(b - a, c - a)
    :circle(frame) => frame.gradients.apply(Point.of(frame.locate(point).xy(), 0.0))
    :sphere(frame) => frame.gradients.apply(frame.locate(point))
    :polygon(_) | :disk(_) | :box(_) | :ball(_) | :mesh(_) | :zone(_) => return none
  }

  direction.normalize_or_zero()
}

// Returns the point of a curve or a surface that's straight across from one that's close to it.
// Returns none for a solid.
pub fn Element.foot(self, point: Point) -> Point? {
  match self {
    :segment(a, b) => a + (b - a) * ((point - a).dot(b - a) / (b - a).length_squared())
    :triangle(a, b, c) => {
      normal = area_vector(b - a, c - a)
      point - normal * (normal.dot(point - a) / normal.length_squared())
    }
    :polygon(tiling) => tiling.plane.onto_plane(point)
    :disk(frame) => frame.onto_plane(point)
    :circle(frame) => foot_on_shell(frame, Point.of(frame.locate(point).xy(), 0.0))
    :sphere(frame) => foot_on_shell(frame, frame.locate(point))
    :box(_) | :ball(_) | :mesh(_) | :zone(_) => none
  }
}

fn foot_on_shell(frame: Frame, local: Point) -> Point {
  slope = frame.gradients.apply(local) / local.length()
  frame.place(local) - slope * ((local.length() - 1.0) / slope.length_squared())
}

// Turns uniform numbers from 0 to 1 into a uniform point, or misses.
pub fn Element.draw(self, numbers: [Fraction; 4]) -> Point? {
  [u, v, w, _] = numbers
  match self {
    :segment(a, b) => a + (b - a) * u
    :triangle(a, b, c) => in_triangle(a, b, c, u, v)
    :polygon(tiling) => tiling.draw(numbers)
    :circle(frame) => on_shell(frame, on_circle(u), w)
    :sphere(frame) => on_shell(frame, on_sphere(u, v), w)
    // The area within a radius grows with its square, and the volume with its cube.
    :disk(frame) => frame.place(on_circle(u) * v.sqrt())
    :ball(frame) => frame.place(on_sphere(u, v) * w.cbrt())
    :box(frame) => frame.place(vec3(u, v, w))
    :mesh(mesh) => mesh.draw(numbers)
    :zone(_) => none
  }
}

// Stretching a circle or a sphere spreads its points out unevenly, by the length of the gradient at
// each. Keeping a point with a chance in proportion to that makes them uniform again.
fn on_shell(frame: Frame, unit: Point, chance: F64) -> Point? {
  if chance * frame.steepest <= frame.gradients.apply(unit).length() {
    frame.place(unit)
  } else {
    none
  }
}

fn on_circle(u: F64) -> Point { vec3((tau * u).cos(), (tau * u).sin(), 0.0) }

// Bands of equal height have equal areas, so it's the height that's uniform and not the latitude.
fn on_sphere(u: F64, v: F64) -> Point {
  on_circle(v) * (2.0 * (u * (1.0 - u)).sqrt()) + vec3(0.0, 0.0, 1.0 - 2.0 * u)
}
