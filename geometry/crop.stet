// Draws from just the part of an element that's in a window, at a weight that doesn't grow with how
// far the element reaches beyond it.

import vectors { vec3 }
import extra/space { Mat3 }
import ../sampling/lottery { Fraction, Lottery }
import ./clip { clipped, cube_in, square_in, tetrahedron_in }
import ./element { Element }
import ./frame { Frame }
import ./measures {
  Bounds, Point, Tetrahedron, Triangle, in_tetrahedron, in_triangle, overlap, volume_of,
}
import ./solid_mesh { SolidMesh }
import ./tiling { Tiling }

pub type Crop {
  scraps: List<Scrap>,
  // This is none if the element misses the window.
  lottery: Lottery?,
  // The element, if its scraps may reach outside it.
  sieve: Element?,
}

type Scrap =
  | straight(Element)
  | round(Beam)
  // The triangle is in the coordinates of the tiling's plane.
  | tile(Frozen<Tiling>, Triangle)
  | cell(Tetrahedron)
  // A part of the mesh's cone that has this number.
  | cone(Tetrahedron, Frozen<SolidMesh>, Int)

// The lines through a box, the cage, along one of its axes, and the points where they enter or
// leave a frame's unit ball or disk. A cage has beams along every axis, so one of them meets the
// rim steeply wherever it is.
data Beam { frame: Frozen<Frame>, cage: Frozen<Frame>, axis: Int, is_leaving: Bool }

// Returns none if it's as quick to draw from the whole element.
pub fn Crop.new(element: Element, window: Bounds) -> Frozen<Crop>? {
  if window.contains_bounds(element.bounds()) { return none }
  scraps = if window.intersects(element.bounds()) { scraps_of(element, window) } else { [] }
  sieve: Element? = if element is :disk(_) | :ball(_) | :mesh(_) { element } else { none }
  crop = Crop { lottery: Lottery.new(scraps.map(scrap => scrap.weight())), scraps, sieve }
  if crop.weight() < element.weight() { Frozen.of(crop) } else { none }
}

// This takes the place of the element's weight.
pub fn Crop.weight(self) -> F64 { @lottery?.total else 0.0 }

// Turns uniform numbers into a point of the element, or misses. Those in the window are as dense
// for the weight as any element's. There may be some outside it too, which are not.
pub fn Crop.draw(self, numbers: [Fraction; 4]) -> Point? {
  lottery = try @lottery
  point = try @scraps[lottery.pick(numbers[3])].draw(numbers)
  if @sieve is some(element) and not element.holds(point, F64.infinity()) { none } else { point }
}

fn Scrap.draw(self, numbers: [Fraction; 4]) -> Point? {
  [u, v, w, _] = numbers
  match self {
    :straight(element) => element.draw(numbers)
    :round(beam) => beam.draw(numbers)
    :tile(tiling, [a, b, c]) => tiling.plane.place(in_triangle(a, b, c, u, v))
    :cell(corners) => in_tetrahedron(corners, u, v, w)
    :cone(corners, mesh, index) => {
      point = in_tetrahedron(corners, u, v, w)
      if mesh.cone_keeps(index, point) { point } else { none }
    }
  }
}

fn Scrap.weight(self) -> F64 {
  match self {
    :straight(element) => element.weight()
    :round(beam) => beam.weight()
    :tile(_, [a, b, c]) => Element.triangle(a, b, c).weight()
    :cell(corners) | :cone(corners, _, _) => volume_of(corners)
  }
}

fn scraps_of(element: Element, window: Bounds) -> List<Scrap> {
  match element {
    :segment(a, b) => {
      ends = clipped([a, b], window)
      from = ends.min_by(end => (end - a).dot(b - a)) else return []
      to = ends.max_by(end => (end - a).dot(b - a)) else return []
      [:straight(:segment(from, to))]
    }
    :triangle(a, b, c) => flat_scraps(clipped([a, b, c], window))
    :circle(frame) | :sphere(frame) =>
      lightest(cages(frame, window).map(cage => beams(frame, Frozen.of(cage))))
    :polygon(tiling) => {
      var scraps = List<Scrap>()
      tiling.visit_in(window, ring => {
        for tile in fan(ring) { scraps.push(:tile(tiling, tile)) }
      })

      scraps
    }
    :disk(frame) => flat_scraps(square_in(hull(frame, window) else return [], window))
    :box(frame) => cells(frame, window)
    :ball(frame) => cells(hull(frame, window) else return [], window)
    :mesh(mesh) => mesh_scraps(mesh, window)
    :zone(_) => panic("no points are drawn from a mask")
  }
}

fn lightest(take choices: List<List<Scrap>>) -> List<Scrap> {
  best = choices.find_min_by(scraps => scraps.sum(scrap => scrap.weight())) else return []
  choices.swap_remove(best)
}

fn fan(ring: [Point]) -> List<Triangle> {
  List.filled_by(max(ring.size - 2, 0), i => [ring[0], ring[i + 1], ring[i + 2]])
}

fn flat_scraps(ring: [Point]) -> List<Scrap> {
  fan(ring).map(([a, b, c]) => Scrap.straight(:triangle(a, b, c)))
}

fn cells(box: Frame, window: Bounds) -> List<Scrap> {
  cube_in(box, window).map(cell => Scrap.cell(cell))
}

// A box around the mesh's part in the window owes nothing to the rest of it, but the cones may fit
// more closely.
fn mesh_scraps(mesh: Frozen<SolidMesh>, window: Bounds) -> List<Scrap> {
  boxed = cells(Frame.around(mesh.corners_in(window), is_flat: false) else return [], window)
  if mesh.cone_count() == 0 { return boxed }
  var cones = List<Scrap>()
  for index in 0..mesh.cone_count() {
    for cell in tetrahedron_in(mesh.cone(index), window) { cones.push(:cone(cell, mesh, index)) }
  }

  lightest([boxed, cones])
}

// Returns a box along a ball's or a disk's own axes, which holds all of it that's in the window.
fn hull(frame: Frame, window: Bounds) -> Frame? {
  square = frame.squared()
  square.inner(try about_ball(square.locate_bounds(window)))
}

// Returns boxes that each hold all of a round rim that's in the window. One is along the rim's own
// axes, in case that's thin, and one is along the window's, in case that is. A circle needs only
// the first, since turning a rectangle adds little to the perimeter of its bounds.
fn cages(frame: Frame, window: Bounds) -> List<Frame> {
  upright = overlap(window, frame.ball_bounds()) else return []
  square = frame.squared()
  cell = cell_of(square.locate_bounds(window)) else return []
  var found: List<Frame?> = [square.inner(cell)]
  if not frame.is_flat() { found.push(Frame.upright(upright)) }

  // A cage has no size if the rim only touches the window.
  if found.any(cage => cage is none) { [] } else { found.filter_map(cage => cage) }
}

// Narrows a box to about where the unit sphere is in it. Returns none if it's plainly all inside
// the sphere, or all outside.
fn cell_of(box: Bounds) -> Bounds? {
  if box.low.abs().max(box.high.abs()).length_squared() < 1.0 { none } else { about_ball(box) }
}

// The same for the unit ball.
fn about_ball(box: Bounds) -> Bounds? {
  nearest = box.closest_point(Point.zero())
  if nearest.length_squared() > 1.0 { return none }

  // A coordinate is largest where the other two are smallest.
  reach = nearest.map(own => (1.0 - nearest.length_squared() + own * own).sqrt())
  overlap(box, Bounds { low: -reach, high: reach })
}

fn beams(frame: Frozen<Frame>, cage: Frozen<Frame>) -> List<Scrap> {
  var scraps = List<Scrap>()
  center = frame.measure().apply(cage.place(vec3(0.5, 0.5, 0.5)) - frame.origin)
  Mat3 { x, y, z } = frame.measure().times(cage.axes)
  for axis, edge in [x, y, z] {
    if edge == Point.zero() { continue }  // A flat cage has two axes.

    // A line can only leave where it leads away from the frame's origin, and enter where it
    // doesn't.
    spread = (x.dot(edge).abs() + y.dot(edge).abs() + z.dot(edge).abs()) / 2.0
    if center.dot(edge) > -spread {
      scraps.push(:round(Beam { frame, cage, axis, is_leaving: true }))
    }

    if center.dot(edge) < spread {
      scraps.push(:round(Beam { frame, cage, axis, is_leaving: false }))
    }
  }

  scraps
}

// That's the size of the side of the cage that its lines start from.
fn Beam.weight(self) -> F64 { @cage.size * @slopes().component(@axis) }

fn Beam.slopes(self) -> Point {
  Mat3 { x, y, z } = @cage.gradients
  vec3(x.length(), y.length(), z.length())
}

fn Beam.draw(self, numbers: [Fraction; 4]) -> Point? {
  [u, v, chance, _] = numbers
  (on_side, along) = match @axis {
    0 => (vec3(0.0, u, v), @cage.axes.x)
    1 => (vec3(u, 0.0, v), @cage.axes.y)
    else => (vec3(u, v, 0.0), @cage.axes.z)
  }

  start = @frame.measure().apply(@cage.place(on_side) - @frame.origin)
  direction = @frame.measure().apply(along).normalize_or_zero()
  middle = start - direction * direction.dot(start)
  if middle.length_squared() > 1.0 { return none }
  half = direction * (1.0 - middle.length_squared()).sqrt()
  unit = if @is_leaving { middle + half } else { middle - half }

  // Each beam's points are denser the more squarely it meets the rim. A cage's beams together are
  // 1 to 1.74 times too dense, and this thins them out again.
  normal = @frame.gradients.apply(unit)
  density = @cage.axes.transpose().apply(normal).abs().dot(@slopes())
  if chance * density <= normal.length() { @frame.place(unit) } else { none }
}
