// Draws from just the part of a rim that's in a window, at a weight that doesn't grow with how far
// the rim reaches beyond it.

import vectors { vec3 }
import extra/space { Mat3 }
import ../sampling/lottery { Fraction, Lottery }
import ./clip { clipped }
import ./element { Element }
import ./frame { Frame }
import ./measures { Bounds, Point, overlap }

// The lottery is none if the rim misses the window.
pub type Crop { scraps: List<Scrap>, lottery: Lottery? }

type Scrap = straight(Element) | round(Beam)

// The lines through a box, the cage, along one of its axes, and the points where they enter or
// leave a frame's unit ball or disk. A cage has beams along every axis, so one of them meets the
// rim steeply wherever it is.
data Beam { frame: Frozen<Frame>, cage: Frozen<Frame>, axis: Int, is_leaving: Bool }

// Returns none if it's as quick to draw from the whole element.
pub fn Crop.new(element: Element, window: Bounds) -> Frozen<Crop>? {
  if window.contains_bounds(element.bounds()) { return none }
  if element is :polygon(_) | :disk(_) | :box(_) | :ball(_) | :mesh(_) { return none }
  scraps = if window.intersects(element.bounds()) { scraps_of(element, window) } else { [] }
  crop = Crop { lottery: Lottery.new(scraps.map(scrap => scrap.weight())), scraps }
  if crop.weight() < element.weight() { Frozen.of(crop) } else { none }
}

// This takes the place of the element's weight.
pub fn Crop.weight(self) -> F64 { @lottery?.total else 0.0 }

// Turns uniform numbers into a point of the element, or misses. Those in the window are as dense
// for the weight as any element's. There may be some outside it too, which are not.
pub fn Crop.draw(self, numbers: [Fraction; 4]) -> Point? {
  lottery = try @lottery
  match @scraps[lottery.pick(numbers[3])] {
    :straight(element) => element.draw(numbers)
    :round(beam) => beam.draw(numbers)
  }
}

fn Scrap.weight(self) -> F64 {
  match self {
    :straight(element) => element.weight()
    :round(beam) => beam.weight()
  }
}

fn scraps_of(element: Element, window: Bounds) -> List<Scrap> {
  match element {
    :segment(a, b) => {
      ends = clipped([a, b], window)
      from = ends.min_by(end => (end - a).dot(b - a)) else return []
      to = ends.max_by(end => (end - a).dot(b - a)) else return []
      [:straight(:segment(from, to))]
    }
    :triangle(a, b, c) => {
      ring = clipped([a, b, c], window)
      List.filled_by(
        max(ring.size - 2, 0),
        i => Scrap.straight(:triangle(ring[0], ring[i + 1], ring[i + 2])),
      )
    }
    :circle(frame) | :sphere(frame) => {
      choices = cages(frame, window).map(cage => beams(frame, Frozen.of(cage)))
      choices.min_by(scraps => scraps.sum(scrap => scrap.weight())) else []
    }
    :polygon(_) | :disk(_) | :box(_) | :ball(_) | :mesh(_) | :zone(_) =>
      panic("no rim has such a part")
  }
}

// Returns boxes that each hold all of a round rim that's in the window. One is along the rim's own
// axes, in case that's thin, and one is along the window's, in case that is. A circle needs only
// the first, since turning a rectangle adds little to the perimeter of its bounds.
fn cages(frame: Frame, window: Bounds) -> List<Frame> {
  upright = overlap(window, frame.ball_bounds()) else return []
  square = frame.squared()
  cell = cell_of(square.locate_bounds(window)) else return []
  Mat3 { x, y, z } = square.axes.times(Mat3.from_scale(cell.size()))
  sides = Mat3.from_scale(upright.size())
  found: List<Frame?> = if frame.is_flat() {
    [Frame.flat(square.place(cell.low), x, y)]
  } else {
    [Frame.new(square.place(cell.low), x, y, z), Frame.new(upright.low, sides.x, sides.y, sides.z)]
  }

  // A cage has no size if the rim only touches the window.
  if found.any(cage => cage is none) { [] } else { found.filter_map(cage => cage) }
}

// Narrows a box to about where the unit sphere is in it. Returns none if it's plainly all inside
// the sphere, or all outside.
fn cell_of(box: Bounds) -> Bounds? {
  (nearest, furthest) = (box.closest_point(Point.zero()), box.low.abs().max(box.high.abs()))
  if nearest.length_squared() > 1.0 or furthest.length_squared() < 1.0 { return none }

  // A coordinate is largest where the other two are smallest.
  reach = nearest.map(own => (1.0 - nearest.length_squared() + own * own).sqrt())
  overlap(box, Bounds { low: -reach, high: reach })
}

fn beams(frame: Frozen<Frame>, cage: Frozen<Frame>) -> List<Scrap> {
  var scraps = List<Scrap>()
  center = frame.measure().apply(cage.place(vec3(0.5, 0.5, 0.5)) - frame.origin)
  Mat3 { x, y, z } = frame.measure().times(cage.axes)
  for axis, edge in [x, y, z] {
    if edge == Point.zero() { continue }  // A flat cage has two axes.

    // A line can only leave where it leads away from the frame's origin, and enter where it
    // doesn't.
    spread = (x.dot(edge).abs() + y.dot(edge).abs() + z.dot(edge).abs()) / 2.0
    if center.dot(edge) > -spread {
      scraps.push(:round(Beam { frame, cage, axis, is_leaving: true }))
    }

    if center.dot(edge) < spread {
      scraps.push(:round(Beam { frame, cage, axis, is_leaving: false }))
    }
  }

  scraps
}

// That's the size of the side of the cage that its lines start from.
fn Beam.weight(self) -> F64 { @cage.size * @slopes().component(@axis) }

fn Beam.slopes(self) -> Point {
  Mat3 { x, y, z } = @cage.gradients
  vec3(x.length(), y.length(), z.length())
}

fn Beam.draw(self, numbers: [Fraction; 4]) -> Point? {
  [u, v, chance, _] = numbers
  (on_side, along) = match @axis {
    0 => (vec3(0.0, u, v), @cage.axes.x)
    1 => (vec3(u, 0.0, v), @cage.axes.y)
    else => (vec3(u, v, 0.0), @cage.axes.z)
  }

  start = @frame.measure().apply(@cage.place(on_side) - @frame.origin)
  direction = @frame.measure().apply(along).normalize_or_zero()
  middle = start - direction * direction.dot(start)
  if middle.length_squared() > 1.0 { return none }
  half = direction * (1.0 - middle.length_squared()).sqrt()
  unit = if @is_leaving { middle + half } else { middle - half }

  // Each beam's points are denser the more squarely it meets the rim. A cage's beams together are
  // 1 to 1.74 times too dense, and this thins them out again.
  normal = @frame.gradients.apply(unit)
  density = @cage.axes.transpose().apply(normal).abs().dot(@slopes())
  if chance * density <= normal.length() { @frame.place(unit) } else { none }
}
