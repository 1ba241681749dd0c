// Draws from just the part of an element that's in a window, at a weight that doesn't grow with how
// far the element reaches beyond it.

import ../sampling/lottery { Fraction, Lottery }
import ./beam { Beam, beams, even_shares, lean_shares }
import ./clip { clipped, cube_in, square_in, tetrahedron_in }
import ./element { Element }
import ./frame { Frame }
import ./measures {
  Bounds, Point, Tetrahedron, Triangle, in_tetrahedron, in_triangle, overlap, volume_of,
}
import ./solid_mesh { SolidMesh }
import ./tiling { Tiling }

pub type Crop {
  scraps: List<Scrap>,
  // This is none if the element misses the window.
  lottery: Lottery?,
  // The element, if its scraps may reach outside it.
  sieve: Element?,
}

type Scrap =
  | straight(Element)
  | round(Beam)
  // The triangle is in the coordinates of the tiling's plane.
  | tile(Frozen<Tiling>, Triangle)
  | cell(Tetrahedron)
  // A part of the mesh's cone that has this number.
  | cone(Tetrahedron, Frozen<SolidMesh>, Int)

// A close fit tries more ways to draw from a round rim. Regions without masks do without it, since
// it would change their points for a seed.
pub type Fit = plain | close

// Returns none if it's as quick to draw from the whole element.
pub fn Crop.new(element: Element, window: Bounds, fit: Fit = :plain) -> Frozen<Crop>? {
  if window.contains_bounds(element.bounds()) { return none }
  scraps = if window.intersects(element.bounds()) { scraps_of(element, window, fit) } else { [] }
  sieve: Element? = if element is :disk(_) | :ball(_) | :mesh(_) { element } else { none }
  crop = Crop { lottery: Lottery.new(scraps.map(scrap => scrap.weight())), scraps, sieve }
  if crop.weight() < element.weight() { Frozen.of(crop) } else { none }
}

// This takes the place of the element's weight.
pub fn Crop.weight(self) -> F64 { @lottery?.total else 0.0 }

// Turns uniform numbers into a point of the element, or misses. Those in the window are as dense
// for the weight as any element's. There may be some outside it too, which are not.
pub fn Crop.draw(self, numbers: [Fraction; 4]) -> Point? {
  lottery = try @lottery
  point = try @scraps[lottery.pick(numbers[3])].draw(numbers)
  if @sieve is some(element) and not element.holds(point, F64.infinity()) { none } else { point }
}

fn Scrap.draw(self, numbers: [Fraction; 4]) -> Point? {
  [u, v, w, _] = numbers
  match self {
    :straight(element) => element.draw(numbers)
    :round(beam) => beam.draw(numbers)
    :tile(tiling, [a, b, c]) => tiling.plane.place(in_triangle(a, b, c, u, v))
    :cell(corners) => in_tetrahedron(corners, u, v, w)
    :cone(corners, mesh, index) => {
      point = in_tetrahedron(corners, u, v, w)
      if mesh.cone_keeps(index, point) { point } else { none }
    }
  }
}

fn Scrap.weight(self) -> F64 {
  match self {
    :straight(element) => element.weight()
    :round(beam) => beam.weight()
    :tile(_, [a, b, c]) => Element.triangle(a, b, c).weight()
    :cell(corners) | :cone(corners, _, _) => volume_of(corners)
  }
}

fn scraps_of(element: Element, window: Bounds, fit: Fit) -> List<Scrap> {
  match element {
    :segment(a, b) => {
      ends = clipped([a, b], window)
      from = ends.min_by(end => (end - a).dot(b - a)) else return []
      to = ends.max_by(end => (end - a).dot(b - a)) else return []
      [:straight(:segment(from, to))]
    }
    :triangle(a, b, c) => flat_scraps(clipped([a, b, c], window))
    :circle(frame) | :sphere(frame) => round_scraps(frame, window, fit)
    :polygon(tiling) => {
      var scraps = List<Scrap>()
      tiling.visit_in(window, ring => {
        for tile in fan(ring) { scraps.push(:tile(tiling, tile)) }
      })

      scraps
    }
    :disk(frame) => flat_scraps(square_in(hull(frame, window) else return [], window))
    :box(frame) => cells(frame, window)
    :ball(frame) => cells(hull(frame, window) else return [], window)
    :mesh(mesh) => mesh_scraps(mesh, window)
    :zone(_) => panic("no points are drawn from a mask")
  }
}

fn lightest(take choices: List<List<Scrap>>) -> List<Scrap> {
  best = choices.find_min_by(scraps => scraps.sum(scrap => scrap.weight())) else return []
  choices.swap_remove(best)
}

fn fan(ring: [Point]) -> List<Triangle> {
  List.filled_by(max(ring.size - 2, 0), i => [ring[0], ring[i + 1], ring[i + 2]])
}

fn flat_scraps(ring: [Point]) -> List<Scrap> {
  fan(ring).map(([a, b, c]) => Scrap.straight(:triangle(a, b, c)))
}

fn cells(box: Frame, window: Bounds) -> List<Scrap> {
  cube_in(box, window).map(cell => Scrap.cell(cell))
}

// A box around the mesh's part in the window owes nothing to the rest of it, but the cones may fit
// more closely.
fn mesh_scraps(mesh: Frozen<SolidMesh>, window: Bounds) -> List<Scrap> {
  boxed = cells(Frame.around(mesh.corners_in(window), is_flat: false) else return [], window)
  if mesh.cone_count() == 0 { return boxed }
  var cones = List<Scrap>()
  for index in 0..mesh.cone_count() {
    for cell in tetrahedron_in(mesh.cone(index), window) { cones.push(:cone(cell, mesh, index)) }
  }

  lightest([boxed, cones])
}

// Returns a box along a ball's or a disk's own axes, which holds all of it that's in the window.
fn hull(frame: Frame, window: Bounds) -> Frame? {
  square = frame.squared()
  square.inner(try about_ball(square.locate_bounds(window)))
}

fn round_scraps(frame: Frozen<Frame>, window: Bounds, fit: Fit) -> List<Scrap> {
  var boxes = cages(frame, window)
  if fit is :plain {
    return lightest(boxes.map(cage => beam_scraps(frame, cage, even_shares)))
  }

  // The rim and the window may both be thin, and cross at a slant.
  own = boxes.first() else return []
  corners = if own.is_flat() {
    square_in(own, window)
  } else {
    cube_in(own, window).flat_map(cell => cell)
  }

  if Frame.around(corners, own.is_flat()) is some(slanted) { boxes.push(slanted) }

  // If a thin rim's axes are all long, rounding would slide its points out of the window.
  square = Frozen.of(frame.squared())
  lightest(boxes.flat_map(cage => {
    mixes = [even_shares] + lean_shares(square, cage)
    mixes.map(shares => beam_scraps(square, cage, shares))
  }))
}

fn beam_scraps(frame: Frozen<Frame>, cage: Frame, shares: Point) -> List<Scrap> {
  beams(frame, Frozen.of(cage), shares).map(one => Scrap.round(one))
}

// Returns boxes that each hold all of a round rim that's in the window. One is along the rim's own
// axes, in case that's thin, and one is along the window's, in case that is. A circle needs only
// the first, since turning a rectangle adds little to the perimeter of its bounds.
fn cages(frame: Frame, window: Bounds) -> List<Frame> {
  upright = overlap(window, frame.ball_bounds()) else return []
  square = frame.squared()
  cell = cell_of(square.locate_bounds(window)) else return []
  var found: List<Frame?> = [square.inner(cell)]
  if not frame.is_flat() { found.push(Frame.upright(upright)) }

  // A cage has no size if the rim only touches the window.
  if found.any(cage => cage is none) { [] } else { found.filter_map(cage => cage) }
}

// Narrows a box to about where the unit sphere is in it. Returns none if it's plainly all inside
// the sphere, or all outside.
fn cell_of(box: Bounds) -> Bounds? {
  if box.low.abs().max(box.high.abs()).length_squared() < 1.0 { none } else { about_ball(box) }
}

// The same for the unit ball.
fn about_ball(box: Bounds) -> Bounds? {
  nearest = box.closest_point(Point.zero())
  if nearest.length_squared() > 1.0 { return none }

  // A coordinate is largest where the other two are smallest.
  half_size = nearest.map(own => (1.0 - nearest.length_squared() + own * own).sqrt())
  overlap(box, Bounds { low: -half_size, high: half_size })
}
