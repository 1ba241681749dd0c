// Builds random combinations of round and square shapes, each stretched and turned its own way, and
// compares them with a model that only knows each shape's equation.

import random
import scatter { Point, Region, Sample, Transform }
import vectors { vec3 }
import ./helpers { Mesh, any_point, are_alike, box_mesh, ones, origin, spin, undo, z_axis }

// The unit ball or the cube around it, after a transform. In a flat model, a disk or a square.
data Figure { number: Int, is_round: Bool, transform: Transform }

type Model = figure(Figure) | union(Model, Model) | minus(Model, Model) | within(Model, Model)

fn any_offset(is_flat: Bool, edit rng: random.Rng) -> Point {
  if is_flat { vec3(rng.float() - 0.5, rng.float() - 0.5, 0.0) } else { any_point(edit rng, 0.5) }
}

// Every figure is within 3 of the origin on each axis.
fn any_figure(number: Int, is_flat: Bool, edit rng: random.Rng) -> Figure {
  axis = if is_flat { z_axis } else { any_point(edit rng, 0.5) }
  angle = 6.0 * rng.float()
  (scale, at) = (any_offset(is_flat, edit rng) * 0.8 + 0.9, any_offset(is_flat, edit rng) * 1.4)
  transform = spin(axis, angle, scale, at)
  Figure { number, is_round: rng.chance(0.6), transform }
}

fn any_model(figures: [Figure], edit rng: random.Rng) -> Model {
  if figures is [only] { return :figure(only) }
  split = rng.between(1, figures.size - 1)
  (left, right) = (any_model(figures[..split], edit rng), any_model(figures[split..], edit rng))
  if rng.chance(0.6) { :union(left, right) } else { :minus(left, right) }
}

// Turns some of the model's differences into intersections.
fn Model.masked(self, edit rng: random.Rng) -> Model {
  (:union(left, right) | :minus(left, right)) = self else return self
  (ours, theirs) = (left.masked(edit rng), right.masked(edit rng))
  if self is :union(_, _) { return :union(ours, theirs) }
  if rng.chance(0.7) { :within(ours, theirs) } else { :minus(ours, theirs) }
}

fn Model.region(self, is_flat: Bool) -> Region {
  match self {
    :union(left, right) => left.region(is_flat).union(right.region(is_flat))
    :minus(left, right) => left.region(is_flat).minus(right.region(is_flat))
    :within(left, right) => left.region(is_flat).within(right.region(is_flat))
    :figure(figure) => {
      unit = match (is_flat, figure.is_round) {
        (true, true) => scatter.disk(origin.xy(), 1.0)
        (true, false) => scatter.rectangle(-ones.xy(), ones.xy())
        (false, true) => scatter.ball(origin, 1.0)
        (false, false) if figure.number % 2 == 0 => scatter.box(-ones, ones)
        (false, false) => box_mesh(-ones, ones).solid()
      }

      unit.transformed(figure.transform)
    }
  }
}

// This is under 1 inside the figure, and 1 on its rim.
fn Figure.level(self, point: Point) -> F64 {
  local = undo(@transform, point)
  if @is_round { local.length() } else { local.max_abs_component() }
}

fn Model.label(self, point: Point) -> Int? {
  match self {
    :figure(figure) => if figure.level(point) < 1.0 { figure.number } else { none }
    :union(left, right) => left.label(point) else right.label(point)
    :minus(left, right) => if right.label(point) is none { left.label(point) } else { none }
    :within(left, right) => if right.label(point) is none { none } else { left.label(point) }
  }
}

// Whether the model has a side in and a side out at a point of a figure's rim.
fn Model.ends_at(self, figure: Figure, point: Point) -> Bool {
  step = (point - figure.transform.at) * 1e-9
  figure.level(point).is_near(1.0, 1e-12)
    and (@label(point + step) is none) != (@label(point - step) is none)
}

test "points fall as they do when they're tried all over space" {
  var rng = random.new(each(0..12))
  is_flat = each(true, false)
  var model =
    any_model(List.filled_by(5, number => any_figure(number, is_flat, edit rng)), edit rng)
  if each(false, true) { model = model.masked(edit rng) }

  var plain = List<Sample>()
  for _ in 0..if is_flat { 10_000 } else { 40_000 } {
    point = any_offset(is_flat, edit rng) * 6.0
    if model.label(point) is some(piece) { plain.push(Sample { point, piece, part: none }) }
  }

  samples = model.region(is_flat).prepare().sample(edit rng, plain.size)
  expect samples.all(sample => model.label(sample.point) == sample.piece)
  expect are_alike(samples, plain)
}

test "a boundary is the part of the figures' rims where the model ends" {
  var rng = random.new(each(0..12))
  is_flat = each(true, false)
  figures = List.filled_by(5, number => any_figure(number, is_flat, edit rng))
  var model = any_model(figures, edit rng)
  if each(false, true) { model = model.masked(edit rng) }

  var rims = Model.figure(figures[0]).region(is_flat).boundary()
  for figure in figures[1..] {
    rims = rims.union(Model.figure(figure).region(is_flat).boundary())
  }

  plain =
    rims.prepare().sample(edit rng, 8000).filter(s => model.ends_at(figures[s.piece], s.point))

  samples = model.region(is_flat).boundary().prepare().sample(edit rng, plain.size)
  expect samples.all(sample => model.ends_at(figures[sample.piece], sample.point))
  expect are_alike(samples, plain)
}

// Returns a curve or a surface, which is in the plane z = 0 if `is_flat`.
fn any_thin_region(is_flat: Bool, edit rng: random.Rng) -> Region {
  points = List.filled_by(8, _ => any_offset(is_flat, edit rng) * 3.0)
  Mesh { triangles, .. } = box_mesh(origin, ones)
  region = match each(0..if is_flat { 2 } else { 7 }) {
    0 => scatter.polyline(points)
    1 => scatter.circle(origin.xy(), 1.0)
    2 => scatter.disk(origin.xy(), 2.0)
    3 => scatter.polygon(points.map(point => point.xy()))
    4 => scatter.sphere(origin, 1.0)
    5 => scatter.mesh_surface(points, triangles)
    else => scatter.ball(origin, 1.0).minus(scatter.box(origin, ones * 1e3)).boundary()
  }

  region.transformed(any_figure(0, is_flat, edit rng).transform)
}

test "within and outside split a curve or a surface where the model does" {
  var rng = random.new(each(0..8))
  is_flat = each(true, false)
  figures = List.filled_by(4, number => any_figure(number, is_flat, edit rng))
  model = any_model(figures, edit rng).masked(edit rng)
  (region, mask) = (any_thin_region(is_flat, edit rng), model.region(is_flat))
  plain = region.prepare().sample(edit rng, 1500)

  for (kept, is_within) in [(region.within(mask), true), (region.outside(mask), false)] {
    theirs = plain.filter(sample => (model.label(sample.point) is not none) == is_within)
    if theirs.size < 10 { continue }
    ours = kept.prepare().sample(edit rng, theirs.size)
    expect ours.all(sample => (model.label(sample.point) is not none) == is_within)
    expect are_alike(ours, theirs)
  }
}
