// A boundary takes no more attempts however far a cutter reaches beyond what it cuts.

import math { pi, tau }
import random
import scatter { Point, Region, Sample, Transform }
import vectors { vec2, vec3 }
import ./helpers {
  are_alike, ball, box_mesh, disk, draw_briskly, has_share, move, ones, origin, piece_has_share,
  spin, stretch, tilt, z_axis,
}

test "a ball can be halved by a box or a mesh of any width" {
  (w, is_mesh) = (each(100.0, 1e6), each(false, true))
  (low, high) = (ones * -w, vec3(w, w, 0.0))
  cutter = if is_mesh { box_mesh(low, high).solid() } else { scatter.box(low, high) }
  surface = ball().minus(cutter).boundary()
  samples = draw_briskly(surface)
  expect piece_has_share(samples, 1, 1.0 / 3.0)

  face = samples.filter(sample => sample.piece == 1)
  expect has_share(face, 0.25, p => p.length() < 0.5) and has_share(face, 1.0, p => p.z == 0.0)
  expect face.all(s => if is_mesh {
    s.part == 2 + Int(s.point.y > s.point.x)
  } else {
    s.part is none
  })

  expect piece_has_share(draw_briskly(surface.transformed(tilt(ones, ones * 7.0))), 1, 1.0 / 3.0)
}

test "a disk can be halved by a huge rectangle or disk" {
  cutter = each(
    scatter.rectangle(vec2(-1e6, -1e6), vec2(1e6, 0.0)),
    scatter.disk(vec2(0.0, -1000.0), 1000.0),
  )
  expect piece_has_share(draw_briskly(disk().minus(cutter).boundary()), 1, 2.0 / (2.0 + pi))
}

test "a ball can be dented by a huge one" {
  dented = ball().minus(scatter.ball(vec3(0.0, 0.0, -1000.0), 1000.0))
  expect piece_has_share(draw_briskly(dented.boundary()), 1, 1.0 / 3.001)
}

test "a huge cutter that misses gives no points" {
  whole = ball().minus(scatter.box(ones * 10.0, ones * 1000.0))
  expect piece_has_share(draw_briskly(whole.boundary()), 0, 1.0)
}

test "a huge shape can be subtracted from a huge cutter" {
  p = scatter.box(ones * -100.0, ones * 100.0)
  q = scatter.box(vec3(-200.0, -200.0, 0.0), ones * 200.0)
  samples = draw_briskly(ball().minus(p.minus(q)).boundary())
  expect piece_has_share(samples, 0, 2.0 / 3.0) and piece_has_share(samples, 2, 1.0 / 3.0)
}

test "a cutter only takes attempts near what it's subtracted from, whatever else there is" {
  halved = ball().minus(scatter.box(ones * -1e6, vec3(1e6, 1e6, 0.0)))
  other = scatter.ball(vec3(1e4, 1e4, 0.0), 1.0)
  expect piece_has_share(draw_briskly(halved.union(other).boundary(), count: 2000), 1, 1.0 / 7.0)
  expect piece_has_share(draw_briskly(other.union(halved).boundary(), count: 2000), 2, 1.0 / 7.0)
}

test "the first cutter that ends at a face labels it, even far from what that one cuts" {
  (tolerance, gap) = each((0.0, 0.0), (1e-3, 4e-4))
  var region = ball().minus(box_mesh(ones * -1e4, vec3(1e4, 1e4, 0.0)).solid())
  for x in [-50.0, 50.0] {
    other = scatter.ball(vec3(x, 0.0, 0.0), 1.0)
    region = region.union(other.minus(scatter.box(ones * -1e3, vec3(1e3, 1e3, gap))))
  }

  samples = draw_briskly(region.boundary(), tolerance, 3000)
  expect piece_has_share(samples, 1, 1.0 / 3.0)

  expect samples.count(s => s.piece is 3 | 5) == 0

  faces = samples.filter(sample => sample.piece == 1)
  expect has_share(faces, 1.0 / 3.0, p => p.x > 1.0)
    and has_share(faces, 1.0 / 3.0, p => p.x < -1.0)
  expect faces.all(s => s.point.z.abs() < 1e-12 and s.part == 2 + Int(s.point.y > s.point.x))
}

test "a long, thin rod can be cut across or along by a huge, turned ball" {
  rod = scatter.box(vec3(-500.0, -0.5, -0.5), vec3(500.0, 0.5, 0.5))
  (center, share) =
    each((vec3(1e9, 0.0, 0.0), 1.0 / 2002.0), (vec3(0.0, 0.0, 1e9), 1000.0 / 3001.0))
  cut = rod.minus(ball().transformed(tilt(ones * 1e9, center)))
  expect piece_has_share(draw_briskly(cut.boundary()), 1, share)
}

test "many long, slanted needles take few attempts" {
  var region = ball()
  for i in -20..=20 {
    needle = ball().transformed(tilt(ones)).transformed(stretch(vec3(1e-3, 1e-3, 1e6)))
    region = region.minus(needle.transformed(move(vec3(F64(i) / 400.0, 0.0, 0.0))))
  }

  // Each hole's wall has a thousandth of the ball's area.
  samples = draw_briskly(region.transformed(tilt(ones)).boundary(), count: 2000)
  expect piece_has_share(samples, 0, 1.0 / 1.041)
}

test "a cutter leaves a face on every piece that it's subtracted from" {
  below = scatter.box(ones * -1e6, vec3(1e6, 1e6, 0.0))
  (left, right) = (ball().minus(scatter.ball(origin, 0.5)), scatter.ball(vec3(3.0, 0.0, 0.0), 1.0))
  samples = draw_briskly(left.union(right).minus(below).boundary())
  expect piece_has_share(samples, 3, 1.75 / 6.25)
}

test "a cutter 1e11 times as wide leaves its whole face, at any scale" {
  (w, scale) = (1e11, each(1e-40, 1.0, 1e40))
  (region, share) = each(
    (ball().minus(scatter.box(ones * -w, vec3(w, w, 0.0))), 1.0 / 3.0),
    (ball().minus(ball().transformed(tilt(ones * w, vec3(0.0, 0.0, -w)))), 1.0 / 3.0),
    (disk().minus(scatter.rectangle(vec2(-w, -w), vec2(w, 0.0))), 2.0 / (2.0 + pi)),
    (disk().minus(scatter.disk(vec2(0.6, 0.8) * w, w)), 2.0 / (2.0 + pi)),
  )
  placed = region.transformed(each(stretch(ones * scale), tilt(ones * scale)))
  expect piece_has_share(draw_briskly(placed.boundary(), count: 2000), 1, share)
}

test "a cutter of nothing gives no points" {
  var rng = random.new(1)
  sampler = scatter.ball(origin, 0.0).minus(ball()).boundary().prepare()
  expect sampler.sample(edit rng, 1, max_attempts: 100) fails scatter.OutOfAttempts { .. }
}

type Kind = ellipse | rectangle | ellipsoid | box | mesh

// The unit ball or the cube around it, or a disk or a square, after `transform`.
data Cutter { kind: Kind, transform: Transform, inverse: Transform }

fn Kind.is_flat(self) -> Bool { self is :ellipse | :rectangle }

fn Kind.is_round(self) -> Bool { self is :ellipse | :ellipsoid }

fn any_direction(kind: Kind, edit rng: random.Rng) -> Point {
  (z, angle) = (if kind.is_flat() { 0.0 } else { 2.0 * rng.float() - 1.0 }, tau * rng.float())
  Point.of(vec2(angle.cos(), angle.sin()) * (1.0 - z * z).sqrt(), z)
}

fn any_turn(kind: Kind, edit rng: random.Rng) -> Transform {
  axis = if kind.is_flat() { z_axis } else { any_direction(kind, edit rng) }
  angle = if rng.chance(0.3) { 0.0 } else { tau * rng.float() }
  spin(axis, angle)
}

// It's `reach` long on one, two or three axes, and its rim passes near the origin.
fn any_cutter(kind: Kind, reach: F64, edit rng: random.Rng) -> Cutter {
  long = rng.between(1, 7)
  [x, y, z] = [1, 2, 4].map(bit => if (long & bit) == 0 { 0.4 } else { reach }) else panic("three")
  (first_turn, scale, turn) = (any_turn(kind, edit rng), vec3(x, y, z), any_turn(kind, edit rng))

  // The end of an axis is a needle's tip, or on a pancake's edge.
  toward = if rng.chance(0.3) {
    first_turn.linear.transpose().x * if rng.chance(0.5) { 1.0 } else { -1.0 }
  } else {
    any_direction(kind, edit rng)
  }

  on_rim = if kind.is_round() { toward } else { toward / toward.max_abs_component() }
  linear = turn.times(stretch(scale)).times(first_turn)
  at = any_direction(kind, edit rng) * 0.4 - linear.transform_point(on_rim)
  var inverse = Transform.identity()
  for step in [first_turn, stretch(scale), turn, move(at)] {
    inverse = inverse.times(step.inverse() else panic("no step flattens"))
  }

  Cutter { kind, transform: move(at).times(linear), inverse }
}

fn Cutter.region(self) -> Region {
  unit = match @kind {
    :ellipse => disk()
    :rectangle => scatter.rectangle(-ones.xy(), ones.xy())
    :ellipsoid => ball()
    :box => scatter.box(-ones, ones)
    :mesh => box_mesh(-ones, ones).solid()
  }

  unit.transformed(@transform)
}

// Returns how far along from one point to another their line enters and leaves the cutter.
fn Cutter.span(self, from: Point, to: Point) -> [F64; 2]? {
  (start, step) = (@inverse.transform_point(from), @inverse.linear.apply(to - from))
  if @kind.is_round() {
    middle = -start.dot(step) / step.dot(step)
    square = (1.0 - (start + step * middle).length_squared()) / step.dot(step)
    return if square > 0.0 { [middle - square.sqrt(), middle + square.sqrt()] } else { none }
  }

  (a, b) = ((-ones - start) / step, (ones - start) / step)
  (near, far) = (a.min(b), a.max(b))
  (enter, leave) = (max(near.x, max(near.y, near.z)), min(far.x, min(far.y, far.z)))
  if enter < leave { [enter, leave] } else { none }
}

// Returns the ends of a uniform line through the unit ball or disk.
fn any_chord(kind: Kind, edit rng: random.Rng) -> (Point, Point) {
  from = any_direction(kind, edit rng)
  if not kind.is_flat() { return (from, any_direction(kind, edit rng)) }
  offset = rng.float()
  half = vec3(-from.y, from.x, 0.0) * (1.0 - offset * offset).sqrt()
  (from * offset - half, from * offset + half)
}

// Uniform lines cross any surface at uniform points. This is the surface of the part of the unit
// ball or disk that's outside the cutter, or else of the part that's inside.
fn crossings(cutter: Cutter, is_inside: Bool, edit rng: random.Rng) -> List<Sample> {
  var found = List<Sample>()
  for _ in 0..1000 {
    (from, to) = any_chord(cutter.kind, edit rng)
    [enter, leave] = (cutter.span(from, to) else [2.0, 2.0])
    for at in [0.0, 1.0] {
      if (enter < at < leave) == is_inside {
        found.push(Sample { point: from.mix(to, at), piece: 0, part: none })
      }
    }

    for at in [enter, leave] {
      if 0.0 < at < 1.0 {
        found.push(Sample { point: from.mix(to, at), piece: 1 + Int(is_inside), part: none })
      }
    }
  }

  found
}

test "any cutter's face is covered evenly in few attempts, however far it reaches" {
  (kind, digits, is_nested) = (each(Kind.all), each(0, 1, 3, 7), each(false, true))
  var rng = random.new(1000 * Int(kind) + 100 * digits + 50 * Int(is_nested) + each(0..4))
  cutter = any_cutter(kind, 10.0.powi(digits), edit rng)
  unit = if kind.is_flat() { disk() } else { ball() }
  subtracted = if is_nested {
    unit.transformed(stretch(ones * 1e6)).minus(cutter.region())
  } else {
    cutter.region()
  }

  plain = crossings(cutter, is_nested, edit rng)
  sampler = unit.minus(subtracted).boundary().prepare()
  expect are_alike(sampler.sample(edit rng, plain.size, max_attempts: 20_000), plain)
}

test "the boundary of an intersection with any huge shape is covered evenly, whichever is the mask" {
  (kind, digits, is_mask) = (each(Kind.all), each(0, 1, 3, 7), each(false, true))
  var rng = random.new(1000 * Int(kind) + 100 * digits + 50 * Int(is_mask) + each(0..4))
  cutter = any_cutter(kind, 10.0.powi(digits), edit rng)
  unit = if kind.is_flat() { disk() } else { ball() }
  common = if is_mask { unit.within(cutter.region()) } else { cutter.region().within(unit) }

  plain =
    crossings(cutter, true, edit rng).map(s => Sample { ..s, piece: Int((s.piece > 0) == is_mask) })
  expect are_alike(draw_briskly(common.boundary(), count: 1000), plain)
}

test "the inside of an intersection with any huge shape is covered evenly in few attempts" {
  (kind, digits) = (each(Kind.all), each(0, 1, 3, 7))
  var rng = random.new(1000 * Int(kind) + 100 * digits + each(0..6)), plain = List<Sample>()
  cutter = any_cutter(kind, 10.0.powi(digits), edit rng)
  unit = if kind.is_flat() { disk() } else { ball() }
  for sample in draw_briskly(unit, count: 4000) {
    local = cutter.inverse.transform_point(sample.point)
    level = if kind.is_round() { local.length() } else { local.max_abs_component() }
    if level < 1.0 { plain.push(sample) }
  }

  expect are_alike(draw_briskly(cutter.region().within(each(unit, ball())), count: 1000), plain)
}
