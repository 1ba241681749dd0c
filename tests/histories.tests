// However a region got to where it is, rounding must neither join figures that are well apart nor
// part figures that coincide.

import random
import scatter { Point, Region, Transform }
import vectors { vec2, vec3 }
import ./helpers {
  any_point, draw, move, ones, origin, piece_has_share, spin, stretch, tilt, z_axis,
}

fn any_spin(axis: Point, edit rng: random.Rng) -> Transform { spin(axis, 6.0 * rng.float()) }

// Scaling by these rounds nothing.
fn powers_of_two(edit rng: random.Rng) -> Point {
  any_point(edit rng, 0.5).map(x => F64(2).pow((x * 80.0).round()))
}

test "lines 1e-11 apart stay apart, however often they're moved, turned and scaled" (seed: u32) {
  var rng = random.new(seed)
  var pair = scatter.segment(origin, vec3(1.0, 0.0, 0.0))
  pair = pair.union(pair.transformed(move(vec3(0.0, 1e-11, 0.0))))
  for _ in 0..rng.below(100) {
    scale = powers_of_two(edit rng)
    pair = pair
      .transformed(any_spin(z_axis, edit rng))
      .transformed(stretch(scale))
      .transformed(move(Point.of(any_point(edit rng, 0.5).xy(), 0.0) * scale))
      .transformed(stretch(ones / scale))
  }

  // They lie in the plane z = 0, so it doesn't matter what happens to z.
  Point { x, z, .. } = powers_of_two(edit rng)
  expect piece_has_share(draw(pair.transformed(stretch(vec3(x, x, z))), 200), 1, 0.5)
}

// Returns one figure twice. The two were placed differently, so they're rounded differently.
fn twins(kind: Int, edit rng: random.Rng) -> Region {
  (figure, symmetry) = match kind {
    0 => (scatter.sphere(origin, 1.0), tilt(ones))
    1 => (scatter.circle(vec2(0.0, 0.0), 1.0), any_spin(z_axis, edit rng))
    else => (scatter.disk(vec2(0.0, 0.0), 1.0), any_spin(z_axis, edit rng))
  }

  figure.union(figure.transformed(symmetry))
}

test "figures that coincide count once, whatever is done to them both" (seed: u32) {
  var rng = random.new(seed)
  var pair = twins(each(0..3), edit rng)
  distance = each(0.0, 1e3)
  for _ in 0..=rng.below(10) {
    (turn, away) =
      (any_spin(any_point(edit rng, 0.5), edit rng), move(any_point(edit rng, 0.5) * distance))
    scale = any_point(edit rng, 0.5).map(x => F64(1e4).pow(x))
    there = turn.times(away).times(stretch(scale))
    pair = pair.transformed(there).transformed(there.inverse() else panic("it doesn't flatten"))
  }

  expect piece_has_share(draw(pair, 200), 1, 0.0)
}

// Returns a disk or a square that's been turned, maybe squashed, and moved, all in the plane z = 0.
fn any_flat_shape(edit rng: random.Rng) -> Region {
  shape = if rng.chance(0.5) {
    scatter.disk(vec2(0.0, 0.0), 1.0)
  } else {
    scatter.rectangle(vec2(0.0, 0.0), vec2(1.0, 1.0))
  }

  shape
    .transformed(any_spin(z_axis, edit rng))
    .transformed(stretch(vec3(1.0, F64(0.1).powi(rng.below(9)), 1.0)))
    .transformed(any_spin(z_axis, edit rng))
    .transformed(move(Point.of(any_point(edit rng, 0.5).xy() * 10.0, 0.0)))
}

test "shapes have an edge if they were placed in one plane, and not if one is lifted" (seed: u32) {
  var rng = random.new(seed)
  var region = any_flat_shape(edit rng)
  for _ in 0..rng.below(4) { region = region.union(any_flat_shape(edit rng)) }
  turn = any_spin(any_point(edit rng, 0.5), edit rng).times(move(any_point(edit rng, 0.5)))
  expect region.transformed(turn).boundary().dimension == 1

  lifted = any_flat_shape(edit rng).transformed(move(vec3(0.0, 0.0, 1e-3)))
  expect region.union(lifted).transformed(turn).boundary() fails :no_boundary
}
