// Snaps points in random combinations of shapes whose edges run through the grid's points. A model
// rounds the points that the same seed gives without a step, and judges them in whole numbers.

import random
import scatter { Region, Transform }
import vectors { vec3 }
import extra/space
import ./helpers { box_mesh, ones, point_of, spin, x_axis }

type Spot = [Int; 3]

// For each of the region's grid points, the piece that labels it.
data Model { region: Region, spots: Map<Spot, Int>, pieces: Int = 1 }

fn spots_where(dimension: Int, is_in: fn(Spot) -> Bool) -> Map<Spot, Int> {
  all = List.filled_by(11 * 11 * 11, i => [i % 11 - 5, i / 11 % 11 - 5, i / 121 - 5])
  Map.of(all.filter(spot => (dimension == 3 or spot[2] == 0) and is_in(spot)), spot => (spot, 0))
}

fn any_shape(dimension: Int, edit rng: random.Rng) -> Model {
  low = [
    rng.between(-2, 0),
    rng.between(-2, 0),
    if dimension == 3 { rng.between(-2, 0) } else { 0 },
  ]
  if rng.chance(0.3) {
    (center, radius) = (point_of(low), F64(rng.between(1, 3)))
    return Model {
      region: if dimension == 3 {
        scatter.ball(center, radius)
      } else {
        scatter.disk(center.xy(), radius)
      },
      spots: spots_where(dimension, spot => (point_of(spot) - center).length() <= radius),
    }
  }

  high = [low[0] + rng.between(1, 4), low[1] + rng.between(1, 4), low[2] + rng.between(1, 4)]
  (from, to) = (point_of(low), point_of(high))
  Model {
    region: match (dimension, rng.chance(0.5)) {
      (2, _) => scatter.rectangle(from.xy(), to.xy())
      (_, true) => scatter.box(from, to)
      (_, false) => box_mesh(from, to).solid()
    },
    spots: spots_where(dimension, spot => every i in 0..3 { low[i] <= spot[i] <= high[i] }),
  }
}

fn united(left: Model, right: Model) -> Model {
  var spots = copy left.spots
  for spot, piece in right.spots { _ = spots.get_or_insert(spot, left.pieces + piece) }
  Model { region: left.region.union(right.region), spots, pieces: left.pieces + right.pieces }
}

fn masked(model: Model, mask: Model, is_within: Bool) -> Model {
  var spots = copy model.spots
  spots.retain((spot, _) => mask.spots.has(spot) == is_within)
  (ours, theirs) = (model.region, mask.region)
  Model {
    region: if is_within { ours.within(theirs) } else { ours.outside(theirs) },
    spots,
    pieces: model.pieces + mask.pieces,
  }
}

fn any_model(dimension: Int, terms: Int, edit rng: random.Rng) -> Model {
  if terms == 1 { return any_shape(dimension, edit rng) }
  split = rng.between(1, terms - 1)
  left = any_model(dimension, split, edit rng)
  if rng.chance(0.5) {
    return united(left, any_model(dimension, terms - split, edit rng))
  }

  // A mask of higher dimension holds the walls of its own cuts, which the model doesn't know of.
  // mask_corners.tests has one that does.
  mask = if dimension == 2 and rng.chance(0.5) {
    united(any_shape(3, edit rng), any_shape(3, edit rng))
  } else {
    any_model(dimension, terms - split, edit rng)
  }

  masked(left, mask, rng.chance(0.5))
}

// Each of these takes the model's grid onto the step's, and all but the first round as they do.
fn any_fit() -> (F64, Transform) {
  far = vec3(500_000.01, 4_100_000.07, 33.33)
  each(
    (1.0, Transform.identity()),
    (0.1, spin(x_axis, 90.0.to_radians(), ones * 0.1, ones * 0.3)),
    (0.01, Transform { linear: space.Mat3.from_scale(ones * 0.01), at: far }),
  )
}

test "a step rounds the same points, drops those that leave the region and labels the rest" {
  var rng = random.new(each(0..60))
  model = any_model(each(2, 3), rng.between(1, 6), edit rng)
  (step, transform) = any_fit()
  region = model.region.transformed(transform)
  var plain_rng = random.new(1), snapped_rng = random.new(1)

  // Some of the regions have nothing left.
  sampler = region.prepare() catch :zero_size { return }
  plain = sampler.sample(edit plain_rng, 300, 10_000) catch _ { return }

  back = transform.inverse() else panic("it doesn't flatten")
  expected = plain.filter_map(sample => {
    at = back.transform_point(sample.point).map(F64.round)
    spot = [at.x.to_int_clamped(), at.y.to_int_clamped(), at.z.to_int_clamped()]
    (transform.transform_point(at), try model.spots.get(spot))
  })

  samples = region.prepare(step: step).sample(edit snapped_rng, expected.size, 10_000)
  for i, (point, piece) in expected {
    expect (samples[i].point - point).length() < 1e-8 and samples[i].piece == piece
  }
}
