import random
import scatter { Point, Region, Sample }

pub const origin = Point { x: 0.0, y: 0.0, z: 0.0 }

pub fn draw(region: Region, count: Size = 20_000) -> List<Sample> {
  var rng = random.new(1)
  region.prepare().sample(edit rng, count)
}

// Whether `hits` of `count` is within five standard deviations of `share`. A share of 0 or 1 has to
// be met exactly.
pub fn is_likely(hits: Int, count: Int, share: F64) -> Bool {
  (F64(hits) - F64(count) * share).abs() <= 5.0 * (F64(count) * share * (1.0 - share)).sqrt()
}

pub fn has_share(samples: [Sample], share: F64, is_in: fn(Point) -> Bool) -> Bool {
  is_likely(samples.count(sample => is_in(sample.point)), samples.size, share)
}

pub fn piece_has_share(samples: [Sample], piece: Int, share: F64) -> Bool {
  is_likely(samples.count(sample => sample.piece == piece), samples.size, share)
}

// Whether the points fill a grid evenly. `coordinates` has to take a point to numbers from 0 to 1
// that are uniform and independent if the points are uniform.
pub fn is_even(samples: [Sample], coordinates: fn(Point) -> List<F64>) -> Bool {
  var cells = List.filled(4.pow(coordinates(samples[0].point).size), 0)
  for sample in samples {
    var cell = 0
    for part in coordinates(sample.point) {
      if not (-1e-9 <= part <= 1.0 + 1e-9) { return false }
      cell = cell * 4 + (part * 4.0).to_int_clamped(0, 3)
    }

    cells[cell] += 1
  }

  cells.all(hits => is_likely(hits, samples.size, 1.0 / F64(cells.size)))
}

// The angle about the z axis, from 0 to 1.
pub fn turn(point: Point) -> F64 { point.y.atan2(point.x).to_degrees() / 360.0 + 0.5 }
