import random
import scatter { FlatPoint, Point, Region, Sample, Transform }
import vectors { vec2, vec3 }
import extra/space

pub const origin = Point { x: 0.0, y: 0.0, z: 0.0 }
pub const ones = Point { x: 1.0, y: 1.0, z: 1.0 }
pub const x_axis = Point { x: 1.0, y: 0.0, z: 0.0 }
pub const z_axis = Point { x: 0.0, y: 0.0, z: 1.0 }

// Returns a point of the cube that reaches this far from the origin on each axis.
pub fn any_point(edit rng: random.Rng, half_side: F64 = 1.0) -> Point {
  (vec3(rng.float(), rng.float(), rng.float()) * 2.0 - 1.0) * half_side
}

pub fn draw(region: Region, count: Size = 20_000, tolerance: F64 = 0.0) -> List<Sample> {
  var rng = random.new(1)
  region.prepare(tolerance).sample(edit rng, count)
}

// Whether `hits` of `count` is within five standard deviations of `share`. A share of 0 or 1 has to
// be met exactly.
pub fn is_likely(hits: Int, count: Int, share: F64) -> Bool {
  (F64(hits) - F64(count) * share).abs() <= 5.0 * (F64(count) * share * (1.0 - share)).sqrt()
}

pub fn has_share(samples: [Sample], share: F64, is_in: fn(Point) -> Bool) -> Bool {
  is_likely(samples.count(sample => is_in(sample.point)), samples.size, share)
}

pub fn piece_has_share(samples: [Sample], piece: Int, share: F64) -> Bool {
  is_likely(samples.count(sample => sample.piece == piece), samples.size, share)
}

// Whether the points fill a grid evenly. `coordinates` has to take a point to numbers from 0 to 1
// that are uniform and independent if the points are uniform.
pub fn is_even(samples: [Sample], coordinates: fn(Point) -> List<F64>) -> Bool {
  var cells = List.filled(4.pow(coordinates(samples[0].point).size), 0)
  for sample in samples {
    var cell = 0
    for part in coordinates(sample.point) {
      if not (-1e-9 <= part <= 1.0 + 1e-9) { return false }
      cell = cell * 4 + (part * 4.0).to_int_clamped(0, 3)
    }

    cells[cell] += 1
  }

  cells.all(hits => is_likely(hits, samples.size, 1.0 / F64(cells.size)))
}

// The angle about the z axis, from 0 to 1.
pub fn turn(point: Point) -> F64 { point.y.atan2(point.x).to_degrees() / 360.0 + 0.5 }

pub fn square(x: F64, y: F64, side: F64) -> List<FlatPoint> {
  [vec2(x, y), vec2(x + side, y), vec2(x + side, y + side), vec2(x, y + side)]
}

pub data Mesh { vertices: List<Point> = [], triangles: List<[Int; 3]> = [] }

// The triangles face outward, unless `low` and `high` are swapped on an odd number of axes.
pub fn Mesh.add_box(edit self, low: Point, high: Point) {
  start = @vertices.size
  for z in [low.z, high.z] {
    for y in [low.y, high.y] {
      for x in [low.x, high.x] { @vertices.push(vec3(x, y, z)) }
    }
  }

  sides = [[0, 2, 3, 1], [4, 5, 7, 6], [0, 1, 5, 4], [2, 6, 7, 3], [0, 4, 6, 2], [1, 3, 7, 5]]
  for [a, b, c, d] in sides {
    @triangles.append([[start + a, start + b, start + c], [start + a, start + c, start + d]])
  }
}

pub fn box_mesh(low: Point, high: Point) -> Mesh {
  var mesh = Mesh {}
  mesh.add_box(low, high)
  mesh
}

// Two shells that face opposite ways. Their sides are split along different diagonals, so no two
// triangles cancel.
pub fn hollow_mesh(low: Point, high: Point) -> Mesh {
  var mesh = box_mesh(low, high)
  for side in 0..6 {
    ([a, b, c], [_, _, d]) = (mesh.triangles[2 * side], mesh.triangles[2 * side + 1])
    mesh.triangles.append([[a, d, b], [b, d, c]])
  }

  mesh
}

pub fn Mesh.solid(self) -> Region { scatter.mesh_solid(@vertices, @triangles) }

pub fn move(by: Point) -> Transform { Transform { ..Transform.identity(), at: by } }

pub fn stretch(scale: Point) -> Transform {
  Transform { linear: space.Mat3.from_scale(scale), at: origin }
}

// Scales, then turns about an axis through the origin, and then moves.
pub fn spin(axis: Point, angle: F64, scale: Point = ones, move: Point = origin) -> Transform {
  rotation = space.Quat.from_axis_angle(axis, angle) else panic("the axis isn't 0")
  Transform.from_scale_rotation_translation(scale, rotation, move)
}

// The same, about an axis that lines up with nothing.
pub fn tilt(scale: Point, move: Point = origin) -> Transform {
  spin(vec3(0.3, -0.5, 0.8), 1.1, scale, move)
}

// Turns about the z axis by a 3-4-5 triangle's angle, whose sine and cosine are short decimals.
pub fn swivel(move: Point = origin) -> Transform {
  linear = space.Mat3 { x: vec3(0.6, 0.8, 0.0), y: vec3(-0.8, 0.6, 0.0), z: z_axis }
  Transform { linear, at: move }
}

pub fn undo(transform: Transform, point: Point) -> Point {
  (transform.inverse() else panic("tests don't flatten")).transform_point(point)
}

// Fails if it takes more than 20 attempts for each point.
pub fn draw_briskly(region: Region, tolerance: F64 = 0.0, count: Size = 10_000) -> List<Sample> {
  var rng = random.new(1)
  region.prepare(tolerance).sample(edit rng, count, max_attempts: 20 * count)
}

// Whether the region has zero size, or this many attempts find nothing.
pub fn has_no_points(region: Region, tolerance: F64 = 0.0, attempts: Size = 5000) -> Bool {
  var rng = random.new(1)
  sampler = region.prepare(tolerance) catch :zero_size { return true }
  _ = sampler.sample(edit rng, 1, attempts) catch _ { return true }
  false
}

// Returns what one attempt with these five numbers finds.
pub fn attempt(sampler: scatter.Sampler, numbers: [F64]) -> Sample? {
  var rest = numbers.reversed()
  samples = sampler.sample_with(() => rest.pop() else panic("it takes five"), 1, 1) catch _ {
    return none
  }

  samples[0]
}

// Whether two sets of samples fall alike, to five standard deviations, in each octant of each
// piece.
pub fn are_alike(ours: [Sample], theirs: [Sample]) -> Bool {
  var counts = Map<(Int, Bool, Bool, Bool), [F64; 2]>()
  for side, samples in [ours, theirs] {
    for Sample { point, piece, .. } in samples {
      counts.get_or_insert(
        (piece, point.x > 0.0, point.y > 0.0, point.z > 0.0),
        [0.0; 2],
      )[side] += 1.0
    }
  }

  (m, n) = (F64(ours.size), F64(theirs.size))
  counts.all((_, [a, b]) => (a * n - b * m).abs() <= 5.0 * ((a + b + 1.0) * m * n).sqrt())
}

pub fn rectangle(left: F64, bottom: F64, right: F64, top: F64) -> Region {
  scatter.rectangle(vec2(left, bottom), vec2(right, top))
}

pub fn ball() -> Region { scatter.ball(origin, 1.0) }

pub fn disk() -> Region { scatter.disk(origin.xy(), 1.0) }

pub fn slab(from: F64, to: F64) -> Region { scatter.box(vec3(from, 0.0, 0.0), vec3(to, 1.0, 1.0)) }

// With a step of 1, each of `eight_tiles` has the same share of this.
pub fn tiles() -> Region { rectangle(-0.5, -0.5, 3.5, 1.5) }

pub fn eight_tiles() -> List<(Point, F64)> {
  List.filled_by(8, i => (vec3(F64(i % 4), F64(i / 4), 0.0), 1.0))
}

pub fn point_of(spot: [Int; 3]) -> Point { vec3(F64(spot[0]), F64(spot[1]), F64(spot[2])) }

pub fn snapped(region: Region, step: F64 = 1.0, tolerance: F64 = 0.0) -> List<Sample> {
  var rng = random.new(1)
  region.prepare(tolerance, step).sample(edit rng, 10_000, max_attempts: 200_000)
}

// Whether the samples are on exactly these spots, each as often as its weight says.
pub fn has_spots(samples: [Sample], spots: [(Point, F64)]) -> Bool {
  total = spots.sum(spot => spot.1)
  samples.all(sample => spots.any(spot => spot.0 == sample.point))
    and spots.all(((spot, weight)) => has_share(samples, weight / total, point => point == spot))
}
