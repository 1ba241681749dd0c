// Faces that are each close enough to the next to coincide with it. If they all coincide with
// each other, exactly one counts.

import math { tau }
import random
import scatter { Region, Transform }
import vectors { vec2, vec3 }
import ./helpers { attempt, box_mesh, draw, draw_briskly, has_share, ones, origin, slab, tilt }

test "a brush stroke of many disks keeps its sides when there's a tolerance" {
  var stroke = scatter.disk(vec2(0.0, 0.0), 1.0)
  for i in 1..=100 {
    stroke = stroke.union(scatter.disk(vec2(F64(i) / 50.0, 0.0), 1.0))
  }

  expect has_share(
    draw(stroke.boundary(), 1000, tolerance: 1e-3),
    4.0 / (4.0 + tau),
    p => 0.0 < p.x < 2.0,
  )
}

test "three faces that are each a little past the last make one" {
  (tolerance, gap) = each((1e-6, 0.6e-6), (0.0, 2e-14))
  stairs = slab(0.0, 1.0).union(slab(0.0, 1.0 + gap)).union(slab(0.0, 1.0 + 2.0 * gap))
  expect has_share(draw(stairs.boundary(), 2000, tolerance), 1.0 / 6.0, p => p.x >= 1.0)
}

test "a coat that's thinner than the tolerance doesn't take away the face under it" {
  coat = each(
    slab(1.0 + 0.5e-6, 1.0 + 1.3e-6),
    slab(1.0 + 0.999e-6, 1.0 + 1.001e-6),
    slab(1.0, 1.0 + 7e-7).union(slab(1.0 + 7e-7, 1.0 + 14e-7)),
  )
  expect has_share(
    draw(slab(0.0, 1.0).union(coat).boundary(), 2000, tolerance: 1e-6),
    1.0 / 6.0,
    p => p.x >= 1.0,
  )
}

test "two faces that both coincide with a much larger piece's make one" {
  three = slab(0.0, 1.0).union(slab(0.0, 1.0 + 2e-13)).union(slab(-19.0, 1.0 + 1e-13))
  expect has_share(draw(three.boundary(), 10_000), 1.0 / 82.0, p => p.x >= 1.0)
}

test "a face counts once when only the one under it coincides with a much larger piece's" {
  three = slab(0.0, 1.0).union(slab(0.0, 1.0 + 2e-13)).union(slab(-19.0, 1.0 - 4.5e-13))
  expect has_share(draw(three.boundary(), 10_000), 1.0 / 82.0, p => p.x > 0.999999)
}

// A unit square whose right side has been built up and cut back. `cells` says which of the narrow
// columns from x = 1 are in it.
data Stack { region: Region, cells: List<Bool> }

// A hole of one point changes nothing but the shape's largest coordinate, and so its margin.
fn strip(from: F64, to: F64, largest: F64) -> Region {
  outline = [vec2(from, 0.0), vec2(to, 0.0), vec2(to, 1.0), vec2(from, 1.0)]
  scatter.polygon(outline, [[vec2(largest, 0.0)]])
}

fn any_stack(width: F64, sizes: [F64], edit rng: random.Rng) -> Stack {
  var region = strip(0.0, 1.0, 1.0), cells = List.filled(12, false)
  for _ in 0..rng.between(2, 6) {
    (is_kept, is_thin) = (rng.chance(0.6), rng.chance(0.3))
    at = rng.below(9)
    (from, to) = if is_thin {
      (at, at + rng.between(1, 3))
    } else if is_kept {
      (0, at)
    } else {
      (at, 12)
    }

    piece = strip(
      if is_kept and not is_thin { 0.0 } else { 1.0 + width * F64(from) },
      if to == 12 { 1.5 } else { 1.0 + width * F64(to) },
      sizes[rng.below(sizes.size)],
    )

    region = if is_kept { region.union(piece) } else { region.minus(piece) }
    for cell in from..to { cells[cell] = is_kept }
  }

  Stack { region, cells }
}

test "wherever the inside ends there's a face, and never more faces than there really are" {
  var rng = random.new(each(0..150))
  (tolerance, width, sizes) = each((1e-6, 0.3e-6, [1.0, 1.0, 1.0]), (0.0, 3e-14, [1.0, 4.0, 16.0]))
  Stack { region, cells } = any_stack(width, sizes, edit rng)
  var columns: List<Bool> = [true] + cells
  columns.dedup()

  // Each of the other three sides is as long as a face.
  near = draw(region.boundary(), 1000, tolerance).count(sample => sample.point.x > 0.999999)
  faces = (3.0 * F64(near) / F64(1000 - near)).round()
  expect 1.0 <= faces <= F64(columns.size - 1)
}

test "five boxes that all end within the tolerance have one face there, in any order" {
  var rng = random.new(each(0..6)), ends = List.filled_by(5, k => 1.0 + F64(k) * 2e-7)
  rng.shuffle(edit ends)
  var region = slab(0.0, ends[0])
  for end in ends[1..] { region = region.union(slab(0.0, end)) }
  expect has_share(draw_briskly(region.boundary(), 1e-6), 1.0 / 6.0, p => p.x >= 1.0)
}

test "coats and cuts that are all within the tolerance leave exactly one face" {
  var rng = random.new(each(0..60))
  (tolerance, width, sizes) = each((1e-6, 0.08e-6, [1.0, 1.0, 1.0]), (0.0, 2e-15, [1.0, 4.0, 16.0]))
  region = any_stack(width, sizes, edit rng).region
  expect has_share(draw(region.boundary(), 500, tolerance), 0.25, p => p.x > 0.999999)
}

type Solid = box | mesh | ball

// Each kind reaches to x = `end`.
fn solid(kind: Solid, end: F64) -> Region {
  match kind {
    :box => scatter.box(-ones, vec3(end, 1.0, 1.0))
    :mesh => box_mesh(-ones, vec3(end, 1.0, 1.0)).solid()
    :ball => scatter.ball(origin, end)
  }
}

test "of any number of rims that all overlap, exactly one keeps each point" {
  (kind, count) = (each(Solid.all), each(2, 3, 7, 20))
  var rng = random.new(100 * count + each(0..3)), region = solid(kind, 1.0 + 0.9e-6 * rng.float())
  for _ in 1..count {
    region = region.union(solid(kind, 1.0 + 0.9e-6 * rng.float()))
  }

  transform = each(Transform.identity(), tilt(ones, ones))
  sampler = region.boundary().transformed(transform).prepare(1e-6)

  // The first number picks a rim. With the others fixed, each gives a point across from the rest.
  for _ in 0..10 {
    var numbers = List.filled_by(5, _ => rng.float()), keepers = 0
    offset = numbers[0]
    for piece in 0..count {
      numbers[0] = (F64(piece) + offset) / F64(count)
      if attempt(sampler, numbers) is not none { keepers += 1 }
    }

    expect keepers == 1
  }
}

// Narrow strips near x = 1, in any nesting, so that a cutter's window may end among the faces.
fn any_coat(strips: Int, edit rng: random.Rng) -> Stack {
  if strips == 1 {
    from = rng.below(20)
    to = rng.between(from + 1, 24)
    region = strip(1.0 + 0.3e-6 * F64(from), 1.0 + 0.3e-6 * F64(to), 1.0)
    return Stack { region, cells: List.filled_by(25, cell => from <= cell < to) }
  }

  split = rng.between(1, strips - 1)
  (left, right) = (any_coat(split, edit rng), any_coat(strips - split, edit rng))
  is_union = rng.chance(0.5)
  Stack {
    region: if is_union {
      left.region.union(right.region)
    } else {
      left.region.minus(right.region)
    },
    cells: List.filled_by(25, cell => if right.cells[cell] { is_union } else { left.cells[cell] }),
  }
}

test "no face is lost or added where a cutter's window ends" {
  var rng = random.new(each(0..100))
  Stack { region, cells } = any_coat(rng.between(2, 6), edit rng)
  var columns: List<Bool> = [true] + cells
  columns.dedup()

  samples = draw(strip(0.0, 1.0, 1.0).union(region).boundary(), 600, tolerance: 1e-6)
  near = F64(samples.count(sample => sample.point.x > 0.999999))
  faces = F64(columns.size - 1)

  // That's five standard deviations.
  expect 600.0 / 4.0 - 61.0 <= near <= 600.0 * faces / (faces + 3.0) + 61.0
}
