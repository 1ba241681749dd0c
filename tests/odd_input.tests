import random
import scatter { Point, Region, Sample }
import vectors { vec2, vec3 }
import ./helpers { box_mesh, ones, origin, stretch, tilt }

type Kind = segment | ellipse | polygon | mesh_surface | box | ellipsoid | mesh_solid

fn build(kind: Kind, a: Point, b: Point) -> Region {
  match kind {
    :segment => scatter.segment(a, b)
    :ellipse => scatter.ellipse(a.xy(), b.xy().abs())
    :polygon => scatter.polygon([a.xy(), b.xy(), a.xz(), b.xz(), vec2(a.z, b.z)])
    :mesh_surface => scatter.mesh_surface([origin, a, b], [[0, 1, 2], [2, 1, 0]])
    :box => scatter.box(a, b)
    :ellipsoid => scatter.ellipsoid(a, b.abs())
    :mesh_solid => box_mesh(a, b).solid()
  }
}

fn odd_number(edit rng: random.Rng) -> F64 {
  sizes = [0.0, 5e-324, 1e-200, 1e-59, 1e-17, 0.1, 1.0, 1.0, 2.0, 3.0, 1e17, 1e59, 1e100, 1.7e308]
  sizes[rng.below(sizes.size)] * if rng.chance(0.5) { 1.0 } else { -1.0 }
}

fn odd_point(edit rng: random.Rng) -> Point {
  vec3(odd_number(edit rng), odd_number(edit rng), odd_number(edit rng))
}

test "extreme numbers give finite points or a failure, and never a panic" (seed: u32) {
  var rng = random.new(seed)
  for _ in 0..200 {
    kind = Kind.all[rng.below(Kind.all.size)]
    samples = {
      var region = build(kind, odd_point(edit rng), odd_point(edit rng))
      if rng.chance(0.3) {
        region = region.union(build(kind, origin, odd_point(edit rng)))
      }

      if rng.chance(0.3) {
        region = region.minus(build(kind, odd_point(edit rng), odd_point(edit rng)))
      }

      if rng.chance(0.3) { region = region.transformed(stretch(odd_point(edit rng))) }
      if rng.chance(0.3) { region = region.boundary() }
      tolerance = if rng.chance(0.2) { odd_number(edit rng) } else { 0.0 }
      region.prepare(tolerance).sample(edit rng, 3, max_attempts: 20)
    } catch _ {
      continue
    }

    expect samples.size == 3 and samples.all(sample => sample.point.is_finite())
  }
}

fn any_odd_region(masks: Int, edit rng: random.Rng) -> Region {
  kind = Kind.all[rng.below(Kind.all.size)]
  var region =
    build(kind, odd_point(edit rng).map(x => x % 3e59), odd_point(edit rng).map(x => x % 3e59))
  if rng.chance(0.2) { region = region.boundary() }
  if masks == 0 { return region }
  mask = any_odd_region(masks - 1, edit rng)
  if rng.chance(0.7) { region.within(mask) } else { region.outside(mask) }
}

test "masks with extreme numbers give finite points or a failure" (seed: u32) {
  var rng = random.new(seed)
  for _ in 0..100 {
    samples = {
      var region = any_odd_region(rng.between(1, 2), edit rng)
      if rng.chance(0.3) { region = region.transformed(tilt(ones)) }
      if rng.chance(0.2) { region = region.boundary() }
      tolerance = if rng.chance(0.3) { odd_number(edit rng).abs() } else { 0.0 }
      region.prepare(tolerance).sample(edit rng, 3, max_attempts: 20)
    } catch _ {
      continue
    }

    expect samples.size == 3 and samples.all(sample => sample.point.is_finite())
  }
}

test "extreme steps give finite points on the grid, or a failure" (seed: u32) {
  var rng = random.new(seed)
  for _ in 0..100 {
    step = odd_number(edit rng).abs()
    samples = {
      var region = any_odd_region(rng.between(0, 2), edit rng)
      if rng.chance(0.3) { region = region.transformed(tilt(ones)) }
      tolerance = if rng.chance(0.3) { odd_number(edit rng).abs() } else { 0.0 }
      region.prepare(tolerance, step).sample(edit rng, 3, max_attempts: 20)
    } catch _ {
      continue
    }

    expect samples.size == 3 and samples.all(sample => sample.point.is_finite())
    for Sample { point, .. } in samples {
      expect step == 0.0 or [point.x, point.y, point.z].all(x => {
        past = x.abs() % step
        min(past, step - past) <= 2.0 * F64.epsilon() * x.abs()
      })
    }
  }
}

test "a flat shape whose axes overflowed is refused" {
  var region = scatter.disk(vec2(0.0, 0.0), 1.0)
  for _ in 0..4 {
    region = region.transformed(stretch(vec3(1e100, 1e100, 1.0)))
  }

  expect region.prepare() fails :too_large
  expect region.boundary() fails :no_boundary
}

test "coordinates that would overflow are refused, even if they're scaled down" {
  var region = scatter.polygon([vec2(-1.7e308, 0.0), vec2(1.7e308, 1e308), vec2(0.0, 1.7e308)])
  for _ in 0..3 {
    region = region.transformed(stretch(vec3(1e-100, 1e-100, 1.0)))
  }

  expect region.prepare() fails :too_large
}
