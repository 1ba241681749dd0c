import math { pi }
import random
import scatter { Region }
import vectors { vec2, vec3 }
import extra/space
import ./helpers {
  box_mesh, draw, has_share, is_even, ones, origin, piece_has_share, slab, stretch, tilt, turn,
  undo,
}

test "a sphere isn't crowded at its poles" {
  samples = draw(scatter.sphere(origin, 2.0))
  expect is_even(samples, p => [(p.z + 2.0) / 4.0, turn(p)])
  expect has_share(samples, 1.0, p => p.length().is_near(2.0, 1e-14))
}

// The share of a curve's length, or of the area that it sweeps about the z axis, that's below
// `height`. The curve is half of an ellipse with radii 1 and `tall`, taken as short straight steps.
fn share_below(height: F64, tall: F64, is_swept: Bool) -> F64 {
  var below = 0.0, total = 0.0
  for step in 0..20_000 {
    (from, to) = (pi * F64(step) / 20_000.0, pi * F64(step + 1) / 20_000.0)
    length = (to.sin() - from.sin()).hypot(tall * (to.cos() - from.cos()))
    size = if is_swept { length * (from.sin() + to.sin()) } else { length }
    total += size
    if tall * from.cos() < height { below += size }
  }

  below / total
}

test "an ellipse and an ellipsoid aren't crowded where they're sharpest" {
  tall = each(0.1, 8.0)
  height = tall * each(-0.9, 0.3, 0.7)
  edge = draw(scatter.ellipse(vec2(0.0, 0.0), vec2(1.0, tall)).boundary())
  expect has_share(edge, share_below(height, tall, false), p => p.y < height)

  surface = draw(scatter.ellipsoid(origin, vec3(1.0, 1.0, tall)).boundary())
  expect has_share(surface, share_below(height, tall, true), p => p.z < height)

  // Turning a sphere before it's stretched leaves it with axes that aren't at right angles.
  stretch = tilt(vec3(1.0, 1.0, tall))
  skewed = draw(scatter.sphere(origin, 1.0).transformed(tilt(ones)).transformed(stretch))
  expect has_share(skewed, share_below(height, tall, true), p => undo(stretch, p).z * tall < height)
}

test "an ellipsoid's surface is weighed by its true area, and counts once if it's given twice" {
  shell = scatter.ellipsoid(origin, vec3(3.0, 2.0, 1.0)).boundary()
  turned = scatter.sphere(origin, 1.0).transformed(tilt(ones)).transformed(scatter.Transform {
    ..tilt(ones),
    linear: space.Mat3.from_scale(vec3(3.0, 2.0, 1.0)),
  })

  samples = draw(shell.union(turned).union(scatter.rectangle(vec2(0.0, 0.0), vec2(5.0, 10.0))))
  expect piece_has_share(samples, 0, 48.882 / 98.882) and piece_has_share(samples, 1, 0.0)
}

test "the surface of a union leaves out what's buried, and a union of surfaces doesn't" {
  other = vec3(1.0, 0.0, 0.0)
  (left, right) = (scatter.ball(origin, 1.0), scatter.ball(other, 1.0))
  outer = draw(left.union(right).boundary())
  expect is_even(outer, p => [(p.x + 1.0) / 3.0])
    and outer.all(s => s.piece == Int(s.point.x > 0.5))
  expect has_share(draw(left.boundary().union(right.boundary())), 0.5, p => 0.0 < p.x < 1.0)
}

test "the face that a cut leaves is labeled with the piece that made it" {
  samples =
    draw(scatter.ball(origin, 1.0).minus(scatter.box(vec3(-2.0, -2.0, 0.0), ones * 2.0)).boundary())
  expect piece_has_share(samples, 1, 1.0 / 3.0)
  expect samples.all(
    s => s.point.z <= 0.0 and s.point.length() < 1.000001 and (s.point.z == 0.0) == (s.piece == 1)
  )
}

test "a tilted region's edge includes its holes" {
  transform = tilt(ones, ones * each(0.0, 1e6))
  plate =
    scatter.rectangle(vec2(0.0, -2.0), vec2(4.0, 2.0)).minus(scatter.disk(vec2(0.0, 0.0), 1.0))
  samples =
    draw(each(plate.transformed(transform).boundary(), plate.boundary().transformed(transform)))
  expect piece_has_share(samples, 1, pi / (14.0 + pi))
  expect has_share(
    samples,
    0.0,
    p => undo(transform, p).length() < 0.999 or undo(transform, p).x < -0.001,
  )
}

test "circles coincide only if they're the same" {
  circle = scatter.circle(vec2(1.0, 2.0), 3.0)
  expect piece_has_share(draw(circle.union(circle)), 1, 0.0)
  expect piece_has_share(draw(circle.union(scatter.circle(vec2(1.0, 2.0), 3.0 + 1e-10))), 1, 0.5)
}

test "the surface of a mesh of slivers has no gaps, and its triangles are labeled" {
  transform = tilt(vec3(1.0, 1e-5, 1e-5), ones)
  var rng = random.new(1)
  sampler = box_mesh(origin, ones).solid().transformed(transform).boundary().prepare()
  samples = sampler.sample(edit rng, 5000, max_attempts: 5000)
  expect samples.all(s => (s.part is some(0 | 1)) == (undo(transform, s.point).z < 1e-9))
}

test "a tolerance closes a seam that inexact data leaves open" {
  pair =
    scatter.box(origin, ones).union(scatter.box(vec3(1.0 + 1e-7, 0.0, 0.0), vec3(2.0, 1.0, 1.0)))
  (tolerance, share) = each((0.0, 2.0 / 12.0), (1e-6, 0.0))
  samples = draw(pair.boundary(), 5000, tolerance)
  expect has_share(samples, share, p => p.x.is_near(1.0, 2e-7))
}

test "a piece of zero size adds nothing to a boundary" {
  sheet = scatter.box(origin, vec3(1.0, 1.0, 0.0))
  expect sheet.boundary().prepare() fails :zero_size
  expect piece_has_share(draw(sheet.union(scatter.box(origin, ones)).boundary()), 0, 0.0)
}

test "a region with no sides to tell apart has no boundary" {
  disk = scatter.disk(vec2(0.0, 0.0), 1.0)
  expect scatter.segment(origin, ones).boundary() fails :no_boundary
  expect scatter.sphere(origin, 1.0).boundary() fails :no_boundary
  expect scatter.mesh_surface([origin], []).boundary() fails :no_boundary
  expect disk.union(disk.transformed(tilt(ones))).boundary() fails :no_boundary
}

test "circles that only look the same from above don't coincide" {
  circle = scatter.circle(vec2(0.0, 0.0), 1.0)
  shear = space.Mat3 { ..space.Mat3<F64>.identity(), x: vec3(1.0, 0.0, 0.01) }
  slanted = circle.transformed(scatter.Transform { linear: shear, at: origin })
  expect piece_has_share(draw(circle.union(slanted).transformed(tilt(ones))), 1, 0.5)
}

test "a buried edge doesn't lend its label to another piece's" {
  // The hole runs along x = 1 outside its polygon, and so does the square's left side.
  outline = [vec2(-3.0, 0.0), vec2(-2.0, 0.0), vec2(-2.0, 1.0), vec2(-3.0, 1.0)]
  stray_hole = [vec2(1.0, 0.0), vec2(1.0, 1.0), vec2(0.0, 0.5)]
  pair =
    scatter.polygon(outline, [stray_hole]).union(scatter.rectangle(vec2(1.0, 0.0), vec2(2.0, 1.0)))
  samples = draw(pair.boundary())
  expect piece_has_share(samples, 1, 0.5) and samples.all(s => s.piece == Int(s.point.x > 0.0))
}

// Scaling by 1e-100 twice leaves axes whose squares underflow, and four times leaves none at all.
fn scaled(take region: Region, scale: F64, times: Int) -> Region {
  for _ in 0..times { region = region.transformed(stretch(ones * scale)) }
  region
}

test "a piece that was shrunk to nothing takes no edges from the rest" {
  tile = scatter.rectangle(vec2(0.0, 0.0), vec2(1.0, 1.0))
  speck = scaled(tile, 1e-100, each(1, 2, 4))
  disk = scatter.disk(vec2(5.0, 0.0), 1.0)
  expect piece_has_share(draw(speck.union(tile).union(disk).boundary()), 1, 2.0 / (2.0 + pi))
  expect speck.union(tile).union(disk.transformed(tilt(ones))).boundary() fails :no_boundary
}

test "a tiny polygon that was scaled up has its edge" {
  tile = scaled(scatter.rectangle(vec2(0.0, 0.0), vec2(1e-160, 1e-160)), 1e80, 2)
  expect has_share(draw(tile.boundary(), 1000), 0.25, p => p.y == 0.0)
}

test "a peg's surface is its own, and not that of the hole that it fills" {
  plate = scatter.box(vec3(1.0, -1.0, -1.0), ones * 2.0)
  samples = draw(plate.minus(slab(0.0, 3.0)).union(slab(0.0, 3.0)).boundary(), 2000)
  expect samples.all(s => s.piece == if 1.0 <= s.point.x <= 2.0 { 0 } else { 2 })
}

test "a piece that was cut away labels nothing" {
  scrap = slab(0.0, 1.0)
  expect piece_has_share(draw(scrap.minus(scrap).union(scrap).boundary(), 2000), 2, 1.0)

  samples = draw(scrap.union(slab(0.0, 2.0)).minus(scrap).boundary(), 2000)
  expect samples.all(s => s.piece == if s.point.x == 1.0 { 2 } else { 1 })
}

test "a face is there once, however nearly a much larger piece's coincides with it" {
  // These gaps run from inside both pieces' rounding errors to outside them.
  gap = 1e-13 * F64(each(-8..=8))
  (small, large) = (slab(0.0, 1.0), slab(-19.0, 1.0 + gap))
  united = draw(small.union(large).boundary(), 10_000)
  expect has_share(united, 1.0 / 82.0, p => p.x.is_near(1.0, 1e-9))

  cut = draw(
    small.minus(scatter.box(vec3(1.0 + gap, -1.0, -1.0), vec3(20.0, 2.0, 2.0))).boundary(),
    600,
  )
  expect has_share(cut, 1.0 / 6.0, p => p.x.is_near(1.0, 1e-9))
}

test "flat shapes have no boundary if they're out of one plane by even a little, in any way" {
  tile = scatter.rectangle(vec2(0.0, 0.0), vec2(1.0, 1.0))
  off = each(1e-13, -1e-13)
  var transform = stretch(ones)
  match each(0..4) {
    0 => transform.linear.x.z = off
    1 => transform.linear.y.z = off
    2 => transform.at.z = off
    // This leaves all but the first corner of a triangle in the plane.
    else => (transform.at.z, transform.linear.x.z, transform.linear.y.z) = (off, -off, -off)
  }

  expect tile.union(tile.transformed(transform)).boundary() fails :no_boundary
}

test "a flat shape has its edge when it stands upright" {
  [x, y, z] = [vec3(1.0, 0.0, 0.0), vec3(0.0, 1.0, 0.0), vec3(0.0, 0.0, 1.0)]
  upright = scatter.Transform { linear: space.Mat3 { x: y, y: z, z: x }, at: origin }
  tile = scatter.rectangle(vec2(0.0, 0.0), vec2(3.0, 1.0)).transformed(upright)
  expect has_share(draw(tile.boundary(), 2000), 0.25, p => p.y == 0.0 or p.y == 3.0)
}

test "tilted shapes in one plane have an edge, even if the first was squashed aslant" {
  tile = scatter.rectangle(vec2(0.0, 0.0), vec2(1.0, 1.0))
  squash = space.Mat3 { x: vec3(0.8, 6e-5, 0.0), y: vec3(-0.6, 8e-5, 0.0), z: vec3(0.0, 0.0, 1.0) }
  blade = tile.transformed(scatter.Transform { linear: squash, at: vec3(0.0, -0.5, 0.0) })
  samples = draw(blade.union(tile).transformed(tilt(ones)).boundary(), 2000)
  expect piece_has_share(samples, 0, 2.8 / 6.8)
}
