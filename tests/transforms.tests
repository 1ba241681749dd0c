import scatter
import vectors { vec2, vec3 }
import ./helpers {
  box_mesh, draw, has_share, is_even, move, ones, origin, piece_has_share, stretch, tilt, turn,
  undo,
}

test "a box is still filled evenly after it's mirrored and sheared" {
  (first, second) = (tilt(vec3(-2.0, 1.0, 0.5), ones), tilt(vec3(1.0, 7.0, 0.1), -ones))
  box = each(scatter.box(origin, ones), box_mesh(origin, ones).solid())
  expect is_even(draw(box.transformed(first).transformed(second)), p => {
    local = undo(first, undo(second, p))
    [local.x, local.y, local.z]
  })
}

test "a disk can be tilted out of its plane" {
  transform = tilt(vec3(3.0, 1.0, 1.0), ones)
  samples = draw(scatter.disk(vec2(0.0, 0.0), 1.0).transformed(transform))
  expect is_even(samples, p => [undo(transform, p).length_squared(), turn(undo(transform, p))])
  expect has_share(samples, 1.0, p => undo(transform, p).z.abs() < 1e-14)
}

test "pieces are weighed after they're stretched" {
  corner =
    scatter.segment(origin, vec3(1.0, 0.0, 0.0)).union(scatter.segment(origin, vec3(0.0, 1.0, 0.0)))
  expect piece_has_share(draw(corner.transformed(tilt(vec3(1.0, 9.0, 1.0)))), 0, 0.1)
}

test "pieces still overlap after a long trip that leaves them a rounding error apart" {
  square = scatter.rectangle(vec2(0.0, 0.0), vec2(1.0, 1.0)).transformed(move(ones * 0.1))
  far = ones * 1e8
  traveled = square.transformed(move(far)).transformed(move(-far))
  expect piece_has_share(draw(square.union(traveled)), 1, 0.0)
}

test "a transform that flattens or overflows is refused" {
  ball = scatter.ball(origin, 1.0)
  expect ball.transformed(tilt(vec3(1.0, 1.0, 0.0))) fails :flattening_transform
  expect ball.transformed(stretch(ones * 1e-110)) fails :flattening_transform
  expect ball.transformed(move(ones * F64.nan())) fails :not_finite

  var huge = copy ball
  for _ in 0..each(1, 6) { huge = huge.transformed(tilt(ones * 1e70)) }
  expect huge.prepare() fails :too_large
}

test "a plot keeps its edges when its map is scaled down in the plane" {
  plot = scatter.rectangle(vec2(0.0, 0.0), vec2(1.0, 0.1)).transformed(move(vec3(5e6, 5e6, 0.0)))
  samples = draw(plot.transformed(stretch(vec3(1e-6, 1e-6, 1.0))).boundary(), 2000)
  expect has_share(samples, 2.0 / 2.2, p => p.x.is_near(5.0 + 0.5e-6, 0.49999e-6))
}

test "a piece keeps its size when it's stretched and squashed again and again" {
  square = scatter.rectangle(vec2(0.0, 0.0), vec2(1.0, 1.0))
  var bounced = square.transformed(move(vec3(1.0, 0.0, 0.0)))
  for _ in 0..50 {
    bounced =
      bounced.transformed(stretch(vec3(2.0, 1.0, 1.0))).transformed(stretch(vec3(0.5, 1.0, 1.0)))
  }

  expect piece_has_share(draw(bounced.union(square), 2000), 0, 0.5)
}

test "spheres that coincide count once after they're stretched aslant, and back" {
  sphere = scatter.sphere(origin, 1.0)
  there = tilt(vec3(1000.0, 1.0, 1.0))
  back = there.inverse() else panic("it doesn't flatten")
  pair = sphere.union(sphere.transformed(tilt(ones))).transformed(there).transformed(back)
  expect piece_has_share(draw(pair, 2000), 1, 0.0)
}
