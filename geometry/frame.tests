fn sheared() -> Frame {
  Frame.new(vec3(1.0, 2.0, 3.0), vec3(2.0, 0.0, 0.0), vec3(1.0, 3.0, 0.0), vec3(0.0, 0.0, -0.5))
    else panic("the axes span a volume")
}

test "locate undoes place" (x: i8, y: i8, z: i8) {
  local = vec3(F64(x), F64(y), F64(z))
  expect (sheared().locate(sheared().place(local)) - local).length() < 1e-12
}

test "a sheared and mirrored frame knows its size" {
  expect sheared().size == 3.0 and sheared().thickness == 0.5
  expect sheared().cube_bounds() == Bounds { low: vec3(1.0, 2.0, 2.5), high: vec3(4.0, 5.0, 3.0) }
  expect sheared().ball_bounds().high == vec3(1.0 + F64(5).sqrt(), 5.0, 3.5)
}

test "axes in one plane make no frame" {
  (x, y) = (vec3(1.0, 0.0, 0.0), vec3(0.0, 1.0, 0.0))
  expect Frame.new(Point.zero(), x, y, each(x + y, x, Point.zero())) is none
}

test "a frame's thickness is its least, along whichever axis" {
  (x, y, z) = (vec3(2.0, 0.0, 0.0), vec3(0.0, 0.5, 0.0), vec3(0.0, 0.0, 4.0))
  (first, second) = each((x, y), (y, x))
  expect Frame.flat(Point.zero(), first, second)?.thickness == 0.5
  expect Frame.new(Point.zero(), first, second, z)?.thickness == 0.5
}
