import vectors { vec3 }

test "an area vector is the cross product" {
  expect area_vector(vec3(2.0, 0.0, 0.0), vec3(5.0, 3.0, 0.0)) == vec3(0.0, 0.0, 6.0)
  expect area_vector(vec3(0.0, 0.0, 0.0), vec3(5.0, 3.0, 0.0)) == vec3(0.0, 0.0, 0.0)
}

test "a sliver's area vector is at right angles to its long side" {
  long = vec3(0.3, 0.7, -1.1)
  normal = area_vector(long, long * 0.37 + vec3(1e-11, 2e-11, 1e-11)).normalize_or_zero()
  expect normal.length().is_near(1.0, 1e-12) and normal.dot(long).abs() < 1e-15
}

fn point_of(parts: [i8; 3]) -> Point { vec3(F64(parts[0]), F64(parts[1]), F64(parts[2])) }

test "no direction is stretched more than the bound" (rows: [[i8; 3]; 4]) {
  (a, b, c) = (point_of(rows[0]), point_of(rows[1]), point_of(rows[2]))
  toward = point_of(rows[3]).normalize_or_zero()
  expect (a * toward.x + b * toward.y + c * toward.z).length() <= largest_stretch(a, b, c) + 1e-9
}

expect largest_stretch(vec3(2.0, 0.0, 0.0), vec3(0.0, -5.0, 0.0), vec3(0.0, 0.0, 1.0)) == 5.0
