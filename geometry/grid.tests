import random

test "each coordinate goes to the nearest multiple" {
  expect Grid.new(2.0).snap(vec3(2.9, -3.1, 101.1)) == vec3(2.0, -4.0, 102.0)
  expect Grid.new(0.75).snap(vec3(0.37, 0.38, -2.0)) == vec3(0.0, 0.75, -2.25)
  expect Grid.new(1.0).nearest(0.5.nextafter(0.0)) == 0.0
  expect Grid.new(1.7e308).nearest(1e60) == 0.0
}

test "a multiple of a decimal step is the number that its digits are read as" (seed: u32) {
  var rng = random.new(seed)
  places = each(1, 2, 3, 5)
  count = rng.below(10.pow(rng.below(15))) * each(1, -1)
  (step, expected) = (F64.from_decimal(1, -places), F64.from_decimal(count, -places))
  expect Grid.new(step).nearest(expected + step * 0.9 * (rng.float() - 0.5)) == expected
}

test "zero is never negative" {
  step = each(1.0, 0.1, 0.3, 1e-300, 1e300)
  expect Grid.new(step).nearest(each(-0.0, -0.4 * step, -5e-324)).bits() == 0
}

test "a step that's too fine changes nothing" (seed: u32) {
  var rng = random.new(seed)
  x = (1.001 + 0.99 * rng.float()).ldexp(rng.between(-190, 190)) * each(1.0, -1.0)
  gap = (x.nextafter(2.0 * x) - x).abs()
  step = each(5e-324, 1e-300, gap * 1e-3, gap * (0.3 + 0.69 * rng.float()))
  expect Grid.new(step).nearest(x) == x
}

// A remainder is exact, so it shows which multiple is nearer.
test "any step finds the nearest multiple, however far out" (seed: u32) {
  var rng = random.new(seed)
  step = (1.0 + rng.float()).ldexp(rng.between(-60, 60))
  x = step * (1.0 + rng.float()).ldexp(each(rng.between(-2, 60), rng.between(49, 53)))
  past = x % step
  expect Grid.new(step).nearest(x) == if past < step / 2.0 { x - past } else { x + (step - past) }
}

// The F64s are a sixteenth apart here, and ten times this one rounds to a half.
expect Grid.new(0.1).nearest(300_000_000_000_000.9375) == 300_000_000_000_000.9
