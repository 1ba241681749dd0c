import random
import vectors { vec3 }
import ./figures { Kind, any_element, any_numbers, any_window }

test "an element's bounds in a window have all its points there, and little more" {
  var rng = random.new(each(0..12))
  element = any_element(each(Kind.all), edit rng)
  window = any_window(element, vec3(1.0, 1.0, 1.0), edit rng)
  var found = Bounds.empty()
  for _ in 0..10_000 {
    point = element.draw(any_numbers(edit rng)) else continue
    if window.contains_point(point) { found = found.expand_to_point(point) }
  }

  bounds = element.bounds_in(window)
  expect bounds.expand(1e-13).contains_bounds(found)
    and window.expand(1e-13).contains_bounds(bounds)
  if element is not (:circle(_) | :sphere(_)) { expect found.expand(0.25).contains_bounds(bounds) }
}

test "a ball's bounds in a window are exact, even where it only reaches around an edge" {
  Mat3 { x, y, z } = Mat3<F64>.identity() * 13.0
  frame = Frame.new(Point.zero(), x * 0.6 + y * 0.8, y * 0.6 - x * 0.8, z) else panic("it's a turn")
  bounds = ball_bounds_in(frame, Bounds { low: vec3(3.0, 4.0, -99.0), high: vec3(99.0, 5.0, 99.0) })
  expect (bounds.low - vec3(3.0, 4.0, -12.0)).length() < 1e-13
  expect (bounds.high - vec3(153.0.sqrt(), 5.0, 12.0)).length() < 1e-13
  expect ball_bounds_in(frame, Bounds { low: vec3(8.0, 8.0, 8.0), high: vec3(9.0, 9.0, 9.0) })
    .is_empty()
}
