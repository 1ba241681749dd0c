import random
import vectors { vec3 }
import extra/space { Mat3 }
import ../tests/helpers { any_point }
import ./figures { Kind, any_element, any_numbers, any_window }

fn any_rim(edit rng: random.Rng) -> Element {
  (origin, x) = (any_point(edit rng), any_point(edit rng) * 3.0)
  (y, z) = (any_point(edit rng) * 2.0, any_point(edit rng))
  match each(0..4) {
    0 => :segment(origin, x)
    1 => :triangle(origin, x, y)
    2 => :circle(Frozen.of(Frame.flat(origin, x, y) else panic("the axes span an area")))
    else => :sphere(Frozen.of(Frame.new(origin, x, y, z) else panic("the axes span a volume")))
  }
}

// Counts the points in each eighth of the window.
fn tally(window: Bounds, draw: fn() -> Point?) -> [F64; 8] {
  var counts = [0.0; 8]
  for _ in 0..20_000 {
    point = draw() else continue
    if not window.contains_point(point) { continue }
    Point { x, y, z } = point - window.center()
    counts[Int(x > 0.0) + 2 * Int(y > 0.0) + 4 * Int(z > 0.0)] += 1.0
  }

  counts
}

test "in its window, a crop's points are on its element, and as dense as the element's own" {
  var rng = random.new(each(0..20))
  element = any_rim(edit rng)
  near = element.draw([rng.float(), rng.float(), 0.0, 0.0]) else panic("with 0 it can't miss")
  window = Bounds { low: near - any_point(edit rng).abs(), high: near + any_point(edit rng).abs() }
  crop = Crop.new(element, window) else return
  for _ in 0..100 {
    if crop.draw(any_numbers(edit rng)) is some(point) { expect element.holds(point, 1e-13) }
  }

  expect is_as_dense(crop, element, window, edit rng)
}

test "a close crop of any kind of element is on it and as dense, even in thin and long windows" {
  var rng = random.new(each(0..6))
  element = any_element(each(Kind.all), edit rng)
  window = any_window(
    element,
    each(vec3(1.0, 1.0, 1.0), vec3(9.0, 9.0, 0.2), vec3(0.3, 9.0, 0.3)),
    edit rng,
  )
  crop = Crop.new(element, window, :close) else return
  for _ in 0..100 {
    if crop.draw(any_numbers(edit rng)) is some(point) { expect element.holds(point, 1e-13) }
  }

  expect is_as_dense(crop, element, window, edit rng)
}

fn is_as_dense(crop: Crop, element: Element, window: Bounds, edit rng: random.Rng) -> Bool {
  ours = tally(window, () => crop.draw(any_numbers(edit rng)))
  theirs = tally(window, () => element.draw(any_numbers(edit rng)))
  ratio = crop.weight() / element.weight()
  every at, count in ours {
    deviation = ((count * ratio + 1.0) * (1.0 + ratio)).sqrt()
    (count * ratio).is_near(theirs[at], 5.0 * deviation)
  }
}

test "a sphere that passes around a window, or by its corner, weighs nothing" {
  Mat3 { x, y, z } = Mat3<F64>.identity()
  sphere = Element.sphere(Frozen.of(Frame.new(Point.zero(), x, y, z) else panic("they're square")))
  corner = vec3(1.0, 1.0, 1.0) * each(0.35, 0.6)
  expect Crop.new(sphere, Bounds { low: corner, high: corner + 0.2 }) is some(crop)
    and crop.weight() == 0.0
}
