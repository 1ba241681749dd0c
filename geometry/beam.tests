import random
import ./figures { Kind, any_element, any_numbers, any_window }

test "lean shares are dense enough all over the rim's part in the cage" {
  var rng = random.new(each(0..40))
  element = any_element(Kind.sphere, edit rng)
  :sphere(frame) = element else panic("it's a sphere")
  window = any_window(
    element,
    each(vec3(0.1, 0.1, 0.1), vec3(9.0, 9.0, 0.1), vec3(0.1, 9.0, 0.1)),
    edit rng,
  )
  mixes = lean_shares(frame, Frame.upright(window) else panic("it has a size"))
  for _ in 0..2000 {
    point = element.draw(any_numbers(edit rng)) else continue
    if not window.contains_point(point) { continue }
    normal = element.normal(point, Point.zero()) else panic("it's a rim")
    expect mixes.all(shares => normal.abs().dot(shares) >= 1.0)
  }
}
