import scatter
import vectors { vec2, vec3 }
import ./helpers { draw, has_share, origin, piece_has_share }

test "a polyline's segments are weighed by length, and labeled" {
  corner = vec3(1.0, 0.0, 0.0)
  samples = draw(scatter.polyline([origin, corner, corner, vec3(1.0, 0.0, 3.0)]))
  expect has_share(samples, 0.125, p => p.x < 0.5) and has_share(samples, 0.25, p => p.z > 2.0)
  expect samples.all(sample => sample.part == if sample.point.z > 0.0 { 2 } else { 0 })
}

test "slanted segments that share a stretch count it once" {
  (start, step) = (vec3(each(0.1, 1e6), 0.2, 0.3), vec3(0.1, -0.7, 0.3))
  first = scatter.segment(start, start + step * 2.0)
  second = scatter.segment(start + step * 3.0, start + step)
  expect piece_has_share(draw(first.union(second)), 0, 2.0 / 3.0)
  expect has_share(draw(first.minus(second)), 1.0, p => p.y > -0.5)
}

test "a polyline that doubles back isn't denser there" {
  samples = draw(scatter.polyline([origin, vec3(4.0, 4.0, 0.0), vec3(3.0, 3.0, 0.0)]))
  expect has_share(samples, 0.25, p => p.x > 3.0)
}

test "segments that cross or run side by side take nothing from each other" {
  first = scatter.segment(origin, vec3(1.0, 1.0, 0.0))
  crossing = scatter.segment(vec3(1.0, 0.0, 0.0), vec3(0.0, 1.0, 0.0))
  beside = scatter.segment(vec3(0.0, 0.0, 1e-11), vec3(1.0, 1.0, 1e-11))
  expect piece_has_share(draw(first.union(each(crossing, beside))), 0, 0.5)
}

test "a curve of zero length has no points" {
  expect scatter.segment(origin, origin).prepare() fails :zero_size
  expect scatter.polyline([origin]).prepare() fails :zero_size
  expect scatter.polyline([]).prepare() fails :zero_size
}

test "regions of different dimensions can't be combined" {
  regions = [
    scatter.segment(origin, vec3(1.0, 0.0, 0.0)),
    scatter.disk(vec2(0.0, 0.0), 1.0),
    scatter.ball(origin, 1.0),
  ]

  first = each(0..3)
  second = (first + each(1, 2)) % 3
  expect regions[first].dimension == first + 1
  expect regions[first].union(regions[second]) fails :mixed_dimensions
  expect regions[first].minus(regions[second]) fails :mixed_dimensions
}
