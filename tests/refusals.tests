// Tries each refusal on every kind of shape, and in every place that a region can hold one.

import scatter { Point, Problem, Region }
import vectors { vec2, vec3 }
import ./helpers { box_mesh, draw, move, ones, origin, stretch }

type Kind =
  | segment
  | circle
  | rectangle
  | hole
  | disk
  | sphere
  | mesh_surface
  | box
  | ball
  | mesh_solid

// Returns a shape whose farthest coordinate is `far`, which may be negative.
fn reaching(kind: Kind, far: F64) -> Region {
  (corner, half) = (vec3(far / 2.0, far, far / 2.0), far / 2.0)
  match kind {
    :segment => scatter.segment(origin, corner)
    :circle => scatter.circle(vec2(0.0, half), half.abs())
    :rectangle => scatter.rectangle(origin.xy(), corner.xy())
    :hole => scatter.polygon(
      [origin.xy(), vec2(1e59, 0.0), vec2(0.0, 1e59)],
      [[vec2(-1.0, 0.0), vec2(-2.0, 0.0), vec2(-1.0, far)]],
    )
    :disk => scatter.disk(vec2(half, 0.0), half.abs())
    :sphere => scatter.sphere(vec3(0.0, 0.0, half), half.abs())
    :mesh_surface => scatter.mesh_surface([origin, vec3(half, 0.0, 0.0), corner], [[0, 1, 2]])
    :box => scatter.box(origin, corner)
    :ball => scatter.ball(vec3(half, 0.0, 0.0), half.abs())
    :mesh_solid => box_mesh(origin, corner).solid()
  }
}

test "a shape may reach to 1e60, and no further" {
  kind = each(Kind.all)
  sign = each(1.0, -1.0)
  expect draw(reaching(kind, sign * 1e60), 10).all(sample => sample.point.is_finite())
  expect reaching(kind, sign * 1.01e60).prepare() fails :too_large
}

test "a shape that's too large is refused wherever it is in a region" {
  kind = each(Kind.all)
  (small, large) = (reaching(kind, 1.0), reaching(kind, 1.01e60))
  region = each(small.union(large), large.union(small), small.minus(large))
  expect region.prepare() fails :too_large
  if kind is not (:segment | :circle | :sphere | :mesh_surface) {
    expect region.boundary().prepare() fails :too_large
  }
}

test "a shape that's stretched or moved too far is refused" {
  transform = each(stretch(ones * 101.0), move(vec3(0.0, 0.0, -1.01e60)))
  expect reaching(each(Kind.all), 1e58).transformed(transform).prepare() fails :too_large
}

test "a coordinate that isn't finite is refused in every kind of shape" {
  bad = each(F64.nan(), F64.infinity(), -F64.infinity())
  point = each(vec3(bad, 0.0, 0.0), vec3(0.0, bad, 0.0))
  expect reaching(each(Kind.all), bad) fails :not_finite
  expect scatter.circle(point.xy(), 1.0) fails :not_finite
  expect scatter.sphere(point, 1.0) fails :not_finite
  expect scatter.box(point, ones) fails :not_finite
}

test "a transform is refused if any of its numbers isn't finite" {
  bad = vec3(0.0, each(F64.nan(), F64.infinity()), 0.0)
  var transform = stretch(ones)
  match each(0..4) {
    0 => transform.linear.x = bad
    1 => transform.linear.y = bad
    2 => transform.linear.z = bad
    else => transform.at = bad
  }

  expect scatter.ball(origin, 1.0).transformed(transform) fails :not_finite
}

test "a negative radius is refused on any axis" {
  radii: Point = each(vec3(-1.0, 1.0, 1.0), vec3(1.0, -1.0, 1.0), vec3(1.0, 1.0, -1.0))
  expect scatter.ellipsoid(origin, radii) fails :negative_radius
}

test "any of a triangle's corners may be the one that's missing" {
  var triangle = [0, 0, 0]
  triangle[each(0..3)] = each(-1, 1)
  expect scatter.mesh_surface([origin], [triangle]) fails :missing_vertex(0)
  expect scatter.mesh_solid([origin], [triangle]) fails :missing_vertex(0)
}

test "each problem has its message" {
  messages: List<(Problem, Text)> = [
    (:not_finite, "a number is infinite or NaN"),
    (:negative_radius, "a radius is negative"),
    (:negative_tolerance, "the tolerance is negative"),
    (:missing_vertex(7), "triangle 7 refers to a vertex that the mesh doesn't have"),
    (
      :open_mesh,
      "the mesh has no inside, since it has a gap or its triangles don't all face one way",
    ),
    (
      :mixed_dimensions,
      "a union or a difference needs equal dimensions, and a mask can't have a lower one",
    ),
    (:flattening_transform, "the transform has no inverse"),
    (
      :no_boundary,
      "only a solid, or flat shapes that lie in one plane with their masks, can give a boundary",
    ),
    (:too_large, "a coordinate is beyond 1e60, where sizes would overflow"),
    (:zero_size, "every piece that points could come from has zero size"),
    (:negative_step, "the step is negative"),
    (
      :cannot_snap,
      "a step is only for solids and flat shapes, since snapping would take points off a curve, "
        + "a sphere, a mesh surface or a boundary",
    ),
    (
      :off_grid(3),
      "piece 3 is a flat shape that isn't in one of the grid's planes, where x, y or z is a "
        + "single multiple of the step, so snapping would take its points off it",
    ),
  ]

  for (problem, text) in messages { expect "{problem}" == text }
}
