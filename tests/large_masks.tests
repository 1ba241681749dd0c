// `within` takes no more attempts however far either side reaches beyond the other's bounding box.

import math { pi }
import scatter { Region, Transform }
import vectors { vec2, vec3 }
import extra/space
import ./helpers {
  ball, box_mesh, draw_briskly, has_share, is_even, is_likely, ones, origin, piece_has_share,
  square, stretch, swivel, tilt, turn, undo,
}

fn field(reach: F64) -> Region { scatter.rectangle(vec2(-reach, -reach), vec2(reach, reach)) }

test "a huge rectangle leaves the straight sides of a quarter of a disk" {
  quarter = scatter.disk(origin.xy(), 1.0).within(scatter.rectangle(origin.xy(), vec2(1e6, 1e6)))
  expect piece_has_share(draw_briskly(quarter.boundary()), 1, 2.0 / (2.0 + pi / 2.0))
}

test "a small plot of a terrain has more points where it's steep" {
  vertices = [origin, vec3(1e4, 0.0, 0.0), vec3(1e4, 1e4, 0.0), vec3(0.0, 1e4, 2e4)]
  terrain = scatter.mesh_surface(vertices, [[0, 1, 2], [0, 2, 3]])
  samples =
    draw_briskly(terrain.within(scatter.box(vec3(5e3, 5e3, -100.0), vec3(5020.0, 5020.0, 100.0))))
  expect is_likely(samples.count(sample => sample.part == 0), samples.size, 0.25)
  expect samples.all(s => s.piece == 0 and s.part == Int(s.point.y > s.point.x))
}

test "a huge solid fills a small box evenly" {
  reach = each(1e6, 1e12)
  solid = each(
    scatter.ball(origin, reach),
    scatter.box(-ones, ones).transformed(tilt(ones * reach)),
    box_mesh(-ones, ones).solid().transformed(tilt(ones * reach)),
  )
  samples = draw_briskly(solid.within(scatter.box(origin, ones)), each(0.0, 100.0))
  expect piece_has_share(samples, 0, 1.0) and is_even(samples, p => [p.x, p.y, p.z])
}

test "a small ball keeps a disk of a huge one" {
  samples =
    draw_briskly(scatter.disk(origin.xy(), 1e6).within(scatter.ball(vec3(0.0, 0.0, 0.6), 1.0)))
  expect has_share(samples, 1.0, p => p.length() <= 0.8)
  expect has_share(samples, 0.25, p => p.length() < 0.4)
}

test "a long, thin, slanted rod takes few attempts in a ball" {
  unit = each(ball(), scatter.box(-ones, ones), box_mesh(-ones, ones).solid())
  rod = unit.transformed(tilt(ones)).transformed(tilt(vec3(1e-3, 1e-3, 1e6)))
  samples = draw_briskly(each(rod, rod.boundary()).within(ball()), count: 2000)
  expect is_even(samples, p => [(undo(tilt(ones), p).z + 1.0) / 2.0])
}

test "a mesh's thin rod takes few attempts in a ball when the rest of the mesh is far away" {
  var mesh = box_mesh(vec3(-1e-3, -1e-3, -1e6), vec3(1e-3, 1e-3, 1e6))
  mesh.add_box(ones * 1e5, ones * 1e6)
  samples = draw_briskly(mesh.solid().transformed(tilt(ones)).within(ball()), count: 2000)
  expect is_even(samples, p => [(undo(tilt(ones), p).z + 1.0) / 2.0])
}

test "a huge field is only tried where a mask passes through it" {
  lean = space.Mat3 { ..space.Mat3<F64>.identity(), z: ones }
  column = each(scatter.box(-ones, ones), box_mesh(-ones, ones).solid(), ball())
  mask = each(
    column
      .transformed(stretch(vec3(1.0, 1.0, 1e6)))
      .transformed(Transform { linear: lean, at: origin }),
    column.union(scatter.ball(ones * 1e5, 1.0)),
    ball().transformed(tilt(ones * 1e4, vec3(0.0, 0.0, 1e4 - 1e-4))),
  )
  expect has_share(
    draw_briskly(field(1e6).within(mask), count: 1000),
    0.25,
    p => p.x > 0.0 and p.y > 0.0,
  )
}

test "a small mask narrows all that's in it, or around it, however they nest" {
  upper = scatter.box(vec3(-1e6, -1e6, 0.0), ones * 1e6)
  (world, lower) = (scatter.ball(origin, 1e5), scatter.box(ones * -1e6, vec3(1e6, 1e6, 0.0)))
  dome = each(
    world.within(upper).within(ball()),
    world.within(upper.within(ball())),
    world.within(ball().minus(lower)),
    world.minus(lower).within(ball()),
    ball().minus(world.within(lower)),
  )
  expect has_share(draw_briskly(dome, count: 1000), 1.0 / 8.0, p => p.length() < 0.5)
  expect has_share(draw_briskly(dome.boundary(), count: 1000), 1.0 / 3.0, p => p.z == 0.0)

  floor = each(
    field(1e6).within(dome),
    field(1e6).within(dome.boundary()),
    world.minus(lower).boundary().within(dome),
  )
  expect has_share(draw_briskly(floor, count: 1000), 0.25, p => p.length() < 0.5)

  road = scatter.segment(vec3(-1e6, -1e6, 0.0), vec3(1e6, 1e6, 0.0)).within(floor)
  expect has_share(draw_briskly(road, count: 1000), 0.5, p => p.length() < 0.5)
}

test "small plots that are far apart take few attempts if each is a mask of its own" {
  [near, far] = [scatter.polygon(square(0.0, 0.0, 1.0)), scatter.polygon(square(9e3, 9e3, 2.0))]
  samples = draw_briskly(field(1e4).within(near).union(field(1e4).within(far)))
  expect piece_has_share(samples, 0, 0.2) and piece_has_share(samples, 2, 0.8)
}

test "a thin band of a huge sphere takes few attempts at any height" {
  (globe, z) = (ball().boundary().transformed(tilt(ones * 1e6)), each(0.0, 7e5, 999_990.0))
  band = globe.within(scatter.box(vec3(-2e6, -2e6, z), vec3(2e6, 2e6, z + 1.0)))
  expect is_even(draw_briskly(band, count: 2000), p => [p.z - z, turn(p)])
}

test "a huge sphere or circle takes few attempts where a narrow column passes through it twice" {
  round = each(scatter.sphere(origin, 1e6), scatter.circle(origin.xy(), 1e6))
  y = each(0.0, 7e5, 999_000.0)
  column = scatter.box(vec3(-2e6, y, -0.5), vec3(2e6, y + 1.0, 0.5))
  spun = round.transformed(swivel())
  samples = draw_briskly(spun.within(column), count: 2000)
  expect has_share(samples, 0.5, p => p.x > 0.0) and is_even(samples, p => [p.y - y])
}

test "the surface of a huge, slanted pancake takes few attempts in a thin slab" {
  (spin, reach) = (each(Transform.identity(), tilt(ones)), each(1e6, 1e8))
  pancake = ball().boundary().transformed(spin).transformed(tilt(vec3(reach, reach, 1e-3)))
  slab = scatter.box(vec3(-1.0, -1.0, 0.0), vec3(1.0, 1.0, 1e-3))
  expect has_share(draw_briskly(pancake.within(slab), count: 2000), 0.25, p => p.z < 0.25e-3)
}

test "a thin slab keeps its slice however wide it is, until rounding wins" {
  slab = scatter.box(vec3(-1e12, -1e12, 0.0), vec3(1e12, 1e12, 0.05))
  region = each(ball(), scatter.segment(-ones, ones), scatter.box(-ones, ones).boundary())
  slice = region.transformed(stretch(ones * 100.0)).within(slab)
  expect has_share(draw_briskly(slice, count: 1000), 0.5, p => p.z > 0.025)
}

test "a thousand plots that are each a mask of their own don't take a search for each" {
  land = field(1e4)
  var plots = land.within(ball())
  for i in 1..1000 {
    plots = plots.union(land.within(scatter.ball(vec3(9.0 * F64(i), 0.0, 0.0), 1.0)))
  }

  expect has_share(draw_briskly(plots, count: 300), 0.5, p => p.x < 4495.0)
}
