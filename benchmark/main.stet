// Times how long it takes to prepare some small and large regions, and to draw a million points.

import math { pi, tau }
import random
import scatter { FlatPoint, Point, Region }
import vectors { vec2, vec3 }
import extra/space

const count = 1_000_000

fn time(name: Str, build: fn() -> Region fails scatter.Problem, step: F64 = 0.0) {
  var rng = random.new(1)
  start = Clock.monotonic()
  sampler = build().prepare(step: step)
  prepared = Clock.monotonic()
  samples = sampler.sample(edit rng, count)
  (preparing, drawing) = ((prepared - start).ms(), (Clock.monotonic() - prepared).ms())
  Console.print("{name.pad_end(44)} prepare {preparing} ms, {samples.size} points {drawing} ms")
}

// A round outline with ripples, like a coast.
fn ring(center: FlatPoint, radius: F64, size: Size) -> List<FlatPoint> {
  List.filled_by(size, i => {
    angle = tau * F64(i) / F64(size)
    center + vec2(angle.cos(), angle.sin()) * radius * (1.0 + 0.05 * (angle * 300.0).sin())
  })
}

data Mesh { vertices: List<Point>, triangles: List<[Int; 3]> }

fn torus(around: Size, across: Size) -> Mesh {
  var mesh = Mesh { vertices: [], triangles: [] }
  for i in 0..around {
    for j in 0..across {
      (u, v) = (tau * F64(i) / F64(around), tau * F64(j) / F64(across))
      mesh.vertices.push(vec3((2.0 + v.cos()) * u.cos(), (2.0 + v.cos()) * u.sin(), v.sin()))
      (row, next_row, k) = (i * across, (i + 1) % around * across, (j + 1) % across)
      mesh.triangles.append([
        [row + j, next_row + j, next_row + k],
        [row + j, next_row + k, row + k],
      ])
    }
  }

  mesh
}

fn balls(size: Size) -> Region {
  var rng = random.new(2), region = scatter.ball(Point.zero(), 0.02)
  for _ in 1..size {
    region = region.union(scatter.ball(vec3(rng.float(), rng.float(), rng.float()), 0.02))
  }

  region
}

fn turn() -> scatter.Transform {
  linear = space.Mat3 { x: vec3(0.8, 0.6, 0.0), y: vec3(-0.6, 0.8, 0.0), z: vec3(0.0, 0.0, 1.0) }
  scatter.Transform { linear, at: Point.zero() }
}

fn main() {
  time("a ball", () => scatter.ball(Point.zero(), 1.0))
  time(
    "an ellipsoid's surface",
    () => scatter.ellipsoid(Point.zero(), vec3(3.0, 2.0, 1.0)).boundary(),
  )
  time("100,000 overlapping balls", () => balls(100_000))
  time("the surface of 10,000 overlapping balls", () => balls(10_000).boundary())

  coast = ring(FlatPoint.zero(), 100.0, 1_000_000)
  holes = List.filled_by(
    10_000,
    i => ring(vec2(F64(i % 100), F64(i / 100) + F64(i % 97) / 500.0) - 50.0, 0.3, 16),
  )
  time("a polygon of 1,000,000 vertices", () => scatter.polygon(coast))
  time("the edge of that", () => scatter.polygon(coast).boundary())
  time("that edge, turned", () => scatter.polygon(coast).boundary().transformed(turn()))
  time(
    "a polygon with 10,000 holes",
    () => scatter.polygon(ring(FlatPoint.zero(), 100.0, 1000), holes),
  )

  mesh = torus(1000, 500)
  time(
    "the surface of 1,000,000 triangles",
    () => scatter.mesh_surface(mesh.vertices, mesh.triangles),
  )
  time("the inside of that", () => scatter.mesh_solid(mesh.vertices, mesh.triangles))

  surface = scatter.mesh_surface(mesh.vertices, mesh.triangles)
  solid = scatter.mesh_solid(mesh.vertices, mesh.triangles)
  (plot, sheet) = (scatter.ball(vec3(3.0, 0.0, 0.0), 0.1), scatter.disk(FlatPoint.zero(), 1e6))
  time("that surface within a small ball", () => surface.within(plot))
  time("that inside within a small ball", () => solid.within(plot))
  time("a huge disk within that inside", () => sheet.within(solid))
  time("a huge disk within the polygon", () => sheet.within(scatter.polygon(coast)))
  time("a huge disk within 100,000 balls", () => sheet.within(balls(100_000)))

  time("a ball, snapped", () => scatter.ball(Point.zero(), 1.0), 0.01)
  time("100,000 overlapping balls, snapped", () => balls(100_000), 0.01)
  time("the polygon, snapped", () => scatter.polygon(coast), 0.01)
  time("the inside of the triangles, snapped", () => copy solid, 0.01)
  time("a huge disk within that inside, snapped", () => sheet.within(solid), 0.01)
}
