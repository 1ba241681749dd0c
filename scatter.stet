// Draws uniform random points inside or on shapes and their combinations.
//
//     sampler = scatter.ball(vec3(0.0, 0.0, 0.0), 1.0).prepare()
//     var rng = random.new(7)
//     for sample in sampler.sample(edit rng, 100) { Console.print("{sample.point}") }

pub module

import vectors { vec3 }
import ./geometry/measures
import ./geometry/shape { Shape, max_coordinate }
import ./problem
import ./sampling/layout { Layout }
import ./sampling/lottery
import ./sampling/roles { Role, subtract, unite }
import ./sampling/sampler

pub type Point = measures.Point
pub type Problem = problem.Problem
pub type Sampler = sampler.Sampler
pub type Sample = sampler.Sample
pub type OutOfAttempts = sampler.OutOfAttempts
pub type Fraction = lottery.Fraction

// A description of where points may fall. Call `prepare` to draw from it.
pub type Region { shapes: List<Shape>, roles: List<Role> }

fn region_of(take shape: Shape) -> Region { Region { shapes: [shape], roles: [:kept] } }

// A solid box along the axes, between any two opposite corners.
pub fn box(corner: Point, opposite: Point) -> Region fails Problem {
  check_points([corner, opposite])
  region_of(:box(corner.min(opposite), corner.max(opposite)))
}

pub fn ball(center: Point, radius: F64) -> Region fails Problem {
  ellipsoid(center, vec3(radius, radius, radius))
}

// A solid ellipsoid, with a radius along each axis.
pub fn ellipsoid(center: Point, radii: Point) -> Region fails Problem {
  check_points([center, radii])
  if radii.x < 0.0 or radii.y < 0.0 or radii.z < 0.0 { fail :negative_radius }
  region_of(:ellipsoid(center, radii))
}

// The points that are in either region. Where they overlap, a point is labeled with a piece of this
// one.
pub fn Region.union(take self, take other: Region) -> Region {
  unite(edit @roles, other.roles)
  @shapes.append(take other.shapes)
  self
}

// The points of this region that aren't in the other.
pub fn Region.minus(take self, take other: Region) -> Region {
  subtract(edit @roles, other.roles)
  @shapes.append(take other.shapes)
  self
}

// Does the work that all requests share.
pub fn Region.prepare(self) -> Sampler fails Problem {
  if not @shapes.all(shape => shape.magnitude() <= max_coordinate) { fail :too_large }
  sampler.prepare(Layout.new(@shapes, @roles)) else fail :zero_size
}

fn check_points(points: [Point]) fails Problem {
  if not points.all(point => point.is_finite()) { fail :not_finite }
}
