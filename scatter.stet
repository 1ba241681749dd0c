// Draws uniform random points inside or on shapes and their combinations.
//
//     sampler = scatter.ball(vec3(0.0, 0.0, 0.0), 1.0).prepare()
//     var rng = random.new(7)
//     for sample in sampler.sample(edit rng, 100) { Console.print("{sample.point}") }

pub module

import vectors { vec3 }
import ./geometry/measures
import ./geometry/shape { Shape, max_coordinate }
import ./problem
import ./sampling/lottery
import ./sampling/sampler

pub type Point = measures.Point
pub type Problem = problem.Problem
pub type Sampler = sampler.Sampler
pub type Sample = sampler.Sample
pub type OutOfAttempts = sampler.OutOfAttempts
pub type Fraction = lottery.Fraction

// A description of where points may fall. Call `prepare` to draw from it.
pub type Region { shape: Shape }

// A solid box along the axes, between any two opposite corners.
pub fn box(corner: Point, opposite: Point) -> Region fails Problem {
  check_points([corner, opposite])
  Region { shape: :box(corner.min(opposite), corner.max(opposite)) }
}

pub fn ball(center: Point, radius: F64) -> Region fails Problem {
  ellipsoid(center, vec3(radius, radius, radius))
}

// A solid ellipsoid, with a radius along each axis.
pub fn ellipsoid(center: Point, radii: Point) -> Region fails Problem {
  check_points([center, radii])
  if radii.x < 0.0 or radii.y < 0.0 or radii.z < 0.0 { fail :negative_radius }
  Region { shape: :ellipsoid(center, radii) }
}

// Does the work that all requests share.
pub fn Region.prepare(self) -> Sampler fails Problem {
  if not (@shape.magnitude() <= max_coordinate) { fail :too_large }
  sampler.prepare(@shape.elements()) else fail :zero_size
}

fn check_points(points: [Point]) fails Problem {
  if not points.all(point => point.is_finite()) { fail :not_finite }
}
