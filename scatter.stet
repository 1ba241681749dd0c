// Draws uniform random points inside or on shapes and their combinations.
//
//     sampler = scatter.ball(vec3(0.0, 0.0, 0.0), 1.0).prepare()
//     var rng = random.new(7)
//     for sample in sampler.sample(edit rng, 100) { Console.print("{sample.point}") }

pub module

import vectors { vec2, vec3 }
import ./geometry/grid { Grid }
import ./geometry/measures { Triangle }
import ./geometry/shape { Form, Shape, dimension_of, share_a_plane }
import ./geometry/solid_mesh { corners_of, is_closed, uncanceled }
import ./geometry/placement
import ./problem
import ./sampling/term { Term, has_dimension, has_within, is_moved, shapes_of }
import ./sampling/territory { Territory, only_within_narrows }
import ./sampling/lottery
import ./sampling/roles { Role, intersect, is_joined, subtract, unite }
import ./sampling/sampler

pub type Point = measures.Point

// A point in the plane z = 0, where flat shapes lie.
pub type FlatPoint = measures.FlatPoint

// This is extra/space's Affine.
pub type Transform = placement.Transform
pub type Problem = problem.Problem
pub type Sampler = sampler.Sampler
pub type Sample = sampler.Sample
pub type OutOfAttempts = sampler.OutOfAttempts
pub type Fraction = lottery.Fraction

// This is 1 for curves, 2 for flat shapes and other surfaces, and 3 for solids.
pub type Dimension = Int where 1 <= it <= 3

// A description of where points may fall. Call `prepare` to draw from it.
pub type Region { pub readonly dimension: Dimension, terms: List<Term>, roles: List<Role> }
  claim @terms.size == @roles.size
  claim @roles.first() == :kept
  // No points come from a mask of higher dimension.
  claim every i, term in @terms {
    if term is :higher_mask(_, _) { @roles[i] != :kept }
  }
  // No region mixes dimensions, however it was built.
  claim every term in @terms { has_dimension(term, @dimension) }

// Returns none unless the region is one shape that's kept.
spec fn Region.lone_form(self) -> Form? {
  if @roles == [:kept] and @terms is [:whole(shape)] { shape.form } else { none }
}

// Whether each triangle has the caller's number, and the vertices that the caller named.
spec fn is_looked_up(found: [Triangle], vertices: [Point], triangles: [[Int; 3]]) -> Bool {
  found.size == triangles.size and every number, indexes in triangles {
    every corner in 0..3 {
      identical(vertices.get(indexes[corner]), found[number][corner])
    }
  }
}

fn region_of(dimension: Dimension, take form: Form) -> Region {
  proved require dimension == dimension_of(form)

  claim identical(result.lone_form(), form)

  Region { dimension, terms: [:whole(Shape.new(form))], roles: [:kept] }
}

pub fn segment(from: Point, to: Point) -> Region fails Problem { polyline([from, to]) }

// The segments from each point to the next.
pub fn polyline(points: [Point]) -> Region fails Problem {
  claim if succeeds {
    result.lone_form() is some(:polyline(kept)) and identical(kept, points)
  }

  check_points(points)
  region_of(1, :polyline(points))
}

pub fn disk(center: FlatPoint, radius: F64) -> Region fails Problem {
  ellipse(center, vec2(radius, radius))
}

pub fn circle(center: FlatPoint, radius: F64) -> Region fails Problem {
  disk(center, radius).boundary()
}

// A filled ellipse, with a radius along each axis.
pub fn ellipse(center: FlatPoint, radii: FlatPoint) -> Region fails Problem {
  check_round(Point.of(center, 0.0), Point.of(radii, 0.0))
  region_of(2, :ellipse(center, radii))
}

// A filled rectangle along the axes, between any two opposite corners.
pub fn rectangle(corner: FlatPoint, opposite: FlatPoint) -> Region fails Problem {
  polygon([corner, vec2(opposite.x, corner.y), opposite, vec2(corner.x, opposite.y)])
}

// All that the outline winds around, apart from what any hole does. Each ring closes by itself, may
// run either way, and may cross itself or the others.
pub fn polygon(outline: [FlatPoint], holes: [List<FlatPoint>] = []) -> Region fails Problem {
  var rings: List<List<FlatPoint>> = [outline]
  rings.extend(holes)
  if not rings.all(ring => ring.all(point => point.is_finite())) { fail :not_finite }
  region_of(2, :polygon(rings))
}

// Any triangles, each given as three indexes into `vertices`. They may be open, repeated or
// overlapping.
pub fn mesh_surface(vertices: [Point], triangles: [[Int; 3]]) -> Region fails Problem {
  claim if succeeds {
    result.lone_form() is some(:mesh_surface(found)) and is_looked_up(found, vertices, triangles)
  }

  region_of(2, :mesh_surface(look_up(vertices, triangles)))
}

// A solid box along the axes, between any two opposite corners.
pub fn box(corner: Point, opposite: Point) -> Region fails Problem {
  check_points([corner, opposite])
  region_of(3, :box(corner.min(opposite), corner.max(opposite)))
}

pub fn ball(center: Point, radius: F64) -> Region fails Problem {
  ellipsoid(center, vec3(radius, radius, radius))
}

pub fn sphere(center: Point, radius: F64) -> Region fails Problem {
  ball(center, radius).boundary()
}

// A solid ellipsoid, with a radius along each axis.
pub fn ellipsoid(center: Point, radii: Point) -> Region fails Problem {
  check_round(center, radii)
  region_of(3, :ellipsoid(center, radii))
}

// The inside of a closed mesh, whose triangles all face outward or all face inward. Its shells may
// overlap, and one that faces the other way is a cavity. Two triangles that have the same corners
// and face opposite ways cancel.
pub fn mesh_solid(vertices: [Point], triangles: [[Int; 3]]) -> Region fails Problem {
  claim if succeeds {
    result.lone_form() is some(:mesh_solid(kept, _)) and is_looked_up(kept, vertices, triangles)
  }

  found = look_up(vertices, triangles)
  corners = corners_of(found)

  // A ray that left through a gap would take what's inside for outside, and the other way around.
  if not is_closed(corners) { fail :open_mesh }
  region_of(3, :mesh_solid(found, uncanceled(corners)))
}

// The points that are in either region. Where they overlap, a point is labeled with a piece of this
// one.
pub fn Region.union(take self, take other: Region) -> Region fails Problem {
  claim fails == (old @dimension != old other.dimension)
  claim if succeeds { result.dimension == old @dimension }
  claim if succeeds { is_joined(result.roles, old @roles, old other.roles, :kept) }
  claim if succeeds { identical(result.terms, old @terms + old other.terms) }

  if @dimension != other.dimension { fail :mixed_dimensions }
  unite(edit @roles, other.roles)
  @terms.append(take other.terms)
  self
}

// The points of this region that aren't in the other.
pub fn Region.minus(take self, take other: Region) -> Region fails Problem {
  claim fails == (old @dimension != old other.dimension)
  claim if succeeds { result.dimension == old @dimension }
  claim if succeeds {
    is_joined(result.roles, old @roles, old other.roles, :cuts(0, old @roles.size))
  }

  claim if succeeds { identical(result.terms, old @terms + old other.terms) }

  if @dimension != other.dimension { fail :mixed_dimensions }
  subtract(edit @roles, other.roles)
  @terms.append(take other.terms)
  self
}

// The part of this region that's in the mask, which may be of a higher dimension. Points keep the
// labels that they have in this region.
pub fn Region.within(take self, take mask: Region) -> Region fails Problem {
  claim fails == (old @dimension > old mask.dimension)
  claim if succeeds {
    is_masked(result, old self, old mask, :masks(0, old @roles.size))
  }

  if @dimension > mask.dimension { fail :mixed_dimensions }
  (added, their_roles) = mask.lowered_to(@dimension)
  intersect(edit @roles, their_roles)
  @terms.append(added)
  self
}

// The part of this region that isn't `within` the mask.
pub fn Region.outside(take self, take mask: Region) -> Region fails Problem {
  claim fails == (old @dimension > old mask.dimension)
  claim if succeeds {
    is_masked(result, old self, old mask, :cuts(0, old @roles.size))
  }

  if @dimension > mask.dimension { fail :mixed_dimensions }
  (added, their_roles) = mask.lowered_to(@dimension)
  subtract(edit @roles, their_roles)
  @terms.append(added)
  self
}

// A mask of higher dimension becomes a single term.
fn Region.lowered_to(take self, dimension: Dimension) -> (List<Term>, List<Role>) {
  proved require dimension <= @dimension

  if dimension == @dimension { return (take @terms, take @roles) }
  ([:higher_mask(take @terms, take @roles)], [:kept])
}

// Whether `masked` has the region's terms and then the mask's, which play this role.
spec fn is_masked(masked: Region, region: Region, mask: Region, role: Role) -> Bool {
  masked.dimension == region.dimension
    and if mask.dimension == region.dimension {
      is_joined(masked.roles, region.roles, mask.roles, role)
        and identical(masked.terms, region.terms + mask.terms)
    } else {
      is_joined(masked.roles, region.roles, [:kept], role)
        and identical(masked.terms, region.terms + [Term.higher_mask(mask.terms, mask.roles)])
    }
}

// The surface of a solid, or the edge of flat shapes that lie in one plane. That includes the walls
// of holes and cuts, and leaves out what's buried where pieces overlap or touch.
pub fn Region.boundary(take self) -> Region fails Problem {
  claim if succeeds { result.dimension == old @dimension - 1 }
  claim if old @dimension == 3 { succeeds }

  // It encloses the same shapes, in the same order and with the same roles.
  claim if succeeds {
    result.roles == [:kept]
      and result.terms is [:boundary(enclosed, inner_roles)]
      and inner_roles == old @roles
      and enclosed.size == old @terms.size
      and every i, term in old @terms { term is :whole(shape) and identical(enclosed[i], shape) }
  }

  var shapes = List<Shape>()
  for term in take @terms {
    :whole(shape) = take term else fail :no_boundary
    shapes.push(shape)
  }

  if @dimension == 1 or (@dimension == 2 and not share_a_plane(shapes)) { fail :no_boundary }
  Region { dimension: @dimension - 1, terms: [:boundary(shapes, take @roles)], roles: [:kept] }
}

// The region after it's been moved, turned, mirrored, stretched or sheared. Points are uniform on
// the result, which they wouldn't be if the transform were applied to points of a curve or a
// surface.
pub fn Region.transformed(take self, transform: Transform) -> Region fails Problem {
  claim if succeeds {
    result.dimension == old @dimension and result.roles == old @roles
  }

  claim if succeeds {
    result.terms.size == old @terms.size
      and every i, term in old @terms { is_moved(result.terms[i], term, transform) }
  }

  axes = transform.linear
  check_points([axes.x, axes.y, axes.z, transform.at])

  // Flattening would lay what was subtracted on top of what was kept.
  if axes.inverse() is none { fail :flattening_transform }
  for edit term in @terms { term.transform(transform) }
  self
}

// Does the work that all requests share.
//
// Curves or surfaces overlap where only rounding keeps them apart. If the data is less exact than
// an F64, as in a mesh that was saved as F32s, `tolerance` is a further gap to ignore.
//
// With a `step` above 0, each coordinate of a point is snapped to the nearest multiple of it, and
// an attempt misses if that takes its point out of the region. Only solids and flat shapes take
// one, and each flat shape that's kept has to lie in one of the grid's planes.
pub fn Region.prepare(self, tolerance: F64 = 0.0, step: F64 = 0.0) -> Sampler fails Problem {
  claim if succeeds { sampler.is_made_of(result, @terms, @roles, tolerance) }
  claim if succeeds { tolerance.is_finite() and tolerance >= 0.0 }
  claim if succeeds {
    every term in @terms {
      every shape in shapes_of(term) { shape.is_in_range() }
    }
  }

  // It snaps exactly if it's given a step, and to that step.
  claim if succeeds { step.is_finite() and step >= 0.0 }
  claim if succeeds {
    if sampler.step_of(result) is some(own) { step > 0.0 and own == step } else { step == 0.0 }
  }

  claim if succeeds and step > 0.0 { keeps_only_solids_or_flats(@terms, @roles) }
  claim if fails Problem(problem) and problem is :cannot_snap {
    step > 0.0 and not keeps_only_solids_or_flats(@terms, @roles)
  }

  claim if fails Problem(problem) and problem is :off_grid(_) { step > 0.0 }

  // Only `within` may leave a part of a kept shape out of the draw.
  claim if not has_within(@terms, @roles) {
    (if succeeds { sampler.draws_every_part(result, @terms, @roles) })
      and if fails Problem(problem) and problem is :zero_size {
        not sampler.has_kept_part(@terms, @roles)
      }
  }

  if not (tolerance.is_finite() and step.is_finite()) { fail :not_finite }
  if tolerance < 0.0 { fail :negative_tolerance }
  if step < 0.0 { fail :negative_step }
  if step > 0.0 and not @can_snap() { fail :cannot_snap }
  if not @terms.all(term => term.is_in_range()) { fail :too_large }
  whole = Territory.new(@terms, @roles, tolerance)
  proof only_within_narrows(whole, @terms, @roles, tolerance)
  territory = whole.narrowed(@dimension == 3, tolerance)
  proof if not has_within(@terms, @roles) {
    sampler.no_part_is_left_out(territory, @terms, @roles, tolerance)
  }

  grid: Grid? = if step > 0.0 { Grid.new(step) } else { none }
  if grid is some(own) and territory.find_off_grid(own) is some(piece) { fail :off_grid(piece) }

  sampler.prepare(territory, grid) else fail :zero_size
}

fn Region.can_snap(self) -> Bool {
  every i, term in @terms {
    @roles[i] != :kept or (term is :whole(shape) and (shape.is_solid() or shape.is_flat()))
  }
}

spec fn keeps_only_solids_or_flats(terms: [Term], roles: [Role]) -> Bool {
  every i, term in terms {
    roles.get(i) != :kept
      or (term is :whole(shape) and shape.form is not (:polyline(_) | :mesh_surface(_)))
  }
}

fn check_points(points: [Point]) fails Problem {
  if not points.all(point => point.is_finite()) { fail :not_finite }
}

fn check_round(center: Point, radii: Point) fails Problem {
  check_points([center, radii])
  if radii.x < 0.0 or radii.y < 0.0 or radii.z < 0.0 { fail :negative_radius }
}

fn look_up(vertices: [Point], triangles: [[Int; 3]]) -> List<Triangle> fails Problem {
  claim if succeeds { is_looked_up(result, vertices, triangles) }

  check_points(vertices)
  var found = List<Triangle>()
  for number, [a, b, c] in triangles {
    if not [a, b, c].all(index => 0 <= index < vertices.size) { fail :missing_vertex(number) }
    found.push([vertices[a], vertices[b], vertices[c]])
  }

  found
}
