import ../geometry/placement { Transform }
import ../geometry/shape { Shape, dimension_of }
import ./roles { Role }

// What a region combines: a shape, the boundary of a combination of shapes, or a mask that's a
// whole region of a higher dimension. So terms nest at most three deep.
pub type Term =
  | whole(Shape)
  | boundary(List<Shape>, List<Role>)
  | higher_mask(List<Term>, List<Role>)

pub spec fn shapes_of(term: Term) -> [Shape] {
  match term {
    :whole(shape) => [shape]
    :boundary(shapes, _) => shapes
    :higher_mask(terms, _) => shapes_in(terms, terms.size)
  }
}

// The shapes of the first `count` terms.
spec fn shapes_in(terms: [Term], count: Int) -> [Shape] {
  if 0 < count <= terms.size {
    shapes_in(terms, count - 1) + shapes_of(terms[count - 1])
  } else {
    []
  }
}

pub fn Term.shape_count(self) -> Int {
  claim result == shapes_of(self).size

  match self {
    :whole(_) => 1
    :boundary(shapes, _) => shapes.size
    :higher_mask(terms, _) => {
      var count = 0
      for done, inner in terms {
        invariant count == shapes_in(terms, done).size

        count += inner.shape_count()
      }

      count
    }
  }
}

// How many shapes the terms before this one have, which is the number of its first piece.
pub spec fn shapes_before(terms: [Term], term: Int) -> Int {
  claim result >= 0

  if 0 < term <= terms.size {
    shapes_before(terms, term - 1) + shapes_of(terms[term - 1]).size
  } else {
    0
  }
}

pub spec fn has_dimension(term: Term, dimension: Int) -> Bool {
  match term {
    :whole(shape) => dimension_of(shape.form) == dimension
    :boundary(shapes, _) => dimension < 3
      and every shape in shapes { dimension_of(shape.form) == dimension + 1 }
    :higher_mask(terms, _) => any higher in dimension + 1..4 {
      every inner in terms { has_dimension(inner, higher) }
    }
  }
}

// Whether `within` was used on the region, or on what one of its boundaries encloses.
pub spec fn has_within(terms: [Term], roles: [Role]) -> Bool {
  (any role in roles { role is :masks(_, _) }) or any term in terms {
    term is :boundary(_, inner) and any role in inner { role is :masks(_, _) }
  }
}

// Whether `after` is `before` with each of its shapes transformed, and nothing else changed.
pub spec fn is_moved(after: Term, before: Term, transform: Transform) -> Bool {
  match before {
    :whole(shape) => after is :whole(moved) and is_shape_moved(moved, shape, transform)
    :boundary(shapes, roles) => after is :boundary(moved, same_roles)
      and same_roles == roles
      and moved.size == shapes.size
      and every i in 0..shapes.size { is_shape_moved(moved[i], shapes[i], transform) }
    :higher_mask(terms, roles) => after is :higher_mask(moved, same_roles)
      and same_roles == roles
      and moved.size == terms.size
      and every i in 0..terms.size { is_moved(moved[i], terms[i], transform) }
  }
}

spec fn is_shape_moved(after: Shape, before: Shape, transform: Transform) -> Bool {
  identical(after.form, before.form)
    and identical(after.placement, before.placement.followed_by(transform))
}

pub fn Term.transform(edit self, transform: Transform) {
  claim terminates
  claim is_moved(self, old self, transform)

  match edit self {
    :whole(shape) => shape.placement = shape.placement.followed_by(transform)
    :boundary(shapes, _) => for edit shape in shapes {
      shape.placement = shape.placement.followed_by(transform)
    }
    // allow(deep-input): each level has a higher dimension.
    :higher_mask(terms, _) => for edit inner in terms { inner.transform(transform) }
  }
}

pub fn Term.is_in_range(self) -> Bool {
  claim result == every shape in shapes_of(self) { shape.is_in_range() }

  match self {
    :whole(shape) => shape.is_in_range()
    :boundary(shapes, _) => shapes.all(shape => shape.is_in_range())
    :higher_mask(terms, _) => {
      var are_all = true
      for done, inner in terms {
        invariant are_all == every shape in shapes_in(terms, done) { shape.is_in_range() }

        if not inner.is_in_range() { are_all = false }
      }

      are_all
    }
  }
}

pub fn Term.is_solid(self) -> Bool { self is :whole(shape) and shape.is_solid() }

// Whether each point of the term's parts is in the term, and in just one of those parts.
pub fn Term.is_tiled(self) -> Bool {
  match self {
    :whole(shape) => shape.is_tiled()
    :boundary(shapes, _) => shapes is [only] and only.is_convex()
    :higher_mask(_, _) => false
  }
}
