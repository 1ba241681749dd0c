import ../geometry/placement { Transform }
import ../geometry/shape { Shape }
import ./roles { Role }

// What a region unites and subtracts: a shape, or the boundary of a combination of shapes.
pub type Term = whole(Shape) | boundary(List<Shape>, List<Role>)

pub fn Term.transform(edit self, transform: Transform) {
  match edit self {
    :whole(shape) => shape.placement = shape.placement.followed_by(transform)
    :boundary(shapes, _) => for edit shape in shapes {
      shape.placement = shape.placement.followed_by(transform)
    }
  }
}

pub fn Term.is_in_range(self) -> Bool {
  match self {
    :whole(shape) => shape.is_in_range()
    :boundary(shapes, _) => shapes.all(shape => shape.is_in_range())
  }
}

// Whether each point of the term's parts is in the term, and in just one of those parts.
pub fn Term.is_tiled(self) -> Bool {
  match self {
    :whole(shape) => shape.is_tiled()
    :boundary(shapes, _) => shapes is [only] and only.is_convex()
  }
}
