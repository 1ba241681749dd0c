// Decides whether a point of a curve or a surface is within a mask of higher dimension.

import ../geometry/measures { Bounds, Point }
import ../geometry/shape { Part }
import ./layout { reach }
import ./roles { Role }
import ./term { Term }
import ./territory { Territory }

pub type Mask { pub readonly territory: Territory, tolerance: F64 }

pub fn Mask.new(terms: [Term], roles: [Role], tolerance: F64) -> Mask {
  Mask { territory: Territory.new(terms, roles, tolerance), tolerance }
}

// Returns the part that stands in for the mask, unless it has zero size. The tolerance is left out,
// since a search adds it.
pub fn Mask.zone(self) -> List<Part> {
  layout = @territory.layout
  var bounds = Bounds.empty()
  for patch in layout.patches {
    if layout.roles[patch.term] is :kept {
      bounds = bounds.union(patch.element.bounds().expand(reach(patch.margin) - @tolerance))
    }
  }

  if bounds.is_empty() { [] } else { [Part { element: :zone(bounds) }] }
}

// The point may be `margin` from where it should be.
pub fn Mask.holds(self, point: Point, margin: F64) -> Bool { @territory.contains(point, margin) }
