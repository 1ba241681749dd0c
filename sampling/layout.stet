// A region's elements, indexed so that it's quick to tell which of them a point belongs to.

import extra/space/bvh
import ../geometry/element { Element }
import ../geometry/measures { Bounds, Point }
import ../geometry/shape { Shape }
import ./roles { Role, owner }

// An element, and where in the region it came from.
pub data Patch { element: Element, piece: Size }

pub type Layout {
  // These are in the order of their pieces.
  pub readonly patches: List<Patch>,
  roles: List<Role>,
  tree: bvh.Tree,
}

// What was found at a point. One is reused for many searches, so that they don't allocate.
pub type Hits { patches: List<Int> = [], terms: List<Size> = [] }

pub fn Hits.new() -> Hits { Hits {} }

pub fn Layout.new(shapes: [Shape], take roles: List<Role>) -> Layout {
  var patches = List<Patch>()
  for piece, shape in shapes {
    for element in take shape.elements() { patches.push(Patch { element, piece }) }
  }

  tree = bvh.new(patches.map(patch => patch.element.bounds()))
  Layout { patches, roles, tree }
}

pub fn Layout.is_kept(self, patch: Patch) -> Bool { @roles[patch.piece] is :kept }

// Whether a point that was drawn from a patch belongs to it. Each point of the region belongs to
// exactly one of the patches that hold it, which is what makes an overlap count once.
pub fn Layout.owns(self, drawn: Int, point: Point, edit hits: Hits) -> Bool {
  @tree.query_box(Bounds { low: point, high: point }, edit hits.patches)

  // The patch that was drawn from holds the point, whatever rounding did to it.
  hits.patches.retain(index => index != drawn and @patches[index].element.holds(point))
  hits.patches.push(drawn)
  hits.patches.sort()

  hits.terms.clear()
  for index in hits.patches { hits.terms.push(@patches[index].piece) }
  term = owner(@roles, hits.terms) else return false
  hits.patches.first_where(index => @patches[index].piece == term) == drawn
}
