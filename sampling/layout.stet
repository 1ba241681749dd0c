// A region's elements, indexed so that it's quick to tell which of them a point belongs to.

import extra/space/bvh
import ../geometry/element { Element }
import ../geometry/measures { Bounds, Point }
import ../geometry/shape { Shape }
import ./roles { Role, owner }

// An element, and where in the region it came from.
pub data Patch { element: Element, piece: Size, part: Size? }

// How far rounding may move a point off its shape, relative to the shape's coordinates.
const rounding = 64.0 * F64.epsilon()

pub type Layout {
  // These are in the order of their pieces.
  pub readonly patches: List<Patch>,
  roles: List<Role>,
  // For each piece, how far off it a point may be. Two pieces coincide where the gap between them
  // is within the sum of their margins.
  margins: List<F64>,
  tree: bvh.Tree,
}

// What was found at a point. One is reused for many searches, so that they don't allocate.
pub type Hits { patches: List<Int> = [], terms: List<Size> = [] }

pub fn Hits.new() -> Hits { Hits {} }

pub fn Layout.new(shapes: [Shape], take roles: List<Role>, tolerance: F64) -> Layout {
  var patches = List<Patch>()
  for piece, shape in shapes {
    for part in shape.parts() {
      patches.push(Patch { element: part.element, piece, part: part.number })
    }
  }

  margins = shapes.map(shape => rounding * shape.magnitude() + tolerance / 2.0)
  tree = bvh.new(patches.map(patch => patch.element.bounds().expand(margins[patch.piece])))
  Layout { patches, roles, margins, tree }
}

pub fn Layout.is_kept(self, patch: Patch) -> Bool { @roles[patch.piece] is :kept }

// Whether a point that was drawn from a patch belongs to it. Each point of the region belongs to
// exactly one of the patches that hold it, which is what makes an overlap count once.
pub fn Layout.owns(self, drawn: Int, point: Point, edit hits: Hits) -> Bool {
  margin = @margins[@patches[drawn].piece]
  @tree.query_box(Bounds { low: point, high: point }.expand(margin), edit hits.patches)

  // The patch that was drawn from holds the point, whatever rounding did to it.
  hits.patches.retain(index => {
    patch = @patches[index]
    index != drawn and patch.element.holds(point, margin + @margins[patch.piece])
  })

  hits.patches.push(drawn)
  hits.patches.sort()

  hits.terms.clear()
  for index in hits.patches { hits.terms.push(@patches[index].piece) }
  term = owner(@roles, hits.terms) else return false
  hits.patches.first_where(index => @patches[index].piece == term) == drawn
}
