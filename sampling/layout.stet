// Elements, indexed so that it's quick to tell which of them a point belongs to.

import extra/space/bvh
import ../geometry/element { Element }
import ../geometry/measures { Bounds, Point }
import ../geometry/shape { Part }
import ./roles { Role, owner }

// One of the caller's shapes. A point may be `margin` off it, and two pieces coincide where the gap
// between them is within twice the larger of their margins.
pub data Piece { term: Size, margin: F64, parts: List<Part> }

// An element, and where in the region it came from.
pub data Patch { element: Element, term: Size, piece: Size, part: Size?, margin: F64 }

pub type Layout {
  // These are in the order of their pieces, and so of their terms.
  pub readonly patches: List<Patch>,
  pub readonly roles: List<Role>,
  tree: bvh.Tree,
}

// The patches that hold a point. One is reused for many searches, so that they don't allocate.
pub data Hits { patches: List<Int> = [], terms: List<Size> = [] }

// Returns the widest gap that a margin closes.
pub fn reach(margin: F64) -> F64 { 2.0 * margin }

pub fn Layout.new(pieces: [Piece], take roles: List<Role>) -> Layout {
  var patches = List<Patch>()
  for piece, Piece { term, margin, parts } in pieces {
    for part in parts {
      patches.push(Patch { element: part.element, term, piece, part: part.number, margin })
    }
  }

  tree = bvh.new(patches.map(patch => patch.element.bounds().expand(reach(patch.margin))))
  Layout { patches, roles, tree }
}

// Finds the patches that hold a point, which may be `margin` from where it should be. If it was
// drawn from one of them, that one holds it whatever rounding did.
pub fn Layout.find(self, point: Point, margin: F64, drawn: Int?, edit hits: Hits) {
  @tree.query_box(Bounds { low: point, high: point }.expand(reach(margin)), edit hits.patches)
  hits.patches.retain(index => {
    patch = @patches[index]
    index != drawn and patch.element.holds(point, reach(max(margin, patch.margin)))
  })

  if drawn is some(index) { hits.patches.push(index) }
  hits.patches.sort()
}

// Returns the one term that the point belongs to, or none if it's outside the region. Drawing it
// from any other is a miss, which is what makes an overlap count once.
pub fn Layout.owner(self, edit hits: Hits) -> Size? {
  hits.terms.clear()
  for index in hits.patches { hits.terms.push(@patches[index].term) }
  owner(@roles, hits.terms)
}
