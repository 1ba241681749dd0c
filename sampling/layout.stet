// Elements, indexed so that it's quick to tell which of them a point belongs to.

import ../geometry/element { Element }
import ../geometry/measures { Bounds, Point }
import ../geometry/rounding { gap_of }
import ../geometry/shape { Part }
import ./box_index { BoxIndex, do_meet }
import ./roles { Role, are_mask_heads_of, first_source, is_left, is_source, mask_heads_of, owner }

// One of the caller's shapes. geometry/rounding.stet says what its rounding and its margin are.
pub data Piece { term: Size, rounding: F64, margin: F64, parts: List<Part> }

// An element, and where in the region it came from.
pub data Patch {
  element: Element,
  term: Size,
  piece: Size,
  part: Size?,
  rounding: F64,
  margin: F64,
}

pub type Layout {
  // These are in the order of their pieces, and so of their terms.
  pub readonly patches: List<Patch>,
  pub readonly roles: List<Role>,
  // For each term, the first term of the nearest mask that it's `within`.
  pub readonly mask_heads: List<Size>,
  pub readonly has_cutters_or_masks: Bool,
  pub readonly pieces: ProofOnly<List<Piece>>,
  index: BoxIndex,
}
  claim are_patches_of(@patches, @pieces)
  claim are_mask_heads_of(@mask_heads, @roles)
  claim @has_cutters_or_masks == any role in @roles { role is not :kept }
  claim @index.boxes.size == @patches.size
  claim every i, patch in @patches { identical(@index.boxes[i], patch.box()) }

// The patches that hold a point. One is reused for many searches, so that they don't allocate.
pub data Hits { patches: List<Int> = [], terms: List<Size> = [] }

fn Patch.box(self) -> Bounds { @element.bounds().expand(gap_of(@margin)) }

fn box_around(point: Point, margin: F64) -> Bounds {
  Bounds { low: point, high: point }.expand(gap_of(margin))
}

// Whether a patch holds a point that may be `margin` from where it should be.
pub spec fn is_held(patch: Patch, point: Point, margin: F64) -> Bool {
  opaque

  do_meet(patch.box(), box_around(point, margin)) and is_on(patch, point, margin)
}

spec fn is_on(patch: Patch, point: Point, margin: F64) -> Bool {
  opaque

  patch.element.holds(point, gap_of(max(margin, patch.margin)))
}

fn Patch.holds(self, point: Point, margin: F64) -> Bool {
  claim result == is_on(self, point, margin)

  @element.holds(point, gap_of(max(margin, @margin)))
}

// Whether a point is more than the margin off a curve or a surface. Two patches that hold a point
// and aren't clear of it are sure to overlap each other.
pub fn Patch.is_clear_of(self, point: Point) -> Bool {
  claim result == is_clear(self, point)

  @element.foot(point) is some(foot) and (foot - point).length() > @margin
}

pub spec fn is_clear(patch: Patch, point: Point) -> Bool {
  opaque

  patch.element.foot(point) is some(foot) and (foot - point).length() > patch.margin
}

// The patches that hold a point, in order, as a search of them all would find them.
pub spec fn Layout.holders(self, point: Point, margin: F64, drawn: Int?) -> [Int] {
  opaque

  claim result.strictly_sorted((a, b) => a < b)
  claim every index in result { 0 <= index < @patches.size }
  claim every index, patch in @patches {
    result.has(index) == (index == drawn or is_held(patch, point, margin))
  }

  range_list(0, @patches.size)
    .filter(index => index == drawn or is_held(@patches[index], point, margin))
}

pub spec fn Layout.terms_of(self, indexes: [Int]) -> [Size] {
  indexes.map(index => @patches.get(index)?.term else 0)
}

// Whether the patches are the pieces' parts, all of them and no others, each with the right labels.
pub spec fn are_patches_of(patches: [Patch], pieces: [Piece]) -> Bool {
  opaque

  (every patch in patches { is_in_pieces(patch, pieces) }) and every number, piece in pieces {
    every part in piece.parts {
      any patch in patches { is_patch_of(patch, number, piece, part) }
    }
  }
}

pub spec fn is_in_pieces(patch: Patch, pieces: [Piece]) -> Bool {
  pieces.get(patch.piece) is some(piece)
    and any part in piece.parts { is_patch_of(patch, patch.piece, piece, part) }
}

pub spec fn is_patch_of(patch: Patch, number: Int, piece: Piece, part: Part) -> Bool {
  identical(patch.element, part.element)
    and identical(patch.rounding, piece.rounding)
    and identical(patch.margin, piece.margin)
    and patch.term == piece.term
    and patch.piece == number
    and patch.part == part.number
}

pub fn Layout.new(pieces: [Piece], take roles: List<Role>) -> Layout {
  claim result.roles == roles and identical(result.pieces, pieces)

  var patches = List<Patch>()
  for piece, Piece { term, rounding, margin, parts } in pieces {
    spec before = patches
    for at, part in parts {
      invariant patches.size == before.size + at and identical(patches[..before.size], before)

      patches.push(Patch {
        element: part.element,
        term,
        piece,
        part: part.number,
        rounding,
        margin,
      })
    }
  }

  index = BoxIndex.new(patches.map(patch => patch.box()))
  has_cutters_or_masks = roles.any(role => role is not :kept)
  mask_heads = mask_heads_of(roles)
  Layout { patches, roles, mask_heads, has_cutters_or_masks, pieces: proof_only(pieces), index }
}

pub fn Layout.has_within(self) -> Bool { @roles.any(role => role is :masks(_, _)) }

pub fn Layout.patches_of(self, term: Size) -> [Patch] {
  from = @patches.partition_point(patch => patch.term < term)
  @patches[from..@patches.partition_point(patch => patch.term <= term)]
}

pub fn Layout.widest_margin_in(self, bounds: Bounds) -> F64 {
  var near = List<Int>(), widest = 0.0
  @index.find(bounds, edit near)
  for index in near { widest = max(widest, @patches[index].margin) }
  widest
}

// Finds the patches that hold a point, which may be `margin` from where it should be. If it was
// drawn from one of them, that one holds it whatever rounding did.
pub fn Layout.find(self, point: Point, margin: F64, drawn: Int?, edit hits: Hits) {
  proved require if drawn is some(index) { 0 <= index < @patches.size }

  claim hits.patches == @holders(point, margin, drawn)

  @index.find(box_around(point, margin), edit hits.patches)
  hits.patches.retain(index => index != drawn and @patches[index].holds(point, margin))

  prove every index, patch in @patches {
    hits.patches.has(index) == (index != drawn and is_held(patch, point, margin))
  }

  if drawn is some(index) { hits.patches.push(index) }
  hits.patches.sort()
  hits.patches.dedup()
  prove every index in hits.patches { 0 <= index < @patches.size }
  prove every index, patch in @patches {
    hits.patches.has(index) == (index == drawn or is_held(patch, point, margin))
  }

  proof same_members_sorted(hits.patches, @holders(point, margin, drawn), (a, b) => a < b)
}

// Replaces `found` with the patches whose boxes are near a point, in any order.
pub fn Layout.find_near(self, point: Point, margin: F64, edit found: List<Int>) {
  claim every index in found { 0 <= index < @patches.size }
  claim every index, patch in @patches { found.has(index) == is_near(patch, point, margin) }

  @index.find(box_around(point, margin), edit found)
}

pub spec fn is_near(patch: Patch, point: Point, margin: F64) -> Bool {
  do_meet(patch.box(), box_around(point, margin))
}

// Returns the one term that the point belongs to, or none if it's outside the region. Drawing it
// from any other is a miss, which is what makes an overlap count once.
pub fn Layout.owner(self, edit hits: Hits) -> Size? {
  claim hits.patches == old hits.patches
  claim result == first_source(@roles, @terms_of(hits.patches))

  @list_terms(edit hits)
  owner(@roles, @mask_heads, hits.terms)
}

// Whether a term is kept, holds the point and isn't cut away there.
pub fn Layout.leaves(self, term: Size, edit hits: Hits) -> Bool {
  claim hits.patches == old hits.patches
  claim result == is_source(@roles, @terms_of(hits.patches), 0, term)

  @list_terms(edit hits)
  is_left(@roles, @mask_heads, hits.terms, term)
}

fn Layout.list_terms(self, edit hits: Hits) {
  claim hits.patches == old hits.patches and hits.terms == @terms_of(hits.patches)

  hits.terms.clear()
  for index in hits.patches { hits.terms.push(@patches[index].term) }
}
