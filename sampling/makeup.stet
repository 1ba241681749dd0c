// How a territory stands for a region's terms. `Territory.new` is proved to build it that way.

part of territory

pub spec fn Territory.is_made_of(self, terms: [Term], roles: [Role], tolerance: F64) -> Bool {
  @layout.roles == roles
    and @layout.pieces.size == shapes_before(terms, terms.size)
    and has_pieces(@layout.pieces, terms, terms.size, tolerance)
    and @interiors.size == terms.size
    and (every term in 0..terms.size { is_interior_of(@interiors[term], terms, term, tolerance) })
    and has_higher_masks_of(@higher_masks, terms, terms.size, tolerance)
    and @is_tiled == (terms is [only] and only.is_tiled())
}

pub spec fn Territory.has_same_makeup(self, other: Territory) -> Bool {
  identical(self, Territory { ..other, within_windows: @within_windows })
}

// Whether these are just the masks of the first `count` terms, each made of its own terms.
spec fn has_higher_masks_of(
  higher_masks: Map<Size, HigherMask>,
  terms: [Term],
  count: Int,
  tolerance: F64,
) -> Bool {
  opaque

  (every term, _ in higher_masks { term < count and terms.get(term) is some(:higher_mask(_, _)) })
    and every term, content in terms {
      if term < count and content is :higher_mask(inner, roles) {
        Size.of(term) is some(key)
          and higher_masks.get(key) is some(mask)
          and mask.territory.is_made_of(inner, roles, tolerance)
      }
    }
}

// Whether each shape of the first `count` terms has its piece, numbered from left to right. Those
// of a mask of higher dimension only take up their numbers.
spec fn has_pieces(pieces: [Piece], terms: [Term], count: Int, tolerance: F64) -> Bool {
  every term in 0..min(count, terms.size) {
    every index, shape in shapes_of(terms[term]) {
      pieces.get(shapes_before(terms, term) + index) is some(piece)
        and if terms[term] is :higher_mask(_, _) {
          piece.term == term
        } else {
          is_piece_of(piece, shape, term, terms[term] is :boundary(_, _), tolerance)
        }
    }
  }
}

spec fn is_piece_of(piece: Piece, shape: Shape, term: Int, is_rim: Bool, tolerance: F64) -> Bool {
  opaque

  piece.term == term
    and identical(piece.rounding, shape.rounding())
    and identical(piece.margin, shape.rounding() + tolerance / 2.0)
    and identical(piece.parts, parts_of(shape, is_rim))
}

// A shape of zero size has no rim.
pub spec fn parts_of(shape: Shape, is_rim: Bool) -> [Part] {
  if is_rim and not shape.parts().is_empty() { shape.rim() } else { shape.parts() }
}

spec fn is_interior_of(interior: Interior?, terms: [Term], term: Int, tolerance: F64) -> Bool {
  opaque

  require 0 <= term < terms.size

  :boundary(shapes, roles) = terms[term] else return interior is none
  inner = interior else return terms[term].is_tiled()
  inner.first_piece == shapes_before(terms, term)
    and inner.layout.roles == roles
    and inner.layout.pieces.size == shapes.size
    and every index, shape in shapes {
      is_piece_of(inner.layout.pieces[index], shape, index, false, tolerance)
    }
}

pub proof fn patch_is_from_its_shape(
  territory: Territory,
  terms: [Term],
  roles: [Role],
  tolerance: F64,
  patch: Patch,
) {
  require territory.is_made_of(terms, roles, tolerance),
    is_in_pieces(patch, territory.layout.pieces)
  require terms.get(patch.term) is not some(:higher_mask(_, _))

  claim terms.get(patch.term) is some(term)
    and shapes_of(term).get(patch.piece - shapes_before(terms, patch.term)) is some(shape)
    and not shape.parts().is_empty()
    and identical(patch.rounding, shape.rounding())
    and any part in parts_of(shape, term is :boundary(_, _)) {
      has_size(part.element)
        and part.number == patch.part
        and identical(part.element, patch.element)
    }

  number = term_with(terms, terms.size, patch.piece)
  shape = shapes_of(terms[number])[patch.piece - shapes_before(terms, number)]
  piece = territory.layout.pieces[patch.piece]
  prove is_piece_of(piece, shape, number, terms[number] is :boundary(_, _), tolerance)
}

// The other way around: no part of a shape is without its patch.
pub proof fn every_part_has_a_patch(
  territory: Territory,
  terms: [Term],
  roles: [Role],
  tolerance: F64,
) {
  require territory.is_made_of(terms, roles, tolerance)

  claim every number, term in terms {
    term is :higher_mask(_, _) or every index, shape in shapes_of(term) {
      every part in parts_of(shape, term is :boundary(_, _)) {
        any patch in territory.layout.patches {
          patch.term == number and stands_for(patch, shapes_before(terms, number) + index, part)
        }
      }
    }
  }
}

pub spec fn stands_for(patch: Patch, piece: Int, part: Part) -> Bool {
  patch.piece == piece and patch.part == part.number and identical(patch.element, part.element)
}

// Returns which of the first `count` terms has this piece.
spec fn term_with(terms: [Term], count: Int, piece: Int) -> Int {
  require 0 <= count <= terms.size, 0 <= piece < shapes_before(terms, count)

  claim 0 <= result < count
  claim 0 <= piece - shapes_before(terms, result) < shapes_of(terms[result]).size

  if piece >= shapes_before(terms, count - 1) {
    count - 1
  } else {
    term_with(terms, count - 1, piece)
  }
}
