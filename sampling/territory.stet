// Decides whether a point that was drawn from a patch counts.
//
// A boundary is drawn from the rims of all the shapes that it encloses. A point of a rim is on the
// boundary if the enclosed region is on just one side of it, which a short step each way tells.

part makeup, ownership, ownership_proved

import ../geometry/measures { Point }
import ../geometry/shape { Part, Shape, has_size, plane_setter }
import ./layout { Hits, Layout, Patch, Piece, is_held, is_in_pieces, reach }
import ./term { Term, shapes_before, shapes_of }
import ./roles { Role, first_source, is_live }

// What a boundary encloses.
type Interior {
  layout: Layout,
  // The number that its first piece has in the whole region.
  first_piece: Size,
  // The normal of its plane, if it's flat.
  up: Point,
}

pub type Territory {
  pub readonly layout: Layout,
  // There's one for each term, unless all of that term's patches count.
  interiors: List<Interior?>,
  // Whether every point that's drawn counts, so that there's no need to search.
  is_tiled: Bool,
}

// The space that a search needs.
pub data Scratch { here: Hits = Hits {}, beside: Hits = Hits {} }

pub fn Territory.new(terms: [Term], take roles: List<Role>, tolerance: F64) -> Territory {
  claim result.is_made_of(terms, roles, tolerance)

  var pieces = List<Piece>(), interiors = List<Interior?>()
  for term, content in terms {
    invariant pieces.size == shapes_before(terms, term) and interiors.size == term

    // Each term so far has its pieces, and its interior if it needs one.
    invariant has_pieces(pieces, terms, term, tolerance)
      and every done in 0..term { is_interior_of(interiors[done], terms, done, tolerance) }

    spec before = pieces
    match content {
      :whole(shape) => {
        pieces.push(piece_of(shape, term, tolerance))
        interiors.push(none)
      }
      :boundary(shapes, inner_roles) => {
        enclosed = List.filled_by(shapes.size, index => piece_of(shapes[index], index, tolerance))
        prove every index, shape in shapes {
          is_piece_of(enclosed[index], shape, index, false, tolerance)
        }

        interiors.push(
          if content.is_tiled() {
            none
          } else {
            Interior {
              layout: Layout.new(enclosed, inner_roles),
              first_piece: pieces.size,
              up: plane_setter(shapes).placement.up(),
            }
          }
        )

        for index, piece in enclosed {
          invariant every i in 0..index {
            is_piece_of(pieces[before.size + i], shapes[i], term, true, tolerance)
          }

          pieces.push(rim_of(piece, shapes[index], term))
        }
      }
    }

    prove has_pieces(pieces, terms, term, tolerance)
  }

  is_tiled = terms is [only] and only.is_tiled()
  Territory { layout: Layout.new(pieces, roles), interiors, is_tiled }
}

fn piece_of(shape: Shape, term: Size, tolerance: F64) -> Piece {
  claim is_piece_of(result, shape, term, false, tolerance)

  Piece { term, margin: shape.rounding() + tolerance / 2.0, parts: shape.parts() }
}

// `filled` is the shape's own piece.
fn rim_of(filled: Piece, shape: Shape, term: Size) -> Piece {
  claim every tolerance: F64 {
    if is_piece_of(filled, shape, filled.term, false, tolerance) {
      is_piece_of(result, shape, term, true, tolerance)
    }
  }

  Piece {
    term,
    margin: filled.margin,
    parts: if filled.parts.is_empty() { [] } else { shape.rim() },
  }
}

// Whether a point that was drawn from a patch is in the region, and belongs to that patch.
pub fn Territory.counts(self, drawn: Int, point: Point, edit scratch: Scratch) -> Bool {
  proved require 0 <= drawn < @layout.patches.size

  claim result == @owns(drawn, point)

  if @is_tiled { return true }
  patches = @layout.patches[..]
  @layout.find(point, patches[drawn].margin, drawn, edit scratch.here)

  // The step has to cross all the rims that coincide here, and no others, which draw their own
  // points.
  var margin = 0.0
  for index in scratch.here.patches { margin = max(margin, patches[index].margin) }

  spec holders = scratch.here.patches
  prove identical(margin, widest_margin(patches, holders))
  scratch.here.patches.retain(index => @face(index, point, margin, edit scratch.beside) is not none)

  prove scratch.here.patches == @with_stakes(holders, point, margin)
  term = patches[drawn].term
  if not scratch.here.patches.has(drawn) or @layout.owner(edit scratch.here) != term {
    return false
  }

  for rival in scratch.here.patches {
    if rival == drawn or patches[rival].term != term { continue }
    ours = @face(drawn, point, margin, edit scratch.beside)
    theirs = @face(rival, point, margin, edit scratch.beside)
    if (rank(theirs), rival) < (rank(ours), drawn) { return false }
  }

  true
}

// What a patch is to its term, at a point.
type Face =
  // It's part of a shape, or the end of the piece that a boundary has just inside it.
  | own
  // It's the rim of a shape that was subtracted.
  | cut
  // It's the rim of a kept shape that's been cut away there, or that an earlier one overlaps.
  | spare

// Where a term's patches coincide, the point goes to the lowest rank, and then to the first patch.
fn rank(face: Face?) -> Int { Int(face else :spare) }

// Returns none if the patch is a rim, and isn't on its boundary at this point.
fn Territory.face(self, index: Int, point: Point, margin: F64, edit hits: Hits) -> Face? {
  claim result == @face_at(index, point, margin)

  patch = @layout.patches[index]
  interior = @interiors[patch.term] else return :own
  interior.face(patch, point, margin, edit hits)
}

// Returns none unless the interior ends at this point of a rim. The rim's own piece has to end
// there too, so that a buried rim doesn't lend its label to another piece's surface.
fn Interior.face(self, rim: Patch, point: Point, margin: F64, edit hits: Hits) -> Face? {
  claim result == @face_at(rim, point, margin)

  step = (rim.element.normal(point, @up) else panic("no rim has such a part")) * reach(margin)
  piece = rim.piece - @first_piece
  ahead = @probe(piece, point + step, margin, edit hits)
  behind = @probe(piece, point - step, margin, edit hits)
  if ahead.is_in_piece == behind.is_in_piece or (ahead.owner is none) == (behind.owner is none) {
    return none
  }

  if (ahead.owner else behind.owner) == piece { return :own }
  if @layout.roles[piece] is :kept { :spare } else { :cut }
}

data Side { is_in_piece: Bool, owner: Size? }

fn Interior.probe(self, piece: Int, point: Point, margin: F64, edit hits: Hits) -> Side {
  claim result.is_in_piece == @is_in_piece(piece, point, margin)
  claim result.owner == @owner_at(point, margin)

  @layout.find(point, margin, none, edit hits)
  Side {
    is_in_piece: hits.patches.any(index => @layout.patches[index].piece == piece),
    owner: @layout.owner(edit hits),
  }
}
