// A region that's been broken into patches, with all that it takes to judge a point of one. This
// file builds it, and its parts do the judging, starting from settling.stet.

part hiding, holders, interior, rivals, settling, snapping, stakes, windows, within_windows
part makeup, ownership, ownership_proved, snapping_proved

import vectors { vec3 }
import ../geometry/element { Element }
import ../geometry/grid { Grid }
import ../geometry/measures { Bounds, Point }
import ../geometry/rounding { bare_gap_of, gap_of, margin_of, snap_share }
import ../geometry/shape { Part, Shape, has_size, plane_setter }
import ./cutter_windows { cutter_windows_of }
import ./extents { Extent, extents_of }
import ./higher_mask { HigherMask }
import ./layout { Hits, Layout, Patch, Piece, is_clear, is_held, is_in_pieces, is_near }
import ./term { Term, has_within, shapes_before, shapes_of }
import ./roles { Role, first_source, is_live, is_nearest, is_source }
import ./roles_proved { only_members_matter }

pub type Territory {
  pub readonly layout: Layout,
  // There's one for each term, unless all of that term's patches count.
  interiors: List<Interior?>,
  // The masks of higher dimension, by the numbers of their terms.
  higher_masks: Map<Size, HigherMask>,
  // There's one for each piece if the region has a `within`, and otherwise there are none.
  within_windows: List<WithinWindow> = [],
  // Whether every point that's drawn counts, so that there's no need to search.
  is_tiled: Bool,
}

pub fn Territory.new(terms: [Term], take roles: List<Role>, tolerance: F64) -> Territory {
  claim result.is_made_of(terms, roles, tolerance) and not result.is_narrowed()

  var pieces = List<Piece>(), interiors = List<Interior?>(), higher_masks = Map<Size, HigherMask>()
  for term, content in terms {
    invariant pieces.size == shapes_before(terms, term) and interiors.size == term

    // Each term so far has its pieces, and its interior if it needs one.
    invariant has_pieces(pieces, terms, term, tolerance)
      and every done in 0..term { is_interior_of(interiors[done], terms, done, tolerance) }

    spec before = pieces
    match content {
      :whole(shape) => {
        pieces.push(piece_of(shape, term, tolerance))
        interiors.push(none)
      }
      :boundary(shapes, inner_roles) => {
        enclosed = List.filled_by(shapes.size, index => piece_of(shapes[index], index, tolerance))
        prove every index, shape in shapes {
          is_piece_of(enclosed[index], shape, index, false, tolerance)
        }

        interiors.push(
          if content.is_tiled() {
            none
          } else {
            Interior {
              layout: Layout.new(enclosed, inner_roles),
              first_piece: pieces.size,
              up: plane_setter(shapes).placement.up(),
              cutter_windows: cutter_windows_of(enclosed, inner_roles),
            }
          }
        )

        for index, piece in enclosed {
          invariant every i in 0..index {
            is_piece_of(pieces[before.size + i], shapes[i], term, true, tolerance)
          }

          pieces.push(rim_of(piece, shapes[index], term))
        }
      }
      :higher_mask(inner_terms, inner_roles) => {
        mask = HigherMask.new(inner_terms, inner_roles, tolerance)
        for index in 0..content.shape_count() {
          invariant every i in 0..index { pieces[before.size + i].term == term }

          parts = if index == 0 { mask.zone() } else { [] }
          pieces.push(Piece { term, rounding: 0.0, margin: 0.0, parts })
        }

        interiors.push(none)
        higher_masks[term] = mask
      }
    }

    prove has_pieces(pieces, terms, term, tolerance)
  }

  is_tiled = terms is [only] and only.is_tiled()
  Territory { layout: Layout.new(pieces, roles), interiors, higher_masks, is_tiled }
}

fn piece_of(shape: Shape, term: Size, tolerance: F64) -> Piece {
  claim is_piece_of(result, shape, term, false, tolerance)

  rounding = shape.rounding()
  Piece { term, rounding, margin: margin_of(rounding, tolerance), parts: shape.parts() }
}

// `filled` is the shape's own piece.
fn rim_of(filled: Piece, shape: Shape, term: Size) -> Piece {
  claim every tolerance: F64 {
    if is_piece_of(filled, shape, filled.term, false, tolerance) {
      is_piece_of(result, shape, term, true, tolerance)
    }
  }

  Piece {
    term,
    rounding: filled.rounding,
    margin: filled.margin,
    parts: if filled.parts.is_empty() { [] } else { shape.rim() },
  }
}
