// Decides whether a point that was drawn from a patch counts.
//
// It does if its patch isn't cut away there, and no earlier one hides it. Curves or surfaces that
// overlap may be a little apart, so a cutter may reach one and not the other. Whether the earlier
// one is cut away is therefore judged at its own point, straight across from the one that was
// drawn.
//
// A boundary is drawn from the rims of all the shapes that it encloses. A point of a rim is on the
// boundary if the enclosed region is on just one side of it, which a short step each way tells.
// Several rims may pass that test for one face. Each is judged where it lies, and they're put in
// one order, so the first keeps its points and the rest give way to it.
//
// Each step is a search among all the shapes there, so where hundreds of rims coincide, an attempt
// has to get by with the stakes of just a few. Only the one that keeps its point asks all the rest.
//
// A subtracted shape's rim is only tried in its window, so no rim gives way to it elsewhere. If it
// comes first there, it still labels the point. In a region that has a `within`, every piece has a
// window, which is its limit.
//
// A mask of higher dimension has one patch, its zone, and is only asked about points in that.

part landing, limits, makeup, ownership, ownership_proved, stakes

import vectors { vec3 }
import ../geometry/measures { Bounds, Point }
import ../geometry/shape { Part, Shape, has_size, plane_setter }
import ./extents { Extent, extents_of }
import ./layout { Hits, Layout, Patch, Piece, is_clear, is_held, is_in_pieces, reach }
import ./mask { Mask }
import ./term { Term, has_within, shapes_before, shapes_of }
import ./roles { Role, first_source, is_live, is_nearest, is_source }
import ./roles_proved { only_members_matter }
import ./windows { windows_of }

// What a boundary encloses.
type Interior {
  layout: Layout,
  // The number that its first piece has in the whole region.
  first_piece: Size,
  // The normal of its plane, if it's flat.
  up: Point,
  // There's one for each piece that's subtracted.
  windows: List<Bounds?>,
}

pub type Territory {
  pub readonly layout: Layout,
  // There's one for each term, unless all of that term's patches count.
  interiors: List<Interior?>,
  // These are the masks of higher dimension, by their terms.
  masks: Map<Size, Mask>,
  // There's one for each piece, or else there are none.
  limits: List<Limit> = [],
  // Whether every point that's drawn counts, so that there's no need to search.
  is_tiled: Bool,
}

// The space that a search needs.
pub data Scratch {
  here: Hits = Hits {},
  beside: Hits = Hits {},
  rivals: Hits = Hits {},
  across: Hits = Hits {},
  earlier: List<Int> = [],
}

pub fn Territory.new(terms: [Term], take roles: List<Role>, tolerance: F64) -> Territory {
  claim result.is_made_of(terms, roles, tolerance) and not result.has_limits()

  var pieces = List<Piece>(), interiors = List<Interior?>(), masks = Map<Size, Mask>()
  for term, content in terms {
    invariant pieces.size == shapes_before(terms, term) and interiors.size == term

    // Each term so far has its pieces, and its interior if it needs one.
    invariant has_pieces(pieces, terms, term, tolerance)
      and every done in 0..term { is_interior_of(interiors[done], terms, done, tolerance) }

    spec before = pieces
    match content {
      :whole(shape) => {
        pieces.push(piece_of(shape, term, tolerance))
        interiors.push(none)
      }
      :boundary(shapes, inner_roles) => {
        enclosed = List.filled_by(shapes.size, index => piece_of(shapes[index], index, tolerance))
        prove every index, shape in shapes {
          is_piece_of(enclosed[index], shape, index, false, tolerance)
        }

        interiors.push(
          if content.is_tiled() {
            none
          } else {
            Interior {
              layout: Layout.new(enclosed, inner_roles),
              first_piece: pieces.size,
              up: plane_setter(shapes).placement.up(),
              windows: windows_of(enclosed, inner_roles),
            }
          }
        )

        for index, piece in enclosed {
          invariant every i in 0..index {
            is_piece_of(pieces[before.size + i], shapes[i], term, true, tolerance)
          }

          pieces.push(rim_of(piece, shapes[index], term))
        }
      }
      :mask(inner_terms, inner_roles) => {
        mask = Mask.new(inner_terms, inner_roles, tolerance)
        for index in 0..content.roundings().size {
          invariant every i in 0..index { pieces[before.size + i].term == term }

          pieces.push(Piece { term, margin: 0.0, parts: if index == 0 { mask.zone() } else { [] } })
        }

        interiors.push(none)
        masks[term] = mask
      }
    }

    prove has_pieces(pieces, terms, term, tolerance)
  }

  is_tiled = terms is [only] and only.is_tiled()
  Territory { layout: Layout.new(pieces, roles), interiors, masks, is_tiled }
}

fn piece_of(shape: Shape, term: Size, tolerance: F64) -> Piece {
  claim is_piece_of(result, shape, term, false, tolerance)

  Piece { term, margin: shape.rounding() + tolerance / 2.0, parts: shape.parts() }
}

// `filled` is the shape's own piece.
fn rim_of(filled: Piece, shape: Shape, term: Size) -> Piece {
  claim every tolerance: F64 {
    if is_piece_of(filled, shape, filled.term, false, tolerance) {
      is_piece_of(result, shape, term, true, tolerance)
    }
  }

  Piece {
    term,
    margin: filled.margin,
    parts: if filled.parts.is_empty() { [] } else { shape.rim() },
  }
}

// Returns none if all of the patch is tried.
fn Territory.window(self, patch: Patch) -> Bounds? {
  claim identical(result, @window_of(patch))

  if @limits.get(patch.piece) is some(limit) { return limit.bounds }
  interior = try @interiors[patch.term]
  interior.windows[patch.piece - interior.first_piece]
}

// Returns a box that has all the points of a patch that may count, with room for rounding, or none
// if any may.
pub fn Territory.range_of(self, patch: Patch) -> Bounds? {
  if @limits.get(patch.piece) is some(limit) { return limit.bounds.expand(limit.blur / 2.0) }
  (try @window(patch)).expand(patch.margin)
}

// Whether a patch is tried at one of its points.
fn Territory.tries(self, index: Int, point: Point) -> Bool {
  claim result == @is_tried(index, point)

  window = @window(@layout.patches[index]) else return true
  window.contains_point(point)
}

// Whether the region has a point, which may be `margin` from where it should be.
pub fn Territory.contains(self, point: Point, margin: F64) -> Bool {
  var holders = Hits {}, beside = Hits {}
  @layout.find(point, margin, none, edit holders)
  widest = max(margin, @widest_of(holders.patches))
  @keep_stakes(edit holders.patches, none, point, widest, edit beside)
  holders.patches.retain(holder => {
    mask = @masks.get(@layout.patches[holder].term) else return true
    mask.holds(point, margin)
  })

  @layout.owner(edit holders) is not none
}

// Only a zone may fail to pass a point that it holds.
fn Territory.passes(self, index: Int, point: Point, margin: F64) -> Bool {
  claim result == @is_passed(index, point, margin)

  mask = @masks.get(@layout.patches[index].term) else return true
  mask.holds(point, margin)
}

// A point, and the patch that labels it.
pub data Spot { patch: Int, point: Point }

// Returns none unless a point that was drawn from a patch counts.
pub fn Territory.settle(self, drawn: Int, point: Point, edit scratch: Scratch) -> Spot? {
  proved require 0 <= drawn < @layout.patches.size

  claim (result is not none) == @owns(drawn, point)
  claim if result is some(spot) { @may_label(spot, drawn, point) }

  if not @counts(drawn, point, edit scratch) { return none }
  var best = Spot { patch: drawn, point }
  if @is_tiled or not @has_interior(drawn) or @window(@layout.patches[drawn]) is none {
    return best
  }

  // `counts` ended by finding this rim's rivals, and none that's tried here came before it.
  for rival in scratch.rivals.patches {
    foot = @layout.patches[rival].element.foot(point) else continue  // It's a zone.
    if @tries(rival, foot) { continue }
    margin = @find_holders(best.patch, best.point, edit scratch.here)
    ours = @stake(best.patch, best.point, margin, edit scratch.here)
      else panic("only a rim with a stake has rivals")
    if @loses_to(rival, best.patch, best.point, ours, edit scratch.here, edit scratch.beside) {
      best = Spot { patch: rival, point: foot }
    }
  }

  best
}

// Whether a point that was drawn from a patch is in the region, and belongs to that patch.
fn Territory.counts(self, drawn: Int, point: Point, edit scratch: Scratch) -> Bool {
  proved require 0 <= drawn < @layout.patches.size

  claim result == @owns(drawn, point)

  if @is_tiled { return true }
  if not @tries(drawn, point) { return false }
  margin = @find_holders(drawn, point, edit scratch.here)
  stake = @stake(drawn, point, margin, edit scratch.beside)
  prove @has_stake_at(drawn, point, margin) == (stake is not none or not @is_rim(drawn))
  prove if @stands(drawn, point) { @has_stake_at(drawn, point, margin) }
  if stake is none and @has_interior(drawn) { return false }
  scratch.earlier.clear()
  scratch.earlier.extend(scratch.here.patches)
  scratch.earlier.retain(rival => @precedes(rival, drawn))
  prove scratch.earlier == @earlier_holders(drawn, point)
  if not @is_left(drawn, point, margin, edit scratch.here, edit scratch.beside) { return false }
  if stake is some(ours) and @gives_way(drawn, point, ours, edit scratch) { return false }
  not @is_covered(drawn, point, margin, edit scratch)
}

// Whether an earlier patch hides this point.
fn Territory.is_covered(
  self,
  drawn: Int,
  point: Point,
  margin: F64,
  edit scratch: Scratch,
) -> Bool {
  proved require 0 <= drawn < @layout.patches.size
  proved require scratch.earlier == @earlier_holders(drawn, point)
  proved require identical(margin, @margin_at(drawn, point))
  proved require @stand_in_for(scratch.here.patches, @stakes_at(drawn, point))

  claim result == @is_hidden(drawn, point)

  earlier = scratch.earlier[..]
  if earlier.is_empty() { return false }
  if @finds_layers(earlier, point, margin, edit scratch.beside) {
    return earlier.any(
      rival => @is_in_reach(rival, point, margin)
        and @is_left_across(rival, point, edit scratch.here, edit scratch.beside)
    )
  }

  proof stand_ins_agree(self, scratch.here.patches, @stakes_at(drawn, point))
  term = @layout.patches[drawn].term
  @layout.owner(edit scratch.here) != term
    or earlier.any(rival => @layout.patches[rival].term == term)
}

fn Territory.has_interior(self, index: Int) -> Bool {
  claim result == @is_rim(index)

  @interiors[@layout.patches[index].term] is not none
}

// Whether a patch is kept and comes first. The rims of one boundary have an order of their own.
fn Territory.precedes(self, rival: Int, drawn: Int) -> Bool {
  claim result == @is_earlier(rival, drawn)

  (theirs, ours) = (@layout.patches[rival].term, @layout.patches[drawn].term)
  (theirs < ours or (theirs == ours and rival < drawn and not @has_interior(drawn)))
    and @layout.roles[theirs] is :kept
}

// Whether a patch is in the region at a point that it has a stake in. `holders` and `margin` are
// from `find_holders`, and the holders that make no difference there are dropped.
fn Territory.is_left(
  self,
  index: Int,
  point: Point,
  margin: F64,
  edit holders: Hits,
  edit beside: Hits,
) -> Bool {
  proved require 0 <= index < @layout.patches.size
  proved require holders.patches == @layout.holders(point, @layout.patches[index].margin, index)
  proved require identical(margin, @margin_at(index, point))
  proved require @has_stake_at(index, point, margin)

  claim @stand_in_for(holders.patches, @stakes_at(index, point))
  claim result == @stands(index, point)

  @keep_stakes(edit holders.patches, index, point, margin, edit beside)
  if not @masks.is_empty() {
    proof stand_ins_pass(
      self,
      holders.patches,
      @with_stakes(old holders.patches, point, margin),
      point,
      @layout.patches[index].margin,
    )
    @keep_passed(edit holders.patches, point, @layout.patches[index].margin)
  }

  proof stand_ins_agree(self, holders.patches, @stakes_at(index, point))
  holders.patches.has(index) and @layout.leaves(@layout.patches[index].term, edit holders)
}

fn Territory.keep_passed(self, edit holders: List<Int>, point: Point, margin: F64) {
  claim holders == @passed(old holders, point, margin)

  holders.retain(holder => @passes(holder, point, margin))
}

// Whether a patch is in the region straight across from a point that's close to it.
fn Territory.is_left_across(
  self,
  index: Int,
  point: Point,
  edit holders: Hits,
  edit beside: Hits,
) -> Bool {
  proved require 0 <= index < @layout.patches.size

  claim result == @stands_across(index, point)

  foot = @layout.patches[index].element.foot(point) else point
  margin = @find_holders(index, foot, edit holders)
  @has_stake(index, foot, margin, edit beside)
    and @is_left(index, foot, margin, edit holders, edit beside)
}

// Whether the earlier patches may fare differently at their own points than at this one. They can't
// if they're solids, if nothing could remove them, or if all that's near is so close to the point
// that it all overlaps. That saves a search for each, and there may be thousands in one plane. But
// the walls of a mask of higher dimension aren't among the patches, so one may always be near.
fn Territory.finds_layers(
  self,
  earlier: [Int],
  point: Point,
  margin: F64,
  edit near: Hits,
) -> Bool {
  claim result == @is_layered(earlier, point, margin)

  if not @masks.is_empty() { return true }
  may_differ = earlier.any(rival => {
    (@layout.has_cutters or @has_interior(rival))
      and @layout.patches[rival].element.foot(point) is not none
  })

  if not may_differ { return false }
  @layout.find(point, 2.0 * margin, none, edit near)
  near.patches.any(index => @layout.patches[index].is_clear_of(point))
}

// Finds the patches that hold a point of this one, and returns the widest of their margins. A step
// has to cross all the rims that coincide there.
fn Territory.find_holders(self, index: Int, point: Point, edit hits: Hits) -> F64 {
  proved require 0 <= index < @layout.patches.size

  claim hits.patches == @layout.holders(point, @layout.patches[index].margin, index)
  claim identical(result, widest_margin(@layout.patches, hits.patches))

  @layout.find(point, @layout.patches[index].margin, index, edit hits)
  @widest_of(hits.patches)
}

fn Territory.widest_of(self, holders: [Int]) -> F64 {
  claim identical(result, widest_margin(@layout.patches, holders))

  var margin = 0.0
  for holder in holders { margin = max(margin, @layout.patches[holder].margin) }
  margin
}

// Whether another rim of the same boundary stands for the face that this point is on.
fn Territory.gives_way(self, drawn: Int, point: Point, ours: Stake, edit scratch: Scratch) -> Bool {
  proved require 0 <= drawn < @layout.patches.size
  proved require identical(@stake_at(drawn, point, ours.margin), ours)

  claim result
    == any rival in @rivals(drawn, point, ours.margin) { @beats(rival, drawn, point, ours.margin) }
  claim identical(scratch.here, old scratch.here) and scratch.earlier == old scratch.earlier

  // A rim with a stake is within a step of where the inside ends, and a rival may be as far beyond.
  @layout.find(point, 2.0 * ours.margin, drawn, edit scratch.rivals)

  // Of rims that are alike, each beats the next, so the nearest earlier ones are tried first.
  rivals = scratch.rivals.patches[..]
  for at, rival in reverse rivals {
    invariant every other in rivals[at..] {
      other >= drawn or not @beats(other, drawn, point, ours.margin)
    }

    if rival >= drawn { continue }
    if @gives_way_to(rival, drawn, point, ours, edit scratch.across, edit scratch.beside) {
      return true
    }
  }

  for rival in rivals {
    if rival < drawn { continue }
    if @gives_way_to(rival, drawn, point, ours, edit scratch.across, edit scratch.beside) {
      return true
    }
  }

  false
}

fn Territory.gives_way_to(
  self,
  rival: Int,
  drawn: Int,
  point: Point,
  ours: Stake,
  edit hits: Hits,
  edit beside: Hits,
) -> Bool {
  proved require 0 <= rival < @layout.patches.size
  proved require identical(@stake_at(drawn, point, ours.margin), ours)

  claim result == @beats(rival, drawn, point, ours.margin)

  foot = @layout.patches[rival].element.foot(point) else return false  // It's a zone.
  @tries(rival, foot) and @loses_to(rival, drawn, point, ours, edit hits, edit beside)
}

// `ours` is the stake of the rim that was drawn.
fn Territory.loses_to(
  self,
  rival: Int,
  drawn: Int,
  point: Point,
  ours: Stake,
  edit hits: Hits,
  edit beside: Hits,
) -> Bool {
  proved require 0 <= rival < @layout.patches.size
  proved require identical(@stake_at(drawn, point, ours.margin), ours)

  claim result == @comes_before(rival, drawn, point, ours.margin)
  claim if result {
    @layout.patches.get(drawn)?.term == @layout.patches[rival].term
  }

  patch = @layout.patches[rival]
  if rival == drawn or patch.term != @layout.patches[drawn].term { return false }
  foot = patch.element.foot(point) else panic("no rim has such a part")
  their_margin = @find_holders(rival, foot, edit hits)
  theirs = @stake(rival, foot, their_margin, edit hits) else return false
  theirs.faces_with(ours)
    and (theirs.outranks(ours) or (not ours.outranks(theirs) and rival < drawn))
    and (not @layout.has_cutters or @is_left_across(rival, point, edit hits, edit beside))
}

// What a rim is to its boundary, at a point. The first case has the best right to label it.
type Face =
  // It's the end of the piece that the boundary has just inside it.
  | own
  // It's the rim of a shape that was subtracted, or is in a mask.
  | cut
  // It's the rim of a kept shape that's been cut away there, or that an earlier one overlaps.
  | spare
  // It's the rim of a shape that's thinner there than the step.
  | thin

// A rim's standing at a point where its boundary's inside ends, as a step of this margin found it.
data Stake { margin: F64, face: Face, outward: Point }

// Whether they're within 60 degrees. If not, they're two sides of a wall, a gap or a corner, and
// each is a face of its own.
fn Stake.faces_with(self, other: Stake) -> Bool { @outward.dot(other.outward) > 0.5 }

// The narrower margin comes first, since that rim might not look far enough to find the other.
fn Stake.outranks(self, other: Stake) -> Bool {
  @margin < other.margin or (@margin == other.margin and Int(@face) < Int(other.face))
}

// Only a rim may have no stake in a point that it holds.
fn Territory.has_stake(self, index: Int, point: Point, margin: F64, edit hits: Hits) -> Bool {
  claim result == @has_stake_at(index, point, margin)

  @interiors[@layout.patches[index].term] is none
    or @stake(index, point, margin, edit hits) is not none
}

// Returns none unless the interior ends at this point of a rim. The rim's own piece has to end
// there too, so that a buried rim doesn't lend its label to another piece's surface.
fn Territory.stake(self, rim: Int, point: Point, margin: F64, edit hits: Hits) -> Stake? {
  claim identical(result, @stake_at(rim, point, margin))

  patch = @layout.patches[rim]
  interior = try @interiors[patch.term]
  normal = patch.element.normal(point, interior.up) else panic("no rim has such a part")
  (step, piece) = (normal * reach(margin), patch.piece - interior.first_piece)
  ahead = interior.probe(piece, point + step, margin, edit hits)
  behind = interior.probe(piece, point - step, margin, edit hits)
  if (ahead.owner is none) == (behind.owner is none) { return none }

  face: Face = if ahead.is_in_piece == behind.is_in_piece {
    if not interior.ends_nearer(piece, point, step, margin, edit hits) { return none }
    :thin
  } else if (ahead.owner else behind.owner) == piece {
    :own
  } else if interior.layout.roles[piece] is :kept {
    :spare
  } else {
    :cut
  }

  Stake { margin, face, outward: if ahead.owner is none { normal } else { -normal } }
}

// The shares of a step that are tried, to find a piece that the whole step jumps over.
const shorter_steps = [1e-1, 1e-2, 1e-4, 1e-8]

fn Interior.ends_nearer(
  self,
  piece: Int,
  point: Point,
  step: Point,
  margin: F64,
  edit hits: Hits,
) -> Bool {
  claim result == any share in shorter_steps { @piece_ends(piece, point, step * share, margin) }

  for share in shorter_steps {
    ahead = @probe(piece, point + step * share, margin, edit hits)
    behind = @probe(piece, point - step * share, margin, edit hits)
    if ahead.is_in_piece != behind.is_in_piece { return true }
  }

  false
}

data Side { is_in_piece: Bool, owner: Size? }

fn Interior.probe(self, piece: Int, point: Point, margin: F64, edit hits: Hits) -> Side {
  claim result.is_in_piece == @is_in_piece(piece, point, margin)
  claim result.owner == @owner_at(point, margin)

  @layout.find(point, margin, none, edit hits)
  Side {
    is_in_piece: hits.patches.any(index => @layout.patches[index].piece == piece),
    owner: @layout.owner(edit hits),
  }
}
