// Decides whether an earlier patch hides a point, so that an overlap counts once.
//
// Curves or surfaces that overlap may be a little apart, so a cutter may reach one and not the
// other. Whether the earlier one is cut away is therefore judged at its own point, straight across
// from the one that was drawn.

part of territory

// Whether a patch is kept and comes first. The rims of one boundary have an order of their own.
fn Territory.precedes(self, rival: Int, drawn: Int) -> Bool {
  claim result == @is_earlier(rival, drawn)

  (theirs, ours) = (@layout.patches[rival].term, @layout.patches[drawn].term)
  (theirs < ours or (theirs == ours and rival < drawn and not @has_interior(drawn)))
    and @layout.roles[theirs] is :kept
}

// Whether an earlier patch hides this point.
fn Territory.is_covered(
  self,
  drawn: Int,
  point: Point,
  margin: F64,
  edit scratch: Scratch,
) -> Bool {
  proved require 0 <= drawn < @layout.patches.size
  proved require scratch.earlier == @earlier_holders(drawn, point)
  proved require identical(margin, @margin_at(drawn, point))
  proved require @stand_in_for(scratch.here.patches, @stakes_at(drawn, point))

  claim result == @is_hidden(drawn, point)

  earlier = scratch.earlier[..]
  if earlier.is_empty() { return false }
  if @finds_layers(earlier, point, margin, edit scratch.beside) {
    return earlier.any(
      rival => @is_in_reach(rival, point, margin)
        and @is_left_across(rival, point, edit scratch.here, edit scratch.beside)
    )
  }

  proof stand_ins_agree(self, scratch.here.patches, @stakes_at(drawn, point))
  term = @layout.patches[drawn].term
  @layout.owner(edit scratch.here) != term
    or earlier.any(rival => @layout.patches[rival].term == term)
}

// Whether the earlier patches may fare differently at their own points than at this one. They can't
// if they're solids, if nothing could remove them, or if all that's near is so close to the point
// that it all overlaps. That saves a search for each, and there may be thousands in one plane. But
// the walls of a mask of higher dimension aren't among the patches, so one may always be near.
fn Territory.finds_layers(
  self,
  earlier: [Int],
  point: Point,
  margin: F64,
  edit near: Hits,
) -> Bool {
  claim result == @is_layered(earlier, point, margin)

  if not @masks.is_empty() { return true }
  may_differ = earlier.any(rival => {
    (@layout.has_cutters or @has_interior(rival))
      and @layout.patches[rival].element.foot(point) is not none
  })

  if not may_differ { return false }
  @layout.find(point, 2.0 * margin, none, edit near)
  near.patches.any(index => @layout.patches[index].is_clear_of(point))
}

// Whether a patch is in the region straight across from a point that's close to it.
fn Territory.is_left_across(
  self,
  index: Int,
  point: Point,
  edit holders: Hits,
  edit beside: Hits,
) -> Bool {
  proved require 0 <= index < @layout.patches.size

  claim result == @stands_across(index, point)

  foot = @layout.patches[index].element.foot(point) else point
  margin = @find_holders(index, foot, edit holders)
  @has_stake(index, foot, margin, edit beside)
    and @is_left(index, foot, margin, edit holders, edit beside)
}
