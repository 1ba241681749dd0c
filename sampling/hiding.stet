// Decides whether an earlier patch hides a point, so that an overlap counts once.
//
// Curves or surfaces that overlap may be a little apart, so a cutter may reach one and not the
// other. Whether the earlier one is cut away is therefore judged at its own point, straight across
// from the one that was drawn.

part of territory

// Replaces `earlier` with those of a point's holders that come before the patch it was drawn from.
fn Territory.list_earlier(self, drawn: Int, point: Point, holders: Hits, edit earlier: List<Int>) {
  proved require 0 <= drawn < @layout.patches.size
  proved require holders.patches == @layout.holders(point, @layout.patches[drawn].margin, drawn)

  claim earlier == @earlier_holders(drawn, point)

  earlier.clear()
  earlier.extend(holders.patches)
  earlier.retain(other => @precedes(other, drawn))
}

// Whether a patch is kept and comes first. The rims of one boundary have an order of their own.
fn Territory.precedes(self, other: Int, drawn: Int) -> Bool {
  claim result == @is_earlier(other, drawn)

  (theirs, ours) = (@layout.patches[other].term, @layout.patches[drawn].term)
  (theirs < ours or (theirs == ours and other < drawn and not @has_interior(drawn)))
    and @layout.roles[theirs] is :kept
}

// Whether an earlier patch hides this point. `holders` are those that `is_left` kept.
fn Territory.is_covered(
  self,
  drawn: Int,
  point: Point,
  margin: F64,
  earlier: [Int],
  edit holders: Hits,
  edit across: Hits,
  edit beside: Hits,
) -> Bool {
  proved require 0 <= drawn < @layout.patches.size
  proved require earlier == @earlier_holders(drawn, point)
  proved require identical(margin, @margin_at(drawn, point))
  proved require @stand_in_for(holders.patches, @stakes_at(drawn, point))

  claim result == @is_hidden(drawn, point)

  if earlier.is_empty() { return false }
  if @finds_layers(earlier, point, margin, edit beside) {
    return earlier.any(
      other => @is_near_window(other, point, margin)
        and @is_left_across(other, point, edit across, edit beside)
    )
  }

  proof stand_ins_agree(self, holders.patches, @stakes_at(drawn, point))
  term = @layout.patches[drawn].term
  @layout.owner(edit holders) != term or earlier.any(other => @layout.patches[other].term == term)
}

// Whether the earlier patches may fare differently at their own points than at this one. They can't
// if they're solids, if nothing could remove them, or if all that's near is so close to the point
// that it all overlaps. That saves a search for each, and there may be thousands in one plane. But
// the walls of a mask of higher dimension aren't among the patches, so one may always be near.
fn Territory.finds_layers(
  self,
  earlier: [Int],
  point: Point,
  margin: F64,
  edit near: Hits,
) -> Bool {
  claim result == @is_layered(earlier, point, margin)

  if not @higher_masks.is_empty() { return true }
  may_differ = earlier.any(other => {
    (@layout.has_cutters_or_masks or @has_interior(other))
      and @layout.patches[other].element.foot(point) is not none
  })

  if not may_differ { return false }
  @layout.find(point, 2.0 * margin, none, edit near)
  near.patches.any(index => @layout.patches[index].is_clear_of(point))
}

// Whether a patch is in the region straight across from a point that's close to it.
fn Territory.is_left_across(
  self,
  index: Int,
  point: Point,
  edit holders: Hits,
  edit beside: Hits,
) -> Bool {
  proved require 0 <= index < @layout.patches.size

  claim result == @stands_across(index, point)

  foot = @layout.patches[index].element.foot(point) else point
  margin = @find_holders(index, foot, edit holders)
  @has_stake(index, foot, margin, edit beside)
    and @is_left(index, foot, margin, edit holders, edit beside)
}
