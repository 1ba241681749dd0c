// Decides whether a point that was drawn from a patch counts, and which patch labels it.
//
// It counts if its patch is tried there and isn't cut or masked away, and no earlier one hides it.
// A rim also has to have a stake in the point, and come before its rivals.

part of territory

// A point, and the patch that labels it.
pub data Spot { patch: Int, point: Point }

// The lists that an attempt fills, which a request reuses so that its attempts don't allocate.
// Nothing in them is good from one call of `settle` or `snap` to the next. Only those two take a
// whole Scratch, and they pass each helper just the lists that it reads or overwrites.
pub data Scratch {
  // The patches at the point. `find_holders` fills it, and `is_left` then drops those that make no
  // difference. It's good until `settle` returns. `home_of` fills it anew for the snapped point.
  holders: Hits = Hits {},
  // The holders that may hide the point. `list_earlier` fills it before any are dropped, and it's
  // good until `settle` returns.
  earlier: List<Int> = [],
  // The patches near a rim's point. `find_rivals` fills it, only for a rim that has a stake, and
  // it's good until `settle` returns.
  rivals: Hits = Hits {},
  // The patches at another patch's point, straight across. Any helper that's given it overwrites
  // it, and it means nothing once that helper returns.
  across: Hits = Hits {},
  // The same, for what's a step away from a point.
  beside: Hits = Hits {},
}

// Returns none unless a point that was drawn from a patch counts.
pub fn Territory.settle(self, drawn: Int, point: Point, edit scratch: Scratch) -> Spot? {
  proved require 0 <= drawn < @layout.patches.size

  claim (result is not none) == @owns(drawn, point)
  claim if result is some(spot) { @may_label(spot, drawn, point) }

  if @is_tiled { return Spot { patch: drawn, point } }
  if not @tries(drawn, point) { return none }

  edit holders = scratch.holders
  edit across = scratch.across
  edit beside = scratch.beside
  margin = @find_holders(drawn, point, edit holders)
  stake = @stake(drawn, point, margin, edit beside)
  prove if @stands(drawn, point) { @has_stake_at(drawn, point, margin) }
  if stake is none and @has_interior(drawn) { return none }

  @list_earlier(drawn, point, holders, edit scratch.earlier)
  if not @is_left(drawn, point, margin, edit holders, edit beside) { return none }

  if stake is some(ours) {
    @find_rivals(drawn, point, ours, edit scratch.rivals)
    if @gives_way(drawn, point, ours, scratch.rivals.patches, edit across, edit beside) {
      return none
    }
  }

  if @is_covered(drawn, point, margin, scratch.earlier, edit holders, edit across, edit beside) {
    return none
  }

  if stake is none { return Spot { patch: drawn, point } }
  @label_of(drawn, point, scratch.rivals.patches, edit across, edit beside)
}

// Whether a patch is in the region at a point that it has a stake in. `holders` and `margin` are
// from `find_holders`, and the holders that make no difference there are dropped.
fn Territory.is_left(
  self,
  index: Int,
  point: Point,
  margin: F64,
  edit holders: Hits,
  edit beside: Hits,
) -> Bool {
  proved require 0 <= index < @layout.patches.size
  proved require holders.patches == @layout.holders(point, @layout.patches[index].margin, index)
  proved require identical(margin, @margin_at(index, point))
  proved require @has_stake_at(index, point, margin)

  claim @stand_in_for(holders.patches, @stakes_at(index, point))
  claim result == @stands(index, point)

  @keep_stakes(edit holders.patches, index, point, margin, edit beside)
  if not @higher_masks.is_empty() {
    proof stand_ins_pass(
      self,
      holders.patches,
      @with_stakes(old holders.patches, point, margin),
      point,
      @layout.patches[index].margin,
      :unsnapped,
    )
    spec staked = holders.patches
    @keep_passed(edit holders.patches, mask => mask.holds(point, @layout.patches[index].margin))
    prove holders.patches == @passed(staked, point, @layout.patches[index].margin, :unsnapped)
  }

  proof stand_ins_agree(self, holders.patches, @stakes_at(index, point))
  holders.patches.has(index) and @layout.leaves(@layout.patches[index].term, edit holders)
}
