// Decides whether a point that was drawn from a patch counts, and which patch labels it.
//
// It counts if its patch is tried there and isn't cut or masked away, and no earlier one hides it.
// A rim also has to have a stake in the point, and come before its rivals.

part of territory

// A point, and the patch that labels it.
pub data Spot { patch: Int, point: Point }

// The space that a search needs.
pub data Scratch {
  here: Hits = Hits {},
  beside: Hits = Hits {},
  rivals: Hits = Hits {},
  across: Hits = Hits {},
  earlier: List<Int> = [],
}

// Returns none unless a point that was drawn from a patch counts.
pub fn Territory.settle(self, drawn: Int, point: Point, edit scratch: Scratch) -> Spot? {
  proved require 0 <= drawn < @layout.patches.size

  claim (result is not none) == @owns(drawn, point)
  claim if result is some(spot) { @may_label(spot, drawn, point) }

  if not @counts(drawn, point, edit scratch) { return none }
  var best = Spot { patch: drawn, point }
  if @is_tiled or not @has_interior(drawn) or @window(@layout.patches[drawn]) is none {
    return best
  }

  // `counts` ended by finding this rim's rivals, and none that's tried here came before it.
  for rival in scratch.rivals.patches {
    foot = @layout.patches[rival].element.foot(point) else continue  // It's a zone.
    if @tries(rival, foot) { continue }
    margin = @find_holders(best.patch, best.point, edit scratch.here)
    ours = @stake(best.patch, best.point, margin, edit scratch.here)
      else panic("only a rim with a stake has rivals")
    if @loses_to(rival, best.patch, best.point, ours, edit scratch.here, edit scratch.beside) {
      best = Spot { patch: rival, point: foot }
    }
  }

  best
}

// Whether a point that was drawn from a patch is in the region, and belongs to that patch.
fn Territory.counts(self, drawn: Int, point: Point, edit scratch: Scratch) -> Bool {
  proved require 0 <= drawn < @layout.patches.size

  claim result == @owns(drawn, point)

  if @is_tiled { return true }
  if not @tries(drawn, point) { return false }
  margin = @find_holders(drawn, point, edit scratch.here)
  stake = @stake(drawn, point, margin, edit scratch.beside)
  prove @has_stake_at(drawn, point, margin) == (stake is not none or not @is_rim(drawn))
  prove if @stands(drawn, point) { @has_stake_at(drawn, point, margin) }
  if stake is none and @has_interior(drawn) { return false }
  scratch.earlier.clear()
  scratch.earlier.extend(scratch.here.patches)
  scratch.earlier.retain(rival => @precedes(rival, drawn))
  prove scratch.earlier == @earlier_holders(drawn, point)
  if not @is_left(drawn, point, margin, edit scratch.here, edit scratch.beside) { return false }
  if stake is some(ours) and @gives_way(drawn, point, ours, edit scratch) { return false }
  not @is_covered(drawn, point, margin, edit scratch)
}

// Whether a patch is in the region at a point that it has a stake in. `holders` and `margin` are
// from `find_holders`, and the holders that make no difference there are dropped.
fn Territory.is_left(
  self,
  index: Int,
  point: Point,
  margin: F64,
  edit holders: Hits,
  edit beside: Hits,
) -> Bool {
  proved require 0 <= index < @layout.patches.size
  proved require holders.patches == @layout.holders(point, @layout.patches[index].margin, index)
  proved require identical(margin, @margin_at(index, point))
  proved require @has_stake_at(index, point, margin)

  claim @stand_in_for(holders.patches, @stakes_at(index, point))
  claim result == @stands(index, point)

  @keep_stakes(edit holders.patches, index, point, margin, edit beside)
  if not @masks.is_empty() {
    proof stand_ins_pass(
      self,
      holders.patches,
      @with_stakes(old holders.patches, point, margin),
      point,
      @layout.patches[index].margin,
    )
    @keep_passed(edit holders.patches, point, @layout.patches[index].margin)
  }

  proof stand_ins_agree(self, holders.patches, @stakes_at(index, point))
  holders.patches.has(index) and @layout.leaves(@layout.patches[index].term, edit holders)
}
