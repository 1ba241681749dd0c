// Finds the piece that a snapped point has landed in, if it's still in the region.
//
// Here each shape includes its edge, whether it's kept, is subtracted or is in a mask. But a mask
// of higher dimension is judged as a whole, by what's left of it.

part of territory

// Returns the first kept patch that has the point and isn't cut or masked away there. `margin` is
// that of the patch that the point was drawn from.
pub fn Territory.home_of(self, point: Point, margin: F64, edit scratch: Scratch) -> Int? {
  spec found = @holders_of_snapped(point, margin)

  claim (result is none) == (first_source(@layout.roles, @layout.terms_of(found)) is none)
  claim if result is some(index) { @is_home(index, point, margin) }

  @layout.find_touched(point, margin, edit scratch.holders)
  widest = max(margin, @widest_of(scratch.holders.patches))
  @keep_stakes(edit scratch.holders.patches, none, point, widest, edit scratch.beside)
  proof stand_ins_pass(
    self,
    scratch.holders.patches,
    @with_stakes(@layout.touchers(point, margin), point, widest),
    point,
    margin,
    :snapped,
  )
  spec staked = scratch.holders.patches
  @keep_passed(edit scratch.holders.patches, mask => mask.holds_snapped(point, margin))
  prove scratch.holders.patches == @passed(staked, point, margin, :snapped)
  proof stand_ins_agree(self, scratch.holders.patches, found)
  term = try @layout.owner(edit scratch.holders)
  for index in scratch.holders.patches {
    if @layout.patches[index].term == term { return index }
  }

  panic("an owner is one of the holders")
}

// Whether a patch has the point, and its term is the first that's kept and is left there.
pub spec fn Territory.is_home(self, index: Int, point: Point, margin: F64) -> Bool {
  opaque

  holders = @holders_of_snapped(point, margin)
  @layout.patches.get(index) is some(patch)
    and @layout.roles.get(patch.term) == :kept
    and @layout.is_touched(patch, point, margin)
    and first_source(@layout.roles, @layout.terms_of(holders)) == patch.term
}

pub spec fn Territory.holders_of_snapped(self, point: Point, margin: F64) -> [Int] {
  touched = @layout.touchers(point, margin)
  widest = max(margin, widest_margin(@layout.patches, touched))
  @passed(@with_stakes(touched, point, widest), point, margin, :snapped)
}

// A snapped point is never in a shape that was subtracted from the one that labels it, or on its
// edge, unless something was subtracted from that shape in turn, or it has a mask of its own.
pub proof fn no_snapped_point_is_in_a_cut(
  territory: Territory,
  home: Int,
  cutter: Int,
  point: Point,
  margin: F64,
) {
  require territory.is_home(home, point, margin)
  require 0 <= home < territory.layout.patches.size, 0 <= cutter < territory.layout.patches.size

  spec roles = territory.layout.roles
  spec ours = territory.layout.patches[home]
  spec theirs = territory.layout.patches[cutter]

  require territory.interiors.get(theirs.term) is some(none)
  require roles.get(theirs.term) is some(:cuts(from, to)) and from <= ours.term < to <= theirs.term
  require not any role in roles { role is :cuts(from, to) and from <= theirs.term < to }
  require every head in 0..roles.size {
    if is_nearest(roles, head, theirs.term) { is_nearest(roles, head, ours.term) }
  }

  claim not (territory.layout.is_touched(theirs, point, margin)
    and territory.is_passed(cutter, point, margin, :snapped))

  holders = territory.holders_of_snapped(point, margin)
  terms = territory.layout.terms_of(holders)
  prove is_live(roles, terms, 0, ours.term)
  if territory.layout.is_touched(theirs, point, margin)
      and territory.is_passed(cutter, point, margin, :snapped) {
    prove holders.has(cutter)
    prove is_live(roles, terms, 0, theirs.term)
  }
}
