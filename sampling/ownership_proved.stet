// What must never happen to a point that counts. A lone shape that's tiled is left out, since
// nothing is searched for it.

part of territory

// An overlap counts once: two patches that find the same holders at a point don't both own it.
pub proof fn no_point_has_two_owners(territory: Territory, a: Int, b: Int, point: Point) {
  require not territory.is_tiled, territory.owns(a, point), territory.owns(b, point)
  require 0 <= a < territory.layout.patches.size, 0 <= b < territory.layout.patches.size
  require territory.layout.holders(point, territory.layout.patches[a].margin, a)
    == territory.layout.holders(point, territory.layout.patches[b].margin, b)

  claim a == b
}

// A point never counts inside a shape that was subtracted from its own, unless something was
// subtracted from that shape in turn.
pub proof fn no_point_is_in_a_cut(territory: Territory, drawn: Int, cutter: Int, point: Point) {
  require not territory.is_tiled, territory.owns(drawn, point)
  require 0 <= drawn < territory.layout.patches.size, 0 <= cutter < territory.layout.patches.size

  spec roles = territory.layout.roles
  spec ours = territory.layout.patches[drawn]
  spec theirs = territory.layout.patches[cutter]

  require territory.interiors.get(theirs.term) is some(none)
  require roles.get(theirs.term) is some(:cuts(from, to)) and from <= ours.term < to <= theirs.term
  require not any role in roles { role is :cuts(from, to) and from <= theirs.term < to }

  claim not is_held(theirs, point, ours.margin)

  holders = territory.layout.holders(point, ours.margin, drawn)
  stakes = territory.with_stakes(holders, point, widest_margin(territory.layout.patches, holders))
  terms = territory.layout.terms_of(stakes)
  prove is_live(roles, terms, 0, ours.term)
  if is_held(theirs, point, ours.margin) {
    prove stakes.has(cutter)
    prove is_live(roles, terms, 0, theirs.term)
  }
}
