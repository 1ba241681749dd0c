// What must never happen to a point that counts. A lone shape that's tiled is left out, since
// nothing is searched for it.

part of territory

// An overlap counts once: two patches that find the same holders at a point don't both own it. The
// next proof is about two rims of one boundary.
pub proof fn no_point_has_two_owners(territory: Territory, a: Int, b: Int, point: Point) {
  require not territory.is_tiled, territory.owns(a, point), territory.owns(b, point)
  require 0 <= a < territory.layout.patches.size, 0 <= b < territory.layout.patches.size
  require territory.layout.holders(point, territory.layout.patches[a].margin, a)
    == territory.layout.holders(point, territory.layout.patches[b].margin, b)
  require not territory.is_rim(a)
    or territory.layout.patches[a].term != territory.layout.patches[b].term

  // If the point is a little off one of them, that one isn't cut away where it really lies.
  require territory.stands_across(a, point), territory.stands_across(b, point)

  claim a == b

  prove not territory.is_earlier(a, b) by { hides_later(territory, a, b, point) }
  prove not territory.is_earlier(b, a) by { hides_later(territory, b, a, point) }
}

proof fn hides_later(territory: Territory, a: Int, b: Int, point: Point) {
  require 0 <= a < territory.layout.patches.size, 0 <= b < territory.layout.patches.size
  require territory.layout.holders(point, territory.layout.patches[a].margin, a)
    == territory.layout.holders(point, territory.layout.patches[b].margin, b)
  require territory.stands(a, point), territory.stands_across(a, point)

  claim if territory.is_earlier(a, b) { territory.is_hidden(b, point) }
}

// A boundary's face counts once: two of its rims that find each other, and that face the same way,
// don't both own points that are straight across from each other.
pub proof fn no_face_has_two_owners(
  territory: Territory,
  a: Int,
  b: Int,
  on_a: Point,
  on_b: Point,
) {
  require not territory.is_tiled, territory.owns(a, on_a), territory.owns(b, on_b)
  require 0 <= a < territory.layout.patches.size, 0 <= b < territory.layout.patches.size

  spec patches = territory.layout.patches

  require territory.is_rim(a), patches[a].term == patches[b].term
  require patches[a].element.foot(on_b) is some(foot) and identical(foot, on_a)
  require patches[b].element.foot(on_a) is some(foot) and identical(foot, on_b)
  require territory.rivals(a, on_a, territory.margin_at(a, on_a)).has(b)
  require territory.rivals(b, on_b, territory.margin_at(b, on_b)).has(a)
  require if territory.own_stake(a, on_a) is some(ours)
      and territory.own_stake(b, on_b) is some(theirs) {
    ours.faces_with(theirs) and theirs.faces_with(ours)
  }

  claim a == b

  prove not territory.beats(b, a, on_a, territory.margin_at(a, on_a))
  prove not territory.beats(a, b, on_b, territory.margin_at(b, on_b))
  prove territory.has_stake_at(a, on_a, territory.margin_at(a, on_a))
  prove territory.has_stake_at(b, on_b, territory.margin_at(b, on_b))
}

// A point never counts inside a shape that was subtracted from its own, unless something was
// subtracted from that shape in turn.
pub proof fn no_point_is_in_a_cut(territory: Territory, drawn: Int, cutter: Int, point: Point) {
  require not territory.is_tiled, territory.owns(drawn, point)
  require 0 <= drawn < territory.layout.patches.size, 0 <= cutter < territory.layout.patches.size

  spec roles = territory.layout.roles
  spec ours = territory.layout.patches[drawn]
  spec theirs = territory.layout.patches[cutter]

  require territory.interiors.get(theirs.term) is some(none)
  require roles.get(theirs.term) is some(:cuts(from, to)) and from <= ours.term < to <= theirs.term
  require not any role in roles { role is :cuts(from, to) and from <= theirs.term < to }

  claim not is_held(theirs, point, ours.margin)

  holders = territory.layout.holders(point, ours.margin, drawn)
  stakes = territory.with_stakes(holders, point, widest_margin(territory.layout.patches, holders))
  terms = territory.layout.terms_of(stakes)
  prove is_live(roles, terms, 0, ours.term)
  if is_held(theirs, point, ours.margin) {
    prove stakes.has(cutter)
    prove is_live(roles, terms, 0, theirs.term)
  }
}
