// What must never happen to a point that counts. A lone shape that's tiled is left out, since
// nothing is searched for it.

part of territory

// An overlap counts once: two patches that find the same holders at a point don't both own it. Two
// rims of one boundary have to face the same way, or they're the two sides of a wall or a gap.
pub proof fn no_point_has_two_owners(territory: Territory, a: Int, b: Int, point: Point) {
  require not territory.is_tiled, territory.owns(a, point), territory.owns(b, point)
  require 0 <= a < territory.layout.patches.size, 0 <= b < territory.layout.patches.size
  require territory.layout.holders(point, territory.layout.patches[a].margin, a)
    == territory.layout.holders(point, territory.layout.patches[b].margin, b)
  require if territory.is_rim(a)
      and territory.layout.patches[a].term == territory.layout.patches[b].term {
    territory.sees(a, point, b, point) and territory.sees(b, point, a, point)
  }

  // If the point is a little off one of them, that one isn't cut away where it really lies.
  require territory.stands_across(a, point), territory.stands_across(b, point)

  claim a == b

  // Whichever came first would hide the other.
  prove not territory.is_earlier(a, b) by { hides_later(territory, a, b, point) }

  // The same goes the other way around.
  prove not territory.is_earlier(b, a) by { hides_later(territory, b, a, point) }

  if territory.is_rim(a) and territory.layout.patches[a].term == territory.layout.patches[b].term {
    order_decides(territory, Spot { patch: a, point }, Spot { patch: b, point })
    order_decides(territory, Spot { patch: b, point }, Spot { patch: a, point })
  }
}

proof fn hides_later(territory: Territory, a: Int, b: Int, point: Point) {
  require 0 <= a < territory.layout.patches.size, 0 <= b < territory.layout.patches.size
  require territory.layout.holders(point, territory.layout.patches[a].margin, a)
    == territory.layout.holders(point, territory.layout.patches[b].margin, b)
  require territory.is_tried(a, point)
  require territory.stands(a, point), territory.stands_across(a, point)

  claim if territory.is_earlier(a, b) { territory.is_hidden(b, point) }
}

// Whether one rim finds another of its boundary that faces the same way, and judges it as that one
// is judged at its own point. Rounding may keep that point from being exactly straight across.
spec fn Territory.sees(self, a: Int, on_a: Point, b: Int, on_b: Point) -> Bool {
  opaque

  @layout.patches.get(a) is some(ours)
    and @layout.patches.get(b) is some(theirs)
    and ours.term == theirs.term
    and @rivals(a, on_a, @margin_at(a, on_a)).has(b)
    and theirs.element.foot(on_a) is some(foot)
    and @is_tried(b, foot) == @is_tried(b, on_b)
    and @stands_across(b, on_a) == @stands(b, on_b)
    and @own_stake(a, on_a) is some(own)
    and @own_stake(b, foot) is some(seen)
    and @own_stake(b, on_b) is some(real)
    and seen.faces_with(own)
    and seen.margin == real.margin
    and seen.face == real.face
}

// Whether a rim would own its point, if it weren't for the other rims of its boundary.
spec fn Territory.contends(self, spot: Spot) -> Bool {
  @is_rim(spot.patch)
    and @is_tried(spot.patch, spot.point)
    and @stands(spot.patch, spot.point)
    and not @is_hidden(spot.patch, spot.point)
}

spec fn Territory.leads(self, a: Spot, b: Spot) -> Bool {
  0 <= a.patch < @layout.patches.size
    and 0 <= b.patch < @layout.patches.size
    and @own_stake(a.patch, a.point) is some(first)
    and @own_stake(b.patch, b.point) is some(second)
    and (first.outranks(second)
      or (first.margin == second.margin and first.face == second.face and a.patch < b.patch))
}

proof fn order_decides(territory: Territory, a: Spot, b: Spot) {
  require territory.contends(a), territory.contends(b)
  require territory.sees(a.patch, a.point, b.patch, b.point)

  spec margin = territory.margin_at(a.patch, a.point)

  claim territory.rivals(a.patch, a.point, margin).has(b.patch)
  claim if a.patch != b.patch and territory.sees(b.patch, b.point, a.patch, a.point) {
    territory.beats(b.patch, a.patch, a.point, margin) == territory.leads(b, a)
      and territory.leads(a, b) != territory.leads(b, a)
  }
}

// Of any number of rims that face the same way and all overlap each other, exactly one counts,
// unless a rim that isn't among them comes first.
pub proof fn a_stack_has_one_owner(territory: Territory, stack: [Spot]) {
  require not territory.is_tiled, not stack.is_empty()
  require every spot in stack { territory.contends(spot) }
  require every i, a in stack {
    every j, b in stack {
      i == j or (a.patch != b.patch and territory.sees(a.patch, a.point, b.patch, b.point))
    }
  }

  require every spot in stack {
    every rival in territory.rivals(
      spot.patch,
      spot.point,
      territory.margin_at(spot.patch, spot.point),
    ) {
      if territory.beats(
        rival,
        spot.patch,
        spot.point,
        territory.margin_at(spot.patch, spot.point),
      ) {
        any other in stack { other.patch == rival }
      }
    }
  }

  claim any first in 0..stack.size {
    every i, spot in stack { territory.owns(spot.patch, spot.point) == (i == first) }
  }

  first = territory.leader(stack, stack.size)
  top = stack[first]
  prove every i, spot in stack {
    not territory.beats(spot.patch, top.patch, top.point, territory.margin_at(top.patch, top.point))
      and (i == first or not territory.owns(spot.patch, spot.point))
  } by {
    if i != first { order_decides(territory, spot, top) }
  }

  // None of them beats the leader, and no other rim does, so it keeps its point.
  prove territory.owns(top.patch, top.point)
}

// Returns one of the first `count` that none of them leads.
spec fn Territory.leader(self, stack: [Spot], count: Int) -> Int {
  require 1 <= count <= stack.size

  claim 0 <= result < count
  claim every i in 0..count { not @leads(stack[i], stack[result]) }

  if count == 1 { return 0 }
  so_far = @leader(stack, count - 1)
  if @leads(stack[count - 1], stack[so_far]) { count - 1 } else { so_far }
}

// A boundary's face counts once: two of its rims that find each other, and that face the same way,
// don't both own points that are straight across from each other.
pub proof fn no_face_has_two_owners(
  territory: Territory,
  a: Int,
  b: Int,
  on_a: Point,
  on_b: Point,
) {
  require not territory.is_tiled, territory.owns(a, on_a), territory.owns(b, on_b)
  require 0 <= a < territory.layout.patches.size, 0 <= b < territory.layout.patches.size

  spec patches = territory.layout.patches

  require territory.is_rim(a), patches[a].term == patches[b].term
  require patches[a].element.foot(on_b) is some(foot) and identical(foot, on_a)
  require patches[b].element.foot(on_a) is some(foot) and identical(foot, on_b)
  require territory.rivals(a, on_a, territory.margin_at(a, on_a)).has(b)
  require territory.rivals(b, on_b, territory.margin_at(b, on_b)).has(a)
  require if territory.own_stake(a, on_a) is some(ours)
      and territory.own_stake(b, on_b) is some(theirs) {
    ours.faces_with(theirs) and theirs.faces_with(ours)
  }

  claim a == b

  // Each owns its point, so the other doesn't beat it there.
  prove not territory.beats(b, a, on_a, territory.margin_at(a, on_a))

  // The same goes the other way around.
  prove not territory.beats(a, b, on_b, territory.margin_at(b, on_b))
  prove territory.has_stake_at(a, on_a, territory.margin_at(a, on_a))
  prove territory.has_stake_at(b, on_b, territory.margin_at(b, on_b))
}

// A point never counts inside a shape that was subtracted from its own, unless something was
// subtracted from that shape in turn, or its nearest mask is another than the point's.
pub proof fn no_point_is_in_a_cut(territory: Territory, drawn: Int, cutter: Int, point: Point) {
  require not territory.is_tiled, territory.owns(drawn, point)
  require 0 <= drawn < territory.layout.patches.size, 0 <= cutter < territory.layout.patches.size

  spec roles = territory.layout.roles
  spec ours = territory.layout.patches[drawn]
  spec theirs = territory.layout.patches[cutter]

  require territory.interiors.get(theirs.term) is some(none)
  require roles.get(theirs.term) is some(:cuts(from, to)) and from <= ours.term < to <= theirs.term
  require not any role in roles { role is :cuts(from, to) and from <= theirs.term < to }
  require every head in 0..roles.size {
    if is_nearest(roles, head, theirs.term) { is_nearest(roles, head, ours.term) }
  }

  // A mask of higher dimension has to hold the point, as well as its zone.
  claim not (is_held(theirs, point, ours.margin)
    and territory.is_passed(cutter, point, ours.margin, :unsnapped))

  stakes = territory.stakes_at(drawn, point)
  terms = territory.layout.terms_of(stakes)
  prove is_live(roles, terms, 0, ours.term)
  if is_held(theirs, point, ours.margin)
      and territory.is_passed(cutter, point, ours.margin, :unsnapped) {
    prove stakes.has(cutter)
    prove is_live(roles, terms, 0, theirs.term)
  }
}

// A point never counts unless a shape of its nearest mask holds it.
pub proof fn no_point_is_outside_its_mask(
  territory: Territory,
  drawn: Int,
  head: Int,
  point: Point,
) {
  require not territory.is_tiled, territory.owns(drawn, point)
  require 0 <= drawn < territory.layout.patches.size

  spec roles = territory.layout.roles
  spec ours = territory.layout.patches[drawn]

  require 0 <= head < roles.size, is_nearest(roles, head, ours.term)

  claim any index, theirs in territory.layout.patches {
    roles.get(theirs.term) == roles[head]
      and is_held(theirs, point, ours.margin)
      and territory.is_passed(index, point, ours.margin, :unsnapped)
  }

  stakes = territory.stakes_at(drawn, point)
  prove is_source(roles, territory.layout.terms_of(stakes), 0, ours.term)
  prove every index in stakes {
    territory.layout.patches.get(index) is some(theirs)
      and (index == drawn or is_held(theirs, point, ours.margin))
      and territory.is_passed(index, point, ours.margin, :unsnapped)
  }

  prove any index in stakes {
    roles.get(territory.layout.patches[index].term) == roles[head]
  }
}
