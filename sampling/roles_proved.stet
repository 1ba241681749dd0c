// The laws of unions, differences and masks, for any regions and any point. `holders` are the terms
// that hold the point, and those of the right-hand region are numbered after those of the left.

import ./roles { Role, is_joined, is_live, is_nearest, is_source, starts_mask }

spec fn is_inside(roles: [Role], holders: [Size], base: Int) -> Bool {
  any term in 0..roles.size { is_source(roles, holders, base, term) }
}

// A term can give a point of a union exactly if it could in its own region.
pub proof fn union_keeps_both(union: [Role], left: [Role], right: [Role], holders: [Size]) {
  require is_joined(union, left, right, :kept)

  claim every term in 0..union.size {
    is_source(union, holders, 0, term)
      == if term < left.size {
        is_source(left, holders, 0, term)
      } else {
        is_source(right, holders, left.size, term - left.size)
      }
  }

  right_is_unchanged(union, left, right, :kept, holders, 0)
  left_is_unchanged(union, left, right, :kept, holders, 0)
}

// A term can give a point of a difference exactly if it's on the left and could give it there, and
// the point is outside the region on the right.
pub proof fn difference_removes_right(
  rest: [Role],
  left: [Role],
  right: [Role],
  cut: Role,
  holders: [Size],
) {
  require cut is :cuts(0, end) and end == left.size, is_joined(rest, left, right, cut)

  claim every term in 0..rest.size {
    is_source(rest, holders, 0, term)
      == (is_source(left, holders, 0, term) and not is_inside(right, holders, left.size))
  }

  right_is_unchanged(rest, left, right, cut, holders, 0)
  if not is_inside(right, holders, left.size) {
    left_is_unchanged(rest, left, right, cut, holders, 0)
  }
}

// A term can give a point within a mask exactly if it's on the left and could give it there, and
// the point is in the mask.
pub proof fn mask_keeps_what_is_in_it(
  kept: [Role],
  left: [Role],
  right: [Role],
  mask: Role,
  holders: [Size],
) {
  require mask is :masks(0, end) and end == left.size, is_joined(kept, left, right, mask)
  require not left.is_empty(), right.first() == :kept

  claim every term in 0..kept.size {
    is_source(kept, holders, 0, term)
      == (is_source(left, holders, 0, term) and is_inside(right, holders, left.size))
  }

  if is_inside(right, holders, left.size) {
    left_is_unchanged(kept, left, right, mask, holders, 0)
  } else {
    left_is_masked_away(kept, left, right, mask, holders, 0)
  }
}

// `within` and `outside` split a region. Whatever gives a point of it gives that point in exactly
// one of them, and nothing else gives one in either.
pub proof fn a_mask_splits_a_region(
  within: [Role],
  outside: [Role],
  left: [Role],
  right: [Role],
  mask: Role,
  cut: Role,
  holders: [Size],
) {
  require mask is :masks(0, end) and end == left.size, is_joined(within, left, right, mask)
  require cut is :cuts(0, last) and last == left.size, is_joined(outside, left, right, cut)
  require not left.is_empty(), right.first() == :kept

  claim every term in 0..left.size + right.size {
    Int(is_source(within, holders, 0, term)) + Int(is_source(outside, holders, 0, term))
      == Int(is_source(left, holders, 0, term))
  }

  mask_keeps_what_is_in_it(within, left, right, mask, holders)
  difference_removes_right(outside, left, right, cut, holders)
}

// It makes no difference how often a term is among the holders.
pub proof fn only_members_matter(roles: [Role], ours: [Size], theirs: [Size], from: Int) {
  require every term in ours { theirs.has(term) }
  require every term in theirs { ours.has(term) }
  require 0 <= from <= roles.size
  decreases roles.size - from

  claim every term in from..roles.size {
    is_live(roles, ours, 0, term) == is_live(roles, theirs, 0, term)
  }

  if from < roles.size { only_members_matter(roles, ours, theirs, from + 1) }
}

proof fn left_is_masked_away(
  joined: [Role],
  left: [Role],
  right: [Role],
  mask: Role,
  holders: [Size],
  from: Int,
) {
  require mask is :masks(0, end) and end == left.size, is_joined(joined, left, right, mask)
  require right.first() == :kept, not is_inside(right, holders, left.size), 0 <= from <= left.size
  decreases left.size - from

  claim every term in from..left.size { not is_live(joined, holders, 0, term) }

  if from < left.size {
    right_is_unchanged(joined, left, right, mask, holders, 0)
    left_is_masked_away(joined, left, right, mask, holders, from + 1)
  }
}

proof fn right_is_unchanged(
  joined: [Role],
  left: [Role],
  right: [Role],
  role: Role,
  holders: [Size],
  from: Int,
) {
  require is_joined(joined, left, right, role), 0 <= from <= right.size
  require if role is :cuts(_, end) | :masks(_, end) { end <= left.size }
  decreases right.size - from

  claim every term in from..right.size {
    is_live(joined, holders, 0, left.size + term) == is_live(right, holders, left.size, term)
  }

  if from < right.size {
    right_is_unchanged(joined, left, right, role, holders, from + 1)
  }
}

proof fn left_is_unchanged(
  joined: [Role],
  left: [Role],
  right: [Role],
  role: Role,
  holders: [Size],
  from: Int,
) {
  require is_joined(joined, left, right, role), 0 <= from <= left.size
  require if role is :cuts(_, end) {
    end <= left.size and not is_inside(right, holders, left.size)
  }

  require if role is :masks(_, end) {
    end == left.size and right.first() == :kept and is_inside(right, holders, left.size)
  }

  decreases left.size - from

  claim every term in from..left.size {
    is_live(joined, holders, 0, term) == is_live(left, holders, 0, term)
  }

  right_is_unchanged(joined, left, right, role, holders, 0)
  if from < left.size {
    left_is_unchanged(joined, left, right, role, holders, from + 1)
  }
}
