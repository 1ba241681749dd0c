// The laws of unions and differences, for any regions and any point. `holders` are the terms that
// hold the point, and those of the right-hand region are numbered after those of the left.

import ./roles { Role, is_joined, is_live, is_source }

spec fn is_inside(roles: [Role], holders: [Size], base: Int) -> Bool {
  any term in 0..roles.size { is_source(roles, holders, base, term) }
}

// A term can give a point of a union exactly if it could in its own region.
pub proof fn union_keeps_both(union: [Role], left: [Role], right: [Role], holders: [Size]) {
  require is_joined(union, left, right, :kept)

  claim every term in 0..union.size {
    is_source(union, holders, 0, term)
      == if term < left.size {
        is_source(left, holders, 0, term)
      } else {
        is_source(right, holders, left.size, term - left.size)
      }
  }

  right_is_unchanged(union, left, right, :kept, holders, 0)
  left_is_unchanged(union, left, right, :kept, holders, 0)
}

// A term can give a point of a difference exactly if it's on the left and could give it there, and
// the point is outside the region on the right.
pub proof fn difference_removes_right(
  rest: [Role],
  left: [Role],
  right: [Role],
  cut: Role,
  holders: [Size],
) {
  require cut is :cuts(0, end) and end == left.size, is_joined(rest, left, right, cut)

  claim every term in 0..rest.size {
    is_source(rest, holders, 0, term)
      == (is_source(left, holders, 0, term) and not is_inside(right, holders, left.size))
  }

  right_is_unchanged(rest, left, right, cut, holders, 0)
  if not is_inside(right, holders, left.size) {
    left_is_unchanged(rest, left, right, cut, holders, 0)
  }
}

proof fn right_is_unchanged(
  joined: [Role],
  left: [Role],
  right: [Role],
  role: Role,
  holders: [Size],
  from: Int,
) {
  require is_joined(joined, left, right, role), 0 <= from <= right.size
  require if role is :cuts(_, end) { end <= left.size }
  decreases right.size - from

  claim every term in from..right.size {
    is_live(joined, holders, 0, left.size + term) == is_live(right, holders, left.size, term)
  }

  if from < right.size {
    right_is_unchanged(joined, left, right, role, holders, from + 1)
  }
}

proof fn left_is_unchanged(
  joined: [Role],
  left: [Role],
  right: [Role],
  role: Role,
  holders: [Size],
  from: Int,
) {
  require is_joined(joined, left, right, role), 0 <= from <= left.size
  require if role is :cuts(_, end) {
    end <= left.size and not is_inside(right, holders, left.size)
  }

  decreases left.size - from

  claim every term in from..left.size {
    is_live(joined, holders, 0, term) == is_live(left, holders, 0, term)
  }

  right_is_unchanged(joined, left, right, role, holders, 0)
  if from < left.size {
    left_is_unchanged(joined, left, right, role, holders, from + 1)
  }
}
