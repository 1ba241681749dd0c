// Any nesting of unions and differences, as a flat list with a role for each term. A point is
// judged by just the few terms that hold it, however many there are and however deeply they nest.
//
// A term is *live* at a point if it holds the point and no live term cuts it. The point is in the
// region if a kept term is live there. In `a - (b - c)`, b cuts a, and c cuts b.

// `cuts(from, to)` cuts the terms in `from..to`, which all come before it.
pub type Role = kept | cuts(Size, Size)

pub fn unite(edit roles: List<Role>, other: [Role]) { append(edit roles, other, :kept) }

pub fn subtract(edit roles: List<Role>, other: [Role]) {
  append(edit roles, other, :cuts(0, roles.size))
}

fn append(edit roles: List<Role>, other: [Role], in_place_of_kept: Role) {
  offset = roles.size
  for role in other {
    roles.push(match role {
      :kept => in_place_of_kept
      :cuts(from, to) => :cuts(from + offset, to + offset)
    })
  }
}

// Returns the first kept term that's live at a point, or none if the point is outside the region.
// `holders` are the terms that hold the point, in ascending order, with or without repeats.
pub fn owner(roles: [Role], holders: [Size]) -> Size? {
  var first: Size? = none, cutters = List<Role>()
  for term in reverse holders {
    if cutters.any(cutter => cutter is :cuts(from, to) and from <= term < to) { continue }
    if roles[term] is :kept { first = term } else { cutters.push(roles[term]) }
  }

  first
}
