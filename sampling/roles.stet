// Any nesting of unions and differences, as a flat list with a role for each term. A point is
// judged by just the few terms that hold it, however many there are and however deeply they nest.
//
// A term is *live* at a point if it holds the point and no live term cuts it. The point is in the
// region if a kept term is live there. In `a - (b - c)`, b cuts a, and c cuts b.
//
// roles_proved.stet shows that this gives unions and differences their usual meanings.

// `cuts(from, to)` cuts the terms in `from..to`, which all come before it.
pub type Role = kept | cuts(Size, Size)

pub fn unite(edit roles: List<Role>, other: [Role]) {
  claim is_joined(roles, old roles, other, :kept)

  append(edit roles, other, :kept)
}

pub fn subtract(edit roles: List<Role>, other: [Role]) {
  claim is_joined(roles, old roles, other, :cuts(0, old roles.size))

  append(edit roles, other, :cuts(0, roles.size))
}

fn append(edit roles: List<Role>, other: [Role], in_place_of_kept: Role) {
  claim is_joined(roles, old roles, other, in_place_of_kept)

  offset = roles.size
  for role in other {
    roles.push(match role {
      :kept => in_place_of_kept
      :cuts(from, to) => :cuts(from + offset, to + offset)
    })
  }
}

// Returns the first kept term that's live at a point, or none if the point is outside the region.
// `holders` are the terms that hold the point, in ascending order, with or without repeats.
pub fn owner(roles: [Role], holders: [Size]) -> Size? {
  require every i in 1..holders.size { holders[i - 1] <= holders[i] }

  claim result == first_source(roles, holders)

  owner_from(roles, holders, 0)
}

// Whether a term is kept and is live at a point.
pub fn is_left(roles: [Role], holders: [Size], term: Size) -> Bool {
  require every i in 1..holders.size { holders[i - 1] <= holders[i] }

  claim result == is_source(roles, holders, 0, term)

  owner_from(roles, holders, term) == term
}

// Leaves out the terms before `start`, which can't cut any of the others.
fn owner_from(roles: [Role], holders: [Size], start: Size) -> Size? {
  require every i in 1..holders.size { holders[i - 1] <= holders[i] }

  claim if result is some(term) { start <= term and is_source(roles, holders, 0, term) }
  claim every term in start..roles.size {
    if is_source(roles, holders, 0, term) { result is some(first) and first <= term }
  }

  var first: Size? = none, cutters = List<Size>()
  for at, term in reverse holders {
    invariant every later in cutters {
      holders[at..].has(later) and is_live(roles, holders, 0, later)
    }

    invariant every later in holders[at..] {
      if is_live(roles, holders, 0, later) {
        if roles[later] is :kept {
          first is some(found) and found <= later
        } else {
          cutters.has(later)
        }
      }
    }

    if term < start { break }
    role = roles[term]
    if cutters.any(
      later => later > term and roles[later] is :cuts(from, to) and from <= term < to
    ) {
      continue
    }

    if role is :kept { first = term } else { cutters.push(term) }
  }

  first
}

// In these, `holders` numbers the terms from `base`.
pub spec fn is_live(roles: [Role], holders: [Size], base: Int, term: Int) -> Bool {
  decreases roles.size - term

  0 <= term < roles.size
    and (any holder in holders { holder == base + term })
    and not any later in term + 1..roles.size {
      roles[later] is :cuts(from, to) and from <= term < to and is_live(roles, holders, base, later)
    }
}

pub spec fn is_source(roles: [Role], holders: [Size], base: Int, term: Int) -> Bool {
  0 <= term < roles.size and roles[term] is :kept and is_live(roles, holders, base, term)
}

pub spec fn first_source(roles: [Role], holders: [Size]) -> Int? {
  opaque

  claim if result is some(term) { is_source(roles, holders, 0, term) }
  claim every term in 0..roles.size {
    if is_source(roles, holders, 0, term) { result is some(first) and first <= term }
  }

  range_list(0, roles.size).find_where(term => is_source(roles, holders, 0, term))
}

pub spec fn is_joined(joined: [Role], left: [Role], right: [Role], in_place_of_kept: Role) -> Bool {
  joined.size == left.size + right.size
    and (every i in 0..left.size { joined[i] == left[i] })
    and every i in 0..right.size {
      match right[i] {
        :kept => joined[left.size + i] == in_place_of_kept
        :cuts(from, to) =>
          joined[left.size + i] is :cuts(a, b) and a == left.size + from and b == left.size + to
      }
    }
}
