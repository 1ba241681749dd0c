// Any nesting of unions, differences and masks, as a flat list with a role for each term. A point
// is judged by just the few terms that hold it, however many there are and however deeply they
// nest.
//
// A term is *live* at a point if it holds the point, no live term cuts it, and its nearest mask, if
// it has one, has a live term. The point is in the region if a kept term is live there. In
// `a - (b - c)`, b cuts a, and c cuts b. In `(a within b) within c`, a needs b, and b needs c.
//
// roles_proved.stet shows that this gives all three their usual meanings.

// A term cuts or masks the terms in `from..to`, which all come before it. A mask is all the terms
// that have the same role, and the first of them, its *head*, is term `to`.
pub type Role = kept | cuts(Size, Size) | masks(Size, Size)

pub fn unite(edit roles: List<Role>, other: [Role]) {
  claim is_joined(roles, old roles, other, :kept)

  append(edit roles, other, :kept)
}

pub fn subtract(edit roles: List<Role>, other: [Role]) {
  claim is_joined(roles, old roles, other, :cuts(0, old roles.size))

  append(edit roles, other, :cuts(0, roles.size))
}

pub fn intersect(edit roles: List<Role>, other: [Role]) {
  claim is_joined(roles, old roles, other, :masks(0, old roles.size))

  append(edit roles, other, :masks(0, roles.size))
}

fn append(edit roles: List<Role>, other: [Role], in_place_of_kept: Role) {
  claim is_joined(roles, old roles, other, in_place_of_kept)

  offset = roles.size
  for role in other {
    roles.push(match role {
      :kept => in_place_of_kept
      :cuts(from, to) => :cuts(from + offset, to + offset)
      :masks(from, to) => :masks(from + offset, to + offset)
    })
  }
}

// Returns the head of each term's nearest mask, or `roles.size` for a term that has none.
pub fn mask_heads_of(roles: [Role]) -> List<Size> {
  claim are_mask_heads_of(result, roles)

  var mask_heads: List<Size> = List.filled(roles.size, roles.size)
  for term in reverse 0..roles.size {
    invariant every done in term..roles.size { is_nearest(roles, mask_heads[done], done) }

    var head: Size = term + 1
    while roles.get(head) is some(role)
        and not (role is :masks(from, to) and from <= term and to == head) {
      invariant term < head <= roles.size
      invariant every nearer in term + 1..head { not starts_mask(roles, nearer, term) }
      decreases roles.size - head

      // A later mask of this term is also one of every term in between.
      head = mask_heads[head]
    }

    mask_heads[term] = head
  }

  mask_heads
}

// Returns the first kept term that's live at a point, or none if the point is outside the region.
// `holders` are the terms that hold the point, in ascending order, with or without repeats.
pub fn owner(roles: [Role], mask_heads: [Size], holders: [Size]) -> Size? {
  proved require are_mask_heads_of(mask_heads, roles)
  require every i in 1..holders.size { holders[i - 1] <= holders[i] }

  claim result == first_source(roles, holders)

  owner_from(roles, mask_heads, holders, 0)
}

// Whether a term is kept and is live at a point.
pub fn is_left(roles: [Role], mask_heads: [Size], holders: [Size], term: Size) -> Bool {
  proved require are_mask_heads_of(mask_heads, roles)
  require every i in 1..holders.size { holders[i - 1] <= holders[i] }

  claim result == is_source(roles, holders, 0, term)

  owner_from(roles, mask_heads, holders, term) == term
}

// Leaves out the terms before `start`, which can't cut or mask any of the others.
fn owner_from(roles: [Role], mask_heads: [Size], holders: [Size], start: Size) -> Size? {
  proved require are_mask_heads_of(mask_heads, roles)
  require every i in 1..holders.size { holders[i - 1] <= holders[i] }

  claim if result is some(term) { start <= term and is_source(roles, holders, 0, term) }
  claim every term in start..roles.size {
    if is_source(roles, holders, 0, term) { result is some(first) and first <= term }
  }

  var first: Size? = none, cutters = List<Size>(), maskers = List<Size>()
  for at, term in reverse holders {
    invariant every later in cutters {
      holders[at..].has(later) and is_live(roles, holders, 0, later)
    }

    invariant every later in maskers { is_live(roles, holders, 0, later) }
    invariant every later in holders[at..] {
      if is_live(roles, holders, 0, later) {
        match roles[later] {
          :kept => first is some(found) and found <= later
          :cuts(from, _) => from > holders[at]
            or any other in cutters { other >= later and roles[other] == roles[later] }
          :masks(from, _) => from > holders[at] or maskers.has(later)
        }
      }
    }

    if term < start { break }
    role = roles[term]

    // Hundreds of terms may hold the point, so those that are past their ranges are dropped.
    cutters.retain(later => roles[later] is :cuts(from, _) and from <= term)
    spec before = maskers
    while maskers.last() is some(later) and roles[later] is :masks(from, _) and from > term {
      invariant every other in maskers { is_live(roles, holders, 0, other) }
      invariant every other in before {
        maskers.has(other) or (roles[other] is :masks(start_of, _) and start_of > term)
      }

      decreases maskers.size

      _ = maskers.pop()
    }

    if cutters.any(
      later => later > term and roles[later] is :cuts(from, to) and from <= term < to
    ) {
      continue
    }

    // In a long chain of masks, the nearest is the last that was found.
    head = mask_heads[term]
    if roles.get(head) is some(needed)
        and maskers.find_last_where(later => later >= head and roles[later] == needed) is none {
      continue
    }

    match role {
      :kept => first = term
      :cuts(_, _) => if cutters.all(later => roles[later] != role) { cutters.push(term) }
      :masks(_, _) => maskers.push(term)
    }
  }

  first
}

// In these, `holders` numbers the terms from `base`.
pub spec fn is_live(roles: [Role], holders: [Size], base: Int, term: Int) -> Bool {
  decreases roles.size - term

  0 <= term < roles.size
    and (any holder in holders { holder == base + term })
    and not any later in term + 1..roles.size {
      roles[later] is :cuts(from, to) and from <= term < to and is_live(roles, holders, base, later)
    }
    and every head in term + 1..roles.size {
      if is_nearest(roles, head, term) {
        any later in head..roles.size {
          roles[later] == roles[head] and is_live(roles, holders, base, later)
        }
      }
    }
}

pub spec fn starts_mask(roles: [Role], head: Int, term: Int) -> Bool {
  roles.get(head) is some(:masks(from, to)) and from <= term and to == head
}

// Whether a term's nearest mask starts at `head`, or else it has none and `head` is the end.
pub spec fn is_nearest(roles: [Role], head: Int, term: Int) -> Bool {
  term < head
    and (head == roles.size or starts_mask(roles, head, term))
    and every nearer in term + 1..head { not starts_mask(roles, nearer, term) }
}

pub spec fn are_mask_heads_of(mask_heads: [Size], roles: [Role]) -> Bool {
  opaque

  mask_heads.size == roles.size and every term, head in mask_heads { is_nearest(roles, head, term) }
}

pub spec fn is_source(roles: [Role], holders: [Size], base: Int, term: Int) -> Bool {
  0 <= term < roles.size and roles[term] is :kept and is_live(roles, holders, base, term)
}

pub spec fn first_source(roles: [Role], holders: [Size]) -> Int? {
  opaque

  claim if result is some(term) { is_source(roles, holders, 0, term) }
  claim every term in 0..roles.size {
    if is_source(roles, holders, 0, term) { result is some(first) and first <= term }
  }

  range_list(0, roles.size).find_where(term => is_source(roles, holders, 0, term))
}

pub spec fn is_joined(joined: [Role], left: [Role], right: [Role], in_place_of_kept: Role) -> Bool {
  joined.size == left.size + right.size
    and (every i in 0..left.size { joined[i] == left[i] })
    and every i in 0..right.size {
      match right[i] {
        :kept => joined[left.size + i] == in_place_of_kept
        :cuts(from, to) =>
          joined[left.size + i] is :cuts(a, b) and a == left.size + from and b == left.size + to
        :masks(from, to) =>
          joined[left.size + i] is :masks(a, b) and a == left.size + from and b == left.size + to
      }
    }
}
