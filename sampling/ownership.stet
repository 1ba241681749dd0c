// Which patch a point belongs to, worked out slowly, by asking every patch. `Territory.counts` is
// proved to agree.

part of territory

// Whether a point that was drawn from a patch belongs to it.
pub spec fn Territory.owns(self, drawn: Int, point: Point) -> Bool {
  opaque

  0 <= drawn < @layout.patches.size and (@is_tiled or @wins(drawn, point))
}

// The patch has a stake in the point, its term is the first that's kept and isn't cut away there,
// and no other patch of that term comes before it.
spec fn Territory.wins(self, drawn: Int, point: Point) -> Bool {
  require 0 <= drawn < @layout.patches.size

  patch = @layout.patches[drawn]
  holders = @layout.holders(point, patch.margin, drawn)
  margin = widest_margin(@layout.patches, holders)
  stakes = @with_stakes(holders, point, margin)
  stakes.has(drawn)
    and first_source(@layout.roles, @layout.terms_of(stakes)) == patch.term
    and if @is_rim(drawn) {
      every rival in @rivals(drawn, point, margin) { not @beats(rival, drawn, point, margin) }
    } else {
      every rival in stakes {
        rival >= drawn or @layout.patches.get(rival)?.term != patch.term
      }
    }
}

spec fn widest_margin(patches: [Patch], indexes: [Int]) -> F64 {
  last = indexes.last() else return 0.0
  max(widest_margin(patches, indexes[..indexes.size - 1]), patches.get(last)?.margin else 0.0)
}

// Whether the patch is part of a boundary that may bury it.
spec fn Territory.is_rim(self, index: Int) -> Bool {
  @layout.patches.get(index) is some(patch) and @interiors.get(patch.term) is some(some(_))
}

// Leaves out the rims that aren't on their boundaries here.
spec fn Territory.with_stakes(self, holders: [Int], point: Point, margin: F64) -> [Int] {
  holders.filter(index => @has_stake_at(index, point, margin))
}

spec fn Territory.has_stake_at(self, index: Int, point: Point, margin: F64) -> Bool {
  opaque

  not @is_rim(index) or @stake_at(index, point, margin) is not none
}

spec fn Territory.rivals(self, drawn: Int, point: Point, margin: F64) -> [Int] {
  @layout.holders(point, 2.0 * margin, drawn)
}

// A rival is judged at its own point, just as it would be if that point had been drawn.
spec fn Territory.beats(self, rival: Int, drawn: Int, point: Point, margin: F64) -> Bool {
  opaque

  rival != drawn
    and @layout.patches.get(rival) is some(patch)
    and @layout.patches.get(drawn)?.term == patch.term
    and patch.element.foot(point) is some(foot)
    and @own_stake(rival, foot) is some(theirs)
    and @stake_at(drawn, point, margin) is some(ours)
    and theirs.faces_with(ours)
    and (theirs.outranks(ours) or (not ours.outranks(theirs) and rival < drawn))
}

spec fn Territory.margin_at(self, index: Int, point: Point) -> F64 {
  require 0 <= index < @layout.patches.size

  widest_margin(@layout.patches, @layout.holders(point, @layout.patches[index].margin, index))
}

spec fn Territory.own_stake(self, rim: Int, point: Point) -> Stake? {
  require 0 <= rim < @layout.patches.size

  @stake_at(rim, point, @margin_at(rim, point))
}

spec fn Territory.stake_at(self, rim: Int, point: Point, margin: F64) -> Stake? {
  opaque

  patch = try @layout.patches.get(rim)
  interior = try (try @interiors.get(patch.term))
  normal = try patch.element.normal(point, interior.up)
  (step, piece) = (normal * reach(margin), patch.piece - interior.first_piece)
  (inside, outward) = match (
    interior.owner_at(point + step, margin),
    interior.owner_at(point - step, margin),
  ) {
    (some(ahead), none) => (ahead, -normal)
    (none, some(behind)) => (behind, normal)
    else => return none
  }

  Stake { margin, face: try interior.face_of(piece, inside, point, step, margin), outward }
}

spec fn Interior.face_of(
  self,
  piece: Int,
  inside: Int,
  point: Point,
  step: Point,
  margin: F64,
) -> Face? {
  if @piece_ends(piece, point, step, margin) {
    if inside == piece { :own } else if @layout.roles.get(piece) == :kept { :spare } else { :cut }
  } else if any share in shorter_steps { @piece_ends(piece, point, step * share, margin) } {
    :thin
  } else {
    none
  }
}

spec fn Interior.piece_ends(self, piece: Int, point: Point, step: Point, margin: F64) -> Bool {
  @is_in_piece(piece, point + step, margin) != @is_in_piece(piece, point - step, margin)
}

spec fn Interior.is_in_piece(self, piece: Int, point: Point, margin: F64) -> Bool {
  opaque

  any index in @layout.holders(point, margin, none) { @layout.patches[index].piece == piece }
}

spec fn Interior.owner_at(self, point: Point, margin: F64) -> Int? {
  opaque

  first_source(@layout.roles, @layout.terms_of(@layout.holders(point, margin, none)))
}
