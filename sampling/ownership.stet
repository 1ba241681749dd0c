// Which patch a point belongs to, worked out slowly, by asking every patch. `Territory.counts` is
// proved to agree.

part of territory

// Whether a point that was drawn from a patch belongs to it.
pub spec fn Territory.owns(self, drawn: Int, point: Point) -> Bool {
  opaque

  0 <= drawn < @layout.patches.size and (@is_tiled or @wins(drawn, point))
}

// The patch has a stake in the point, its term is the first that's kept and isn't cut away there,
// and no other patch of that term comes before it.
spec fn Territory.wins(self, drawn: Int, point: Point) -> Bool {
  require 0 <= drawn < @layout.patches.size

  patch = @layout.patches[drawn]
  holders = @layout.holders(point, patch.margin, drawn)
  margin = widest_margin(@layout.patches, holders)
  stakes = @with_stakes(holders, point, margin)
  stakes.has(drawn)
    and first_source(@layout.roles, @layout.terms_of(stakes)) == patch.term
    and every rival in stakes { not @beats(rival, drawn, point, margin) }
}

spec fn widest_margin(patches: [Patch], indexes: [Int]) -> F64 {
  last = indexes.last() else return 0.0
  max(widest_margin(patches, indexes[..indexes.size - 1]), patches.get(last)?.margin else 0.0)
}

// Leaves out the rims that aren't on their boundaries here.
spec fn Territory.with_stakes(self, holders: [Int], point: Point, margin: F64) -> [Int] {
  holders.filter(index => @face_at(index, point, margin) is not none)
}

spec fn Territory.beats(self, rival: Int, drawn: Int, point: Point, margin: F64) -> Bool {
  (ours, theirs) = (rank(@face_at(drawn, point, margin)), rank(@face_at(rival, point, margin)))
  @layout.patches.get(rival)?.term == @layout.patches.get(drawn)?.term
    and (theirs < ours or (theirs == ours and rival < drawn))
}

spec fn Territory.face_at(self, index: Int, point: Point, margin: F64) -> Face? {
  opaque

  patch = try @layout.patches.get(index)
  interior = (try @interiors.get(patch.term)) else return :own
  interior.face_at(patch, point, margin)
}

spec fn Interior.face_at(self, rim: Patch, point: Point, margin: F64) -> Face? {
  opaque

  step = (try rim.element.normal(point, @up)) * reach(margin)
  (ahead, behind, piece) = (point + step, point - step, rim.piece - @first_piece)
  if @is_in_piece(piece, ahead, margin) == @is_in_piece(piece, behind, margin) { return none }
  match (@owner_at(ahead, margin), @owner_at(behind, margin)) {
    (some(inside), none) | (none, some(inside)) => if inside == piece {
      :own
    } else if @layout.roles.get(piece) == :kept {
      :spare
    } else {
      :cut
    }
    else => none
  }
}

spec fn Interior.is_in_piece(self, piece: Int, point: Point, margin: F64) -> Bool {
  opaque

  any index in @layout.holders(point, margin, none) { @layout.patches[index].piece == piece }
}

spec fn Interior.owner_at(self, point: Point, margin: F64) -> Int? {
  opaque

  first_source(@layout.roles, @layout.terms_of(@layout.holders(point, margin, none)))
}
