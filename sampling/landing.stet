// Finds the piece that a snapped point has landed in, if it's still in the region.
//
// Here each shape includes its edge, whether it's kept, is subtracted or is in a mask. `slacks` say
// how far rounding may put a point past each piece's edge.

part of territory

// Returns the first kept patch that has the point and isn't cut or masked away there. `margin` is
// that of the patch that the point was drawn from.
pub fn Territory.home_of(
  self,
  point: Point,
  margin: F64,
  slacks: [F64],
  edit scratch: Scratch,
) -> Int? {
  @layout.find_touched(point, margin, slacks, edit scratch.here)
  widest = max(margin, @widest_of(scratch.here.patches))
  @keep_stakes(edit scratch.here.patches, point, widest, edit scratch.beside)
  scratch.here.patches.retain(index => @admits(index, point, margin, slacks))
  term = try @layout.owner(edit scratch.here)
  for index in scratch.here.patches {
    if @layout.patches[index].term == term { return index }
  }

  panic("an owner is one of the holders")
}

// Like `passes`, but a mask also holds its corners, where a grid's points often are.
fn Territory.admits(self, index: Int, point: Point, margin: F64, slacks: [F64]) -> Bool {
  patch = @layout.patches[index]
  mask = @masks.get(patch.term) else return true
  if mask.holds(point, margin) { return true }
  if not mask.has_crease_at(point, margin) { return false }

  // The mask is a solid, and its zone has the number of its first piece.
  var hits = Hits {}
  mask.territory.layout.find_touched(point, margin, slacks[patch.piece..], edit hits)
  mask.territory.layout.owner(edit hits) is not none
}
