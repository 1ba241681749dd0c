// What a boundary encloses. It's asked about points a short step to each side of a rim.

part of territory

type Interior {
  layout: Layout,
  // The number that its first piece has in the whole region.
  first_piece: Size,
  // The normal of its plane, if it's flat.
  up: Point,
  // There's one for each piece that's subtracted.
  cutter_windows: List<Bounds?>,
}

data Side { is_in_piece: Bool, owner: Size? }

fn Interior.probe(self, piece: Int, point: Point, margin: F64, edit hits: Hits) -> Side {
  claim result.is_in_piece == @is_in_piece(piece, point, margin)
  claim result.owner == @owner_at(point, margin)

  @layout.find(point, margin, none, edit hits)
  Side {
    is_in_piece: hits.patches.any(index => @layout.patches[index].piece == piece),
    owner: @layout.owner(edit hits),
  }
}

// The shares of a step that are tried, to find a piece that the whole step jumps over.
const shorter_steps = [1e-1, 1e-2, 1e-4, 1e-8]

fn Interior.ends_nearer(
  self,
  piece: Int,
  point: Point,
  step: Point,
  margin: F64,
  edit hits: Hits,
) -> Bool {
  claim result == any share in shorter_steps { @piece_ends(piece, point, step * share, margin) }

  for share in shorter_steps {
    ahead = @probe(piece, point + step * share, margin, edit hits)
    behind = @probe(piece, point - step * share, margin, edit hits)
    if ahead.is_in_piece != behind.is_in_piece { return true }
  }

  false
}
