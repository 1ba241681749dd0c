// Why a region couldn't be built or prepared.
pub type Problem =
  | not_finite
  | negative_radius
  | negative_tolerance
  // This holds the number of the triangle.
  | missing_vertex(Size)
  | open_mesh
  | mixed_dimensions
  | flattening_transform
  | no_boundary
  | too_large
  | zero_size
  | negative_step
  | cannot_snap
  // This holds the number of the piece.
  | off_grid(Size)

Problem is Shown {
  fn text(self) -> Text {
    match self {
      :not_finite => "a number is infinite or NaN"
      :negative_radius => "a radius is negative"
      :negative_tolerance => "the tolerance is negative"
      :missing_vertex(triangle) =>
        "triangle {triangle} refers to a vertex that the mesh doesn't have"
      :open_mesh =>
        "the mesh has no inside, since it has a gap or its triangles don't all face one way"
      :mixed_dimensions =>
        "a union or a difference needs equal dimensions, and a mask can't have a lower one"
      :flattening_transform => "the transform has no inverse"
      :no_boundary =>
        "only a solid, or flat shapes that lie in one plane with their masks, can give a boundary"
      :too_large => "a coordinate is beyond 1e60, where sizes would overflow"
      :zero_size => "every piece that points could come from has zero size"
      :negative_step => "the step is negative"
      :cannot_snap =>
        "a step is only for solids and flat shapes, since snapping would take points off a curve, "
          + "a sphere, a mesh surface or a boundary"
      :off_grid(piece) => "piece {piece} is a flat shape that isn't in one of the grid's planes, where x, y or z is a "
        + "single multiple of the step, so snapping would take its points off it"
    }
  }
}
