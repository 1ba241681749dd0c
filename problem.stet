// Why a region couldn't be built or prepared.
pub type Problem = not_finite | negative_radius | too_large | zero_size

Problem is Shown {
  fn text(self) -> Text {
    match self {
      :not_finite => "a number is infinite or NaN"
      :negative_radius => "a radius is negative"
      :too_large => "a coordinate is beyond 1e60, where sizes would overflow"
      :zero_size => "every piece that points could come from has zero size"
    }
  }
}
