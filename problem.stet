// Why a call was refused. A `dimension` is that dimension's name.
pub type Problem =
  | too_large(size: Int, size_limit: Int)
  | repeated_dimension(dimension: Text)
  | unknown_dimension(dimension: Text)
  | wrong_count(dimensions: Int, given: Int)
  | wrong_kind(dimension: Text)
  | backward_range(dimension: Text)
  | out_of_range(dimension: Text)
  | unknown_label(dimension: Text, label: Text)
  | repeated_label(dimension: Text, label: Text)

Problem is Shown {
  fn text(self) -> Text {
    match self {
      :too_large(size, size_limit) => "the edit would leave {size.with_noun("box", "boxes")}, "
        + "and the size limit is {size_limit.with_commas()}"
      :repeated_dimension(dimension) => "two dimensions are named {dimension}"
      :unknown_dimension(dimension) => "no dimension is named {dimension}"
      :wrong_count(dimensions, given) =>
        "the map has {dimensions.with_noun("dimension", "dimensions")}, not {given.with_commas()}"
      :wrong_kind(dimension) => "{dimension} has another kind of key"
      :backward_range(dimension) => "a range of {dimension} ends before it begins"
      :out_of_range(dimension) => "a key is outside the range of {dimension}"
      :unknown_label(dimension, label) => "{dimension} has no label \"{label}\""
      :repeated_label(dimension, label) => "{dimension} already has a label \"{label}\""
    }
  }
}
