// How many of a string's characters a View has to measure one by one. Tests use this to count the
// work that's done within a call of `describe`.
pub fn characters_to_measure(view: View, text: Str) -> Int {
  match view.question {
    :summary(limit) | :excerpt(limit) => min(limit, text.size)
    :child(_) => 0
  }
}
