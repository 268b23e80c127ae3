// Rules 1 to 4 in NOTES.md, on generated values.

import ./calls { previewed }
import ./reader
import ./recipes { Nested, PinRecipes, Pinned, Recipe }

test "a preview fits, is balanced, and counts what it hides" (recipe: Recipe, extra_budget: u16) {
  set_time_limit(120s)
  value = recipes.value_of(recipe)
  full = reader.in_full(value)
  width = full.char_count()
  stub_width = reader.stub_width(value)
  for budget in List.filled_by(40, i => i) + [60, 80, 120, width - 1, width, extra_budget % width] {
    shown = previewed(value, budget)
    expect shown.text.char_count() <= budget
    expect reader.is_balanced(shown.text)
    expect shown.omissions == reader.omissions_in(shown.text, value)
    expect (shown.text == full) == (width <= budget)
    expect shown.omissions.is_empty() == (width <= budget)

    // The claims would allow any value that doesn't fit to be hidden whole.
    expect shown.omissions.any(omission => omission.unit is :value) == (budget < stub_width)
  }
}

test "so does a preview with pins" (nested: Nested, wanted: PinRecipes, offset: u8) {
  set_time_limit(120s)
  case = Pinned.new(nested, wanted)
  full = reader.in_full(case.value)
  for budget in recipes.budgets(offset) + [full.char_count() - 1, full.char_count()] {
    shown = case.shown_in(budget)
    expect shown.text.char_count() <= budget and reader.is_balanced(shown.text)
    expect shown.omissions == reader.omissions_in(shown.text, case.value)
    expect (shown.text == full) == (full.char_count() <= budget)
    expect shown.omissions.any(omission => omission.unit is :value)
      == (budget < reader.stub_width(case.value))
  }
}
