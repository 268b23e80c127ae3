// Rule 13 in NOTES.md: repeating a pin never changes the text.

import previews { Pin }
import ../src/samples { Value, cut_xs, xs }
import ./calls { pin_at, pins_at, previewed }
import ./recipes { Nested, PinRecipes, Pinned }

test "a repeated pin has one share of the room, and a report of its own" {
  value = Value.record([("a", xs(5000)), ("b", xs(120)), ("c", xs(5000)), ("id", :number(7))])
  a: Pin = [:key("a")]
  text = "\{a: {cut_xs(100)}, b: \"{"x".repeat(120)}\", c: {cut_xs(100)}, id: 7}"
  shown = previewed(value, text.char_count(), [[:key("id")], a, [:key("b")], [:key("c")], a])
  expect shown.text == text
  expect shown.pins == [:whole([3]), :cut([0]), :whole([1]), :cut([2]), :cut([0])]
}

test "repeating pins by other steps, and in another order, changes no text" (
  nested: Nested,
  wanted: PinRecipes,
  offset: u8,
) {
  set_time_limit(120s)
  case = Pinned.new(nested, wanted)
  twice = Pinned { ..case, pins: case.pins + pins_at(case.paths.reversed()) }
  for budget in recipes.budgets(offset) {
    expect twice.shown_in(budget).text == case.shown_in(budget).text
  }
}

type Sizes = List<u8> where 2 <= it.size <= 5

// The record has huge ends, and between them numbers and strings of under 100 characters.
test "nor does repeating pins that compete with a huge pin's small sibling" (
  sizes: Sizes,
  choices: [u8; 3],
) {
  set_time_limit(120s)
  between = sizes.map(size => if size % 4 == 3 { Value.number(7) } else { xs(25 + size % 60) })
  children = [xs(200)] + between + [xs(200)]
  value = Value.record(List.filled_by(children.size, index => ("k{index}", children[index])))
  var pins = choices[..2].map(choice => pin_at([choice % children.size]))
  pins.insert(choices[2] % 3, pin_at([children.size - 1]))
  for budget in 10..80 {
    expect previewed(value, budget, pins + pins).text == previewed(value, budget, pins).text
  }
}
