// Rules 1 to 5 and 8 to 10 in NOTES.md, on generated values with generated pins.

import previews { Pin, PinReport, Step, preview_at }
import ../src/samples { Value, describe }
import ./calls { expanded, padded, pins_at, previewed }
import ./pin_model
import ./reader { value_at }
import ./recipes { Nested, PinRecipes, Pinned }

test "with pins, a preview fits, counts what it hides, and reports what its text shows" (
  nested: Nested,
  wanted: PinRecipes,
  offset: u8,
) {
  set_time_limit(120s)
  case = Pinned.new(nested, wanted)
  full = reader.in_full(case.value)
  for budget in recipes.budgets(offset) + [full.char_count() - 1, full.char_count()] {
    shown = case.shown_in(budget)
    expect shown.text.char_count() <= budget and reader.is_balanced(shown.text)
    expect shown.omissions == reader.omissions_in(shown.text, case.value)
    expect (shown.text == full) == (full.char_count() <= budget)
    expect shown.omissions.any(omission => omission.unit is :value)
      == (budget < reader.least_width(case.value))

    parts = reader.parts_in(shown.text, case.value)
    expect shown.pins == case.paths.map(path => {
      text = parts.get(path) else return PinReport.hidden(path)
      if text == reader.in_full(value_at(case.value, path)) { :whole(path) } else { :cut(path) }
    })
  }
}

test "small pins that fit together are all whole" (nested: Nested, wanted: PinRecipes, offset: u8) {
  set_time_limit(120s)
  case = Pinned.new(nested, wanted)
  small = case.paths.map(path => pin_model.whole(case.value, path)).filter(part => part.width < 100)
  least = pin_model.width_with(case.value, small)
  for extra in [0, 1, 2, 3] + recipes.budgets(offset) {
    shown = case.shown_in(least + extra)
    parts = reader.parts_in(shown.text, case.value)
    for part in small {
      expect not shown.omissions.any(gap => gap.unit is :key and part.path.starts_with(gap.path))
      expect parts.get(part.path) == reader.in_full(value_at(case.value, part.path))
    }
  }
}

test "all that a plain model places is shown" (nested: Nested, wanted: PinRecipes, offset: u8) {
  set_time_limit(120s)
  case = Pinned.new(nested, wanted)
  for budget in recipes.budgets(offset) {
    shown = case.shown_in(budget)
    parts = reader.parts_in(shown.text, case.value)
    placed = pin_model.placed_by_pins(case.value, case.paths, budget)

    // On the way to what's placed, no key is short but those that the model shortens.
    for omission in shown.omissions {
      if omission.unit is :key and placed.any(part => part.path.starts_with(omission.path)) {
        expect placed.any(part => part.is_key_short and part.path == omission.path)
      }
    }

    for part in placed {
      expect parts.has(part.path)
      if part.is_whole {
        expect parts[part.path] == reader.in_full(value_at(case.value, part.path))
      }
    }
  }
}

test "repeating pins changes no text" (nested: Nested, wanted: PinRecipes, offset: u8) {
  set_time_limit(120s)
  case = Pinned.new(nested, wanted)
  twice = Pinned { ..case, pins: case.pins + pins_at(case.paths.reversed()) }
  for budget in recipes.budgets(offset) {
    expect twice.shown_in(budget).text == case.shown_in(budget).text
  }
}

test "cut pins share the room equally, whatever their keys" (keys: List<u8>, extra: u16) {
  sizes = keys.first_items(6).map(size => size % 20 + 1)
  fields = sizes.map(size => ("k".repeat(size), Value.string("x".repeat(9000))))
  value = Value.record(fields + [("id", Value.number(7))])
  pins = List.filled_by(sizes.size, index => Pin.filled(1, :position(index)))
  budget = sizes.sum(size => Int(size) + 20) + `{id: 7}`.size + extra % 1000
  text = previewed(value, budget, pins).text
  parts = reader.parts_in(text, value)

  // What doesn't divide evenly is left to the usual rules.
  share = (extra % 1000) / max(sizes.size, 1)
  for index in 0..sizes.size { expect parts[[index]].char_count() >= 16 + share }
}

test "pins get the same room at a path and in an expansion" (
  nested: Nested,
  wanted: PinRecipes,
  budget: u8,
) {
  case = Pinned.new(nested, wanted)
  alone = case.shown_in(budget)
  outer = Value.list([:number(0), case.value])
  at_path = try preview_at<read Value>(
    outer,
    [1],
    budget,
    describe,
    case.pins.map(pin => [Step.position(1)] + pin),
  )
  expect at_path.text == alone.text

  (wider, omission) = padded(case.value)
  inside = case.paths.filter(path => not path.is_empty())
  shifted = inside.map(path => [Size(path[0] + 1)] + path[1..])
  more = try expanded(wider, omission, budget, pins_at(shifted))
  plain = previewed(case.value, budget, pins_at(inside))
  if budget >= reader.least_width(case.value) { expect more.text == plain.text }
  for at, report in plain.pins {
    expect more.pins[at] == match report {
      :whole(_) => PinReport.whole(shifted[at])
      :cut(_) => :cut(shifted[at])
      :hidden(_) => :hidden(shifted[at])
      :absent => :absent
    }
  }
}
