// README.md's "Who gets the room", and with it rule 8 in NOTES.md.

import previews { Pin, PinReport, Step, preview_at }
import ../src/samples {
  Value, branch_of, cut_xs, describe, event, id_pin, message_pin, numbers, stack_pin, xs,
}
import ./calls { expanded, items_of, padded, pins_at, previewed }
import ./pin_model
import ./reader { value_at }
import ./recipes { Fields, Nested, PinRecipes, Pinned, fields_of }

const id_field = `request_id: "7f3c9a2e-51d4-4b7a-9c1e-0d2f6b8a4e11"`
const error_field = `error: {…1…, message: "card declined: insufficient funds", …1…}`

test "two small pins are whole as soon as they fit, and in every larger budget" {
  set_time_limit(120s)
  value = event()
  expect previewed(value, 132, [id_pin, message_pin]).text
    == "\{…1…, {id_field}, …1…, {error_field}, …1…}"
  for budget in List.filled_by(500, i => 132 + i) + [1000, 5000, 5400, 5500, 6000] {
    shown = previewed(value, budget, [id_pin, message_pin])
    expect shown.pins == [:whole([1]), :whole([3, 1])]
    expect shown.text.contains(id_field)
      and shown.text.contains(`message: "card declined: insufficient funds"`)
  }
}

test "the first pin gets the room, and one that doesn't fit doesn't stop the next" {
  first = previewed(event(), 75, [message_pin, id_pin])
  expect first.text == "\{…3…, {error_field}, …1…}" and first.pins == [:whole([3, 1]), :hidden([1])]

  second = previewed(event(), 62, [message_pin, id_pin])
  expect second.text == "\{…1…, {id_field}, …3…}" and second.pins == [:hidden([3, 1]), :whole([1])]

  swapped = previewed(event(), 75, [id_pin, message_pin])
  expect swapped.text == "\{…1…, {id_field}, …2…, status: 402}"
  expect swapped.pins == [:whole([1]), :hidden([3, 1])]
}

test "a pin gets room in an expansion, and at a path" {
  thousand = Value.list(List.filled_by(1000, i => Value.number(i)))
  more = try expanded(thousand, items_of([], 100, 800), 19, [[:position(500)], [:position(-1)]])
  expect more.text == "[…400…, 500, …399…]" and more.pins == [:whole([500]), :absent]

  error = try preview_at<read Value>(event(), [3], 31, describe, [
    id_pin,
    stack_pin + [Step.position(-1)],
  ])
  expect error.text == `{…2…, stack: […29…, "at fn29"]}`
  expect error.pins == [:absent, :whole([3, 2, 29])]
}

test "a position reaches a field that a key can't" {
  wide = Value.record(List.filled_by(2000, i => ("k{i}", Value.number(i))))
  shown = previewed(wide, 45, [[:key("k999")], [:key("k1000")], [:position(1500)]])
  expect shown.text == `{…999…, k999: 999, …500…, k1500: 1500, …499…}`
  expect shown.pins == [:whole([999]), :absent, :whole([1500])]
}

fn between_huge(inner: Value) -> Value { :record([("a", xs(200)), ("at", inner), ("z", xs(200))]) }

test "what two pins share is paid for once" {
  value = between_huge(:record([("x", :number(10)), ("y", :number(20))]))
  y: Pin = [:key("at"), :key("y")]
  shown = previewed(value, 30, [y, [:key("at")], y])
  expect shown.text == `{…1…, at: {x: 10, y: 20}, …1…}`
  expect shown.pins == [:whole([1, 1]), :whole([1]), :whole([1, 1])]
}

test "a value that fits is printed in full, though its pin wouldn't fit between markers" {
  shown = previewed(numbers(3), 9, [[:position(1)]])
  expect shown.text == "[1, 2, 3]" and shown.pins == [:whole([1])]
}

test "pins that fit together are whole, though none would fit alone" {
  value = Value.record([("id", :number(7)), ("pair", numbers(2)), ("z", xs(200))])
  shown = previewed(value, 24, [[:key("pair"), :position(0)], [:key("pair"), :position(1)]])
  expect shown.text == `{…1…, pair: [1, 2], …1…}`
}

test "the room that's left goes to a list's ends before a short item" {
  var lines = List.filled_by(100, i => Value.string("{i.zero_pad(3)} waiting for the nightly job"))
  lines[3] = :string("retrying")
  lines[50] = :number(7)
  expect previewed(:list(lines), 51, [[:position(50)]]).text
    == `["000 "…23…" job", …49…, 7, …48…, "099 "…23…" job"]`
  expect previewed(:list(lines), 50, [[:position(50)]]).text
    == `["000 "…23…" job", …2…, "retrying", …46…, 7, …49…]`

  lines[5] = :number(1)
  expect previewed(:list(lines), 59, [[:position(50)]]).text
    == `["000 "…23…" job", …4…, 1, …44…, 7, …48…, "099 "…23…" job"]`
}

test "a small pin that doesn't fit whole is cut" {
  shown = previewed(event(), 131, [id_pin, message_pin])
  cut = `error: {…1…, message: "card declined:"…6…"ficient funds", …1…}`
  expect shown.text == "\{…1…, {id_field}, …1…, {cut}, …1…}"
  expect shown.pins == [:whole([1]), :cut([3, 1])]
}

test "a pin is placed in just the room that its brief form needs" {
  expect previewed(event(), 40, [id_pin]).text == `{…1…, request_id: "7f3c"…28…"4e11", …3…}`
  expect previewed(event(), 39, [id_pin]).text == previewed(event(), 39).text
}

fn three_long(b: Size) -> Value {
  :record([("a", xs(5000)), ("b", xs(b)), ("c", xs(5000)), ("id", :number(7))])
}

test "what one cut pin doesn't need goes to the others" {
  pins: List<Pin> = [[:key("id")], [:key("a")], [:key("b")], [:key("c")]]
  text = "\{a: {cut_xs(100)}, b: \"{"x".repeat(120)}\", c: {cut_xs(100)}, id: 7}"
  shown = previewed(three_long(120), text.char_count(), pins)
  expect shown.text == text
  expect shown.pins == [:whole([3]), :cut([0]), :whole([1]), :cut([2])]
}

test "a pin inside another leaves the others what the two don't need" {
  value = Value.record([
    ("b", xs(5000)),
    ("a", :list([xs(150), :number(1)])),
    ("id", :number(7)),
    ("other", :number(8)),
  ])

  text = "\{b: {cut_xs(60)}, a: [\"{"x".repeat(150)}\", 1], id: 7, …1…}"
  pins: List<Pin> = [[:key("id")], [:key("a")], [:key("a"), :position(0)], [:key("b")]]
  expect previewed(value, text.char_count(), pins).text == text
}

test "pinning just the root changes nothing" (budget: u8) {
  plain = previewed(event(), budget)
  expect previewed(event(), budget, [[]]).text == plain.text
}

test "two huge pins share the room equally, beside one small child" {
  shown = previewed(three_long(5000), 82, [[:key("a")], [:key("c")]])
  expect shown.text == "\{a: {cut_xs(10)}, …1…, c: {cut_xs(10)}, id: 7}"
  expect shown.pins == [:cut([0]), :cut([2])]
}

test "a huge pin that doesn't fit takes no room from the next one" {
  shown = previewed(event(), 50, [stack_pin, id_pin])
  expect shown.pins == [:hidden([3, 2]), :cut([1])]
}

test "a pin inside a part that's whole costs nothing" {
  at = Value.list([:number(1000), :number(2000), :number(3000)])
  value = Value.record([
    ("n", :number(1)),
    ("a", xs(200)),
    ("at", at),
    ("id", :number(7)),
    ("z", xs(200)),
  ])
  list: Pin = [:key("at")]
  pins: List<Pin> = [list + [Step.position(1)], list, list + [Step.position(0)], [:key("id")]]
  expect previewed(value, 41, pins).text == `{…2…, at: [1000, 2000, 3000], id: 7, …1…}`
}

test "a pin is only placed whole ahead of later ones if it's under 100 characters with its key" {
  pins: List<Pin> = [[:key("a")], [:key("b")]]
  expect previewed(:record([("a", xs(94)), ("b", xs(50))]), 110, pins).pins
    == [:whole([0]), :hidden([1])]
  expect previewed(:record([("a", xs(95)), ("b", xs(50))]), 110, pins).pins
    == [:cut([0]), :whole([1])]
}

test "small pins that fit together are all whole" (nested: Nested, wanted: PinRecipes, offset: u8) {
  set_time_limit(120s)
  case = Pinned.new(nested, wanted)
  small = case.paths.map(path => pin_model.whole(case.value, path)).filter(part => part.width < 100)
  least = pin_model.width_with(case.value, small)
  for extra in [0, 1, 2, 3] + recipes.budgets(offset) {
    shown = case.shown_in(least + extra)
    parts = reader.parts_in(shown.text, case.value)
    for part in small {
      expect not shown.omissions.any(gap => gap.unit is :key and part.path.starts_with(gap.path))
      expect parts.get(part.path) == reader.in_full(value_at(case.value, part.path))
    }
  }
}

fn expect_as_placed(case: Pinned, budget: Size) {
  shown = case.shown_in(budget)
  parts = reader.parts_in(shown.text, case.value)
  var placed = pin_model.placed_by_pins(case.value, case.paths, budget)

  // A branch got at least the room that its text takes.
  for branch, text in parts {
    if not pin_model.gives_way(case.value, placed, branch, text.char_count()) { continue }
    children =
      parts.keys().filter(path => path.size == branch.size + 1 and path.starts_with(branch))
    expect children.any(path => pin_model.is_small(case.value, path))
    placed = pin_model.after_giving_way(case.value, placed, branch)
  }

  // On the way to what's placed, no key is short but those that the model shortens.
  for omission in shown.omissions {
    if omission.unit is :key and placed.any(part => part.path.starts_with(omission.path)) {
      expect placed.any(part => part.is_key_short and part.path == omission.path)
    }
  }

  for part in placed {
    expect parts.has(part.path)
    if part.is_whole {
      expect parts[part.path] == reader.in_full(value_at(case.value, part.path))
    }
  }
}

test "all that a plain model places is shown" (nested: Nested, wanted: PinRecipes, offset: u8) {
  set_time_limit(120s)
  case = Pinned.new(nested, wanted)
  for budget in recipes.budgets(offset) { expect_as_placed(case, budget) }
}

// Each digit is narrower than the marker that was planned for it, which leaves the record more
// room.
test "that holds where a branch gets a few spare characters" {
  inner = Value.record([("body", xs(5000)), ("k".repeat(each(20, 30, 50)), :number(1))])
  value = Value.list([:number(7), inner, :number(8)])
  paths: List<List<Size>> = [[1, 0]]
  for budget in 0..100 {
    expect_as_placed(Pinned { value, pins: pins_at(paths), paths }, budget)
  }
}

test "and for any fields beside the pin there" (others: Fields, is_list: Bool) {
  set_time_limit(120s)
  inner = branch_of([("body", xs(200))] + fields_of(others.first_items(3)), is_list)
  least = pin_model.budget_for_small(inner) else return
  value = Value.list([:number(7), inner, :number(8)])
  paths: List<List<Size>> = [[1, 0]]
  for budget in least..least + 16 {
    expect_as_placed(Pinned { value, pins: pins_at(paths), paths }, budget)
  }
}

test "cut pins share the room equally, whatever their keys" (keys: List<u8>, extra: u16) {
  sizes = keys.first_items(6).map(size => size % 20 + 1)
  fields = sizes.map(size => ("k".repeat(size), Value.string("x".repeat(9000))))
  value = Value.record(fields + [("id", Value.number(7))])
  pins = List.filled_by(sizes.size, index => Pin.filled(1, :position(index)))
  budget = sizes.sum(size => Int(size) + 20) + `{id: 7}`.size + extra % 1000
  text = previewed(value, budget, pins).text
  parts = reader.parts_in(text, value)

  // What doesn't divide evenly is left to the usual rules.
  share = (extra % 1000) / max(sizes.size, 1)
  for index in 0..sizes.size { expect parts[[index]].char_count() >= 16 + share }
}

test "pins get the same room at a path and in an expansion" (
  nested: Nested,
  wanted: PinRecipes,
  budget: u8,
) {
  case = Pinned.new(nested, wanted)
  alone = case.shown_in(budget)
  outer = Value.list([:number(0), case.value])
  at_path = try preview_at<read Value>(
    outer,
    [1],
    budget,
    describe,
    case.pins.map(pin => [Step.position(1)] + pin),
  )
  expect at_path.text == alone.text

  (wider, omission) = padded(case.value)
  inside = case.paths.filter(path => not path.is_empty())
  shifted = inside.map(path => [Size(path[0] + 1)] + path[1..])
  more = try expanded(wider, omission, budget, pins_at(shifted))
  plain = previewed(case.value, budget, pins_at(inside))
  if budget >= reader.stub_width(case.value) { expect more.text == plain.text }
  for at, report in plain.pins {
    expect more.pins[at] == match report {
      :whole(_) => PinReport.whole(shifted[at])
      :cut(_) => :cut(shifted[at])
      :hidden(_) => :hidden(shifted[at])
      :absent => :absent
    }
  }
}
