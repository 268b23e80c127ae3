// Rule 5 in NOTES.md: huge fields are never all that's shown, if a small sibling would fit.

import previews { Pin }
import ../src/samples { Value, branch_of, url, xs }
import ./calls { Setting, previewed, text_in }
import ./pin_model
import ./reader { shown_children }
import ./recipes { Field, Fields, fields_of }

fn body() -> Value { xs(5000) }
fn id() -> Value { :string("7f3c9a2e-51d4-4b7a-9c1e-0d2f6b8a4e11") }

fn expect_shown(branch: Value, index: Size, from_budget: Size) {
  setting = each(Setting.all)
  for budget in from_budget..=400 {
    expect shown_children(text_in(setting, branch, budget), branch).has(index)
  }
}

test "a small field between two huge ones is shown in every budget that it fits in" {
  value = Value.record([("request", body()), ("trace_id", id()), ("response", body())])
  expect_shown(value, 1, from_budget: 32)
  expect text_in(:alone, value, 83)
    == `{request: "xxx"…4994…"xxx", trace_id: "7f3c"…28…"4e11", response: "xxx"…4994…"xxx"}`
}

test "so is a small item, and the list's huge ends are shown once they fit beside it" {
  list = Value.list([body(), id(), body()])
  expect_shown(list, 1, from_budget: 22)
  for budget in 54..=400 {
    expect shown_children(text_in(:alone, list, budget), list).size == 3
  }
}

test "a field of 100 characters is huge, even if it's narrower than the room" {
  long = url(100) + "&session=" + "s".repeat(44)
  value = Value.record([(long, :number(200)), ("note", :string("n".repeat(50))), ("body", body())])
  expect_shown(value, 1, from_budget: 28)
}

test "a small field is shown where a huge pin doesn't fit beside it" {
  value = Value.record([("a", body()), ("trace_id", id()), ("z", body())])
  pins: List<Pin> = [[:key("a")]]
  for budget in 32..=400 {
    expect previewed(value, budget, pins).text.contains("trace_id")
  }

  expect previewed(value, 54, pins).text == `{a: "xxx"…4994…"xxx", trace_id: "7f3c"…28…"4e11", …1…}`
}

fn is_small(branch: Value, index: Size) -> Bool { pin_model.full_width(branch, [index]) < 100 }

// The least room in which one of a branch's first 8 or last 8 children is small, and fits.
fn room_for_small(branch: Value) -> Int? {
  count = reader.children_of(branch).size
  List
    .filled_by(count, index => Size(index))
    .filter(index => (index < 8 or index >= count - 8) and is_small(branch, index))
    .map(index => {
      stub = pin_model.shortest(branch, [index], leaf_width: 0)
      pin_model.width_with(branch, [stub]) - reader.key_saving(branch, index)
    })
    .min()
}

test "huge children are never all that's shown, if a small one fits with its siblings hidden" (
  before: Fields,
  after: Fields,
  huge_count: u8,
  is_list: Bool,
  setting: Setting,
  offset: u8,
) {
  set_time_limit(120s)
  huge: (Text, Value) = ("body", xs(100 + Int(offset)))
  fields = fields_of(before) + List.filled(huge_count % 9, huge) + fields_of(after)
  branch = branch_of(if huge_count < 128 { [huge] + fields + [huge] } else { fields }, is_list)
  least = room_for_small(branch) else return
  for step in 0..30 {
    budget = least + if step < 3 { step } else { step * step + offset % step }
    shown = shown_children(text_in(setting, branch, budget), branch)
    expect shown.any(index => is_small(branch, index))
  }
}

test "a list's huge ends are shown if they fit beside its one small item" (
  item: Field,
  before: u8,
  after: u8,
  offset: u8,
) {
  huge = xs(100 + Int(offset))
  index = 1 + Int(before % 7)
  items = List.filled(index, huge) + [item.value()] + List.filled(1 + Int(after % 12), huge)
  list = Value.list(items)
  if not is_small(list, index) { return }

  ends = [0, items.size - 1].map(end => pin_model.shortest(list, [end], leaf_width: 16))
  whole = pin_model.whole(list, [index])
  cut = pin_model.shortest(list, [index], leaf_width: 16)
  least = pin_model.width_with(list, ends + [if whole.width <= 24 { whole } else { cut }])
  for budget in least..least + 40 {
    shown = shown_children(text_in(:alone, list, budget), list)
    expect shown.has(0) and shown.has(index) and shown.has(items.size - 1)
  }
}

// A nested branch got at least the room that its text takes. An item that's narrower than its
// marker leaves it more than was set aside for it.
test "that holds of each branch on the way to a huge pin" (
  before: Fields,
  after: Fields,
  is_list: Bool,
  is_last_pinned: Bool,
) {
  set_time_limit(120s)
  fields = fields_of(before.first_items(3))
    + [("body", xs(200))]
    + fields_of(after.first_items(3))
    + [("z", xs(200))]
  inner = branch_of(fields, is_list)
  least = room_for_small(inner) else return
  value = Value.list([:number(7), inner, :number(8)])
  pins: List<Pin> = [
    [:position(1), :position(if is_last_pinned { -1 } else { min(before.size, 3) })],
  ]

  for budget in least..least + 50 {
    text = previewed(value, budget, pins).text
    inner_text = reader.parts_in(text, value).get([1]) else continue
    shown = shown_children(inner_text, inner)
    if not shown.is_empty() and inner_text.char_count() >= least {
      expect shown.any(index => is_small(inner, index))
    }
  }
}

test "a huge pin gives way if its branch gets just enough spare room for a small field" {
  inner = Value.record([("body", body()), ("k".repeat(30), :number(1))])
  value = Value.list([:number(7), inner, :number(8)])
  pins: List<Pin> = [[:position(1), :key("body")]]
  expect previewed(value, 47, pins).pins == [:cut([1, 0])]
  expect previewed(value, 48, pins).text == "[7, \{…1…, {"k".repeat(30)}: 1}, 8]"
}

test "a small field that only fits with its key short comes before two huge ones" {
  value = Value.record([("a", body()), (url(100), :number(200)), ("z", body())])
  expect text_in(:alone, value, 48) == `{a: "xxxx"…4993…"xxx", …1…, z: "xxx"…4994…"xxx"}`
  expect text_in(:alone, value, 49) == `{…1…, "https://shop"…43…"ER&order=100": 200, …1…}`
}

test "a tuple's small field comes before its huge ends as soon as its stub fits" {
  call = Value.tuple("Call", [body(), id(), body()])
  expect text_in(:alone, call, 25) == `Call("xx"…4996…"xx", …2…)`
  expect text_in(:alone, call, 26) == `Call(…1…, "7"…34…"1", …1…)`
  expect text_in(:alone, call, 58) == `Call("xxx"…4994…"xxx", "7f3c"…28…"4e11", "xxx"…4994…"xxx")`
}
