// Rule 5 in NOTES.md: huge children never crowd out all of their small siblings, wherever the
// branch is. tests/pin_siblings.tests is about which of them a huge pin gets.

import previews { Pin }
import ../src/samples {
  Value, body_pin, branch_of, cut_xs, event, id_pin, numbers, stack_pin, url, xs,
}
import ./calls { Setting, pins_at, previewed, text_everywhere, text_in }
import ./pin_model
import ./reader { alone, shown_children, value_at }
import ./recipes { Field, Fields, Nested, PinRecipes, Pinned, fields_of }

fn body() -> Value { xs(5000) }

fn id() -> Value { :string("7f3c9a2e-51d4-4b7a-9c1e-0d2f6b8a4e11") }

type Huge = string | list | key | name | atom

fn huge_field(huge: Huge) -> (Text, Value) {
  long = "x".repeat(150)
  match huge {
    :string => ("body", :string(long))
    :list => ("body", numbers(150))
    :key => (long, :number(0))
    :name => ("body", :tuple(long, [:number(0)]))
    :atom => ("body", :atom(long))
  }
}

// A slim child is shown whole.

// Returns a field that's padded to `width`, and how it's printed in full.
fn sibling(index: Int, width: Size, is_record: Bool) -> ((Text, Value), Text) {
  label = if is_record { "k{index}: " } else { "" }
  atom = "<{index}".pad_end(max(width - label.size - 1, 0), '.') + ">"
  (("k{index}", :atom(atom)), label + atom)
}

// Tries every budget up to `most`, on a branch whose children are all slim but one.
fn expect_slim_sibling(setting: Setting, count: Size, width: Size, most: Size) {
  huge_at = each(0, count / 2, count - 1)
  huge = each(Huge.all)
  is_record = each(true, false)
  if huge is :key and not is_record { return }

  siblings = List.filled_by(count, index => sibling(index, width, is_record))
  var fields = siblings.map(((field, _)) => field)
  fields[huge_at] = huge_field(huge)
  value = branch_of(fields, is_list: not is_record)
  slim = List.filled_by(count, index => index).filter(index => index != huge_at)
  rooms = slim.map(index => alone(siblings[index].1, index, count).char_count() + 2)
  for budget in 0..most {
    text = text_in(setting, value, budget)
    expect slim.any(index => text.contains(siblings[index].1)) == rooms.any(room => room <= budget)
  }
}

test "if there's room for any slim sibling of a huge field, one is shown whole" {
  set_time_limit(120s)
  expect_slim_sibling(:alone, count: each(2, 3, 5, 12), width: 0, most: 200)
}

test "that holds in any setting, for the widest slim siblings, and for more than are searched" {
  set_time_limit(120s)
  expect_slim_sibling(each(Setting.all), count: each(2, 17, 40), width: each(0, 24), most: 64)
}

test "a lone slim child is found among the first 8 and the last 8" {
  is_record = each(true, false)
  index = each(0, 1, 7, 32, 38, 39)
  (field, item) = sibling(index, width: each(0, 23, 24), is_record)
  var fields = List.filled(40, huge_field(:string))
  fields[index] = field
  row = alone(item, index, 40)
  expect text_in(each(Setting.all), branch_of(fields, is_list: not is_record), row.char_count() + 2)
    .contains(row)
}

test "a child of a third of the room is slim too" {
  is_record = each(true, false)
  (field, item) = sibling(7, width: 40, is_record)
  var fields = List.filled(40, huge_field(:string))
  fields[7] = field
  expect text_in(each(Setting.all), branch_of(fields, is_list: not is_record), 3 * 40 + 2)
    .contains(item)
}

test "a huge field gives way to a slim one between two that aren't" {
  setting = each(Setting.all)
  wide = Value.string("x".repeat(500))
  value = Value.record([("first", wide), ("id", :number(7)), ("last", wide)])
  expect text_in(setting, value, 32) == "\{…1…, id: 7, …1…}"
  expect text_in(setting, :list([wide, wide, :number(7), wide, wide]), 30).contains(" 7,")
}

test "a huge field gets all the room that its slim siblings leave" (count: u8, extra_budget: u8) {
  setting = each(Setting.all)
  var fields = List.filled_by(count % 50, index => ("k{index}", Value.number(index)))
  slim = fields.map(field => field.0 + ": " + reader.in_full(field.1))
  fields.insert(fields.size / 2, ("body", :string("x".repeat(5000))))
  budget = slim.sum(item => item.size + 2) + 24 + Int(extra_budget)
  text = text_in(setting, :record(fields), budget)
  expect slim.all(item => text.contains(item)) and text.char_count() == budget
}

// Failing that, a small one is cut, or has its key shortened.

fn expect_shown(branch: Value, index: Size, from_budget: Size) {
  setting = each(Setting.all)
  for budget in from_budget..=400 {
    expect shown_children(text_in(setting, branch, budget), branch).has(index)
  }
}

test "a small field between two huge ones is shown in every budget that it fits in" {
  value = Value.record([("request", body()), ("trace_id", id()), ("response", body())])
  expect_shown(value, 1, from_budget: 32)
  expect text_in(:alone, value, 83)
    == `{request: "xxx"…4994…"xxx", trace_id: "7f3c"…28…"4e11", response: "xxx"…4994…"xxx"}`
}

test "so is a small item, and the list's huge ends are shown once they fit beside it" {
  list = Value.list([body(), id(), body()])
  expect_shown(list, 1, from_budget: 22)
  for budget in 54..=400 {
    expect shown_children(text_in(:alone, list, budget), list).size == 3
  }
}

test "a field of 100 characters is huge, even if it's narrower than the room" {
  long = url(100) + "&session=" + "s".repeat(44)
  value = Value.record([(long, :number(200)), ("note", :string("n".repeat(50))), ("body", body())])
  expect_shown(value, 1, from_budget: 28)
}

test "a tuple's small field comes before its huge ends as soon as its stub fits" {
  call = Value.tuple("Call", [body(), id(), body()])
  expect text_in(:alone, call, 25) == `Call("xx"…4996…"xx", …2…)`
  expect text_in(:alone, call, 26) == `Call(…1…, "7"…34…"1", …1…)`
  expect text_in(:alone, call, 58) == `Call("xxx"…4994…"xxx", "7f3c"…28…"4e11", "xxx"…4994…"xxx")`
}

test "a small end that has to be cut still comes before a huge one" {
  setting = each(Setting.all)
  (huge, small) = (numbers(150), numbers(7))
  expect text_in(setting, :list([small, huge]), 14) == "[[…7…], …1…]"
  expect text_in(setting, :list([huge, small]), 14) == "[…1…, […7…]]"
}

test "a small string that has to be cut still comes before a huge one" {
  value = Value.list([huge_field(:string).1, :string("<twenty-two characters")])
  expect text_in(each(Setting.all), value, each(23..40)).contains(`"<twe`)
}

test "a huge field doesn't take the room that a small sibling could be cut to fit" {
  value = Value.record([("rows", numbers(5000)), ("user", :string("ann@example.com"))])
  expect text_in(each(Setting.all), value, 27) == `{…1…, user: "ann@"…8…"com"}`
}

test "an id that's wider than the room still comes before a huge field" {
  setting = each(Setting.all)
  body = huge_field(:string)
  id: (Text, Value) = ("id", :string("123e4567-e89b-12d3-a456-426614174000"))
  cut = `id: "123e4567"…20…"14174000"`
  expect text_in(setting, :record([id, body]), 35) == "\{{cut}, …1…}"
  expect text_in(setting, :record([body, id]), 35) == "\{…1…, {cut}}"
}

test "a string with no siblings shows its ends in just the room that they need" {
  expect text_in(each(Setting.all), :record([huge_field(:string)]), 19) == `{body: "x"…148…"x"}`
}

test "a small field that only fits with its key short comes before two huge ones" {
  value = Value.record([("a", body()), (url(100), :number(200)), ("z", body())])
  expect text_in(:alone, value, 48) == `{a: "xxxx"…4993…"xxx", …1…, z: "xxx"…4994…"xxx"}`
  expect text_in(:alone, value, 49) == `{…1…, "https://shop"…43…"ER&order=100": 200, …1…}`
}

test "a short key doesn't let a huge field crowd out a smaller sibling" {
  huge: (Text, Value) = ("k".repeat(each(118, 500)), :number(1))
  sibling: (Text, Value) = ("s".repeat(38), :tuple("t".repeat(50), [xs(5)]))
  for budget in 107..128 {
    expect text_everywhere(:record([huge, sibling, huge]), budget).contains("ttt(")
  }
}

test "an end that's narrower than the room is still huge, so a small field comes before it" {
  last = "k".repeat(120)
  value = Value.record([("body", xs(500)), ("m".repeat(45), :number(12345)), (last, :number(10))])
  expect text_everywhere(value, 131)
    == `{body: "xxxxxxxxxxx"…478…"xxxxxxxxxxx", `
      + "{"m".repeat(45)}: 12345, "
      + `"kkkkkkkkkkkk"…96…"kkkkkkkkkkkk": 10}`
}

test "if there's room for any part of a small child, one is shown" (
  siblings: List<Field>,
  huge: (Huge, u8)?,
  is_record: Bool,
  setting: Setting,
) {
  set_time_limit(120s)
  var fields = fields_of(siblings)
  fields.retain(field => reader.in_full(:record([field])).char_count() < "\{}".size + 100)
  if huge is some((kind, place)) and (is_record or kind is not :key) {
    fields.insert(place % (fields.size + 1), huge_field(kind))
  }

  branch = branch_of(fields, is_list: not is_record)
  least = pin_model.budget_for_small(branch) else return
  for budget in least..least + 50 {
    shown = shown_children(text_in(setting, branch, budget), branch)
    expect shown.any(index => pin_model.is_small(branch, [index]))
  }
}

test "huge children are never all that's shown, if a small one fits with its siblings hidden" (
  before: Fields,
  after: Fields,
  huge_count: u8,
  is_list: Bool,
  setting: Setting,
  offset: u8,
) {
  set_time_limit(120s)
  huge: (Text, Value) = ("body", xs(100 + Int(offset)))
  fields = fields_of(before) + List.filled(huge_count % 9, huge) + fields_of(after)
  branch = branch_of(if huge_count < 128 { [huge] + fields + [huge] } else { fields }, is_list)
  least = pin_model.budget_for_small(branch) else return
  for step in 0..30 {
    budget = least + if step < 3 { step } else { step * step + offset % step }
    shown = shown_children(text_in(setting, branch, budget), branch)
    expect shown.any(index => pin_model.is_small(branch, [index]))
  }
}

// Pinning a huge child doesn't change that.

test "a huge pin leaves room for a small sibling, which comes first" {
  cut = previewed(event(), 60, [body_pin])
  expect cut.text == `{…2…, body: "xxxxxxxxxx"…4981…"xxxxxxxxx", …1…, status: 402}`
  expect cut.pins == [:cut([2])]

  hidden = previewed(event(), 18, [body_pin])
  expect hidden.text == `{…4…, status: 402}` and hidden.pins == [:hidden([2])]
}

test "each branch on the way to a huge pin gets a small child" {
  shown = previewed(event(), 65, [stack_pin])
  expect shown.text == `{…3…, error: {type: "Declined", …1…, stack: […30…]}, status: 402}`
  expect shown.pins == [:cut([3, 2])]
}

test "a small pin counts as the small child" {
  expect previewed(event(), 100, [body_pin, id_pin]).text
    == "\{…1…, request_id: {reader.in_full(id())}, body: {cut_xs(10)}, …2…}"
}

test "a sibling that's too wide to be slim is cut, and not crowded out" {
  value =
    Value.record([("id", :string("123e4567-e89b-12d3-a456-426614174000")), ("body", xs(5000))])
  expect previewed(value, 60, [body_pin]).text == "\{id: \"123e\"…28…\"4000\", body: {cut_xs(10)}}"
}

test "a sibling of 100 characters isn't the small child, even in a large budget" {
  value = Value.record([("a", xs(95)), ("id", :number(7)), ("body", xs(5000))])
  expect previewed(value, 600, [body_pin]).text.starts_with(`{…1…, id: 7, body: "xxx`)
}

test "the room that a small pin leaves goes to a small sibling before a huge one" {
  holder = Value.list([:number(7), xs(200)])
  value = Value.list([holder, :string("123e4567-e89b-12d3-a456-426614174000"), xs(5000)])
  expect previewed(value, 33, [[:position(0), :position(0)]]).text
    == `[[7, …1…], "123e"…28…"4000", …1…]`
}

test "a branch under a short key still gets its small child" {
  inner = Value.record([("body", xs(5000)), ("id", :number(7))])
  value = Value.record([("k".repeat(500), inner)])
  expect previewed(value, 100, [[:position(0), :position(0)]]).text.ends_with(`xx", id: 7}}`)
}

test "a small field is shown where a huge pin doesn't fit beside it" {
  value = Value.record([("a", body()), ("trace_id", id()), ("z", body())])
  pins: List<Pin> = [[:key("a")]]
  for budget in 32..=400 {
    expect previewed(value, budget, pins).text.contains("trace_id")
  }

  expect previewed(value, 54, pins).text == `{a: "xxx"…4994…"xxx", trace_id: "7f3c"…28…"4e11", …1…}`
}

test "a huge pin gives way if its branch gets just enough spare room for a small field" {
  inner = Value.record([("body", body()), ("k".repeat(30), :number(1))])
  value = Value.list([:number(7), inner, :number(8)])
  pins: List<Pin> = [[:position(1), :key("body")]]
  expect previewed(value, 47, pins).pins == [:cut([1, 0])]
  expect previewed(value, 48, pins).text == "[7, \{…1…, {"k".repeat(30)}: 1}, 8]"
}

// A nested branch got at least the room that its text takes. An item that's narrower than its
// marker leaves it more than was set aside for it.
test "a branch on the way to a huge pin shows a small child, if one fits" (
  before: Fields,
  after: Fields,
  is_list: Bool,
  is_last_pinned: Bool,
) {
  set_time_limit(120s)
  fields = fields_of(before.first_items(3))
    + [("body", xs(200))]
    + fields_of(after.first_items(3))
    + [("z", xs(200))]
  inner = branch_of(fields, is_list)
  least = pin_model.budget_for_small(inner) else return
  value = Value.list([:number(7), inner, :number(8)])
  pins: List<Pin> = [
    [:position(1), :position(if is_last_pinned { -1 } else { min(before.size, 3) })],
  ]

  for budget in least..least + 50 {
    text = previewed(value, budget, pins).text
    inner_text = reader.parts_in(text, value).get([1]) else continue
    shown = shown_children(inner_text, inner)
    if not shown.is_empty() and inner_text.char_count() >= least {
      expect shown.any(index => pin_model.is_small(inner, [index]))
    }
  }
}

// A small pin may push out the small child, so here only huge parts are pinned.
test "huge fields are never alone in room that a small sibling could have used" (
  nested: Nested,
  wanted: PinRecipes,
  offset: u8,
) {
  set_time_limit(120s)
  var case = Pinned.new(nested, wanted)
  case.pins = pins_at(case.paths.filter(path => pin_model.full_width(case.value, path) >= 100))
  for budget in recipes.budgets(offset) {
    parts = reader.parts_in(case.shown_in(budget).text, case.value)
    for path, text in parts {
      branch = value_at(case.value, path)
      count = reader.children_of(branch).size
      shown = List.filled_by(count, i => Size(i)).filter(index => parts.has(path + [index]))
      if shown.is_empty() or shown.any(index => pin_model.full_width(branch, [index]) < 100) {
        continue
      }

      for index in 0..count {
        if 8 <= index < count - 8 or pin_model.full_width(branch, [index]) >= 100 { continue }
        sibling = pin_model.stub(branch, [index])
        expect pin_model.width_with(branch, [sibling]) - reader.key_saving(branch, index)
          > text.char_count()
      }
    }
  }
}
