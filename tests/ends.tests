// Rule 6 in NOTES.md: both of a list's ends are shown, and nothing between them can push one out.

import ../src/samples { Value, numbers, xs }
import ./calls { Setting, expanded, padded, previewed, text_in }
import ./pin_model
import ./reader { alone, shown_children }
import ./recipes { Field, Form, item_of }

test "a list shows both of its ends if they fit" (count: u8, budget: u8) {
  last = Int(count) + 4
  text = text_in(each(Setting.all), numbers(last), budget)
  if "[1, …{last - 2}…, {last}]".char_count() <= budget {
    expect text.starts_with("[1, ") and text.ends_with(", {last}]")
  }
}

test "a list shows both of its ends in just the room that they need" {
  last = each(4, 11, 12, 101, 102, 1000)
  ends = "[1, …{last - 2}…, {last}]"
  expect text_in(each(Setting.all), numbers(last), ends.char_count()) == ends
}

test "a list of long strings shows both ends of its first and last" (count: u8, extra_budget: u8) {
  items = List.filled_by(Int(count) + 2, index => Value.string("<{index}".pad_end(500, '.') + ">"))
  text = text_in(each(Setting.all), :list(items), 45 + Int(extra_budget))
  expect text.starts_with(`["<0.`)
    and text.ends_with(`.>"]`)
    and text.contains("\"<{Int(count) + 1}")
}

// 100 lines of a log, of which only the fourth is short.
fn log_lines() -> List<Value> {
  var lines = List.filled_by(100, i => Value.string("{i.zero_pad(3)} waiting for the nightly job"))
  lines[3] = :string("retrying")
  lines
}

fn log_with(index: Size, line: Text) -> Value {
  var lines = log_lines()
  lines[index] = :string(line)
  :list(lines)
}

const both_ends = `["000 "…23…" job", …98…, "099 "…23…" job"]`

test "a short line doesn't push out the end of a log" {
  log = each(Value.list(log_lines()), log_with(1, "x".repeat(5000)))
  expect text_in(each(Setting.all), log, 42) == both_ends
  gap = previewed(log, 42).omissions[1]
  expect gap.path.is_empty() and gap.unit is :items and gap.first == 1 and gap.count == 98
}

test "the ends share the room that a short line can't use" {
  log = Value.list(log_lines())
  ends = `["000 wa"…19…"ly job", …98…, "099 wa"…19…"ly job"]`
  expect text_in(each(Setting.all), log, 50) == ends
  expect text_in(:alone, :record([("job", :number(7)), ("log", log)]), 65)
    == "\{job: 7, log: {ends}}"
}

test "a short line is shown if the ends don't both fit, or if it fits beside them" {
  setting = each(Setting.all)
  expect text_in(setting, :list(log_lines()), 41) == `["000 "…23…" job", …2…, "retrying", …96…]`
  expect text_in(setting, :list(log_lines()), 59)
    == `["000 "…23…" job", …2…, "retrying", …95…, "099 "…23…" job"]`
}

test "a null doesn't push out the ends of a list of records" {
  setting = each(Setting.all)
  var products = List.filled_by(40, i => Value.record([
    ("sku", :string("SKU-{i.zero_pad(5)}")),
    ("title", :string("A fine product")),
  ]))
  products[2] = :atom("null")
  expect text_in(setting, :list(products), 20) == `[{…2…}, …38…, {…2…}]`
  expect text_in(setting, :list(products), 19) == "[…2…, null, …37…]"
}

test "an end only comes before a short line if it's under 100 characters" {
  setting = each(Setting.all)
  expect text_in(setting, log_with(0, "x".repeat(97)), 42)
    == `["xxxx"…89…"xxxx", …98…, "099 "…23…" job"]`
  expect text_in(setting, log_with(0, "x".repeat(98)), 42)
    == `[…3…, "retrying", …95…, "099 w"…22…" job"]`
}

test "an expansion's ends are those of the items that it covers" {
  (wider, log) = padded(:list(log_lines()))
  shown = try expanded(wider, log, 42)
  expect shown.text == both_ends
  gap = shown.omissions[1]
  expect gap.path.is_empty() and gap.unit is :items and gap.first == 2 and gap.count == 98
}

test "a tuple's short field still comes before its ends" {
  expect text_in(:alone, :tuple("", log_lines()), 42)
    == `("000 w"…22…" job", …2…, "retrying", …96…)`
}

test "if one slim item doesn't fit beside the ends, a narrower one still can" {
  var lines = log_lines()
  lines[5] = :number(7)
  expect text_in(each(Setting.all), :list(lines), 50)
    == `["000 "…23…" job", …4…, 7, …93…, "099 "…23…" job"]`
}

test "an end of a third of the room is cut to fit the other end" {
  name = "n".repeat(60)
  list = Value.list([log_lines()[0], item_of(:string, 40), :tuple(name, [:number(100_000)])])
  expect text_in(each(Setting.all), list, 101)
    == `["000 waitin"…12…"ghtly job", …1…, ` + name + "(…1…)]"
}

fn width_of(item: Value) -> Int { reader.in_full(item).char_count() }

// The room in which an end counts as fitting.
fn end_width(end: Value) -> Int {
  if width_of(end) <= 24 { return width_of(end) }
  max(reader.stub_width(end), if reader.leaf_of(end) is none { 0 } else { 16 })
}

// The ends of these lists are mostly under 100 characters. Between them are a run of like items,
// and others of any size, each at a drawn place.
type Sample { head: (Form, u8), tail: (Form, u8), run: u8, others: List<(Form, u8, u8)> }

fn Sample.items(self) -> List<Value> {
  var middle = List.filled(@run % 120, item_of(:string, 40))
  for (form, size, place) in @others {
    at = if place % 2 == 0 { place / 2 % 10 } else { middle.size - place / 2 % 10 }
    middle.insert(at.clamp(0, middle.size), item_of(form, size))
  }

  [item_of(@head.0, 99 - @head.1 % 100)] + middle + [item_of(@tail.0, 99 - @tail.1 % 100)]
}

test "both ends of a list are shown if they fit, and so is a slim item that fits beside them" (
  sample: Sample,
  setting: Setting,
) {
  set_time_limit(120s)
  items = sample.items()
  last = items.size - 1
  if max(width_of(items[0]), width_of(items[last])) >= 100 { return }

  ends = end_width(items[0]) + end_width(items[last])
  least = ends + (if last == 1 { "[, ]" } else { "[, …{last - 1}…, ]" }).char_count()
  budgets_for_slim = List
    .filled_by(last - 1, at => at + 1)
    .filter(index => (index < 8 or index > last - 8) and width_of(items[index]) <= 24)
    .map(index => alone(reader.in_full(items[index]), index - 1, last - 1))
    .map(between => ends + "[, {between}, ]".char_count())

  list = Value.list(items)
  for budget in least..least + 50 {
    text = text_in(setting, list, budget)
    shown = shown_children(text, list)
    expect shown.has(0) and shown.has(last)

    if budgets_for_slim.any(needed => needed <= budget) {
      cut = reader.omissions_in(text, list).filter_map(omission => omission.path.first())
      limit = max(24, (budget - 2) / 3)
      expect shown.any(index => not cut.has(index) and width_of(items[index]) <= limit)
    }
  }
}

test "a list's huge ends are shown if they fit beside its one small item" (
  item: Field,
  before: u8,
  after: u8,
  offset: u8,
) {
  huge = xs(100 + Int(offset))
  index = 1 + Int(before % 7)
  items = List.filled(index, huge) + [item.value()] + List.filled(1 + Int(after % 12), huge)
  list = Value.list(items)
  if not pin_model.is_small(list, [index]) { return }

  ends = [0, items.size - 1].map(end => pin_model.brief(list, [end]))
  whole = pin_model.whole(list, [index])
  cut = pin_model.brief(list, [index])
  least = pin_model.width_with(list, ends + [if whole.width <= 24 { whole } else { cut }])
  for budget in least..least + 40 {
    shown = shown_children(text_in(:alone, list, budget), list)
    expect shown.has(0) and shown.has(index) and shown.has(items.size - 1)
  }
}
