// Rules 5 and 6 in NOTES.md: small siblings and both ends are shown, wherever the branch is.

import ../src/samples { Value, branch_of, numbers }
import ./calls { Setting, text_in }
import ./reader { alone, shown_children }
import ./recipes { Field, fields_of }

test "a list shows both of its ends if they fit" (count: u8, budget: u8) {
  last = Int(count) + 4
  text = text_in(each(Setting.all), numbers(last), budget)
  if "[1, …{last - 2}…, {last}]".char_count() <= budget {
    expect text.starts_with("[1, ") and text.ends_with(", {last}]")
  }
}

test "a list shows both of its ends in just the room that they need" {
  last = each(4, 11, 12, 101, 102, 1000)
  ends = "[1, …{last - 2}…, {last}]"
  expect text_in(each(Setting.all), numbers(last), ends.char_count()) == ends
}

test "a list of long strings shows both ends of its first and last" (count: u8, extra_budget: u8) {
  items = List.filled_by(Int(count) + 2, index => Value.string("<{index}".pad_end(500, '.') + ">"))
  text = text_in(each(Setting.all), :list(items), 45 + Int(extra_budget))
  expect text.starts_with(`["<0.`)
    and text.ends_with(`.>"]`)
    and text.contains("\"<{Int(count) + 1}")
}

type Huge = string | list | key | name | atom

fn huge_field(huge: Huge) -> (Text, Value) {
  long = "x".repeat(150)
  match huge {
    :string => ("body", :string(long))
    :list => ("body", numbers(150))
    :key => (long, :number(0))
    :name => ("body", :tuple(long, [:number(0)]))
    :atom => ("body", :atom(long))
  }
}

// Returns a field that's padded to `width`, and how it's printed in full.
fn sibling(index: Int, width: Size, is_record: Bool) -> ((Text, Value), Text) {
  label = if is_record { "k{index}: " } else { "" }
  atom = "<{index}".pad_end(max(width - label.size - 1, 0), '.') + ">"
  (("k{index}", :atom(atom)), label + atom)
}

// Tries every budget up to `most`, on a branch whose children are all small but one.
fn expect_small_sibling(setting: Setting, count: Size, width: Size, most: Size) {
  huge_at = each(0, count / 2, count - 1)
  huge = each(Huge.all)
  is_record = each(true, false)
  if huge is :key and not is_record { return }

  siblings = List.filled_by(count, index => sibling(index, width, is_record))
  var fields = siblings.map(((field, _)) => field)
  fields[huge_at] = huge_field(huge)
  value = branch_of(fields, is_list: not is_record)
  small = List.filled_by(count, index => index).filter(index => index != huge_at)
  rooms = small.map(index => alone(siblings[index].1, index, count).char_count() + 2)
  for budget in 0..most {
    text = text_in(setting, value, budget)
    expect small.any(index => text.contains(siblings[index].1)) == rooms.any(room => room <= budget)
  }
}

test "if there's room for any small sibling of a huge field, one is shown whole" {
  set_time_limit(120s)
  expect_small_sibling(:alone, count: each(2, 3, 5, 12), width: 0, most: 200)
}

test "that holds in any setting, for the widest small siblings, and for more than are searched" {
  set_time_limit(120s)
  expect_small_sibling(each(Setting.all), count: each(2, 17, 40), width: each(0, 24), most: 64)
}

// The least budget that can show any of a branch's first 8 or last 8 children, apart from one.
fn least_budget(branch: Value, huge_at: Int?) -> Int? {
  children = reader.children_of(branch)
  var budgets = List<Int>()
  for index, (label, child) in children {
    if index == huge_at or 8 <= index < children.size - 8 { continue }
    budgets.push("[{alone(label, index, children.size)}]".char_count() + reader.least_width(child))
  }

  budgets.min()
}

test "if there's room for any part of a child that isn't huge, one is shown" (
  siblings: List<Field>,
  huge: (Huge, u8)?,
  is_record: Bool,
  setting: Setting,
) {
  set_time_limit(120s)
  var fields = fields_of(siblings)
  fields.retain(field => reader.in_full(:record([field])).char_count() < "\{}".size + 100)
  var huge_at: Int? = none
  if huge is some((kind, place)) and (is_record or kind is not :key) {
    at = place % (fields.size + 1)
    fields.insert(at, huge_field(kind))
    huge_at = at
  }

  branch = branch_of(fields, is_list: not is_record)
  least = least_budget(branch, huge_at) else return
  for budget in least..least + 50 {
    expect shown_children(text_in(setting, branch, budget), branch).any(index => index != huge_at)
  }
}

test "a small end that has to be cut still comes before a huge one" {
  setting = each(Setting.all)
  (huge, small) = (numbers(150), numbers(7))
  expect text_in(setting, :list([small, huge]), 14) == "[[…7…], …1…]"
  expect text_in(setting, :list([huge, small]), 14) == "[…1…, […7…]]"
}

test "a small string that has to be cut still comes before a huge one" {
  value = Value.list([huge_field(:string).1, :string("<twenty-two characters")])
  expect text_in(each(Setting.all), value, each(23..40)).contains(`"<twe`)
}

test "a huge field doesn't take the room that a small sibling could be cut to fit" {
  value = Value.record([("rows", numbers(5000)), ("user", :string("ann@example.com"))])
  expect text_in(each(Setting.all), value, 27) == `{…1…, user: "ann@"…8…"com"}`
}

test "an id that's wider than the room still comes before a huge field" {
  setting = each(Setting.all)
  body = huge_field(:string)
  id: (Text, Value) = ("id", :string("123e4567-e89b-12d3-a456-426614174000"))
  cut = `id: "123e4567"…20…"14174000"`
  expect text_in(setting, :record([id, body]), 35) == "\{{cut}, …1…}"
  expect text_in(setting, :record([body, id]), 35) == "\{…1…, {cut}}"
}

test "a string with no siblings shows its ends in just the room that they need" {
  expect text_in(each(Setting.all), :record([huge_field(:string)]), 19) == `{body: "x"…148…"x"}`
}

test "a lone small child is found among the first 8 and the last 8" {
  is_record = each(true, false)
  index = each(0, 1, 7, 32, 38, 39)
  (field, item) = sibling(index, width: each(0, 23, 24), is_record)
  var fields = List.filled(40, huge_field(:string))
  fields[index] = field
  row = alone(item, index, 40)
  expect text_in(each(Setting.all), branch_of(fields, is_list: not is_record), row.char_count() + 2)
    .contains(row)
}

test "a child of a third of the room is small too" {
  is_record = each(true, false)
  (field, item) = sibling(7, width: 40, is_record)
  var fields = List.filled(40, huge_field(:string))
  fields[7] = field
  expect text_in(each(Setting.all), branch_of(fields, is_list: not is_record), 3 * 40 + 2)
    .contains(item)
}

test "a huge field gives way to a small one between two that aren't" {
  setting = each(Setting.all)
  wide = Value.string("x".repeat(500))
  value = Value.record([("first", wide), ("id", :number(7)), ("last", wide)])
  expect text_in(setting, value, 32) == "\{…1…, id: 7, …1…}"
  expect text_in(setting, :list([wide, wide, :number(7), wide, wide]), 30).contains(" 7,")
}

test "a huge field gets all the room that its small siblings leave" (count: u8, extra_budget: u8) {
  setting = each(Setting.all)
  var fields = List.filled_by(count % 50, index => ("k{index}", Value.number(index)))
  small = fields.map(field => field.0 + ": " + reader.in_full(field.1))
  fields.insert(fields.size / 2, ("body", :string("x".repeat(5000))))
  budget = small.sum(item => item.size + 2) + 24 + Int(extra_budget)
  text = text_in(setting, :record(fields), budget)
  expect small.all(item => text.contains(item)) and text.char_count() == budget
}
