// The rules in NOTES.md, on generated values.

import previews { Preview, preview }
import ../src/samples { Value, describe }
import ./reader
import ./recipes { Recipe }

fn preview_of(value: Value, budget: Size) -> Preview {
  preview<read Value>(value, budget, describe)
}

test "a preview fits, is balanced, and counts what it hides" (recipe: Recipe, extra_budget: u16) {
  set_time_limit(120s)
  value = recipes.value_of(recipe)
  full = reader.in_full(value)
  width = full.char_count()
  for budget in List.filled_by(40, i => i) + [60, 80, 120, width - 1, width, extra_budget % width] {
    shown = preview_of(value, budget)
    expect shown.text.char_count() <= budget
    expect reader.is_balanced(shown.text)
    expect shown.omissions == reader.omissions_in(shown.text, value)
    expect (shown.text == full) == (width <= budget)
    expect shown.omissions.is_empty() == (width <= budget)
  }
}

test "a list shows both of its ends if they fit" (count: u8, budget: u8) {
  last = Int(count) + 4
  text = preview_of(samples.numbers(last), budget).text
  if "[1, …{last - 2}…, {last}]".char_count() <= budget {
    expect text.starts_with("[1, ") and text.ends_with(", {last}]")
  }
}

test "a list of long strings shows both ends of its first and last" (count: u8, extra_budget: u8) {
  items = List.filled_by(Int(count) + 2, index => Value.string("<{index}".pad_end(500, '.') + ">"))
  text = preview_of(:list(items), 45 + Int(extra_budget)).text
  expect text.starts_with(`["<0.`)
    and text.ends_with(`.>"]`)
    and text.contains("\"<{Int(count) + 1}")
}

type Huge = string | list | key | name | atom

fn huge_field(huge: Huge) -> (Text, Value) {
  long = "x".repeat(150)
  match huge {
    :string => ("body", :string(long))
    :list => ("body", samples.numbers(150))
    :key => (long, :number(0))
    :name => ("body", :tuple(long, [:number(0)]))
    :atom => ("body", :atom(long))
  }
}

// What's printed if every item but one is hidden.
fn alone(item: Str, index: Int, count: Int) -> Text {
  before = if index > 0 { "…{index}…, " } else { "" }
  after = if index < count - 1 { ", …{count - 1 - index}…" } else { "" }
  before + item + after
}

test "if there's room for any small sibling of a huge field, one is shown whole" {
  set_time_limit(120s)
  count = each(2, 3, 5, 12)
  huge_at = each(0, count / 2, count - 1)
  huge = each(Huge.all)
  is_record = each(true, false)
  if huge is :key and not is_record { return }

  var fields = List.filled_by(count, index => ("k{index}", Value.atom("<{index}>")))
  fields[huge_at] = huge_field(huge)
  value = if is_record { Value.record(fields) } else { Value.list(fields.map(field => field.1)) }
  small = List.filled_by(count, index => index).filter(index => index != huge_at)
  items = List.filled_by(count, index => (if is_record { "k{index}: " } else { "" }) + "<{index}>")
  for budget in 0..200 {
    text = preview_of(value, budget).text
    has_room = small.any(index => alone(items[index], index, count).char_count() + 2 <= budget)
    expect small.any(index => text.contains(items[index])) == has_room
  }
}

test "a huge field gives way to a small one between two that aren't" {
  wide = Value.string("x".repeat(500))
  value = Value.record([("first", wide), ("id", :number(7)), ("last", wide)])
  expect preview_of(value, 32).text == "\{…1…, id: 7, …1…}"
  expect preview_of(:list([wide, wide, :number(7), wide, wide]), 30).text.contains(" 7,")
}

test "a huge field gets all the room that its small siblings leave" (count: u8, extra_budget: u8) {
  var fields = List.filled_by(count % 50, index => ("k{index}", Value.number(index)))
  small = fields.map(field => field.0 + ": " + reader.in_full(field.1))
  fields.insert(fields.size / 2, ("body", :string("x".repeat(5000))))
  budget = small.sum(item => item.size + 2) + 24 + Int(extra_budget)
  text = preview_of(:record(fields), budget).text
  expect small.all(item => text.contains(item)) and text.char_count() == budget
}
