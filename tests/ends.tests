// Rule 6 in NOTES.md: nothing between a list's ends can push one of them out.

import previews { Omission, expand, preview }
import ../src/samples { Value, describe }
import ./sharing { Setting, text_in }

// 100 lines of a log, of which only the fourth is short.
fn log_lines() -> List<Value> {
  var lines = List.filled_by(100, i => Value.string("{i.zero_pad(3)} waiting for the nightly job"))
  lines[3] = :string("retrying")
  lines
}

fn log_with(index: Size, line: Text) -> Value {
  var lines = log_lines()
  lines[index] = :string(line)
  :list(lines)
}

const both_ends = `["000 "…23…" job", …98…, "099 "…23…" job"]`

test "a short line doesn't push out the end of a log" {
  log = each(Value.list(log_lines()), log_with(1, "x".repeat(5000)))
  expect text_in(each(Setting.all), log, 42) == both_ends
  gap = preview<read Value>(log, 42, describe).omissions[1]
  expect gap.path.is_empty() and gap.unit is :items and gap.first == 1 and gap.count == 98
}

test "the ends share the room that a short line can't use" {
  log = Value.list(log_lines())
  ends = `["000 wa"…19…"ly job", …98…, "099 wa"…19…"ly job"]`
  expect text_in(each(Setting.all), log, 50) == ends
  expect text_in(:alone, :record([("job", :number(7)), ("log", log)]), 65)
    == "\{job: 7, log: {ends}}"
}

test "a short line is shown if the ends don't both fit, or if it fits beside them" {
  setting = each(Setting.all)
  expect text_in(setting, :list(log_lines()), 41) == `["000 "…23…" job", …2…, "retrying", …96…]`
  expect text_in(setting, :list(log_lines()), 59)
    == `["000 "…23…" job", …2…, "retrying", …95…, "099 "…23…" job"]`
}

test "a null doesn't push out the ends of a list of records" {
  setting = each(Setting.all)
  var products = List.filled_by(40, i => Value.record([
    ("sku", :string("SKU-{i.zero_pad(5)}")),
    ("title", :string("A fine product")),
  ]))
  products[2] = :atom("null")
  expect text_in(setting, :list(products), 20) == `[{…2…}, …38…, {…2…}]`
  expect text_in(setting, :list(products), 19) == "[…2…, null, …37…]"
}

test "an end only comes before a short line if it's under 100 characters" {
  setting = each(Setting.all)
  expect text_in(setting, log_with(0, "x".repeat(97)), 42)
    == `["xxxx"…89…"xxxx", …98…, "099 "…23…" job"]`
  expect text_in(setting, log_with(0, "x".repeat(98)), 42)
    == `[…3…, "retrying", …95…, "099 w"…22…" job"]`
}

test "an expansion's ends are those of the items that it covers" {
  padded = Value.list([Value.atom("0")] + log_lines() + [Value.atom("0")])
  log = Omission { path: [], unit: :items, first: 1, count: 100, marker_start: 0, marker_end: 0 }
  shown = try expand<read Value>(padded, log, 42, describe)
  expect shown.text == both_ends
  gap = shown.omissions[1]
  expect gap.path.is_empty() and gap.unit is :items and gap.first == 2 and gap.count == 98
}

test "a tuple's short field still comes before its ends" {
  expect text_in(:alone, :tuple("", log_lines()), 42)
    == `("000 w"…22…" job", …2…, "retrying", …96…)`
}
