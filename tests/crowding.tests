// Rule 5 in NOTES.md: huge fields are never all that's shown, if a small sibling would fit.

import previews { Pin, preview }
import ../src/samples { Value, describe }
import ./keys { url, xs }
import ./sharing { Setting, shown_children, text_in }

fn body() -> Value { xs(5000) }
fn id() -> Value { :string("7f3c9a2e-51d4-4b7a-9c1e-0d2f6b8a4e11") }

fn expect_shown(branch: Value, index: Size, from_budget: Size) {
  setting = each(Setting.all)
  for budget in from_budget..=400 {
    expect shown_children(text_in(setting, branch, budget), branch).has(index)
  }
}

test "a small field between two huge ones is shown in every budget that it fits in" {
  value = Value.record([("request", body()), ("trace_id", id()), ("response", body())])
  expect_shown(value, 1, from_budget: 32)
  expect text_in(:alone, value, 83)
    == `{request: "xxx"…4994…"xxx", trace_id: "7f3c"…28…"4e11", response: "xxx"…4994…"xxx"}`
}

test "so is a small item, and the list's huge ends are shown once they fit beside it" {
  list = Value.list([body(), id(), body()])
  expect_shown(list, 1, from_budget: 22)
  for budget in 54..=400 {
    expect shown_children(text_in(:alone, list, budget), list).size == 3
  }
}

test "a field of 100 characters is huge, even if it's narrower than the room" {
  long = url(100) + "&session=" + "s".repeat(44)
  value = Value.record([(long, :number(200)), ("note", :string("n".repeat(50))), ("body", body())])
  expect_shown(value, 1, from_budget: 28)
}

test "a small field is shown where a huge pin doesn't fit beside it" {
  value = Value.record([("a", body()), ("trace_id", id()), ("z", body())])
  pins: List<Pin> = [[:key("a")]]
  for budget in 32..=400 {
    expect preview<read Value>(value, budget, describe, pins).text.contains("trace_id")
  }

  expect preview<read Value>(value, 54, describe, pins).text
    == `{a: "xxx"…4994…"xxx", trace_id: "7f3c"…28…"4e11", …1…}`
}
