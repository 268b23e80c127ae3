// Values for the other tests to preview.

import ./pins { Pin }
import ./view { Shape, View }

pub type Value =
  | number(Int)
  | atom(Text)
  | string(Text)
  | list(List<Value>)
  | tuple(Text, List<Value>)
  | record(List<(Text, Value)>)

pub fn describe(value: read Value, view: View) -> Shape<read Value> {
  match value {
    :number(number) => view.atom("{number}")
    :atom(text) => view.atom(text)
    :string(text) => view.string(text)
    :list(items) => view.list(items.size, index => items[index])
    :tuple(name, items) => view.tuple(items.size, index => items[index], name)
    :record(fields) => view.record(fields.size, index => (fields[index].0, fields[index].1))
  }
}

pub fn numbers(count: Size) -> Value {
  :list(List.filled_by(count, index => Value.number(index + 1)))
}

pub fn xs(count: Size) -> Value { :string("x".repeat(count)) }

pub fn branch_of(fields: [(Text, Value)], is_list: Bool) -> Value {
  if is_list { :list(fields.map(field => field.1)) } else { :record(fields) }
}

pub fn url(number: Int) -> Text {
  "https://shop.example/api/v2/orders/checkout?coupon=WINTER&order={number}"
}

pub fn short_url(number: Int) -> Text { "\"https://shop\"…43…\"ER&order={number}\"" }

pub fn hits() -> Value {
  :record(List.filled_by(50, i => (url(100 + i), Value.number(200))))
}

pub fn event() -> Value {
  :record([
    ("ts", :string("2027-01-06T10:22:31Z")),
    ("request_id", :string("7f3c9a2e-51d4-4b7a-9c1e-0d2f6b8a4e11")),
    ("body", xs(5000)),
    (
      "error",
      :record([
        ("type", :string("Declined")),
        ("message", :string("card declined: insufficient funds")),
        ("stack", :list(List.filled_by(30, i => Value.string("at fn{i}")))),
      ]),
    ),
    ("status", :atom("402")),
  ])
}

pub const id_pin: Pin = [:key("request_id")]
pub const message_pin: Pin = [:key("error"), :key("message")]
pub const stack_pin: Pin = [:key("error"), :key("stack")]
pub const body_pin: Pin = [:key("body")]

// How a string of 5,000 x's is printed if it keeps this many at each end.
pub fn cut_xs(kept: Size) -> Text {
  "\"{"x".repeat(kept)}\"…{5000 - 2 * kept}…\"{"x".repeat(kept)}\""
}

// Node n has `fan_out` children that are all node n + 1, so the tree never ends.
pub fn describe_endless(depth: Int, view: View, fan_out: Size) -> Shape<Int> {
  view.list(fan_out, _ => depth + 1)
}
