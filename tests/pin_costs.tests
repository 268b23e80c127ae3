// Rule 12 in NOTES.md: with a pin or two, a preview looks at about as much of its value as it does
// without them, plus their routes.

import codec
import previews { Pin, Preview, Shape, View }
import sha256
import ../src/samples { Value }
import ../src/view
import ./calls { counted, previewed }

// Previews the numbers from 0 to 999,999,999, and counts the calls of `describe`.
fn billion_with(pins: [Pin], budget: Size) -> (Preview, Int) {
  counted(-1, budget, (take number, view) => {
    if number < 0 { view.list(1_000_000_000, index => index) } else { view.atom("{number}") }
  }, pins)
}

test "a pin far into an enormous list costs no more than one near its start" {
  (shown, _) = billion_with([[:position(500_000_000)], [:position(-2)]], 53)
  expect shown.text == "[…500000000…, 500000000, …499999997…, 999999998, …1…]"
  expect shown.pins == [:whole([500_000_000]), :whole([999_999_998])]
  expect billion_with([[:position(500_000_000)]], 200).1 <= billion_with([[:position(50)]], 200).1
}

fn describe_node(id: Int, view: View) -> Shape<Int> {
  from constants

  if id < 0 or id >= 10_000 {
    return view.atom(if id == -2 { "7" } else { "null" })
  }

  view.record(3, i => {
    if i == 0 { ("value", -2) } else if i == 1 { ("prev", id - 1) } else { ("next", id + 1) }
  })
}

test "a pin far along a doubly linked list costs about what no pin does" {
  set_time_limit(120s)
  (_, plain) = counted(0, 100_000, describe_node)
  pin = Pin.filled(1000, :key("next"))
  (shown, _) = counted(0, 100_000, describe_node, [pin], limit: 2 * plain)
  expect shown.pins == [:cut(List.filled(1000, 2))]

  // This is the text that it had when it took gigabytes.
  expect codec.hex(sha256.sha256(shown.text))
    == "7bdfcc50bbb84d3d0ae5e86802eba45d1b55dd4d54a27488368475118bb6bc22"
}

test "so does a pin far down an endless binary tree" {
  set_time_limit(120s)
  describe_pair = samples.describe_endless(_, _, 2)
  (_, plain) = counted(0, 10_000, describe_pair)
  pin = Pin.filled(300, :position(each(0, 1)))
  (shown, _) = counted(0, 10_000, describe_pair, [pin], limit: 2 * plain)
  expect shown.pins is [:cut(_)]
}

// Returns a record of 2,000 fields that's `depth` levels down. Only one of them is narrow, apart
// from the first, which is the one to pin.
fn wide_record_at(depth: Size, narrow_at: Size) -> Value {
  var fields = List.filled(2000, ("k".repeat(40), Value.atom("7")))
  fields[0] = ("pin", :string("x".repeat(6000)))
  fields[narrow_at] = ("n", :atom("1"))
  var value = Value.record(fields)
  for _ in 0..depth { value = :list([value]) }
  value
}

fn shows_narrow_field(depth: Size, narrow_at: Size) -> Bool {
  pins: List<Pin> = [Pin.filled(depth + 1, :position(0))]
  value = wide_record_at(depth, narrow_at)
  previewed(value, 6085 + 2 * depth, pins).text.contains("n: 1")
}

test shows_narrow_field {
  0, 900 => true
  8, 900 => true
  9, 900 => false
  9, 166 => true
}

fn ends_around_a_pin(depth: Size) -> Text {
  (a, p, z) = ("a".repeat(3000), "p".repeat(6000), "z".repeat(1500))
  var value = Value.list([:string(a), :number(7), :string(p), :string(z)])
  for _ in 0..depth { value = :list([value]) }
  pins: List<Pin> = [Pin.filled(depth, :position(0)) + [:position(2)]]
  previewed(value, 6030 + 2 * depth, pins).text.replace(p, "PIN")
}

test ends_around_a_pin {
  8 => `[[[[[[[[[…1…, 7, "PIN", "zzz"…1494…"zzz"]]]]]]]]]`
  9 => `[[[[[[[[[["aaa"…2994…"aaa", 7, "PIN", …1…]]]]]]]]]]`
}
