// Pins: where they lead, who gets the room, and what's reported of them.

import previews { Omission, Pin, PinReport, Preview, Step, preview_at }
import ../src/samples { Value, cut_xs, describe, event, numbers, xs }
import ../src/view
import ./calls { counted, expanded, items_of, previewed }

const id: Pin = [:key("request_id")]
const message: Pin = [:key("error"), :key("message")]
const stack: Pin = [:key("error"), :key("stack")]
const body: Pin = [:key("body")]

// What's reported of one pin, in a budget that shows everything.
fn found_in(value: Value, pin: Pin) -> PinReport { previewed(value, 100_000, [pin]).pins[0] }
fn found_in_event(pin: Pin) -> PinReport { found_in(event(), pin) }

test found_in_event {
  []                             => :whole([])
  id                             => :whole([1])
  message                        => :whole([3, 1])
  [:position(0)]                 => :whole([0])
  [:position(-5)]                => :whole([0])
  [:position(-2), :key("stack")] => :whole([3, 2])
  stack + [Step.position(-1)]    => :whole([3, 2, 29])
  stack + [Step.key("0")]        => :absent
  [:key("message")]              => :absent
  [:position(Int.min_value())]   => :absent
  [:position(Int.max_value())]   => :absent
}

test "a key is matched as it was given, and picks the first field that has it" {
  keys: List<Text> = ["a b", `"a:b"`, "a:b", "", "\n", `\n`, " a", "a", "A"]
  value = Value.record((keys + keys).map(key => (key, Value.number(0))))
  for index, key in keys { expect found_in(value, [:key(key)]) == :whole([index]) }
  expect found_in(:tuple("a", [:number(0)]), [:key(each("a", ""))]) == :absent
}

test "a key is only looked for among the first 1,000 fields" {
  wide = Value.record(List.filled_by(2000, i => ("k{i}", Value.number(i))))
  expect found_in(wide, [:key("k999")]) == :whole([999])
  expect found_in(wide, [:key("k1000")]) == :absent
}

test "pins that lead nowhere change nothing, in any budget" {
  set_time_limit(120s)
  value = event()
  pins: List<Pin> = [[:key("user")], [:position(5)], [:position(-6)], [:key("body"), :position(0)]]
  for budget in List.filled_by(500, i => i) + [1000, 5000, 5400, 5500, 6000] {
    plain = previewed(value, budget)
    expect plain.pins.is_empty()
    expect previewed(value, budget, pins)
      == Preview { ..plain, pins: List.filled(4, PinReport.absent) }
  }
}

test "a part is reported as whole, cut or hidden" {
  shown = previewed(event(), 18, [[:key("status")], [], body, message])
  expect shown.text == `{…4…, status: 402}`
  expect shown.pins == [:whole([4]), :cut([]), :hidden([2]), :hidden([3, 1])]
  expect previewed(event(), each(0, 3), [[], id]).pins == [:hidden([]), :hidden([1])]
  expect previewed(numbers(9), 5, [[], [:position(0)]]).pins == [:cut([]), :hidden([0])]
  expect previewed(:atom("1234567890"), 7, [[]]).pins == [:cut([])]
}

test "at a path, a pin starts from the root, and counts if it leads there or further in" {
  pins: List<Pin> = [[], id, [:key("type")], [:key("error")], message]
  shown = try preview_at<read Value>(event(), [3], 1000, describe, pins)
  expect shown.pins == [:absent, :absent, :absent, :whole([3]), :whole([3, 1])]
}

test "in an expansion, a pin counts if it's among the items that were hidden" {
  pins: List<Pin> = [[], [:position(0)], id, message, [:position(-1)]]
  expect expanded(event(), items_of([], 1, 3), 9000, pins)?.pins
    == [:absent, :absent, :whole([1]), :whole([3, 1]), :absent]
}

test "the limit of 1,000 fields is the record's, and not the expansion's" {
  wide = Value.record(List.filled_by(2000, i => ("k{i}", Value.number(i))))
  expect expanded(wide, items_of([], 999, 2), 80, [[:key("k999")], [:key("k1000")]])?.pins
    == [:whole([999]), :absent]
}

test "a pin on what was cut only counts if all of it is expanded" {
  expect expanded(event(), items_of([3, 2], 0, 30), 1000, [stack])?.pins == [:whole([3, 2])]
  expect expanded(event(), items_of([3, 2], 0, 30), 6, [stack])?.pins == [:cut([3, 2])]
  expect expanded(event(), items_of([3, 2], 0, 30), 5, [stack])?.pins == [:hidden([3, 2])]
  expect expanded(event(), items_of([3, 2], each(0, 1), 29), 1000, [stack])?.pins == [:absent]

  letters = Omission { ..items_of([2], 0, 5000), unit: :characters }
  expect expanded(event(), letters, 20, [body])?.pins == [:cut([2])]
  expect expanded(event(), Omission { ..letters, count: 4999 }, 20, [body])?.pins == [:absent]
}

const id_field = `request_id: "7f3c9a2e-51d4-4b7a-9c1e-0d2f6b8a4e11"`
const error_field = `error: {…1…, message: "card declined: insufficient funds", …1…}`

test "two small pins are whole as soon as they fit, and in every larger budget" {
  set_time_limit(120s)
  value = event()
  expect previewed(value, 132, [id, message]).text == "\{…1…, {id_field}, …1…, {error_field}, …1…}"
  for budget in List.filled_by(500, i => 132 + i) + [1000, 5000, 5400, 5500, 6000] {
    shown = previewed(value, budget, [id, message])
    expect shown.pins == [:whole([1]), :whole([3, 1])]
    expect shown.text.contains(id_field)
      and shown.text.contains(`message: "card declined: insufficient funds"`)
  }
}

test "the first pin gets the room, and one that doesn't fit doesn't stop the next" {
  first = previewed(event(), 75, [message, id])
  expect first.text == "\{…3…, {error_field}, …1…}" and first.pins == [:whole([3, 1]), :hidden([1])]

  second = previewed(event(), 62, [message, id])
  expect second.text == "\{…1…, {id_field}, …3…}" and second.pins == [:hidden([3, 1]), :whole([1])]

  swapped = previewed(event(), 75, [id, message])
  expect swapped.text == "\{…1…, {id_field}, …2…, status: 402}"
  expect swapped.pins == [:whole([1]), :hidden([3, 1])]
}

// Previews the numbers from 0 to 999,999,999, and counts the calls of `describe`.
fn billion_with(pins: [Pin], budget: Size) -> (Preview, Int) {
  counted(-1, budget, (take number, view) => {
    if number < 0 { view.list(1_000_000_000, index => index) } else { view.atom("{number}") }
  }, pins)
}

test "a pin far into an enormous list costs no more than one near its start" {
  (shown, _) = billion_with([[:position(500_000_000)], [:position(-2)]], 53)
  expect shown.text == "[…500000000…, 500000000, …499999997…, 999999998, …1…]"
  expect shown.pins == [:whole([500_000_000]), :whole([999_999_998])]
  expect billion_with([[:position(500_000_000)]], 200).1 <= billion_with([[:position(50)]], 200).1
}

test "a pin gets room in an expansion, and at a path" {
  thousand = Value.list(List.filled_by(1000, i => Value.number(i)))
  more = try expanded(thousand, items_of([], 100, 800), 19, [[:position(500)], [:position(-1)]])
  expect more.text == "[…400…, 500, …399…]" and more.pins == [:whole([500]), :absent]

  error = try preview_at<read Value>(event(), [3], 31, describe, [id, stack + [Step.position(-1)]])
  expect error.text == `{…2…, stack: […29…, "at fn29"]}`
  expect error.pins == [:absent, :whole([3, 2, 29])]
}

test "a position reaches a field that a key can't" {
  wide = Value.record(List.filled_by(2000, i => ("k{i}", Value.number(i))))
  shown = previewed(wide, 45, [[:key("k999")], [:key("k1000")], [:position(1500)]])
  expect shown.text == `{…999…, k999: 999, …500…, k1500: 1500, …499…}`
  expect shown.pins == [:whole([999]), :absent, :whole([1500])]
}

fn between_huge(inner: Value) -> Value { :record([("a", xs(200)), ("at", inner), ("z", xs(200))]) }

test "what two pins share is paid for once" {
  value = between_huge(:record([("x", :number(10)), ("y", :number(20))]))
  y: Pin = [:key("at"), :key("y")]
  shown = previewed(value, 30, [y, [:key("at")], y])
  expect shown.text == `{…1…, at: {x: 10, y: 20}, …1…}`
  expect shown.pins == [:whole([1, 1]), :whole([1]), :whole([1, 1])]
}

test "a value that fits is printed in full, though its pin wouldn't fit between markers" {
  shown = previewed(numbers(3), 9, [[:position(1)]])
  expect shown.text == "[1, 2, 3]" and shown.pins == [:whole([1])]
}

test "pins that fit together are whole, though none would fit alone" {
  value = Value.record([("id", :number(7)), ("pair", numbers(2)), ("z", xs(200))])
  shown = previewed(value, 24, [[:key("pair"), :position(0)], [:key("pair"), :position(1)]])
  expect shown.text == `{…1…, pair: [1, 2], …1…}`
}

test "the room that's left goes to a list's ends before a short item" {
  var lines = List.filled_by(100, i => Value.string("{i.zero_pad(3)} waiting for the nightly job"))
  lines[3] = :string("retrying")
  lines[50] = :number(7)
  expect previewed(:list(lines), 51, [[:position(50)]]).text
    == `["000 "…23…" job", …49…, 7, …48…, "099 "…23…" job"]`
  expect previewed(:list(lines), 50, [[:position(50)]]).text
    == `["000 "…23…" job", …2…, "retrying", …46…, 7, …49…]`

  lines[5] = :number(1)
  expect previewed(:list(lines), 59, [[:position(50)]]).text
    == `["000 "…23…" job", …4…, 1, …44…, 7, …48…, "099 "…23…" job"]`
}

test "a small pin that doesn't fit whole is cut" {
  shown = previewed(event(), 131, [id, message])
  cut = `error: {…1…, message: "card declined:"…6…"ficient funds", …1…}`
  expect shown.text == "\{…1…, {id_field}, …1…, {cut}, …1…}"
  expect shown.pins == [:whole([1]), :cut([3, 1])]
}

test "a pin is placed in just the room that its shortest form needs" {
  expect previewed(event(), 40, [id]).text == `{…1…, request_id: "7f3c"…28…"4e11", …3…}`
  expect previewed(event(), 39, [id]).text == previewed(event(), 39).text
}

fn three_long(b: Size) -> Value {
  :record([("a", xs(5000)), ("b", xs(b)), ("c", xs(5000)), ("id", :number(7))])
}

test "what one cut pin doesn't need goes to the others, and a repeated pin has one share" {
  a: Pin = [:key("a")]
  text = "\{a: {cut_xs(100)}, b: \"{"x".repeat(120)}\", c: {cut_xs(100)}, id: 7}"
  shown =
    previewed(three_long(120), text.char_count(), [[:key("id")], a, [:key("b")], [:key("c")], a])
  expect shown.text == text
  expect shown.pins == [:whole([3]), :cut([0]), :whole([1]), :cut([2]), :cut([0])]
}

test "a pin inside another leaves the others what the two don't need" {
  value = Value.record([
    ("b", xs(5000)),
    ("a", :list([xs(150), :number(1)])),
    ("id", :number(7)),
    ("other", :number(8)),
  ])

  text = "\{b: {cut_xs(60)}, a: [\"{"x".repeat(150)}\", 1], id: 7, …1…}"
  pins: List<Pin> = [[:key("id")], [:key("a")], [:key("a"), :position(0)], [:key("b")]]
  expect previewed(value, text.char_count(), pins).text == text
}

test "pinning just the root changes nothing" (budget: u8) {
  plain = previewed(event(), budget)
  expect previewed(event(), budget, [[]]).text == plain.text
}

test "two huge pins share the room equally, beside one small child" {
  shown = previewed(three_long(5000), 82, [[:key("a")], [:key("c")]])
  expect shown.text == "\{a: {cut_xs(10)}, …1…, c: {cut_xs(10)}, id: 7}"
  expect shown.pins == [:cut([0]), :cut([2])]
}

test "a huge pin that doesn't fit takes no room from the next one" {
  shown = previewed(event(), 50, [stack, id])
  expect shown.pins == [:hidden([3, 2]), :cut([1])]
}

test "a pin inside a part that's whole costs nothing" {
  at = Value.list([:number(1000), :number(2000), :number(3000)])
  value = Value.record([
    ("n", :number(1)),
    ("a", xs(200)),
    ("at", at),
    ("id", :number(7)),
    ("z", xs(200)),
  ])
  list: Pin = [:key("at")]
  pins: List<Pin> = [list + [Step.position(1)], list, list + [Step.position(0)], [:key("id")]]
  expect previewed(value, 41, pins).text == `{…2…, at: [1000, 2000, 3000], id: 7, …1…}`
}

test "a pin is only placed whole ahead of later ones if it's under 100 characters with its key" {
  pins: List<Pin> = [[:key("a")], [:key("b")]]
  expect previewed(:record([("a", xs(94)), ("b", xs(50))]), 110, pins).pins
    == [:whole([0]), :hidden([1])]
  expect previewed(:record([("a", xs(95)), ("b", xs(50))]), 110, pins).pins
    == [:cut([0]), :whole([1])]
}

fn four_strings() -> Value {
  :record([
    ("a", xs(5000)),
    ("b", :string("y".repeat(30))),
    ("c", :string("z".repeat(50))),
    ("d", xs(5000)),
  ])
}

test "a huge pin gets the small sibling that leaves room for it" {
  (c, d): (Pin, Pin) = ([:key("c")], [:key("d")])
  pins: List<Pin> = each([d, c], [d, c, d], [d], [c, d])
  expect previewed(four_strings(), 47, pins).text
    == `{…2…, c: "zzzz"…42…"zzzz", d: "xxx"…4994…"xxx"}`
}

test "of the small siblings that leave room for a huge pin, a pinned one comes first" {
  for budget in 47..=66 {
    expect previewed(four_strings(), budget, [[:key("d")], [:key("c")]]).pins
      == [:cut([3]), :cut([2])]
  }
}
