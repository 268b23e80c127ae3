// Where a pin leads, and what's reported of it (rule 9 in NOTES.md).

import previews { Omission, Pin, PinReport, Preview, Step, preview_at }
import ../src/samples { Value, body_pin, describe, event, id_pin, message_pin, numbers, stack_pin }
import ./calls { expanded, items_of, previewed }
import ./reader { value_at }
import ./recipes { Nested, PinRecipes, Pinned }

// What's reported of one pin, in a budget that shows everything.
fn found_in(value: Value, pin: Pin) -> PinReport { previewed(value, 100_000, [pin]).pins[0] }
fn found_in_event(pin: Pin) -> PinReport { found_in(event(), pin) }

test found_in_event {
  []                              => :whole([])
  id_pin                          => :whole([1])
  message_pin                     => :whole([3, 1])
  [:position(0)]                  => :whole([0])
  [:position(-5)]                 => :whole([0])
  [:position(-2), :key("stack")]  => :whole([3, 2])
  stack_pin + [Step.position(-1)] => :whole([3, 2, 29])
  stack_pin + [Step.key("0")]     => :absent
  [:key("message")]               => :absent
  [:position(Int.min_value())]    => :absent
  [:position(Int.max_value())]    => :absent
}

test "a key is matched as it was given, and picks the first field that has it" {
  keys: List<Text> = ["a b", `"a:b"`, "a:b", "", "\n", `\n`, " a", "a", "A"]
  value = Value.record((keys + keys).map(key => (key, Value.number(0))))
  for index, key in keys { expect found_in(value, [:key(key)]) == :whole([index]) }
  expect found_in(:tuple("a", [:number(0)]), [:key(each("a", ""))]) == :absent
}

test "a key is only looked for among the first 1,000 fields" {
  wide = Value.record(List.filled_by(2000, i => ("k{i}", Value.number(i))))
  expect found_in(wide, [:key("k999")]) == :whole([999])
  expect found_in(wide, [:key("k1000")]) == :absent
}

test "pins that lead nowhere change nothing, in any budget" {
  set_time_limit(120s)
  value = event()
  pins: List<Pin> = [[:key("user")], [:position(5)], [:position(-6)], [:key("body"), :position(0)]]
  for budget in List.filled_by(500, i => i) + [1000, 5000, 5400, 5500, 6000] {
    plain = previewed(value, budget)
    expect plain.pins.is_empty()
    expect previewed(value, budget, pins)
      == Preview { ..plain, pins: List.filled(4, PinReport.absent) }
  }
}

test "a part is reported as whole, cut or hidden" {
  shown = previewed(event(), 18, [[:key("status")], [], body_pin, message_pin])
  expect shown.text == `{…4…, status: 402}`
  expect shown.pins == [:whole([4]), :cut([]), :hidden([2]), :hidden([3, 1])]
  expect previewed(event(), each(0, 3), [[], id_pin]).pins == [:hidden([]), :hidden([1])]
  expect previewed(numbers(9), 5, [[], [:position(0)]]).pins == [:cut([]), :hidden([0])]
  expect previewed(:atom("1234567890"), 7, [[]]).pins == [:cut([])]
}

test "at a path, a pin starts from the root, and counts if it leads there or further in" {
  pins: List<Pin> = [[], id_pin, [:key("type")], [:key("error")], message_pin]
  shown = try preview_at<read Value>(event(), [3], 1000, describe, pins)
  expect shown.pins == [:absent, :absent, :absent, :whole([3]), :whole([3, 1])]
}

test "in an expansion, a pin counts if it's among the items that were hidden" {
  pins: List<Pin> = [[], [:position(0)], id_pin, message_pin, [:position(-1)]]
  expect expanded(event(), items_of([], 1, 3), 9000, pins)?.pins
    == [:absent, :absent, :whole([1]), :whole([3, 1]), :absent]
}

test "the limit of 1,000 fields is the record's, and not the expansion's" {
  wide = Value.record(List.filled_by(2000, i => ("k{i}", Value.number(i))))
  expect expanded(wide, items_of([], 999, 2), 80, [[:key("k999")], [:key("k1000")]])?.pins
    == [:whole([999]), :absent]
}

test "a pin on what was cut only counts if all of it is expanded" {
  expect expanded(event(), items_of([3, 2], 0, 30), 1000, [stack_pin])?.pins == [:whole([3, 2])]
  expect expanded(event(), items_of([3, 2], 0, 30), 6, [stack_pin])?.pins == [:cut([3, 2])]
  expect expanded(event(), items_of([3, 2], 0, 30), 5, [stack_pin])?.pins == [:hidden([3, 2])]
  expect expanded(event(), items_of([3, 2], each(0, 1), 29), 1000, [stack_pin])?.pins == [:absent]

  letters = Omission { ..items_of([2], 0, 5000), unit: :characters }
  expect expanded(event(), letters, 20, [body_pin])?.pins == [:cut([2])]
  expect expanded(event(), Omission { ..letters, count: 4999 }, 20, [body_pin])?.pins == [:absent]
}

test "a pin's report says what the text shows of its part" (
  nested: Nested,
  wanted: PinRecipes,
  offset: u8,
) {
  set_time_limit(120s)
  case = Pinned.new(nested, wanted)
  full = reader.in_full(case.value)
  for budget in recipes.budgets(offset) + [full.char_count() - 1, full.char_count()] {
    shown = case.shown_in(budget)
    parts = reader.parts_in(shown.text, case.value)
    expect shown.pins == case.paths.map(path => {
      text = parts.get(path) else return PinReport.hidden(path)
      if text == reader.in_full(value_at(case.value, path)) { :whole(path) } else { :cut(path) }
    })
  }
}
