import ./src/samples { Value, describe, numbers }

fn text_of(value: Value, budget: Size) -> Text { preview<read Value>(value, budget, describe).text }

fn alphabet(times: Int) -> Value { :string("abcdefghijklmnopqrstuvwxyz".repeat(times)) }

fn order() -> Value {
  :record([
    ("id", :number(7)),
    ("note", alphabet(100)),
    ("lines", numbers(1000)),
    ("paid", :atom("true")),
  ])
}

test "a value that fits exactly is printed in full" {
  value = Value.record([
    ("at", :tuple("point", [:number(1), :number(-2)])),
    ("tags", :list([:string("a\n"), :list([])])),
  ])
  full = `{at: point(1, -2), tags: ["a\n", []]}`
  expect preview<read Value>(value, full.size, describe) == Preview { text: full, omissions: [] }
  expect text_of(value, full.size - 1) == `{at: point(1, -2), tags: […1…, []]}`
}

test text_of {
  numbers(1000), 40 => "[1, 2, 3, 4, …992…, 997, 998, 999, 1000]"
  numbers(1000), 16 => "[1, …998…, 1000]"
  numbers(1000), 8  => "[…1000…]"
  numbers(1000), 7  => "…1…"
  numbers(1000), 2  => ""
  alphabet(100), 20 => `"abcde"…2590…"vwxyz"`
  order(), 100      => `{id: 7, note: "abcdefghijkl"…2577…"pqrstuvwxyz", lines: [1, 2, 3, 4, …994…, 999, 1000], paid: true}`
  order(), 64       => `{id: 7, note: "abc"…2594…"xyz", lines: [1, …999…], paid: true}`
}

test "each omission has a path, a range and its marker's place" {
  shown = preview<read Value>(order(), 100, describe)
  [note, lines] = shown.omissions else panic("expected two omissions")
  expect note.path == [1] and note.unit == :characters and note.first == 12 and note.count == 2577
  expect lines.path == [2] and lines.unit == :items and lines.first == 4 and lines.count == 994
  expect shown.text[lines.marker_start..lines.marker_end] == "…994…"
}

test "a value with no room at all is still listed" {
  omission = Omission { path: [], unit: :value, first: 0, count: 1, marker_start: 0, marker_end: 0 }
  expect preview<read Value>(order(), 0, describe) == Preview { text: "", omissions: [omission] }
}

data Unreadable { address: Int }

fn describe_memory(address: Int, view: View) -> Shape<Int> {
  if address == 3 { fail Unreadable { address } }
  view.list(1, _ => address + 1)
}

test "a failure of the caller's function is passed on" {
  expect preview(0, 80, describe_memory) fails Unreadable { address: 3 }
}
