import ./src/samples { Value, describe, numbers }

fn text_of(value: Value, budget: Size) -> Text { preview<read Value>(value, budget, describe).text }

fn alphabet(times: Int) -> Value { :string("abcdefghijklmnopqrstuvwxyz".repeat(times)) }

fn order() -> Value {
  :record([
    ("id", :number(7)),
    ("note", alphabet(100)),
    ("lines", numbers(1000)),
    ("paid", :atom("true")),
  ])
}

test "a value that fits exactly is printed in full" {
  value = Value.record([
    ("at", :tuple("point", [:number(1), :number(-2)])),
    ("tags", :list([:string("a\n"), :list([])])),
  ])
  full = `{at: point(1, -2), tags: ["a\n", []]}`
  expect preview<read Value>(value, full.size, describe) == Preview { text: full, omissions: [] }
  expect text_of(value, full.size - 1) == `{at: point(1, -2), tags: […1…, []]}`
}

test text_of {
  numbers(1000), 40 => "[1, 2, 3, 4, …992…, 997, 998, 999, 1000]"
  numbers(1000), 16 => "[1, …998…, 1000]"
  numbers(1000), 8  => "[…1000…]"
  numbers(1000), 7  => "…1…"
  numbers(1000), 2  => ""
  alphabet(100), 20 => `"abcde"…2590…"vwxyz"`
  order(), 100      => `{id: 7, note: "abcdefghijkl"…2577…"pqrstuvwxyz", lines: [1, 2, 3, 4, …994…, 999, 1000], paid: true}`
  order(), 64       => `{id: 7, note: "abc"…2594…"xyz", lines: [1, …999…], paid: true}`
}

test "each omission has a path, a range and its marker's place" {
  shown = preview<read Value>(order(), 100, describe)
  [note, lines] = shown.omissions else panic("expected two omissions")
  expect note.path == [1] and note.unit == :characters and note.first == 12 and note.count == 2577
  expect lines.path == [2] and lines.unit == :items and lines.first == 4 and lines.count == 994
  expect shown.text[lines.marker_start..lines.marker_end] == "…994…"
}

test "a value with no room at all is still listed" {
  omission = Omission { path: [], unit: :value, first: 0, count: 1, marker_start: 0, marker_end: 0 }
  expect preview<read Value>(order(), 0, describe) == Preview { text: "", omissions: [omission] }
}

data Unreadable { address: Int }

fn describe_memory(address: Int, view: View) -> Shape<Int> {
  if address == 3 { fail Unreadable { address } }
  view.list(1, _ => address + 1)
}

test "a failure of the caller's function is passed on" {
  expect preview(0, 80, describe_memory) fails Unreadable { address: 3 }
}

fn describe_chain(depth: Int, view: View) -> Shape<Int> {
  if depth == 30 { fail Unreadable { address: depth } }
  view.list(1, _ => depth + 1)
}

test "a failure is only passed on by a call that looks that far" {
  [omission] = preview(0, 5, describe_chain).omissions else panic("expected one omission")
  pins: List<Pin> = [Pin.filled(60, :position(0))]
  expect expand(0, omission, 80, describe_chain) fails Unreadable { address: 30 }
  expect preview_at(0, [0], 80, describe_chain) fails Unreadable { address: 30 }
  expect preview(0, 5, describe_chain, pins) fails Unreadable { address: 30 }
}

test "the largest budget prints a value in full" {
  expect preview<read Value>(order(), 1 << 56, describe).omissions.is_empty()
}

// Each of three people has the other two as friends.
fn describe_friends(person: Int, view: View) -> Shape<Int> {
  view.list(2, index => (person + 1 + index) % 3, name: "p{person}")
}

test "a circular value is opened level by level" {
  expect preview(0, 22, describe_friends).text == "p0[p1[…2…], p2[…2…]]"
  expect preview(0, 48, describe_friends).text == "p0[p1[p2[…2…], p0[…2…]], p2[p0[…2…], p1[…2…]]]"
}

test "a value that's deeper than the stack is printed" {
  shown = preview(0, 200_003, (x, y) => samples.describe_endless(x, y, 1))
  expect shown.text == "[".repeat(100_000) + "…1…" + "]".repeat(100_000)
  expect shown.omissions[0].path.size == 99_999
}

// A program's own types are previewed through one variant that borrows from them.
data Account { owner: Text, balances: List<Int> }
type Borrowed = account(read Account) | text(Str) | numbers([Int]) | number(Int)

fn describe_borrowed(value: Borrowed, view: View) -> Shape<Borrowed> {
  match value {
    :account(account) => {
      fields = [
        ("owner", Borrowed.text(account.owner)),
        ("balances", Borrowed.numbers(account.balances)),
      ]
      view.record(fields.size, i => (fields[i].0, fields[i].1), name: "Account")
    }
    :text(text) => view.string(text)
    :numbers(all) => view.list(all.size, i => :number(all[i]))
    :number(number) => view.atom("{number}")
  }
}

test "a record of several types is previewed in place" {
  account = Account { owner: "Ann", balances: List.filled_by(500, i => i) }
  expect preview(Borrowed.account(account), 52, describe_borrowed).text
    == `Account{owner: "Ann", balances: [0, 1, …497…, 499]}`
}

test "each kind of value is cut as the README shows" {
  five: List<Value> = [:number(1), :number(2), :number(3), :number(4), :number(5)]
  expect text_of(:atom("1234567890"), 7) == "12…6…90"
  expect text_of(:string("abcdefghijklm"), 14) == `"abcd"…6…"klm"`
  expect text_of(:list(five), 11) == "[1, …3…, 5]"
  expect text_of(:tuple("", five), 11) == "(1, …3…, 5)"
  expect text_of(:record([("a", five[0]), ("b", five[1]), ("c", five[2])]), 11) == `{a: 1, …2…}`
}

fn describe_set(number: Int, view: View) -> Shape<Int> {
  if number > 0 { view.atom("{number}") } else { view.list(100, i => i + 1, name: "app::Set") }
}

test "a name with a colon is quoted, and is never cut" {
  expect preview(0, 16, describe_set).text == "…1…"
  expect preview(0, 17, describe_set).text == `"app::Set"[…100…]`
  expect preview(0, 24, describe_set).text == `"app::Set"[1, …98…, 100]`
}

test "an atom that has to be quoted is cut as a string is" {
  sum = Value.atom("f(x, y) + g(x, y)")
  expect text_of(sum, 14) == `"f(x"…11…" y)"`
  expect text_of(sum, 19) == `"f(x, y) + g(x, y)"`
}
