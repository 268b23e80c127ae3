// Rules 10 and 11 in NOTES.md: when a long key's short form is used, how it's written, and what its
// marker hides.

import json
import previews { Omission, Pin, Preview, preview_at }
import ../src/samples { Value, describe, hits, numbers, short_url, url, xs }
import ../src/view
import ./calls { Setting, counted, expanded, previewed, text_everywhere, text_in }
import ./pin_model
import ./reader { shown_children, value_at }
import ./recipes { Recipe }

fn field(key: Text, value: Value) -> Value { :record([(key, value)]) }

test "a field that doesn't fit with its key whole is shown with the short form" {
  expect text_everywhere(hits(), 45) == `{"https://shop"…43…"ER&order=100": 200, …49…}`
  expect text_everywhere(hits(), 44) == `{…50…}`
}

test "a key is whole if its field fits, even if two short ones would" {
  expect text_everywhere(hits(), 81) == "\{{short_url(100)}: 200, …49…}"
  expect text_everywhere(hits(), each(82, 84, 120)) == "\{\"{url(100)}\": 200, …49…}"
  expect text_everywhere(hits(), 121) == "\{\"{url(100)}\": 200, …48…, {short_url(149)}: 200}"
}

test "only a key of more than 40 characters has a short form" {
  expect text_everywhere(field("k".repeat(41), :number(1)), 45)
    == `{"kkkkkkkkkkkk"…17…"kkkkkkkkkkkk": 1}`
  expect text_everywhere(field("k".repeat(41), :number(1)), 36) == `{…1…}`
  expect text_everywhere(field("k".repeat(40), :number(1)), 44) == `{…1…}`
  expect text_everywhere(field("n", :tuple("k".repeat(60), [:number(1)])), 60) == `{…1…}`
}

test "a key's characters are counted as they were given" {
  query = "SELECT *\nFROM orders WHERE paid ORDER BY \"total\""
  expect text_everywhere(field(query, :number(3)), 40) == `{"SELECT *\nFRO"…24…"R BY \"total\"": 3}`
  expect text_everywhere(field(each("é", "\n").repeat(40), :number(1)), 44) == `{…1…}`
  expect text_everywhere(field("é".repeat(41), :number(1)), 37)
    == `{"éééééééééééé"…17…"éééééééééééé": 1}`
}

test "a short form that its escapes make wider than the key is never used" {
  value = field(`\`.repeat(41), xs(5000))
  expect text_everywhere(value, 56) == `{…1…}`
  expect text_everywhere(value, each(57..90)).starts_with("\{" + `\`.repeat(41) + ": ")
}

test "the value beside a short key is cut like any other" {
  value = field(url(100), xs(5000))
  expect text_everywhere(value, 60)
    == `{"https://shop"…43…"ER&order=100": "xxxxxxx"…4986…"xxxxxxx"}`
  expect text_everywhere(value, 48) == "\{{short_url(100)}: \"x\"…4998…\"x\"}"
  expect text_everywhere(value, 47) == `{…1…}`
  expect text_everywhere(value, 84).starts_with("\{{short_url(100)}: ")
  expect text_everywhere(value, 85) == "\{\"{url(100)}\": \"x\"…4998…\"x\"}"
}

test "beside a sibling, a string keeps 16 characters, whichever form its key has" {
  value = Value.record([("id", :number(7)), (url(100), xs(5000))])
  expect text_everywhere(value, 58) == `{id: 7, …1…}`
  expect text_everywhere(value, 59) == "\{id: 7, {short_url(100)}: \"xxx\"…4994…\"xxx\"}"
  expect text_everywhere(value, 95).starts_with("\{id: 7, {short_url(100)}: ")
  expect text_everywhere(value, 96) == "\{id: 7, \"{url(100)}\": \"xxx\"…4994…\"xxx\"}"
}

test "a field is shown before a cut value gets spare room, and takes only what it needs" {
  expect text_everywhere(:record([("body", xs(5000)), (url(100), :number(200))]), 71)
    == `{body: "xxxxxxx"…4986…"xxxxxxx", "https://shop"…43…"ER&order=100": 200}`

  value = Value.record([("body", xs(5000)), ("k".repeat(500), :number(200))])
  expect text_everywhere(value, 300).char_count() == 300
}

test "a field is tried with its short key before the next field is tried" {
  value = Value.record([
    ("id", :number(7)),
    (url(100), :number(200)),
    ("m".repeat(30), :number(1)),
    ("n", :number(8)),
  ])

  expect text_everywhere(value, 57) == "\{id: 7, {short_url(100)}: 200, …1…, n: 8}"
  expect text_everywhere(value, 56) == "\{id: 7, …1…, {"m".repeat(30)}: 1, n: 8}"
}

test "a key is shortened in a nested record, and at a path" {
  value = Value.record([("ok", :atom("true")), ("hits", hits())])
  expect text_everywhere(value, 63)
    == `{ok: true, hits: {"https://shop"…43…"ER&order=100": 200, …49…}}`
  shown = try preview_at<read Value>(value, [1], 45, describe)
  expect shown.text == `{"https://shop"…43…"ER&order=100": 200, …49…}`
  expect shown.omissions.map(omission => omission.path) == [[1, 0], [1]]
}

fn key_gap(path: List<Size>, first: Size, count: Size, marker: (Size, Size) = (0, 0)) -> Omission {
  Omission { path, unit: :key, first, count, marker_start: marker.0, marker_end: marker.1 }
}

test "a key is shortened in an expansion, and its omission starts from the root" {
  [key, fields] = previewed(hits(), 45).omissions else panic("expected two")
  expect key == key_gap([0], 12, 43, marker: (15, 23))
  more = try expanded(hits(), fields, 45)
  expect more.text == `{"https://shop"…43…"ER&order=101": 200, …48…}`
  expect more.omissions[0] == key_gap([1], 12, 43, marker: (15, 23))
}

test "what's hidden of a key can be expanded, and so can the omission of that" {
  gap = key_gap([7], 12, 43)
  expect expanded(hits(), gap, 45)
    == Preview { text: `".example/api/v2/orders/checkout?coupon=WINT"`, omissions: [] }

  cut = try expanded(hits(), gap, 24)
  expect cut.text == `".example"…27…"pon=WINT"`
  expect cut.omissions == [key_gap([7], 20, 27, marker: (10, 18))]
  expect expanded(hits(), cut.omissions[0], 80)?.text == `"/api/v2/orders/checkout?cou"`
  expect expanded(hits(), gap, 4)
    == Preview { text: "…43…", omissions: [key_gap([7], 12, 43, (0, 8))] }
  expect expanded(hits(), gap, 3) == Preview { text: "", omissions: [gap] }
}

test "a part of a key that the value doesn't have is refused" {
  expect expanded(hits(), key_gap([49], 12, 55), 80) is not none
  stale = each(
    key_gap([49], 12, 56),
    key_gap([49], 1 << 56, 1 << 56),
    key_gap([50], 12, 43),
    key_gap([0, 0], 12, 43),
    key_gap([], 12, 43),
  )

  expect expanded(hits(), stale, 80) is none
}

// Previews a field whose value is an endless chain of pairs, and counts the calls of `describe`.
fn calls_beside(key: Str, pins: [Pin]) -> Int {
  (shown, calls) = counted(0, 80, (take depth, view) => {
    if depth == 0 { view.record(1, _ => (key, 1)) } else { view.list(2, _ => depth + 1) }
  }, pins)

  expect shown.text.starts_with(`{"kkkkkkkkkkkk"…`)
  calls
}

test "however long a key is, its value is only looked at as far as the budget calls for" {
  pins: List<Pin> = each([], [[:position(0)]], [[:position(0), :position(1)]])
  expect calls_beside("k".repeat(100_000), pins) <= 2 * calls_beside("k".repeat(100), pins)
}

test "a key's omission is sent as JSON like any other" {
  value = field("k".repeat(60), xs(5000))
  shown = previewed(value, 51)
  expect shown.text == `{"kkkkkkkkkkkk"…36…"kkkkkkkkkkkk": "xxx"…4995…"xx"}`
  expect json.encode(shown).contains(
    `"omissions":[{"path":[0],"unit":"key","first":12,"count":36,"marker_start":15,"marker_end":23},`
      + `{"path":[0],"unit":"characters","first":3,"count":4995,"marker_start":44,"marker_end":54}]`
  )
  expect json.encode(previewed(value, 3))
    == `{"text":"…1…","omissions":[{"path":[],"unit":"value","first":0,"count":1,`
      + `"marker_start":0,"marker_end":7}],"pins":[]}`
}

// The order in which keys are shortened, on generated records.

type Letter = plain | accented | quote | backslash | newline
type Length = short(u8) | forty | forty_one | long(u8)
type KeyedFields = List<(Letter, Length, Recipe)> where it.size <= 8

fn key_of(letter: Letter, length: Length) -> Text {
  size = match length {
    :short(size) => size % 40
    :forty => 40
    :forty_one => 41
    :long(extra) => 42 + Int(extra)
  }

  Text.from_chars(List.filled_by(size, at => match letter {
    :accented if at % 2 == 0 => '🙂'
    :quote if at % 5 == 0 => '"'
    :backslash if at % 3 == 0 => '\\'
    :newline if at % 7 == 0 => '\n'
    else => Char("abcdefg"[at % 7])
  }))
}

fn record_of(fields: KeyedFields) -> Value {
  :record(
    fields.map(((letter, length, recipe)) => (key_of(letter, length), recipes.value_of(recipe)))
  )
}

fn budgets(offset: u8) -> List<Int> { List.filled_by(30, i => 30 + 11 * i + offset % 11) }

// The positions of the record's own fields whose keys are short in its text.
fn shortened(text: Str, record: Value) -> List<Size> {
  reader.omissions_in(text, record)
    .filter(omission => omission.unit is :key and omission.path.size == 1)
    .map(omission => omission.path[0])
}

test "a key is only short if it wouldn't fit whole, with every value that's shown in its brief form" (
  fields: KeyedFields,
  setting: Setting,
  offset: u8,
) {
  set_time_limit(120s)
  record = record_of(fields)
  for budget in budgets(offset) {
    text = text_in(setting, record, budget)
    short = shortened(text, record)
    parts = reader.parts_in(text, record)

    // A slim field is placed whole, and isn't cut for a later one.
    placed = shown_children(text, record).map(index => {
      whole = pin_model.whole(record, [index])
      is_slim = whole.width <= max(24, (budget - 2) / 3)
        and parts[[index]] == reader.in_full(value_at(record, [index]))
      if is_slim { whole } else { pin_model.brief(record, [index]) }
    })

    savings = short.map(index => reader.key_saving(record, index))
    for saving in savings {
      expect pin_model.width_with(record, placed) - savings.sum() + saving > budget
    }
  }
}

test "a field is only hidden if it wouldn't fit in the room that's left, even with its key short" (
  fields: KeyedFields,
  setting: Setting,
  offset: u8,
) {
  set_time_limit(120s)
  record = record_of(fields)
  for budget in budgets(offset) {
    text = text_in(setting, record, budget)
    shown = shown_children(text, record)
    saved = shortened(text, record).sum(index => reader.key_saving(record, index))

    // A cut value has to give up its spare room, but one that's slim needn't.
    placed = shown.map(index => {
      whole = pin_model.whole(record, [index])
      is_slim = whole.width <= max(24, (budget - 2) / 3)
      if is_slim { whole } else { pin_model.brief(record, [index]) }
    })

    for index in 0..fields.size {
      if shown.has(index) { continue }
      wider = pin_model.width_with(record, placed + [pin_model.brief(record, [index])])
      expect wider - saved - reader.key_saving(record, index) > budget
    }
  }
}

test "a preview with short keys fits, and each of its omissions expands to what it hides" (
  fields: KeyedFields,
  offset: u8,
) {
  set_time_limit(120s)
  record = record_of(fields)
  full = reader.in_full(record)
  for budget in budgets(offset) + [full.char_count() - 1, full.char_count()] {
    shown = previewed(record, budget)
    expect shown.text.char_count() <= budget and reader.is_balanced(shown.text)
    expect shown.omissions == reader.omissions_in(shown.text, record)
    expect (shown.text == full) == (full.char_count() <= budget)
    for omission in shown.omissions.filter(omission => omission.unit is :key) {
      hidden = reader.hidden_by(record, omission)
      more = try expanded(record, omission, hidden.char_count())
      expect more.text == hidden
    }
  }
}

// Long keys on a pinned field, and on the way to one.

fn at_url(number: Int) -> Pin { [:key(url(number))] }

test "a pinned field is shown with its short key, and its value is reported as whole" {
  shown = previewed(hits(), 51, [at_url(120), []])
  expect shown.text == "\{…20…, {short_url(120)}: 200, …29…}"
  expect shown.pins == [:whole([20]), :cut([])]
  expect previewed(hits(), 50, [at_url(120)]).pins == [:hidden([20])]
}

test "a pinned field's key is whole as soon as that fits" {
  expect previewed(hits(), 87, [at_url(120)]).text.contains(short_url(120))
  expect previewed(hits(), 88, [at_url(120)]).text == "\{…20…, \"{url(120)}\": 200, …29…}"
}

test "a pin is tried with its short key before the next pin is tried" {
  value = Value.record([("by", xs(30)), (url(100), :number(200))])
  shown = previewed(value, 50, [at_url(100), [:key("by")]])
  expect shown.text == "\{…1…, {short_url(100)}: 200}"
}

test "a pinned value is cut before its key is" {
  value = Value.record([(url(100), xs(24)), ("body", xs(5000))])
  expect previewed(value, 93, [at_url(100)]).text
    .starts_with("\{{short_url(100)}: \"{"x".repeat(24)}\"")
  expect previewed(value, 94, [at_url(100)]).text == "\{\"{url(100)}\": \"xxxx\"…16…\"xxxx\", …1…}"
}

test "a huge pin with a short key gets the room that's left, after a small sibling" {
  value = Value.record([("a", xs(200)), (url(100), xs(5000)), ("id", :number(7))])
  shown = previewed(value, 72, [at_url(100)])
  expect shown.text == "\{…1…, {short_url(100)}: \"xxxxxxx\"…4986…\"xxxxxxx\", id: 7}"
  expect shown.pins == [:cut([1])]
}

test "a pin that's only huge for its key takes no more room than it needs" {
  value = Value.record([("a", xs(5000)), ("k".repeat(500), :number(1)), ("id", :number(7))])
  shown = previewed(value, 200, [[:position(1)], [:position(0)]])
  expect shown.pins == [:whole([1]), :cut([0])] and shown.text.char_count() == 200
}

fn under(key: Text, inner: Value) -> Value { :record([(key, inner), ("z", xs(200))]) }

test "a key on the way to a pin is shortened, and its marker hides no child" {
  shown = previewed(under(url(100), numbers(99)), 57, [at_url(100) + [:position(20)], at_url(100)])
  expect shown.text == "\{{short_url(100)}: […20…, 21, …78…], …1…}"
  expect shown.pins == [:whole([0, 20]), :cut([0])]
}

test "the rest of the value doesn't make a key whole at a pin's cost" {
  value = under(url(100), :list([xs(200), xs(14), xs(200)]))
  pin: Pin = [:position(0), :position(1)]
  for budget in 69..200 {
    shown = previewed(value, budget, [pin])
    expect shown.pins == [:whole([0, 1])]
    expect shown.text.contains(url(100)) == (budget >= 106)
  }
}

test "only as many keys on the way are shortened as have to be, and the outer stay whole" {
  value = under(url(100), under(url(101), :number(1)))
  pin: Pin = [:position(0), :position(0)]
  (outer, inner) = ("\"{url(100)}\"", "\"{url(101)}\"")
  expect previewed(value, 83, [pin]).text == "\{{short_url(100)}: \{{short_url(101)}: 1, …1…}, …1…}"
  expect previewed(value, 120, [pin]).text == "\{{outer}: \{{short_url(101)}: 1, …1…}, …1…}"
  expect previewed(value, 157, [pin]).text == "\{{outer}: \{{inner}: 1, …1…}, …1…}"
}

test "a pin inside a part that's whole under a short key costs nothing" {
  value = under(url(100), :list([:number(1000), :number(2000), :number(3000)]))
  shown = previewed(value, 59, [at_url(100), at_url(100) + [:position(1)]])
  expect shown.text == "\{{short_url(100)}: [1000, 2000, 3000], …1…}"
}

test "no pin counts in the expansion of a key" {
  gap = previewed(hits(), 45, []).omissions[0]
  expect expanded(hits(), gap, 80, [at_url(100), []])?.pins == [:absent, :absent]
}

test "a small sibling's key is short for as long as a huge pin needs the room" {
  value = Value.record([(url(100), :number(200)), ("body", xs(5000))])
  pins: List<Pin> = [[:key("body")]]
  hidden = previewed(value, 62, pins)
  expect hidden.text == `{"https://shop"…43…"ER&order=100": 200, …1…}`
  expect hidden.pins == [:hidden([1])]
  expect previewed(value, 63, pins).text
    == `{"https://shop"…43…"ER&order=100": 200, body: "xxx"…4994…"xxx"}`
  for budget in [63, 99, 100] {
    shown = previewed(value, budget, pins)
    expect shown.text.contains(if budget < 100 { short_url(100) } else { url(100) })
    expect shown.pins == [:cut([1])]
  }
}
