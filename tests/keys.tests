// The short form of a long key: when it's used, how it's written, and what its marker hides.

import json
import previews { Omission, Pin, Preview, preview_at }
import ../src/samples { Value, describe, hits, short_url, url, xs }
import ../src/view
import ./calls { counted, expanded, previewed, text_everywhere }

fn field(key: Text, value: Value) -> Value { :record([(key, value)]) }

test "a field that doesn't fit with its key whole is shown with the short form" {
  expect text_everywhere(hits(), 45) == `{"https://shop"…43…"ER&order=100": 200, …49…}`
  expect text_everywhere(hits(), 44) == `{…50…}`
}

test "a key is whole if its field fits, even if two short ones would" {
  expect text_everywhere(hits(), 81) == "\{{short_url(100)}: 200, …49…}"
  expect text_everywhere(hits(), each(82, 84, 120)) == "\{\"{url(100)}\": 200, …49…}"
  expect text_everywhere(hits(), 121) == "\{\"{url(100)}\": 200, …48…, {short_url(149)}: 200}"
}

test "only a key of more than 40 characters has a short form" {
  expect text_everywhere(field("k".repeat(41), :number(1)), 45)
    == `{"kkkkkkkkkkkk"…17…"kkkkkkkkkkkk": 1}`
  expect text_everywhere(field("k".repeat(41), :number(1)), 36) == `{…1…}`
  expect text_everywhere(field("k".repeat(40), :number(1)), 44) == `{…1…}`
  expect text_everywhere(field("n", :tuple("k".repeat(60), [:number(1)])), 60) == `{…1…}`
}

test "a key's characters are counted as they were given" {
  query = "SELECT *\nFROM orders WHERE paid ORDER BY \"total\""
  expect text_everywhere(field(query, :number(3)), 40) == `{"SELECT *\nFRO"…24…"R BY \"total\"": 3}`
  expect text_everywhere(field(each("é", "\n").repeat(40), :number(1)), 44) == `{…1…}`
  expect text_everywhere(field("é".repeat(41), :number(1)), 37)
    == `{"éééééééééééé"…17…"éééééééééééé": 1}`
}

test "a short form that its escapes make wider than the key is never used" {
  value = field(`\`.repeat(41), xs(5000))
  expect text_everywhere(value, 56) == `{…1…}`
  expect text_everywhere(value, each(57..90)).starts_with("\{" + `\`.repeat(41) + ": ")
}

test "the value beside a short key is cut like any other" {
  value = field(url(100), xs(5000))
  expect text_everywhere(value, 60)
    == `{"https://shop"…43…"ER&order=100": "xxxxxxx"…4986…"xxxxxxx"}`
  expect text_everywhere(value, 48) == "\{{short_url(100)}: \"x\"…4998…\"x\"}"
  expect text_everywhere(value, 47) == `{…1…}`
  expect text_everywhere(value, 84).starts_with("\{{short_url(100)}: ")
  expect text_everywhere(value, 85) == "\{\"{url(100)}\": \"x\"…4998…\"x\"}"
}

test "beside a sibling, a string keeps 16 characters, whichever form its key has" {
  value = Value.record([("id", :number(7)), (url(100), xs(5000))])
  expect text_everywhere(value, 58) == `{id: 7, …1…}`
  expect text_everywhere(value, 59) == "\{id: 7, {short_url(100)}: \"xxx\"…4994…\"xxx\"}"
  expect text_everywhere(value, 95).starts_with("\{id: 7, {short_url(100)}: ")
  expect text_everywhere(value, 96) == "\{id: 7, \"{url(100)}\": \"xxx\"…4994…\"xxx\"}"
}

test "a field is shown before a cut value gets spare room, and takes only what it needs" {
  expect text_everywhere(:record([("body", xs(5000)), (url(100), :number(200))]), 71)
    == `{body: "xxxxxxx"…4986…"xxxxxxx", "https://shop"…43…"ER&order=100": 200}`

  value = Value.record([("body", xs(5000)), ("k".repeat(500), :number(200))])
  expect text_everywhere(value, 300).char_count() == 300
}

test "a field is tried with its short key before the next field is tried" {
  value = Value.record([
    ("id", :number(7)),
    (url(100), :number(200)),
    ("m".repeat(30), :number(1)),
    ("n", :number(8)),
  ])

  expect text_everywhere(value, 57) == "\{id: 7, {short_url(100)}: 200, …1…, n: 8}"
  expect text_everywhere(value, 56) == "\{id: 7, …1…, {"m".repeat(30)}: 1, n: 8}"
}

test "a key is shortened in a nested record, and at a path" {
  value = Value.record([("ok", :atom("true")), ("hits", hits())])
  expect text_everywhere(value, 63)
    == `{ok: true, hits: {"https://shop"…43…"ER&order=100": 200, …49…}}`
  shown = try preview_at<read Value>(value, [1], 45, describe)
  expect shown.text == `{"https://shop"…43…"ER&order=100": 200, …49…}`
  expect shown.omissions.map(omission => omission.path) == [[1, 0], [1]]
}

fn key_gap(path: List<Size>, first: Size, count: Size, marker: (Size, Size) = (0, 0)) -> Omission {
  Omission { path, unit: :key, first, count, marker_start: marker.0, marker_end: marker.1 }
}

test "a key is shortened in an expansion, and its omission starts from the root" {
  [key, fields] = previewed(hits(), 45).omissions else panic("expected two")
  expect key == key_gap([0], 12, 43, marker: (15, 23))
  more = try expanded(hits(), fields, 45)
  expect more.text == `{"https://shop"…43…"ER&order=101": 200, …48…}`
  expect more.omissions[0] == key_gap([1], 12, 43, marker: (15, 23))
}

test "what's hidden of a key can be expanded, and so can the omission of that" {
  gap = key_gap([7], 12, 43)
  expect expanded(hits(), gap, 45)
    == Preview { text: `".example/api/v2/orders/checkout?coupon=WINT"`, omissions: [] }

  cut = try expanded(hits(), gap, 24)
  expect cut.text == `".example"…27…"pon=WINT"`
  expect cut.omissions == [key_gap([7], 20, 27, marker: (10, 18))]
  expect expanded(hits(), cut.omissions[0], 80)?.text == `"/api/v2/orders/checkout?cou"`
  expect expanded(hits(), gap, 4)
    == Preview { text: "…43…", omissions: [key_gap([7], 12, 43, (0, 8))] }
  expect expanded(hits(), gap, 3) == Preview { text: "", omissions: [gap] }
}

test "a part of a key that the value doesn't have is refused" {
  expect expanded(hits(), key_gap([49], 12, 55), 80) is not none
  stale = each(
    key_gap([49], 12, 56),
    key_gap([49], 1 << 56, 1 << 56),
    key_gap([50], 12, 43),
    key_gap([0, 0], 12, 43),
    key_gap([], 12, 43),
  )

  expect expanded(hits(), stale, 80) is none
}

// Previews a field whose value is an endless chain of pairs, and counts the calls of `describe`.
fn calls_beside(key: Str, pins: [Pin]) -> Int {
  (shown, calls) = counted(0, 80, (take depth, view) => {
    if depth == 0 { view.record(1, _ => (key, 1)) } else { view.list(2, _ => depth + 1) }
  }, pins)

  expect shown.text.starts_with(`{"kkkkkkkkkkkk"…`)
  calls
}

test "however long a key is, its value is only looked at as far as the budget calls for" {
  pins: List<Pin> = each([], [[:position(0)]], [[:position(0), :position(1)]])
  expect calls_beside("k".repeat(100_000), pins) <= 2 * calls_beside("k".repeat(100), pins)
}

test "a key's omission is sent as JSON like any other" {
  value = field("k".repeat(60), xs(5000))
  shown = previewed(value, 51)
  expect shown.text == `{"kkkkkkkkkkkk"…36…"kkkkkkkkkkkk": "xxx"…4995…"xx"}`
  expect json.encode(shown).contains(
    `"omissions":[{"path":[0],"unit":"key","first":12,"count":36,"marker_start":15,"marker_end":23},`
      + `{"path":[0],"unit":"characters","first":3,"count":4995,"marker_start":44,"marker_end":54}]`
  )
  expect json.encode(previewed(value, 3))
    == `{"text":"…1…","omissions":[{"path":[],"unit":"value","first":0,"count":1,`
      + `"marker_start":0,"marker_end":7}],"pins":[]}`
}
