// Long keys on a pinned field, and on the way to one.

import previews { Pin }
import ../src/samples { Value, hits, numbers, short_url, url, xs }
import ./calls { expanded, previewed }

fn at_url(number: Int) -> Pin { [:key(url(number))] }

test "a pinned field is shown with its short key, and its value is reported as whole" {
  shown = previewed(hits(), 51, [at_url(120), []])
  expect shown.text == "\{…20…, {short_url(120)}: 200, …29…}"
  expect shown.pins == [:whole([20]), :cut([])]
  expect previewed(hits(), 50, [at_url(120)]).pins == [:hidden([20])]
}

test "a pinned field's key is whole as soon as that fits" {
  expect previewed(hits(), 87, [at_url(120)]).text.contains(short_url(120))
  expect previewed(hits(), 88, [at_url(120)]).text == "\{…20…, \"{url(120)}\": 200, …29…}"
}

test "a pin is tried with its short key before the next pin is tried" {
  value = Value.record([("by", xs(30)), (url(100), :number(200))])
  shown = previewed(value, 50, [at_url(100), [:key("by")]])
  expect shown.text == "\{…1…, {short_url(100)}: 200}"
}

test "a pinned value is cut before its key is" {
  value = Value.record([(url(100), xs(24)), ("body", xs(5000))])
  expect previewed(value, 93, [at_url(100)]).text
    .starts_with("\{{short_url(100)}: \"{"x".repeat(24)}\"")
  expect previewed(value, 94, [at_url(100)]).text == "\{\"{url(100)}\": \"xxxx\"…16…\"xxxx\", …1…}"
}

test "a huge pin with a short key gets the room that's left, after a small sibling" {
  value = Value.record([("a", xs(200)), (url(100), xs(5000)), ("id", :number(7))])
  shown = previewed(value, 72, [at_url(100)])
  expect shown.text == "\{…1…, {short_url(100)}: \"xxxxxxx\"…4986…\"xxxxxxx\", id: 7}"
  expect shown.pins == [:cut([1])]
}

test "a pin that's only huge for its key takes no more room than it needs" {
  value = Value.record([("a", xs(5000)), ("k".repeat(500), :number(1)), ("id", :number(7))])
  shown = previewed(value, 200, [[:position(1)], [:position(0)]])
  expect shown.pins == [:whole([1]), :cut([0])] and shown.text.char_count() == 200
}

fn under(key: Text, inner: Value) -> Value { :record([(key, inner), ("z", xs(200))]) }

test "a key on the way to a pin is shortened, and its marker hides no child" {
  shown = previewed(under(url(100), numbers(99)), 57, [at_url(100) + [:position(20)], at_url(100)])
  expect shown.text == "\{{short_url(100)}: […20…, 21, …78…], …1…}"
  expect shown.pins == [:whole([0, 20]), :cut([0])]
}

test "the rest of the value doesn't make a key whole at a pin's cost" {
  value = under(url(100), :list([xs(200), xs(14), xs(200)]))
  pin: Pin = [:position(0), :position(1)]
  for budget in 69..200 {
    shown = previewed(value, budget, [pin])
    expect shown.pins == [:whole([0, 1])]
    expect shown.text.contains(url(100)) == (budget >= 106)
  }
}

test "only as many keys on the way are shortened as have to be, and the outer stay whole" {
  value = under(url(100), under(url(101), :number(1)))
  pin: Pin = [:position(0), :position(0)]
  (outer, inner) = ("\"{url(100)}\"", "\"{url(101)}\"")
  expect previewed(value, 83, [pin]).text == "\{{short_url(100)}: \{{short_url(101)}: 1, …1…}, …1…}"
  expect previewed(value, 120, [pin]).text == "\{{outer}: \{{short_url(101)}: 1, …1…}, …1…}"
  expect previewed(value, 157, [pin]).text == "\{{outer}: \{{inner}: 1, …1…}, …1…}"
}

test "a pin inside a part that's whole under a short key costs nothing" {
  value = under(url(100), :list([:number(1000), :number(2000), :number(3000)]))
  shown = previewed(value, 59, [at_url(100), at_url(100) + [:position(1)]])
  expect shown.text == "\{{short_url(100)}: [1000, 2000, 3000], …1…}"
}

test "no pin counts in the expansion of a key" {
  gap = previewed(hits(), 45, []).omissions[0]
  expect expanded(hits(), gap, 80, [at_url(100), []])?.pins == [:absent, :absent]
}

test "a small sibling's key is short for as long as a huge pin needs the room" {
  value = Value.record([(url(100), :number(200)), ("body", xs(5000))])
  pins: List<Pin> = [[:key("body")]]
  hidden = previewed(value, 62, pins)
  expect hidden.text == `{"https://shop"…43…"ER&order=100": 200, …1…}`
  expect hidden.pins == [:hidden([1])]
  expect previewed(value, 63, pins).text
    == `{"https://shop"…43…"ER&order=100": 200, body: "xxx"…4994…"xxx"}`
  for budget in [63, 99, 100] {
    shown = previewed(value, budget, pins)
    expect shown.text.contains(if budget < 100 { short_url(100) } else { url(100) })
    expect shown.pins == [:cut([1])]
  }
}
