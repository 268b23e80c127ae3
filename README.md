# previews
Prints any nested value in a fixed number of characters, for debuggers and log lines. It shares the
room among the value's branches, and says exactly how much it left out. Here is one document, of
some 200 KB, in budgets of 32, 72 and 150:

    {station: "Kew", …2…, ok: true}
    {station: "Kew", log: "Sta"…30012…"d.", readings: […10000…], ok: true}
    {station: "Kew", log: "Started. Rain. Rain. R"…29973…". Rain. Rain. Stopped.", readings: [{at: 0, mm: 0}, …9998…, {at: 9999, mm: 4}], ok: true}

## Using it
Add it with `stet add DIR scope/previews`, where DIR is this folder. Then write one function that
says what a value is and how to get its children.

```stet
import scope/previews { Shape, View }

type Value = number(Int) | text(Text) | list(List<Value>) | record(List<(Text, Value)>)

// `read` makes each child a borrow. Without it, every call would copy the whole value.
fn describe(value: read Value, view: View) -> Shape<read Value> {
  match value {
    :number(number) => view.atom("{number}")
    :text(text) => view.string(text)
    :list(items) => view.list(items.size, i => items[i])
    :record(fields) => view.record(fields.size, i => (fields[i].0, fields[i].1))
  }
}

fn main() {
  rows = Value.list(List.filled_by(1000, i => Value.number(i)))
  value = Value.record([("rows", rows), ("by", :text("Ann"))])

  shown = previews.preview<read Value>(value, 48, describe)
  Console.print(shown.text)  // {rows: [0, 1, 2, 3, …994…, 998, 999], by: "Ann"}

  if previews.expand<read Value>(value, shown.omissions[0], 24, describe) is some(more) {
    Console.print(more.text)  // [4, 5, …990…, 996, 997]
  }
}
```

demo/main.stet does the same for JSON, and `stet build demo/main.stet -o tmp/demo` builds it. A
value can also be an id, such as an address in a debugger, or a variant that borrows from several
types of your own, as `Borrowed` does in previews.tests.

| Call | What it previews |
|-|-|
| `preview(value, budget, describe)` | The value. |
| `expand(value, omission, budget, describe)` | Just what an omission hides, or none if the value has no such part. |
| `preview_at(value, path, budget, describe)` | The part at a path, or none if there isn't one. |

Each also takes a list of `pins` (see Pins). It gives a `Preview`, with its `text`, its `omissions`
and a report on each of its `pins`. An omission has:
- `path`, the position of each child on the way from the root to the value that was cut
- `unit`, which is `:items` or `:characters`, `:key` for characters of the value's key, or `:value`
  if there was no room to open it at all
- `first` and `count`, which say which of those are hidden
- `marker_start` and `marker_end`, the byte offsets of its marker in the text, for a viewer to link

A `Preview` can be written as JSON or as bytes and read back, by itself or in a type of your own.

| `describe` returns | Printed as | When it's cut |
|-|-|-|
| `view.atom(text)` | `1234567890` | `12…6…90` |
| `view.string(text)` | `"abcdefghijklm"` | `"abcd"…6…"klm"` |
| `view.list(count, item_at)` | `[1, 2, 3, 4, 5]` | `[1, …3…, 5]` |
| `view.tuple(count, item_at)` | `(1, 2, 3, 4, 5)` | `(1, …3…, 5)` |
| `view.record(count, field_at)` | `{a: 1, b: 2, c: 3}` | `{a: 1, …2…}` |

The last three take a `name:` to go before the bracket, as in `Point{x: 1}`. `describe` may use
ports, and its failure is passed on. It's called several times for a value, and the preview may
panic if its answers differ. So catch a child's failure inside `item_at` or `field_at`, and return a
child that says so. Catching it around `view.list` turns a list into something else, and panics.

A preview is always one line. Quotes, backslashes, and characters that aren't safe to print are
escaped, as in `\"`, `\n` and `\u{1b}`. An atom, a key or a name is put in quotes if it's empty,
starts or ends with a space, or has an unsafe character or one of `[]{}()",…`. So is a key or a name
that has a colon. Characters are Unicode code points, and a budget can't be negative.

## Long keys
A key of more than 40 characters, counted as you gave it, has a short form: its first 12 and last
12, written as a cut string is. A field that doesn't fit with its key whole is shown with the short
form, if it fits then, before any cut value gets spare room. A shorter key is never cut, and nor is
a name. With `Value` and `describe` from above:

```stet
import scope/previews { Shape, View }

fn main() {
  url = "https://shop.example/api/v2/orders/checkout?coupon=WINTER&order="
  hits = Value.record(List.filled_by(50, i => ("{url}{100 + i}", Value.number(200))))

  shown = previews.preview<read Value>(hits, 45, describe)
  Console.print(shown.text)  // {"https://shop"…43…"ER&order=100": 200, …49…}

  if previews.expand<read Value>(hits, shown.omissions[0], 45, describe) is some(more) {
    Console.print(more.text)  // ".example/api/v2/orders/checkout?coupon=WINT"
  }
}
```

The key's marker has an omission, with the unit `:key` and the field's path. Expanding it gives the
hidden characters as a string.

## Pins
Pin the parts that you need to see, most important first. With `Value` and `describe` from above:

```stet
import scope/previews { Pin, Shape, View }

fn main() {
  stack = Value.list([:text("at pay"), :text("at main")])
  event = Value.record([
    ("request_id", :text("7f3c9a2e-51d4-4b7a")),
    ("body", :text("x".repeat(5000))),
    ("error", :record([("stack", stack), ("code", :number(51))])),
    ("status", :number(402)),
  ])

  pins: List<Pin> = [
    [:key("request_id")],
    [:key("error"), :key("stack"), :position(-1)],
    [:key("user")],
  ]

  shown = previews.preview<read Value>(event, 85, describe, pins)

  // {request_id: "7f3c9a2e-51d4-4b7a", …1…, error: {stack: […1…, "at main"], …1…}, …1…}
  Console.print(shown.text)
  Console.print("{shown.pins}")  // [whole([0]), whole([2, 0, 1]), absent]
}
```

A pin is a route of steps from the root, and an empty one leads to the root itself.
- `:key(text)` picks the first field with exactly that key, as you gave it. **Only a record's first
  1,000 fields are searched.** A later one can be pinned by its position.
- `:position(n)` picks a child of a list, a tuple or a record, from 0, or from the end if it's
  negative, so that -1 is the last.

A route that leads nowhere is no error. In `expand` and `preview_at`, routes still start from the
root, and a pin only counts if its part lies wholly within what's being previewed.

| Report | The pinned part |
|-|-|
| `:whole(path)` | It's printed in full, though its own key may be short. |
| `:cut(path)` | It's shown, but something inside it is hidden. |
| `:hidden(path)` | None of it is shown. |
| `:absent` | The pin doesn't count. |

### Who gets the room
A value that fits is printed in full, and if no pin counts, the preview is the usual one. Otherwise
room goes in this order. A part fits if there's room for it beside all that's been placed, with the
keys, names and brackets on the way, and with each run of other children behind one marker.
1. The pinned parts of under 100 characters, with their keys, are placed whole. If they don't all
   fit together, each is placed if it fits, in the pins' order.
2. Each other pinned part is placed in its shortest form if that fits, in the pins' order. If it's
   100 characters or more, each branch on its route first gets one small child, if one fits and the
   branch shows no child of under 100 characters yet. That's a child that leaves room for the part,
   if any does, and among those a pinned one comes first.
3. The parts of step 2 share the remaining room equally, and what one doesn't need goes to the
   others.
4. What's still left is shared as below, and takes nothing from a pin.

So a pin may push out a list's ends, or the usual small child. In steps 1 and 2, if a part's
shortest form doesn't fit with the keys whole, its own key and those on the way are shortened as
needed. Repeating a pin never changes the text.

## How the room is shared
Each level that doesn't fit is laid out before the one below it. One small child is placed first,
then the two ends, and then as many others as fit. But if that would hide an end of a list, though
both are under 100 characters and both fit, then the ends come first. A record shows as many keys as
it can, and a list shows fewer items in more detail. Those that are shown get equal room, and what
one doesn't need goes to the larger ones.

A child of 100 characters or more, with its whole key, is huge. Huge ones are never all that a
branch shows, if one of its first 8 or last 8 children is smaller, and fits whole or cut with its
siblings hidden. That child then comes first, even before a huge pin, but not before a small one.

The work grows with the budget, and not with the number of items, so a value may be circular or
endless. On top of that, a string that's cut is scanned to count it, each atom that's looked at is
read whole, and each such key is copied. For the endless values in test/large.stet, a budget of
10,000 took 1 to 45 ms. A budget of a million took up to a second, apart from a binary tree, which
took 5 s and 2 GB.

With a pin or two, a preview costs about what it does without them, plus their routes and the
omissions' paths, wherever they lead. A pin 1,000 steps along a doubly linked list took 0.06 s and
42 MB in a budget of 100,000. Two pins in a record of a million fields took 0.14 s in two million.
A step of a route can cost as much as some hundreds of children, and a key reads up to 1,000 fields.
More than 8 levels down a route, a very wide record is searched less far for fields that would fit
(NOTES.md).

Many pins cost more. The time grows with the square of their number, and in a wide record with their
number times the budget. In a budget of a million, 10,000 small pins in one list took 1.3 s, and
10,000 huge ones took 7 s (test/large_pins.stet). In a record of a million fields, 1,000 pins took
0.7 s, and 10,000 took 16 s.

Each omission keeps a plain path of its own, since viewers store and send them. So memory can grow
with the square of the budget on a very deep value, or with a very long pin. In a budget of 100,000,
4,000 omissions at a depth of 25,000 took 1.4 GB.

## What's proved
The claims are on the three functions in previews.stet, and in src/expansion.stet and proved.stet.
Unless it's said otherwise, they're checked where values are Int ids, and for the demo's JSON. The
code is the same for other types. They hold with any pins, apart from the three that say otherwise.

**Of every text that `preview`, `expand` or `preview_at` returns:**
- It never exceeds the budget.
- Every bracket and quote is closed, each by its own kind (src/balance.stet).
- Each omission points at a marker of its own, in order, which shows its count. A marker can only be
  blank for a `:value` omission, or if the whole budget is too small for it.
- There's one report for each pin, and it agrees with the omissions. A part is `:hidden` just if an
  omission covers it, and otherwise it's `:cut` just if there's an omission inside it. Its own key
  isn't inside it.

**If `describe` is steady,** which means that it says the same about a value each time, changes
nothing and uses no ports. src/model.stet defines a value in full from its answers alone.
- A value that fits is printed in full, with no omissions.
- Replacing each marker by what its omission names, through its path, `first` and `count`, gives the
  value in full. So the counts are exact, and nothing else is left out. A cut string keeps both of
  its ends. An endless value is compared to a depth of 2^56.
- A key is only cut if it has more than 40 characters. The text then has just its first 12 and last
  12, in quotes, and its omission counts those between. That short form stands for the whole key. A
  name is never cut.
- The path in a report is the one that its pin leads to. In `preview`, a pin is `:absent` just if it
  leads nowhere. Keys are compared as they're spelled, and the claim shares that code.
- In a call without pins, if the root is a list whose first and last items are each under 100
  characters, and both fit with everything between them hidden, then neither is among the items that
  it hides. To fit, an end of up to 24 characters needs its full width, and a wider one needs its
  shortest form (NOTES.md).
- In a call without pins, if one of the root's first 8 or last 8 children is at most 24 characters
  wide, and would fit with its siblings hidden, then a small child is printed in full, however large
  the others are. Small means at most 24 characters, or a third of the room. The one exception is a
  list that has to show both ends, if both are over 24 characters and no such child fits beside
  them.
- In a call without pins, if one of the root's first 8 or last 8 children is under 100 characters,
  and would fit with its key whole and its siblings hidden, even if only its brackets or its two
  ends do, then the root doesn't hide all of its children of under 100.
- Of a nested branch, those last three are proved of its layout, within the room that the branch got.

These hold of `expand` and `preview_at` too, for the part that they print, if the part's
description is steady. proved.stet shows that an ordinary `describe` is steady, and so are its
parts, and that the model has its strings' characters and its lists' items. The expansion of a key
has a claim of its own: it has all of the hidden characters if they fit, and otherwise one omission,
of just those that it leaves out.

**No hang and no crash, given enough time and memory.** No proof limits either, and a huge budget on
an endless value can use them up.
- Every call ends, for any `describe` that has no effects and returns. It needn't be steady. This is
  checked for Int ids (proved.stet).
- No index, sum or contract in the package can fail. This is checked for the demo's JSON
  (demo/main.stet). `stet add` still counts those guards, since it doesn't read claims.
- Of the four calls of `panic`, two can't be reached. The other two are checks at run time: that
  `describe` hasn't gone back on an answer, and that an expansion's positions fit in a Size. That an
  ordinary `describe` passes both is only tested.

**Of the room that a branch gives its children.** A child may not use all that it's given, so like
children can print at different widths, and a text that's cut can be well short of the budget.
- Spare room is shared evenly: no child gets more than a sibling that's still cut, unless it had
  that much already. Too little is left over to give each cut child one more character. That each
  child is measured far enough for this is only tested.
- A branch passes on the room that was set aside for its pins, if `describe` is steady. Each child
  that they need gets its part, or enough to be printed in full. That this room reaches each branch
  is only tested, and huge pins lose it if they'd crowd out the branch's small children.

## What's only tested
- A key is only shortened if its field doesn't fit with the key whole, and a field is only hidden if
  it doesn't fit with the short form either (tests/key_rules.tests, and the model for pins). A
  nested record's field has to fit in that record's share of the room, and not just in the budget.
- Pinned parts of under 100 characters that fit together are all whole. That, the order of the steps
  and the small child before a huge pin are tested against a plain model (tests/pin_model.tests).
- Huge fields aren't all that's shown beside a huge pin either, or where the small sibling only fits
  with its key short (tests/crowding.tests).
- A huge pin is shown if any choice of small siblings leaves it room, and a pinned sibling comes
  first (tests/pin_siblings.tests).
- Cut pins share the room equally. Pins that don't count, or are repeated, change no text.
- Which pins count in `expand` and `preview_at`. The claims would let those report any as `:absent`.
- A key only matches the key that you gave, since no two are spelled alike.
- Without pins, a list with an end of 100 characters or more shows both ends if they fit beside the
  small child, whether it's the root, nested, at a path or expanded.
- A nested branch's small child, and a nested list's ends, reach the text.
- Only the root is ever hidden as a `:value`, and only if there's no room for its brackets or ends.
  So a list's end that's shown is never just a marker.
- An expansion that doesn't fit still shows some of what was hidden, if there's room. For a string
  or a key, the claims would let it be just a marker again.
- `expand` and `preview_at` find the part that you ask for, and describe it by your `describe`. The
  claims would let them return none.
- Atoms, keys, names, and the children of records and tuples are the ones that you gave, with the
  right quotes and escapes. The model shares that code, so a separate reader in tests/ reads
  generated previews back.
- The examples on this page run as shown, in a program that imports the package (test/readme.sh).
- A preview reads back from JSON and from bytes, in such a program too (test/sending.sh).
- Without pins, the work grows with the budget, for endless values and generated circular ones. A
  pin or two add little, on lists and records of many shapes (test/pin_costs.stet).
