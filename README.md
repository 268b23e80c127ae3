# previews
This package prints any nested value in a fixed number of characters, for debuggers and log lines.
It shares the room among the value's branches, and says exactly how much it left out, so that a
viewer can expand any gap. Here is one document, of some 200 KB, in budgets of 32, 72 and 150:

    {station: "Kew", …2…, ok: true}
    {station: "Kew", log: "Sta"…30012…"d.", readings: […10000…], ok: true}
    {station: "Kew", log: "Started. Rain. Rain. R"…29973…". Rain. Rain. Stopped.", readings: [{at: 0, mm: 0}, …9998…, {at: 9999, mm: 4}], ok: true}

## Previewing a value
Add the package with `stet add DIR scope/previews`, where DIR is this folder. Then write one
function, `describe`, that says what a value is and how to get its children.

```stet
import scope/previews { Shape, View }

type Value = number(Int) | text(Text) | list(List<Value>) | record(List<(Text, Value)>)

// `read` makes each child a borrow. Without it, every call would copy the whole value.
fn describe(value: read Value, view: View) -> Shape<read Value> {
  match value {
    :number(number) => view.atom("{number}")
    :text(text) => view.string(text)
    :list(items) => view.list(items.size, i => items[i])
    :record(fields) => view.record(fields.size, i => (fields[i].0, fields[i].1))
  }
}

fn main() {
  rows = Value.list(List.filled_by(1000, i => Value.number(i)))
  value = Value.record([("rows", rows), ("by", :text("Ann"))])

  shown = previews.preview<read Value>(value, 48, describe)
  Console.print(shown.text)  // {rows: [0, 1, 2, 3, …994…, 998, 999], by: "Ann"}

  if previews.expand<read Value>(value, shown.omissions[0], 24, describe) is some(more) {
    Console.print(more.text)  // [4, 5, …990…, 996, 997]
  }
}
```

demo/main.stet does the same for JSON. A value can also be an id, such as an address in a debugger,
or a variant that borrows from several of your types, as `Borrowed` does in previews.tests.

| `describe` returns | Printed as | When it's cut |
|-|-|-|
| `view.atom(text)` | `1234567890` | `12…6…90` |
| `view.string(text)` | `"abcdefghijklm"` | `"abcd"…6…"klm"` |
| `view.list(count, item_at)` | `[1, 2, 3, 4, 5]` | `[1, …3…, 5]` |
| `view.tuple(count, item_at)` | `(1, 2, 3, 4, 5)` | `(1, …3…, 5)` |
| `view.record(count, field_at)` | `{a: 1, b: 2, c: 3}` | `{a: 1, …2…}` |

Lists, tuples and records are called branches. Each takes a `name:` to go before its bracket, as in
`Point{x: 1}`.

`describe` may use ports, and its failure is passed on. **It's called several times for a value, and
the preview may panic if its answers differ.** So catch a child's failure inside `item_at` or
`field_at`, and return a child that says so. Don't catch it around `view.list`, which would turn the
list into something else.

A preview is always one line, since quotes, backslashes and unsafe characters are escaped, as in
`\"`, `\n` and `\u{1b}`. An atom, a key or a name is quoted if it's empty, starts or ends with a
space, or has an unsafe character or one of `[]{}()",…`. So is a key or a name that has a colon.

## Expanding an omission
A `Preview` has its `text`, and one of its `omissions` for each marker. It can be sent as JSON or as
bytes, and read back.

| An omission's | Says |
|-|-|
| `path` | The position of each child on the way from the root to the value that was cut. |
| `unit` | Whether it hides `:items`, `:characters`, characters of the value's `:key`, or the whole `:value`, if there was no room to open it. |
| `first`, `count` | Which of those it hides. |
| `marker_start`, `marker_end` | Where its marker is in the text, in bytes, for a viewer to link. |

`expand(value, omission, budget, describe)` previews just what an omission hides, and
`preview_at(value, path, budget, describe)` previews the part at a path. Both return none if the
value has no such part. Their omissions start from the root, so they can be expanded in turn.

## Pinning the parts that matter
All three calls take a list of pins, most important first, and those parts get room before the rest.
With `Value` and `describe` from above:

```stet
import scope/previews { Pin, Shape, View }

fn main() {
  stack = Value.list([:text("at pay"), :text("at main")])
  event = Value.record([
    ("request_id", :text("7f3c9a2e-51d4-4b7a")),
    ("body", :text("x".repeat(5000))),
    ("error", :record([("stack", stack), ("code", :number(51))])),
    ("status", :number(402)),
  ])

  pins: List<Pin> = [
    [:key("request_id")],
    [:key("error"), :key("stack"), :position(-1)],
    [:key("user")],
  ]

  shown = previews.preview<read Value>(event, 85, describe, pins)

  // {request_id: "7f3c9a2e-51d4-4b7a", …1…, error: {stack: […1…, "at main"], …1…}, …1…}
  Console.print(shown.text)
  Console.print("{shown.pins}")  // [whole([0]), whole([2, 0, 1]), absent]
}
```

A pin is a route of steps from the root, even in `expand` and `preview_at`, and an empty one leads to
the root itself. `:key(text)` picks the first field with exactly that key, **among a record's first
1,000**. `:position(n)` picks any child, counting from 0, or from the end if it's negative.

| A pin's report | The pinned part |
|-|-|
| `:whole(path)` | It's printed in full, though its own key may be short. |
| `:cut(path)` | It's shown, but something inside it is hidden. |
| `:hidden(path)` | None of it is shown. |
| `:absent` | The pin leads nowhere, or not wholly within what's previewed, so it changes nothing. |

## Long keys
A key of more than 40 characters, as you gave it, has a short form of its first 12 and last 12. A
field that doesn't fit with its key whole is shown with the short form, before any cut value gets
spare room. Expanding the key's omission gives the hidden characters as a string.

```stet
import scope/previews { Shape, View }

fn main() {
  url = "https://shop.example/api/v2/orders/checkout?coupon=WINTER&order="
  hits = Value.record(List.filled_by(50, i => ("{url}{100 + i}", Value.number(200))))

  shown = previews.preview<read Value>(hits, 45, describe)
  Console.print(shown.text)  // {"https://shop"…43…"ER&order=100": 200, …49…}

  if previews.expand<read Value>(hits, shown.omissions[0], 45, describe) is some(more) {
    Console.print(more.text)  // ".example/api/v2/orders/checkout?coupon=WINT"
  }
}
```

## How the room is shared
A value that fits is printed in full. Otherwise each level is laid out before the one below it. The
rules use these words for a child's width, which counts its whole key.

| Word | Meaning |
|-|-|
| huge | It's 100 characters or more. |
| small | It's under 100 characters. |
| slim | It's at most 24 characters, or at most a third of its branch's room. |
| stub | It's cut as far as it can be, to its brackets or its first and last characters. |
| brief form | It's a stub, except that a string or an atom keeps at least 16 characters. |

A branch places one slim child whole, then its two ends, and then as many others as fit. A record
shows as many keys as it can, and a list shows fewer items in more detail. The children that are
shown get equal room, and what one doesn't need goes to the larger ones. A child may not use all
that it's given, so like children can differ in width, and a text can be well short of its budget.

Two rules can change what goes first. A list's ends come first if both are small and both fit. A
small child comes first if huge ones would be all that's shown, so long as one of the first 8 or
last 8 is small and fits. NOTES.md has the details.

### Who gets the room when there are pins
A part fits if there's room for it and its route beside all that's been placed, with each run of
other children behind one marker. Keys on the route are shortened if its brief form needs that.
1. The small pinned parts are placed whole. If they don't all fit together, each is placed if it
   fits, in the pins' order.
2. Each other pinned part is placed in its brief form if that fits, in the pins' order. If it's
   huge, each branch on its route that shows no small child first gets one, if one fits. That's one
   that leaves room for the part, if any does, and among those a pinned one comes first.
3. The parts of step 2 share the remaining room equally, and what one doesn't need goes to the
   others.
4. What's still left is shared as above, and takes nothing from a pin. So a pin may push out a
   list's ends, or the slim child.

## Limits and costs
A budget can't be negative. It counts Unicode code points, so a cut can come between a letter and
its accent.

The work grows with the budget and not with the value, so a value may be endless. A circular one is
unrolled for as long as the room lasts. On top of that, a string that's cut is scanned to count it,
and each atom or key that's looked at is read whole.

A pin or two add little beyond their routes, but a step can cost as much as some hundreds of
children. More than 8 levels down a route, a branch searches less far for children that would fit.
**Many pins are slow.** The time grows with the square of their number, and in a wide record with
their number times the budget.

**Memory can grow with the square of the budget** on a very deep value, or with a very long pin,
since each omission keeps a plain path of its own.

| Value | Budget | It took |
|-|-|-|
| The endless values in test/large.stet | 10,000 | 1 to 45 ms |
| The same, apart from a binary tree | 1,000,000 | up to 1 s |
| That binary tree | 1,000,000 | 5 s and 2 GB |
| A doubly linked list, with a pin 1,000 steps along | 100,000 | 0.06 s and 42 MB |
| A record of a million fields, with two pins | 2,000,000 | 0.14 s |
| The same, with 1,000 pins, or with 10,000 | 2,000,000 | 1 s, or 10 s |
| A list with 10,000 small pins, or huge ones | 1,000,000 | 1.3 s, or 7 s |
| A value with 4,000 omissions at a depth of 25,000 | 100,000 | 1.4 GB |

## What's proved
The claims are in previews.stet, src/expansion.stet and proved.stet. They're checked where values
are Int ids and for the demo's JSON, and the code is the same for other types.

**Every preview keeps these rules,** from any of the three calls and with any pins.
- It never exceeds the budget, and every bracket and quote is closed.
- Each omission points at its own marker, which shows its count. A marker is only blank for a
  `:value` omission, or if the whole budget is too small for it.
- There's one report for each pin, and it agrees with the omissions.

**More is proved if `describe` is steady,** which means that it says the same each time, changes
nothing and uses no ports. proved.stet shows that an ordinary one is. For `expand` and `preview_at`,
these are about the part that they print.
- A value that fits is printed in full.
- Replacing each marker by what its omission names gives the value in full, to a depth of 2^56. So
  the counts are exact, and nothing else is left out.
- A cut string keeps both ends. A key is only ever cut to its short form, and a name is never cut.
- A key's expansion has all of the hidden characters if they fit, and otherwise counts the rest.
- A report has the path that its pin leads to. In `preview`, it's `:absent` just if there's none.
- Without pins, a list at the root shows both ends if they're small and fit.
- Without pins, the root shows a small child if one of its first 8 or last 8 fits, even as a stub,
  with its key whole. If one of those is at most 24 characters and fits whole, a slim child is
  printed in full, unless a list's ends leave it no room.
- A nested branch's layout keeps those last two rules in the room that it got. Any branch passes on
  the room that was set aside for its pins, unless huge ones give way to a small child.

**A branch shares its spare room evenly.** No child gets more than a sibling that's still cut,
unless it had that much already, and too little is left to give each cut child one more character.

**A call doesn't hang or crash, given enough time and memory,** which no proof limits. Every call on
Int ids ends, if `describe` has no effects and returns. For the demo's JSON, no index, sum or
contract in the package can fail, though `stet add` still counts those guards. Two panics remain as
checks at run time, for a `describe` that goes back on an answer and for an expansion's positions
that don't fit in a Size.

## What's only tested
- Atoms, keys, names, and the children of records and tuples are the ones that you gave, with the
  right quotes and escapes, and a pin's key only matches that key. The claims share that code, so a
  separate reader checks generated previews.
- `expand` and `preview_at` find the part that you ask for, count the right pins, and show some of
  what was hidden if there's room. The claims would let them return none.
- Only the root is ever hidden as a `:value`, and only if its stub doesn't fit.
- What a nested branch's layout shows reaches the text, the pins' room reaches each branch, and each
  child is measured far enough to share evenly.
- A list with a huge end shows both ends if they fit beside the child that's placed first.
- A small child is also shown beside a huge pin, or where it only fits with its key short.
- A key is only shortened if its field doesn't fit in its record's room with the key whole, and a
  field is only hidden if it doesn't fit with the short form either.
- Pins get room by the steps above, of which the first two are compared with a plain model. A
  repeated or absent pin changes no text.
- The work grows as "Limits and costs" says, and an ordinary `describe` causes neither panic.
- The examples on this page run as shown, and a preview reads back from JSON and from bytes, in a
  program that imports the package.
