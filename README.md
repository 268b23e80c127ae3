# previews
Prints any nested value in a fixed number of characters, for debuggers and log lines. It shares the
room among the value's branches, and says exactly how much it left out. Here is one document, of
some 200 KB, in budgets of 32, 72 and 150:

    {station: "Kew", …2…, ok: true}
    {station: "Kew", log: "Sta"…30012…"d.", readings: […10000…], ok: true}
    {station: "Kew", log: "Started. Rain. Rain. R"…29973…". Rain. Rain. Stopped.", readings: [{at: 0, mm: 0}, …9998…, {at: 9999, mm: 4}], ok: true}

## Using it
Add it with `stet add DIR scope/previews`, where DIR is this folder. Then write one function that
says what a value is and how to get its children.

```stet
import scope/previews { Shape, View }

type Value = number(Int) | text(Text) | list(List<Value>) | record(List<(Text, Value)>)

// `read` makes each child a borrow. Without it, every call would copy the whole value.
fn describe(value: read Value, view: View) -> Shape<read Value> {
  match value {
    :number(number) => view.atom("{number}")
    :text(text) => view.string(text)
    :list(items) => view.list(items.size, i => items[i])
    :record(fields) => view.record(fields.size, i => (fields[i].0, fields[i].1))
  }
}

fn main() {
  rows = Value.list(List.filled_by(1000, i => Value.number(i)))
  value = Value.record([("rows", rows), ("by", :text("Ann"))])

  shown = previews.preview<read Value>(value, 48, describe)
  Console.print(shown.text)  // {rows: [0, 1, 2, 3, …994…, 998, 999], by: "Ann"}

  if previews.expand<read Value>(value, shown.omissions[0], 24, describe) is some(more) {
    Console.print(more.text)  // [4, 5, …990…, 996, 997]
  }
}
```

demo/main.stet does the same for JSON, and `stet build demo/main.stet -o tmp/demo` builds it. A
value can also be an id, such as an address in a debugger, or a variant that borrows from several
types of your own, as `Borrowed` does in previews.tests.

| Call | What it previews |
|-|-|
| `preview(value, budget, describe)` | The value. |
| `expand(value, omission, budget, describe)` | Just what an omission hides, or none if the value has no such part. |
| `preview_at(value, path, budget, describe)` | The part at a path, or none if there isn't one. |

Each gives a `Preview`, with its `text` and its `omissions`. An omission has:
- `path`, the position of each child on the way from the root to the value that was cut
- `unit`, which is `:items` or `:characters`, or `:value` if there was no room to open it at all
- `first` and `count`, which say which of those are hidden
- `marker_start` and `marker_end`, the byte offsets of its marker in the text, for a viewer to link

| `describe` returns | Printed as | When it's cut |
|-|-|-|
| `view.atom(text)` | `1234567890` | `12…6…90` |
| `view.string(text)` | `"abcdefghijklm"` | `"abcd"…6…"klm"` |
| `view.list(count, item_at)` | `[1, 2, 3, 4, 5]` | `[1, …3…, 5]` |
| `view.tuple(count, item_at)` | `(1, 2, 3, 4, 5)` | `(1, …3…, 5)` |
| `view.record(count, field_at)` | `{a: 1, b: 2, c: 3}` | `{a: 1, …2…}` |

The last three take a `name:` to go before the bracket, as in `Point{x: 1}`. `describe` may use
ports, and its failure is passed on. It's called several times for a value, and the preview may
panic if its answers differ.

A preview is always one line. Quotes, backslashes, and characters that aren't safe to print are
escaped, as in `\"`, `\n` and `\u{1b}`. An atom, a key or a name is put in quotes if it's empty,
starts or ends with a space, or has an unsafe character or one of `[]{}()",…`. So is a key or a name
that has a colon. Characters are Unicode code points, and a budget can't be negative.

## How the room is shared
Each level that doesn't fit is laid out before the one below it. One small child is placed first,
then the two ends, and then as many others as fit. A record shows as many keys as it can, and a list
shows fewer items in more detail. Those that are shown get equal room, and what one doesn't need
goes to the larger ones.

The work grows with the budget, and not with the number of items, so a value may be circular or
endless. On top of that, a string that's cut is scanned to count it, each key and atom that's looked
at is read whole, and each omission has its own copy of its path. For the endless values in
test/large.stet, a budget of 10,000 took 1 to 11 ms. A budget of a million took up to half a second,
apart from a binary tree, which took 2.3 s and 1.8 GB.

## What's proved
These hold for every call that returns.
- The text of `preview`, `expand` and `preview_at` never exceeds the budget. The proof is checked
  where values are Int ids, and for the demo's JSON. The code is the same for other types.
- When a branch is laid out, each child is either shown or counted by exactly one gap.
- A string or an atom is whole exactly when it fits the room that it's given. If it's cut, it keeps
  its own two ends, and its count is of exactly the characters between them.
- When spare room is shared, no child gets more than a sibling that's still cut, unless it had that
  much already. What's left isn't enough to give each of those that are cut one more character.
  Measuring how much each child could use is only tested.

## What's only tested
Generated values are previewed in many budgets, and read back by a separate reader in tests/. That
checks that:
- every bracket and quote is closed
- a value that fits is printed in full
- the counts and paths reach the text and the list of omissions correctly
- an expansion shows just what was hidden

Other tests check that a huge field leaves a small sibling whole whenever there's room for one, that
long lists keep both ends, and that endless values take little work. It isn't proved that a preview
never panics, or that it ends.
