# Reviews

## 2027-01-07, of 84bd3f9
One bug, and five cases for the owner to decide.

**What I tried,** from programs that import the package:
- The ticket's eight cases and README.md's examples. All print what they should.
- Over 500,000 generated previews and expansions, with long keys, escapes and pins, against a
  separate checker. It rebuilt each text from the value and the omissions, and checked the budget,
  printing in full and the pins' reports. 140,000 were also checked for rules 5, 8 and 10 of
  NOTES.md. It found nothing that README.md or NOTES.md doesn't allow.
- Every Unicode character in a string, an atom, a key and a name. Budgets of 0 and 2^56, made-up
  omissions, and the extreme positions in a pin. All were fine.
- Time, on 22,000 generated circular values with short pins or none, and on keys of 100,000
  characters. Only long pins were slow.

### Bug: one pin far along a doubly linked list takes gigabytes
**Input:** a list of 10,000 nodes, each `{value: 7, prev: …, next: …}`, previewed from its first
node, 0. There's one pin, `Pin.filled(steps, :key("next"))`.

```stet
fn describe(id: Int, view: View) -> Shape<Int> {
  from constants

  if id < 0 or id >= 10_000 { return view.atom(if id == -2 { "7" } else { "null" }) }
  view.record(3, i => {
    if i == 0 { ("value", -2) } else if i == 1 { ("prev", id - 1) } else { ("next", id + 1) }
  })
}
```

**Right answer:** about the time and memory that it takes without the pin. README.md says that the
work grows with the budget, and that "a pin costs as much as its route is long". Rule 7 says that a
circular value doesn't hang or crash the program. Its one exception, the omissions' paths, doesn't
cover this: in the third row they have 2.6 million positions in all, or about 20 MB.

**What it did:** the cost grows with the route's length times the budget.

| Budget | Steps | Calls of `describe` | Time | Memory |
|-|-|-|-|-|
| 100,000 | no pin | 489,000 | 0.08 s | 0.04 GB |
| 100,000 | 100 | 4.4 million | 0.5 s | 0.4 GB |
| 100,000 | 1,000 | 36 million | 3.9 s | 3.3 GB |
| 100,000 | 3,000 | 79 million | 8.1 s | 7.2 GB |
| 1,000,000 | no pin | 6.3 million | 0.7 s | 0.6 GB |
| 1,000,000 | 100 | 46 million | 4.7 s | 4.2 GB |
| 1,000,000 | 1,000 | | stopped at 11 s | over 10 GB |

Pinning just a node's `value` does it too: 4,000 steps in a budget of a million took 4 GB. So does
an endless binary tree, where 1,000 steps in 100,000 took 16 s and 8 GB. A singly linked list is
fine, and so is a budget of 10,000.

### For the owner to decide
README.md or NOTES.md allows each of these, but each could hurt a user. URL(n) and HITS are the
ticket's. LONG(n) is URL(n), `&session=` and 44 s's, which makes 120 characters. BODY is a string of
5,000 x's.

1. **Should a nested map's field come before a cut value outside that map?** `{body: BODY, hits:
   HITS}` in 80 gives `{body: "xxxxxxxxxxx"…4978…"xxxxxxxxxxx", hits: {…50…}}`, of 54 characters.
   The map stays `{…50…}` up to 105, though 80 is enough for a field of it. The ticket puts such a
   field before spare room for cut values, "at any depth", but that's only done within one record.
   Likewise a key is shortened though the budget has room for it: `{a: {URL(100): 200}, b:
   {LONG(101): 500}}` in 160 has both keys short, in 88 characters. With a's whole, it would be 125.
2. **Should a pinned field with a long key and a small value count as huge?** Take `{URL(100): 200,
   LONG(101): 500}`, and pin the second field. In 44 to 77 only the first is shown, though the pinned
   one would fit in its place. In 78 to 80 both are. In 81 to 114 the pin is hidden again.
3. **May a field of over 100 characters be all that's shown?** Take `{LONG(100): 200, note: a string
   of 50 n's, body: BODY}`. In 131 all three fields are shown. In 134 to 155 there's just the first,
   with its key whole, and `…2…`. SPEC.md says that one huge field never crowds out all of its small
   siblings. This is the last open question in NOTES.md.
4. **Is it enough to look for a small sibling among the first 8 and the last 8?** A record of eight
   BODY fields, `ok: true` and eight more, in 40, gives `{a0: "xxxxxxxxx"…4982…"xxxxxxxxx", …16…}`.
   That goes against the same sentence of SPEC.md.
5. **Should a key beyond a record's first 1,000 fields be reported as `:absent`?** With the fields
   `k0` to `k1000`, a pin on `k1000` is `:absent`, even in `{k0: 0, …999…, k1000: 1000}`. A caller
   can't tell that from a key that isn't there.

## 2027-01-07, of d937f46, a second look
Two more bugs, and two more cases for the owner. The code is the same as above, so that bug is still
there, and those five cases are still open.

**What I tried,** from programs that import the package:
- What a caller does with the answer: comparing it, logging it, and sending it as JSON or bytes.
  That found bug 1. A `describe` that fails, uses a port or calls `preview` itself works as README.md
  says, and such a program passes `stet release`.
- 290,000 generated previews without long keys, against the package before the ticket (3b865eb). All
  had the same text, omissions and reports, as the ticket's second "must hold" asks.
- 185,000 calls of `preview_at` and 100,000 expansions of items, with and without pins, against a
  preview of that part alone. All agreed. In 580,000 previews no nested value was hidden as a
  `:value`, and all 6,800 lists that had room for their ends showed both.
- Those 580,000 again, with a repeated pin and two that lead nowhere. 17 texts changed (case 7).
- Time, on chains of up to 100,000 nodes, and on wide lists and records with up to 100,000 pins,
  spaced in several ways. That found bug 2.

### Bug 1: since the last ticket, a preview can't be sent as JSON or saved as bytes
**Input:** this program, in a project that has added the package. It uses no pins and no long keys.

```stet
import json { Json }
import scope/previews { Preview, Shape, View }

data Reply { preview: Preview }
Reply is Json

fn describe(id: Int, view: View) -> Shape<Int> {
  from constants

  if id == 0 { view.list(1000, i => i + 1) } else { view.atom("{id}") }
}

fn main() {
  Console.print(json.encode(Reply { preview: previews.preview(0, 20, describe) }))
}
```

**Right answer:** what it printed up to 2d84059. A preview is made for a viewer, and README.md says
of the omissions' paths that "viewers store and send them". The ticket asked for reports to be
printable too, and for nothing to be taken away.

    {"preview":{"text":"[1, 2, …997…, 1000]","omissions":[{"path":[],"unit":"items","first":2,"count":997,"marker_start":7,"marker_end":16}],"pins":[]}}

**What it did:** from 69e597f on, it doesn't build.

    error: refused: `PinReport` has the line `is Shown`, so it could be written as its text or as its parts.

`Reply is Bytes` and `json.any_encode` are refused in the same way, and the caller can't add
`PinReport is Json` itself. It has to copy the preview into a type of its own. Omissions and pins
can still be sent as JSON.

### Bug 2: with two pins in a wide record, the time grows with the square of the budget
**Input:** a record of a million fields, `k0: 7` to `k999999: 7`, previewed from 0. There are two
pins, each of one `:position` step.

```stet
fn describe(id: Int, view: View) -> Shape<Int> {
  from constants

  if id == 0 { view.record(1_000_000, i => ("k{i}", 1)) } else { view.atom("7") }
}
```

**Right answer:** about the time that it takes without pins. README.md says that the work grows with
the budget, and that a pin "costs as much as its route is long", which here is one step.

**What it did:** the pins were whole, but it took 10 to 250 times as long.

| Budget | Pinned positions | Without pins | With them |
|-|-|-|-|
| 100,000 | 6,666 and 993,334 | 0.009 s | 0.09 s |
| 1,000,000 | 100,000 and 900,000 | 0.09 s | 6 s |
| 2,000,000 | 100,000 and 900,000 | 0.18 s | 39 s |
| 3,000,000 | 200,000 and 800,000 | 0.3 s | 75 s |

It depends on where the pins are: 250,000 and 750,000 took 0.09 s in a million, and 15 s in two
million. With 100,000 alone it's fast, and so is a list with 100,000 and 900,000. The number of calls
of `describe` hardly changes, and that's the only cost that test/large_pins.stet checks. Unlike the
first review's bug, it needs no long route and no circular value. It was there before the ticket.

### For the owner to decide
README.md or NOTES.md allows both. BODY is a string of 5,000 x's.

6. **Should a huge field at a record's end come before small fields that would fit whole?** Take
   `{id: 7, name: "Ann Lee", email: "ann@example.com", bio: BODY}`. In 30 it shows `id` and `name`.
   In 35 to 51 `name` is gone, as in `{id: 7, …2…, bio: "xxxxxxxxxxx"…4979…"xxxxxxxxxx"}` in 50.
   SPEC.md says that small fields appear whole, and that larger ones get their unused room.
7. **Should a pin be hidden because it was put first?** Take `{a: BODY, b: a string of 30 y's, c: a
   string of 50 z's, d: BODY}`, in 47 to 51. With `c` and then `d` pinned, both are shown, cut. With
   `d` and then `c`, the more important `d` is hidden, and `c` gets its room. Pinning `d`, `c` and
   `d` again shows both, so a repeated pin can change the text.
