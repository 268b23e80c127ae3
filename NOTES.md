# Notes
No question about the spec is open. README.md says what huge, small, slim, stub and brief mean.

## Rules that must always hold
1. My preview is never longer than my budget.
2. Every bracket and quote that it opens is closed.
3. If my value fits, I see all of it.
4. Each omission says exactly how many items it hides, and its path leads to just those items.
5. Huge fields never crowd out all of their small siblings, even if I pin them. If one of a branch's
   first 8 or last 8 children is small, and fits whole or cut with its siblings hidden, then huge
   ones aren't all that's shown. That goes for every branch, in the room that it got. Small pins
   still come first.
6. If both ends of my list are small and there's room for them, I see both, whatever lies between
   them. I see both ends of any other long list if they fit beside the child that's placed first,
   and both ends of a string that's cut. A pin may push out a list's ends.
7. An enormous, very deep or circular value doesn't hang or crash my program, apart from the memory
   that the omissions' paths take on a very deep one.
8. If my pinned parts are small and fit together, I see every one whole, however large the rest of
   the value is.
9. What the preview reports of a pin is true of its text.
10. A key is only shortened if its field doesn't fit with the key whole.
11. A key of up to 40 characters is never cut, and nor is a name.
12. With a pin or two, a preview costs about what it does without them, plus their routes and the
    omissions' paths. A pin far into an enormous list costs no more than one near its start.
13. Repeating a pin never changes my text.

## Other rules
### Omissions
- If the budget is too small to say how much is hidden, the value counts as one hidden item, and
  prints as `…1…`. Below 3 characters the text is empty. The omission is listed either way.
- An omission counts only the direct children of what was cut, and not what they hold in turn.
- A record or a tuple may have several gaps, since a field that doesn't fit is passed over. A list
  may have two, one on each side of the child that's placed first, and more between its pins.

### Which children are shown
- The child that's placed first is looked for among the first 8 and the last 8, from the ends
  inward. If no slim one fits whole, and the ends don't both fit, it's the narrower end that fits.
  If that one is huge and as wide as the room, a narrower child between the ends takes its place.
  Only this first child is ever cut below its brief form. Any other is hidden instead.
- The small child of rule 5 only goes first beside a pin, or if the usual order would show none.
  It's a slim one that fits whole if there is one, and otherwise one is cut.
- There's room for a list's ends, in rule 6, if both fit with everything between them hidden. An end
  of up to 24 characters has to fit whole, and a wider one in its brief form. When the ends go
  first, one slim item that fits beside both is shown whole before they get more room, so a second
  may be hidden. The ends of a record or a tuple never go before its slim child.
- Room that a cut child can't use goes to the next one that's cut.

### Long keys
- To fit, in rule 10, is to fit in the room that the record got, beside the fields that were placed
  before, with the value in its brief form. So a value is cut before its key is. A field on the way
  to a pin, or a huge pin's small sibling, only counts as fitting if the pin's brief form does too.
- A field that doesn't fit at its turn is tried with its key's short form before the next field is
  tried. If that doesn't fit either, it's hidden, and `preview_at` can still reach the value.
- If a pin needs only some of the long keys on its way shortened, the outer ones stay whole. A key
  that was placed whole isn't shortened for a later pin.

### Pins
- Whether small pins fit together, in rule 8, goes by their whole keys. They're tried together
  first, since a marker can be wider than what it hides, so two may fit where neither would alone.
- If the usual small siblings leave a huge pin no room, others are tried: whole, then cut to their
  brief forms, then with a short key. Outer branches choose first.
- A small sibling only counts as pinned, in that choice, if a pin leads to the sibling itself. It
  can be anywhere in its branch. Pinned ones go in the pins' order, even if a key on the way is then
  short.
- A huge pin that isn't placed brings no small siblings, so that they can't keep out a later pin.
- A branch can get a little more room than was planned. If a small child then fits, but not beside
  the branch's huge pins, those give way to it (rule 5).
- Pins that are cut get equal room on top of their brief forms, so one with a longer key ends up
  wider. A pinned part inside another has a share of its own, on top of the outer one's.
- More than 8 levels down a pin's route, only 1,000 characters of the pins' room count toward how
  far a branch looks, so as to keep rule 12. A record there tries at least 334 fields, from its
  ends, and may pass up one further in that would have fitted. Of two ends that are both over 1,000
  characters, the first may come before a narrower last.
- A part that's pinned twice has two reports.
- In an expansion, a pin on the branch or string that was cut only counts if the omission covers all
  of its items or characters.
- The part that's being previewed is printed without its key, so a pin on it is measured without.
