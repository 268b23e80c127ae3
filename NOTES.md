# Notes

## Open questions
- **Deep down a pin's route, should a branch search as widely as it did, or keep to rule 12?** It
  can't do both, so I kept rule 12. More than 8 levels down, only 1,000 characters of the pins' room
  count toward how far a branch looks. So a record there tries at least 334 fields, from its ends,
  and may pass up a narrow one further in that would have fitted. And of two ends that are both over
  1,000 characters, the first may come before a narrower last.
- **May a small sibling be cut, or have its key shortened, to leave room for a huge pin?** I took it
  that it may, but a string or an atom isn't cut below 16 characters for that. For rule 10, such a
  sibling only counts as fitting if the pin does too.

## Rules that must always hold
1. My preview is never longer than my budget.
2. Every bracket and quote that it opens is closed.
3. If my value fits, I see all of it.
4. Each omission says exactly how many items it hides, and its path leads to just those items.
5. Huge fields never crowd out all of their small siblings, even if I pin them. A child of 100
   characters or more, with its whole key, is huge. If one of a branch's first 8 or last 8 children
   is under 100, and fits whole or cut with its siblings hidden, then huge ones aren't all that's
   shown. That goes for every branch, in the room that it got. Pins of under 100 still come first.
6. If both ends of my list are under 100 characters and there's room for them, I see both, whatever
   lies between them. I see both ends of any other long list if they fit beside its small child, and
   both ends of a string that's cut. A pin may push out a list's ends.
7. An enormous, very deep or circular value doesn't hang or crash my program. The limit is that
   memory can grow with the square of the budget on a very deep value, since each omission keeps a
   plain path of its own. A pin far into an enormous list costs no more than one near its start.
8. If my pinned parts are each under 100 characters and fit together, I see every one whole, however
   large the rest of the value is.
9. What the preview reports of a pin is true of its text.
10. A key is only shortened if its field doesn't fit with the key whole.
11. A key of up to 40 characters is never cut, and nor is a name. If my value has no longer key,
    short forms make no difference to its preview.
12. With a pin or two, a preview costs about what it does without them, plus their routes and the
    omissions' paths.
13. Repeating a pin never changes my text.

## Other rules
- A character is a Unicode code point, so a cut can come between a letter and its accent.
- If the budget is too small to say how much is hidden, the value counts as one hidden item, and
  prints as `…1…`. Below 3 characters the text is empty. The omission is listed either way.
- An omission counts only the direct children of what was cut, and not what they hold in turn.
- A small sibling, in rule 5, of up to 24 characters is shown whole if it can be, and otherwise one
  is cut. It only goes before the huge ones if the usual order would show none.
- The small child that's placed first is no wider than 24 characters, or a third of the room if
  that's more. It's looked for among the first 8 and the last 8 children.
- In a tight budget that child comes before the ends of a record or a tuple. It comes before a
  list's too, if an end is 100 characters or more, or they don't both fit.
- There's room for a list's ends if both fit with everything between them hidden. An end of up to 24
  characters has to fit whole. A wider list, tuple or record needs its name and brackets around one
  marker. A wider string or atom needs 16 characters, or more if its first and last are long escapes.
- If the small child would push out such an end, the ends are placed first. A small item that fits
  beside both is then shown whole, before they get more room. Only one is, so a second may be hidden.
- If no small child fits whole, and the ends don't both fit, the narrower end that fits comes first.
  If that one is huge and as wide as the room, a narrower child between the ends takes its place.
- A field that doesn't fit at its turn is tried at once with its key's short form, before the next
  field, and before a cut value gets spare room. If that doesn't fit either, it's hidden, and
  `preview_at` can still reach the value.
- To fit, in rule 10, is to fit in the room that the record got, beside the fields that were placed
  before, with the value in its shortest form. So a value is cut before its key is.
- Whether a field is small or huge, and whether pins fit together in rule 8, goes by the whole keys.
- A field on the way to a pin only counts as fitting, in rule 10, if the pin's shortest form does.
- If a pin needs only some of the long keys on its way shortened, the outer ones stay whole. A key
  that was placed whole isn't shortened for a later pin.
- A string or an atom isn't cut below 16 characters to make room for a sibling. It's hidden instead,
  unless it's the first child to be placed.
- A record or a tuple may have several gaps, since a field that doesn't fit is passed over. A list
  may have two, one on each side of the small child, and more between its pins.
- Room that a cut child can't use goes to the next one that's cut, so like items can differ a little.
- A circular value isn't detected. It's unrolled for as long as the room lasts.
- The pins of under 100 characters are first tried all together, and only then one at a time. A
  marker can be wider than what it hides, so two may fit where neither would alone (rule 8).
- The small child that goes before a huge pin is always under 100 characters, even if a third of the
  room is more. If none fits whole, one is cut (rule 5).
- If the usual small children leave a huge pin no room, others are tried: whole, then cut, then with
  a short key. Outer branches choose first.
- A small child only counts as pinned, in that choice, if a pin leads to the child itself. It can be
  anywhere in its branch. Pinned ones go in the pins' order, even if a key on the way is then short.
- A branch can get a little more room than was planned. If a small child then fits, but not beside
  the branch's huge pins, those give way to it (rule 5).
- A huge pin that isn't placed brings no small children, so that they can't keep out a later pin.
- Pins that are cut get equal room on top of their shortest forms, so one with a longer key ends up
  wider. A pinned part inside another has a share of its own, on top of the outer one's.
- A part that's pinned twice has two reports.
- In an expansion, a pin on the branch or string that was cut only counts if the omission covers all
  of its items or characters.
- The part that's being previewed is printed without its key, so a pin on it is measured without.
