# Notes

## Open questions
- **What is a character?** The spec doesn't say. Here it's a Unicode code point, and not a byte, a
  grapheme or a terminal column. So a cut can come between a letter and its accent.
- **What if the budget is too small even to say how much is hidden?** A log line shouldn't fail, so
  the value counts as one hidden item, and prints as `…1…`. Below 3 characters the text is empty.
  The omission is listed either way.
- **Which items does an omission count?** Only those directly inside the list or record that was
  cut, and not what they hold in turn. A deep count would visit all of a value that may be endless.
- **Which siblings are small, and what if none of them fits whole?** The spec doesn't say. Rule 5 is
  taken to cover a child of up to 24 characters, among the first 8 and the last 8, that would fit
  whole with the rest hidden. A search of every child might never end. If there's no such child,
  the ends get the room, so a cut huge field can be all that's shown.

## Rules that must always hold
1. My preview is never longer than my budget.
2. Every bracket and quote that it opens is closed.
3. If my value fits, I see all of it.
4. Each omission says exactly how many items it hides, and its path leads to just those items.
5. One huge field never crowds out all of its small siblings.
6. I see both ends of a long list or string, if there's room for them.
7. An enormous, very deep or circular value doesn't hang or crash my program.

## Other rules
- The small child that's placed first is no wider than 24 characters, or a third of the room if
  that's more. It's looked for among the first 8 and the last 8 children.
- In a tight budget that child comes before the ends, so rule 5 wins over rule 6.
- If only one end fits, and has to be cut, a small end comes before a huge one.
- A key or a name is never cut. If it doesn't fit, its field is hidden, and `preview_at` can still
  reach the value.
- A string or an atom isn't cut below 16 characters to make room for a sibling. It's hidden instead.
- A record or a tuple may have several gaps, since a field that doesn't fit is passed over. A list
  may have two, one on each side of the small child.
- Room that a cut child can't use goes to the next one that's cut, so like items can differ a little.
- A circular value isn't detected. It's unrolled for as long as the room lasts.
