// The short form of a long key, for a field that doesn't fit with its key whole.

import ./balance { is_balanced }
import ./excerpts { Cut, Excerpt }
import ./spelling

// A key of up to this many characters is never cut.
const longest_uncut = 40

// How many characters a short form keeps at each end.
const end_size = 12

// How a child's key is printed. A child that has no key counts as `:whole`.
pub type KeyForm = whole | short

// Returns none if the key is never cut.
pub fn short_form(key: Str) -> Cut? {
  claim (result is not none) == (key.char_count() > 40)
  claim if result is some(cut) { is_short_form(cut, key.char_list()) }
  claim if result is some(cut) { is_balanced(cut.head) and is_balanced(cut.tail) }

  if key.size <= longest_uncut { return none }
  count = key.char_count()
  if count <= longest_uncut { return none }

  head = excerpts.characters(key, 0, end_size)
  tail = excerpts.characters(key, count - end_size, end_size)

  // Each end has quotes of its own.
  proof {
    spelling.spelled_is_balanced(head.char_list(), true)
    spelling.spelled_is_balanced(tail.char_list(), true)
  }

  Cut {
    head: spelling.spell(head, is_quoted: true),
    first_hidden: end_size,
    hidden_count: count - 2 * end_size,
    tail: spelling.spell(tail, is_quoted: true),
  }
}

// The key has more than 40 characters, and these are its first 12 and its last 12.
pub spec fn is_short_form(cut: Cut, key: [Char]) -> Bool {
  key.size > 40
    and cut.first_hidden == 12
    and cut.hidden_count == key.size - 24
    and Excerpt.cut(cut).is_of(key, is_quoted: true)
}
