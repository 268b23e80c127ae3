// Fits a string or an atom into a given room, by keeping both of its ends.

import ./balance { is_balanced }
import ./spelling

// The most bytes that are read to size a stub's marker. That covers any text of 100 characters.
const counted_size = 400

// `head` and `tail` are spelled, each in its own quotes, and a marker goes between them.
pub data Cut { head: Text, first_hidden: Size, hidden_count: Size, tail: Text }
pub type Excerpt = whole(Text) | cut(Cut)

pub spec fn Excerpt.width(self) -> Int {
  match self {
    :whole(text) => text.char_count()
    :cut(cut) =>
      cut.head.char_count() + spelling.marker_chars(cut.hidden_count) + cut.tail.char_count()
  }
}

pub spec fn Excerpt.is_balanced(self) -> Bool {
  match self {
    :whole(text) => is_balanced(text)
    :cut(cut) => is_balanced(cut.head) and is_balanced(cut.tail)
  }
}

// It's all of these characters, or else both of their ends and a count of exactly those between.
pub spec fn Excerpt.is_of(self, chars: [Char], is_quoted: Bool) -> Bool {
  match self {
    :whole(text) => text == spelling.spelled(chars, is_quoted)
    :cut(cut) => 0 < cut.first_hidden < cut.first_hidden + cut.hidden_count < chars.size
      and cut.head == spelling.spelled(chars[..cut.first_hidden], is_quoted)
      and cut.tail == spelling.spelled(chars[cut.first_hidden + cut.hidden_count..], is_quoted)
  }
}

pub fn Excerpt.char_count(self) -> Int {
  claim result == @width()

  match self {
    :whole(text) => text.char_count()
    :cut(cut) => cut.char_count()
  }
}

pub fn Cut.char_count(self) -> Int {
  @head.char_count() + spelling.marker_width(@hidden_count) + @tail.char_count()
}

// Returns none if there's no room even for the first and last characters.
pub fn excerpt(text: Str, is_quoted: Bool, room: Size) -> Excerpt? {
  spec chars = text.char_list()
  claim if result is some(shown) { shown.width() <= room }
  claim (result is some(:whole(_))) == (spelling.spelled_width(chars, is_quoted) <= room)
  claim if result is some(shown) { shown.is_of(chars, is_quoted) }
  claim never panics

  if spelling.width(text, is_quoted, limit: room) <= room {
    return :whole(spelling.spell(text, is_quoted))
  }

  var middle = text
  first = try take_first(edit middle)
  last = try take_last(edit middle)
  var head: List<Char> = [first], tail: List<Char> = [last]
  var hidden = middle.char_count(), used = ends_width(first, last, is_quoted)
  if hidden == 0 or used + spelling.marker_width(hidden) > room { return none }

  // The ends take turns. One that meets a wide escape leaves the rest of the room to the other.
  var is_head_open = true, is_tail_open = true
  while hidden > 1 and (is_head_open or is_tail_open) {
    decreases hidden + Int(is_head_open) + Int(is_tail_open)
    invariant used
      == spelling.spelled_width(head, is_quoted) + spelling.spelled_width(tail, is_quoted)
    invariant chars == head + middle.char_list() + tail.reversed()
    invariant hidden == middle.char_list().size and head.size > 0 and tail.size > 0
    invariant hidden > 0 and used + spelling.marker_chars(hidden) <= room

    is_head = is_head_open and (head.size <= tail.size or not is_tail_open)
    var rest = middle
    c = (if is_head { take_first(edit rest) } else { take_last(edit rest) })
      else panic("miscounted text")
    wider = used + spelling.char_width(c, is_quoted)
    if wider + spelling.marker_width(hidden - 1) > room {
      if is_head { is_head_open = false } else { is_tail_open = false }
      continue
    }

    if is_head { head.push(c) } else { tail.push(c) }
    middle = rest
    used = wider
    hidden -= 1
  }

  tail.reverse()
  prove head == chars[..head.size] and tail == chars[head.size + hidden..]
  :cut(Cut {
    head: spelling.spell_chars(head, is_quoted),
    first_hidden: head.size,
    hidden_count: hidden,
    tail: spelling.spell_chars(tail, is_quoted),
  })
}

// A text's stub is just its first and last characters, with a marker for those between them.
pub spec fn exact_stub_width(chars: [Char], is_quoted: Bool) -> Int {
  if chars.size < 2 { return spelling.spelled_width(chars, is_quoted) }
  spelling.spelled_width([chars[0]], is_quoted)
    + spelling.marker_chars(chars.size - 2)
    + spelling.spelled_width([chars[chars.size - 1]], is_quoted)
}

// Returns a room that's sure to be enough for a text's stub, without reading a long one's middle.
pub fn stub_width(text: Str, is_quoted: Bool) -> Size {
  claim if spelling.spelled_width(text.char_list(), is_quoted) <= 100 {
    result == exact_stub_width(text.char_list(), is_quoted)
  }

  var middle = text
  if take_first(edit middle) is some(first) and take_last(edit middle) is some(last) {
    // A text has no more characters than bytes.
    most_hidden = if middle.size <= counted_size { middle.char_count() } else { middle.size }
    ends_width(first, last, is_quoted) + spelling.marker_width(most_hidden)
  } else {
    spelling.spell(text, is_quoted).char_count()
  }
}

// Returns `count` of a text's characters, starting at `first`.
pub fn characters(text: Str, first: Size, count: Size) -> Str {
  from text
  require first + count <= text.char_count()

  claim result.char_list() == text.char_list()[first..first + count]

  start = text.first_chars(first).size
  part = text[start..].first_chars(count)
  proof {
    utf8_chars_cut(text, start)
    utf8_chars_cut(text[start..], part.size)
  }

  part
}

fn take_first(edit text: Str) -> Char? {
  claim if result is some(c) { (old text).char_list() == [c] + text.char_list() }

  text.next_char()
}

fn take_last(edit text: Str) -> Char? {
  claim if result is some(c) { (old text).char_list() == text.char_list() + [c] }

  spec whole = text
  last = try text.next_back()
  proof utf8_chars_cut(whole, text.size)
  last
}

fn ends_width(first: Char, last: Char, is_quoted: Bool) -> Size {
  quotes = 2 * spelling.quotes_width(is_quoted)
  quotes + spelling.char_width(first, is_quoted) + spelling.char_width(last, is_quoted)
}

pub proof fn excerpt_is_balanced(shown: Excerpt, chars: [Char], is_quoted: Bool) {
  require shown.is_of(chars, is_quoted), is_quoted or spelling.is_plain(chars)
  claim shown.is_balanced()

  spelling.spelled_is_balanced(chars, is_quoted)
  if shown is :cut(cut) {
    spelling.spelled_is_balanced(chars[..cut.first_hidden], is_quoted)
    spelling.spelled_is_balanced(chars[cut.first_hidden + cut.hidden_count..], is_quoted)
  }
}
