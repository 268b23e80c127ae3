// How text is written in a preview, so that nothing in a value can be taken for the preview's own
// punctuation.

part proofs/spelling

import ./balance { is_balanced, stays_quoted }

// A number of Chars. It can be more than a Size, since a list's items needn't all exist at once.
// The limit leaves room to measure to twice the largest budget, and to add up a few widths.
pub type Width = Int where 0 <= it <= 1 << 58

// A measurement is exact if it's within the budget, and is never too wide.
pub spec fn is_exact_up_to(budget: Int, measured: Int, exact: Int) -> Bool {
  measured == exact or budget < measured < exact
}

// Stands for `count` hidden items or characters. It's always outside quotes, where a value's own
// text never has an ellipsis.
pub fn marker(count: Size) -> Text {
  claim result == marker_bytes(count)
  claim result.char_count() == marker_chars(count)

  "…{count}…"
}

// A layout asks this for every child that it tries, so it counts the digits without writing them.
pub fn marker_width(count: Size) -> Size {
  claim result == marker_chars(count)

  var width: Size = 3, rest = count
  while rest >= 10 {
    decreases rest
    invariant width + marker_chars(rest) == 3 + marker_chars(count) and width + rest <= 3 + count

    width += 1
    rest /= 10
  }

  width
}

pub spec fn marker_bytes(count: Int) -> [u8] { "…".bytes + signed_decimal(count) + "…".bytes }
pub spec fn marker_chars(count: Int) -> Int { signed_decimal(count).char_count() + 2 }

// Whether text can go without quotes, and still be read as a single item.
pub fn can_be_bare(text: Str) -> Bool {
  claim if result { is_plain(text.char_list()) }

  if text.is_empty() or text.trim().size != text.size { return false }
  for c in text.chars {
    if c is '[' | ']' | '{' | '}' | '(' | ')' | '"' | ',' | '…' or c.is_unsafe_to_print() {
      return false
    }
  }

  true
}

// Spells a field's key, or the name before a bracket.
pub fn name(text: Str) -> Text {
  claim is_balanced(result)

  is_quoted = text.has(':') or not can_be_bare(text)
  proof spelled_is_balanced(text.char_list(), is_quoted)
  spell(text, is_quoted)
}

pub fn spell(text: Str, is_quoted: Bool) -> Text {
  claim result == spelled(text.char_list(), is_quoted)
  claim result.char_count() == spelled_width(text.char_list(), is_quoted)

  proof bare_is_itself(text)
  if not is_quoted { return text }

  var quoted = "\""
  spec var done: [Char] = []
  for c in text.chars {
    invariant done + _rest.char_list() == text.char_list()
    invariant quoted == ['"'] + contents(done, is_quoted)
    invariant quoted.char_count() + 1 == spelled_width(done, is_quoted)

    if escape(c) is some(escaped) { quoted.add(escaped) } else { quoted.push_char(c) }
    spec done = done + [c]
  }

  quoted.push('"')
  quoted
}

pub fn spell_chars(chars: [Char], is_quoted: Bool) -> Text {
  claim result == spelled(chars, is_quoted)
  claim result.char_count() == spelled_width(chars, is_quoted)

  spell(Text.from_chars(chars), is_quoted)
}

// Returns the width of `spell(text, is_quoted)`. If that's more than `limit`, it stops early, and
// returns some smaller width that's still more than `limit`.
pub fn width(text: Str, is_quoted: Bool, limit: Size) -> Width {
  spec exact = spelled_width(text.char_list(), is_quoted)
  claim if exact <= limit { result == exact } else { limit < result <= exact }

  var total: Width = quotes_width(is_quoted)
  for c in text.chars {
    if total > limit { break }
    total += char_width(c, is_quoted)
  }

  total
}

pub spec fn spelled(chars: [Char], is_quoted: Bool) -> [u8] {
  if is_quoted { ['"'] + contents(chars, is_quoted) + ['"'] } else { contents(chars, is_quoted) }
}

// The characters as they're spelled, without the quotes around them.
pub spec fn contents(chars: [Char], is_quoted: Bool) -> [u8] {
  chars.flat_map(c => spelled_char(c, is_quoted))
}

spec fn spelled_char(c: Char, is_quoted: Bool) -> [u8] {
  if is_quoted and escape(c) is some(escaped) { escaped.bytes } else { utf8_of(Int(c)) }
}

pub spec fn is_plain(chars: [Char]) -> Bool {
  every c in chars { c is not '[' | ']' | '{' | '}' | '(' | ')' | '"' }
}

pub spec fn spelled_width(chars: [Char], is_quoted: Bool) -> Int {
  quotes_width(is_quoted) + chars.sum(c => char_width(c, is_quoted))
}

pub fn quotes_width(is_quoted: Bool) -> Size {
  if is_quoted { 2 } else { 0 }
}

pub fn char_width(c: Char, is_quoted: Bool) -> Size {
  if is_quoted and escape(c) is some(escaped) { escaped.char_count() } else { 1 }
}

// Returns what stands for a character inside quotes, or none if it stands for itself.
fn escape(c: Char) -> Text? {
  claim if c is '"' | '\\' { result is not none }
  claim if result is some(escaped) {
    escaped.size >= 2
      and escaped[0] == '\\'
      and every byte in escaped.bytes[2..] { byte is not '"' | '\\' }
  }

  match c {
    '"' => `\"`
    '\\' => `\\`
    '\n' => `\n`
    '\r' => `\r`
    '\t' => `\t`
    else => if c.is_unsafe_to_print() { "\\u\{{Int(c).hex(1)}}" } else { none }
  }
}
