// Why nothing that's spelled can leave a bracket or a quote open.

part of spelling

pub proof fn marker_is_balanced(count: Size) {
  claim is_balanced(marker_bytes(count))

  balance.plain_is_balanced(marker_bytes(count))
}

pub proof fn spelled_is_balanced(chars: [Char], is_quoted: Bool) {
  require is_quoted or is_plain(chars)
  claim is_balanced(spelled(chars, is_quoted))

  if is_quoted {
    contents_stay_quoted(chars)
    balance.quoted_is_balanced(contents(chars, true))
  } else {
    balance.plain_is_balanced(contents(chars, false))
  }
}

proof fn contents_stay_quoted(chars: [Char]) {
  claim stays_quoted(contents(chars, true))

  if chars.last() is some(last) {
    before = chars[..chars.size - 1]
    contents_stay_quoted(before)
    char_stays_quoted(last)
    balance.both_stay_quoted(contents(before, true), spelled_char(last, true))
  }
}

proof fn char_stays_quoted(c: Char) {
  claim stays_quoted(spelled_char(c, true))

  if escape(c) is some(escaped) {
    balance.plain_stays_quoted(escaped.bytes[2..])
    balance.both_stay_quoted(escaped.bytes[..2], escaped.bytes[2..])
  }
}

proof fn bare_is_itself(text: Str) {
  claim contents(text.char_list(), false) == text

  bare_decodes(text.char_list())
  utf8_back(contents(text.char_list(), false), text)
}

proof fn bare_decodes(chars: [Char]) {
  claim is_utf8(contents(chars, false))
  claim utf8_chars(contents(chars, false)) == chars.map(c => Int(u32(c)))

  if chars.last() is some(last) {
    bare_decodes(chars[..chars.size - 1])
    utf8_push(contents(chars[..chars.size - 1], false), Int(last))
  }
}

pub proof fn contents_split(chars: [Char], first: Int, end: Int, is_quoted: Bool) {
  require 0 <= first <= end <= chars.size
  claim contents(chars, is_quoted)
    == contents(chars[..first], is_quoted)
      + contents(chars[first..end], is_quoted)
      + contents(chars[end..], is_quoted)
}

pub proof fn width_is_counted(chars: [Char], is_quoted: Bool) {
  claim spelled(chars, is_quoted).char_count() == spelled_width(chars, is_quoted)

  if chars.last() is some(last) {
    width_is_counted(chars[..chars.size - 1], is_quoted)
    utf8_one(Int(last))
  }
}
