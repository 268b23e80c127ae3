fn printed(text: Str, is_quoted: Bool, room: Size) -> Text? {
  match try excerpt(text, is_quoted, room) {
    :whole(whole) => whole
    :cut(cut) => "{cut.head}…{cut.hidden_count}…{cut.tail}"
  }
}

test printed {
  "abcdefghijklm", true, 15   => `"abcdefghijklm"`
  "abcdefghijklm", true, 14   => `"abcd"…6…"klm"`
  "abcdefghijklm", true, 10   => `"a"…11…"m"`
  "abcdefghijklm", true, 9    => none
  "1234567890", false, 7      => "12…6…90"
  "αβγδεζηθικλμ", true, 11    => `"αβ"…8…"λμ"`
  "a\u{1b}cdefghij", true, 12 => `"a"…5…"ghij"`
  "", true, 2                 => `""`
  "", true, 1                 => none
  "\n\n", true, 5             => none
}

test "an excerpt fits, and has the text's own ends" (text: Text, is_quoted: Bool, room: u8) {
  shown = printed(text, is_quoted, room) else return
  expect shown.char_count() <= room
  if excerpt(text, is_quoted, room) is some(:cut(cut)) {
    chars = text.char_list()
    end = cut.first_hidden + cut.hidden_count
    expect 0 < cut.first_hidden < end < chars.size
    expect cut.head == spelling.spell(Text.from_chars(chars[..cut.first_hidden]), is_quoted)
    expect cut.tail == spelling.spell(Text.from_chars(chars[end..]), is_quoted)
  }
}

test "a stub's width is always enough" (text: Text, is_quoted: Bool) {
  expect excerpt(text, is_quoted, stub_width(text, is_quoted)) is not none
}
