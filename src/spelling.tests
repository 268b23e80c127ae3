test name {
  "id"         => "id"
  "first name" => "first name"
  "größe"      => "größe"
  ""           => `""`
  " id"        => `" id"`
  "a: b"       => `"a: b"`
  "a, b"       => `"a, b"`
  "f(x"        => `"f(x"`
  "…3…"        => `"…3…"`
  "a\nb"       => `"a\nb"`
}

test "quotes, backslashes and what a terminal would act on are escaped" {
  expect spell("\"\\\r\t\u{1b}\u{202e}é", is_quoted: true) == `"\"\\\r\t\u{1b}\u{202e}é"`
}

test "a width is exact up to its limit" (text: Text, is_quoted: Bool, limit: u8) {
  actual = spell(text, is_quoted).char_count()
  measured = width(text, is_quoted, limit)
  expect if actual <= limit { measured == actual } else { limit < measured <= actual }
}

test marker_width {
  1         => 3
  10        => 4
  1_000_000 => 9
}
