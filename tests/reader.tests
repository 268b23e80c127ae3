// A plain printer and a plain reader of previews, for the tests to judge the package by. They're
// written from the README's format, and call none of the package's code.

import previews { Omission, Unit }
import ../src/samples { Value }

pub fn in_full(value: Value) -> Text {
  match value {
    :number(_) | :atom(_) | :string(_) => {
      (text, is_quoted) = leaf_of(value) else panic("not a leaf")
      written(text.char_list(), is_quoted)
    }
    else => {
      (opening, closing) = brackets_of(value)
      items = children_of(value).map(((label, child)) => label + in_full(child))
      opening + items.join(", ") + closing
    }
  }
}

// The fewest characters that can show a value's ends or its brackets, or else all of it.
pub fn stub_width(value: Value) -> Int {
  full = in_full(value)
  if leaf_of(value) is some((text, is_quoted)) {
    chars = text.char_list()
    if chars.size < 3 { return full.char_count() }
    (head, tail) = (written(chars[..1], is_quoted), written(chars.last_items(1), is_quoted))
    return min(full.char_count(), "{head}…{chars.size - 2}…{tail}".char_count())
  }

  (opening, closing) = brackets_of(value)
  min(full.char_count(), "{opening}…{children_of(value).size}…{closing}".char_count())
}

// What's printed if every item but one is hidden.
pub fn alone(item: Str, index: Int, count: Int) -> Text {
  before = if index > 0 { "…{index}…, " } else { "" }
  after = if index < count - 1 { ", …{count - 1 - index}…" } else { "" }
  before + item + after
}

// What an omission hides, printed in full.
pub fn hidden_by(root: Value, omission: Omission) -> Text {
  value = value_at(root, omission.path)
  match omission.unit {
    :items => in_full(only_items(value, omission.first, omission.count))
    :characters => only_characters(value, omission.first, omission.first + omission.count)
    :value => in_full(value)
    :key => only_of_key(root, omission.path, omission.first, omission.first + omission.count)
  }
}

pub fn only_items(value: Value, first: Size, count: Size) -> Value {
  match value {
    :list(items) => :list(items[first..first + count])
    :tuple(name, items) => :tuple(name, items[first..first + count])
    :record(fields) => :record(fields[first..first + count])
    else => panic("not a branch")
  }
}

pub fn only_characters(value: Value, first: Size, end: Size) -> Text {
  (text, is_quoted) = leaf_of(value) else panic("not a leaf")
  written(text.char_list()[first..end], is_quoted)
}

fn only_of_key(root: Value, path: [Size], first: Size, end: Size) -> Text {
  key = key_of(value_at(root, path[..path.size - 1]), path[path.size - 1])
  written(key[first..end], is_quoted: true)
}

// Looks only at the text, and skips what's in quotes.
pub fn is_balanced(text: Str) -> Bool {
  var closers = List<Char>(), is_in_quotes = false, is_escaped = false
  for c in text.chars {
    if is_in_quotes {
      is_in_quotes = is_escaped or c != '"'
      is_escaped = not is_escaped and c == '\\'
      continue
    }

    match c {
      '"' => is_in_quotes = true
      '[' => closers.push(']')
      '(' => closers.push(')')
      '{' => closers.push('}')
      ']' | ')' | '}' => if closers.pop() != c { return false }
      else => {}
    }
  }

  closers.is_empty() and not is_in_quotes
}

pub data Misread { at: Int, expected: Text }

// Follows the text through the value, and returns the omissions that its markers stand for. It
// fails unless what's shown is the value's own, and each marker counts just what's missing.
pub fn omissions_in(text: Str, value: Value) -> List<Omission> { read_all(text, value).omissions }

// How each part that's shown is printed, without its key, by its path.
pub fn parts_in(text: Str, value: Value) -> Map<List<Size>, Text> { read_all(text, value).parts }

// The positions of the children that a branch's text shows any part of.
pub fn shown_children(text: Str, branch: Value) -> List<Int> {
  if not text.starts_with("[") and not text.starts_with("\{") { return [] }
  gaps = omissions_in(text, branch).filter(omission => omission.path.is_empty())
  List
    .filled_by(children_of(branch).size, index => index)
    .filter(index => not gaps.any(gap => gap.first <= index < gap.first + gap.count))
}

fn read_all(text: Str, value: Value) -> Reader {
  var reader = Reader { text }
  if text is "" | "…1…" {
    reader.at = text.size
    reader.note([], :value, first: 0, count: 1, marker_start: 0)
  } else {
    reader.read_value(value, [])
  }

  if reader.at < text.size { fail Misread { at: reader.at, expected: "the end" } }
  reader
}

type Reader {
  text: Text,
  at: Size = 0,
  omissions: List<Omission> = [],
  parts: Map<List<Size>, Text> = Map(),
}

fn Reader.read_value(edit self, value: Value, path: [Size]) {
  start = @at
  if leaf_of(value) is some((text, is_quoted)) {
    @read_leaf(text.char_list(), is_quoted, path)
  } else {
    @read_branch(value, path)
  }

  @parts[path] = @text[start..@at]
}

fn Reader.read_branch(edit self, value: Value, path: [Size]) {
  (opening, closing) = brackets_of(value)
  children = children_of(value)
  @eat(opening)
  var index = 0
  while index < children.size {
    if index > 0 { @eat(", ") }
    if @text[@at..].starts_with("…") {
      index += @read_marker(path, :items, first: index)
    } else {
      @read_label(children[index].0, key_of(value, index), path + [Size(index)])
      @read_value(children[index].1, path + [Size(index)])
      index += 1
    }
  }

  if index > children.size { fail Misread { at: @at, expected: "a smaller count" } }
  @eat(closing)
}

fn Reader.read_label(edit self, label: Str, key: [Char], path: [Size]) {
  if key.size <= 40 or @text[@at..].starts_with(label) { return @eat(label) }
  @eat(written(key[..12], is_quoted: true))
  if @read_marker(path, :key, first: 12) != key.size - 24 {
    fail Misread { at: @at, expected: "another count" }
  }

  @eat(written(key.last_items(12), is_quoted: true) + ": ")
}

fn Reader.read_leaf(edit self, chars: [Char], is_quoted: Bool, path: [Size]) {
  quote = if is_quoted { "\"" } else { "" }
  cut = quote + "…"
  @eat(quote)
  for kept, c in chars {
    if kept > 0 and @text[@at..].starts_with(cut) {
      @eat(quote)
      end = kept + @read_marker(path, :characters, first: kept)
      if end >= chars.size { fail Misread { at: @at, expected: "a smaller count" } }
      return @eat(written(chars[end..], is_quoted))
    }

    if is_quoted { @eat(escaped(c)) } else { @eat("{c}") }
  }

  @eat(quote)
}

fn Reader.read_marker(edit self, path: [Size], unit: Unit, first: Size) -> Size {
  marker_start = @at
  @eat("…")
  (digits, _) = @text[@at..].cut_text("…")
  count = digits.to_int() else 0
  if count <= 0 { fail Misread { at: @at, expected: "a count" } }
  @eat("{count}…")
  @note(path, unit, first, count, marker_start)
  count
}

fn Reader.note(edit self, path: [Size], unit: Unit, first: Size, count: Size, marker_start: Size) {
  @omissions.push(Omission { path, unit, first, count, marker_start, marker_end: @at })
}

fn Reader.eat(edit self, expected: Str) {
  if not @text[@at..].starts_with(expected) { fail Misread { at: @at, expected } }
  @at += expected.size
}

pub fn leaf_of(value: Value) -> (Text, Bool)? {
  match value {
    :number(number) => ("{number}", false)
    :atom(text) => (text, needs_quotes(text))
    :string(text) => (text, true)
    else => none
  }
}

pub fn children_of(value: Value) -> List<(Text, Value)> {
  match value {
    :list(items) | :tuple(_, items) => items.map(item => ("", item))
    :record(fields) => fields.map(((key, field)) => ("{written_name(key)}: ", field))
    else => []
  }
}

pub fn value_at(root: Value, path: [Size]) -> Value {
  [index, ..] = path else return root
  value_at(children_of(root)[index].1, path[1..])
}

// It's empty for a child that has no key.
pub fn key_of(branch: Value, index: Size) -> List<Char> {
  if branch is :record(fields) { fields[index].0.char_list() } else { [] }
}

// How much narrower a child is with its key's short form, or 0 if it has none that's narrower.
pub fn key_saving(branch: Value, index: Size) -> Int {
  key = key_of(branch, index)
  if key.size <= 40 { return 0 }
  short = "{written(key[..12], true)}…{key.size - 24}…{written(key.last_items(12), true)}"
  max(written_name(Text.from_chars(key)).char_count() - short.char_count(), 0)
}

pub fn brackets_of(value: Value) -> (Text, Text) {
  match value {
    :tuple("", _) => ("(", ")")
    :tuple(name, _) => ("{written_name(name)}(", ")")
    :record(_) => ("\{", "}")
    else => ("[", "]")
  }
}

fn needs_quotes(text: Str) -> Bool {
  punctuation = `[](){}",…`.char_list()
  text == ""
    or text.starts_with(" ")
    or text.ends_with(" ")
    or text.char_list().any(c => punctuation.has(c) or c.is_unsafe_to_print())
}

fn written_name(name: Str) -> Text {
  written(name.char_list(), needs_quotes(name) or name.contains(":"))
}

pub fn written(chars: [Char], is_quoted: Bool) -> Text {
  if not is_quoted { return Text.from_chars(chars) }
  "\"" + chars.map(c => escaped(c)).join("") + "\""
}

fn escaped(c: Char) -> Text {
  if c is '"' | '\\' { return "\\{c}" }
  if ['\n', '\r', '\t'].find(c) is some(at) { return "\\{Char("nrt"[at])}" }
  if c.is_unsafe_to_print() { `\u{` + Int(c).to_radix(16, 1) + "}" } else { "{c}" }
}

test "the reader notices a wrong count, a wrong item and an open bracket" {
  value = samples.numbers(9)
  expect omissions_in("[1, …7…, 9]", value).map(omission => (omission.first, omission.count))
    == [(1, 7)]
  expect omissions_in(
    each("[1, …6…, 9]", "[1, …9…]", "[2, …7…, 9]", "[1, …8…"),
    value,
  ) fails Misread { .. }
  expect is_balanced(`{a: ["]\""]}`) and not is_balanced(each("[", "[)", `"a`, "]"))
}
