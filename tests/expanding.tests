import previews { Omission, Preview, expand, preview, preview_at }
import ../src/samples { Value, describe, numbers }
import ./reader
import ./recipes { Recipe }

fn expanded(root: Value, omission: Omission, budget: Size) -> Preview? {
  expand<read Value>(root, omission, budget, describe)
}

fn report() -> Value {
  :record([("id", :number(7)), ("rows", :list([numbers(3), numbers(1000)]))])
}

test "an omission can be expanded, and so can the omissions of that" {
  first = preview<read Value>(report(), 50, describe)
  expect first.text == "\{id: 7, rows: [[1, 2, 3], [1, 2, 3, …996…, 1000]]}"
  second = try expanded(report(), first.omissions[0], 24)
  expect second.text == "[4, 5, …992…, 998, 999]"
  omission = second.omissions[0]
  expect omission.path == [1, 1] and omission.first == 5
  expect expanded(report(), omission, 20)?.text == "[6, 7, …989…, 997]"
}

test "an expansion with too little room gives the same omission back" {
  omission = Omission {
    path: [1, 1],
    unit: :items,
    first: 5,
    count: 100,
    marker_start: 0,
    marker_end: 9,
  }

  expect expanded(report(), omission, 6) == Preview { text: "…100…", omissions: [omission] }
}

test "a part that the value doesn't have is refused" {
  fine = Omission { path: [1, 0], unit: :items, first: 1, count: 2, marker_start: 0, marker_end: 0 }
  expect expanded(report(), fine, 80)?.text == "[2, 3]"
  stale = each(
    Omission { ..fine, count: 3 },
    Omission { ..fine, first: 1 << 56, count: 1 << 56 },
    Omission { ..fine, unit: :characters },
    Omission { ..fine, path: [1, 2] },
    Omission { ..fine, path: [0, 0] },
    Omission { ..fine, path: [0], first: 0, count: 1 },
    Omission { ..fine, path: [0], unit: :characters },
  )

  expect expanded(report(), stale, 80) is none
}

test "a path reaches a field whose key is too long to show" {
  value = Value.record([("k".repeat(500), numbers(100))])
  expect preview<read Value>(value, 20, describe).text == "\{…1…}"
  shown = try preview_at<read Value>(value, [0], 14, describe)
  expect shown.text == "[1, …98…, 100]" and shown.omissions[0].path == [0]
  expect preview_at<read Value>(value, [1], 14, describe) is none
}

pub fn value_at(root: Value, path: [Size]) -> Value {
  [index, ..] = path else return root
  value_at(reader.children_of(root)[index].1, path[1..])
}

fn only_items(value: Value, first: Size, count: Size) -> Value {
  match value {
    :list(items) => :list(items[first..first + count])
    :tuple(name, items) => :tuple(name, items[first..first + count])
    :record(fields) => :record(fields[first..first + count])
    else => panic("not a branch")
  }
}

fn only_characters(value: Value, first: Size, end: Size) -> Text {
  (text, is_quoted) = reader.leaf_of(value) else panic("not a leaf")
  reader.written(text.char_list()[first..end], is_quoted)
}

fn only_of_key(root: Value, path: [Size], first: Size, end: Size) -> Text {
  key = reader.key_of(value_at(root, path[..path.size - 1]), path[path.size - 1])
  reader.written(key[first..end], is_quoted: true)
}

// What an omission hides, printed in full.
pub fn hidden_by(root: Value, omission: Omission) -> Text {
  value = value_at(root, omission.path)
  match omission.unit {
    :items => reader.in_full(only_items(value, omission.first, omission.count))
    :characters => only_characters(value, omission.first, omission.first + omission.count)
    :value => reader.in_full(value)
    :key => only_of_key(root, omission.path, omission.first, omission.first + omission.count)
  }
}

test "with enough room, an expansion is just what was hidden" (recipe: Recipe, budget: u8) {
  value = recipes.value_of(recipe)
  for omission in preview<read Value>(value, budget % 64, describe).omissions {
    text = hidden_by(value, omission)
    expect expanded(value, omission, text.char_count()) == Preview { text, omissions: [] }
  }
}

test "an expansion's own omissions lead to what they hide" (recipe: Recipe, budget: u8) {
  value = recipes.value_of(recipe)
  for outer in preview<read Value>(value, 24, describe).omissions {
    shown = try expanded(value, outer, budget % 64)
    expect shown.text.char_count() <= budget % 64 and reader.is_balanced(shown.text)

    parent = value_at(value, outer.path)
    if shown.text.is_empty() or shown.text.starts_with("…") {
      expect shown.omissions.map(inner => hidden_by(value, inner)) == [hidden_by(value, outer)]
    } else if outer.unit is :items {
      part = only_items(parent, outer.first, outer.count)
      expected = reader.omissions_in(shown.text, part).map(inner => hidden_by(part, inner))
      expect shown.omissions.map(inner => hidden_by(value, inner)) == expected
    } else if outer.unit is :characters and shown.omissions is [inner] {
      head = only_characters(parent, outer.first, inner.first)
      tail = only_characters(parent, inner.first + inner.count, outer.first + outer.count)
      expect shown.text == "{head}…{inner.count}…{tail}"
    }
  }
}
