// Expanding an omission, and previewing the part at a path.

import previews { Omission, Preview, preview_at }
import ../src/samples { Value, describe, numbers }
import ./calls { expanded, items_of, previewed }
import ./reader { value_at }
import ./recipes { Recipe }

fn report() -> Value {
  :record([("id", :number(7)), ("rows", :list([numbers(3), numbers(1000)]))])
}

test "an omission can be expanded, and so can the omissions of that" {
  first = previewed(report(), 50)
  expect first.text == "\{id: 7, rows: [[1, 2, 3], [1, 2, 3, …996…, 1000]]}"
  second = try expanded(report(), first.omissions[0], 24)
  expect second.text == "[4, 5, …992…, 998, 999]"
  omission = second.omissions[0]
  expect omission.path == [1, 1] and omission.first == 5
  expect expanded(report(), omission, 20)?.text == "[6, 7, …989…, 997]"
}

test "an expansion with too little room gives the same omission back" {
  omission = Omission {
    path: [1, 1],
    unit: :items,
    first: 5,
    count: 100,
    marker_start: 0,
    marker_end: 9,
  }

  expect expanded(report(), omission, 6) == Preview { text: "…100…", omissions: [omission] }
}

test "a part that the value doesn't have is refused" {
  fine = items_of([1, 0], first: 1, count: 2)
  expect expanded(report(), fine, 80)?.text == "[2, 3]"
  stale = each(
    Omission { ..fine, count: 3 },
    Omission { ..fine, first: 1 << 56, count: 1 << 56 },
    Omission { ..fine, unit: :characters },
    Omission { ..fine, path: [1, 2] },
    Omission { ..fine, path: [0, 0] },
    Omission { ..fine, path: [0], first: 0, count: 1 },
    Omission { ..fine, path: [0], unit: :characters },
  )

  expect expanded(report(), stale, 80) is none
}

test "a path reaches a field whose key is too long to show" {
  value = Value.record([("k".repeat(500), numbers(100))])
  expect previewed(value, 20).text == "\{…1…}"
  shown = try preview_at<read Value>(value, [0], 14, describe)
  expect shown.text == "[1, …98…, 100]" and shown.omissions[0].path == [0]
  expect preview_at<read Value>(value, [1], 14, describe) is none
}

test "with enough room, an expansion is just what was hidden" (recipe: Recipe, budget: u8) {
  value = recipes.value_of(recipe)
  for omission in previewed(value, budget % 64).omissions {
    text = reader.hidden_by(value, omission)
    expect expanded(value, omission, text.char_count()) == Preview { text, omissions: [] }
  }
}

test "an expansion's own omissions lead to what they hide" (recipe: Recipe, budget: u8) {
  value = recipes.value_of(recipe)
  for outer in previewed(value, 24).omissions {
    shown = try expanded(value, outer, budget % 64)
    expect shown.text.char_count() <= budget % 64 and reader.is_balanced(shown.text)

    parent = value_at(value, outer.path)
    if shown.text.is_empty() or shown.text.starts_with("…") {
      expect shown.omissions.map(inner => reader.hidden_by(value, inner))
        == [reader.hidden_by(value, outer)]
    } else if outer.unit is :items {
      part = reader.only_items(parent, outer.first, outer.count)
      expected = reader.omissions_in(shown.text, part).map(inner => reader.hidden_by(part, inner))
      expect shown.omissions.map(inner => reader.hidden_by(value, inner)) == expected
    } else if outer.unit is :characters and shown.omissions is [inner] {
      head = reader.only_characters(parent, outer.first, inner.first)
      tail = reader.only_characters(parent, inner.first + inner.count, outer.first + outer.count)
      expect shown.text == "{head}…{inner.count}…{tail}"
    }
  }
}
