// The ways that the other tests call the package.

import previews { Omission, Pin, Preview, Shape, Step, View, expand, preview, preview_at }
import ../src/samples { Value, describe }

pub fn previewed(value: Value, budget: Size, pins: [Pin] = []) -> Preview {
  preview<read Value>(value, budget, describe, pins)
}

pub fn expanded(root: Value, omission: Omission, budget: Size, pins: [Pin] = []) -> Preview? {
  expand<read Value>(root, omission, budget, describe, pins)
}

pub fn items_of(path: List<Size>, first: Size, count: Size) -> Omission {
  Omission { path, unit: :items, first, count, marker_start: 0, marker_end: 0 }
}

pub fn pin_at(path: [Size]) -> Pin { path.map(index => Step.position(index)) }
pub fn pins_at(paths: [List<Size>]) -> List<Pin> { paths.map(path => pin_at(path)) }

// Returns a list or a record with one more child at each end, and an omission of all the others.
pub fn padded(branch: Value) -> (Value, Omission) {
  extra = Value.atom("extra")
  (wider, count) = match branch {
    :list(items) => (Value.list([extra] + items + [extra]), items.size)
    :record(fields) => (Value.record([("a", extra)] + fields + [("z", extra)]), fields.size)
    else => panic("not a list or a record")
  }

  (wider, items_of([], first: 1, count))
}

pub type Setting = alone | nested | at_path | expanded

// Previews a list or a record in a setting that leaves it exactly `room`, and returns its own text.
pub fn text_in(setting: Setting, branch: Value, room: Size) -> Text {
  match setting {
    :alone => previewed(branch, room).text
    :nested => {
      outer = Value.record([("in", :tuple("", [branch]))])
      text = previewed(outer, room + `{in: ()}`.size).text
      text.trim_prefix(`{in: (`).trim_suffix(`)}`)
    }
    :at_path => {
      outer = Value.list([:number(0), branch])
      preview_at<read Value>(outer, [1], room, describe)?.text else panic("no such path")
    }
    :expanded => {
      (wider, omission) = padded(branch)
      expanded(wider, omission, room)?.text else panic("no such items")
    }
  }
}

// The record's text, which has to be the same at any depth and in all three calls.
pub fn text_everywhere(record: Value, budget: Size) -> Text {
  text = text_in(:alone, record, budget)
  for setting in Setting.all { expect text_in(setting, record, budget) == text }
  text
}

pub data TooManyCalls { limit: Int }

// Also returns how often `describe_id` was called. It fails as soon as that passes `limit`.
pub fn counted(
  root: Int,
  budget: Size,
  describe_id: fn(take Int, View) -> Shape<Int>,
  pins: [Pin] = [],
  limit: Int = Int.max_value(),
) -> (Preview, Int) {
  var calls = 0
  shown = preview(root, budget, (take id, view) => {
    calls += 1
    if calls > limit { fail TooManyCalls { limit } }
    describe_id(id, view)
  }, pins)

  (shown, calls)
}
