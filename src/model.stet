// What a value looks like with no budget, and what an omission hides. This is only for claims. It's
// worked out from `describe` alone, and knows nothing of how a preview is measured or laid out.

part proofs/model

import ./drafts { Omission, PinReport, Preview, Unit }
import ./excerpts
import ./pins { Step }
import ./rows
import ./spelling
import ./view { Branch, Child, Shape, Sketch, View }

// A value may be endless, so it's only written to this depth, which no preview can reach.
pub const deepest = 1 << 56

// The value that a path leads to, with its key.
pub spec fn part_at<T: Copy, E>(
  root: T,
  path: [Int],
  describe: fn(take T, View) -> Shape<T> fails E,
) -> Child<T>? {
  index = path.last() else return Child { value: root }
  parent = try part_at(root, path[..path.size - 1], describe)
  if 0 <= index <= 1 << 56 { view.child_at(parent.value, index, describe) } else { none }
}

pub spec fn label_at<T: Copy, E>(
  root: T,
  path: [Int],
  describe: fn(take T, View) -> Shape<T> fails E,
) -> [u8] {
  if part_at(root, path, describe) is some(found) { found.label.bytes } else { [] }
}

// A field's key, as it was given.
pub spec fn key_at<T: Copy, E>(
  root: T,
  path: [Int],
  describe: fn(take T, View) -> Shape<T> fails E,
) -> [Char] {
  if part_at(root, path, describe) is some(found) { found.key.char_list() } else { [] }
}

pub spec fn sketch_at<T: Copy, E>(
  root: T,
  path: [Int],
  describe: fn(take T, View) -> Shape<T> fails E,
) -> Sketch {
  found = part_at(root, path, describe) else return :missing
  view.sketch_of(found.value, describe)
}

// The value at a path, with its key, and with nothing left out.
pub spec fn in_full<T: Copy, E>(
  root: T,
  path: [Int],
  describe: fn(take T, View) -> Shape<T> fails E,
) -> [u8] {
  opaque

  decreases (max(deepest - path.size, 0), 1, 0)

  label_at(root, path, describe) + match sketch_at(root, path, describe) {
    :leaf(letters) => spelling.spelled(letters.chars, letters.is_quoted)
    :branch(branch) =>
      branch.opening.bytes + items(root, path, 0, branch.count, describe) + branch.kind.closer.bytes
    :missing => []
  }
}

// Some of a branch's children in full, with separators between them.
pub spec fn items<T: Copy, E>(
  root: T,
  path: [Int],
  first: Int,
  end: Int,
  describe: fn(take T, View) -> Shape<T> fails E,
) -> [u8] {
  opaque

  decreases (max(deepest - path.size, 0), 0, max(end - first, 0))

  if end <= first or path.size >= deepest { return [] }
  last = in_full(root, path + [end - 1], describe)
  if end == first + 1 {
    last
  } else {
    items(root, path, first, end - 1, describe) + ", ".bytes + last
  }
}

pub spec fn full_width<T: Copy, E>(
  root: T,
  path: [Int],
  describe: fn(take T, View) -> Shape<T> fails E,
) -> Int {
  in_full(root, path, describe).char_count()
}

// The widths of a branch's first children in full, without separators.
pub spec fn children_width<T: Copy, E>(
  root: T,
  path: [Int],
  count: Int,
  describe: fn(take T, View) -> Shape<T> fails E,
) -> Int {
  if count <= 0 { return 0 }
  children_width(root, path, count - 1, describe) + full_width(root, path + [count - 1], describe)
}

// What an omission says that it hides.
pub spec fn hidden<T: Copy, E>(
  root: T,
  path: [Int],
  unit: Unit,
  first: Int,
  end: Int,
  describe: fn(take T, View) -> Shape<T> fails E,
) -> [u8]? {
  match (unit, sketch_at(root, path, describe)) {
    (:value, _) if first == 0 and end == 1 => in_full(root, path, describe)
    (:items, :branch(branch)) if 0 <= first < end <= branch.count =>
      items(root, path, first, end, describe)
    (:characters, :leaf(letters)) if 0 < first < end < letters.chars.size =>
      spelling.contents(letters.chars[first..end], letters.is_quoted)
    else => none
  }
}

// A preview with each marker replaced by what its omission says that it hides. In a cut string, the
// two quotes that touch the marker go too, and all of a key's short form is replaced by the key.
// It's none if an omission names something that isn't there.
pub spec fn restored<T: Copy, E>(
  text: [u8],
  omissions: [Omission],
  root: T,
  describe: fn(take T, View) -> Shape<T> fails E,
) -> [u8]? {
  opaque

  last = omissions.last() else return text
  if last.unit is :key {
    (start, end) = try short_key_span(text, last, key_at(root, last.path, describe))
    before = try restored(text[..start], omissions[..omissions.size - 1], root, describe)
    return before + label_at(root, last.path, describe) + text[end..]
  }

  quote = Int(
    last.unit is :characters
      and sketch_at(root, last.path, describe) is :leaf(letters)
      and letters.is_quoted
  )
  (start, end) = (last.marker_start - quote, last.marker_end + quote)
  if not (0 <= start <= end <= text.size) { return none }

  before = try restored(text[..start], omissions[..omissions.size - 1], root, describe)
  middle = try hidden(root, last.path, last.unit, last.first, last.first + last.count, describe)
  before + middle + text[end..]
}

// Where the short form around a marker starts and ends, with its colon and space. It's none unless
// the key has more than 40 characters, the text has its first 12 and its last 12, and the omission
// counts those between.
pub spec fn short_key_span(text: [u8], omission: Omission, key: [Char]) -> (Int, Int)? {
  claim if result is some((start, end)) { 0 <= start <= end <= text.size }

  if not (key.size > 40 and omission.first == 12 and omission.count == key.size - 24) {
    return none
  }

  head = spelling.spelled(key[..12], is_quoted: true)
  tail = spelling.spelled(key[key.size - 12..], is_quoted: true) + ": ".bytes
  (start, end) = (omission.marker_start - head.size, omission.marker_end + tail.size)
  if not (0 <= start and omission.marker_start <= omission.marker_end and end <= text.size) {
    return none
  }

  is_there = text[start..omission.marker_start] == head and text[omission.marker_end..end] == tail
  if is_there { (start, end) } else { none }
}

// One of a branch's first 8 or last 8 children `fits_as_slim`. `margin` children at each end are
// left out of this, and `room` is what lies between them.
pub spec fn has_room_for_slim<T: Copy, E>(
  root: T,
  path: [Int],
  count: Int,
  margin: Int,
  room: Int,
  describe: fn(take T, View) -> Shape<T> fails E,
) -> Bool {
  any index in margin..count - margin {
    (index < 8 or index >= count - 8)
      and fits_as_slim(root, path, index, count, margin, room, describe)
  }
}

// The child is at most 24 characters wide, and fits in full if all of its siblings between the
// margins are hidden.
pub spec fn fits_as_slim<T: Copy, E>(
  root: T,
  path: [Int],
  index: Int,
  count: Int,
  margin: Int,
  room: Int,
  describe: fn(take T, View) -> Shape<T> fails E,
) -> Bool {
  width = full_width(root, path + [index], describe)
  width <= 24 and rows.width_alone(index - margin, width, count - 2 * margin) <= room
}

// A slim child fits in the room between the branch's brackets. If both ends have to be shown, it's
// one of them, or fits beside them.
pub spec fn must_show_slim<T: Copy, E>(
  root: T,
  path: [Int],
  branch: Branch,
  room: Int,
  describe: fn(take T, View) -> Shape<T> fails E,
) -> Bool {
  has_room_for_slim(root, path, branch.count, margin: 0, room, describe)
    and if must_show_ends(root, path, branch, room, describe) {
      has_slim_beside_ends(root, path, branch.count, room, describe)
    }
}

pub spec fn has_slim_beside_ends<T: Copy, E>(
  root: T,
  path: [Int],
  count: Int,
  room: Int,
  describe: fn(take T, View) -> Shape<T> fails E,
) -> Bool {
  (first, last) = (path + [0], path + [count - 1])
  between = room - end_width(root, first, describe) - end_width(root, last, describe) - 4
  min(full_width(root, first, describe), full_width(root, last, describe)) <= 24
    or has_room_for_slim(root, path, count, margin: 1, between, describe)
}

// One of a branch's first 8 or last 8 children `fits_as_small`, so huge ones can't be all it shows.
pub spec fn must_show_small<T: Copy, E>(
  root: T,
  path: [Int],
  count: Int,
  room: Int,
  describe: fn(take T, View) -> Shape<T> fails E,
) -> Bool {
  opaque

  any index in 0..count {
    (index < 8 or index >= count - 8) and fits_as_small(root, path, index, count, room, describe)
  }
}

// The child is small, and fits whole or cut if all of its siblings are hidden.
pub spec fn fits_as_small<T: Copy, E>(
  root: T,
  path: [Int],
  index: Int,
  count: Int,
  room: Int,
  describe: fn(take T, View) -> Shape<T> fails E,
) -> Bool {
  opaque

  width = full_width(root, path + [index], describe)
  stub = min(width, stub_width(root, path + [index], describe))
  width < 100 and rows.width_alone(index, stub, count) <= room
}

// The width of a value's stub, which is as far as it can be cut, with its key whole.
pub spec fn stub_width<T: Copy, E>(
  root: T,
  path: [Int],
  describe: fn(take T, View) -> Shape<T> fails E,
) -> Int {
  label_at(root, path, describe).char_count() + match sketch_at(root, path, describe) {
    :leaf(letters) => excerpts.exact_stub_width(letters.chars, letters.is_quoted)
    :branch(branch) => branch.opening.char_count() + spelling.marker_chars(branch.count) + 1
    :missing => 0
  }
}

// A child of the root that has to be printed in full, or that has to be shown but may be cut.
pub spec type Kept = whole(Int) | shown(Int)

// No omission hides more of this child than it may.
pub spec fn is_untouched(kept: Kept, omissions: [Omission]) -> Bool {
  every omission in omissions {
    spares(kept, omission.path, omission.unit, omission.first, omission.count)
  }
}

pub spec fn spares(kept: Kept, path: [Int], unit: Unit, first: Int, count: Int) -> Bool {
  if path.is_empty() {
    unit is :items and not (first <= kept.index() < first + count)
  } else {
    kept != :whole(path[0])
  }
}

pub spec fn Kept.index(self) -> Int {
  match self {
    :whole(index) | :shown(index) => index
  }
}

// If the root is a branch that `must_show_slim`, then a slim child is printed in full.
pub spec fn shows_slim_child<T: Copy, E>(
  omissions: [Omission],
  root: T,
  budget: Int,
  describe: fn(take T, View) -> Shape<T> fails E,
) -> Bool {
  opaque

  :branch(branch) = sketch_at(root, [], describe) else return true
  room = budget - branch.opening.char_count() - 1
  if must_show_slim(root, [], branch, room, describe) {
    any index in 0..branch.count {
      full_width(root, [index], describe) <= max(24, room / 3)
        and is_untouched(:whole(index), omissions)
    }
  }
}

// If the root is a branch that `must_show_small`, then a small child is shown.
pub spec fn shows_small_child<T: Copy, E>(
  omissions: [Omission],
  root: T,
  budget: Int,
  describe: fn(take T, View) -> Shape<T> fails E,
) -> Bool {
  opaque

  :branch(branch) = sketch_at(root, [], describe) else return true
  room = budget - branch.opening.char_count() - 1
  if must_show_small(root, [], branch.count, room, describe) {
    any index in 0..branch.count {
      full_width(root, [index], describe) < 100 and is_untouched(:shown(index), omissions)
    }
  }
}

pub spec fn must_show_ends<T: Copy, E>(
  root: T,
  path: [Int],
  branch: Branch,
  room: Int,
  describe: fn(take T, View) -> Shape<T> fails E,
) -> Bool {
  branch.kind is :list and has_room_for_ends(root, path, branch.count, room, describe)
}

// A branch's first and last children are small, and both fit in the room between its brackets if
// all the others are hidden.
pub spec fn has_room_for_ends<T: Copy, E>(
  root: T,
  path: [Int],
  count: Int,
  room: Int,
  describe: fn(take T, View) -> Shape<T> fails E,
) -> Bool {
  between = if count > 2 { spelling.marker_chars(count - 2) + 2 } else { 0 }
  (first, last) = (path + [0], path + [count - 1])
  count >= 2
    and full_width(root, first, describe) < 100
    and full_width(root, last, describe) < 100
    and end_width(root, first, describe) + 2 + between + end_width(root, last, describe) <= room
}

// The room that a list's end needs in order to count as fitting.
pub spec fn end_width<T: Copy, E>(
  root: T,
  path: [Int],
  describe: fn(take T, View) -> Shape<T> fails E,
) -> Int {
  width = full_width(root, path, describe)
  if width <= 24 { width } else { min(width, brief_width(root, path, describe)) }
}

// The width of a value's brief form, which is as far as it's cut for the sake of a sibling.
pub spec fn brief_width<T: Copy, E>(
  root: T,
  path: [Int],
  describe: fn(take T, View) -> Shape<T> fails E,
) -> Int {
  label_at(root, path, describe).char_count() + match sketch_at(root, path, describe) {
    :leaf(letters) => max(16, excerpts.exact_stub_width(letters.chars, letters.is_quoted))
    :branch(branch) => branch.opening.char_count() + spelling.marker_chars(branch.count) + 1
    :missing => 0
  }
}

// If the root is a list, and the budget has room for both of its ends, then it hides neither.
pub spec fn shows_ends<T: Copy, E>(
  omissions: [Omission],
  root: T,
  budget: Int,
  describe: fn(take T, View) -> Shape<T> fails E,
) -> Bool {
  opaque

  :branch(branch) = sketch_at(root, [], describe) else return true
  room = budget - branch.opening.char_count() - 1
  if must_show_ends(root, [], branch, room, describe) {
    is_untouched(:shown(0), omissions) and is_untouched(:shown(branch.count - 1), omissions)
  }
}

// The path that a pin leads to, or none if it leads nowhere.
pub spec fn destination<T: Copy, E>(
  root: T,
  pin: [Step],
  describe: fn(take T, View) -> Shape<T> fails E,
) -> [Int]? {
  step = pin.last() else return []
  parent = try destination(root, pin[..pin.size - 1], describe)
  :branch(branch) = sketch_at(root, parent, describe) else return none
  value = (try part_at(root, parent, describe)).value
  parent + [try picked(value, branch, step, describe)]
}

// The child of a branch that a step picks.
pub spec fn picked<T: Copy, E>(
  value: T,
  branch: Branch,
  step: Step,
  describe: fn(take T, View) -> Shape<T> fails E,
) -> Int? {
  match step {
    :position(index) if 0 <= index < branch.count => index
    :position(index) if 0 < -index <= branch.count => branch.count + index
    :key(key) if branch.kind is :record =>
      first_with_key(value, key, min(branch.count, 1000), describe)
    else => none
  }
}

// The first field with this key, among a record's first `count`.
pub spec fn first_with_key<T: Copy, E>(
  value: T,
  key: Text,
  count: Size,
  describe: fn(take T, View) -> Shape<T> fails E,
) -> Int? {
  if count == 0 { return none }
  if first_with_key(value, key, count - 1, describe) is some(index) { return index }
  field = try view.child_at(value, count - 1, describe)
  if field.label == view.label_of(key) { count - 1 } else { none }
}

// The path in a report.
pub spec fn reported_path(report: PinReport) -> [Int]? {
  if report is :whole(path) | :cut(path) | :hidden(path) { path } else { none }
}

// Each report agrees with the omissions, which say just what the text leaves out.
pub spec fn has_true_reports(shown: Preview) -> Bool {
  every report in shown.pins { is_true_report(report, shown.omissions) }
}

pub spec fn is_true_report(report: PinReport, omissions: [Omission]) -> Bool {
  path = reported_path(report) else return true
  is_hidden = any omission in omissions { covers(omission, path) }
  has_gap = any omission in omissions { is_inside(omission, path) }
  match report {
    :whole(_) => not is_hidden and not has_gap
    :cut(_) => not is_hidden and has_gap
    else => is_hidden
  }
}

// A part's own key isn't inside it.
spec fn is_inside(omission: Omission, path: [Int]) -> Bool {
  lies_within(omission.path, path) and not (omission.unit is :key and omission.path == path)
}

// The omission hides the whole of the part at `path`. That's so if the part lies within one of the
// children that it counts, or within a value that's nothing but its marker.
spec fn covers(omission: Omission, path: [Int]) -> Bool {
  depth = omission.path.size
  lies_within(path, omission.path)
    and omission.unit is not :key
    and (omission.unit is :value
      or omission.marker_start == 0
      or (depth < path.size and 0 <= path[depth] - omission.first < omission.count))
}

pub spec fn lies_within(inner: [Int], outer: [Int]) -> Bool {
  outer.size <= inner.size and inner[..outer.size] == outer
}
