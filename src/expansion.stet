// Previews a part of a value as if it were a value by itself, and then restates its omissions in
// terms of the whole.

import ./balance { is_balanced }
import ./drafts { Draft, Gap, Omission, PinReport, Preview }
import ./excerpts { Cut }
import ./model
import ./pins as pinning { Path, Pin }
import ./printer
import ./spelling
import ./view { Child, Part, Shape, View, Window }

// The rules that `preview` keeps of a value hold of this part, as if it were a value by itself.
spec fn follows_rules<T: Copy, E>(
  shown: Preview,
  part: Part<T>,
  path: [Int],
  budget: Int,
  has_pins: Bool,
  describe: fn(take Part<T>, View) -> Shape<Part<T>> fails E,
) -> Bool {
  opaque

  if not view.is_steady(describe) { return true }

  whole = model.in_full(part, [], describe)
  (if whole.char_count() <= budget { shown.text == whole and shown.omissions.is_empty() })
    and any inner: List<Omission> {
      are_restated(shown.omissions, inner, path, part.window?.first else 0)
        and (has_pins or model.shows_small_child(inner, part, budget, describe))
        and (has_pins or model.shows_slim_child(inner, part, budget, describe))
        and (has_pins or model.shows_ends(inner, part, budget, describe))
        and (model.restored(shown.text, inner, part, describe) == whole
          or drafts.is_only_gap(shown.text, inner, whole_gap(part.window)))
    }
}

// `outer` says the same as `inner`, but starts from the root.
spec fn are_restated(outer: [Omission], inner: [Omission], path: [Int], offset: Int) -> Bool {
  outer.size == inner.size and every at, was in inner {
    now = outer[at]
    Omission { ..now, path: was.path, first: was.first } == was
      and if was.path.is_empty() {
        now.path == path and now.first == was.first + offset
      } else {
        now.path == path + [was.path[0] + offset] + was.path[1..] and now.first == was.first
      }
  }
}

// Returns none if `root` has nothing at that path, or too little to fill the window.
pub fn preview_part<T: Copy, E>(
  take root: T,
  path: [Size],
  window: Window?,
  budget: Size,
  pins: [Pin],
  describe: fn(take T, View) -> Shape<T> fails E,
) -> Preview? fails E {
  claim if succeeds and result is some(shown) { shown.text.char_count() <= budget }
  claim if succeeds and result is some(shown) { is_balanced(shown.text) }
  claim if succeeds and result is some(shown) {
    drafts.are_marked(shown.text, shown.omissions, budget)
  }

  claim if succeeds and result is some(shown) {
    shown.pins.size == pins.size and model.has_true_reports(shown)
  }

  claim if succeeds and view.is_steady(describe) and result is some(shown) {
    every at, pin in pins {
      if model.reported_path(shown.pins[at]) is some(found) {
        model.destination(root, pin, describe) == found and model.lies_within(found, path)
      }
    }
  }

  claim if succeeds and result is some(shown) {
    any print_part<T>(printed, at, room, inner, _) returned preview {
      model.part_at(root, path, describe) is some(found)
        and identical(printed, Part { value: found.value, window })
        and at == path
        and room == budget
        and (inner.is_empty() or not pins.is_empty())
        and preview.text == shown.text
        and preview.omissions == shown.omissions
    }
  }

  part = Part { value: (try part_at(root, path, describe)).value, window }
  if not view.exists(part, describe) { return none }

  area = Area { path, window, is_entire: is_entire(part, describe) }
  paths = pinning.paths_of(root, pins, describe)
    .map(found => if area.inner_path(try found) is none { none } else { found })
  pinned = paths.filter_map(found => area.inner_path(try found))
  var shown = print_part(part, path, budget, pinned, (take inner, asked) => {
    view.describe_part(inner, asked, describe)
  })

  shown.pins = pinning.reports(paths, shown.omissions)
  shown
}

// Previews what an omission hides of a key, as a string. A key isn't a value that `describe` could
// show through a window, and no pin counts, since no part lies within it. Returns none if `root`
// has no such field, or its key is too short.
pub fn preview_key<T: Copy, E>(
  take root: T,
  omission: Omission,
  budget: Size,
  pins: [Pin],
  describe: fn(take T, View) -> Shape<T> fails E,
) -> Preview? fails E {
  claim if succeeds and result is some(shown) { shown.text.char_count() <= budget }
  claim if succeeds and result is some(shown) { is_balanced(shown.text) }
  claim if succeeds and result is some(shown) {
    drafts.are_marked(shown.text, shown.omissions, budget)
  }

  claim if succeeds and result is some(shown) {
    shown.pins.size == pins.size and every report in shown.pins { report is :absent }
  }

  claim if succeeds and result is some(shown) {
    is_of_key(shown, omission, model.key_at(root, omission.path, describe), budget)
  }

  Omission { path, first, count, .. } = omission
  key = (try part_at(root, path, describe)).key
  if first + count > key.char_count() { return none }
  hidden = excerpts.characters(key, first, count)
  excerpt = excerpts.excerpt(hidden, is_quoted: true, budget)
  proof if excerpt is some(shown) {
    excerpts.excerpt_is_balanced(shown, hidden.char_list(), true)
  }

  var draft = Draft.new(budget)
  match excerpt {
    some(:whole(text)) => draft.write(text)
    some(:cut(cut)) => {
      draft.write_cut(path, :key, Cut { ..cut, first_hidden: first + cut.first_hidden })
    }
    none => {
      has_room = spelling.marker_width(count) <= budget
      draft.mark(path, Gap { unit: :key, first, count }, has_room)
    }
  }

  Preview { ..draft.finish(), pins: List.filled(pins.size, PinReport.absent) }
}

// It has all of the characters that `outer` hides, if they fit. Otherwise its one omission is of
// just those that it leaves out.
spec fn is_of_key(shown: Preview, outer: Omission, key: [Char], budget: Int) -> Bool {
  if outer.first + outer.count > key.size { return false }
  hidden = key[outer.first..outer.first + outer.count]
  if spelling.spelled_width(hidden, true) <= budget {
    return shown.text == spelling.spelled(hidden, true) and shown.omissions.is_empty()
  }

  [inner] = shown.omissions else return false
  (first, end) = (inner.first - outer.first, inner.first - outer.first + inner.count)
  inner.path == outer.path
    and inner.unit is :key
    and if 0 < first < end < hidden.size {
      shown.text
        == spelling.spelled(hidden[..first], true)
          + spelling.marker_bytes(inner.count)
          + spelling.spelled(hidden[end..], true)
    } else {
      first == 0
        and end == hidden.size
        and inner.marker_start == 0
        and inner.marker_end == shown.text.size
    }
}

// Returns none if the path leads nowhere.
fn part_at<T: Copy, E>(
  take root: T,
  path: [Size],
  describe: fn(take T, View) -> Shape<T> fails E,
) -> Child<T>? fails E {
  claim if succeeds and result is not none {
    identical(result, model.part_at(root, path, describe))
  }

  var part = Child { value: root }
  for at, index in path {
    invariant identical(model.part_at(old root, path[..at], describe), part)

    part = try view.child_of(part.value, index, describe)
  }

  part
}

// What's being previewed. It `is_entire` if it's all of the value at `path`.
type Area { path: Path, window: Window?, is_entire: Bool }

// Restates a path from the root as one that starts from this area. Returns none unless what it
// leads to lies wholly within the area.
fn Area.inner_path(self, outer: [Size]) -> Path? {
  if not outer.starts_with(@path) { return none }
  var inner = copy outer[@path.size..]
  if inner.is_empty() {
    return if @is_entire { inner } else { none }
  }

  if @window is some(window) {
    if not (window.first <= inner[0] < window.first + window.count) { return none }
    inner[0] -= window.first
  }

  inner
}

// Whether the part's value has nothing outside its window.
fn is_entire<T: Copy, E>(part: Part<T>, describe: fn(take T, View) -> Shape<T> fails E) -> Bool
    fails E {
  window = part.window else return true
  next = Window { ..window, first: window.count, count: 1 }
  window.first == 0 and not view.exists(Part { value: part.value, window: next }, describe)
}

fn print_part<T: Copy, E>(
  take part: Part<T>,
  path: [Size],
  budget: Size,
  pinned: [Path],
  describe: fn(take Part<T>, View) -> Shape<Part<T>> fails E,
) -> Preview fails E {
  claim if succeeds {
    follows_rules(result, part, path, budget, not pinned.is_empty(), describe)
  }

  window = part.window
  offset = window?.first else 0
  var shown = printer.print(part, budget, whole_gap(window), pinned, describe)
  spec inner = shown.omissions
  for edit omission in shown.omissions { restate(edit omission, path, offset) }
  prove are_restated(shown.omissions, inner, path, offset)
  shown
}

// The gap that hides all of a part.
fn whole_gap(window: Window?) -> Gap {
  Window { is_text, count, .. } = window else return drafts.value_gap
  Gap { unit: if is_text { :characters } else { :items }, first: 0, count }
}

// Positions directly within the part were counted from `offset`.
fn restate(edit omission: Omission, path: [Size], offset: Size) {
  position = Size.of((omission.path.first() else omission.first) + offset)
    else panic("a position lies outside its window")
  if omission.path.is_empty() { omission.first = position } else { omission.path[0] = position }
  omission.path = path + omission.path
}
