// A slow, plain version of the first two steps in README.md's "Who gets the room", and of the
// rules for pins in NOTES.md. It's written from those words, and calls none of the package's code.

import ../src/samples { Value }
import ./reader { value_at }

// A part that has been placed, and its width with its key whole. An entry that `is_key_short` just
// says that the key at its path isn't.
pub data Placed {
  path: List<Size>,
  width: Int,
  is_whole: Bool,
  is_key_short: Bool = false,
  is_small_pin: Bool = false,
}

pub fn short_key(path: [Size]) -> Placed {
  Placed { path, width: 0, is_whole: false, is_key_short: true }
}

fn key_saving(root: Value, path: [Size]) -> Int {
  index = path.last() else return 0
  reader.key_saving(value_at(root, path[..path.size - 1]), index)
}

fn label_at(root: Value, path: [Size]) -> Text {
  index = path.last() else return ""
  reader.children_of(value_at(root, path[..path.size - 1]))[index].0
}

pub fn full_width(root: Value, path: [Size]) -> Int {
  label_at(root, path).char_count() + reader.in_full(value_at(root, path)).char_count()
}

pub fn is_small(root: Value, path: [Size]) -> Bool { full_width(root, path) < 100 }

pub fn whole(root: Value, path: [Size]) -> Placed {
  Placed { path, width: full_width(root, path), is_whole: true }
}

pub fn stub(root: Value, path: [Size]) -> Placed { cut_to(root, path, leaf_width: 0) }
pub fn brief(root: Value, path: [Size]) -> Placed { cut_to(root, path, leaf_width: 16) }

// A string or an atom is cut no shorter than `leaf_width`, if it's cut at all.
fn cut_to(root: Value, path: [Size], leaf_width: Int) -> Placed {
  value = value_at(root, path)
  floor = if reader.leaf_of(value) is none { 0 } else { leaf_width }
  width = label_at(root, path).char_count() + max(reader.stub_width(value), floor)
  if width < full_width(root, path) {
    Placed { path, width, is_whole: false }
  } else {
    whole(root, path)
  }
}

// The width of a preview that shows these parts, with each run of other children behind one marker.
pub fn width_with(root: Value, placed: [Placed], path: [Size] = []) -> Int {
  saved = if placed.has(short_key(path)) { key_saving(root, path) } else { 0 }
  width_with_key(root, placed, path) - saved
}

fn width_with_key(root: Value, placed: [Placed], path: [Size]) -> Int {
  here = placed.filter(part => part.path == path)
  if here.first_where(part => part.is_whole) is some(part) { return part.width }
  if not placed.any(part => part.path.size > path.size and part.path.starts_with(path)) {
    return here.map(part => part.width).max() else 0
  }

  value = value_at(root, path)
  var widths = List<Int>(), run = 0
  for index in 0..reader.children_of(value).size {
    if not placed.any(part => part.path.starts_with(path + [Size(index)])) {
      run += 1
      continue
    }

    if run > 0 { widths.push("…{run}…".char_count()) }
    widths.push(width_with(root, placed, path + [Size(index)]))
    run = 0
  }

  if run > 0 { widths.push("…{run}…".char_count()) }
  frame_width(root, path) + widths.sum() + 2 * (widths.size - 1)
}

fn frame_width(root: Value, path: [Size]) -> Int {
  (opening, closing) = reader.brackets_of(value_at(root, path))
  "{label_at(root, path)}{opening}{closing}".char_count()
}

pub fn placed_by_pins(root: Value, pinned: [List<Size>], budget: Int) -> List<Placed> {
  var paths = List<List<Size>>()
  for path in pinned { paths.push_unique(path) }

  small = paths
    .filter(path => is_small(root, path))
    .map(path => Placed { ..whole(root, path), is_small_pin: true })
  var placed: List<Placed> = if width_with(root, small) <= budget { small } else { [] }
  for part in small {
    trial = with_brief(root, placed, part.path, budget) + [part]
    if width_with(root, trial) <= budget { placed = trial }
  }

  for path in paths {
    var trial = with_brief(root, placed, path, budget)
    if is_small(root, path)
        and not placed.any(part => part.is_whole and path.starts_with(part.path)) {
      trial.push(Placed { ..brief(root, path), is_small_pin: true })
    }

    if with_other_siblings(root, placed, path, paths, budget) is some((other, is_any_pinned))
        and (is_any_pinned or width_with(root, trial) > budget) {
      trial = other
    }

    if width_with(root, trial) <= budget { placed = trial }
  }

  placed
}

// Whether a branch's huge pins give way to a small child, now that the branch has this room. They
// do if none was placed beside them, and one fits with its siblings hidden. Small pins never give
// way.
pub fn gives_way(root: Value, placed: [Placed], branch: [Size], room: Int) -> Bool {
  inside = placed.filter(part => is_inside(part, branch))
  if inside.is_empty() or inside.any(part => part.is_small_pin) { return false }
  if inside.any(part => is_small(root, part.path[..branch.size + 1])) { return false }
  budget_for_small(value_at(root, branch)) is some(least) and least <= room
}

// What's still placed once a branch's pins have given way. The branch itself keeps its place.
pub fn after_giving_way(root: Value, placed: [Placed], branch: [Size]) -> List<Placed> {
  placed.filter(part => not is_inside(part, branch)) + [stub(root, branch)]
}

fn is_inside(part: Placed, branch: [Size]) -> Bool {
  part.path.size > branch.size and part.path.starts_with(branch)
}

// The least budget in which one of a branch's first 8 or last 8 children is small, and fits.
pub fn budget_for_small(branch: Value) -> Int? {
  searched_children(branch, [])
    .map(child => width_with_stub(branch, [], child.path) - key_saving(branch, child.path))
    .min()
}

// Adds a part in its brief form, with as few of the new keys on the way shortened as it needs.
fn with_brief(root: Value, placed: [Placed], path: [Size], budget: Int) -> List<Placed> {
  plain = with_keys(root, placed, path, short_keys: [], budget)
  if width_with(root, plain) <= budget { return plain }

  short_keys = new_short_keys(root, placed, path)
  without_needless(root, with_keys(root, placed, path, short_keys, budget), short_keys, budget)
}

fn new_short_keys(root: Value, placed: [Placed], path: [Size]) -> List<Placed> {
  List
    .filled_by(path.size, depth => short_key(path[..depth + 1]))
    .filter(key => key_saving(root, key.path) > 0)
    .filter(key => not placed.any(part => part.path.starts_with(key.path)))
}

fn without_needless(
  root: Value,
  placed: [Placed],
  short_keys: [Placed],
  budget: Int,
) -> List<Placed> {
  var trial = copy placed
  for key in short_keys {
    restored = trial.filter(part => part != key)
    if width_with(root, restored) <= budget { trial = restored }
  }

  trial
}

// A small child, with an entry for its key if that's short.
data Sibling { parts: List<Placed>, is_pinned: Bool }

// Adds a huge part with the small children that leave room for it, if any do. Also returns whether
// one of those is pinned.
fn with_other_siblings(
  root: Value,
  placed: [Placed],
  path: [Size],
  pinned: [List<Size>],
  budget: Int,
) -> (List<Placed>, Bool)? {
  if full_width(root, path) < 100 { return none }

  short_keys = new_short_keys(root, placed, path)
  bare = placed + short_keys + [brief(root, path)]
  var options = List<List<Sibling>>(), chosen = List<List<Placed>>()
  for depth in 0..path.size {
    above = placed + chosen.join([]) + short_keys.filter(key => key.path.size <= depth)
    siblings = siblings_in(root, above, path[..depth], pinned, budget)
    chosen.push(siblings.min_by(each => width_with(root, bare + each.parts))?.parts else [])
    options.push(siblings)
  }

  if width_with(root, bare + chosen.join([])) > budget { return none }
  var is_any_pinned = false
  for is_pinned in [true, false] {
    for depth in 0..path.size {
      others = bare + chosen[..depth].join([]) + chosen[depth + 1..].join([])
      sibling = options[depth].first_where(
        each => each.is_pinned == is_pinned and width_with(root, others + each.parts) <= budget
      ) else continue
      chosen[depth] = sibling.parts
      is_any_pinned = is_any_pinned or is_pinned
      options[depth] = []
    }
  }

  (without_needless(root, bare + chosen.join([]), short_keys, budget), is_any_pinned)
}

// Every small child that a branch could be given, best first.
fn siblings_in(
  root: Value,
  placed: [Placed],
  branch: [Size],
  pinned: [List<Size>],
  budget: Int,
) -> List<Sibling> {
  usual = small_child(root, placed, branch, budget)
  if usual.is_empty() { return [] }

  small = searched_children(root, branch)
  last = reader.children_of(value_at(root, branch)).size - 1
  ends = small.filter(child => child.path.last() == 0 or child.path.last() == last)
  limit = whole_limit(root, placed, branch, budget)
  pinned
      .filter(path => path.size == branch.size + 1 and path.starts_with(branch))
      .filter(path => full_width(root, path) < 100)
      .flat_map(path => cut_forms(root, path, is_pinned: true))
    + small
      .filter(child => child.width <= limit)
      .map(child => Sibling { parts: [child], is_pinned: false })
    + (ends.sorted_by(child => child.width) + small).flat_map(
      child => cut_forms(root, child.path, is_pinned: false)
    )
    + [Sibling { parts: usual, is_pinned: false }]
}

fn cut_forms(root: Value, path: [Size], is_pinned: Bool) -> List<Sibling> {
  cut = brief(root, path)
  [Sibling { parts: [cut], is_pinned }, Sibling { parts: [short_key(path), cut], is_pinned }]
}

// Those of the first 8 and the last 8 children that are under 100 characters, from the ends inward.
fn searched_children(root: Value, branch: [Size]) -> List<Placed> {
  count = reader.children_of(value_at(root, branch)).size
  List
    .filled_by(min(count, 16), turn => if turn % 2 == 0 { turn / 2 } else { count - 1 - turn / 2 })
    .map(index => whole(root, branch + [Size(index)]))
    .filter(child => child.width < 100)
}

// The widest child that's placed whole. It goes by what's left if everything but the branch's
// children is paid for.
fn whole_limit(root: Value, placed: [Placed], branch: [Size], budget: Int) -> Int {
  frame = Placed { path: branch, width: frame_width(root, branch), is_whole: true }
  max(24, (budget - width_with(root, placed + [frame])) / 3)
}

fn with_keys(
  root: Value,
  placed: [Placed],
  path: [Size],
  short_keys: [Placed],
  budget: Int,
) -> List<Placed> {
  var trial = copy placed
  for depth in 0..path.size {
    if full_width(root, path) >= 100 {
      trial.extend(small_child(root, trial, path[..depth], budget))
    }

    trial.extend(short_keys.filter(key => key.path.size == depth + 1))
  }

  trial + [brief(root, path)]
}

// Returns the child, if there is one, and an entry for its key if that's short.
fn small_child(root: Value, placed: [Placed], branch: [Size], budget: Int) -> List<Placed> {
  count = reader.children_of(value_at(root, branch)).size
  children = List.filled_by(count, index => whole(root, branch + [Size(index)]))
  if children.any(
    child => child.width < 100 and placed.any(part => part.path.starts_with(child.path))
  ) {
    return []
  }

  small = searched_children(root, branch)
  limit = whole_limit(root, placed, branch, budget)
  for child in small {
    if child.width <= limit and width_with(root, placed + [child]) <= budget { return [child] }
  }

  fitting = small.filter(
    child => width_with_stub(root, placed, child.path) - key_saving(root, child.path) <= budget
  )
  ends = fitting.filter(child => child == children[0] or child == children[count - 1])
  chosen = ends.min_by(child => child.width) else fitting.first() else return []
  keys: List<Placed> = if width_with_stub(root, placed, chosen.path) <= budget {
    []
  } else {
    [short_key(chosen.path)]
  }

  cut = brief(root, chosen.path)
  excess = width_with(root, placed + keys + [cut]) - budget
  keys
    + [if excess > 0 { Placed { ..cut, width: cut.width - excess, is_whole: false } } else { cut }]
}

// The width of the preview if a part's stub is added.
fn width_with_stub(root: Value, placed: [Placed], path: [Size]) -> Int {
  width_with(root, placed + [stub(root, path)])
}
