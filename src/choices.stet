// Chooses the child that a branch places first. There may be too many to try all, so the choice is
// among the first 8 and the last 8, from the ends inward.
//
// - `first_slim` is the usual choice, so that a child is seen whole.
// - `narrowest` is for when none fits whole, and there's only room for one child.
// - `first_small` is for rule 5 in NOTES.md. It's those two in turn, but never takes a huge child.
// - `all_small` is for a huge pin that `first_small` would leave no room for.

import ./keys { KeyForm }
import ./measuring { has_small, measure, measure_brief, too_wide }
import ./model
import ./outline { NodeId, Outline }
import ./rows { Row }
import ./spelling { Width }
import ./terms { child_width }
import ./view { Shape, View }
import ./widths { huge_width, slim_limit }

// A child, its width as far as it was measured, and the room to show it in.
pub data Choice { index: Size, width: Width, room: Width, key: KeyForm = :whole }

// The child is small, and has this room if the row hides all of its siblings.
pub spec fn Choice.is_small_in<T: Copy, E>(
  self,
  row: Row,
  root: T,
  path: [Int],
  describe: fn(take T, View) -> Shape<T> fails E,
) -> Bool {
  opaque

  model.full_width(root, path + [@index], describe) < 100
    and rows.width_alone(@index, @room, row.child_count) <= row.room_within(0)
}

// What the claims below suppose. A choice is only promised where the outline is true, and the row
// shows no child yet, apart from `margin` at each end.
pub spec fn is_first_choice<T: Copy, E>(
  tree: Outline<T>,
  row: Row,
  margin: Int,
  describe: fn(take T, View) -> Shape<T> fails E,
) -> Bool {
  tree.is_true(describe) and row.hides_within(margin)
}

// How many of a row's children are searched.
pub fn searched_count(row: Row) -> Size { min(row.child_count, 16) }

// Counts off positions from both ends in turn: the first, the last, the second and so on.
pub fn inward(turn: Size, count: Size) -> Size {
  require turn < count

  if turn % 2 == 0 { turn / 2 } else { count - 1 - turn / 2 }
}

// Picks the first slim child that fits whole. It passes over `margin` children at each end. A third
// of a large room is 100 characters or more, so a slim child can be huge unless it `must_be_small`.
internal fn first_slim<T: Copy, E>(
  edit tree: Outline<T>,
  id: NodeId,
  row: Row,
  margin: Size,
  must_be_small: Bool,
  describe: fn(take T, View) -> Shape<T> fails E,
) -> Choice? fails E {
  require id < tree.nodes.size

  proved require row.child_count == tree.nodes[id].child_count()
  proved require must_be_small or row.room <= tree.budget
  claim tree.keeps(old tree)
  claim tree.stays_true(old tree, describe)
  claim if succeeds and result is some(choice) {
    margin <= choice.index < row.child_count - margin and choice.room == choice.width
  }

  spec path = (old tree).nodes[id].path
  spec count = row.child_count
  spec inner_room = row.room_within(margin)
  spec is_first = is_first_choice(old tree, row, margin, describe)
  claim if succeeds and is_first and result is some(choice) {
    choice.room == child_width(old tree, id, choice.index, describe) <= max(24, row.room / 3)
      and (choice.room < 100 or not must_be_small)
      and rows.width_alone(choice.index - margin, choice.room, count - 2 * margin) <= inner_room
  }

  claim if succeeds
      and is_first
      and model.has_room_for_slim(old tree.whole, path, count, margin, inner_room, describe) {
    result is not none
  }

  limit = if must_be_small {
    min(slim_limit(row.room), huge_width - 1)
  } else {
    slim_limit(row.room)
  }

  for turn in 2 * margin..searched_count(row) {
    invariant tree.keeps(old tree) and tree.stays_true(old tree, describe)
    invariant if is_first {
      every index in margin..count - margin {
        if 2 * index < turn or 2 * (count - index) <= turn {
          not model.fits_as_slim(old tree.whole, path, index, count, margin, inner_room, describe)
        }
      }
    }

    index = inward(turn, row.child_count)
    too_much = min(limit + 1, too_wide(row, index))

    // A small child's limit is low enough to measure to, whatever room the row has left.
    width =
      measure(edit tree, id, index, if must_be_small { limit + 1 } else { too_much }, describe)
    if width < too_much { return Choice { index, width, room: width } }
  }

  none
}

// Picks the first child to show, from those that fit at all. It's the narrower end, or if that's as
// wide as `cap`, a child between the ends that isn't. It may be cut as short as a stub, since
// hiding it would only leave its room to a wider one, or to none.
internal fn narrowest<T: Copy, E>(
  edit tree: Outline<T>,
  id: NodeId,
  row: Row,
  cap: Size,
  describe: fn(take T, View) -> Shape<T> fails E,
) -> Choice? fails E {
  require id < tree.nodes.size

  proved require row.child_count == tree.nodes[id].child_count()
  claim tree.keeps(old tree)
  claim tree.stays_true(old tree, describe)
  claim if succeeds and result is some(choice) { choice.index < row.child_count }

  // In an empty row, it finds a small child, if one fits.
  spec path = (old tree).nodes[id].path
  spec count = row.child_count
  spec inner_room = row.room_within(0)
  spec is_first = is_first_choice(old tree, row, 0, describe) and cap == huge_width
  claim if succeeds and is_first and result is some(choice) and choice.width < huge_width {
    choice.is_small_in(row, old tree.whole, path, describe)
  }

  claim if succeeds
      and is_first
      and model.must_show_small(old tree.whole, path, count, inner_room, describe) {
    result is some(choice) and choice.width < huge_width
  }

  // The search starts with no child tried, and by its end has tried all that have to be.
  proof model.search_goes_on(old tree.whole, path, count, inner_room, 0, describe)
  var best: Choice? = none
  for turn in 0..searched_count(row) {
    invariant tree.keeps(old tree) and tree.stays_true(old tree, describe)

    // What the claims say of the result holds of the best so far.
    invariant if best is some(choice) { choice.index < count }

    // If that's small, it fits. If it isn't, no small child so far does.
    invariant if is_first and best is some(choice) and choice.width < huge_width {
      choice.is_small_in(row, old tree.whole, path, describe)
    }

    invariant if is_first and not (best is some(choice) and choice.width < huge_width) {
      model.none_fits_by(old tree.whole, path, count, inner_room, turn, describe)
    }

    if turn >= 2 and best is some(choice) and choice.width < cap { break }
    index = inward(turn, row.child_count)

    // Each turn tries one more.
    proof model.search_goes_on(old tree.whole, path, count, inner_room, turn, describe)
    next = as_first_child(edit tree, id, row, index, cap, describe) else continue
    if best is some(choice) and choice.width <= next.width { continue }
    best = next
  }

  best
}

// How a child would be shown if it were the first. Returns none if not even its stub fits.
fn as_first_child<T: Copy, E>(
  edit tree: Outline<T>,
  id: NodeId,
  row: Row,
  index: Size,
  cap: Size,
  describe: fn(take T, View) -> Shape<T> fails E,
) -> Choice? fails E {
  require id < tree.nodes.size
  require index < row.child_count

  proved require row.child_count == tree.nodes[id].child_count()
  claim tree.keeps(old tree)
  claim tree.stays_true(old tree, describe)
  claim if succeeds and result is some(choice) { choice.index == index }

  spec path = (old tree).nodes[id].path
  spec is_first = is_first_choice(old tree, row, 0, describe) and cap == huge_width
  claim if succeeds and is_first and result is some(choice) and choice.width < huge_width {
    choice.is_small_in(row, old tree.whole, path, describe)
  }

  claim if succeeds
      and is_first
      and model.fits_as_small(
        old tree.whole,
        path,
        index,
        row.child_count,
        row.room_within(0),
        describe,
      ) {
    result is some(choice) and choice.width < huge_width
  }

  proof model.width_adds_up(tree.whole, path + [index], describe)
  room = try Size.of(row.room_for(index))
  var brief = measure_brief(edit tree, id, index, describe)
  child_id = tree.child(id, index, describe)
  stub = min(brief, tree.nodes[child_id].stub_width())
  prove if is_first and child_width(old tree, id, index, describe) < huge_width {
    tree.nodes[child_id].stub_width() == model.stub_width(tree.whole, path + [index], describe)
  }

  if stub - tree.nodes[child_id].key_saving() > room { return none }

  key: KeyForm = if stub <= room { :whole } else { :short }
  if key is :short {
    brief = measure_brief(edit tree, id, index, describe, key: :short)
  }

  // A short key mustn't let a huge field take the place of a sibling that isn't.
  var width = measure(edit tree, id, index, cap, describe)
  if key is :short and width >= huge_width { width = cap }
  Choice { index, width, room: min(brief, room), key }
}

// Picks a small child: a slim one that fits whole, or else one to cut.
internal fn first_small<T: Copy, E>(
  edit tree: Outline<T>,
  id: NodeId,
  row: Row,
  describe: fn(take T, View) -> Shape<T> fails E,
) -> Choice? fails E {
  require id < tree.nodes.size

  proved require row.child_count == tree.nodes[id].child_count()
  claim tree.keeps(old tree)
  claim tree.stays_true(old tree, describe)
  claim if succeeds and result is some(choice) { choice.index < row.child_count }

  spec path = (old tree).nodes[id].path
  spec count = row.child_count
  spec inner_room = row.room_within(0)
  spec is_first = is_first_choice(old tree, row, 0, describe)
  claim if succeeds and is_first and result is some(choice) {
    choice.is_small_in(row, old tree.whole, path, describe)
  }

  claim if succeeds
      and is_first
      and model.must_show_small(old tree.whole, path, count, inner_room, describe) {
    result is not none
  }

  claim if succeeds
      and is_first
      and model.has_room_for_slim(old tree.whole, path, count, margin: 0, inner_room, describe) {
    result is some(choice)
      and choice.room == child_width(old tree, id, choice.index, describe) <= max(24, row.room / 3)
  }

  slim = first_slim(edit tree, id, row, margin: 0, must_be_small: true, describe)
  if slim is not none { return slim }
  choice = try narrowest(edit tree, id, row, huge_width, describe)
  if choice.width < huge_width { choice } else { none }
}

// Picks a small child to go beside a pin. Returns none if the row already shows one, or has no room
// for one.
internal fn small_sibling<T: Copy, E>(
  edit tree: Outline<T>,
  id: NodeId,
  row: Row,
  describe: fn(take T, View) -> Shape<T> fails E,
) -> Choice? fails E {
  require id < tree.nodes.size

  proved require row.child_count == tree.nodes[id].child_count()
  claim tree.keeps(old tree)
  claim tree.stays_true(old tree, describe)
  claim if succeeds and result is some(choice) { choice.index < row.child_count }

  if has_small(edit tree, id, row, describe) { return none }
  first_small(edit tree, id, row, describe)
}

// Lists every way to show a small child, in the order that `first_small` would prefer them.
internal fn all_small<T: Copy, E>(
  edit tree: Outline<T>,
  id: NodeId,
  row: Row,
  describe: fn(take T, View) -> Shape<T> fails E,
) -> List<Choice> fails E {
  require id < tree.nodes.size

  proved require row.child_count == tree.nodes[id].child_count()
  claim tree.keeps(old tree)
  claim tree.stays_true(old tree, describe)
  claim if succeeds {
    every choice in result { choice.index < row.child_count }
  }

  var whole = List<Choice>(), cut = List<Choice>()
  for turn in 0..searched_count(row) {
    index = inward(turn, row.child_count)
    width = measure(edit tree, id, index, huge_width, describe)
    if width >= huge_width { continue }
    if width <= slim_limit(row.room) { whole.push(Choice { index, width, room: width }) }
    cut.append(brief_forms(edit tree, id, index, describe))
  }

  // Of those that are cut, the narrower end comes first.
  last = row.child_count - 1
  cut.sort_by(choice => if 0 < choice.index < last { huge_width } else { choice.width })
  whole + cut
}

// A child in its brief form, with its key whole, and then short if that saves any room.
internal fn brief_forms<T: Copy, E>(
  edit tree: Outline<T>,
  id: NodeId,
  index: Size,
  describe: fn(take T, View) -> Shape<T> fails E,
) -> List<Choice> fails E {
  require id < tree.nodes.size

  proved require index < tree.nodes[id].child_count()
  claim tree.keeps(old tree)
  claim tree.stays_true(old tree, describe)
  claim if succeeds {
    every choice in result { choice.index == index }
  }

  width = measure(edit tree, id, index, huge_width, describe)
  whole_key = Choice { index, width, room: measure_brief(edit tree, id, index, describe) }
  short = measure_brief(edit tree, id, index, describe, key: :short)
  if short < whole_key.room {
    [whole_key, Choice { ..whole_key, room: short, key: :short }]
  } else {
    [whole_key]
  }
}
