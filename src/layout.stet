// Decides which of a branch's children are shown, and how much room each one gets.
//
// A row that can't show everything has a start, which is what it places first, and is then filled.
// It usually starts from a slim child. Whether that keeps rules 5 and 6 in NOTES.md only shows once
// it's filled, and if it doesn't, the row gets a better start and is filled again.

import ./choices
import ./filling { fill_row }
import ./measuring { has_small, measure, measure_brief }
import ./model
import ./outline { NodeId, Outline }
import ./rows { Row }
import ./spelling { Width }
import ./terms { child_width, children_width, is_whole, shows_slim, shows_small }
import ./view { Branch, Shape, View }
import ./widths { huge_width, slim_width }

// How far a branch looks at its children goes by its room. On a pin's route nearly all of that is
// the pin's, at every level. So below this many levels, only this much of the pin's room counts.
const searched_levels = 8
const deep_reach = 1000

// `pinned` has the children that pins need, if there are any. Returns none if there's no room for
// those, or for a marker that hides every child.
internal fn lay_out<T: Copy, E>(
  edit tree: Outline<T>,
  id: NodeId,
  branch: Branch,
  room: Size,
  pinned: Row?,
  describe: fn(take T, View) -> Shape<T> fails E,
) -> Row? fails E {
  require id < tree.nodes.size

  proved require tree.nodes[id].summary == :branch(branch) and room <= tree.budget
  proved require if pinned is some(row) { row.child_count == branch.count }
  claim tree.keeps(old tree)
  claim tree.stays_true(old tree, describe)
  claim if succeeds and result is some(row) { row.room == room and row.child_count == branch.count }

  // If all of the children fit, each gets room to be printed in full.
  spec width = children_width(old tree, id, branch.count, describe) + 2 * max(branch.count - 1, 0)
  claim if succeeds and (old tree).is_true(describe) and width <= room {
    result is some(row) and every piece in row.pieces { is_whole(old tree, id, piece, describe) }
  }

  // If there's room for a slim child, one gets room to be printed in full, unless that would push
  // out a list's end.
  spec path = (old tree).nodes[id].path
  claim if succeeds
      and (old tree).is_true(describe)
      and pinned is none
      and model.must_show_slim(tree.whole, path, branch, room, describe) {
    result is some(row) and shows_slim(old tree, id, row, max(24, room / 3), describe)
  }

  // If there's room for any part of a small child, huge ones aren't all that's shown.
  claim if succeeds
      and (old tree).is_true(describe)
      and pinned is none
      and model.must_show_small(tree.whole, path, branch.count, room, describe) {
    result is some(row) and shows_small(old tree, id, row, describe)
  }

  // If there's room for a list's ends, both are shown, whatever lies between them.
  claim if succeeds
      and (old tree).is_true(describe)
      and pinned is none
      and model.must_show_ends(tree.whole, path, branch, room, describe) {
    result is some(row) and row.gives(0, 0) and row.gives(branch.count - 1, 0)
  }

  // Each child that a pin needs gets the room that was set aside for it, or else is printed in
  // full.
  claim if succeeds
      and (old tree).is_true(describe)
      and pinned is some(placed)
      and placed.room <= room {
    result is some(row) and every piece in placed.pieces {
      if not piece.is_gap {
        row.gives(piece.first, piece.width)
          or row.gives(piece.first, child_width(old tree, id, piece.first, describe))
      }
    }
  }

  proof model.small_child_exists(tree.whole, path, branch.count, room, describe)
  if whole_row(edit tree, id, branch.count, room, describe) is some(whole) { return whole }

  proof model.marker_fits_where_ends_do(tree.whole, path, branch.count, room, describe)
  proof model.marker_fits_where_a_child_does(tree.whole, path, branch.count, room, describe)
  resized: Row? = if pinned is some(placed) { try placed.resized(room) } else { none }
  is_list = branch.kind is :list
  reach = reach_of(tree, id, room, resized)

  var usual = try start_from_slim(edit tree, id, branch.count, room, resized, describe)
  fill_row(edit tree, id, edit usual, is_list, reach, describe)
  var better = better_start(edit tree, id, branch, usual, resized, describe) else return usual
  fill_row(edit tree, id, edit better, is_list, reach, describe)
  better
}

// The room that counts toward how far a branch looks at its children.
fn reach_of<T>(tree: Outline<T>, id: NodeId, room: Size, pinned: Row?) -> Size {
  require id < tree.nodes.size

  spare = pinned?.spare else return room
  if tree.is_below(id, searched_levels) { min(room, spare + deep_reach) } else { room }
}

// Returns the start that mends a filled row, or none if it needs none or there's no room for one.
fn better_start<T: Copy, E>(
  edit tree: Outline<T>,
  id: NodeId,
  branch: Branch,
  usual: Row,
  pinned: Row?,
  describe: fn(take T, View) -> Shape<T> fails E,
) -> Row? fails E {
  require id < tree.nodes.size
  require usual.child_count > 0

  proved require tree.nodes[id].summary == :branch(branch) and branch.count == usual.child_count
  proved require spelling.marker_chars(usual.child_count) <= usual.room or pinned is not none
  proved require usual.room <= tree.budget
  proved require if pinned is some(placed) { usual.keeps(placed) }
  claim tree.keeps(old tree)
  claim tree.stays_true(old tree, describe)
  claim if succeeds and result is some(row) {
    row.room == usual.room and row.child_count == branch.count
  }

  claim if succeeds and result is some(row) and pinned is some(placed) { row.keeps(placed) }

  // Whichever row is kept has what `lay_out` claims.
  spec path = (old tree).nodes[id].path
  spec is_unpinned = (old tree).is_true(describe) and pinned is none
  claim if succeeds
      and is_unpinned
      and model.must_show_slim(tree.whole, path, branch, usual.room, describe)
      and result is some(row) {
    shows_slim(old tree, id, row, max(24, usual.room / 3), describe)
  }

  claim if succeeds
      and is_unpinned
      and model.must_show_small(tree.whole, path, branch.count, usual.room, describe) {
    shows_small(old tree, id, result else usual, describe)
  }

  claim if succeeds
      and is_unpinned
      and model.must_show_ends(tree.whole, path, branch, usual.room, describe) {
    (result else usual).gives(0, 0) and (result else usual).gives(branch.count - 1, 0)
  }

  // Rule 6: the slim child mustn't push out a list's end.
  (count, room) = (usual.child_count, usual.room)
  if branch.kind is :list
      and not (usual.shows(0) and usual.shows(count - 1))
      and start_from_ends(edit tree, id, count, room, pinned, describe) is some(row) {
    return row
  }

  // Rule 5: huge children mustn't be all that's shown. Beside a pin, a small one went first anyway.
  proof model.small_child_exists(tree.whole, path, count, room, describe)
  if pinned is not none or usual.shows_all() or has_small(edit tree, id, usual, describe) {
    return none
  }

  start_from_small(edit tree, id, count, room, describe)
}

// Places one slim child whole, if any fits. Returns none if there's no room even for a marker.
fn start_from_slim<T: Copy, E>(
  edit tree: Outline<T>,
  id: NodeId,
  count: Size,
  room: Size,
  pinned: Row?,
  describe: fn(take T, View) -> Shape<T> fails E,
) -> Row? fails E {
  require id < tree.nodes.size
  require count > 0

  proved require count == tree.nodes[id].child_count() and room <= tree.budget
  proved require if pinned is some(placed) { placed.room == room and placed.child_count == count }
  claim tree.keeps(old tree)
  claim tree.stays_true(old tree, describe)
  claim if succeeds and result is some(row) { row.room == room and row.child_count == count }
  claim if succeeds and pinned is some(placed) { result is some(row) and row.keeps(placed) }
  claim if succeeds and pinned is none {
    (result is not none) == (spelling.marker_chars(count) <= room)
  }

  spec path = (old tree).nodes[id].path
  claim if succeeds
      and (old tree).is_true(describe)
      and pinned is none
      and model.has_room_for_slim(tree.whole, path, count, margin: 0, room, describe) {
    if result is some(row) {
      shows_slim(old tree, id, row, max(24, room / 3), describe)
    } else {
      count == 1
    }
  }

  var row = pinned else try Row.hidden(count, room)

  // A huge child may be shown for the sake of a pin, and mustn't get the rest of the room alone.
  if pinned is not none and choices.small_sibling(edit tree, id, row, describe) is some(choice) {
    _ = row.show(choice.index, choice.room, choice.key)
  }

  show_slim(edit tree, id, edit row, margin: 0, describe)
  row
}

// Places a list's ends, and then one slim item if it fits beside them. Returns none unless both
// ends are small, and both fit beside the pins.
fn start_from_ends<T: Copy, E>(
  edit tree: Outline<T>,
  id: NodeId,
  count: Size,
  room: Size,
  pinned: Row?,
  describe: fn(take T, View) -> Shape<T> fails E,
) -> Row? fails E {
  require id < tree.nodes.size

  proved require count == tree.nodes[id].child_count() and room <= tree.budget
  proved require if pinned is some(placed) { placed.room == room and placed.child_count == count }
  claim tree.keeps(old tree)
  claim tree.stays_true(old tree, describe)
  claim if succeeds and result is some(row) { row.room == room and row.child_count == count }
  claim if succeeds and result is some(row) and pinned is some(placed) { row.keeps(placed) }
  claim if succeeds and result is some(row) and pinned is none {
    row.gives(0, 0) and row.gives(count - 1, 0)
  }

  spec path = (old tree).nodes[id].path
  spec is_unpinned = (old tree).is_true(describe) and pinned is none
  claim if succeeds and is_unpinned {
    (result is not none) == model.has_room_for_ends(tree.whole, path, count, room, describe)
  }

  spec has_slim = model.has_slim_beside_ends(old tree.whole, path, count, room, describe)
  claim if succeeds and is_unpinned and has_slim and result is some(row) {
    shows_slim(old tree, id, row, max(24, room / 3), describe)
  }

  var row = try ends_row(edit tree, id, count, room, describe)
  if pinned is some(placed) { row = try placed.with_ends_of(row) }
  show_slim(edit tree, id, edit row, margin: 1, describe)
  row
}

// Places one small child, whole or cut. Returns none if none fits.
fn start_from_small<T: Copy, E>(
  edit tree: Outline<T>,
  id: NodeId,
  count: Size,
  room: Size,
  describe: fn(take T, View) -> Shape<T> fails E,
) -> Row? fails E {
  require id < tree.nodes.size
  require count > 0

  proved require count == tree.nodes[id].child_count() and spelling.marker_chars(count) <= room
  claim tree.keeps(old tree)
  claim tree.stays_true(old tree, describe)
  claim if succeeds and result is some(row) { row.room == room and row.child_count == count }

  spec path = (old tree).nodes[id].path
  claim if succeeds
      and (old tree).is_true(describe)
      and model.must_show_small(tree.whole, path, count, room, describe) {
    result is some(row) and shows_small(old tree, id, row, describe)
  }

  claim if succeeds
      and (old tree).is_true(describe)
      and model.has_room_for_slim(tree.whole, path, count, margin: 0, room, describe) {
    result is some(row) and shows_slim(old tree, id, row, max(24, room / 3), describe)
  }

  var row = try Row.hidden(count, room)
  choice = try choices.first_small(edit tree, id, row, describe)
  _ = row.show(choice.index, choice.room, choice.key)
  prove if (old tree).is_true(describe) { row.gives(choice.index, 0) }

  row
}

// Returns none unless every child fits in full.
fn whole_row<T: Copy, E>(
  edit tree: Outline<T>,
  id: NodeId,
  count: Size,
  room: Size,
  describe: fn(take T, View) -> Shape<T> fails E,
) -> Row? fails E {
  require id < tree.nodes.size

  proved require count == tree.nodes[id].child_count()
  claim tree.keeps(old tree)
  claim tree.stays_true(old tree, describe)
  claim if succeeds {
    if result is some(row) { row.room == room and row.child_count == count } else { count > 0 }
  }

  spec separators = 2 * max(count - 1, 0)
  spec fits = (old tree).is_true(describe)
    and children_width(old tree, id, count, describe) + separators <= room <= old tree.budget
  claim if succeeds and fits {
    result is some(row) and every piece in row.pieces { is_whole(old tree, id, piece, describe) }
  }

  claim if succeeds
      and (old tree).is_true(describe)
      and room <= tree.budget
      and result is some(row) {
    every index in 0..count { row.gives(index, child_width(old tree, id, index, describe)) }
  }

  claim if succeeds and result is some(row) {
    every index in 0..count { row.gives(index, 0) }
  }

  // Measuring the children in order could go far into one that lies before a pin's route.
  node = tree.nodes[id]
  proof model.width_adds_up(tree.whole, node.path, describe)
  if count > 0 and node.is_wider_inside(room) { return none }

  var full_widths = List<Width>()
  var left = try Size.of(room - rows.separator.size * max(count - 1, 0))
  for index in 0..count {
    invariant if fits {
      left == room - separators - children_width(old tree, id, index, describe)
    }

    invariant if (old tree).is_true(describe) and room <= tree.budget {
      every at, width in full_widths { width == child_width(old tree, id, at, describe) }
    }

    proof model.more_children_are_wider(tree.whole, tree.nodes[id].path, index + 1, count, describe)
    width = measure(edit tree, id, index, left + 1, describe)
    left = try Size.of(left - width)
    full_widths.push(width)
  }

  Row.whole(full_widths, room)
}

// Returns a row that shows just the first and last children, or none unless both are small and
// both fit.
fn ends_row<T: Copy, E>(
  edit tree: Outline<T>,
  id: NodeId,
  count: Size,
  room: Size,
  describe: fn(take T, View) -> Shape<T> fails E,
) -> Row? fails E {
  require id < tree.nodes.size

  proved require count == tree.nodes[id].child_count()
  claim tree.keeps(old tree)
  claim tree.stays_true(old tree, describe)

  claim if succeeds and result is some(row) { row.room == room and row.child_count == count >= 2 }
  claim if succeeds and result is some(row) { row.gives(0, 0) and row.gives(count - 1, 0) }

  spec path = (old tree).nodes[id].path
  claim if succeeds and (old tree).is_true(describe) {
    (result is not none) == model.has_room_for_ends(tree.whole, path, count, room, describe)
  }

  spec first_width = model.end_width(old tree.whole, path + [0], describe)
  spec last_width = model.end_width(old tree.whole, path + [count - 1], describe)
  claim if succeeds and (old tree).is_true(describe) and result is some(row) {
    row.gives(0, first_width)
      and row.gives(count - 1, last_width)
      and if count > 2 {
        row.hides_within(1) and row.room_within(1) == room - first_width - last_width - 4
      }
  }

  if count < 2 { return none }

  // Most rows that lack an end have no room for it, and that's known without measuring far.
  head = end_width(edit tree, id, 0, describe)
  tail = end_width(edit tree, id, count - 1, describe)
  row = try Row.ends(count, room, head, tail)
  if measure(edit tree, id, 0, huge_width, describe) >= huge_width { return none }
  if measure(edit tree, id, count - 1, huge_width, describe) >= huge_width { return none }
  row
}

// The room that an end needs in order to come before a slim child. A slim end isn't cut for that.
fn end_width<T: Copy, E>(
  edit tree: Outline<T>,
  id: NodeId,
  index: Size,
  describe: fn(take T, View) -> Shape<T> fails E,
) -> Width fails E {
  require id < tree.nodes.size

  proved require index < tree.nodes[id].child_count()
  claim tree.keeps(old tree)
  claim tree.stays_true(old tree, describe)

  claim if succeeds
      and (old tree).is_true(describe)
      and child_width(old tree, id, index, describe) < huge_width {
    result == model.end_width(tree.whole, tree.nodes[id].path + [index], describe)
  }

  width = measure(edit tree, id, index, slim_width + 1, describe)
  if width <= slim_width { width } else { measure_brief(edit tree, id, index, describe) }
}

// Shows one slim child whole, if any fits. It passes over `margin` children at each end.
fn show_slim<T: Copy, E>(
  edit tree: Outline<T>,
  id: NodeId,
  edit row: Row,
  margin: Size,
  describe: fn(take T, View) -> Shape<T> fails E,
) fails E {
  require id < tree.nodes.size

  proved require row.child_count == tree.nodes[id].child_count() and row.room <= tree.budget
  claim tree.keeps(old tree)
  claim tree.stays_true(old tree, describe)
  claim row.keeps(old row)

  spec path = (old tree).nodes[id].path
  spec inner_room = (old row).room_within(margin)
  claim if succeeds
      and (old tree).is_true(describe)
      and (old row).hides_within(margin)
      and model.has_room_for_slim(tree.whole, path, row.child_count, margin, inner_room, describe) {
    shows_slim(old tree, id, row, max(24, row.room / 3), describe)
  }

  choice =
    choices.first_slim(edit tree, id, row, margin, must_be_small: false, describe) else return
  _ = row.show(choice.index, choice.room)
}
