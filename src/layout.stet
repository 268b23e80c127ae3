// Decides which of a branch's children are shown, and how much room each one gets.

import ./choices
import ./filling { fill_row }
import ./measuring { has_small, measure, measure_brief }
import ./model
import ./outline { NodeId, Outline }
import ./rows { Row }
import ./spelling { Width }
import ./terms { child_width, children_width, is_whole, shows_slim, shows_small }
import ./view { Branch, Shape, View }
import ./widths { huge_width, slim_width }

// How far a branch looks at its children goes by its room. On a pin's route nearly all of that is
// the pin's, at every level. So below this many levels, only this much of the pin's room counts.
const searched_levels = 8
const deep_reach = 1000

// `pinned` has the children that pins need, if there are any. Returns none if there's no room for
// those, or for a marker that hides every child.
internal fn lay_out<T: Copy, E>(
  edit tree: Outline<T>,
  id: NodeId,
  branch: Branch,
  room: Size,
  pinned: Row?,
  describe: fn(take T, View) -> Shape<T> fails E,
) -> Row? fails E {
  require id < tree.nodes.size

  proved require tree.nodes[id].summary == :branch(branch) and room <= tree.budget
  proved require if pinned is some(row) { row.child_count == branch.count }
  claim tree.keeps(old tree)
  claim tree.stays_true(old tree, describe)
  claim if succeeds and result is some(row) { row.room == room and row.child_count == branch.count }

  // If all of the children fit, each gets room to be printed in full.
  spec width = children_width(old tree, id, branch.count, describe) + 2 * max(branch.count - 1, 0)
  claim if succeeds and (old tree).is_true(describe) and width <= room {
    result is some(row) and every piece in row.pieces { is_whole(old tree, id, piece, describe) }
  }

  // If there's room for a slim child, one gets room to be printed in full, unless that would push
  // out a list's end.
  spec path = (old tree).nodes[id].path
  claim if succeeds
      and (old tree).is_true(describe)
      and pinned is none
      and model.must_show_slim(tree.whole, path, branch, room, describe) {
    result is some(row) and shows_slim(old tree, id, row, max(24, room / 3), describe)
  }

  // If there's room for any part of a small child, huge ones aren't all that's shown.
  claim if succeeds
      and (old tree).is_true(describe)
      and pinned is none
      and model.must_show_small(tree.whole, path, branch.count, room, describe) {
    result is some(row) and shows_small(old tree, id, row, describe)
  }

  // If there's room for a list's ends, both are shown, whatever lies between them.
  claim if succeeds
      and (old tree).is_true(describe)
      and pinned is none
      and model.must_show_ends(tree.whole, path, branch, room, describe) {
    result is some(row) and row.gives(0, 0) and row.gives(branch.count - 1, 0)
  }

  // Each child that a pin needs gets the room that was set aside for it, or else is printed in
  // full.
  claim if succeeds
      and (old tree).is_true(describe)
      and pinned is some(placed)
      and placed.room <= room {
    result is some(row) and every piece in placed.pieces {
      if not piece.is_gap {
        row.gives(piece.first, piece.width)
          or row.gives(piece.first, child_width(old tree, id, piece.first, describe))
      }
    }
  }

  proof model.small_child_exists(tree.whole, path, branch.count, room, describe)
  if whole_row(edit tree, id, branch.count, room, describe) is some(whole) { return whole }

  is_list = branch.kind is :list
  if pinned is some(placed) {
    return lay_out_beside_pins(edit tree, id, try placed.resized(room), is_list, describe)
  }

  proof model.marker_fits_where_ends_do(tree.whole, path, branch.count, room, describe)
  proof model.marker_fits_where_a_child_does(tree.whole, path, branch.count, room, describe)
  var row = try Row.hidden(branch.count, room)

  // One slim child gets its room first, so that no huge sibling can crowd them all out.
  show_slim(edit tree, id, edit row, margin: 0, describe)
  fill_row(edit tree, id, edit row, is_list, reach: room, describe)

  // If that child has pushed out an end that would fit, the ends go first instead.
  if is_list
      and not (row.shows(0) and row.shows(branch.count - 1))
      and lay_out_from_ends(edit tree, id, branch.count, room, describe) is some(ends) {
    return ends
  }

  if row.shows_all() or has_small(edit tree, id, row, describe) { return row }
  lay_out_from_small(edit tree, id, branch.count, room, is_list, describe) else row
}

// Gives the room that the pins have left to the other children, in the same order as `lay_out`.
fn lay_out_beside_pins<T: Copy, E>(
  edit tree: Outline<T>,
  id: NodeId,
  pinned: Row,
  is_list: Bool,
  describe: fn(take T, View) -> Shape<T> fails E,
) -> Row fails E {
  require id < tree.nodes.size
  require pinned.child_count > 0

  proved require pinned.child_count == tree.nodes[id].child_count() and pinned.room <= tree.budget
  claim tree.keeps(old tree)
  claim tree.stays_true(old tree, describe)

  // The rest of the value takes nothing from a pin.
  claim if succeeds { result.keeps(pinned) }

  is_deep = tree.is_below(id, searched_levels)
  reach = if is_deep { min(pinned.room, pinned.spare + deep_reach) } else { pinned.room }
  var row = copy pinned

  // A huge child may be shown for the sake of a pin, and mustn't get the rest of the room alone.
  if choices.small_sibling(edit tree, id, row, describe) is some(choice) {
    _ = row.show(choice.index, choice.room, choice.key)
  }

  show_slim(edit tree, id, edit row, margin: 0, describe)
  fill_row(edit tree, id, edit row, is_list, reach, describe)
  if not is_list or (row.shows(0) and row.shows(row.child_count - 1)) { return row }

  ends = ends_row(edit tree, id, row.child_count, row.room, describe) else return row
  var from_ends = copy pinned
  if not from_ends.show_ends_of(ends) { return row }
  show_slim(edit tree, id, edit from_ends, margin: 1, describe)
  fill_row(edit tree, id, edit from_ends, is_list, reach, describe)
  from_ends
}

// Places a list's ends, then one slim item if it fits beside them, and then the rest. Returns none
// if `ends_row` does.
fn lay_out_from_ends<T: Copy, E>(
  edit tree: Outline<T>,
  id: NodeId,
  count: Size,
  room: Size,
  describe: fn(take T, View) -> Shape<T> fails E,
) -> Row? fails E {
  require id < tree.nodes.size

  proved require count == tree.nodes[id].child_count() and room <= tree.budget
  claim tree.keeps(old tree)
  claim tree.stays_true(old tree, describe)
  claim if succeeds and result is some(row) { row.room == room and row.child_count == count }
  claim if succeeds and result is some(row) { row.gives(0, 0) and row.gives(count - 1, 0) }

  spec path = (old tree).nodes[id].path
  claim if succeeds and (old tree).is_true(describe) {
    (result is not none) == model.has_room_for_ends(tree.whole, path, count, room, describe)
  }

  spec has_slim = model.has_slim_beside_ends(old tree.whole, path, count, room, describe)
  claim if succeeds and (old tree).is_true(describe) and has_slim and result is some(row) {
    shows_slim(old tree, id, row, max(24, room / 3), describe)
  }

  var row = try ends_row(edit tree, id, count, room, describe)
  show_slim(edit tree, id, edit row, margin: 1, describe)
  fill_row(edit tree, id, edit row, is_list: true, reach: room, describe)
  row
}

// Places a small child, whole or cut, and then the rest. Returns none if no such
// child fits.
fn lay_out_from_small<T: Copy, E>(
  edit tree: Outline<T>,
  id: NodeId,
  count: Size,
  room: Size,
  is_list: Bool,
  describe: fn(take T, View) -> Shape<T> fails E,
) -> Row? fails E {
  require id < tree.nodes.size
  require count > 0

  proved require count == tree.nodes[id].child_count()
  claim tree.keeps(old tree)
  claim tree.stays_true(old tree, describe)
  claim if succeeds and result is some(row) { row.room == room and row.child_count == count }

  spec path = (old tree).nodes[id].path
  claim if succeeds
      and (old tree).is_true(describe)
      and spelling.marker_chars(count) <= room
      and model.must_show_small(tree.whole, path, count, room, describe) {
    result is some(row) and shows_small(old tree, id, row, describe)
  }

  claim if succeeds
      and (old tree).is_true(describe)
      and spelling.marker_chars(count) <= room
      and model.has_room_for_slim(tree.whole, path, count, margin: 0, room, describe) {
    result is some(row) and shows_slim(old tree, id, row, max(24, room / 3), describe)
  }

  var row = try Row.hidden(count, room)
  choice = try choices.first_small(edit tree, id, row, describe)
  _ = row.show(choice.index, choice.room, choice.key)
  prove if (old tree).is_true(describe) { row.gives(choice.index, 0) }

  fill_row(edit tree, id, edit row, is_list, reach: room, describe)
  row
}

// Returns none unless every child fits in full.
fn whole_row<T: Copy, E>(
  edit tree: Outline<T>,
  id: NodeId,
  count: Size,
  room: Size,
  describe: fn(take T, View) -> Shape<T> fails E,
) -> Row? fails E {
  require id < tree.nodes.size

  proved require count == tree.nodes[id].child_count()
  claim tree.keeps(old tree)
  claim tree.stays_true(old tree, describe)
  claim if succeeds {
    if result is some(row) { row.room == room and row.child_count == count } else { count > 0 }
  }

  spec separators = 2 * max(count - 1, 0)
  spec fits = (old tree).is_true(describe)
    and children_width(old tree, id, count, describe) + separators <= room <= old tree.budget
  claim if succeeds and fits {
    result is some(row) and every piece in row.pieces { is_whole(old tree, id, piece, describe) }
  }

  claim if succeeds
      and (old tree).is_true(describe)
      and room <= tree.budget
      and result is some(row) {
    every index in 0..count { row.gives(index, child_width(old tree, id, index, describe)) }
  }

  claim if succeeds and result is some(row) {
    every index in 0..count { row.gives(index, 0) }
  }

  // Measuring the children in order could go far into one that lies before a pin's route.
  node = tree.nodes[id]
  proof model.width_adds_up(tree.whole, node.path, describe)
  if count > 0 and node.is_wider_inside(room) { return none }

  var full_widths = List<Width>()
  var left = try Size.of(room - rows.separator.size * max(count - 1, 0))
  for index in 0..count {
    invariant if fits {
      left == room - separators - children_width(old tree, id, index, describe)
    }

    invariant if (old tree).is_true(describe) and room <= tree.budget {
      every at, width in full_widths { width == child_width(old tree, id, at, describe) }
    }

    proof model.more_children_are_wider(tree.whole, tree.nodes[id].path, index + 1, count, describe)
    width = measure(edit tree, id, index, left + 1, describe)
    left = try Size.of(left - width)
    full_widths.push(width)
  }

  Row.whole(full_widths, room)
}

// Returns a row that shows just the first and last children, or none unless both are small and
// both fit.
fn ends_row<T: Copy, E>(
  edit tree: Outline<T>,
  id: NodeId,
  count: Size,
  room: Size,
  describe: fn(take T, View) -> Shape<T> fails E,
) -> Row? fails E {
  require id < tree.nodes.size

  proved require count == tree.nodes[id].child_count()
  claim tree.keeps(old tree)
  claim tree.stays_true(old tree, describe)

  claim if succeeds and result is some(row) { row.room == room and row.child_count == count >= 2 }
  claim if succeeds and result is some(row) { row.gives(0, 0) and row.gives(count - 1, 0) }

  spec path = (old tree).nodes[id].path
  claim if succeeds and (old tree).is_true(describe) {
    (result is not none) == model.has_room_for_ends(tree.whole, path, count, room, describe)
  }

  spec first_width = model.end_width(old tree.whole, path + [0], describe)
  spec last_width = model.end_width(old tree.whole, path + [count - 1], describe)
  claim if succeeds and (old tree).is_true(describe) and result is some(row) {
    row.gives(0, first_width)
      and row.gives(count - 1, last_width)
      and if count > 2 {
        row.hides_within(1) and row.room_within(1) == room - first_width - last_width - 4
      }
  }

  if count < 2 { return none }

  // Most rows that lack an end have no room for it, and that's known without measuring far.
  head = end_width(edit tree, id, 0, describe)
  tail = end_width(edit tree, id, count - 1, describe)
  row = try Row.ends(count, room, head, tail)
  if measure(edit tree, id, 0, huge_width, describe) >= huge_width { return none }
  if measure(edit tree, id, count - 1, huge_width, describe) >= huge_width { return none }
  row
}

// The room that an end needs in order to come before a slim child. A slim end isn't cut for that.
fn end_width<T: Copy, E>(
  edit tree: Outline<T>,
  id: NodeId,
  index: Size,
  describe: fn(take T, View) -> Shape<T> fails E,
) -> Width fails E {
  require id < tree.nodes.size

  proved require index < tree.nodes[id].child_count()
  claim tree.keeps(old tree)
  claim tree.stays_true(old tree, describe)

  claim if succeeds
      and (old tree).is_true(describe)
      and child_width(old tree, id, index, describe) < huge_width {
    result == model.end_width(tree.whole, tree.nodes[id].path + [index], describe)
  }

  width = measure(edit tree, id, index, slim_width + 1, describe)
  if width <= slim_width { width } else { measure_brief(edit tree, id, index, describe) }
}

// Shows one slim child whole, if any fits. It passes over `margin` children at each end.
fn show_slim<T: Copy, E>(
  edit tree: Outline<T>,
  id: NodeId,
  edit row: Row,
  margin: Size,
  describe: fn(take T, View) -> Shape<T> fails E,
) fails E {
  require id < tree.nodes.size

  proved require row.child_count == tree.nodes[id].child_count() and row.room <= tree.budget
  claim tree.keeps(old tree)
  claim tree.stays_true(old tree, describe)
  claim row.keeps(old row)

  spec path = (old tree).nodes[id].path
  spec inner_room = (old row).room_within(margin)
  claim if succeeds
      and (old tree).is_true(describe)
      and (old row).hides_within(margin)
      and model.has_room_for_slim(tree.whole, path, row.child_count, margin, inner_room, describe) {
    shows_slim(old tree, id, row, max(24, row.room / 3), describe)
  }

  choice =
    choices.first_slim(edit tree, id, row, margin, must_be_small: false, describe) else return
  _ = row.show(choice.index, choice.room)
}
