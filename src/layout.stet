// Decides which of a branch's children are shown, and how much room each one gets.

import ./choices { inward }
import ./measuring { Cap, has_small, measure, measure_brief, too_wide }
import ./model
import ./outline { NodeId, Outline }
import ./rows { Row }
import ./spelling { Width }
import ./terms { child_width, children_width, is_whole, shows_slim, shows_small }
import ./view { Branch, Shape, View }
import ./widths { huge_width, slim_width }

// How far a branch looks at its children goes by its room. On a pin's route nearly all of that is
// the pin's, at every level. So below this many levels, only this much of the pin's room counts.
const searched_levels = 8
const deep_reach = 1000

// `pinned` has the children that pins need, if there are any. Returns none if there's no room for
// those, or for a marker that hides every child.
internal fn lay_out<T: Copy, E>(
  edit tree: Outline<T>,
  id: NodeId,
  branch: Branch,
  room: Size,
  pinned: Row?,
  describe: fn(take T, View) -> Shape<T> fails E,
) -> Row? fails E {
  require id < tree.nodes.size

  proved require tree.nodes[id].summary == :branch(branch) and room <= tree.budget
  proved require if pinned is some(row) { row.child_count == branch.count }
  claim tree.keeps(old tree)
  claim tree.stays_true(old tree, describe)
  claim if succeeds and result is some(row) { row.room == room and row.child_count == branch.count }

  // If all of the children fit, each gets room to be printed in full.
  spec width = children_width(old tree, id, branch.count, describe) + 2 * max(branch.count - 1, 0)
  claim if succeeds and (old tree).is_true(describe) and width <= room {
    result is some(row) and every piece in row.pieces { is_whole(old tree, id, piece, describe) }
  }

  // If there's room for a slim child, one gets room to be printed in full, unless that would push
  // out a list's end.
  spec path = (old tree).nodes[id].path
  claim if succeeds
      and (old tree).is_true(describe)
      and pinned is none
      and model.must_show_slim(tree.whole, path, branch, room, describe) {
    result is some(row) and shows_slim(old tree, id, row, max(24, room / 3), describe)
  }

  // If there's room for any part of a small child, huge ones aren't all that's shown.
  claim if succeeds
      and (old tree).is_true(describe)
      and pinned is none
      and model.must_show_small(tree.whole, path, branch.count, room, describe) {
    result is some(row) and shows_small(old tree, id, row, describe)
  }

  // If there's room for a list's ends, both are shown, whatever lies between them.
  claim if succeeds
      and (old tree).is_true(describe)
      and pinned is none
      and model.must_show_ends(tree.whole, path, branch, room, describe) {
    result is some(row) and row.gives(0, 0) and row.gives(branch.count - 1, 0)
  }

  // Each child that a pin needs gets the room that was set aside for it, or else is printed in
  // full.
  claim if succeeds
      and (old tree).is_true(describe)
      and pinned is some(placed)
      and placed.room <= room {
    result is some(row) and every piece in placed.pieces {
      if not piece.is_gap {
        row.gives(piece.first, piece.width)
          or row.gives(piece.first, child_width(old tree, id, piece.first, describe))
      }
    }
  }

  proof model.small_child_exists(tree.whole, path, branch.count, room, describe)
  if whole_row(edit tree, id, branch.count, room, describe) is some(whole) { return whole }

  is_list = branch.kind is :list
  if pinned is some(placed) {
    return lay_out_beside_pins(edit tree, id, try placed.resized(room), is_list, describe)
  }

  proof model.marker_fits_where_ends_do(tree.whole, path, branch.count, room, describe)
  proof model.marker_fits_where_a_child_does(tree.whole, path, branch.count, room, describe)
  var row = try Row.hidden(branch.count, room)

  // One slim child gets its room first, so that no huge sibling can crowd them all out.
  show_slim(edit tree, id, edit row, margin: 0, describe)
  fill_row(edit tree, id, edit row, is_list, reach: room, describe)

  // If that child has pushed out an end that would fit, the ends go first instead.
  if is_list
      and not (row.shows(0) and row.shows(branch.count - 1))
      and lay_out_from_ends(edit tree, id, branch.count, room, describe) is some(ends) {
    return ends
  }

  if row.shows_all() or has_small(edit tree, id, row, describe) { return row }
  lay_out_from_small(edit tree, id, branch.count, room, is_list, describe) else row
}

// Gives the room that the pins have left to the other children, in the same order as `lay_out`.
fn lay_out_beside_pins<T: Copy, E>(
  edit tree: Outline<T>,
  id: NodeId,
  pinned: Row,
  is_list: Bool,
  describe: fn(take T, View) -> Shape<T> fails E,
) -> Row fails E {
  require id < tree.nodes.size
  require pinned.child_count > 0

  proved require pinned.child_count == tree.nodes[id].child_count() and pinned.room <= tree.budget
  claim tree.keeps(old tree)
  claim tree.stays_true(old tree, describe)

  // The rest of the value takes nothing from a pin.
  claim if succeeds { result.keeps(pinned) }

  is_deep = tree.is_below(id, searched_levels)
  reach = if is_deep { min(pinned.room, pinned.spare + deep_reach) } else { pinned.room }
  var row = copy pinned

  // A huge child may be shown for the sake of a pin, and mustn't get the rest of the room alone.
  if choices.small_sibling(edit tree, id, row, describe) is some(choice) {
    _ = row.show(choice.index, choice.room, choice.key)
  }

  show_slim(edit tree, id, edit row, margin: 0, describe)
  fill_row(edit tree, id, edit row, is_list, reach, describe)
  if not is_list or (row.shows(0) and row.shows(row.child_count - 1)) { return row }

  ends = ends_row(edit tree, id, row.child_count, row.room, describe) else return row
  var from_ends = copy pinned
  if not from_ends.show_ends_of(ends) { return row }
  show_slim(edit tree, id, edit from_ends, margin: 1, describe)
  fill_row(edit tree, id, edit from_ends, is_list, reach, describe)
  from_ends
}

// Places a list's ends, then one slim item if it fits beside them, and then the rest. Returns none
// if `ends_row` does.
fn lay_out_from_ends<T: Copy, E>(
  edit tree: Outline<T>,
  id: NodeId,
  count: Size,
  room: Size,
  describe: fn(take T, View) -> Shape<T> fails E,
) -> Row? fails E {
  require id < tree.nodes.size

  proved require count == tree.nodes[id].child_count() and room <= tree.budget
  claim tree.keeps(old tree)
  claim tree.stays_true(old tree, describe)
  claim if succeeds and result is some(row) { row.room == room and row.child_count == count }
  claim if succeeds and result is some(row) { row.gives(0, 0) and row.gives(count - 1, 0) }

  spec path = (old tree).nodes[id].path
  claim if succeeds and (old tree).is_true(describe) {
    (result is not none) == model.has_room_for_ends(tree.whole, path, count, room, describe)
  }

  spec has_slim = model.has_slim_beside_ends(old tree.whole, path, count, room, describe)
  claim if succeeds and (old tree).is_true(describe) and has_slim and result is some(row) {
    shows_slim(old tree, id, row, max(24, room / 3), describe)
  }

  var row = try ends_row(edit tree, id, count, room, describe)
  show_slim(edit tree, id, edit row, margin: 1, describe)
  fill_row(edit tree, id, edit row, is_list: true, reach: room, describe)
  row
}

// Places a small child, whole or cut, and then the rest. Returns none if no such
// child fits.
fn lay_out_from_small<T: Copy, E>(
  edit tree: Outline<T>,
  id: NodeId,
  count: Size,
  room: Size,
  is_list: Bool,
  describe: fn(take T, View) -> Shape<T> fails E,
) -> Row? fails E {
  require id < tree.nodes.size
  require count > 0

  proved require count == tree.nodes[id].child_count()
  claim tree.keeps(old tree)
  claim tree.stays_true(old tree, describe)
  claim if succeeds and result is some(row) { row.room == room and row.child_count == count }

  spec path = (old tree).nodes[id].path
  claim if succeeds
      and (old tree).is_true(describe)
      and spelling.marker_chars(count) <= room
      and model.must_show_small(tree.whole, path, count, room, describe) {
    result is some(row) and shows_small(old tree, id, row, describe)
  }

  claim if succeeds
      and (old tree).is_true(describe)
      and spelling.marker_chars(count) <= room
      and model.has_room_for_slim(tree.whole, path, count, margin: 0, room, describe) {
    result is some(row) and shows_slim(old tree, id, row, max(24, room / 3), describe)
  }

  var row = try Row.hidden(count, room)
  choice = try choices.first_small(edit tree, id, row, describe)
  _ = row.show(choice.index, choice.room, choice.key)
  prove if (old tree).is_true(describe) { row.gives(choice.index, 0) }

  fill_row(edit tree, id, edit row, is_list, reach: room, describe)
  row
}

// Gives the rest of the room to the ends, and then to as many others as fit. It looks at the
// children as far as a room of `reach` calls for.
fn fill_row<T: Copy, E>(
  edit tree: Outline<T>,
  id: NodeId,
  edit row: Row,
  is_list: Bool,
  reach: Size,
  describe: fn(take T, View) -> Shape<T> fails E,
) fails E {
  require id < tree.nodes.size
  require row.child_count > 0

  proved require row.child_count == tree.nodes[id].child_count()
  claim tree.keeps(old tree)
  claim tree.stays_true(old tree, describe)
  claim row.keeps(old row)

  // If only one child can be shown, it should be a narrow one.
  if row.pieces.all(piece => piece.is_gap) and not can_show_ends(edit tree, id, row, describe) {
    if choices.narrowest(edit tree, id, row, max(row.room, huge_width), describe) is some(choice) {
      _ = row.show(choice.index, choice.room, choice.key)
    }
  }

  show_ends(edit tree, id, edit row, reach, describe)
  if is_list {
    show_items(edit tree, id, edit row, describe)
  } else {
    show_fields(edit tree, id, edit row, reach, describe)
  }

  share_spare_room(edit tree, id, edit row, describe)
}

// Returns none unless every child fits in full.
fn whole_row<T: Copy, E>(
  edit tree: Outline<T>,
  id: NodeId,
  count: Size,
  room: Size,
  describe: fn(take T, View) -> Shape<T> fails E,
) -> Row? fails E {
  require id < tree.nodes.size

  proved require count == tree.nodes[id].child_count()
  claim tree.keeps(old tree)
  claim tree.stays_true(old tree, describe)
  claim if succeeds {
    if result is some(row) { row.room == room and row.child_count == count } else { count > 0 }
  }

  spec separators = 2 * max(count - 1, 0)
  spec fits = (old tree).is_true(describe)
    and children_width(old tree, id, count, describe) + separators <= room <= old tree.budget
  claim if succeeds and fits {
    result is some(row) and every piece in row.pieces { is_whole(old tree, id, piece, describe) }
  }

  claim if succeeds
      and (old tree).is_true(describe)
      and room <= tree.budget
      and result is some(row) {
    every index in 0..count { row.gives(index, child_width(old tree, id, index, describe)) }
  }

  claim if succeeds and result is some(row) {
    every index in 0..count { row.gives(index, 0) }
  }

  // Measuring the children in order could go far into one that lies before a pin's route.
  node = tree.nodes[id]
  proof model.width_adds_up(tree.whole, node.path, describe)
  if count > 0 and node.is_wider_inside(room) { return none }

  var full_widths = List<Width>()
  var left = try Size.of(room - rows.separator.size * max(count - 1, 0))
  for index in 0..count {
    invariant if fits {
      left == room - separators - children_width(old tree, id, index, describe)
    }

    invariant if (old tree).is_true(describe) and room <= tree.budget {
      every at, width in full_widths { width == child_width(old tree, id, at, describe) }
    }

    proof model.more_children_are_wider(tree.whole, tree.nodes[id].path, index + 1, count, describe)
    width = measure(edit tree, id, index, left + 1, describe)
    left = try Size.of(left - width)
    full_widths.push(width)
  }

  Row.whole(full_widths, room)
}

// Returns a row that shows just the first and last children, or none unless both are small and
// both fit.
fn ends_row<T: Copy, E>(
  edit tree: Outline<T>,
  id: NodeId,
  count: Size,
  room: Size,
  describe: fn(take T, View) -> Shape<T> fails E,
) -> Row? fails E {
  require id < tree.nodes.size

  proved require count == tree.nodes[id].child_count()
  claim tree.keeps(old tree)
  claim tree.stays_true(old tree, describe)

  claim if succeeds and result is some(row) { row.room == room and row.child_count == count >= 2 }
  claim if succeeds and result is some(row) { row.gives(0, 0) and row.gives(count - 1, 0) }

  spec path = (old tree).nodes[id].path
  claim if succeeds and (old tree).is_true(describe) {
    (result is not none) == model.has_room_for_ends(tree.whole, path, count, room, describe)
  }

  spec first_width = model.end_width(old tree.whole, path + [0], describe)
  spec last_width = model.end_width(old tree.whole, path + [count - 1], describe)
  claim if succeeds and (old tree).is_true(describe) and result is some(row) {
    row.gives(0, first_width)
      and row.gives(count - 1, last_width)
      and if count > 2 {
        row.hides_within(1) and row.room_within(1) == room - first_width - last_width - 4
      }
  }

  if count < 2 { return none }

  // Most rows that lack an end have no room for it, and that's known without measuring far.
  head = end_width(edit tree, id, 0, describe)
  tail = end_width(edit tree, id, count - 1, describe)
  row = try Row.ends(count, room, head, tail)
  if measure(edit tree, id, 0, huge_width, describe) >= huge_width { return none }
  if measure(edit tree, id, count - 1, huge_width, describe) >= huge_width { return none }
  row
}

// The room that an end needs in order to come before a slim child. A slim end isn't cut for that.
fn end_width<T: Copy, E>(
  edit tree: Outline<T>,
  id: NodeId,
  index: Size,
  describe: fn(take T, View) -> Shape<T> fails E,
) -> Width fails E {
  require id < tree.nodes.size

  proved require index < tree.nodes[id].child_count()
  claim tree.keeps(old tree)
  claim tree.stays_true(old tree, describe)

  claim if succeeds
      and (old tree).is_true(describe)
      and child_width(old tree, id, index, describe) < huge_width {
    result == model.end_width(tree.whole, tree.nodes[id].path + [index], describe)
  }

  width = measure(edit tree, id, index, slim_width + 1, describe)
  if width <= slim_width { width } else { measure_brief(edit tree, id, index, describe) }
}

// Shows one slim child whole, if any fits. It passes over `margin` children at each end.
fn show_slim<T: Copy, E>(
  edit tree: Outline<T>,
  id: NodeId,
  edit row: Row,
  margin: Size,
  describe: fn(take T, View) -> Shape<T> fails E,
) fails E {
  require id < tree.nodes.size

  proved require row.child_count == tree.nodes[id].child_count() and row.room <= tree.budget
  claim tree.keeps(old tree)
  claim tree.stays_true(old tree, describe)
  claim row.keeps(old row)

  spec path = (old tree).nodes[id].path
  spec inner_room = (old row).room_within(margin)
  claim if succeeds
      and (old tree).is_true(describe)
      and (old row).hides_within(margin)
      and model.has_room_for_slim(tree.whole, path, row.child_count, margin, inner_room, describe) {
    shows_slim(old tree, id, row, max(24, row.room / 3), describe)
  }

  choice =
    choices.first_slim(edit tree, id, row, margin, must_be_small: false, describe) else return
  _ = row.show(choice.index, choice.room)
}

// Whether the row has room for both ends in their brief forms, however wide they are in full.
fn can_show_ends<T: Copy, E>(
  edit tree: Outline<T>,
  id: NodeId,
  row: Row,
  describe: fn(take T, View) -> Shape<T> fails E,
) -> Bool fails E {
  require id < tree.nodes.size
  require row.child_count > 0

  proved require row.child_count == tree.nodes[id].child_count()
  claim tree.keeps(old tree)
  claim tree.stays_true(old tree, describe)

  last = row.child_count - 1
  head = measure_brief(edit tree, id, 0, describe)
  tail = measure_brief(edit tree, id, last, describe)
  var trial = copy row
  trial.show(0, head) and trial.show(last, tail)
}

// The narrower end goes first, so that a huge one can't keep it out.
fn show_ends<T: Copy, E>(
  edit tree: Outline<T>,
  id: NodeId,
  edit row: Row,
  reach: Size,
  describe: fn(take T, View) -> Shape<T> fails E,
) fails E {
  require id < tree.nodes.size
  require row.child_count > 0

  proved require row.child_count == tree.nodes[id].child_count()
  claim tree.keeps(old tree)
  claim tree.stays_true(old tree, describe)
  claim row.keeps(old row)

  last = row.child_count - 1

  // In a tight room, a slim end has to be measured past it, or it would tie with a huge one. Wider
  // ones are only told apart if they compete for the room.
  do_compete =
    can_show(edit tree, id, row, 0, describe) and can_show(edit tree, id, row, last, describe)
  cap = max(if do_compete { reach } else { 0 }, slim_width + 1)
  head = measure(edit tree, id, 0, cap, describe)
  tail = measure(edit tree, id, last, cap, describe)
  if head <= tail {
    show_brief(edit tree, id, edit row, 0, describe)
    show_brief(edit tree, id, edit row, last, describe)
  } else {
    show_brief(edit tree, id, edit row, last, describe)
    show_brief(edit tree, id, edit row, 0, describe)
  }
}

// Whether a child lacks the room for its brief form, and could be given it.
fn can_show<T: Copy, E>(
  edit tree: Outline<T>,
  id: NodeId,
  row: Row,
  index: Size,
  describe: fn(take T, View) -> Shape<T> fails E,
) -> Bool fails E {
  require id < tree.nodes.size
  require index < row.child_count

  proved require row.child_count == tree.nodes[id].child_count()
  claim tree.keeps(old tree)
  claim tree.stays_true(old tree, describe)

  row.width_of(index)
    < measure_brief(edit tree, id, index, describe, key: :short)
    <= row.room_for(index)
}

// Shows a child in its brief form, if that fits with its key whole, or else with its key short.
fn show_brief<T: Copy, E>(
  edit tree: Outline<T>,
  id: NodeId,
  edit row: Row,
  index: Size,
  describe: fn(take T, View) -> Shape<T> fails E,
) fails E {
  require id < tree.nodes.size
  require index < row.child_count

  proved require row.child_count == tree.nodes[id].child_count()
  claim tree.keeps(old tree)
  claim tree.stays_true(old tree, describe)
  claim row.keeps(old row)

  brief = measure_brief(edit tree, id, index, describe)
  child_id = tree.child(id, index, describe)
  has_short_form = tree.nodes[child_id].key_saving() > 0

  // A long key keeps the form that it was placed in.
  if has_short_form and row.width_of(index) > 0 { return }
  if not row.show(index, brief) and has_short_form {
    _ = row.show(index, measure_brief(edit tree, id, index, describe, key: :short), :short)
  }
}

// A list's items are alike, so a few that can be read say more than many stubs. Each end grows
// until an item doesn't fit, which leaves a single gap between them.
fn show_items<T: Copy, E>(
  edit tree: Outline<T>,
  id: NodeId,
  edit row: Row,
  describe: fn(take T, View) -> Shape<T> fails E,
) fails E {
  require id < tree.nodes.size

  proved require row.child_count == tree.nodes[id].child_count()
  claim tree.keeps(old tree)
  claim tree.stays_true(old tree, describe)
  claim row.keeps(old row)

  cap = glimpse_width(row.room)
  var start = 0, end = row.child_count
  var is_head_open = true, is_tail_open = true
  while start < end and (is_head_open or is_tail_open) {
    decreases end - start + Int(is_head_open) + Int(is_tail_open)

    if is_head_open and (start <= row.child_count - end or not is_tail_open) {
      width = measure(edit tree, id, start, min(cap, too_wide(row, start)), describe)
      is_head_open = row.show(start, width)
      if is_head_open { start += 1 }
    } else {
      width = measure(edit tree, id, end - 1, min(cap, too_wide(row, end - 1)), describe)
      is_tail_open = row.show(end - 1, width)
      if is_tail_open { end -= 1 }
    }
  }
}

// The room that's set aside for each large item of a list. A square root lets more room show both
// more items and more of each one. A third leaves room for both ends and what's between them.
fn glimpse_width(room: Size) -> Size { min(6 * room.isqrt(), room / 3) }

// Fields differ from each other, so after the slim ones, as many as possible are shown, even as
// stubs. One that doesn't fit is passed over.
fn show_fields<T: Copy, E>(
  edit tree: Outline<T>,
  id: NodeId,
  edit row: Row,
  reach: Size,
  describe: fn(take T, View) -> Shape<T> fails E,
) fails E {
  require id < tree.nodes.size

  proved require row.child_count == tree.nodes[id].child_count()
  claim tree.keeps(old tree)
  claim tree.stays_true(old tree, describe)
  claim row.keeps(old row)

  for turn in 0..choices.searched_count(row) {
    index = inward(turn, row.child_count)
    cap = min(slim_width + 1, too_wide(row, index))
    width = measure(edit tree, id, index, cap, describe)
    if width < cap { _ = row.show(index, width) }
  }

  // No more than this many could fit, since each has a character and a separator.
  most_shown = reach / 3 + 1
  for turn in 0..min(row.child_count, most_shown) {
    index = inward(turn, row.child_count)
    if row.room_for(index) > 0 { show_brief(edit tree, id, edit row, index, describe) }
  }
}

// Measuring every child as far as the whole room would take quadratic time. So the cap starts at an
// equal share, and doubles until the children could use all the room, or none of them reaches it.
fn share_spare_room<T: Copy, E>(
  edit tree: Outline<T>,
  id: NodeId,
  edit row: Row,
  describe: fn(take T, View) -> Shape<T> fails E,
) fails E {
  require id < tree.nodes.size
  require row.child_count > 0

  proved require row.child_count == tree.nodes[id].child_count()
  claim tree.keeps(old tree)
  claim tree.stays_true(old tree, describe)
  claim row.keeps(old row)

  var cap: Cap = row.room / row.pieces.size + 1
  loop {
    decreases 2 * row.room + 1 - cap

    wanted = wanted_widths(edit tree, id, row, cap, describe)
    if row.is_filled_by(wanted) or wanted.all(width => width < cap) { return row.widen(wanted) }
    cap *= 2
  }
}

fn wanted_widths<T: Copy, E>(
  edit tree: Outline<T>,
  id: NodeId,
  row: Row,
  cap: Cap,
  describe: fn(take T, View) -> Shape<T> fails E,
) -> List<Width> fails E {
  require id < tree.nodes.size

  proved require row.child_count == tree.nodes[id].child_count()
  claim tree.keeps(old tree)
  claim tree.stays_true(old tree, describe)
  claim if succeeds { result.size == row.pieces.size }

  row.pieces.map(piece => {
    if piece.is_gap { return piece.width }

    // It can't get more than all of the spare room.
    most = min(cap, piece.width + row.spare)
    max(piece.width, measure(edit tree, id, piece.first, most, describe, piece.key))
  })
}
