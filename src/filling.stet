// Fills the rest of a row, once what has to come first has been placed.

import ./choices { inward }
import ./measuring { Cap, measure, measure_brief, too_wide }
import ./outline { NodeId, Outline }
import ./rows { Row }
import ./spelling { Width }
import ./view { Shape, View }
import ./widths { huge_width, slim_width }

// Gives the rest of the room to the ends, and then to as many others as fit. It looks at the
// children as far as a room of `reach` calls for.
internal fn fill_row<T: Copy, E>(
  edit tree: Outline<T>,
  id: NodeId,
  edit row: Row,
  is_list: Bool,
  reach: Size,
  describe: fn(take T, View) -> Shape<T> fails E,
) fails E {
  require id < tree.nodes.size
  require row.child_count > 0

  proved require row.child_count == tree.nodes[id].child_count()
  claim tree.keeps(old tree)
  claim tree.stays_true(old tree, describe)
  claim row.keeps(old row)

  // If only one child can be shown, it should be a narrow one.
  if row.pieces.all(piece => piece.is_gap) and not can_show_ends(edit tree, id, row, describe) {
    if choices.narrowest(edit tree, id, row, max(row.room, huge_width), describe) is some(choice) {
      _ = row.show(choice.index, choice.room, choice.key)
    }
  }

  show_ends(edit tree, id, edit row, reach, describe)
  if is_list {
    show_items(edit tree, id, edit row, describe)
  } else {
    show_fields(edit tree, id, edit row, reach, describe)
  }

  share_spare_room(edit tree, id, edit row, describe)
}

// Whether the row has room for both ends in their brief forms, however wide they are in full.
fn can_show_ends<T: Copy, E>(
  edit tree: Outline<T>,
  id: NodeId,
  row: Row,
  describe: fn(take T, View) -> Shape<T> fails E,
) -> Bool fails E {
  require id < tree.nodes.size
  require row.child_count > 0

  proved require row.child_count == tree.nodes[id].child_count()
  claim tree.keeps(old tree)
  claim tree.stays_true(old tree, describe)

  last = row.child_count - 1
  head = measure_brief(edit tree, id, 0, describe)
  tail = measure_brief(edit tree, id, last, describe)
  var trial = copy row
  trial.show(0, head) and trial.show(last, tail)
}

// The narrower end goes first, so that a huge one can't keep it out.
fn show_ends<T: Copy, E>(
  edit tree: Outline<T>,
  id: NodeId,
  edit row: Row,
  reach: Size,
  describe: fn(take T, View) -> Shape<T> fails E,
) fails E {
  require id < tree.nodes.size
  require row.child_count > 0

  proved require row.child_count == tree.nodes[id].child_count()
  claim tree.keeps(old tree)
  claim tree.stays_true(old tree, describe)
  claim row.keeps(old row)

  last = row.child_count - 1

  // In a tight room, a slim end has to be measured past it, or it would tie with a huge one. Wider
  // ones are only told apart if they compete for the room.
  do_compete =
    can_show(edit tree, id, row, 0, describe) and can_show(edit tree, id, row, last, describe)
  cap = max(if do_compete { reach } else { 0 }, slim_width + 1)
  head = measure(edit tree, id, 0, cap, describe)
  tail = measure(edit tree, id, last, cap, describe)
  if head <= tail {
    show_brief(edit tree, id, edit row, 0, describe)
    show_brief(edit tree, id, edit row, last, describe)
  } else {
    show_brief(edit tree, id, edit row, last, describe)
    show_brief(edit tree, id, edit row, 0, describe)
  }
}

// Whether a child lacks the room for its brief form, and could be given it.
fn can_show<T: Copy, E>(
  edit tree: Outline<T>,
  id: NodeId,
  row: Row,
  index: Size,
  describe: fn(take T, View) -> Shape<T> fails E,
) -> Bool fails E {
  require id < tree.nodes.size
  require index < row.child_count

  proved require row.child_count == tree.nodes[id].child_count()
  claim tree.keeps(old tree)
  claim tree.stays_true(old tree, describe)

  row.width_of(index)
    < measure_brief(edit tree, id, index, describe, key: :short)
    <= row.room_for(index)
}

// Shows a child in its brief form, if that fits with its key whole, or else with its key short.
fn show_brief<T: Copy, E>(
  edit tree: Outline<T>,
  id: NodeId,
  edit row: Row,
  index: Size,
  describe: fn(take T, View) -> Shape<T> fails E,
) fails E {
  require id < tree.nodes.size
  require index < row.child_count

  proved require row.child_count == tree.nodes[id].child_count()
  claim tree.keeps(old tree)
  claim tree.stays_true(old tree, describe)
  claim row.keeps(old row)

  brief = measure_brief(edit tree, id, index, describe)
  child_id = tree.child(id, index, describe)
  has_short_form = tree.nodes[child_id].key_saving() > 0

  // A long key keeps the form that it was placed in.
  if has_short_form and row.width_of(index) > 0 { return }
  if not row.show(index, brief) and has_short_form {
    _ = row.show(index, measure_brief(edit tree, id, index, describe, key: :short), :short)
  }
}

// A list's items are alike, so a few that can be read say more than many stubs. Each end grows
// until an item doesn't fit, which leaves a single gap between them.
fn show_items<T: Copy, E>(
  edit tree: Outline<T>,
  id: NodeId,
  edit row: Row,
  describe: fn(take T, View) -> Shape<T> fails E,
) fails E {
  require id < tree.nodes.size

  proved require row.child_count == tree.nodes[id].child_count()
  claim tree.keeps(old tree)
  claim tree.stays_true(old tree, describe)
  claim row.keeps(old row)

  cap = glimpse_width(row.room)
  var start = 0, end = row.child_count
  var is_head_open = true, is_tail_open = true
  while start < end and (is_head_open or is_tail_open) {
    decreases end - start + Int(is_head_open) + Int(is_tail_open)

    if is_head_open and (start <= row.child_count - end or not is_tail_open) {
      width = measure(edit tree, id, start, min(cap, too_wide(row, start)), describe)
      is_head_open = row.show(start, width)
      if is_head_open { start += 1 }
    } else {
      width = measure(edit tree, id, end - 1, min(cap, too_wide(row, end - 1)), describe)
      is_tail_open = row.show(end - 1, width)
      if is_tail_open { end -= 1 }
    }
  }
}

// The room that's set aside for each large item of a list. A square root lets more room show both
// more items and more of each one. A third leaves room for both ends and what's between them.
fn glimpse_width(room: Size) -> Size { min(6 * room.isqrt(), room / 3) }

// Fields differ from each other, so after the slim ones, as many as possible are shown, even as
// stubs. One that doesn't fit is passed over.
fn show_fields<T: Copy, E>(
  edit tree: Outline<T>,
  id: NodeId,
  edit row: Row,
  reach: Size,
  describe: fn(take T, View) -> Shape<T> fails E,
) fails E {
  require id < tree.nodes.size

  proved require row.child_count == tree.nodes[id].child_count()
  claim tree.keeps(old tree)
  claim tree.stays_true(old tree, describe)
  claim row.keeps(old row)

  for turn in 0..choices.searched_count(row) {
    index = inward(turn, row.child_count)
    cap = min(slim_width + 1, too_wide(row, index))
    width = measure(edit tree, id, index, cap, describe)
    if width < cap { _ = row.show(index, width) }
  }

  // No more than this many could fit, since each has a character and a separator.
  most_shown = reach / 3 + 1
  for turn in 0..min(row.child_count, most_shown) {
    index = inward(turn, row.child_count)
    if row.room_for(index) > 0 { show_brief(edit tree, id, edit row, index, describe) }
  }
}

// Measuring every child as far as the whole room would take quadratic time. So the cap starts at an
// equal share, and doubles until the children could use all the room, or none of them reaches it.
fn share_spare_room<T: Copy, E>(
  edit tree: Outline<T>,
  id: NodeId,
  edit row: Row,
  describe: fn(take T, View) -> Shape<T> fails E,
) fails E {
  require id < tree.nodes.size
  require row.child_count > 0

  proved require row.child_count == tree.nodes[id].child_count()
  claim tree.keeps(old tree)
  claim tree.stays_true(old tree, describe)
  claim row.keeps(old row)

  var cap: Cap = row.room / row.pieces.size + 1
  loop {
    decreases 2 * row.room + 1 - cap

    wanted = wanted_widths(edit tree, id, row, cap, describe)
    if row.is_filled_by(wanted) or wanted.all(width => width < cap) { return row.widen(wanted) }
    cap *= 2
  }
}

fn wanted_widths<T: Copy, E>(
  edit tree: Outline<T>,
  id: NodeId,
  row: Row,
  cap: Cap,
  describe: fn(take T, View) -> Shape<T> fails E,
) -> List<Width> fails E {
  require id < tree.nodes.size

  proved require row.child_count == tree.nodes[id].child_count()
  claim tree.keeps(old tree)
  claim tree.stays_true(old tree, describe)
  claim if succeeds { result.size == row.pieces.size }

  row.pieces.map(piece => {
    if piece.is_gap { return piece.width }

    // It can't get more than all of the spare room.
    most = min(cap, piece.width + row.spare)
    max(piece.width, measure(edit tree, id, piece.first, most, describe, piece.key))
  })
}
