// Measures a branch's children, each no further than the question needs.

import ./keys { KeyForm }
import ./model
import ./outline { NodeId, Outline }
import ./rows { Row }
import ./spelling { Width }
import ./terms { child_width, shows_small }
import ./view { Shape, View }
import ./widths { huge_width }

// How far a child is measured. A cap that doubles until it passes the largest room gets this high.
pub type Cap = Int where 0 <= it <= 2 * (1 << 56) + 1

// Returns a child's width in full with its key in this form, or `cap` if that's less. A cap that's
// under the width of the child's brief form counts as that width.
internal fn measure<T: Copy, E>(
  edit tree: Outline<T>,
  id: NodeId,
  index: Size,
  cap: Cap,
  describe: fn(take T, View) -> Shape<T> fails E,
  key: KeyForm = :whole,
) -> Width fails E {
  require id < tree.nodes.size

  proved require index < tree.nodes[id].child_count()
  claim tree.keeps(old tree)
  claim tree.stays_true(old tree, describe)

  spec exact = child_width(old tree, id, index, describe)
  claim if succeeds and (old tree).is_true(describe) and key is :whole {
    min(exact, min(cap, tree.budget + 1)) <= result <= exact
  }

  spec brief = model.brief_width(old tree.whole, (old tree).nodes[id].path + [index], describe)
  claim if succeeds and (old tree).is_true(describe) and key is :whole and exact < huge_width {
    result == min(exact, max(cap, brief))
  }

  child_id = tree.child(id, index, describe)
  proof model.width_adds_up(tree.whole, tree.nodes[child_id].path, describe)
  saving = if key is :short { tree.nodes[child_id].key_saving() } else { 0 }
  tree.width(child_id, max(cap + saving, tree.nodes[child_id].brief_width()), describe) - saving
}

// Returns the width of a child's brief form, or its width in full if that's less.
internal fn measure_brief<T: Copy, E>(
  edit tree: Outline<T>,
  id: NodeId,
  index: Size,
  describe: fn(take T, View) -> Shape<T> fails E,
  key: KeyForm = :whole,
) -> Width fails E {
  require id < tree.nodes.size

  proved require index < tree.nodes[id].child_count()
  claim tree.keeps(old tree)
  claim tree.stays_true(old tree, describe)

  spec exact = child_width(old tree, id, index, describe)
  spec brief = model.brief_width(old tree.whole, (old tree).nodes[id].path + [index], describe)
  claim if succeeds and (old tree).is_true(describe) and key is :whole and exact < huge_width {
    result == min(exact, brief)
  }

  measure(edit tree, id, index, cap: 0, describe, key)
}

// The least width that a child can't be shown in. Beside a pin, that can be far less than the room,
// and measuring further would cost that much again at each level of the pin's route.
pub fn too_wide(row: Row, index: Size) -> Width {
  require index < row.child_count

  max(row.room_for(index) + 1, 0)
}

// Whether the row shows a small child.
internal fn has_small<T: Copy, E>(
  edit tree: Outline<T>,
  id: NodeId,
  row: Row,
  describe: fn(take T, View) -> Shape<T> fails E,
) -> Bool fails E {
  require id < tree.nodes.size

  proved require row.child_count == tree.nodes[id].child_count()
  claim tree.keeps(old tree)
  claim tree.stays_true(old tree, describe)

  claim if succeeds and (old tree).is_true(describe) {
    result == shows_small(old tree, id, row, describe)
  }

  for at, piece in row.pieces {
    invariant tree.keeps(old tree) and tree.stays_true(old tree, describe)
    invariant if (old tree).is_true(describe) {
      every earlier in row.pieces[..at] {
        earlier.is_gap or child_width(old tree, id, earlier.first, describe) >= huge_width
      }
    }

    if piece.is_gap { continue }
    prove row.gives(piece.first, 0)
    if measure(edit tree, id, piece.first, huge_width, describe) < huge_width { return true }
  }

  prove every index in 0..row.child_count {
    if (old tree).is_true(describe) and row.gives(index, 0) {
      child_width(old tree, id, index, describe) >= huge_width
    }
  }

  false
}
