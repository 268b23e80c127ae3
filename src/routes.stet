// The way down from the root to a pinned part, and the room that each branch on it needs.

import ./keys { KeyForm }
import ./outline { NodeId, Outline }
import ./rows { Row }
import ./spelling { Width }

pub data Fork { id: NodeId, child_count: Size }

// The way down to a part, with a copy of each row on the way, so that a trial changes nothing.
// `width` is the room that the part has so far.
pub data Route { turns: List<Turn>, end: Fork, width: Room, is_huge: Bool }

// A node's room, counted as if its own key were whole. Only its parent's row has the true width.
pub type Room = Int where 0 <= it <= 1 << 57

// A branch, and the child that's taken from it. `outside` is the room that it has beyond its row's.
pub data Turn {
  id: NodeId,
  outside: Difference,
  row: Row,
  index: Size,

  // The form of the child's key, and what its short form saves. A key that has been placed keeps
  // its form.
  key: KeyForm = :whole,
  key_saving: Size = 0,
  can_shorten: Bool = false,
}

pub type Difference = Int where -(1 << 59) <= it <= 1 << 59

pub fn Turn.saved(self) -> Size {
  if @key is :short { @key_saving } else { 0 }
}

pub fn Turn.fork(self) -> Fork { Fork { id: @id, child_count: @row.child_count } }

pub spec fn Turn.is_in<T>(self, tree: Outline<T>) -> Bool {
  @id < tree.nodes.size and @index < @row.child_count == tree.nodes[@id].child_count()
}

pub spec fn Route.is_in<T>(self, tree: Outline<T>) -> Bool {
  @end.id < tree.nodes.size and every turn in @turns { turn.is_in(tree) }
}

pub spec fn are_sound(turns: [Turn]) -> Bool {
  every turn in turns { turn.index < turn.row.child_count }
}

// Gives the part at the end of the turns this width, and each row the room that it then needs.
// Returns the width of the whole preview, or none if that's more than any budget.
internal fn set_widths(edit turns: List<Turn>, width: Width) -> Size? {
  proved require are_sound(turns)
  claim are_sound(turns)

  var total: Int = width
  for edit turn in reverse turns {
    if not turn.row.set_width(turn.index, try Size.of(total - turn.saved()), turn.key) {
      return none
    }

    total = turn.outside + turn.row.room
  }

  Size.of(total)
}

pub fn fork_of<T>(tree: Outline<T>, id: NodeId) -> Fork {
  require id < tree.nodes.size

  Fork { id, child_count: tree.nodes[id].child_count() }
}
