// The way down from the root to a pinned part, and the room that each branch on it needs.

import ./keys { KeyForm }
import ./outline { NodeId, Outline }
import ./rows { Row }
import ./spelling { Width }
import ./view { Shape, View }

// A node with its number of children, which a row for it has to match.
pub data Fork { id: NodeId, child_count: Size }

// The way down to a part, with a copy of each row on the way, so that a trial changes nothing.
// `width` is the room that the part has so far.
pub data Route { turns: List<Turn>, end: Fork, width: Room, is_huge: Bool }

// A node's room, counted as if its own key were whole. Only its parent's row has the true width.
pub type Room = Int where 0 <= it <= 1 << 57

// A branch, and the child that's taken from it. `outside` is the room that it has beyond its row's.
pub data Turn {
  id: NodeId,
  outside: Difference,
  row: Row,
  index: Size,

  // The form of the child's key, and what its short form saves. A key that has been placed keeps
  // its form.
  key: KeyForm = :whole,
  key_saving: Size = 0,
  can_shorten: Bool = false,
}

pub type Difference = Int where -(1 << 59) <= it <= 1 << 59

// What the child's key saves, if each key that can still be shortened has the form `new_keys`.
pub fn Turn.saved(self, new_keys: KeyForm = :whole) -> Size {
  if @key is :short or (@can_shorten and new_keys is :short) { @key_saving } else { 0 }
}

pub fn Turn.fork(self) -> Fork { Fork { id: @id, child_count: @row.child_count } }

pub spec fn Turn.is_in<T>(self, tree: Outline<T>) -> Bool {
  @id < tree.nodes.size and @index < @row.child_count == tree.nodes[@id].child_count()
}

pub spec fn Route.is_in<T>(self, tree: Outline<T>) -> Bool {
  @end.id < tree.nodes.size and every turn in @turns { turn.is_in(tree) }
}

pub spec fn are_sound(turns: [Turn]) -> Bool {
  every turn in turns { turn.index < turn.row.child_count }
}

pub fn fork_of<T>(tree: Outline<T>, id: NodeId) -> Fork {
  require id < tree.nodes.size

  Fork { id, child_count: tree.nodes[id].child_count() }
}

// The width that the part is first given. It may have more already, for a pin inside it.
internal fn Route.brief_width<T: Copy, E>(
  self,
  edit tree: Outline<T>,
  describe: fn(take T, View) -> Shape<T> fails E,
) -> Width fails E {
  proved require @end.id < tree.nodes.size
  claim tree.keeps(old tree)
  claim tree.stays_true(old tree, describe)

  max(@width, tree.width(@end.id, tree.nodes[@end.id].brief_width(), describe))
}

pub fn Route.can_shorten(self) -> Bool { @turns.any(turn => turn.can_shorten) }

// Shortens the keys on the way that the part wouldn't get this width with. The outer ones stay
// whole if they can.
internal fn Route.shorten_keys(edit self, width: Width, budget: Width) {
  proved require are_sound(@turns)
  claim are_sound(@turns)

  if not @can_shorten() { return }
  var spare = Width.of((@most_room(budget) else return) - width) else return
  for edit turn in @turns {
    if not turn.can_shorten { continue }
    if turn.key_saving <= spare { spare -= turn.key_saving } else { turn.key = :short }
  }
}

// The room that the part would have if every key that can be were short. It's none if there's none.
fn Route.most_room(self, budget: Width) -> Width? {
  proved require are_sound(@turns)

  var room = budget
  for turn in @turns {
    row_spare = room - turn.outside - turn.row.room
    room = try Width.of(row_spare + turn.row.room_for(turn.index) + turn.saved(:short))
  }

  room
}

// Gives the part at the end of the turns this width, and each row the room that it then needs.
// Returns the width of the whole preview, or none if that's more than any budget.
internal fn set_widths(edit turns: List<Turn>, width: Width) -> Size? {
  proved require are_sound(turns)
  claim are_sound(turns)

  var total: Int = width
  for edit turn in reverse turns {
    if not turn.row.set_width(turn.index, try Size.of(total - turn.saved()), turn.key) {
      return none
    }

    total = turn.outside + turn.row.room
  }

  Size.of(total)
}
