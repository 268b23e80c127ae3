// Sets room aside for the pinned parts, before any branch is laid out. A layout only sees one
// level, but a pin's place in the order counts across the whole value.

import ./choices { Choice }
import ./measuring
import ./outline { NodeId, Outline }
import ./pins { Path }
import ./routes { Difference, Fork, Room, Route, Turn, are_sound, fork_of, set_widths }
import ./rows { Row }
import ./spelling { Width }
import ./view { Shape, View }
import ./widths { huge_width }

// The narrowest preview that shows what has been placed, with the rest behind markers.
pub type Plan {
  width: Size = 0,

  // A row for each branch on the way to a part that's placed. None has any room to spare.
  rows: Map<Fork, Row> = Map(),

  // Those of the branches that are on the way to a small part.
  holding_small: Set<NodeId> = Set(),

  // Each branch's small pinned children that didn't fit whole, in the pins' order.
  waiting: Map<Fork, List<Size>> = Map(),
}
  claim every fork, row in @rows { row.child_count == fork.child_count > 0 }
  claim every fork, children in @waiting {
    every index in children { index < fork.child_count }
  }

// `pinned` leads to the pinned parts, most important first.
pub fn Plan.new<T: Copy, E>(
  edit tree: Outline<T>,
  pinned: [Path],
  budget: Size,
  describe: fn(take T, View) -> Shape<T> fails E,
) -> Plan fails E {
  require outline.root < tree.nodes.size

  claim tree.keeps(old tree)
  claim tree.stays_true(old tree, describe)
  claim if succeeds and pinned.is_empty() { result.is_empty() }

  // A part only gets one turn, however often it's pinned.
  paths = Set.of(pinned).keys()

  // A marker can be three times as wide as what it hides. So parts that fit together may not fit
  // one at a time, and may need that much more room until the last of them is placed.
  var plan = Plan {}
  if not plan.place_small_parts(edit tree, paths, 3 * budget, describe) or plan.width > budget {
    plan = Plan {}
    _ = plan.place_small_parts(edit tree, paths, budget, describe)
  }

  var growing = List<Path>()
  for path in paths {
    if plan.place_brief(edit tree, path, budget, describe) { growing.push(path) }
  }

  plan.share_room(edit tree, growing, budget, describe)
  plan.measure_branches(edit tree, describe)
  plan
}

// No branch has to show any child.
pub spec fn Plan.is_empty(self) -> Bool { @rows.is_empty() }

// The children that a branch has to show in this room, and the least room for each. It's none if no
// pin has been placed inside the branch, or if huge pins would crowd out all of its small children.
// That can happen since a branch may get a little more room than the plan had for it.
internal fn Plan.row_in<T: Copy, E>(
  self,
  edit tree: Outline<T>,
  id: NodeId,
  child_count: Size,
  room: Size,
  describe: fn(take T, View) -> Shape<T> fails E,
) -> Row? fails E {
  require id < tree.nodes.size

  proved require child_count == tree.nodes[id].child_count()
  claim tree.keeps(old tree)
  claim tree.stays_true(old tree, describe)
  claim if succeeds and result is some(row) { row.child_count == child_count and not @is_empty() }

  row = try @row_of(id, child_count)
  if @holding_small.has(id) or measuring.has_small(edit tree, id, row, describe) { return row }
  beside_pins = row.resized(room) else return row
  if choices.small_sibling(edit tree, id, beside_pins, describe) is not none { return row }
  alone = Row.hidden(child_count, room) else return row
  if choices.small_sibling(edit tree, id, alone, describe) is none { row } else { none }
}

fn Plan.row_of(self, id: NodeId, child_count: Size) -> Row? {
  claim if result is some(row) { row.child_count == child_count > 0 and not @is_empty() }

  @rows.get(Fork { id, child_count })
}

// Places each small part whole, if it fits. Returns whether they all did.
fn Plan.place_small_parts<T: Copy, E>(
  edit self,
  edit tree: Outline<T>,
  paths: [Path],
  budget: Width,
  describe: fn(take T, View) -> Shape<T> fails E,
) -> Bool fails E {
  require outline.root < tree.nodes.size

  claim tree.keeps(old tree)
  claim tree.stays_true(old tree, describe)
  claim @width <= max(old @width, budget)
  claim if paths.is_empty() { identical(self, old self) }

  var all_fit = true
  for path in paths {
    var route = @route_to(edit tree, path, describe) else continue
    if route.is_huge { continue }

    width = tree.width(route.end.id, huge_width, describe)
    _ = make_way(edit tree, edit route, budget, describe)
    place = route.turns.last().map(turn => (turn.fork(), turn.index))
    if @place_whole(route, width, budget) { continue }

    all_fit = false
    if place is some((fork, index)) { @waiting.get_or_insert(fork, []).push(index) }
  }

  all_fit
}

// Places a part in its brief form. Returns false if that doesn't fit, or if it's already whole.
fn Plan.place_brief<T: Copy, E>(
  edit self,
  edit tree: Outline<T>,
  path: [Size],
  budget: Size,
  describe: fn(take T, View) -> Shape<T> fails E,
) -> Bool fails E {
  require outline.root < tree.nodes.size

  claim tree.keeps(old tree)
  claim tree.stays_true(old tree, describe)
  claim @width <= max(old @width, budget)

  var route = @route_to(edit tree, path, describe) else return false
  width = make_way(edit tree, edit route, budget, describe)
  if not route.is_huge { return @place(route, width, budget) }

  // The usual small siblings stay, unless they leave no room or a pinned one could go instead.
  has_room = fits(edit route.turns, width, budget)
  if not has_room or route.turns.any(turn => @waiting.has(turn.fork())) {
    var other = @route_to(edit tree, path, describe) else return false
    shorten_keys(edit other.turns)
    added = @add_siblings_that_leave_room(edit tree, edit other.turns, width, budget, describe)
    if added is some(is_any_pinned) and (is_any_pinned or not has_room) {
      restore_keys(edit other.turns, width, budget)
      return @place(other, width, budget)
    }
  }

  @place(route, width, budget)
}

// Gives a huge part its small siblings, and shortens the keys on the way that a part's brief
// form doesn't fit with. Returns the width of that form.
fn make_way<T: Copy, E>(
  edit tree: Outline<T>,
  edit route: Route,
  budget: Width,
  describe: fn(take T, View) -> Shape<T> fails E,
) -> Width fails E {
  proved require route.is_in(tree)
  claim tree.keeps(old tree)
  claim tree.stays_true(old tree, describe)
  claim are_sound(route.turns)

  brief = tree.width(route.end.id, tree.nodes[route.end.id].brief_width(), describe)

  // It may have more already, for a pin inside it.
  width = max(route.width, brief)
  unchanged: List<Turn>? = if route.turns.any(turn => turn.can_shorten) {
    route.turns
  } else {
    none
  }

  if route.is_huge {
    add_small_siblings(edit tree, edit route.turns, budget, describe)
  }

  var turns = unchanged else return width
  if fits(edit route.turns, width, budget) { return width }

  shorten_keys(edit turns)
  if route.is_huge { add_small_siblings(edit tree, edit turns, budget, describe) }
  restore_keys(edit turns, width, budget)
  route.turns = turns
  width
}

// Gives the part at the end of the turns this width, and returns whether the preview then fits.
fn fits(edit turns: List<Turn>, width: Width, budget: Width) -> Bool {
  proved require are_sound(turns)
  claim are_sound(turns)

  set_widths(edit turns, width) is some(total) and total <= budget
}

// Shortens every key on the way that can be.
fn shorten_keys(edit turns: List<Turn>) {
  for edit turn in turns {
    if turn.can_shorten { turn.key = :short }
  }
}

// Makes each of those keys whole again, from the root down, if that leaves the part this width.
fn restore_keys(edit turns: List<Turn>, width: Width, budget: Width) {
  proved require are_sound(turns)
  claim are_sound(turns)

  var spare = budget - (set_widths(edit turns, width) else return)
  for edit turn in turns {
    if turn.can_shorten and turn.key_saving <= spare {
      turn.key = :whole
      spare -= turn.key_saving
    }
  }
}

// Gives each branch on the way to a huge part a small child, from the root down. It stops at a
// branch that there's no room to open, since the part won't fit then either.
fn add_small_siblings<T: Copy, E>(
  edit tree: Outline<T>,
  edit turns: List<Turn>,
  budget: Width,
  describe: fn(take T, View) -> Shape<T> fails E,
) fails E {
  proved require every turn in turns { turn.is_in(tree) }
  claim tree.keeps(old tree)
  claim tree.stays_true(old tree, describe)
  claim are_sound(turns)

  var room: Int = budget
  for edit turn in turns {
    var widest = turn.row.resized(Size.of(room - turn.outside) else return) else return
    if choices.small_sibling(edit tree, turn.id, widest, describe) is some(choice) {
      _ = widest.show(choice.index, choice.room, choice.key)
      _ = turn.row.set_width(choice.index, choice.room, choice.key)
    }

    room = widest.room_for(turn.index) + turn.saved()
  }
}

// A way to give a branch its small child, and the room that it leaves for the route's next step.
type Sibling { choice: Choice, is_pinned: Bool, left: Difference }

spec fn are_for(options: [List<Sibling>], turns: [Turn]) -> Bool {
  every at, siblings in options {
    at < turns.size
      and every sibling in siblings { sibling.choice.index < turns[at].row.child_count }
  }
}

// Does the job of `add_small_siblings`, but so as to leave the part this width. Returns whether it
// chose a pinned sibling, or none if no choice leaves room.
fn Plan.add_siblings_that_leave_room<T: Copy, E>(
  self,
  edit tree: Outline<T>,
  edit turns: List<Turn>,
  width: Width,
  budget: Width,
  describe: fn(take T, View) -> Shape<T> fails E,
) -> Bool? fails E {
  proved require every turn in turns { turn.is_in(tree) }
  claim tree.keeps(old tree)
  claim tree.stays_true(old tree, describe)
  claim are_sound(turns)

  // First see how much is spare if each branch takes the child that leaves the most.
  var options = List<List<Sibling>>(), room: Int = budget
  for at, turn in turns {
    invariant options.size == at and are_for(options, turns)

    widest = try turn.row.resized(try Size.of(room - turn.outside))
    siblings = @siblings_in(edit tree, turn, widest, describe)
    room = (most_left(siblings) else widest.room_for(turn.index)) + turn.saved()
    options.push(siblings)
  }

  var spare = try Size.of(room - width), is_any_pinned = false

  // Then spend that on better choices, from the root down, and on the pinned ones first.
  for is_pinned in [true, false] {
    invariant options.size == turns.size and are_for(options, turns) and are_sound(turns)

    for at, edit turn in turns {
      invariant options.size == turns.size and are_for(options, turns) and are_sound(turns)

      most = most_left(options[at]) else continue
      sibling = options[at].first_where(
        each => each.is_pinned == is_pinned and most - each.left <= spare
      ) else continue
      _ = turn.row.set_width(sibling.choice.index, sibling.choice.room, sibling.choice.key)
      spare -= most - sibling.left
      is_any_pinned = is_any_pinned or is_pinned
      options[at].clear()
    }
  }

  is_any_pinned
}

fn most_left(siblings: [Sibling]) -> Difference? { siblings.map(sibling => sibling.left).max() }

// The ways to add a small child to a turn's row, best first. It's empty if the row needs none.
fn Plan.siblings_in<T: Copy, E>(
  self,
  edit tree: Outline<T>,
  turn: Turn,
  row: Row,
  describe: fn(take T, View) -> Shape<T> fails E,
) -> List<Sibling> fails E {
  proved require turn.is_in(tree) and row.child_count == turn.row.child_count
  claim tree.keeps(old tree)
  claim tree.stays_true(old tree, describe)
  claim if succeeds {
    every sibling in result { sibling.choice.index < row.child_count }
  }

  usual = choices.small_sibling(edit tree, turn.id, row, describe) else return []
  var offers = List<Choice>()
  for index in @waiting.get(turn.fork()) else [] {
    offers.append(choices.brief_forms(edit tree, turn.id, index, describe))
  }

  pinned_count = offers.size
  offers.append(choices.all_small(edit tree, turn.id, row, describe))

  // It may be cut shorter than the others are, if that's the only way that any fits.
  offers.push(usual)
  var siblings = List<Sibling>()
  for at, choice in offers {
    var trial = copy row
    if trial.show(choice.index, choice.room, choice.key) {
      siblings.push(Sibling {
        choice,
        is_pinned: at < pinned_count,
        left: trial.room_for(turn.index),
      })
    }
  }

  siblings
}

// Gives each part an equal share of the room that's left. Once one is whole, what it didn't need is
// shared among the others in the same way.
fn Plan.share_room<T: Copy, E>(
  edit self,
  edit tree: Outline<T>,
  take growing: List<Path>,
  budget: Size,
  describe: fn(take T, View) -> Shape<T> fails E,
) fails E {
  require outline.root < tree.nodes.size

  proved require @width <= budget
  claim tree.keeps(old tree)
  claim tree.stays_true(old tree, describe)
  claim if (old growing).is_empty() { identical(self, old self) }

  growing.sort()

  // A part goes after those inside it, so that it doesn't take room for what they've just been
  // given.
  growing.reverse()
  while not growing.is_empty() {
    decreases growing.size

    share = (budget - @width) / growing.size
    var still_cut = List<Path>()
    for path in growing {
      if @widen(edit tree, path, share, budget, describe) { still_cut.push(path) }
    }

    if still_cut.size == growing.size { return }
    growing = still_cut
  }
}

// Gives a part as much of `share` as it needs. Returns whether it could use more.
fn Plan.widen<T: Copy, E>(
  edit self,
  edit tree: Outline<T>,
  path: [Size],
  share: Size,
  budget: Size,
  describe: fn(take T, View) -> Shape<T> fails E,
) -> Bool fails E {
  require outline.root < tree.nodes.size

  claim tree.keeps(old tree)
  claim tree.stays_true(old tree, describe)
  claim @width <= max(old @width, budget)

  route = @route_to(edit tree, path, describe) else return false
  wider = route.width + share
  width = tree.width(route.end.id, wider + 1, describe)
  if width > wider { return @place(route, wider, budget) }
  _ = @place_whole(route, width, budget)
  false
}

// Each branch on a route keeps nearly all of its parent's room, so measuring each afresh would cost
// the route's length times the budget. Here they're measured from the deepest up, and each counts
// toward the next. That goes past their planned room, since they may get a little more.
fn Plan.measure_branches<T: Copy, E>(
  self,
  edit tree: Outline<T>,
  describe: fn(take T, View) -> Shape<T> fails E,
) fails E {
  claim tree.keeps(old tree)
  claim tree.stays_true(old tree, describe)

  // A node's id is higher than its parent's.
  for id in reverse 0..tree.nodes.size {
    room = @rows.get(fork_of(tree, id))?.room else continue
    _ = tree.width(id, tree.nodes[id].stub_width() + room + room / 2, describe)
    tree.count_toward_parent(id, describe)
  }
}

// Returns none if the part needs no more room, since it's whole or lies within one that is.
fn Plan.route_to<T: Copy, E>(
  self,
  edit tree: Outline<T>,
  path: [Size],
  describe: fn(take T, View) -> Shape<T> fails E,
) -> Route? fails E {
  require outline.root < tree.nodes.size

  claim tree.keeps(old tree)
  claim tree.stays_true(old tree, describe)
  claim if succeeds and result is some(route) { route.is_in(tree) }

  var turns = List<Turn>(), id = outline.root, width: Room = @width
  for index in path {
    // The turns so far stay in the outline as it grows.
    invariant tree.keeps(old tree) and id < tree.nodes.size

    if @is_whole(edit tree, id, width, describe) { return none }
    var turn = @turn_at(tree, id, width, index)
    id = tree.child(id, index, describe)
    width = turn.row.width_of(index)
    turn.key_saving = tree.nodes[id].key_saving()
    if turn.key_saving > 0 {
      turn.key = turn.row.key_of(index)
      turn.can_shorten = width == 0
      width += turn.saved()
    }

    turns.push(turn)
  }

  if @is_whole(edit tree, id, width, describe) { return none }
  is_huge = tree.width(id, huge_width, describe) >= huge_width
  Route { turns, end: fork_of(tree, id), width, is_huge }
}

// Whether a node that has this much room was placed whole. One that has a row wasn't.
fn Plan.is_whole<T: Copy, E>(
  self,
  edit tree: Outline<T>,
  id: NodeId,
  width: Room,
  describe: fn(take T, View) -> Shape<T> fails E,
) -> Bool fails E {
  require id < tree.nodes.size

  claim tree.keeps(old tree)
  claim tree.stays_true(old tree, describe)

  width > 0 and not @rows.has(fork_of(tree, id)) and tree.width(id, width + 1, describe) <= width
}

// `width` is the room that the branch has so far.
fn Plan.turn_at<T>(self, tree: Outline<T>, id: NodeId, width: Room, index: Size) -> Turn {
  require id < tree.nodes.size

  claim result.is_in(tree) and result.id == id and result.index == index

  node = tree.nodes[id]
  :branch(branch) = node.summary else view.answer_changed()
  if index >= branch.count { view.answer_changed() }
  if @row_of(id, branch.count) is some(row) {
    return Turn { id, outside: width - row.room, row, index }
  }

  outside = node.label.char_count() + branch.frame_width()
  Turn { id, outside, row: Row.just_a_marker(branch.count), index }
}

// Gives a part exactly this width. Returns false, and changes nothing, if that doesn't fit.
fn Plan.place(edit self, take route: Route, width: Width, budget: Width) -> Bool {
  proved require are_sound(route.turns)
  claim @width <= max(old @width, budget)

  total = set_widths(edit route.turns, width) else return false
  if total > budget { return false }
  @width = total
  for turn in take route.turns {
    if not route.is_huge { @holding_small.add(turn.id) }
    @rows[turn.fork()] = turn.row
  }

  true
}

// `width` is the part's width in full. It takes the place of any markers inside the part.
fn Plan.place_whole(edit self, take route: Route, width: Width, budget: Width) -> Bool {
  proved require are_sound(route.turns)
  claim @width <= max(old @width, budget)

  end = route.end
  if not @place(route, width, budget) { return false }
  _ = @rows.swap_remove(end)
  true
}
