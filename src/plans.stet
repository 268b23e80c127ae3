// Sets room aside for the pinned parts, before any branch is laid out. A layout only sees one
// level, but a pin's place in the order counts across the whole value.
//
// The steps are the first three of README.md's "Who gets the room". The layout does the fourth.

import ./choices
import ./measuring
import ./outline { NodeId, Outline }
import ./pins { Path }
import ./routes { Fork, Room, Route, Turn, are_sound, fork_of, set_widths }
import ./rows { Row }
import ./siblings { Waiting }
import ./spelling { Width }
import ./view { Shape, View }
import ./widths { huge_width }

// The narrowest preview that shows what has been placed, with the rest behind markers.
pub type Plan {
  width: Size = 0,

  // A row for each branch on the way to a part that's placed. None has any room to spare.
  rows: Map<Fork, Row> = Map(),

  // Those of the branches that are on the way to a small part.
  holding_small: Set<NodeId> = Set(),

  // The small pinned parts that step 1 couldn't place.
  waiting: Waiting = Waiting.new(),
}
  claim every fork, row in @rows { row.child_count == fork.child_count > 0 }

// `pinned` leads to the pinned parts, most important first.
pub fn Plan.new<T: Copy, E>(
  edit tree: Outline<T>,
  pinned: [Path],
  budget: Size,
  describe: fn(take T, View) -> Shape<T> fails E,
) -> Plan fails E {
  require outline.root < tree.nodes.size

  claim tree.keeps(old tree)
  claim tree.stays_true(old tree, describe)
  claim if succeeds and pinned.is_empty() { result.is_empty() }

  // A part only gets one turn, however often it's pinned.
  paths = Set.of(pinned).keys()

  // Step 1 tries the small parts all together, and then one at a time. A marker can be three times
  // as wide as what it hides, so together they may need that much room until the last is placed.
  var plan = Plan {}
  if not plan.place_small_parts(edit tree, paths, 3 * budget, describe) or plan.width > budget {
    plan = Plan {}
    _ = plan.place_small_parts(edit tree, paths, budget, describe)
  }

  // Step 2 places each other part in its brief form.
  var growing = List<Path>()
  for path in paths {
    if plan.place_brief(edit tree, path, budget, describe) { growing.push(path) }
  }

  // Step 3 shares what's left among those.
  plan.share_room(edit tree, growing, budget, describe)
  plan.measure_branches(edit tree, describe)
  plan
}

// Step 1. Places each small part whole, if it fits. Returns whether they all did.
fn Plan.place_small_parts<T: Copy, E>(
  edit self,
  edit tree: Outline<T>,
  paths: [Path],
  budget: Width,
  describe: fn(take T, View) -> Shape<T> fails E,
) -> Bool fails E {
  require outline.root < tree.nodes.size

  claim tree.keeps(old tree)
  claim tree.stays_true(old tree, describe)
  claim @width <= max(old @width, budget)
  claim if paths.is_empty() { identical(self, old self) }

  var all_fit = true
  for path in paths {
    var route = @route_to(edit tree, path, describe) else continue
    if route.is_huge { continue }

    width = tree.width(route.end.id, huge_width, describe)

    // A value is cut before its key is, so only its brief form can call for a short key.
    brief = route.brief_width(edit tree, describe)
    route.shorten_keys(brief, budget)
    place = route.turns.last().map(turn => (turn.fork(), turn.index))
    if @place_whole(route, width, budget) { continue }

    all_fit = false
    if place is some((fork, index)) { @waiting.add(fork, index) }
  }

  all_fit
}

// Step 2. Places a part in its brief form, and a huge one with its small siblings. Returns false if
// that doesn't fit, or if the part is already whole.
fn Plan.place_brief<T: Copy, E>(
  edit self,
  edit tree: Outline<T>,
  path: [Size],
  budget: Size,
  describe: fn(take T, View) -> Shape<T> fails E,
) -> Bool fails E {
  require outline.root < tree.nodes.size

  claim tree.keeps(old tree)
  claim tree.stays_true(old tree, describe)
  claim @width <= max(old @width, budget)

  var route = @route_to(edit tree, path, describe) else return false
  width = route.brief_width(edit tree, describe)
  if route.is_huge
      and not siblings.add_to(edit route, edit tree, @waiting, width, budget, describe) {
    return false
  }

  route.shorten_keys(width, budget)
  @place(route, width, budget)
}

// Step 3. Gives each part an equal share of the room that's left. Once one is whole, what it didn't
// need is shared among the others in the same way.
fn Plan.share_room<T: Copy, E>(
  edit self,
  edit tree: Outline<T>,
  take growing: List<Path>,
  budget: Size,
  describe: fn(take T, View) -> Shape<T> fails E,
) fails E {
  require outline.root < tree.nodes.size

  proved require @width <= budget
  claim tree.keeps(old tree)
  claim tree.stays_true(old tree, describe)
  claim if (old growing).is_empty() { identical(self, old self) }

  growing.sort()

  // A part goes after those inside it, so that it doesn't take room for what they've just been
  // given.
  growing.reverse()
  while not growing.is_empty() {
    decreases growing.size

    share = (budget - @width) / growing.size
    var still_cut = List<Path>()
    for path in growing {
      if @widen(edit tree, path, share, budget, describe) { still_cut.push(path) }
    }

    if still_cut.size == growing.size { return }
    growing = still_cut
  }
}

// Gives a part as much of `share` as it needs. Returns whether it could use more.
fn Plan.widen<T: Copy, E>(
  edit self,
  edit tree: Outline<T>,
  path: [Size],
  share: Size,
  budget: Size,
  describe: fn(take T, View) -> Shape<T> fails E,
) -> Bool fails E {
  require outline.root < tree.nodes.size

  claim tree.keeps(old tree)
  claim tree.stays_true(old tree, describe)
  claim @width <= max(old @width, budget)

  route = @route_to(edit tree, path, describe) else return false
  wider = route.width + share
  width = tree.width(route.end.id, wider + 1, describe)
  if width > wider { return @place(route, wider, budget) }
  _ = @place_whole(route, width, budget)
  false
}

// Each branch on a route keeps nearly all of its parent's room, so measuring each afresh would cost
// the route's length times the budget. Here they're measured from the deepest up, and each counts
// toward the next. That goes past their planned room, since they may get a little more.
fn Plan.measure_branches<T: Copy, E>(
  self,
  edit tree: Outline<T>,
  describe: fn(take T, View) -> Shape<T> fails E,
) fails E {
  claim tree.keeps(old tree)
  claim tree.stays_true(old tree, describe)

  // A node's id is higher than its parent's.
  for id in reverse 0..tree.nodes.size {
    room = @rows.get(fork_of(tree, id))?.room else continue
    _ = tree.width(id, tree.nodes[id].stub_width() + room + room / 2, describe)
    tree.count_toward_parent(id, describe)
  }
}

// Returns none if the part needs no more room, since it's whole or lies within one that is.
fn Plan.route_to<T: Copy, E>(
  self,
  edit tree: Outline<T>,
  path: [Size],
  describe: fn(take T, View) -> Shape<T> fails E,
) -> Route? fails E {
  require outline.root < tree.nodes.size

  claim tree.keeps(old tree)
  claim tree.stays_true(old tree, describe)
  claim if succeeds and result is some(route) { route.is_in(tree) }

  var turns = List<Turn>(), id = outline.root, width: Room = @width
  for index in path {
    // The turns so far stay in the outline as it grows.
    invariant tree.keeps(old tree) and id < tree.nodes.size

    if @is_whole(edit tree, id, width, describe) { return none }
    var turn = @turn_at(tree, id, width, index)
    id = tree.child(id, index, describe)
    width = turn.row.width_of(index)
    turn.key_saving = tree.nodes[id].key_saving()
    if turn.key_saving > 0 {
      turn.key = turn.row.key_of(index)
      turn.can_shorten = width == 0
      width += turn.saved()
    }

    turns.push(turn)
  }

  if @is_whole(edit tree, id, width, describe) { return none }
  is_huge = tree.width(id, huge_width, describe) >= huge_width
  Route { turns, end: fork_of(tree, id), width, is_huge }
}

// Whether a node that has this much room was placed whole. One that has a row wasn't.
fn Plan.is_whole<T: Copy, E>(
  self,
  edit tree: Outline<T>,
  id: NodeId,
  width: Room,
  describe: fn(take T, View) -> Shape<T> fails E,
) -> Bool fails E {
  require id < tree.nodes.size

  claim tree.keeps(old tree)
  claim tree.stays_true(old tree, describe)

  width > 0 and not @rows.has(fork_of(tree, id)) and tree.width(id, width + 1, describe) <= width
}

// `width` is the room that the branch has so far.
fn Plan.turn_at<T>(self, tree: Outline<T>, id: NodeId, width: Room, index: Size) -> Turn {
  require id < tree.nodes.size

  claim result.is_in(tree) and result.id == id and result.index == index

  node = tree.nodes[id]
  :branch(branch) = node.summary else view.answer_changed()
  if index >= branch.count { view.answer_changed() }
  if @row_of(id, branch.count) is some(row) {
    return Turn { id, outside: width - row.room, row, index }
  }

  outside = node.label.char_count() + branch.frame_width()
  Turn { id, outside, row: Row.just_a_marker(branch.count), index }
}

// Gives a part exactly this width. Returns false, and changes nothing, if that doesn't fit.
fn Plan.place(edit self, take route: Route, width: Width, budget: Width) -> Bool {
  proved require are_sound(route.turns)
  claim @width <= max(old @width, budget)

  total = set_widths(edit route.turns, width) else return false
  if total > budget { return false }
  @width = total
  for turn in take route.turns {
    if not route.is_huge { @holding_small.add(turn.id) }
    @rows[turn.fork()] = turn.row
  }

  true
}

// `width` is the part's width in full. It takes the place of any markers inside the part.
fn Plan.place_whole(edit self, take route: Route, width: Width, budget: Width) -> Bool {
  proved require are_sound(route.turns)
  claim @width <= max(old @width, budget)

  end = route.end
  if not @place(route, width, budget) { return false }
  _ = @rows.swap_remove(end)
  true
}

// No branch has to show any child.
pub spec fn Plan.is_empty(self) -> Bool { @rows.is_empty() }

// The children that a branch has to show in this room, and the least room for each. It's none if no
// pin has been placed inside the branch, or if huge pins would crowd out all of its small children.
// That can happen since a branch may get a little more room than the plan had for it.
internal fn Plan.row_in<T: Copy, E>(
  self,
  edit tree: Outline<T>,
  id: NodeId,
  child_count: Size,
  room: Size,
  describe: fn(take T, View) -> Shape<T> fails E,
) -> Row? fails E {
  require id < tree.nodes.size

  proved require child_count == tree.nodes[id].child_count()
  claim tree.keeps(old tree)
  claim tree.stays_true(old tree, describe)
  claim if succeeds and result is some(row) { row.child_count == child_count and not @is_empty() }

  row = try @row_of(id, child_count)
  if @holding_small.has(id) or measuring.has_small(edit tree, id, row, describe) { return row }
  beside_pins = row.resized(room) else return row
  if choices.small_sibling(edit tree, id, beside_pins, describe) is not none { return row }
  alone = Row.hidden(child_count, room) else return row
  if choices.small_sibling(edit tree, id, alone, describe) is none { row } else { none }
}

fn Plan.row_of(self, id: NodeId, child_count: Size) -> Row? {
  claim if result is some(row) { row.child_count == child_count > 0 and not @is_empty() }

  @rows.get(Fork { id, child_count })
}
