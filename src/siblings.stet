// Gives each branch on the way to a huge pin a small child, so that the pin doesn't crowd them all
// out (rule 5 in NOTES.md).

import ./choices { Choice }
import ./keys { KeyForm }
import ./outline { Outline }
import ./routes { Difference, Fork, Route, Turn, are_sound }
import ./rows { Row }
import ./spelling { Width }
import ./view { Shape, View }

// Each branch's small pinned children that didn't fit whole, in the pins' order. They get the first
// chance to be a huge pin's sibling.
pub type Waiting { children: Map<Fork, List<Size>> }
  claim every fork, children in @children {
    every index in children { index < fork.child_count }
  }

pub fn Waiting.new() -> Waiting { Waiting { children: Map() } }

pub fn Waiting.add(edit self, fork: Fork, index: Size) {
  require index < fork.child_count

  @children.get_or_insert(fork, []).push(index)
}

// Which of its small children a branch offers: just the usual one, or all that fit.
type Offer = usual | all

// A way to show a small child at one of a route's turns, and the room that's left for the next.
type Sibling { turn: Size, choice: Choice, is_pinned: Bool, left: Difference }

spec fn are_for(siblings: [Sibling], turns: [Turn]) -> Bool {
  every sibling in siblings {
    sibling.turn < turns.size and sibling.choice.index < turns[sibling.turn].row.child_count
  }
}

// Adds small children that leave the part this width, once its keys are shortened as needed.
// Returns false, and changes nothing, if none do.
internal fn add_to<T: Copy, E>(
  edit route: Route,
  edit tree: Outline<T>,
  waiting: Waiting,
  width: Width,
  budget: Width,
  describe: fn(take T, View) -> Shape<T> fails E,
) -> Bool fails E {
  proved require route.is_in(tree)
  claim tree.keeps(old tree)
  claim tree.stays_true(old tree, describe)
  claim are_sound(route.turns)

  var chosen = choose(edit tree, route.turns, :usual, :whole, waiting, width, budget, describe)
  if chosen is none and route.can_shorten() {
    chosen = choose(edit tree, route.turns, :usual, :short, waiting, width, budget, describe)
  }

  // The usual ones stay, unless they leave no room or a pinned one could go instead.
  if chosen is none or route.turns.any(turn => waiting.children.has(turn.fork())) {
    others = choose(edit tree, route.turns, :all, :short, waiting, width, budget, describe)
    if others is some(found) and (chosen is none or found.any(sibling => sibling.is_pinned)) {
      chosen = found
    }
  }

  siblings = chosen else return false
  for sibling in siblings {
    invariant are_sound(route.turns) and are_for(siblings, route.turns)

    Choice { index, room, key, .. } = sibling.choice
    _ = route.turns[sibling.turn].row.set_width(index, room, key)
  }

  true
}

// Picks one of the offered children for each branch that needs one. Returns none if no choice
// leaves the part this width, with the keys on the way in the form `new_keys`.
fn choose<T: Copy, E>(
  edit tree: Outline<T>,
  turns: [Turn],
  offer: Offer,
  new_keys: KeyForm,
  waiting: Waiting,
  width: Width,
  budget: Width,
  describe: fn(take T, View) -> Shape<T> fails E,
) -> List<Sibling>? fails E {
  proved require every turn in turns { turn.is_in(tree) }
  claim tree.keeps(old tree)
  claim tree.stays_true(old tree, describe)
  claim if succeeds and result is some(siblings) { are_for(siblings, turns) }

  // First see how much is spare if each branch takes the child that leaves the most.
  var options = List<List<Sibling>>(), room: Int = budget
  for at, turn in turns {
    widest = try turn.row.resized(try Size.of(room - turn.outside))
    siblings = offered(edit tree, turn, at, widest, offer, waiting, describe)
    room = (most_left(siblings) else widest.room_for(turn.index)) + turn.saved(new_keys)
    if not siblings.is_empty() { options.push(siblings) }
  }

  var spare = try Size.of(room - width), chosen = List<Sibling>()

  // Then spend that on better choices, from the root down, and on the pinned ones first.
  for is_pinned in [true, false] {
    invariant are_for(chosen, turns) and every siblings in options { are_for(siblings, turns) }

    for edit siblings in options {
      most = most_left(siblings) else continue
      sibling = siblings.first_where(
        each => each.is_pinned == is_pinned and most - each.left <= spare
      ) else continue
      spare -= most - sibling.left
      chosen.push(sibling)
      siblings.clear()
    }
  }

  chosen
}

fn most_left(siblings: [Sibling]) -> Difference? { siblings.map(sibling => sibling.left).max() }

// The ways to add a small child to a turn's row, best first. It's empty if the row needs none.
fn offered<T: Copy, E>(
  edit tree: Outline<T>,
  turn: Turn,
  at: Size,
  row: Row,
  offer: Offer,
  waiting: Waiting,
  describe: fn(take T, View) -> Shape<T> fails E,
) -> List<Sibling> fails E {
  proved require turn.is_in(tree) and row.child_count == turn.row.child_count
  claim tree.keeps(old tree)
  claim tree.stays_true(old tree, describe)
  claim if succeeds {
    every sibling in result {
      sibling.turn == at and sibling.choice.index < row.child_count
    }
  }

  usual = choices.small_sibling(edit tree, turn.id, row, describe) else return []
  var ways = List<Choice>(), pinned_count = 0
  if offer is :all {
    for index in waiting.children.get(turn.fork()) else [] {
      ways.append(choices.brief_forms(edit tree, turn.id, index, describe))
    }

    pinned_count = ways.size
    ways.append(choices.all_small(edit tree, turn.id, row, describe))
  }

  // The usual one may be cut shorter than the others are, if that's the only way that any fits.
  ways.push(usual)
  var siblings = List<Sibling>()
  for rank, choice in ways {
    var trial = copy row
    if trial.show(choice.index, choice.room, choice.key) {
      left = trial.room_for(turn.index)
      siblings.push(Sibling { turn: at, choice, is_pinned: rank < pinned_count, left })
    }
  }

  siblings
}
