// The part of a value that has been looked at so far, and what's known of each node's width.
//
// A node is only measured as far as some cap, so the work depends on the budget and not on the
// value's size. What each measurement learns is kept. Otherwise every level of a deep value would
// measure all the levels below it again.

part proofs/outline

import ./balance { is_balanced }
import ./excerpts { Cut }
import ./keys { KeyForm }
import ./model
import ./rows { separator }
import ./spelling { Width, is_exact_up_to }
import ./view { Child, Shape, Summary, View }
import ./widths { brief_leaf_width, huge_width }

pub type NodeId = Size

pub const root: NodeId = 0

// What a measurement adds up. It goes to twice a Width, and its last step may go as far again.
type Total = Int where 0 <= it <= 1 << 60

// How much of a new leaf is measured before anyone has asked. Most are no longer than this, and so
// needn't be described again.
const first_limit = 64

// Where a node is: its parent, and its position among that parent's children.
pub data Place { parent: NodeId, index: Size }

// All of a node's widths include its label, with the key whole.
pub type Node<T> {
  pub readonly value: T,
  pub readonly place: Place?,
  pub readonly path: ProofOnly<List<Size>>,
  pub readonly label: Text,
  pub readonly short_key: Box<Cut>?,
  pub readonly summary: Summary,

  // The width of the node in full if `is_measured`, and a lower bound on it until then.
  width: Total,
  is_measured: Bool,
}
  claim is_balanced(@label) and @summary.is_balanced()
  claim @label.char_count() <= @width
  claim if @short_key is some(cut) { is_balanced(cut.value.head) and is_balanced(cut.value.tail) }

pub type Outline<T> {
  // How far a leaf is read. Even for a tiny preview, that's far enough to tell whether it's huge.
  pub readonly budget: Size,
  pub readonly nodes: List<Node<T>>,
  ids: Map<Place, NodeId>,

  // The value that it's an outline of.
  pub readonly whole: ProofOnly<T>,
}
  claim @budget >= huge_width
  claim every place, id in @ids { id < @nodes.size and @nodes[id].place == place }
  claim every id, node in @nodes { node.path.size <= id }
  claim every id, node in @nodes {
    if node.place is some(place) {
      place.parent < id and place.index < @nodes[place.parent].child_count()
    }
  }
  claim every id, node in @nodes {
    if node.place is some(place) {
      place.parent < id and node.path == @nodes[place.parent].path + [place.index]
    } else {
      node.path.is_empty()
    }
  }

// Each node is what `describe` says is at its path, and what's known of its width is right.
pub spec fn Outline.is_true<T: Copy, E>(
  self,
  describe: fn(take T, View) -> Shape<T> fails E,
) -> Bool {
  view.is_steady(describe) and every node in @nodes { node.is_true(@whole, @budget, describe) }
}

pub spec fn Node.is_true<T: Copy, E>(
  self,
  whole: T,
  budget: Int,
  describe: fn(take T, View) -> Shape<T> fails E,
) -> Bool {
  model.part_at(whole, @path, describe) is some(found)
    and found.label == @label
    and identical(found.value, @value)
    and (if @short_key is some(cut) { keys.is_short_form(cut.value, found.key.char_list()) })
    and view.sketch_of(@value, describe) == @summary.sketch()
    and @width <= model.full_width(whole, @path, describe)
    and if @is_measured {
      is_exact_up_to(budget, @width, model.full_width(whole, @path, describe))
    }
}

pub spec fn Outline.stays_true<T: Copy, E>(
  self,
  before: Outline<T>,
  describe: fn(take T, View) -> Shape<T> fails E,
) -> Bool {
  if before.is_true(describe) { @is_true(describe) }
}

// It's of the same value as `before`, and each id still means the same part of it.
pub spec fn Outline.keeps(self, before: Outline<T>) -> Bool {
  identical(@whole, before.whole)
    and @budget == before.budget
    and @nodes.size >= before.nodes.size
    and every id, node in before.nodes {
      @nodes[id].path == node.path
        and @nodes[id].label == node.label
        and identical(@nodes[id].summary, node.summary)
    }
}

// A branch that's being measured. `start` is the running total just before it.
type Visit { id: NodeId, start: Total, next_child: Size, path: ProofOnly<List<Size>> }

pub fn Outline.new<T: Copy, E>(
  take value: T,
  budget: Size,
  describe: fn(take T, View) -> Shape<T> fails E,
) -> Outline<T> fails E {
  claim if succeeds { identical(result.whole, value) and result.nodes.size == 1 }
  claim if succeeds { result.budget >= budget }
  claim if succeeds and view.is_steady(describe) { result.is_true(describe) }

  whole: ProofOnly<T> = proof_only(value)
  node = new_node(Child { value }, none, proof_only([]), describe)
  proof model.width_adds_up(whole, [], describe)
  Outline { budget: max(budget, huge_width), nodes: [node], ids: Map(), whole }
}

fn new_node<T: Copy, E>(
  take child: Child<T>,
  place: Place?,
  path: ProofOnly<List<Size>>,
  describe: fn(take T, View) -> Shape<T> fails E,
) -> Node<T> fails E {
  Child { key, label, value } = take child
  short_key = keys.short_form(key).map(cut => Box.of(cut))
  summary = view.summary_of(value, first_limit, describe)
  width = own_width(label, summary)
  is_measured = summary is :leaf(leaf) and leaf.width <= first_limit
  Node { value, place, path, label, short_key, summary, width, is_measured }
}

// The width of everything in a node but its children.
fn own_width(label: Str, summary: Summary) -> Total {
  claim result <= 1 << 59

  label.char_count() + match summary {
    :leaf(leaf) => leaf.width
    :branch(branch) => branch.frame_width() + separator.size * max(branch.count - 1, 0)
  }
}

// The width of a node's stub, which is as short as it can be cut and still show what kind it is.
pub fn Node.stub_width(self) -> Width {
  @label.char_count() + match @summary {
    :leaf(leaf) => leaf.stub_width
    :branch(branch) => branch.frame_width() + spelling.marker_width(branch.count)
  }
}

// The width of a node's brief form, which is as short as it's cut for the sake of a sibling.
pub fn Node.brief_width(self) -> Width {
  if @summary is :branch(_) { return @stub_width() }
  max(@stub_width(), @label.char_count() + brief_leaf_width)
}

// The width of a node's key in this form, with its colon and space.
pub fn Node.label_width(self, key: KeyForm) -> Width {
  if key is :short and @short_key is some(cut) { return cut.value.char_count() + ": ".size }
  @label.char_count()
}

// How much narrower a node is with its key's short form. It's 0 if the key has none, or if escapes
// make that no narrower.
pub fn Node.key_saving(self) -> Size {
  claim result <= @label.char_count()

  if @short_key is none { 0 } else { max(@label_width(:whole) - @label_width(:short), 0) }
}

internal fn Outline.child<T: Copy, E>(
  edit self,
  parent: NodeId,
  index: Size,
  describe: fn(take T, View) -> Shape<T> fails E,
) -> NodeId fails E {
  require parent < @nodes.size

  // So the child can only be missing if `describe` has gone back on its count.
  proved require index < @nodes[parent].child_count()
  claim @keeps(old self)
  claim @stays_true(old self, describe)
  claim if succeeds { result < @nodes.size }
  claim if succeeds { @nodes[result].path == @nodes[parent].path + [index] }

  place = Place { parent, index }
  if @ids.get(place) is some(id) { return id }

  child = view.child_of(@nodes[parent].value, index, describe) else view.answer_changed()
  proof model.width_adds_up(@whole, @nodes[parent].path + [index], describe)
  id = @nodes.size
  @nodes.push(new_node(child, place, proof_only(@nodes[parent].path + [index]), describe))
  @ids[place] = id
  id
}

// The position of each child on the way down from the root to this node.
pub fn Outline.path(self, id: NodeId) -> List<Size> {
  require id < @nodes.size

  claim result == @nodes[id].path

  var path = List<Size>(), at = id
  while @nodes[at].place is some(place) {
    decreases at
    invariant at < @nodes.size and @nodes[at].path + path.reversed() == @nodes[id].path

    path.push(place.index)
    at = place.parent
  }

  path.reverse()
  path
}

// Returns the node's width in full, or `cap` if that's less. A result that's over the budget only
// shows that the node is too.
pub fn Outline.width<T: Copy, E>(
  edit self,
  id: NodeId,
  cap: Width,
  describe: fn(take T, View) -> Shape<T> fails E,
) -> Width fails E {
  require id < @nodes.size

  claim @keeps(old self)
  claim @stays_true(old self, describe)

  claim if succeeds { result >= min(@nodes[id].label.char_count(), cap) }

  spec exact = min(model.full_width(old @whole, (old @nodes)[id].path, describe), cap)
  claim if succeeds and (old self).is_true(describe) { is_exact_up_to(@budget, result, exact) }

  @measure_if_leaf(id, cap, describe)

  // Going twice as far as was asked also answers the questions that follow about its children.
  // What a short key saves isn't doubled, or the work would grow with the key and not the budget.
  if not @nodes[id].is_measured and @nodes[id].width < cap {
    @measure(id, 2 * cap - @nodes[id].key_saving(), describe)
  }

  min(@nodes[id].width, cap)
}

// Whether what's between a branch's brackets is already known to be wider than `room`.
pub fn Node.is_wider_inside(self, room: Size) -> Bool {
  @summary is :branch(branch) and @width > @label.char_count() + branch.frame_width() + room
}

// Counts what's known of a node's width toward its parent's.
pub fn Outline.count_toward_parent<T: Copy, E>(
  edit self,
  id: NodeId,
  describe: fn(take T, View) -> Shape<T> fails E,
) {
  require id < @nodes.size

  claim @keeps(old self)
  claim @stays_true(old self, describe)

  place = @nodes[id].place else return
  parent = @nodes[place.parent]
  if parent.is_measured { return }

  proof if (old self).is_true(describe) {
    model.parent_is_wider(@whole, parent.path, place.index, describe)
  }

  width = own_width(parent.label, parent.summary) + min(@nodes[id].width, 1 << 59)
  @nodes[place.parent].width = max(parent.width, width)
}

// Whether a node lies more than this many levels below the root.
pub fn Outline.is_below(self, id: NodeId, levels: Size) -> Bool {
  require id < @nodes.size

  var at = id
  for _ in 0..=levels { at = (@nodes[at].place else return false).parent }
  true
}

// Reads a leaf until it's complete, has reached `cap` or is over the budget.
fn Outline.measure_if_leaf<T: Copy, E>(
  edit self,
  id: NodeId,
  cap: Total,
  describe: fn(take T, View) -> Shape<T> fails E,
) fails E {
  require id < @nodes.size

  claim @keeps(old self)
  claim @stays_true(old self, describe)
  claim if succeeds and @nodes[id].summary is :leaf(_) {
    @nodes[id].is_measured or @nodes[id].width >= cap
  }

  node = @nodes[id]
  if node.summary is :branch(_) or node.is_measured or node.width >= cap { return }

  proof model.width_adds_up(@whole, node.path, describe)
  limit = min(cap, @budget)
  :leaf(leaf) = view.summary_of(node.value, limit, describe) else view.answer_changed()
  @nodes[id].width = node.label.char_count() + leaf.width
  @nodes[id].is_measured = leaf.width <= limit or limit == @budget
}

// Adds up a branch's width until it's complete or has reached `cap`. This keeps its own stack,
// since a value can be deeper than the program's.
fn Outline.measure<T: Copy, E>(
  edit self,
  id: NodeId,
  cap: Total,
  describe: fn(take T, View) -> Shape<T> fails E,
) fails E {
  require id < @nodes.size and cap <= 1 << 59

  spec was_true = (old self).is_true(describe)
  proved require not @nodes[id].is_measured and @nodes[id].summary is :branch(_)
  claim @keeps(old self)
  claim @stays_true(old self, describe)
  claim if succeeds { @nodes[id].is_measured or @nodes[id].width >= cap }

  var visits: List<Visit> = [Visit { id, start: 0, next_child: 0, path: @nodes[id].path }]
  var total = own_width(@nodes[id].label, @nodes[id].summary)
  proof if was_true {
    visit_starts([], visits[0], total, @whole, @budget, cap, describe)
  }

  while total < cap and visits.pop() is some(visit) {
    decreases (max(cap - total, 0), visits.sum(open => (1 << 56) + 1 - open.next_child))
    invariant @keeps(old self)
    invariant @stays_true(old self, describe)
    invariant every open in visits { open.id < @nodes.size and open.path == @nodes[open.id].path }
    invariant every open in visits { open.start + @nodes[open.id].label.char_count() <= total }
    invariant if visits.first() is some(first) {
      first.id == id and first.start == 0
    } else {
      @nodes[id].is_measured
    }

    invariant if was_true {
      are_counted(visits, total, total >= cap, @whole, @budget, describe)
    }

    if visit.next_child >= @nodes[visit.id].child_count() {
      proof if was_true { visit_ends(visits, visit, total, @whole, @budget, describe) }
      @nodes[visit.id].width = total - visit.start
      @nodes[visit.id].is_measured = true
      continue
    }

    next = Visit { ..visit, next_child: visit.next_child + 1 }
    proof if was_true {
      visit_moves_on(visits, visit, next, total, @whole, @budget, describe)
    }

    visits.push(next)
    child_id = @child(visit.id, visit.next_child, describe)
    @measure_if_leaf(child_id, cap, describe)
    child = @nodes[child_id]
    start = total
    if child.is_measured or total + child.width >= cap {
      total += min(child.width, cap)
      proof if was_true {
        child_is_added(visits, child.path, start, total, total >= cap, @whole, @budget, describe)
      }
    } else {
      inner = Visit { id: child_id, start, next_child: 0, path: child.path }
      total += own_width(child.label, child.summary)
      proof if was_true {
        visit_starts(visits, inner, total, @whole, @budget, cap, describe)
      }

      visits.push(inner)
    }
  }

  proof if was_true {
    none_is_overcounted(visits, total, total >= cap, @whole, @budget, describe)
  }

  for at, visit in visits {
    invariant @keeps(old self)
    invariant @stays_true(old self, describe)
    invariant every open in visits { open.id < @nodes.size and open.path == @nodes[open.id].path }
    invariant if visits.is_empty() {
      @nodes[id].is_measured
    } else {
      at == 0 or @nodes[id].width >= cap
    }

    @nodes[visit.id].width = max(@nodes[visit.id].width, total - visit.start)
  }
}

pub fn Node.child_count(self) -> Size {
  match @summary {
    :leaf(_) => 0
    :branch(branch) => branch.count
  }
}
