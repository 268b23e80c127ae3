// The part of a value that has been looked at so far, and what's known of each node's width.
//
// A node is only measured as far as some cap, so the work depends on the budget and not on the
// value's size. What each measurement learns is kept. Otherwise every level of a deep value would
// measure all the levels below it again.

import ./balance { is_balanced }
import ./rows { separator }
import ./spelling { Width }
import ./view { Child, Shape, Summary, View }

pub type NodeId = Size

pub const root: NodeId = 0

// Where a node is: its parent, and its position among that parent's children.
pub data Place { parent: NodeId, index: Size }

// All of a node's widths include its label.
pub type Node<T> {
  pub readonly value: T,
  pub readonly place: Place?,
  pub readonly label: Text,
  pub readonly summary: Summary,

  // The width of the node in full if `is_measured`, and a lower bound on it until then.
  width: Width,
  is_measured: Bool,
}
  claim is_balanced(@label) and @summary.is_balanced()

pub type Outline<T> { budget: Size, pub readonly nodes: List<Node<T>>, ids: Map<Place, NodeId> }

// A branch that's being measured. `start` is the running total just before it.
type Visit { id: NodeId, start: Width, next_child: Size }

pub fn Outline.new<T: Copy, E>(
  take value: T,
  budget: Size,
  describe: fn(take T, View) -> Shape<T> fails E,
) -> Outline<T> fails E {
  node = new_node(Child { label: "", value }, none, budget, describe)
  Outline { budget, nodes: [node], ids: Map() }
}

fn new_node<T: Copy, E>(
  take child: Child<T>,
  place: Place?,
  budget: Size,
  describe: fn(take T, View) -> Shape<T> fails E,
) -> Node<T> fails E {
  Child { label, value } = take child
  summary = view.summary_of(value, budget, describe)
  width = own_width(label, summary)
  Node { value, place, label, is_measured: summary is :leaf(_), summary, width }
}

// The width of everything in a node but its children.
fn own_width(label: Str, summary: Summary) -> Width {
  label.char_count() + match summary {
    :leaf(leaf) => leaf.width
    :branch(branch) => branch.frame_width() + separator.size * max(branch.count - 1, 0)
  }
}

// The width of a node that's cut as short as it can be, while still showing what kind it is.
pub fn Node.stub_width(self) -> Width {
  @label.char_count() + match @summary {
    :leaf(leaf) => leaf.stub_width
    :branch(branch) => branch.frame_width() + spelling.marker_width(branch.count)
  }
}

pub fn Outline.child<T: Copy, E>(
  edit self,
  parent: NodeId,
  index: Size,
  describe: fn(take T, View) -> Shape<T> fails E,
) -> NodeId fails E {
  place = Place { parent, index }
  if @ids.get(place) is some(id) { return id }

  child = view.child_of(@nodes[parent].value, index, describe)
    else panic("`describe` changed its answer about a value")
  id = @nodes.size
  @nodes.push(new_node(child, place, @budget, describe))
  @ids[place] = id
  id
}

// The position of each child on the way down from the root to this node.
pub fn Outline.path(self, id: NodeId) -> List<Size> {
  var path = List<Size>(), at = id
  while @nodes[at].place is some(place) {
    path.push(place.index)
    at = place.parent
  }

  path.reverse()
  path
}

// Returns the node's width in full, or `cap` if that's less. A result that's over the budget only
// shows that the node is too.
pub fn Outline.width<T: Copy, E>(
  edit self,
  id: NodeId,
  cap: Width,
  describe: fn(take T, View) -> Shape<T> fails E,
) -> Width fails E {
  // Going twice as far as was asked also answers the questions that follow about its children.
  if not @nodes[id].is_measured and @nodes[id].width < cap { @measure(id, 2 * cap, describe) }
  min(@nodes[id].width, cap)
}

// Adds up a branch's width until it's complete or has reached `cap`. This keeps its own stack,
// since a value can be deeper than the program's.
fn Outline.measure<T: Copy, E>(
  edit self,
  id: NodeId,
  cap: Width,
  describe: fn(take T, View) -> Shape<T> fails E,
) fails E {
  var visits: List<Visit> = [Visit { id, start: 0, next_child: 0 }]
  var total = own_width(@nodes[id].label, @nodes[id].summary)
  while total < cap and visits.pop() is some(visit) {
    if visit.next_child == @nodes[visit.id].child_count() {
      @nodes[visit.id].width = total - visit.start
      @nodes[visit.id].is_measured = true
      continue
    }

    visits.push(Visit { ..visit, next_child: visit.next_child + 1 })
    child_id = @child(visit.id, visit.next_child, describe)
    child = @nodes[child_id]
    if child.is_measured or total + child.width >= cap {
      total += child.width
    } else {
      visits.push(Visit { id: child_id, start: total, next_child: 0 })
      total += own_width(child.label, child.summary)
    }
  }

  for visit in visits {
    @nodes[visit.id].width = max(@nodes[visit.id].width, total - visit.start)
  }
}

fn Node.child_count(self) -> Size {
  match @summary {
    :leaf(_) => 0
    :branch(branch) => branch.count
  }
}
