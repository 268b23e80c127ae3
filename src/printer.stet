// Writes a preview from left to right. Each node is opened one level at a time: it's replaced by
// its brackets, its gaps and its children, and each child is given room for when its turn comes.
// That room is held back until then, as is the room for every closing bracket.

import ./layout
import ./outline { Node, NodeId, Outline }
import ./rows { Piece }
import ./shares { Need }
import ./spelling { Width }
import ./view { Branch, Shape, View }

// A string or an atom is never cut shorter than this to make room for its siblings, since what was
// left would say almost nothing.
const short_leaf_width = 16

pub data Preview {
  // One line, of no more characters than the budget.
  text: Text,

  // In the order of their markers. It's empty if the value was printed in full.
  omissions: List<Omission>,
}

// Says that the value at `path` is missing `count` items or characters, starting at `first`.
pub data Omission {
  // The position of each child on the way down from the root, counting from 0.
  path: List<Size>,
  unit: Unit,
  first: Size,
  count: Size,

  // The marker is `text[marker_start..marker_end]`, so these count bytes.
  marker_start: Size,
  marker_end: Size,
}

// :value means that there was no room to open the value at all. It then counts as one item.
pub type Unit = items | characters | value

// What a marker stands for.
pub data Gap { id: NodeId, unit: Unit, first: Size, count: Size }

type Job = write(Text) | mark(Text, Gap) | open(NodeId, Width)

fn Job.width(self) -> Width {
  match self {
    :write(text) | :mark(text, _) => text.char_count()
    :open(_, room) => room
  }
}

spec fn total_width(jobs: [Job]) -> Int { jobs.sum(job => job.width()) }

// `root_gap` is what's reported if the budget is too small to open the root.
pub fn print<T: Copy, E>(
  take value: T,
  budget: Size,
  root_gap: Gap,
  describe: fn(take T, View) -> Shape<T> fails E,
) -> Preview fails E {
  claim if succeeds { result.text.char_count() <= budget }

  // Even in a tiny budget, a leaf is measured far enough to tell whether it's small.
  var tree = Outline.new(value, max(budget, layout.small_width), describe)
  var text = "", omissions = List<Omission>()

  // The next job is the last. `spare` is the room that's neither written nor held for a job.
  var jobs: List<Job> = [:open(outline.root, budget)], spare: Width = 0
  while jobs.pop() is some(job) {
    invariant text.char_count() + total_width(jobs) + spare == budget

    match job {
      :write(part) => text.add(part)
      :mark(marker, gap) => {
        omissions.push(Omission {
          path: tree.path(gap.id),
          unit: gap.unit,
          first: gap.first,
          count: gap.count,
          marker_start: text.size,
          marker_end: text.size + marker.size,
        })

        text.add(marker)
      }
      :open(id, held) => {
        // What earlier nodes couldn't use is handed on.
        room = held + spare
        parts = open(edit tree, id, room, describe)
          else hidden(if id == outline.root { root_gap } else { value_gap(id) }, room)
        spare = room - parts.sum(part => part.width())
        jobs.append(parts.reversed())
      }
    }
  }

  Preview { text, omissions }
}

// Returns none if the room is too small to show any of the node.
fn open<T: Copy, E>(
  edit tree: Outline<T>,
  id: NodeId,
  room: Width,
  describe: fn(take T, View) -> Shape<T> fails E,
) -> List<Job>? fails E {
  claim if succeeds and result is some(jobs) { total_width(jobs) <= room }

  label = tree.nodes[id].label
  value_room = try Size.of(room - label.char_count())
  parts = try match tree.nodes[id].summary {
    :leaf(_) => open_leaf(tree.nodes[id].value, id, value_room, describe)
    :branch(branch) => open_branch(edit tree, id, branch, value_room, describe)
  }

  var jobs: List<Job> = [:write(label)]
  jobs.append(parts)
  jobs
}

fn open_leaf<T, E>(
  take value: T,
  id: NodeId,
  room: Size,
  describe: fn(take T, View) -> Shape<T> fails E,
) -> List<Job>? fails E {
  claim if succeeds and result is some(jobs) { total_width(jobs) <= room }

  match take try view.excerpt_of(value, room, describe) {
    :whole(text) => [:write(text)]
    :cut(cut) => {
      gap = Gap { id, unit: :characters, first: cut.first_hidden, count: cut.hidden_count }
      [:write(cut.head), marked(gap), :write(cut.tail)]
    }
  }
}

fn open_branch<T: Copy, E>(
  edit tree: Outline<T>,
  id: NodeId,
  branch: Branch,
  room: Width,
  describe: fn(take T, View) -> Shape<T> fails E,
) -> List<Job>? fails E {
  claim if succeeds and result is some(jobs) { total_width(jobs) <= room }

  inner_room = try Width.of(room - branch.frame_width())
  row = try layout.lay_out(
    branch.count,
    is_list: branch.kind is :list,
    inner_room,
    (index, cap) => {
      need_of(edit tree, tree.child(id, index, describe), cap, describe)
    },
  )

  var jobs: List<Job> = [:write(branch.opening)]
  jobs.append(row_jobs(edit tree, id, row.in_order(), describe))
  jobs.push(:write(branch.kind.closer))
  jobs
}

fn row_jobs<T: Copy, E>(
  edit tree: Outline<T>,
  id: NodeId,
  pieces: [Piece],
  describe: fn(take T, View) -> Shape<T> fails E,
) -> List<Job> fails E {
  proved require every piece in pieces { piece.is_sound() }
  claim if succeeds { total_width(result) == rows.joined_width(pieces) }

  var jobs = List<Job>()
  for at, piece in pieces {
    invariant total_width(jobs) == rows.joined_width(pieces[..at])

    if at > 0 { jobs.push(:write(rows.separator)) }
    if piece.is_gap {
      jobs.push(marked(Gap { id, unit: :items, first: piece.first, count: piece.count }))
    } else {
      jobs.push(:open(tree.child(id, piece.first, describe), piece.width))
    }
  }

  jobs
}

fn need_of<T: Copy, E>(
  edit tree: Outline<T>,
  id: NodeId,
  cap: Width,
  describe: fn(take T, View) -> Shape<T> fails E,
) -> Need fails E {
  node = tree.nodes[id]
  short = if node.summary is :leaf(_) { node.label.char_count() + short_leaf_width } else { 0 }
  floor = max(node.stub_width(), short)
  width = tree.width(id, max(cap, floor), describe)
  least = min(width, floor)
  Need { least, most: max(least, min(width, cap)) }
}

fn marked(gap: Gap) -> Job {
  claim result.width() == spelling.marker_chars(gap.count)

  :mark(spelling.marker(gap.count), gap)
}

pub fn value_gap(id: NodeId) -> Gap { Gap { id, unit: :value, first: 0, count: 1 } }

// The omission is listed even if there's no room for its marker.
fn hidden(gap: Gap, room: Width) -> List<Job> {
  claim total_width(result) <= room

  [if spelling.marker_width(gap.count) <= room { marked(gap) } else { :mark("", gap) }]
}
