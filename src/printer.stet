// Writes a preview from left to right. Each node is opened one level at a time: it's replaced by
// its brackets, its gaps and its children, and each child is given room for when its turn comes.
// That room is held back until then, as is the room for every closing bracket.

import ./balance { is_balanced }
import ./drafts { Draft, Gap, Preview, are_marked, value_gap }
import ./layout
import ./outline { NodeId, Outline }
import ./rows { Piece }
import ./spelling { Width }
import ./view { Branch, Kind, Shape, View }

type Job = separate | close(Kind) | mark(NodeId, Gap) | open(NodeId, Width)

fn Job.width(self) -> Width {
  claim result == held_by(self)

  match self {
    :separate => rows.separator.size
    :close(_) => 1
    :mark(_, gap) => spelling.marker_width(gap.count)
    :open(_, room) => room
  }
}

spec fn held_by(job: Job) -> Int {
  match job {
    :separate => 2
    :close(_) => 1
    :mark(_, gap) => spelling.marker_chars(gap.count)
    :open(_, room) => room
  }
}

spec fn total_width(jobs: [Job]) -> Int { jobs.sum(job => held_by(job)) }

spec fn closers_of(jobs: [Job]) -> [u8] {
  jobs.flat_map(job => if job is :close(kind) { [kind.closer[0]] } else { [] })
}

// A node whose first `written` characters are in the text, and the jobs that write the rest.
type Opened { written: Width, jobs: List<Job> = [] }

fn Opened.width(self) -> Width {
  claim result == @written + total_width(@jobs)

  @written + @jobs.sum(job => job.width())
}

// `root_gap` is what's reported if the budget is too small to open the root.
pub fn print<T: Copy, E>(
  take value: T,
  budget: Size,
  root_gap: Gap,
  describe: fn(take T, View) -> Shape<T> fails E,
) -> Preview fails E {
  claim if succeeds { result.text.char_count() <= budget }
  claim if succeeds { is_balanced(result.text) }
  claim if succeeds { are_marked(result.text, result.omissions, budget) }

  // Even in a tiny budget, a leaf is measured far enough to tell whether it's small.
  var tree = Outline.new(value, max(budget, layout.small_width), describe)
  var draft = Draft.new(budget)
  root = open(edit tree, edit draft, outline.root, budget, describe)
    else hide(edit draft, [], root_gap, budget)

  // The next job is the last. `spare` is the room that's neither written nor held for a job.
  var jobs = root.jobs.reversed(), spare: Width = budget - root.width()
  while jobs.pop() is some(job) {
    invariant draft.text.char_count() + total_width(jobs) + spare == budget
    invariant draft.budget == budget and draft.closers == closers_of(jobs)

    match job {
      :separate => draft.write(rows.separator)
      :close(kind) => draft.close(kind)
      :mark(id, gap) => draft.mark(tree.path(id), gap)
      :open(id, held) => {
        // What earlier nodes couldn't use is handed on.
        room = held + spare
        opened = open(edit tree, edit draft, id, room, describe)
          else hide(edit draft, tree.path(id), value_gap, room)
        spare = room - opened.width()
        jobs.append(opened.jobs.reversed())
      }
    }
  }

  draft.finish()
}

// Writes the start of a node. Returns none, and writes nothing, if the room is too small for it.
fn open<T: Copy, E>(
  edit tree: Outline<T>,
  edit draft: Draft,
  id: NodeId,
  room: Width,
  describe: fn(take T, View) -> Shape<T> fails E,
) -> Opened? fails E {
  claim if succeeds { is_within(old draft, draft, result, room) }

  match tree.nodes[id].summary {
    :leaf(_) => open_leaf(tree, edit draft, id, room, describe)
    :branch(branch) => open_branch(edit tree, edit draft, id, branch, room, describe)
  }
}

// What was written, and what's held for the jobs, are together no wider than `room`.
spec fn is_within(before: Draft, after: Draft, outcome: Opened?, room: Int) -> Bool {
  opened = outcome else return identical(after, before)
  after.budget == before.budget
    and after.text.char_count() == before.text.char_count() + opened.written
    and after.closers == before.closers + closers_of(opened.jobs.reversed())
    and opened.written + total_width(opened.jobs) <= room
}

fn open_leaf<T: Copy, E>(
  tree: Outline<T>,
  edit draft: Draft,
  id: NodeId,
  room: Width,
  describe: fn(take T, View) -> Shape<T> fails E,
) -> Opened? fails E {
  claim if succeeds { is_within(old draft, draft, result, room) }

  node = tree.nodes[id]
  label_width = node.label.char_count()
  excerpt = try view.excerpt_of(node.value, try Size.of(room - label_width), describe)
  draft.write(node.label)
  match excerpt {
    :whole(text) => draft.write(text)
    :cut(cut) => {
      gap = Gap { unit: :characters, first: cut.first_hidden, count: cut.hidden_count }
      draft.write(cut.head)
      draft.mark(tree.path(id), gap)
      draft.write(cut.tail)
    }
  }

  Opened { written: label_width + excerpt.char_count() }
}

fn open_branch<T: Copy, E>(
  edit tree: Outline<T>,
  edit draft: Draft,
  id: NodeId,
  branch: Branch,
  room: Width,
  describe: fn(take T, View) -> Shape<T> fails E,
) -> Opened? fails E {
  proved require balance.leaves_open(branch.opening, branch.kind.closer)
  claim if succeeds { is_within(old draft, draft, result, room) }

  label_width = tree.nodes[id].label.char_count()
  inner_room = try Width.of(room - label_width - branch.frame_width())
  row = try layout.lay_out(edit tree, id, branch, inner_room, describe)
  var jobs = row_jobs(edit tree, id, row.in_order(), describe)
  jobs.push(:close(branch.kind))
  draft.write(tree.nodes[id].label)
  draft.open(branch)
  Opened { written: label_width + branch.opening.char_count(), jobs }
}

fn row_jobs<T: Copy, E>(
  edit tree: Outline<T>,
  id: NodeId,
  pieces: [Piece],
  describe: fn(take T, View) -> Shape<T> fails E,
) -> List<Job> fails E {
  proved require every piece in pieces { piece.is_sound() }
  claim if succeeds { total_width(result) == rows.joined_width(pieces) }
  claim if succeeds { closers_of(result.reversed()) == [] }

  var jobs = List<Job>()
  for at, piece in pieces {
    invariant total_width(jobs) == rows.joined_width(pieces[..at])

    if at > 0 { jobs.push(:separate) }
    if piece.is_gap {
      jobs.push(:mark(id, Gap { unit: :items, first: piece.first, count: piece.count }))
    } else {
      jobs.push(:open(tree.child(id, piece.first, describe), piece.width))
    }
  }

  jobs
}

// The omission is listed even if there's no room for its marker.
fn hide(edit draft: Draft, take path: List<Size>, gap: Gap, room: Width) -> Opened {
  proved require gap.unit is :value or room == draft.budget
  claim is_within(old draft, draft, result, room)

  width = spelling.marker_width(gap.count)
  draft.mark(path, gap, has_room: width <= room)
  Opened { written: if width <= room { width } else { 0 } }
}
