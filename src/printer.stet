// Writes a preview from left to right. Each node is opened one level at a time: it's replaced by
// its brackets, its gaps and its children, and each child is given room for when its turn comes.
// That room is held back until then, as is the room for every closing bracket.

part proofs/printer

import ./balance { is_balanced }
import ./drafts { Draft, Gap, Omission, Preview, are_marked, value_gap }
import ./excerpts { Cut, Excerpt }
import ./keys { KeyForm }
import ./layout
import ./model { Kept }
import ./outline { NodeId, Outline }
import ./pins { Path }
import ./plans { Plan }
import ./rows { Piece, Row }
import ./spelling { Width }
import ./terms
import ./view { Branch, Kind, Shape, View }

type Job = separate | close(Kind) | mark(NodeId, Gap) | open(NodeId, Width, KeyForm)

fn Job.width(self) -> Width {
  claim result == held_by(self)

  match self {
    :separate => rows.separator.size
    :close(_) => 1
    :mark(_, gap) => spelling.marker_width(gap.count)
    :open(_, room, _) => room
  }
}

// A job whose first `written` characters are in the text, and the jobs that write the rest.
type Started { written: Width, jobs: List<Job> = [] }

fn Started.width(self) -> Width {
  proved require @written + total_width(@jobs) <= 1 << 56
  claim result == @written + total_width(@jobs)

  var total = @written
  for job in @jobs { total += job.width() }

  total
}

// `root_gap` is what's reported if the budget is too small to open the root. `pinned` leads to the
// parts that get room first, in order.
pub fn print<T: Copy, E>(
  take value: T,
  budget: Size,
  root_gap: Gap,
  pinned: [Path],
  describe: fn(take T, View) -> Shape<T> fails E,
) -> Preview fails E {
  claim if succeeds { result.text.char_count() <= budget }
  claim if succeeds { is_balanced(result.text) }
  claim if succeeds { are_marked(result.text, result.omissions, budget) }
  spec whole = model.in_full(old value, [], describe)
  claim if succeeds and view.is_steady(describe) {
    model.restored(result.text, result.omissions, value, describe) == whole
      or (root_gap != value_gap and drafts.is_only_gap(result.text, result.omissions, root_gap))
  }

  claim if succeeds and view.is_steady(describe) and whole.char_count() <= budget {
    result.text == whole and result.omissions.is_empty()
  }

  claim if succeeds and view.is_steady(describe) and pinned.is_empty() {
    model.shows_small_child(result.omissions, value, budget, describe)
      and model.shows_slim_child(result.omissions, value, budget, describe)
      and model.shows_ends(result.omissions, value, budget, describe)
  }

  var tree = Outline.new(value, budget, describe)
  plan = Plan.new(edit tree, pinned, budget, describe)
  var draft = Draft.new(budget)
  proof unfold model.restored(draft.text, draft.omissions, tree.whole, describe)
  root = open(edit tree, edit draft, outline.root, budget, :whole, root_gap, plan, describe)
  spec (omissions, known) = (draft.omissions, tree)
  finish(edit tree, edit draft, root.jobs.reversed(), spare: budget - root.width(), plan, describe)
  proof saved_children_are_shown(omissions, draft.omissions, root.jobs, budget, known, describe)
  draft.finish()
}

// Does the jobs, last first, and those that they lead to. `spare` is the room that's neither
// written nor held for a job.
fn finish<T: Copy, E>(
  edit tree: Outline<T>,
  edit draft: Draft,
  take jobs: List<Job>,
  take spare: Width,
  plan: Plan,
  describe: fn(take T, View) -> Shape<T> fails E,
) fails E {
  proved require can_finish(draft, jobs, spare, tree.nodes.size) and draft.budget <= tree.budget
  claim draft.budget == old draft.budget and identical(tree.whole, old tree.whole)
  claim if succeeds {
    draft.text.char_count() <= draft.budget and draft.closers.is_empty()
  }

  claim if (old jobs).is_empty() { identical(draft, old draft) }

  spec goal = completed(old draft, (old jobs).reversed(), old tree, describe)
  spec is_sound = (old tree).is_true(describe) and goal is not none
  claim if succeeds and is_sound { completed(draft, [], tree, describe) == goal }

  spec all_fit = (old tree).is_true(describe) and are_roomy(old jobs, old tree, describe)
  claim if succeeds and all_fit { draft.omissions == old draft.omissions }
  claim every kept: Kept {
    if succeeds
        and (old tree).is_true(describe)
        and is_safe(kept, old draft.omissions, old jobs, old tree, describe) {
      model.is_untouched(kept, draft.omissions)
    }
  }

  while jobs.pop() is some(job) {
    decreases (draft.budget - draft.text.char_count(), jobs.size)
    invariant can_finish(draft, jobs, spare, tree.nodes.size)
    invariant draft.budget == old draft.budget and identical(tree.whole, old tree.whole)
    invariant tree.stays_true(old tree, describe)
    invariant if is_sound { completed(draft, jobs.reversed(), tree, describe) == goal }
    invariant if all_fit {
      are_roomy(jobs, tree, describe) and draft.omissions == old draft.omissions
    }

    invariant every kept: Kept {
      if (old tree).is_true(describe)
          and is_safe(kept, old draft.omissions, old jobs, old tree, describe) {
        is_safe(kept, draft.omissions, jobs, tree, describe)
      }
    }

    spec (before, known) = (draft, tree)

    // What earlier nodes couldn't use is handed on.
    room = job.width() + spare
    started = start(edit tree, edit draft, job, room, plan, describe)
    proof if is_sound {
      job_is_done(job, jobs, started.jobs, before, draft, known, tree, describe)
    }

    prove every waiting in jobs {
      is_roomy(waiting, tree, describe) == is_roomy(waiting, known, describe)
    }

    spare = room - started.width()
    jobs.append(started.jobs.reversed())
  }
}

fn start<T: Copy, E>(
  edit tree: Outline<T>,
  edit draft: Draft,
  job: Job,
  room: Width,
  plan: Plan,
  describe: fn(take T, View) -> Shape<T> fails E,
) -> Started fails E {
  proved require are_about([job], tree.nodes.size) and held_by(job) <= room <= tree.budget
  proved require if job is :close(kind) { draft.closers.last() == kind.closer[0] }
  claim tree.keeps(old tree)
  claim tree.stays_true(old tree, describe)
  claim if succeeds {
    is_within(old draft, draft, result, room, tree.nodes.size, closers_of([job]))
  }

  claim if succeeds and (old tree).is_true(describe) {
    carries_out(job, old draft, draft, result.jobs, tree, describe)
  }

  claim if succeeds { stays_in_place(job, old draft, draft, result.jobs, tree) }

  claim if succeeds and (old tree).is_true(describe) and is_roomy(job, old tree, describe) {
    draft.omissions == old draft.omissions and are_roomy(result.jobs, tree, describe)
  }

  match job {
    :open(id, _, planned) => {
      // The room that was handed on may be enough for all of a field whose key was to be short.
      is_short = planned is :short and tree.width(id, room + 1, describe) > room
      key: KeyForm = if is_short { :short } else { :whole }
      return open(edit tree, edit draft, id, room, key, value_gap, plan, describe)
    }
    :separate => {
      proof model.restores_more(draft.text, ", ", draft.omissions, tree.whole, describe)
      draft.write(rows.separator)
    }
    :close(kind) => {
      proof model.restores_more(draft.text, kind.closer, draft.omissions, tree.whole, describe)
      draft.close(kind)
    }
    :mark(id, gap) => {
      draft.mark(tree.path(id), gap)
      proof marker_is_restored(old draft, draft, tree.nodes[id].path, gap, tree.whole, describe)
    }
  }

  Started { written: job.width() }
}

// Writes the start of a node. If the room is too small for that, it's all hidden, as `whole_gap`.
fn open<T: Copy, E>(
  edit tree: Outline<T>,
  edit draft: Draft,
  id: NodeId,
  room: Width,
  key: KeyForm,
  whole_gap: Gap,
  plan: Plan,
  describe: fn(take T, View) -> Shape<T> fails E,
) -> Started fails E {
  require id < tree.nodes.size

  proved require room <= tree.budget
  proved require whole_gap.unit is :value or room == draft.budget
  claim tree.keeps(old tree)
  claim tree.stays_true(old tree, describe)
  claim if succeeds {
    is_within(old draft, draft, result, room, tree.nodes.size, closed: [])
  }

  claim if succeeds and (old tree).is_true(describe) {
    carries_out(:open(id, room, key), old draft, draft, result.jobs, tree, describe)
      or (whole_gap != value_gap
        and result.jobs.is_empty()
        and draft.has_listed(tree.nodes[id].path, whole_gap, old draft))
  }

  claim if succeeds {
    stays_in_place(:open(id, room, key), old draft, draft, result.jobs, tree)
  }

  claim if succeeds
      and (old tree).is_true(describe)
      and id == outline.root
      and key is :whole
      and plan.is_empty()
      and (old draft.omissions).is_empty() {
    saves_children(draft.omissions, result.jobs, room, tree, describe)
  }

  claim if succeeds
      and (old tree).is_true(describe)
      and key is :whole
      and is_roomy(:open(id, room, key), old tree, describe) {
    draft.omissions == old draft.omissions and are_roomy(result.jobs, tree, describe)
  }

  started = match tree.nodes[id].summary {
    :leaf(_) => open_leaf(tree, edit draft, id, room, key, describe)
    :branch(branch) => open_branch(edit tree, edit draft, id, branch, room, key, plan, describe)
  }

  started else {
    // The omission is listed even if there's no room for its marker.
    width = spelling.marker_width(whole_gap.count)
    draft.mark(tree.path(id), whole_gap, has_room: width <= room)
    proof marker_is_restored(old draft, draft, tree.nodes[id].path, whole_gap, tree.whole, describe)
    Started { written: if width <= room { width } else { 0 } }
  }
}

// Returns none, and writes nothing, if the room is too small. So does `open_branch`.
fn open_leaf<T: Copy, E>(
  tree: Outline<T>,
  edit draft: Draft,
  id: NodeId,
  room: Width,
  key: KeyForm,
  describe: fn(take T, View) -> Shape<T> fails E,
) -> Started? fails E {
  require id < tree.nodes.size

  proved require tree.nodes[id].summary is :leaf(_) and room <= tree.budget
  claim if succeeds {
    is_within(old draft, draft, result, room, tree.nodes.size, closed: [])
  }

  claim if succeeds and tree.is_true(describe) and result is some(started) {
    carries_out(:open(id, room, key), old draft, draft, started.jobs, tree, describe)
  }

  claim if succeeds and result is some(started) {
    stays_in_place(:open(id, room, key), old draft, draft, started.jobs, tree)
  }

  claim if succeeds
      and tree.is_true(describe)
      and key is :whole
      and is_roomy(:open(id, room, key), tree, describe) {
    draft.omissions == old draft.omissions
      and result is some(started)
      and are_roomy(started.jobs, tree, describe)
  }

  node = tree.nodes[id]
  proof model.width_adds_up(tree.whole, node.path, describe)
  label_width = node.label_width(key)
  excerpt = try view.excerpt_of(node.value, try Size.of(room - label_width), describe)
  write_label(tree, edit draft, id, key, describe)
  spec labeled = draft
  match excerpt {
    :whole(text) => draft.write(text)
    :cut(cut) => draft.write_cut(tree.path(id), :characters, cut)
  }

  proof excerpt_is_restored(labeled, draft, excerpt, tree.whole, node.path, describe)
  Started { written: label_width + excerpt.char_count() }
}

fn open_branch<T: Copy, E>(
  edit tree: Outline<T>,
  edit draft: Draft,
  id: NodeId,
  branch: Branch,
  room: Width,
  key: KeyForm,
  plan: Plan,
  describe: fn(take T, View) -> Shape<T> fails E,
) -> Started? fails E {
  require id < tree.nodes.size

  proved require tree.nodes[id].summary == :branch(branch) and room <= tree.budget
  claim tree.keeps(old tree)
  claim tree.stays_true(old tree, describe)
  claim if succeeds {
    is_within(old draft, draft, result, room, tree.nodes.size, closed: [])
  }

  claim if succeeds and (old tree).is_true(describe) and result is some(started) {
    carries_out(:open(id, room, key), old draft, draft, started.jobs, tree, describe)
  }

  claim if succeeds
      and (old tree).is_true(describe)
      and id == outline.root
      and key is :whole
      and plan.is_empty()
      and (old draft.omissions).is_empty() {
    saves_children(
      draft.omissions,
      result?.jobs else [Job.mark(id, value_gap)],
      room,
      tree,
      describe,
    )
  }

  claim if succeeds and result is some(started) {
    stays_in_place(:open(id, room, key), old draft, draft, started.jobs, tree)
  }

  claim if succeeds
      and (old tree).is_true(describe)
      and key is :whole
      and is_roomy(:open(id, room, key), old tree, describe) {
    draft.omissions == old draft.omissions
      and result is some(started)
      and are_roomy(started.jobs, tree, describe)
  }

  spec node = tree.nodes[id]
  proof model.width_adds_up(tree.whole, node.path, describe)
  label_width = tree.nodes[id].label_width(key)
  spec inside = room - label_width - branch.frame_width()

  // No child has to be shown if there's no room for the brackets.
  proof model.marker_fits_where_a_child_does(tree.whole, node.path, branch.count, inside, describe)
  inner_room = try Size.of(room - label_width - branch.frame_width())
  pinned = plan.row_in(edit tree, id, branch.count, inner_room, describe)
  row = try layout.lay_out(edit tree, id, branch, inner_room, pinned, describe)
  var jobs = row_jobs(edit tree, id, row, describe)
  spec inner = jobs
  proof if id == outline.root {
    children_are_saved(draft, inner, row, branch, room, tree, describe)
  }

  jobs.push(:close(branch.kind))
  write_label(tree, edit draft, id, key, describe)
  spec labeled = draft
  draft.open(branch)
  proof branch_is_restored(id, room, key, old draft, labeled, draft, inner, branch, tree, describe)
  Started { written: label_width + branch.opening.char_count(), jobs }
}

// `describe` is only for the claims.
fn write_label<T: Copy, E>(
  tree: Outline<T>,
  edit draft: Draft,
  id: NodeId,
  key: KeyForm,
  describe: fn(take T, View) -> Shape<T> fails E,
) {
  require id < tree.nodes.size

  spec path = tree.nodes[id].path
  claim draft.budget == old draft.budget and draft.closers == old draft.closers
  claim draft.text.char_count() == (old draft.text).char_count() + tree.nodes[id].label_width(key)
  claim draft.omissions == old draft.omissions
    or (key is :short and has_key_gap(old draft, draft, path))
  claim if tree.is_true(describe) { has_label(old draft, draft, tree.whole, path, describe) }

  node = tree.nodes[id]
  if key is :short and node.short_key is some(short) {
    cut = short.value
    draft.write_cut(tree.path(id), :key, cut)
    draft.write(": ")
    proof short_key_is_restored(old draft, draft, cut, tree.whole, path, describe)
  } else {
    proof model.restores_more(draft.text, node.label, draft.omissions, tree.whole, describe)
    draft.write(node.label)
  }
}

fn row_jobs<T: Copy, E>(
  edit tree: Outline<T>,
  id: NodeId,
  row: Row,
  describe: fn(take T, View) -> Shape<T> fails E,
) -> List<Job> fails E {
  require id < tree.nodes.size

  spec node = (old tree).nodes[id]
  proved require node.summary is :branch(branch) and row.child_count == branch.count
  claim tree.keeps(old tree)
  claim tree.stays_true(old tree, describe)
  claim if succeeds { total_width(result) == rows.joined_width(row.pieces) }
  claim if succeeds {
    closers_of(result.reversed()) == [] and are_about(result, tree.nodes.size)
  }

  claim if succeeds and (old tree).is_true(describe) {
    mean_items(result, node.path, row.child_count, tree, describe)
  }

  claim if succeeds { are_for(result, row.pieces, id, tree) }

  pieces = row.in_order()

  // No piece reaches past the last child.
  proof rows.pieces_are_within(pieces)
  var jobs = List<Job>()
  for at, piece in pieces {
    invariant total_width(jobs) == rows.joined_width(pieces[..at])
    invariant are_for(jobs, pieces, id, tree)
    invariant if (old tree).is_true(describe) {
      mean_items(jobs, node.path, rows.end_before(pieces, at), tree, describe)
    }

    spec before = tree
    job: Job = if piece.is_gap {
      :mark(id, Gap { unit: :items, first: piece.first, count: piece.count })
    } else {
      :open(tree.child(id, piece.first, describe), piece.width, piece.key)
    }

    spec end = piece.first + piece.count

    // The job stands for just the children that its piece covers.
    prove if (old tree).is_true(describe) {
      meaning_of(job, tree, describe)
        == model.items(tree.whole, node.path, piece.first, end, describe)
    }

    proof {
      meaning_is_kept(jobs, before, tree, describe)
      one_more_piece(jobs, job, node.path, piece.first, end, tree, describe)
    }

    if at > 0 { jobs.push(:separate) }
    jobs.push(job)
  }

  jobs
}
