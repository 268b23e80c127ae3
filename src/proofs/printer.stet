// What the printer's jobs stand for, and why doing one keeps a preview's meaning.

part of printer

spec fn held_by(job: Job) -> Int {
  match job {
    :separate => 2
    :close(_) => 1
    :mark(_, gap) => spelling.marker_chars(gap.count)
    :open(_, room, _) => room
  }
}

spec fn total_width(jobs: [Job]) -> Int { jobs.sum(job => held_by(job)) }

spec fn closers_of(jobs: [Job]) -> [u8] {
  jobs.flat_map(job => if job is :close(kind) { [kind.closer[0]] } else { [] })
}

// What was written, and what's held for the jobs, are together no wider than `room`. Each
// bracket that was opened has a job to close it.
spec fn is_within(
  before: Draft,
  after: Draft,
  outcome: Started?,
  room: Int,
  node_count: Int,
  closed: [u8],
) -> Bool {
  started = outcome else return identical(after, before)
  after.budget == before.budget
    and after.text.char_count() == before.text.char_count() + started.written
    and after.closers + closed == before.closers + closers_of(started.jobs.reversed())
    and started.written + total_width(started.jobs) <= room
    and are_about(started.jobs, node_count)
    and (started.written > 0 or started.jobs.is_empty())
}

spec fn are_about(jobs: [Job], node_count: Int) -> Bool {
  every job in jobs {
    if job is :mark(id, _) | :open(id, _, _) { id < node_count }
  }
}

// The jobs, which are done last first, close the draft's brackets and keep within its budget.
spec fn can_finish(draft: Draft, jobs: [Job], spare: Int, node_count: Int) -> Bool {
  draft.text.char_count() + total_width(jobs) + spare == draft.budget
    and draft.closers == closers_of(jobs)
    and are_about(jobs, node_count)
}

// What a job would write if nothing had to be left out.
spec fn meaning_of<T: Copy, E>(
  job: Job,
  tree: Outline<T>,
  describe: fn(take T, View) -> Shape<T> fails E,
) -> [u8]? {
  match job {
    :separate => ", ".bytes
    :close(kind) => kind.closer.bytes
    :mark(id, gap) => {
      if gap.unit is not :items { return none }
      path = (try tree.nodes.get(id)).path
      model.hidden(tree.whole, path, gap.unit, gap.first, gap.first + gap.count, describe)
    }
    :open(id, _, _) => model.in_full(tree.whole, (try tree.nodes.get(id)).path, describe)
  }
}

spec fn meaning<T: Copy, E>(
  jobs: [Job],
  tree: Outline<T>,
  describe: fn(take T, View) -> Shape<T> fails E,
) -> [u8] {
  jobs.flat_map(job => meaning_of(job, tree, describe) else [])
}

spec fn have_meanings<T: Copy, E>(
  jobs: [Job],
  tree: Outline<T>,
  describe: fn(take T, View) -> Shape<T> fails E,
) -> Bool {
  every job in jobs { meaning_of(job, tree, describe) is not none }
}

// The draft with its omissions put back, followed by what the jobs mean.
spec fn completed<T: Copy, E>(
  draft: Draft,
  jobs: [Job],
  tree: Outline<T>,
  describe: fn(take T, View) -> Shape<T> fails E,
) -> [u8]? {
  opaque

  if not have_meanings(jobs, tree, describe) { return none }
  (try model.restored(draft.text, draft.omissions, tree.whole, describe))
    + meaning(jobs, tree, describe)
}

// What has been written since `before`, and the jobs, together mean just what `job` does.
spec fn carries_out<T: Copy, E>(
  job: Job,
  before: Draft,
  after: Draft,
  jobs: [Job],
  tree: Outline<T>,
  describe: fn(take T, View) -> Shape<T> fails E,
) -> Bool {
  if model.restored(before.text, before.omissions, tree.whole, describe) is some(done)
      and meaning_of(job, tree, describe) is some(more) {
    completed(after, jobs, tree, describe) == done + more
  }
}

// The job hides nothing, and has room for all that it's to print.
spec fn is_roomy<T: Copy, E>(
  job: Job,
  tree: Outline<T>,
  describe: fn(take T, View) -> Shape<T> fails E,
) -> Bool {
  match job {
    :separate | :close(_) => true
    :mark(_, _) => false
    :open(id, room, _) =>
      tree.nodes.get(id) is some(node) and model.full_width(tree.whole, node.path, describe) <= room
  }
}

spec fn are_roomy<T: Copy, E>(
  jobs: [Job],
  tree: Outline<T>,
  describe: fn(take T, View) -> Shape<T> fails E,
) -> Bool {
  every job in jobs { is_roomy(job, tree, describe) }
}

// Nothing has hidden more of this child of the root than it may, and none of the jobs will.
spec fn is_safe<T: Copy, E>(
  kept: Kept,
  omissions: [Omission],
  jobs: [Job],
  tree: Outline<T>,
  describe: fn(take T, View) -> Shape<T> fails E,
) -> Bool {
  model.is_untouched(kept, omissions) and all_spare(kept, jobs, tree, describe)
}

spec fn all_spare<T: Copy, E>(
  kept: Kept,
  jobs: [Job],
  tree: Outline<T>,
  describe: fn(take T, View) -> Shape<T> fails E,
) -> Bool {
  every job in jobs {
    is_roomy(job, tree, describe) or is_elsewhere(job, kept, tree)
  }
}

spec fn is_elsewhere<T>(job: Job, kept: Kept, tree: Outline<T>) -> Bool {
  match job {
    :separate | :close(_) => true
    :mark(id, gap) => tree.nodes.get(id) is some(node)
      and model.spares(kept, node.path, gap.unit, gap.first, gap.count)
    :open(id, _, _) =>
      tree.nodes.get(id) is some(node) and node.path.size > 0 and kept != :whole(node.path[0])
  }
}

// Nothing that `job` has led to is about a child of the root that `job` wasn't about.
spec fn stays_in_place<T>(
  job: Job,
  before: Draft,
  after: Draft,
  jobs: [Job],
  tree: Outline<T>,
) -> Bool {
  every kept: Kept {
    if is_elsewhere(job, kept, tree) and model.is_untouched(kept, before.omissions) {
      model.is_untouched(kept, after.omissions)
        and every next in jobs { is_elsewhere(next, kept, tree) }
    }
  }
}

// If the root has to show a slim child, a small one or its ends, then each of those `is_safe`.
spec fn saves_children<T: Copy, E>(
  omissions: [Omission],
  jobs: [Job],
  budget: Int,
  tree: Outline<T>,
  describe: fn(take T, View) -> Shape<T> fails E,
) -> Bool {
  opaque

  :branch(branch) = model.sketch_at(tree.whole, [], describe) else return true
  room = budget - branch.opening.char_count() - 1
  (if model.must_show_slim(tree.whole, [], branch, room, describe) {
    any index in 0..branch.count {
      model.full_width(tree.whole, [index], describe) <= max(24, room / 3)
        and is_safe(:whole(index), omissions, jobs, tree, describe)
    }
  })
    and (if model.must_show_small(tree.whole, [], branch.count, room, describe) {
      any index in 0..branch.count {
        model.full_width(tree.whole, [index], describe) < 100
          and is_safe(:shown(index), omissions, jobs, tree, describe)
      }
    })
    and if model.must_show_ends(tree.whole, [], branch, room, describe) {
      is_safe(:shown(0), omissions, jobs, tree, describe)
        and is_safe(:shown(branch.count - 1), omissions, jobs, tree, describe)
    }
}

// Apart from separators, each job marks one of the gaps or opens one of the children.
spec fn are_for<T>(jobs: [Job], pieces: [Piece], id: NodeId, tree: Outline<T>) -> Bool {
  every job in jobs {
    job is :separate or any piece in pieces { is_for(job, piece, id, tree) }
  }
}

spec fn is_for<T>(job: Job, piece: Piece, id: NodeId, tree: Outline<T>) -> Bool {
  if piece.is_gap {
    return job == :mark(id, Gap { unit: :items, first: piece.first, count: piece.count })
  }

  job is :open(child_id, room, _)
    and room == piece.width
    and tree.nodes.get(id) is some(parent)
    and tree.nodes.get(child_id) is some(child)
    and child.path == parent.path + [piece.first]
}

proof fn child_is_spared<T: Copy, E>(
  kept: Kept,
  jobs: [Job],
  row: Row,
  id: NodeId,
  tree: Outline<T>,
  describe: fn(take T, View) -> Shape<T> fails E,
) {
  spec width = if kept is :whole(index) {
    model.full_width(tree.whole, [index], describe)
  } else {
    0
  }

  require are_for(jobs, row.pieces, id, tree),
    id < tree.nodes.size and tree.nodes[id].path.is_empty()
  require row.gives(kept.index(), width)

  claim all_spare(kept, jobs, tree, describe)

  rows.only_one_covers(row, kept.index(), width)
}

// The jobs mean a branch's children up to `end`.
spec fn mean_items<T: Copy, E>(
  jobs: [Job],
  path: [Int],
  end: Int,
  tree: Outline<T>,
  describe: fn(take T, View) -> Shape<T> fails E,
) -> Bool {
  have_meanings(jobs, tree, describe)
    and meaning(jobs, tree, describe) == model.items(tree.whole, path, 0, end, describe)
}

proof fn one_more_piece<T: Copy, E>(
  jobs: [Job],
  job: Job,
  path: [Int],
  first: Int,
  end: Int,
  tree: Outline<T>,
  describe: fn(take T, View) -> Shape<T> fails E,
) {
  require 0 <= first < end, path.size < model.deepest
  claim if mean_items(jobs, path, first, tree, describe)
      and meaning_of(job, tree, describe) == model.items(tree.whole, path, first, end, describe) {
    mean_items(
      if first > 0 { jobs + [Job.separate, job] } else { jobs + [job] },
      path,
      end,
      tree,
      describe,
    )
  }

  if first > 0 { model.items_join(tree.whole, path, first, end, describe) }
}

// What the draft has gained means just the label of the part at `path`.
spec fn has_label<T: Copy, E>(
  before: Draft,
  after: Draft,
  root: T,
  path: [Int],
  describe: fn(take T, View) -> Shape<T> fails E,
) -> Bool {
  if model.restored(before.text, before.omissions, root, describe) is some(done) {
    model.restored(after.text, after.omissions, root, describe)
      == done + model.label_at(root, path, describe)
  }
}

// The draft has gained one omission, which is of the key at `path`.
spec fn has_key_gap(before: Draft, after: Draft, path: [Int]) -> Bool {
  after.omissions.last() is some(last)
    and after.omissions == before.omissions + [last]
    and last.path == path
    and last.unit is :key
}

proof fn short_key_is_restored<T: Copy, E>(
  before: Draft,
  after: Draft,
  cut: Cut,
  root: T,
  path: [Int],
  describe: fn(take T, View) -> Shape<T> fails E,
) {
  require has_key_gap(before, after, path)
  require after.omissions.last() is some(last)
    and after.text
      == before.text + cut.head + spelling.marker_bytes(last.count) + cut.tail + ": ".bytes
    and last.first == cut.first_hidden
    and last.count == cut.hidden_count
    and last.marker_start == before.text.size + cut.head.size
    and last.marker_end == after.text.size - cut.tail.size - 2

  spec key = model.key_at(root, path, describe)
  claim if keys.is_short_form(cut, key) { has_label(before, after, root, path, describe) }
}

// The draft has gained an excerpt, and its omission if it's cut.
spec fn has_excerpt(before: Draft, after: Draft, excerpt: Excerpt, path: [Int]) -> Bool {
  match excerpt {
    :whole(text) => after.has_added(text, before)
    :cut(cut) => after.has_cut(path, :characters, cut, before)
  }
}

proof fn excerpt_is_restored<T: Copy, E>(
  before: Draft,
  after: Draft,
  excerpt: Excerpt,
  root: T,
  path: [Int],
  describe: fn(take T, View) -> Shape<T> fails E,
) {
  claim if has_excerpt(before, after, excerpt, path)
      and model.sketch_at(root, path, describe) is :leaf(letters)
      and excerpt.is_of(letters.chars, letters.is_quoted)
      and model.restored(before.text, before.omissions, root, describe) is some(done) {
    model.restored(after.text, after.omissions, root, describe)
      == done + spelling.spelled(letters.chars, letters.is_quoted)
  }

  if excerpt is :whole(text) {
    model.restores_more(before.text, text, before.omissions, root, describe)
  }

  if excerpt is :cut(cut)
      and model.sketch_at(root, path, describe) is :leaf(letters)
      and excerpt.is_of(letters.chars, letters.is_quoted) {
    head = spelling.contents(letters.chars[..cut.first_hidden], letters.is_quoted)
    quote: [u8] = if letters.is_quoted { ['"'] } else { [] }
    model.restores_more(before.text, quote + head, before.omissions, root, describe)
    spelling.contents_split(
      letters.chars,
      cut.first_hidden,
      cut.first_hidden + cut.hidden_count,
      letters.is_quoted,
    )
  }
}

proof fn meaning_is_kept<T: Copy, E>(
  jobs: [Job],
  before: Outline<T>,
  after: Outline<T>,
  describe: fn(take T, View) -> Shape<T> fails E,
) {
  require after.keeps(before), are_about(jobs, before.nodes.size)
  claim meaning(jobs, after, describe) == meaning(jobs, before, describe)
  claim have_meanings(jobs, after, describe) == have_meanings(jobs, before, describe)
}

proof fn job_is_done<T: Copy, E>(
  job: Job,
  waiting: [Job],
  added: [Job],
  before: Draft,
  after: Draft,
  known: Outline<T>,
  tree: Outline<T>,
  describe: fn(take T, View) -> Shape<T> fails E,
) {
  spec goal = completed(before, (waiting + [job]).reversed(), known, describe)

  require tree.keeps(known), are_about(waiting + [job], known.nodes.size)
  require goal is not none, carries_out(job, before, after, added, tree, describe)

  claim completed(after, (waiting + added.reversed()).reversed(), tree, describe) == goal

  meaning_is_kept(waiting.reversed(), known, tree, describe)
  prove meaning_of(job, tree, describe) == meaning_of(job, known, describe)
  prove (waiting + added.reversed()).reversed() == added + waiting.reversed()
  unfold completed(before, [job] + waiting.reversed(), known, describe)
  unfold completed(after, added, tree, describe)
  unfold completed(after, added + waiting.reversed(), tree, describe)
}

proof fn marker_is_restored<T: Copy, E>(
  before: Draft,
  after: Draft,
  path: [Int],
  gap: Gap,
  root: T,
  describe: fn(take T, View) -> Shape<T> fails E,
) {
  require after.has_listed(path, gap, before), before.text.bytes.is_prefix_of(after.text)
  claim if gap.unit is :items | :value
      and model.restored(before.text, before.omissions, root, describe) is some(done)
      and model.hidden(root, path, gap.unit, gap.first, gap.first + gap.count, describe)
        is some(more) {
    model.restored(after.text, after.omissions, root, describe) == done + more
  }
}

proof fn branch_is_restored<T: Copy, E>(
  id: NodeId,
  room: Width,
  key: KeyForm,
  before: Draft,
  labeled: Draft,
  after: Draft,
  jobs: [Job],
  branch: Branch,
  tree: Outline<T>,
  describe: fn(take T, View) -> Shape<T> fails E,
) {
  require id < tree.nodes.size

  spec path = tree.nodes[id].path
  claim if model.sketch_at(tree.whole, path, describe) == :branch(branch)
      and has_label(before, labeled, tree.whole, path, describe)
      and after.has_added(branch.opening, labeled)
      and mean_items(jobs, path, branch.count, tree, describe) {
    carries_out(
      :open(id, room, key),
      before,
      after,
      jobs + [Job.close(branch.kind)],
      tree,
      describe,
    )
  }

  model.restores_more(labeled.text, branch.opening, labeled.omissions, tree.whole, describe)
  unfold model.in_full(tree.whole, path, describe)
  unfold completed(after, jobs + [Job.close(branch.kind)], tree, describe)
}

proof fn children_are_saved<T: Copy, E>(
  draft: Draft,
  jobs: [Job],
  row: Row,
  branch: Branch,
  budget: Int,
  tree: Outline<T>,
  describe: fn(take T, View) -> Shape<T> fails E,
) {
  require tree.nodes.size > 0, are_for(jobs, row.pieces, outline.root, tree)

  spec all = jobs + [Job.close(branch.kind)]
  claim if model.sketch_at(tree.whole, [], describe) == :branch(branch)
      and draft.omissions.is_empty()
      and row.child_count == branch.count
      and row.room == budget - branch.opening.char_count() - 1
      and (if model.must_show_slim(tree.whole, [], branch, row.room, describe) {
        terms.shows_slim(tree, outline.root, row, max(24, row.room / 3), describe)
      })
      and (if model.must_show_small(tree.whole, [], branch.count, row.room, describe) {
        terms.shows_small(tree, outline.root, row, describe)
      })
      and (if model.must_show_ends(tree.whole, [], branch, row.room, describe) {
        row.gives(0, 0) and row.gives(branch.count - 1, 0)
      }) {
    saves_children(draft.omissions, all, budget, tree, describe)
  }

  prove every index in 0..branch.count {
    if row.gives(index, terms.child_width(tree, outline.root, index, describe)) {
      all_spare(:whole(index), all, tree, describe)
    }
  } by {
    child_is_spared(:whole(index), jobs, row, outline.root, tree, describe)
  }

  prove every index in 0..branch.count {
    if row.gives(index, 0) { all_spare(:shown(index), all, tree, describe) }
  } by {
    child_is_spared(:shown(index), jobs, row, outline.root, tree, describe)
  }
}

proof fn saved_children_are_shown<T: Copy, E>(
  before: [Omission],
  after: [Omission],
  jobs: [Job],
  budget: Int,
  tree: Outline<T>,
  describe: fn(take T, View) -> Shape<T> fails E,
) {
  spec safe_are_untouched = every kept: Kept {
    if is_safe(kept, before, jobs.reversed(), tree, describe) { model.is_untouched(kept, after) }
  }

  claim if saves_children(before, jobs, budget, tree, describe) and safe_are_untouched {
    model.shows_small_child(after, tree.whole, budget, describe)
      and model.shows_slim_child(after, tree.whole, budget, describe)
      and model.shows_ends(after, tree.whole, budget, describe)
  }
}
