// Why a measurement is right. Each visit on the stack is to a child of the one below it, and what
// was added between their starts is the lower one's own width and that of its earlier children.

part of outline

// What's been added from a visit's start up to `total` is right for its first `done` children. If
// the measurement `is_over`, it may have stopped short.
spec fn Visit.has_counted<T: Copy, E>(
  self,
  done: Int,
  total: Int,
  is_over: Bool,
  whole: T,
  budget: Int,
  describe: fn(take T, View) -> Shape<T> fails E,
) -> Bool {
  :branch(branch) = model.sketch_at(whole, @path, describe) else return false
  left = model.children_width(whole, @path, branch.count, describe)
    - model.children_width(whole, @path, done, describe)
  exact = model.full_width(whole, @path, describe) - left
  0 <= done <= branch.count
    and @start <= total
    and if is_over {
      total - @start <= exact
    } else {
      is_exact_up_to(budget, total - @start, exact)
    }
}

// The visits are waiting for the child at `path`, which starts at `start`.
spec fn wait_for<T: Copy, E>(
  visits: [Visit],
  path: [Int],
  start: Int,
  whole: T,
  budget: Int,
  describe: fn(take T, View) -> Shape<T> fails E,
) -> Bool {
  last = visits.last() else return true
  path == last.path + [last.next_child - 1]
    and model.sketch_at(whole, last.path, describe) is :branch(branch)
    and last.next_child <= branch.count
    and last.has_counted(last.next_child - 1, start, false, whole, budget, describe)
    and wait_for(visits[..visits.size - 1], last.path, last.start, whole, budget, describe)
}

spec fn are_counted<T: Copy, E>(
  visits: [Visit],
  total: Int,
  is_over: Bool,
  whole: T,
  budget: Int,
  describe: fn(take T, View) -> Shape<T> fails E,
) -> Bool {
  opaque

  last = visits.last() else return true
  last.has_counted(last.next_child, total, is_over, whole, budget, describe)
    and wait_for(visits[..visits.size - 1], last.path, last.start, whole, budget, describe)
}

proof fn visit_starts<T: Copy, E>(
  visits: [Visit],
  visit: Visit,
  total: Int,
  whole: T,
  budget: Int,
  cap: Int,
  describe: fn(take T, View) -> Shape<T> fails E,
) {
  require wait_for(visits, visit.path, visit.start, whole, budget, describe)
  require visit.next_child == 0, visit.path.size < model.deepest
  require model.sketch_at(whole, visit.path, describe) is :branch(branch)
    and total - visit.start
      == model.label_at(whole, visit.path, describe).char_count()
        + branch.opening.char_count()
        + 1
        + 2 * max(branch.count - 1, 0)
  claim are_counted(visits + [visit], total, total >= cap, whole, budget, describe)

  model.width_adds_up(whole, visit.path, describe)
}

proof fn visit_moves_on<T: Copy, E>(
  visits: [Visit],
  visit: Visit,
  next: Visit,
  total: Int,
  whole: T,
  budget: Int,
  describe: fn(take T, View) -> Shape<T> fails E,
) {
  require are_counted(visits + [visit], total, false, whole, budget, describe)
  require next.path == visit.path,
    next.start == visit.start,
    next.next_child == visit.next_child + 1
  require model.sketch_at(whole, visit.path, describe) is :branch(branch)
    and visit.next_child < branch.count
  claim wait_for(visits + [next], visit.path + [visit.next_child], total, whole, budget, describe)
}

proof fn child_is_added<T: Copy, E>(
  visits: [Visit],
  path: [Int],
  start: Int,
  total: Int,
  is_over: Bool,
  whole: T,
  budget: Int,
  describe: fn(take T, View) -> Shape<T> fails E,
) {
  spec exact = model.full_width(whole, path, describe)

  require wait_for(visits, path, start, whole, budget, describe)
  require 0 <= total - start <= exact, is_over or is_exact_up_to(budget, total - start, exact)

  claim are_counted(visits, total, is_over, whole, budget, describe)
}

proof fn visit_ends<T: Copy, E>(
  visits: [Visit],
  visit: Visit,
  total: Int,
  whole: T,
  budget: Int,
  describe: fn(take T, View) -> Shape<T> fails E,
) {
  require are_counted(visits + [visit], total, false, whole, budget, describe)
  require if model.sketch_at(whole, visit.path, describe) is :branch(branch) {
    visit.next_child >= branch.count
  }

  claim is_exact_up_to(budget, total - visit.start, model.full_width(whole, visit.path, describe))
  claim are_counted(visits, total, false, whole, budget, describe)

  unfold are_counted(visits + [visit], total, false, whole, budget, describe)
}

spec fn are_within<T: Copy, E>(
  visits: [Visit],
  total: Int,
  whole: T,
  describe: fn(take T, View) -> Shape<T> fails E,
) -> Bool {
  every visit in visits {
    total - visit.start <= model.full_width(whole, visit.path, describe)
  }
}

proof fn none_is_overcounted<T: Copy, E>(
  visits: [Visit],
  total: Int,
  is_over: Bool,
  whole: T,
  budget: Int,
  describe: fn(take T, View) -> Shape<T> fails E,
) {
  require are_counted(visits, total, is_over, whole, budget, describe)
  decreases visits.size
  claim are_within(visits, total, whole, describe)

  unfold are_counted(visits, total, is_over, whole, budget, describe)
  if visits.last() is some(last)
      and model.sketch_at(whole, last.path, describe) is :branch(branch) {
    lower = visits[..visits.size - 1]
    model.more_children_are_wider(whole, last.path, last.next_child, branch.count, describe)
    none_is_overcounted(lower, total, true, whole, budget, describe)
  }
}
