part of model

pub proof fn restores_more<T: Copy, E>(
  text: [u8],
  more: [u8],
  omissions: [Omission],
  root: T,
  describe: fn(take T, View) -> Shape<T> fails E,
) {
  claim if restored(text, omissions, root, describe) is some(done) {
    restored(text + more, omissions, root, describe) == done + more
  }
}

pub proof fn items_join<T: Copy, E>(
  root: T,
  path: [Int],
  middle: Int,
  end: Int,
  describe: fn(take T, View) -> Shape<T> fails E,
) {
  require 0 < middle < end, path.size < deepest
  decreases end
  claim items(root, path, 0, end, describe)
    == items(root, path, 0, middle, describe)
      + ", ".bytes
      + items(root, path, middle, end, describe)

  if end > middle + 1 { items_join(root, path, middle, end - 1, describe) }
}

pub proof fn children_have_width<T: Copy, E>(
  root: T,
  path: [Int],
  count: Int,
  describe: fn(take T, View) -> Shape<T> fails E,
) {
  about children_width(root, path, count, describe)

  decreases max(count, 0)

  claim children_width(root, path, count, describe) >= 0

  if count > 0 { children_have_width(root, path, count - 1, describe) }
}

// A value's width is the sum of its parts' widths.
pub proof fn width_adds_up<T: Copy, E>(
  root: T,
  path: [Int],
  describe: fn(take T, View) -> Shape<T> fails E,
) {
  require path.size < deepest
  claim full_width(root, path, describe)
    == label_at(root, path, describe).char_count() + match sketch_at(root, path, describe) {
      :leaf(letters) => letters.width()
      :branch(branch) => branch.opening.char_count()
        + 1
        + 2 * max(branch.count - 1, 0)
        + children_width(root, path, branch.count, describe)
      :missing => 0
    }

  sketch = sketch_at(root, path, describe)
  if sketch is :leaf(letters) { spelling.width_is_counted(letters.chars, letters.is_quoted) }
  if sketch is :branch(branch) { items_add_up(root, path, branch.count, describe) }
}

proof fn items_add_up<T: Copy, E>(
  root: T,
  path: [Int],
  count: Int,
  describe: fn(take T, View) -> Shape<T> fails E,
) {
  require path.size < deepest, count >= 0
  decreases count
  claim items(root, path, 0, count, describe).char_count()
    == 2 * max(count - 1, 0) + children_width(root, path, count, describe)

  if count > 0 { items_add_up(root, path, count - 1, describe) }
}

pub proof fn more_children_are_wider<T: Copy, E>(
  root: T,
  path: [Int],
  fewer: Int,
  more: Int,
  describe: fn(take T, View) -> Shape<T> fails E,
) {
  require fewer <= more
  decreases more - fewer
  claim children_width(root, path, fewer, describe) <= children_width(root, path, more, describe)

  if fewer < more {
    more_children_are_wider(root, path, fewer, more - 1, describe)
  }
}

// A branch is as wide as any one of its children, and everything in it that isn't a child.
pub proof fn parent_is_wider<T: Copy, E>(
  root: T,
  path: [Int],
  index: Int,
  describe: fn(take T, View) -> Shape<T> fails E,
) {
  require path.size < deepest
  claim if sketch_at(root, path, describe) is :branch(branch) and 0 <= index < branch.count {
    full_width(root, path, describe)
      >= label_at(root, path, describe).char_count()
        + branch.opening.char_count()
        + 1
        + 2 * (branch.count - 1)
        + full_width(root, path + [index], describe)
  }

  width_adds_up(root, path, describe)
  if sketch_at(root, path, describe) is :branch(branch) and 0 <= index < branch.count {
    more_children_are_wider(root, path, index + 1, branch.count, describe)
  }
}

// If there's room for both ends, there's room to hide every child, or else to show them all.
pub proof fn marker_fits_where_ends_do<T: Copy, E>(
  root: T,
  path: [Int],
  count: Int,
  room: Int,
  describe: fn(take T, View) -> Shape<T> fails E,
) {
  require path.size + 1 < deepest
  claim if has_room_for_ends(root, path, count, room, describe) {
    spelling.marker_chars(count) <= room
      or children_width(root, path, count, describe) + 2 * (count - 1) <= room
  }

  if count > 2 { rows.markers_only_grow(count / 10, count - 2) }
  width_adds_up(root, path + [0], describe)
  width_adds_up(root, path + [1], describe)
  prove children_width(root, path, 1, describe) == full_width(root, path + [0], describe)
}

// A cut has a marker, so in less room than that takes, an only child has to fit whole.
pub proof fn lone_child_fits_whole<T: Copy, E>(
  root: T,
  path: [Int],
  room: Int,
  describe: fn(take T, View) -> Shape<T> fails E,
) {
  require path.size + 1 < deepest
  claim if room < spelling.marker_chars(1) and fits_if_cut(root, path, 0, 1, room, describe) {
    children_width(root, path, 1, describe) <= room
  }

  width_adds_up(root, path + [0], describe)
}

// If a pin's first steps lead nowhere, so does the pin.
pub proof fn nowhere_leads_nowhere<T: Copy, E>(
  root: T,
  pin: [Step],
  steps: Int,
  describe: fn(take T, View) -> Shape<T> fails E,
) {
  require 0 <= steps <= pin.size
  decreases pin.size
  claim if destination(root, pin[..steps], describe) is none {
    destination(root, pin, describe) is none
  }

  if steps < pin.size {
    nowhere_leads_nowhere(root, pin[..pin.size - 1], steps, describe)
  }
}

pub proof fn first_stays_first<T: Copy, E>(
  value: T,
  key: Text,
  fewer: Size,
  more: Size,
  describe: fn(take T, View) -> Shape<T> fails E,
) {
  require fewer <= more
  decreases more
  claim if first_with_key(value, key, fewer, describe) is some(index) {
    first_with_key(value, key, more, describe) == index
  }

  if fewer < more { first_stays_first(value, key, fewer, more - 1, describe) }
}
