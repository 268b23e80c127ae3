part of model

pub proof fn restores_more<T: Copy, E>(
  text: [u8],
  more: [u8],
  omissions: [Omission],
  root: T,
  describe: fn(take T, View) -> Shape<T> fails E,
) {
  claim if restored(text, omissions, root, describe) is some(done) {
    restored(text + more, omissions, root, describe) == done + more
  }
}

pub proof fn items_join<T: Copy, E>(
  root: T,
  path: [Int],
  middle: Int,
  end: Int,
  describe: fn(take T, View) -> Shape<T> fails E,
) {
  require 0 < middle < end, path.size < deepest
  decreases end
  claim items(root, path, 0, end, describe)
    == items(root, path, 0, middle, describe)
      + ", ".bytes
      + items(root, path, middle, end, describe)

  if end > middle + 1 { items_join(root, path, middle, end - 1, describe) }
}

pub proof fn children_have_width<T: Copy, E>(
  root: T,
  path: [Int],
  count: Int,
  describe: fn(take T, View) -> Shape<T> fails E,
) {
  about children_width(root, path, count, describe)

  decreases max(count, 0)

  claim children_width(root, path, count, describe) >= 0

  if count > 0 { children_have_width(root, path, count - 1, describe) }
}

// A value's width is the sum of its parts' widths.
pub proof fn width_adds_up<T: Copy, E>(
  root: T,
  path: [Int],
  describe: fn(take T, View) -> Shape<T> fails E,
) {
  require path.size < deepest
  claim full_width(root, path, describe)
    == label_at(root, path, describe).char_count() + match sketch_at(root, path, describe) {
      :leaf(letters) => letters.width()
      :branch(branch) => branch.opening.char_count()
        + 1
        + 2 * max(branch.count - 1, 0)
        + children_width(root, path, branch.count, describe)
      :missing => 0
    }

  sketch = sketch_at(root, path, describe)
  if sketch is :leaf(letters) { spelling.width_is_counted(letters.chars, letters.is_quoted) }
  if sketch is :branch(branch) { items_add_up(root, path, branch.count, describe) }
}

proof fn items_add_up<T: Copy, E>(
  root: T,
  path: [Int],
  count: Int,
  describe: fn(take T, View) -> Shape<T> fails E,
) {
  require path.size < deepest, count >= 0
  decreases count
  claim items(root, path, 0, count, describe).char_count()
    == 2 * max(count - 1, 0) + children_width(root, path, count, describe)

  if count > 0 { items_add_up(root, path, count - 1, describe) }
}

pub proof fn more_children_are_wider<T: Copy, E>(
  root: T,
  path: [Int],
  fewer: Int,
  more: Int,
  describe: fn(take T, View) -> Shape<T> fails E,
) {
  require fewer <= more
  decreases more - fewer
  claim children_width(root, path, fewer, describe) <= children_width(root, path, more, describe)

  if fewer < more {
    more_children_are_wider(root, path, fewer, more - 1, describe)
  }
}

// A branch is as wide as any one of its children, and everything in it that isn't a child.
pub proof fn parent_is_wider<T: Copy, E>(
  root: T,
  path: [Int],
  index: Int,
  describe: fn(take T, View) -> Shape<T> fails E,
) {
  require path.size < deepest
  claim if sketch_at(root, path, describe) is :branch(branch) and 0 <= index < branch.count {
    full_width(root, path, describe)
      >= label_at(root, path, describe).char_count()
        + branch.opening.char_count()
        + 1
        + 2 * (branch.count - 1)
        + full_width(root, path + [index], describe)
  }

  width_adds_up(root, path, describe)
  if sketch_at(root, path, describe) is :branch(branch) and 0 <= index < branch.count {
    more_children_are_wider(root, path, index + 1, branch.count, describe)
  }
}

// If there's room for both ends, there's room to hide every child, or else to show them all.
pub proof fn marker_fits_where_ends_do<T: Copy, E>(
  root: T,
  path: [Int],
  count: Int,
  room: Int,
  describe: fn(take T, View) -> Shape<T> fails E,
) {
  require path.size + 1 < deepest
  claim if has_room_for_ends(root, path, count, room, describe) {
    spelling.marker_chars(count) <= room
      or children_width(root, path, count, describe) + 2 * (count - 1) <= room
  }

  if count > 2 { rows.markers_only_grow(count / 10, count - 2) }
  width_adds_up(root, path + [0], describe)
  width_adds_up(root, path + [1], describe)
  prove children_width(root, path, 1, describe) == full_width(root, path + [0], describe)
}

// If there's room for a child, there's room to hide every child, or else it's alone and fits whole.
pub proof fn marker_fits_where_a_child_does<T: Copy, E>(
  root: T,
  path: [Int],
  count: Int,
  room: Int,
  describe: fn(take T, View) -> Shape<T> fails E,
) {
  require path.size + 1 < deepest
  claim if must_show_small(root, path, count, room, describe) {
    spelling.marker_chars(count) <= room
      or (count == 1 and children_width(root, path, 1, describe) <= room)
  }

  width_adds_up(root, path + [0], describe)
  prove every index in 0..count {
    if fits_as_small(root, path, index, count, room, describe) {
      count == 1 or spelling.marker_chars(count) <= room
    }
  } by {
    rows.one_marker_is_narrowest(index, count)
    unfold fits_as_small(root, path, index, count, room, describe)
  }
}

pub proof fn small_child_exists<T: Copy, E>(
  root: T,
  path: [Int],
  count: Int,
  room: Int,
  describe: fn(take T, View) -> Shape<T> fails E,
) {
  claim if must_show_small(root, path, count, room, describe) {
    any index in 0..count { full_width(root, path + [index], describe) < 100 }
  }
}

// No child `fits_as_small`, of those that a search from both ends reaches in this many turns.
pub spec fn none_fits_by<T: Copy, E>(
  root: T,
  path: [Int],
  count: Int,
  room: Int,
  turns: Int,
  describe: fn(take T, View) -> Shape<T> fails E,
) -> Bool {
  opaque

  every index in 0..count {
    if 2 * index < turns or 2 * (count - index) <= turns {
      not fits_as_small(root, path, index, count, room, describe)
    }
  }
}

// How that search starts, takes one more turn, and ends.
pub proof fn search_goes_on<T: Copy, E>(
  root: T,
  path: [Int],
  count: Int,
  room: Int,
  turn: Size,
  describe: fn(take T, View) -> Shape<T> fails E,
) {
  spec index = if turn % 2 == 0 { turn / 2 } else { count - 1 - turn / 2 }
  claim none_fits_by(root, path, count, room, 0, describe)
  claim if none_fits_by(root, path, count, room, turn, describe)
      and not fits_as_small(root, path, index, count, room, describe) {
    none_fits_by(root, path, count, room, turn + 1, describe)
  }

  claim if none_fits_by(root, path, count, room, min(count, 16), describe) {
    not must_show_small(root, path, count, room, describe)
  }
}

// If a pin's first steps lead nowhere, so does the pin.
pub proof fn nowhere_leads_nowhere<T: Copy, E>(
  root: T,
  pin: [Step],
  steps: Int,
  describe: fn(take T, View) -> Shape<T> fails E,
) {
  require 0 <= steps <= pin.size
  decreases pin.size
  claim if destination(root, pin[..steps], describe) is none {
    destination(root, pin, describe) is none
  }

  if steps < pin.size {
    nowhere_leads_nowhere(root, pin[..pin.size - 1], steps, describe)
  }
}

pub proof fn first_stays_first<T: Copy, E>(
  value: T,
  key: Text,
  fewer: Size,
  more: Size,
  describe: fn(take T, View) -> Shape<T> fails E,
) {
  require fewer <= more
  decreases more
  claim if first_with_key(value, key, fewer, describe) is some(index) {
    first_with_key(value, key, more, describe) == index
  }

  if fewer < more { first_stays_first(value, key, fewer, more - 1, describe) }
}
