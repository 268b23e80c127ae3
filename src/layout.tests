import ./samples { Value, describe }

// A value of this width in full, which can be cut to 8, as `abc(…1…)`.
fn value_of(width: Int) -> Value {
  if width <= 8 { :atom("x".repeat(width)) } else { :tuple("abc", [:atom("x".repeat(width - 5))]) }
}

// Lays out children of the given full widths. Returns the room that each one gets, and each gap as
// its count in parentheses.
fn laid_out(widths: [Int], is_list: Bool, room: Size) -> Text? {
  children = widths.map(width => value_of(width))
  value = if is_list { Value.list(children) } else { Value.tuple("", children) }
  var tree = Outline<read Value>.new(value, 1000, describe)
  :branch(branch) = tree.nodes[outline.root].summary else panic("not a branch")
  row = try lay_out(edit tree, outline.root, branch, room, pinned: none, describe)
  row.in_order()
    .map(piece => if piece.is_gap { "({piece.count})" } else { "{piece.width}" })
    .join(" ")
}

fn list_row(widths: [Int], room: Size) -> Text? { laid_out(widths, is_list: true, room) }
fn record_row(widths: [Int], room: Size) -> Text? { laid_out(widths, is_list: false, room) }

test list_row {
  [], 0                   => ""
  [1, 1, 1], 7            => "1 1 1"
  [1, 1, 1], 6            => "1 (2)"
  [1, 1, 1], 2            => none
  [2; 100], 24            => "2 2 2 (95) 2 2"
  [30; 100], 140          => "30 30 (96) 30 30"
  [9999; 100], 140        => "66 (98) 66"
  [9999, 1, 1, 1, 1], 100 => "88 1 1 1 1"
}

test record_row {
  [5, 9999, 5], 60          => "5 46 5"
  [5, 9999, 20, 9999], 100  => "5 34 20 34"
  [9999; 6], 60             => "8 8 8 8 8 8"
  [9999; 6], 50             => "9 9 (2) 9 9"
  [9999, 5], 13             => "(1) 5"
  [3, 9999, 3, 9999, 3], 23 => "3 (1) 3 (1) 3"
}
