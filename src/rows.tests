// Draws each child that's shown as a run of x's.
pub fn drawn(row: Row) -> Text {
  drawings = row.in_order()
    .map(piece => if piece.is_gap { "…{piece.count}…" } else { "x".repeat(piece.width) })
  drawings.join(", ")
}

test "showing a child splits its gap, and a gap goes when it's empty" {
  var row = try Row.hidden(12, 20)
  expect drawn(row) == "…12…"
  expect row.show(1, 2) and drawn(row) == "…1…, xx, …10…"
  expect row.show(0, 1) and drawn(row) == "x, xx, …10…"
  expect row.show(11, 3) and drawn(row) == "x, xx, …9…, xxx"
  expect row.show(0, 6) and row.show(0, 1) and drawn(row) == "xxxxxx, xx, …9…, xxx"
  expect not row.show(2, 1) and row.spare == 0
}

test "a row is refused when it's one character too wide" {
  expect Row.hidden(100, 4) is none and Row.hidden(100, 5) is not none
  expect Row.whole([3, 1], 5) is none and drawn(try Row.whole([3, 1], 6)) == "xxx, x"
  expect drawn(try Row.whole([], 0)) == ""
}

test "a row accounts for all of its room and its children" (room: u8, shows: List<(u8, u8)>) {
  var row = try Row.hidden(12, Int(room) + 4)
  for (index, width) in shows {
    _ = row.show(index % 12, width % 8)
    expect drawn(row).char_count() + row.spare == row.room
    var next = 0
    for piece in row.in_order() {
      expect piece.first == next
      next += piece.count
    }

    expect next == 12
  }
}

test "a row of just the ends only has a gap if there's something between them" {
  expect Row.ends(2, 5, 3, 1) is none and drawn(try Row.ends(2, 6, 3, 1)) == "xxx, x"
  expect Row.ends(12, 11, 3, 1) is none
  row = try Row.ends(12, 12, 3, 1)
  expect drawn(row) == "xxx, …10…, x"
  expect row.shows(0) and row.shows(11) and not row.shows(1)
}
