part of rows

spec fn times_covered(pieces: [Piece], index: Int) -> Int {
  pieces.count(piece => piece.first <= index < piece.first + piece.count)
}

proof fn sorted_are_consecutive(pieces: [Piece], child_count: Size) {
  require every piece in pieces { piece.count > 0 }
  require every j in 0..pieces.size {
    every i in 0..j { pieces[i].first <= pieces[j].first }
  }

  require every index: Int {
    times_covered(pieces, index) == Int(0 <= index < child_count)
  }

  decreases pieces.size
  claim are_consecutive(pieces, child_count)

  if pieces.last() is some(last) {
    before = pieces[..pieces.size - 1]
    end = last.first + last.count

    prove times_covered(before, last.first) == 0
    prove times_covered(before, end) == 0 and times_covered(pieces, end - 1) >= 1

    // No other piece reaches the last one, so it ends the row, and they make a shorter row.
    prove every piece in before { piece.first + piece.count <= last.first }
    sorted_are_consecutive(before, last.first)
  }
}

pub proof fn pieces_are_within(pieces: [Piece]) {
  require every at, piece in pieces { piece.first == end_before(pieces, at) }
  claim every piece in pieces { piece.first + piece.count <= end_before(pieces, pieces.size) }

  if pieces.size > 0 { pieces_are_within(pieces[..pieces.size - 1]) }
}

// Hiding every child takes no more room than showing one of several.
pub proof fn one_marker_is_narrowest(index: Int, child_count: Int) {
  require 0 <= index < child_count
  claim child_count == 1 or spelling.marker_chars(child_count) <= width_alone(index, 0, child_count)

  if child_count > 1 {
    markers_only_grow(child_count / 10, max(index, child_count - 1 - index))
  }
}

pub proof fn markers_only_grow(smaller: Int, larger: Int) {
  require 0 <= smaller <= larger
  decreases larger
  claim spelling.marker_chars(smaller) <= spelling.marker_chars(larger)

  if larger >= 10 { markers_only_grow(smaller / 10, larger / 10) }
}

pub proof fn only_one_covers(row: Row, index: Int, width: Int) {
  require row.gives(index, width)
  claim every piece in row.pieces {
    if piece.first <= index < piece.first + piece.count {
      not piece.is_gap and piece.width >= width
    }
  }

  prove times_covered(row.pieces, index) <= 1
}
