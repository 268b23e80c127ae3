part of rows

spec fn times_covered(pieces: [Piece], index: Int) -> Int {
  pieces.count(piece => piece.first <= index < piece.first + piece.count)
}

proof fn sorted_are_consecutive(pieces: [Piece], child_count: Size) {
  require every piece in pieces { piece.count > 0 }
  require every j in 0..pieces.size {
    every i in 0..j { pieces[i].first <= pieces[j].first }
  }

  require every index: Int {
    times_covered(pieces, index) == Int(0 <= index < child_count)
  }

  decreases pieces.size
  claim are_consecutive(pieces, child_count)

  prove times_covered(pieces, 0) == Int(child_count > 0)

  if pieces.last() is some(last) {
    before = pieces[..pieces.size - 1]
    end = last.first + last.count
    prove every index: Int {
      times_covered(pieces, index) == times_covered(before, index) + Int(last.first <= index < end)
    }

    prove times_covered(before, last.first) == 0
    prove every piece in before { piece.first + piece.count <= last.first }
    prove times_covered(before, end) == 0 and times_covered(pieces, end - 1) >= 1
    prove end == child_count
    sorted_are_consecutive(before, last.first)
  }
}

pub proof fn pieces_are_within(pieces: [Piece]) {
  require every at, piece in pieces { piece.first == end_before(pieces, at) }
  claim every piece in pieces { piece.first + piece.count <= end_before(pieces, pieces.size) }

  if pieces.size > 0 { pieces_are_within(pieces[..pieces.size - 1]) }
}
