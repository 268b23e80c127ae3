// What goes between a pair of brackets: the children that are shown, and gaps for the rest.

part proofs/rows

import ./keys { KeyForm }
import ./shares { Need }
import ./spelling { Width }

pub const separator = ", "

// One child that's shown, or a gap that hides `count` of them. `width` is the room that it gets.
pub data Piece { first: Size, count: Size, width: Width, is_gap: Bool, key: KeyForm = :whole }

// The pieces are in no order, so that showing a child doesn't have to move the others.
pub type Row {
  pub readonly child_count: Size,
  pub readonly room: Size,
  pub readonly pieces: List<Piece>,

  // The room that neither a piece nor a separator has taken.
  pub readonly spare: Width,
}
  claim joined_width(@pieces) + @spare == @room
  claim every piece in @pieces {
    piece.is_sound() and piece.first + piece.count <= @child_count
  }
  claim @pieces.is_empty() == (@child_count == 0)

  // Each child is either shown once, or counted by exactly one gap.
  claim every index: Int {
    @pieces.count(piece => piece.first <= index < piece.first + piece.count)
      == Int(0 <= index < @child_count)
  }

// The width of these pieces, with a separator between each two.
pub spec fn joined_width(pieces: [Piece]) -> Int {
  pieces.sum(piece => piece.width) + 2 * max(pieces.size - 1, 0)
}

// A gap hides something, and has room for the marker that says how much.
pub spec fn Piece.is_sound(self) -> Bool {
  if @is_gap { @count > 0 and @width == spelling.marker_chars(@count) } else { @count == 1 }
}

// The child is shown in at least this width. So a width of 0 just says that it's shown.
pub spec fn Row.gives(self, index: Int, width: Int) -> Bool {
  opaque

  any piece in @pieces {
    not piece.is_gap and piece.first == index and piece.width >= width
  }
}

// No child that was shown in `before` has lost any room.
pub spec fn Row.keeps(self, before: Row) -> Bool {
  @child_count == before.child_count and @room == before.room and every index: Int {
    every width: Int {
      if before.gives(index, width) { @gives(index, width) }
    }
  }
}

// One gap hides all but `margin` children at each end.
pub spec fn Row.hides_within(self, margin: Int) -> Bool {
  any piece in @pieces {
    piece.is_gap and piece.first == margin and piece.count == @child_count - 2 * margin
  }
}

// The room that's left for what that gap hides.
pub spec fn Row.room_within(self, margin: Int) -> Int {
  @spare + spelling.marker_chars(@child_count - 2 * margin)
}

// The width of a row that shows one child, with a marker on each side that has others.
pub spec fn width_alone(index: Int, width: Int, child_count: Int) -> Int {
  after = child_count - 1 - index
  width
    + (if index > 0 { spelling.marker_chars(index) + 2 } else { 0 })
    + (if after > 0 { spelling.marker_chars(after) + 2 } else { 0 })
}

// Returns a row that hides every child, or none if there's no room for its marker.
pub fn Row.hidden(child_count: Size, room: Size) -> Row? {
  require child_count > 0

  claim (result is not none) == (spelling.marker_chars(child_count) <= room)
  claim if result is some(row) { row.child_count == child_count and row.room == room }
  claim if result is some(row) { row.hides_within(0) and row.room_within(0) == room }

  // If there's no room for that, there's none to show one of several children either.
  claim every index in 0..child_count {
    result is not none or child_count == 1 or width_alone(index, 0, child_count) > room
  } by {
    one_marker_is_narrowest(index, child_count)
  }

  piece = gap(0, child_count)
  Row { child_count, room, pieces: [piece], spare: try Width.of(room - piece.width) }
}

// Returns a row that hides every child, and has no room to spare.
pub fn Row.just_a_marker(child_count: Size) -> Row {
  require child_count > 0

  claim result.child_count == child_count

  piece = gap(0, child_count)
  Row { child_count, room: piece.width, pieces: [piece], spare: 0 }
}

// Returns a row that shows every child in the given width, or none if they don't fit.
pub fn Row.whole(widths: [Width], room: Size) -> Row? {
  claim (result is not none) == (widths.sum() + 2 * max(widths.size - 1, 0) <= room)
  claim if result is some(row) { row.child_count == widths.size and row.room == room }
  claim if result is some(row) {
    every piece in row.pieces { not piece.is_gap and widths.get(piece.first) == piece.width }
  }

  claim if result is some(row) {
    every index, width in widths { row.gives(index, width) and row.gives(index, 0) }
  }

  var pieces = List<Piece>(), spare: Width = room
  for index, width in widths {
    spare = try Width.of(spare - width - if index > 0 { separator.size } else { 0 })
    pieces.push(child(index, width))
  }

  Row { child_count: widths.size, room, pieces, spare }
}

// Returns a row that shows just its first and last children, or none if they don't fit.
pub fn Row.ends(child_count: Size, room: Size, head: Width, tail: Width) -> Row? {
  require child_count >= 2

  spec between = if child_count > 2 { spelling.marker_chars(child_count - 2) + 2 } else { 0 }
  claim (result is not none) == (head + 2 + between + tail <= room)
  claim if result is some(row) { row.child_count == child_count and row.room == room }
  claim if result is some(row) { row.gives(0, head) and row.gives(child_count - 1, tail) }
  claim if result is some(row) { row.gives(0, 0) and row.gives(child_count - 1, 0) }
  claim if result is some(row) and child_count > 2 {
    row.hides_within(1) and row.room_within(1) == room - head - tail - 4
  }

  spare = try Width.of(room - head - separator.size - cost_to_hide(child_count - 2) - tail)
  var pieces: List<Piece> = [child(0, head), child(child_count - 1, tail)]
  if child_count > 2 { pieces.push(gap(1, child_count - 2)) }
  Row { child_count, room, pieces, spare }
}

pub fn Row.shows(self, index: Size) -> Bool {
  claim result == @gives(index, 0)

  @pieces.any(piece => not piece.is_gap and piece.first == index)
}

pub fn Row.shows_all(self) -> Bool {
  claim if result {
    every index in 0..@child_count { @gives(index, 0) }
  }

  @pieces.all(piece => not piece.is_gap)
}

// Shows a child in at least this width, and splits the gap that hid it. Returns false, and changes
// nothing, if there's no room.
pub fn Row.show(edit self, index: Size, width: Width, key: KeyForm = :whole) -> Bool {
  require index < @child_count

  claim @keeps(old self)
  claim never panics
  claim if result { @gives(index, width) } else { identical(self, old self) }
  claim every margin: Int {
    if (old self).hides_within(margin) and margin <= index < @child_count - margin {
      alone = width_alone(index - margin, width, @child_count - 2 * margin)
      result == (alone <= (old self).room_within(margin))
    }
  }

  at = @find_piece(index)
  before = @pieces[at]
  if not before.is_gap and before.width >= width { return true }

  parts = before.split(index, width, key)
  @spare = Width.of(@spare + before.cost() - parts.sum(part => part.cost())) else return false
  _ = @pieces.remove(at)
  @pieces.extend(parts)
  true
}

// Returns this row with its first and last children shown as wide as they are in `ends`, or none
// unless both fit. The narrower goes first, since it may take less room than the marker that it
// replaces.
pub fn Row.with_ends_of(self, ends: Row) -> Row? {
  require ends.child_count == @child_count > 0

  claim if result is some(row) { row.keeps(self) }

  last = @child_count - 1
  (narrower, wider) = if ends.width_of(0) <= ends.width_of(last) { (0, last) } else { (last, 0) }
  var row = copy self
  if not row.show(narrower, ends.width_of(narrower)) { return none }
  if not row.show(wider, ends.width_of(wider)) { return none }
  row
}

// Shows a child in exactly this width, and changes the row's room to match, so that it has as much
// to spare as before. Returns false, and changes nothing, if that's more than any budget.
pub fn Row.set_width(edit self, index: Size, width: Width, key: KeyForm = :whole) -> Bool {
  require index < @child_count

  claim @child_count == old @child_count
  claim never panics

  at = @find_piece(index)
  before = @pieces[at]
  parts = before.split(index, width, key)
  @room = Size.of(@room - before.cost() + parts.sum(part => part.cost())) else return false
  _ = @pieces.remove(at)
  @pieces.extend(parts)
  true
}

// The room that a child has, which is 0 if it's hidden.
pub fn Row.width_of(self, index: Size) -> Size {
  require index < @child_count

  piece = @pieces[@find_piece(index)]
  if piece.is_gap { 0 } else { piece.width }
}

pub fn Row.key_of(self, index: Size) -> KeyForm {
  require index < @child_count

  @pieces[@find_piece(index)].key
}

// Returns the same pieces in another room, or none if they don't fit in it.
pub fn Row.resized(self, room: Size) -> Row? {
  claim result is not none or room < @room
  claim if result is some(row) {
    row.child_count == @child_count and row.room == room and row.pieces == @pieces
  }

  Row { ..self, room, spare: try Width.of(@spare + room - @room) }
}

// Where the piece that shows or hides a child is, in `pieces`.
fn Row.find_piece(self, index: Size) -> Size {
  require index < @child_count

  claim result < @pieces.size and @pieces[result].covers(index)
  claim every piece in @pieces {
    if piece.covers(index) { piece == @pieces[result] }
  }

  claim never panics

  prove times_covered(@pieces, index) == 1

  // Callers work inward from the ends. So this is one of the newest pieces, or else it lies beyond
  // a pin, and is one of the oldest.
  last = @pieces.size - 1
  for at in 0..@pieces.size {
    if @pieces[last - at].covers(index) { return last - at }
    if @pieces[at].covers(index) { return at }
  }

  panic("a child has no piece")
}

// The most room that a child could have without taking any from the others. It may be negative.
pub fn Row.room_for(self, index: Size) -> Int {
  require index < @child_count

  claim every margin: Int {
    if @hides_within(margin) and margin <= index < @child_count - margin {
      result == @room_within(margin) - width_alone(index - margin, 0, @child_count - 2 * margin)
    }
  }

  piece = @pieces[@find_piece(index)]
  gaps = cost_to_hide(index - piece.first) + cost_to_hide(piece.first + piece.count - 1 - index)
  @spare + piece.width - gaps
}

// Whether pieces of these widths would leave no room to spare.
pub fn Row.is_filled_by(self, widths: [Width]) -> Bool {
  claim result or every width in widths { width < @room }
  claim never panics

  widths.sum(width => i128(width)) >= @spare + @pieces.sum(piece => piece.width)
}

// Shares the spare room among the children that are shown. `wanted` has a width for each piece.
pub fn Row.widen(edit self, wanted: [Width]) {
  require wanted.size == @pieces.size

  claim @keeps(old self)
  claim never panics

  needs = List.filled_by(@pieces.size, at => @pieces[at].need(wanted[at]))
  room = @spare + @pieces.sum(piece => piece.width)
  widths = shares.share(needs, room)
  @pieces = List.filled_by(@pieces.size, at => Piece { ..@pieces[at], width: widths[at] })
  @spare = room - widths.sum()
}

pub fn Row.in_order(self) -> List<Piece> {
  claim joined_width(result) <= @room
  claim every piece in result { piece.is_sound() }
  claim is_permutation(result, @pieces)
  claim never panics
  claim are_consecutive(result, @child_count)

  sorted = @pieces.sorted_by(piece => piece.first)
  proof sorted_are_consecutive(sorted, @child_count)
  sorted
}

// Each piece starts where the one before it ends, from the first child to the last.
pub spec fn are_consecutive(pieces: [Piece], child_count: Int) -> Bool {
  end_before(pieces, pieces.size) == child_count
    and every at, piece in pieces { piece.first == end_before(pieces, at) }
}

pub spec fn end_before(pieces: [Piece], at: Int) -> Int {
  if pieces.get(at - 1) is some(piece) { piece.first + piece.count } else { 0 }
}

fn Piece.covers(self, index: Int) -> Bool { @first <= index < @first + @count }

fn Piece.need(self, wanted: Width) -> Need {
  Need { least: @width, most: if @is_gap { @width } else { max(@width, wanted) } }
}

// A piece's width and one separator.
fn Piece.cost(self) -> Int { @width + separator.size }

fn cost_to_hide(count: Size) -> Int {
  if count == 0 { 0 } else { gap(0, count).cost() }
}

// Returns the child at `index`, and gaps for whatever else this piece covers.
fn Piece.split(self, index: Size, width: Width, key: KeyForm) -> List<Piece> {
  var parts: List<Piece> = [child(index, width, key)]
  end = @first + @count
  if @first < index { parts.push(gap(@first, index - @first)) }
  if index + 1 < end { parts.push(gap(index + 1, end - index - 1)) }
  parts
}

fn child(index: Size, width: Width, key: KeyForm = :whole) -> Piece {
  Piece { first: index, count: 1, width, is_gap: false, key }
}

fn gap(first: Size, count: Size) -> Piece {
  Piece { first, count, width: spelling.marker_width(count), is_gap: true }
}
