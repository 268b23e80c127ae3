// What goes between a pair of brackets: the children that are shown, and gaps for the rest.

import ./shares { Need }
import ./spelling { Width }

pub const separator = ", "

// One child that's shown, or a gap that hides `count` of them. `width` is the room that it gets.
pub data Piece { first: Size, count: Size, width: Width, is_gap: Bool }

// The pieces are in no order, so that showing a child doesn't have to move the others.
pub type Row {
  pub readonly child_count: Size,
  pub readonly room: Width,
  pub readonly pieces: List<Piece>,

  // The room that neither a piece nor a separator has taken.
  pub readonly spare: Width,
}

// Returns a row that hides every child, or none if there's no room for its marker.
pub fn Row.hidden(child_count: Size, room: Width) -> Row? {
  require child_count > 0

  piece = gap(0, child_count)
  Row { child_count, room, pieces: [piece], spare: try Width.of(room - piece.width) }
}

// Returns a row that shows every child in the given width, or none if they don't fit.
pub fn Row.whole(widths: [Width], room: Width) -> Row? {
  var pieces = List<Piece>(), spare: Width = room
  for index, width in widths {
    spare = try Width.of(spare - width - if index > 0 { separator.size } else { 0 })
    pieces.push(Piece { first: index, count: 1, width, is_gap: false })
  }

  Row { child_count: widths.size, room, pieces, spare }
}

// Shows a child in at least this width, and splits the gap that hid it. Returns false, and changes
// nothing, if there's no room.
pub fn Row.show(edit self, index: Size, width: Width) -> Bool {
  require index < @child_count

  // Callers work inward from the ends, so this is nearly always one of the newest pieces.
  at = @pieces.find_last_where(piece => piece.covers(index)) else panic("a child has no piece")
  before = @pieces[at]
  if not before.is_gap and before.width >= width { return true }

  parts = before.split(index, width)
  @spare = Width.of(@spare + before.cost() - parts.sum(part => part.cost())) else return false
  _ = @pieces.remove(at)
  @pieces.extend(parts)
  true
}

// Shares the spare room among the children that are shown. `wanted` has a width for each piece.
pub fn Row.widen(edit self, wanted: [Width]) {
  require wanted.size == @pieces.size

  needs = List.filled_by(@pieces.size, at => @pieces[at].need(wanted[at]))
  room = @spare + @pieces.sum(piece => piece.width)
  widths = shares.share(needs, room)
  @pieces = List.filled_by(@pieces.size, at => Piece { ..@pieces[at], width: widths[at] })
  @spare = room - widths.sum()
}

pub fn Row.in_order(self) -> List<Piece> { @pieces.sorted_by(piece => piece.first) }

fn Piece.covers(self, index: Int) -> Bool { @first <= index < @first + @count }

fn Piece.need(self, wanted: Width) -> Need {
  Need { least: @width, most: if @is_gap { @width } else { max(@width, wanted) } }
}

// A piece's width and one separator.
fn Piece.cost(self) -> Int { @width + separator.size }

// Returns the child at `index`, and gaps for whatever else this piece covers.
fn Piece.split(self, index: Size, width: Width) -> List<Piece> {
  var parts: List<Piece> = [Piece { first: index, count: 1, width, is_gap: false }]
  end = @first + @count
  if @first < index { parts.push(gap(@first, index - @first)) }
  if index + 1 < end { parts.push(gap(index + 1, end - index - 1)) }
  parts
}

fn gap(first: Size, count: Size) -> Piece {
  Piece { first, count, width: spelling.marker_width(count), is_gap: true }
}
