// A preview that's being written. A marker and its omission are only ever added together.

import bytes { Bytes }
import json { Json }
import ./balance
import ./excerpts { Cut }
import ./spelling
import ./view { Branch, Kind }

pub data Preview {
  // One line, of no more characters than the budget.
  text: Text,

  // In the order of their markers. It's empty if the value was printed in full.
  omissions: List<Omission>,

  // What became of each pin, in the pins' order.
  pins: List<PinReport> = [],
}

pub Preview is Json, Bytes

// Each case but the last has the path of the pinned part, from the root.
pub type PinReport =
  | whole(List<Size>)  // It's printed in full, though its own key may be short.
  | cut(List<Size>)  // It's shown, but something inside it is hidden.
  | hidden(List<Size>)  // None of it is shown.
  | absent  // The pin leads nowhere, or to a part that isn't wholly within what was previewed.

// Without this, a program that imports the package couldn't print a report.
PinReport is Shown {
  fn text(self) -> Text {
    match self {
      :whole(path) => "whole({path})"
      :cut(path) => "cut({path})"
      :hidden(path) => "hidden({path})"
      :absent => "absent"
    }
  }
}

// A type that's Shown is only written as its parts if it says so.
pub PinReport is Json, Bytes

// Says that the value at `path` is missing `count` items or characters, starting at `first`.
pub data Omission {
  // The position of each child on the way down from the root, counting from 0.
  path: List<Size>,
  unit: Unit,
  first: Size,
  count: Size,

  // The marker is `text[marker_start..marker_end]`, so these count bytes.
  marker_start: Size,
  marker_end: Size,
}

// :value means that there was no room to open the value at all. It then counts as one item. :key
// counts characters of the key that the value has in its record, and hides none of the value.
pub type Unit = items | characters | value | key

// What a marker stands for.
pub data Gap { unit: Unit, first: Size, count: Size }

pub const value_gap = Gap { unit: :value, first: 0, count: 1 }

// Each omission points at a marker of its own that shows its count, unless it's `may_be_blank`.
pub spec fn are_marked(text: [u8], omissions: [Omission], budget: Int) -> Bool {
  (every omission in omissions { is_marked(text, omission, budget) })
    and every i in 1..omissions.size { omissions[i - 1].marker_end <= omissions[i].marker_start }
}

spec fn is_marked(text: [u8], omission: Omission, budget: Int) -> Bool {
  if not (omission.marker_start <= omission.marker_end <= text.size) { return false }
  if omission.marker_start == omission.marker_end {
    return may_be_blank(omission.unit, omission.count, budget)
  }

  text[omission.marker_start..omission.marker_end] == spelling.marker_bytes(omission.count)
}

spec fn may_be_blank(unit: Unit, count: Int, budget: Int) -> Bool {
  unit is :value or budget < spelling.marker_chars(count)
}

// The text is just the marker of this gap, which hides the whole root.
pub spec fn is_only_gap(text: [u8], omissions: [Omission], gap: Gap) -> Bool {
  omissions is [only]
    and only.is_for([], gap)
    and only.marker_start == 0
    and only.marker_end == text.size
}

spec fn Omission.is_for(self, path: [Int], gap: Gap) -> Bool {
  @path == path and (@unit, @first, @count) == (gap.unit, gap.first, gap.count)
}

pub type Draft {
  pub readonly budget: Size,
  pub readonly text: Text,
  pub readonly omissions: List<Omission>,

  // The closing brackets that it still needs, innermost last.
  pub readonly closers: ProofOnly<List<u8>>,
}
  claim balance.leaves_open(@text, @closers)
  claim are_marked(@text, @omissions, @budget)

pub fn Draft.new(budget: Size) -> Draft {
  Draft { budget, text: "", omissions: [], closers: proof_only([]) }
}

internal fn Draft.write(edit self, part: Str) {
  proved require balance.is_balanced(part)
  claim @has_added(part, old self) and @closers == old @closers
  claim never panics

  proof balance.joined(@text, @closers, part, [])
  @text.add(part)
}

internal fn Draft.open(edit self, branch: Branch) {
  proved require balance.leaves_open(branch.opening, branch.kind.closer)
  claim @has_added(branch.opening, old self) and @closers == old @closers + branch.kind.closer
  claim never panics

  proof balance.joined(@text, @closers, branch.opening, branch.kind.closer)
  @text.add(branch.opening)
  @closers = proof_only(@closers + branch.kind.closer)
}

internal fn Draft.close(edit self, kind: Kind) {
  proved require @closers.last() == kind.closer[0]
  claim @has_added(kind.closer, old self) and @closers + kind.closer == old @closers

  @text.add(kind.closer)
  @closers = proof_only(@closers[..@closers.size - 1])
}

pub spec fn Draft.has_added(self, part: [u8], before: Draft) -> Bool {
  @text == before.text + part and @omissions == before.omissions and @budget == before.budget
}

// Lists an omission, and writes its marker if there's room.
internal fn Draft.mark(edit self, take path: List<Size>, gap: Gap, has_room: Bool = true) {
  proved require has_room or may_be_blank(gap.unit, gap.count, @budget)
  claim @text == old @text + if has_room { spelling.marker_bytes(gap.count) } else { [] }
  claim @budget == old @budget and @closers == old @closers
  claim @has_listed(path, gap, old self)

  proof {
    spelling.marker_is_balanced(gap.count)
    balance.joined(@text, @closers, spelling.marker_bytes(gap.count), [])
  }

  Gap { unit, first, count } = gap
  marker_start = @text.size
  if has_room { @text.add(spelling.marker(count)) }
  @omissions.push(Omission { path, unit, first, count, marker_start, marker_end: @text.size })
}

// It has one more omission than `before`, whose marker is all that has been written since.
pub spec fn Draft.has_listed(self, path: [Int], gap: Gap, before: Draft) -> Bool {
  last = @omissions.last() else return false
  @omissions == before.omissions + [last]
    and last.is_for(path, gap)
    and last.marker_start == before.text.size
    and last.marker_end == @text.size
}

// Writes the two ends of a string, an atom or a key, with the marker for what's between them.
internal fn Draft.write_cut(edit self, take path: List<Size>, unit: Unit, cut: Cut) {
  proved require balance.is_balanced(cut.head) and balance.is_balanced(cut.tail)
  claim @budget == old @budget and @closers == old @closers
  claim @has_cut(path, unit, cut, old self)

  @write(cut.head)
  @mark(path, Gap { unit, first: cut.first_hidden, count: cut.hidden_count })
  @write(cut.tail)
}

// All that it has gained since `before` is this cut, and the omission of its marker.
pub spec fn Draft.has_cut(self, path: [Int], unit: Unit, cut: Cut, before: Draft) -> Bool {
  last = @omissions.last() else return false
  @omissions == before.omissions + [last]
    and @text == before.text + cut.head + spelling.marker_bytes(last.count) + cut.tail
    and last.is_for(path, Gap { unit, first: cut.first_hidden, count: cut.hidden_count })
    and last.marker_start == before.text.size + cut.head.size
    and last.marker_end == @text.size - cut.tail.size
}

pub fn Draft.finish(take self) -> Preview { Preview { text: @text, omissions: @omissions } }
