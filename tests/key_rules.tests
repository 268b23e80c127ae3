// Rule 10 in NOTES.md, and the order in which keys are shortened, on generated records.

import ../src/samples { Value }
import ./calls { Setting, expanded, previewed, text_in }
import ./pin_model
import ./reader { shown_children, value_at }
import ./recipes { Recipe }

type Letter = plain | accented | quote | backslash | newline
type Length = short(u8) | forty | forty_one | long(u8)
type Fields = List<(Letter, Length, Recipe)> where it.size <= 8

fn key_of(letter: Letter, length: Length) -> Text {
  size = match length {
    :short(size) => size % 40
    :forty => 40
    :forty_one => 41
    :long(extra) => 42 + Int(extra)
  }

  Text.from_chars(List.filled_by(size, at => match letter {
    :accented if at % 2 == 0 => '🙂'
    :quote if at % 5 == 0 => '"'
    :backslash if at % 3 == 0 => '\\'
    :newline if at % 7 == 0 => '\n'
    else => Char("abcdefg"[at % 7])
  }))
}

fn record_of(fields: Fields) -> Value {
  :record(
    fields.map(((letter, length, recipe)) => (key_of(letter, length), recipes.value_of(recipe)))
  )
}

fn budgets(offset: u8) -> List<Int> { List.filled_by(30, i => 30 + 11 * i + offset % 11) }

// The positions of the record's own fields whose keys are short in its text.
fn shortened(text: Str, record: Value) -> List<Size> {
  reader.omissions_in(text, record)
    .filter(omission => omission.unit is :key and omission.path.size == 1)
    .map(omission => omission.path[0])
}

test "a key is only short if it wouldn't fit whole, with every value that's shown cut to the least" (
  fields: Fields,
  setting: Setting,
  offset: u8,
) {
  set_time_limit(120s)
  record = record_of(fields)
  for budget in budgets(offset) {
    text = text_in(setting, record, budget)
    short = shortened(text, record)
    parts = reader.parts_in(text, record)

    // A small field is placed whole, and isn't cut for a later one.
    least = shown_children(text, record).map(index => {
      whole = pin_model.whole(record, [index])
      is_small = whole.width <= max(24, (budget - 2) / 3)
        and parts[[index]] == reader.in_full(value_at(record, [index]))
      if is_small { whole } else { pin_model.shortest(record, [index], leaf_width: 16) }
    })

    savings = short.map(index => reader.key_saving(record, index))
    for saving in savings {
      expect pin_model.width_with(record, least) - savings.sum() + saving > budget
    }
  }
}

test "a field is only hidden if it wouldn't fit in the room that's left, even with its key short" (
  fields: Fields,
  setting: Setting,
  offset: u8,
) {
  set_time_limit(120s)
  record = record_of(fields)
  for budget in budgets(offset) {
    text = text_in(setting, record, budget)
    shown = shown_children(text, record)
    saved = shortened(text, record).sum(index => reader.key_saving(record, index))

    // A cut value has to give up its spare room, but one that's small needn't.
    least = shown.map(index => {
      whole = pin_model.whole(record, [index])
      is_small = whole.width <= max(24, (budget - 2) / 3)
      if is_small { whole } else { pin_model.shortest(record, [index], leaf_width: 16) }
    })

    for index in 0..fields.size {
      if shown.has(index) { continue }
      wider = pin_model.width_with(record, least + [pin_model.shortest(record, [index], 16)])
      expect wider - saved - reader.key_saving(record, index) > budget
    }
  }
}

test "a preview with short keys fits, and each of its omissions expands to what it hides" (
  fields: Fields,
  offset: u8,
) {
  set_time_limit(120s)
  record = record_of(fields)
  full = reader.in_full(record)
  for budget in budgets(offset) + [full.char_count() - 1, full.char_count()] {
    shown = previewed(record, budget)
    expect shown.text.char_count() <= budget and reader.is_balanced(shown.text)
    expect shown.omissions == reader.omissions_in(shown.text, record)
    expect (shown.text == full) == (full.char_count() <= budget)
    for omission in shown.omissions.filter(omission => omission.unit is :key) {
      hidden = reader.hidden_by(record, omission)
      more = try expanded(record, omission, hidden.char_count())
      expect more.text == hidden
    }
  }
}
