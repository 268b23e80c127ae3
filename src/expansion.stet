// Previews a part of a value as if it were a value by itself, and then restates its omissions in
// terms of the whole.

import ./balance { is_balanced }
import ./drafts { Gap, Omission, Preview }
import ./printer
import ./view { Part, Shape, View, Window }

pub fn window_of(omission: Omission) -> Window? {
  match omission.unit {
    :items => Window { is_text: false, first: omission.first, count: omission.count }
    :characters => Window { is_text: true, first: omission.first, count: omission.count }
    :value => none
  }
}

// Returns none if `root` has nothing at that path, or too little to fill the window.
pub fn preview_part<T: Copy, E>(
  take root: T,
  path: [Size],
  window: Window?,
  budget: Size,
  describe: fn(take T, View) -> Shape<T> fails E,
) -> Preview? fails E {
  claim if succeeds and result is some(shown) { shown.text.char_count() <= budget }
  claim if succeeds and result is some(shown) { is_balanced(shown.text) }
  claim if succeeds and result is some(shown) {
    drafts.are_marked(shown.text, shown.omissions, budget)
  }

  var value = root
  for index in path { value = (try view.child_of(value, index, describe)).value }

  part = Part { value, window }
  if not view.exists(part, describe) { return none }

  var shown = printer.print(
    part,
    budget,
    whole_gap(window),
    (take inner, asked) => view.describe_part(inner, asked, describe),
  )
  for edit omission in shown.omissions {
    restate(edit omission, path, offset: window?.first else 0)
  }

  shown
}

// The gap that hides all of a part.
fn whole_gap(window: Window?) -> Gap {
  Window { is_text, count, .. } = window else return drafts.value_gap
  Gap { unit: if is_text { :characters } else { :items }, first: 0, count }
}

// Positions directly within the part were counted from `offset`.
fn restate(edit omission: Omission, path: [Size], offset: Size) {
  if omission.path.is_empty() { omission.first += offset } else { omission.path[0] += offset }
  omission.path = path + omission.path
}
