// Finds the part that each pin leads to, and says what became of it in a preview.

import ./drafts { Omission, PinReport }
import ./model
import ./view { Branch, Shape, View }

// A route from the root. An empty one leads to the root itself.
pub type Pin = List<Step>

// A key picks the first field that has it, among a record's first 1,000. A position picks a child
// of a list, a tuple or a record, from 0, or from the end if it's negative.
pub type Step = key(Text) | position(Int)

// The position of each child on the way down from the root.
pub type Path = List<Size>

// How many of a record's fields are searched for a key.
const searched_fields = 1000

// Has none for each pin that leads nowhere.
pub fn paths_of<T: Copy, E>(
  take root: T,
  pins: [Pin],
  describe: fn(take T, View) -> Shape<T> fails E,
) -> List<Path?> fails E {
  claim if succeeds { result.size == pins.size }
  claim if succeeds and view.is_steady(describe) {
    every at, pin in pins { result[at] == model.destination(root, pin, describe) }
  }

  var paths = List<Path?>()
  for pin in pins { paths.push(path_of(root, pin, describe)) }
  paths
}

fn path_of<T: Copy, E>(
  take root: T,
  pin: [Step],
  describe: fn(take T, View) -> Shape<T> fails E,
) -> Path? fails E {
  claim if succeeds and view.is_steady(describe) {
    result == model.destination(root, pin, describe)
  }

  var value = root, path = Path()
  for at, step in pin {
    invariant model.part_at(old root, path, describe) is some(found)
      and identical(found.value, value)
    invariant if view.is_steady(describe) {
      model.destination(old root, pin[..at], describe) == path
    }

    proof model.nowhere_leads_nowhere(old root, pin, at + 1, describe)
    :branch(branch) = view.summary_of(value, 0, describe) else return none
    index = try position_of(value, branch, step, describe)
    value = (view.child_of(value, index, describe) else view.answer_changed()).value
    path.push(index)
  }

  path
}

fn position_of<T: Copy, E>(
  take value: T,
  branch: Branch,
  step: Step,
  describe: fn(take T, View) -> Shape<T> fails E,
) -> Size? fails E {
  claim if succeeds { result == model.picked(value, branch, step, describe) }

  match step {
    :position(position) => {
      index = if position < 0 { branch.count + position } else { position }
      if 0 <= index < branch.count { return index }
    }
    :key(key) => if branch.kind is :record {
      // No two keys are spelled alike, so comparing labels is comparing keys.
      label = view.label_of(key)
      for index in 0..min(branch.count, searched_fields) {
        proof model.first_stays_first(value, key, index + 1, min(branch.count, 1000), describe)
        field = view.child_of(value, index, describe) else view.answer_changed()
        if field.label == label { return index }
      }
    }
  }

  none
}

// `paths` has none for each pin that doesn't count. The reports are read from the omissions, and
// not from the room that the pins were given, since a part may be shown without having got any.
pub fn reports(paths: [Path?], omissions: [Omission]) -> List<PinReport> {
  claim result.size == paths.size
  claim every at, found in paths { model.reported_path(result[at]) == found }
  claim every each in result { model.is_true_report(each, omissions) }

  paths.map(found => report(found else return :absent, omissions))
}

fn report(path: [Size], omissions: [Omission]) -> PinReport {
  claim model.reported_path(result) == path and model.is_true_report(result, omissions)

  if omissions.any(omission => hides_all(omission, path)) { return :hidden(path) }
  if omissions.any(omission => hides_some(omission, path)) { return :cut(path) }
  :whole(path)
}

// A part's own key isn't inside it.
fn hides_some(omission: Omission, path: [Size]) -> Bool {
  omission.path.starts_with(path) and (omission.unit is not :key or omission.path.size > path.size)
}

fn hides_all(omission: Omission, path: [Size]) -> Bool {
  if omission.unit is :key or not path.starts_with(omission.path) { return false }

  // An expansion with no room for its brackets is just a marker.
  if omission.unit is :value or omission.marker_start == 0 { return true }
  index = path.get(omission.path.size) else return false
  omission.first <= index < omission.first + omission.count
}
