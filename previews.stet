// Prints any nested value in a fixed number of characters. The room is shared among the value's
// branches, and the preview says exactly how much was left out, and where.

pub module

import ./src/balance { is_balanced }
import ./src/drafts { are_marked }
import ./src/expansion
import ./src/model { in_full, restored }
import ./src/pins as pinning
import ./src/printer
import ./src/view { Window, is_steady }

pub type View = view.View
pub type Shape<T> = view.Shape<T>
pub type Preview = drafts.Preview
pub type Omission = drafts.Omission
pub type Unit = drafts.Unit
pub type Pin = pinning.Pin
pub type Step = pinning.Step
pub type PinReport = drafts.PinReport

// Previews a value in at most `budget` characters.
//
// `describe` says what a value is, by returning `view.atom(…)`, `view.string(…)`, `view.list(…)`,
// `view.tuple(…)` or `view.record(…)`. It's called several times for a value, and has to give the
// same answer each time. If it fails, so does the preview.
//
// A T is copied for each call, so make it a borrow, such as `read Tree`, or an id.
//
// `pins` are the parts that matter most, most important first. They get room before the rest.
pub fn preview<T: Copy, E>(
  take value: T,
  budget: Size,
  describe: fn(take T, View) -> Shape<T> fails E,
  pins: [Pin] = [],
) -> Preview fails E {
  claim if succeeds { result.text.char_count() <= budget }
  claim if succeeds { is_balanced(result.text) }
  claim if succeeds { are_marked(result.text, result.omissions, budget) }

  // Putting back what each omission says that it hides gives the whole value.
  spec whole = in_full(old value, [], describe)
  claim if succeeds and is_steady(describe) {
    restored(result.text, result.omissions, value, describe) == whole
  }

  // A value that fits is printed in full.
  claim if succeeds and is_steady(describe) and whole.char_count() <= budget {
    result.text == whole and result.omissions.is_empty()
  }

  // Huge fields never crowd out all of their small siblings.
  claim if succeeds and is_steady(describe) and pins.is_empty() {
    model.shows_small_child(result.omissions, value, budget, describe)
  }

  // A slim child is printed in full, unless it would push out a list's end.
  claim if succeeds and is_steady(describe) and pins.is_empty() {
    model.shows_slim_child(result.omissions, value, budget, describe)
  }

  // Nothing between a list's ends pushes one of them out.
  claim if succeeds and is_steady(describe) and pins.is_empty() {
    model.shows_ends(result.omissions, value, budget, describe)
  }

  // Each pin is reported with the path that it leads to, and with what became of that part.
  claim if succeeds {
    result.pins.size == pins.size and model.has_true_reports(result)
  }

  claim if succeeds and is_steady(describe) {
    every at, pin in pins {
      model.reported_path(result.pins[at]) == model.destination(value, pin, describe)
    }
  }

  paths = pinning.paths_of(value, pins, describe)
  pinned = paths.filter_map(path => path)
  var shown = printer.print(value, budget, drafts.value_gap, pinned, describe)
  shown.pins = pinning.reports(paths, shown.omissions)
  shown
}

// Previews just what an omission hides, within the brackets or quotes that it was cut from. `root`
// is the value that the first preview was of, and the new omissions start from it too, so they can
// be expanded in turn. What's hidden of a key is shown as a string. Returns none if `root` has no
// such part.
//
// `pins` start from `root` as well, and one only counts if its part is wholly within the omission.
pub fn expand<T: Copy, E>(
  take root: T,
  omission: Omission,
  budget: Size,
  describe: fn(take T, View) -> Shape<T> fails E,
  pins: [Pin] = [],
) -> Preview? fails E {
  claim if succeeds and result is some(shown) { shown.text.char_count() <= budget }
  claim if succeeds and result is some(shown) { is_balanced(shown.text) }
  claim if succeeds and result is some(shown) { are_marked(shown.text, shown.omissions, budget) }
  claim if succeeds and result is some(shown) {
    shown.pins.size == pins.size and model.has_true_reports(shown)
  }

  Omission { path, unit, first, count, .. } = omission
  window: Window? = match unit {
    :items => Window { is_text: false, first, count }
    :characters => Window { is_text: true, first, count }
    :value => none
    :key => return expansion.preview_key(root, omission, budget, pins, describe)
  }

  expansion.preview_part(root, path, window, budget, pins, describe)
}

// Previews the value at `path`. Its omissions start from `root`. Returns none if there's no such
// value.
//
// `pins` start from `root` as well, and one only counts if it leads to that value or into it.
pub fn preview_at<T: Copy, E>(
  take root: T,
  path: [Size],
  budget: Size,
  describe: fn(take T, View) -> Shape<T> fails E,
  pins: [Pin] = [],
) -> Preview? fails E {
  claim if succeeds and result is some(shown) { shown.text.char_count() <= budget }
  claim if succeeds and result is some(shown) { is_balanced(shown.text) }
  claim if succeeds and result is some(shown) { are_marked(shown.text, shown.omissions, budget) }
  claim if succeeds and result is some(shown) {
    shown.pins.size == pins.size and model.has_true_reports(shown)
  }

  expansion.preview_part(root, path, none, budget, pins, describe)
}
