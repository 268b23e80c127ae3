// Prints any nested value in a fixed number of characters. The room is shared among the value's
// branches, and the preview says exactly how much was left out, and where.

pub module

import ./src/outline { Outline }
import ./src/printer
import ./src/view

pub type View = view.View
pub type Shape<T> = view.Shape<T>
pub type Preview = printer.Preview
pub type Omission = printer.Omission
pub type Unit = printer.Unit

// Previews a value in at most `budget` characters.
//
// `describe` says what a value is, by returning `view.atom(…)`, `view.string(…)`, `view.list(…)`,
// `view.tuple(…)` or `view.record(…)`. It's called several times for a value, and has to give the
// same answer each time. If it fails, so does the preview.
//
// A T is copied for each call, so make it a borrow, such as `read Tree`, or an id.
pub fn preview<T: Copy, E>(
  take value: T,
  budget: Size,
  describe: fn(take T, View) -> Shape<T> fails E,
) -> Preview fails E {
  var tree = Outline.new(value, budget, describe)
  printer.print(edit tree, budget, describe)
}
