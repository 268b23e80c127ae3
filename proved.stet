// Claims about the package as a whole.

import ./previews { Omission, Pin }
import ./src/view { Part, Shape, Sketch, View }

// Every call ends, whatever `describe` says. This is proved here once, and not on each function,
// where it would be proved again for each of its users.
pub fn every_call_ends(
  root: Int,
  omission: Omission,
  budget: Size,
  pins: [Pin],
  describe: fn(take Int, View) -> Shape<Int>,
  call: Call,
) {
  claim terminates

  match call {
    :preview => _ = previews.preview(root, budget, describe, pins)
    :expand => _ = previews.expand(root, omission, budget, describe, pins)
    :preview_at => _ = previews.preview_at(root, omission.path, budget, describe, pins)
  }
}

pub type Call = preview | expand | preview_at

// The claims of previews.stet are about what `describe` says a value is, and some only hold if it's
// steady. The lemmas below tie both to real data: a heap of any shape, which may be circular.
pub type Cell =
  | atom(Text)
  | string(Text)
  | list(Text, List<Int>)
  | tuple(Text, List<Int>)
  | record(Text, List<(Text, Int)>)

fn describe_cell(heap: [Cell], address: Int, asked: View) -> Shape<Int> {
  from constants

  match heap.get(address) else return asked.atom("null") {
    :atom(text) => asked.atom(text)
    :string(text) => asked.string(text)
    :list(name, items) => asked.list(items.size, index => items[index], name)
    :tuple(name, items) => asked.tuple(items.size, index => items[index], name)
    :record(name, fields) => asked.record(fields.size, index => fields[index], name)
  }
}

spec fn sketch_of(heap: [Cell], address: Int) -> Sketch {
  view.sketch_of(address, (at, asked) => describe_cell(heap, at, asked))
}

// A `describe` that's written as the README shows is steady. This supposes that its calls don't run
// out of memory.
pub proof fn describe_is_steady(heap: [Cell]) {
  claim if view.always_answers<Int>((address, asked) => describe_cell(heap, address, asked)) {
    view.is_steady<Int>((address, asked) => describe_cell(heap, address, asked))
  }
}

// A string's sketch has just its characters, and a list's has its size.
pub proof fn sketches_are_true(heap: [Cell], address: Int) {
  spec sketch = sketch_of(heap, address)
  claim if sketch is not :missing and heap.get(address) is some(:string(text)) {
    sketch is :leaf(letters) and letters.chars == text.char_list() and letters.is_quoted
  }

  claim if sketch is not :missing and heap.get(address) is some(:list(_, items)) {
    sketch is :branch(branch) and branch.count == items.size
  }
}

// A list's children are its items, in order.
pub proof fn children_are_true(heap: [Cell], address: Int, index: Size) {
  spec found = view.child_at(address, index, (at, asked) => describe_cell(heap, at, asked))
  claim if found is some(child) and heap.get(address) is some(:list(_, items)) {
    items.get(index) == child.value and child.label == ""
  }
}

spec fn part_sketch(heap: [Cell], part: Part<Int>) -> Sketch {
  view.sketch_of(part, (inner, asked) => describe_part(heap, inner, asked))
}

fn describe_part(heap: [Cell], part: Part<Int>, asked: View) -> Shape<Part<Int>> {
  from constants

  view.describe_part(part, asked, (take address, inner) => describe_cell(heap, address, inner))
}

// A window on a list has just the items that an omission names.
pub proof fn windows_are_true(heap: [Cell], part: Part<Int>, index: Size) {
  spec found = view.child_at(part, index, (inner, asked) => describe_part(heap, inner, asked))
  claim if part.window is some(window) and heap.get(part.value) is some(:list(_, items)) {
    (if part_sketch(heap, part) is :branch(branch) { branch.count == window.count })
      and if found is some(child) {
        items.get(window.first + index) == child.value.value and child.value.window is none
      }
  }
}

pub proof fn parts_are_steady(heap: [Cell]) {
  claim if view.always_answers<Part<Int>>((part, asked) => describe_part(heap, part, asked)) {
    view.is_steady<Part<Int>>((part, asked) => describe_part(heap, part, asked))
  }
}
