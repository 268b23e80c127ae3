// The claims of previews.stet are about what `describe` says a value is, and some only hold if it's
// steady. This ties both to real data, for a heap of any shape, which may be circular.

import ./src/view { Shape, Sketch, View }

pub type Cell =
  | atom(Text)
  | string(Text)
  | list(Text, List<Int>)
  | tuple(Text, List<Int>)
  | record(Text, List<(Text, Int)>)

fn describe(heap: [Cell], address: Int, asked: View) -> Shape<Int> {
  from constants

  match heap.get(address) else return asked.atom("null") {
    :atom(text) => asked.atom(text)
    :string(text) => asked.string(text)
    :list(name, items) => asked.list(items.size, index => items[index], name)
    :tuple(name, items) => asked.tuple(items.size, index => items[index], name)
    :record(name, fields) => asked.record(fields.size, index => fields[index], name)
  }
}

spec fn sketch_of(heap: [Cell], address: Int) -> Sketch {
  view.sketch_of(address, (at, asked) => describe(heap, at, asked))
}

// A `describe` that's written as the README shows is steady. A sketch is only missing if the call
// doesn't return, as when it runs out of memory.
pub proof fn describe_is_steady(heap: [Cell]) {
  claim if every address: Int { sketch_of(heap, address) is not :missing } {
    view.is_steady<Int>((address, asked) => describe(heap, address, asked))
  }
}

// A string's sketch has just its characters, and a list's has its size.
pub proof fn sketches_are_true(heap: [Cell], address: Int) {
  spec sketch = sketch_of(heap, address)
  claim if sketch is not :missing and heap.get(address) is some(:string(text)) {
    sketch is :leaf(letters) and letters.chars == text.char_list() and letters.is_quoted
  }

  claim if sketch is not :missing and heap.get(address) is some(:list(_, items)) {
    sketch is :branch(branch) and branch.count == items.size
  }
}

// A list's children are its items, in order.
pub proof fn children_are_true(heap: [Cell], address: Int, index: Size) {
  spec found = view.child_at(address, index, (at, asked) => describe(heap, at, asked))
  claim if found is some(child) and heap.get(address) is some(:list(_, items)) {
    items.get(index) == child.value and child.label == ""
  }
}
