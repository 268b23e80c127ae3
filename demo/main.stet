// Previews a JSON document in three budgets, expands its omissions as a viewer would, and then pins
// one reading.

// This covers the package too, so `stet prove` shows that none of its indexes or sums can fail. It
// can't go in previews.stet, where the guards of generic code aren't allowed to rely on claims.
must only panic explicitly

import json { Tree }
import previews { Pin, Shape, View }

// `read` makes each child a borrow, so no part of the document is copied.
fn describe(tree: read Tree, view: View) -> Shape<read Tree> {
  match tree {
    :null | :bool(_) | :number(_) => view.atom(tree.json())
    :text(text) => view.string(text)
    :list(items) => view.list(items.size, i => items[i])
    :object(fields) => view.record(fields.names.size, i => (fields.names[i], fields.values[i]))
  }
}

fn sample_report() -> Tree {
  readings = List.filled_by(10_000, i => json.from_members([
    ("at", json.from_int(i)),
    ("mm", json.from_int(i * 7 % 23)),
  ]))
  json.from_members([
    ("station", json.from_text("Kew")),
    ("log", json.from_text("Started. " + "Rain. ".repeat(5000) + "Stopped.")),
    ("readings", Tree.list(readings)),
    ("ok", Tree.bool(true)),
  ])
}

fn main() {
  report = sample_report()
  for budget in [32, 72, 150] {
    Console.print(previews.preview<read Tree>(report, budget, describe).text)
  }

  for omission in previews.preview<read Tree>(report, 150, describe).omissions {
    more =
      previews.expand<read Tree>(report, omission, 60, describe) else panic("the report changed")
    Console.print("{omission.count} {omission.unit} at {omission.path}: {more.text}")
  }

  reading: Pin = [:key("readings"), :position(5000)]
  pinned = previews.preview<read Tree>(report, 72, describe, pins: [reading])
  Console.print("{pinned.pins[0]}: {pinned.text}")
}
