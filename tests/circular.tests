// Rule 7 in NOTES.md, on generated graphs. Most are circular, and some have branches of 2^56
// children.

import previews { Shape, View }
import ../src/view { characters_to_measure }
import ./calls { counted }
import ./reader

type Count = few(u8) | most
type Node = number | long_string | list(Count, List<u8>) | record(Count, List<u8>, u8)
type Graph = List<Node> where it.size > 0

fn Count.size(self) -> Size {
  match self {
    :few(count) => count % 20
    :most => 1 << 56
  }
}

// A branch takes its children from its links in turn.
fn linked(graph: Graph, links: [u8], index: Size) -> Int {
  if links.is_empty() { 0 } else { links[index % links.size] % graph.size }
}

fn describe(graph: Graph, id: Int, view: View) -> Shape<Int> {
  match graph[id] {
    :number => view.atom("{id}")
    :long_string => view.string("é\n".repeat(300))
    :list(count, links) => view.list(count.size(), index => linked(graph, links, index))
    :record(count, links, key_size) => view.record(count.size(), index => {
      ("k".repeat(index % 2 * key_size), linked(graph, links, index))
    })
  }
}

test "any graph is previewed and expanded in little work" (graph: Graph, size: u16) {
  budget = Int(size) % 2000
  (shown, calls) = counted(0, budget, (take id, view) => describe(graph, id, view))
  expect calls <= 200 * (budget + 24)
  expect shown.text.char_count() <= budget and reader.is_balanced(shown.text)
  for omission in shown.omissions.last_items(3) {
    more = try previews.expand(0, omission, budget, (take id, view) => describe(graph, id, view))
    expect more.text.char_count() <= budget and reader.is_balanced(more.text)
  }
}

// Here every leaf is a string as long as the budget, so only the layout limits how much is read.
test "the characters that are measured grow with the budget" (graph: Graph, size: u16) {
  set_time_limit(120s)
  for budget in [Int(size) % 2000, 4000] {
    page = "x".repeat(budget)
    var measured = 0
    _ = previews.preview(0, budget, (take id, view) => {
      if graph[id] is :list(_, _) | :record(_, _, _) { return describe(graph, id, view) }
      measured += characters_to_measure(view, page)
      view.string(page)
    })

    expect measured <= 300 * (budget + 100)
  }
}

test "the last items of the longest list can be expanded" {
  graph: Graph = [:list(:most, [1]), :number]
  describe_node = describe(graph, _, _)
  shown = previews.preview(0, 27, describe_node)
  expect shown.text == "[1, …{(1 << 56) - 2}…, 1]"
  more = try previews.expand(0, shown.omissions[0], 27, describe_node)
  expect more.omissions.map(omission => (omission.first, omission.count)) == [(2, (1 << 56) - 4)]
}
