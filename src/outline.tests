import ./samples { Value, describe, describe_endless }

test "a width is exact below its cap, whatever was asked before" (caps: List<u8>) {
  // This prints as {id: 7, tags: [some("a\n"), [], [1, 2, 3]]}.
  tags = Value.list([:tuple("some", [:string("a\n")]), :list([]), samples.numbers(3)])
  value = Value.record([("id", :number(7)), ("tags", tags)])
  var outline = Outline<read Value>.new(value, 255, describe)
  for cap in caps {
    expect outline.width(root, cap, describe) == min(43, cap)
    expect outline.width(outline.child(root, 1, describe), cap / 2, describe) == min(34, cap / 2)
  }
}

test "an endless value is only opened as far as the cap calls for" {
  endless = describe_endless(_, _, each(1, 2, 1 << 56))
  var outline = Outline.new(0, 100, endless)
  expect outline.width(root, 100, endless) == 100
  expect outline.nodes.size <= 100
}

test "measuring a deep value once answers for each of its levels" {
  chain = describe_endless(_, _, 1)
  var outline = Outline.new(0, 1000, chain), id = root
  for depth in 0..500 {
    expect outline.width(id, 1000 - 2 * depth, chain) == 1000 - 2 * depth
    id = outline.child(id, 0, chain)
  }

  expect outline.nodes.size == 1000
}
