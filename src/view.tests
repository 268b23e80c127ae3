import previews
import ./samples { Value, describe }

test "a branch gives its name, its count and one child at a time" {
  value = Value.tuple("move", [:number(7), :string("up")])
  expect summary_of(value, 80, describe) is :branch(branch)
    and branch == Branch { kind: :tuple, opening: "move(", count: 2 }
  child = try child_of(value, 1, describe)
  expect excerpt_of(child.value, 80, describe) == :whole(`"up"`)
  expect child_of(value, 2, describe) is none and child_of(child.value, 0, describe) is none
}

test "a key or an atom that looks like punctuation is quoted" {
  value = Value.record([("a: b", :atom("f(x"))])
  child = try child_of(value, 0, describe)
  expect child.label == `"a: b": `
  expect excerpt_of(child.value, 80, describe) == :whole(`"f(x"`)
}

test "the strings that a large map hides aren't each measured as far as the budget" {
  budget = 10_000
  page = "x".repeat(budget)
  var measured = 0
  _ = previews.preview(0, budget, (take depth, view) => {
    if depth == 0 { return view.record(1_000_000, index => ("page{index}", 1)) }
    measured += characters_to_measure(view, page)
    view.string(page)
  })

  expect measured <= 100 * budget
}
