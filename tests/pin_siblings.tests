// Which small siblings go with a huge pin, in step 2 of README.md's "Who gets the room".

import previews { Pin }
import ../src/samples { Value, branch_of, xs }
import ./calls { pin_at, previewed }
import ./pin_model
import ./reader { value_at }
import ./recipes { Field, fields_of }

fn four_strings() -> Value {
  :record([
    ("a", xs(5000)),
    ("b", :string("y".repeat(30))),
    ("c", :string("z".repeat(50))),
    ("d", xs(5000)),
  ])
}

test "a huge pin gets the small sibling that leaves room for it" {
  (c, d): (Pin, Pin) = ([:key("c")], [:key("d")])
  pins: List<Pin> = each([d, c], [d, c, d], [d], [c, d])
  expect previewed(four_strings(), 47, pins).text
    == `{…2…, c: "zzzz"…42…"zzzz", d: "xxx"…4994…"xxx"}`
}

test "of the small siblings that leave room for a huge pin, a pinned one comes first" {
  for budget in 47..=66 {
    expect previewed(four_strings(), budget, [[:key("d")], [:key("c")]]).pins
      == [:cut([3]), :cut([2])]
  }
}

// The tests below try every choice, and don't share the package's way of finding one.

type Few = List<Field> where it.size <= 3

// A branch has other children on each side of the one that leads to the huge pin.
type Level { before: Few, after: Few, is_list: Bool, has_long_key: Bool }
type Levels = List<Level> where 1 <= it.size <= 2

fn value_of(levels: [Level]) -> Value {
  level = levels.first() else return xs(5000)
  key = "p".repeat(if level.has_long_key { 60 } else { 1 })
  fields = fields_of(level.before) + [(key, value_of(levels[1..]))] + fields_of(level.after)
  branch_of(fields, level.is_list)
}

fn path_of(levels: [Level]) -> List<Size> { levels.map(level => Size(level.before.size)) }

fn small_children(root: Value, branch: [Size]) -> List<List<Size>> {
  List
    .filled_by(reader.children_of(value_at(root, branch)).size, index => branch + [Size(index)])
    .filter(path => pin_model.full_width(root, path) < 100)
}

// Each way to give every branch on the path one small child, if it has any.
fn sibling_sets(root: Value, path: [Size]) -> List<List<List<Size>>> {
  var sets: List<List<List<Size>>> = [[]]
  for depth in 0..path.size {
    children = small_children(root, path[..depth])
    if not children.is_empty() {
      sets = sets.flat_map(set => children.map(child => set + [child]))
    }
  }

  sets
}

// The least budget for a part and these siblings, in their brief forms and with short keys.
fn least_budget(root: Value, path: [Size], siblings: [List<Size>]) -> Int {
  keys = List.filled_by(path.size, depth => copy path[..depth + 1]) + siblings
  placed = (siblings + [copy path]).map(part => pin_model.brief(root, part))
  pin_model.width_with(root, placed + keys.map(key => pin_model.short_key(key)))
}

test "a huge pin is shown if any choice of small siblings leaves room for it" (levels: Levels) {
  set_time_limit(120s)
  (value, path) = (value_of(levels), path_of(levels))
  least = try sibling_sets(value, path).map(set => least_budget(value, path, set)).min()
  for extra in [0, 1, 2, 3, 5, 8, 13, 21, 34, 55] {
    expect previewed(value, least + extra, [pin_at(path)]).pins is [:cut(_)]
  }
}

test "so is a later pin on a small sibling, if that one leaves room" (levels: Levels, choice: u8) {
  set_time_limit(120s)
  (value, path) = (value_of(levels), path_of(levels))
  sets = sibling_sets(value, path)
  siblings = sets.flat_map(set => set)
  if siblings.is_empty() { return }

  sibling = siblings[choice % siblings.size]
  least = try sets.filter(set => set.has(sibling)).map(set => least_budget(value, path, set)).min()

  // From here on, the small pin comes first and is whole, which may hide the huge one.
  whole = pin_model.whole(value, sibling)
  keys = List.filled_by(sibling.size, depth => pin_model.short_key(sibling[..depth + 1]))
  for budget in least..pin_model.width_with(value, keys + [whole]) {
    shown = previewed(value, budget, [pin_at(path), pin_at(sibling)])
    expect shown.pins is [:cut(_), :cut(_) | :whole(_)]
  }
}
