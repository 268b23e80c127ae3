// Rule 12 in NOTES.md. Previews values of many shapes with a pin or two, and without. It fails if
// the pins cost much more than their routes.
import previews { Pin, Shape, Step, View }

type Kind = list | record

// What lies beside the route, at each of its levels. One child there is always a number.
type Beside = numbers | strings | branches | mixed
type Place = first | middle | last
type Pinned = huge | small | both

data Sample { kind: Kind, count: Size, beside: Beside, place: Place, pinned: Pinned }

type Node = branch | number | string

fn Sample.next(self) -> Size {
  match @place {
    :first => 0
    :middle => @count / 2
    :last => @count - 1
  }
}

fn Sample.number(self) -> Size { (@next() + 1) % @count }

fn Sample.child(self, index: Size) -> Node {
  if index == @next() { return :branch }
  if index == @number() { return :number }
  match @beside {
    :numbers => :number
    :strings => :string
    :branches => :branch
    :mixed => Node.all[index % 3]
  }
}

fn describe(sample: Sample, text: Str, node: Node, view: View) -> Shape<Node> {
  from constants

  match (node, sample.kind) {
    (:number, _) => view.atom("1234567")
    (:string, _) => view.string(text)
    (:branch, :list) => view.list(sample.count, i => sample.child(i))
    (:branch, :record) => view.record(sample.count, i => ("field_{i}", sample.child(i)))
  }
}

fn Sample.pins(self, steps: Size) -> List<Pin> {
  huge = Pin.filled(steps, :position(@next()))
  small = huge[..steps * 2 / 3] + [Step.position(@number())]
  match @pinned {
    :huge => [huge]
    :small => [small]
    :both => [huge, small]
  }
}

data Cost { calls: Int, time: Duration }
data Failed { sample: Sample, plain: Cost, pinned: Cost }

// Fails unless each pin is shown, since a hidden one would cost little.
fn cost_of(sample: Sample, budget: Size, pins: [Pin]) -> Cost {
  text = "x".repeat(2000)
  var calls = 0
  start = Clock.monotonic()
  shown = previews.preview(Node.branch, budget, (take node, view) => {
    calls += 1
    describe(sample, text, node, view)
  }, pins)

  if shown.pins.any(report => report is :hidden(_) | :absent) { fail sample }
  Cost { calls, time: Clock.monotonic() - start }
}

fn check_long_routes(sample: Sample) {
  (budget, steps) = (50_000, 300)
  plain = cost_of(sample, budget, [])
  pinned = cost_of(sample, budget, sample.pins(steps))

  // A step may look at some hundreds of children, whatever the budget.
  if pinned.calls > 2 * plain.calls + 10 * budget + 1000 * steps {
    fail Failed { sample, plain, pinned }
  }
}

// The calls of `describe` don't show what a wide branch's own layout costs, so this goes by time.
// The pins lie among the children that are shown, among those that are only tried, and beyond.
fn check_wide_branch(sample: Sample) {
  budget = 400_000
  plain = cost_of(sample, budget, [])
  positions = [0, budget / 100, budget / 10, sample.count / 2, -budget / 10, -budget / 100, -1]
  for at, one in positions {
    for other in positions[at..] {
      pins: List<Pin> = [[:position(one)], [:position(other)]]
      pinned = cost_of(sample, budget, pins)

      // The extra time is for a busy machine.
      if pinned.time > plain.time * 4 + 500ms { fail Failed { sample, plain, pinned } }
    }
  }
}

fn describe_wide(id: Int, view: View) -> Shape<Int> {
  from constants

  if id > 0 { view.atom("7") } else { view.record(1_000_000, i => ("k{i}", 1)) }
}

data TooSlow { time: Duration }

// This is the time that README.md quotes, in a larger budget than the others have.
fn check_two_pins() {
  pins: List<Pin> = [[:position(100_000)], [:position(900_000)]]
  start = Clock.monotonic()
  shown = previews.preview(0, 2_000_000, describe_wide, pins)
  time = Clock.monotonic() - start
  Console.print("two pins in a wide record: {time}")
  if shown.pins != [:whole([100_000]), :whole([900_000])] { fail shown }
  if time > 2s { fail TooSlow { time } }
}

fn main() {
  check_two_pins()
  for kind in Kind.all {
    for beside in [Beside.numbers, Beside.mixed] {
      check_wide_branch(Sample { kind, count: 1_000_000, beside, place: :middle, pinned: :both })
    }

    for count in [3, 12, 1_000_000] {
      for beside in Beside.all {
        for place in Place.all {
          for pinned in Pinned.all {
            check_long_routes(Sample { kind, count, beside, place, pinned })
          }
        }
      }
    }
  }
}
