// Previews endless values with thousands of pins, or with one whose route has thousands of steps.
// It fails if a preview is too long, reports the wrong thing, or looks at too much of its value.
import previews { Pin, PinReport, Shape, Step, View }

// What's pinned, and whether it can be shown whole.
table Sample  | is_whole: Bool {
  small_items | true
  huge_items  | false
  last_keys   | true
  deep_small  | true
  deep_huge   | false
  long_keys   | true
  deep_keys   | true
}

const leaf = -1

// A node is its depth, or `leaf`.
fn describe(sample: Sample, depth: Int, view: View) -> Shape<Int> {
  from constants

  if depth == leaf { return view.atom("7") }
  match sample {
    :small_items => view.list(1 << 56, _ => leaf)
    :huge_items => view.list(1 << 56, _ => if depth == 0 { 1 } else { leaf })
    :last_keys => view.record(1 << 40, i => ("key{i}", leaf))
    :long_keys => view.record(1 << 40, i => ("{i}".pad_start(200, 'k'), leaf))
    :deep_keys => view.record(2, i => ("k".repeat(120), if i == 0 { leaf } else { depth + 1 }))
    :deep_small | :deep_huge => {
      view.record(2, i => if i == 0 { ("value", leaf) } else { ("next", depth + 1) })
    }
  }
}

fn pins_of(sample: Sample, count: Size) -> List<Pin> {
  route = Pin.filled(count, :key("next"))
  match sample {
    :small_items | :huge_items => {
      List.filled_by(count, i => Pin.filled(1, :position((i * 7919 % count - count / 2) << 40)))
    }
    :last_keys => List.filled_by(count / 10, i => Pin.filled(1, :key("key{999 - i % 1000}")))
    :deep_small => [route + [Step.key("value")]]
    :deep_huge => [route]
    :long_keys => List.filled_by(count / 5, i => Pin.filled(1, :position(i << 20)))
    :deep_keys => [Pin.filled(count, :position(1)) + [Step.position(0)]]
  }
}

data Failed { sample: Sample, budget: Size, width: Int, calls: Int, shown: Int }

fn main() {
  count = 10_000
  for sample in Sample.all {
    pins = pins_of(sample, count)
    for budget in [100, 1_000_000] {
      var calls = 0
      start = Clock.monotonic()
      shown = previews.preview(0, budget, (take depth, view) => {
        calls += 1
        describe(sample, depth, view)
      }, pins)

      width = shown.text.char_count()
      Console.print(
        "{sample} in {budget}: {width} characters, {calls} calls, {Clock.monotonic() - start}"
      )
      as_asked = shown.pins.count(report => is_as_asked(sample, report))
      if width > budget
          or calls > 50 * budget + 200 * count
          or (budget > 100 and as_asked < pins.size) {
        fail Failed { sample, budget, width, calls, shown: as_asked }
      }
    }
  }
}

fn is_as_asked(sample: Sample, report: PinReport) -> Bool {
  if sample.is_whole { report is :whole(_) } else { report is :cut(_) }
}
