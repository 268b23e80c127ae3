// Previews values that are far larger than any budget, in budgets of up to a million characters.
// It fails if a preview is too long, wastes most of its room, or looks at too much of its value.
import previews { Shape, View }

type Sample = wide | deep | linked | branching | map | long_keys | deep_keys | matrix | long_text

// A node of an endless value is just its depth.
fn describe(sample: Sample, text: Str, depth: Int, view: View) -> Shape<Int> {
  from constants

  match sample {
    :wide if depth == 0 => view.list(1 << 56, _ => 1)
    :deep => view.list(1, _ => depth + 1)
    :linked if depth >= 0 => {
      view.record(2, i => if i == 0 { ("value", -1) } else { ("next", depth + 1) })
    }
    :branching => view.tuple(2, _ => depth + 1)
    :map if depth == 0 => view.record(1 << 40, i => ("key{i}", 1))
    :long_keys if depth == 0 => view.record(1 << 40, i => ("{i}".pad_start(200, 'k'), 1))
    :deep_keys => view.record(1, _ => ("k".repeat(2000), depth + 1))
    :matrix if depth < 2 => view.list(1 << 30, _ => depth + 1)
    :long_text => view.string(text)
    else => view.atom("{depth}")
  }
}

data Failed { sample: Sample, budget: Size, width: Int, calls: Int }

fn main() {
  text = "é and more ".repeat(10_000_000)
  for sample in Sample.all {
    for budget in [100, 10_000, 1_000_000] {
      var calls = 0
      start = Clock.monotonic()
      shown = previews.preview(0, budget, (take depth, view) => {
        calls += 1
        describe(sample, text, depth, view)
      })

      width = shown.text.char_count()
      Console.print(
        "{sample} in {budget}: {width} characters, {calls} calls, {Clock.monotonic() - start}"
      )
      if width > budget or width < budget * 3 / 4 or calls > 50 * budget {
        fail Failed { sample, budget, width, calls }
      }
    }
  }
}
