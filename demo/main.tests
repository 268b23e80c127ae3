import system { FakeLog, FakeStdout }

test "the demo prints three previews, two expansions and a pinned reading" {
  var stdout = FakeStdout.new()
  _ = with Console = edit stdout, Log = FakeLog.new() { main() }
  printed = stdout.out.utf8_lossy()
  lines = printed.lines()
  expect lines.size == 6
  expect lines[0] == `{station: "Kew", …2…, ok: true}`
  expect lines[1] == `{station: "Kew", log: "Sta"…30012…"d.", readings: […10000…], ok: true}`
  expect lines[4] == "9998 items at [2]: [\{at: 1, mm: 7}, …9996…, \{at: 9998, mm: 20}]"
  expect lines[5]
    == `whole([2, 5000]): {…2…, readings: [{…2…}, …4999…, {at: 5000, mm: 17}, …4999…], ok: true}`
}
