import system { FakeLog, FakeStdout }

test "the owner of the merged model hears of both notices, the dispute and the way out" {
  var stdout = FakeStdout.new()
  with Console = edit stdout, Log = FakeLog.new() { describe(pumps(), "Mk3") }
  expect stdout.out.utf8_lossy().lines() == [
    "Mk3",
    "  N-1: The shaft seal leaks",
    "    why: introduced at Mk2 -> Marine -> Mk3 (parents disagree)",
    "    workaround: Run it below 2,000 rpm",
    "    workaround: Fit the marine collar",
    "  N-2: The housing hums",
    "    why: reintroduced at Mk3",
    "  check: its ancestors disagree about N-1",
    "  check: its ancestors disagree about N-1's workaround collar",
    "  nearest without these: Mk4",
  ]
}
