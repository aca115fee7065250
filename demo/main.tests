import system { FakeLog, FakeStdout }

test "each job gets its two best freelancers, and then the best of those who suit it" {
  var stdout = FakeStdout.new()
  code = with Console = edit stdout, Log = FakeLog.new() { main() }
  expect code == 0
  expect stdout.out.utf8_lossy().lines() == [
    "Payments API: Ada shares 4 of 5 skills",
    "Payments API: Eli shares 3 of 4 skills",
    "Landing page: Dara shares 3 of 3 skills",
    "Landing page: Bo shares 2 of 4 skills",
    "",
    "With conditions, and Ada booked:",
    "Payments API: Chen shares 2 of 4 skills",
    "Landing page: Bo shares 2 of 4 skills",
    "",
    "Once Ada is free again:",
    "Payments API: Ada shares 4 of 5 skills",
    "Payments API: Chen shares 2 of 4 skills",
    "Landing page: Bo shares 2 of 4 skills",
  ]
}
