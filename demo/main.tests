import system { FakeLog, FakeStdout }

// People keep seeds in their own tests, so this also notices a change in what a seed gives.
test "the demo prints its answer sheet and its score" {
  var stdout = FakeStdout.new()
  code = with Console = edit stdout, Log = FakeLog.new() { main() }
  expect code == 0
  printed = stdout.out.utf8_lossy()
  expect printed.contains(
    "row 2, names swapped: last 'Burns' to 'Philup', first 'Philup' to 'Burns'\n"
  )
  expect printed.contains("groups: [[0, 1], [3, 6], [2, 5, 7], [4]]\n")
  expect printed.ends_with("Matching by last name finds 1 of 5 true pairs.\n")
}
