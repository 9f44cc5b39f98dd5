import system { FakeLog, FakeStdout }

test "the demo finds all three faults" {
  var stdout = FakeStdout.new()
  code = with Console = edit stdout, Log = FakeLog.new() { main() }
  expect code == 0
  expect stdout.out.utf8_lossy().lines() == [
    "quicksort: 11151 comparisons on scattered numbers",
    "quicksort: 251500 on the input that starts [0, 3, 2, 5, 4, 7]",
    "median: item 1 is chosen in place of item 2, on the input [0, 2, 1]",
    "merge sort: item 5 is put before item 1, which is equal and came earlier, on the input [2, 0, 1, 1, 2, 0]",
  ]
}
