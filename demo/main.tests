import system { FakeLog, FakeStdout }

test "the demo finds all three faults, and settles two searches" {
  var stdout = FakeStdout.new()
  code = with Console = edit stdout, Log = FakeLog.new() { main() }
  expect code == 0
  expect stdout.out.utf8_lossy().lines() == [
    "quicksort: 11151 comparisons on scattered numbers",
    "quicksort: 251500 on the input that starts [0, 3, 2, 5, 4, 7]",
    "median: item 1 is chosen in place of item 2, on the input [0, 2, 1]",
    "merge sort: item 5 is put before item 1, which is equal and came earlier, on the input [2, 0, 1, 1, 2, 0]",
    "search of the median: wrong: item 1 is chosen in place of item 2, on the input [0, 2, 1]",
    "search of merge sort: right on every path",
    "  size 4: 24 paths of 4 to 5 comparisons, with the most on [0, 3, 1, 2]",
    "  size 5: 120 paths of 5 to 8 comparisons, with the most on [0, 4, 3, 1, 2]",
    "  size 6: 720 paths of 7 to 11 comparisons, with the most on [5, 1, 3, 2, 4, 0]",
    "  size 7: 5,040 paths of 9 to 14 comparisons, with the most on [6, 2, 4, 5, 1, 0, 3]",
  ]
}
