import system { FakeLog, FakeStdout }

test "the demo prints the same digits everywhere" {
  var stdout = FakeStdout.new()
  code = with Console = edit stdout, Log = FakeLog.new() { main() }
  expect code == 0
  expect stdout.out.utf8_lossy().lines() == [
    "A ball dropped from 100 m lands in frame 271",
    "1000 at 5% for 2.5 years grows to 1129.72632194704572180816",
    "The geometric mean of 19.99 and 24.5 is 22.130408943352131377",
    "2^63 is refused: the result doesn't fit in a 64.64 number",
  ]
}
