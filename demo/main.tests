import system { FakeStdout }

test "the demo finishes every job" with Stdout, Console = FakeStdout.new() {
  expect simulate(only: [], main) == 0
  expect Stdout.out.utf8() == "done: [1, 2, 3, 4, 5, 6, 7, 8, 9, 10, 11, 12]\n"
}
