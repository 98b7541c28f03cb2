import system { FakeStdout }

test "the arm hits the lamp, and the cursor snaps to the bench" {
  var stdout = FakeStdout.new()
  expect (with Console = edit stdout { main() }) == 0
  printed = stdout.out.utf8_lossy()
  expect printed.contains("guard: tight, with a gap of 0.150\n")
  expect printed.contains("lamp: HIT, with a depth of 0.050\n")
  expect printed.contains("to clear it, move the arm by just over (0.00, -0.05, 0.00)\n")
  expect printed.ends_with("snaps to the bench's corner(5) at (4.00, -1.00, 0.50)\n")
}
