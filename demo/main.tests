import system { FakeLog, FakeStdout }

test "the demo draws its text on the grid, and its highlight on two lines" {
  var stdout = FakeStdout.new()
  code = with Console = edit stdout, Log = FakeLog.new() { main() }
  svg = stdout.out.utf8_lossy()
  expect code == 0 and svg.starts_with("<svg ")
  expect svg.contains(`<text x='24' y='72' font-size='44' xml:space='preserve'>Mixed</text>`)

  // Each of its two pieces has a rounded shape, and a square one at the break.
  expect svg.count("#ffe08a") == 4
}
