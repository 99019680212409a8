// Checks what's on each page when a paragraph that crosses pages is drawn as README.md says.

import system { FakeStdout }

test "the example's page is on the grid, and carries on the link" with Console = FakeStdout.new() {
  main()
  expect Console.out.utf8_lossy().lines() == [
    "line: y 6 to 31, baseline 24",
    "line: y 33 to 52, baseline 48",
    "link: 34 wide, starts here: false",
  ]
}
