// Checks what's on the page when right-to-left text is passed and drawn as README.md says.

import system { FakeStdout }

test "the example pads its link's ends, and selects what's between its carets"
    with Console = FakeStdout.new() {
  expect main() == 0
  expect Console.out.utf8_lossy().lines() == [
    "link: x 0 to 34, letters 0 to 30",
    "link: x 100 to 134, letters 104 to 134",
    "selected: x 0 to 20, y 0 to 19",
    "selected: x 120 to 134, y 19 to 38",
  ]
}
