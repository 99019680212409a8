import system { FakeStdout }
import ../test/readme { expect_shown }

test "the first example prints what README.md says" with Console = FakeStdout.new() {
  expect main() == 0
  expect_shown("paragraph.stet", Console.out)
}
