import system { FakeLog, FakeStdout }

fn picture() -> Text {
  var stdout = FakeStdout.new()
  code = with Console = edit stdout, Log = FakeLog.new() { main() }
  svg = stdout.out.utf8_lossy()
  expect code == 0 and svg.starts_with("<svg ")
  svg
}

test "the demo draws its text on the grid, and its highlight on two lines" {
  svg = picture()
  expect svg.contains(`<text x='24' y='72' font-size='44' xml:space='preserve'>Mixed</text>`)

  // Each of its two pieces has a rounded shape, and a square one at the break.
  expect svg.count("#ffe08a") == 4
}

test "the demo pads its badge all around, and its highlight everywhere but at the break" {
  svg = picture()
  expect svg.contains(`<rect x='540' y='236' width='43' height='22' rx='8' fill='#c8ecd0'/>`)
  expect svg.contains(`<text x='548' y='252' font-size='15' xml:space='preserve'>new</text>`)
  expect svg.contains(`<rect x='312' y='51' width='236' height='29' rx='8'`)
  expect svg.contains(`<text x='320' y='72'`) and svg.contains(`<text x='24' y='108'`)
}

test "the demo's last line is selected at the whole line height" {
  expect picture().contains(`<rect x='24' y='228' width='432' height='36' rx='0' fill='#cfe3ff'/>`)
}
