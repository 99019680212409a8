// Keeps README.md's code the same as that in examples/, where it's run.

const readme_bytes: [u8] = embed "../README.md"
const examples = embed "../examples/"

// A user imports the package by the name that they added it under.
fn readme() -> Text {
  readme_bytes.utf8_lossy().replace("local/baselines", "baselines")
}

// Expects README.md to show the whole of a program, and then its output.
pub fn expect_shown(name: Str, output: [u8]) {
  (_, source) = examples.first_where(file => file.0 == name) else panic("there's no such example")
  expect readme().contains(
    "```stet\n{source.utf8_lossy()}```\n\nIt prints:\n\n```text\n{output.utf8_lossy()}```\n"
  )
}

// Expects README.md to send its reader to a program that it only quotes from.
pub fn expect_named(name: Str) {
  expect examples.any(file => file.0 == name) and readme().contains("examples/{name}")
}

// Puts a newline on both sides of each line, so that only whole lines match.
fn unindented(code: Str) -> Text { code.lines().map(line => "\n{line.trim()}\n").join("") }

test "all the code in README.md is in examples/" {
  sources = examples.map(file => unindented(file.1.utf8_lossy()))
  blocks = readme().split_text("```stet\n").map(rest => unindented(rest.cut_text("```").0))
  expect blocks.size > 1
  for block in blocks[1..] { expect sources.any(source => source.contains(block)) }
}

// A shared id is never an error, so this warning is all that stops a user from taking it for a
// style.
test "README.md warns against reusing an id where it first speaks of one" {
  first = readme().split_text("\n\n").first_where(paragraph => paragraph.contains(" id")) else ""
  expect first.contains("separate runs need different ids")
}
