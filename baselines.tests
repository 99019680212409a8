// Only claims use this limit, and they'd all still be proved of a lower one.
test "the claims about panics cover as many lines and runs as README.md promises" {
  expect safe_count == 100_000_000
}
