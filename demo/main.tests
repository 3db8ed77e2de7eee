import system { FakeLog, FakeStdout }

test "the demo reports, shows witnesses and explains" {
  var stdout = FakeStdout.new()
  with Console = edit stdout, Log = FakeLog.new() { main() }
  expect stdout.out.utf8_lossy() == """
    row#pears gets a stripe
    row#figs gets a stripe
    table needs a caption
    table needs an id

    Why the stripe on row#pears?
    row#pears has the ancestor table#prices
    table#prices has the child caption

    Why the stripe on row#figs?
    row#figs has the ancestor table#prices
    table#prices has the child caption

    Why none on row#sunday?
    row#sunday has no ancestor that fits, and table comes closest
      table has no child that fits, and body comes closest
        body fails the test tag("caption")

    """
}
