import system { FakeLog, FakeStdout }

test "the mug keeps its steam and its handle, and loses its flaws" {
  var stdout = FakeStdout.new()
  code = with Console = edit stdout, Log = FakeLog.new() { main() }
  expect code == 0
  expect stdout.out.ends_with(
    "12 pixels were added, and 4 were removed.\nThe product is 19 by 12, at 4, 1.\n"
  )
}
