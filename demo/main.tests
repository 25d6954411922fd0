import system { FakeLog, FakeStdout }

test "the demo quotes, explains and proposes" {
  var stdout = FakeStdout.new()
  code = with Console = edit stdout, Log = FakeLog.new() { main() }
  printed = stdout.out.utf8_lossy()
  expect code == 0
  expect printed.contains("until blank line\nUnpack the archive.\nRun the installer.\n\n")
  expect printed.contains("in 'def greet' body\n    print(\"Hello,\", name)\n\n")
  expect printed.contains("missed: +5: there's no line 11, as the text has 8 lines")
  expect printed.contains("> only 'def greet(' block\ndef greet(name):\n    log(")
}
