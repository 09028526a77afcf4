import system { FakeLog, FakeStdout }

test "the demo finds what's wrong with one hash, and nothing wrong with the other" {
  var stdout = FakeStdout.new()
  code = with Console = edit stdout, Log = FakeLog.new() { main() }
  printed = stdout.out.utf8_lossy()
  (homemade, mended) = printed.cut_text("The mended hash")
  expect code == 0
  expect homemade.contains("Ignored field: keys that differ only in is_express")
  expect homemade.contains("Always collides: keys with origin and destination swapped")
  expect mended?.contains("Grade: good, with 0 findings") == true
}
