import system { FakeLog, FakeStdout }

test "the demo draws each ink's share of the 848 usable cells" {
  var stdout = FakeStdout.new()
  code = with Console = edit stdout, Log = FakeLog.new() { main() }
  expect code == 0

  text = stdout.out.utf8_lossy()
  picture = text.lines()[15..39].join("")
  expect ["C", "M", "Y", "#"].map(letter => picture.count(letter)) == [85, 42, 127, 16]
  expect text.contains("C has 85 cells") and text.contains("clumping score is 0.1")
}
