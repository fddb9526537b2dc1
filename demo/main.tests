import system { FakeLog, FakeStdout }

test "the demo shows each list's reference, and answers its questions" {
  var stdout = FakeStdout.new()
  code = with Console = edit stdout, Log = FakeLog.new() { main() }
  expect code == 0
  expect stdout.out.utf8_lossy().lines() == [
    "page 0 stands alone, in 61 bits",
    "page 1 copies from page 0, in 23 bits",
    "page 2 copies from page 1, in 19 bits",
    "page 3 stands alone, in 1 bit",
    "page 4 copies from page 1, in 49 bits",
    "page 5 stands alone, in 26 bits",
    "page 4 has 8 links: [0, 3, 40, 95, 700, 701, 702, 703]",
    "page 4 links to page 210: false",
    "3 pages link to page 0",
  ]
}
