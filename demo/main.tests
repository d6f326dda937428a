import system { FakeLog, FakeStdin, FakeStdout }

const page: [u8] = embed "bridge.page"

test "the demo finds the sample's teaser" {
  var stdout = FakeStdout.new()
  code = with Console = edit stdout, Log = FakeLog.new(), Stdin = FakeStdin.new(page) { main() }
  expect code == 0
  expect stdout.out.utf8_lossy().lines() == [
    "Headline:  Harbor bridge reopens after two years (story)",
    "Date:      2027-01-08 (metadata)",
    "Paragraph: The harbor bridge opened at dawn on Friday, after two years of repairs & delays… (story)",
    "Scanned {(page.find_bytes("\n  <para>Engineers") else never)} bytes",
  ]
}

test "the demo says when a page was given up" {
  start = `<head><title>The Gazette</title></head><link to="/a"title="News >`
  broken = start + ` Local"><story><para>Lost</para></story>`
  var stdout = FakeStdout.new()
  code = with Console = edit stdout, Log = FakeLog.new(), Stdin = FakeStdin.new(broken) { main() }
  expect code == 0
  expect stdout.out.utf8_lossy().lines() == [
    "Headline:  The Gazette (title)",
    "Date:      none",
    "Paragraph: none",
    "Scanned {start.size} bytes",
    "The page was given up there, at a tag that can't be read safely",
  ]
}
