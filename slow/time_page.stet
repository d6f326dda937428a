// Prints how many microseconds it takes to scan the page on standard input, many times over.
// Its arguments are the classes to skip, so with none there are no site rules.
import io
import teaser { Scanner, SiteRules }

const scan_count = 50
const chunk_size = 16 * 1024

fn main() {
  page = io.read_stdin()
  rules = SiteRules(skip: Env.args().map(class => "{class}"))
  start = Clock.monotonic()
  for _ in 0..scan_count {
    var scanner = Scanner(rules: rules)
    for chunk in page.chunks(chunk_size) { _ = scanner.feed(chunk) }
    if scanner.bytes_scanned != page.size { panic("a page that's timed is read to its end") }
  }

  Console.print("{(Clock.monotonic() - start).micros()}")
}
