// Prints the teaser of the page on standard input, and reads no more of it than it needs.
import io
import teaser { Scanner, TextField }

fn describe(field: TextField?) -> Text {
  found = field else return "none"
  "{found.text}{if found.is_shortened { "…" } else { "" }} ({found.source.name})"
}

fn main() {
  var scanner = Scanner(teaser.Limits { paragraph: 80 })
  while io.read_stdin_chunk() is some(chunk) {
    if scanner.feed(chunk) is :can_stop { break }
  }

  (bytes_scanned, is_given_up) = (scanner.bytes_scanned, scanner.is_given_up)
  found = scanner.finish()
  Console.print("Headline:  {describe(found.headline)}")
  Console.print(
    "Date:      {found.date.map(date => "{date.day} ({date.source.name})") else "none"}"
  )
  Console.print("Paragraph: {describe(found.paragraph)}")
  Console.print("Scanned {bytes_scanned} bytes")
  if is_given_up {
    Console.print("The page was given up there, at a tag that can't be read safely")
  }
}
