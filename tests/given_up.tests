// Whether a scanner says that it gave the page up.
import teaser { Progress, Scanner, Teaser, TextField }
import ./helpers { Outcome, full_story, full_teaser, nothing, only_paragraph, outcome_of }

const misquoted_link = `<link to="/a"title="News > Local">`

test "a page that's given up at a lost quote says so, and keeps what came before" {
  page = "<head><title>The Gazette</title></head>{misquoted_link}{full_story}"
  var scanner = Scanner(), progress = Progress.needs_more
  expect not scanner.is_given_up
  for chunk in page.bytes.chunks(each(1, page.size)) { progress = scanner.feed(chunk) }
  expect progress is :can_stop and scanner.is_given_up
  expect scanner.finish() == Teaser {
    headline: TextField { text: "The Gazette", source: :title },
    date: none,
    paragraph: none,
  }
}

test "a page that's given up at a tag that lacks its > is scanned up to the next tag's <" {
  quote = each("'", `"`)
  expect outcome_of("<para>Shown<link to={quote}a>b{quote} <para>Lost and longer")
    == Outcome { found: only_paragraph("Shown"), signal_at: 26, is_given_up: true }
}

test "a page isn't given up at a tag that comes after the signal" {
  var scanner = Scanner()
  expect scanner.feed("{full_story}{misquoted_link}") is :can_stop and not scanner.is_given_up
  expect scanner.feed(misquoted_link) is :can_stop and not scanner.is_given_up
  expect scanner.finish() == full_teaser
}

test "a page that's given up at a hidden element's long name says so" {
  var scanner = Scanner()
  expect scanner.feed("<{"x".repeat(33)} hidden>{full_story}") is :can_stop and scanner.is_given_up
  expect scanner.finish() == nothing
}

test "a page that merely ends with something open isn't given up" {
  var scanner = Scanner()
  page = each("<menu>Home", "<box hidden>a", "<script>a", "<! a", "<box", `<link to="/a>Home`)
  expect scanner.feed(page) is :needs_more and not scanner.is_given_up
  expect scanner.finish() == nothing
}
