// Where the signal comes.
import random
import teaser { Limits, Scanner }
import ./helpers { long_opening, only_paragraph, opening, outcome_in_one_chunk, outcome_of, scan }
import ./model { Lists, whole_page_teaser }
import ./pages {
  classed_page, messy_page, pinning_classes, rules_of, site_lists, tempting_fields, visible_page,
  with_pins,
}

// Feeds the page a byte at a time. The signal has to come with the last byte of `needed`.
fn expect_signal(needed: Str, rest: Str) {
  var scanner = Scanner()
  for at, byte in needed.bytes {
    expect (scanner.feed([byte]) is :can_stop) == (at == needed.size - 1)
  }

  expect scanner.feed(rest) is :can_stop
  expect scanner.bytes_scanned == needed.size
}

test "the signal comes as soon as all three fields are declared" {
  expect_signal(
    "<head><headline>A</headline><summary>B</summary><date>2027-01-08</date>",
    "</head>",
  )
}

test "the signal comes as soon as no guess could be bettered" {
  expect_signal(
    "<head><date>2027-01-08</date></head><story><headline>Harbor bridge reopens</headline><para>{opening}</para>",
    "<para>{long_opening}</para></story>",
  )
}

test "with a weak or missing field, the signal comes at the end of the story" {
  expect_signal(
    "<story><headline>Bridge</headline><para>{opening}</para><para>{long_opening}</para></story>",
    "<aside>",
  )
}

test "the signal comes at a tag that has lost a quote, and what came before it is kept" {
  start = `<para>Shown<link to="/a><script>say("1 >`
  expect_signal(start, ` secret")</script>`)
  expect outcome_of("{start}<para>{opening}").found == only_paragraph("Shown")
}

test "the signal comes after a lost quote, though each later tag then seems to be in a value" {
  expect_signal(`<para>Shown<link to="/a>A</link><link to="/b">`, `B</link><link to="/c">C</link>`)
}

test "the signal comes at a hidden element whose name is too long to be closed" {
  name = "x".repeat(32)
  expect scan("<{name} hidden>secret</{name}>Shown") == only_paragraph("Shown")
  expect_signal("<{name}x hidden>", "secret</{name}x>")
}

test "a page with no story has to be read to its end" {
  var scanner = Scanner()
  expect scanner.feed(
    "<headline>Harbor bridge reopens</headline><date>2027-01-08</date><para>{opening}</para>"
  ) is :needs_more
}

test "after each block, the signal has come exactly if no ending would change the teaser" (
  seed: u32,
) {
  var rng = random.new(seed)
  expect_timely_signal(visible_page(edit rng), Lists {})
}

test "with any pins, the signal has come exactly if no ending would change the teaser" (seed: u32) {
  var rng = random.new(seed)
  pieces = classed_page(edit rng, pinning_classes)
  expect_timely_signal(pieces, site_lists(edit rng))
}

fn expect_timely_signal(pieces: [Text], lists: Lists) {
  rules = rules_of(lists)
  var scanner = Scanner(rules: rules), page = ""
  way_out = "</link>" + "</aside>".repeat(80)
  endings = ["<head>", "{way_out}<story>"].map(start => with_pins("{start}{tempting_fields}"))
  for piece in pieces {
    page.add(piece)
    progress = scanner.feed(piece)
    if not ["</para>", "</headline>", "</story>", "</head>"].any(tag => piece.ends_with(tag)) {
      continue
    }

    so_far = outcome_in_one_chunk(page, rules).found
    could_change =
      endings.any(ending => outcome_in_one_chunk("{page}{ending}", rules).found != so_far)
    expect could_change == (progress is :needs_more)
  }
}

// Ends any tag, code or element that the page has left open, and offers a date at each step.
fn dates_on_the_way_out(page: [u8]) -> List<u8> {
  date = "</head><date>1966-10-14</date>"  // In the head, one inside a field wouldn't count.
  var ending = concat([" ></script></style>!>", date])
  for tag in page.split('<') {
    name = tag.split_where(it => it <= ' ' or it is '/' | '=' | '"' | '>')[0]
    ending.append(concat(["</", name, ">", date]))
  }

  ending
}

// The page has no date of its own, so any that can still be read would change its teaser.
test "however broken a page is, it needs more exactly if more of it could count" (seed: u32) {
  var rng = random.new(seed)
  for _ in 0..5 {
    whole = messy_page(edit rng).replace("date", "time")
    page = concat([whole.first_items(rng.below(whole.size + 1)), ">"])
    could_count = ["", `"`, "'"].any(quote => {
      whole_page_teaser(concat([page, quote, dates_on_the_way_out(page)]), Limits {}).date
        is not none
    })

    var scanner = Scanner()
    expect (scanner.feed(page) is :needs_more) == could_count
  }
}
