// Helpers for tests of pages that are written by hand.
import teaser { DateField, Scanner, SiteRules, Teaser, TextField }
import time { Date }

pub const story = "<story><headline>Bridge reopens</headline><date>2027-01-08</date>"
  + "<para>It is open.</para></story>"

pub const story_day = Date { year: 2027, month: 1, day: 8 }

pub const story_teaser = Teaser {
  headline: TextField { text: "Bridge reopens", source: :story },
  date: DateField { day: story_day, source: :story },
  paragraph: TextField { text: "It is open.", source: :story },
}

pub const nothing = Teaser { headline: none, date: none, paragraph: none }

pub fn only_paragraph(text: Str) -> Teaser {
  Teaser { ..nothing, paragraph: TextField { text, source: :body } }
}

// The teaser has to be the same whether the page is fed whole or a byte at a time.
pub fn scan(page: Str, rules: SiteRules = SiteRules(), is_given_up: Bool = false) -> Teaser {
  var found = List<Teaser>()
  for chunk_size in [page.size, 1] {
    var scanner = Scanner(rules: rules), progress = teaser.Progress.needs_more
    for chunk in page.bytes.chunks(chunk_size) { progress = scanner.feed(chunk) }
    expect scanner.is_given_up == is_given_up and (progress is :can_stop or not is_given_up)
    found.push(scanner.finish())
  }

  expect found[0] == found[1]
  found[0]
}
