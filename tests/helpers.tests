// What the tests share: ways to scan a page, and the pages and teasers that they often need.
import teaser { DateField, Limits, Scanner, SiteRules, Teaser, TextField }
import time { Date }

// Both of these get full marks as a paragraph. The first has 61 bytes, and only just does.
pub const opening = "The harbor bridge opened at dawn, after two years of repairs."

pub const long_opening =
  "The harbor bridge opened at dawn on Friday, after two years of repairs and delays."

pub const story_day = Date { year: 2027, month: 1, day: 8 }

// Its texts are too short for full marks, so the signal comes at its end.
pub const brief_story = "<story><headline>Bridge reopens</headline><date>2027-01-08</date>"
  + "<para>It is open.</para></story>"

pub const brief_teaser = Teaser {
  headline: TextField { text: "Bridge reopens", source: :story },
  date: DateField { day: story_day, source: :story },
  paragraph: TextField { text: "It is open.", source: :story },
}

// Each of its fields gets full marks, so no other guess could better it.
pub const full_story = "<story>{full_fields}</story>"

pub const full_fields =
  "<headline>Harbor bridge reopens</headline><date>2027-01-08</date><para>{long_opening}</para>"

pub const full_teaser = Teaser {
  headline: TextField { text: "Harbor bridge reopens", source: :story },
  date: DateField { day: story_day, source: :story },
  paragraph: TextField { text: long_opening, source: :story },
}

pub const nothing = Teaser { headline: none, date: none, paragraph: none }

pub fn only_paragraph(text: Str) -> Teaser {
  Teaser { ..nothing, paragraph: TextField { text, source: :body } }
}

// All that a caller can learn from a scan. The signal is placed by `bytes_scanned`.
pub data Outcome { found: Teaser, signal_at: Size?, is_given_up: Bool = false }

// Feeds all of the page, even past the signal. Checks that the signal is never taken back, and that
// a page isn't given up without it.
pub fn outcome_in_chunks(take scanner: Scanner, page: [u8], chunk_size: Int) -> Outcome {
  var signal_at: Size? = none
  for chunk in page.chunks(chunk_size) {
    if scanner.feed(chunk) is :can_stop {
      signal_at = scanner.bytes_scanned
    } else {
      expect signal_at is none and not scanner.is_given_up
    }
  }

  is_given_up = scanner.is_given_up
  Outcome { found: scanner.finish(), signal_at, is_given_up }
}

// Feeds the page once, for a test that scans so many that `outcome_of` would cost it seeds.
pub fn outcome_in_one_chunk(page: [u8], rules: SiteRules = SiteRules()) -> Outcome {
  outcome_in_chunks(Scanner(rules: rules), page, page.size + 1)
}

// Also checks that the outcome is the same whether the page is fed whole or a byte at a time.
pub fn outcome_of(
  page: [u8],
  rules: SiteRules = SiteRules(),
  limits: Limits = Limits {},
  ellipsis: Bool = false,
) -> Outcome {
  scanner = Scanner(limits, rules, ellipsis)
  whole = outcome_in_chunks(scanner, page, page.size + 1)
  expect outcome_in_chunks(scanner, page, 1) == whole
  whole
}

// Checks what `outcome_of` does, and that the page isn't given up.
pub fn scan(
  page: [u8],
  rules: SiteRules = SiteRules(),
  limits: Limits = Limits {},
  ellipsis: Bool = false,
) -> Teaser {
  outcome = outcome_of(page, rules, limits, ellipsis)
  expect not outcome.is_given_up
  outcome.found
}

// The fields that `scan` finds, each after its source, as in "story headline A, body paragraph B".
pub fn fields(page: Str, rules: SiteRules = SiteRules()) -> Text {
  found = scan(page, rules)
  var lines = List<Text>()
  if found.headline is some(it) { lines.push("{it.source.name} headline {it.text}") }
  if found.date is some(it) { lines.push("{it.source.name} date {it.day}") }
  if found.paragraph is some(it) { lines.push("{it.source.name} paragraph {it.text}") }
  lines.join(", ")
}
