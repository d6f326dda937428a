// Pages that are scanned with a site's rules.
import teaser { DateField, Limits, Scanner, SiteRules, Teaser, TextField }
import time { Date }

const top = "<headline>Harbor bridge reopens</headline><date>2027-01-08</date>"

const opening = "The harbor bridge opened at dawn on Friday, after two years of repairs and delays."

const para = "<para>{opening}</para>"
const day = Date { year: 2027, month: 1, day: 8 }
const nothing = Teaser { headline: none, date: none, paragraph: none }

const story_teaser = Teaser {
  headline: TextField { text: "Harbor bridge reopens", source: :story },
  date: DateField { day, source: :story },
  paragraph: TextField { text: opening, source: :story },
}

data Outcome { found: Teaser, signal_at: Size?, is_given_up: Bool = false }

fn scan_in_chunks(page: Str, rules: SiteRules, limits: Limits, chunk_size: Int) -> Outcome {
  var scanner = Scanner(limits, rules), signal_at: Size? = none
  for chunk in page.bytes.chunks(chunk_size) {
    if scanner.feed(chunk) is :can_stop { signal_at = scanner.bytes_scanned }
  }

  is_given_up = scanner.is_given_up
  Outcome { found: scanner.finish(), signal_at, is_given_up }
}

// The outcome has to be the same whether the page is fed whole or a byte at a time.
fn scan(page: Str, rules: SiteRules, limits: Limits = Limits {}) -> Outcome {
  whole = scan_in_chunks(page, rules, limits, page.size)
  expect scan_in_chunks(page, rules, limits, 1) == whole
  whole
}

const byline = "By our transport correspondent, with reporting from the harbor desk"

fn with_byline(attributes: Str) -> Teaser {
  page = "<story>{top}<para {attributes}>{byline}</para>{para}</story>"
  scan(page, SiteRules(skip: ["byline"])).found
}

test "a byline is skipped by its class" {
  attributes =
    each(`class="meta byline"`, `CLASS=byline`, `class = "byline"`, `class="meta" class="byline"`)
  expect with_byline(attributes) == story_teaser
}

test "what only looks like the class skips nothing" {
  attributes = each(
    `class="bylines"`,
    `class="Byline"`,
    `data-class="byline"`,
    `title="class=byline"`,
    `to=/class=byline`,
  )

  expect with_byline(attributes).paragraph == TextField { text: byline, source: :story }
}

test "a skipped story doesn't end the page" {
  needed = `<story class="promo"><para>Subscribe now</para></story><story>` + top + para
  expect scan("{needed}</story>", SiteRules(skip: ["promo"]))
    == Outcome { found: story_teaser, signal_at: needed.size }
  expect scan("{needed}</story>", SiteRules()).found
    == Teaser { ..nothing, paragraph: TextField { text: "Subscribe now", source: :story } }
}

test "a class is skipped in the head too" {
  page = "<head><headline class=ad>A</headline><date class=ad>2020-02-02</date></head>"
  expect scan(page, SiteRules(skip: ["ad"])).found == nothing
}

test "the text on either side of a skipped element joins up" {
  element = each(
    "<box class=ad><box>x</box>y</box>",
    "<menu class=ad>x</menu>",
    "<box class=ad<em>x</box>",
    "<box class=ad />",
    "<br class=ad>",
    "</em class=ad>",
  )

  expect scan("<para>a{element}b", SiteRules(skip: ["ad"])).found.paragraph?.text == "ab"
}

test "a skipped element whose name is too long gives the page up" {
  tag = "<{"x".repeat(33)} class=ad>"
  expect scan("{tag}{para}", SiteRules(skip: ["ad"]))
    == Outcome { found: nothing, signal_at: tag.size, is_given_up: true }
}
