// Texts that are shortened with the ellipsis on.
import random
import teaser { DateField, Limits, Scanner, SiteRules, Teaser, TextField }
import unicode
import ./helpers { long_opening, nothing, outcome_in_chunks, outcome_of, scan, story_day }
import ./pages { classed_page, pick, pinning_classes, rules_of, site_lists, spoiled, worded_text }

fn paragraph(text: Str, limit: Size, ellipsis: Bool = true) -> TextField? {
  scan("<para>{text}</para>", limits: Limits { paragraph: limit }, ellipsis: ellipsis).paragraph
}

fn shortened(text: Str) -> TextField { TextField { text, source: :body, is_shortened: true } }

test "the part of a word at the cut gives way to the ellipsis, only if that's turned on" {
  expect paragraph(long_opening, 22) == shortened("The harbor bridge…")
  expect paragraph(long_opening, 22, ellipsis: false) == shortened("The harbor bridge open")

  page = "<para>{long_opening}</para>"
  by_default = outcome_in_chunks(Scanner(Limits { paragraph: 22 }), page, each(1, page.size))
  expect by_default.found.paragraph == shortened("The harbor bridge open")
}

test "a word is kept if it just fits with the ellipsis" {
  expect paragraph(long_opening, 19) == shortened("The harbor…")
  expect paragraph(long_opening, each(20, 21)) == shortened("The harbor bridge…")
}

test "punctuation stays with its word" {
  expect paragraph(long_opening, 47) == shortened("The harbor bridge opened at dawn on Friday,…")
  expect paragraph(long_opening, 45) == shortened("The harbor bridge opened at dawn on…")
  expect paragraph("Wait… for it", 10) == shortened("Wait……")
}

test "a text that fits is left as it is" {
  text = each(long_opening, "Wait for it…")
  limit = each(Limits {}.paragraph, text.size)
  expect paragraph(text, limit) == TextField { text, source: :body }
}

test "a declared headline gets the ellipsis, and the signal comes where it did" {
  page = "<head><headline>Harbor bridge reopens</headline><date>2027-01-08</date>"
    + "<summary>It is open.</summary></head>"
  limits = Limits { headline: 18 }
  outcome = outcome_of(page, limits: limits, ellipsis: true)
  expect outcome.found == Teaser {
    headline: TextField { text: "Harbor bridge…", source: :metadata, is_shortened: true },
    date: DateField { day: story_day, source: :metadata },
    paragraph: TextField { text: "It is open.", source: :metadata },
  }

  expect outcome.signal_at == 101
  expect outcome_of(page, limits: limits).signal_at == 101
}

test "a title gets the ellipsis" {
  page = "<head><title>Bridge reopens | The Gazette</title></head>"
  headline = TextField { text: "Bridge reopens…", source: :title, is_shortened: true }
  expect scan(page, limits: Limits { headline: 18 }, ellipsis: true)
    == Teaser { ..nothing, headline }
}

test "words are split at the spaces that are shown, in a pinned text too" {
  page = `<para class="lead">Мост&nbsp;в<br>гавани открыт</para>`
  expect scan(
    page,
    SiteRules(paragraph: ["lead"]),
    Limits { paragraph: 20 },
    ellipsis: true,
  ).paragraph == TextField { text: "Мост в…", source: :site, is_shortened: true }
}

test "the part of a word stays if it starts the text" {
  expect paragraph("🦀".repeat(20), 11) == shortened("🦀🦀…")
}

test "the part of a word stays if it's over 40 bytes" {
  expect paragraph("Go {"🦀".repeat(20)}", 46) == shortened("Go…")
  expect paragraph("Go {"🦀".repeat(20)}", 50) == shortened("Go {"🦀".repeat(11)}…")
  expect paragraph("Go {"x".repeat(80)}", 46) == shortened("Go…")
  expect paragraph("Go {"x".repeat(80)}", 47) == shortened("Go {"x".repeat(41)}…")
}

test "a text that's left empty gets no ellipsis" {
  expect paragraph("🇳🇿 wins", 7) == shortened("")
  expect paragraph(long_opening, each(0..=3)) == shortened("")
  expect paragraph(long_opening, 4) == shortened("T…")
}

test "the part of a word starts the text if only marks and spaces come before it" {
  expect paragraph("&#x200F; Harbor bridge", 10) == shortened("\u{200F} Har…")
}

test "a text that's left with only marks and spaces is empty, if the ellipsis is on" {
  expect paragraph("\u{200E}Harbor", 6) == shortened("")
  expect paragraph("&#x200E;🇳🇿🇳🇿 wins", 9) == shortened("")
  expect paragraph("&#x200E;🇳🇿🇳🇿 wins", 9, ellipsis: false) == shortened("\u{200E}")
}

test "a space ends a word, even if Unicode joins it to a sign or an accent" {
  expect paragraph("a b\u{600} cdefgh", each(8..=10)) == shortened("a b\u{600}…")
  expect paragraph("a b \u{301}cdefgh", each(6..=10)) == shortened("a b…")
}

test "the setting changes nothing but the shortened texts" (seed: u32) {
  var rng = random.new(seed)
  pieces = classed_page(edit rng, pinning_classes + ["ad"])
  rules = rules_of(site_lists(edit rng))
  limits = Limits { headline: rng.below(30), paragraph: rng.below(100) }
  for page in [copy pieces.join("").bytes, spoiled(pieces, edit rng)] {
    off = outcome_of(page, rules, limits)
    on = outcome_of(page, rules, limits, ellipsis: true)
    expect on.signal_at == off.signal_at and on.is_given_up == off.is_given_up
    expect on.found.date == off.found.date
    expect_same_block(on.found.headline, off.found.headline)
    expect_same_block(on.found.paragraph, off.found.paragraph)
  }
}

fn expect_same_block(on: TextField?, off: TextField?) {
  if on is some(field) and off is some(plain) and plain.is_shortened {
    expect field.is_shortened and field.source == plain.source
    expect plain.text.starts_with(field.text.trim_suffix("…"))
  } else {
    expect on == off
  }
}

test "a text fits with its ellipsis, and the rest is whole characters from the block's start" (
  seed: u32,
) {
  var rng = random.new(seed)
  whole = "{worded_text(edit rng)} end"
  for limit in 0..whole.size {
    text = paragraph(whole, limit)?.text else never
    expect text.size <= limit
    if text == "" { continue }

    kept = text.trim_suffix("…")
    expect text == "{kept}…" and kept != "" and not kept.ends_with(" ")
    expect whole.starts_with(kept)
    expect whole[kept.size] == ' '
      or unicode.graphemes(whole).list().starts_with(unicode.graphemes(kept).list())
  }
}

fn can_be_seen(text: Str) -> Bool {
  text.char_list().any(char => char != ' ' and not unicode.is_default_ignorable(char))
}

test "a text shows something before its ellipsis if that fits, and is otherwise empty" (seed: u32) {
  var rng = random.new(seed), whole = ""
  for _ in 0..rng.below(4) {
    whole.add(pick(edit rng, ["\u{200F}", "\u{34F}", "\u{3164}", "\u{FE0F}", "\u{E0067}"]))
    whole.add(pick(edit rng, ["", " "]))
  }

  whole.add("{worded_text(edit rng)} end")
  for limit in 3..min(whole.size, 40) {
    text = paragraph(whole, limit)?.text else never
    characters = paragraph(whole, limit - 3, ellipsis: false)?.text else never

    // A word can fit though its last character doesn't, if Unicode joins that to the next space.
    words = whole[..whole.bytes[..=limit - 3].find_last(' ') else 0]
    if can_be_seen(characters) or can_be_seen(words) {
      expect text.strip_suffix("…") is some(kept) and can_be_seen(kept)
    } else {
      expect text == ""
    }
  }
}
