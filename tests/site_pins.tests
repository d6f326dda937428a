// Fields that a site's rules pin by their classes.
import random
import teaser { DateField, Limits, SiteRules, Teaser, TextField }
import ./helpers {
  Outcome, fields, full_fields, full_story, full_teaser, long_opening, nothing,
  outcome_in_one_chunk, outcome_of, scan, story_day,
}
import ./model { Lists }
import ./pages { classed_page, download, pick, pinning_classes }

const para = "<para>{long_opening}</para>"

fn pinned(text: Str) -> TextField { TextField { text, source: :site } }

test "a short pinned paragraph beats a full guess, and the signal waits for it" {
  page = "<story>{full_fields}"
    + `<box class="lead"><aside>Photo</aside><para>It is open.</para></box></story>`
  expect outcome_of(page, SiteRules(paragraph: ["lead"]))
    == Outcome { found: Teaser { ..full_teaser, paragraph: pinned("It is open.") }, signal_at: 229 }
}

test "a pinned headline and date settle their fields, and the paragraph settles as before" {
  page = `<head><title>The Gazette</title></head><box class="top">Open</box>`
    + `<aside><date class="pub">8 January 2027</date></aside><story><date>2027-01-01</date>`
    + "{para}{para}</story>"
  found = Teaser {
    ..full_teaser,
    headline: pinned("Open"),
    date: DateField { day: story_day, source: :site },
  }

  expect outcome_of(page, SiteRules(headline: ["top"], date: ["pub"]))
    == Outcome { found, signal_at: 245 }
}

test "a headline class pins only outside the head, and never beats a declared headline" {
  rules = SiteRules(headline: ["top"])
  declared = `<head><headline>Declared</headline></head><headline class="top">Pinned</headline>`
  expect scan(declared, rules).headline == TextField { text: "Declared", source: :metadata }
  expect scan(`<head><title class="top">The Gazette</title></head>`, rules).headline
    == TextField { text: "The Gazette", source: :title }
  expect scan(`<para class="top">Pinned</para>`, rules)
    == Teaser { ..nothing, headline: pinned("Pinned") }
}

test "no pin counts after the story" {
  page = "{full_story}<para class=\"lead\">Late</para>"
  expect outcome_of(page, SiteRules(paragraph: ["lead"]))
    == Outcome { found: full_teaser, signal_at: 175 }
  expect outcome_of(page, SiteRules()) == Outcome { found: full_teaser, signal_at: 167 }
}

test "the first pinned paragraph that's shown and isn't all links is chosen" {
  page = `<menu><para class="lead">One</para></menu><para class="lead ad">Two</para>`
    + `<para class="lead"><link>Three</link></para><para class="lead">Four five</para>`
    + `<para class="lead">A later and longer one</para>`
  paragraph = TextField { text: "Four", source: :site, is_shortened: true }
  expect outcome_of(page, SiteRules(skip: ["ad"], paragraph: ["lead"]), Limits { paragraph: 4 })
    == Outcome { found: Teaser { ..nothing, paragraph }, signal_at: none }
}

fn pinned_fields(page: Str) -> Text {
  fields(page, SiteRules(headline: ["top"], date: ["pub"], paragraph: ["lead"]))
}

test "five tags can be pinned as a headline or a paragraph" {
  name = each("box", "para", "summary", "headline", "title")
  expect pinned_fields("<{name} class=top>A</{name}>B") == "site headline A, body paragraph B"
  expect pinned_fields("<{name} class=lead>A") == "site paragraph A"
  expect pinned_fields("<{name} class=lead class=top>A") == "site headline A"
}

test "on any other tag, a pinning class means nothing" {
  name = each("head", "story", "aside", "date", "link", "menu", "br", "em")
  expect pinned_fields("<{name} class=\"top lead\">A<box>B") == pinned_fields("<{name}>A<box>B")
}

test pinned_fields {
  "<box class=lead><headline>A</headline>B"  => "body headline A, site paragraph B"
  "<box class=top><para>A</para><title>B"    => "site headline B, body paragraph A"
  "<box class=lead><box class=top><para>A"   => "site paragraph A"
  "<box class=lead class=top><para>A"        => "body paragraph A"
  "<box class=lead><box></box>A"             => "site paragraph A"
  "<box class=lead><story><para>A"           => "story paragraph A"
  "<box class=top><aside>A"                  => "aside headline A"
  "<aside><box class=top><link>A"            => "site headline A"
  "<box class=lead><box><aside></box>A"      => "site paragraph A"
  "<box class=lead />A"                      => "body paragraph A"
  "<box class=lead>&#x200E;</box><para>A"    => "body paragraph A"
  "<head><box class=top>A"                   => "site headline A"
  "<head><summary><box class=top>A"          => "metadata paragraph A"
  "<head><title class=top><story></story>A"  => "body headline A"
  "<link><date class=pub>1 May 2027"         => "site date 2027-05-01"
  "<date class=pub>0</date><date>1 May 2027" => "body date 2027-05-01"
  "<box class=pub><date>1 May 2027"          => "body date 2027-05-01"
  "<head><title><date class=pub>1 May 2027"  => "title headline 1 May 2027"
}

test "a pinned paragraph gives its story one only where a guess would" {
  rest = "</story><headline>B"
  expect pinned_fields("<story><box class=lead>A</box>{rest}") == "site paragraph A"
  expect pinned_fields("<para class=lead>A</para><story><para class=lead>C{rest}")
    == "site paragraph A"
  expect pinned_fields("<story><aside><para class=lead>A</aside>{rest}")
    == "body headline B, site paragraph A"
  expect pinned_fields("<story><para class=top>A{rest}<para>C")
    == "site headline A, body paragraph C"
}

test "a date that's pinned before the head isn't settled until the head has ended" {
  start = "<date class=pub>1 May 2027</date><head><headline>A</headline><summary>B</summary>"
  expect pinned_fields("{start}<date>2027-01-08")
    == "metadata headline A, metadata date 2027-01-08, metadata paragraph B"
  expect outcome_of("{start}</head>{para}", SiteRules(date: ["pub"])).signal_at
    == "{start}</head>".size
}

test "no pin changes what a page declares" (seed: u32) {
  var rng = random.new(seed)
  lists = Lists { headline: ["top"], date: ["pub"], paragraph: ["lead"] }
  for _ in 0..10 {
    pieces = classed_page(edit rng, pinning_classes)
    page = pick(edit rng, ["", "<head>", "<date class=pub>1 May 2027<head>"]) + pieces.join("")
    found = download(page, Limits {}, edit rng, lists).0
    expect declared_in(found) == declared_in(outcome_in_one_chunk(page).found)
  }
}

fn declared_in(found: Teaser) -> Teaser {
  Teaser {
    headline: if found.headline?.source == :metadata { found.headline } else { none },
    date: if found.date?.source == :metadata { found.date } else { none },
    paragraph: if found.paragraph?.source == :metadata { found.paragraph } else { none },
  }
}
