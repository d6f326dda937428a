// How a page's fields are chosen. Each other subject has its own file in tests/.
import ./tests/helpers { fields, nothing, only_paragraph, opening, outcome_in_one_chunk, scan }

const longer =
  "Engineers replaced all of the cables, and most of the deck, at twice the planned cost."

fn headline(page: Str) -> Text { shown(scan(page).headline) }
fn paragraph(page: Str) -> Text { shown(scan(page).paragraph) }
fn shown(field: TextField?) -> Text { field.map(it => "{it.source.name}: {it.text}") else "none" }

fn date(page: Str) -> Text {
  scan(page).date.map(it => "{it.source.name}: {it.day}") else "none"
}

expect scan("") == nothing

test "declared metadata beats the best guesses, however short it is" {
  page = """
    <head><title>Window</title><headline>A</headline><date>2027-01-08</date><summary>B</summary></head>
    <story><headline>Harbor bridge reopens</headline><date>2020-02-02</date><para>{opening}</para></story>
    """
  expect headline(page) == "metadata: A"
  expect date(page) == "metadata: 2027-01-08"
  expect paragraph(page) == "metadata: B"
}

test "empty or invalid metadata leaves the field to the guesses" {
  page = "<head><headline>&nbsp;</headline><date>2027-02-30</date></head><headline>A</headline><date>1 May 2027</date>"
  expect headline(page) == "body: A" and date(page) == "body: 2027-05-01"
}

test "only the head at the top declares anything" {
  expect headline("<box/><head><headline>A</headline></head>") == "body: A"
  expect headline("<head><box><headline>A</headline>") == "body: A"
  expect date("<head><summary>Built on <date>1 May 1932</date></summary></head>") == "none"
  expect paragraph("<head>stray text</head>") == "none"
}

test "a block inside a declared field doesn't end the head" {
  page = "<head><summary><para>B</para></summary><date>2027-01-08</date></head>"
    + "<story><date>2020-02-02</date><para>{opening}</para></story>"
  expect paragraph(page) == "metadata: B"
  expect date(page) == "metadata: 2027-01-08"
}

test "a declared field gives its first block" {
  expect fields("<head><summary><para>One</para><para>Two and more</para></summary></head>")
    == "metadata paragraph One"
}

test "a story or an aside is never declared, though a field and the head are left open" {
  name = each("story", "aside")
  expect paragraph("<head><summary><{name}><para>A") == "{name}: A"
}

test "the enclosing tags rank the guesses" {
  aside = "<aside><story><headline>From the sidebar</headline></story></aside>"
  body = "<headline>Gazette</headline>"
  title = "<head><title>Bridge | Gazette</title></head>"
  expect headline(aside) == "aside: From the sidebar"
  expect headline(aside + body) == "body: Gazette"
  expect headline(title + aside + body) == "title: Bridge | Gazette"
  expect headline(title + aside + body + "<story><headline>Bridge") == "story: Bridge"
}

test "the opening paragraph beats a byline, a caption, a list of links and a longer paragraph" {
  page = """
    <story>
      <para>By Ann Lee</para>
      <box>{longer}</box>
      <para>See also: <link>{longer}</link></para>
      <para>{opening}</para>
      <para>{longer}</para>
    </story>
    """
  expect paragraph(page) == "story: {opening}"
}

test "a headline or a paragraph goes on through a block inside it" {
  expect headline("<headline><box>Bridge reopens</box></headline>") == "body: Bridge reopens"
  expect headline("<headline><menu>Share</menu>Bridge reopens</headline>") == "body: Bridge reopens"
  expect headline("<headline<head</head>>") == "body: >"
  expect paragraph("<para><aside><para>Photo</para></aside>{opening}</para><para>{longer}</para>")
    == "body: {opening}"
}

test "a headline that isn't closed ends with what's around it, and doesn't reach into a story" {
  start = each("<box><headline>Gazette</box>", "<headline>Gazette<story>")
  expect headline(start + opening) == "body: Gazette"
}

test "a stray closing tag ends a field, but no story or aside" {
  (name, stray) = each(("story", "aside"), ("aside", "story"))
  expect fields("<{name}><headline>Bridge</{stray}>It is open.")
    == "{name} headline Bridge, {name} paragraph It is open."
}

test "a page's own date beats one in a link, and a dateline isn't a paragraph" {
  page = "<link><date>2020-02-02</date></link><para>On <date>Jan 8, 2027</date></para>"
  expect date(page) == "body: 2027-01-08" and paragraph(page) == "none"
}

test "a link can span blocks, and links don't nest" {
  expect scan("<link><para>One</para><para>Two more</para></link><para>Hi</para>")
    == only_paragraph("Hi")
  expect scan("<para><link><link>It</link> is open.</link></para>") == only_paragraph("It is open.")
}

test "a date that only holds a link isn't linked" {
  expect fields("<date><link>8 Jan 2027</link></date><date>2020-02-02</date>")
    == "body date 2027-01-08"
}

test "nothing counts after a story that had a paragraph" {
  expect paragraph("<story><para>Brief.</para></story><story><para>{opening}") == "story: Brief."
  expect paragraph("<story></story><story><para>{opening}") == "story: {opening}"
  expect paragraph("<story><story>A</story><para>{opening}") == "story: {opening}"
}

test "the download can be cut off anywhere" {
  page = "<head><title>Café &amp; 語</title></head><!a!><menu a=\"b\">x</menu><script>y</script>"
    + "<story><box hidden>z</box><date>8 Jan 2027</date><para>&#x1F980;<link>é</link><br/></story>"
  for size in 0..=page.size {
    headline = outcome_in_one_chunk(page.bytes[..size]).found.headline?.text else ""
    if page.bytes[..size].contains("語") { expect headline == "Café & 語" }
  }
}
