import ./tests/helpers { full_story, full_teaser, nothing, opening, scan }

const longer =
  "Engineers replaced all of the cables, and most of the deck, at twice the planned cost."

fn headline(page: Str) -> Text { shown(scan(page).headline) }
fn paragraph(page: Str) -> Text { shown(scan(page).paragraph) }
fn shown(field: TextField?) -> Text { field.map(it => "{it.source.name}: {it.text}") else "none" }

fn date(page: Str) -> Text {
  scan(page).date.map(it => "{it.source.name}: {it.day}") else "none"
}

expect scan("") == nothing

test "declared metadata beats the best guesses, however short it is" {
  page = """
    <head><title>Window</title><headline>A</headline><date>2027-01-08</date><summary>B</summary></head>
    <story><headline>Harbor bridge reopens</headline><date>2020-02-02</date><para>{opening}</para></story>
    """
  expect headline(page) == "metadata: A"
  expect date(page) == "metadata: 2027-01-08"
  expect paragraph(page) == "metadata: B"
}

test "empty or invalid metadata leaves the field to the guesses" {
  page = "<head><headline>&nbsp;</headline><date>2027-02-30</date></head><headline>A</headline><date>1 May 2027</date>"
  expect headline(page) == "body: A" and date(page) == "body: 2027-05-01"
}

test "a declared field that shows nothing leaves it to the story" {
  head = "<head><headline>&#x200E;</headline><summary>&#x202B; &#x202C;</summary></head>"
  expect scan(head + full_story) == full_teaser
}

test "a story whose only paragraph shows nothing doesn't end the page" {
  expect scan("<story><para>&#x200F;</para></story>{full_story}") == full_teaser
}

test "a text that shows something keeps its marks, even if only they fit" {
  page = "<head><headline>&#x200F;Bridge</headline></head>{full_story}"
  expect scan(page).headline == TextField { text: "\u{200F}Bridge", source: :metadata }
  expect scan(page, limits: Limits { headline: 3 }).headline
    == TextField { text: "\u{200F}", source: :metadata, is_shortened: true }
}

test "only the head at the top declares anything" {
  expect headline("<box/><head><headline>A</headline></head>") == "body: A"
  expect headline("<head><box><headline>A</headline>") == "body: A"
  expect date("<head><summary>Built on <date>1 May 1932</date></summary></head>") == "none"
  expect paragraph("<head>stray text</head>") == "none"
}

test "a block inside a declared field doesn't end the head" {
  page = "<head><summary><para>B</para></summary><date>2027-01-08</date></head>"
    + "<story><date>2020-02-02</date><para>{opening}</para></story>"
  expect paragraph(page) == "metadata: B"
  expect date(page) == "metadata: 2027-01-08"
}

test "a story or an aside is never declared, though a field and the head are left open" {
  name = each("story", "aside")
  expect paragraph("<head><summary><{name}><para>A") == "{name}: A"
}

test "the enclosing tags rank the guesses" {
  aside = "<aside><story><headline>From the sidebar</headline></story></aside>"
  body = "<headline>Gazette</headline>"
  title = "<head><title>Bridge | Gazette</title></head>"
  expect headline(aside) == "aside: From the sidebar"
  expect headline(aside + body) == "body: Gazette"
  expect headline(title + aside + body) == "title: Bridge | Gazette"
  expect headline(title + aside + body + "<story><headline>Bridge") == "story: Bridge"
}

test "the opening paragraph beats a byline, a caption, a list of links and a longer paragraph" {
  page = """
    <story>
      <para>By Ann Lee</para>
      <box>{longer}</box>
      <para>See also: <link>{longer}</link></para>
      <para>{opening}</para>
      <para>{longer}</para>
    </story>
    """
  expect paragraph(page) == "story: {opening}"
}

test "inline tags and hidden elements don't break a block" {
  page = "<para> Fish <link>&amp;</link> <em>chi</em><box hidden>x</box>ps<br>to\n go </para>"
  expect paragraph(page) == "body: Fish & chips to go"
}

test "a value without quotes doesn't hide its element" {
  expect paragraph("<para>Read <link to=/a/hidden/b>the report</link> today.</para>")
    == "body: Read the report today."
  expect paragraph("<para class=hidden>Shown</para>") == "body: Shown"
}

test "hidden still hides after a space or a quote, and before an =" {
  page = "<box a=b hidden>One</box><box a= hidden>Two</box>"
    + `<box a="b"hidden>Three</box><box hidden=hidden>Four</box>`
  expect scan(page) == nothing
}

test "a headline or a paragraph goes on through a block inside it" {
  expect headline("<headline><box>Bridge reopens</box></headline>") == "body: Bridge reopens"
  expect headline("<headline><menu>Share</menu>Bridge reopens</headline>") == "body: Bridge reopens"
  expect headline("<headline<head</head>>") == "body: >"
  expect paragraph("<para><aside><para>Photo</para></aside>{opening}</para><para>{longer}</para>")
    == "body: {opening}"
}

test "a headline that isn't closed ends with what's around it, and doesn't reach into a story" {
  start = each("<box><headline>Gazette</box>", "<headline>Gazette<story>")
  expect headline(start + opening) == "body: Gazette"
}

test "an empty element doesn't take in what follows it" {
  expect scan(`<link to="/feed"/><aside/>` + full_story) == full_teaser
  expect paragraph("<story/><para>Shown</para>") == "body: Shown"
}

test "a page's own date beats one in a link, and a dateline isn't a paragraph" {
  page = "<link><date>2020-02-02</date></link><para>On <date>Jan 8, 2027</date></para>"
  expect date(page) == "body: 2027-01-08" and paragraph(page) == "none"
}

test "nothing counts after a story that had a paragraph" {
  expect paragraph("<story><para>Brief.</para></story><story><para>{opening}") == "story: Brief."
  expect paragraph("<story></story><story><para>{opening}") == "story: {opening}"
  expect paragraph("<story><story>A</story><para>{opening}") == "story: {opening}"
}

test "a menu, a script or a hidden block isn't chosen even when there's nothing else" {
  fields = "<headline>Headline</headline><date>2027-01-08</date><para>{opening}</para>"
  (open, close) =
    each(("menu", "menu"), ("script", "script"), ("story hidden", "story"), ("head hidden", "head"))
  expect scan("<{open}>{fields}</{close}>") == scan("")
}

test "each text is shortened to its own limit" {
  teaser = scan("<headline>Café crème</headline><para>{opening}", limits: Limits {
    headline: 4,
    paragraph: 61,
  })

  expect teaser.headline == TextField { text: "Caf", source: :body, is_shortened: true }
  expect teaser.paragraph == TextField { text: opening, source: :body }
}
