// The examples in README.md of broken pages that go wrong with no report.
import teaser { Scanner, SiteRules }
import ./examples

fn unreported_paragraph(page: Str, rules: SiteRules = SiteRules()) -> Text? {
  var scanner = Scanner(rules: rules)
  _ = scanner.feed(page)
  expect not scanner.is_given_up
  scanner.finish().paragraph?.text
}

test "these slips show text that was meant to be hidden" {
  page = each(
    `<box hiden>secret</box>`,
    `<mneu>secret</mneu>`,
    `<box class=ad/hidden>secret</box>`,
    `<box when=a>b hidden><para>secret</box>`,
    `<box a="b hidden c=d">secret</box>`,
    `<box a="b><script>say(">secret")</script>`,
    `<box a='b hidden c='d'>secret</box>`,
    `<script src=a.js/><menu><script></script>secret</menu>`,
    `<box hidden><menu></box>secret</menu>`,
    `<menu><box hidden></menu>secret</box>`,
    `<box hidden/>secret</box>`,
    `<box hidden a= to= /b/>secret</box>`,
  )

  expect (unreported_paragraph(page) else "").starts_with("secret")
}

test "these slips show text that was meant to be skipped" {
  page = each(`<box class=ad/>secret</box>`, `<box a= class=ad>secret</box>`)
  expect unreported_paragraph(page, SiteRules(skip: ["ad"])) == "secret"
}

test "these slips lose the story that follows" {
  story = "<story><para>The story</para></story>"
  slip = each(
    `<menu>Home`,
    `<img hidden src=a.png/>`,
    `<script src=a.js/>`,
    `<style>a</style >`,
    `<!-- note -->`,
    `<link to="/a>Home</link>`,
    `<link to='/a>Home</link>`,
    `<link to=/feed/>`,
  )

  expect unreported_paragraph(story) == "The story"
  expect unreported_paragraph("{slip}{story}") is none
}

test "two stray quotes lose what's between them" {
  expect unreported_paragraph(`<box a="><story><para>The story</para></story>">`) is none
}

test "an aside that isn't closed lets other text beat the story" {
  expect unreported_paragraph("Welcome<aside>Ad<story><para>The story") == "Welcome"
}

test "a story that's closed too soon loses its rest" {
  expect unreported_paragraph("<story>By Ann</story><para>The story</para></story>") == "By Ann"
}

test "a stray closing tag in a declared field makes guesses of the later ones" {
  name = each("para", "box", "menu")
  page = "<head><summary>Sum</{name}></summary><headline>Declared</headline></head>"
  expect examples.scan(page).headline?.source == :body
}

test "a space after an = lets an address hide its link" {
  expect unreported_paragraph("Read <link to= /a/hidden/b>the report</link> today.")
    == "Read today."
}

test "a < before a letter swallows the text after it" {
  expect unreported_paragraph("<para>If a<b then stop</para>") == "If a"
}
