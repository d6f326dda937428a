// The examples in README.md of broken pages that go wrong with no report.
import teaser { SiteRules }
import ./helpers { scan }

test "these slips show text that was meant to be hidden" {
  page = each(
    `<box hiden>secret</box>`,
    `<mneu>secret</mneu>`,
    `<box class=ad/hidden>secret</box>`,
    `<box when=a>b hidden><para>secret</box>`,
    `<box a="b hidden c=d">secret</box>`,
    `<box a="b><script>say(">secret")</script>`,
    `<box a='b hidden c='d'>secret</box>`,
    `<script src=a.js/><menu><script></script>secret</menu>`,
    `<box hidden><menu></box>secret</menu>`,
    `<menu><box hidden></menu>secret</box>`,
    `<box hidden/>secret</box>`,
    `<box hidden a= to= /b/>secret</box>`,
  )

  expect (scan(page).paragraph?.text else "").starts_with("secret")
}

test "these slips show text that was meant to be skipped" {
  page = each(`<box class=ad/>secret</box>`, `<box a= class=ad>secret</box>`)
  expect scan(page, SiteRules(skip: ["ad"])).paragraph?.text == "secret"
}

test "these slips lose the story that follows" {
  story = "<story><para>The story</para></story>"
  slip = each(
    `<menu>Home`,
    `<img hidden src=a.png/>`,
    `<script src=a.js/>`,
    `<style>a</style >`,
    `<!-- note -->`,
    `<link to="/a>Home</link>`,
    `<link to='/a>Home</link>`,
    `<link to=/feed/>`,
  )

  expect scan(story).paragraph?.text == "The story"
  expect scan("{slip}{story}").paragraph is none
}

test "two stray quotes lose what's between them" {
  expect scan(`<box a="><story><para>The story</para></story>">`).paragraph is none
}

test "an aside that isn't closed lets other text beat the story" {
  expect scan("Welcome<aside>Ad<story><para>The story").paragraph?.text == "Welcome"
}

test "a story that's closed too soon loses its rest" {
  expect scan("<story>By Ann</story><para>The story</para></story>").paragraph?.text == "By Ann"
}

test "a stray closing tag in a declared field makes guesses of the later ones" {
  name = each("para", "box", "menu")
  page = "<head><summary>Sum</{name}></summary><headline>Declared</headline></head>"
  expect scan(page).headline?.source == :body
}

test "a space after an = lets an address hide its link" {
  expect scan("Read <link to= /a/hidden/b>the report</link> today.").paragraph?.text
    == "Read today."
}

test "a < before a letter swallows the text after it" {
  expect scan("<para>If a<b then stop</para>").paragraph?.text == "If a"
}
