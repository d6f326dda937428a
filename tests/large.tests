// Sizes that the random pages never reach.
import teaser { Limits, Scanner, SiteRules, TextField }

fn paragraph_of(
  parts: [Text],
  limits: Limits = Limits {},
  rules: SiteRules = SiteRules(),
) -> TextField? {
  var scanner = Scanner(limits, rules)
  for part in parts { _ = scanner.feed(part) }
  scanner.finish().paragraph
}

test "hidden elements nest to any depth" {
  parts = ["<box hidden>", "<box>".repeat(70_000), "</box>".repeat(70_000), "secret</box>shown"]
  expect paragraph_of(parts) == TextField { text: "shown", source: :body }
}

test "asides nest to any depth" {
  parts = ["<story>", "<aside>".repeat(70_000), "</aside>".repeat(69_999), "caption"]
  expect paragraph_of(parts) == TextField { text: "caption", source: :aside }
}

test "a para counts at any depth, and reaches through 31 blocks inside it" {
  depth = each(31, 32)
  parts = ["<para>Four</para>", "<box>".repeat(70_000), "<para>", "<box>".repeat(depth), "Longer"]
  expect paragraph_of(parts)?.text == if depth == 31 { "Longer" } else { "Four" }
}

test "a para counts after any number of unclosed ones" {
  parts = ["<para>Four".repeat(each(1..100)), "<para>Longer"]
  expect paragraph_of(parts)?.text == "Longer"
}

test "a name, a value or a script can be of any size" {
  long = "x".repeat(1 << 20)
  markup =
    each("<{long} {long}>", "<box a=\"{long}\">", "<box a='{long}'>", "<script>{long}</script>")
  expect paragraph_of([markup, "shown"]) == TextField { text: "shown", source: :body }
}

test "an element can have any number of classes, of any length" {
  long = "x".repeat(64)
  rules = SiteRules(skip: [long], paragraph: ["lead"])
  others = each("a ".repeat(70_000), long.repeat(1 << 12), `" class="`.repeat(10_000))
  parts = ["<box class=\"{others} {long}\">secret</box>", "<box class=\"{others} lead\">shown"]
  expect paragraph_of(parts, rules: rules) == TextField { text: "shown", source: :site }
}

test "a pin reaches through 31 blocks inside it" {
  depth = each(31, 32)
  parts = ["<box>".repeat(70_000), "<box class=lead>", "<box>".repeat(depth), "Text"]
  source = paragraph_of(parts, rules: SiteRules(paragraph: ["lead"]))?.source
  expect source == if depth == 31 { :site } else { :body }
}

test "links far past the buffer's end still count against a paragraph" {
  start = "<para>{"語".repeat(100_000)}"
  expect paragraph_of([start])
    == TextField { text: "語".repeat(100), source: :body, is_shortened: true }
  expect paragraph_of([start, "<link>", "x".repeat(600_001)]) is none
}

test "a character that's larger than the limit is dropped whole" {
  parts = ["<para>ab", "\u{301}".repeat(10_000)]
  expect paragraph_of(parts) == TextField { text: "a", source: :body, is_shortened: true }
  expect paragraph_of(parts, Limits { paragraph: 0 })?.text == ""
}
