// Fields whose text is split by other blocks.
import random { Rng }
import teaser { DateField, SiteRules, Teaser }
import ./helpers { brief_story, brief_teaser, only_paragraph, scan, story_day }
import ./pages { pick }

test "a teaser doesn't start after a block that splits its para" {
  block = each("<aside>Photo</aside>", "<menu>Share</menu>", "<box/>")
  expect scan("<para>It is not true {block} that the mayor took money.</para>")
    == only_paragraph("It is not true")
}

test "a para's own text may start after another block" {
  start = each(" <aside>Photo</aside>", "<box>LONDON</box>")
  expect scan("<para>{start}It is open.</para>") == only_paragraph("It is open.")
}

test "a date in a para's later block still counts" {
  expect scan("<para>It opened <box/> at dawn, as planned, on <date>8 Jan 2027</date></para>")
    == Teaser { ..only_paragraph("It opened"), date: DateField { day: story_day, source: :body } }
}

test "a para's later block gives its story no paragraph, though the first is all links" {
  start =
    "<story><para><link>It is not true</link><aside/> that the mayor took money.</para></story>"
  expect scan(start + brief_story) == brief_teaser
}

// README.md lists these limits.
test "a sentence can still lose its start, if its parts don't stand directly in one field" {
  start = each(
    "It is not true <aside/>",
    "<para><box>It is not true <aside/>",
    "<para><box>It is not true</box>",
    "<para>Not <box>",
    "<para>It is not true</para><para>",
    "<para>Not </box>",
    "<para>Not {"<box>".repeat(32)}{"</box>".repeat(32)}",
  )

  expect scan("{start}that the mayor took money.") == only_paragraph("that the mayor took money.")
}

test "a first block that's only a label costs its field the rest" {
  expect scan("<para>LONDON<box/>It is open.</para>") == only_paragraph("LONDON")
  expect scan("<para><date>8 Jan 2027</date><box/>It is open.</para>").paragraph is none
}

const fields: List<Text> = [
  "para", "summary", "headline", "title", "box class=top", "box class=lead",
]

// Markup that adds no text to the element that it's in, though most of it ends a block there.
fn interruptions(edit rng: Rng) -> Text {
  choices: List<Text> = [
    " ", "&#x200E;", "<em hidden>a</em>", "<box/>", "<story/>", "<menu>a</menu>",
    "<aside>a</aside>", "<aside><para>a</para></aside>", "<para> </para>",
  ]

  List.filled_by(rng.below(3), _ => pick(edit rng, choices)).join("")
}

// Whether a text that comes next is chosen. It's long enough to beat any other guess here.
fn is_next_text_chosen(start: Str) -> Bool {
  text = "that the mayor took money."
  found = scan(start + text, SiteRules(headline: ["top"], paragraph: ["lead"]))
  [found.headline, found.paragraph].any(field => (field?.text else "").ends_with(text))
}

// This knows what each text stands in because it wrote it, and not by reading any tag.
test "only a field's first text is chosen, and any text of another element can be" (seed: u32) {
  var rng = random.new(seed)
  for name in fields + ["box", "aside", "story"] {
    var start = ""
    for _ in 0..rng.below(3) {
      outer = pick(edit rng, ["para", "summary", "headline", "title", "box", "aside", "story"])
      start.add("<{outer}>{interruptions(edit rng)}")
    }

    start.add("<{name}>{interruptions(edit rng)}")
    expect is_next_text_chosen(start)

    inner = pick(edit rng, ["box", "aside", "menu", "para", "headline"])
    start.add("No{interruptions(edit rng)}<{inner}>{pick(edit rng, ["", "a"])}</{inner}>")
    expect is_next_text_chosen(start + interruptions(edit rng)) == not fields.has(name)
  }
}
