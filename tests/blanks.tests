// Blocks that show nothing. These tests know which those are because they wrote them.
import random { Rng }
import teaser { Limits, TextField }
import ./helpers { brief_story, brief_teaser, full_story, full_teaser, scan }
import ./model { is_invisible_mark, mark_ranges }
import ./pages { download, pick, visible_page }

test "a declared field that shows nothing leaves it to the story" {
  head = "<head><headline>&#x200E;</headline><summary>&#x202B; &#x202C;</summary></head>"
  expect scan(head + full_story) == full_teaser
}

test "a story whose only paragraph shows nothing doesn't end the page" {
  expect scan("<story><para>&#x200F;</para></story>{full_story}") == full_teaser
}

test "a text that shows something keeps its marks, even if only they fit" {
  page = "<head><headline>&#x200F;Bridge</headline></head>{full_story}"
  expect scan(page).headline == TextField { text: "\u{200F}Bridge", source: :metadata }
  expect scan(page, limits: Limits { headline: 3 }).headline
    == TextField { text: "\u{200F}", source: :metadata, is_shortened: true }
}

// Spaces and marks, written plainly or as escapes, with tags that don't end a block between them.
fn blank_text(edit rng: Rng) -> Text {
  var text = ""
  for _ in 0..1 + rng.below(20) {
    (first, last) = mark_ranges[rng.below(mark_ranges.size)]
    code = first + rng.below(last - first + 1)
    mark = Char.of(u32(code)) else never
    text.add(pick(edit rng, ["{mark}", "&#{code};", "&#x{code.hex(4)};"]))
    text.add(pick(edit rng, ["", "", "", " ", "\n", "&nbsp;", "\u{200B}", "<br>", "<em>"]))
  }

  text
}

test "a block of spaces and marks counts as an empty one, wherever it stands" (seed: u32) {
  var rng = random.new(seed), empty = "", filled = ""
  for piece in visible_page(edit rng) {
    empty.add(piece)
    filled.add(piece)
    if rng.below(4) == 0 {
      name = pick(edit rng, ["headline", "title", "summary", "para", "box", "story", "aside"])
      empty.add("<{name}></{name}>")
      filled.add("<{name}>{blank_text(edit rng)}</{name}>")
    }
  }

  limits = Limits { headline: rng.below(30), paragraph: rng.below(100) }
  expect download(filled, limits, edit rng).0 == download(empty, limits, edit rng).0
}

test "one letter among the marks makes a candidate, though it's far past the limits" (seed: u32) {
  var rng = random.new(seed)
  letter = pick(edit rng, ["a", "é", "語", "🦀", "&amp;", "\u{61B}", "\u{2010}"])
  text = "{blank_text(edit rng)}{letter}{blank_text(edit rng)}"
  page = "<head><headline>{text}</headline></head><story><para>{text}</para></story>"
    + "<story><date>2027-01-08</date>"
  limit = each(0, 3, 1000)
  found = download(page, Limits { headline: limit, paragraph: limit }, edit rng).0
  expect found.headline?.source == :metadata and found.paragraph?.source == :story
  expect found.date is none
}

test "of the characters around the marks, each that isn't a space is still a text" {
  var rng = random.new(1)
  for (from, to) in [(0x600, 0x680), (0x200C, 0x2028), (0x202A, 0x202F), (0x2060, 0x2100)] {
    for code in from..to {
      char = Char.of(u32(code)) else never
      found = download("<para>{char}", Limits {}, edit rng).0.paragraph
      expected = TextField { text: "{char}", source: :body }
      if is_invisible_mark(char) { expect found is none } else { expect found == expected }
    }
  }
}

test "a declared headline of one invisible mark doesn't beat the story's" {
  code = each(
    0x34F,
    0x115F,
    0x1160,
    0x17B4,
    0x17B5,
    0x180B,
    0x180F,
    0x206A,
    0x206F,
    0x3164,
    0xFE00,
    0xFE0F,
    0xFFA0,
    0xFFF0,
    0xFFF8,
    0x1BCA0,
    0x1BCA3,
    0x1D173,
    0x1D17A,
    0xE0000,
    0xE0FFF,
  )

  mark = each("{Char.of(u32(code)) else never}", "&#{code};", "&#x{code.hex(4)};")
  expect scan("<head><headline>{mark}</headline></head>{brief_story}") == brief_teaser
}

test "an emoji keeps its variation selector" {
  expect scan("<head><headline>&#x2764;&#xFE0F;</headline></head>{brief_story}").headline
    == TextField { text: "\u{2764}\u{FE0F}", source: :metadata }
}
