// Well-formed pages. These tests know what encloses each text because they put it there, and not by
// reading any tag.
import random { Rng }
import teaser { Limits, Source, TextField }
import ./helpers { opening }
import ./pages { download, pick }

// As a paragraph, this beats `opening` only if that's loose text.
const rival = "Engineers replaced all of the old cables."

// Elements that may hold others, but no text.
fn blanks(edit rng: Rng, names: [Text], depth: Int = 3) -> Text {
  var markup = ""
  for _ in 0..min(rng.below(3), depth) {
    name = pick(edit rng, names + ["menu"])
    markup.add("<{name}>{blanks(edit rng, names, depth - 1)}</{name}>")
  }

  markup
}

// The path lists the elements around the markup, from the outermost in.
fn wrapped(edit rng: Rng, markup: Str, path: [Text], names: [Text]) -> Text {
  var page = "{markup}"
  for name in reverse path {
    page = "<{name}>{blanks(edit rng, names)}{page}{blanks(edit rng, names)}</{name}>"
  }

  page
}

test "a text counts as what encloses it, whatever has opened and closed beside it" (seed: u32) {
  var rng = random.new(seed)
  names: List<Text> = ["headline", "title", "para", "summary", "story", "aside", "box", "em"]
  for _ in 0..10 {
    path = List.filled_by(rng.below(8), _ => pick(edit rng, names))
    page = wrapped(edit rng, "<para>{rival}</para>{opening}", path, names)
    nearest = path.last_where(name => name is not "aside" | "box" | "em") else "story"
    source: Source = if path.has("aside") {
      :aside
    } else if path.has("story") {
      :story
    } else {
      :body
    }

    found = download(page, Limits {}, edit rng).0
    paragraph = if nearest is "para" | "summary" { opening } else { rival }
    expect found.paragraph == TextField { text: paragraph, source }
    if nearest is "headline" | "title" {
      expect found.headline == TextField { text: opening, source }
    } else {
      expect found.headline is none
    }
  }
}

test "what the head declares is chosen, however each field is laid out inside" (seed: u32) {
  var rng = random.new(seed)
  names: List<Text> = ["box", "para", "em"]
  headline_path = List.filled_by(rng.below(3), _ => pick(edit rng, names))
  summary_path = List.filled_by(rng.below(3), _ => pick(edit rng, names))
  var fields: List<Text> = [
    wrapped(edit rng, "A", ["headline"] + headline_path, names),
    wrapped(edit rng, "B", ["summary"] + summary_path, names),
    wrapped(edit rng, "C", ["title"], names),
    "<date>2027-01-08</date>",
  ]
  rng.shuffle(edit fields)

  story = "<story><headline>{rival}</headline><date>2020-02-02</date><para>{opening}</para></story>"
  found = download("<head>{fields.join("")}</head>{story}", Limits {}, edit rng).0
  expect found.headline == TextField { text: "A", source: :metadata }
  expect found.paragraph == TextField { text: "B", source: :metadata }
  expect found.date.map(it => "{it.day}, {it.source.name}") == "2027-01-08, metadata"
}
