// Text in a script, a menu, or a hidden or skipped element is never chosen. These tests know which
// text that is because they wrote it.
import random { Rng }
import teaser { Limits }
import ./helpers { nothing, only_paragraph, opening, outcome_in_one_chunk, scan }
import ./model { Lists }
import ./pages {
  class_attribute, classed_page, download, pick, pinning_classes, rules_of, tempting_fields,
  visible_page, with_pins,
}

test "a menu, a script or a hidden block isn't chosen even when there's nothing else" {
  inside = "<headline>Headline</headline><date>2027-01-08</date><para>{opening}</para>"
  (open, close) =
    each(("menu", "menu"), ("script", "script"), ("story hidden", "story"), ("head hidden", "head"))
  expect scan("<{open}>{inside}</{close}>") == nothing
}

test "inline tags and hidden elements don't break a block" {
  page = "<para> Fish <link>&amp;</link> <em>chi</em><box hidden>x</box>ps<br>to\n go </para>"
  expect scan(page) == only_paragraph("Fish & chips to go")
}

// Well-formed markup that's full of tempting text, and of tags that only look like its end.
fn bait(edit rng: Rng, depth: Int) -> Text {
  var markup = ""
  for _ in 0..1 + rng.below(5) {
    if depth > 0 and rng.below(2) == 0 {
      name = pick(edit rng, ["menu", "box", "story", "head", "advertisement", "link", "MENU"])
      attributes = pick(edit rng, [
        "",
        " hidden",
        ` to="/a/"`,
        ` a="</box></menu>" b="/>"`,
        ` a='"</box></menu>"/>'`,
      ])
      markup.add("<{name}{attributes}>{bait(edit rng, depth - 1)}</{name}>")
    } else {
      markup.add(pick(edit rng, [
        tempting_fields,
        tempting_fields,
        "<menu/><box/><br>",
        `a "quote`,
        "1 < 2 > 0",
        "<script></menu></box></script>",
        "<style></box></menu></style>",
        "<! </menu></box> !>",
      ]))
    }
  }

  markup
}

test "what's in a menu, a script or a hidden block makes no difference" (seed: u32) {
  var rng = random.new(seed), empty = "", filled = ""
  for piece in visible_page(edit rng) {
    if rng.below(8) == 0 {
      (open, close, inside) = match rng.below(5) {
        0 => ("<menu>", "</menu>", bait(edit rng, 3))
        1 => ("<box hidden>", "</box>", bait(edit rng, 3))
        2 => ("<advertisement hidden>", "</advertisement>", bait(edit rng, 3))
        3 => ("<script>", "</script>", bait(edit rng, 3).replace("</script>", "</scripts>"))
        else => ("<!", "!>", bait(edit rng, 3).replace("!>", "! >"))
      }

      empty.add("{open}{close}")
      filled.add("{open}{inside}{close}")
    }

    empty.add(piece)
    filled.add(piece)
  }

  expect download(filled, Limits {}, edit rng).0 == outcome_in_one_chunk(empty).found
}

test "no pin brings out what's in a menu, a script, or a hidden or skipped element" (seed: u32) {
  var rng = random.new(seed), empty = "", filled = ""
  lists = Lists { skip: ["ad"], headline: ["top"], date: ["pub"], paragraph: ["lead"] }
  for piece in classed_page(edit rng, pinning_classes) {
    if rng.below(8) == 0 {
      start = pick(edit rng, ["menu", "script", "box hidden", "box class=ad", "story class=ad"])
      name = start.cut(' ').0
      open = "<{start}{class_attribute(edit rng, pick(edit rng, pinning_classes))}>"
      var inside = with_pins(bait(edit rng, 3))
      if name == "script" { inside = inside.replace("</script>", "</scripts>") }
      empty.add("{open}</{name}>")
      filled.add("{open}{inside}</{name}>")
    }

    empty.add(piece)
    filled.add(piece)
  }

  expect download(filled, Limits {}, edit rng, lists).0
    == outcome_in_one_chunk(empty, rules_of(lists)).found
}

// Each of these is a slip away from `to="/a/"` or `wide`.
const broken_attributes: List<Text> = [
  "to=/a/", "to= /a/", "to=a=/", "to=/", "to=", "wide/ ", "/ wide",
]

const stray_quotes: List<Text> = [`to="/a/`, `to="/a/""`, `to=""/a/"`, `size="5" wide"`]
const stray_closing_quotes: List<Text> = [`to=/a/"`, `"`]

// Adds a tag whose attributes may be broken, and which may lack its > or one quote.
fn add_broken_tag(edit page: Text, edit rng: Rng, name: Str, quote: Str, is_hidden: Bool = false) {
  var attributes = List.filled_by(rng.below(3), _ => {
    if rng.below(3) == 0 { `to="/a/"` } else { pick(edit rng, broken_attributes) }
  })

  // A stray closing quote would mend an open one, and no reader can tell <a b="c><d e"> from a tag
  // that was meant.
  if rng.below(3) == 0 {
    may_be_open = page.count(`"`) % 2 == 1 or page.contains("'")
    choices = if may_be_open { stray_quotes } else { stray_quotes + stray_closing_quotes }
    attributes.insert(rng.below(attributes.size + 1), pick(edit rng, choices))
  }

  // README.md lists the slip of a hidden between a lost ' and the next one in its tag.
  if is_hidden {
    at = if quote == "'" { rng.below(2) * attributes.size } else { rng.below(attributes.size + 1) }
    attributes.insert(at, "hidden")
  }

  page.add("<{name}")
  for attribute in attributes { page.add(" " + attribute.replace(`"`, quote)) }
  if ends_in_free_slash(attributes) { page.add(" ") }
  page.add(pick(edit rng, [">", ">", ">", "", " ", "/"]))
}

// In `to= to= /a/`, the second `to=` is a value, so a > straight after would empty the element.
fn ends_in_free_slash(attributes: [Text]) -> Bool {
  if attributes.last() != "to= /a/" { return false }
  lacking_values =
    attributes[..attributes.size - 1].split_where(it => it != "to=").last() else never
  lacking_values.size % 2 == 1
}

test "a broken tag doesn't reveal a menu, a script or a hidden block" (seed: u32) {
  var rng = random.new(seed)
  expected = scan("<para>Shown</para>")
  quote = each(`"`, "'")
  for _ in 0..50 {
    var page = "<para>Shown</para>"
    name = pick(edit rng, ["menu", "script", "style", "box", "advertisement"])
    if rng.below(2) == 0 { add_broken_tag(edit page, edit rng, "em", quote) }
    add_broken_tag(edit page, edit rng, name, quote, is_hidden: name is "box" | "advertisement")
    if name is "script" | "style" {
      page.add("<em>{bait(edit rng, 2)}".replace("</{name}>", "</{name}s>"))
    } else if rng.below(2) == 0 {
      add_broken_tag(edit page, edit rng, "em", quote)
      add_broken_tag(edit page, edit rng, name, quote)
      page.add("<em>{bait(edit rng, 2)}</{name}>")
    } else {
      page.add("<em>{bait(edit rng, 2)}")
    }

    page.add("{tempting_fields}</{name}>")
    found = download(page, Limits {}, edit rng).0
    if found != expected { trace(page) }
    expect found == expected
  }
}
