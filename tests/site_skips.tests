// Elements that a site's rules skip by their classes.
import random
import teaser { SiteRules, Teaser, TextField }
import ./helpers {
  Outcome, full_fields, full_story, full_teaser, long_opening, nothing, outcome_in_one_chunk,
  outcome_of, scan,
}
import ./model { Lists }
import ./pages {
  class_attribute, classed_page, pick, pinning_classes, rules_of, site_lists, spoiled,
  with_attributes,
}

const byline = "By our transport correspondent, with reporting from the harbor desk"

fn with_byline(attributes: Str) -> Teaser {
  page = full_story.replace("<para>", "<para {attributes}>{byline}</para><para>")
  scan(page, SiteRules(skip: ["byline"]))
}

test "a byline is skipped by its class" {
  attributes =
    each(`class="meta byline"`, `CLASS=byline`, `class = "byline"`, `class="meta" class="byline"`)
  expect with_byline(attributes) == full_teaser
}

test "what only looks like the class skips nothing" {
  attributes = each(
    `class="bylines"`,
    `class="Byline"`,
    `data-class="byline"`,
    `title="class=byline"`,
    `to=/class=byline`,
  )

  expect with_byline(attributes).paragraph == TextField { text: byline, source: :story }
}

test "what follows an attribute's = and a space is its value, and gives no class" {
  found = scan("<box a= class=ad>Shown</box>", SiteRules(skip: ["ad"]))
  expect found.paragraph == TextField { text: "Shown", source: :body }
}

test "a skipped story doesn't end the page" {
  needed = `<story class="promo"><para>Subscribe now</para></story><story>` + full_fields
  expect outcome_of("{needed}</story>", SiteRules(skip: ["promo"]))
    == Outcome { found: full_teaser, signal_at: needed.size }
  expect scan("{needed}</story>", SiteRules())
    == Teaser { ..nothing, paragraph: TextField { text: "Subscribe now", source: :story } }
}

test "a class is skipped in the head too" {
  page = "<head><headline class=ad>A</headline><date class=ad>2020-02-02</date></head>"
  expect scan(page, SiteRules(skip: ["ad"])) == nothing
}

test "the text on either side of a skipped element joins up" {
  element = each(
    "<box class=ad><box>x</box>y</box>",
    "<menu class=ad>x</menu>",
    "<box class=ad<em>x</box>",
    "<box class=ad />",
    "<br class=ad>",
    "</em class=ad>",
  )

  expect scan("<para>a{element}b", SiteRules(skip: ["ad"])).paragraph?.text == "ab"
}

test "a skipped element whose name is too long gives the page up" {
  tag = "<{"x".repeat(33)} class=ad>"
  expect outcome_of("{tag}<para>{long_opening}</para>", SiteRules(skip: ["ad"]))
    == Outcome { found: nothing, signal_at: tag.size, is_given_up: true }
}

// This leaves out the signal, whose place depends on how the tags are spelled.
fn teaser_and_given_up(page: [u8], lists: Lists) -> (Teaser, Bool) {
  outcome = outcome_in_one_chunk(page, rules_of(lists))
  (outcome.found, outcome.is_given_up)
}

test "skipping a class is the same as writing hidden on each element that has it" (seed: u32) {
  var rng = random.new(seed)
  others: List<Text> = ["<menu>", "<script>", "<em/>", "<box ", "<{"x".repeat(33)}>"]
  for _ in 0..5 {
    var skipped = List<Text>(), hidden = List<Text>()
    for usual in classed_page(edit rng, pinning_classes) {
      piece = if rng.below(40) == 0 { pick(edit rng, others) } else { usual }
      class = if rng.below(6) == 0 { class_attribute(edit rng, "ad") } else { "" }
      skipped.push(with_attributes(piece, class))
      hidden.push(with_attributes(piece, if class == "" { "" } else { " hidden{class}" }))
    }

    lists = site_lists(edit rng)
    (with_skip, without_skip) = (Lists { ..lists, skip: ["ad"] }, Lists { ..lists, skip: [] })
    expect teaser_and_given_up(skipped.join(""), with_skip)
      == teaser_and_given_up(hidden.join(""), without_skip)

    // Both pages are broken in the same places.
    var twin = copy rng
    expect teaser_and_given_up(spoiled(skipped, edit rng), with_skip)
      == teaser_and_given_up(spoiled(hidden, edit twin), without_skip)
  }
}
