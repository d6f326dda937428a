// Texts that are shortened with the ellipsis off. tests/ellipsis.tests has it on.
import random
import teaser { Limits, TextField }
import unicode
import ./helpers { opening, outcome_of, scan }
import ./pages { messy_page }

test "each text is shortened to its own limit" {
  found = scan("<headline>Café crème</headline><para>{opening}", limits: Limits {
    headline: 4,
    paragraph: 61,
  })

  expect found.headline == TextField { text: "Caf", source: :body, is_shortened: true }
  expect found.paragraph == TextField { text: opening, source: :body }
}

test "a shortened text is within its limit, and is whole characters of the full one" (seed: u32) {
  var rng = random.new(seed)
  page = messy_page(edit rng)
  limit = rng.below(40)
  full = outcome_of(page, limits: Limits { headline: 10_000, paragraph: 10_000 }).found
  short = outcome_of(page, limits: Limits { headline: limit, paragraph: limit }).found
  for (full_field, short_field) in [
    (full.headline, short.headline),
    (full.paragraph, short.paragraph),
  ] {
    full_text = full_field?.text else ""
    short_text = short_field?.text else ""
    expect short_field?.source == full_field?.source
    expect short_text.size <= limit
    expect unicode.graphemes(full_text).list().starts_with(unicode.graphemes(short_text).list())
    expect (short_field?.is_shortened else false) == (short_text != full_text)
  }
}
