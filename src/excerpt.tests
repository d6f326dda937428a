fn excerpt_of(limit: Size, pieces: [Str]) -> Excerpt {
  proved require every piece in pieces { is_clean(piece) }

  var excerpt = Excerpt(limit)
  for piece in pieces { excerpt.add(piece) }
  excerpt
}

test "spaces merge between pieces, and are dropped at the ends" {
  excerpt = excerpt_of(20, [" ", " one ", " ", " two", "", "fold ", " "])
  expect excerpt.text() == "one twofold" and excerpt.size == 11
}

test "a text that just fits isn't shortened" {
  expect not excerpt_of(4, ["caf", "e "]).is_shortened()
  expect excerpt_of(5, ["café"]).text() == "café"
  expect excerpt_of(4, ["café"]).is_shortened()
}

test "a shortened text doesn't end in a space" { expect excerpt_of(4, ["one two"]).text() == "one" }

test "a cleared excerpt forgets its text and its space" {
  var excerpt = excerpt_of(9, ["something "])
  excerpt.clear()
  excerpt.add("new")
  expect excerpt.text() == "new"
}

// Each of these is one character to a reader, whichever others stand beside it.
const characters: List<Text> = [
  "a",
  "é",
  "語",
  "🦀",
  "e\u{301}",
  "🇳🇿",
  "👍🏽",
  "👩\u{200D}👩\u{200D}👧",
]

test "a text is cut after the last whole character that fits" (choices: List<u8>, limit: u8) {
  var excerpt = Excerpt(limit % 64), whole = "", fitting = ""
  for choice in choices {
    character = characters[choice % 8]
    excerpt.add(character)
    whole.add(character)
    if whole.size <= limit % 64 { fitting = whole }
  }

  expect excerpt.text() == fitting
  expect excerpt.is_shortened() == (fitting != whole)
}

// Code points that join what's before or after them: marks, joiners, halves of flags, Hangul's
// parts, a Devanagari conjunct's, and an Arabic sign that comes before its number.
const joining =
  "a \u{301}\u{200D}\u{FE0F}👩🏽🇳\u{1100}\u{1161}\u{11A8}한क\u{94D}\u{93F}\u{600}\u{E0067}"

test "the little that's kept past the limit is enough to find the character's end" (
  choices: List<u8>,
) {
  chars = joining.char_list()
  pieces = choices.first_items(12).map(choice => "{chars[choice % chars.size]}")
  whole = pieces.join("").words().list().join(" ")
  for limit in 0..=whole.size {
    var excerpt = Excerpt(limit), fitting = ""
    for piece in pieces { excerpt.add(piece) }
    for character in unicode.graphemes(whole) {
      if fitting.size + character.size > limit { break }
      fitting.add(character)
    }

    expect excerpt.text() == fitting.trim_end()
  }
}
