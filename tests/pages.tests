// Makes random pages, and feeds them to a scanner.
import random { Rng }
import teaser { Limits, Scanner, SiteRules, Teaser }
import ./model { Lists, month_names }

const visible_pieces: List<Text> = [
  "<head>",
  "</head>",
  "<title>",
  "</title>",
  "<headline>",
  "</headline>",
  "<summary>",
  "</summary>",
  "<story>",
  "<STORY wide>",
  "</story>",
  "<aside>",
  "</aside>",
  "<box>",
  "</box>",
  "<box/>",
  "<para>",
  "</para>",
  "<link>",
  "</link>",
  "</link>",
  "<date>",
  "</date>",
  "<br>",
  "<em>",
  "</em>",
  `<link to="a>b</menu>">Home</link>`,
  "<date>2027-01-08</date>",
  "<date> 2020-02-29T10:00</date>",
  "2019-02-29",
  "1999-12-31",
  "<headline>Harbor bridge reopens</headline>",
  "<summary>In short</summary>",
  "<para>The harbor bridge opened at dawn, after two years of repairs.</para>",
  "Words enough to make up half of a paragraph",
  "word",
  " ",
  " \n ",
  `"`,
  "1 < 2 > 0",
  "é語",
  "e\u{301}",
  "🇳🇿",
  "👩\u{200D}👧",
  "\u{A0}",
  "\u{FEFF}",
  "\u{200E}",
  "&#x61C; \u{2060}",
  "<summary>&#x202B;</summary>",
  "&amp;",
  "&#x1F980;",
  "&#10;",
  "&nbsp;",
  "&",
  "lt;",
]

const element_names: List<Text> = [
  "head", "title", "headline", "summary", "date", "story", "aside", "box", "para", "menu", "link",
  "br", "script", "style", "em",
]

// Pieces that open or close what's skipped, and the makings of broken tags.
const hazards: List<Text> = [
  "<menu>",
  "</menu>",
  "</menu>",
  "</MENU >",
  "<menu/>",
  "<box hidden>",
  "</box>",
  "<em hidden/>",
  `<advertisement a="b"hidden>`,
  "</advertisement>",
  "<script>",
  "</script>",
  "</SCRIPT>",
  "</script",
  "<style>",
  "</style>",
  "<!",
  "!>",
  "<",
  "</",
  ">",
  "/",
  "<box ",
  "<menu",
  " hidden",
  "hidden",
  "<box class=hidden>",
  "<em to=/a/hidden",
  "=",
  "<menu to=/a/>",
  "<box hidden to=a />",
  "<script/",
  `<box a="1 > 0"`,
  `<em to="/a">`,
  `<em to="/a>`,
  `<em to=/a">`,
  `<em a="b"c="1 > 0">`,
  "'",
  "='",
  "<em to='/a>",
  "<em to=/a' b='>'>",
  `<em a='5" > 4"' b="it's">`,
  "<em a='b'hidden>",
  "<a-name-of-just-thirty-two-bytes- hidden>",
  "</a-name-of-just-thirty-two-bytes->",
  "<a-name-of-just-thirty-three-bytes",
  "<a-name-of-just-thirty-three-bytes hidden>",
]

pub fn pick(edit rng: Rng, choices: [Text]) -> Text { choices[rng.below(choices.size)] }

// A date in one of its three forms. About half are spoiled, or aren't real days.
pub fn date_text(edit rng: Rng) -> Text {
  bad_year = pick(edit rng, ["0000", "0012", "1899", "2100", "9999", "27", "20271"])
  year = pick(edit rng, ["2027", "2028", "1900", "2000", "2099", bad_year, bad_year])
  day = [rng.below(33), 28 + rng.below(4)][rng.below(2)].zero_pad([1, 2, 2, 2, 3][rng.below(5)])
  name = pick(edit rng, month_names).first_bytes(2 + rng.below(9))
    + pick(edit rng, ["", "", "", ".", ".", "o"])
  month = pick(edit rng, [name, name.lower_ascii(), name.upper_ascii()])
  space = pick(edit rng, [" ", " ", " ", " \n ", "&nbsp;", "<br>", " <em> ", ""])
  comma = pick(edit rng, ["", ","])
  date = pick(edit rng, [
    "{year}-{rng.below(14).zero_pad([1, 2, 2, 2][rng.below(4)])}-{day}",
    "{day}{space}{month}{comma}{space}{year}",
    "{month}{space}{day}{comma}{space}{year}",
  ])

  pick(edit rng, ["", "", "", " ", "\n", "On "])
    + date
    + pick(edit rng, ["", "", "T09:30:00Z", ", at 12", "語語語語語", "1"])
}

// Words of any length, as they're shown. Many of their code points join what's beside them, and
// some even join a space.
pub fn worded_text(edit rng: Rng) -> Text {
  chars = "aaaa,…é語🦀\u{301}\u{200D}\u{200E}👩🏽🇳🇿\u{1100}\u{1161}क\u{94D}\u{600}".char_list()
  var words = List<Text>()
  for _ in 0..1 + rng.below(5) {
    count = 1 + rng.below([3, 25][rng.below(2)])
    words.push(List.filled_by(count, _ => "{chars[rng.below(chars.size)]}").join(""))
  }

  words.join(" ")
}

// Whole tags and bits of text in any order, with nothing to skip.
pub fn visible_page(edit rng: Rng) -> List<Text> {
  var pieces: List<Text> = [pick(edit rng, ["", "<head>", "<story>"])]
  for _ in 0..rng.below(80) {
    pieces.push(pick(edit rng, visible_pieces))
    if rng.below(20) == 0 { pieces.push("<{pick(edit rng, element_names)}/>") }
    if rng.below(20) == 0 { pieces.push("<date>{date_text(edit rng)}</date>") }
  }

  pieces
}

// Each list is empty about half of the time.
pub fn site_lists(edit rng: Rng) -> Lists {
  var lists = Lists {}
  if rng.below(2) == 0 { lists.skip = ["ad", "promo"] }
  if rng.below(2) == 0 { lists.headline = ["top"] }
  if rng.below(2) == 0 { lists.date = ["pub"] }
  if rng.below(2) == 0 { lists.paragraph = ["lead"] }
  lists
}

pub fn rules_of(lists: Lists) -> SiteRules {
  SiteRules(lists.skip, lists.headline, lists.date, lists.paragraph)
}

pub const pinning_classes: List<Text> = ["top", "pub", "lead"]

// An attribute that gives an element this class, and maybe some that are in no list.
pub fn class_attribute(edit rng: Rng, class: Str) -> Text {
  name = pick(edit rng, [" class=", " CLASS=", "\nclass = ", ` id="a" class=`, " to=/a?b= class="])
  name + pick(edit rng, ["{class} ", "\"{class}\"", "'{class}'", "\"Ad {class}\tleader\""])
}

// Adds the attributes to the tag that the piece starts with, if that's an opening one.
pub fn with_attributes(piece: Str, attributes: Str) -> Text {
  if piece.get(0) != '<' or piece.get(1) == '/' { return piece }
  end = piece.bytes.find_where(byte => byte is ' ' | '/' | '>') else return piece
  "{piece[..end]}{attributes}{piece[end..]}"
}

// A visible page in which some elements have some of these classes.
pub fn classed_page(edit rng: Rng, classes: [Text]) -> List<Text> {
  var pieces = visible_page(edit rng)
  odds = 2 + rng.below(4)
  for edit piece in pieces {
    while rng.below(odds) == 0 {
      piece = with_attributes(piece, class_attribute(edit rng, pick(edit rng, classes)))
    }
  }

  pieces
}

// No random page has these texts or this date, and each would get full marks.
pub const tempting_fields = "<headline>Tempting, and long enough</headline><date>1966-10-14</date>"
  + "<summary>A tempting paragraph, which is long enough to get full marks as well.</summary>"

pub fn with_pins(markup: Str) -> Text {
  markup
    .replace("<headline>", "<headline class=top>")
    .replace("<date>", "<date class=pub>")
    .replace("<summary>", "<summary class=lead>")
}

pub fn messy_page(edit rng: Rng) -> List<u8> { spoiled(visible_page(edit rng), edit rng) }

pub fn spoiled(pieces: [Text], edit rng: Rng) -> List<u8> {
  var page = List<u8>()
  hazard_odds = 2 + rng.below(20)
  for piece in pieces {
    page.extend(piece)
    while rng.below(hazard_odds) == 0 { page.extend(pick(edit rng, hazards)) }
    if rng.below(40) == 0 { page.push(u8(rng.below(256))) }
  }

  page
}

// Feeds the page in chunks of random sizes, and stops at the signal. Also returns how much it took.
pub fn download(
  page: [u8],
  limits: Limits,
  edit rng: Rng,
  lists: Lists = Lists {},
  ellipsis: Bool = false,
) -> (Teaser, Size) {
  var scanner = Scanner(limits, rules_of(lists), ellipsis), rest = page
  max_chunk_size = [1, 7, 200, 5000][rng.below(4)]
  while not rest.is_empty() {
    chunk = rest.first_items(rng.below(max_chunk_size + 1))
    if scanner.feed(chunk) is :can_stop { break }
    rest = rest[chunk.size..]
  }

  bytes_scanned = scanner.bytes_scanned
  (scanner.finish(), bytes_scanned)
}
