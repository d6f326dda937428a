// A slow, plain reading of README.md and NOTES.md. It holds the whole page, lists every candidate,
// never stops early, and calls nothing of the package's.
import teaser { DateField, Limits, Source, Teaser, TextField }
import time { Date }
import unicode

// The four lists of a site's rules.
pub data Lists {
  skip: List<Text> = [],
  headline: List<Text> = [],
  date: List<Text> = [],
  paragraph: List<Text> = [],
}

pub fn whole_page_teaser(
  page: [u8],
  limits: Limits,
  lists: Lists = Lists {},
  ellipsis: Bool = false,
) -> Teaser {
  var walk = Walk { lists }
  for item in visible(items_of(page), lists.skip) {
    match item {
      :text(raw) => walk.add(decoded(raw))
      :tag(tag) => {
        if not tag.is_closing { walk.cross(tag, is_opening: true) }
        if tag.is_closing or tag.is_empty { walk.cross(tag, is_opening: false) }
      }
      :given_up(_) => {}
    }

    if walk.is_over { break }
  }

  walk.end_block()
  Teaser {
    headline: best(walk.headlines).map(it => shortened(it, limits.headline, ellipsis)),
    date: best(walk.dates)
      .map(it => DateField { day: date_in(it.text) else never, source: it.source }),
    paragraph: best(walk.paragraphs).map(it => shortened(it, limits.paragraph, ellipsis)),
  }
}

// Where the tag starts at which a scan that never stopped early would give the page up.
pub fn given_up_at(page: [u8]) -> Int? {
  if visible(items_of(page), skip: []).last() is some(:given_up(start)) { start } else { none }
}

data Tag {
  start: Int,
  name: Text,
  has_long_name: Bool,
  is_closing: Bool,
  is_empty: Bool,
  is_hidden: Bool,
  classes: List<List<u8>>,
}

fn Tag.has_class_in(self, list: [Text]) -> Bool {
  list.any(class => @classes.any(word => word == class.bytes))
}

type Item = text(List<u8>) | tag(Tag) | given_up(Int)

// The page's text and tags, without its comments, scripts and styles.
fn items_of(page: [u8]) -> List<Item> {
  var items = List<Item>(), rest = page
  while not rest.is_empty() and rest != "<" {
    if rest.starts_with("<!") {
      rest = after(rest[2..], "!>")
    } else if rest[0] == '<' and (rest[1].is_letter() or rest[1] == '/') {
      (item, size) = first_tag(rest, start: page.size - rest.size) else break
      :tag(tag) = item else return items + [item]
      rest = rest[size..]
      if tag.is_closing or not ["script", "style"].has(tag.name) {
        items.push(:tag(tag))
      } else if not tag.is_empty {
        rest = after(rest, "</{tag.name}>")
      }
    } else {
      items.push(:text([rest[0]]))
      rest = rest[1..]
    }
  }

  items
}

fn after(bytes: [u8], ending: Str) -> [u8] {
  from bytes

  at = bytes.lower_ascii().find_bytes(ending) else return bytes[..0]
  bytes[at + ending.size..]
}

// This is none if the page ends in the tag.
fn first_tag(bytes: [u8], start: Int) -> (Item, Int)? {
  is_closing = bytes[1] == '/'
  var unquoted = List<u8>(), quote: u8? = none, has_quoted_angle = false
  for at in 1 + Int(is_closing)..bytes.size {
    byte = bytes[at]
    if quote is not none {
      if quote == byte { quote = none }
      if byte is not '<' | '>' { continue }
      has_quoted_angle = true
      if is_well_quoted(unquoted) { continue }
      return (:given_up(start), at)
    }

    if byte == '"' or (byte == '\'' and last_value_size(unquoted) == 0) {
      quote = byte
      unquoted.push('"')
      continue
    }

    if byte is '<' | '>' {
      if has_quoted_angle and (byte == '<' or not is_well_quoted(unquoted)) {
        return (:given_up(start), at)
      }

      words = unquoted.lower_ascii().split_where(it => it <= ' ' or it is '/' | '=' | '"')
      name = words[0].percent_encode(ascii_set_where(it => it != '%'))
      is_empty = not is_closing and ((byte == '>' and ends_in_free_slash(unquoted)) or name == "br")
      is_hidden = not is_closing and says_hidden(unquoted[words[0].size..])
      classes = if is_closing { [] } else { classes_in(bytes[1 + words[0].size..at]) }
      has_long_name = words[0].size > 32
      tag = Tag { start, name, has_long_name, is_closing, is_empty, is_hidden, classes }
      return (:tag(tag), at + Int(byte == '>'))
    }

    unquoted.push(byte)
  }

  none
}

// From an = up to the next space or quote, nothing hides.
fn says_hidden(attributes: [u8]) -> Bool {
  runs = attributes.lower_ascii().split_where(it => it <= ' ' or it == '"')
  runs.any(run => run.cut('=').0.split('/').any(word => word == "hidden"))
}

// Takes the attributes off one at a time. Their quotes are paired, since the tag has ended.
fn classes_in(attributes: [u8]) -> List<List<u8>> {
  var classes = List<List<u8>>(), rest = attributes
  while not rest.is_empty() {
    name = rest[..rest.find_where(it => it <= ' ' or it is '/' | '=' | '"') else rest.size]
    rest = after_spaces(rest[name.size..])
    has_value = rest.starts_with("=")
    if has_value { rest = after_spaces(rest[1..]) }

    var value = rest[..0]
    if rest.starts_with(`"`) or (has_value and rest.starts_with("'")) {
      value = rest[1..].cut(rest[0]).0
      rest = rest[value.size + 2..]
    } else if has_value {
      value = rest[..rest.find_where(it => it <= ' ' or it == '"') else rest.size]
      rest = rest[value.size..]
      if rest.starts_with(`"`) { continue }
    } else if rest.starts_with("/") {
      rest = rest[1..]
    }

    if has_value and name.lower_ascii() == "class" {
      for word in value.split_where(it => it <= ' ') { classes.push(copy word) }
    }
  }

  classes
}

fn after_spaces(bytes: [u8]) -> [u8] { bytes[(bytes.find_where(it => it > ' ') else bytes.size)..] }

// Each quoted value is one " here, which should follow an =. No name should come right after one,
// or after a slash that's in no value. Any ' should be in a value.
fn is_well_quoted(tag: [u8]) -> Bool {
  for at, byte in tag {
    before = tag[..at]
    if byte == '"' and not before.filter(it => it > ' ').ends_with("=") { return false }
    if byte == '\'' and last_value_size(tag[..=at]) is none { return false }
    if byte is 0..=' ' | '/' | '=' | '"' { continue }
    if before.ends_with(`"`) or ends_in_free_slash(before) { return false }
  }

  true
}

// Whether a tag ends in a slash that's no part of a value. Each quoted value is one " here.
fn ends_in_free_slash(tag: [u8]) -> Bool { tag.ends_with("/") and last_value_size(tag) is none }

// The size of the value without quotes in a tag's last word. It's 0 if that value is yet to come.
fn last_value_size(tag: [u8]) -> Int? {
  var size: Int? = none
  for word in (tag.cut_last('"').1 else tag).split_where(it => it <= ' ') {
    if word.is_empty() { continue }
    size = if size == 0 { word.size } else { word.cut('=').1?.size }
  }

  size
}

// Drops hidden and skipped elements, empties menus, and joins the text that's then side by side.
fn visible(items: [Item], skip: [Text]) -> List<Item> {
  var shown = List<Item>(), skipped = List<Text>()
  for item in items {
    match item {
      :text(bytes) => if skipped.is_empty() {
        if edit shown.last() is some(:text(before)) {
          before.extend(bytes)
        } else {
          shown.push(item)
        }
      }
      :given_up(_) => shown.push(item)
      :tag(tag) if not skipped.is_empty() => if tag.name == skipped[0] {
        if tag.is_closing { _ = skipped.pop() } else if not tag.is_empty { skipped.push(tag.name) }
      }
      :tag(tag) => {
        has_inside = not tag.is_closing and not tag.is_empty
        is_hidden = tag.is_hidden or tag.has_class_in(skip)
        if has_inside and is_hidden and tag.has_long_name { return shown + [:given_up(tag.start)] }

        if has_inside and (is_hidden or tag.name == "menu") { skipped.push(tag.name) }
        is_emptied = has_inside and tag.name == "menu"
        if not is_hidden {
          shown.push(:tag(Tag { ..tag, is_empty: tag.is_empty or is_emptied }))
        }
      }
    }
  }

  shown
}

fn decoded(raw: [u8]) -> List<Char> {
  parts = raw.utf8_lossy().split('&').map(part => "{part}")
  var text = copy parts[0]
  for part in parts[1..] {
    (name, rest) = part.cut(';')
    text.add(
      if rest is some(tail) and escaped(name) is some(char) { "{char}{tail}" } else { "&{part}" }
    )
  }

  text.char_list()
    .filter(char => Int(char) is not 0xAD | 0x200B | 0xFEFF)
    .map(char => if char.is_space() or Int(char) is 0..=31 | 127..=159 { ' ' } else { char })
}

fn escaped(name: Str) -> Char? {
  if name.size > 11 { return none }
  at = ["amp", "lt", "gt", "quot", "apos", "nbsp"].find(name)
  if at is some(index) { return "&<>\"' ".char_list()[index] }
  digits = (try name.strip_prefix("#")).lower_ascii()
  number = try if digits.strip_prefix("x") is some(hex) {
    hex.parse_digits(16)
  } else {
    digits.parse_digits(10)
  }

  Char.of(u32(min(number, 0x110000))) else '\u{FFFD}'
}

// The first and last code point of each run of invisible marks.
pub const mark_ranges: List<(Int, Int)> = [
  (0x34F, 0x34F),
  (0x61C, 0x61C),
  (0x115F, 0x1160),
  (0x17B4, 0x17B5),
  (0x180B, 0x180F),
  (0x200C, 0x200F),
  (0x202A, 0x202E),
  (0x2060, 0x206F),
  (0x3164, 0x3164),
  (0xFE00, 0xFE0F),
  (0xFFA0, 0xFFA0),
  (0xFFF0, 0xFFF8),
  (0x1BCA0, 0x1BCA3),
  (0x1D173, 0x1D17A),
  (0xE0000, 0xE0FFF),
]

pub fn is_invisible_mark(char: Char) -> Bool {
  mark_ranges.any(((first, last)) => first <= Int(char) <= last)
}

fn shows_nothing(text: Str) -> Bool {
  text.char_list().all(char => char == ' ' or is_invisible_mark(char))
}

data Candidate { text: Text, source: Source, marks: Int }
data Letter { char: Char, is_linked: Bool }

// A pinned element counts as a headline or a para, whatever its own name is.
data Element { name: Text, counts_as: Text, is_pinned: Bool, block_count: Int = 0 }

type Walk {
  lists: Lists,
  headlines: List<Candidate> = [],
  dates: List<Candidate> = [],
  paragraphs: List<Candidate> = [],
  has_seen_block_tag: Bool = false,
  is_in_head: Bool = false,
  is_in_link: Bool = false,
  has_story_paragraph: Bool = false,
  is_over: Bool = false,
  open: List<Text> = [],
  in_field: List<Element> = [],  // the open elements, from the outermost field in
  letters: List<Letter> = [],
  date: Candidate? = none,
}

const field_names: List<Text> = ["title", "headline", "summary"]
const layout_names: List<Text> = ["story", "aside", "box", "para", "menu"]

fn Walk.add(edit self, chars: [Char]) {
  for char in chars {
    @letters.push(Letter { char, is_linked: @is_in_link or @date is not none })
    if edit @date is some(date) { date.text.push_char(char) }
  }
}

fn Walk.source(self) -> Source {
  if @is_in_head { return :metadata }
  if @open.has("aside") { :aside } else if @open.has("story") { :story } else { :body }
}

fn Walk.element(self, tag: Tag) -> Element {
  name = tag.name
  if not @is_in_head and name is "box" | "para" | "summary" | "headline" | "title" {
    for (list, counts_as) in [(@lists.headline, "headline"), (@lists.paragraph, "para")] {
      if tag.has_class_in(list) { return Element { name, counts_as, is_pinned: true } }
    }
  }

  Element { name, counts_as: name, is_pinned: false }
}

fn Walk.cross(edit self, tag: Tag, is_opening: Bool) {
  name = tag.name
  if name == "link" { @is_in_link = is_opening }
  if name == "br" and is_opening { @add([' ']) }
  if name == "date" {
    @end_date()
    if is_opening and not (@is_in_head and not @in_field.is_empty()) {
      marks = if @is_in_link and not @is_in_head { 50 } else { 100 }
      is_pinned = not @is_in_head and tag.has_class_in(@lists.date)
      @date = Candidate { text: "", source: if is_pinned { :site } else { @source() }, marks }
    }
  }

  if name != "head" and not field_names.has(name) and not layout_names.has(name) { return }
  @end_block()
  is_in_field = if is_opening {
    not @in_field.is_empty()
  } else {
    @in_field.any(it => it.name == name)
  }

  starts_body = name is "story" | "aside" or (layout_names.has(name) and not is_in_field)
  if name == "head" and is_opening and not @has_seen_block_tag { @is_in_head = true }
  if starts_body or (name == "head" and not is_opening) { @is_in_head = false }
  if not is_opening {
    while @in_field.pop() is some(closed) and closed.name != name {}
  } else {
    if @in_field.size == 32 { @in_field = [] }
    element = @element(tag)
    is_field = field_names.has(element.counts_as) or element.counts_as == "para"
    if is_field or not @in_field.is_empty() { @in_field.push(element) }
  }

  @has_seen_block_tag = true
  if is_opening {
    @open.push(name)
  } else if @open.find_last(name) is some(at) {
    _ = @open.remove(at)
  }

  @is_over = not @open.has("story") and @has_story_paragraph
}

fn Walk.end_date(edit self) {
  date = @date.take() else return
  if date_in(date.text) is not none { @dates.push(date) }
}

fn Walk.end_block(edit self) {
  @end_date()
  var text = "", linked = 0
  for at, letter in @letters {
    if letter.char == ' ' { continue }
    piece = if text != "" and @letters[at - 1].char == ' ' {
      " {letter.char}"
    } else {
      "{letter.char}"
    }

    text.add(piece)
    if letter.is_linked { linked += piece.size }
  }

  @letters = []
  if shows_nothing(text) { return }
  if edit @in_field.last() is some(parent) {
    parent.block_count += 1
    if parent.block_count > 1 and (field_names + ["para"]).has(parent.counts_as) { return }
  }

  deciding = if @is_in_head { field_names } else { field_names + ["para", "story"] }
  block_name = @in_field.last_where(it => deciding.has(it.counts_as))?.counts_as else ""
  is_headline = block_name is "headline" | "title"
  is_paragraph = block_name is "summary" | "para"
  var marks = min(100, (100 * text.size).ceil_div(if is_headline { 16 } else { 60 }))
  if linked * 3 > text.size { marks = marks.ceil_div(2) }
  if not is_headline and not is_paragraph { marks = marks.ceil_div(2) }
  in_reach = @in_field.split_where(it => it.name is "story" | "aside").last() else never
  field = if is_headline { "headline" } else { "para" }
  is_pinned = in_reach.any(it => it.is_pinned and it.counts_as == field)
  candidate = Candidate { text, source: if is_pinned { :site } else { @source() }, marks }
  if @is_in_head {
    source: Source = if block_name == "title" { :title } else { :metadata }
    if is_headline { @headlines.push(Candidate { text, source, marks: 100 }) }
    if is_paragraph { @paragraphs.push(Candidate { text, source, marks: 100 }) }
  } else if is_headline {
    @headlines.push(candidate)
  } else if linked * 3 <= text.size * 2 {
    @paragraphs.push(candidate)
    if @source() is :story { @has_story_paragraph = true }
  }
}

pub const month_names: List<Text> = [
  "January", "February", "March", "April", "May", "June", "July", "August", "September", "October",
  "November", "December",
]

// This doesn't parse. It writes out each day that the text's numbers could mean, in every way, and
// looks for the one that the text starts with.
fn date_in(raw: Str) -> Date? {
  text = raw.lower_ascii().words().list().join(" ")
  numbers =
    text.bytes.split_where(byte => not byte.is_digit()).filter_map(it => it.parse_digits(10))
  for year in numbers.first_items(2).filter(it => 1900 <= it <= 2099) {
    for day in numbers.first_items(3) {
      for month in 1..=12 {
        date = Date.of(year, month, day) else continue
        for spelling in spellings(year, month, day) {
          rest = text.strip_prefix(spelling) else continue
          if rest.get(0) is not some('0'..='9') { return date }
        }
      }
    }
  }

  none
}

fn spellings(year: Int, month: Int, day: Int) -> List<Text> {
  var all: List<Text> = ["{year.zero_pad(4)}-{month.zero_pad(2)}-{day.zero_pad(2)}"]
  full_name = month_names[month - 1].lower_ascii()
  for size in 3..=full_name.size {
    for name in ["{full_name[..size]}", "{full_name[..size]}."] {
      for digits in ["{day}", day.zero_pad(2)] {
        for ending in [" {year.zero_pad(4)}", ", {year.zero_pad(4)}"] {
          all.push("{digits} {name}{ending}")
          all.push("{name} {digits}{ending}")
        }
      }
    }
  }

  all
}

fn best(candidates: [Candidate]) -> Candidate? {
  order: List<Source> = [:metadata, :site, :story, :title, :body, :aside]
  ranked = candidates.sorted_by(it => {
    (order.find(it.source) else never, if it.source is :site { 0 } else { -it.marks })
  })

  copy ranked.first()
}

fn shortened(candidate: Candidate, limit: Int, ellipsis: Bool) -> TextField {
  is_shortened = candidate.text.size > limit
  text: Text = if ellipsis and is_shortened {
    with_ellipsis(candidate.text, limit)
  } else {
    first_characters(candidate.text, limit).trim()
  }

  TextField { text, source: candidate.source, is_shortened }
}

fn first_characters(whole: Str, limit: Int) -> Text {
  var text = ""
  for character in unicode.graphemes(whole) {
    if text.size + character.size > limit { break }
    text.add(character)
  }

  text
}

// Takes a word at a time, until one doesn't fit with the ellipsis.
fn with_ellipsis(whole: Str, limit: Int) -> Text {
  var kept = List<Text>()
  for word in whole.split(' ') {
    if "{(kept + ["{word}"]).join(" ")}…".size > limit { break }
    kept.push(word)
  }

  up_to_cut = first_characters(whole, limit - "…".size)
  if up_to_cut.split(' ').get(kept.size) is some(part)
      and (shows_nothing(kept.join(" ")) or part.size > 40) {
    kept.push(part)
  }

  text = kept.join(" ")
  if shows_nothing(text) { "" } else { "{text}…" }
}
