// Splits chunks of a page into text and tags. A chunk may end anywhere, and no byte is buffered.
//
// Comments, scripts, styles, hidden or skipped elements and the insides of menus give no tokens at
// all, so no later stage can choose their text.
part proofs/tokenizer

import ./classes { ClassReader }
import ./markup { Cover, Latest, Mark, OpenTag, Place, Reading, State, preceded, read_from }
import ./names { Name, Tag }
import ./parts { Part }
import ./quoting { Quoting }
import ./raw_text { RawText }
import ./site { Roles, SiteRules }
import ./skim

// :end gives the page up, and the rest of it gives no tokens.
pub type Token = text([u8]) | open(Tag, Roles) | close(Tag) | empty(Tag) | end

// What the next byte belongs to.
type Mode = text | after_angle | tag_name | attributes | quoted_value | raw_text | ended

// The tag that's being read.
type PartialTag {
  name: Name = Name(),
  attribute: Name = Name(),
  is_closing: Bool = false,
  is_hidden: Bool = false,
  quoting: Quoting = Quoting(),
  quote: u8 = '"',  // the one that opened the latest value in quotes

  // There's been an =, and no space or value in quotes since. A bare value can also start after a
  // space, but `a= hidden` may be a hidden that follows an empty value.
  is_after_equals: Bool = false,
}

pub type Tokenizer {
  mode: Mode = :text,
  tag: PartialTag = PartialTag {},
  classes: ClassReader,
  raw_text: RawText = RawText(:comment),

  // The cover is the outermost open menu, hidden element or skipped one. These are its name, and
  // how many of that name are open. Counting them finds its end without a stack, so there's no
  // limit on nesting.
  cover_name: Name = Name(),
  cover_depth: Size = 0,
}
  claim if @cover_depth > 0 { 0 < @cover_name.size <= names.max_name_size }
  claim if @mode is :tag_name | :attributes | :quoted_value {
    @tag.is_closing or @tag.name.size > 0
  }
  claim if @mode is :text | :after_angle | :tag_name | :raw_text { @classes.given == [] }
  claim if @mode is :tag_name { @tag.quoting.part is :name }
  claim @tag.quote is '"' | '\''

pub fn Tokenizer.new(take rules: SiteRules) -> Tokenizer {
  claim result.state() == State {} and identical(result.rules(), rules)

  Tokenizer { classes: ClassReader(rules) }
}

// Reads on from `at` and moves it, until a token is complete or the chunk runs out.
pub inline fn Tokenizer.next(edit self, chunk: [u8], edit at: Size) -> Token? {
  require at <= chunk.size
  claim old at <= at <= chunk.size
  claim identical(@rules(), (old self).rules())
  claim if result is not none {
    @steps_left(chunk.size - at) < (old self).steps_left(chunk.size - old at)
  }

  // The token is just what the markup shows next, and there's none only when the chunk is used up.
  spec reading = (old self).reading_of(chunk, old at)

  claim reading == preceded(marks_of(result), @reading_of(chunk, at))
  claim if marks_of(result) == [] { result is none and at == chunk.size }

  while at < chunk.size {
    invariant @reading_of(chunk, at) == reading and identical(@rules(), (old self).rules())
    invariant @steps_left(chunk.size - at) <= (old self).steps_left(chunk.size - old at)
    decreases @steps_left(chunk.size - at)

    match @mode {
      :text => {
        if @cover_depth > 0 {
          at = skim.skip_other_tags(chunk, at, @cover_name, proof_only(@rules()))
        }

        prove @reading_of(chunk, at) == reading
        start = at
        at += chunk[at..].find_or_end('<')
        proof reads_text(@rules(), @cover(), chunk, start, at)
        if at > start and @cover_depth == 0 { return :text(chunk[start..at]) }
        if at == chunk.size { break }
        at += 1
        @mode = :after_angle
      }
      :after_angle => {
        byte = chunk[at]
        if byte.is_letter() or byte == '/' {
          @tag = PartialTag { is_closing: byte == '/' }
          if byte != '/' { @tag.name.push(byte) }
          at += 1
          @mode = :tag_name
        } else if byte == '!' {
          at += 1
          @raw_text = RawText(:comment)
          @mode = :raw_text
        } else {
          @mode = :text
          if @cover_depth == 0 { return :text("<") }
        }
      }
      :tag_name | :attributes => {  // One arm saves each tag a trip around the loop.
        if @mode is :tag_name {
          spec (start, before) = (at, @open_tag())
          read_word(chunk, edit at, edit @tag.name, edit @tag.quoting)
          proof reads_name(@rules(), before, @cover(), chunk, start, at)
          if at == chunk.size { break }
          @mode = :attributes
        }

        if @read_attributes(chunk, edit at) and @end_tag() is some(token) { return token }
      }
      :quoted_value => {
        start = at
        at += find_quote_or_angle(chunk[at..], @tag.quote)
        proof reads_value(@rules(), @open_tag(), @cover(), chunk, start, at)
        @classes.read(chunk[start..min(at + 1, chunk.size)])
        if at == chunk.size { break }
        if chunk[at] == @tag.quote { @mode = :attributes } else { @tag.quoting.add_quoted_angle() }
        at += 1

        // This can't wait for the tag to end. With its quotes reversed, it may never.
        if @mode is :quoted_value and @tag.quoting.has_lost_quote() { return @give_up() }
      }
      :raw_text => {
        proof reads_code(@rules(), @raw_text.kind, @raw_text.matched, @cover(), chunk, at)
        if @raw_text.skip(chunk, edit at) { @mode = :text }
      }
      :ended => {
        proof markup.nothing_follows_the_end(@rules(), @state(), chunk, at)
        at = chunk.size
      }
    }
  }

  none
}

pub spec fn marks_of(token: Token?) -> List<Mark> {
  match token {
    none => []
    some(:text(bytes)) => bytes.map(byte => Mark.byte(byte))
    some(:open(tag, roles)) => [:open(tag, roles)]
    some(:close(tag)) => [:close(tag)]
    some(:empty(tag)) => [:empty(tag)]
    some(:end) => [:end]
  }
}

pub spec fn Tokenizer.reading_of(self, chunk: [u8], at: Int) -> Reading {
  require 0 <= at <= chunk.size

  read_from(@rules(), @state(), chunk, at)
}

pub spec fn Tokenizer.state(self) -> State {
  place: Place = match @mode {
    :text => :text
    :after_angle => :after_angle
    :tag_name => :name(@open_tag())
    :attributes => :attributes(@open_tag())
    :quoted_value => :value(@open_tag())
    :raw_text => :code(@raw_text.kind, @raw_text.matched)
    :ended => :ended
  }

  State { place, cover: @cover() }
}

spec fn Tokenizer.cover(self) -> Cover { Cover { name: @cover_name.spelling, depth: @cover_depth } }

pub spec fn Tokenizer.rules(self) -> SiteRules { @classes.rules }

spec fn Tokenizer.open_tag(self) -> OpenTag {
  OpenTag {
    name: @tag.name.spelling,
    is_closing: @tag.is_closing,
    after_name: @classes.given,
    attribute: @tag.attribute.spelling,
    is_hidden: @tag.is_hidden,
    latest: latest_of(@tag.quoting.part),
    quote: @tag.quote,
    is_after_equals: @tag.is_after_equals,
    has_angle_in_value: @tag.quoting.has_angle_in_value,
    looks_misquoted: @tag.quoting.looks_misquoted,
  }
}

spec fn latest_of(part: Part) -> Latest {
  match part {
    :gap | :name | :after_name => :other
    :before_value => :equals
    :bare_value => :bare_value
    :bare_equals => :bare_equals
    :quoted_value => :quoted_value
    :slash => :slash
  }
}

// Each step takes a byte, or else moves to a mode that's closer to taking one.
pub spec fn Tokenizer.steps_left(self, bytes_left: Int) -> Int {
  4 * bytes_left + match @mode {
    :after_angle => 3
    :tag_name => 2
    :attributes => 1
    :text | :quoted_value | :raw_text | :ended => 0
  }
}

const double_quote_or_angle = ascii_set(`"<>`)
const single_quote_or_angle = ascii_set("'<>")

inline fn find_quote_or_angle(bytes: [u8], quote: u8) -> Size {
  if quote == '"' { return bytes.find_in_or_end(double_quote_or_angle) }
  bytes.find_in_or_end(single_quote_or_angle)
}

// The first test is the quicker, and lets every letter through.
inline fn is_in_word(byte: u8) -> Bool {
  byte > '>' or byte is not 0..=' ' | '/' | '=' | '"' | '<' | '>'
}

// A word is a name, or a stretch of a bare value between separators. `quoting` has to know that
// the word has started, after which only a ' can change it.
inline fn read_word(chunk: [u8], edit at: Size, edit word: Name, edit quoting: Quoting) {
  require at <= chunk.size
  proved require quoting.part is :name | :bare_value
  claim old at <= at <= chunk.size
  claim every i in old at..at { markup.is_in_name(chunk[i]) }
  claim at == chunk.size or not markup.is_in_name(chunk[at])
  claim word.spelling == (old word).spelling + lowered(chunk[old at..at])
  claim quoting.part == old quoting.part
    and quoting.has_angle_in_value == old quoting.has_angle_in_value
  claim quoting.looks_misquoted
    == (old quoting.looks_misquoted
      or (quoting.part is :name and has_apostrophe(chunk, old at, at)))

  while at < chunk.size and is_in_word(chunk[at]) {
    if chunk[at] == '\'' { quoting.add('\'') }
    word.push(chunk[at])
    at += 1
  }
}

// Reads up to a quoted value or the end of the tag, and returns true if the tag has ended.
inline fn Tokenizer.read_attributes(edit self, chunk: [u8], edit at: Size) -> Bool {
  require at <= chunk.size
  proved require @mode is :attributes
  claim old at <= at <= chunk.size
  claim result or at > old at or at == chunk.size
  claim identical(@rules(), (old self).rules())

  spec reading = (old self).reading_of(chunk, old at)

  claim if result {
    @mode is :attributes and reading == after_tag(@rules(), @open_tag(), @cover(), chunk, at)
  } else {
    reading == @reading_of(chunk, at)
  }

  // Most tags end here, and this spares them the cost of starting the loop.
  if at < chunk.size and chunk[at] == '>' {
    @tag.end_word()
    at += 1
    return true
  }

  while at < chunk.size {
    invariant at <= chunk.size and @mode is :attributes and @reading_of(chunk, at) == reading
    invariant identical(@rules(), (old self).rules())

    // A word runs up to a separator or the tag's end, so one pass takes both.
    if @tag.starts_word(chunk[at]) {
      @read_attribute_word(chunk, edit at)
      if at == chunk.size { break }
    }

    byte = chunk[at]
    if byte is '<' | '>' {
      @tag.end_word()

      // A tag that lacks its > mustn't swallow the next one, which could be a script's. Nor is it
      // taken for empty, which would reveal what's in it, so the < counts as its latest byte.
      if byte == '<' { @tag.quoting.add(byte) } else { at += 1 }
      return true
    }

    if @read_separator(chunk, edit at) { return false }
  }

  false
}

// Where a value is due, a ' opens it.
inline fn PartialTag.starts_word(self, byte: u8) -> Bool {
  is_in_word(byte) and not (byte == '\'' and @quoting.part is :before_value)
}

inline fn Tokenizer.read_attribute_word(edit self, chunk: [u8], edit at: Size) {
  proved require at < chunk.size, @mode is :attributes, @tag.starts_word(chunk[at])
  claim old at < at <= chunk.size
  claim @reading_of(chunk, at) == (old self).reading_of(chunk, old at)

  start = at
  spec before = @open_tag()
  @tag.quoting.start_word()
  read_word(chunk, edit at, edit @tag.attribute, edit @tag.quoting)
  proof reads_attribute(@rules(), before, @cover(), chunk, start, at)
  @classes.read(chunk[start..at])
}

// Reads a space, a slash, an = or an opening quote, and returns true if it was a quote.
inline fn Tokenizer.read_separator(edit self, chunk: [u8], edit at: Size) -> Bool {
  proved require at < chunk.size, @mode is :attributes
  proved require not @tag.starts_word(chunk[at]), chunk[at] is not '<' | '>'
  claim @reading_of(chunk, at) == (old self).reading_of(chunk, old at)

  byte = chunk[at]
  at += 1
  @classes.read(chunk[at - 1..at])
  @tag.end_word()

  // Each kind of separator has its own call, so that the compiler keeps only its rows of the
  // tables. With one call for all of them, every table tests the byte again.
  match byte {
    0..=' ' => @tag.add_separator(byte)
    '=' => @tag.add_separator('=')
    '/' => @tag.add_separator('/')
    else => {
      if byte == '"' { @open_value('"') } else { @open_value('\'') }
      return true
    }
  }

  false
}

inline fn Tokenizer.open_value(edit self, quote: u8) {
  proved require @mode is :attributes, quote is '"' | '\''

  @tag.add_separator(quote)
  @tag.quote = quote
  @mode = :quoted_value
}

// Takes a space, a slash, an = or an opening quote.
inline fn PartialTag.add_separator(edit self, byte: u8) {
  @quoting.add(byte)

  // A slash leaves this alone, since it neither starts a value nor ends one. So the `hidden` in
  // <link to=/a/hidden> is part of an address, while the one in <box/hidden> hides.
  if byte != '/' { @is_after_equals = byte == '=' }
}

inline fn PartialTag.end_word(edit self) {
  if @attribute.size == 0 { return }
  if @attribute.is_hidden_attribute() and not @is_after_equals { @is_hidden = true }
  @attribute = Name()
}

fn Tokenizer.end_tag(edit self) -> Token? {
  proved require @mode is :attributes
  claim identical(@rules(), (old self).rules())
  claim Reading { shown: marks_of(result), state: @state() }
    == markup.end_tag(@rules(), (old self).open_tag(), (old self).cover())

  roles = @classes.end_tag()
  if @tag.quoting.has_lost_quote() { return @give_up() }

  @mode = :text
  tag = @tag.name.tag()
  is_empty = @tag.quoting.part is :slash or tag is :br

  // This goes for a script in a menu too, since its code could spell the menu's closing tag.
  if tag is :script | :style and not @tag.is_closing {
    if not is_empty {
      @raw_text = RawText(if tag is :script { :script } else { :style })
      @mode = :raw_text
    }

    return none
  }

  if @cover_depth > 0 {
    if @tag.name.matches(@cover_name) {
      if @tag.is_closing { @cover_depth -= 1 } else if not is_empty { @cover_depth += 1 }
    }

    return none
  }

  if @tag.is_closing { return :close(tag) }
  is_hidden = @tag.is_hidden or roles.skip
  if (is_hidden or tag is :menu) and not is_empty {
    // No closing tag could match this name.
    if @tag.name.size > names.max_name_size { return @give_up() }
    @cover_name = @tag.name
    @cover_depth = 1
  }

  // A menu takes up room on the page, so it still separates the text on either side.
  if is_hidden { none } else if is_empty or tag is :menu { :empty(tag) } else { :open(tag, roles) }
}

fn Tokenizer.give_up(edit self) -> Token {
  @mode = :ended
  :end
}
