// Splits chunks of a page into text and tags. A chunk may end anywhere, and no byte is buffered.
//
// Comments, scripts, styles, hidden or skipped elements and the insides of menus give no tokens at
// all, so no later stage can choose their text.
part proofs/tokenizer

import ./classes { ClassReader }
import ./markup { Cover, Latest, Mark, OpenTag, Place, Reading, State, preceded, read_from }
import ./names { Name, Tag }
import ./parts { Part, part_after }
import ./raw_text { RawText }
import ./site { Roles, SiteRules }
import ./skim

// :end gives the page up, and the rest of it gives no tokens.
pub type Token = text([u8]) | open(Tag, Roles) | close(Tag) | empty(Tag) | end

// What the next byte belongs to.
type Mode = text | after_angle | tag_name | attributes | quoted_value | raw_text | ended

// The tag that's being read.
type PartialTag {
  name: Name = Name(),
  attribute: Name = Name(),
  is_closing: Bool = false,
  is_hidden: Bool = false,
  part: Part = :name,
  quote: u8 = '"',  // the one that opened the latest value in quotes

  // There's been an =, and no space or value in quotes since. A bare value can also start after a
  // space, but `a= hidden` may be a hidden that follows an empty value.
  is_after_equals: Bool = false,

  // Together, these suggest that a quote is missing, and that a value has run on past its tag.
  has_angle_in_value: Bool = false,
  looks_misquoted: Bool = false,
}

pub type Tokenizer {
  mode: Mode = :text,
  tag: PartialTag = PartialTag {},
  classes: ClassReader,
  raw_text: RawText = RawText(:comment),

  // The cover is the outermost open menu, hidden element or skipped one. These are its name, and
  // how many of that name are open. Counting them finds its end without a stack, so there's no
  // limit on nesting.
  cover_name: Name = Name(),
  cover_depth: Size = 0,
}
  claim if @cover_depth > 0 { 0 < @cover_name.size <= names.max_name_size }
  claim if @mode is :tag_name | :attributes | :quoted_value {
    @tag.is_closing or @tag.name.size > 0
  }
  claim if @mode is :text | :after_angle | :tag_name | :raw_text { @classes.given == [] }
  claim @tag.quote is '"' | '\''

pub fn Tokenizer.new(take rules: SiteRules) -> Tokenizer {
  claim result.state() == State {} and identical(result.rules(), rules)

  Tokenizer { classes: ClassReader(rules) }
}

// Reads on from `at` and moves it, until a token is complete or the chunk runs out.
pub inline fn Tokenizer.next(edit self, chunk: [u8], edit at: Size) -> Token? {
  require at <= chunk.size
  claim old at <= at <= chunk.size
  claim identical(@rules(), (old self).rules())
  claim if result is not none {
    @steps_left(chunk.size - at) < (old self).steps_left(chunk.size - old at)
  }

  // The token is just what the markup shows next, and there's none only when the chunk is used up.
  spec reading = (old self).reading_of(chunk, old at)

  claim reading == preceded(marks_of(result), @reading_of(chunk, at))
  claim if marks_of(result) == [] { result is none and at == chunk.size }

  while at < chunk.size {
    invariant @reading_of(chunk, at) == reading and identical(@rules(), (old self).rules())
    invariant @steps_left(chunk.size - at) <= (old self).steps_left(chunk.size - old at)
    decreases @steps_left(chunk.size - at)

    match @mode {
      :text => {
        if @cover_depth > 0 {
          at = skim.skip_other_tags(chunk, at, @cover_name, proof_only(@rules()))
        }

        prove @reading_of(chunk, at) == reading
        start = at
        at += chunk[at..].find_or_end('<')
        proof reads_text(@rules(), @cover(), chunk, start, at)
        if at > start and @cover_depth == 0 { return :text(chunk[start..at]) }
        if at == chunk.size { break }
        at += 1
        @mode = :after_angle
      }
      :after_angle => {
        byte = chunk[at]
        if byte.is_letter() or byte == '/' {
          @tag = PartialTag { is_closing: byte == '/' }
          if byte != '/' { @tag.name.push(byte) }
          at += 1
          @mode = :tag_name
        } else if byte == '!' {
          at += 1
          @raw_text = RawText(:comment)
          @mode = :raw_text
        } else {
          @mode = :text
          if @cover_depth == 0 { return :text("<") }
        }
      }
      :tag_name | :attributes => {  // One arm saves each tag a trip around the loop.
        if @mode is :tag_name {
          spec (start, before) = (at, @open_tag())
          read_name(chunk, edit at, edit @tag.name)
          proof reads_name(@rules(), before, @cover(), chunk, start, at)
          if at == chunk.size { break }
          if chunk[at] == '\'' {
            @tag.name.push('\'')
            @tag.looks_misquoted = true
            at += 1
            continue
          }

          @mode = :attributes
        }

        if @read_attributes(chunk, edit at) and @end_tag() is some(token) { return token }
      }
      :quoted_value => {
        start = at
        at += find_quote_or_angle(chunk[at..], @tag.quote)
        proof reads_value(@rules(), @open_tag(), @cover(), chunk, start, at)
        @classes.read(chunk[start..min(at + 1, chunk.size)])
        if at == chunk.size { break }
        if chunk[at] == @tag.quote { @mode = :attributes } else { @tag.has_angle_in_value = true }
        at += 1

        // This can't wait for the tag to end. With its quotes reversed, it may never.
        if @mode is :quoted_value and @tag.looks_misquoted { return @give_up() }
      }
      :raw_text => {
        proof reads_code(@rules(), @raw_text.kind, @raw_text.matched, @cover(), chunk, at)
        if @raw_text.skip(chunk, edit at) { @mode = :text }
      }
      :ended => {
        proof markup.nothing_follows_the_end(@rules(), @state(), chunk, at)
        at = chunk.size
      }
    }
  }

  none
}

pub spec fn marks_of(token: Token?) -> List<Mark> {
  match token {
    none => []
    some(:text(bytes)) => bytes.map(byte => Mark.byte(byte))
    some(:open(tag, roles)) => [:open(tag, roles)]
    some(:close(tag)) => [:close(tag)]
    some(:empty(tag)) => [:empty(tag)]
    some(:end) => [:end]
  }
}

pub spec fn Tokenizer.reading_of(self, chunk: [u8], at: Int) -> Reading {
  require 0 <= at <= chunk.size

  read_from(@rules(), @state(), chunk, at)
}

pub spec fn Tokenizer.state(self) -> State {
  place: Place = match @mode {
    :text => :text
    :after_angle => :after_angle
    :tag_name => :name(@open_tag())
    :attributes => :attributes(@open_tag())
    :quoted_value => :value(@open_tag())
    :raw_text => :code(@raw_text.kind, @raw_text.matched)
    :ended => :ended
  }

  State { place, cover: @cover() }
}

spec fn Tokenizer.cover(self) -> Cover { Cover { name: @cover_name.spelling, depth: @cover_depth } }

pub spec fn Tokenizer.rules(self) -> SiteRules { @classes.rules }

spec fn Tokenizer.open_tag(self) -> OpenTag {
  OpenTag {
    name: @tag.name.spelling,
    is_closing: @tag.is_closing,
    after_name: @classes.given,
    attribute: @tag.attribute.spelling,
    is_hidden: @tag.is_hidden,
    latest: latest_of(@tag.part),
    quote: @tag.quote,
    is_after_equals: @tag.is_after_equals,
    has_angle_in_value: @tag.has_angle_in_value,
    looks_misquoted: @tag.looks_misquoted,
  }
}

spec fn latest_of(part: Part) -> Latest {
  match part {
    :gap | :name | :after_name => :other
    :before_value => :equals
    :bare_value => :bare_value
    :bare_equals => :bare_equals
    :quoted_value => :quoted_value
    :slash => :slash
  }
}

// Each step takes a byte, or else moves to a mode that's closer to taking one.
pub spec fn Tokenizer.steps_left(self, bytes_left: Int) -> Int {
  4 * bytes_left + match @mode {
    :after_angle => 3
    :tag_name => 2
    :attributes => 1
    :text | :quoted_value | :raw_text | :ended => 0
  }
}

const double_quote_or_angle = ascii_set(`"<>`)
const single_quote_or_angle = ascii_set("'<>")

inline fn find_quote_or_angle(bytes: [u8], quote: u8) -> Size {
  if quote == '"' { return bytes.find_in_or_end(double_quote_or_angle) }
  bytes.find_in_or_end(single_quote_or_angle)
}

const name_stops =
  ascii_set_where(byte => byte <= ' ' or byte is '/' | '=' | '"' | '\'' | '<' | '>')

// This also stops at a ', since only the caller can tell whether that's part of the name.
inline fn read_name(chunk: [u8], edit at: Size, edit name: Name) {
  require at <= chunk.size
  claim old at <= at <= chunk.size
  claim every i in old at..at { is_always_in_name(chunk[i]) }
  claim at == chunk.size or not is_always_in_name(chunk[at])
  claim name.spelling == (old name).spelling + lowered(chunk[old at..at])

  // The first test is the quicker, and lets every letter through.
  while at < chunk.size and (chunk[at] > '>' or not name_stops.has(chunk[at])) {
    name.push(chunk[at])
    at += 1
  }
}

// Reads up to a quoted value or the end of the tag, and returns true if the tag has ended.
inline fn Tokenizer.read_attributes(edit self, chunk: [u8], edit at: Size) -> Bool {
  require at <= chunk.size
  proved require @mode is :attributes
  claim old at <= at <= chunk.size
  claim result or at > old at or at == chunk.size
  claim identical(@rules(), (old self).rules())

  spec reading = (old self).reading_of(chunk, old at)

  claim if result {
    @mode is :attributes and reading == after_tag(@rules(), @open_tag(), @cover(), chunk, at)
  } else {
    reading == @reading_of(chunk, at)
  }

  loop {
    invariant at <= chunk.size and @mode is :attributes and @reading_of(chunk, at) == reading
    invariant identical(@rules(), (old self).rules())

    start = at
    spec before = @open_tag()
    read_name(chunk, edit at, edit @tag.attribute)
    if at > start {
      proof reads_attribute(@rules(), before, @cover(), chunk, start, at)
      @classes.read(chunk[start..at])
      if @tag.part is :quoted_value | :slash { @tag.looks_misquoted = true }
      @tag.part = if @tag.part.leads_into_value { :bare_value } else { :name }
    }

    prove @reading_of(chunk, at) == reading
    if at == chunk.size { return false }
    byte = chunk[at]
    if byte == '\'' and @tag.part is not :before_value {
      @read_apostrophe()
      at += 1
      continue
    }

    if @tag.attribute.size > 0 {
      if @tag.attribute.is_hidden_attribute() and not @tag.is_after_equals { @tag.is_hidden = true }
      @tag.attribute = Name()
    }

    // A tag that lacks its > mustn't swallow the next one, which could be a script's. Nor is it
    // taken for empty, which would reveal what's in it.
    if byte == '<' {
      @tag.part = :gap
      @tag.looks_misquoted = true
      return true
    }

    at += 1
    if byte == '>' { return true }
    @classes.read(chunk[at - 1..at])
    if byte == '"' and @tag.part is not :before_value | :bare_equals { @tag.looks_misquoted = true }
    @tag.part = part_after(@tag.part, byte)
    if byte != '/' { @tag.is_after_equals = byte == '=' }
    if byte is '"' | '\'' {
      @tag.quote = byte
      @mode = :quoted_value
      return false
    }
  }
}

// A ' that opens no value is part of a bare value, or else of a name, where it suggests a slip.
fn Tokenizer.read_apostrophe(edit self) {
  proved require @mode is :attributes

  @tag.attribute.push('\'')
  @classes.read("'")
  if @tag.part.leads_into_value {
    @tag.part = :bare_value
  } else {
    @tag.part = :name
    @tag.looks_misquoted = true
  }
}

fn Tokenizer.end_tag(edit self) -> Token? {
  proved require @mode is :attributes
  claim identical(@rules(), (old self).rules())
  claim Reading { shown: marks_of(result), state: @state() }
    == markup.end_tag(@rules(), (old self).open_tag(), (old self).cover())

  roles = @classes.end_tag()

  // The value may have swallowed the start of a script, a menu or a hidden block. There's no
  // telling where that ends, so nothing more is safe to show.
  if @tag.has_angle_in_value and @tag.looks_misquoted { return @give_up() }

  @mode = :text
  tag = @tag.name.tag()
  is_empty = @tag.part is :slash or tag is :br

  // This goes for a script in a menu too, since its code could spell the menu's closing tag.
  if tag is :script | :style and not @tag.is_closing {
    if not is_empty {
      @raw_text = RawText(if tag is :script { :script } else { :style })
      @mode = :raw_text
    }

    return none
  }

  if @cover_depth > 0 {
    if @tag.name.matches(@cover_name) {
      if @tag.is_closing { @cover_depth -= 1 } else if not is_empty { @cover_depth += 1 }
    }

    return none
  }

  if @tag.is_closing { return :close(tag) }
  is_hidden = @tag.is_hidden or roles.skip
  if (is_hidden or tag is :menu) and not is_empty {
    // No closing tag could match this name.
    if @tag.name.size > names.max_name_size { return @give_up() }
    @cover_name = @tag.name
    @cover_depth = 1
  }

  // A menu takes up room on the page, so it still separates the text on either side.
  if is_hidden { none } else if is_empty or tag is :menu { :empty(tag) } else { :open(tag, roles) }
}

fn Tokenizer.give_up(edit self) -> Token {
  @mode = :ended
  :end
}
