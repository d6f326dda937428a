// Splits chunks of a page into text and tags. A chunk may end anywhere, and no byte is buffered.
//
// Comments, scripts, styles, hidden elements and the insides of menus give no tokens at all, so no
// later stage can choose their text.
import ./names { Name, Tag }
import ./raw_text { RawText }
import ./skim

// After :end, the rest of the page gives no tokens.
pub type Token = text([u8]) | open(Tag) | close(Tag) | empty(Tag) | end

// What the next byte belongs to.
type Mode = text | after_angle | tag_name | attributes | quoted_value | raw_text | ended

// What a tag's latest byte was part of. A value is bare if it has no quotes.
type Latest = other | equals | bare_value | quoted_value | slash

// The tag that's being read.
type PartialTag {
  name: Name = Name(),
  attribute: Name = Name(),
  is_closing: Bool = false,
  is_hidden: Bool = false,
  latest: Latest = :other,

  // Together, these suggest that a quote is missing, and that a value has run on past its tag.
  has_angle_in_value: Bool = false,
  looks_misquoted: Bool = false,
}

pub type Tokenizer {
  mode: Mode = :text,
  tag: PartialTag = PartialTag {},
  raw_text: RawText = RawText(:comment),

  // The menu or hidden element that's being skipped, and how many of that name are open. Counting
  // them finds its end without a stack, so there's no limit on nesting.
  skipped_name: Name = Name(),
  skipped_depth: Size = 0,
}
  claim if @skipped_depth > 0 { 0 < @skipped_name.size <= names.max_name_size }
  claim if @mode is :tag_name | :attributes | :quoted_value {
    @tag.is_closing or @tag.name.size > 0
  }

pub fn Tokenizer.new() -> Tokenizer { Tokenizer {} }

// Reads on from `at` and moves it, until a token is complete or the chunk runs out.
pub fn Tokenizer.next(edit self, chunk: [u8], edit at: Size) -> Token? {
  require at <= chunk.size
  claim old at <= at <= chunk.size
  claim if result is not none {
    @steps_left(chunk.size - at) < (old self).steps_left(chunk.size - old at)
  }

  while at < chunk.size {
    invariant @steps_left(chunk.size - at) <= (old self).steps_left(chunk.size - old at)
    decreases @steps_left(chunk.size - at)

    match @mode {
      :text => {
        if @skipped_depth > 0 { at = skim.skip_other_tags(chunk, at, @skipped_name) }
        start = at
        at += chunk[at..].find_or_end('<')
        if at > start and @skipped_depth == 0 { return :text(chunk[start..at]) }
        if at == chunk.size { break }
        at += 1
        @mode = :after_angle
      }
      :after_angle => {
        byte = chunk[at]
        if byte.is_letter() or byte == '/' {
          @tag = PartialTag { is_closing: byte == '/' }
          if byte != '/' { @tag.name.push(byte) }
          at += 1
          @mode = :tag_name
        } else if byte == '!' {
          at += 1
          @raw_text = RawText(:comment)
          @mode = :raw_text
        } else {
          @mode = :text
          if @skipped_depth == 0 { return :text("<") }
        }
      }
      :tag_name => {
        read_name(chunk, edit at, edit @tag.name)
        if at < chunk.size { @mode = :attributes }
      }
      :attributes => if @read_attributes(chunk, edit at) and @end_tag() is some(token) {
        return token
      }
      :quoted_value => {
        at += chunk[at..].find_in_or_end(quote_or_angle)
        if at == chunk.size { break }
        if chunk[at] == '"' { @mode = :attributes } else { @tag.has_angle_in_value = true }
        at += 1
      }
      :raw_text => if @raw_text.skip(chunk, edit at) { @mode = :text }
      :ended => at = chunk.size
    }
  }

  none
}

// Each step takes a byte, or else moves to a mode that's closer to taking one.
pub spec fn Tokenizer.steps_left(self, bytes_left: Int) -> Int {
  4 * bytes_left + match @mode {
    :after_angle => 3
    :tag_name => 2
    :attributes => 1
    :text | :quoted_value | :raw_text | :ended => 0
  }
}

const quote_or_angle = ascii_set(`"<>`)
const name_ends = ascii_set_where(byte => byte <= ' ' or byte is '/' | '=' | '"' | '<' | '>')

inline fn read_name(chunk: [u8], edit at: Size, edit name: Name) {
  while at < chunk.size and not name_ends.has(chunk[at]) {
    name.push(chunk[at])
    at += 1
  }
}

// Reads up to a quoted value or the end of the tag, and returns true if the tag has ended.
inline fn Tokenizer.read_attributes(edit self, chunk: [u8], edit at: Size) -> Bool {
  require at <= chunk.size
  proved require @mode is :attributes
  claim old at <= at <= chunk.size
  claim result or at > old at or at == chunk.size

  loop {
    start = at
    read_name(chunk, edit at, edit @tag.attribute)
    if at > start {
      if @tag.latest is :quoted_value | :slash { @tag.looks_misquoted = true }
      @tag.latest = if @tag.latest is :equals | :bare_value { :bare_value } else { :other }
    }

    if at == chunk.size { return false }
    if @tag.attribute.size > 0 {
      if @tag.attribute.is_hidden_attribute() { @tag.is_hidden = true }
      @tag.attribute = Name()
    }

    byte = chunk[at]

    // A tag that lacks its > mustn't swallow the next one, which could be a script's. Nor is it
    // taken for empty, which would reveal what's in it.
    if byte == '<' {
      @tag.latest = :other
      @tag.looks_misquoted = true
      return true
    }

    at += 1
    if byte == '>' { return true }
    if byte == '"' and @tag.latest is not :equals { @tag.looks_misquoted = true }
    @tag.latest = after_separator(@tag.latest, byte)
    if byte == '"' {
      @mode = :quoted_value
      return false
    }
  }
}

// The last slash of <script src=/js/> is the value's, and doesn't make the script empty.
table after_separator(latest: Latest, separator: u8) -> Latest {
  _                      | '"' => :quoted_value
  _                      | '=' => :equals
  :equals or :bare_value | '/' => :bare_value
  _                      | '/' => :slash
  :equals                | _   => :equals
  _                      | _   => :other
}

fn Tokenizer.end_tag(edit self) -> Token? {
  proved require @mode is :attributes

  // The value may have swallowed the start of a script, a menu or a hidden block. There's no
  // telling where that ends, so nothing more is safe to show.
  if @tag.has_angle_in_value and @tag.looks_misquoted { return @end_page() }

  @mode = :text
  tag = @tag.name.tag()
  is_empty = @tag.latest is :slash or tag is :br

  // This goes for a script in a menu too, since its code could spell the menu's closing tag.
  if tag is :script | :style and not @tag.is_closing {
    if not is_empty {
      @raw_text = RawText(if tag is :script { :script } else { :style })
      @mode = :raw_text
    }

    return none
  }

  if @skipped_depth > 0 {
    if @tag.name.matches(@skipped_name) {
      if @tag.is_closing { @skipped_depth -= 1 } else if not is_empty { @skipped_depth += 1 }
    }

    return none
  }

  if @tag.is_closing { return :close(tag) }
  if (@tag.is_hidden or tag is :menu) and not is_empty {
    // No closing tag could match this name.
    if @tag.name.size > names.max_name_size { return @end_page() }
    @skipped_name = @tag.name
    @skipped_depth = 1
  }

  // A menu takes up room on the page, so it still separates the text on either side.
  if @tag.is_hidden { none } else if is_empty or tag is :menu { :empty(tag) } else { :open(tag) }
}

fn Tokenizer.end_page(edit self) -> Token {
  @mode = :ended
  :end
}
