// Splits chunks of a page into text and tags. A chunk may end anywhere, and no byte is buffered.
import ./names { Name, Tag }

pub type Token = text([u8]) | open(Tag) | close(Tag) | empty(Tag)

// What the next byte belongs to.
type Mode = text | after_angle | tag_name | attributes | quoted_value

// The tag that's being read.
type PartialTag { name: Name = Name(), is_closing: Bool = false, ends_in_slash: Bool = false }

pub type Tokenizer { mode: Mode = :text, tag: PartialTag = PartialTag {} }

pub fn Tokenizer.new() -> Tokenizer { Tokenizer {} }

// Reads on from `at` and moves it, until a token is complete or the chunk runs out.
pub fn Tokenizer.next(edit self, chunk: [u8], edit at: Size) -> Token? {
  require at <= chunk.size
  claim old at <= at <= chunk.size

  while at < chunk.size {
    match @mode {
      :text => {
        start = at
        at += chunk[at..].find_or_end('<')
        if at > start { return :text(chunk[start..at]) }
        at += 1
        @mode = :after_angle
      }
      :after_angle => {
        byte = chunk[at]
        if not byte.is_letter() and byte != '/' {
          @mode = :text
          return :text("<")
        }

        @tag = PartialTag { is_closing: byte == '/' }
        at += Int(@tag.is_closing)
        @mode = :tag_name
      }
      :tag_name => {
        read_name(chunk, edit at, edit @tag.name)
        if at < chunk.size { @mode = :attributes }
      }
      :attributes => if @read_attributes(chunk, edit at) { return @end_tag() }
      :quoted_value => {
        at += chunk[at..].find_or_end('"')
        if at == chunk.size { break }
        at += 1
        @mode = :attributes
      }
    }
  }

  none
}

const name_ends = ascii_set_where(byte => byte <= ' ' or byte is '/' | '=' | '"' | '<' | '>')

inline fn read_name(chunk: [u8], edit at: Size, edit name: Name) {
  while at < chunk.size and not name_ends.has(chunk[at]) {
    name.push(chunk[at])
    at += 1
  }
}

// Reads up to a quoted value or the end of the tag, and returns true if the tag has ended.
inline fn Tokenizer.read_attributes(edit self, chunk: [u8], edit at: Size) -> Bool {
  while at < chunk.size {
    byte = chunk[at]

    // A tag that lacks its > mustn't swallow the next one, which could be a script's.
    if byte == '<' { return true }
    at += 1
    if byte == '>' { return true }
    @tag.ends_in_slash = byte == '/'
    if byte == '"' {
      @mode = :quoted_value
      break
    }
  }

  false
}

fn Tokenizer.end_tag(edit self) -> Token {
  @mode = :text
  tag = @tag.name.tag()
  if @tag.is_closing { return :close(tag) }
  if @tag.ends_in_slash or tag is :br { :empty(tag) } else { :open(tag) }
}
