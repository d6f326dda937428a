// The names of tags and attributes, packed into words so that comparing two takes no loop.

pub type Tag =
  | head
  | title
  | headline
  | summary
  | date
  | story
  | aside
  | box
  | para
  | menu
  | link
  | br
  | script
  | style
  | other

pub const max_name_size = 32

// Holds a name's first bytes in lower case, with the first of them in the lowest bits.
pub type Name {
  words: [u64; max_name_size / 8] = [0; max_name_size / 8],

  // All names that are too long to keep count as one byte over, so a push needs no overflow check.
  pub readonly size: Size = 0,
  pub readonly spelling: ProofOnly<List<u8>> = proof_only([]),
}
  claim @size == min(@spelling.size, max_name_size + 1)
  claim every byte in @spelling { byte != 0 }
  claim every i in 0..max_name_size { byte_of(@words, i) == (@spelling.get(i) else 0) }

spec fn byte_of(words: [u64; max_name_size / 8], index: Int) -> u8 {
  require 0 <= index < max_name_size

  u8.wrap(words[index / 8] >> (index % 8 * 8))
}

pub fn Name.new() -> Name {
  claim result.spelling == []

  Name {}
}

pub inline fn Name.push(edit self, byte: u8) {
  proved require byte != 0
  claim @spelling == old @spelling + [byte.lower_ascii()]

  if @size < max_name_size {
    set_byte(edit @words, @size, byte.lower_ascii())
    @size += 1
  } else {
    @size = max_name_size + 1
  }

  @spelling = proof_only(@spelling + [byte.lower_ascii()])
}

inline fn set_byte(edit words: [u64; max_name_size / 8], index: Size, byte: u8) {
  require index < max_name_size
  claim every i in 0..max_name_size {
    byte_of(words, i) == (byte_of(old words, i) | if i == index { byte } else { 0 })
  }

  words[index / 8] |= u64(byte) <<% (index % 8 * 8)
}

pub fn Name.byte(self, index: Size) -> u8 {
  require index < max_name_size
  claim result == (@spelling.get(index) else 0)

  u8.wrap(@words[index / 8] >> (index % 8 * 8))
}

// A name that was too long to keep matches nothing. Otherwise a tag that only begins the same way
// could end a hidden element.
pub fn Name.matches(self, other: Name) -> Bool {
  claim result == (@spelling == other.spelling and @size <= max_name_size)

  @words == other.words and @size == other.size and @size <= max_name_size
}

fn packed(name: Str) -> u64 { name.bytes.load_le64_padded() }

const head_word = packed("head")
const title_word = packed("title")
const headline_word = packed("headline")
const summary_word = packed("summary")
const date_word = packed("date")
const story_word = packed("story")
const aside_word = packed("aside")
const box_word = packed("box")
const para_word = packed("para")
const menu_word = packed("menu")
const link_word = packed("link")
const br_word = packed("br")
const script_word = packed("script")
const style_word = packed("style")
const hidden_word = packed("hidden")

pub fn Name.is_hidden_attribute(self) -> Bool {
  claim result == (@spelling == "hidden")

  @words[0] == hidden_word
}

pub spec fn tag_named(name: [u8]) -> Tag {
  if name == "head" { return :head }
  if name == "title" { return :title }
  if name == "headline" { return :headline }
  if name == "summary" { return :summary }
  if name == "date" { return :date }
  if name == "story" { return :story }
  if name == "aside" { return :aside }
  if name == "box" { return :box }
  if name == "para" { return :para }
  if name == "menu" { return :menu }
  if name == "link" { return :link }
  if name == "br" { return :br }
  if name == "script" { return :script }
  if name == "style" { return :style }
  :other
}

pub fn Name.tag(self) -> Tag {
  claim result == tag_named(@spelling)

  if @size > 8 { return :other }

  match @words[0] {
    names.head_word => :head
    names.title_word => :title
    names.headline_word => :headline
    names.summary_word => :summary
    names.date_word => :date
    names.story_word => :story
    names.aside_word => :aside
    names.box_word => :box
    names.para_word => :para
    names.menu_word => :menu
    names.link_word => :link
    names.br_word => :br
    names.script_word => :script
    names.style_word => :style
    else => :other
  }
}
