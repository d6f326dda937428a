// Finds the classes among a tag's attributes, and what the site's rules make of them. It keeps one
// word at a time, so a tag can have any number of classes, of any length.
import hint
import ./site { Roles, SiteRules, max_class_size }

// What the latest byte was part of. A value is bare if it has no quotes.
pub type Part = gap | name | after_name | before_value | bare_value | quoted_value

pub type ClassReader {
  pub readonly rules: SiteRules,
  part: Part = :gap,
  is_class: Bool = false,  // the latest attribute's name
  word: [u8; max_class_size] = [0; max_class_size],
  word_size: Size = 0,  // of the whole word, and not only of the part that's kept
  found: Roles = Roles {},
}

pub fn ClassReader.new(take rules: SiteRules) -> ClassReader { ClassReader { rules } }

// Takes the next of the bytes between a tag's name and its end. The hints here and below keep the
// calls from slowing a scan that has no rules.
pub inline fn ClassReader.read(edit self, bytes: [u8]) {
  if @rules.is_empty() { return }
  hint.cold_path()
  @read_each(bytes)
}

// Returns the roles of the tag's classes, and gets ready for the next tag.
pub inline fn ClassReader.end_tag(edit self) -> Roles {
  if @rules.is_empty() { return Roles {} }
  hint.cold_path()
  @read_each(" ")
  @part = :gap
  @is_class = false
  replace(edit @found, Roles {})
}

fn ClassReader.read_each(edit self, bytes: [u8]) {
  for byte in bytes {
    next = part_after(@part, byte)
    if next is :name | :bare_value or (@part is :quoted_value and byte > ' ' and byte != '"') {
      if @word_size < max_class_size { @word[@word_size] = byte }
      @word_size += 1
    } else {
      @end_word(byte)
      if next is :gap or (byte == '"' and @part is not :before_value) { @is_class = false }
    }

    @part = next
  }
}

fn ClassReader.end_word(edit self, next_byte: u8) {
  size = replace(edit @word_size, 0)
  if @part is :name {
    @is_class = size == 5 and @word[..5].equals_no_case_ascii("class")
    return
  }

  // A bare value that runs into a quote hasn't ended, so this isn't its whole word.
  if @part is :bare_value and next_byte == '"' { return }
  if @is_class and 0 < size <= max_class_size and @rules.role_of(@word[..size]) is some(role) {
    @found.add(role)
  }
}

// Unlike the tokenizer, this ends a bare value at any space, even after an =, as in `to=/a?b= c`.
table part_after(part: Part, byte: u8) -> Part {
  :quoted_value                | '"'     => :gap
  :quoted_value                | _       => :quoted_value
  _                            | '"'     => :quoted_value
  :before_value                | 0..=' ' => :before_value
  :name or :after_name         | 0..=' ' => :after_name
  _                            | 0..=' ' => :gap
  :before_value or :bare_value | _       => :bare_value
  _                            | '='     => :before_value
  _                            | '/'     => :gap
  _                            | _       => :name
}
