// Finds the classes among a tag's attributes, and what the site's rules make of them. It keeps one
// word at a time, so a tag can have any number of classes, of any length.
import ./attributes
import ./parts { Part, part_after }
import ./site { Roles, SiteRules, max_class_size }

// How far one tag has been searched for classes, and the roles of those that were found.
type ClassSearch {
  part: Part = :gap,
  quote: u8? = none,       // the one that's open
  is_class: Bool = false,  // the latest attribute's name
  word: [u8; max_class_size] = [0; max_class_size],
  word_size: Size = 0,  // of the whole word, and not only of the part that's kept
  found: Roles = Roles {},
}

pub type ClassReader {
  pub readonly rules: SiteRules,
  search: ClassSearch = ClassSearch {},
  pub readonly given: ProofOnly<List<u8>> = proof_only([]),  // since the last tag ended
}
  claim @rules.is_empty() or @search.is_at(attributes.read(@given), @rules)

spec fn ClassSearch.is_at(self, state: attributes.State, rules: SiteRules) -> Bool {
  @found == rules.roles_of(state.classes) and match state.place {
    :gap => @part is :gap | :slash | :quoted_value and not @is_class and @holds([], none)
    :name(name) => @part is :name and @holds(name, none)
    :after_name(is_class) => @part is :after_name and @is_class == is_class and @holds([], none)
    :before_value(is_class) => @part is :before_value and @is_class == is_class and @holds([], none)
    :bare_value(is_class, word) =>
      @part is :bare_value | :bare_equals and @is_class == is_class and @holds(word, none)
    :quoted_value(is_class, word, quote) =>
      @part is :quoted_value and @is_class == is_class and @holds(word, quote)
  }
}

spec fn ClassSearch.holds(self, word: [u8], quote: u8?) -> Bool {
  @quote == quote
    and @word_size == word.size
    and every at in 0..min(word.size, max_class_size) { @word[at] == word[at] }
}

pub fn ClassReader.new(take rules: SiteRules) -> ClassReader { ClassReader { rules } }

// Takes the next of the bytes between a tag's name and its end.
pub inline fn ClassReader.read(edit self, bytes: [u8]) {
  claim @given == old @given + bytes and identical(@rules, old @rules)

  if not @rules.is_empty() { @search.read(bytes, @rules, @given) }
  @given = proof_only(@given + bytes)
}

// Returns the roles of the tag's classes, and gets ready for the next tag.
pub inline fn ClassReader.end_tag(edit self) -> Roles {
  claim result == attributes.roles_in(@rules, old @given)
  claim @given == [] and identical(@rules, old @rules)

  var found = Roles {}
  if not @rules.is_empty() {
    @search.read(" ", @rules, @given)
    found = replace(edit @search, ClassSearch {}).found
  }

  @given = proof_only([])
  found
}

fn ClassSearch.read(edit self, bytes: [u8], rules: SiteRules, before: ProofOnly<List<u8>>) {
  proved require @is_at(attributes.read(before), rules)
  claim @is_at(attributes.read(before + bytes), rules)

  for at, byte in bytes {
    @step(byte, rules, proof_only(attributes.read(before + bytes[..at])))
  }
}

inline fn ClassSearch.step(
  edit self,
  byte: u8,
  rules: SiteRules,
  state: ProofOnly<attributes.State>,
) {
  proved require @is_at(state, rules)
  claim @is_at(attributes.step(state, byte), rules)

  if @quote is some(quote) {
    if byte > ' ' and byte != quote { @add_to_word(byte) } else { @end_word(byte, rules) }
    if byte == quote { (@quote, @is_class) = (none, false) }
    return
  }

  next = part_after(@part, byte)
  if next is :name | :bare_value | :bare_equals {
    @add_to_word(byte)
  } else {
    @end_word(byte, rules)
    if next is :gap | :slash or (byte == '"' and @part is not :before_value) { @is_class = false }
    if next is :quoted_value { @quote = byte }
  }

  @part = next
}

inline fn ClassSearch.add_to_word(edit self, byte: u8) {
  if @word_size < max_class_size { @word[@word_size] = byte }
  @word_size += 1
}

fn ClassSearch.end_word(edit self, next_byte: u8, rules: SiteRules) {
  size = replace(edit @word_size, 0)
  if @part is :name {
    @is_class = size == 5 and @word[..5].equals_no_case_ascii("class")
    return
  }

  // A bare value that runs into a quote hasn't ended, so this isn't its whole word.
  if @part is :bare_value | :bare_equals and next_byte == '"' { return }
  if @is_class and 0 < size <= max_class_size and rules.role_of(@word[..size]) is some(role) {
    @found.add(role)
  }
}
