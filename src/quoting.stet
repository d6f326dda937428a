// Tells when a tag has lost a quote, so that a value has run on past the tag's end. Such a value
// may have swallowed the start of a script, a menu or a hidden block. There's no telling where that
// ends, so nothing more is safe to show.
import ./parts { Part, part_after }

// Follows one tag, from the first letter of its name.
pub type Quoting {
  pub readonly part: Part = :name,
  pub readonly has_angle_in_value: Bool = false,
  pub readonly looks_misquoted: Bool = false,
}

pub inline fn Quoting.new() -> Quoting { Quoting {} }

// Neither sign is enough alone, since a value may hold a < or >, and most slips swallow nothing.
pub fn Quoting.has_lost_quote(self) -> Bool { @has_angle_in_value and @looks_misquoted }

// Takes a byte that's outside quotes, or that opens them.
pub inline fn Quoting.add(edit self, byte: u8) {
  if is_out_of_place(@part, byte) { @looks_misquoted = true }
  @part = part_after(@part, byte)
}

// This is quicker than adding each byte of a word. But for a ', they all have the effect of a
// letter, and only the first has any.
pub inline fn Quoting.start_word(edit self) { @add('a') }

pub fn Quoting.add_quoted_angle(edit self) { @has_angle_in_value = true }

// Whether no well-formed tag has this byte after this part.
table is_out_of_place(part: Part, byte: u8) -> Bool {
  _                             | 0..=' ' or '/' or '=' => false
  _                             | '<'                   => true  // The tag lacks its >.
  :before_value or :bare_equals | _                     => false
  _                             | '"'                   => true  // A value in quotes follows no =.
  :bare_value                   | _                     => false
  _                             | '\''                  => true  // A ' is in no value.
  :quoted_value or :slash       | _                     => true  // A name has no space before it.
  _                             | _                     => false
}
