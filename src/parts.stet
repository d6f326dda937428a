// Where the names and values in a tag start and end.
//
// The tokenizer and the search for classes both go by this, but each keeps its own Part, for speed.
// The tokenizer passes over a word or a quoted value in one step. The search has to stop at each
// byte, so it only runs for a site that has rules.

// What a tag's latest byte was part of. A value is bare if it has no quotes.
pub type Part =
  | name
  | after_name    // spaces, which the name's = may still follow
  | before_value  // an attribute's own =, and any spaces after it
  | bare_value
  | bare_equals   // an = in a bare value
  | quoted_value  // from its opening quote to its closing one
  | gap           // any other spaces
  | slash         // one that's in no value

// The byte is outside quotes. A slash or an = in a bare value is the value's, and any space ends
// it. So <script src=/js/> stays open, and <script src=a?b= /> is empty.
pub inline fn part_after(part: Part, byte: u8) -> Part {
  is_in_value = part is :before_value | :bare_value | :bare_equals
  match byte {
    0..=' ' => match part {
      :name | :after_name => :after_name
      :before_value => :before_value
      else => :gap
    }
    '=' => if is_in_value { :bare_equals } else { :before_value }
    '/' => if is_in_value { :bare_value } else { :slash }
    '"' => :quoted_value
    '\'' if part is :before_value => :quoted_value
    else => if is_in_value { :bare_value } else { :name }
  }
}
