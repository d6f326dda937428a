// Where the names and values in a tag start and end.
//
// The tokenizer and the search for classes both go by this, but each keeps its own Part, for speed.
// The tokenizer passes over a word or a quoted value in one step. The search has to stop at each
// byte, so it only runs for a site that has rules.

// What a tag's latest byte was part of. A value is bare if it has no quotes.
pub table Part | leads_into_value: Bool {
  gap          | false
  name         | false
  after_name   | false  // spaces, which the name's = may still follow
  before_value | true   // an attribute's own =, and any spaces after it
  bare_value   | true
  bare_equals  | true   // an = in a bare value
  quoted_value | false  // from its opening quote to its closing one
  slash        | false  // one that's in no value
}

// The byte is outside quotes. A slash or an = in a bare value is the value's, and any space ends
// it. So <script src=/js/> stays open, and <script src=a?b= /> is empty.
pub table part_after(part: Part, byte: u8) -> Part {
  _                    | '"'                         => :quoted_value
  :before_value        | '\''                        => :quoted_value
  :before_value        | 0..=' '                     => :before_value
  :name or :after_name | 0..=' '                     => :after_name
  _                    | 0..=' '                     => :gap
  :before_value or :bare_value or :bare_equals | '=' => :bare_equals
  :before_value or :bare_value or :bare_equals | _   => :bare_value
  _                    | '='                         => :before_value
  _                    | '/'                         => :slash
  _                    | _                           => :name
}
