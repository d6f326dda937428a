// The start of a text of any length, in a buffer that never grows.
import unicode
import ./blanks
import ./word_cut

// Whether a character ends at the limit depends on the code point that follows, so keep that too.
const lookahead = 4

pub type Excerpt {
  buffer: List<u8>,
  pub readonly size: Size = 0,         // of the whole text, and not only of the part that's kept
  pub readonly is_blank: Bool = true,  // also of the whole text, so the limit can't affect it
  owes_space: Bool = false,            // A space is held back until a word follows it.
  pub readonly whole: ProofOnly<List<u8>> = proof_only([]),
} where buffer.size >= lookahead
  claim @size == @whole.size and holds_start(@buffer, @whole)
  claim is_clean(@whole) and @whole.first() != ' ' and @whole.last() != ' '
  claim @is_blank == blanks.is_blank(@whole)

spec fn holds_start(buffer: [u8], whole: [u8]) -> Bool {
  every at in 0..min(buffer.size, whole.size) { buffer[at] == whole[at] }
}

pub fn Excerpt.new(limit: Size) -> Excerpt {
  claim result.limit() == limit

  Excerpt { buffer: List.filled(limit + lookahead, u8(0)) }
}

pub fn Excerpt.limit(self) -> Size { @buffer.size - lookahead }

// The start of the text, which may stop inside a character.
pub fn Excerpt.kept(self) -> [u8] { @buffer[..min(@size, @buffer.size)] }

pub fn Excerpt.clear(edit self) {
  claim @whole == []

  @whole = proof_only([])
  @size = 0
  @is_blank = true
  @owes_space = false
}

// Whole code points of UTF-8, with no byte below a space, and no two spaces in a row.
pub spec fn is_clean(text: [u8]) -> Bool {
  is_utf8(text) and every at in 0..text.size {
    text[at] > ' ' or (text[at] == ' ' and text.get(at + 1) != ' ')
  }
}

// Where two pieces meet, their spaces become one, and those at the ends of the text are dropped.
pub fn Excerpt.add(edit self, piece: [u8]) {
  proved require is_clean(piece)
  claim without_spaces(@whole) == without_spaces(old @whole) + without_spaces(piece)

  var words = piece
  if words.first() == ' ' {
    @owes_space = true
    words = words[1..]
  }

  if words.is_empty() { return }
  spec var whole = @whole
  if @owes_space and @size > 0 {
    append(edit @buffer, edit @size, " ")
    proof blanks.blanks_join(whole, " ")
    spec whole += [' ']
  }

  @owes_space = words.last() == ' '
  words = words[..words.size - Int(@owes_space)]
  append(edit @buffer, edit @size, words)
  prove is_clean(whole) and is_clean(words)
  proof blanks.blanks_join(whole, words)
  if @is_blank { @is_blank = blanks.is_all_blank(words) }
  @whole = proof_only(whole + words)
}

pub spec fn without_spaces(text: [u8]) -> List<u8> { text.filter(byte => byte != ' ') }

fn append(edit buffer: [u8], edit size: Size, bytes: [u8]) {
  if size < buffer.size {
    fitting = bytes.first_items(buffer.size - size)
    buffer[size..size + fitting.size].copy_from(fitting)
  }

  size = Size.of(size + bytes.size) else panic("a text is under 64 PiB")
}

pub fn Excerpt.copy_from(edit self, other: Excerpt) {
  require other.limit() >= @limit()
  claim @whole == other.whole

  kept = other.kept().first_items(@buffer.size)
  @buffer[..kept.size].copy_from(kept)
  @size = other.size
  @is_blank = other.is_blank
  @whole = proof_only(other.whole)
  @owes_space = other.owes_space
}

pub fn Excerpt.is_shortened(self) -> Bool {
  claim result == (@whole.size > @limit())

  @size > @limit()
}

// As much of the text as fits in the limit without splitting a character that a reader sees.
pub fn Excerpt.text(self) -> Str {
  claim result.size <= @limit()
  claim is_plain_cut_of(result.bytes, @whole, @limit())
  claim never panics

  kept = @known_text()
  if not @is_shortened() { return kept }
  kept[..unicode.grapheme_start(kept, @limit())].trim_end()
}

// The whole text if it fits in the limit, and otherwise its first words and an ellipsis.
pub fn Excerpt.text_with_ellipsis(self) -> Text {
  claim result.size <= @limit()
  claim if @whole.size > @limit() {
    word_cut.is_ellipsis_cut_of(result.bytes, @whole, @limit())
  } else {
    result.bytes == @whole
  }

  if not @is_shortened() { return @text() }
  word_cut.shortened(@known_text(), @limit())
}

fn Excerpt.known_text(self) -> Str {
  @whole_code_points().utf8() else panic("only UTF-8 is added to an excerpt")
}

// The text up to the end of the first code point that's over the limit, if there is one.
fn Excerpt.whole_code_points(self) -> [u8] {
  claim result.is_prefix_of(@whole)
    and is_utf8(result)
    and not is_continuation_byte(@whole, result.size)
  claim result.size >= min(@size, @limit() + 1)

  kept = @kept()
  var end = min(kept.size, @limit() + 1)
  while end < kept.size and kept[end] is 0x80..=0xBF { end += 1 }

  proof code_points_are_short(@whole, @limit() + 1)
  kept[..end]
}

// The text is the start of the whole, up to the end of a code point, and is all of it if that fits.
pub spec fn is_plain_cut_of(text: [u8], whole: [u8], limit: Size) -> Bool {
  if whole.size <= limit { return text == whole }
  text.is_prefix_of(whole)
    and not is_continuation_byte(whole, text.size)
    and (not unicode.is_ascii_boundary(whole, limit) or text.size >= limit - 1)
    and any size in limit + 1..=whole.size { ends_before_character(text, whole[..size], limit) }
}

// But for a final space, the text is all that comes before the first character that doesn't fit.
pub spec fn ends_before_character(text: [u8], start: [u8], limit: Size) -> Bool {
  start.size <= 1 << 48
    and start.utf8() is some(valid)
    and text == valid[..unicode.grapheme_start(valid, limit)].trim_end()
}

proof fn code_points_are_short(text: [u8], at: Int) {
  require is_utf8(text), at >= 0
  decreases text.size
  claim any i in at..at + lookahead { not is_continuation_byte(text, i) }

  if text.size > 0 {
    width = utf8_width(text[0])
    if width <= at { code_points_are_short(text[width..], at - width) }
  }
}
