// The start of a text of any length, in a buffer that never grows.
import unicode

// Whether a character ends at the limit depends on the code point that follows, so keep that too.
const lookahead = 4

pub type Excerpt {
  buffer: List<u8>,
  pub readonly size: Size = 0,  // of the whole text, and not only of the part that's kept
  owes_space: Bool = false,     // A space is held back until a word follows it.
} where buffer.size >= lookahead

pub fn Excerpt.new(limit: Size) -> Excerpt {
  claim result.limit() == limit

  Excerpt { buffer: List.filled(limit + lookahead, u8(0)) }
}

pub fn Excerpt.limit(self) -> Size { @buffer.size - lookahead }

// The start of the text, which may stop inside a character.
pub fn Excerpt.kept(self) -> [u8] { @buffer[..min(@size, @buffer.size)] }

pub fn Excerpt.clear(edit self) {
  @size = 0
  @owes_space = false
}

// Whole code points of UTF-8, with no byte below a space, and no two spaces in a row.
pub spec fn is_clean(text: [u8]) -> Bool {
  is_utf8(text) and every at in 0..text.size {
    text[at] > ' ' or (text[at] == ' ' and text.get(at + 1) != ' ')
  }
}

// Where two pieces meet, their spaces become one, and those at the ends of the text are dropped.
pub fn Excerpt.add(edit self, piece: [u8]) {
  proved require is_clean(piece)

  var words = piece
  if words.first() == ' ' {
    @owes_space = true
    words = words[1..]
  }

  if words.is_empty() { return }
  if @owes_space and @size > 0 { @append(" ") }
  @owes_space = words.last() == ' '
  @append(words[..words.size - Int(@owes_space)])
}

fn Excerpt.append(edit self, bytes: [u8]) {
  if @size < @buffer.size {
    fitting = bytes.first_items(@buffer.size - @size)
    @buffer[@size..@size + fitting.size].copy_from(fitting)
  }

  @size = Size.of(@size + bytes.size) else panic("a text is under 64 PiB")
}

pub fn Excerpt.copy_from(edit self, other: Excerpt) {
  require other.limit() >= @limit()

  kept = other.kept().first_items(@buffer.size)
  @buffer[..kept.size].copy_from(kept)
  @size = other.size
  @owes_space = other.owes_space
}

pub fn Excerpt.is_shortened(self) -> Bool { @size > @limit() }

// As much of the text as fits in the limit without splitting a character that a reader sees.
pub fn Excerpt.text(self) -> Str {
  claim result.size <= @limit()

  kept = @kept().trim_partial_char().utf8() else panic("only UTF-8 is added to an excerpt")
  kept[..unicode.grapheme_start(kept, @limit())].trim_end()
}
