// Which texts show a reader nothing.

// The text has nothing but spaces and invisible marks.
pub spec fn is_blank(text: [u8]) -> Bool {
  opaque

  every at in 0..text.size { is_continuation_byte(text, at) or is_blank_at(text, at) }
}

// The marks join letters or set their direction, so a text that shows something keeps them.
spec fn is_blank_at(text: [u8], at: Int) -> Bool {
  require 0 <= at < text.size

  if not utf8_whole(text, at) { return false }
  code = match utf8_width(text[at]) {
    1 => Int(text[at])
    2 => text[at] % 32 * 64 + text[at + 1] % 64
    3 => text[at] % 16 * 4096 + text[at + 1] % 64 * 64 + text[at + 2] % 64
    else => return false
  }

  code is 0x20 | 0x61C | 0x200C..=0x200F | 0x202A..=0x202E | 0x2060..=0x2069
}

pub proof fn blanks_join(start: [u8], rest: [u8]) {
  require is_utf8(start), is_utf8(rest)
  claim is_blank(start + rest) == (is_blank(start) and is_blank(rest))
}

// Stops at the first character that shows, which in most texts is the very first.
pub fn is_all_blank(text: [u8]) -> Bool {
  proved require is_utf8(text)
  claim result == is_blank(text)

  var at: Size = 0
  while at < text.size {
    invariant at <= text.size and not is_continuation_byte(text, at)

    at += match text[at..] {
      [' ', ..] => 1
      [0xD8, 0x9C, ..] => 2
      [0xE2, 0x80, 0x8C..=0x8F | 0xAA..=0xAE, ..] | [0xE2, 0x81, 0xA0..=0xA9, ..] => 3
      else => return false
    }
  }

  true
}
