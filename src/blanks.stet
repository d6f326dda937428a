// Which texts show a reader nothing.

// The text has nothing but spaces and invisible marks.
pub spec fn is_blank(text: [u8]) -> Bool {
  opaque

  every at in 0..text.size { is_continuation_byte(text, at) or is_blank_at(text, at) }
}

// The marks are Unicode's default ignorable code points, but for the three that the decoder drops.
// They join letters, or set their shape or direction, so a text that shows something keeps them.
spec fn is_blank_at(text: [u8], at: Int) -> Bool {
  require 0 <= at < text.size

  if not utf8_whole(text, at) { return false }
  code = match utf8_width(text[at]) {
    1 => Int(text[at])
    2 => text[at] % 32 * 64 + text[at + 1] % 64
    3 => text[at] % 16 * 4096 + text[at + 1] % 64 * 64 + text[at + 2] % 64
    else =>
      text[at] % 8 * 0x40000 + text[at + 1] % 64 * 4096 + text[at + 2] % 64 * 64 + text[at + 3] % 64
  }

  code is 0x20 | 0x34F | 0x61C | 0x115F | 0x1160 | 0x17B4 | 0x17B5 | 0x180B..=0x180F
    or code is 0x200C..=0x200F | 0x202A..=0x202E | 0x2060..=0x206F | 0x3164 | 0xFE00..=0xFE0F
    or code is 0xFFA0 | 0xFFF0..=0xFFF8 | 0x1BCA0..=0x1BCA3 | 0x1D173..=0x1D17A | 0xE0000..=0xE0FFF
}

pub proof fn blanks_join(start: [u8], rest: [u8]) {
  require is_utf8(start), is_utf8(rest)
  claim is_blank(start + rest) == (is_blank(start) and is_blank(rest))
}

// Stops at the first character that shows, which in most texts is the very first.
pub fn is_all_blank(text: [u8]) -> Bool {
  proved require is_utf8(text)
  claim result == is_blank(text)

  var at: Size = 0
  while at < text.size {
    invariant at <= text.size and not is_continuation_byte(text, at)

    at += match text[at..] {
      [' ', ..] => 1
      [0xCD, 0x8F, ..] | [0xD8, 0x9C, ..] => 2
      [0xE1, 0x85, 0x9F | 0xA0, ..] | [0xE1, 0x9E, 0xB4 | 0xB5, ..] => 3
      [0xE1, 0xA0, 0x8B..=0x8F, ..] | [0xE2, 0x80, 0x8C..=0x8F | 0xAA..=0xAE, ..] => 3
      [0xE2, 0x81, 0xA0..=0xAF, ..] | [0xE3, 0x85, 0xA4, ..] | [0xEF, 0xB8, 0x80..=0x8F, ..] => 3
      [0xEF, 0xBE, 0xA0, ..] | [0xEF, 0xBF, 0xB0..=0xB8, ..] => 3
      [0xF0, 0x9B, 0xB2, 0xA0..=0xA3, ..] | [0xF0, 0x9D, 0x85, 0xB3..=0xBA, ..] => 4
      [0xF3, 0xA0, _, _, ..] => 4
      else => return false
    }
  }

  true
}
