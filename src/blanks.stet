// Which texts show a reader nothing.

// The text has nothing but spaces and invisible marks.
pub spec fn is_blank(text: [u8]) -> Bool {
  every at in 0..text.size { is_continuation_byte(text, at) or is_blank_at(text, at) }
}

// The marks join letters or set their direction, so they aren't dropped from a text that has any.
spec fn is_blank_at(text: [u8], at: Int) -> Bool {
  require 0 <= at < text.size

  if not utf8_whole(text, at) { return false }
  code = match utf8_width(text[at]) {
    1 => Int(text[at])
    2 => text[at] % 32 * 64 + text[at + 1] % 64
    3 => text[at] % 16 * 4096 + text[at + 1] % 64 * 64 + text[at + 2] % 64
    else => return false
  }

  code is 0x20 | 0x61C | 0x200C..=0x200F | 0x202A..=0x202E | 0x2060..=0x2069
}
