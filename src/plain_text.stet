// Finds, 32 bytes at a time, how much text the decoder can emit just as it is.
part proofs/plain_text

import masks
import ./decoder

const window_size = 32

// Plain text is whole, valid UTF-8, with no escape, no two spaces in a row, and no character that
// the decoder would change. This may stop short at a rare character, which the decoder then takes
// a byte at a time.
pub simd fn end(bytes: [u8], from: Size) -> Size {
  require from <= bytes.size
  claim from <= result <= bytes.size
  claim is_plain(bytes[from..result])
  claim every i in from..result { not starts_two_spaces(bytes, i) }

  var at: Size = from
  while at + window_size < bytes.size {
    size = plain_size(bytes[at..at + window_size + 1])
    proof runs_join(bytes, from, at, at + size)
    at += size
    if size < window_size - 3 { return at }
  }

  // Zeros aren't plain, so the text ends before them.
  var padded = [u8(0); window_size + 1]
  padded[..bytes.size - at].copy_from(bytes[at..])
  size = plain_size(padded)
  prove size <= bytes.size - at and padded[..size] == bytes[at..at + size]
  proof runs_join(bytes, from, at, at + size)
  at + size
}

// Decoding this a byte at a time would leave each character as it is.
pub spec fn is_plain(text: [u8]) -> Bool {
  is_utf8(text)
    and every at in 0..text.size { is_continuation_byte(text, at) or is_plain_at(text, at) }
}

pub spec fn is_plain_at(text: [u8], at: Int) -> Bool {
  require 0 <= at < text.size

  if not utf8_whole(text, at) { return false }
  code = match utf8_width(text[at]) {
    1 => Int(text[at])
    2 => text[at] % 32 * 64 + text[at + 1] % 64
    3 => text[at] % 16 * 4096 + text[at + 1] % 64 * 64 + text[at + 2] % 64
    else => return false
  }

  code == 0x20 or (text[at] != '&' and decoder.treatment_of(u32(code)) is :kept)
}

pub spec fn starts_two_spaces(bytes: [u8], at: Int) -> Bool {
  bytes.get(at) == ' ' and bytes.get(at + 1) == ' '
}

// The window starts a character, and has one more byte to look ahead to. The answer is below
// window_size, so that no character runs past the masks.
inline fn plain_size(window: [u8]) -> Size {
  require window.size == window_size + 1
  claim result < window_size and is_plain(window[..result])
  claim every i in 0..result { window[i] != 0 and not starts_two_spaces(window, i) }

  singles = masks.bitmask_x32(k => is_plain_ascii(window[k], window[k + 1]))
  doubles = masks.bitmask_x32(k => (window[k] >= 0xC3) & (window[k] <= 0xDF))
  triples = masks.bitmask_x32(k => starts_plain_triple(window[k], window[k + 1]))
  trailing = masks.bitmask_x32(k => (window[k] & 0xC0) == 0x80)
  size = size_of_whole_characters(singles, doubles, triples, trailing)
  proof run_is_plain(window, 0, size)
  size
}

// The masks have the first bytes of characters of each size, and the bytes that follow those.
inline fn size_of_whole_characters(
  singles: u32,
  doubles: u32,
  triples: u32,
  trailing: u32,
) -> Size {
  claim result < window_size and not should_trail(doubles, triples, result)
  claim every k in 0..window_size {
    if k < result {
      (has_bit(singles, k) or has_bit(doubles, k) or has_bit(triples, k) or has_bit(trailing, k))
        and has_bit(trailing, k) == should_trail(doubles, triples, k)
    }
  }

  expected = ((doubles | triples) <<% 1) | (triples <<% 2)
  stops =
    ~(singles | doubles | triples | trailing) | (trailing ^ expected) | (1 << (window_size - 1))

  // Go back from the first stop to the start of its character.
  starts = ~expected & (stops ^ (stops -% 1))
  Size(starts.bit_width() - 1)
}

inline fn is_plain_ascii(byte: u8, next: u8) -> Bool {
  (byte >= ' ') & (byte <= '~') & (byte != '&') & ((byte != ' ') | (next != ' '))
}

// This leaves out overlong forms and surrogates, and the blocks that hold unusual spaces.
inline fn starts_plain_triple(byte: u8, next: u8) -> Bool {
  ((byte >= 0xE4) & (byte <= 0xEC))
    | ((byte == 0xE0) & (next >= 0xA0))
    | ((byte == 0xE1) & (next != 0x9A))
    | ((byte == 0xE3) & (next != 0x80))
    | ((byte == 0xED) & (next < 0xA0))
}
