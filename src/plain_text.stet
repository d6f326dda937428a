// Finds, 32 bytes at a time, how much text the decoder can emit just as it is.
import masks

const window_size = 32

// Plain text is whole, valid UTF-8, with no escape, no two spaces in a row, and no character that
// the decoder would change. This may stop short at a rare character, which the decoder then takes
// a byte at a time.
pub simd fn end(bytes: [u8], from: Size) -> Size {
  require from <= bytes.size
  claim from <= result <= bytes.size

  var at: Size = from
  while at + window_size < bytes.size {
    size = plain_size(bytes[at..at + window_size + 1])
    at += size
    if size < window_size - 3 { return at }
  }

  // Zeros aren't plain, so the text ends before them.
  var padded = [u8(0); window_size + 1]
  padded[..bytes.size - at].copy_from(bytes[at..])
  at + plain_size(padded)
}

// The window starts a character, and has one more byte to look ahead to. The answer is below
// window_size, so that no character runs past the masks.
inline fn plain_size(window: [u8]) -> Size {
  require window.size == window_size + 1

  singles = masks.bitmask_x32(k => is_plain_ascii(window[k], window[k + 1]))
  doubles = masks.bitmask_x32(k => (window[k] >= 0xC3) & (window[k] <= 0xDF))
  triples = masks.bitmask_x32(k => starts_plain_triple(window[k], window[k + 1]))
  trailing = masks.bitmask_x32(k => (window[k] & 0xC0) == 0x80)

  expected = ((doubles | triples) <<% 1) | (triples <<% 2)
  stops =
    ~(singles | doubles | triples | trailing) | (trailing ^ expected) | (1 << (window_size - 1))

  // Go back from the first stop to the start of its character.
  starts = ~expected & (stops ^ (stops -% 1))
  Size(starts.bit_width() - 1)
}

inline fn is_plain_ascii(byte: u8, next: u8) -> Bool {
  (byte >= ' ') & (byte <= '~') & (byte != '&') & ((byte != ' ') | (next != ' '))
}

// This leaves out overlong forms and surrogates, and the blocks that hold unusual spaces.
inline fn starts_plain_triple(byte: u8, next: u8) -> Bool {
  ((byte >= 0xE4) & (byte <= 0xEC))
    | ((byte == 0xE0) & (next >= 0xA0))
    | ((byte == 0xE1) & (next != 0x9A))
    | ((byte == 0xE3) & (next != 0x80))
    | ((byte == 0xED) & (next < 0xA0))
}
