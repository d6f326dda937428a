// Passes over the inside of a menu or a hidden element 64 bytes at a time.
//
// Few tags matter there: those with the element's own name, and those that start a script, a style
// or a comment. This only finds how far it's safe to jump, and leaves those tags to the tokenizer,
// along with any that may have a < or > in a value.
import masks
import ./names { Name }

// A window's last < needs this many more bytes, as in "</me".
const lookahead = 3

// There must be no tag open at `from`. Returns `from` or the place of a later < or > that's outside
// any value, with no tag that matters in between.
pub simd fn skip_other_tags(chunk: [u8], from: Size, name: Name) -> Size {
  require from <= chunk.size
  claim from <= result <= chunk.size

  // Setting 0x20 ignores case. After a name of one letter, setting every bit lets any byte match.
  ignored: u8 = if name.size < 2 { 0xFF } else { 0x20 }
  (first, second) = (name.byte(0) | 0x20, name.byte(1) | ignored)

  var at: Size = from, safe: Size = from, carry: u64 = 0
  while at + 64 + lookahead <= chunk.size {
    angles = masks.bitmask_x64(k => (chunk[at + k] | 2) == '>')  // < and > differ in one bit.
    quotes = masks.bitmask_x64(k => chunk[at + k] == '"')
    could_matter = masks.bitmask_x64(k => {
      (a, b, c) = (chunk[at + k + 1], chunk[at + k + 2], chunk[at + k + 3])
      (((a | 0x20) == first) & ((b | ignored) == second))
        | ((a == '/') & ((b | 0x20) == first) & ((c | ignored) == second))
        | (((a | 0x20) == 's') & (((b | 0x20) == 'c') | ((b | 0x20) == 't')))
        | (a == '!')
    })

    // After an even number of quotes, a < or > can't be in a value, whether or not the last tag
    // ended. After an odd number it may be, and only the tokenizer can tell.
    odd_quotes = running_parity(quotes) ^ carry
    stops = angles & (odd_quotes | could_matter)

    // With no stop, this mask has every bit.
    up_to_stop = stops ^ (stops -% 1)
    starts = angles & ~odd_quotes & up_to_stop
    if starts != 0 { safe = at + 63 - starts.leading_zeros() }
    if stops != 0 { break }

    carry = 0 -% (odd_quotes >> 63)
    at += 64
  }

  safe
}

// Bit k is set if an odd number of bits 0 to k are.
inline fn running_parity(bits: u64) -> u64 {
  var parity = bits
  for step in 0..6 { parity ^= parity <<% (1 << step) }
  parity
}
