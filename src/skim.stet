// Passes over the inside of a menu or a hidden element 64 bytes at a time.
//
// Few tags matter there: those with the element's own name, and those that start a script, a style
// or a comment. This only finds how far it's safe to jump, and leaves those tags to the tokenizer,
// along with any that may have a < or > in a value.
part proofs/skim

import masks
import ./markup { Cover, State, name_at, read_from }
import ./names { Name }
import ./site { SiteRules }

// A window's last < needs this many more bytes, as in "</me".
const lookahead = 3

// There must be no tag open at `from`. Returns `from` or the place of a later < or > that's outside
// any value, with no tag that matters in between.
pub simd fn skip_other_tags(
  chunk: [u8],
  from: Size,
  name: Name,
  rules: ProofOnly<SiteRules>,
) -> Size {
  require from <= chunk.size
  proved require name.size > 0
  claim from <= result <= chunk.size

  // The jump makes no difference to what the page shows, or to where the element ends.
  claim every depth: Size {
    if depth > 0 {
      read_from(rules, inside(name, depth), chunk, result)
        == read_from(rules, inside(name, depth), chunk, from)
    }
  }

  var at: Size = from, safe: Size = from, carry: u64 = 0, single_carry: u64 = 0
  while at + 64 + lookahead <= chunk.size {
    invariant from <= safe <= at <= chunk.size and (safe == from or can_land(chunk, from, safe))
    invariant every i in from..at { is_passable(chunk, from, i, name.spelling) }

    // The carry has every bit if the earlier windows left a quote open.
    invariant carry == if has_odd_quotes(chunk, from, at) { u64.max_value() } else { 0 }
    invariant single_carry == Int(may_be_single_quoted(chunk, from, at))

    angles = masks.bitmask_x64(k => (chunk[at + k] | 2) == '>')  // < and > differ in one bit.

    // After an even number of double quotes, a < or > can't be inside them, whether or not the last
    // tag ended. After an odd number it may be, and only the tokenizer can tell.
    quotes = masks.bitmask_x64(k => chunk[at + k] == '"')
    odd_quotes = after_odd_quotes(chunk, proof_only(from), at, quotes, carry)
    var outside = angles & ~odd_quotes
    var stops = angles & (odd_quotes | masks.bitmask_x64(k => could_matter(chunk, at + k, name)))

    // The same goes for one that may be in single quotes. A double quote there stops the skim too,
    // since it would upset the count.
    if (before_single_quotes(chunk, at) | single_carry) != 0 {
      single_quoted = in_single_quotes(chunk, proof_only(from), at, edit single_carry)
      outside &= ~single_quoted
      stops |= (angles | quotes) & single_quoted
    } else {
      proof stays_unquoted(chunk, from, at, at + 64)
    }

    prove every i in at..at + 64 {
      has_bit(stops, i - at) or is_passable(chunk, from, i, name.spelling)
    }

    if last_up_to_stop(outside, stops) is some(k) { safe = at + k }
    if stops != 0 { break }

    carry = 0 -% (odd_quotes >> 63)
    at += 64
  }

  prove every depth: Size {
    if depth > 0 and safe != from {
      read_from(rules, inside(name, depth), chunk, safe)
        == read_from(rules, inside(name, depth), chunk, from)
    }
  } by {
    passes_unchanged(rules, inside(name, depth), chunk, from, from, safe)
  }

  safe
}

pub spec fn inside(name: Name, depth: Int) -> State {
  State { cover: Cover { name: name.spelling, depth } }
}

// This is false only if a < at `at` would start nothing that matters.
inline fn could_matter(chunk: [u8], at: Size, name: Name) -> Bool {
  require at + lookahead < chunk.size
  proved require name.size > 0
  claim result or starts_nothing(chunk, at, name.spelling)

  // Setting 0x20 ignores case. After a name of one letter, setting every bit lets any byte match.
  ignored: u8 = if name.size < 2 { 0xFF } else { 0x20 }
  (first, second) = (name.byte(0) | 0x20, name.byte(1) | ignored)
  (a, b, c) = (chunk[at + 1], chunk[at + 2], chunk[at + 3])
  (((a | 0x20) == first) & ((b | ignored) == second))
    | ((a == '/') & ((b | 0x20) == first) & ((c | ignored) == second))
    | (((a | 0x20) == 's') & (((b | 0x20) == 'c') | ((b | 0x20) == 't')))
    | (a == '!')
}

// Bit k is set if the double quotes are odd up to and including the byte at `at + k`.
inline fn after_odd_quotes(
  chunk: [u8],
  from: ProofOnly<Size>,
  at: Size,
  quotes: u64,
  carry: u64,
) -> u64 {
  require at + 64 <= chunk.size
  proved require every k in 0..64 { has_bit(quotes, k) == (chunk[at + k] == '"') }
  proved require from <= at,
    carry == if has_odd_quotes(chunk, from, at) { u64.max_value() } else { 0 }
  claim every k in 0..64 {
    has_bit(result, k) == has_odd_quotes(chunk, from, at + k + 1)
  }

  running_parity(quotes) ^ carry
}

// Bit k is set if an odd number of bits 0 to k are.
inline fn running_parity(bits: u64) -> u64 {
  claim every k in 0..64 {
    has_bit(result, k) == (has_bit(result, k - 1) != has_bit(bits, k))
  }

  var parity = bits
  for step in 0..6 { parity ^= parity <<% (1 << step) }
  parity
}

inline fn before_single_quotes(chunk: [u8], at: Size) -> u64 {
  require at + 64 < chunk.size

  masks.bitmask_x64(k => chunk[at + k + 1] == '\'')
}

// Bit k is set if the latest ' up to the byte at `at + k` could have opened a value. One that ends
// a value or stands in a word seldom could. The carry is bit 0, and becomes the next window's.
inline fn in_single_quotes(chunk: [u8], from: ProofOnly<Size>, at: Size, edit carry: u64) -> u64 {
  require at + 64 < chunk.size
  proved require from <= at, carry == Int(may_be_single_quoted(chunk, from, at))
  claim every k in 0..64 {
    has_bit(result, k) == may_be_single_quoted(chunk, from, at + k)
  }

  claim carry == Int(may_be_single_quoted(chunk, from, at + 64))

  before_quotes = before_single_quotes(chunk, at)
  before_values = masks.bitmask_x64(k => (chunk[at + k] == '=') | (chunk[at + k] <= ' '))
  switched(before_quotes & before_values, before_quotes & ~before_values, edit carry)
}

// Bit 0 is the carry, and each later bit repeats the one below it, unless that's in `on` or `off`.
// The carry becomes bit 64.
inline fn switched(on: u64, off: u64, edit carry: u64) -> u64 {
  proved require (on & off) == 0, carry <= 1
  claim has_bit(result, 0) == (old carry == 1)
  claim every k in 1..64 {
    has_bit(result, k)
      == (has_bit(on, k - 1) or (has_bit(result, k - 1) and not has_bit(off, k - 1)))
  }

  claim carry == Int(has_bit(on, 63) or (has_bit(result, 63) and not has_bit(off, 63)))

  // These are the borrows of a subtraction, which run from each `on` to the next `off`.
  bits = (off -% on -% carry) ^ off ^ on
  carry = (on | (bits & ~off)) >> 63
  bits
}

// The highest of the bits that has no stop below it.
inline fn last_up_to_stop(bits: u64, stops: u64) -> Int? {
  claim if result is some(k) {
    has_bit(bits, k) and every below in 0..64 { below >= k or not has_bit(stops, below) }
  }

  // With no stop, this mask has every bit.
  reached = bits & (stops ^ (stops -% 1))
  if reached == 0 { none } else { 63 - reached.leading_zeros() }
}
