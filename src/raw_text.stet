// Skips a comment, a script or a style, in which nothing but one fixed ending has any meaning.
import masks

// No ending repeats its first byte, so a match that fails can only start again at the latest byte.
pub table Kind | ending: Str {
  comment      | "!>"
  script       | "</script>"
  style        | "</style>"
}

pub type RawText { pub readonly kind: Kind, pub readonly matched: Size = 0 }
  where matched < kind.ending.size

pub fn RawText.new(kind: Kind) -> RawText { RawText { kind } }

// Moves `at` past the ending and returns true, or else moves it to the end of the chunk.
pub fn RawText.skip(edit self, chunk: [u8], edit at: Size) -> Bool {
  require at <= chunk.size
  claim old at <= at <= chunk.size
  claim if result { at > old at } else { at == chunk.size }

  spec plain = plain_skip(old @kind, old @matched, chunk, old at)

  claim at == plain.0 and plain.1 == if result { @kind.ending.size } else { @matched }

  ending = @kind.ending
  while at < chunk.size {
    invariant plain_skip(@kind, @matched, chunk, at) == plain

    if @matched == 0 {
      spec from = at
      at = skip_to_likely_ending(chunk, at, ending)
      proof false_starts_fail(@kind, 0, chunk, from, at)
    }

    byte = chunk[at].lower_ascii()
    at += 1
    matched = if byte == ending[@matched] { @matched + 1 } else { Int(byte == ending[0]) }
    if matched == ending.size { return true }
    @matched = matched
  }

  false
}

// How many bytes of the ending have been seen, after one more byte of the page.
pub spec fn matched_after(kind: Kind, matched: Int, byte: u8) -> Int {
  lower = byte.lower_ascii()
  if kind.ending.bytes.get(matched) == lower { matched + 1 } else { Int(lower == kind.ending[0]) }
}

// Looks at every byte. Returns where it stops, and how much of the ending it has seen by then.
pub spec fn plain_skip(kind: Kind, matched: Int, chunk: [u8], at: Int) -> (Int, Int) {
  require 0 <= at <= chunk.size
  decreases chunk.size - at
  claim at <= result.0 <= chunk.size

  if at == chunk.size or matched == kind.ending.size { return (at, matched) }
  plain_skip(kind, matched_after(kind, matched, chunk[at]), chunk, at + 1)
}

// Whether the ending stands here, in either case, or as much of it as the chunk has room for.
spec fn could_end_at(chunk: [u8], at: Int, ending: [u8]) -> Bool {
  require at >= 0

  every i in 0..min(ending.size, chunk.size - at) { chunk[at + i].lower_ascii() == ending[i] }
}

// Code is full of the ending's first byte, so this looks for its first, middle and last together.
simd fn skip_to_likely_ending(chunk: [u8], from: Size, ending: [u8]) -> Size {
  require from < chunk.size, ending.size > 0
  proved require not ending[0].is_letter(), not ending[ending.size - 1].is_letter()
  claim from <= result < chunk.size
  claim every at in from..result { not could_end_at(chunk, at, ending) }
  claim chunk[result] == ending[0] or result == chunk.size - 1

  middle = ending.size / 2
  last = ending.size - 1
  (first_byte, middle_byte, last_byte) = (ending[0], ending[middle] | 0x20, ending[last])
  var at: Size = from
  while at + 64 + last < chunk.size {
    found = masks.bitmask_x64(k => {
      (chunk[at + k] == first_byte)
        & ((chunk[at + k + middle] | 0x20) == middle_byte)
        & (chunk[at + k + last] == last_byte)
    })

    prove every i in at..at + 64 {
      if could_end_at(chunk, i, ending) { has_bit(found, i - at) }
    } by {
      prove chunk[i + middle] | 0x20 == chunk[i + middle].lower_ascii() | 0x20
    }

    if found != 0 { return at + masks.first_set_bit(found) }
    at += 64
  }

  min(at + chunk[at..].find_or_end(first_byte), chunk.size - 1)
}

// If no ending starts before `to`, then a match that's under way comes to nothing.
proof fn false_starts_fail(kind: Kind, matched: Int, chunk: [u8], at: Int, to: Int) {
  require 0 <= matched <= at <= to < chunk.size, matched < kind.ending.size
  require every i in 0..matched { chunk[at - matched + i].lower_ascii() == kind.ending[i] }
  require every i in at - matched..to { not could_end_at(chunk, i, kind.ending) }
  require chunk[to] == kind.ending[0] or to == chunk.size - 1
  decreases to - at
  claim plain_skip(kind, matched, chunk, at) == plain_skip(kind, 0, chunk, to)

  if at < to {
    false_starts_fail(kind, matched_after(kind, matched, chunk[at]), chunk, at + 1, to)
  }
}
