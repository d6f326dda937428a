// Skips a comment, a script or a style, in which nothing but one fixed ending has any meaning.
import masks

// No ending repeats its first byte, so a match that fails can only start again at the latest byte.
pub table Kind | ending: Str {
  comment      | "!>"
  script       | "</script>"
  style        | "</style>"
}

pub type RawText { kind: Kind, matched: Size = 0 } where matched < kind.ending.size

pub fn RawText.new(kind: Kind) -> RawText { RawText { kind } }

// Moves `at` past the ending and returns true, or else moves it to the end of the chunk.
pub fn RawText.skip(edit self, chunk: [u8], edit at: Size) -> Bool {
  require at <= chunk.size
  claim old at <= at <= chunk.size
  claim if result { at > old at } else { at == chunk.size }

  ending = @kind.ending
  while at < chunk.size {
    if @matched == 0 { at = skip_to_likely_ending(chunk, at, ending) }
    byte = chunk[at].lower_ascii()
    at += 1
    matched = if byte == ending[@matched] { @matched + 1 } else { Int(byte == ending[0]) }
    if matched == ending.size { return true }
    @matched = matched
  }

  false
}

// Code is full of the ending's first byte, so this looks for its first, middle and last together.
// It passes no place where the ending could start, even if the ending runs into the next chunk.
simd fn skip_to_likely_ending(chunk: [u8], from: Size, ending: [u8]) -> Size {
  require from < chunk.size, ending.size > 0
  claim from <= result < chunk.size

  middle = ending.size / 2
  last = ending.size - 1
  (first_byte, middle_byte, last_byte) = (ending[0], ending[middle] | 0x20, ending[last])
  var at: Size = from
  while at + 64 + last < chunk.size {
    found = masks.bitmask_x64(k => {
      (chunk[at + k] == first_byte)
        & ((chunk[at + k + middle] | 0x20) == middle_byte)
        & (chunk[at + k + last] == last_byte)
    })

    if found != 0 { return at + masks.first_set_bit(found) }
    at += 64
  }

  min(at + chunk[at..].find_or_end(first_byte), chunk.size - 1)
}
