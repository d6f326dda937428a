// Skips a comment, a script or a style, in which nothing but one fixed ending has any meaning.

// No ending repeats its first byte, so a match that fails can only start again at the latest byte.
pub table Kind | ending: Str {
  comment      | "!>"
  script       | "</script>"
  style        | "</style>"
}

pub type RawText { kind: Kind, matched: Size = 0 } where matched < kind.ending.size

pub fn RawText.new(kind: Kind) -> RawText { RawText { kind } }

// Moves `at` past the ending and returns true, or else moves it to the end of the chunk.
pub fn RawText.skip(edit self, chunk: [u8], edit at: Size) -> Bool {
  require at <= chunk.size
  claim old at <= at <= chunk.size

  ending = @kind.ending
  while at < chunk.size {
    if @matched == 0 {
      at += chunk[at..].find_or_end(ending[0])
      if at == chunk.size { break }
    }

    byte = chunk[at].lower_ascii()
    at += 1
    matched = if byte == ending[@matched] { @matched + 1 } else { Int(byte == ending[0]) }
    if matched == ending.size { return true }
    @matched = matched
  }

  false
}
