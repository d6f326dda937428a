import random
import ./excerpt { Excerpt }

fn decoded(bytes: [u8], chunk_size: Int = 1000) -> Text {
  var decoder = Decoder(), text = Excerpt(4 * bytes.size)
  for chunk in bytes.chunks(chunk_size) { decoder.decode(chunk, piece => text.add(piece)) }
  decoder.flush(piece => text.add(piece))
  text.text()
}

test "escapes are resolved once, wherever the chunks are cut" {
  raw = "&lt;a&gt; &quot;b&apos; &amp;lt; caf&#233; &#xE9;&#X8a9e;&#x0001F980;"
  expect decoded(raw, each(1, 2, 5, 1000)) == "<a> \"b' &lt; café é語🦀"
}

test "what only looks like an escape stays as it was written" {
  raw = each(
    "AT&T",
    "a & b",
    "&;",
    "&#;",
    "&#x;",
    "&#1a;",
    "&copy;",
    "&amp",
    "&é",
    "&#00000000065;",
  )
  expect decoded(raw, each(1, 1000)) == raw
}

expect decoded("&&amp;") == "&&"
expect decoded("&#xD800;&#x110000;&#9999999999;") == "\u{FFFD}\u{FFFD}\u{FFFD}"
expect decoded(" a  b\r\n\tc&nbsp;d\u{3000}e\u{1B}f\u{9B}g&#0;h ") == "a b c d e f g h"
expect decoded("\u{FEFF} \u{200B} co\u{AD}op") == "coop"

// The bytes at the edges of UTF-8's ranges.
const edge_bytes: [u8] = [
  'a', 0x80, 0x8F, 0x90, 0x9F, 0xA0, 0xBF, 0xC1, 0xC3, 0xDF, 0xE0, 0xED, 0xEE, 0xF0, 0xF4, 0xF5,
]

test "broken UTF-8 is replaced as the standard library does it" (choices: List<u8>, size: u8) {
  bytes = choices.map(choice => edge_bytes[choice % 16])
  expect decoded(bytes, 1 + size % 8) == bytes.utf8_lossy()
}

// A chunk of one byte holds no longer character, so there each one is decoded a byte at a time.
test "runs of plain text give what decoding each byte does" (seed: u32) {
  var rng = random.new(seed), bytes = List<u8>()
  plain = ["a", "word ", "é", "мост", "語", "の", "한", "ก"]
  unusual = ["  ", "\n", "&amp;", "\u{7F}", "\u{A0}", "\u{1680}", "\u{2003}", "\u{3000}", "🦀"]
  for _ in 0..200 {
    match rng.below(20) {
      0 => bytes.extend(unusual[rng.below(unusual.size)])
      1 => for _ in 0..=rng.below(3) { bytes.push(edge_bytes[rng.below(edge_bytes.size)]) }
      else => bytes.extend(plain[rng.below(plain.size)])
    }
  }

  expect decoded(bytes, 2 + rng.below(200)) == decoded(bytes, 1)
}

test "no character that the decoder would change passes as plain text" {
  for code in 0..0x10000 {
    char = Char.of(u32(code)) else continue
    if char.is_space() or code is 0..=0x1F | 0x26 | 0x7F..=0x9F | 0xAD | 0x200B | 0xFEFF {
      expect plain_text.end("a{char} ", 0) == 1
    }
  }
}
