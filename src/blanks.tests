import unicode
import ./decoder

test "of all that the decoder keeps, just Unicode's default ignorable code points are blank" {
  var wrong = List<Text>()
  for code in 0..=0x10FFFF {
    char = Char.of(u32(code)) else continue
    if decoder.treatment_of(u32(code)) is not :kept { continue }
    if is_all_blank("{char}") != unicode.is_default_ignorable(char) { wrong.push(code.hex(4)) }
  }

  expect wrong == []
}
