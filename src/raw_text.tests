test "the ending is found at any offset, wherever the chunk is cut" {
  kind = each(Kind.all)
  filler = "a</box>b<!-</scrip>! >".repeat(10)
  for offset in 0..150 {
    page = "{filler[..offset]}{kind.ending.upper_ascii()}{filler}".into_bytes()
    for cut in [0, offset + 1, offset + kind.ending.size - 1] {
      var raw_text = RawText(kind), at: Size = 0
      expect not raw_text.skip(page[..cut], edit at) and at == cut
      at = 0
      expect raw_text.skip(page[cut..], edit at) and cut + at == offset + kind.ending.size
    }
  }
}

test "other tags in a script don't stop the search" {
  code = "show('<box>a</box>');".repeat(each(1..20))
  expect skip_to_likely_ending("{code}</script>{" ".repeat(80)}", 0, "</script>") == code.size
}
