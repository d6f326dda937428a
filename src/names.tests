fn name_of(text: Str) -> Name {
  proved require not text.bytes.has(0)

  var name = Name()
  for byte in text.bytes { name.push(byte) }
  name
}

test "each tag is known by its whole name, in either case" {
  tag = each(Tag.all)
  expect name_of(tag.name).tag() == tag
  expect name_of(tag.name.upper_ascii()).tag() == tag
  expect name_of("{tag.name}s").tag() == :other
}

test "names match only if every byte is known to be the same" {
  stem = "x".repeat(31)
  expect name_of("{stem}a").matches(name_of("{stem}A"))
  expect not name_of("{stem}a").matches(name_of("{stem}b"))
  expect not name_of("{stem}xa").matches(name_of("{stem}xb"))
}
