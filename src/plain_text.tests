// The claims would also hold of a run that was always empty.
test "ordinary text is plain, right up to an escape or its end" {
  text = each("word ", "café ", "мост ", "日本語の").repeat(each(1..20))
  expect end("{text}&amp; more", 0) == text.size

  // If the text just fills its last window, its last character is left for a second run.
  expect end(text, end(text, 0)) == text.size
}
