fn TextPick.offer_text(edit self, text: Str, rating: Rating) {
  var excerpt = Excerpt(50)
  excerpt.add(text)
  @offer(excerpt, rating)
}

test "the first of the best texts is kept, within the pick's own limit" {
  var pick = TextPick(6)
  pick.offer_text("a long but weak one", Rating { source: :body })
  pick.offer_text("first best", Rating { source: :story })
  pick.offer_text("equal", Rating { source: :story })
  pick.offer_text("worse", Rating { source: :story, marks: 99 })
  expect pick.excerpt.text() == "first" and pick.excerpt.is_shortened()

  pick.offer_text("new", Rating { source: :metadata })
  expect pick.excerpt.text() == "new" and not pick.excerpt.is_shortened()
}
