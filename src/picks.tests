import ./scoring { Source }

fn TextPick.offer_text(edit self, text: Str, rating: Rating) {
  var excerpt = Excerpt(50)
  excerpt.add(text)
  @offer(excerpt, rating)
}

test "the first of the best texts is kept, within the pick's own limit" {
  var pick = TextPick(6)
  pick.offer_text("a long but weak one", Rating { source: :body })
  pick.offer_text("first best", Rating { source: :story })
  pick.offer_text("equal", Rating { source: :story })
  pick.offer_text("worse", Rating { source: :story, marks: 99 })
  expect pick.excerpt.text() == "first" and pick.excerpt.is_shortened()

  pick.offer_text("new", Rating { source: :metadata })
  expect pick.excerpt.text() == "new" and not pick.excerpt.is_shortened()
}

test "a score is reached only when all three fields reach it" {
  var picks = Picks { headline: TextPick(9), date: DatePick(), paragraph: TextPick(9) }
  rating = Rating { source: :story }
  missing = each("headline", "date", "paragraph", "nothing")
  if missing != "headline" { picks.headline.offer_text("a", rating) }
  if missing != "date" {
    picks.date.offer(Date { year: 2027, month: 1, day: 8 }, rating)
  }

  if missing != "paragraph" { picks.paragraph.offer_text("b", rating) }
  expect picks.all_reach(rating.score()) == (missing == "nothing")
  expect not picks.all_reach(rating.score() + 1)
}

test "a field awaits a pin only if it's asked about, and is neither pinned nor declared" {
  var picks = Picks { headline: TextPick(9), date: DatePick(), paragraph: TextPick(9) }
  source = each(Source.all)
  picks.headline.offer_text("a", Rating { source })
  expect picks.awaits_pin(Roles { headline: true }) == (source is not :site | :metadata)
  expect picks.awaits_pin(Roles { date: true }) and picks.awaits_pin(Roles { paragraph: true })
  expect not picks.awaits_pin(Roles { skip: true })
}
