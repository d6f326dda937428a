import time { Date }

// A reader in the body, whose fields have these ratings.
fn reader_with(rules: SiteRules, headline: Rating?, date: Rating?, paragraph: Rating?) -> Reader {
  var reader = Reader(9, 9, rules), text = Excerpt(9)
  text.add("a")
  if text.is_blank { panic("a letter isn't blank") }

  reader.open(:box, Roles {})
  if headline is some(rating) { reader.picks.headline.offer(text, rating) }
  if date is some(rating) {
    reader.picks.date.offer(Date { year: 2027, month: 1, day: 8 }, rating)
  }

  if paragraph is some(rating) { reader.picks.paragraph.offer(text, rating) }
  reader
}

const best_guess = Rating { source: :story }

test "the body is settled only when all three fields have the best guess" {
  rules = each(SiteRules(), SiteRules(skip: ["ad"]))
  expect reader_with(rules, best_guess, best_guess, best_guess).is_settled()

  worse: Rating? = each(none, Rating { source: :story, marks: 99 })
  expect not reader_with(rules, worse, best_guess, best_guess).is_settled()
  expect not reader_with(rules, best_guess, worse, best_guess).is_settled()
  expect not reader_with(rules, best_guess, best_guess, worse).is_settled()
}

test "a field whose list has a class is settled only if it's pinned or declared" {
  source = each(Source.all)
  rating = Rating { source }
  readers = [
    reader_with(SiteRules(headline: ["top"]), rating, best_guess, best_guess),
    reader_with(SiteRules(date: ["pub"]), best_guess, rating, best_guess),
    reader_with(SiteRules(paragraph: ["lead"]), best_guess, best_guess, rating),
  ]

  for reader in readers { expect reader.is_settled() == (source is :site | :metadata) }
}
