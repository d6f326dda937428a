// The best candidate so far for each field. Only a higher score replaces one, so the first of
// several equals stays.
import time { Date }
import ./blanks
import ./excerpt { Excerpt }
import ./scoring { Rating }

pub type TextPick { pub readonly excerpt: Excerpt, pub readonly rating: Rating? = none }
  claim @rating is none or not blanks.is_blank(@excerpt.whole)

pub fn TextPick.new(limit: Size) -> TextPick { TextPick { excerpt: Excerpt(limit) } }

pub fn TextPick.offer(edit self, text: Excerpt, rating: Rating) {
  require text.limit() >= @excerpt.limit()
  proved require not text.is_blank
  claim if is_declared(old @rating) and not is_declared(rating) { identical(self, old self) }
  claim if is_declared(rating) and not is_declared(old @rating) { @rating == rating }
  claim if beats(rating, old @rating) {
    @rating == rating and @excerpt.whole == text.whole
  } else {
    identical(self, old self)
  }

  if rating.score() <= @score() { return }
  @excerpt.copy_from(text)
  @rating = rating
}

// A field with no candidate scores 0, which any candidate beats.
pub fn TextPick.score(self) -> Int {
  if @rating is some(rating) { rating.score() } else { 0 }
}

pub type DatePick { pub readonly best: (Date, Rating)? = none }
  claim if @best is some((date, _)) { 1900 <= date.year <= 2099 }

pub fn DatePick.new() -> DatePick { DatePick {} }

pub fn DatePick.offer(edit self, date: Date, rating: Rating) {
  proved require 1900 <= date.year <= 2099

  spec had_declared = is_declared(old @best.map(best => best.1))

  claim if had_declared and not is_declared(rating) { @best == old @best }
  claim if is_declared(rating) and not had_declared { @best == (date, rating) }
  claim @best
    == if beats(rating, old @best.map(best => best.1)) { (date, rating) } else { old @best }

  if rating.score() > @score() { @best = (date, rating) }
}

pub fn DatePick.score(self) -> Int {
  if @best is some((_, rating)) { rating.score() } else { 0 }
}

spec fn is_declared(rating: Rating?) -> Bool { rating is some(known) and known.source is :metadata }

// The source comes before the marks, and any candidate is better than none.
spec fn beats(rating: Rating, other: Rating?) -> Bool {
  held = other else return true
  if rating.source == held.source { return rating.marks > held.marks }
  rating.source.rank > held.source.rank
}

pub data Picks { headline: TextPick, date: DatePick, paragraph: TextPick }
