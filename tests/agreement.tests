import random
import teaser { Limits }
import ./model { whole_page_teaser }
import ./pages { date_text, download, messy_page }

test "stopping at the signal gives the teaser of the whole page, for any chunks" (seed: u32) {
  var rng = random.new(seed)
  for _ in 0..5 {
    page = messy_page(edit rng)
    limits = Limits { headline: rng.below(30), paragraph: rng.below(100) }
    (found, _) = download(page, limits, edit rng)
    expect found == whole_page_teaser(page, limits)
  }
}

test "every short run of attributes hides just what the model hides" {
  var rng = random.new(1)
  pieces: List<Text> = ["hidden", "a", "=", "/", " ", `"b="`]
  start = "<para>A<em{pieces[each(0..6)]}{pieces[each(0..6)]}"
  for third in pieces {
    for fourth in pieces {
      for ending in ["hidden>", "Hidden/b>", "hidden<em>", "\thidden>", ">"] {
        page = "{start}{third}{fourth}{ending}B"
        expect download(page, Limits {}, edit rng).0 == whole_page_teaser(page, Limits {})
      }
    }
  }
}

// A whole page has many dates, and shows only its best, so these pages have one each.
test "a date in any form is read as the model reads it" (seed: u32) {
  var rng = random.new(seed)
  for _ in 0..30 {
    page = "<date>{date_text(edit rng)}</date>"
    expect download(page, Limits {}, edit rng).0 == whole_page_teaser(page, Limits {})
  }
}

test "the model reads each form of a date" {
  text = each("2027-09-30", "30 September 2027", "Sep 30, 2027", "30 SEPTEMBER., 2027, at 12")
  expect whole_page_teaser("<date>{text}", Limits {}).date.map(it => "{it.day}") == "2027-09-30"
}
