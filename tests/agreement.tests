import random
import teaser { Limits, Scanner }
import ./model { Lists, given_up_at, whole_page_teaser }
import ./pages {
  classed_page, date_text, download, messy_page, pinning_classes, site_lists, spoiled, worded_text,
}

test "stopping at the signal gives the teaser of the whole page, for any chunks" (seed: u32) {
  var rng = random.new(seed)
  for _ in 0..5 {
    page = messy_page(edit rng)
    limits = Limits { headline: rng.below(30), paragraph: rng.below(100) }
    (found, _) = download(page, limits, edit rng)
    expect found == whole_page_teaser(page, limits)
  }
}

test "with any site rules, stopping at the signal gives the teaser of the whole page" (seed: u32) {
  var rng = random.new(seed)
  for _ in 0..5 {
    pieces = classed_page(edit rng, pinning_classes + pinning_classes + ["ad"])
    lists = site_lists(edit rng)
    limits = Limits { headline: rng.below(30), paragraph: rng.below(100) }
    for page in [copy pieces.join("").bytes, spoiled(pieces, edit rng)] {
      expect download(page, limits, edit rng, lists).0 == whole_page_teaser(page, limits, lists)
    }
  }
}

test "with the ellipsis on, stopping at the signal gives the teaser of the whole page" (seed: u32) {
  var rng = random.new(seed)
  pieces = classed_page(edit rng, pinning_classes + ["ad"])
  lists = site_lists(edit rng)
  limits = Limits { headline: rng.below(30), paragraph: rng.below(100) }
  for page in [copy pieces.join("").bytes, spoiled(pieces, edit rng)] {
    expect download(page, limits, edit rng, lists, ellipsis: true).0
      == whole_page_teaser(page, limits, lists, ellipsis: true)
  }
}

test "at every limit, the ellipsis comes where the model puts it" (seed: u32) {
  var rng = random.new(seed)
  text = worded_text(edit rng)
  page = "<para>{text}"
  for limit in 0..=text.size {
    limits = Limits { headline: 0, paragraph: limit }
    expect download(page, limits, edit rng, ellipsis: true).0
      == whole_page_teaser(page, limits, ellipsis: true)
  }
}

test "a page is given up exactly if the scan gets to a tag that ends it, for any chunks" (
  seed: u32,
) {
  var rng = random.new(seed)
  for _ in 0..5 {
    whole = messy_page(edit rng)
    page = whole.first_items(rng.below(2 * whole.size + 1))

    // The tag's < may end the tag before it, and so bring the signal.
    var up_to_tag = Scanner()
    expected = given_up_at(page) is some(start) and up_to_tag.feed(page[..=start]) is :needs_more

    for chunk_size in [1, 2 + rng.below(200), page.size + 1] {
      var scanner = Scanner()
      for chunk in page.chunks(chunk_size) {
        progress = scanner.feed(chunk)
        expect scanner.is_given_up == (expected and progress is :can_stop)
      }

      expect scanner.is_given_up == expected
    }
  }
}

test "every short run of attributes hides just what the model hides" {
  var rng = random.new(1)
  pieces: List<Text> = ["hidden", "a", "=", "/", " ", `"b="`, "'", "='>'"]
  start = "<para>A<em{each(pieces)}{each(pieces)}"
  for third in pieces {
    for fourth in pieces {
      for ending in ["hidden>", "Hidden/b>", "hidden<em>", "\thidden>", ">", " />", " hidden/>"] {
        page = "{start}{third}{fourth}{ending}B"
        expect download(page, Limits {}, edit rng).0 == whole_page_teaser(page, Limits {})
      }
    }
  }
}

test "every short run of attributes has just the classes that the model finds" {
  var rng = random.new(1)
  lists = Lists { skip: ["ad"] }
  pieces: List<Text> = ["class", "ad", "=", "/", " ", `"`, "'"]
  start = "<para>A<em{each(" ", " class", " class=", " a=")}{each(pieces)}"
  for second in pieces {
    for third in pieces {
      for ending in [">", "ad>", "ad<em>", `ad">`, "ad'>", "=ad>", "class=ad>", `class="ad">`] {
        page = "{start}{second}{third}{ending}B"
        expect download(page, Limits {}, edit rng, lists).0
          == whole_page_teaser(page, Limits {}, lists)
      }
    }
  }
}

// A whole page has many dates, and shows only its best, so these pages have one each.
test "a date in any form is read as the model reads it" (seed: u32) {
  var rng = random.new(seed)
  for _ in 0..30 {
    page = "<date>{date_text(edit rng)}</date>"
    expect download(page, Limits {}, edit rng).0 == whole_page_teaser(page, Limits {})
  }
}

test "the model reads each form of a date" {
  text = each("2027-09-30", "30 September 2027", "Sep 30, 2027", "30 SEPTEMBER., 2027, at 12")
  expect whole_page_teaser("<date>{text}", Limits {}).date.map(it => "{it.day}") == "2027-09-30"
}
