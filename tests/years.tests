// Which years a date can have.
import teaser { DateField, SiteRules, Teaser }
import time { Date }
import ./helpers { brief_story, brief_teaser, scan }

test "a declared or pinned date with an impossible year doesn't beat the story's" {
  text = each("0001-01-01", "1899-12-31", "2100-01-01", "8 Jan 1430 GMT")
  expect scan("<head><date>{text}</date></head>{brief_story}") == brief_teaser
  expect scan("<date class=pub>9999-12-31</date>{brief_story}", SiteRules(date: ["pub"]))
    == brief_teaser
}

test "a date from 1900 to 2099 counts, even if it's a placeholder or its year is a time" {
  (text, day) = each(
    ("1900-01-01", Date { year: 1900, month: 1, day: 1 }),
    ("2099-12-31", Date { year: 2099, month: 12, day: 31 }),
    ("1970-01-01", Date { year: 1970, month: 1, day: 1 }),
    ("8 Jan 1930 GMT", Date { year: 1930, month: 1, day: 8 }),
  )

  expect scan("<head><date>{text}</date></head>{brief_story}")
    == Teaser { ..brief_teaser, date: DateField { day, source: :metadata } }
}
