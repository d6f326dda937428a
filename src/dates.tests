test "a date is read in each of its forms, whatever follows it" {
  text = each("2027-01-08", "8 January 2027", "08 JAN. 2027", "January 8, 2027", "jan 8 2027")
  expect parse(text + each("", "T09:30:00Z", " at noon")) == Date.of(2027, 1, 8)
}

test "what isn't plainly a real day is refused" {
  text = each(
    "",
    "yesterday",
    "01/08/2027",
    "2027-1-8",
    "2027-01-081",
    "2027-13-01",
    "2027-02-29",
    "31 April 2027",
    "0 May 2027",
    "8 Ju 2027",
    "8 Mayo 2027",
    "8 May 27",
    "8 May 20271",
  )

  expect parse(text) is none
}

expect parse("29 Feb 2028") == Date.of(2028, 2, 29)
expect parse("Sept. 30, 2099") == Date.of(2099, 9, 30)

test "each form takes just the years from 1900 to 2099" {
  form = each("YEAR-01-08", "8 Jan YEAR", "Jan 8, YEAR")
  for year in 0..=9999 {
    expect (parse(form.replace("YEAR", year.zero_pad(4))) is not none) == (1900 <= year <= 2099)
  }
}

test "the longest form can be judged from max_size bytes" {
  expect parse("September. 30, 2027, noon".first_bytes(max_size)) == Date.of(2027, 9, 30)
  expect parse("September. 30, 20271".first_bytes(max_size)) is none
}
