// Reads the date that a text starts with: 2027-01-08, 8 January 2027 or Jan 8, 2027.
import time { Date }

// No byte past this many can change the answer. The longest form is "September. 30, 2027".
pub const max_size = 20

const digits = ascii_set("0123456789")
const letters = ascii_set_where(byte => byte.is_letter())

const months: List<Text> = [
  "january", "february", "march", "april", "may", "june", "july", "august", "september", "october",
  "november", "december",
]

// A form such as 01/08/2027 is refused, since it means different days in different countries.
pub fn parse(text: [u8]) -> Date? {
  date = try (iso_form(text) else day_first_form(text) else month_first_form(text))

  // Any other year is a placeholder, or a time as in "8 Jan 1430 GMT".
  if date.year is 1900..=2099 { date } else { none }
}

fn iso_form(text: [u8]) -> Date? {
  (year, after_year) = try number(text, 4, 4)
  (month, after_month) = try number(try after_year.strip_prefix("-"), 2, 2)
  (day, _) = try number(try after_month.strip_prefix("-"), 2, 2)
  Date.of(year, month, day)
}

fn day_first_form(text: [u8]) -> Date? {
  (day, after_day) = try number(text, 1, 2)
  (month, after_month) = try month_name(try after_day.strip_prefix(" "))
  Date.of(try final_year(after_month), month, day)
}

fn month_first_form(text: [u8]) -> Date? {
  (month, after_month) = try month_name(text)
  (day, after_day) = try number(try after_month.strip_prefix(" "), 1, 2)
  Date.of(try final_year(after_day), month, day)
}

fn final_year(text: [u8]) -> Int? {
  (year, _) = try number(try (text.strip_prefix(", ") else text.strip_prefix(" ")), 4, 4)
  year
}

// This and month_name also return the rest of the text.
fn number(text: [u8], min_digits: Int, max_digits: Int) -> (Int, [u8])? {
  end = text.skip(0, digits)
  if end < min_digits or end > max_digits { return none }
  (try text[..end].parse_digits(10), text[end..])
}

// A name may be cut to three letters or more, and may be followed by a period.
fn month_name(text: [u8]) -> (Int, [u8])? {
  end = text.skip(0, letters)
  if end < 3 { return none }
  index = try months.find_where(month => month.bytes.starts_with_no_case_ascii(text[..end]))
  (index + 1, text[end..].strip_prefix(".") else text[end..])
}
