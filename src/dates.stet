// The forms that a date may have in a file, and the range that it has to be in.
import time { Date }

// An export writes a date such as 1900-01-01 or 9999-12-31 where it has none.
pub type PlausibleDate = Date where 1901 <= it.year <= 2199

pub table Flaw | message: Str {
  not_a_date   | "must be a date, such as 2026-01-02"
  out_of_range | "must be from 1901-01-01 to 2199-12-31"
}

// A day may have midnight after it, a zone, or midnight and then a zone. It means the day as
// written.
pub fn read(cell: Str) -> PlausibleDate {
  day = cell.first_bytes("2026-01-02".size)
  date = Date.read(day) else fail Flaw.not_a_date
  rest = after_midnight(cell[day.size..])
  if not (rest.is_empty() or is_zone(rest)) { fail Flaw.not_a_date }
  PlausibleDate.of(date) else fail Flaw.out_of_range
}

// Skips T00:00:00, or the same with a space for the T, and then any point and zeros.
fn after_midnight(text: Str) -> Str {
  rest = text.strip_prefix("T00:00:00") else text.strip_prefix(" 00:00:00") else return text
  places = rest.strip_prefix(".") else return rest
  places[places.skip(0, "0")..]
}

// A zone is Z, or an offset from -23:59 to +23:59.
fn is_zone(text: Str) -> Bool {
  if text == "Z" { return true }
  offset = text.strip_prefix("+") else text.strip_prefix("-") else return false
  (hours, some(minutes)) = offset.cut(':') else return false
  is_two_digits_below(hours, 24) and is_two_digits_below(minutes, 60)
}

fn is_two_digits_below(text: Str, end: Int) -> Bool {
  text.size == 2 and text.parse_digits(10) is some(number) and number < end
}
