import ./helpers { date, quoted, valuations_header }
import ./rows { Source, problem_in, problem_with, read_valuations }

test "a date that's impossible or ambiguous is refused" {
  day = each("", "2026-02-29", "01/02/2026", "26-01-02", "2026-01-31T23:00:00-05:00", "46000")
  expect problem_in("{valuations_header}c,{day},1\n")
    == "2: date: must be a date, such as 2026-01-02"
}

test "any midnight may be followed by any zone, and no other time or zone is read" {
  fractions = ["", ".", ".0", ".000", ".0000000", ".{"0".repeat(40)}"]
  midnights = [""] + fractions.flat_map(zeros => ["T00:00:00{zeros}", " 00:00:00{zeros}"])
  other_times: List<Text> = [
    "T00:00:01",
    "T00:01:00",
    " 05:00:00",
    " 12:00:00",
    "T24:00:00",
    "T00:00:00.001",
    "T00:00:00.0000000001",
    "T00:00",
    "t00:00:00",
    "00:00:00",
    "T",
    "\u{e9}",
  ]

  zones: List<Text> = [
    "", "Z", "+00:00", "-00:00", "-05:00", "+05:45", "+14:00", "-12:00", "+23:59", "-23:59",
  ]
  other_zones: List<Text> = [
    "z", " Z", " +05:00", "UTC", "+", "+05", "+0500", "+24:00", "-05:60", "ZZ", "Z+05:00",
    "-05:00Z", "ZT00:00:00", "Z\"",
  ]

  for time_of_day in midnights + other_times {
    for zone in zones + other_zones {
      text = "{valuations_header}c,{quoted("2026-01-31{time_of_day}{zone}")},1\n"
      if midnights.has(time_of_day) and zones.has(zone) {
        expect read_valuations(text).map(((_, row)) => row.date) == [date("2026-01-31")]
        expect problem_in(text.replace("01-31", "02-31")).starts_with("2: date: ")
      } else {
        expect problem_in(text) == "2: date: must be a date, such as 2026-01-02"
      }
    }
  }
}

test "a date is refused just if it's outside the range as written, wherever one is read" {
  (source, row, column) =
    each((Source.policies, "p,e,*,1,1", "valuation_date"), (Source.valuations, "c,*,1", "date"))
  suffix = each("", "T00:00:00", "+14:00", "-12:00", "T00:00:00+14:00", " 00:00:00-12:00")
  for year in 0..=9999 {
    for day in ["{year.zero_pad(4)}-01-01", "{year.zero_pad(4)}-12-31"] {
      problem = problem_with(source, row, "{day}{suffix}")
      if "1901-01-01" <= day <= "2199-12-31" {
        expect problem is none
      } else {
        expect problem == "{column}: must be from 1901-01-01 to 2199-12-31"
      }
    }
  }
}

test "an offset has two digits each of hours and minutes, and is less than a day" {
  sign = each("+", "-")
  for hours in 0..100 {
    for minutes in 0..100 {
      zone = "{sign}{hours.zero_pad(2)}:{minutes.zero_pad(2)}"
      expect is_zone(zone) == (hours <= 23 and minutes <= 59)
    }
  }

  for offset in ["5:00", "05:0", "005:00", "05:000", "+5:00", "05:+0", "05:00:00", "05:", ":"] {
    expect not is_zone("{sign}{offset}")
  }
}
