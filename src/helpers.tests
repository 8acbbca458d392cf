// Values that several modules' tests share.
import time { Date }

pub fn date(text: Str) -> Date { Date.read(text) else panic("the test has an invalid date") }

// Generated tests use these few dates, so that they often coincide. They cross the ends of a month
// and a year, where comparing a date's parts in the wrong order would show.
pub table Day | text: Str {
  earliest    | "0001-01-01"
  november_30 | "2025-11-30"
  december_1  | "2025-12-01"
  december_31 | "2025-12-31"
  new_year    | "2026-01-01"
  january_2   | "2026-01-02"
  latest      | "9999-12-31"
}

pub const policies_header =
  "policy,employer,valuation_date,expected_primary_cents,expected_excess_cents\n"

pub const claims_header = "claim,policy\n"
pub const valuations_header = "claim,date,value_cents\n"
