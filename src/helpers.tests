// Values that several modules' tests share.
import time { Date }

pub fn date(text: Str) -> Date { Date.read(text) else panic("the test has an invalid date") }

// Generated tests use these few dates, so that they often coincide. They cross the ends of a month
// and a year, where comparing a date's parts in the wrong order would show.
pub table Day | text: Str {
  earliest    | "1901-01-01"
  november_30 | "2025-11-30"
  december_1  | "2025-12-01"
  december_31 | "2025-12-31"
  new_year    | "2026-01-01"
  january_2   | "2026-01-02"
  latest      | "2199-12-31"
}

// Different ids that would be taken for one another by code that ignored case, punctuation, spaces,
// accents or leading zeros, or that looked at only one end. A person can tell them all apart.
pub const look_alike_ids: List<Text> = [
  "a",
  "A",
  "aA",
  "Aa",
  "aa",
  "a a",
  "a  a",
  "a\u{a0}e",
  "a-a",
  "a_a",
  "a.a",
  "a,a",
  "a\"a",
  "\"a\"",
  "'a",
  "#a",
  "1",
  "01",
  "1.0",
  "+1",
  "10",
  "9",
  "e",
  "\u{e9}",
  "\u{c9}",
  "a\u{301}",
  "\u{ff45}",
  "\u{1d41e}",
  "Acme Tools",
  "Acme Tools, Inc.",
  "Acme Tools of Ohio",
  "Acme Tools of Oregon",
  "x".repeat(300) + "1",
  "x".repeat(300) + "2",
  "1" + "x".repeat(300),
  "2" + "x".repeat(300),
  "claim",
  "policy",
  "Actual",
]

pub const policies_header =
  "policy,employer,valuation_date,expected_primary_cents,expected_excess_cents\n"

pub const claims_header = "claim,policy\n"
pub const valuations_header = "claim,date,value_cents\n"
pub const marked_header = "claim,date,value_cents,medical_only\n"
pub const plan_header = "from_cents,below_cents,weight,ballast_cents,loss_limit_cents,max_mod\n"

pub fn quoted(cell: Str) -> Text { "\"{cell.replace("\"", "\"\"")}\"" }

pub const one_policy = "p,acme,2026-07-01,200,400\n"
