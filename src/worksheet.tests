import ./book { book_of }
import ./formula { MaxMod, Terms }
import ./helpers { marked_header }
import ./rating as ratings

const usual = Terms { weight: 0.25, ballast: 1000 }

fn worksheet_of(policies: Str, claims: Str, valuations: Str, terms: Terms = usual) -> Text {
  plan = Plan.flat(500, terms)
  book = book_of(policies, claims, valuations)
  format(ratings.rate(book.employers[0], book.store, plan), plan)
}

test "every cent is shown" {
  expect two_places(0) == "0.00"
  expect two_places(5) == "0.05"
  expect two_places(100_010) == "1,000.10"
  expect two_places(i128(Int.max_value()) * 2) == "184,467,440,737,095,516.14"
}

test "a worksheet shows the losses, the claims left out and the calculation" {
  sheet = worksheet_of(
    "p,Acme,2026-07-01,200,400\n",
    "a,p\nb,p\nc,p\nd,p\n",
    "a,2026-07-01,1300\nb,2026-07-02,9\nc,2026-01-01,0\n",
  )
  expect sheet == """
    Employer Acme: modification 1.25
    Amounts are in dollars. The split point is 5.00.

    Policy p, valued as of 2026-07-01
      Claim     Valued on    Loss  Primary  Excess
      a         2026-07-01  13.00     5.00    8.00
      c         2026-01-01   0.00     0.00    0.00
      Actual                13.00     5.00    8.00
      Expected               6.00     2.00    4.00
      Left out, with no valuation by 2026-07-01:
        b
        d

    All policies
                   Loss  Primary  Excess
      Actual      13.00     5.00    8.00
      Expected     6.00     2.00    4.00

    Calculation
      Actual primary      5.00
      Weighted excess     5.00  0.25 x 8.00 + 0.75 x 4.00
      Ballast            10.00
      Adjusted actual    20.00  the sum of those three
      Adjusted expected  16.00  expected loss + ballast
      Modification        1.25  adjusted actual / adjusted expected

    """
}

test "claims above the limit are listed with their values, before those left out" {
  sheet = worksheet_of(
    "p,Acme,2026-07-01,200,400\n",
    "a,p\nb,p\nc,p\n\"d\nforged\",p\n",
    "b,2026-07-01,901\nc,2026-07-01,900\n\"d\nforged\",2026-07-01,100000\n",
    Terms { ..usual, loss_limit: 900 },
  )
  expect sheet.lines()[4..16] == [
    "  Claim     Valued on    Loss  Primary  Excess",
    "  b         2026-07-01   9.00     5.00    4.00",
    "  c         2026-07-01   9.00     5.00    4.00",
    "  d\u{fffd}forged  2026-07-01   9.00     5.00    4.00",
    "  Actual                27.00    15.00   12.00",
    "  Expected               6.00     2.00    4.00",
    "  Limited to 9.00:",
    "    b, valued at 9.01",
    "    d\u{fffd}forged, valued at 1,000.00",
    "  Left out, with no valuation by 2026-07-01:",
    "    a",
    "",
  ]
}

test "medical-only claims are listed first, and as limited only if their share is above it" {
  plan = Plan.flat(500, Terms { ..usual, loss_limit: 900 })
  book = book_of(
    "p,Acme,2026-07-01,200,400\n",
    "a,p\nb,p\nc,p\n\"d\nforged\",p\n",
    "a,2026-07-02,1,yes\nb,2026-07-01,1800,yes\nc,2026-07-01,901,no\n"
      + "\"d\nforged\",2026-07-01,1801,yes\n",
    marked_header,
    :marked_valuations,
  )
  sheet = format(ratings.rate(book.employers[0], book.store, plan, 0.5), plan)
  expect sheet.lines()[10..19] == [
    "  Medical only, counted at 0.5:",
    "    b, valued at 18.00",
    "    d\u{fffd}forged, valued at 18.01",
    "  Limited to 9.00:",
    "    c, valued at 9.01",
    "    d\u{fffd}forged, valued at 18.01",
    "  Left out, with no valuation by 2026-07-01:",
    "    a",
    "",
  ]
}

fn sheet_with_maximum(max_mod: MaxMod?) -> Text {
  worksheet_of("p,Acme,2026-07-01,200,400\n", "a,p\n", "a,2026-07-01,1300\n", Terms {
    ..usual,
    max_mod,
  })
}

test "the maximum is shown only if it lowers the mod" {
  expect sheet_with_maximum(1.25) == sheet_with_maximum(none)

  lowered = sheet_with_maximum(1.24)
  expect lowered.starts_with("Employer Acme: modification 1.24\n")
  expect lowered.lines().last_items(3) == [
    "  Adjusted expected  16.00  expected loss + ballast",
    "  Before maximum      1.25  adjusted actual / adjusted expected",
    "  Modification        1.24  the band's maximum",
  ]
}

test "an id can't add a line to a worksheet" {
  sheet = worksheet_of(
    "\"p\nforged\",\"e\nforged\",2026-07-01,1,1\n",
    "\"a\nforged\",\"p\nforged\"\n\"b\nforged\",\"p\nforged\"\n",
    "\"a\nforged\",2026-01-01,1\n",
  )
  expect sheet.count("\u{fffd}forged") == 4
  expect not sheet.contains("\nforged")
}

test "a direction mark in a counted claim's id is shown" {
  id = "a{each("\u{200e}", "\u{200f}", "\u{61c}")}"
  sheet = worksheet_of("p,e,2026-07-01,1,1\n", "{id},p\n", "{id},2026-01-01,1\n")
  counted = sheet.lines().filter(line => line.contains("2026-01-01"))
  expect counted.filter_map(line => line.words().first()) == ["a\u{fffd}"]
}

test "one very long claim id doesn't widen every other claim's line" {
  long = "x".repeat(2000)
  sheet = worksheet_of(
    "p,e,2026-07-01,1,1\n",
    "a,p\n{long},p\n",
    "a,2026-01-01,1300\n{long},2026-01-01,1\n",
  )
  expect sheet.lines()[4..9] == [
    "  Claim     Valued on    Loss  Primary  Excess",
    "  a         2026-01-01  13.00     5.00    8.00",
    "  {long}  2026-01-01   0.01     0.01    0.00",
    "  Actual                13.01     5.01    8.00",
    "  Expected               0.02     0.01    0.01",
  ]
}

type Length = Int where 0 <= it <= 30

// Its length is drawn in hundreds, so that long ones are common.
fn long_id(number: Int, length: Length) -> Text { "{number}{"x".repeat(100 * length)}" }

test "a worksheet takes its ids' room once, and a bounded amount more for each line" (
  employer: Length,
  policy: Length,
  claims: List<(Length, u32?)>,
) {
  employer_id = long_id(0, employer)
  policy_id = long_id(0, policy)
  var claim_rows = "", valuation_rows = "", id_bytes = employer_id.size + policy_id.size
  for at, (length, value) in claims {
    id = long_id(at, length)
    id_bytes += id.size
    claim_rows.add("{id},{policy_id}\n")
    if value is some(cents) { valuation_rows.add("{id},2026-01-01,{cents}\n") }
  }

  sheet = worksheet_of("{policy_id},{employer_id},2026-07-01,1,1\n", claim_rows, valuation_rows)
  expect sheet.size <= id_bytes + 150 * sheet.lines().size
}
