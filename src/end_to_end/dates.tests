// The dates that an export may write.
import server/scenarios { run_command }
import ./runs { example_run, policies_of, refusal, two_claims, two_valuations, with_rows }

test "a date that stands for a missing one doesn't lower a mod" with scenarios {
  policy = policies_of(["Acme"])
  (policies, valuations, place) = each(
    (policy.replace("2025-07-01", "1900-01-01"), copy two_valuations, "p.csv:2: valuation_date"),
    (copy policy, "{two_valuations}C2,9999-12-31,0\n", "v.csv:4: date"),
  )
  with_rows(policies, two_claims, valuations, () => {
    expect run_command(example_run) == refusal(1, "{place}: must be from 1901-01-01 to 2199-12-31")
  })
}

test "midnight with a zone is the day as written, up to the ends of the range" with scenarios {
  policies = """
    P1,Birch Bakery,2025-07-01T00:00:00+09:00,700000,1700000
    P2,Acme Tools,2199-12-31T00:00:00Z,700000,1700000

    """
  valuations = """
    C1,1901-01-01T00:00:00.000Z,100000
    C2,2025-01-01,5
    C2,2025-07-01 00:00:00-05:00,6000000
    C2,2025-07-02T00:00:00+14:00,0
    C3,2199-12-31,540000

    """
  with_rows(policies, "{two_claims}C3,P2\n", valuations, () => {
    outcome = run_command(example_run)
    expect outcome.stderr == "" and outcome.exit_code == 0
    expect outcome.stdout == """
      Employer Acme Tools: modification 0.91
      Amounts are in dollars. The split point is 18,500.00.

      Policy P2, valued as of 2199-12-31
        Claim     Valued on        Loss   Primary     Excess
        C3        2199-12-31   5,400.00  5,400.00       0.00
        Actual                 5,400.00  5,400.00       0.00
        Expected              24,000.00  7,000.00  17,000.00

      All policies
                         Loss   Primary     Excess
        Actual       5,400.00  5,400.00       0.00
        Expected    24,000.00  7,000.00  17,000.00

      Calculation
        Actual primary      5,400.00
        Weighted excess    13,600.00  0.2 x 0.00 + 0.8 x 17,000.00
        Ballast            30,000.00
        Adjusted actual    49,000.00  the sum of those three
        Adjusted expected  54,000.00  expected loss + ballast
        Modification            0.91  adjusted actual / adjusted expected

      ========================================================================

      Employer Birch Bakery: modification 1.32
      Amounts are in dollars. The split point is 18,500.00.

      Policy P1, valued as of 2025-07-01
        Claim     Valued on        Loss    Primary     Excess
        C1        1901-01-01   1,000.00   1,000.00       0.00
        C2        2025-07-01  60,000.00  18,500.00  41,500.00
        Actual                61,000.00  19,500.00  41,500.00
        Expected              24,000.00   7,000.00  17,000.00

      All policies
                         Loss    Primary     Excess
        Actual      61,000.00  19,500.00  41,500.00
        Expected    24,000.00   7,000.00  17,000.00

      Calculation
        Actual primary     19,500.00
        Weighted excess    21,900.00  0.2 x 41,500.00 + 0.8 x 17,000.00
        Ballast            30,000.00
        Adjusted actual    71,400.00  the sum of those three
        Adjusted expected  54,000.00  expected loss + ballast
        Modification            1.32  adjusted actual / adjusted expected

      """
  })
}
