// The order of the worksheets, and of what's on each.
import server/scenarios { run_command }
import ./runs { example_run, with_rows }

test "ids are sorted byte by byte, and policies by their dates first" with scenarios {
  long = "L".repeat(79)  // It's just too wide for its column.
  policies = """
    Q2,acme,2026-07-01,300000,600000
    Q10,acme,2026-07-01,300000,600000
    Q9,acme,2025-07-01,100000,500000
    Z1,Zinc Works,2026-07-01,1500000,3500000

    """
  claims = "C9,Q9\n{long},Q9\nC10,Q9\na\u{fffd}b,Q2\na b,Q2\n"
  valuations = """
    C9,2025-07-01,1850001
    C10,2025-06-30,1850000
    {long},2025-01-01,5000
    a b,2026-01-01,10000
    a\u{fffd}b,2026-01-01,20000

    """
  with_rows(policies, claims, valuations, () => {
    outcome = run_command(example_run)
    expect outcome.exit_code == 0 and outcome.stderr == ""
    expect outcome.stdout == """
      Employer Zinc Works: modification 0.73
      Amounts are in dollars. The split point is 18,500.00.

      Policy Z1, valued as of 2026-07-01
                         Loss    Primary     Excess
        Actual           0.00       0.00       0.00
        Expected    50,000.00  15,000.00  35,000.00

      All policies
                         Loss    Primary     Excess
        Actual           0.00       0.00       0.00
        Expected    50,000.00  15,000.00  35,000.00

      Calculation
        Actual primary          0.00
        Weighted excess    28,000.00  0.2 x 0.00 + 0.8 x 35,000.00
        Ballast            30,000.00
        Adjusted actual    58,000.00  the sum of those three
        Adjusted expected  80,000.00  expected loss + ballast
        Modification            0.73  adjusted actual / adjusted expected

      ========================================================================

      Employer acme: modification 1.50
      Amounts are in dollars. The split point is 18,500.00.

      Policy Q9, valued as of 2025-07-01
        Claim     Valued on        Loss    Primary    Excess
        C10       2025-06-30  18,500.00  18,500.00      0.00
        C9        2025-07-01  18,500.01  18,500.00      0.01
        {long}  2025-01-01      50.00      50.00      0.00
        Actual                37,050.01  37,050.00      0.01
        Expected               6,000.00   1,000.00  5,000.00

      Policy Q10, valued as of 2026-07-01
                        Loss   Primary    Excess
        Actual          0.00      0.00      0.00
        Expected    9,000.00  3,000.00  6,000.00

      Policy Q2, valued as of 2026-07-01
        Claim     Valued on       Loss   Primary    Excess
        a b       2026-01-01    100.00    100.00      0.00
        a\u{fffd}b       2026-01-01    200.00    200.00      0.00
        Actual                  300.00    300.00      0.00
        Expected              9,000.00  3,000.00  6,000.00

      All policies
                         Loss    Primary     Excess
        Actual      37,350.01  37,350.00       0.01
        Expected    24,000.00   7,000.00  17,000.00

      Calculation
        Actual primary     37,350.00
        Weighted excess    13,600.00  0.2 x 0.01 + 0.8 x 17,000.00
        Ballast            30,000.00
        Adjusted actual    80,950.00  the sum of those three
        Adjusted expected  54,000.00  expected loss + ballast
        Modification            1.50  adjusted actual / adjusted expected

      """
  })
}
