Employer Acme Tools: modification 1.09
Amounts are in dollars. The split point is 18,500.00.
Band: 50,000.00 to below 250,000.00. Loss limit: 50,000.00. Maximum mod: 1.50.

Policy WC-2023-17, valued as of 2025-07-01
  Claim     Valued on        Loss    Primary     Excess
  C-101     2025-07-01  50,000.00  18,500.00  31,500.00
  C-102     2024-09-30   1,200.50   1,200.50       0.00
  Actual                51,200.50  19,700.50  31,500.00
  Expected              24,000.00   7,000.00  17,000.00
  Limited to 50,000.00:
    C-101, valued at 60,000.00

Policy WC-2024-17, valued as of 2026-07-01
  Claim     Valued on        Loss   Primary     Excess
  C-201     2026-06-30   3,299.50  3,299.50       0.00
  Actual                 3,299.50  3,299.50       0.00
  Expected              26,000.00  8,000.00  18,000.00
  Left out, with no valuation by 2026-07-01:
    C-202

All policies
                   Loss    Primary     Excess
  Actual      54,500.00  23,000.00  31,500.00
  Expected    50,000.00  15,000.00  35,000.00

Calculation
  Actual primary     23,000.00
  Weighted excess    34,300.00  0.2 x 31,500.00 + 0.8 x 35,000.00
  Ballast            30,000.00
  Adjusted actual    87,300.00  the sum of those three
  Adjusted expected  80,000.00  expected loss + ballast
  Modification            1.09  adjusted actual / adjusted expected

========================================================================

Employer Birch Bakery: modification 0.90
Amounts are in dollars. The split point is 18,500.00.
Band: 0.00 to below 50,000.00. Loss limit: 40,000.00. Maximum mod: 1.40.

Policy WC-2024-52, valued as of 2026-04-01
                  Loss   Primary    Excess
  Actual          0.00      0.00      0.00
  Expected    9,000.00  3,000.00  6,000.00

All policies
                  Loss   Primary    Excess
  Actual          0.00      0.00      0.00
  Expected    9,000.00  3,000.00  6,000.00

Calculation
  Actual primary          0.00
  Weighted excess     5,700.00  0.05 x 0.00 + 0.95 x 6,000.00
  Ballast            25,000.00
  Adjusted actual    30,700.00  the sum of those three
  Adjusted expected  34,000.00  expected loss + ballast
  Modification            0.90  adjusted actual / adjusted expected
