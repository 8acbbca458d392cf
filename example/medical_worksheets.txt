Employer Acme Tools: modification 1.08
Amounts are in dollars. The split point is 18,500.00.

Policy WC-2023-17, valued as of 2025-07-01
  Claim     Valued on        Loss    Primary     Excess
  C-101     2025-07-01  60,000.00  18,500.00  41,500.00
  C-102     2024-09-30     360.15     360.15       0.00
  Actual                60,360.15  18,860.15  41,500.00
  Expected              24,000.00   7,000.00  17,000.00
  Medical only, counted at 0.3:
    C-102, valued at 1,200.50

Policy WC-2024-17, valued as of 2026-07-01
  Claim     Valued on        Loss   Primary     Excess
  C-201     2026-06-30     989.85    989.85       0.00
  Actual                   989.85    989.85       0.00
  Expected              26,000.00  8,000.00  18,000.00
  Medical only, counted at 0.3:
    C-201, valued at 3,299.50
  Left out, with no valuation by 2026-07-01:
    C-202

All policies
                   Loss    Primary     Excess
  Actual      61,350.00  19,850.00  41,500.00
  Expected    50,000.00  15,000.00  35,000.00

Calculation
  Actual primary     19,850.00
  Weighted excess    36,300.00  0.2 x 41,500.00 + 0.8 x 35,000.00
  Ballast            30,000.00
  Adjusted actual    86,150.00  the sum of those three
  Adjusted expected  80,000.00  expected loss + ballast
  Modification            1.08  adjusted actual / adjusted expected

========================================================================

Employer Birch Bakery: modification 0.89
Amounts are in dollars. The split point is 18,500.00.

Policy WC-2024-52, valued as of 2026-04-01
                  Loss   Primary    Excess
  Actual          0.00      0.00      0.00
  Expected    9,000.00  3,000.00  6,000.00

All policies
                  Loss   Primary    Excess
  Actual          0.00      0.00      0.00
  Expected    9,000.00  3,000.00  6,000.00

Calculation
  Actual primary          0.00
  Weighted excess     4,800.00  0.2 x 0.00 + 0.8 x 6,000.00
  Ballast            30,000.00
  Adjusted actual    34,800.00  the sum of those three
  Adjusted expected  39,000.00  expected loss + ballast
  Modification            0.89  adjusted actual / adjusted expected
