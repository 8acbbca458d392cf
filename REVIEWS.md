# Reviews

## 2027-01-07, at e9dff26
One small bug, on rare input. I found none in the figures.

### What I tried
All of it was on the built program.
- The given cases, and 3,000 random books against a model written for this review, with plans, shares,
  marks that change, repeated rows, edges of bands and amounts of up to 17 digits. Every word matched.
- Odd dates, amounts, shares, ids, quotes, line ends and encodings. Files that were empty, cut short,
  doubled, swapped, linked or piped. A full or closed output.
- Two million claims in one policy, two million valuations of one claim, and 500,000 policies or
  employers, each in under 10 seconds. A 4.4 GB file of 15 million valuations took 27 seconds.

The cases below start from these files, which give a mod of 1.32 with
`--split-point 1850000 --weight 0.2 --ballast 3000000`:

    policy,employer,valuation_date,expected_primary_cents,expected_excess_cents
    P1,Acme,2025-07-01,700000,1700000

    claim,policy
    C1,P1
    C2,P1

    claim,date,value_cents
    C1,2025-01-01,100000
    C2,2025-01-01,6000000

### Bug
**A blank Braille character (U+2800) in an id splits an employer in two.** It shows as empty space, so
it could come with pasted text, though seldom.
- Input: add the policy `P2,Acme<U+2800>,2025-07-01,700000,1700000`.
- Right answer: refuse the run, naming both lines. README.md and rules 7 and 9 of NOTES.md rule out two
  employers whose ids differ only in what can't be seen. The blank U+3164 is refused in that place.
- What it did: exited with 0 and printed two worksheets that both read as Acme's, with mods of 1.32 and
  0.81. As one employer, its mod is 1.09. An id of U+2800 alone is also rated, though NOTES.md says that
  one with nothing visible is refused.

### For the owner to decide
These follow the written rules, but each could hurt a user. All but the last exit with 0.
1. **A file that was cut short can pass both control totals.** Should there be another check, such as a
   count of rows, or a line break at the end of each file?
   - A row valued at zero adds nothing to a total. With a last row of `C2,2025-06-01,0` the mod is 0.83.
     If that row is lost, it's 1.32, and both totals still match.
   - The claims file has no total. If its last row `C2,P12` is cut to `C2,P1`, the claim moves from
     P12's employer to Acme, whose mod goes from 0.83 to 1.32.
   - Nor has the plan. Its last band `0,,0.9,100,,1.45` gives 1.45. Cut after `1.` it gives 1.00, and
     cut after the last comma, 2.44. The worksheet does show the maximum that was used.
2. **Without a total, damage to the valuations goes unnoticed.** Cutting `6000000` to `60000` gives 0.84.
   A lone `"`, as a ditto mark, in an unused column of both rows makes C2's row part of C1's cell, so C2
   is listed as left out and the mod is 0.83. `--values-total` refuses that file.
3. **Two spellings of a name are two employers,** even where they look alike: `O'Neil` and `O’Neil`,
   `A-B` and `A–B`, `Acme` with a Latin and a Cyrillic `A`, `Straße` and `STRASSE`, `00123` and `123`,
   `Acme Tools` and `AcmeTools`. Each pair gave 1.32 and 0.81, where one employer gets 1.09. The curly
   apostrophe seems the likeliest, since editors put it in unasked.
4. **A claim or policy that's entered again in other capitals counts twice.** Adding `c2`, with C2's
   value, gives 1.82. Adding `p1`, with P1's row, gives 1.09.
5. **The frozen valuation decides whether a claim is medical-only,** which is NOTES.md's open question.
   With a share of 0.3, C2 at 20,000.00 and `no` gives 1.17. Raised to 30,000.00 and marked `yes`, it
   gives 0.99. At 20,000.00 and `yes` it gives 0.94, even if a row a day after the policy's date says `no`.
6. **A valuation date in the future is accepted.** With 2052 typed for 2025, claims count at their latest
   values. A row `C2,2026-12-01,0` then brings the mod down to 0.83.
7. **Some harmless files are refused,** with the line. One is a date such as `2025-07-01T00:00:00Z`,
   though midnight alone or a zone alone is fine. Another is a `yes` and a `no` for one claim and day,
   even after the policy's date and with a share of 1, where the same file runs without a share.
