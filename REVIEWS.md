# Reviews

## 2027-01-07, at e9dff26
One small bug, on rare input. I found none in the figures.

### What I tried
All of it was on the built program.
- The given cases, and 3,000 random books against a model written for this review, with plans, shares,
  marks that change, repeated rows, edges of bands and amounts of up to 17 digits. Every word matched.
- Odd dates, amounts, shares, ids, quotes, line ends and encodings. Files that were empty, cut short,
  doubled, swapped, linked or piped. A full or closed output.
- Two million claims in one policy, two million valuations of one claim, and 500,000 policies or
  employers, each in under 10 seconds. A 4.4 GB file of 15 million valuations took 27 seconds.

The cases below start from these files, which give a mod of 1.32 with
`--split-point 1850000 --weight 0.2 --ballast 3000000`:

    policy,employer,valuation_date,expected_primary_cents,expected_excess_cents
    P1,Acme,2025-07-01,700000,1700000

    claim,policy
    C1,P1
    C2,P1

    claim,date,value_cents
    C1,2025-01-01,100000
    C2,2025-01-01,6000000

### Bug
**A blank Braille character (U+2800) in an id splits an employer in two.** It shows as empty space, so
it could come with pasted text, though seldom.
- Input: add the policy `P2,Acme<U+2800>,2025-07-01,700000,1700000`.
- Right answer: refuse the run, naming both lines. README.md and rules 7 and 9 of NOTES.md rule out two
  employers whose ids differ only in what can't be seen. The blank U+3164 is refused in that place.
- What it did: exited with 0 and printed two worksheets that both read as Acme's, with mods of 1.32 and
  0.81. As one employer, its mod is 1.09. An id of U+2800 alone is also rated, though NOTES.md says that
  one with nothing visible is refused.

### For the owner to decide
These follow the written rules, but each could hurt a user. All but the last exit with 0.
1. **A file that was cut short can pass both control totals.** Should there be another check, such as a
   count of rows, or a line break at the end of each file?
   - A row valued at zero adds nothing to a total. With a last row of `C2,2025-06-01,0` the mod is 0.83.
     If that row is lost, it's 1.32, and both totals still match.
   - The claims file has no total. If its last row `C2,P12` is cut to `C2,P1`, the claim moves from
     P12's employer to Acme, whose mod goes from 0.83 to 1.32.
   - Nor has the plan. Its last band `0,,0.9,100,,1.45` gives 1.45. Cut after `1.` it gives 1.00, and
     cut after the last comma, 2.44. The worksheet does show the maximum that was used.
2. **Without a total, damage to the valuations goes unnoticed.** Cutting `6000000` to `60000` gives 0.84.
   A lone `"`, as a ditto mark, in an unused column of both rows makes C2's row part of C1's cell, so C2
   is listed as left out and the mod is 0.83. `--values-total` refuses that file.
3. **Two spellings of a name are two employers,** even where they look alike: `O'Neil` and `O’Neil`,
   `A-B` and `A–B`, `Acme` with a Latin and a Cyrillic `A`, `Straße` and `STRASSE`, `00123` and `123`,
   `Acme Tools` and `AcmeTools`. Each pair gave 1.32 and 0.81, where one employer gets 1.09. The curly
   apostrophe seems the likeliest, since editors put it in unasked.
4. **A claim or policy that's entered again in other capitals counts twice.** Adding `c2`, with C2's
   value, gives 1.82. Adding `p1`, with P1's row, gives 1.09.
5. **The frozen valuation decides whether a claim is medical-only,** which is NOTES.md's open question.
   With a share of 0.3, C2 at 20,000.00 and `no` gives 1.17. Raised to 30,000.00 and marked `yes`, it
   gives 0.99. At 20,000.00 and `yes` it gives 0.94, even if a row a day after the policy's date says `no`.
6. **A valuation date in the future is accepted.** With 2052 typed for 2025, claims count at their latest
   values. A row `C2,2026-12-01,0` then brings the mod down to 0.83.
7. **Some harmless files are refused,** with the line. One is a date such as `2025-07-01T00:00:00Z`,
   though midnight alone or a zone alone is fine. Another is a `yes` and a `no` for one claim and day,
   even after the policy's date and with a share of 1, where the same file runs without a share.

## 2027-01-07, a second review, at 2070c68
One small bug, on rare input, and more cases of the one above, which isn't fixed yet. I found none in
the figures. The cases start from the same files as above.

### What I tried
All of it was on the built program, where the first review didn't look.
- Trouble during a large run: the store's process killed, paused or short of memory, the program
  signalled, a file replaced or cut while it was read, a slow reader, and a limit on the output's size.
  No run that was stopped exited with 0, and `--values-total` caught each cut that lost rows.
- Starting it through a link, with no environment, with closed streams, without main.foreign, and 40 at
  once. Misspelled, repeated and empty options, and weights with huge exponents.
- 40,000 policies with dates from year 1 to 9999, in six spellings. Every frozen value was the right
  one, and every table's columns lined up.
- About 5,900 pairs of employer ids, over Unicode 14's capitals, accents, spaces and control characters.
- Input that might be slow for its shape: a million columns, ten million blank rows, a 100 MB cell, and
  an id with 600,000 accents. Each took under 2 seconds.

### Bugs
**Two ids that print exactly alike are rated as two.** A Windows apostrophe that was read in the wrong
encoding becomes U+0092 in some tools and U+FFFD in others, so a file merged from two exports could have both.
- Input: make P1's employer `O<U+0092>Neil`, and add `P2,O<U+FFFD>Neil,2025-07-01,700000,1700000`.
- Right answer: refuse the run, naming both lines, as it does if the second is `ONeil`. Rules 7 and 9
  of NOTES.md rule out ids that differ only in what can't be seen, and no worksheet shows this difference.
- What it did: exited with 0 and printed two worksheets for `O�Neil`, the same name byte for byte, with
  mods of 1.32 and 0.81. As one employer, its mod is 1.09. Likewise, C2 entered as both `C<U+0096>2` and
  `C<U+FFFD>2` prints as two identical rows and counts twice, which gives 1.82.

**The first review's bug isn't only U+2800.** `Acme Tools` and `Acme<U+3164>Tools`, with that blank in
place of the space, also give 1.32 and 0.81, where the run should be refused. So do the blanks U+115F,
U+1160 and U+FFA0 there, and the format characters U+FFF9 to U+FFFB added to an id.

### For the owner to decide
These follow the written rules, but each could hurt a user. The first four exit with 0, and both control
totals match.
1. **Different employers are merged if an export gave them one id.** Two policies under `#N/A` or `NULL`
   get one mod of 1.09, in place of 1.32 and 0.81. So do `123456789012` and `123456789345`, once a
   spreadsheet has saved both as `1.23457E+11`. Should such ids be refused?
2. **A placeholder for a missing date is taken as a date.** A policy valued as of `0001-01-01` or
   `1900-01-01` has every claim left out, and gets 0.81. C2's valuation dated `9999-12-31` gives 0.83.
   The claims are listed as left out, but only inside that worksheet.
3. **A `policy` column in the valuations file isn't compared with the claims file.** If it puts C2 under
   Birch's P2, and the claims file says P1, Acme gets 1.32 and Birch 0.81. If the valuations file was
   right, they should get 0.83 and 1.30.
4. **Whole dollars typed for cents are accepted.** `--split-point 18500` gives 1.04, and a band's ballast
   of `30000` gives 1.72. The worksheet does show 185.00 and 300.00.
5. **An empty export passes if no total is given.** A valuations file with only its header
   gives Acme 0.81. A claim with no valuation at all is listed just like one that was valued too late.
   If all three files have only a header, the run prints nothing and exits with 0.
6. **Free text in an unused column can stop the run,** though rule 10 says that such columns never change
   the output. An unquoted `6" pipe` is refused with its line. One `é` saved in Windows' encoding exits
   with 2, and gives no line to look at.
7. **README.md doesn't list every exit code.** If the store's process is killed or runs out of memory,
   the program prints no worksheets and exits with 101.
