# Notes

## Open questions
None.

## Rules that must always hold
1. A claim's value is its last valuation on or before its policy's valuation date, never a later one.
   That valuation also says whether it's medical-only. Its loss is that value, reduced to the share if
   it's medical-only, or its band's limit if that's smaller.
2. No claim goes missing or counts twice. One with no valuation by that date is left out and listed.
3. A loss's primary part is the smaller of the loss and the split point, and primary plus excess is
   the loss, to the cent.
4. The same query against the same history gives the same values, whatever the order of the rows.
5. An employer's mod comes from exactly the losses on its worksheet.
6. Under any plan, larger losses never earn a lower mod, whether a claim is raised or one is added.
   A claim that becomes medical-only as it's raised may be a smaller loss. An employer with no losses
   never gets a mod above 1.00.
7. No employer, policy or claim is there twice under ids that differ only in what can't be seen.
8. A run that's given a control total prints worksheets only if that file's rows add up to exactly
   that total.
9. No two worksheets are for employers whose ids differ only in capitals, in how many spaces stand
   together, or in what can't be seen.
10. Blank rows and unused columns never change the output, and no row with data is ever skipped.
11. A plan is used only if its bands cover every amount from 0 up exactly once.
12. Each employer is rated under the one band that its expected losses fall in. No claim counts for
    more than that band's limit, and no mod is above its maximum.
13. A plan of one band, with no limit or maximum, gives the same worksheets as its weight and ballast
    do as options, apart from the band's line.
14. A medical-only claim never counts for more than it would without `--medical-share`, and every other
    claim counts for the same.
15. A share of 1 gives the same worksheets as no share does, apart from the lists of medical-only claims.
16. No worksheet comes from files in which an id is one of the placeholders that README.md lists, or
    holds one of the blank characters that it lists.
17. No worksheet comes from files in which a policy or a valuation is dated before 1901-01-01 or after
    2199-12-31.
18. No two employers, policies or claims in a run print under the same id.

## Other rules
- The mod follows the formula in README.md. Only a plan's band caps a loss or the mod.
- A run has one split point, and at most one medical share. Without a plan, it also has one weight and
  one ballast.
- A plan is checked whole, even if there are no employers, and before the other files' rows. A file
  that can't be read is reported before either.
- A band that's listed twice is an overlap, even if its rows are the same.
- A plan's cell is empty if it has only spaces or tabs. One with another kind of space is refused, and
  so is a word such as `none`.
- A weight, a share or a maximum goes by its value, so `1.500` and `15e-1` are both 1.5. One that would
  need rounding is refused.
- A claim that's above its band's limit, after any share, is listed with its whole value, and one at the
  limit isn't. The mod before the maximum is shown only if the maximum lowers it.
- A medical-only claim is listed as one even if it's valued at zero or the share is 1, but not if it's
  left out.
- A policy has one valuation date in a run, and every policy in the file counts toward its
  employer's mod.
- The store lasts one run, and saves nothing. The analyst's files are the record.
- A policy or a claim that's listed twice is refused. A claim's id is unique across all policies.
- A claim whose policy isn't listed is refused, and so is a valuation whose claim isn't.
- A valuation that's repeated exactly counts once. Two values for one claim and day are refused,
  even if the day is after the policy's valuation date. With `--medical-share`, so are a `yes` and a `no`.
- A claim valued at zero counts, and isn't listed as left out. A negative amount is refused, and so is
  an amount or an employer's total of 2^63 cents or more. That total is of the losses as reduced and
  limited.
- A file's sum of 2^63 cents or more matches no control total, and is fine without one.
- An employer with no expected losses can't be rated if its ballast is zero, and the run is refused.
- A date may be followed by midnight, by a zone, or by midnight and then a zone, and means the day as
  written. Midnight is `T00:00:00` or ` 00:00:00`, perhaps with a point and zeros. A zone is `Z`, or an
  offset such as `-05:00`. Any other time of day is refused.
- Today's date plays no part, so a valuation date in the future, up to 2199-12-31, takes the latest
  value in the file.
- Policy and claim ids are case-sensitive. Spaces around a cell are dropped. An id that begins or ends
  with another kind of space is refused, and so is one with nothing visible in it. A control character
  or a direction mark in an id is shown as U+FFFD.
- An id is a placeholder only if it's exactly one, once the spaces around its cell are dropped. So
  `1.E+5`, `1E-5` and `NULL` with a zero-width space after it are ordinary ids.
- Two employers, two policies or two claims are refused if their ids differ only in invisible
  characters, in the kind of a space, or in how an accent is encoded. Either spelling alone is fine.
- Ids are compared both as written and as printed, by the same rules. So `a<TAB>b` clashes with `a b`
  and with `a<U+FFFD>b`, though those two are fine together. Policies and claims that print differently
  only in capitals or in a run of spaces stay apart.
- Capitals in an employer's id go by Unicode's simple case folding, so `É` matches `é`, but `SS`
  doesn't match `ß`, nor `İ` match `i`.
- Columns may be in any order and their names in any case. Unused columns may share a name.
- A row is blank if its cells are all empty or white space, which includes zero-width spaces. It's
  skipped wherever it stands, however many cells it has. A row with data only in an unused column
  isn't blank, and is refused for the cells that it lacks.
- The header is the first row that isn't blank. A file is refused if it has none, if a needed column
  is missing or named twice, or if a row with data has more or fewer cells than the header.
- A line number in a message counts every line of the file, skipped or not.
- A claim's id that's over 78 columns wide is shown whole, and pushes its own figures out of line.
- Employers and claims are sorted by id, byte by byte, and policies by valuation date and then id.
