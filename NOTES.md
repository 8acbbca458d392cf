# Notes

## Open questions
None.

## Rules that must always hold
1. A claim's value is its last valuation on or before its policy's valuation date, never a later one.
   That valuation also says whether it's medical-only.
2. No claim goes missing or counts twice. One with no valuation by that date is left out and listed.
3. A claim's loss is its value, reduced to the share if it's medical-only, or its band's limit if that's
   smaller. The primary part is the smaller of the loss and the split point, and primary plus excess is
   the loss, to the cent.
4. The same query against the same history gives the same values, whatever the order of the rows.
5. An employer's mod comes from exactly the losses on its worksheet.
6. Under any plan, larger losses never earn a lower mod, whether a claim is raised or one is added.
   A claim that becomes medical-only as it's raised may be a smaller loss. An employer with no losses
   never gets a mod above 1.00.
7. No two employers, policies or claims in a run have ids that print alike, or that differ only in what
   can't be seen. Nor do two employers' ids differ only in capitals or in how many spaces stand together.
8. No worksheet comes from files with a placeholder for an id, a blank character in an id, or a date
   outside the range. README.md lists all three.
9. A run that's given a control total prints worksheets only if that file's rows add up to exactly
   that total.
10. No row with data is ever skipped. In well-formed UTF-8 CSV, blank rows and unused columns never
    change the output. But an unused column that breaks that form, as an unquoted `6" pipe` does, stops
    the run.
11. A plan is used only if its bands cover every amount from 0 up exactly once. Each employer is rated
    under the one band that its expected losses fall in, and its mod is never above that band's maximum.
12. A plan of one band, with no limit or maximum, gives the same worksheets as its weight and ballast
    do as options, apart from the band's line.
13. A share lowers only medical-only claims, and raises none. A share of 1 gives the same worksheets as
    no share does, apart from the lists of medical-only claims.

## Other rules
### Files
- Columns may be in any order and their names in any case. Unused columns may share a name.
- Spaces and tabs around a cell are dropped. Other kinds of space aren't, so a plan's cell that has one
  isn't empty, and is refused. So is a word such as `none`.
- A row is blank if its cells are all empty or white space, which includes zero-width spaces. It's
  skipped wherever it stands, however many cells it has. A row with data only in an unused column
  isn't blank, and is refused for the cells that it lacks.
- The header is the first row that isn't blank. A file is refused if it has none, if a needed column
  is missing or named twice, or if a row with data has more or fewer cells than the header.
- A line number in a message counts every line of the file, skipped or not.
- A file that can't be read is reported first, then a bad plan, and then the other files' rows.
- A band that's listed twice is an overlap, even if its rows are the same.
- A valuation that's repeated exactly counts once. Two values for one claim and day are refused,
  even if the day is after the policy's valuation date. With `--medical-share`, so are a `yes` and a `no`.
- The store lasts one run, and saves nothing. The analyst's files are the record.

### Ids
- A claim's id is unique across all policies.
- An id that begins or ends with another kind of space, such as a no-break one, is refused, and so is
  one with nothing visible in it.
- An id is a placeholder only if it's exactly one. So `1.E+5`, `1E-5` and `NULL` with a zero-width
  space after it are ordinary ids.
- In rule 7, what can't be seen is an invisible character, the kind of a space, or how an accent is
  encoded. Either spelling alone is fine. Ids are compared both as written and as printed, so `a<TAB>b`
  clashes with `a b` and with `a<U+FFFD>b`, though those two are fine together. Capitals go by Unicode's
  simple case folding, so `É` matches `é`, but `SS` doesn't match `ß`, nor `İ` match `i`.

### Dates and amounts
- A date means the day as written, whatever its zone. Midnight is `T00:00:00` or ` 00:00:00`, perhaps
  with a point and zeros. A zone is `Z`, or an offset such as `-05:00`. Any other time of day is refused.
- Today's date plays no part, so a valuation date in the future takes the latest value in the file.
- A weight, a share or a maximum goes by its value, so `1.500` and `15e-1` are both 1.5. One that would
  need rounding is refused.
- A negative amount is refused, and so is an amount or an employer's total of 2^63 cents or more. That
  total is of the losses as reduced and limited. A file's sum may be that large, but then it matches no
  control total.
- An employer with no expected losses can't be rated if its ballast is zero, and the run is refused.

### Worksheets
- Employers and claims are sorted by id, byte by byte, and policies by valuation date and then id.
- A claim valued at zero counts, and isn't listed as left out.
- A medical-only claim is listed as one even if it's valued at zero or the share is 1, but not if it's
  left out.
- A claim's id that's over 78 columns wide is shown whole, and pushes its own figures out of line.
