# Claims Valued As Of

This command is for a rating bureau's analysts. It works out each employer's *experience modification*,
or *mod*, which is the factor that raises or lowers its insurance premium to reflect its past claims. A
mod of 1.00 means that the employer's losses were what's expected for a business like it. A mod of 1.12
adds 12% to its premium, and one of 0.89 takes off 11%.

A claim's value changes as it's paid and estimated again, so each policy has a *valuation date*. A claim
counts at its last valuation on or before that date, which is its *frozen value*, and never at a later
one. A claim that had no valuation by then is left out and listed. For each employer, the command prints
a worksheet with the mod and every figure behind it.

## How a mod is worked out
The amount that a claim counts for is its *loss*. An employer's actual losses are compared with its
*expected losses*, which you give for each policy. The bureau sets three figures for that comparison.

- The *split point* divides each loss in two. The *primary* part is the loss up to the split point, and
  it counts in full. The *excess* part is the rest.
- The *weight* says how far the employer's own excess losses count in place of the expected ones, so
  that one very large claim doesn't decide the mod. It's from 0 to 1, with up to four decimal places.
- The *ballast* is an amount that's added to both sides of the ratio, which draws a small employer's mod
  toward 1.

```
weighted excess = weight × actual excess + (1 − weight) × expected excess
mod = (actual primary + weighted excess + ballast) / (expected losses + ballast)
```

The weighted excess is rounded to a cent and the mod to two places, with a half going up.

## A first run
The command reads three CSV files, and the folder example/ has one of each. **Amounts go in as whole
cents,** in the options too, and worksheets show them as dollars and cents.

The policies file, example/policies.csv, gives each policy's employer, its valuation date and its
expected losses. Every policy in it counts toward its employer's mod.

```
policy,employer,valuation_date,expected_primary_cents,expected_excess_cents
WC-2023-17,Acme Tools,2025-07-01,700000,1700000
WC-2024-17,Acme Tools,2026-07-01,800000,1800000
WC-2024-52,Birch Bakery,2026-04-01,300000,600000
```

The claims file, example/claims.csv, says which policy each claim is under.

```
claim,policy
C-101,WC-2023-17
C-102,WC-2023-17
C-201,WC-2024-17
C-202,WC-2024-17
```

The valuations file, example/valuations.csv, has each claim's history. A row gives the claim's whole
value on that date, and not a change to an earlier value.

```
claim,date,value_cents
C-101,2024-03-15,2500000
C-101,2025-07-01,6000000
C-101,2026-02-10,9500000
C-102,2024-09-30,120050
C-201,2025-05-20,500000
C-201,2026-06-30,329950
C-202,2026-07-02,4000000
```

To build the program, you need Stet, cargo and a C compiler. Run these commands from this folder. They
rate the example with a split point of $18,500, a weight of 0.2 and a ballast of $30,000.

```
stet build
tmp/main example/policies.csv example/claims.csv example/valuations.csv \
  --split-point 1850000 --weight 0.2 --ballast 3000000
```

The second command prints these two worksheets.

```
Employer Acme Tools: modification 1.12
Amounts are in dollars. The split point is 18,500.00.

Policy WC-2023-17, valued as of 2025-07-01
  Claim     Valued on        Loss    Primary     Excess
  C-101     2025-07-01  60,000.00  18,500.00  41,500.00
  C-102     2024-09-30   1,200.50   1,200.50       0.00
  Actual                61,200.50  19,700.50  41,500.00
  Expected              24,000.00   7,000.00  17,000.00

Policy WC-2024-17, valued as of 2026-07-01
  Claim     Valued on        Loss   Primary     Excess
  C-201     2026-06-30   3,299.50  3,299.50       0.00
  Actual                 3,299.50  3,299.50       0.00
  Expected              26,000.00  8,000.00  18,000.00
  Left out, with no valuation by 2026-07-01:
    C-202

All policies
                   Loss    Primary     Excess
  Actual      64,500.00  23,000.00  41,500.00
  Expected    50,000.00  15,000.00  35,000.00

Calculation
  Actual primary     23,000.00
  Weighted excess    36,300.00  0.2 x 41,500.00 + 0.8 x 35,000.00
  Ballast            30,000.00
  Adjusted actual    89,300.00  the sum of those three
  Adjusted expected  80,000.00  expected loss + ballast
  Modification            1.12  adjusted actual / adjusted expected

========================================================================

Employer Birch Bakery: modification 0.89
Amounts are in dollars. The split point is 18,500.00.

Policy WC-2024-52, valued as of 2026-04-01
                  Loss   Primary    Excess
  Actual          0.00      0.00      0.00
  Expected    9,000.00  3,000.00  6,000.00

All policies
                  Loss   Primary    Excess
  Actual          0.00      0.00      0.00
  Expected    9,000.00  3,000.00  6,000.00

Calculation
  Actual primary          0.00
  Weighted excess     4,800.00  0.2 x 0.00 + 0.8 x 6,000.00
  Ballast            30,000.00
  Adjusted actual    34,800.00  the sum of those three
  Adjusted expected  39,000.00  expected loss + ballast
  Modification            0.89  adjusted actual / adjusted expected
```

C-101 counts at its value of 60,000.00 on 2025-07-01, although it later rose to 95,000.00. C-202 is left
out, because it was first valued a day after its policy's date.

If you move the program, keep the folder main.foreign beside it. Everything is held in memory: 3 million
claims with 15 million valuations took about 40 seconds, and the largest process used 3.7 GB.

## Rating from a plan
A bureau's *plan* divides employers into *bands* by their size. Each band has its own weight and ballast,
and may limit what one claim counts for and set a maximum for the mod. Nothing else caps a loss or a mod.
Give the plan in place of `--weight` and `--ballast`.

```
tmp/main example/policies.csv example/claims.csv example/valuations.csv \
  --split-point 1850000 --plan example/plan.csv
```

That prints [example/plan_worksheets.txt](example/plan_worksheets.txt). The plan is read like the other
files. Each row is a band, and the rows may be in any order. This is example/plan.csv.

```
from_cents,below_cents,weight,ballast_cents,loss_limit_cents,max_mod
0,5000000,0.05,2500000,4000000,1.4
5000000,25000000,0.2,3000000,5000000,1.50
25000000,,0.45,9000000,,
```

| Column | Meaning |
|-|-|
| `from_cents` | The least expected losses in the band |
| `below_cents` | Where the next band starts, or empty for the top band |
| `weight`, `ballast_cents` | Written as the options are |
| `loss_limit_cents` | The most that one claim counts for, or empty for no limit. It can't be below the split point. |
| `max_mod` | From 1 to 99.99, with up to two decimal places, or empty for no maximum |

All six columns have to be there, and the bands have to cover every amount from 0 up exactly once. A
gap, an overlap, a missing top band or a bad cell refuses the run, even if no employer is affected.

- An employer's band goes by its expected losses, primary plus excess, over all its policies. Acme
  Tools expects exactly 50,000.00, so it's in the second band. A worksheet's heading shows the band.
- A claim's loss is its frozen value, after any medical share, or the band's limit, whichever is
  smaller. A claim that's above the limit, and not just at it, is also listed under its policy with its
  whole value. Acme's C-101 counts for 50,000.00, and is listed at 60,000.00. Expected losses aren't
  limited.
- If the rounded mod is above the band's maximum, the mod is that maximum. Only then does the
  calculation also show what it was before.

## Medical-only claims
A claim is *medical-only* if no work time was lost, and most bureaus count it at a *share* of its value.
Give one share for the whole run, from 0 to 1 with up to four decimal places. It works with or without a
plan.

```
tmp/main example/policies.csv example/claims.csv example/marked_valuations.csv \
  --split-point 1850000 --weight 0.2 --ballast 3000000 --medical-share 0.3
```

That prints [example/medical_worksheets.txt](example/medical_worksheets.txt). The valuations file then
needs one more column, `medical_only`, as in
[example/marked_valuations.csv](example/marked_valuations.csv). Every row has to be marked `yes` or `no`,
in any capitals, or the run is refused. Without the option, the column is ignored.

- A claim is medical-only if the valuation that gives its frozen value says `yes`. Its earlier and later
  rows may say otherwise, but two rows for one day have to agree.
- It counts for the share times its frozen value, rounded to a cent with a half going up. Acme's C-102
  counts for 360.15, and is listed under its policy with its whole value of 1,200.50.
- The band's limit and then the split point apply to that reduced amount, so the claim is also listed
  as limited only if that amount is above the limit. Expected losses aren't reduced.

## Control totals
A file that was cut off can still be valid. **Without control totals, lost rows can go unnoticed,** and
give a wrong mod. So ask the sender what the files add up to, and give either or both of these options.
The run is refused if a sum differs by even a cent.

| Option | What has to add up to it |
|-|-|
| `--values-total CENTS` | `value_cents` as written, before any share or limit, on every row of the valuations file, even a repeated or late one |
| `--expected-total CENTS` | Both expected columns, on every row of the policies file |

**Totals that match don't show that the files are whole or right.** They miss all of these.
- A lost row whose amounts are zero changes no total. If it was a claim's last valuation, the claim
  counts at an earlier value, or is left out.
- The claims file has no total. If its last row is cut from `C2,P12` to `C2,P1`, and both policies
  exist, the claim moves to the other one.
- The plan has no total. If its last row is cut short in `max_mod`, that band's maximum is changed or lost.
- A wrong id, date or mark changes no total, and nor do two wrong amounts that cancel out.

## What's refused, and what isn't caught
The files have to be well-formed UTF-8 CSV, with a header row. Blank rows and other columns are ignored.
A run is refused if a policy or a claim is listed twice, if a claim's policy isn't listed, or if a
valuation's claim isn't. [NOTES.md](NOTES.md) has the finer rules.

### Dates
Dates are written as 2026-07-01, perhaps with midnight, a zone or both, as in `2026-07-01T00:00:00Z`.
One before 1901-01-01 or after 2199-12-31 is refused with its line, even on a row that wouldn't count,
since exports write such dates for missing ones. **A wrong date inside that range isn't caught,** such
as 1970-01-01, or 2052 typed for 2025.

### Ids
An export can put a placeholder where an id should be, so an employer, policy or claim id is refused,
with its line, if the whole id is one of these, in any capitals:
- `NULL`, `N/A`, `#N/A`, `#REF!`, `#VALUE!` or `#NAME?`
- a number that a spreadsheet has rounded, such as `1.23457E+11`: one digit, perhaps a point and more
  digits, then `E+` and digits

**Other placeholders aren't caught:** all the policies under `UNKNOWN` or `0` are rated as one employer.

An id is also refused if it holds one of the blank characters U+115F, U+1160, U+2800, U+3164, U+FFA0,
U+FFF9, U+FFFA or U+FFFB. The message gives its line, and names the character.

Two ids *clash* if they may be one id that was written in two ways, and the run is then refused, with
both lines. Two employers, policies or claims clash if their ids differ only in what can't be seen, or
would print alike, as a worksheet shows any control character or direction mark as `�`. Two employers
also clash if their ids differ only in capitals, or in how many spaces stand together.

**Other misspellings and look-alikes still get through:** `AcmeTools` and `Acme Tools` are two employers,
each with a mod from its own policies. So are `O'Neil` and `O’Neil`, with two kinds of apostrophe. Capitals
and runs of spaces do tell policies and claims apart, so `c-1` and `C-1` are two claims.

## Exit codes
| Code | Meaning |
|-|-|
| 0 | Every worksheet was printed. |
| 1 | The data was refused. The message names the line, the file or the employer, and no worksheets are printed. |
| 2 | An option is wrong, or a file can't be read or isn't UTF-8. |
| 3 | Some of the output was lost, as on a full disk. |
| 101 | The process that stores the valuations died, or its answer failed a check. No worksheets are printed. |
| 141 | The program that was reading the output closed the pipe. |

## What's proved
Stet's compiler proves the rules below for every input. They cover joining the files and working out each
mod. Three steps around that are only tested: reading the files' cells and the options, finding each
claim's last valuation, and writing the figures on a worksheet. The valuations are kept in a *store*,
which is written in Rust (src/history.rs) and runs in a sandboxed process of its own.

**Reading the files** (src/rows.stet, src/ids.stet, src/dates.stet)
- As many rows are read from a file as it has rows with data below its header.
- If a control total is given, the amounts that were read from that file add up to exactly that total
  before any worksheet is printed.
- No worksheet is printed if an id that was read from any row is a placeholder or holds a blank
  character. That those are just the ones listed above is only tested.
- Nor is one printed if a date that was read from any row is before 1901-01-01 or after 2199-12-31.

**The plan** (src/plans.stet)
- Its bands are its file's rows, and none has a limit below the split point.
- It's used only if its bands cover every amount from 0 up exactly once. Bands that do are never
  refused for a gap, an overlap or a missing top band.

**Joining the files** (src/book.stet, src/clashes.stet)
- Each policy appears once, under the employer that its row names, with that row's date and expected
  losses. Each claim appears once, under the policy that its row names. There are no others, and no
  employer is merged with another or split in two.
- A run never goes ahead if a policy or a claim has two rows, a claim's policy isn't listed, or a
  valuation's claim isn't.
- Nor does it if two employers' ids differ only in capitals. That goes letter for letter, so `STRASSE`
  doesn't match `Straße`.
- Nor does it if two employers, policies or claims have different ids that match once they're tidied,
  either as they're written or as they're printed. The tidying is only tested. It evens out invisible
  characters, kinds of space and how accents are encoded, and for employers, runs of spaces too. That a
  worksheet prints an id just as it was compared is also only tested.
- The store is loaded once, with every valuation and its medical-only mark just as they were read.

**Rating an employer** (src/rating.stet, src/losses.stet, src/formula.stet)
- It's rated under the one band that covers the sum of its policies' expected losses. Without a plan,
  that's one band for everyone, with the options' weight and ballast and no limit or maximum.
- Each of a policy's claims appears once, and is left out only if the store gave no value for that
  policy's date. If there's a share and the store marked that value as medical-only, it's reduced to the
  share, to the nearest cent with a half going up. The loss is the smaller of the result and the band's
  limit. No claim counts for more than its value or that limit.
- A loss's primary part is the smaller of the loss and the split point, and primary plus excess is
  the loss.
- The totals are the exact sums of those losses, and the mod follows from them by the formula above,
  with the band's weight and ballast. It's lowered to the band's maximum, and is never above that.
- If its primary and excess losses are each no more than expected, the mod is at most 1.00. If each is
  at least what was expected, the mod is at least 1.00.
- An employer is refused only if a sum reaches 2^63 cents, or its expected losses and its band's
  ballast are both zero. That the sum is one of its own totals is only tested.

**Larger losses, and the medical share** (src/fairness.stet)
- Under any one plan and share, and with the same expected losses, raising claims' frozen values never
  lowers their employer's mod, unless one of them also becomes medical-only. Nor does adding a claim.
- From the same frozen values, a medical-only claim never counts for more with a share than without
  one, every other claim counts for the same, and the mod is never higher. With a share of 1, every
  claim counts for the same, and the mod is the same.

**The command** (src/main.stet)
- Every employer is rated with the split point and any share that were given, and with the plan that was
  read or else the weight and ballast that were given. The output is one worksheet for each, laid out
  from that employer's rating, with only a divider between them.
- Data is refused only while reading the plan, reading and joining the other files, or rating an
  employer. A refused run prints no worksheets, and doesn't exit with 0.

## What's checked as it runs
Every answer from the Rust store is checked to be for the claim that was asked about, and dated on or
before the date that was asked for. There has to be one for each claim. Otherwise the program stops
with exit code 101, and prints no worksheets.

## What's only tested
- The store finds the claim's own *last* valuation by the date, with that valuation's mark. It gives the
  same answer every time, and refuses two values or marks for one day.
- The files are loaded, and their cells and the options are parsed, as described above. Blank rows and
  unused columns change nothing.
- Valid files are accepted, totals that match change nothing, and each refusal has the right message
  and exit code.
- A worksheet shows its rating's band, claims and figures correctly.
- A plan of one band, with no limit or maximum, gives the same worksheets as its weight and ballast do
  as options, apart from the band's line.
- A share of 1 prints the same worksheets as no share does, apart from the medical-only lists.
- Worksheets, policies and claims are sorted, and the order of the rows makes no difference.

The whole command is compared with a plain model (src/end_to_end/model.tests) on generated, shuffled
files. That covers every line of the output apart from its padding, amounts of up to 17 digits, weights
and shares with four places, ids that nearly look the same, claims whose marks change over time, and
plans whose bands and limits are within a cent of the files' own amounts. The scripts in test/ run the
built program on the examples above and on large files. Exit code 101 was only checked by hand, by
killing the store's process.

## Where the tests are
`stet prove` proves the rules, and `stet test --scripts` runs the tests. Each module's own tests are
beside it in src/. The tests of the whole command are in src/main.tests and in src/end_to_end/, which
has a file for each subject.
