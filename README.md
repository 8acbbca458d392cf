# Claims Valued As Of

Computes each employer's experience modification (mod) from its past claims, each at the value it had
on its policy's valuation date. It prints a worksheet for each employer, with the losses split into
primary and excess parts, the claims that were left out, and the calculation. The valuation histories
are kept in a store written in Rust (src/history.rs), which runs in a sandbox.

## Running it
Building needs Stet, cargo and a C compiler. Keep the folder main.foreign beside the program.

    stet build
    tmp/main example/policies.csv example/claims.csv example/valuations.csv \
      --split-point 1850000 --weight 0.2 --ballast 3000000

That prints [example/worksheets.txt](example/worksheets.txt). The three files are UTF-8 CSV, with a
header row. Blank rows and other columns are ignored.

| File | Columns |
|-|-|
| Policies | `policy`, `employer`, `valuation_date`, `expected_primary_cents`, `expected_excess_cents` |
| Claims | `claim`, `policy` |
| Valuations | `claim`, `date`, `value_cents` (the claim's whole value on that date) |

Dates are written as 2026-07-01, perhaps with midnight, a zone or both, as in `2026-07-01T00:00:00Z`.
One before 1901-01-01 or after 2199-12-31 is refused with its line, even on a row that wouldn't count,
since exports write such dates for missing ones. **A wrong date inside that range isn't caught,** such
as 1970-01-01, or 2052 typed for 2025.

**Amounts go in as whole cents,** in the options too, and worksheets show them as dollars and cents.
The weight is from 0 to 1, with up to four decimal places.

    weighted excess = weight × actual excess + (1 − weight) × expected excess
    mod = (actual primary + weighted excess + ballast) / (expected losses + ballast)

The weighted excess is rounded to a cent and the mod to two places, with a half going up.
[NOTES.md](NOTES.md) has the other rules.

**Without control totals, lost rows can go unnoticed,** and give a wrong mod: a file that was cut off
can still be valid. So give the sender's totals, with either or both of these options. The run is
refused if a sum differs by even a cent.

| Option | What has to add up to it |
|-|-|
| `--values-total CENTS` | `value_cents` on every row of the valuations file, even a repeated or late one |
| `--expected-total CENTS` | Both expected columns, on every row of the policies file |

An export can put a placeholder where an id should be, so an employer, policy or claim id is refused,
with its line, if the whole id is one of these, in any capitals:
- `NULL`, `N/A`, `#N/A`, `#REF!`, `#VALUE!` or `#NAME?`
- a number that a spreadsheet has rounded, such as `1.23457E+11`: one digit, perhaps a point and more
  digits, then `E+` and digits

**Other placeholders aren't caught:** all the policies under `UNKNOWN` or `0` are rated as one employer.

An id is also refused if it holds one of the blank characters U+115F, U+1160, U+2800, U+3164, U+FFA0,
U+FFF9, U+FFFA or U+FFFB. The message gives its line, and names the character.

Two employer ids that differ only in capitals, in how many spaces stand together or in what can't be
seen are refused, with both lines. So are two employers, policies or claims whose ids would print
alike, as a worksheet shows any control character as `�`. **Other misspellings and look-alikes
still get through:** `AcmeTools` and `Acme Tools` are two employers, each with a mod from its own
policies. So are `O'Neil` and `O’Neil`, with two kinds of apostrophe.

It exits with 1 if the data is refused, and then names the line, the file or the employer and prints
no worksheets. It exits with 2 for a wrong option or a file that can't be read, and with 3 if output
was lost, or 141 if its reader closed the pipe. Everything is held in memory: 3 million claims with 15
million valuations took about 40 seconds, and the largest process used 3.7 GB.

## Rating from a plan
A bureau's plan sets the weight and ballast by an employer's size, limits what one claim can count for,
and caps the mod. Give it in place of `--weight` and `--ballast`:

    tmp/main example/policies.csv example/claims.csv example/valuations.csv \
      --split-point 1850000 --plan example/plan.csv

That prints [example/plan_worksheets.txt](example/plan_worksheets.txt). The plan is read like the other
files. Each row is a band, in any order, as in [example/plan.csv](example/plan.csv):

    from_cents,below_cents,weight,ballast_cents,loss_limit_cents,max_mod
    0,5000000,0.05,2500000,4000000,1.4
    5000000,25000000,0.2,3000000,5000000,1.50
    25000000,,0.45,9000000,,

| Column | Meaning |
|-|-|
| `from_cents` | The least expected losses in the band |
| `below_cents` | Where the next band starts, or empty for the top band |
| `weight`, `ballast_cents` | Written as the options are |
| `loss_limit_cents` | The most that one claim counts for, or empty for no limit. It can't be below the split point. |
| `max_mod` | From 1 to 99.99, with up to two decimal places, or empty for no maximum |

All six columns have to be there, and the bands have to cover every amount from 0 up exactly once. A
gap, an overlap, a missing top band or a bad cell refuses the run, even if no employer is affected.

- An employer's band goes by its expected losses, primary plus excess, over all its policies. Acme
  Tools expects exactly 50,000.00, so it's in the second band. A worksheet's heading shows the band.
- A claim's loss is its frozen value, after any medical share, or the band's limit, whichever is
  smaller, and that loss is split and added up. Acme's C-101 counts for 50,000.00, and is listed under
  its policy with its value of 60,000.00. Expected losses aren't limited, and `--values-total` adds the
  values as written.
- If the rounded mod is above the band's maximum, the mod is that maximum. The calculation then also
  shows what it was before.

## Medical-only claims
Most plans count a claim with no lost work time at a share of its value. Give that share as a weight is
written, from 0 to 1 with up to four decimal places. It works with or without a plan:

    tmp/main example/policies.csv example/claims.csv example/marked_valuations.csv \
      --split-point 1850000 --weight 0.2 --ballast 3000000 --medical-share 0.3

That prints [example/medical_worksheets.txt](example/medical_worksheets.txt). The valuations file then
needs one more column, `medical_only`, as in
[example/marked_valuations.csv](example/marked_valuations.csv). Every row has to say `yes` or `no`, in
any capitals, or the run is refused. Without the option, the column is ignored.

- A claim is medical-only if the valuation that gives its frozen value says `yes`. Its earlier and later
  rows may say otherwise, but two rows for one day have to agree.
- It counts for the share times its frozen value, rounded to a cent with a half going up. Acme's C-102
  counts for 360.15, and is listed under its policy with its whole value of 1,200.50.
- The band's limit and then the split point apply to that reduced amount, so the claim is also listed
  as limited only if that amount is above the limit.
- Expected losses aren't reduced, and `--values-total` adds the values as written.

## What's proved
The proofs cover joining the files and working out each mod. Three steps around that are only tested:
reading the files' cells and the options, finding each claim's last valuation in the Rust store, and
writing the figures on a worksheet.

**Reading the files** (src/rows.stet, src/book.stet, src/plans.stet)
- As many rows are read from a file as it has rows with data below its header.
- If a control total is given, the amounts that were read from that file add up to exactly that total
  before any worksheet is printed. That doesn't show that the files are whole: a lost row valued at
  zero changes no total, and the claims file and the plan have none.
- No worksheet is printed if an id that was read from any row is a placeholder or holds a blank
  character. That those are just the ones listed above (src/ids.stet) is only tested.
- Nor is one printed if a date that was read from any row is before 1901-01-01 or after 2199-12-31.

**The plan** (src/plans.stet)
- Its bands are its file's rows, and none has a limit below the split point.
- It's used only if its bands cover every amount from 0 up exactly once. Bands that do are never
  refused for a gap, an overlap or a missing top band.

**Joining the files** (src/book.stet)
- Each policy appears once, under the employer that its row names, with that row's date and expected
  losses. Each claim appears once, under the policy that its row names. There are no others, and no
  employer is merged with another or split in two.
- A run never goes ahead if a policy or a claim has two rows, a claim's policy isn't listed, or a
  valuation's claim isn't.
- Nor does it if two employers' ids differ only in capitals. That goes letter for letter, so `STRASSE`
  doesn't match `Straße`.
- Nor does it if two employers, policies or claims have different ids that match once they're tidied.
  The tidying (src/clashes.stet) is only tested. It evens out invisible characters, kinds of space and
  how accents are encoded, and for employers, runs of spaces too. Other look-alikes get through:
  `O'Neil` and `O’Neil` are two employers.
- The same goes for ids once their control characters and direction marks are replaced for printing.
  That a worksheet prints an id in just that way is only tested.
- The store is loaded once, with every valuation and its medical-only mark just as they were read.

**Rating an employer** (src/rating.stet, src/losses.stet, src/formula.stet)
- It's rated under the one band that covers the sum of its policies' expected losses. Without a plan,
  that's one band for everyone, with the options' weight and ballast and no limit or maximum.
- Each of a policy's claims appears once, and is left out only if the store gave no value for that
  policy's date. If there's a share and the store marked that value as medical-only, it's reduced to the
  share, to the nearest cent with a half going up. The loss is the smaller of the result and the band's
  limit. No claim counts for more than its value or that limit.
- A loss's primary part is the smaller of the loss and the split point, and primary plus excess is
  the loss.
- The totals are the exact sums of those losses, and the mod follows from them by the formula above,
  with the band's weight and ballast. It's lowered to the band's maximum, and is never above that.
- If its primary and excess losses are each no more than expected, the mod is at most 1.00. If each is
  at least what was expected, the mod is at least 1.00.
- An employer is refused only if a sum reaches 2^63 cents, or its expected losses and its band's
  ballast are both zero. That the sum is one of its own totals is only tested.

**Larger losses, and the medical share** (src/fairness.stet)
- Under any one plan and share, and with the same expected losses, raising claims' frozen values never
  lowers their employer's mod, unless one of them also becomes medical-only. Nor does adding a claim.
- From the same frozen values, a medical-only claim never counts for more with a share than without
  one, every other claim counts for the same, and the mod is never higher. With a share of 1, every
  claim counts for the same, and the mod is the same.

**The command** (src/main.stet)
- Every employer is rated with the split point and any share that were given, and with the plan that was
  read or else the weight and ballast that were given. The output is one worksheet for each, laid out
  from that employer's rating, with only a divider between them.
- Data is refused only while reading the plan, reading and joining the other files, or rating an
  employer. A refused run prints no worksheets, and doesn't exit with 0.

## What's checked as it runs
Every answer from the Rust store is checked to be for the claim that was asked about, and dated on or
before the date that was asked for. There has to be one for each claim. Otherwise the program stops,
with no worksheets.

## What's only tested
- That the store finds the claim's own *last* valuation by the date, with that valuation's mark, gives
  the same answer every time, and refuses two values or marks for one day.
- Loading the files, parsing their cells and the options, and that blank rows and unused columns
  change nothing.
- That valid files are accepted, that totals which match change nothing, and each refusal's message
  and exit code.
- That a worksheet shows its rating's band, claims and figures correctly.
- That a plan of one band, with no limit or maximum, gives the same worksheets as its weight and
  ballast do as options, apart from the band's line.
- That a share of 1 prints the same worksheets as no share does, apart from the medical-only lists.
- That worksheets, policies and claims are sorted, and that the order of rows makes no difference.

The whole command is compared with a plain model (src/model.tests) on generated, shuffled files. That
covers every line of the output apart from its padding, amounts of up to 17 digits, weights and shares
with four places, ids that nearly look the same, claims whose marks change over time, and plans whose
bands and limits are within a cent of the book's own amounts. The scripts in test/ run the built program
on large files.
