# Claims Valued As Of

Computes each employer's experience modification (mod) from its past claims, each at the value it had
on its policy's valuation date. It prints a worksheet for each employer, with the losses split into
primary and excess parts, the claims that were left out, and the calculation. The valuation histories
are kept in a store written in Rust (src/history.rs), which runs in a sandbox.

## Running it
Building needs Stet, cargo and a C compiler. Keep the folder main.foreign beside the program.

    stet build
    tmp/main example/policies.csv example/claims.csv example/valuations.csv \
      --split-point 1850000 --weight 0.2 --ballast 3000000

That prints [example/worksheets.txt](example/worksheets.txt). The three files are UTF-8 CSV, with a
header row. Blank rows and other columns are ignored.

| File | Columns |
|-|-|
| Policies | `policy`, `employer`, `valuation_date`, `expected_primary_cents`, `expected_excess_cents` |
| Claims | `claim`, `policy` |
| Valuations | `claim`, `date`, `value_cents` (the claim's whole value on that date) |

Dates are written as 2026-07-01. **Amounts go in as whole cents,** in the options too, and worksheets
show them as dollars and cents. The weight is from 0 to 1, with up to four decimal places.

    weighted excess = weight × actual excess + (1 − weight) × expected excess
    mod = (actual primary + weighted excess + ballast) / (expected losses + ballast)

The weighted excess is rounded to a cent and the mod to two places, with a half going up.
[NOTES.md](NOTES.md) has the other rules.

**Without control totals, lost rows can go unnoticed,** and give a wrong mod: a file that was cut off
can still be valid. So give the sender's totals, with either or both of these options. The run is
refused if a sum differs by even a cent.

| Option | What has to add up to it |
|-|-|
| `--values-total CENTS` | `value_cents` on every row of the valuations file, even a repeated or late one |
| `--expected-total CENTS` | Both expected columns, on every row of the policies file |

Two employer ids that differ only in capitals, in how many spaces stand together or in what can't be
seen are refused, with both lines. **Other misspellings aren't caught:** `AcmeTools` and `Acme Tools`
are two employers, each with a mod from its own policies.

It exits with 1 if the data is refused, and then names the line, the file or the employer and prints
no worksheets. It exits with 2 for a wrong option or a file that can't be read, and with 3 if output
was lost, or 141 if its reader closed the pipe. Everything is held in memory: 3 million claims with 15
million valuations took about 40 seconds, and the largest process used 3.5 GB.

## What's proved
The proofs hold for every run that prints its worksheets. Apart from counting a file's rows, they start
at the rows and options as they were parsed. They stop at the Rust store, and at the layout of a
worksheet.

**Reading the files** (src/rows.stet, src/book.stet)
- As many rows are read from a file as it has rows with data below its header.
- If a control total is given, the amounts that were read from that file add up to exactly that total
  before any worksheet is printed.

**Joining the files** (src/book.stet)
- Each policy appears once, under the employer that its row names, with that row's date and expected
  losses. Each claim appears once, under the policy that its row names. There are no others, and no
  employer is merged with another or split in two.
- A run never goes ahead if a policy or a claim has two rows, a claim's policy isn't listed, or a
  valuation's claim isn't. Nor does it if two employers, policies or claims have different ids that
  look the same, or two employers' ids differ only in capitals. Which ids look the same, and the rule
  for runs of spaces and for mixes of these (src/spelling.stet), are only tested.
- The store is loaded once, with every valuation just as it was read.

**Rating an employer** (src/rating.stet, src/losses.stet, src/formula.stet)
- Each of a policy's claims appears once. It counts at the value that the store gave for that
  policy's date, and is left out only if the store gave none.
- A loss's primary part is the smaller of the loss and the split point, and primary plus excess is
  the loss.
- The totals are the exact sums of those losses, and the mod follows from them by the formula above.
- If neither total, primary or excess, is above its expected amount, as with no losses, the mod is at
  most 1.00. If neither is below, it's at least 1.00.
- An employer is refused only if a sum reaches 2^63 cents, or its expected losses and the ballast are
  both zero. That the sum is one of its own totals is only tested.

**Larger losses** (src/fairness.stet)
- With the same options and expected losses, raising the values that claims count at never lowers
  their employer's mod, and nor does adding a claim.

**The command** (src/main.stet)
- Every employer is rated with the split point, weight and ballast that were given. The output is one
  worksheet for each, laid out from that employer's rating, with only a divider between them.
- Data is refused only if reading and joining the files, or rating an employer, refused it. That run
  prints no worksheets, and doesn't exit with 0.

## What's checked as it runs
Every answer from the Rust store is checked to be for the claim that was asked about, and dated on or
before the date that was asked for. There has to be one for each claim. Otherwise the program stops,
with no worksheets.

## What's only tested
- That the store finds the claim's own *last* valuation by the date, gives the same answer every
  time, and refuses two values for one day.
- Parsing the options and the files' cells, and that blank rows and unused columns change nothing.
- That valid files are accepted, that totals which match change nothing, and each refusal's message
  and exit code.
- That a worksheet shows its rating's claims and figures correctly.
- That worksheets, policies and claims are sorted, and that the order of rows makes no difference.

The whole command is compared with a plain model (src/model.tests) on generated, shuffled files. That
covers every line of the output apart from its padding, amounts of up to 17 digits, weights with four
places, and ids that nearly look the same. The scripts in test/ run the built program on large files.
