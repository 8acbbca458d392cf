# Claims Valued As Of

Computes each employer's experience modification (mod) from its past claims, each at the value it had
on its policy's valuation date. It prints a worksheet for each employer, with the losses split into
primary and excess parts, the claims that were left out, and the calculation. The valuation histories
are kept in a store written in Rust (src/history.rs), which runs in a sandbox.

## Running it
Building needs Stet, cargo and a C compiler. Keep the folder main.foreign beside the program.

    stet build
    tmp/main example/policies.csv example/claims.csv example/valuations.csv \
      --split-point 1850000 --weight 0.2 --ballast 3000000

That prints [example/worksheets.txt](example/worksheets.txt). The three files are UTF-8 CSV, with a
header row:

| File | Columns |
|-|-|
| Policies | `policy`, `employer`, `valuation_date`, `expected_primary_cents`, `expected_excess_cents` |
| Claims | `claim`, `policy` |
| Valuations | `claim`, `date`, `value_cents` (the claim's whole value on that date) |

Dates are written as 2026-07-01. **Amounts go in as whole cents,** in the options too, and worksheets
show them as dollars and cents. The weight is from 0 to 1, with up to four decimal places.

    weighted excess = weight × actual excess + (1 − weight) × expected excess
    mod = (actual primary + weighted excess + ballast) / (expected losses + ballast)

The weighted excess is rounded to a cent and the mod to two places, with a half going up. This
formula is an assumption: see the open questions in [NOTES.md](NOTES.md).

It exits with 1 if the data is refused, and then names the line or the employer and prints no
worksheets. It exits with 2 for a wrong option or a file that can't be read, and with 3 if output was
lost. Everything is held in memory: 3 million claims with 15 million valuations took about 40
seconds, and the largest process used 3.5 GB.

## What's proved
These hold for every rating that's computed, given the employer's policies as they were read:
- A loss's primary part is the smaller of the loss and the split point, and primary plus excess is
  the loss.
- Each of a policy's claims appears once. It counts at the value that the store gave for that
  policy's date, and is left out only if the store gave none.
- The totals are the exact sums of those losses, and the mod follows from them by the formula above.
- Raising the primary or excess total never lowers the mod. If neither is above its expected amount,
  as with no losses, the mod is at most 1.00, and if neither is below, it's at least 1.00.

## What's checked as it runs
Every answer from the Rust store is checked to be for the claim that was asked about, and dated on or
before the date that was asked for. Otherwise the program stops, with no worksheets.

## What's only tested
- That the store finds the *last* valuation by the date, and gives the same answer every time.
- Reading and joining the files, printing the worksheets, and that the order of rows makes no
  difference. The whole command is compared with a plain model on generated files.
