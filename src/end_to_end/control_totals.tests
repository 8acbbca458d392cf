// The sender's totals, which --values-total and --expected-total give.
import server/scenarios { CommandResult, run_command }
import ../helpers { Day, marked_header }
import ../money { Cents }
import ./model { Amount }
import ./runs {
  example_bands, example_claims, example_file, example_marked_valuations, example_plan_run,
  example_policies, example_run, example_valuations, refusal, usual, with_rows, write_plan,
}

fn wrong_total(file: Str, sum: i128, total: Int) -> CommandResult {
  refusal(1, "{file}: the rows add up to {sum} cents, but the control total is {total}")
}

test "a valuations file that's cut off is refused by its control total" with scenarios {
  cut_off = "C-101,2024-03-15,2500000\nC-101,2025-07-01,60000"
  with_rows(example_policies, example_claims, cut_off, () => {
    expect run_command("{example_run} --values-total 22950000")
      == refusal(1, "v.csv: the rows add up to 2560000 cents, but the control total is 22950000")
  })
}

test "a policies file that lost a row is refused by its control total" with scenarios {
  with_rows(example_policies.lines()[..2].join("\n"), example_claims, example_valuations, () => {
    expect run_command("{example_run} --values-total 22950000 --expected-total 5900000")
      == refusal(1, "p.csv: the rows add up to 5000000 cents, but the control total is 5900000")
  })
}

test "totals that match change nothing, and count late and repeated rows" with scenarios {
  repeated = "{example_valuations}C-102,2024-09-30,120050\n"
  with_rows(example_policies, example_claims, repeated, () => {
    outcome = run_command("{example_run} --values-total 23070050 --expected-total 5900000")
    expect outcome.exit_code == 0 and outcome.stderr == ""
    expect outcome.stdout == example_file("worksheets.txt")
  })
}

test "the totals are of the values as written, and not as limited" with scenarios {
  with_rows(example_policies, example_claims, example_valuations, () => {
    write_plan(example_bands)
    expect run_command("{example_plan_run} --values-total 22950000 --expected-total 5900000")
      == CommandResult { stdout: example_file("plan_worksheets.txt") }
  })
}

test "the total is of the values as written, and not as reduced" with scenarios {
  with_rows(example_policies, example_claims, example_marked_valuations, marked_header, () => {
    expect run_command("{example_run} --medical-share 0.3 --values-total 22950000")
      == CommandResult { stdout: example_file("medical_worksheets.txt") }
  })
}

// Each sum is 2^64 + 5, which would match 5 if it wrapped, or the largest amount if it were capped.
test "a sum of 2^63 or more matches nothing, and is fine without its option" with scenarios {
  most = Int.max_value()
  with_rows(
    "p,acme,2026-07-01,{most},0\nq,birch,2026-07-01,0,{most}\nr,zinc,2026-07-01,3,4\n",
    "a,p\n",
    "a,2026-01-01,{most}\na,2026-01-02,{most}\na,2026-01-03,7\n",
    () => {
      expect run_command(usual).exit_code == 0
      (option, file) = each(("--expected-total", "p.csv"), ("--values-total", "v.csv"))
      total = each(5, most)
      expect run_command("{usual} {option} {total}")
        == wrong_total(file, 18_446_744_073_709_551_621, total)
    },
  )
}

// A control total, by how it compares with its file's sum.
type Given = absent | exact | cent_more | cent_less | other(Amount)

fn Given.total(self, sum: i128) -> Cents? {
  match self {
    :absent => none
    :exact => Cents.of(sum)
    :cent_more => Cents.of(sum + 1)
    :cent_less => Cents.of(sum - 1)
    :other(amount) => amount.cents()
  }
}

test "a total refuses just the runs whose rows don't add up to it, and changes no other" (
  expected: List<(Amount, Amount)>,
  values: List<(Day, Amount, Bool)>,
  given: (Given, Given),
) with scenarios {
  var policies = "p,acme,2025-12-31,0,0\n", expected_sum: i128 = 0
  for at, (primary, excess) in expected {
    policies.add("p{at},e{at},2025-12-31,{primary.cents()},{excess.cents()}\n")
    expected_sum += primary.cents() + excess.cents()
  }

  var claims = "", valuations = "", values_sum: i128 = 0
  for at, (day, value, is_repeated) in values {
    times = if is_repeated { 2 } else { 1 }
    claims.add("c{at},p\n")
    valuations.add("c{at},{day.text},{value.cents()}\n".repeat(times))
    values_sum += value.cents() * times
  }

  var command = copy usual, refusals = List<CommandResult>()
  for (option, file, sum, total) in [
    ("--expected-total", "p.csv", expected_sum, given.0.total(expected_sum)),
    ("--values-total", "v.csv", values_sum, given.1.total(values_sum)),
  ] {
    cents = total else continue
    command.add(" {option} {cents}")
    if cents != sum { refusals.push(wrong_total(file, sum, cents)) }
  }

  with_rows(policies, claims, valuations, () => {
    outcome = run_command(command)
    if refusals.is_empty() {
      expect outcome == run_command(usual)
    } else {
      expect refusals.has(outcome)
    }
  })
}
