// Tests a run as a whole: its worksheets, its options and its exit codes. The files in end_to_end/
// test the command on each other subject, and end_to_end/runs.tests has their helpers.
import server/scenarios { run_command, start_command }
import ./end_to_end/model
import ./end_to_end/runs {
  example_claims, example_file, example_policies, example_run, example_valuations, files, refusal,
  usual, with_plan, with_rows, write_plan,
}
import ./helpers { one_policy }

const readme: Str = embed "../README.md"
const two_to_the_63 = "9223372036854775808"

test "README.md shows the example's files, and just what they print" with scenarios {
  for name in ["policies.csv", "claims.csv", "valuations.csv", "plan.csv"] {
    expect readme.contains("```\n{example_file(name)}```")
  }

  with_rows(example_policies, example_claims, example_valuations, () => {
    expect readme.contains("```\n{run_command(example_run).stdout}```")
  })
}

test "each employer gets a worksheet" with scenarios {
  with_rows("q,zinc,2026-07-01,200,400\n{one_policy}", "a,p\n", "a,2026-01-01,1300\n", () => {
    outcome = run_command(usual)
    expect outcome.exit_code == 0 and outcome.stderr == ""
    expect outcome.stdout.lines().filter(line => line.starts_with("Employer"))
      == ["Employer acme: modification 1.25", "Employer zinc: modification 0.81"]
  })
}

test "the largest amounts are rated to the cent" with scenarios {
  most = Int.max_value()
  with_rows("p,acme,2026-07-01,1,{most - 1}\n", "a,p\n", "a,2026-01-01,{most}\n", () => {
    outcome = run_command("{files} --split-point {most - 1} --weight 0.0001 --ballast {most}")
    expect outcome.exit_code == 0
    expect model.without_padding(outcome.stdout).lines().last_items(6) == [
      "Actual primary 92,233,720,368,547,758.06",
      "Weighted excess 92,224,496,996,510,903.28 0.0001 x 0.01 + 0.9999 x 92,233,720,368,547,758.06",
      "Ballast 92,233,720,368,547,758.07",
      "Adjusted actual 276,691,937,733,606,419.41 the sum of those three",
      "Adjusted expected 184,467,440,737,095,516.14 expected loss + ballast",
      "Modification 1.50 adjusted actual / adjusted expected",
    ]
  })
}

test "losses that don't fit are refused" with scenarios {
  with_rows(one_policy, "a,p\nb,p\n", "a,2026-01-01,{Int.max_value()}\nb,2026-01-01,1\n", () => {
    expect run_command(usual)
      == refusal(1, "employer acme can't be rated: its losses are too large to add up")
  })
}

test "nothing is printed if a later employer has nothing expected" with scenarios {
  with_rows("{one_policy}q,zinc,2026-07-01,0,0\n", "", "", () => {
    expect run_command("{files} --split-point 500 --weight 0.25 --ballast 0") == refusal(
      1,
      "employer zinc can't be rated: its expected losses and the ballast are both zero",
    )
  })
}

test "a wrong command line exits with 2" with scenarios {
  with_rows(one_policy, "", "", () => {
    expect run_command(usual.replace("c.csv", "x.csv"))
      == refusal(2, "\"x.csv\": no such file or folder")
    for (option, rest) in [
      ("--ballast", "--split-point 500 --weight 0.25"),
      ("--ballast", "--split-point 500 --weight 0.25 --ballast 1 --ballast 2"),
      ("--split-point", "--split-point 500.00 --weight 0.25 --ballast 1"),
      ("--values-total", "--split-point 500 --weight 0.25 --ballast 1 --values-total 1.00"),
      ("--values-total", "--split-point 500 --weight 0.25 --ballast 1 --values-total -1"),
      (
        "--expected-total",
        "--split-point 1 --weight 1 --ballast 1 --expected-total {two_to_the_63}",
      ),
      ("--weight", "--split-point 500 --weight 1.01 --ballast 1"),
      ("--weight", "--split-point 500 --weight 0.12345 --ballast 1"),
    ] {
      outcome = run_command("{files} {rest}")
      expect outcome.exit_code == 2 and outcome.stdout == ""
      expect outcome.stderr.lines()[0].contains(option)
    }
  })
}

test "a run needs a plan, or else a weight and a ballast" with scenarios {
  (rest, message) = each(
    ("--plan plan.csv --weight 0.2", "--plan can't be given with --weight"),
    ("--plan plan.csv --ballast 1", "--plan can't be given with --ballast"),
    ("--plan plan.csv --weight 0.2 --ballast 1", "--plan can't be given with --weight"),
    ("--plan plan.csv --plan plan.csv", "--plan was given twice"),
    ("", "--weight is needed"),
    ("--ballast 1", "--weight is needed"),
    ("--weight 0.2", "--ballast is needed"),
  )
  with_rows(one_policy, "", "", () => {
    write_plan("0,,0.2,1,,\n")
    expect run_command("{files} --split-point 500 {rest}") == refusal(2, "{message} (see --help)")
  })
}

test "a file that can't be read is reported before a bad plan, and that before bad rows"
    with scenarios {
  with_rows(one_policy.repeat(2), "", "", () => {
    expect run_command(with_plan) == refusal(2, "\"plan.csv\": no such file or folder")
    write_plan("")
    expect run_command(with_plan.replace("v.csv", "x.csv"))
      == refusal(2, "\"x.csv\": no such file or folder")
    expect run_command(with_plan)
      == refusal(1, "plan.csv: there's no top band: no band covers 0 cents and up")
  })
}

test "a reader that goes away ends the tool with 141" with scenarios {
  with_rows(one_policy, "", "", () => {
    process = start_command(usual)
    process.close_output()
    expect process.wait_for_exit(1m) == 141
  })
}
