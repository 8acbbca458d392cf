// These tests run the real main and the real Rust store on a simulated machine.
import server/scenarios { CommandResult, run_command, start_command }
import ./end_to_end/runs {
  example_claims, example_policies, example_run, files, one_policy, refusal, usual, with_plan,
  with_rows, write_plan,
}
import ./helpers { policies_header }
import ./end_to_end/model
import ./rows

const two_to_the_63 = "9223372036854775808"

test "each employer gets a worksheet" with scenarios {
  with_rows("q,zinc,2026-07-01,200,400\n{one_policy}", "a,p\n", "a,2026-01-01,1300\n", () => {
    outcome = run_command(usual)
    expect outcome.exit_code == 0 and outcome.stderr == ""
    expect outcome.stdout.lines().filter(line => line.starts_with("Employer"))
      == ["Employer acme: modification 1.25", "Employer zinc: modification 0.81"]
  })
}

test "files with no rows give no worksheets" with scenarios {
  with_rows("", "", "", () => { expect run_command(usual) == CommandResult {} })
}

test "a refusal names the file and the line" with scenarios {
  (policies, claims, valuations, message) = each(
    (one_policy.repeat(2), "", "", "p.csv:3: policy p is already on line 2"),
    (copy one_policy, "a,x\n", "", "c.csv:2: policy x isn't in the policies file"),
    (copy one_policy, "", "a,2026-01-01,1\n", "v.csv:2: claim a isn't in the claims file"),
  )
  with_rows(policies, claims, valuations, () => {
    expect run_command(usual) == refusal(1, message)
  })
}

test "nothing is printed if a later employer has nothing expected" with scenarios {
  with_rows("{one_policy}q,zinc,2026-07-01,0,0\n", "", "", () => {
    expect run_command("{files} --split-point 500 --weight 0.25 --ballast 0") == refusal(
      1,
      "employer zinc can't be rated: its expected losses and the ballast are both zero",
    )
  })
}

test "losses that don't fit are refused" with scenarios {
  with_rows(one_policy, "a,p\nb,p\n", "a,2026-01-01,{Int.max_value()}\nb,2026-01-01,1\n", () => {
    expect run_command(usual)
      == refusal(1, "employer acme can't be rated: its losses are too large to add up")
  })
}

test "a wrong command line exits with 2" with scenarios {
  with_rows(one_policy, "", "", () => {
    expect run_command(usual.replace("c.csv", "x.csv"))
      == refusal(2, "\"x.csv\": no such file or folder")
    for (option, rest) in [
      ("--ballast", "--split-point 500 --weight 0.25"),
      ("--ballast", "--split-point 500 --weight 0.25 --ballast 1 --ballast 2"),
      ("--split-point", "--split-point 500.00 --weight 0.25 --ballast 1"),
      ("--values-total", "--split-point 500 --weight 0.25 --ballast 1 --values-total 1.00"),
      ("--values-total", "--split-point 500 --weight 0.25 --ballast 1 --values-total -1"),
      (
        "--expected-total",
        "--split-point 1 --weight 1 --ballast 1 --expected-total {two_to_the_63}",
      ),
      ("--weight", "--split-point 500 --weight 1.01 --ballast 1"),
      ("--weight", "--split-point 500 --weight 0.12345 --ballast 1"),
    ] {
      outcome = run_command("{files} {rest}")
      expect outcome.exit_code == 2 and outcome.stdout == ""
      expect outcome.stderr.lines()[0].contains(option)
    }
  })
}

test "a run needs a plan, or else a weight and a ballast" with scenarios {
  (rest, message) = each(
    ("--plan plan.csv --weight 0.2", "--plan can't be given with --weight"),
    ("--plan plan.csv --ballast 1", "--plan can't be given with --ballast"),
    ("--plan plan.csv --weight 0.2 --ballast 1", "--plan can't be given with --weight"),
    ("--plan plan.csv --plan plan.csv", "--plan was given twice"),
    ("", "--weight is needed"),
    ("--ballast 1", "--weight is needed"),
    ("--weight 0.2", "--ballast is needed"),
  )
  with_rows(one_policy, "", "", () => {
    write_plan("0,,0.2,1,,\n")
    expect run_command("{files} --split-point 500 {rest}") == refusal(2, "{message} (see --help)")
  })
}

test "a file that can't be read is reported before a bad plan, and that before bad rows"
    with scenarios {
  with_rows(one_policy.repeat(2), "", "", () => {
    expect run_command(with_plan) == refusal(2, "\"plan.csv\": no such file or folder")
    write_plan("")
    expect run_command(with_plan.replace("v.csv", "x.csv"))
      == refusal(2, "\"x.csv\": no such file or folder")
    expect run_command(with_plan)
      == refusal(1, "plan.csv: there's no top band: no band covers 0 cents and up")
  })
}

test "a reader that goes away ends the tool with 141" with scenarios {
  with_rows(one_policy, "", "", () => {
    process = start_command(usual)
    process.close_output()
    expect process.wait_for_exit(1m) == 141
  })
}

test "blank rows, and unused columns of one name, change nothing" with scenarios {
  policy = "WC-1,Birch Bakery,2026-07-01,300000,600000\n"
  with_rows(
    policy,
    "C-1,WC-1\nC-2,WC-1\n",
    "C-1,2026-07-01,2000000\nC-2,2026-07-02,50000\n",
    () => {
      tidy = run_command(example_run)
      expect tidy.stdout.starts_with("Employer Birch Bakery: modification 1.37\n")

      scenarios.write_file("p.csv", ",,,,\n   \n{policies_header}{policy},\n")
      scenarios.write_file(
        "c.csv",
        "claim,note,policy,Note\n  \nC-1,back strain,WC-1,open\n,,,,,,\nC-2,,WC-1,\n",
      )
      scenarios.write_file(
        "v.csv",
        ",\r\nclaim,date,value_cents\r\n \t \r\nC-1,2026-07-01,2000000\r\n,,,\r\nC-2,2026-07-02,50000\r\n  ",
      )
      expect run_command(example_run) == tidy
    },
  )
}

test "a refusal's line counts the blank rows above it" with scenarios {
  (file, text, message) = each(
    (
      "v.csv",
      ",,\nclaim,date,value_cents\n   \nC-101,2024-03-15,2500000\n,\nC-101,2025-07-01\n",
      "v.csv:6: a row has a different number of cells than the header",
    ),
    (
      "c.csv",
      ",,\nclaim,policy,Policy\nC-101,WC-2023-17,WC-2024-17\n",
      "c.csv:2: two columns have the same name",
    ),
  )
  with_rows(example_policies, example_claims, "", () => {
    scenarios.write_file(file, text)
    expect run_command(example_run) == refusal(1, message)
  })
}

test "the largest amounts are rated to the cent" with scenarios {
  most = Int.max_value()
  with_rows("p,acme,2026-07-01,1,{most - 1}\n", "a,p\n", "a,2026-01-01,{most}\n", () => {
    outcome = run_command("{files} --split-point {most - 1} --weight 0.0001 --ballast {most}")
    expect outcome.exit_code == 0
    expect model.without_padding(outcome.stdout).lines().last_items(6) == [
      "Actual primary 92,233,720,368,547,758.06",
      "Weighted excess 92,224,496,996,510,903.28 0.0001 x 0.01 + 0.9999 x 92,233,720,368,547,758.06",
      "Ballast 92,233,720,368,547,758.07",
      "Adjusted actual 276,691,937,733,606,419.41 the sum of those three",
      "Adjusted expected 184,467,440,737,095,516.14 expected loss + ballast",
      "Modification 1.50 adjusted actual / adjusted expected",
    ]
  })
}

// Changes one byte of a valid file, or cuts the file off there.
test "a damaged file is either rated or refused in one line" (
  source: rows.Source,
  position: u8,
  new_byte: u8?,
) with scenarios {
  with_rows(one_policy, "a,p\n\"b\",p\n", "a,2026-01-01,1300\r\nb,2026-07-02,9\n", () => {
    write_plan("0,600,0.5,10,700,1.3\n600,,0.25,1000,,\n")
    name = if source is :plan { "plan.csv" } else { "{source.name.first_bytes(1)}.csv" }
    var contents = scenarios.read_file_bytes(name) else panic("it was just written")
    at = Int(position) % contents.size
    if new_byte is some(byte) { contents[at] = byte } else { contents.truncate(at) }
    scenarios.write_file(name, contents)

    outcome = run_command(if source is :plan { with_plan } else { usual })
    if outcome.exit_code == 0 {
      expect outcome.stderr == ""
    } else {
      expect outcome.exit_code == if contents.utf8() is none { 2 } else { 1 }
      expect outcome.stdout == "" and outcome.stderr.lines().size == 1
    }
  })
}
