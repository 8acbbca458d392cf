// The files' rows: what's skipped, what's refused, and the line that a refusal names.
import server/scenarios { CommandResult, run_command }
import ../helpers { marked_header, one_policy, policies_header, valuations_header }
import ../rows
import ./runs {
  example_claims, example_policies, example_run, policies_of, refusal, two_claims, two_valuations,
  usual, with_plan, with_rows, write_plan,
}

test "files with no rows give no worksheets" with scenarios {
  with_rows("", "", "", () => { expect run_command(usual) == CommandResult {} })
}

test "blank rows, and unused columns of one name, change nothing" with scenarios {
  policy = "WC-1,Birch Bakery,2026-07-01,300000,600000\n"
  with_rows(
    policy,
    "C-1,WC-1\nC-2,WC-1\n",
    "C-1,2026-07-01,2000000\nC-2,2026-07-02,50000\n",
    () => {
      tidy = run_command(example_run)
      expect tidy.stdout.starts_with("Employer Birch Bakery: modification 1.37\n")

      scenarios.write_file("p.csv", ",,,,\n   \n{policies_header}{policy},\n")
      scenarios.write_file(
        "c.csv",
        "claim,note,policy,Note\n  \nC-1,back strain,WC-1,open\n,,,,,,\nC-2,,WC-1,\n",
      )
      scenarios.write_file(
        "v.csv",
        ",\r\nclaim,date,value_cents\r\n \t \r\nC-1,2026-07-01,2000000\r\n,,,\r\nC-2,2026-07-02,50000\r\n  ",
      )
      expect run_command(example_run) == tidy
    },
  )
}

test "a refusal names the file and the line" with scenarios {
  (policies, claims, valuations, message) = each(
    (one_policy.repeat(2), "", "", "p.csv:3: policy p is already on line 2"),
    (copy one_policy, "a,x\n", "", "c.csv:2: policy x isn't in the policies file"),
    (copy one_policy, "", "a,2026-01-01,1\n", "v.csv:2: claim a isn't in the claims file"),
  )
  with_rows(policies, claims, valuations, () => {
    expect run_command(usual) == refusal(1, message)
  })
}

test "a refusal's line counts the blank rows above it" with scenarios {
  (file, text, message) = each(
    (
      "v.csv",
      ",,\nclaim,date,value_cents\n   \nC-101,2024-03-15,2500000\n,\nC-101,2025-07-01\n",
      "v.csv:6: a row has a different number of cells than the header",
    ),
    (
      "c.csv",
      ",,\nclaim,policy,Policy\nC-101,WC-2023-17,WC-2024-17\n",
      "c.csv:2: two columns have the same name",
    ),
  )
  with_rows(example_policies, example_claims, "", () => {
    scenarios.write_file(file, text)
    expect run_command(example_run) == refusal(1, message)
  })
}

test "two values for one day are refused, even after the policy's date" with scenarios {
  valuations = "{two_valuations}C2,2026-01-01,7000000\nC2,2026-01-01,7000001\n"
  with_rows(policies_of(["Acme Tools"]), two_claims, valuations, () => {
    expect run_command(example_run)
      == refusal(1, "v.csv:5: claim C2 has a different value for 2026-01-01 on line 4")
  })
}

test "a file has to be well-formed UTF-8 CSV, even in an unused column" with scenarios {
  with_rows(one_policy, "", "", () => {
    start = "claim,policy,note\na,p,"
    scenarios.write_file("c.csv", "{start}6\" pipe\n")
    expect run_command(usual) == refusal(1, "c.csv:2: an unquoted cell contains a quote")
    scenarios.write_file("c.csv", concat([start, [0xe9]]))
    expect run_command(usual) == refusal(2, "\"c.csv\": it isn't UTF-8 text")
  })
}

// Changes one byte of a valid file, or cuts the file off there.
test "a damaged file is either rated or refused in one line" (
  source: rows.Source,
  position: u8,
  new_byte: u8?,
) with scenarios {
  (name, command) = match source {
    :policies => ("p.csv", copy usual)
    :claims => ("c.csv", copy usual)
    :valuations => ("v.csv", copy usual)
    :marked_valuations => ("v.csv", "{usual} --medical-share 0.3")
    :plan => ("plan.csv", copy with_plan)
  }

  (header, valuations) = if source is :marked_valuations {
    (marked_header, "a,2026-01-01,1300,yes\r\nb,2026-07-02,9,no\n")
  } else {
    (valuations_header, "a,2026-01-01,1300\r\nb,2026-07-02,9\n")
  }

  with_rows(one_policy, "a,p\n\"b\",p\n", valuations, header, () => {
    write_plan("0,600,0.5,10,700,1.3\n600,,0.25,1000,,\n")
    var contents = scenarios.read_file_bytes(name) else panic("it was just written")
    at = Int(position) % contents.size
    if new_byte is some(byte) { contents[at] = byte } else { contents.truncate(at) }
    scenarios.write_file(name, contents)

    outcome = run_command(command)
    if outcome.exit_code == 0 {
      expect outcome.stderr == ""
    } else {
      expect outcome.exit_code == if contents.utf8() is none { 2 } else { 1 }
      expect outcome.stdout == "" and outcome.stderr.lines().size == 1
    }
  })
}
