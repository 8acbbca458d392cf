// Counting a medical-only claim at a share of its value.
import server/scenarios { CommandResult, run_command }
import ../helpers { marked_header, one_policy, valuations_header }
import ./drafts { Draft, FlatOptions, PlanDraft, first_distinct_id, with_ids }
import ./model { ModelPlan }
import ./runs {
  example_bands, example_claims, example_file, example_marked_valuations, example_plan_run,
  example_policies, example_run, example_valuations, policies_of, refusal, two_claims, usual,
  with_rows, write_plan,
}
import ./shuffled { run_shuffled }

const mark_first_header = "Medical_Only,claim,date,value_cents\n"
const cedar_policy = "WC-7,Cedar Mill,2026-07-01,2000000,4000000\n"

test "the example is rated with a share" with scenarios {
  with_rows(example_policies, example_claims, example_marked_valuations, marked_header, () => {
    expect run_command("{example_run} --medical-share 0.3")
      == CommandResult { stdout: example_file("medical_worksheets.txt") }
  })
}

test "without a share, medical_only is an unused column" with scenarios {
  valuations = example_marked_valuations.replace("120050,yes", "120050,maybe")
  with_rows(example_policies, example_claims, valuations, marked_header, () => {
    expect run_command(example_run) == CommandResult { stdout: example_file("worksheets.txt") }
  })
}

test "a share needs the medical_only column, with a cell on every row" with scenarios {
  (header, valuations, message) = each(
    (valuations_header, copy example_valuations, "v.csv:1: there's no column named medical_only"),
    (
      marked_header,
      example_marked_valuations.replace("9500000,no", "9500000,"),
      "v.csv:4: medical_only: must be yes or no",
    ),
  )
  with_rows(example_policies, example_claims, valuations, header, () => {
    expect run_command("{example_run} --medical-share 0.3") == refusal(1, message)
  })
}

test "a share that isn't written as a weight is a wrong option" with scenarios {
  share = each("30", "30%", "1.0001", "-0.3", "0.12345", "none", "", "0.3 --medical-share 0.3")
  with_rows(example_policies, example_claims, example_marked_valuations, marked_header, () => {
    outcome = run_command("{example_run} --medical-share {share}")
    expect outcome.exit_code == 2 and outcome.stdout == ""
    expect outcome.stderr.lines()[0].contains("--medical-share")
  })
}

test "a claim is medical-only just if its frozen valuation says so" with scenarios {
  valuations = """
    a,2026-01-01,100,no
    a,2026-07-01,200,yes
    a,2026-07-02,200,no
    b,2026-01-01,100,yes
    b,2026-07-01,300,no
    b,2026-07-02,300,yes
    """
  with_rows(one_policy, "a,p\nb,p\n", valuations, marked_header, () => {
    expect run_command("{usual} --medical-share 0.5").stdout.lines()[5..12] == [
      "  a         2026-07-01  1.00     1.00    0.00",
      "  b         2026-07-01  3.00     3.00    0.00",
      "  Actual                4.00     4.00    0.00",
      "  Expected              6.00     2.00    4.00",
      "  Medical only, counted at 0.5:",
      "    a, valued at 2.00",
      "",
    ]
  })
}

test "a mark on an earlier or a later valuation changes no figure" with scenarios {
  valuations = """
    C1,2024-10-01,50000,yes
    C1,2025-01-01,100000,no
    C1,2025-07-02,100000,yes
    C2,2024-10-01,900000,no
    C2,2025-07-01,2000000,yes
    C2,2025-07-02,2000000,no

    """
  with_rows(policies_of(["Acme"]), two_claims, valuations, marked_header, () => {
    outcome = run_command("{example_run} --medical-share 0.3")
    expect outcome.stderr == "" and outcome.exit_code == 0
    expect outcome.stdout == """
      Employer Acme: modification 0.94
      Amounts are in dollars. The split point is 18,500.00.

      Policy P1, valued as of 2025-07-01
        Claim     Valued on        Loss   Primary     Excess
        C1        2025-01-01   1,000.00  1,000.00       0.00
        C2        2025-07-01   6,000.00  6,000.00       0.00
        Actual                 7,000.00  7,000.00       0.00
        Expected              24,000.00  7,000.00  17,000.00
        Medical only, counted at 0.3:
          C2, valued at 20,000.00

      All policies
                         Loss   Primary     Excess
        Actual       7,000.00  7,000.00       0.00
        Expected    24,000.00  7,000.00  17,000.00

      Calculation
        Actual primary      7,000.00
        Weighted excess    13,600.00  0.2 x 0.00 + 0.8 x 17,000.00
        Ballast            30,000.00
        Adjusted actual    50,600.00  the sum of those three
        Adjusted expected  54,000.00  expected loss + ballast
        Modification            0.94  adjusted actual / adjusted expected

      """
  })
}

test "a yes and a no for one claim and day are refused" with scenarios {
  valuations = "C1,2025-01-01,100000,yes\nC2,2025-01-01,6000000,no\nC1,2025-01-01,100000,no\n"
  with_rows(policies_of(["Acme Tools"]), two_claims, valuations, marked_header, () => {
    expect run_command("{example_run} --medical-share 0.3")
      == refusal(1, "v.csv:4: claim C1 has a different medical_only for 2025-01-01 on line 2")
  })
}

test "a share is rounded to a cent, and then split" with scenarios {
  valuations = """
    NO,N-1,2026-03-31,123455
    yes,M-4,2026-03-31,0
    yes,M-3,2026-03-31,10000000
    Yes,M-2,2026-03-31,123454
    YES,M-1,2026-03-31,123455

    """
  with_rows(
    cedar_policy,
    "M-1,WC-7\nM-2,WC-7\nM-3,WC-7\nM-4,WC-7\nN-1,WC-7\n",
    valuations,
    mark_first_header,
    () => {
      outcome = run_command("{example_run} --medical-share 0.3000")
      expect outcome.exit_code == 0 and outcome.stderr == ""
      expect outcome.stdout == """
        Employer Cedar Mill: modification 0.94
        Amounts are in dollars. The split point is 18,500.00.

        Policy WC-7, valued as of 2026-07-01
          Claim     Valued on        Loss    Primary     Excess
          M-1       2026-03-31     370.37     370.37       0.00
          M-2       2026-03-31     370.36     370.36       0.00
          M-3       2026-03-31  30,000.00  18,500.00  11,500.00
          M-4       2026-03-31       0.00       0.00       0.00
          N-1       2026-03-31   1,234.55   1,234.55       0.00
          Actual                31,975.28  20,475.28  11,500.00
          Expected              60,000.00  20,000.00  40,000.00
          Medical only, counted at 0.3:
            M-1, valued at 1,234.55
            M-2, valued at 1,234.54
            M-3, valued at 100,000.00
            M-4, valued at 0.00

        All policies
                           Loss    Primary     Excess
          Actual      31,975.28  20,475.28  11,500.00
          Expected    60,000.00  20,000.00  40,000.00

        Calculation
          Actual primary     20,475.28
          Weighted excess    34,300.00  0.2 x 11,500.00 + 0.8 x 40,000.00
          Ballast            30,000.00
          Adjusted actual    84,775.28  the sum of those three
          Adjusted expected  90,000.00  expected loss + ballast
          Modification            0.94  adjusted actual / adjusted expected

        """
    },
  )
}

test "the limit applies to the reduced amount" with scenarios {
  valuations = """
    no,N-2,2026-07-02,70000
    no,N-1,2026-03-31,6000000
    yes,M-3,2026-03-31,20000002
    yes,M-2,2026-03-31,20000001
    yes,M-1,2026-03-31,20000000

    """
  with_rows(
    cedar_policy,
    "M-1,WC-7\nM-2,WC-7\nM-3,WC-7\nN-1,WC-7\nN-2,WC-7\n",
    valuations,
    mark_first_header,
    () => {
      write_plan(example_bands)
      outcome = run_command("{example_plan_run} --medical-share 0.25")
      expect outcome.exit_code == 0 and outcome.stderr == ""
      expect outcome.stdout == """
        Employer Cedar Mill: modification 1.50
        Amounts are in dollars. The split point is 18,500.00.
        Band: 50,000.00 to below 250,000.00. Loss limit: 50,000.00. Maximum mod: 1.50.

        Policy WC-7, valued as of 2026-07-01
          Claim     Valued on         Loss    Primary      Excess
          M-1       2026-03-31   50,000.00  18,500.00   31,500.00
          M-2       2026-03-31   50,000.00  18,500.00   31,500.00
          M-3       2026-03-31   50,000.00  18,500.00   31,500.00
          N-1       2026-03-31   50,000.00  18,500.00   31,500.00
          Actual                200,000.00  74,000.00  126,000.00
          Expected               60,000.00  20,000.00   40,000.00
          Medical only, counted at 0.25:
            M-1, valued at 200,000.00
            M-2, valued at 200,000.01
            M-3, valued at 200,000.02
          Limited to 50,000.00:
            M-3, valued at 200,000.02
            N-1, valued at 60,000.00
          Left out, with no valuation by 2026-07-01:
            N-2

        All policies
                            Loss    Primary      Excess
          Actual      200,000.00  74,000.00  126,000.00
          Expected     60,000.00  20,000.00   40,000.00

        Calculation
          Actual primary      74,000.00
          Weighted excess     57,200.00  0.2 x 126,000.00 + 0.8 x 40,000.00
          Ballast             30,000.00
          Adjusted actual    161,200.00  the sum of those three
          Adjusted expected   90,000.00  expected loss + ballast
          Before maximum           1.79  adjusted actual / adjusted expected
          Modification             1.50  the band's maximum

        """
    },
  )
}

test "a share of 0 still lists the claim" with scenarios {
  valuations = """
    no,N-1,2026-03-31,2500000
    yes,M-1,2026-03-31,2500000

    """
  with_rows(cedar_policy, "M-1,WC-7\nN-1,WC-7\n", valuations, mark_first_header, () => {
    outcome = run_command("{example_run} --medical-share 0")
    expect outcome.exit_code == 0 and outcome.stderr == ""
    expect outcome.stdout == """
      Employer Cedar Mill: modification 0.91
      Amounts are in dollars. The split point is 18,500.00.

      Policy WC-7, valued as of 2026-07-01
        Claim     Valued on        Loss    Primary     Excess
        M-1       2026-03-31       0.00       0.00       0.00
        N-1       2026-03-31  25,000.00  18,500.00   6,500.00
        Actual                25,000.00  18,500.00   6,500.00
        Expected              60,000.00  20,000.00  40,000.00
        Medical only, counted at 0:
          M-1, valued at 25,000.00

      All policies
                         Loss    Primary     Excess
        Actual      25,000.00  18,500.00   6,500.00
        Expected    60,000.00  20,000.00  40,000.00

      Calculation
        Actual primary     18,500.00
        Weighted excess    33,300.00  0.2 x 6,500.00 + 0.8 x 40,000.00
        Ballast            30,000.00
        Adjusted actual    81,800.00  the sum of those three
        Adjusted expected  90,000.00  expected loss + ballast
        Modification            0.91  adjusted actual / adjusted expected

      """
  })
}

fn without_medical_lists(output: Str) -> Text {
  var kept = List<Text>(), is_in_list = false
  for line in output.split('\n') {
    is_in_list =
      line == "  Medical only, counted at 1:" or (is_in_list and line.starts_with("    "))
    if not is_in_list { kept.push(line) }
  }

  kept.join("\n")
}

test "a share of 1 gives what no share does, apart from the lists" (
  drafts: List<Draft>,
  options: FlatOptions,
  plan: PlanDraft?,
) with scenarios {
  policies = with_ids(drafts, first_distinct_id)
  unshared = plan?.plan_for(policies) else options.plan()
  with_rows("", "", "", () => {
    shared_run = run_shuffled(policies, ModelPlan { ..unshared, medical_share: 10_000 }, 0)
    expect CommandResult { ..shared_run, stdout: without_medical_lists(shared_run.stdout) }
      == run_shuffled(policies, unshared, 0)
  })
}
