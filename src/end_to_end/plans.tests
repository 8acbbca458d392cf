// Rating from a plan: its bands, their limits and their maximums.
import server/scenarios { CommandResult, run_command }
import ../helpers { one_policy }
import ./drafts { Draft, FlatOptions, first_distinct_id, with_ids }
import ./model { ModelPlan }
import ./runs {
  example_bands, example_claims, example_file, example_plan_run, example_policies,
  example_valuations, policies_of, refusal, two_claims, two_valuations, with_plan, with_rows,
  write_plan,
}
import ./shuffled { run_shuffled }

test "the example is rated under its plan, with the bands in any order" with scenarios {
  with_rows(example_policies, example_claims, example_valuations, () => {
    write_plan(example_bands.lines().reversed().join("\n"))
    expect run_command(example_plan_run)
      == CommandResult { stdout: example_file("plan_worksheets.txt") }
  })
}

test "an employer is rated under the band for its expected losses" with scenarios {
  with_rows(
    "{one_policy}q,zinc,2026-07-01,200,399\n",
    "a,p\nb,q\n",
    "a,2026-01-01,1300\nb,2026-01-01,1300\n",
    () => {
      write_plan("600,,0.25,1000,,\n0,600,0.5,0,700,1.3\n")
      expect run_command(with_plan).stdout
          .lines()
          .filter(line => line.starts_with("Employer") or line.starts_with("Band"))
        == [
          "Employer acme: modification 1.25",
          "Band: 6.00 and up. Loss limit: none. Maximum mod: none.",
          "Employer zinc: modification 1.30",
          "Band: 0.00 to below 6.00. Loss limit: 7.00. Maximum mod: 1.30.",
        ]
    },
  )
}

test "a small employer's large claims are limited, and its mod is capped" with scenarios {
  policies = """
    WC-2024-52,Birch Bakery,2026-04-01,300000,600000

    """
  valuations = """
    B-2,2025-01-10,200000000
    B-1,2026-04-01,4000001
    B-3,2026-04-02,90000000
    B-4,2025-03-01,9000000
    B-4,2026-01-15,50000

    """
  with_rows(
    policies,
    "B-3,WC-2024-52\nB-2,WC-2024-52\nB-1,WC-2024-52\nB-4,WC-2024-52\n",
    valuations,
    () => {
      write_plan(example_bands)
      outcome = run_command(example_plan_run)
      expect outcome.exit_code == 0 and outcome.stderr == ""
      expect outcome.stdout == """
        Employer Birch Bakery: modification 1.40
        Amounts are in dollars. The split point is 18,500.00.
        Band: 0.00 to below 50,000.00. Loss limit: 40,000.00. Maximum mod: 1.40.

        Policy WC-2024-52, valued as of 2026-04-01
          Claim     Valued on        Loss    Primary     Excess
          B-1       2026-04-01  40,000.00  18,500.00  21,500.00
          B-2       2025-01-10  40,000.00  18,500.00  21,500.00
          B-4       2026-01-15     500.00     500.00       0.00
          Actual                80,500.00  37,500.00  43,000.00
          Expected               9,000.00   3,000.00   6,000.00
          Limited to 40,000.00:
            B-1, valued at 40,000.01
            B-2, valued at 2,000,000.00
          Left out, with no valuation by 2026-04-01:
            B-3

        All policies
                           Loss    Primary     Excess
          Actual      80,500.00  37,500.00  43,000.00
          Expected     9,000.00   3,000.00   6,000.00

        Calculation
          Actual primary     37,500.00
          Weighted excess     7,850.00  0.05 x 43,000.00 + 0.95 x 6,000.00
          Ballast            25,000.00
          Adjusted actual    70,350.00  the sum of those three
          Adjusted expected  34,000.00  expected loss + ballast
          Before maximum          2.07  adjusted actual / adjusted expected
          Modification            1.40  the band's maximum

        """
    },
  )
}

test "a claim at the limit and a mod at the maximum aren't marked" with scenarios {
  policies = """
    P-1,Cedar Mill,2026-07-01,1000000,1999999
    P-2,Cedar Mill,2026-07-01,500000,1500000
    P-3,Delta Freight,2026-07-01,7500000,17500000

    """
  valuations = """
    K-1,2026-01-05,4000000
    K-2,2026-02-05,1850000
    K-3,2026-03-05,900000
    K-4,2026-04-05,200000000

    """
  with_rows(policies, "K-1,P-1\nK-2,P-2\nK-3,P-2\nK-4,P-3\n", valuations, () => {
    write_plan(example_bands)
    outcome = run_command(example_plan_run)
    expect outcome.exit_code == 0 and outcome.stderr == ""
    expect outcome.stdout == """
      Employer Cedar Mill: modification 1.40
      Amounts are in dollars. The split point is 18,500.00.
      Band: 0.00 to below 50,000.00. Loss limit: 40,000.00. Maximum mod: 1.40.

      Policy P-1, valued as of 2026-07-01
        Claim     Valued on        Loss    Primary     Excess
        K-1       2026-01-05  40,000.00  18,500.00  21,500.00
        Actual                40,000.00  18,500.00  21,500.00
        Expected              29,999.99  10,000.00  19,999.99

      Policy P-2, valued as of 2026-07-01
        Claim     Valued on        Loss    Primary     Excess
        K-2       2026-02-05  18,500.00  18,500.00       0.00
        K-3       2026-03-05   9,000.00   9,000.00       0.00
        Actual                27,500.00  27,500.00       0.00
        Expected              20,000.00   5,000.00  15,000.00

      All policies
                         Loss    Primary     Excess
        Actual      67,500.00  46,000.00  21,500.00
        Expected    49,999.99  15,000.00  34,999.99

      Calculation
        Actual primary      46,000.00
        Weighted excess     34,324.99  0.05 x 21,500.00 + 0.95 x 34,999.99
        Ballast             25,000.00
        Adjusted actual    105,324.99  the sum of those three
        Adjusted expected   74,999.99  expected loss + ballast
        Modification             1.40  adjusted actual / adjusted expected

      ========================================================================

      Employer Delta Freight: modification 3.22
      Amounts are in dollars. The split point is 18,500.00.
      Band: 250,000.00 and up. Loss limit: none. Maximum mod: none.

      Policy P-3, valued as of 2026-07-01
        Claim     Valued on           Loss    Primary        Excess
        K-4       2026-04-05  2,000,000.00  18,500.00  1,981,500.00
        Actual                2,000,000.00  18,500.00  1,981,500.00
        Expected                250,000.00  75,000.00    175,000.00

      All policies
                            Loss    Primary        Excess
        Actual      2,000,000.00  18,500.00  1,981,500.00
        Expected      250,000.00  75,000.00    175,000.00

      Calculation
        Actual primary        18,500.00
        Weighted excess      987,925.00  0.45 x 1,981,500.00 + 0.55 x 175,000.00
        Ballast               90,000.00
        Adjusted actual    1,096,425.00  the sum of those three
        Adjusted expected    340,000.00  expected loss + ballast
        Modification               3.22  adjusted actual / adjusted expected

      """
  })
}

test "a plan of one plain band only adds the band's line to the example" with scenarios {
  with_rows(example_policies, example_claims, example_valuations, () => {
    scenarios.write_file(
      "plan.csv",
      "\nMAX_MOD,note,Weight,from_cents,ballast_cents,below_cents,loss_limit_cents\n,,\n ,all sizes, 0.2000 ,0,3000000,,\n",
    )
    above = "The split point is 18,500.00.\n"
    band = "Band: 0.00 and up. Loss limit: none. Maximum mod: none.\n"
    stdout = example_file("worksheets.txt").replace(above, "{above}{band}")
    expect run_command(example_plan_run) == CommandResult { stdout }
  })
}

test "a plan of one plain band gives what its options do, apart from the band's line" (
  drafts: List<Draft>,
  options: FlatOptions,
) with scenarios {
  policies = with_ids(drafts, first_distinct_id)
  with_rows("", "", "", () => {
    planned = run_shuffled(policies, ModelPlan { ..options.plan(), is_file: true }, 0)
    stdout = planned.stdout.replace("Band: 0.00 and up. Loss limit: none. Maximum mod: none.\n", "")
    expect CommandResult { ..planned, stdout } == run_shuffled(policies, options.plan(), 0)
  })
}

test "a bad plan is refused, even where no employer is affected" with scenarios {
  (last_row, message) = each(
    ("", "plan.csv: there's no top band: no band covers 25000000 cents and up"),
    ("25000001,,0.45,9000000,,", "plan.csv: there's a gap: no band covers 25000000 cents"),
    (
      "24999999,,0.45,9000000,,",
      "plan.csv: there's an overlap: more than one band covers 24999999 cents",
    ),
    (
      "25000000,,0.45,9000000,250000,",
      "plan.csv:4: loss_limit_cents: can't be below the split point, 1850000",
    ),
  )
  with_rows(each("", example_policies), "", "", () => {
    write_plan("{example_bands.lines()[..2].join("\n")}\n{last_row}\n")
    expect run_command(example_plan_run) == refusal(1, message)
  })
}

test "a gap of one cent is refused, though the employer is in the band below it" with scenarios {
  with_rows(policies_of(["Acme Tools"]), two_claims, two_valuations, () => {
    write_plan("0,5000000,0.05,2500000,4000000,1.4\n5000001,,0.2,3000000,,\n")
    expect run_command(example_plan_run)
      == refusal(1, "plan.csv: there's a gap: no band covers 5000000 cents")
  })
}

test "nothing to divide by goes by the band's own ballast" with scenarios {
  with_rows("{one_policy}q,zinc,2026-07-01,0,0\n", "", "", () => {
    write_plan("0,1,0.5,1,,\n1,,0.5,0,,\n")
    expect run_command(with_plan).exit_code == 0
    write_plan("0,1,0.5,0,,\n1,,0.5,1,,\n")
    expect run_command(with_plan) == refusal(
      1,
      "employer zinc can't be rated: its expected losses and the ballast are both zero",
    )
  })
}
