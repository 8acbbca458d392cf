// These tests run the real main and the real Rust store on a simulated machine.
import server/scenarios { CommandResult, run_command, start_command }
import ./helpers { claims_header, policies_header, valuations_header }

const files = "p.csv c.csv v.csv"
const usual = "{files} --split-point 500 --weight 0.25 --ballast 1000"
const one_policy = "p,acme,2026-07-01,200,400\n"

// Runs a test's commands on a machine whose three files have these rows.
fn with_rows(policies: Str, claims: Str, valuations: Str, scene: fn()) {
  scenarios.run(
    main,
    autostart: false,
    files: [
      ("p.csv", policies_header + policies),
      ("c.csv", claims_header + claims),
      ("v.csv", valuations_header + valuations),
    ],
    scene,
  )
}

fn refusal(exit_code: u8, message: Str) -> CommandResult {
  CommandResult { exit_code, stderr: "mods: {message}\n" }
}

test "each employer gets a worksheet" with scenarios {
  with_rows("q,zinc,2026-07-01,200,400\n{one_policy}", "a,p\n", "a,2026-01-01,1300\n", () => {
    outcome = run_command(usual)
    expect outcome.exit_code == 0 and outcome.stderr == ""
    expect outcome.stdout.lines().filter(line => line.starts_with("Employer"))
      == ["Employer acme: modification 1.25", "Employer zinc: modification 0.81"]
  })
}

test "files with no rows give no worksheets" with scenarios {
  with_rows("", "", "", () => { expect run_command(usual) == CommandResult {} })
}

test "a refusal names the file and the line" with scenarios {
  (policies, claims, valuations, message) = each(
    (one_policy.repeat(2), "", "", "p.csv:3: policy p is already on line 2"),
    (copy one_policy, "a,x\n", "", "c.csv:2: policy x isn't in the policies file"),
    (copy one_policy, "", "a,2026-01-01,1\n", "v.csv:2: claim a isn't in the claims file"),
  )
  with_rows(policies, claims, valuations, () => {
    expect run_command(usual) == refusal(1, message)
  })
}

test "nothing is printed if a later employer has nothing expected" with scenarios {
  with_rows("{one_policy}q,zinc,2026-07-01,0,0\n", "", "", () => {
    expect run_command("{files} --split-point 500 --weight 0.25 --ballast 0") == refusal(
      1,
      "employer zinc can't be rated: its expected losses and the ballast are both zero",
    )
  })
}

test "losses that don't fit are refused" with scenarios {
  with_rows(one_policy, "a,p\nb,p\n", "a,2026-01-01,{Int.max_value()}\nb,2026-01-01,1\n", () => {
    expect run_command(usual)
      == refusal(1, "employer acme can't be rated: its losses are too large to add up")
  })
}

test "a wrong command line exits with 2" with scenarios {
  with_rows(one_policy, "", "", () => {
    expect run_command(usual.replace("c.csv", "x.csv"))
      == refusal(2, "\"x.csv\": no such file or folder")
    for (option, rest) in [
      ("--ballast", "--split-point 500 --weight 0.25"),
      ("--ballast", "--split-point 500 --weight 0.25 --ballast 1 --ballast 2"),
      ("--split-point", "--split-point 500.00 --weight 0.25 --ballast 1"),
      ("--weight", "--split-point 500 --weight 1.01 --ballast 1"),
      ("--weight", "--split-point 500 --weight 0.12345 --ballast 1"),
    ] {
      outcome = run_command("{files} {rest}")
      expect outcome.exit_code == 2 and outcome.stdout == ""
      expect outcome.stderr.lines()[0].contains(option)
    }
  })
}

test "a reader that goes away ends the tool with 141" with scenarios {
  with_rows(one_policy, "", "", () => {
    process = start_command(usual)
    process.close_output()
    expect process.wait_for_exit(1m) == 141
  })
}
