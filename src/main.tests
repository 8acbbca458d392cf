// These tests run the real main and the real Rust store on a simulated machine.
import random
import server/scenarios { CommandResult, run_command, start_command }
import ./helpers { Day, claims_header, policies_header, valuations_header }
import ./rows

const files = "p.csv c.csv v.csv"
const usual = "{files} --split-point 500 --weight 0.25 --ballast 1000"
const one_policy = "p,acme,2026-07-01,200,400\n"

// Runs a test's commands on a machine whose three files have these rows.
fn with_rows(policies: Str, claims: Str, valuations: Str, scene: fn()) {
  scenarios.run(
    main,
    autostart: false,
    files: [
      ("p.csv", policies_header + policies),
      ("c.csv", claims_header + claims),
      ("v.csv", valuations_header + valuations),
    ],
    scene,
  )
}

fn refusal(exit_code: u8, message: Str) -> CommandResult {
  CommandResult { exit_code, stderr: "mods: {message}\n" }
}

test "each employer gets a worksheet" with scenarios {
  with_rows("q,zinc,2026-07-01,200,400\n{one_policy}", "a,p\n", "a,2026-01-01,1300\n", () => {
    outcome = run_command(usual)
    expect outcome.exit_code == 0 and outcome.stderr == ""
    expect outcome.stdout.lines().filter(line => line.starts_with("Employer"))
      == ["Employer acme: modification 1.25", "Employer zinc: modification 0.81"]
  })
}

test "files with no rows give no worksheets" with scenarios {
  with_rows("", "", "", () => { expect run_command(usual) == CommandResult {} })
}

test "a refusal names the file and the line" with scenarios {
  (policies, claims, valuations, message) = each(
    (one_policy.repeat(2), "", "", "p.csv:3: policy p is already on line 2"),
    (copy one_policy, "a,x\n", "", "c.csv:2: policy x isn't in the policies file"),
    (copy one_policy, "", "a,2026-01-01,1\n", "v.csv:2: claim a isn't in the claims file"),
  )
  with_rows(policies, claims, valuations, () => {
    expect run_command(usual) == refusal(1, message)
  })
}

test "nothing is printed if a later employer has nothing expected" with scenarios {
  with_rows("{one_policy}q,zinc,2026-07-01,0,0\n", "", "", () => {
    expect run_command("{files} --split-point 500 --weight 0.25 --ballast 0") == refusal(
      1,
      "employer zinc can't be rated: its expected losses and the ballast are both zero",
    )
  })
}

test "losses that don't fit are refused" with scenarios {
  with_rows(one_policy, "a,p\nb,p\n", "a,2026-01-01,{Int.max_value()}\nb,2026-01-01,1\n", () => {
    expect run_command(usual)
      == refusal(1, "employer acme can't be rated: its losses are too large to add up")
  })
}

test "a wrong command line exits with 2" with scenarios {
  with_rows(one_policy, "", "", () => {
    expect run_command(usual.replace("c.csv", "x.csv"))
      == refusal(2, "\"x.csv\": no such file or folder")
    for (option, rest) in [
      ("--ballast", "--split-point 500 --weight 0.25"),
      ("--ballast", "--split-point 500 --weight 0.25 --ballast 1 --ballast 2"),
      ("--split-point", "--split-point 500.00 --weight 0.25 --ballast 1"),
      ("--weight", "--split-point 500 --weight 1.01 --ballast 1"),
      ("--weight", "--split-point 500 --weight 0.12345 --ballast 1"),
    ] {
      outcome = run_command("{files} {rest}")
      expect outcome.exit_code == 2 and outcome.stdout == ""
      expect outcome.stderr.lines()[0].contains(option)
    }
  })
}

test "a reader that goes away ends the tool with 141" with scenarios {
  with_rows(one_policy, "", "", () => {
    process = start_command(usual)
    process.close_output()
    expect process.wait_for_exit(1m) == 141
  })
}

// A plain model of the spec, which shares no code with the program. A generated row's position
// gives its id.
type Firm = acme | zinc
data ModelPolicy { firm: Firm, day: Day, primary: u16, excess: u16, claims: List<ModelClaim> }
data ModelClaim { history: Map<Day, u16> }
data ModelPlan { split_point: u16, percent: Percent, ballast: Ballast }
type Percent = Int where 0 <= it <= 100
type Ballast = Int where 1 <= it <= 100_000  // A ballast of zero has its own test.

fn dollars(cents: Int) -> Text { "{(cents / 100).with_commas()}.{(cents % 100).zero_pad(2)}" }

fn amounts(primary: Int, excess: Int) -> Text {
  "{dollars(primary + excess)} {dollars(primary)} {dollars(excess)}"
}

fn nearest(numerator: Int, denominator: Int) -> Int {
  numerator / denominator + Int(2 * (numerator % denominator) >= denominator)
}

fn policy_id(at: Int) -> Text { "p{at.zero_pad(4)}" }
fn claim_id(policy_at: Int, at: Int) -> Text { "c{policy_at}-{at.zero_pad(4)}" }

// Returns the lines that one employer's worksheet should have about itself, its policies, its
// claims and their totals.
fn model_lines(firm: Firm, policies: [ModelPolicy], plan: ModelPlan) -> List<Text> {
  var lines = List<Text>(), primary = 0, excess = 0, expected_primary = 0, expected_excess = 0
  for day in Day.all {
    for policy_at, policy in policies {
      if policy.firm != firm or policy.day != day { continue }
      lines.push("Policy {policy_id(policy_at)}, valued as of {day.text}")
      var left_out = List<Text>(), own_primary = 0, own_excess = 0
      for at, each in policy.claims {
        some(valued_on) = Day.all[..Int(day) + 1].last_where(
          known => each.history.has(known)
        ) else {
          left_out.push(claim_id(policy_at, at))
          continue
        }

        loss = Int(each.history.get(valued_on) else panic("it was just found"))
        over = max(loss - plan.split_point, 0)
        lines.push("{claim_id(policy_at, at)} {valued_on.text} {amounts(loss - over, over)}")
        own_primary += loss - over
        own_excess += over
      }

      lines.push("Actual {amounts(own_primary, own_excess)}")
      lines.push("Expected {amounts(policy.primary, policy.excess)}")
      if not left_out.is_empty() { lines.push("Left out, with no valuation by {day.text}:") }
      lines.append(left_out)
      primary += own_primary
      excess += own_excess
      expected_primary += policy.primary
      expected_excess += policy.excess
    }
  }

  if lines.is_empty() { return lines }
  weighted = nearest(plan.percent * excess + (100 - plan.percent) * expected_excess, 100)
  mod = nearest(
    100 * (primary + weighted + plan.ballast),
    expected_primary + expected_excess + plan.ballast,
  )
  lines.insert(0, "Employer {firm.name}: modification {dollars(mod)}")
  lines.push("Actual {amounts(primary, excess)}")
  lines.push("Expected {amounts(expected_primary, expected_excess)}")
  lines
}

// Drops the padding, the headings and the calculation, which worksheet.tests covers.
fn modeled_part(output: Str) -> List<Text> {
  lines = output.lines().map(line => line.words().list().join(" "))
  lines.filter(line => {
    ["Employer", "Policy", "c", "Actual", "Expected", "Left"].any(start => line.starts_with(start))
      and not line.starts_with("Actual primary")
  })
}

// Writes the three files, with their rows in an order that the seed picks.
fn write_book(policies: [ModelPolicy], seed: u8) {
  var policy_rows = List<Text>(), claim_rows = List<Text>(), valuation_rows = List<Text>()
  for policy_at, policy in policies {
    id = policy_id(policy_at)
    policy_rows.push("{id},{policy.firm.name},{policy.day.text},{policy.primary},{policy.excess}")
    for at, each in policy.claims {
      claim_rows.push("{claim_id(policy_at, at)},{id}")
      for day, value in each.history {
        valuation_rows.push("{claim_id(policy_at, at)},{day.text},{value}")
      }
    }
  }

  var rng = random.new(seed)
  rng.shuffle(edit policy_rows)
  rng.shuffle(edit claim_rows)
  rng.shuffle(edit valuation_rows)
  scenarios.write_file("p.csv", policies_header + policy_rows.join("\n"))
  scenarios.write_file("c.csv", claims_header + claim_rows.join("\n"))
  scenarios.write_file("v.csv", valuations_header + valuation_rows.join("\n"))
}

test "the worksheets match a plain model, whatever the order of the rows" (
  policies: List<ModelPolicy>,
  plan: ModelPlan,
  seeds: (u8, u8),
) with scenarios {
  command = "{files} --split-point {plan.split_point} --weight {dollars(plan.percent)} --ballast {plan.ballast}"
  with_rows("", "", "", () => {
    write_book(policies, seeds.0)
    outcome = run_command(command)
    expect outcome.exit_code == 0 and outcome.stderr == ""
    expect modeled_part(outcome.stdout)
      == Firm.all.flat_map(firm => model_lines(firm, policies, plan))

    write_book(policies, seeds.1)
    expect run_command(command) == outcome
  })
}

// Changes one byte of a valid file, or cuts the file off there.
test "a damaged file is either rated or refused in one line" (
  source: rows.Source,
  position: u8,
  new_byte: u8?,
) with scenarios {
  with_rows(one_policy, "a,p\n\"b\",p\n", "a,2026-01-01,1300\r\nb,2026-07-02,9\n", () => {
    name = "{source.name.first_bytes(1)}.csv"
    var contents = scenarios.read_file_bytes(name) else panic("it was just written")
    at = Int(position) % contents.size
    if new_byte is some(byte) { contents[at] = byte } else { contents.truncate(at) }
    scenarios.write_file(name, contents)

    outcome = run_command(usual)
    if outcome.exit_code == 0 {
      expect outcome.stderr == ""
    } else {
      expect outcome.exit_code == if contents.utf8() is none { 2 } else { 1 }
      expect outcome.stdout == "" and outcome.stderr.lines().size == 1
    }
  })
}
