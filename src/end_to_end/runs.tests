// The tests in this folder run the real main and the real Rust store on a simulated machine. This
// file sets up that machine, and has the files and command lines that several subjects share.
import server/scenarios { CommandResult }
import ../helpers { claims_header, plan_header, policies_header, valuations_header }
import ../main

// Runs a test's commands on a machine whose three files have these rows. `header` is the first line
// of the valuations file.
pub fn with_rows(
  policies: Str,
  claims: Str,
  valuations: Str,
  header: Str = valuations_header,
  scene: fn(),
) {
  scenarios.run(
    main.main,
    autostart: false,
    files: [
      ("p.csv", policies_header + policies),
      ("c.csv", claims_header + claims),
      ("v.csv", header + valuations),
    ],
    scene,
  )
}

pub fn write_plan(bands: Str) { scenarios.write_file("plan.csv", plan_header + bands) }

pub fn refusal(exit_code: u8, message: Str) -> CommandResult {
  CommandResult { exit_code, stderr: "mods: {message}\n" }
}

pub const files = "p.csv c.csv v.csv"

// These suit a book of a few dollars, such as `one_policy`.
pub const usual = "{files} --split-point 500 --weight 0.25 --ballast 1000"
pub const with_plan = "{files} --split-point 500 --plan plan.csv"

// These are README.md's options, and what's in example/.
pub const example_run = "{files} --split-point 1850000 --weight 0.2 --ballast 3000000"
pub const example_plan_run = "{files} --split-point 1850000 --plan plan.csv"

const example = embed "../../example/"

pub const example_policies = example_rows("policies.csv")
pub const example_claims = example_rows("claims.csv")
pub const example_valuations = example_rows("valuations.csv")
pub const example_marked_valuations = example_rows("marked_valuations.csv")
pub const example_bands = example_rows("plan.csv")

pub fn example_file(name: Str) -> Text {
  (_, contents) = example.first_where(file => file.0 == name) else panic("it's in example/")
  contents.utf8_lossy()
}

fn example_rows(name: Str) -> Text { example_file(name).cut('\n').1 else panic("it has a header") }

// This is a small book for the example's options, with an employer's id for each of P1, P2 and so
// on.
pub fn policies_of(employers: [Str]) -> Text {
  List
    .filled_by(employers.size, at => "P{at + 1},{employers[at]},2025-07-01,700000,1700000\n")
    .join("")
}

pub const two_claims = "C1,P1\nC2,P1\n"
pub const two_valuations = "C1,2025-01-01,100000\nC2,2025-01-01,6000000\n"
