// Runs the command on a model's book and plan, which are written to files in a shuffled order.
import random
import server/scenarios { CommandResult, run_command }
import ../helpers { claims_header, marked_header, policies_header, quoted, valuations_header }
import ./model { ModelBand, ModelPlan, ModelPolicy }
import ./runs { files, write_plan }

pub fn run_shuffled(policies: [ModelPolicy], plan: ModelPlan, seed: u8) -> CommandResult {
  write_book(policies, seed, plan.medical_share is not none)
  var command = "{files} --split-point {plan.split_point.cents()}"
  if plan.medical_share is some(share) { command.add(" --medical-share {model.fraction(share)}") }
  if not plan.is_file {
    band = plan.bands[0]
    return run_command(
      "{command} --ballast {band.ballast.cents()} --weight {model.fraction(band.weight)}"
    )
  }

  var band_rows = plan.bands.map(band_row), rng = random.new(seed)
  rng.shuffle(edit band_rows)
  write_plan(band_rows.join("\n"))
  run_command("{command} --plan plan.csv")
}

// Writes the three files. The seed picks the order of the rows, which valuations are repeated, and
// whether medical_only is there when it isn't needed.
fn write_book(policies: [ModelPolicy], seed: u8, needs_marks: Bool) {
  has_marks = needs_marks or seed % 2 == 1
  var policy_rows = List<Text>(), claim_rows = List<Text>(), valuation_rows = List<Text>()
  var rng = random.new(seed)
  for policy in policies {
    ids = "{quoted(policy.id)},{quoted(policy.employer)}"
    policy_rows.push("{ids},{policy.day.text},{policy.primary.cents()},{policy.excess.cents()}")
    for each in policy.claims {
      claim_rows.push("{quoted(each.id)},{quoted(policy.id)}")
      for day, value in each.history {
        var row = "{quoted(each.id)},{day.text},{value.amount.cents()}"
        if has_marks {
          row.add(if value.is_medical_only { ",yes" } else { ",no" })
        }

        if rng.below(4) == 0 { valuation_rows.push(row) }
        valuation_rows.push(row)
      }
    }
  }

  rng.shuffle(edit policy_rows)
  rng.shuffle(edit claim_rows)
  rng.shuffle(edit valuation_rows)
  scenarios.write_file("p.csv", policies_header + policy_rows.join("\n"))
  scenarios.write_file("c.csv", claims_header + claim_rows.join("\n"))
  header = if has_marks { marked_header } else { valuations_header }
  scenarios.write_file("v.csv", header + valuation_rows.join("\n"))
}

fn band_row(band: ModelBand) -> Text {
  below = band.below.map(cents => "{cents}") else ""
  limit = band.limit.map(cents => "{cents}") else ""
  max_mod = band.max_hundredths.map(hundredths => model.dollars(hundredths)) else ""
  "{band.from},{below},{model.fraction(band.weight)},{band.ballast.cents()},{limit},{max_mod}"
}
