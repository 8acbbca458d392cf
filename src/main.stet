// mods POLICIES CLAIMS VALUATIONS --split-point CENTS
//   (--plan FILE | --weight WEIGHT --ballast CENTS) [--medical-share SHARE]
//   [--values-total CENTS] [--expected-total CENTS]
//
// Reads the files, and prints a worksheet for each employer.
import cli
import io
import system
import ./book { Book, ControlTotals }
import ./formula { Share, Terms, Weight }
import ./history { Histories }
import ./losses
import ./money { WrittenCents }
import ./plans { Plan }
import ./rating { Employer }
import ./rows { Problem, ValuationsSource }
import ./worksheet

// Computes each employer's experience modification, from claim values frozen at each policy's
// valuation date.
data Options {
  // CSV with policy, employer, valuation_date, expected_primary_cents and expected_excess_cents
  policies: cli.File,
  claims: cli.File,           // CSV with claim and policy
  valuations: cli.File,       // CSV with claim, date and value_cents
  split_point: WrittenCents,  // the most of one loss that's primary
  // CSV with from_cents, below_cents, weight, ballast_cents, loss_limit_cents and max_mod
  plan: cli.File?,
  weight: Weight?,         // without a plan: how far an employer's own excess losses count
  ballast: WrittenCents?,  // without a plan: added to both actual and expected losses
  // how much of a claim counts if VALUATIONS has yes in its medical_only column
  medical_share: Share?,
  values_total: WrittenCents?,  // what value_cents adds up to, over every row of VALUATIONS
  // what both expected columns add up to, over every row of POLICIES
  expected_total: WrittenCents?,
}
  where plan is none or weight is none, "--plan can't be given with --weight",
    plan is none or ballast is none, "--plan can't be given with --ballast",
    plan is not none or weight is not none, "--weight is needed",
    plan is not none or ballast is not none, "--ballast is needed"

Options is cli.Cli {
  policies as "POLICIES", claims as "CLAIMS", valuations as "VALUATIONS"
  split_point as "--split-point CENTS", plan as "--plan FILE"

  weight as "--weight WEIGHT",
  ballast as "--ballast CENTS",
  medical_share as "--medical-share SHARE"

  values_total as "--values-total CENTS", expected_total as "--expected-total CENTS"
}

// The ways that a run can fail. Each one holds the message for the user.
type Failure = refused(Text) | read_failed(Text) | write_failed(Text)

fn read_file(file: cli.File) -> Text {
  io.read_text(file.path()) catch e { fail Failure.read_failed("{e}") }
}

fn read_inputs(options: Options) -> (Book, Plan) {
  policies = read_file(options.policies)
  claims = read_file(options.claims)
  valuations = read_file(options.valuations)
  totals = ControlTotals {
    values: options.values_total?.cents,
    expected: options.expected_total?.cents,
  }

  plan = read_plan(options)
  whole = Book.read(policies, claims, valuations, totals, valuations_source(options)) catch e {
    fail refusal_for(e, options)
  }

  (whole, plan)
}

fn valuations_source(options: Options) -> ValuationsSource {
  if options.medical_share is none { :valuations } else { :marked_valuations }
}

fn read_plan(options: Options) -> Plan {
  split_point = options.split_point.cents
  if options.plan is some(file) {
    text = read_file(file)
    return Plan.read(text, split_point) catch e { fail refusal_for(e, options) }
  }

  (some(weight), some(ballast)) =
    (options.weight, options.ballast) else panic("Options needs both if there's no plan")
  Plan.flat(split_point, Terms { weight, ballast: ballast.cents })
}

fn refusal_for(problem: Problem, options: Options) -> Failure {
  file = match problem.source {
    :policies => options.policies.text()
    :claims => options.claims.text()
    :valuations | :marked_valuations => options.valuations.text()
    :plan => options.plan?.text() else panic("a plan is read only if it was given")
  }

  place = if problem.line is some(line) { "{file}:{line}" } else { "{file}" }
  :refused("{place}: {problem.message}")
}

fn worksheet_for(employer: Employer, book: Book, plan: Plan, medical_share: Share?) -> Text {
  claim if succeeds { is_worksheet_of(result, employer, plan) }

  rated = rating.rate(employer, book.store, plan, medical_share) catch e {
    reason = match e {
      losses.TooLarge(_) => "its losses are too large to add up"
      formula.NothingExpected(_) => "its expected losses and the ballast are both zero"
    }

    fail Failure.refused("employer {employer.id} can't be rated: {reason}")
  }

  worksheet.format(rated, plan)
}

// The sheet was laid out from a rating of that employer.
spec fn is_worksheet_of(sheet: Text, employer: Employer, plan: Plan) -> Bool {
  any rating.rate(asked, _, _, _) returned rated {
    asked == employer and any worksheet.format(shown, shown_plan) returned text {
      shown == rated and shown_plan == plan and text == sheet
    }
  }
}

fn worksheets_for(book: Book, plan: Plan, medical_share: Share?) -> List<Text> {
  claim if succeeds {
    result.size == book.employers.size
      and every at, employer in book.employers { is_worksheet_of(result[at], employer, plan) }
  }

  book.employers.map(employer => worksheet_for(employer, book, plan, medical_share))
}

const divider: Text = "\n{"=".repeat(72)}\n\n"

spec fn with_dividers(sheets: [Text]) -> [u8] {
  if sheets.is_empty() { return [] }
  sheets[0].bytes + sheets[1..].flat_map(sheet => divider.bytes + sheet.bytes)
}

fn print_sheets(sheets: [Text]) {
  claim if succeeds { io.printed() == with_dividers(sheets) }

  if sheets.is_empty() { return }
  io.with_stdout(add => {
    add(sheets[0])
    for sheet in sheets[1..] {
      add(divider)
      add(sheet)
    }
  }) catch e {
    fail Failure.write_failed("the output is incomplete: {e.text()}")
  }
}

fn run(options: Options) {
  // The worksheets are for the book that was read, with the options just as they were given.
  claim before worksheets_for(used_book, used_plan, share) {
    is_plan_of(used_plan, options)
      and share == options.medical_share
      and any Book.read(_, _, _, _, _) returned whole { identical(used_book, whole) }
  }

  claim before rating.rate(_, store, used_plan, share) {
    is_plan_of(used_plan, options)
      and share == options.medical_share
      and any Book.read(_, _, _, _, _) returned whole { identical(store, whole.store) }
  }

  // The medical_only column is read just if there's a share.
  claim before Book.read(_, _, _, _, source) {
    (source is :marked_valuations) == (options.medical_share is not none)
  }

  // No worksheet is printed unless each file adds up to the total that was given for it.
  claim before print_sheets(_) {
    book.rows_add_up_to(ControlTotals {
      values: options.values_total?.cents,
      expected: options.expected_total?.cents,
    })
  }

  // Nor is one printed if any row has a placeholder or a blank character in an id, or a date
  // outside the range.
  claim before print_sheets(_) { book.rows_have_real_ids() }
  claim before print_sheets(_) { book.rows_have_real_dates() }

  // It prints those worksheets and nothing else, and a run that's refused prints nothing.
  claim if succeeds {
    last worksheets_for returned made and io.printed() == with_dividers(made)
  }

  claim if fails Failure.refused(_) { io.printed() == "" }

  // It has no reasons of its own to refuse the data.
  claim if fails Failure.refused(_) {
    Plan.read failed _ or Book.read failed _ or rating.rate failed _
  }

  (joined, plan) = read_inputs(options)

  // Everyone is rated before anything is printed, so a refused run can't pass for a shorter one.
  print_sheets(worksheets_for(joined, plan, options.medical_share))
}

// It's the plan that was read, or else just the weight and ballast that were given.
spec fn is_plan_of(plan: Plan, options: Options) -> Bool {
  plan.split_point == options.split_point.cents
    and if options.plan is not none {
      any Plan.read(_, _) returned found { plan == found }
    } else {
      plan.is_flat and every band in plan.bands {
        band.terms.weight == options.weight
          and band.terms.ballast == options.ballast?.cents
          and band.terms.loss_limit is none
          and band.terms.max_mod is none
      }
    }
}

// Prints the message on standard error, with any control characters escaped, and returns the code.
fn report_error(exit_code: u8, message: Str) -> u8 {
  io.report(exit_code, "mods: {system.unquoted_line(message)}")
}

// No other store is ever made, so every query goes to the one that holds the file's valuations.
claim never uses Histories.load except [Book.read]

fn main() -> u8 {
  // It makes one run, with the options that were parsed, and exits with 0 only if that succeeds.
  claim before run(used) {
    last cli.read<Options> returned given and identical(used, given)
  }

  claim if cli.read<Options> returned _ {
    run.calls.size == 1 and (result == 0) == (run returned _)
  }

  // It adds nothing to what the run prints.
  claim never uses Stdout except [run, cli.read, cli.report]

  options = cli.read<Options>("mods", reject_repeats: true) catch e { return cli.report(e) }
  run(options) catch failure {
    return match failure {
      :refused(message) => report_error(1, message)
      :read_failed(message) => report_error(2, message)
      :write_failed(message) => report_error(3, message)
    }
  }

  0
}
