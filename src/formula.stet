// The split-rating formula, which turns actual and expected losses into a mod.
import ./losses { Losses }
import ./money { Cents }

pub type Fraction = Decimal(4)
pub type Weight = Fraction where 0 <= it <= 1
pub type Share = Fraction where 0 <= it <= 1  // How much of a medical-only claim's value counts.
pub type Factor = Decimal(2)
pub type MaxMod = Factor where 1 <= it <= 99.99

// The figures that the bureau's rating plan sets for an employer.
pub data Terms {
  weight: Weight,  // How far the employer's own excess losses count, in place of the expected ones.
  ballast: Cents,  // Added to both sides of the ratio, which draws a small employer's toward 1.
  loss_limit: Cents? = none,  // The most that one claim counts for.
  max_mod: MaxMod? = none,
}

// The mod, with the steps that a worksheet shows. Sums of amounts may not fit in Cents.
pub data Modification {
  weighted_excess: Cents,
  numerator: i128,
  denominator: i128,
  before_maximum: i128,  // The rounded ratio, also in hundredths.
  hundredths: i128,
}

// There are no expected losses and no ballast, so the ratio would divide by zero.
pub data NothingExpected {}

const fraction_scale = 10_000  // The units in a Fraction of 1.

// Says whether `rounded` is the whole number nearest to the ratio, with a half going up.
pub spec fn is_rounded(rounded: Int, numerator: Int, denominator: Int) -> Bool {
  (2 * rounded - 1) * denominator <= 2 * numerator < (2 * rounded + 1) * denominator
}

// The formula, as README.md gives it.
pub spec fn follows_formula(
  mod: Modification,
  actual: Losses,
  expected: Losses,
  terms: Terms,
) -> Bool {
  weight = terms.weight.units
  is_rounded(
    mod.weighted_excess,
    weight * actual.excess + (10_000 - weight) * expected.excess,
    10_000,
  )
    and mod.numerator == actual.primary + mod.weighted_excess + terms.ballast
    and mod.denominator == expected.total + terms.ballast
    and is_rounded(mod.before_maximum, 100 * mod.numerator, mod.denominator)
    and if terms.max_mod is some(most) and mod.before_maximum > most.units {
      mod.hundredths == most.units
    } else {
      mod.hundredths == mod.before_maximum
    }
}

pub fn modification(actual: Losses, expected: Losses, terms: Terms) -> Modification {
  claim fails == (expected.total == 0 and terms.ballast == 0)
  claim if succeeds { follows_formula(result, actual, expected, terms) }

  // Losses that are no worse than expected never bring a surcharge, and ones that are no better
  // never bring a discount.
  claim if succeeds and actual.primary <= expected.primary and actual.excess <= expected.excess {
    result.hundredths <= 100
  }

  claim if succeeds and actual.primary >= expected.primary and actual.excess >= expected.excess {
    result.hundredths >= 100
  }

  denominator = i128(expected.total) + terms.ballast
  if denominator == 0 { fail NothingExpected {} }

  weighted_excess = weigh(actual.excess, expected.excess, terms.weight)
  numerator = i128(actual.primary) + weighted_excess + terms.ballast
  before_maximum = divide_half_up(100 * numerator, denominator)
  hundredths = if terms.max_mod is some(most) {
    min(before_maximum, most.units)
  } else {
    before_maximum
  }

  Modification { weighted_excess, numerator, denominator, before_maximum, hundredths }
}

// The two products are rounded together. Rounded apart, they could add a cent to equal amounts.
fn weigh(actual: Cents, expected: Cents, weight: Weight) -> Cents {
  scaled = i128(actual) * weight.units + i128(expected) * (fraction_scale - weight.units)
  Cents(divide_half_up(scaled, fraction_scale))
}

pub fn share_of(amount: Cents, share: Share) -> Cents {
  Cents(divide_half_up(i128(amount) * share.units, fraction_scale))
}

fn divide_half_up(numerator: i128, denominator: i128) -> i128 {
  require numerator >= 0, denominator > 0
  claim is_rounded(result, numerator, denominator)

  (2 * numerator + denominator) / (2 * denominator)
}

// Larger losses never earn a lower mod. That holds for any two mods that follow the formula, as
// `modification` and a rating each claim that theirs do.
pub proof fn the_formula_keeps_order(
  smaller: Losses,
  smaller_mod: Modification,
  larger: Losses,
  larger_mod: Modification,
  expected: Losses,
  terms: Terms,
) {
  require follows_formula(smaller_mod, smaller, expected, terms)
  require follows_formula(larger_mod, larger, expected, terms)
  require smaller.primary <= larger.primary, smaller.excess <= larger.excess
  claim smaller_mod.hundredths <= larger_mod.hundredths
}
