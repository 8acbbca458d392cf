// Losses, divided into their primary and excess parts.
import ./money { Cents }

// One loss, or the sum of several.
pub type Losses {
  pub readonly total: Cents,
  pub readonly primary: Cents,
  pub readonly excess: Cents,
}
  claim @primary + @excess == @total

// A total doesn't fit in Cents.
pub data TooLarge {}

pub fn Losses.zero() -> Losses { Losses { total: 0, primary: 0, excess: 0 } }

pub fn Losses.split(loss: Cents, split_point: Cents) -> Losses {
  claim result.total == loss
  claim result.primary == if loss <= split_point { loss } else { split_point }

  primary = min(loss, split_point)
  Losses { total: loss, primary, excess: loss - primary }
}

pub fn Losses.of_parts(primary: Cents, excess: Cents) -> Losses {
  claim fails == (primary + excess > Int.max_value())
  claim if succeeds { result.primary == primary and result.excess == excess }

  total = primary.checked_add(excess) else fail TooLarge {}
  Losses { total, primary, excess }
}

pub spec fn is_sum(sum: Losses, items: [Losses]) -> Bool {
  sum.total == items.sum(item => item.total)
    and sum.primary == items.sum(item => item.primary)
    and sum.excess == items.sum(item => item.excess)
}

pub fn Losses.sum(items: [Losses]) -> Losses {
  claim fails == (items.sum(item => item.total) > Int.max_value())
  claim if succeeds { is_sum(result, items) }

  var sum = Losses.zero()
  for item in items { sum = sum.plus(item) }
  sum
}

fn Losses.plus(self, other: Losses) -> Losses {
  claim fails == (@total + other.total > Int.max_value())
  claim if succeeds {
    result.primary == @primary + other.primary and result.excess == @excess + other.excess
  }

  total = @total.checked_add(other.total) else fail TooLarge {}
  Losses { total, primary: @primary + other.primary, excess: @excess + other.excess }
}
