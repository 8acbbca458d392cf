// Amounts of money, which are always whole cents.

pub type Cents = Int where 0 <= it

// An amount in a file or an option. It's digits alone, because CSV's own numbers would take the
// dollar amount 1500.00 for 1500 cents.
pub data WrittenCents { cents: Cents }

pub WrittenCents is Shown {
  fn text(self) -> Text { "{@cents}" }
}

pub WrittenCents is FromText {
  misfit = "must be whole cents, in digits alone, and below 2^63"

  fn read(text: Str) -> WrittenCents? { WrittenCents { cents: try Cents.of(try text.to_u64()) } }
}
