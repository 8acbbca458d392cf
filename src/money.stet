// Amounts of money, which are always whole cents.

pub type Cents = Int where 0 <= it
