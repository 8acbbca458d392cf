fn parts(losses: Losses) -> (Int, Int) { (losses.primary, losses.excess) }

test "a loss has an excess part only above the split point" {
  expect parts(Losses.split(0, 500)) == (0, 0)
  expect parts(Losses.split(499, 500)) == (499, 0)
  expect parts(Losses.split(500, 500)) == (500, 0)
  expect parts(Losses.split(501, 500)) == (500, 1)
  expect parts(Losses.split(501, 0)) == (0, 501)
}

test "each loss is split before they're added" {
  expect parts(Losses.split(700, 500).plus(Losses.split(400, 500))) == (900, 200)
}

test "a total that doesn't fit is refused" {
  largest = Losses.of_parts(Int.max_value() - 1, 1)
  expect largest.plus(Losses.zero()) == largest
  expect largest.plus(Losses.split(1, 0)) fails TooLarge {}
  expect Losses.of_parts(Int.max_value(), 1) fails TooLarge {}
}
