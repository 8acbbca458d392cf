test "an amount is digits alone" {
  expect WrittenCents.read("0")?.cents == 0
  expect WrittenCents.read("150000")?.cents == 150_000
  expect WrittenCents.read("9223372036854775807")?.cents == Int.max_value()
  expect WrittenCents.read(each("", "-1", "+1", "1500.00", "1,500", "1e3", "9223372036854775808"))
    is none
}
