test "a mean and a distance have two decimals, and no needless zero" {
  expect with_two_decimals(0) == "0.00" and with_two_decimals(5) == "0.05"
  expect with_two_decimals(50) == "0.50" and with_two_decimals(1200) == "12.00"
  expect with_two_decimals(i128(Int.max_value()) * 100 + 1) == "9223372036854775807.01"
}
