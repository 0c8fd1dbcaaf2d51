const most = 9_223_372_036_854_775_807
const least = -9_223_372_036_854_775_808

expect sum(none, 0, 1) == "0" and sum(none, -5, 2) == "-5"
expect sum("+007", 0, 1) == "7" and sum("-0", 0, 1) == "0" and sum("-12", 12, 1) == "0"
expect sum("0".repeat(65_534) + "9", 1, 2) == "10"

test "a number has only a sign and digits, and is in range" {
  stored = each("", "+", "-", "+-1", "--1", " 1", "1 ", "1\n", "1.0", "1e3", "1_000", "0x1", "٣")
  expect sum(stored, 0, 99) fails :not_a_number

  // These sums would be in range.
  expect sum("9223372036854775808", -1, 99) fails :not_a_number
  expect sum("-9223372036854775809", 1, 99) fails :not_a_number
}

test "a sum may reach either end of the range, but not pass it" {
  expect sum("1", most - 1, 20) == "9223372036854775807"
  expect sum("-1", least + 1, 20) == "-9223372036854775808"
  expect sum("-9223372036854775808", most, 20) == "-1"
  expect sum(each("1", "9223372036854775807"), most, 99) fails :out_of_range
  expect sum(each("-1", "-9223372036854775808"), least, 99) fails :out_of_range
}

test "a sum has to fit the value size, with its sign" {
  expect sum("98", 1, 2) == "99" and sum("-8", -1, 2) == "-9"
  expect sum("99", 1, 2) fails :long_sum(2)
  expect sum("-9", -1, 2) fails :long_sum(2)
  expect sum(none, 0, 0) fails :long_sum(0)
}
