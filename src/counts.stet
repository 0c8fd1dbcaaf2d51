// Values that are numbers, and what adding to one gives.

// Why an amount can't be added to a value.
pub type BadAdd = not_a_number | out_of_range | long_sum(limit: Int)

pub BadAdd is Shown {
  fn text(self) -> LogLine {
    match self {
      :not_a_number => "the stored value isn't a 64-bit whole number"
      :out_of_range => "the sum doesn't fit in 64 bits"
      :long_sum(limit) => "the sum is longer than this file's {limit} bytes"
    }
  }
}

spec fn is_in_range(number: Int) -> Bool {
  -9_223_372_036_854_775_808 <= number <= 9_223_372_036_854_775_807
}

// The exact sum, however large, or none if what's stored isn't a number.
pub spec fn true_sum(stored: [u8]?, amount: Int) -> Int? {
  value = stored else return amount
  count = try parsed_int(value)
  if is_in_range(count) { count + amount } else { none }
}

// The value that replaces `stored`, which is none for a key that isn't there.
pub fn sum(stored: [u8]?, amount: Int, value_size: Size) -> Text {
  // It's refused for just these reasons, and otherwise written in the shortest way.
  claim succeeds
    == (true_sum(stored, amount) is some(exact)
      and is_in_range(exact)
      and signed_decimal(exact).size <= value_size)
  claim if succeeds {
    true_sum(stored, amount) is some(exact) and result.bytes == signed_decimal(exact)
  }

  // No count is wrapped, or cut short by its slot: the next add reads back the exact sum.
  claim if succeeds {
    result.size <= value_size and true_sum(result.bytes, 0) == true_sum(stored, amount)
  }

  count = if stored is some(value) { value.to_int() else fail BadAdd.not_a_number } else { 0 }
  total = count.checked_add(amount) else fail BadAdd.out_of_range
  written = "{total}"
  if written.size > value_size { fail BadAdd.long_sum(value_size) }
  written
}
