// Values that are numbers, and what adding to one gives.

// Why an amount can't be added to a value.
pub type BadAdd = not_a_number | out_of_range | long_sum(limit: Int)

pub BadAdd is Shown {
  fn text(self) -> LogLine {
    match self {
      :not_a_number => "the stored value isn't a 64-bit whole number"
      :out_of_range => "the sum doesn't fit in 64 bits"
      :long_sum(limit) => "the sum is longer than this file's {limit} bytes"
    }
  }
}

// The value that replaces `stored`, which is none for a key that isn't there.
pub fn sum(stored: [u8]?, amount: Int, value_size: Size) -> Text {
  count = if stored is some(value) { value.to_int() else fail BadAdd.not_a_number } else { 0 }
  total = count.checked_add(amount) else fail BadAdd.out_of_range
  written = "{total}"
  if written.size > value_size { fail BadAdd.long_sum(value_size) }
  written
}
