// Two files that start alike, so that a quick way of changing one can be checked against the plain
// way on the other.
import ./hash_file
import ./headers { SearchLimit, Settings }

// Makes the files "quick" and "plain". Pages have four slots, so that most runs cross one's end.
pub fn create_pair(seed: u8, max_search: SearchLimit) {
  settings = Settings { key_size: 2, value_size: 990, max_fill: 100, max_search }
  for path in ["quick", "plain"] { hash_file.create("./{path}", settings, [seed; 16]) }
}
