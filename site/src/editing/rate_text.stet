// Reads a rate that has been typed or pasted.
import ../rules/sketch { Rate }

pub const advice = "A rate is a whole number from 0 to 1,000,000,000."

// Commas are taken only between thousands, since in "1,5" one may be meant as a decimal point.
pub fn read(text: Str) -> Rate? {
  written = text.trim()
  number = try written.replace(",", "").to_int()
  if written.has(',') and written != number.with_commas() { none } else { Rate.of(number) }
}

expect read(" 1,200 ") == 1200 and read("0") == 0
expect ["1,5", "-1", "2.5", "lots", "1000000001"].all(text => read(text) is none)
