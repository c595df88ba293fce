// A correlation, held as the exact decimal that's shown.
import decimal
import ./file_format { digits }

// How many decimal places the editor keeps and shows.
pub const shown_places = 4

// How many an export has.
pub type Places = Int where 1 <= it <= shown_places, "must be 1, 2, 3 or 4"

// A correlation of 1, in units of the last place.
pub const one = 10_000

pub type Correlation = Int where -one <= it <= one

// A correlation, or the difference between two.
pub type Amount = Int where -2 * one <= it <= 2 * one

pub table ReadError  | message: Str {
  not_a_number       | "isn't a number"
  out_of_range       | "isn't between -1 and 1"
  shift_out_of_range | "isn't between -2 and 2"
}

// `is_rounded` is true if the text had more places than are kept.
pub data Reading { value: Amount, is_rounded: Bool }

pub fn read(text: Str) -> Reading {
  claim if succeeds { -one <= result.value <= one }

  reading = read_amount(text) else fail ReadError.out_of_range
  if reading.value.abs() > one { fail ReadError.out_of_range }
  reading
}

pub fn read_shift(text: Str) -> Reading { read_amount(text) else fail ReadError.shift_out_of_range }

// Reads a number such as -0.35, .5 or 2e-1, and rounds a tie away from zero. It works on the
// digits, since a float could move a number to the other side of a tie. Returns none past 2 or -2.
fn read_amount(text: Str) -> Reading? {
  written = decimal.split(text.trim()) else fail ReadError.not_a_number
  (digits, exponent) = written.significant()
  if digits.is_empty() { return Reading { value: 0, is_rounded: false } }

  kept_digits = digits.size + exponent + shown_places
  if kept_digits > shown_places + 1 { return none }

  var units = 0
  for at in 0..kept_digits { units = units * 10 + digit_at(digits, at) }
  if digit_at(digits, kept_digits) >= 5 { units += 1 }

  value = try Amount.of(if written.is_negative { -units } else { units })
  Reading { value, is_rounded: kept_digits < digits.size }
}

// A number has zeros before and after its significant digits.
fn digit_at(digits: Str, at: Int) -> Int {
  if digits.get(at) is some(digit) { Int(digit) - Int('0') } else { 0 }
}

// It also writes the difference between two correlations, which can be as large as 2.
pub fn text(value: Int) -> Text {
  claim result == fixed_point_text(value, 4)

  decimal.text(value, shown_places)
}

// Returns the nearest correlation that has only `kept` places. A tie goes away from zero.
pub fn rounded(value: Correlation, kept: Places) -> Correlation {
  claim result == digits(value, kept) * pow10(4 - kept)

  // It moves by half of the last place that's kept, at most. So four places change nothing.
  claim 2 * (result - value).abs() <= pow10(4 - kept)

  rounded_units(value, kept) * last_place(kept)
}

pub fn rounded_text(value: Correlation, kept: Places) -> Text {
  claim result == fixed_point_text(digits(value, kept), kept)

  decimal.text(rounded_units(value, kept), kept)
}

// It counts in the last place that's kept, so 0.8149 in two places is 81.
fn rounded_units(value: Correlation, kept: Places) -> Int {
  claim result == digits(value, kept)

  value.mul_div(1, last_place(kept), :half_up) else panic("a quotient is no larger than the value")
}

pub fn last_place(kept: Places) -> Int { 10.pow(shown_places - kept) }
