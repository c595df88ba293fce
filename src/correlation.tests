test "every correlation reads back as it's written" {
  for value in -one..=one {
    expect read(text(value)) == Reading { value, is_rounded: false }
  }
}

test "the usual ways to write a number" {
  expect read(each("0.5", ".5", " +0.50 ", "5e-1", "0.500000"))
    == Reading { value: 5000, is_rounded: false }
  expect read("-1").value == -one and read("-0").value == 0
}

test "more places are rounded, with a tie away from zero" {
  expect read("0.12345") == Reading { value: 1235, is_rounded: true }
  expect read("-0.12345").value == -1235
  expect read("0.12344999999999999999999").value == 1234
  expect read("0.00005").value == 1 and read("0.000009").value == 0
  expect read("1.0000000000000002").value == one
  expect read("1e-999") == Reading { value: 0, is_rounded: true }
}

expect read(each("1.0001", "-1.00005", "35", "1e999")) fails :out_of_range
expect read(each("", "-", "nan", "inf", "0,5", "0.5.")) fails :not_a_number

test "a huge exponent doesn't overflow" {
  exponent = each("9223372036854775807", "99999999999999999999999")
  expect read("1e{exponent}") fails :out_of_range
  expect read("1e-{exponent}") == Reading { value: 0, is_rounded: true }
}

// This is a second writer, since the reader could share a slip of the first.
test "every correlation is written as a float of four places is" {
  for value in -one..=one { expect text(value) == (F64(value) / 10_000.0).to_fixed(4) }
}

test "a shift is from -2 to 2, and is rounded as a value is" {
  expect read_shift("-1.23455") == Reading { value: -12_346, is_rounded: true }
  expect read_shift("2.00004").value == 2 * one and read_shift("-2").value == -2 * one
  expect read_shift(each("2.00005", "-2.0001", "10", "1e999")) fails :shift_out_of_range
  expect read_shift("up") fails :not_a_number
}

test "in fewer places, a tie goes away from zero, and zero has no sign" {
  expect rounded_text(8149, 2) == "0.81" and rounded_text(8149, 3) == "0.815"
  expect rounded_text(1250, 2) == "0.13" and rounded_text(-3050, 2) == "-0.31"
  expect rounded_text(-40, 2) == "0.00" and rounded_text(-499, 1) == "0.0"
  expect rounded_text(-9950, 2) == "-1.00" and rounded_text(one, 1) == "1.0"
}

// This rounds the text that's on the screen, as one would by hand.
fn rounded_by_hand(shown: Str, kept: Places) -> Text {
  digits = shown.trim_prefix("-").replace(".", "") + "0"
  head = digits[..=kept].to_int() else panic("they're digits")
  units = head + if digits[kept + 1] >= '5' { 1 } else { 0 }
  padded = units.zero_pad(kept + 1)
  sign = if shown.starts_with("-") and units > 0 { "-" } else { "" }
  "{sign}{padded[..1]}.{padded[1..]}"
}

test "every correlation is rounded as it would be by hand, and reads back as that" {
  kept: Places = each(1, 2, 3, 4)
  for value in -one..=one {
    expect rounded_text(value, kept) == rounded_by_hand(text(value), kept)
    expect read(rounded_text(value, kept)).value == rounded(value, kept)
  }
}
