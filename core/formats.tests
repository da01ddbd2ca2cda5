test "a whole number's range includes both ends" {
  number = each(-12..=12)
  expect Format.whole_number(-10, 9).fits("{number}") == (-10 <= number <= 9)
  expect Format.whole_number(0, 0).fits("{number}") == (number == 0)
}

test "a whole number is written in just one way" {
  any_number = Format.whole_number(Int.min_value(), Int.max_value())
  expect not any_number.fits(each("07", "00", "-0", "-07", "+7", "-", "--7", "7-", " 7", "7 "))
  expect not any_number.fits(each("7.0", "1e3", "1_000", "1,000", "0x7", "٧", "７", "−7", "7\n"))
}

test "a whole number doesn't wrap around" {
  any_number = Format.whole_number(Int.min_value(), Int.max_value())
  expect any_number.fits(each("9223372036854775807", "-9223372036854775808"))
  expect not any_number.fits(
    each("9223372036854775808", "-9223372036854775809", "18446744073709551623")
  )
}

test "a choice matches exactly" {
  format = Format.choice(["M", "Zoë"])
  expect format.fits("M") and format.fits("Zoë")
  expect not format.fits(each("m", "M ", "MM", "Zo", "Zoe\u{308}"))
}

test "a length counts the characters that a person sees" {
  character = each("a", "é", "e\u{301}", "🇳🇴", "👩\u{200d}🔬", "\r\n")
  (count, limit) = (each(0..5), each(0..5))
  expect Format.length(limit).fits(character.repeat(count)) == (count <= limit)
}

const samples: List<(Format, Text)> = [
  (Format.whole_number(1, 5), "3"),
  (Format.choice(["a"]), "a"),
  (Format.choice(["a", ""]), "a"),
  (Format.length(3), " "),
]

test "an empty value fits every format, unless it's required" {
  for (format, value) in samples {
    expect format.fault() is none and format.fits("") and format.fits(value)
    expect not format.required().fits("") and format.required().fits(value)
  }
}

test "a backwards range and an empty list are faults" {
  expect Format.whole_number(5, 4).fault() == :backwards_range
  expect Format.choice([]).required().fault() == :no_choices
}
