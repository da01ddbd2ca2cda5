// Checks by example which values fit a format, and which formats are faulty. No plan is run here.

import unicode

test "the whole value has to match one of the masks" {
  format = Format.masks(["#####", "#####-####", "@# é"])
  expect format.fits(each("01239", "12345-6789", "A1 é", "z1 é"))
  expect not format.fits(
    each("1234", "123456", "12345-", "12345 6789", "12345\n", "A1 É", "A1 e\u{301}")
  )
}

test "a mask's digits and letters are ASCII's" {
  character = Char(u8(each(0..256)))
  expect Format.masks(["#"]).fits("{character}") == "0123456789".contains("{character}")
  expect Format.masks(["@"]).fits("{character}") == (character is 'A'..='Z' | 'a'..='z')
  expect not Format.masks(["#", "##", "###", "@", "@@", "@@@"]).fits(each("٧", "é", "e\u{301}"))
}

test "a character after a backslash stands for itself" {
  format = Format.masks([`\##\@@\\#\é\n`])
  expect format.fits(`#1@a\2én`)
  expect not format.fits(each(`11@a\2én`, `#1aa\2én`, `#1@a\#én`, `#1@a2én`))
}

test "a sign with an accent is another character, which stands for itself" {
  keycap = "#\u{fe0f}\u{20e3}"
  expect Format.masks([keycap]).fits(keycap)
  expect not Format.masks([keycap]).fits("1\u{fe0f}\u{20e3}")
}

// The planes that are left out have only ideographs and private use, or nothing yet.
test "of all that can be beside a sign, only a combining mark after it changes its meaning" {
  set_time_limit(120s)
  plane = each(0, 1, 14)
  for code in plane * 0x10000..(plane + 1) * 0x10000 {
    other = Char.of(u32(code)) else continue
    if "#@\\YMD".contains("{other}") { continue }
    is_mark = unicode.category(other).label.starts_with("M")
    for (sign, filled) in [("#", "7"), ("@", "x"), (`\`, "")] {
      mask = Format.masks(["{other}{sign}{other}"])
      expect mask.fits("{other}{if is_mark { sign } else { filled }}{other}")
      expect not mask.fits("{other}{if is_mark { filled } else { sign }}{other}")
    }

    expect Format.masks(["{other}#\\#{other}"]).fits("{other}7#{other}")
    expect Format.date("{other}YYYYMMDD").fits("{other}20010425")
    expect Format.date("YYYY{other}MM{other}DD{other}").fits("2001{other}04{other}25{other}")
      == not is_mark
    expect Format.date("YYYYMMDD Y{other}M{other}D{other}").fault()
      == if is_mark { none } else { FormatFault.bad_layout }
  }
}

test "any mask that ends in a lone backslash is a fault" {
  count = each(0..5)
  fault = Format.masks(["#", "#" + `\`.repeat(count), "@"]).fault()
  expect fault == if count % 2 == 1 { FormatFault.lone_backslash } else { none }
}

test "a year has just the days that the Gregorian calendar gives it" {
  format = Format.date("DD/MM/YYYY")
  for (year, february) in [
    ("0001", 28),
    ("1900", 28),
    ("2000", 29),
    ("2023", 28),
    ("2024", 29),
    ("9999", 28),
  ] {
    for month, days in [0, 31, february, 31, 30, 31, 30, 31, 31, 30, 31, 30, 31, 0] {
      for day in 0..=32 {
        expect format.fits("{day.zero_pad(2)}/{month.zero_pad(2)}/{year}") == (1 <= day <= days)
      }
    }
  }
}

test "a date is padded with zeros, fills its layout and has a year" {
  format = Format.date("DD/MM/YYYY")
  expect not format.fits(each("3/04/2001", " 3/04/2001", "+3/04/2001", "03/04/01", "03/04/20011"))
  expect not format.fits(each("03-04-2001", "03/04/2001 ", "03/04/0000", "03/04/20é", "03/04/-001"))
}

test "a layout's other characters stand for themselves" {
  expect Format.date("YYYY年MM月DD日").fits("2001年04月25日")
  expect Format.date(`#@\MM1DDYYYY ymd\`).fits(`#@\041252001 ymd\`)
  expect not Format.date("#MMDDYYYY").fits("104252001")
  expect Format.date("Y\u{301}YYYYMMDD").fits("Y\u{301}20010425")
}

test "a date's range includes both ends" {
  format = Format.date("DD/MM/YYYY", earliest: "1990-06-15", latest: "1992-03-10")
  expect format.fits(
    each("15/06/1990", "01/07/1990", "01/01/1991", "31/12/1991", "29/02/1992", "10/03/1992")
  )
  expect not format.fits(
    each("14/06/1990", "31/05/1990", "31/12/1989", "11/03/1992", "01/04/1992", "01/01/1993")
  )
  expect Format.date("DD/MM/YYYY", "1990-06-15", "1990-06-15").fits("15/06/1990")
}

test "a layout needs YYYY, MM and DD once each, and no other Y, M or D" {
  expect Format.date(each("", "YYYY-MM", "YY-MM-DD", "YYYY-M-DD", "yyyy-mm-dd", "YYYYY-MM-DD"))
      .fault()
    == :bad_layout
  expect Format.date(
    each("YY-YY-MM-DD", "YYYY-MDMD", "YYYY-MMM-DD", "YYYY-MM-DD-DD", "Day DD MM YYYY")
  ).fault() == :bad_layout
}

test "a bound has to be a real date" {
  bound = each(
    "1900-02-29",
    "2001-04-31",
    "2001-13-01",
    "0000-01-01",
    "10000-01-01",
    "01/01/2001",
    "2001-1-1",
    "",
  )
  expect Format.date("DD/MM/YYYY", earliest: bound).fault() == :bad_bound
  expect Format.date("DD/MM/YYYY", latest: bound).fault() == :bad_bound
}

test "a whole number's range includes both ends" {
  number = each(-12..=12)
  expect Format.whole_number(-10, 9).fits("{number}") == (-10 <= number <= 9)
  expect Format.whole_number(0, 0).fits("{number}") == (number == 0)
}

test "a whole number is written in just one way" {
  any_number = Format.whole_number(Int.min_value(), Int.max_value())
  expect not any_number.fits(each("07", "00", "-0", "-07", "+7", "-", "--7", "7-", " 7", "7 "))
  expect not any_number.fits(each("7.0", "1e3", "1_000", "1,000", "0x7", "٧", "７", "−7", "7\n"))
}

test "a whole number doesn't wrap around" {
  any_number = Format.whole_number(Int.min_value(), Int.max_value())
  expect any_number.fits(each("9223372036854775807", "-9223372036854775808"))
  expect not any_number.fits(
    each("9223372036854775808", "-9223372036854775809", "18446744073709551623")
  )
}

test "a choice matches exactly" {
  format = Format.choice(["M", "Zoë"])
  expect format.fits("M") and format.fits("Zoë")
  expect not format.fits(each("m", "M ", "MM", "Zo", "Zoe\u{308}"))
}

test "a length counts the characters that a person sees" {
  character = each("a", "é", "e\u{301}", "🇳🇴", "👩\u{200d}🔬", "\r\n")
  (count, limit) = (each(0..5), each(0..5))
  expect Format.length(limit).fits(character.repeat(count)) == (count <= limit)
}

const samples: List<(Format, Text)> = [
  (Format.masks(["#"]), "3"),
  (Format.masks(["#", ""]), "3"),
  (Format.date("YYYYMMDD"), "19900131"),
  (Format.whole_number(1, 5), "3"),
  (Format.choice(["a"]), "a"),
  (Format.choice(["a", ""]), "a"),
  (Format.length(3), " "),
]

test "an empty value fits every format, unless it's required" {
  for (format, value) in samples {
    expect format.fault() is none and format.fits("") and format.fits(value)
    expect not format.required().fits("") and format.required().fits(value)
  }
}

test "a backwards range and an empty list are faults" {
  expect Format.whole_number(5, 4).fault() == :backwards_range
  expect Format.date("YYYYMMDD", "2001-01-02", "2001-01-01").fault() == :backwards_range
  expect Format.masks([]).fault() == :no_masks
  expect Format.choice([]).required().fault() == :no_choices
}
