import ./samples { entry, longer_quantity, only_finding, open_sense, report, verdicts }

test "a mismatch has its place and a suggestion" {
  expect report("Title\n\n“We ran 12\nmiles (25 km).”")
    == "ms:3:9: wrong: 12 miles (25 km)\n  it doesn't agree: suggest 19 km\n"
  expect verdicts("12 miles (19 km)") == "ok, it agrees: converts to 19 km"
}

test "2.50 is held to more than 2.5 is" {
  expect verdicts("2.5 inches (64.5 mm)") == "ok, it agrees: converts to 63.5 mm"
  expect verdicts("2.50 inches (64.5 mm)") == "wrong, it doesn't agree: suggest 63.5 mm"
}

test "zeros at the end are placeholders, unless they're asked to count" {
  expect verdicts("1,000 miles (1,600 km)") == "ok, it agrees: converts to 1,600 km"
  expect verdicts("1,000 miles (1,600 km)", strict_zeros: true)
    == "wrong, it doesn't agree: suggest 1,609 km"
}

test "a temperature's first two digits always count" {
  expect verdicts("at 10 °C (55 °F)") == "wrong, as a reading, it doesn't agree: suggest 50 °F"
  expect verdicts("at 350 °F (180 °C)") == "ok, as a reading, it agrees: converts to 180 °C"
}

test "a suggestion is written as the author wrote the figure" {
  expect verdicts("10–12 miles (16 to 25 km)") == "wrong, it doesn't agree: suggest 16 to 19 km"
  expect verdicts("93 million miles (170 million km)")
    == "wrong, it doesn't agree: suggest 150 million km"
}

test "a figure can have any number of digits" {
  zeros = "0".repeat(40)
  expect verdicts("1.{zeros}0 in (2.54{zeros} cm)").starts_with("ok")
  expect verdicts("1.{zeros}0 in (2.54{zeros[3..]}1 cm)").starts_with("wrong")
}

test "a phrase that isn't checked says why" {
  expect verdicts("1 pint (470 g)") == "unchecked, volume doesn't convert to mass"
}

test "control characters aren't passed on" {
  finding = only_finding("12 miles (25 km)")
  expect finding.lines("\u{1b}[2J").starts_with("\u{fffd}[2J:1:1: wrong")
}

test "a temperature that's counted from zero isn't judged on its zero" {
  phrase = each(
    "20 degrees below zero Fahrenheit (-29 °C)",
    "20 degrees below zero Fahrenheit (-18 °C)",
    "forty below zero Fahrenheit (-18 °C)",
    "10 degrees above zero Fahrenheit (-12 °C)",
    "20 degrees below 0 °F (-29 °C)",
    "20 to 30 degrees below zero Fahrenheit (-29 to -34 °C)",
    "minus 20 degrees below zero Fahrenheit (-29 °C)",
    "two and a half degrees below zero Celsius (27.5 °F)",
    "half a degree below zero Celsius (31 °F)",
    "20 degrees below zero Fahrenheit, or -29 °C",
    "20 below 0 °F/-29 °C",
    "20 deg. F below 0 °F (-29 °C)",
    "20 kelvins under zero Celsius (-4 °F)",
  )
  expect report("It was {phrase}.") == entry("1:8", "not checked", phrase, [longer_quantity])
  expect report("On May 5 it was {phrase}.")
    == entry("1:17", "not checked", phrase, [longer_quantity])
  expect report("It was 20 °F (-29 °C) below 0.")
    == entry("1:8", "not checked", "20 °F (-29 °C)", [longer_quantity])
}

test "a zero that nothing is counted from is still judged" {
  expect report("It fell below zero Fahrenheit (-18 °C).")
    == "ms:1:15: ok: zero Fahrenheit (-18 °C)\n  as a reading, it agrees: converts to -18 °C\n"
  before = each(
    "It fell",
    "It spent 20 days",
    "It fell on May 5 to",
    "It fell in 1990",
    "It was day 20.",
    "It was day 20 -",
    "It stayed for 20 miles",
    "It was a few degrees",
  )
  expect verdicts("{before} below zero Fahrenheit (-29 °C).")
    == "wrong, as a reading, it doesn't agree: suggest -18 °C"
  expect verdicts("It was 5 degrees below {each("20", "0.5")} °C (90 °F).").starts_with("wrong")
}

test "a range that may share its 'hundred' isn't checked" {
  phrase = each(
    "two to three hundred miles (320 to 480 km)",
    "two or three hundred miles (320 or 480 km)",
    "two to three hundred miles (3.2 to 480 km)",
    "2.5–three hundred miles (400–480 km)",
    "two to three hundred miles (400 km)",
    "320 to 480 km (two to three hundred miles)",
    "two to three hundred thousand miles (320,000 to 480,000 km)",
  )
  expect report("It is {phrase} away.") == entry("1:7", "not checked", phrase, [longer_quantity])
  expect report("Route 66 is {phrase} away.")
    == entry("1:13", "not checked", phrase, [longer_quantity])
  expect report("It is between fifteen and sixteen hundred miles (2,400 and 2,600 km) away.")
    == entry("1:15", "not checked", "fifteen and sixteen hundred miles (2,400 and 2,600 km)", [
      longer_quantity,
    ])
}

test "a range that can't share its 'hundred' is still judged" {
  expect report("It is fifty to two hundred miles (80 to 320 km) away.")
    == "ms:1:7: ok: fifty to two hundred miles (80 to 320 km)\n  it agrees: converts to 80 to 320 km\n"
  expect verdicts("It is two hundred to three hundred miles (320 to 480 km) away.")
    == "ok, it agrees: converts to 320 to 480 km"
  expect verdicts("two to two hundred miles (32 to 320 km)")
    == "wrong, it doesn't agree: suggest 3.2 to 320 km"
  expect verdicts("two to 300 miles (320 to 480 km)") == "unchecked, a range may be shortened"
  expect verdicts("two to 350 miles (320 to 560 km)")
    == "wrong, it doesn't agree: suggest 3.2 to 560 km"
  expect verdicts("two thousand to three hundred thousand miles (3 thousand to 480 thousand km)")
    .starts_with("ok")
  expect verdicts("at minus two hundred to three hundred °C (-330 to 570 °F)").starts_with("ok")
}

test "a number in words isn't judged on what follows its comma" {
  phrase = each(
    "two thousand, five hundred feet (760 m)",
    "one million, two hundred thousand miles (1.9 million km)",
  )
  expect report("It is {phrase} away.") == entry("1:7", "not checked", phrase, [longer_quantity])

  // These commas aren't inside a number.
  before = each("a city of two million, three hundred", "a town of two thousand, twelve")
  expect verdicts("{before} miles (900 km) away").starts_with("wrong")
}

test "a suggested range has no dash before a minus sign, so that it can be read again" {
  expect verdicts("at 14–23 °F (10{each("–", "-", " - ")}15 °C)")
    == "wrong, as a reading, it doesn't agree: suggest -10 to -5.0 °C"
  expect verdicts("at 14–23 °F (-10 to -5.0 °C)").starts_with("ok")
  expect verdicts("at 14–41 °F (10–15 °C)")
    == "wrong, as a reading, it doesn't agree: suggest -10–5.0 °C"
}

test "a fraction or a spoken decimal isn't judged on its last piece" {
  phrase = each(
    "1\u{2215}2 inch (13 mm)",
    "one-tenth of one mile (160 m)",
    "one point oh five miles (1.7 km)",
    "nought point five miles (800 m)",
  )
  expect report("It is {phrase} away.") == entry("1:7", "not checked", phrase, [longer_quantity])
  expect verdicts(
    each("half of 12 miles (25 km)", "his fifth 12-mile (25 km) race", "a gap of one mile (9 km)")
  ).starts_with("wrong")
}

test "a phrase that isn't checked is shown from its start, whatever the reason" {
  expect report("It is 1/5-2/5 inch (5-10 mm).").starts_with("ms:1:7: not checked: 1/5-2/5 inch")
  expect report("Day 5 was 20 °F (-29 °C) below zero.")
    == entry("1:11", "not checked", "20 °F (-29 °C)", [longer_quantity])
}

test "mixed units aren't judged on one of them, however they're joined" {
  phrase = each(
    "5 feet, and 10 inches (178 cm)",
    "5 feet plus 10 inches (178 cm)",
    "a foot and 2 inches (36 cm)",
    "11 st. 4 lb (72 kg)",
    "2 tons 500 lb (2,040 kg)",
    "1,5 m 20 cm (5.6 ft)",
    "1 m 2 in (41 cm)",  // "m 2" is also a name for a square meter.
  )
  expect report("It is {phrase} in all.") == entry("1:7", "not checked", phrase, [longer_quantity])
  expect report("It is 178 cm, or 5 feet, and 10 inches.") == ""
}

test "a pair is still judged next to a measurement that isn't part of it" {
  text = each(
    "It weighed 5 tons, and 12 miles (25 km) were left.",
    "We ran 5 km, and 12 miles (25 km) were left.",
    "We ran 5 km, 12 miles (25 km) and more.",
    "We ran 5 nautical miles. 12 miles (25 km) were left.",
    "It cost 5 pounds, 12 miles (25 km) from here.",
    "We ran 12 miles, or 25 km, and 3 hours passed.",
    "We ran 12 miles, or 25 km. 100 m were left.",
  )
  expect verdicts(text) == "wrong, it doesn't agree: suggest 19 km"
}

test "dimensions aren't judged on their last side, unless each has its own conversion" {
  phrase = each("3 m × 4 m (10 ft)", "1 in. x 2 in. (25 mm)", "3 ✕ 4 m (10 ft)")
  expect report("It is {phrase} in all.") == entry("1:7", "not checked", phrase, [longer_quantity])
  expect verdicts("1 ft (30 cm) × 2 ft (91 cm)")
    == "ok, it agrees: converts to 30 cm; wrong, it doesn't agree: suggest 61 cm"
  expect verdicts("She beat 8 m by 2 cm (1.8 in).").starts_with("wrong")
}

test "a number isn't judged on what follows a symbol or a stray space inside it" {
  phrase = each(
    "2⋅5 m (8.2 ft)",
    "1_500 m (4,900 ft)",
    "10**3 m (3,300 ft)",
    "¹/2 inch (13 mm)",
    "10—12 miles (16 km)",
    "-10--5 °C (23 °F)",
    "1, 500 km (930 miles)",
    "·5 m (1.6 ft)",
  )
  expect report("It is {phrase} in all.") == entry("1:7", "not checked", phrase, [longer_quantity])
}

test "a range isn't cut short because its first number could be a year" {
  expect report("It lies in 1500–2000 m (4,900–6,600 ft) of water.")
    == "ms:1:12: ok: 1500–2000 m (4,900–6,600 ft)\n  it agrees: converts to 4,900–6,600 ft\n"
  expect verdicts("It lies in 1500–2000 m (4,900 ft) of water.").starts_with("unchecked")
}

test "a number that's only next to another is still judged" {
  before =
    each("On May 1, ", "On Jan. 12, ", "In 1990, ", "It grew in 1990—", "|3|", "Leg 3(", "So,")
  expect verdicts("{before}500 km (930 miles)") == "wrong, it doesn't agree: suggest 310 miles"
}

test "a recipe's or a race's mixed units aren't judged on the smaller one" {
  phrase = each(
    "1 cup plus 2 fl oz (296 ml)",
    "7 furlongs 10 yards (1,417 m)",
    "2 cwt 10 lb (106 kg)",
    "5 ft & 10 in (178 cm)",
    "6 feet less 2 inches (178 cm)",
  )
  expect report("It is {phrase} in all.") == entry("1:7", "not checked", phrase, [longer_quantity])
}

test "a tolerance or another dimension in brackets isn't taken for a conversion" {
  phrase = each("37 °C (±1 °F)", "12 miles (± 100 m)", "12 miles long (30 m deep)")
  expect report("It is {phrase}.")
    == "ms:1:7: not checked: {phrase}\n  the two seem to measure different things\n"
}

test "a comparison in brackets isn't taken for a conversion" {
  (before, phrase) = each(
    ("The camp is at ", "3,000 m (500 ft higher)"),
    ("Tuesday was ", "10 °C (5 °F warmer)"),
    ("The hut is at ", "300 m [about 980 ft lower]"),
  )
  expect report("{before}{phrase}.") == """
    ms:1:{before.size + 1}: not checked: {phrase}
      the two seem to measure different things

    """
}

test "a comparison that's for both measurements is judged" {
  expect report("The camp is 300 m higher (1,000 ft higher).")
    == "ms:1:13: ok: 300 m higher (1,000 ft higher)\n  it agrees: converts to 1,000 ft\n"
  expect report("The camp is 250 m (520 ft) higher.")
    == "ms:1:13: wrong: 250 m (520 ft)\n  it doesn't agree: suggest 820 ft\n"
  expect report("It was 2 °C, or 3.6 °F warmer.")
    == "ms:1:8: ok: 2 °C, or 3.6 °F warmer\n  as a change, it agrees: converts to 3.6 °F\n"
  expect report("The trail is 12 miles (25 km long).")
    == "ms:1:14: wrong: 12 miles (25 km long)\n  it doesn't agree: suggest 19 km\n"
}

test "the starter table has the American cup and spoons" {
  expect verdicts("2.000 cups (16.00 fl oz)") == "ok, it agrees: converts to 16.00 fl oz"
  expect verdicts("1 Tbsp. (15 ml)") == "ok, it agrees: converts to 15 ml"
  expect verdicts("2 teaspoons (15 ml)") == "wrong, it doesn't agree: suggest 10 ml"
}
