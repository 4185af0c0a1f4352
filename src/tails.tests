// The tail of a quantity isn't judged, and the report shows all of the quantity.
import ./samples { entry, longer_quantity, report, verdicts }

test "a phrase that isn't checked is shown from its start, whatever the reason" {
  expect report("It is 1/5-2/5 inch (5-10 mm).").starts_with("ms:1:7: not checked: 1/5-2/5 inch")
  expect report("Day 5 was 20 °F (-29 °C) below zero.")
    == entry("1:11", "not checked", "20 °F (-29 °C)", [longer_quantity])
}

test "a number isn't judged on what follows a symbol or a stray space inside it" {
  phrase = each(
    "2⋅5 m (8.2 ft)",
    "1_500 m (4,900 ft)",
    "10**3 m (3,300 ft)",
    "¹/2 inch (13 mm)",
    "10—12 miles (16 km)",
    "-10--5 °C (23 °F)",
    "1, 500 km (930 miles)",
    "·5 m (1.6 ft)",
  )
  expect report("It is {phrase} in all.") == entry("1:7", "not checked", phrase, [longer_quantity])
}

test "a number in words isn't judged on what follows its comma" {
  phrase = each(
    "two thousand, five hundred feet (760 m)",
    "one million, two hundred thousand miles (1.9 million km)",
  )
  expect report("It is {phrase} away.") == entry("1:7", "not checked", phrase, [longer_quantity])

  // These commas aren't inside a number.
  before = each("a city of two million, three hundred", "a town of two thousand, twelve")
  expect verdicts("{before} miles (900 km) away").starts_with("wrong")
}

test "a fraction or a spoken decimal isn't judged on its last piece" {
  phrase = each(
    "1\u{2215}2 inch (13 mm)",
    "one-tenth of one mile (160 m)",
    "one point oh five miles (1.7 km)",
    "nought point five miles (800 m)",
  )
  expect report("It is {phrase} away.") == entry("1:7", "not checked", phrase, [longer_quantity])
  expect verdicts(
    each("half of 12 miles (25 km)", "his fifth 12-mile (25 km) race", "a gap of one mile (9 km)")
  ).starts_with("wrong")
}

test "a number that's only next to another is still judged" {
  before =
    each("On May 1, ", "On Jan. 12, ", "In 1990, ", "It grew in 1990—", "|3|", "Leg 3(", "So,")
  expect verdicts("{before}500 km (930 miles)") == "wrong, it doesn't agree: suggest 310 miles"
}

test "dimensions aren't judged on their last side, unless each has its own conversion" {
  phrase = each("3 m × 4 m (10 ft)", "1 in. x 2 in. (25 mm)", "3 ✕ 4 m (10 ft)")
  expect report("It is {phrase} in all.") == entry("1:7", "not checked", phrase, [longer_quantity])
  expect verdicts("1 ft (30 cm) × 2 ft (91 cm)")
    == "ok, it agrees: converts to 30 cm; wrong, it doesn't agree: suggest 61 cm"
  expect verdicts("She beat 8 m by 2 cm (1.8 in).").starts_with("wrong")
}

test "a range isn't cut short because its first number could be a year" {
  expect report("It lies in 1500–2000 m (4,900–6,600 ft) of water.")
    == "ms:1:12: ok: 1500–2000 m (4,900–6,600 ft)\n  it agrees: converts to 4,900–6,600 ft\n"
  expect verdicts("It lies in 1500–2000 m (4,900 ft) of water.").starts_with("unchecked")
}

test "a range that may share its 'hundred' isn't checked" {
  phrase = each(
    "two to three hundred miles (320 to 480 km)",
    "two or three hundred miles (320 or 480 km)",
    "two to three hundred miles (3.2 to 480 km)",
    "2.5–three hundred miles (400–480 km)",
    "two to three hundred miles (400 km)",
    "320 to 480 km (two to three hundred miles)",
    "two to three hundred thousand miles (320,000 to 480,000 km)",
  )
  expect report("It is {phrase} away.") == entry("1:7", "not checked", phrase, [longer_quantity])
  expect report("Route 66 is {phrase} away.")
    == entry("1:13", "not checked", phrase, [longer_quantity])
  expect report("It is between fifteen and sixteen hundred miles (2,400 and 2,600 km) away.")
    == entry("1:15", "not checked", "fifteen and sixteen hundred miles (2,400 and 2,600 km)", [
      longer_quantity,
    ])
}

test "a range that can't share its 'hundred' is still judged" {
  expect report("It is fifty to two hundred miles (80 to 320 km) away.")
    == "ms:1:7: ok: fifty to two hundred miles (80 to 320 km)\n  it agrees: converts to 80 to 320 km\n"
  expect verdicts("It is two hundred to three hundred miles (320 to 480 km) away.")
    == "ok, it agrees: converts to 320 to 480 km"
  expect verdicts("two to two hundred miles (32 to 320 km)")
    == "wrong, it doesn't agree: suggest 3.2 to 320 km"
  expect verdicts("two to 300 miles (320 to 480 km)") == "unchecked, a range may be shortened"
  expect verdicts("two to 350 miles (320 to 560 km)")
    == "wrong, it doesn't agree: suggest 3.2 to 560 km"
  expect verdicts("two thousand to three hundred thousand miles (3 thousand to 480 thousand km)")
    .starts_with("ok")
  expect verdicts("at minus two hundred to three hundred °C (-330 to 570 °F)").starts_with("ok")
}

test "a temperature that's counted from zero isn't judged on its zero" {
  phrase = each(
    "20 degrees below zero Fahrenheit (-29 °C)",
    "20 degrees below zero Fahrenheit (-18 °C)",
    "forty below zero Fahrenheit (-18 °C)",
    "10 degrees above zero Fahrenheit (-12 °C)",
    "20 degrees below 0 °F (-29 °C)",
    "20 to 30 degrees below zero Fahrenheit (-29 to -34 °C)",
    "minus 20 degrees below zero Fahrenheit (-29 °C)",
    "two and a half degrees below zero Celsius (27.5 °F)",
    "half a degree below zero Celsius (31 °F)",
    "20 degrees below zero Fahrenheit, or -29 °C",
    "20 below 0 °F/-29 °C",
    "20 deg. F below 0 °F (-29 °C)",
    "20 kelvins under zero Celsius (-4 °F)",
  )
  expect report("It was {phrase}.") == entry("1:8", "not checked", phrase, [longer_quantity])
  expect report("On May 5 it was {phrase}.")
    == entry("1:17", "not checked", phrase, [longer_quantity])
  expect report("It was 20 °F (-29 °C) below 0.")
    == entry("1:8", "not checked", "20 °F (-29 °C)", [longer_quantity])
}

test "a zero that nothing is counted from is still judged" {
  expect report("It fell below zero Fahrenheit (-18 °C).")
    == "ms:1:15: ok: zero Fahrenheit (-18 °C)\n  as a reading, it agrees: converts to -18 °C\n"
  before = each(
    "It fell",
    "It spent 20 days",
    "It fell on May 5 to",
    "It fell in 1990",
    "It was day 20.",
    "It was day 20 -",
    "It stayed for 20 miles",
    "It was a few degrees",
  )
  expect verdicts("{before} below zero Fahrenheit (-29 °C).")
    == "wrong, as a reading, it doesn't agree: suggest -18 °C"
  expect verdicts("It was 5 degrees below {each("20", "0.5")} °C (90 °F).").starts_with("wrong")
}
