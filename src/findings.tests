// What any finding says: its place, its status at the author's precision, and its suggestion.
import ./samples { only_finding, report, verdicts }

test "a mismatch has its place and a suggestion" {
  expect report("Title\n\n“We ran 12\nmiles (25 km).”")
    == "ms:3:9: wrong: 12 miles (25 km)\n  it doesn't agree: suggest 19 km\n"
  expect verdicts("12 miles (19 km)") == "ok, it agrees: converts to 19 km"
}

test "2.50 is held to more than 2.5 is" {
  expect verdicts("2.5 inches (64.5 mm)") == "ok, it agrees: converts to 63.5 mm"
  expect verdicts("2.50 inches (64.5 mm)") == "wrong, it doesn't agree: suggest 63.5 mm"
}

test "intervals that only touch do overlap" {
  expect verdicts("2.5 cm (26 mm)") == "ok, it agrees: converts to 25 mm"
  expect verdicts("2.50 cm (26 mm)") == "wrong, it doesn't agree: suggest 25 mm"
}

test "each conversion in the brackets has its own finding" {
  expect verdicts("12 miles (19 km; 14 nmi)")
    == "ok, it agrees: converts to 19 km; wrong, it doesn't agree: suggest 10 nmi"
}

test "zeros at the end are placeholders, unless they're asked to count" {
  expect verdicts("1,000 miles (1,600 km)") == "ok, it agrees: converts to 1,600 km"
  expect verdicts("1,000 miles (1,600 km)", strict_zeros: true)
    == "wrong, it doesn't agree: suggest 1,609 km"
  expect verdicts("100 miles (100 km)", strict_zeros: true)
    == "wrong, it doesn't agree: suggest 161 km"
}

test "a temperature's first two digits always count" {
  expect verdicts("at 10 °C (55 °F)") == "wrong, as a reading, it doesn't agree: suggest 50 °F"
  expect verdicts("at 350 °F (180 °C)") == "ok, as a reading, it agrees: converts to 180 °C"
}

test "a suggestion is written as the author wrote the figure" {
  expect verdicts("10–12 miles (16 to 25 km)") == "wrong, it doesn't agree: suggest 16 to 19 km"
  expect verdicts("93 million miles (170 million km)")
    == "wrong, it doesn't agree: suggest 150 million km"
}

test "a suggested range has no dash before a minus sign, so that it can be read again" {
  expect verdicts("at 14–23 °F (10{each("–", "-", " - ")}15 °C)")
    == "wrong, as a reading, it doesn't agree: suggest -10 to -5.0 °C"
  expect verdicts("at 14–23 °F (-10 to -5.0 °C)").starts_with("ok")
  expect verdicts("at 14–41 °F (10–15 °C)")
    == "wrong, as a reading, it doesn't agree: suggest -10–5.0 °C"
}

test "a figure can have any number of digits" {
  zeros = "0".repeat(40)
  expect verdicts("1.{zeros}0 in (2.54{zeros} cm)").starts_with("ok")
  expect verdicts("1.{zeros}0 in (2.54{zeros[3..]}1 cm)").starts_with("wrong")
}

test "a phrase that isn't checked says why" {
  expect verdicts("1 pint (470 g)") == "unchecked, volume doesn't convert to mass"
}

test "control characters aren't passed on" {
  finding = only_finding("12 miles (25 km)")
  expect finding.lines("\u{1b}[2J").starts_with("\u{fffd}[2J:1:1: wrong")
}

test "the starter table has the American cup and spoons" {
  expect verdicts("2.000 cups (16.00 fl oz)") == "ok, it agrees: converts to 16.00 fl oz"
  expect verdicts("1 Tbsp. (15 ml)") == "ok, it agrees: converts to 15 ml"
  expect verdicts("2 teaspoons (15 ml)") == "wrong, it doesn't agree: suggest 10 ml"
}
