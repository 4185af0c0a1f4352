// Measurements in two units, from the manuscript to the report.
import ./findings
import ./samples { brief, entry, longer_quantity, report, sample_table, unchecked, verdicts }
import ./units { Table }

test "two parts are read as one measurement, on either side" {
  height = each(
    "6 ft 2 in",  // "ft 2" is also a name for a square foot.
    "6 ft. 2 in.",
    "6ft 2in",
    "6 feet, 2 inches",
    "six feet two inches",
    "6-foot-2-inch",
    "6-ft-2-in",
    "1 m 88 cm",
  )
  expect brief("He is {height} (1880 mm) tall.") == "ok: converts to 1880 mm"
  expect brief("He is {height} tall (1.78 m).") == "wrong: suggest 1.88 m"
  expect brief(each("1880 mm ({height})", "1880 mm, or {height}.")).starts_with("ok")
}

test "it's as precise as its last part, where every zero counts" {
  expect brief("5 ft 10 in ({each("176.53", "179.07")} cm)") == "ok: converts to 177.80 cm"
  expect brief("5 ft 10 in ({each("176.52", "179.08")} cm)") == "wrong: suggest 177.80 cm"
  expect brief("5 ft 10.0 in (177 cm)") == "wrong: suggest 178 cm"
  expect brief("The gauge is 4 ft 8½ in (1435 mm).") == "ok: converts to 1435 mm"
  expect brief("5 ft ½ in (1531 mm)") == "ok: converts to 1537 mm"
  expect brief("two thousand feet six inches (609.75 m)") == "ok: converts to 609.75 m"
}

test "a sign covers both parts" {
  expect brief("The bed is at -4 ft 6 in (-1.37 m).") == "ok: converts to -1.37 m"
  expect brief("The bed is at -1.37 m (4 ft 2 in).") == "wrong: suggest -4 ft 6 in"
  expect brief("-1 lb 2 oz (510 g) flour")
    == unchecked("-1 lb 2 oz (510 g)", "it depends on whether the first figure has a minus sign")
}

test "it may be paired with one of its own units" {
  expect brief("He weighs 11 stone 4 lb (158 lb).") == "ok: converts to 158 lb"
  expect brief("11 stone{each("", ",")} 4 lb (171 lb)") == "wrong: suggest 158 lb"
  expect brief("1.5 ft (1 ft 9 in)") == "wrong: suggest 1 ft 6 in"
  expect brief("6 ft 2 in (6 ft 3 in)")
    == unchecked("6 ft 2 in (6 ft 3 in)", "both measurements are in the same unit")
}

test "a suggestion is rounded to the last part's step, and carries" {
  (pair, suggestion) = each(
    ("1.65 m (5 ft 8 in)", "5 ft 5 in"),
    ("182 cm (5 ft 10 in)", "6 ft 0 in"),
    ("182.8 cm (5 ft 10.5 in)", "6 ft 0.0 in"),
    ("3.4 kg (8 pounds, 7 ounces)", "7 pounds, 8 ounces"),
    ("1,435 mm (4 ft 6 1/2 in)", "4 ft 8 1/2 in"),
    ("1,435 mm (4 ft 6⅛ in)", "4 ft 8½ in"),
    ("1,429 mm (4 ft 6½ in)", "4 ft 8½ in"),
    ("1,537 mm (4 ft 6½ in)", "5 ft ½ in"),
    ("188 cm (5-foot-2-inch)", "6 foot 2 inch"),
    ("450 g (2 lb 2 oz)", "1 lb 0 oz"),
  )
  expect brief(pair) == "wrong: suggest {suggestion}"
  expect brief("Add 500 g (1 lb 2 oz) of flour.") == "ok: converts to 1 lb 2 oz"
}

test "with no first part, a suggestion is in the smaller unit alone" {
  expect brief("Add 340 g (1 lb 2 oz) of rice.") == "wrong: suggest 12 oz"
  expect brief("105 g (1 lb 10 oz)") == "wrong: suggest 3.7 oz"
  expect brief("105 g (1 lb 2½ oz)") == "wrong: suggest 3¾ oz"
}

test "but it keeps both parts if the pair wouldn't be checked without them" {
  expect brief("11 in (1 ft 8 in)") == "wrong: suggest 0 ft 11 in"
  expect brief("11 in (0 ft 11 in)") == "ok: converts to 0 ft 11 in"
}

test "a pair isn't checked if it's only wrong by a part that may be another quantity" {
  phrase = each(
    "2 miles, 300 feet (91 m)",
    "2 miles, 300 feet (100 m)",
    "2 feet, 8 1/2 inches (216 mm)",
    "2 feet, 8 1/2 inches (13 mm)",
    "2 feet ½ inch (13 mm)",
  )
  expect brief("We went on for {phrase} of it steep.")
    == unchecked(phrase, "it depends on where the first figure starts")
  expect brief("He is 6 ft 2 in (5 cm) tall.") == "wrong: suggest 188 cm"
  expect brief("2 feet 8 1/2 inches (216 mm)") == "wrong: suggest 826 mm"
  expect brief("2 miles, 300 feet (100 m)", strict_zeros: true) == "wrong: suggest 3310 m"
}

test "other mixed forms aren't checked" {
  part = each(
    "5 ft 14 in (188 cm)",
    "5 ft 12 in (183 cm)",
    "1 yd 2 ft 3 in (1.6 m)",
    "6 feet and 2 inches (188 cm)",
    "5.0 ft 10 in (178 cm)",
    "1½ ft 3 in (53 cm)",
    "1 m 3 in (108 cm)",
    "5 ft -3 in (145 cm)",
    "5 ft–3 in (160 cm)",
    "5 to 6 ft 3 in (190 cm)",
    "5 ft 10 in to 6 ft 3 in (190 cm)",
    "5 ft 10 in–6 ft 3 in (190 cm)",
    "3 ft × 6 ft 3 in (190 cm)",
    "3 ft by 6 ft 3 in (190 cm)",
  )
  expect brief("It is {part}.") == unchecked(part, longer_quantity)

  unread = each(
    `6'2" (188 cm)`,
    "5 ft 14½ in (189 cm)",
    "1.6 m (1 yd 2 ft 3 in)",
    "178–190 cm (5 ft 10 in–6 ft 3 in)",
    "180 cm (5 ft 10 in or {each("5 ft 11 in", "6 ft", "11 in")})",
  )
  expect brief("It is {unread}.")
    == unchecked(unread, "it has a number, a unit or a wording that isn't recognized")
}

test "a mixed measurement can stand beside others" {
  text = each(
    "72 kg (11 stone 4 lb{each(" or", ";")} 158 lb)",
    "from 5 ft 2 in (157 cm) to 6 ft 2 in (188 cm)",
    "176 lb (80 kg), 80 kg and 6 ft 2 in (188 cm)",
  )
  expect findings.check(text, sample_table()).map(finding => finding.status) == [:ok, :ok]
}

test "units aren't mixed if either has an offset, or if they're the same size" {
  table = Table.parse(
    "a | 10 | 1 | far\na | 10 | 0 | big\na | 1 | 0 | wee\na | 1 | 0 | tiny\na | 1 | 2 | odd\na | 2 | 0 | two"
  )
  status = each(("5 far 2 wee", true), ("5 big 2 odd", true), ("5 big 2 wee", false))
  expect findings.check("{status.0} (26 two)", table).map(finding => finding.status == :unchecked)
    == [status.1]
  expect findings.check("5 wee, 0.5 tiny (0.25 two)", table).map(finding => finding.phrase)
    == ["0.5 tiny (0.25 two)"]
}

test "what follows a usual unit that the table lacks isn't judged alone" {
  part = each(
    "1 quart 2 cups (1.4 l)",
    "1 qt. 1 cup 2 tbsp (1.2 l)",
    "1 pt plus 1/2 cup (590 ml)",
    "2 cwt 3 stone 4 lb (122 kg)",
  )
  expect brief("It is {part}.") == unchecked(part, longer_quantity)
}

test "mixed units aren't judged on one of them, however they're joined" {
  phrase = each(
    "5 feet, and 10 inches (178 cm)",
    "5 feet plus 10 inches (178 cm)",
    "a foot and 2 inches (36 cm)",
    "11 st. 4 lb (72 kg)",
    "2 tons 500 lb (2,040 kg)",
    "1,5 m 20 cm (5.6 ft)",
    "1 m 2 in (41 cm)",  // "m 2" is also a name for a square meter.
  )
  expect report("It is {phrase} in all.") == entry("1:7", "not checked", phrase, [longer_quantity])
  expect report("It is 178 cm, or 5 feet, and 10 inches.") == ""
}

test "a recipe's or a race's mixed units aren't judged on the smaller one" {
  phrase = each(
    "1 cup plus 2 fl oz (296 ml)",
    "7 furlongs 10 yards (1,417 m)",
    "2 cwt 10 lb (106 kg)",
    "5 ft & 10 in (178 cm)",
    "6 feet less 2 inches (178 cm)",
  )
  expect report("It is {phrase} in all.") == entry("1:7", "not checked", phrase, [longer_quantity])
}

test "a pair is still judged next to a measurement that isn't part of it" {
  text = each(
    "It weighed 5 tons, and 12 miles (25 km) were left.",
    "We ran 5 km, and 12 miles (25 km) were left.",
    "We ran 5 km, 12 miles (25 km) and more.",
    "We ran 5 nautical miles. 12 miles (25 km) were left.",
    "It cost 5 pounds, 12 miles (25 km) from here.",
    "We ran 12 miles, or 25 km, and 3 hours passed.",
    "We ran 12 miles, or 25 km. 100 m were left.",
  )
  expect verdicts(text) == "wrong, it doesn't agree: suggest 19 km"
}
