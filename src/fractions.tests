// Fractions, from the manuscript to the report.
import ./findings
import ./judging { Status }
import ./samples { brief, longer_quantity, sample_table, unchecked }

test "a fraction is read however it's spelled, on either side" {
  number = each("1½", "1 ½", "1-½", "1 1/2", "1-1/2", "1\u{2011}1\u{2044}2", "1\n1/2", "1 2/4")
  expect brief("Brown {number} lb (680 g) of beef.") == "ok: converts to 680 g"
  expect brief("Add {number} lb (860 g) of onions.") == "wrong: suggest 680 g"
  expect brief("Use a {number}-inch (38 mm) screw.") == "ok: converts to 38 mm"
  expect brief("Use a 38 mm ({number}-inch) screw.").starts_with("ok")
  expect brief("Use 38 mm, or {number} inches.").starts_with("ok")
  expect brief("Drill a 3\u{2044}16 inch (5 mm) hole.") == "ok: converts to 4.8 mm"
  expect brief("It is 1,200½ ft (365.9 m) up.") == "ok: converts to 365.9 m"
}

test "its step is one over the denominator as it's written" {
  expect brief("1¾ inches (41.27 mm)") == "ok: converts to 44.45 mm"
  expect brief("1¾ inches (41.26 mm)") == "wrong: suggest 44.45 mm"
  expect brief("1 6/8 inches (42 mm)") == "wrong: suggest 44 mm"
  expect brief("100½ ft (31.0 m)") == "wrong: suggest 30.6 m"
}

test "the step is halved where the entire figure is a fraction with numerator 1" {
  expect brief("{each("½", "1/2")} inch ({each(6, 9, 17)} mm)") == "wrong: suggest 13 mm"
  expect brief("½ inch (9.5 mm)") == "ok: converts to 12.7 mm"
  expect brief(each("½ inch (16 mm)", "0½ inch (7 mm)")) == "ok: converts to 13 mm"
}

test "a suggestion is a fraction in lowest terms, written as the author's was" {
  (pair, suggestion) = each(
    ("125 g (3½ oz)", "4½ oz"),
    ("55 g (2 3/4 oz)", "2 oz"),
    ("19 mm (1½ in)", "¾ in"),
    ("6 mm (1/2 in)", "1/4 in"),
    ("5 mm (¾ in)", "3/16 in"),
    ("0.5 mm (¼ in)", "0.020 in"),
    ("44 mm (2½ in)", "1¾ in"),
    ("41.275 mm (2¼ in)", "1¾ in"),
    ("44 mm (2 ½ in)", "1¾ in"),
    ("44 mm (2-1\u{2044}2 in)", "1 3/4 in"),
    ("315 ml (2⅔ cups)", "1⅓ cups"),
    ("-19 mm (1½ in)", "-¾ in"),
    ("400.0 m (1,200½ ft)", "1,312¼ ft"),
  )
  expect brief(pair) == "wrong: suggest {suggestion}"
}

test "a temperature can have a fraction, and a sign covers all of it" {
  expect brief("There was a rise of 1½ °C (34.7 °F).")
    == "wrong: suggest 2.7 °F; it would agree as a reading: check which is meant"
  expect brief("It was {each("-2½", "minus 2 1/2")} °C (27.5 °F) outside.")
    == "ok: converts to 27.5 °F"
  expect brief("at 1/2 °C/33 °F") == "ok: converts to 33 °F"
  expect brief("-1½ oz (43 g) butter")
    == unchecked("-1½ oz (43 g)", "it depends on whether the first figure has a minus sign")
}

test "a number that's only near a fraction doesn't matter" {
  before = each("On day 5 it was", "On day 12,", "Half of", "1.", "½ of")
  expect brief("{before} {each("1½", "1 1/2")} inches (38 mm)") == "ok: converts to 38 mm"
}

test "other fractions aren't checked, and nor is one that's the tail of a quantity" {
  part = each(
    "11/2 inch (38 mm)",
    "3/5 inch (15 mm)",
    "0/2 inch (13 mm)",
    "1 / 2 inch (13 mm)",
    "1.5 1/2 inch (13 mm)",
    "two 1/2-inch (13 mm)",
    "1 1/2 million miles (2.4 million km)",
    "8 × 11 1/2 in (29 cm)",
  )
  expect brief("It is {part}.") == unchecked(part, longer_quantity)

  unread = each(
    "half a mile (800 m)",
    "1½ million miles (2.4 million km)",
    "8½ × 11 in (22 × 28 cm)",
    "8 × 11½ in (29 cm)",
    "1, 500½ km (930 miles)",
  )
  expect brief("It is {unread}.")
    == unchecked(unread, "it has a number, a unit or a wording that isn't recognized")
}

test "either end of a range can have a fraction" {
  expect brief(
    "Slice it {each("¼–½", "1/4-1/2", "¼ inch to ½", "1/4- to 1/2-")} inch (6–13 mm) thick."
  ) == "ok: converts to 6.4–13 mm"
  expect brief("{each("1-1-1/2", "1-1 1/2", "1 and 1½")} inches (25–38 mm)")
    == "ok: converts to 25–38 mm"
  expect brief("{each("0-1/2", "0 and ½")} inch (0–13 mm)") == "ok: converts to 0–13 mm"
  expect brief("1-1/2-2 inches (38–71 mm)") == "wrong: suggest 38–51 mm"
  expect brief("¼–½ inch (13 mm)")
    == unchecked("¼–½ inch (13 mm)", "one is a range and the other isn't")
}

test "a whole number and its fraction aren't taken for a range" {
  phrase = "{each("2", "two")} and 1/2 inches ({each("64", "60–65")} mm)"
  expect brief(phrase).starts_with(unchecked(phrase, ""))
}

test "a range's whole-number end is suggested like its fractional end" {
  expect brief("Buy 1.6 to 1.8 kg (2½ to 4 lb).") == "wrong: suggest 3½ to 4 lb"
  expect brief("1.6 to 4.9 kg (2 1/2 to 10 lb)") == "wrong: suggest 3 1/2 to 10 3/4 lb"
  expect brief("0.8 to 1.6 kg (one to 2½ lb)") == "wrong: suggest 1¾ to 3½ lb"
  expect brief("0.8 to 1.6 kg (1.0 to 2½ lb)") == "wrong: suggest 1.8 to 3½ lb"
}

test "a suggested range is never joined so that it reads as one number" {
  joiner = each("-", " - ", " and ")
  expect brief("25–19 mm (3{joiner}2 1/2 in)") == "wrong: suggest 1 to 3/4 in"
  expect brief("25–19 mm (1 to 3/4 in)").starts_with("ok")
  expect brief("25–19 mm (3–2½ in)") == "wrong: suggest 1–¾ in"
  expect brief("0–19 mm (1-2½ in)") == "wrong: suggest 0-¾ in"
  expect brief(each("25–19 mm (1–¾ in)", "0–19 mm (0-¾ in)")).starts_with("ok")
}

test "a comparison after a second pair with a fraction may be for the first too" {
  [first, _] = findings.check(
    "The temperature was 1½ °C (2.7 °F) to 2½ °C (4.5 °F) warmer.",
    sample_table(),
  ) else panic("two pairs")
  expect first.status == :unclear
}

test "after a plain temperature, a later fraction counts just as a later whole number does" {
  later = each("3", "2½", "2 ½", "2 1/2", "2-1/2", "½", "-½", "minus 2½")
  joiner = each(" to ", " and ", " or ", " – ")
  (ending, status) = each(("warmer", Status.unclear), ("all day", Status.wrong))
  text = "The temperature was 2 °C (3.6 °F){joiner}{later} °C (4.5 °F) {ending}."
  expect findings.check(text, sample_table())[0].status == status
}

test "a pair isn't checked if it's only wrong by the number before its fraction" {
  (before, phrase) = each(
    ("Cut", "2 1/2-inch (13 mm)"),
    ("Cut", "2 ½-inch (13 mm)"),
    ("Cut", "2 1/2- to 3/4-inch (13–19 mm)"),
    ("Add", "1 1/2 lb (225 g)"),
    ("Add", "-2 1/2 lb (225 g)"),
    ("It fell in", "1990 1/2 inch (13 mm)"),
    ("It was", "5 1/2 °C (32.9 °F)"),
  )
  expect brief("{before} {phrase}.")
    == unchecked(phrase, "it depends on where the first figure starts")
}

test "any other pair with a space before its fraction is judged on all of it" {
  expect brief("Cut 2 1/2-inch (64 mm) slices.") == "ok: converts to 64 mm"
  phrase = each("2 1/2-inch (35 mm)", "2 1/2-inch (7 mm)", "2½-inch (13 mm)", "2-1/2-inch (13 mm)")
  expect brief("Cut {phrase} slices.") == "wrong: suggest 64 mm"
  expect brief("13 mm (2 1/2 inches)") == "wrong: suggest 1/2 inches"
  expect brief("1/4 to 2 1/2 inches (6–13 mm)") == "wrong: suggest 6.4–64 mm"
  expect brief("It was minus 1/2 °C (32.9 °F) outside.") == "wrong: suggest 31.1 °F"
}
