import ./samples { report, sample_table }

fn found_in(text: Str) -> Text {
  passage = Passage(text)
  find(passage, sample_table())
    .map(found => match found {
      :pair(Pair { first, second, .. }) =>
        "{passage.excerpt(first.start, first.end)} = {passage.excerpt(second.start, second.end)}"
      :unchecked(start, end, reason) => "{passage.excerpt(start, end)}: {reason}"
    })
    .join("; ")
}

test "a conversion can be in brackets" {
  expect found_in(
    each(
      "We ran 12 miles (19 km).",
      "12 miles [19 km]",
      "12\nmiles\n(19\u{a0}km)",
      "12 miles (about 19 km)",
      "12 miles (or approx. 19 km)",
      "12 miles (~19 km)",
      "12 miles away (19 km)",
      "12 miles long (19 km long)",
    )
  ) == "12 miles = 19 km"
  expect found_in("a 12-mile-long (19-km) hike") == "12-mile = 19-km"
  expect found_in("1 ft (30 cm) by 2 ft (61 cm)") == "1 ft = 30 cm; 2 ft = 61 cm"
}

test "other brackets aren't pairs" {
  expect found_in(
    each("12 miles (see map)", "12 miles (1994)", "the trail (19 km)", "(", "12 miles (")
  ) == ""
  expect found_in(each("12 miles (c. 1994)", "12 miles (1994–95)", "the trail² (19 km)")) == ""
}

test "a pair that isn't a plain conversion is left unchecked" {
  expect found_in("12 miles (19 kg)") == `12 miles (19 kg): different_kinds("length", "mass")`
  expect found_in("12 miles (19 mi)") == "12 miles (19 mi): same_unit"
  expect found_in("10–12 miles (19 km)") == "10–12 miles (19 km): range_and_single"
  expect found_in("3/5 inch (15 mm)") == "3/5 inch (15 mm): part_of_quantity"
  expect found_in("20 °C (4 °F) below zero") == "20 °C (4 °F): part_of_quantity"
}

test "ranges pair up" {
  expect found_in("between 10 and 12 miles (16–19 km)") == "10 and 12 miles = 16–19 km"
}

test "brackets can hold several conversions" {
  expect found_in("12 miles (19 km{each("; ", " or ", ", or about ")}10 nmi)")
    == "12 miles = 19 km; 12 miles = 10 nmi"
}

test "a conversion can follow a comma and 'or'" {
  expect found_in("12 miles, or {each("19 km", "about 19 km.", "19 km, from here")}")
    == "12 miles = 19 km"
  expect found_in(
    each(
      "5 km, or 10 miles if you're fit",
      "5 km, or 10 km.",
      "5 km or 10 miles.",
      "178 cm, or 5 feet, 14 inches",
    )
  ) == ""
}

test "only temperatures pair across a slash" {
  expect found_in("180°C/350°F/gas 4") == "180°C = 350°F"
  expect found_in(each("50 g/1 kg", "1 °C/100 m", "180C/160C fan")) == ""
}

test "a phrase that only looks like a pair is listed whole" {
  phrase = each(
    "2⅕ miles (4 km)",
    "half a mile (800 m)",
    "a mile (1.6 km)",
    "a ton (900 kg)",
    "a mile and a half (2.4 km)",
    "1,5 km (1 mile)",
    "12 furlongs (2.4 km)",
    "12 miles (19 klicks)",
    "178 cm (5 ft 14 in)",
    "178 cm (5 feet, 14 inches)",
    "12 miles (over 15 km)",
    "10 degrees (18 °F)",
    "3 × 4 m (10 × 13 ft)",
    "15 mm (3/5 inch)",
  )
  expect found_in("It was {phrase} or so.") == "{phrase}: unreadable"
}

test "a tolerance or another dimension in brackets isn't taken for a conversion" {
  phrase = each(
    "37 °C (±1 °F)",
    "12 miles (± 100 m)",
    "12 miles long (30 m deep)",
    "31 m wide (150 ft high)",
  )
  expect report("It is {phrase}.")
    == "ms:1:7: not checked: {phrase}\n  the two seem to measure different things\n"
}

const aspects = word_list("long wide high deep thick away warmer colder")

test "two measurements are only a pair if nothing says that they measure different things" {
  (first, second) = (each(aspects), each(aspects))
  (opening, closing) = each((" (", ")"), (" (about ", ")"), (", or ", "."))
  text = "12 miles {first}{opening}19 km {second}{closing}"
  expect (found_in(text) == "12 miles = 19 km") == (first == second)

  // A tolerance is only converted to a tolerance.
  tolerance = "{opening}±19 km{closing}"
  expect found_in("12 miles{tolerance}") != "12 miles = 19 km"
  expect found_in("{each("±", "± ", "+/-", "plus or minus ", "within ")}12 miles{tolerance}")
    == "12 miles = 19 km"
}

test "a comparison in brackets isn't taken for a conversion" {
  (before, phrase) = each(
    ("The camp is at ", "3,000 m (500 ft higher)"),
    ("Tuesday was ", "10 °C (5 °F warmer)"),
    ("The hut is at ", "300 m [about 980 ft lower]"),
  )
  expect report("{before}{phrase}.") == """
    ms:1:{before.size + 1}: not checked: {phrase}
      the two seem to measure different things

    """
}

test "a comparison that's for both measurements is judged" {
  expect report("The camp is 300 m higher (1,000 ft higher).")
    == "ms:1:13: ok: 300 m higher (1,000 ft higher)\n  it agrees: converts to 1,000 ft\n"
  expect report("The camp is 250 m (520 ft) higher.")
    == "ms:1:13: wrong: 250 m (520 ft)\n  it doesn't agree: suggest 820 ft\n"
  expect report("It was 2 °C, or 3.6 °F warmer.")
    == "ms:1:8: ok: 2 °C, or 3.6 °F warmer\n  as a change, it agrees: converts to 3.6 °F\n"
  expect report("The trail is 12 miles (25 km long).")
    == "ms:1:14: wrong: 12 miles (25 km long)\n  it doesn't agree: suggest 19 km\n"
}

const comparatives = word_list("warmer cooler colder hotter higher lower")

test "a comparison in brackets is only a conversion of the same comparison" {
  (first, second) = each(("300 m", "980 ft"), ("2–3 °C", "4–5 °F"))
  word = each(comparatives)
  (opening, closing) = each((" (", ")"), (" [about ", "]"))
  for own in ["", " long"] + comparatives.flat_map(own => [" {own}", "-{own}"]) {
    text = "{first}{own}{opening}{second} {word}{closing}"
    expect found_in(text)
      == if own.ends_with(word) { "{first} = {second}" } else { "{text}: different_things" }
  }

  // Each measurement in the brackets stands by itself.
  text = "{first}{opening}{second}; {second} {word.upper_ascii()}{closing}"
  expect found_in(text) == "{first} = {second}; {text}: different_things"
}

test "a comparison in brackets is the reason, even if they hold no conversion anyway" {
  inside = each("50 m @", "5 kg @", "50–60 ft @", "50 ft @ than the hut")
  text = "300 m ({inside.replace("@", each(comparatives))})"
  expect found_in(text) == "{text}: different_things"
}

test "a comparison anywhere else is for both measurements" {
  form = each("# @ ($)", "# ($) @", "#, or $ @.", "(#, or $ @)", "#/$ @", "[#/$ @]")
  text = form.replace("#", "2 °C").replace("$", "3.6 °F").replace("@", each(comparatives))
  expect found_in(text) == "2 °C = 3.6 °F"
}

test "a pair with one known unit is listed, however the other side is written" {
  phrase = each(
    `178 cm (5'10")`,
    "500 g (about 2 mugs)",
    "10 km (two leagues)",
    "3×10⁸ m/s (670 million mph)",
    "³\u{2044}₄ inch (19 mm)",
    "a hundred miles (160 km)",
  )
  expect found_in("It was {phrase} or so.") == "{phrase}: unreadable"
}
