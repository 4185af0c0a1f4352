// "A, or B" is a conversion wherever its clause ends after B, and nowhere else.
import ./samples { report }

fn wrong(place: Str, phrase: Str, suggestion: Str) -> Text {
  "ms:{place}: wrong: {phrase}\n  it doesn't agree: suggest {suggestion}\n"
}

test "an abbreviation's period can end the sentence" {
  expect report("Use 225 g, or 12 oz. Mix well.") == wrong("1:5", "225 g, or 12 oz.", "7.9 oz.")
  expect report("It is 30 m, or 150 ft. The next is longer.")
    == wrong("1:7", "30 m, or 150 ft.", "100 ft.")
  expect report("Use 225 g, or 8 oz. Mix well.")
    == "ms:1:5: ok: 225 g, or 8 oz.\n  it agrees: converts to 7.9 oz.\n"
}

test "other punctuation can end the clause" {
  (before, after) = each(
    ("It is ", ", half of it uphill."),
    ("It is ", ", one of the longest."),
    ("He said ‘it is ", "’."),
    ("It is ", " – a long way."),
    ("It is ", "--a long way."),
    ("It is ", ": a long way."),
    ("It is far [", "]."),
    ("It is ", "…"),
  )
  expect report("{before}12 miles, or 25 km{after}")
    == wrong("1:{before.char_count() + 1}", "12 miles, or 25 km", "19 km")
}

test "so can the next item of a list" {
  expect report("- Trail: 12 miles, or 25 km\n- River: 5 miles, or 27 km\n")
    == wrong("1:10", "12 miles, or 25 km", "19 km") + wrong("2:10", "5 miles, or 27 km", "8.0 km")
}

test "a clause that goes on has no pair" {
  text = each(
    "Use 225 g, or 12 oz. of butter.",
    "It is 12 miles, or 25 km – 30 km by road.",
    "It is 12 miles, or 25 km, 300 m of it steep.",
    "It is 12 miles, or 25 km if you go by road.",
  )
  expect report(text) == ""
}
