import ./samples { sample_table }

// The measurement that `text` ends with.
fn last_in(text: Str) -> Text {
  passage = Passage(text)
  table = sample_table()
  found = ending_at(passage, table, passage.tokens.size) else return "none"
  if tails.is_tail(found, passage, table) { return "a tail" }
  passage.excerpt(found.start, found.end)
}

test "a measurement is a numeral and a unit" {
  measurement = each(
    "12 miles",
    "12-mile",
    "19km",
    "-40 °C",
    "twenty-five feet",
    "93 million miles",
    "2½ miles",
    "1/2 inch",
    "1 1/2 inches",
    "5 ft 10 in",
    "5 ft. 10 in.",
    "5 feet, 10 inches",
    "5-foot-10-inch",
    "5 ft-10 in",
    "1 m 78 cm",
  )
  expect last_in("it was {measurement}") == measurement
  expect last_in(each("12", "miles", "12 long miles", "1,5 km", "2⅕ miles", "10² m")) == "none"
}

test "the tail of a longer quantity isn't whole" {
  expect last_in(
    each(
      "3/5 inch",
      "1 3/5 inches",
      "1 000 m",
      "1e3 m",
      "1e-3 m",
      "1.5 × 10^8 km",
      "10^-3 m",
      "20 ± 2 °C",
      "5 ft 14 in",
      "5 ft. 14 in.",
      "5 feet, 14 inches",
      "5 feet and 10 inches",
      "5-foot-14-inch",
      "5' 10 in",
      "1 m 178 cm",
      "one point five miles",
      "two hundred and five miles",
      "a hundred five miles",
      "two thousand five hundred feet",
      "1:50 m",
      "A4 m",
    )
  ) == "a tail"
}

test "other numbers nearby don't matter" {
  before = each(
    "In 1990",
    "in 2020 by",
    "in 2020 to",
    "Route 66 runs",
    "Day 3:",
    "page 3.",
    "5 kg and",
    "10 miles,",
    "far--",
  )
  expect last_in("{before} 12 miles") == "12 miles"
}

test "a range is one measurement" {
  range = each(
    "10–12 miles",
    "10 - 12 miles",
    "ten to twelve miles",
    "-5 to -2 °C",
    "10 and 12 km",
    "10 °C to 12 °C",
    "10°–12°C",
    "10- to 12-mile",
    "10-to-12-mile",
    "2 million or 3 million miles",
  )
  expect last_in("it was {range}") == range
  expect starting_at(Passage(range), sample_table(), 0)?.numerals.size == 2
}

test "numbers that may not be a range aren't read as one" {
  expect last_in(each("2 to 3 million miles", "2 × 5 kg", "3 by 4 m", "5 ft-14 in")) == "a tail"
}
