// Each test has a word that's in one list and not in another, so merging the lists would fail it.
import ./samples { brief, longer_quantity, unchecked, verdicts }

const unreadable = "it has a number, a unit or a wording that isn't recognized"
const as_change = "ok, as a change, it agrees: converts to 18 °F"

test "'around' hedges a conversion, but leaves a temperature's sense open" {
  expect brief("It is 12 miles (around 25 km).") == "wrong: suggest 19 km"
  expect verdicts("It fell about 10 °C (18 °F).") == as_change
  expect brief("It fell around 10 °C (18 °F).")
    == "unclear: suggest 50 °F; as a change, it agrees: converts to 18 °F"
}

test "'just' hedges a sum's term, but not a conversion" {
  sum = "1 cup plus just 2 tbsp (266 ml)"
  expect brief("Add {sum}.") == unchecked(sum, longer_quantity)
  expect brief("It is 12 miles (just 25 km).") == unchecked("12 miles (just 25 km)", unreadable)
}

test "'greater' makes a temperature a change, but isn't read in brackets" {
  expect verdicts("It was 10 °C (18 °F) greater.") == as_change
  phrase = "3,000 m (500 ft greater)"
  expect brief("It is {phrase}.") == unchecked(phrase, unreadable)
}
