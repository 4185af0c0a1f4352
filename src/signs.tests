// A negative number is never judged as a positive one, however its sign is written.
import ./findings { Status }
import ./samples { sample_table }
import ./styles { Small }
import ./tokens { word_list }
import ./units { Table }

fn statuses(text: Str, table: Table) -> List<Status> {
  findings.check(text, table).map(finding => finding.status)
}

// Five degrees Celsius are nine Fahrenheit, so this is exact.
fn in_fahrenheit(fives: Int) -> Text { "{9 * fives + 32}.0 °F" }

const dashes = word_list("- ‐ ‑ ‒ – − ﹣ － -\u{2060} –\u{2060}")
const leads = word_list(`( [ { < > ≤ ≥ ~ ≈ = : ; , / | * _ # @ & " ' “ ‘ „ « ‹ … ... c. → ! ?`)

test "a dash in front of a temperature is its sign, or else the pair isn't checked" (
  fives: Small,
  dash: u8,
) {
  table = sample_table()

  // A long dash is only drawn after a space, since it's punctuation in "cold,—20 °C".
  signs = leads.map(lead => lead + dashes[Int(dash) % dashes.size]) + dashes + word_list("— ― --")
  misread = signs.filter(sign => {
    first = "It was {sign}{5 * fives}.0 °C"
    right = statuses("{first} ({in_fahrenheit(-fives)}) outside.", table)
    unsigned = statuses("{first} ({in_fahrenheit(fives)}) outside.", table)
    (right + unsigned) is not [:ok, :wrong] | [:unchecked, :unchecked]
  })

  expect misread == []
}

test "a temperature that's put below zero after its pair isn't checked" (fives: Small) {
  table = sample_table()
  (first, second) = ("{5 * fives} °C", in_fahrenheit(each(fives, -fives)))
  pairs = ["{first} ({second})", "{first} [{second}]", "{first}, or {second},", "{first}/{second}"]
  endings = ["below", "below zero", "under 0", "beneath the zero mark", "subzero", "of frost"]
  texts = endings.flat_map(ending => pairs.map(pair => "It was {pair} {ending}."))
  expect texts.filter(text => statuses(text, table) != [:unchecked]) == []
}
