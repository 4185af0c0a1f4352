// A negative number is never judged as a positive one, however its sign is written, and a dash that
// may not be a sign never makes a right pair wrong.
import ./findings
import ./judging { Status }
import ./samples { sample_table }
import ./styles { Small }
import ./tokens { word_list }
import ./units { Table }

fn statuses(text: Str, table: Table) -> List<Status> {
  findings.check(text, table).map(finding => finding.status)
}

// Five degrees Celsius are nine Fahrenheit, so this is exact.
fn in_fahrenheit(fives: Int) -> Text { "{9 * fives + 32}.0 °F" }

const dashes = word_list("- ‐ ‑ ‒ – − ﹣ － -\u{2060} –\u{2060}")
const leads = word_list(`( [ { < > ≤ ≥ ~ ≈ = : ; , / | * _ # @ & " ' “ ‘ „ « ‹ … ... c. → ! ?`)

test "a dash in front of a temperature is its sign, or else the pair isn't checked" (
  fives: Small,
  dash: u8,
) {
  table = sample_table()

  // A long dash is only drawn after a space, since it's punctuation in "cold,—20 °C".
  signs = leads.map(lead => lead + dashes[Int(dash) % dashes.size]) + dashes + word_list("— ― --")
  misread = signs.filter(sign => {
    first = "It was {sign}{5 * fives}.0 °C"
    right = statuses("{first} ({in_fahrenheit(-fives)}) outside.", table)
    unsigned = statuses("{first} ({in_fahrenheit(fives)}) outside.", table)
    (right + unsigned) is not [:ok, :wrong] | [:unchecked, :unchecked]
  })

  expect misread == []
}

test "a temperature that's put below zero after its pair isn't checked" (fives: Small) {
  table = sample_table()
  (first, second) = ("{5 * fives} °C", in_fahrenheit(each(fives, -fives)))
  pairs = ["{first} ({second})", "{first} [{second}]", "{first}, or {second},", "{first}/{second}"]
  endings = ["below", "below zero", "under 0", "beneath the zero mark", "subzero", "of frost"]
  texts = endings.flat_map(ending => pairs.map(pair => "It was {pair} {ending}."))
  expect texts.filter(text => statuses(text, table) != [:unchecked]) == []
}

// The ways to write a pair, where # is the first measurement and $ is the second.
const forms = ["# ($)", "# [about $]", "#, or $."]

// "−" isn't here, since it's a sign even with a space after it.
const spaced_dashes = word_list("- ‐ ‑ ‒ – ﹣ － — ― --").map(dash => dash + " ")

test "a length that's right under either sign is never wrong, and any other always is" (
  inches: Small,
  is_range: Bool,
  form: u8,
) {
  table = sample_table()
  (first_end, second_end) = if is_range { (" to 100.0", " to 254.0") } else { ("", "") }
  hundredths = 254 * inches
  right = "{hundredths / 100}.{(hundredths % 100).zero_pad(2)}"
  signs = dashes + ["− ", "minus ", "Minus-", "negative "]
  for lead in ["", "The shelf is ", "Step one:\n"] {
    for mark in signs + spaced_dashes {
      pair = forms[Int(form) % forms.size].replace("#", "{mark}{inches}.0{first_end} inches")
      text = [right, "-{right}", "999.9", "-999.9"]
        .map(second => lead + pair.replace("$", "{second}{second_end} cm"))
        .join("\n\n")
      found = findings.check(text, table)
      expect found.map(finding => finding.status)
        == if signs.has(mark) {
          [:unchecked, :ok, :wrong, :wrong]
        } else {
          [:ok, :unchecked, :wrong, :wrong]
        }

      shown = mark.replace("\u{2060}", "")  // No phrase shows a word joiner.
      expect found.all(finding => finding.status != :unchecked or finding.phrase.starts_with(shown))
    }
  }
}

test "a space after its sign never makes a temperature wrong, or hides one that's wrong anyway" (
  fives: Small,
  dash: u8,
) {
  table = sample_table()
  mark = spaced_dashes[Int(dash) % spaced_dashes.size]
  for lead in ["It was", "The temperature was", "a rise of", "It fell by", "It hit"] {
    for ending in ["", " outside", " warmer"] {
      for second in [9 * fives + 32, 9 * fives, -9 * fives + 32, -9 * fives, 999] {
        text = "{lead} @{5 * fives}.0 °C ({second}.0 °F){ending}."
        [signed] = statuses(text.replace("@", "-"), table) else panic("one pair")
        [spaced] = statuses(text.replace("@", mark), table) else panic("one pair")
        expect spaced != if signed == :wrong { :unchecked } else { :wrong }
      }
    }
  }
}
