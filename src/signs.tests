// A negative number is never judged as a positive one, however its sign is written, and a dash that
// may not be a sign never makes a right pair wrong.
import ./findings
import ./judging { Status }
import ./samples { entry, longer_quantity, report, sample_table, verdicts }
import ./styles { Small }
import ./tokens { word_list }
import ./units { Table }

test "a sign can be joined to its number by a hyphen" {
  expect report("It was minus-20 °C (-4 °F) outside.")
    == "ms:1:8: ok: minus-20 °C (-4 °F)\n  as a reading, it agrees: converts to -4.0 °F\n"
  expect report("It was negative-30 °C (minus-22 °F) outside.")
    == "ms:1:8: ok: negative-30 °C (minus-22 °F)\n  as a reading, it agrees: converts to -22 °F\n"
  expect report("It was minus-20 °C (68 °F) outside.")
    == "ms:1:8: wrong: minus-20 °C (68 °F)\n  as a reading, it doesn't agree: suggest -4.0 °F\n"
}

test "an ordinal isn't a weight, and a negative isn't positive" {
  expect verdicts("He finished 1st (70 kg).").starts_with("unchecked")
  expect verdicts("at negative 5 °C (23 °F)").starts_with("ok")
}

test "a minus sign is read whichever dash it is, and whatever punctuation leads up to it" {
  first = each("\u{2012}20", "\u{ff0d}20", "-\u{2060}20", "…-20", "«-20", "|-20", "≤-20")
  expect verdicts("It was {first} °C (-4 °F) outside.")
    == "ok, as a reading, it agrees: converts to -4.0 °F"
}

test "the 'minus' in 'plus or minus' isn't a sign, with or without hyphens" {
  lead = each("plus or minus ", "plus or minus-", "plus-or-minus ", "plus-or-minus-")
  expect verdicts("{lead}2 °C (3.6 °F)") == "ok, as a change, it agrees: converts to 3.6 °F"
}

test "a temperature isn't judged without its sign" {
  after = each("under zero", "under 0", "below-zero")
  expect report("It was 20 °F (-29 °C) {after}.")
    == entry("1:8", "not checked", "20 °F (-29 °C)", [longer_quantity])
  expect verdicts("at -10–-5 °C (23 °F)") == "unchecked, one is a range and the other isn't"
  expect verdicts("at -10–-5 °C (14–23 °F)") == "ok, as a reading, it agrees: converts to 14–23 °F"
}

test "a temperature isn't judged without the words after it that give its sign" {
  expect report("It was 20 °F, or -29 °C, below zero.")
    == entry("1:8", "not checked", "20 °F, or -29 °C", [longer_quantity])
  after = each("below", "beneath zero", "below the zero mark", "sub-zero", "of frost")
  expect report("It was 20 °F (-29 °C) {after}.")
    == entry("1:8", "not checked", "20 °F (-29 °C)", [longer_quantity])
  expect verdicts(each("The lake lay 12 miles (25 km) below.", "a 12-mile (25 km) sub-zero trek"))
    .starts_with("wrong")
}

test "a pair isn't checked if the dash before it may be a minus sign" {
  expect report("It was —20 °C (-4 °F).")
    == entry("1:8", "not checked", "—20 °C (-4 °F)", [longer_quantity])
  expect report("It was --430 m (-1,410 ft).")
    == entry("1:8", "not checked", "--430 m (-1,410 ft)", [longer_quantity])
  expect report("It was c.-20 °C (68 °F).")
    == entry("1:10", "not checked", "-20 °C (68 °F)", [longer_quantity])

  // These dashes are only punctuation.
  expect verdicts("It was warm{each("—", "--", " – ", "”—")}20 °C (68 °F) outside.")
    .starts_with("ok")
  expect verdicts("We ran —12 miles (25 km).").starts_with("wrong")
}

test "a pair isn't checked if it depends on whether a dash or a word is a sign" {
  (before, phrase, after) = each(
    ("", "-2 oz (57 g)", " butter"),
    ("", "-2–3 oz (57–85 g)", " sugar"),
    ("The road ", "–12 miles (19 km)", "– is long."),
    ("We walked the total ", "minus 12 miles (19 km)", "."),
    ("It was ", "- 20 °C (-4 °F)", " outside."),
    ("The shore is at ", "– 430 m (-1,410 ft)", "."),
    ("The shore is at ", "-430 m (1,410 ft)", "."),
  )
  expect report("{before}{phrase}{after}") == """
    ms:1:{before.char_count() + 1}: not checked: {phrase}
      it depends on whether the first figure has a minus sign

    """
}

test "any other pair with a dash is judged" {
  expect report("-2 oz (75 g) butter")
    == "ms:1:1: wrong: -2 oz (75 g)\n  it doesn't agree: suggest -57 g\n"
  expect report("- 2 oz (57 g) sugar") == "ms:1:3: ok: 2 oz (57 g)\n  it agrees: converts to 57 g\n"
  expect report("- 2 oz (75 g) flour")
    == "ms:1:3: wrong: 2 oz (75 g)\n  it doesn't agree: suggest 57 g\n"
  expect report("It was -20 °C (68 °F) outside.")
    == "ms:1:8: wrong: -20 °C (68 °F)\n  as a reading, it doesn't agree: suggest -4.0 °F\n"
  expect report("It was 20 °C (-4 °F) outside.")
    == "ms:1:8: wrong: 20 °C (-4 °F)\n  as a reading, it doesn't agree: suggest 68 °F\n"
  expect report("The shore is at -430 m (-1,410 ft).")
    == "ms:1:17: ok: -430 m (-1,410 ft)\n  it agrees: converts to -1,410 ft\n"

  // Only the first number's sign is in doubt, and only if nothing else gives it one.
  text = each(
    "2 oz (-57 g)",
    "-2 to -3 oz (57 to 85 g)",
    "2 to -3 oz (57 to 85 g)",
    "- 2 to 3 oz (-57 to -85 g)",
    "- -20 °C (68 °F)",
    "- +20 °C (-4 °F)",
    "+/- 2 °C (28.4 °F)",
  )
  expect verdicts(text).starts_with("wrong")
}

fn statuses(text: Str, table: Table) -> List<Status> {
  findings.check(text, table).map(finding => finding.status)
}

// A temperature is drawn as so many steps of 5 °C, which is 9 °F, so that this is exact.
fn in_fahrenheit(steps: Int) -> Text { "{9 * steps + 32}.0 °F" }

const dashes = word_list("- ‐ ‑ ‒ – − ﹣ － -\u{2060} –\u{2060}")
const leads = word_list(`( [ { < > ≤ ≥ ~ ≈ = : ; , / | * _ # @ & " ' “ ‘ „ « ‹ … ... c. → ! ?`)

test "a dash in front of a temperature is its sign, or else the pair isn't checked" (
  steps: Small,
  dash: u8,
) {
  table = sample_table()

  // A long dash is only drawn after a space, since it's punctuation in "cold,—20 °C".
  signs = leads.map(lead => lead + dashes[Int(dash) % dashes.size]) + dashes + word_list("— ― --")
  misread = signs.filter(sign => {
    first = "It was {sign}{5 * steps}.0 °C"
    right = statuses("{first} ({in_fahrenheit(-steps)}) outside.", table)
    unsigned = statuses("{first} ({in_fahrenheit(steps)}) outside.", table)
    (right + unsigned) is not [:ok, :wrong] | [:unchecked, :unchecked]
  })

  expect misread == []
}

test "a temperature that's put below zero after its pair isn't checked" (steps: Small) {
  table = sample_table()
  (first, second) = ("{5 * steps} °C", in_fahrenheit(each(steps, -steps)))
  pairs = ["{first} ({second})", "{first} [{second}]", "{first}, or {second},", "{first}/{second}"]
  endings = ["below", "below zero", "under 0", "beneath the zero mark", "subzero", "of frost"]
  texts = endings.flat_map(ending => pairs.map(pair => "It was {pair} {ending}."))
  expect texts.filter(text => statuses(text, table) != [:unchecked]) == []
}

// The ways to write a pair, where # is the first measurement and $ is the second.
const forms = ["# ($)", "# [about $]", "#, or $."]

// "−" isn't here, since it's a sign even with a space after it.
const spaced_dashes = word_list("- ‐ ‑ ‒ – ﹣ － — ― --").map(dash => dash + " ")

test "a length that's right under either sign is never wrong, and any other always is" (
  inches: Small,
  is_range: Bool,
  form: u8,
) {
  table = sample_table()
  (first_end, second_end) = if is_range { (" to 100.0", " to 254.0") } else { ("", "") }
  hundredths = 254 * inches
  right = "{hundredths / 100}.{(hundredths % 100).zero_pad(2)}"
  signs = dashes + ["− ", "minus ", "Minus-", "negative "]
  for lead in ["", "The shelf is ", "Step one:\n"] {
    for mark in signs + spaced_dashes {
      pair = forms[Int(form) % forms.size].replace("#", "{mark}{inches}.0{first_end} inches")
      text = [right, "-{right}", "999.9", "-999.9"]
        .map(second => lead + pair.replace("$", "{second}{second_end} cm"))
        .join("\n\n")
      found = findings.check(text, table)
      expect found.map(finding => finding.status)
        == if signs.has(mark) {
          [:unchecked, :ok, :wrong, :wrong]
        } else {
          [:ok, :unchecked, :wrong, :wrong]
        }

      shown = mark.replace("\u{2060}", "")  // No phrase shows a word joiner.
      expect found.all(finding => finding.status != :unchecked or finding.phrase.starts_with(shown))
    }
  }
}

test "a space after its sign never makes a temperature wrong, or hides one that's wrong anyway" (
  steps: Small,
  dash: u8,
) {
  table = sample_table()
  mark = spaced_dashes[Int(dash) % spaced_dashes.size]
  for lead in ["It was", "The temperature was", "a rise of", "It fell by", "It hit"] {
    for ending in ["", " outside", " warmer"] {
      for second in [9 * steps + 32, 9 * steps, -9 * steps + 32, -9 * steps, 999] {
        text = "{lead} @{5 * steps}.0 °C ({second}.0 °F){ending}."
        [signed] = statuses(text.replace("@", "-"), table) else panic("one pair")
        [spaced] = statuses(text.replace("@", mark), table) else panic("one pair")
        expect spaced != if signed == :wrong { :unchecked } else { :wrong }
      }
    }
  }
}
