// However a number is spelled, its pair is judged on all of it or not at all.
import ./samples { only_finding }
import ./styles { Small, Style, words }

table Spelling    | is_judged: Bool {
  plain           | true
  signed          | true
  signed_hundreds | true
  signed_range    | true
  below_zero      | false
  above_zero      | false
  range_from_zero | false
  shared_hundred  | false
  last_hundred    | true
  both_hundreds   | true
  thousands       | false
  millions        | false
}

type Miss = Int where -2 <= it <= 2

// Returns what the author writes, and the values that it means.
fn spell(spelling: Spelling, style: Style, a: Small, b: Small) -> (Text, List<Int>) {
  minus = style.one_of(["minus", "negative", "Minus"]) + style.gap()
  degrees = style.one_of(["", " degrees", "°", " °C", " Celsius degrees", "-odd degrees", " or so"])
  zero = if style.in_words { "zero" } else { "0" }
  to = style.one_of([" to ", " or ", " and ", "–"])
  comma = style.one_of([", ", " ", " and "])
  (low, high) = (min(a, b), max(a, b))
  match spelling {
    :plain => (style.number(a), [a])
    :signed => (minus + style.number(a), [-a])
    :signed_hundreds => ("{minus}{words(a)} hundred thousand", [-a * 100_000])
    :signed_range => ("{minus}{style.number(a)} to {minus}{style.number(b)}", [-a, -b])
    :below_zero => (["{style.number(a)}{degrees}", "below", zero].join(style.gap()), [-a])
    :above_zero => (["{style.number(a)}{degrees}", "above", zero].join(style.gap()), [a])
    :range_from_zero => ("{style.number(a)} to {style.number(b)}{degrees} below {zero}", [-a, -b])
    :shared_hundred if low < high =>
      ("{style.number(low)}{to}{words(high)} hundred", [low * 100, high * 100])
    :shared_hundred => ("one{to}two hundred", [100, 200])
    :last_hundred => ("{style.number(high)}{to}{words(low)} hundred", [high, low * 100])
    :both_hundreds => ("{words(a)} hundred to {words(b)} hundred", [a * 100, b * 100])
    :thousands => ("{words(a)} thousand{comma}{words(b)} hundred", [a * 1000 + b * 100])
    :millions =>
      ("{style.number(a)} million{comma}{style.number(b)} thousand", [a * 1_000_000 + b * 1000])
  }
}

fn digits(values: [Int]) -> Text { values.map(value => "{value}").join(" to ") }

test "a pair is shown whole, and is judged as it would be in digits or else not checked" (
  spelling: Spelling,
  style: Style,
  a: Small,
  b: Small,
  miss: Miss,
) {
  (written, values) = spell(spelling, style, a, b)
  other = "{digits(values.map(value => value * 9 / 5 + 32 + miss))} °F"

  // "Twenty–one hundred" also spells 2,100, so there's no telling that it's a range.
  is_ambiguous = spelling == :last_hundred and written.contains("ty–") and min(a, b) < 10
  is_judged = spelling.is_judged and not is_ambiguous
  for form in ["@ °C ({other})", "{other} (@ °C)"] {
    phrase = form.replace("@", written)
    finding = only_finding("It was {phrase} outside.")
    in_digits = only_finding("It was {form.replace("@", digits(values))} outside.")
    expect finding.phrase == phrase
    expect finding.status == if is_judged { in_digits.status } else { :unchecked }
  }
}

test "a range that also spells one number isn't checked" {
  expect only_finding("It was twenty–one hundred °C (68 to 212 °F) outside.").status == :unchecked
}
