// Compares the whole checker, from text to finding, with a model that's written from the spec.
import ./findings { Finding, Status }
import ./samples { sample_table }
import ./tokens

// A value of x in the first unit is (x × times + plus) / over in the second. These come from the
// units' definitions, and not from units.txt.
table Case     | lead: Str      | from: Str | to: Str  | times: Int | plus: Int | over: Int {
  distance     | "ran"          | "miles"   | "km"     | 1_609_344  | 0         | 1_000_000
  height       | "stood"        | "cm"      | "inches" | 100        | 0         | 254
  ties         | "grew"         | "cm"      | "mm"     | 10         | 0         | 1
  reading      | "a reading of" | "°C"      | "°F"     | 9          | 160       | 5
  reading_back | "a reading of" | "°F"      | "°C"     | 5          | -160      | 9
  kelvins      | "a reading of" | "K"       | "°F"     | 180        | -45_967   | 100
  change       | "a rise of"    | "°C"      | "°F"     | 9          | 0         | 5
  change_back  | "a rise of"    | "°F"      | "K"      | 5          | 0         | 9
}

type Decimals = Int where 0 <= it <= 3
type Miss = Int where -12 <= it <= 12

// The model's numbers are whole ten-thousandths.
const one = 10_000

fn written(count: Int, decimals: Decimals) -> Text {
  unit = 10.pow(decimals)
  sign = if count < 0 { "-" } else { "" }
  fraction = if decimals == 0 { "" } else { ".{(count.abs() % unit).zero_pad(decimals)}" }
  "{sign}{(count.abs() / unit).with_commas()}{fraction}"
}

// The lowest and highest values that round to a written number.
fn interval(case: Case, count: Int, decimals: Decimals, strict_zeros: Bool) -> (Int, Int) {
  value = count * one / 10.pow(decimals)
  var step = one / 10.pow(decimals)
  if decimals == 0 and count != 0 and not strict_zeros {
    least_count = if case.lead.starts_with("a ") { 10 } else { 1 }
    while value % (step * 10) == 0 and value.abs() / (step * 10) >= least_count { step *= 10 }
  }

  (value - step / 2, value + step / 2)
}

// The second figure is drawn close to the truth, where verdicts are hardest.
fn near_truth(case: Case, count: Int, decimals: Decimals, second_decimals: Decimals) -> Int {
  scale = 10.pow(decimals)
  (count * case.times + case.plus * scale) * 10.pow(second_decimals) / (case.over * scale)
}

fn are_apart(case: Case, first: (Int, Int), second: (Int, Int)) -> Bool {
  first.1 * case.times + case.plus * one < second.0 * case.over
    or first.0 * case.times + case.plus * one > second.1 * case.over
}

fn only_finding(case: Case, first: Str, second: Str, strict_zeros: Bool) -> Finding {
  text = "{case.lead} {first} {case.from} ({second})"
  [finding] = findings.check(text, sample_table(), strict_zeros) else panic("one pair: {text}")
  finding
}

test "a pair is wrong exactly when its intervals don't overlap, and its suggestion passes" (
  case: Case,
  count: i16,
  decimals: Decimals,
  second_decimals: Decimals,
  miss: Miss,
  strict_zeros: Bool,
) {
  second_count = near_truth(case, count, decimals, second_decimals) + miss
  is_apart = are_apart(
    case,
    interval(case, count, decimals, strict_zeros),
    interval(case, second_count, second_decimals, strict_zeros),
  )

  first = written(count, decimals)
  finding =
    only_finding(case, first, "{written(second_count, second_decimals)} {case.to}", strict_zeros)
  expect finding.status == if is_apart { :wrong } else { :ok }
  if is_apart {
    (_, some(suggestion)) = finding.details[0].cut_text("suggest ") else panic("a suggestion")
    expect only_finding(case, first, suggestion, strict_zeros).status == :ok
  }
}

const leads =
  tokens.word_list("at to from above below hit hits hitting reach reaches reached reaching")

test "after a leading word alone, a pair is a reading unless it's only right as a change" (
  is_change: Bool,
  count: i16,
  decimals: Decimals,
  miss: Miss,
  is_hedged: Bool,
) {
  second_count =
    near_truth(if is_change { :change } else { :reading }, count, decimals, decimals) + miss
  first = interval(:reading, count, decimals, strict_zeros: false)
  second = interval(:reading, second_count, decimals, strict_zeros: false)
  expected: Status = if not are_apart(:reading, first, second) {
    :ok
  } else if not are_apart(:change, first, second) {
    :unclear
  } else {
    :wrong
  }

  pair = "{written(count, decimals)} °C ({written(second_count, decimals)} °F)"
  hedge = if is_hedged { "about " } else { "" }
  text = leads.map(lead => "We saw it {lead} {hedge}{pair}.").join("\n\n")
  found = findings.check(text, sample_table())
  expect found.map(finding => finding.status) == List.filled(leads.size, expected)
  expect found.all(finding => finding.details.size == if expected == :unclear { 3 } else { 1 })
}

const pieces = tokens.word_list("""
  12 0 1,000 .5 2½ 1990 twenty five hundred million minus - − + ± / ( ) [ ] , . ; ° °C °F miles km in
  to and or by of at rise about as much warmer below zero a
  """)

test "no jumble of the words that matter makes it panic" (picks: List<(u8, Bool)>, at: u8) {
  var words = picks.map(
    ((pick, is_spaced)) => pieces[Int(pick) % pieces.size] + if is_spaced { " " } else { "" }
  )
  words.insert(Int(at) % (words.size + 1), " 10 °C (18 °F) ")
  text = words.join("")
  for finding in findings.check(text, sample_table()) {
    from_column = text.char_list()[finding.position.column - 1..].map(letter => "{letter}").join("")
    expect from_column.replace("  ", " ").starts_with(finding.phrase)
  }
}
