// Compares the whole checker, from text to finding, with a model that's written from the spec.
import big { Integer }
import ./definitions { Kind, Unit }
import ./findings { Finding }
import ./judging { Status }
import ./samples { sample_table, units_named }
import ./tokens
import ./units { Table }

type Decimals = Int where 0 <= it <= 3
type Miss = Int where -12 <= it <= 12

// The model's values are whole numbers of 10^-24, which is finer than any suggestion.
fn ten_to(place: Int) -> Integer { Integer.from_int(10).pow(24 + place) }

fn quotient(top: Integer, bottom: Integer) -> Integer {
  (top.div_rem_truncated(bottom) else panic("nothing is divided by 0")).quotient
}

table Multiplier | zeros: Int {
  one            | 0
  thousand       | 3
  million        | 6
  billion        | 9
  trillion       | 12
}

// A number as it's written: 2.50 is 250 with two decimals.
data Number {
  count: Integer,
  decimals: Int,
  multiplier: Multiplier = :one,
  has_commas: Bool = true,
}

fn Number.value(self) -> Integer { @count.mul(ten_to(@multiplier.zeros - @decimals)) }

fn Number.text(self) -> Text {
  var digits = "{@count.abs()}".pad_start(@decimals + 1, '0')
  whole = digits.size - @decimals
  if @decimals > 0 { digits.insert(whole, ".") }
  for at in reverse 1..whole {
    if (@has_commas or whole > 4) and (whole - at) % 3 == 0 { digits.insert(at, ",") }
  }

  if @multiplier != :one { digits.add(" {@multiplier.name}") }
  if @count.negative { "-{digits}" } else { digits }
}

data Case { from: Unit, to: Unit, is_change: Bool, strict_zeros: Bool, in_fives: Bool = false }

// The place of a number's last significant digit.
fn Case.place_of(self, number: Number) -> Int {
  var place = number.multiplier.zeros - number.decimals
  if number.decimals > 0 or @strict_zeros { return place }
  always_counted = if @from.kind == :temperature { 2 } else { 1 }
  var digits = "{number.count.abs()}"
  while digits.ends_with("0") and digits.size > always_counted {
    _ = digits.pop()
    place += 1
  }

  place
}

// Where a value lies on the scale that all of its kind share.
fn Case.absolute(self, value: Integer, unit: Unit) -> Integer {
  value.mul_int(unit.size).add(ten_to(0).mul_int(if @is_change { 0 } else { unit.zero }))
}

// The lowest and highest values that round to a number, on that scale.
fn Case.interval(self, number: Number, unit: Unit) -> (Integer, Integer) {
  half = ten_to(@place_of(number) - 1).mul_int(5)
  (@absolute(number.value().sub(half), unit), @absolute(number.value().add(half), unit))
}

fn Case.agrees(self, first: Number, second: Number) -> Bool {
  (a, b) = (@interval(first, @from), @interval(second, @to))
  a.0.compare(b.1) <= 0 and b.0.compare(a.1) <= 0
}

// The conversion of `first` in steps of 10^`place`, to the nearest, with a tie away from zero.
fn Case.steps(self, first: Number, place: Int) -> Integer {
  exact = @absolute(first.value(), @from).sub(@absolute(Integer.from_int(0), @to))
  step = ten_to(place).mul_int(@to.size)
  quotient(exact.mul_int(2).add(step.mul_int(exact.sign())), step.mul_int(2))
}

// How a figure is written.
data Style { decimals: Decimals, multiplier: Multiplier = :one }

fn Style.number(self, count: Integer) -> Number {
  Number { count, decimals: @decimals, multiplier: @multiplier }
}

// The second figure is drawn close to the truth, where verdicts are hardest.
fn Case.near_truth(self, first: Number, style: Style, miss: Miss) -> Number {
  style.number(@steps(first, style.multiplier.zeros - style.decimals).add_int(miss))
}

// It's rounded where the author rounded, or as little finer as gives it two digits.
fn Case.suggestion(self, first: Number, second: Number) -> Number {
  var place = @place_of(second)
  if @steps(first, -24).is_zero() {
    place = min(place, 0)
  } else {
    while "{@steps(first, place).abs()}".size < 2 { place -= 1 }
  }

  decimals = second.multiplier.zeros - place
  count = @steps(first, place).mul(Integer.from_int(10).pow(max(-decimals, 0)))
  Number { ..second, count, decimals: max(decimals, 0), has_commas: second.text().contains(",") }
}

fn Case.label(self) -> Str {
  if @from.kind != :temperature {
    ""
  } else if @is_change {
    "as a change, "
  } else {
    "as a reading, "
  }
}

// A pair's figures. A pair of ranges has two ends.
data End { first: Number, second: Number }

fn Case.all_agree(self, ends: [End]) -> Bool { ends.all(end => @agrees(end.first, end.second)) }

// The nearest multiple of 5, if the exact conversion is 25 or more from zero and that passes.
fn Case.multiple_of_five(self, end: End) -> Number? {
  exact = @absolute(end.first.value(), @from).sub(@absolute(Integer.from_int(0), @to))
  five = ten_to(0).mul_int(5 * @to.size)
  below = quotient(exact.abs(), five)
  if below.sub_int(5).sign() < 0 { return none }
  is_past_half = exact.abs().sub(below.mul(five)).mul_int(2).compare(five) >= 0
  count = below.add_int(if is_past_half { 1 } else { 0 }).mul_int(5 * exact.sign())
  number = Number { count, decimals: 0, has_commas: end.second.text().contains(",") }
  if @agrees(end.first, number) { number } else { none }
}

fn Case.mended(self, ends: [End]) -> List<End> {
  takes_fives = @in_fives
    and not @all_agree(ends)
    and ends.all(end => end.second.decimals == 0 and end.second.multiplier == :one)
  ends.map(end => {
    multiple = if takes_fives { @multiple_of_five(end) } else { none }
    End { ..end, second: multiple else @suggestion(end.first, end.second) }
  })
}

table Joiner | text: Str {
  en_dash    | "–"
  hyphen     | "-"
  word_to    | " to "
  word_or    | " or "
  word_and   | " and "
}

// How a measurement is written. `name` picks one of its unit's names.
data Layout { joiner: Joiner, name: u8 }

// A range is "-10 to -5", and never "-10--5".
fn Layout.suited_to(self, numbers: [Number]) -> Layout {
  is_clash = @joiner is :en_dash | :hyphen and numbers is [_, last] and last.count.negative
  if is_clash { Layout { ..self, joiner: :word_to } } else { self }
}

fn Layout.write(self, numbers: [Number], unit: Unit) -> Text {
  joiner = @suited_to(numbers).joiner.text
  "{numbers.map(number => number.text()).join(joiner)} {unit.spelling(@name)}"
}

// Every two units that convert to each other.
const unit_pairs: List<(Unit, Unit)> = Unit.all.flat_map(
  from => Unit.all.filter(to => to.kind == from.kind and to != from).map(to => (from, to))
)

table Wording  | lead: Str {
  reading      | "a reading of"
  change       | "a rise of"
  leading_word | "We saw it hit"
  silent       | "The log said"
}

// The case in each sense that the report should show.
fn Wording.senses(self, case: Case, ends: [End]) -> List<Case> {
  (reading, change) = (Case { ..case, is_change: false }, Case { ..case, is_change: true })
  if case.from.kind != :temperature { return [reading] }
  match self {
    :reading => [reading]
    :change => [change]
    :leading_word if reading.all_agree(ends) or not change.all_agree(ends) => [reading]
    :leading_word | :silent => [reading, change]
  }
}

const unsettled = "the words around it don't settle whether it's a reading or a change"

// Whether a pair that isn't a temperature is only wrong by the minus sign of its first number.
fn Case.is_only_wrong_by_sign(self, ends: [End]) -> Bool {
  var unsigned = copy ends
  unsigned[0].first.count = ends[0].first.count.abs()
  @from.kind != :temperature and not @all_agree(ends) and @all_agree(unsigned)
}

// A range's two values, if both are whole and positive. No sign here is the word "minus".
fn whole_ends(numbers: [Number]) -> (Integer, Integer)? {
  [low, high] = numbers else return none
  if numbers.any(number => number.decimals > 0 or number.count.sign() <= 0) { return none }
  (quotient(low.value(), ten_to(0)), quotient(high.value(), ten_to(0)))
}

fn may_lack_digits(numbers: [Number], joiner: Joiner) -> Bool {
  (low, high) = whole_ends(numbers) else return false
  joiner is :en_dash | :hyphen | :word_or and "{high}".size < "{low}".size
}

fn may_lack_zeros(numbers: [Number]) -> Bool {
  (low, high) = whole_ends(numbers) else return false
  group = if "{high}".ends_with("000") { 1000 } else { 100 }
  "{high}".ends_with("00") and low.mul_int(group).compare(high) < 0
}

// Compares the checker's finding with the model's.
fn compare(case: Case, wording: Wording, ends: [End], layout: Layout, table: Table) {
  (firsts, seconds) = (ends.map(end => end.first), ends.map(end => end.second))
  phrase = "{layout.write(firsts, case.from)} ({layout.write(seconds, case.to)})"
  fives = units_named(if case.in_fives { [case.to.title] } else { [] }, table)
  [finding] = findings.check("{wording.lead} {phrase}", table, case.strict_zeros, fives)
    else panic("one pair: {phrase}")
  expect finding.phrase == phrase

  if case.is_only_wrong_by_sign(ends) {
    expect finding.status == :unchecked
    expect finding.details == ["it depends on whether the first figure has a minus sign"]
    return
  }

  senses = wording.senses(case, ends)
  first_ends_agree = wording.senses(case, ends[..1]).any(sense => sense.all_agree(ends[..1]))
  may_be_short = may_lack_digits(firsts, layout.joiner)
    or may_lack_digits(seconds, layout.joiner)
    or may_lack_zeros(firsts)
    or (may_lack_zeros(seconds) and not first_ends_agree)
  if may_be_short and not senses.any(sense => sense.all_agree(ends)) {
    expect finding.status == :unchecked
    expect finding.details == ["a range may be shortened"]
    return
  }

  passing: Status = if senses.size == 2 { :unclear } else { :ok }
  expect finding.status == if senses.any(sense => sense.all_agree(ends)) { passing } else { :wrong }

  var details: List<Text> = if senses.size == 2 { [unsettled] } else { [] }
  for sense in senses {
    result = if sense.all_agree(ends) {
      "it agrees: converts to"
    } else {
      "it doesn't agree: suggest"
    }

    suggested = layout.suited_to(seconds).write(sense.mended(ends).map(end => end.second), case.to)
    details.push("{sense.label()}{result} {suggested}")
  }

  if finding.status == :wrong and case.from.kind == :temperature {
    for (is_change, name) in [(false, "reading"), (true, "change")] {
      if Case { ..case, is_change }.all_agree(ends) {
        details.push("it would agree as a {name}: check which is meant")
      }
    }
  }

  expect finding.details == details
}

// One end of the first measurement, and how far the second is from its true conversion.
data Draw { count: i16, miss: Miss }

test "a pair is wrong exactly when its intervals don't overlap, and its suggestion passes" (
  low: Draw,
  high: Draw?,
  first_style: Style,
  second_style: Style,
  layout: Layout,
  is_change: Bool,
  strict_zeros: Bool,
  in_fives: Bool,
) {
  set_time_limit(120s)
  table = sample_table()
  draws: List<Draw> = if high is some(draw) { [low, draw] } else { [low] }
  for (from, to) in unit_pairs {
    case = Case { from, to, is_change, strict_zeros, in_fives }
    ends = draws.map(draw => {
      first = first_style.number(Integer.from_int(draw.count))
      End { first, second: case.near_truth(first, second_style, draw.miss) }
    })

    for wording in Wording.all {
      if from.kind != :temperature and wording != :change { continue }
      compare(case, wording, ends, layout, table)
      for sense in wording.senses(case, ends) {
        expect sense.all_agree(sense.mended(ends))
        compare(
          case,
          wording,
          sense.mended(ends),
          layout.suited_to(ends.map(end => end.second)),
          table,
        )
      }
    }
  }
}

// The test above seldom draws figures that agree, so here each end is right in some sense.
test "a temperature that's converted in either sense is reported as the model says" (
  low: (i16, Bool),
  high: (i16, Bool)?,
  style: Style,
  layout: Layout,
  strict_zeros: Bool,
) {
  table = sample_table()
  draws: List<(i16, Bool)> = if high is some(draw) { [low, draw] } else { [low] }
  for (from, to) in unit_pairs {
    if from.kind != :temperature { continue }
    case = Case { from, to, is_change: false, strict_zeros }
    ends = draws.map(((count, is_change)) => {
      first = style.number(Integer.from_int(count))
      End { first, second: Case { ..case, is_change }.near_truth(first, style, 0) }
    })

    for wording in Wording.all { compare(case, wording, ends, layout, table) }
  }
}

test "a pair whose first number has gained a minus sign is reported as the model says" (
  low: Draw,
  high: Draw?,
  style: Style,
  layout: Layout,
  strict_zeros: Bool,
  units: u16,
) {
  (from, to) = unit_pairs[Int(units) % unit_pairs.size]
  case = Case { from, to, is_change: false, strict_zeros }
  draws: List<Draw> = if high is some(draw) { [low, draw] } else { [low] }
  var ends = draws.map(draw => {
    first = style.number(Integer.from_int(draw.count).abs())
    End { first, second: case.near_truth(first, style, draw.miss / 6) }
  })

  ends[0].first.count = ends[0].first.count.mul_int(-1)
  compare(case, :reading, ends, layout, sample_table())
}

// The first test seldom draws a second figure that takes fives, or a conversion that's near 25.
test "a whole number is suggested in fives as the model says, and that passes" (
  low: (i8, Miss),
  high: (i8, Miss)?,
  decimals: Decimals,
  layout: Layout,
  strict_zeros: Bool,
) {
  set_time_limit(120s)
  table = sample_table()
  draws: List<(i8, Miss)> = if high is some(draw) { [low, draw] } else { [low] }
  for (from, to) in unit_pairs {
    case = Case { from, to, is_change: false, strict_zeros, in_fives: true }
    ends = draws.map(((count, miss)) => {
      first = Number { count: Integer.from_int(count), decimals }
      mistaken = Number { ..first, count: first.count.add_int(miss) }
      End { first, second: case.near_truth(mistaken, Style { decimals: 0 }, miss) }
    })

    for wording in Wording.all {
      if from.kind != :temperature and wording != :change { continue }
      compare(case, wording, ends, layout, table)
      for sense in wording.senses(case, ends) {
        expect sense.all_agree(sense.mended(ends))
        compare(case, wording, sense.mended(ends), layout, table)
      }
    }
  }
}

const leads =
  tokens.word_list("at to from above below hit hits hitting reach reaches reached reaching")

test "after a leading word alone, a pair is a reading unless it's only right as a change" (
  is_change: Bool,
  count: i16,
  decimals: Decimals,
  miss: Miss,
  is_hedged: Bool,
) {
  meant = Case { from: :celsius, to: :fahrenheit, is_change, strict_zeros: false }
  first = Number { count: Integer.from_int(count), decimals }
  second = meant.near_truth(first, Style { decimals }, miss)
  expected: Status = if Case { ..meant, is_change: false }.agrees(first, second) {
    :ok
  } else if Case { ..meant, is_change: true }.agrees(first, second) {
    :unclear
  } else {
    :wrong
  }

  pair = "{first.text()} °C ({second.text()} °F)"
  hedge = if is_hedged { "about " } else { "" }
  text = leads.map(lead => "We saw it {lead} {hedge}{pair}.").join("\n\n")
  found = findings.check(text, sample_table())
  expect found.map(finding => finding.status) == List.filled(leads.size, expected)
  expect found.all(finding => finding.details.size == if expected == :unclear { 3 } else { 1 })
}

const pieces = tokens.word_list("""
  12 0 1,000 .5 2½ 1990 twenty five hundred million minus - − + ± / ( ) [ ] , . ; ° °C °F miles km in
  to and or by of at rise about as much warmer below zero a 1/2 ½ 3 ft 2 lb oz
  """)

test "no jumble of the words that matter makes it panic" (picks: List<(u8, Bool)>, at: u8) {
  var words = picks.map(
    ((pick, is_spaced)) => pieces[Int(pick) % pieces.size] + if is_spaced { " " } else { "" }
  )
  words.insert(Int(at) % (words.size + 1), " 10 °C (18 °F) ")
  text = words.join("")
  for finding in findings.check(text, sample_table()) {
    from_column = text.char_list()[finding.position.column - 1..].map(letter => "{letter}").join("")
    expect from_column.replace("  ", " ").starts_with(finding.phrase)
  }
}

test "--fives changes nothing in a jumble but what's suggested" (picks: List<u8>, at: u8) {
  var words = picks.map(pick => pieces[Int(pick) % pieces.size])
  words.insert(
    Int(at) % (words.size + 1),
    each("82 °F (62 °C)", "82 °F (45 °C)", "23 miles (35 km)"),
  )
  table = sample_table()
  reports = [units_named([], table), units_named(["°C", "°F", "km", "in", "oz"], table)].map(
    fives => findings.check(words.join(" "), table, fives: fives).map(finding => Finding {
      ..finding,
      details: finding.details.map(line => "{line.cut_text("suggest").0}"),
    })
  )
  expect reports[0] == reports[1]
}
