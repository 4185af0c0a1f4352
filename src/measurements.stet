// Reads a measurement, such as "12 miles", from a passage.
part mixed

import big { Integer }
import ./figure { Figure }
import ./fractions
import ./numerals { Numeral, Zeros }
import ./ratio { Ratio, is_above_zero }
import ./tails
import ./tokens { Passage }
import ./units { Table, Unit }

// It takes up the tokens from `start` up to `end`.
pub data Measurement {
  numerals: List<Numeral>,  // A range has two.
  joiner: Text,             // What's between a range's numerals, such as " to ".
  unit: Unit,
  unit_name: Text,
  first_part: FirstPart? = none,  // Only a mixed measurement has one.
  start: Int,
  name_start: Int,
  end: Int,
}

// The most tokens in a numeral and the hyphen after it, as in "minus-twenty-five hundred
// thousand-".
const most_number_tokens = 8

pub fn starting_at(passage: Passage, table: Table, start: Int) -> Measurement? {
  if range_at(passage, table, start) is some(range) { return range }
  single = try single_at(passage, table, start)
  mixed_from(single, passage, table) else single
}

fn single_at(passage: Passage, table: Table, start: Int) -> Measurement? {
  (numeral, after) = try numerals.read_with_fraction(passage, start)
  with_its_unit(passage, table, numeral, start, after)
}

// The numeral takes up the tokens from `start` up to `after`.
fn with_its_unit(
  passage: Passage,
  table: Table,
  numeral: Numeral,
  start: Int,
  after: Int,
) -> Measurement? {
  name_start = passage.past_hyphen(after)
  (unit, end) = try table.read(passage, name_start)
  unit_name = passage.excerpt(name_start, end)
  Measurement { numerals: [numeral], joiner: "", unit, unit_name, start, name_start, end }
}

// Reads "10–12 miles", "10 °C to 12 °C", "10°–12°C" or "10- to 12-mile".
fn range_at(passage: Passage, table: Table, start: Int) -> Measurement? {
  // "0-1/2 inch" is a range, though "1-1/2 inch" isn't.
  (low, after) = try if passage.key(start) == "0" and passage.has_hyphen(start + 1) {
    numerals.read(passage, start)
  } else {
    numerals.read_with_fraction(passage, start)
  }

  with_unit = with_its_unit(passage, table, low, start, after)
  low_end = with_unit?.end else if passage.key(after) == "°" { after + 1 } else { after }
  (joiner, high_start) = try joiner_at(passage, low_end)
  high = try single_at(passage, table, high_start)
  if is_year(passage, start) and low.fraction is none { return none }
  if joiner == " and " and low_end == after and numerals.run_together(low, high.numerals[0]) {
    return none
  }

  if with_unit is some(first) and not first.unit.is_same_as(high.unit) { return none }

  // In "2 to 3 million" and "500 to 2 million", nothing says whether the first is in millions.
  // "Two to three hundred thousand" is read, so that it's reported as sharing its "hundred".
  range = Measurement { ..high, numerals: [low, high.numerals[0]], joiner, start }
  if low.multiplier != high.numerals[0].multiplier and not range.may_share_hundred() { return none }
  range
}

// Whether it has no fraction, and just one unit.
pub fn Measurement.is_plain(self) -> Bool {
  @first_part is none and @numerals.all(numeral => numeral.fraction is none)
}

// Whether this is the figure for the numeral at `at`, counted in `unit`.
pub spec fn Measurement.means(self, at: Int, figure: Figure, zeros: Zeros) -> Bool {
  first = @first_part else return @numerals[at].means(figure, zeros)
  @numerals[at].means_after(first.numeral.exact_whole_size() * first.size.value(), figure)
}

pub fn Measurement.figure(self, at: Int, zeros: Zeros) -> Figure {
  first = @first_part else return @numerals[at].figure(zeros)
  @numerals[at].figure_after(first.numeral.whole_size().mul(first.size))
}

// The numeral that it starts with.
pub fn Measurement.first_numeral(self) -> read Numeral {
  if @first_part is some(first) { first.numeral } else { @numerals[0] }
}

// What's left of it from each place where another quantity may start, as in "cut 2 1/2-inch slices"
// and "for 2 miles, 300 feet of it steep".
pub fn Measurement.from_later_starts(self, passage: Passage) -> List<Measurement> {
  claim if @is_plain() { result.is_empty() }
  claim every rest in result { rest.unit == @unit and rest.numerals.size == @numerals.size }

  if @is_plain() { return [] }
  number = @first_part?.last_start else numerals.past_sign(passage, @start)
  var starts = List<Int>()
  if @first_part is some(first) and (first.has_comma or has_spaced_fraction(passage, number)) {
    starts.push(number)
  }

  if has_spaced_fraction(passage, number + 1) { starts.push(number + 1) }
  starts.map(start => @rest_from(passage, start))
}

fn has_spaced_fraction(passage: Passage, at: Int) -> Bool {
  not passage.is_attached(at) and fractions.read(passage, at) is not none
}

fn Measurement.rest_from(self, passage: Passage, start: Int) -> Measurement {
  (numeral, _) = numerals.read_with_fraction(passage, start) else panic("a number starts here")
  var rest = Measurement { ..self, first_part: none, start }
  rest.numerals[0] = numeral
  rest
}

pub fn Measurement.may_share_hundred(self) -> Bool {
  @numerals is [first, last] and numerals.may_share_hundred(first, last)
}

// What one end of a range may have left to the other.
pub type Shortening =
  | first_digits  // "120–25"
  | last_zeros    // "2–3,000"
  | minus         // "minus thirty or forty"

pub fn Measurement.shortening(self, passage: Passage) -> Shortening? {
  claim if result is not none { @is_whole_range() }

  if not @is_whole_range() { return none }
  (first, last) = (@numerals[0], @numerals[1])
  if last.is_negative { return none }
  if first.is_negative {
    has_plus = any at in @start..@name_start { passage.key(at) == "+" }
    is_larger = last.whole_size().compare(first.whole_size()) > 0
    return if passage.key(@start) == "minus" and not has_plus and is_larger { :minus } else { none }
  }

  if @joiner is not " to " | " and " and last.has_fewer_digits(first) { return :first_digits }
  if numerals.may_share_zeros(first, last) { :last_zeros } else { none }
}

// Whether it's a range of two whole numbers that aren't zero.
pub fn Measurement.is_whole_range(self) -> Bool {
  @numerals.size == 2 and @numerals.all(end => end.is_whole_number() and not end.is_zero())
}

// Returns the joiner, and the index of the token after it.
fn joiner_at(passage: Passage, at: Int) -> (Text, Int)? {
  word_at = passage.past_hyphen(at)
  word = passage.key(word_at)
  if word is "to" | "or" or (word == "and" and passage.key(at - 1) != "hundred") {
    is_hyphenated = word_at > at and passage.is_attached(word_at + 1)
    return (" {word} ", if is_hyphenated { passage.past_hyphen(word_at + 1) } else { word_at + 1 })
  }

  if word_at > at { (passage.excerpt(at, word_at), word_at) } else { none }
}

// Finds the longest measurement whose last token is the one before `end`. A fraction or a mixed
// measurement is only read if it's the whole quantity, which it isn't in "8 × 11½ in", or else a
// term of a sum.
pub fn ending_at(passage: Passage, table: Table, end: Int) -> Measurement? {
  longest_range = 2 * (most_number_tokens + table.most_name_tokens) + 3
  var is_tail = false
  for start in max(end - longest_range, 0)..end {
    if starting_at(passage, table, start) is some(found) and found.end == end {
      if found.is_plain() or tails.ends_sum(found, passage, table) { return found }

      // One that starts inside a tail isn't the whole quantity either.
      is_tail = is_tail or tails.is_tail(found, passage, table)
      if not is_tail { return found }
    }
  }

  none
}

pub fn is_quantity(passage: Passage, at: Int) -> Bool {
  numerals.is_number_part(passage, at) and not is_year(passage, at)
}

// The year in "rose in 2020 to 30 °C" has nothing to do with the measurement after it. But "in
// 1500–2000 m of water" has no year.
pub fn is_year(passage: Passage, at: Int) -> Bool {
  starts_range =
    passage.key(at + 1) == "-" and passage.is_attached(at + 1) and passage.has(at + 2, :number)
  not starts_range
    and passage.key(at - 1) is "in" | "since" | "during" | "until"
    and passage.key(at).size == 4
    and passage.key(at).to_u64() is not none
}
