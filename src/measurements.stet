// Reads a measurement, such as "12 miles", from a passage.
part mixed, sums

import big { Integer }
import ./figure { Figure }
import ./fractions
import ./numerals { Multiplier, Numeral, Zeros }
import ./ratio { Ratio, is_above_zero }
import ./tokens { Passage, word_list }
import ./units { Table, Unit }
import ./vocabulary

// It takes up the tokens from `start` up to `end`.
pub data Measurement {
  numerals: List<Numeral>,  // A range has two.
  joiner: Text,             // What's between a range's numerals, such as " to ".
  unit: Unit,
  unit_name: Text,
  first_part: FirstPart? = none,  // Only a mixed measurement has one.
  start: Int,
  name_start: Int,
  end: Int,
}

// The most tokens in a numeral and the hyphen after it, as in "minus-twenty-five hundred
// thousand-".
const most_number_tokens = 8

pub fn starting_at(passage: Passage, table: Table, start: Int) -> Measurement? {
  if range_at(passage, table, start) is some(range) { return range }
  single = try single_at(passage, table, start)
  mixed_from(single, passage, table) else single
}

fn single_at(passage: Passage, table: Table, start: Int) -> Measurement? {
  (numeral, after) = try numerals.read_with_fraction(passage, start)
  with_its_unit(passage, table, numeral, start, after)
}

// The numeral takes up the tokens from `start` up to `after`.
fn with_its_unit(
  passage: Passage,
  table: Table,
  numeral: Numeral,
  start: Int,
  after: Int,
) -> Measurement? {
  name_start = past_hyphen(passage, after)
  (unit, end) = try table.read(passage, name_start)
  unit_name = passage.excerpt(name_start, end)
  Measurement { numerals: [numeral], joiner: "", unit, unit_name, start, name_start, end }
}

// Reads "10–12 miles", "10 °C to 12 °C", "10°–12°C" or "10- to 12-mile".
fn range_at(passage: Passage, table: Table, start: Int) -> Measurement? {
  // "0-1/2 inch" is a range, though "1-1/2 inch" isn't.
  (low, after) = try if passage.key(start) == "0" and passage.has_hyphen(start + 1) {
    numerals.read(passage, start)
  } else {
    numerals.read_with_fraction(passage, start)
  }

  with_unit = with_its_unit(passage, table, low, start, after)
  low_end = with_unit?.end else if passage.key(after) == "°" { after + 1 } else { after }
  (joiner, high_start) = try joiner_at(passage, low_end)
  high = try single_at(passage, table, high_start)
  if is_year(passage, start) and low.fraction is none { return none }
  if joiner == " and " and low_end == after and numerals.run_together(low, high.numerals[0]) {
    return none
  }

  if with_unit is some(first) and first.unit.line != high.unit.line { return none }

  // In "2 to 3 million" and "500 to 2 million", nothing says whether the first is in millions.
  // "Two to three hundred thousand" is read, so that it's reported as sharing its "hundred".
  range = Measurement { ..high, numerals: [low, high.numerals[0]], joiner, start }
  if low.multiplier != high.numerals[0].multiplier and not range.may_share_hundred() { return none }
  range
}

// Whether it has no fraction, and just one unit.
pub fn Measurement.is_plain(self) -> Bool {
  @first_part is none and @numerals.all(numeral => numeral.fraction is none)
}

// Whether this is the figure for the numeral at `at`, counted in `unit`.
pub spec fn Measurement.means(self, at: Int, figure: Figure, zeros: Zeros) -> Bool {
  first = @first_part else return @numerals[at].means(figure, zeros)
  @numerals[at].means_after(first.numeral.exact_whole_size() * first.size.value(), figure)
}

pub fn Measurement.figure(self, at: Int, zeros: Zeros) -> Figure {
  first = @first_part else return @numerals[at].figure(zeros)
  @numerals[at].figure_after(first.numeral.whole_size().mul(first.size))
}

// The numeral that it starts with.
fn Measurement.first_numeral(self) -> read Numeral {
  if @first_part is some(first) { first.numeral } else { @numerals[0] }
}

// What's left of it from each place where another quantity may start, as in "cut 2 1/2-inch slices"
// and "for 2 miles, 300 feet of it steep".
pub fn Measurement.from_later_starts(self, passage: Passage) -> List<Measurement> {
  claim if @is_plain() { result.is_empty() }
  claim every rest in result { rest.unit == @unit and rest.numerals.size == @numerals.size }

  if @is_plain() { return [] }
  number = @first_part?.last_start else numerals.past_sign(passage, @start)
  var starts = List<Int>()
  if @first_part is some(first) and (first.has_comma or has_spaced_fraction(passage, number)) {
    starts.push(number)
  }

  if has_spaced_fraction(passage, number + 1) { starts.push(number + 1) }
  starts.map(start => @rest_from(passage, start))
}

fn has_spaced_fraction(passage: Passage, at: Int) -> Bool {
  not passage.is_attached(at) and fractions.read(passage, at) is not none
}

fn Measurement.rest_from(self, passage: Passage, start: Int) -> Measurement {
  (numeral, _) = numerals.read_with_fraction(passage, start) else panic("a number starts here")
  var rest = Measurement { ..self, first_part: none, start }
  rest.numerals[0] = numeral
  rest
}

pub fn Measurement.may_share_hundred(self) -> Bool {
  @numerals is [first, last] and numerals.may_share_hundred(first, last)
}

// What one end of a range may have left to the other.
pub type Shortening =
  | first_digits  // "120–25"
  | last_zeros    // "2–3,000"
  | minus         // "minus thirty or forty"

pub fn Measurement.shortening(self, passage: Passage) -> Shortening? {
  claim if result is not none { @is_whole_range() }

  if not @is_whole_range() { return none }
  (first, last) = (@numerals[0], @numerals[1])
  if last.is_negative { return none }
  if first.is_negative {
    has_plus = any at in @start..@name_start { passage.key(at) == "+" }
    is_larger = last.whole_size().compare(first.whole_size()) > 0
    return if passage.key(@start) == "minus" and not has_plus and is_larger { :minus } else { none }
  }

  if @joiner is not " to " | " and " and last.has_fewer_digits(first) { return :first_digits }
  if numerals.may_share_zeros(first, last) { :last_zeros } else { none }
}

// Whether it's a range of two whole numbers that aren't zero.
pub fn Measurement.is_whole_range(self) -> Bool {
  @numerals.size == 2 and @numerals.all(end => end.is_whole_number() and not end.is_zero())
}

// Returns the joiner, and the index of the token after it.
fn joiner_at(passage: Passage, at: Int) -> (Text, Int)? {
  word_at = past_hyphen(passage, at)
  word = passage.key(word_at)
  if word is "to" | "or" or (word == "and" and passage.key(at - 1) != "hundred") {
    is_hyphenated = word_at > at and passage.is_attached(word_at + 1)
    return (" {word} ", if is_hyphenated { past_hyphen(passage, word_at + 1) } else { word_at + 1 })
  }

  if word_at > at { (passage.excerpt(at, word_at), word_at) } else { none }
}

pub fn past_hyphen(passage: Passage, at: Int) -> Int {
  if passage.key(at) == "-" { at + 1 } else { at }
}

// Finds the longest measurement whose last token is the one before `end`. A fraction or a mixed
// measurement is only read if it's the whole quantity, which it isn't in "8 × 11½ in", or else a
// term of a sum.
pub fn ending_at(passage: Passage, table: Table, end: Int) -> Measurement? {
  longest_range = 2 * (most_number_tokens + table.most_name_tokens) + 3
  var is_tail = false
  for start in max(end - longest_range, 0)..end {
    if starting_at(passage, table, start) is some(found) and found.end == end {
      if found.is_plain() or found.earlier_term(passage, table) is not none { return found }
      if not is_tail and found.is_whole(passage, table) { return found }
      is_tail = true
    }
  }

  none
}

// What can join two numbers into one quantity. The units are here for tables that lack them.
const connectors = word_list("""
  / \u{2044} \u{2215} \u{ff0f} ^ × ✕ x * · ± + ' ’ ′ ° e and or to by times point through
  foot feet ft stone st pound pounds lb
  """)

// False if this is only the tail of a quantity, as in "3/5 inch", "1 000 m" or "5 ft 14 in".
pub fn Measurement.is_whole(self, passage: Passage, table: Table) -> Bool {
  if passage.is_attached(@start) and passage.has(@start - 1, :word) { return false }

  previous = passage.before_hyphen(@start)
  is_connected = connectors.has(passage.key(previous))
    or (passage.key(previous) == ":" and passage.is_attached(@start))
  if is_quantity(passage, previous) { return false }
  if is_connected and is_quantity(passage, passage.before_hyphen(previous)) { return false }

  // As in "a tenth of one mile", but not "half of 12 miles".
  if passage.key(previous) == "of"
      and passage.key(@start) is "one" | "1"
      and @is_plain()
      and (numerals.is_denominator(passage, previous - 1) or is_quantity(passage, previous - 1)) {
    return false
  }

  // As in "two thousand, five hundred feet", but not "a town of two thousand, twelve miles away".
  if passage.key(previous) == ","
      and Multiplier.from_name(passage.key(previous - 1)) is some(multiplier)
      and @first_numeral().can_follow(multiplier) {
    return false
  }

  if @first_part is not none and @is_joined_to_earlier(passage, table) { return false }
  @start_of_earlier_part(passage, table) is none
}

// Units that are often written together, each with the smaller ones that follow it. A table may
// lack the larger, or its abbreviation's period.
table usual_followers(larger: Str) -> Str {
  "foot" or "feet" or "ft" or "hands"         => "in inch inches"
  "yard" or "yards" or "yd" or "yds"          => "ft foot feet in inch inches"
  "mile" or "miles" or "mi"                   => "yd yds yard yards ft foot feet"
  "furlong" or "furlongs" or "chain" or "chains" => "yd yds yard yards"
  "fathom" or "fathoms"                       => "ft foot feet"
  "pound" or "pounds" or "lb" or "lbs"        => "oz ounce ounces"
  "stone" or "st"                             => "lb lbs pound pounds"
  "ton" or "tons" or "cwt" or "hundredweight" => "stone lb lbs pound pounds"
  "cup" or "cups"                             => "fl fluid tbsp tablespoon tablespoons tsp teaspoon teaspoons"
  "pint" or "pints" or "pt"                   => "cup cups fl fluid tbsp tablespoon tablespoons"
  "quart" or "quarts" or "qt" or "gallon" or "gallons" or "gal" => "pint pints pt cup cups fl fluid tbsp tablespoon tablespoons"
  else                                        => ""
}

// If this is the last part of a quantity, returns a token in the part before it.
pub fn Measurement.start_of_earlier_part(self, passage: Passage, table: Table) -> Int? {
  @earlier_digits(passage, table)
    else @earlier_count(passage, table)
    else @earlier_term(passage, table)
}

const months = word_list("""
  january february march april may june july august september october november december
  jan feb mar apr jun jul aug sep sept oct nov dec
  """)

// Finds the rest of a number that has symbols inside it, as "2⋅5", "10—12" and "1, 500" do.
fn Measurement.earlier_digits(self, passage: Passage, table: Table) -> Int? {
  var at = @start
  while passage.is_attached(at) {
    at -= 1
    if passage.has_digits(at) {
      return if is_year(passage, at) { none } else { at }
    }

    is_inside = passage.has(at, :symbol)
      and passage.key(at) is not "(" | "[" | ")" | "]" | "|"
      and table.named(passage, at, at + 1) is none
    if not is_inside { return none }
  }

  // As in "·5".
  if at == @start - 1 and passage.key(at) is "·" | "⋅" | "," { return at }

  // The 1 in "on May 1, 500 km" is a date, and so is the 1990 in "in 1990, 500 km".
  head = @start - 2
  month = if passage.key(head - 1) == "." { head - 2 } else { head - 1 }
  is_split = passage.key(head + 1) == ","
    and passage.has(head, :number)
    and first_group(passage.key(head)).size <= 3
    and passage.has(@start, :number)
    and first_group(passage.key(@start)).bytes.count(byte => byte.is_digit()) == 3
  if is_split and not months.has(passage.key(month)) { head } else { none }
}

fn first_group(number: Str) -> Str { number.cut('.').0.cut(',').0 }

// If this is the "10 in" of "5 ft 10 in", "a foot, and 10 in" or "5 in × 10 in", returns where the
// "5" or "a" is.
fn Measurement.earlier_count(self, passage: Passage, table: Table) -> Int? {
  (own_unit, own_name) = if @first_part is some(first) {
    (first.unit, first.unit_name)
  } else {
    (@unit, @unit_name)
  }

  var end = passage.before_hyphen(@start) + 1
  is_side = passage.key(end - 1) is "×" | "✕" | "x" | "*"
  if is_side { end = passage.before_hyphen(end - 1) + 1 }
  if passage.key(end - 1) is "and" | "&" | "plus" | "+" | "less" { end -= 1 }
  if passage.key(end - 1) == "," { end -= 1 }
  if counted_unit_ending_at(passage, table, end) is some((count, unit))
      and unit.kind == @unit.kind
      and (is_side or not unit.scale.factor.is_at_most(own_unit.scale.factor)) {
    return count
  }

  has_period = passage.key(end - 1) == "." and passage.key(end - 2).size <= 3
  name = if has_period { end - 2 } else { end - 1 }
  is_usual =
    usual_followers(passage.key(name)).words().any(word => word == Passage(own_name).key(0))
  if is_usual { count_before(passage, name) } else { none }
}

// Finds a unit whose name ends before `end`, and its count. That may be one that can't be read.
fn counted_unit_ending_at(passage: Passage, table: Table, end: Int) -> (Int, Unit)? {
  for name in max(end - table.most_name_tokens, 0)..end {
    if count_before(passage, name) is some(count)
        and table.named(passage, name, end) is some(unit) {
      return (count, unit)
    }
  }

  none
}

fn count_before(passage: Passage, name: Int) -> Int? {
  at = passage.before_hyphen(name)
  if is_quantity(passage, at) or passage.key(at) is "a" | "an" { at } else { none }
}

// True of the "a" in "a mile" and "a ton".
pub fn is_one_unit(passage: Passage, table: Table, at: Int) -> Bool {
  name = past_hyphen(passage, at + 1)
  passage.key(at) is "a" | "an"
    and (table.read(passage, name) is not none or not usual_followers(passage.key(name)).is_empty())
}

// If this is only the zero in "20 degrees below zero Fahrenheit", returns where all of that starts.
pub fn Measurement.start_of_count(self, passage: Passage, table: Table) -> Int? {
  direction = passage.before_hyphen(@start)
  is_counted_from = passage.key(direction) is "below" | "above" | "under" | "over"
  if not is_counted_from or not @first_numeral().is_zero() { return none }

  last = before_degrees(passage, direction)
  if is_quantity(passage, last) { return number_start(passage, last) }

  // As in "20 °F below zero", but not "20 miles below zero".
  count = try ending_at(passage, table, last + 1)
  if count.unit.kind == @unit.kind { number_start(passage, count.start) } else { none }
}

// "C" and "F" are here for tables that lack "degrees F".
const degree_words = word_list("° º deg degree degrees c f tenth tenths odd some plus full whole")

// Finds the last token before `end`, past any words that go with a count of degrees, as they do in
// "twenty-odd degrees", "20 or so" and "a quarter of a degree".
fn before_degrees(passage: Passage, end: Int) -> Int {
  var at = end - 1
  loop {
    match (passage.key(at - 1), passage.key(at)) {
      ("or", "so" | "more") | ("deg", ".") => at -= 2
      ("a", "degree") => at -= if passage.key(at - 2) == "of" { 3 } else { 2 }
      (_, "-") if passage.is_attached(at) => at -= 1
      (_, word) if degree_words.has(word) => at -= 1
      else => return at
    }
  }
}

// Goes back from token `last` to the start of a number such as "-20 to -30" or "two and a half".
fn number_start(passage: Passage, last: Int) -> Int {
  var first = last
  for at in reverse 0..last {
    if is_quantity(passage, at) {
      first = at
    } else if not connectors.has(passage.key(at)) and passage.key(at) is not "-" | "a" | "minus" {
      break
    }
  }

  numerals.sign_start(passage, first)
}

pub fn is_quantity(passage: Passage, at: Int) -> Bool {
  numerals.is_number_part(passage, at) and not is_year(passage, at)
}

// The year in "rose in 2020 to 30 °C" has nothing to do with the measurement after it. But "in
// 1500–2000 m of water" has no year.
fn is_year(passage: Passage, at: Int) -> Bool {
  starts_range =
    passage.key(at + 1) == "-" and passage.is_attached(at + 1) and passage.has(at + 2, :number)
  not starts_range
    and passage.key(at - 1) is "in" | "since" | "during" | "until"
    and passage.key(at).size == 4
    and passage.key(at).to_u64() is not none
}
