// Tells whether a measurement is only the tail of a longer quantity, as the "14 in" of "5 ft 14 in"
// is. A tail is never judged, and quantity_starts.stet finds where to show its quantity from.
part quantity_starts, sums

import ./measurements { Measurement, is_quantity, is_year }
import ./numerals { Multiplier }
import ./qualifiers { abbreviated_hedges, term_hedges }
import ./tokens { Passage, word_list }
import ./units { Table, Unit }

// What can join two numbers into one quantity. The units are here for tables that lack them.
const connectors = word_list("""
  / \u{2044} \u{2215} \u{ff0f} ^ × ✕ x * · ± + ' ’ ′ ° e and or to by times point through
  foot feet ft stone st pound pounds lb
  """)

// True of the last number and its unit in "3/5 inch", "1 000 m" and "5 ft 14 in".
pub fn is_tail(measurement: Measurement, passage: Passage, table: Table) -> Bool {
  if passage.is_attached(measurement.start) and passage.has(measurement.start - 1, :word) {
    return true
  }

  previous = passage.before_hyphen(measurement.start)
  is_connected = connectors.has(passage.key(previous))
    or (passage.key(previous) == ":" and passage.is_attached(measurement.start))
  if is_quantity(passage, previous) { return true }
  if is_connected and is_quantity(passage, passage.before_hyphen(previous)) { return true }

  // As in "a tenth of one mile", but not "half of 12 miles".
  if passage.key(previous) == "of"
      and passage.key(measurement.start) is "one" | "1"
      and measurement.is_plain()
      and (numerals.is_denominator(passage, previous - 1) or is_quantity(passage, previous - 1)) {
    return true
  }

  // As in "two thousand, five hundred feet", but not "a town of two thousand, twelve miles away".
  if passage.key(previous) == ","
      and Multiplier.from_name(passage.key(previous - 1)) is some(multiplier)
      and measurement.first_numeral().can_follow(multiplier) {
    return true
  }

  if measurement.first_part is not none and is_joined_to_earlier(measurement, passage, table) {
    return true
  }

  token_in_earlier_part(measurement, passage, table) is not none
}

// True of the "6 ft 2 in" in "5 ft 10 in to 6 ft 2 in" and in "3 ft by 6 ft 2 in".
fn is_joined_to_earlier(measurement: Measurement, passage: Passage, table: Table) -> Bool {
  previous = passage.before_hyphen(measurement.start)
  end = if passage.key(previous) is "to" | "or" | "and" | "through" | "by" {
    passage.before_hyphen(previous) + 1
  } else {
    previous + 1
  }

  end < measurement.start
    and counted_unit_ending_at(passage, table, end) is some((_, unit))
    and unit.kind == measurement.unit.kind
}

// Units that are often written together, each with the smaller ones that follow it. A table may
// lack the larger, or its abbreviation's period.
table usual_followers(larger: Str) -> Str {
  "foot" or "feet" or "ft" or "hands"         => "in inch inches"
  "yard" or "yards" or "yd" or "yds"          => "ft foot feet in inch inches"
  "mile" or "miles" or "mi"                   => "yd yds yard yards ft foot feet"
  "furlong" or "furlongs" or "chain" or "chains" => "yd yds yard yards"
  "fathom" or "fathoms"                       => "ft foot feet"
  "pound" or "pounds" or "lb" or "lbs"        => "oz ounce ounces"
  "stone" or "st"                             => "lb lbs pound pounds"
  "ton" or "tons" or "cwt" or "hundredweight" => "stone lb lbs pound pounds"
  "cup" or "cups"                             => "fl fluid tbsp tablespoon tablespoons tsp teaspoon teaspoons"
  "pint" or "pints" or "pt"                   => "cup cups fl fluid tbsp tablespoon tablespoons"
  "quart" or "quarts" or "qt" or "gallon" or "gallons" or "gal" => "pint pints pt cup cups fl fluid tbsp tablespoon tablespoons"
  else                                        => ""
}

// If this is the last part of a quantity, returns some token of the part before it. That part may
// start further back, as it does before the "a" in "half a cup plus ½ cup".
fn token_in_earlier_part(measurement: Measurement, passage: Passage, table: Table) -> Int? {
  earlier_digits(measurement, passage, table)
    else earlier_count(measurement, passage, table)
    else term_before(passage, table, measurement.start, measurement.unit.kind)
}

// The same, for any measurement that starts at token `start`.
pub fn token_in_part_before(passage: Passage, table: Table, start: Int) -> Int? {
  token_in_earlier_part(try measurements.starting_at(passage, table, start), passage, table)
}

const months = word_list("""
  january february march april may june july august september october november december
  jan feb mar apr jun jul aug sep sept oct nov dec
  """)

// Finds the rest of a number that has symbols inside it, as "2⋅5", "10—12" and "1, 500" do.
fn earlier_digits(measurement: Measurement, passage: Passage, table: Table) -> Int? {
  var at = measurement.start
  while passage.is_attached(at) {
    at -= 1
    if passage.has_digits(at) {
      return if is_year(passage, at) { none } else { at }
    }

    is_inside = passage.has(at, :symbol)
      and passage.key(at) is not "(" | "[" | ")" | "]" | "|"
      and table.named(passage, at, at + 1) is none
    if not is_inside { return none }
  }

  // As in "·5".
  if at == measurement.start - 1 and passage.key(at) is "·" | "⋅" | "," { return at }

  // The 1 in "on May 1, 500 km" is a date, and so is the 1990 in "in 1990, 500 km".
  head = measurement.start - 2
  month = if passage.key(head - 1) == "." { head - 2 } else { head - 1 }
  is_split = passage.key(head + 1) == ","
    and passage.has(head, :number)
    and first_group(passage.key(head)).size <= 3
    and passage.has(measurement.start, :number)
    and first_group(passage.key(measurement.start)).bytes.count(byte => byte.is_digit()) == 3
  if is_split and not months.has(passage.key(month)) { head } else { none }
}

fn first_group(number: Str) -> Str { number.cut('.').0.cut(',').0 }

// If this is the "10 in" of "5 ft 10 in", "a foot, and 10 in" or "5 in × 10 in", returns where the
// "5" or "a" is.
fn earlier_count(measurement: Measurement, passage: Passage, table: Table) -> Int? {
  (own_unit, own_name) = if measurement.first_part is some(first) {
    (first.unit, first.unit_name)
  } else {
    (measurement.unit, measurement.unit_name)
  }

  var end = passage.before_hyphen(measurement.start) + 1
  is_side = passage.key(end - 1) is "×" | "✕" | "x" | "*"
  if is_side { end = passage.before_hyphen(end - 1) + 1 }

  // "Plus" is here as well as in sums.stet, which only knows a term that ends right at the operator
  // with a unit from the table. Here a comma may follow the unit, as in "1 cup, plus 2 tbsp", or
  // the table may lack it. That's weaker evidence, so the unit has to be a larger one.
  if passage.key(end - 1) is "and" | "&" | "plus" | "+" | "less" { end -= 1 }
  if passage.key(end - 1) == "," { end -= 1 }
  if counted_unit_ending_at(passage, table, end) is some((count, unit))
      and unit.kind == measurement.unit.kind
      and (is_side or not unit.scale.factor.is_at_most(own_unit.scale.factor)) {
    return count
  }

  has_period = passage.key(end - 1) == "." and passage.key(end - 2).size <= 3
  name = if has_period { end - 2 } else { end - 1 }
  is_usual =
    usual_followers(passage.key(name)).words().any(word => word == Passage(own_name).key(0))
  if is_usual { count_before(passage, name) } else { none }
}

// Finds a unit whose name ends before `end`, and its count. That may be one that can't be read.
fn counted_unit_ending_at(passage: Passage, table: Table, end: Int) -> (Int, Unit)? {
  (name, unit) = try longest_name(end, table.most_name_tokens, start => {
    if count_before(passage, start) is none { none } else { table.named(passage, start, end) }
  })

  (try count_before(passage, name), unit)
}

// Reads a unit's name backward from token `end`, and returns its start and its unit. `unit_from`
// gives the unit for a start, if the caller accepts a name there.
fn longest_name(end: Int, most_tokens: Int, unit_from: fn(Int) -> Unit?) -> (Int, Unit)? {
  for start in max(end - most_tokens, 0)..end {
    if unit_from(start) is some(unit) { return (start, unit) }
  }

  none
}

fn count_before(passage: Passage, name: Int) -> Int? {
  at = passage.before_hyphen(name)
  if is_quantity(passage, at) or passage.key(at) is "a" | "an" { at } else { none }
}
