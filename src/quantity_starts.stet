// Where a quantity starts, if only its tail could be read. The report shows it from there.
part of tails

// Where the quantity that ends with this measurement starts.
pub fn start_of_quantity(measurement: Measurement, passage: Passage, table: Table) -> Int {
  if not is_tail(measurement, passage, table) { return measurement.start }
  if start_of_sum(measurement, passage, table) is some(start) {
    // There may be more to the first number, as in "a half cup" and "half of one cup".
    is_all_read =
      numerals.read_with_fraction(passage, start) is not none and passage.key(start - 1) != "of"
    return if is_all_read { start } else { start_of_nearby_numbers(passage, table, start) }
  }

  guess_start(measurement, passage, table)
}

// Takes in any numbers that stand close before the measurement, even if it isn't their tail.
pub fn guess_start(measurement: Measurement, passage: Passage, table: Table) -> Int {
  known = token_in_earlier_part(measurement, passage, table) else measurement.start
  start_of_nearby_numbers(passage, table, known)
}

// If a quantity seems to end before token `end`, though not even its tail could be read, returns
// where it starts.
pub fn start_of_unread_quantity(passage: Passage, table: Table, end: Int) -> Int? {
  // A unit's name may be too long for the number before it to count as close to the end.
  found = longest_name(end, table.most_name_tokens, name => {
    if numerals.ends_number(passage, name - 1) { table.named(passage, name, end) } else { none }
  })

  start = start_of_nearby_numbers(passage, table, found?.0 else end)
  if start < end { return start }

  // As in "a mile (1.6 km)".
  if is_one_unit(passage, table, end - 2) { end - 2 } else { none }
}

// If this is the last term of a sum, returns where the first number of that starts.
fn start_of_sum(measurement: Measurement, passage: Passage, table: Table) -> Int? {
  var count = try term_before(passage, table, measurement.start, measurement.unit.kind)
  loop {
    start = start_of_number(passage, count)
    count = token_in_part_before(passage, table, start)
      else term_before(passage, table, start, measurement.unit.kind)
      else return start
  }
}

// How many tokens back the start of a quantity is searched for.
const quantity_reach = 16

// Goes back from `end` over the numbers that stand close together there, to show all of a quantity.
// The hyphens in "two-and-a-half" don't set them further apart, and nor does the period in "ft.,".
fn start_of_nearby_numbers(passage: Passage, table: Table, end: Int) -> Int {
  var start = end, gap = 0
  for at in reverse max(end - quantity_reach, 0)..end {
    if gap > 3 or passage.key(at) is "(" | "[" | ")" | "]" | ";" | "—" { break }

    // As in "a tenth of one mile" and "a mile and a half".
    is_part = (numerals.is_denominator(passage, at) and passage.key(at + 1) == "of")
      or (start < end and is_one_unit(passage, table, at))
    if is_part or is_quantity(passage, at) or numerals.is_odd_digit(passage, at) {
      start = at
      gap = 0
    } else if passage.key(at) is not "-" | "." or not passage.is_attached(at + 1) {
      gap += 1
    }
  }

  if not numerals.is_number_part(passage, start) { return start }

  // As in "a hundred miles", but not "a five-mile walk".
  is_one_of = passage.key(start - 1) == "a"
    and passage.has(start, :word)
    and numerals.read(passage, start) is none
  if is_one_of { start - 1 } else { numerals.sign_start(passage, start) }
}

// True of the "a" in "a mile" and "a ton".
fn is_one_unit(passage: Passage, table: Table, at: Int) -> Bool {
  name = passage.past_hyphen(at + 1)
  passage.key(at) is "a" | "an"
    and (table.read(passage, name) is not none or not usual_followers(passage.key(name)).is_empty())
}

// If the measurement may have been read without the count or the dash that gives its sign, as in
// "20 below 0 °F" and "c.-20 °C", returns where that starts.
pub fn start_of_lost_sign(
  measurement: Measurement,
  passage: Passage,
  table: Table,
  may_be_negative: Bool,
) -> Int? {
  if start_of_count_from_zero(measurement, passage, table) is some(start) { return start }
  if not may_be_negative or is_tail(measurement, passage, table) { return none }
  numerals.doubtful_sign_before(passage, measurement.start)
}

// If this is only the zero in "20 degrees below zero Fahrenheit", returns where all of that starts.
fn start_of_count_from_zero(measurement: Measurement, passage: Passage, table: Table) -> Int? {
  direction = passage.before_hyphen(measurement.start)
  is_counted_from = passage.key(direction) is "below" | "above" | "under" | "over"
  if not is_counted_from or not measurement.first_numeral().is_zero() { return none }

  last = before_degrees(passage, direction)
  if is_quantity(passage, last) { return start_of_number(passage, last) }

  // As in "20 °F below zero", but not "20 miles below zero".
  count = try measurements.ending_at(passage, table, last + 1)
  if count.unit.kind == measurement.unit.kind {
    start_of_number(passage, count.start)
  } else {
    none
  }
}

// "C" and "F" are here for tables that lack "degrees F".
const degree_words = word_list("° º deg degree degrees c f tenth tenths odd some plus full whole")

// Finds the last token before `end`, past any words that go with a count of degrees, as they do in
// "twenty-odd degrees", "20 or so" and "a quarter of a degree".
fn before_degrees(passage: Passage, end: Int) -> Int {
  var at = end - 1
  loop {
    match (passage.key(at - 1), passage.key(at)) {
      ("or", "so" | "more") | ("deg", ".") => at -= 2
      ("a", "degree") => at -= if passage.key(at - 2) == "of" { 3 } else { 2 }
      (_, "-") if passage.is_attached(at) => at -= 1
      (_, word) if degree_words.has(word) => at -= 1
      else => return at
    }
  }
}

// Goes back from token `last` to the start of a number such as "-20 to -30" or "two and a half".
fn start_of_number(passage: Passage, last: Int) -> Int {
  var first = last
  for at in reverse 0..last {
    if is_quantity(passage, at) {
      first = at
    } else if not connectors.has(passage.key(at)) and passage.key(at) is not "-" | "a" | "minus" {
      break
    }
  }

  numerals.sign_start(passage, first)
}
