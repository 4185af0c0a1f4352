// Reads a measurement, such as "12 miles", from a passage.
import ./numerals { Numeral }
import ./tokens { Passage, word_list }
import ./units { Table, Unit }

// It takes up the tokens from `start` up to `end`.
pub data Measurement { numeral: Numeral, unit: Unit, unit_name: Text, start: Int, end: Int }

// The most tokens that can come before a unit's name, as in "minus twenty-five hundred thousand-".
const most_number_tokens = 7

pub fn starting_at(passage: Passage, table: Table, start: Int) -> Measurement? {
  (numeral, after) = try numerals.read(passage, start)
  name_start = if passage.key(after) == "-" { after + 1 } else { after }
  (unit, end) = try table.read(passage, name_start)
  Measurement { numeral, unit, unit_name: passage.excerpt(name_start, end), start, end }
}

// Finds the longest measurement whose last token is the one before `end`.
pub fn ending_at(passage: Passage, table: Table, end: Int) -> Measurement? {
  for start in max(end - table.most_name_tokens - most_number_tokens, 0)..end {
    if starting_at(passage, table, start) is some(found) and found.end == end { return found }
  }

  none
}

// What can join two numbers into one quantity. The units are here for tables that lack them.
const connectors = word_list("""
  / \u{2044} ^ × x * · ± + ' ’ ′ ° e and or to by times point through foot feet ft stone st pound pounds lb
  """)

// False if this is only the tail of a quantity, as in "1/2 inch", "1 000 m" or "5 ft 10 in".
pub fn Measurement.is_whole(self, passage: Passage, table: Table) -> Bool {
  if passage.is_attached(@start) and passage.has(@start - 1, :word) { return false }

  previous = before_hyphen(passage, @start)
  is_connected = connectors.has(passage.key(previous))
    or (passage.key(previous) == ":" and passage.is_attached(@start))
  if is_quantity(passage, previous) { return false }
  if is_connected and is_quantity(passage, before_hyphen(passage, previous)) { return false }

  larger_end = if passage.key(previous) is "," | "and" { previous } else { previous + 1 }
  larger = ending_at(passage, table, larger_end) else return true
  larger.unit.kind != @unit.kind or larger.unit.line == @unit.line
}

// The token before `at`, or the one before that if it's a hyphen.
fn before_hyphen(passage: Passage, at: Int) -> Int {
  if passage.key(at - 1) == "-" { at - 2 } else { at - 1 }
}

// The year in "rose in 2020 by 2 °C" has nothing to do with the measurement after it.
pub fn is_quantity(passage: Passage, at: Int) -> Bool {
  is_year = passage.key(at - 1) is "in" | "since" | "during" | "until"
    and passage.key(at).size == 4
    and passage.key(at).to_u64() is not none
  numerals.is_number_part(passage, at) and not is_year
}
