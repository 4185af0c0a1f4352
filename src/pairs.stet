// Finds paired measurements, such as "12 miles (19 km)".
import ./measurements { Measurement }
import ./tokens { Passage, word_list }
import ./units { Table }

// The phrase runs from `first.start` up to the token `end`.
pub data Pair { first: Measurement, second: Measurement, end: Int }

// Why a phrase that looks like a pair can't be checked.
pub type Obstacle = part_of_quantity | different_kinds(Text, Text) | same_unit | range_and_single

pub type Found = pair(Pair) | unchecked(start: Int, end: Int, Obstacle)

// These may follow either measurement, as in "12 miles long (19 km)".
const descriptions = word_list("""
  long wide high tall deep thick away across apart warmer cooler colder hotter higher lower
  """)

// These may come before the second measurement. "Over" isn't one, since a bound isn't a conversion.
const hedges =
  word_list("about almost approx approximately around c ca nearly or roughly some ~ ≈ ± .")

// The phrases are returned in the order that they're written.
pub fn find(passage: Passage, table: Table) -> List<Found> {
  var found = List<Found>()
  for at, token in passage.tokens {
    if token.key is "(" | "[" and in_brackets(passage, table, at) is some(pair) {
      found.push(vetted(pair, passage, table))
    }
  }

  found
}

fn in_brackets(passage: Passage, table: Table, opening: Int) -> Pair? {
  (second, after) = try second_at(passage, table, opening + 1)
  if passage.key(after) is not ")" | "]" { return none }
  Pair { first: try first_before(passage, table, opening), second, end: after + 1 }
}

fn first_before(passage: Passage, table: Table, end: Int) -> Measurement? {
  if not descriptions.has(passage.key(end - 1)) {
    return measurements.ending_at(passage, table, end)
  }

  measurements.ending_at(
    passage,
    table,
    if passage.key(end - 2) == "-" { end - 2 } else { end - 1 },
  )
}

// Returns the measurement and the index of the token after its description.
fn second_at(passage: Passage, table: Table, start: Int) -> (Measurement, Int)? {
  var at = start
  while hedges.has(passage.key(at)) { at += 1 }
  second = try measurements.starting_at(passage, table, at)
  (second, if descriptions.has(passage.key(second.end)) { second.end + 1 } else { second.end })
}

fn vetted(pair: Pair, passage: Passage, table: Table) -> Found {
  reason = obstacle(pair, passage, table) else return :pair(pair)
  :unchecked(pair.first.start, pair.end, reason)
}

fn obstacle(pair: Pair, passage: Passage, table: Table) -> Obstacle? {
  (from, to) = (pair.first.unit, pair.second.unit)
  if from.kind != to.kind { return :different_kinds(from.kind, to.kind) }
  if from.line == to.line { return :same_unit }
  if pair.first.numerals.size != pair.second.numerals.size { return :range_and_single }

  // "Below zero" is a minus sign, and it isn't clear which of the figures it's on.
  is_below_zero = passage.key(pair.end) == "below" and passage.key(pair.end + 1) == "zero"
  if is_below_zero or not pair.first.is_whole(passage, table) { return :part_of_quantity }
  none
}
