// Finds paired measurements, such as "12 miles (19 km)".
part clauses, rows

import ./conversion
import ./measurements { Measurement }
import ./numerals
import ./qualifiers { comparisons, conversion_hedges, descriptions }
import ./tails
import ./tokens { Passage, word_list }
import ./units { Table, Unit }

// The phrase runs from `first.start` up to the token `end`.
pub data Pair {
  first: Measurement,
  second: Measurement,
  end: Int,
  sequel: Sequel,
  is_bracketed: Bool = false,
}

// The rest of a pair's sentence, which may say more about the pair. It starts past a closing comma,
// and past any fan figures that are passed over. In "or 12 oz. Mix well.", it's just the period.
pub data Sequel {
  start: Int,
  follows_comma: Bool = false,  // As "from here" does in "12 miles, or 19 km, from here".
}

pub fn Pair.is_temperature(self) -> Bool {
  not conversion.have_same_zero(@first.unit.scale, @second.unit.scale)
}

// If the first number's sign is in doubt, returns the pair as it would be read with the other one.
// The dash in "-2 oz" may be a bullet, and the one in "- 20 °C" may be a minus sign. Either way,
// that pair starts at the dash.
pub fn Pair.with_other_sign(self, passage: Passage) -> Pair? {
  start = if @first.numerals[0].is_negative {
    if @is_temperature() { return none }
    @first.start
  } else {
    try numerals.spaced_dash_before(passage, @first.start)
  }

  var other = @with_first_negated()
  other.first.start = start
  other
}

pub fn Pair.with_first_negated(self) -> Pair {
  claim result.first.numerals == [@first.numerals[0].negated()] + @first.numerals[1..]
  claim result.second == @second

  var pair = self
  pair.first.numerals[0] = @first.numerals[0].negated()
  pair
}

// The pair as it would be read from each other place where its first figure may start.
pub fn Pair.with_later_starts(self, passage: Passage) -> List<Pair> {
  // Only the first figure's start is in doubt, and never that of a plain one.
  claim if @first.is_plain() { result.is_empty() }
  claim every later in result {
    later.second == @second
      and later.first.unit == @first.unit
      and later.first.numerals.size == @first.numerals.size
  }

  @first.from_later_starts(passage).map(first => Pair { ..self, first })
}

// Why a phrase that looks like a pair can't be judged.
pub type Obstacle =
  | part_of_quantity
  | different_kinds(Text, Text)
  | different_things
  | same_unit
  | range_and_single
  | unreadable

pub type Found = pair(Pair) | unchecked(start: Int, end: Int, Obstacle)

// The phrases are returned in the order that they're written.
pub fn find(passage: Passage, table: Table) -> List<Found> {
  // Only like is compared with like.
  claim every phrase in result {
    if phrase is :pair(Pair { first, second, .. }) {
      first.unit.kind == second.unit.kind and first.numerals.size == second.numerals.size
    }
  }

  var found = List<Found>(), read_up_to = 0
  for at, token in passage.tokens {
    if at < read_up_to { continue }
    candidates: List<Pair> = match token.text {
      "(" | "[" => in_brackets(passage, table, at) else []
      "," => if after_or(passage, table, at) is some(pair) { [pair] } else { [] }
      "/" => {
        (in_groups, end) = in_row(passage, table, at) else continue
        read_up_to = end
        in_groups
      }
      else => continue
    }

    if candidates.is_empty()
        and token.text is "(" | "["
        and near_miss(passage, table, at) is some((start, end)) {
      found.push(:unchecked(start, end, near_miss_obstacle(passage, table, at)))
    }

    for pair in candidates {
      found.push(vetted(pair, passage, table))
      read_up_to = max(read_up_to, pair.end)
    }
  }

  found
}

// Reads "12 miles (19 km)". There's a pair for each conversion in "12 miles (19 km; 10 nmi)".
fn in_brackets(passage: Passage, table: Table, opening: Int) -> List<Pair>? {
  var seconds = List<Measurement>(), at = opening
  while passage.key(at) is not ")" | "]" {
    if passage.key(at) == "," and passage.key(at + 1) == "or" { at += 1 }
    if at > opening and passage.key(at) is not ";" | "or" { return none }
    (second, after) = try second_at(passage, table, at + 1)
    is_after_or = passage.key(at) == "or" and passage.key(at - 1) != ","
    if is_after_or
        and seconds.last() is some(last)
        and measurements.may_be_mixed_range(last, second) {
      return none
    }

    seconds.push(second)
    at = after
  }

  first = try first_before(passage, table, opening)
  end = at + 1
  seconds.map(second => Pair {
    first,
    second,
    end,
    sequel: Sequel { start: end },
    is_bracketed: true,
  })
}

// Reads "12 miles, or 19 km." If the clause goes on, it's more likely to be offering a choice.
fn after_or(passage: Passage, table: Table, comma: Int) -> Pair? {
  if passage.key(comma + 1) != "or" { return none }
  (second, described_end) = try second_at(passage, table, comma + 2)
  is_full_stop = has_full_stop(second, passage)
  end = if is_full_stop { second.end } else { described_end }
  punctuation = if is_full_stop { end - 1 } else { end }

  first = try first_before(passage, table, comma)
  is_conversion = ends_clause(passage, table, punctuation, second.unit)
    and not has_smaller_part(second, passage, table)
    and are_convertible(first, second)
  if not is_conversion { return none }

  follows_comma = passage.key(punctuation) == ","
  start = if follows_comma { punctuation + 1 } else { punctuation }
  Pair { first, second, end, sequel: Sequel { start, follows_comma } }
}

// True of the "5 feet" in "5 feet, and 10 inches" and the "5 ft" in "5 ft. 14 in".
fn has_smaller_part(larger: Measurement, passage: Passage, table: Table) -> Bool {
  any at in larger.end + 1..=larger.end + 3 {
    tails.token_in_part_before(passage, table, at) is some(token) and token < larger.end
  }
}

// A mixed measurement can be converted to one of its own units.
fn are_convertible(first: Measurement, second: Measurement) -> Bool {
  first.unit.kind == second.unit.kind and not first.has_same_units(second)
}

fn first_before(passage: Passage, table: Table, end: Int) -> Measurement? {
  if not descriptions.has(passage.key(end - 1)) {
    return measurements.ending_at(passage, table, end)
  }

  measurements.ending_at(passage, table, passage.before_hyphen(end - 1) + 1)
}

// Returns the measurement and the index of the token after its description.
fn second_at(passage: Passage, table: Table, start: Int) -> (Measurement, Int)? {
  second = try measurements.starting_at(passage, table, past_hedges(passage, start))
  (second, if descriptions.has(passage.key(second.end)) { second.end + 1 } else { second.end })
}

fn past_hedges(passage: Passage, start: Int) -> Int {
  var at = start
  while conversion_hedges.has(passage.key(at)) { at += 1 }
  at
}

fn vetted(pair: Pair, passage: Passage, table: Table) -> Found {
  // Between units with the same zero, the second figure shows whether the first can be negative.
  may_be_negative = pair.is_temperature() or pair.second.numerals[0].is_negative
  if are_convertible(pair.first, pair.second)
      and tails.start_of_lost_sign(pair.first, passage, table, may_be_negative) is some(start) {
    return :unchecked(start, pair.end, :part_of_quantity)
  }

  reason = obstacle(pair, passage, table) else return :pair(pair)
  :unchecked(tails.start_of_quantity(pair.first, passage, table), pair.end, reason)
}

fn obstacle(pair: Pair, passage: Passage, table: Table) -> Obstacle? {
  may_share_hundred = pair.first.may_share_hundred() or pair.second.may_share_hundred()
  if may_share_hundred and are_convertible(pair.first, pair.second) { return :part_of_quantity }

  if pair.is_bracketed and adds_comparison(pair.first, pair.second, passage) {
    return :different_things
  }

  (from, to) = (pair.first.unit, pair.second.unit)
  if from.kind != to.kind { return :different_kinds(from.kind, to.kind) }
  if not are_convertible(pair.first, pair.second) { return :same_unit }
  if pair.first.numerals.size != pair.second.numerals.size { return :range_and_single }
  if measures_two_things(pair, passage) { return :different_things }
  if is_put_below_zero(pair, passage) or tails.is_tail(pair.first, passage, table) {
    return :part_of_quantity
  }

  none
}

// True of "3,000 m (500 ft higher)", but not of "300 m higher (1,000 ft higher)".
fn adds_comparison(first: Measurement, second: Measurement, passage: Passage) -> Bool {
  word = passage.key(second.end)
  comparisons.has(word) and word != passage.key(passage.past_hyphen(first.end))
}

// True of "12 miles long (30 m deep)" and "12 miles (±100 m)".
fn measures_two_things(pair: Pair, passage: Passage) -> Bool {
  first = passage.key(passage.past_hyphen(pair.first.end))
  second = passage.key(pair.second.end)

  // The "High" in "31 m wide, or 150 ft. High winds blew." isn't part of the phrase.
  is_in_phrase = pair.second.end < pair.end
  if is_in_phrase and first != second and descriptions.has(first) and descriptions.has(second) {
    return true
  }

  lead = pair.first.start - 1
  is_tolerance = numerals.ends_plus_or_minus(passage, lead) or passage.key(lead) == "within"
  passage.key(pair.second.start - 1) == "±" and not is_tolerance
}

// "Below zero" after a pair is a minus sign, and it isn't clear which of the figures it's on.
fn is_put_below_zero(pair: Pair, passage: Passage) -> Bool {
  at = pair.sequel.start
  object = passage.past_hyphen(at + 1)
  zero = if passage.key(object) == "the" { object + 1 } else { object }
  is_zero = numerals.read(passage, zero) is some((numeral, _)) and numeral.is_zero()
  if is_zero and passage.key(at) is "below" | "under" | "beneath" { return true }

  pair.is_temperature() and match passage.key(at) {
    "sub" => is_zero
    "subzero" => true
    "of" => passage.key(object) == "frost"
    "below" => not passage.has(object, :word) and not passage.has(object, :number)
    else => false
  }
}

// How many tokens are searched for an unreadable phrase's closing bracket. Hyphens don't count.
const near_miss_reach = 16

// Finds a phrase that looks like a pair but couldn't be read as one, such as "2⅕ miles (4 km)", so
// that the editor can check it by hand. Returns its start and its end.
fn near_miss(passage: Passage, table: Table, opening: Int) -> (Int, Int)? {
  closing = try closing_bracket(passage, opening)
  holds_measurement = any at in opening + 1..closing {
    numerals.ends_number(passage, passage.before_hyphen(at)) and table.read(passage, at) is not none
  }

  if not holds_measurement and not starts_quantity(passage, opening + 1) { return none }
  if first_before(passage, table, opening) is some(first) {
    return (tails.guess_start(first, passage, table), closing + 1)
  }

  if not holds_measurement { return none }
  (try tails.start_of_unread_quantity(passage, table, opening), closing + 1)
}

// "3,000 m (500 ft higher than the hut)" can't be read as a pair, but it's plain why.
fn near_miss_obstacle(passage: Passage, table: Table, opening: Int) -> Obstacle {
  is_comparison = second_at(passage, table, opening + 1) is some((second, _))
    and first_before(passage, table, opening) is some(first)
    and adds_comparison(first, second, passage)
  if is_comparison { :different_things } else { :unreadable }
}

// Whether a number and some unit start here, as in "about 19 klicks" and "5'10", but not "1994".
fn starts_quantity(passage: Passage, start: Int) -> Bool {
  var at = past_hedges(passage, start)
  if not passage.has(at, :number) and numerals.read(passage, at) is none { return false }
  at += 1
  while passage.has(at, :number) or passage.key(at) is "-" | "/" { at += 1 }
  passage.has(at, :word) or passage.key(at) is "°" | "'" | "’" | "′" | "\"" | "”" | "\u{2033}"
}

fn closing_bracket(passage: Passage, opening: Int) -> Int? {
  var at = opening
  for _ in 0..near_miss_reach {
    at = passage.past_hyphen(at + 1)
    if passage.key(at) is ")" | "]" { return at }
    if passage.key(at) is "(" | "[" { break }
  }

  none
}
