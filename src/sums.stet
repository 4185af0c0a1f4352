// Sums, such as "½ cup plus ⅓ cup". They're only found so that no term is judged alone.
part of tails

const operators = word_list("plus + minus less")

// The most words between a number and its unit, as in "1 very firmly packed cup".
const most_adjectives = 3

pub fn ends_sum(measurement: Measurement, passage: Passage, table: Table) -> Bool {
  term_before(passage, table, measurement.start, measurement.unit.kind) is not none
}

// If the number at token `start` is added to a term of this kind, or taken from one, returns that
// term's count. A "minus" or a "+" may have been read as the number's sign. The term's unit can be
// of any size, so it has to end right at the operator. `earlier_count` is looser with a larger one.
fn term_before(passage: Passage, table: Table, start: Int, kind: Str) -> Int? {
  for operator in [start, before_hedges(passage, start)] {
    if not operators.has(passage.key(operator)) { continue }

    // A table may lack the period in "100 ml. plus", so there's room for one more token.
    has_period = passage.key(operator - 1) == "."
      and passage.has(operator, :word)
      and not passage.is_capitalized(operator)
    found = longest_name(operator, table.most_name_tokens + 1, name => {
      table.named(passage, name, operator)
        else if has_period { table.named(passage, name, operator - 1) } else { none }
    })

    if found is some((name, unit)) and unit.kind == kind { return count_of_term(passage, name) }
  }

  none
}

// Finds the last token before `end`, past any such as "about" and "approx."
fn before_hedges(passage: Passage, end: Int) -> Int {
  var at = end - 1
  while term_hedges.has(passage.key(at))
      or (passage.key(at) == "." and abbreviated_hedges.has(passage.key(at - 1))) {
    at -= 1
  }

  at
}

// Finds the "1" in "1 level cup". A term with no count, as in "the cup plus", starts at its name.
fn count_of_term(passage: Passage, name: Int) -> Int? {
  // Anywhere else, "in" is a preposition.
  if passage.key(name) == "in" { return count_before(passage, name) }

  var word = name
  for _ in 0..=most_adjectives {
    if count_before(passage, word) is some(count) { return count }
    word = passage.before_hyphen(word)
    if not passage.has(word, :word) { break }
  }

  name
}
