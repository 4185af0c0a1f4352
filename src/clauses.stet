// Where a clause ends, which is what makes a conversion of "12 miles, or 19 km".
part of pairs

// Whether its abbreviation's period ends a sentence too, as in "12 oz. Mix well."
fn has_full_stop(measurement: Measurement, passage: Passage) -> Bool {
  passage.key(measurement.end - 1) == "." and passage.is_capitalized(measurement.end)
}

// Whether the clause ends at token `at`, which follows a measurement in this unit.
fn ends_clause(passage: Passage, table: Table, at: Int, unit: Unit) -> Bool {
  match passage.key(at) {
    "" | "." | ";" | ":" | ")" | "]" | "—" | "…" | "!" | "?" | "”" | "\"" => true
    "’" | "'" => closes_quotation(passage, at)
    "," => not measurements.is_quantity(passage, at + 1)
      or starts_share(passage, table, at + 1, unit)
    else => past_dash_or_bullet(passage, at) is some(next) and not starts_number(passage, next)
  }
}

// False of the apostrophes in "a km’s walk" and "10 miles’ walk".
fn closes_quotation(passage: Passage, mark: Int) -> Bool {
  if leads_into_text(passage, mark) { return false }
  may_be_possessive = passage.key(mark - 1).ends_with("s") and passage.has(mark + 1, :word)
  if not may_be_possessive { return true }

  for at in reverse 0..mark {
    if passage.key(at) == "‘" { return true }
    if passage.key(at) is "’" | "'" and not is_inside_word(passage, at) {
      return passage.key(at) == "'" and leads_into_text(passage, at)
    }
  }

  false
}

// Whether a word or a number is written up against the end of this mark.
fn leads_into_text(passage: Passage, mark: Int) -> Bool {
  passage.is_attached(mark + 1) and not passage.has(mark + 1, :symbol)
}

fn is_inside_word(passage: Passage, mark: Int) -> Bool {
  passage.is_attached(mark)
    and not passage.has(mark - 1, :symbol)
    and leads_into_text(passage, mark)
}

// True of "half of it" and "two thirds of them". But after a measurement in feet, "half of an inch"
// is the rest of it.
fn starts_share(passage: Passage, table: Table, start: Int, unit: Unit) -> Bool {
  var at = start
  while (passage.has(at, :word) and numerals.is_number_part(passage, at))
      or numerals.is_denominator(passage, at)
      or passage.key(at) is "-" | "and" | "a" {
    at += 1
  }

  is_smaller_part = passage.key(at + 1) is "a" | "an" | "one"
    and table.read(passage, at + 2) is some((smaller, _))
    and unit.size_in(smaller) is not none
  passage.key(at) == "of" and not is_smaller_part
}

const bullets = word_list("• ◦ ‣ ⁃ ∙ ▪ ▫ ■ □ ● ○")

// Skips the dash or the list's bullet at token `start`. The hyphen in "25-km-odd" is neither.
fn past_dash_or_bullet(passage: Passage, start: Int) -> Int? {
  is_typed_bullet = passage.key(start) is "*" | "+" | "·"
    and passage.starts_line(start)
    and not passage.is_attached(start + 1)
  if is_typed_bullet or bullets.has(passage.key(start)) { return start + 1 }
  if passage.has_hyphen(start) and leads_into_text(passage, start) { return none }

  var at = start
  while passage.is_dash(at) { at += 1 }
  if at > start { at } else { none }
}

fn starts_number(passage: Passage, at: Int) -> Bool {
  numerals.is_number_part(passage, numerals.past_sign(passage, at))
}
