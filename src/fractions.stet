// The fractions that cooks and carpenters write, such as "¾" and "3/16".
import big { Nat }
import ./tokens { Passage }

pub type Denominator = Int where it is 2 | 3 | 4 | 8 | 16 | 32 | 64

// `is_character` is true of "¾", and false of "3/4".
pub data Proper { numerator: Int, denominator: Denominator, is_character: Bool }
  where 0 < numerator < denominator

const characters: List<(Text, Int, Denominator)> = [
  ("½", 1, 2),
  ("⅓", 1, 3),
  ("⅔", 2, 3),
  ("¼", 1, 4),
  ("¾", 3, 4),
  ("⅛", 1, 8),
  ("⅜", 3, 8),
  ("⅝", 5, 8),
  ("⅞", 7, 8),
]

// Splits "1½" into "1" and its fraction.
pub fn split_character(number: Str) -> (Str, Proper)? {
  if number.is_ascii() { return none }
  for (character, numerator, denominator) in characters {
    if number.strip_suffix(character) is some(whole) {
      return (whole, Proper { numerator, denominator, is_character: true })
    }
  }

  none
}

// Reads a "½" or a "1/2" at token `start`, and returns it with the index of the next token.
pub fn read(passage: Passage, start: Int) -> (Proper, Int)? {
  if split_character(passage.key(start)) is some(("", fraction)) { return (fraction, start + 1) }
  has_slash = passage.key(start + 1) is "/" | "\u{2044}"
  if not (has_slash and passage.is_attached(start + 1) and passage.is_attached(start + 2)) {
    return none
  }

  numerator = try term(passage.key(start))
  denominator = try Denominator.of(try term(passage.key(start + 2)))
  if numerator >= denominator { return none }
  (Proper { numerator, denominator, is_character: false }, start + 3)
}

// "01/02" is a date.
fn term(number: Str) -> Int? {
  if number.starts_with("0") { none } else { number.parse_digits(10) }
}

pub spec fn Proper.is_in_lowest_terms(self) -> Bool {
  every factor in 2..=@numerator { @numerator % factor != 0 or @denominator % factor != 0 }
}

// Splits so many parts into a whole number and what's left over.
pub fn in_lowest_terms(count: Nat, parts: Denominator, is_character: Bool) -> (Nat, Proper?) {
  claim if result.1 is some(left) {
    left.is_in_lowest_terms()
      and left.denominator <= parts
      and (result.0.value() * left.denominator + left.numerator) * parts
        == count.value() * left.denominator
  } else {
    result.0.value() * parts == count.value()
  }

  division = count.div_rem(Nat.from_u64(u64(parts))) else panic("a denominator is never zero")
  var numerator = Int(division.remainder.to_u64() else panic("it's below the denominator"))
  if numerator == 0 { return (division.quotient, none) }
  var denominator = Int(parts)
  while numerator % 2 == 0 and denominator % 2 == 0 {
    numerator /= 2
    denominator /= 2
  }

  (division.quotient, Proper { numerator, denominator, is_character })
}

// Writes "1¾", or else "1 3/4". `whole` may be empty.
pub fn Proper.written_after(self, whole: Str) -> Text {
  for (character, numerator, denominator) in characters {
    if self == Proper { numerator, denominator, is_character: true } { return "{whole}{character}" }
  }

  "{whole}{if whole.is_empty() { "" } else { " " }}{@numerator}/{@denominator}"
}
