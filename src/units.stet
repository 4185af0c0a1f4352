// The user's table of units, and finding its names in a passage.
import big { Integer }
import unicode
import ./conversion { Scale }
import ./numerals { Numeral }
import ./ratio { Fraction, Ratio, equal, product }
import ./tokens { Passage, Token }

// Only units of the same kind convert to each other.
pub type Unit { line: Int, pub readonly kind: Text, pub readonly scale: Scale }

// Each line of the table is one unit under all of its names, even if another has the same scale.
pub fn Unit.is_same_as(self, other: Unit) -> Bool { @line == other.line }

// How many of `smaller` make one of this unit, if the two can be mixed as feet and inches can.
pub fn Unit.size_in(self, smaller: Unit) -> Integer? {
  claim if result is some(size) {
    size.value() > 1
      and @kind == smaller.kind
      and @scale.offset.exact().top == 0
      and smaller.scale.offset.exact().top == 0
      and equal(
        @scale.factor.exact(),
        product(Fraction { top: size.value(), bottom: 1 }, smaller.scale.factor.exact()),
      )
  }

  (own, other) = (@scale, smaller.scale)
  has_offset = not own.offset.top.is_zero() or not other.offset.top.is_zero()
  if @kind != smaller.kind or has_offset or own.factor.is_at_most(other.factor) { return none }
  times = own.factor.over(other.factor)
  division = times.top.div_rem_floor(times.bottom) else panic("a denominator is never zero")
  if division.remainder.is_zero() { division.quotient } else { none }
}

pub type Table { by_name: Map<Text, Unit>, pub readonly most_name_tokens: Size }

pub data TableError { line: Int, problem: Text }

// Each line is "kind | factor | offset | name, name, ...". A # starts a comment.
pub fn Table.parse(text: Str) -> Table {
  var table = Table { by_name: Map(), most_name_tokens: 0 }
  for index, line in text.lines() {
    (row, _) = line.cut('#')
    if not row.is_blank() { table.add_row(row, index + 1) }
  }

  table
}

pub fn Table.is_empty(self) -> Bool { @by_name.is_empty() }

fn Table.add_row(edit self, row: Str, line: Int) {
  [kind, factor_text, offset_text, names] = row.split('|').map(unicode.trim)
    else fail TableError { line, problem: "expected kind | factor | offset | names" }
  if kind.is_empty() { fail TableError { line, problem: "the kind is missing" } }
  factor = parse_number(factor_text, line)
  if not factor.is_positive() {
    fail TableError { line, problem: "the factor must be above 0" }
  }

  scale = Scale { factor, offset: parse_number(offset_text, line) }
  unit = Unit { line, kind: unicode.lower(kind), scale }
  for name in names.split(',') { @add_name(unicode.trim(name), unit) }
}

fn Table.add_name(edit self, name: Str, unit: Unit) {
  passage = Passage(name)
  if passage.tokens.is_empty() or passage.has(0, :number) {
    fail TableError { line: unit.line, problem: "a name can't be blank or start with a digit" }
  }

  key = name_key(passage.tokens)
  if @by_name.get(key) is some(other) and not other.is_same_as(unit) {
    fail TableError {
      line: unit.line,
      problem: "\"{name}\" is already a name on line {other.line}",
    }
  }

  @by_name[key] = unit

  // The manuscript may put a hyphen between each two.
  @most_name_tokens = max(@most_name_tokens, 2 * passage.tokens.size - 1)
}

// A table's numbers are exact. A fraction such as 5/9 says what no decimal can.
fn parse_number(text: Str, line: Int) -> Ratio {
  (top, bottom) = text.cut('/')
  if parse_decimal(top.trim()) is some(dividend)
      and parse_decimal((bottom else "1").trim()) is some(divisor)
      and divisor.is_positive() {
    return dividend.over(divisor)
  }

  fail TableError { line, problem: "expected a number such as 0.3048 or 5/9, but found \"{text}\"" }
}

// Commas are refused, since a factor of "1,609" may have been meant as 1.609.
fn parse_decimal(text: Str) -> Ratio? {
  if text.contains(",") { return none }
  numeral = try Numeral.parse(text.trim_prefix("-"))
  signed = if text.starts_with("-") { numeral.negated() } else { numeral }
  signed.figure(:significant).value()
}

// Spaces and hyphens don't matter, so "° C" is "°C" and "square-mile" is "square mile". Capitals
// do, as in "mW" and "MW", except in a word such as "Mile" or "FEET".
fn name_key(tokens: [Token]) -> Text {
  tokens.filter(token => token.key != "-").map(spelling).join(" ")
}

fn spelling(token: Token) -> Text {
  letters = token.text.char_list()
  is_ordinary_word =
    letters.size >= 4 and (letters[1..].all(unicode.is_lower) or letters.all(unicode.is_upper))
  if is_ordinary_word { token.key } else { token.text }
}

// Finds the longest name that starts at token `start`, and returns its unit with the index of the
// next token.
pub fn Table.read(self, passage: Passage, start: Int) -> (Unit, Int)? {
  for end in reverse start + 1..=start + @most_name_tokens {
    if @named(passage, start, end) is some(unit) { return (unit, end) }
  }

  none
}

// The unit whose name is just the tokens from `start` up to `end`.
pub fn Table.named(self, passage: Passage, start: Int, end: Int) -> Unit? {
  if start < 0 or end > passage.tokens.size { return none }
  if passage.key(start) == "-" or passage.key(end - 1) == "-" { return none }
  try @by_name.get(name_key(passage.tokens[start..end]))
}

// The unit with this name, spelled in any way that a manuscript may spell it.
pub fn Table.get(self, name: Str) -> Unit? {
  passage = Passage(name)
  if passage.tokens.is_empty() { none } else { @named(passage, 0, passage.tokens.size) }
}
