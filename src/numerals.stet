// Numbers as authors write them, and which of their digits are significant.
part read_back

import big { Integer, Nat }
import ./digit_strings {
  are_digits, are_zeros, has_group_commas, is_grouped_in_threes, value_of, without_commas,
}
import ./conversion { Conversion, honest_rounding_agrees }
import ./figure { Figure, coarser_figure_covers, fewer_parts_cover, nearest_count_reaches }
import ./fives
import ./fractions { Denominator, Proper }
import ./ratio { Ratio, is_above_zero }
import ./rounding { Rounding }
import ./tokens { Passage, word_list }

pub table Multiplier | exponent: Int {
  thousand           | 3
  million            | 6
  billion            | 9
  trillion           | 12
}

type Digits = Text where it.size > 0 and it.bytes.all(byte => byte.is_digit())

// "-1,250.50 million" has the digits 125050, of which two are decimals. "1¾" has the digit 1.
pub type Numeral {
  pub readonly is_negative: Bool = false,
  digits: Digits,
  decimals: Size = 0,
  has_commas: Bool = false,
  is_in_words: Bool = false,
  hundreds: Int? = none,  // The number before the word "hundred", if it has that word.
  pub readonly multiplier: Multiplier? = none,
  pub readonly fraction: Proper? = none,
  pub readonly is_bare_fraction: Bool = false,  // As "¾" is. Its digits are then "0".
}

// How to take the zeros at the end of a whole number, such as 1,000.
pub type Zeros =
  | placeholders  // It's to the nearest thousand.
  | two_digits    // It's to the nearest hundred, since its first two digits always count.
  | significant   // It's to the nearest one.

// Whether a number may be taken as the significant digits `size`, and then so many placeholders.
pub spec fn Zeros.allow(self, size: Int, placeholders: Int, decimals: Int) -> Bool {
  if decimals > 0 or size == 0 { return placeholders == 0 }
  match self {
    :placeholders => size % 10 != 0
    :two_digits => (size % 10 != 0 or size < 100) and (size >= 10 or placeholders == 0)
    :significant => placeholders == 0
  }
}

spec fn decimals_in(text: [u8]) -> [u8] { text.cut('.').1 else [] }
spec fn digits_in(text: [u8]) -> [u8] { without_commas(text.cut('.').0) + decimals_in(text) }

// Any point has digits after it, and any commas mark thousands.
spec fn is_well_formed(text: [u8]) -> Bool {
  (whole, after_point) = text.cut('.')
  digits_in(text).size > 0
    and are_digits(digits_in(text))
    and (after_point is none or decimals_in(text).size > 0)
    and (not whole.has(',') or (has_group_commas(whole) and whole[0] != '0'))
}

// Reads digits with no sign, such as "12", ".5" or "1,250.50".
pub fn Numeral.parse(text: Str) -> Numeral? {
  claim (result is not none) == is_well_formed(text)
  claim if result is some(numeral) {
    numeral.digits == digits_in(text)
      and numeral.decimals == decimals_in(text).size
      and not numeral.is_negative
      and numeral.multiplier is none
      and numeral.fraction is none
  }

  (whole, after_point) = text.cut('.')
  fraction = after_point else ""
  has_commas = whole.has(',')
  if after_point == "" or (has_commas and not is_grouped_in_threes(whole)) { return none }
  proof digit_strings.replace_drops_commas(whole)
  digits = try Digits.of(whole.replace(",", "") + fraction)
  Numeral { digits, decimals: fraction.size, has_commas }
}

// What's read where this number is written in digits.
pub fn Numeral.from_whole(number: Integer) -> Numeral {
  claim value_of(result.digits) == number.value().abs()

  Numeral { is_negative: number.sign() < 0, digits: number.magnitude.decimal() }
}

pub fn Numeral.is_zero(self) -> Bool {
  @fraction is none and @digits.bytes.all(digit => digit == '0')
}

// Whether it's written with no decimals and no fraction.
pub fn Numeral.is_whole_number(self) -> Bool { @decimals == 0 and @fraction is none }

// False of "fifty" and of "50 thousand". Its sign may be a word.
pub fn Numeral.is_all_digits(self) -> Bool { not @is_in_words and @multiplier is none }

pub fn Numeral.negated(self) -> Numeral {
  claim every figure: Figure, opposite: Figure, zeros: Zeros {
    if (opposite.place, opposite.parts) == (figure.place, figure.parts)
        and opposite.count.value() == -figure.count.value() {
      result.means(opposite, zeros) == @means(figure, zeros)
    }
  }

  Numeral { ..self, is_negative: not @is_negative }
}

// Whether the figure has this numeral's value, and just its significant digits.
pub spec fn Numeral.means(self, figure: Figure, zeros: Zeros) -> Bool {
  size = figure.count.value().abs()
  if figure.count.value() != (if @is_negative { -size } else { size }) { return false }
  if @fraction is some(Proper { numerator, denominator, .. }) {
    split = if @is_bare_fraction and numerator == 1 { 2 } else { 1 }
    return figure.place == 0
      and figure.parts == denominator * split
      and size == (value_of(@digits) * denominator + numerator) * split
  }

  placeholders = figure.place - (@exponent() - @decimals)
  figure.parts == 1
    and placeholders >= 0
    and size * big.power(10, placeholders) == value_of(@digits)
    and zeros.allow(size, placeholders, @decimals)
}

pub fn Numeral.figure(self, zeros: Zeros) -> Figure {
  claim @means(result, zeros)

  if @fraction is some(Proper { numerator, denominator, .. }) {
    count = number_in(@digits).mul_int(denominator).add_int(numerator)

    // In halves, "½ inch" would cover a quarter of an inch.
    split = if @is_bare_fraction and numerator == 1 { 2 } else { 1 }
    return Figure { count: @signed(count.mul_int(split)), place: 0, parts: denominator * split }
  }

  placeholders = @placeholder_count(zeros)
  kept = @digits[..@digits.size - placeholders]
  proof digit_strings.trailing_zeros_multiply(@digits, kept.size)
  Figure { count: @signed(number_in(kept)), place: @exponent() + placeholders - @decimals }
}

// Whether the figure is `earlier` and this numeral together, under its sign. Every digit counts.
pub spec fn Numeral.means_after(self, earlier: Int, figure: Figure) -> Bool {
  size = (earlier * big.power(10, @decimals) + value_of(@digits)) * figure.parts
    + (@fraction?.numerator else 0)
  figure.place == -@decimals
    and figure.parts == (@fraction?.denominator else 1)
    and figure.count.value() == if @is_negative { -size } else { size }
}

// The figure for a mixed measurement that ends with this. Its first part is `earlier` of this unit.
pub fn Numeral.figure_after(self, earlier: Integer) -> Figure {
  claim @means_after(earlier.value(), result)

  var size = earlier.mul(Integer.from_int(10).pow(@decimals)).add(number_in(@digits))
  if @fraction is some(fraction) {
    size = size.mul_int(fraction.denominator).add_int(fraction.numerator)
  }

  Figure { count: @signed(size), place: -@decimals, parts: @fraction?.denominator else 1 }
}

pub spec fn Numeral.exact_whole_size(self) -> Int { value_of(@digits) * big.power(10, @exponent()) }

// Its value without its sign, if it's a whole number.
pub fn Numeral.whole_size(self) -> Integer {
  claim result.value() == @exact_whole_size()

  number_in(@digits).mul(Integer.from_int(10).pow(@exponent()))
}

fn number_in(digits: Str) -> Integer {
  (Nat.parse_decimal(digits, max_digits: digits.size)
    else panic("these are all digits")).to_integer()
}

fn Numeral.signed(self, take size: Integer) -> Integer {
  if @is_negative { size.neg() } else { size }
}

// Whether a range's first numeral may be in hundreds too, as it is in "two to three hundred".
pub fn may_share_hundred(first: Numeral, last: Numeral) -> Bool {
  hundreds = last.hundreds else return false
  first.hundreds is none and not Ratio.of(hundreds).is_at_most(first.figure(:significant).value())
}

// Whether a range's first whole number may be in thousands or hundreds too, as in "2–3,000".
pub fn may_share_zeros(first: Numeral, last: Numeral) -> Bool {
  for group in [1000, 100] {
    division = last.whole_size().div_rem_floor(Integer.from_int(group)) else panic("it isn't zero")
    if division.remainder.is_zero() { return first.whole_size().compare(division.quotient) < 0 }
  }

  false
}

// A number in words has the digits that it stands for.
pub fn Numeral.has_fewer_digits(self, other: Numeral) -> Bool { @digits.size < other.digits.size }

// Whether a hyphen or an "and" between these would make one number of them, as in "1 and 1/2".
pub fn run_together(first: Numeral, last: Numeral) -> Bool {
  first.is_whole_number() and not first.is_zero() and last.is_bare_fraction and not last.is_negative
}

// A range's whole-number end is suggested like its fractional end.
pub fn Numeral.styled_like(self, other_end: Numeral) -> Numeral {
  if @is_whole_number() { Numeral { ..self, fraction: other_end.fraction } } else { self }
}

// Whether this could be the next group of a longer number, as "five hundred" is after "thousand".
pub fn Numeral.can_follow(self, larger: Multiplier) -> Bool {
  larger.exponent == @exponent() + 3 and (@multiplier is not none or @hundreds is not none)
}

fn Numeral.exponent(self) -> Int { @multiplier?.exponent else 0 }

fn Numeral.placeholder_count(self, zeros: Zeros) -> Int {
  claim 0 <= result < @digits.size and are_zeros(@digits.bytes[@digits.size - result..])
  claim zeros.allow(value_of(@digits.bytes[..@digits.size - result]), result, @decimals)

  proof if are_zeros(@digits) {
    digit_strings.leading_zeros_add_nothing(@digits, @digits.size)
  }

  first = @digits.bytes.find_where(digit => digit != '0') else return 0
  last = @digits.bytes.find_last_where(digit => digit != '0') else panic("there's a first")
  if @decimals > 0 { return 0 }
  last_significant = match zeros {
    :placeholders => last
    :two_digits => max(last, first + 1)
    :significant => @digits.size - 1
  }

  proof digit_strings.size_bounds_value(
    @digits.bytes[..min(last_significant + 1, @digits.size)],
    first,
  )
  max(@digits.size - 1 - last_significant, 0)
}

// Writes a figure that can take this numeral's place, with the same multiplier.
pub fn Numeral.rewrite(self, figure: Figure) -> Text {
  claim result
    == (if figure.count.value() < 0 { "-" } else { "" })
      + (if figure.parts == 1 { @unsigned_text(figure) } else { @fraction_text(figure) })
      + (if @multiplier is some(multiplier) { " {multiplier.name}" } else { "" })

  sign = if figure.count.sign() < 0 { "-" } else { "" }
  text = sign + if figure.parts == 1 { @unsigned_text(figure) } else { @fraction_text(figure) }
  if @multiplier is some(multiplier) { "{text} {multiplier.name}" } else { text }
}

// Writes a whole number in full, with no sign.
pub fn Numeral.whole_text(self, number: Integer) -> Text {
  Numeral { ..self, multiplier: none }.unsigned_text(Figure { count: number, place: 0 })
}

fn Numeral.fraction_text(self, figure: Figure) -> Text {
  (whole, left) =
    fractions.in_lowest_terms(figure.count.magnitude, figure.parts, @fraction?.is_character == true)
  digits = @whole_text(whole.to_integer())
  fraction = left else return digits
  fraction.written_after(if digits == "0" { "" } else { digits })
}

// The digits that are written for a figure whose last one is at `place`.
spec fn written_digits(figure: Figure, place: Int) -> [u8] {
  zeros = if figure.count.value() == 0 { 0 } else { max(place, 0) }
  digits = decimal(figure.count.value().abs()) + repeated_byte('0', zeros)
  repeated_byte('0', max(-place, 0) + 1 - digits.size) + digits
}

// Writes the part that `parse` reads.
fn Numeral.unsigned_text(self, figure: Figure) -> Text {
  claim is_well_formed(result)
  claim digits_in(result) == written_digits(figure, figure.place - @exponent())
  claim decimals_in(result).size == max(@exponent() - figure.place, 0)

  place = figure.place - @exponent()
  decimals = max(-place, 0)
  zeros = if figure.count.is_zero() { 0 } else { max(place, 0) }
  unpadded = figure.count.magnitude.decimal() + "0".repeat(zeros)
  digits = "0".repeat(decimals + 1 - unpadded.size) + unpadded
  prove digits.bytes == written_digits(figure, place)
  whole = digits[..digits.size - decimals]
  is_grouped = whole.size > if @has_commas { 3 } else { 4 }
  grouped = if is_grouped { digit_strings.group_in_threes(whole) } else { "{whole}" }
  prove without_commas(grouped) == whole.bytes
  prove not grouped.bytes.has('.')
  if decimals > 0 { "{grouped}.{digits[whole.size..]}" } else { grouped }
}

// Reads the numeral that starts at token `start`, and returns it with the index of the next token.
pub fn read(passage: Passage, start: Int) -> (Numeral, Int)? {
  read_plain(passage, start, past_sign(passage, start))
}

// The same, but this also reads "½", "1½", "1 ½", "1/2", "1 1/2" and "1-1/2".
pub fn read_with_fraction(passage: Passage, start: Int) -> (Numeral, Int)? {
  after_sign = past_sign(passage, start)
  (numeral, end) =
    read_fraction(passage, after_sign) else return read_plain(passage, start, after_sign)
  (Numeral { ..numeral, is_negative: is_minus(passage, start) }, end)
}

fn read_plain(passage: Passage, start: Int, after_sign: Int) -> (Numeral, Int)? {
  (numeral, end) = try read_unsigned(passage, after_sign)
  is_negative = is_minus(passage, start)
  multiplier = Multiplier.from_name(passage.key(end))
  (Numeral { ..numeral, is_negative, multiplier }, if multiplier is none { end } else { end + 1 })
}

fn read_fraction(passage: Passage, start: Int) -> (Numeral, Int)? {
  if not passage.has(start, :number) { return none }
  if fractions.read(passage, start) is some((fraction, end)) {
    return (Numeral { digits: "0", fraction, is_bare_fraction: true }, end)
  }

  if fractions.split_character(passage.key(start)) is some((whole, fraction)) {
    return (try with_fraction(whole, fraction), start + 1)
  }

  has_hyphen = passage.has_hyphen(start + 1)
  if passage.is_attached(start + 1) and not has_hyphen { return none }
  (fraction, end) = try fractions.read(passage, if has_hyphen { start + 2 } else { start + 1 })
  (try with_fraction(passage.key(start), fraction), end)
}

fn with_fraction(whole: Str, fraction: Proper) -> Numeral? {
  numeral = try Numeral.parse(whole)
  if numeral.is_whole_number() { Numeral { ..numeral, fraction } } else { none }
}

// Skips any sign at token `at`, along with the hyphen in "minus-20".
pub fn past_sign(passage: Passage, at: Int) -> Int {
  is_plus = passage.key(at) == "+" and passage.is_attached(at + 1)
  if not is_plus and not is_minus(passage, at) { return at }
  has_hyphen = passage.has(at, :word) and passage.key(at + 1) == "-" and passage.is_attached(at + 1)
  if has_hyphen { at + 2 } else { at + 1 }
}

// Goes back from the number at token `at` over any sign that it has.
pub fn sign_start(passage: Passage, at: Int) -> Int {
  [at - 2, at - 1].first_where(sign => past_sign(passage, sign) == at) else at
}

// A dash is a sign in "(-5", "to -5" and "-10–-5", but not in "10-12", "a - 5", "far--12 miles" or
// "+/-2".
fn is_minus(passage: Passage, at: Int) -> Bool {
  if follows_plus_or(passage, at) { return false }
  if passage.key(at) != "-" { return passage.key(at) is "minus" | "negative" }
  if passage.tokens[at].text == "−" { return true }
  follows_range_dash = passage.tokens[at].text == "-" and passage.tokens.get(at - 1)?.text == "–"
  can_start_number =
    not passage.is_attached(at) or follows_range_dash or openers.has(passage.key(at - 1))
  can_start_number and passage.is_attached(at + 1)
}

// If the number at token `at` has a dash that wasn't read as its sign but may be one, returns where
// the dash starts. That's so in "was —20" and "c.-20", but not in "cold—20" or "+/-2".
pub fn doubtful_sign_before(passage: Passage, at: Int) -> Int? {
  dash = before_dashes(passage, at)
  if dash == at or follows_plus_or(passage, dash) { return none }
  is_long = at - dash > 1 or passage.key(dash) != "-"
  is_punctuation = passage.is_attached(dash)
    and (is_long or not passage.has(dash - 1, :symbol) or passage.key(dash - 1) is ")" | "]")
  if is_punctuation { none } else { dash }
}

// If the number at token `at` has no sign, and follows a dash and a space, returns where the dash
// starts. That's so in "was - 20" and "was -- 20", but not in "- +20" or "+/- 2".
pub fn spaced_dash_before(passage: Passage, at: Int) -> Int? {
  has_sign = past_sign(passage, at) > at
  if has_sign or passage.is_attached(at) or not passage.is_dash(at - 1) { return none }
  dash = before_dashes(passage, at - 1)
  if follows_plus_or(passage, dash) { none } else { dash }
}

// Goes back from token `at` over the dashes that are written up against it.
fn before_dashes(passage: Passage, at: Int) -> Int {
  var start = at
  while passage.is_attached(start) and passage.is_dash(start - 1) { start -= 1 }
  start
}

// True of "±", "+/-" and "plus or minus", with or without hyphens.
pub fn ends_plus_or_minus(passage: Passage, last: Int) -> Bool {
  sign = if passage.key(last - 1) == "minus" and passage.key(last) == "-" { last - 1 } else { last }
  follows_plus = passage.key(sign - 2) is "+" | "plus" or follows_plus_or(passage, sign)
  passage.key(last) == "±" or (follows_plus and passage.key(sign) is "-" | "minus")
}

// Whether this token comes after "+/", "plus or" or "plus-or-".
fn follows_plus_or(passage: Passage, at: Int) -> Bool {
  joiner = passage.before_hyphen(at)
  passage.key(joiner) is "/" | "or" and passage.key(passage.before_hyphen(joiner)) is "+" | "plus"
}

const openers = word_list(`( [ / — { | ~ ≈ = < > ≤ ≥ : , ; … " ' “ ‘ „ « ‹ _ *`)
const below_twenty = word_list("""
  zero one two three four five six seven eight nine ten eleven twelve thirteen fourteen fifteen
  sixteen seventeen eighteen nineteen
  """)
const tens = word_list("twenty thirty forty fifty sixty seventy eighty ninety")

// Words are read as the digits that they stand for, up to "ninety-nine hundred".
fn read_unsigned(passage: Passage, start: Int) -> (Numeral, Int)? {
  if passage.has(start, :number) { return (try Numeral.parse(passage.key(start)), start + 1) }

  var value = try word_value(passage.key(start)), end = start + 1
  units_at = passage.past_hyphen(end)
  if value >= 20 and word_value(passage.key(units_at)) is some(units) and 1 <= units <= 9 {
    value += units
    end = units_at + 1
  }

  if passage.key(end) == "hundred" {
    return (Numeral { digits: "{value * 100}", is_in_words: true, hundreds: value }, end + 1)
  }

  (Numeral { digits: "{value}", is_in_words: true }, end)
}

fn word_value(word: Str) -> Int? {
  if tens.find(word) is some(at) { return 20 + 10 * at }
  below_twenty.find(word)
}

// Whether this token is a number or part of one, even one that `read` can't read.
pub fn is_number_part(passage: Passage, at: Int) -> Bool {
  key = passage.key(at)
  passage.has(at, :number)
    or word_value(key) is not none
    or Multiplier.from_name(key) is not none
    or key is "hundred" | "dozen" | "half" | "quarter" | "quarters" | "nought" | "oh"
}

const denominators =
  word_list("half third quarter fourth fifth sixth eighth tenth sixteenth hundredth thousandth")

// Whether this token can end a fraction in words, as in "two thirds".
pub fn is_denominator(passage: Passage, at: Int) -> Bool {
  denominators.has(passage.key(at).trim_suffix("s"))
}

pub fn ends_number(passage: Passage, at: Int) -> Bool {
  is_number_part(passage, at) or is_odd_digit(passage, at)
}

// True of the "⁸" in "10⁸", but not of the "²" in "km²" or of a footnote's mark.
pub fn is_odd_digit(passage: Passage, at: Int) -> Bool {
  follows_text =
    passage.is_attached(at) and (passage.has(at - 1, :word) or passage.key(at - 1) is "." | ",")
  passage.has(at, :symbol) and passage.has_digits(at) and not follows_text
}
