// Proves that a suggestion still passes once it has been written out and read again.
part of numerals

// Does what an editor does: puts the suggested digits in place of the second numeral's, with the
// sign and the multiplier that `rewrite` gives them, and checks again. Only its claim is ever used.
pub fn suggestion_passes(
  conversion: Conversion,
  first: Figure,
  second: Numeral,
  zeros: Zeros,
) -> Bool {
  claim result

  suggested = conversion.suggest(first, Rounding { place: second.figure(zeros).place })
  unsigned = Numeral.parse(second.unsigned_text(suggested)) else return false
  written = Numeral {
    ..unsigned,
    is_negative: suggested.count.sign() < 0,
    multiplier: second.multiplier,
  }

  // It keeps its sign.
  prove written.is_negative == (suggested.count.value() < 0)
  reread = written.figure(zeros)
  value = first.value()

  proof written_value(suggested, suggested.place - second.exponent())
  proof no_digit_is_gained(written, suggested, reread, zeros)
  proof coarser_figure_covers(suggested, reread, conversion.exact(first.exact()))
  proof honest_rounding_agrees(conversion, value, first, reread)
  conversion.agrees(first, reread)
}

proof fn written_value(figure: Figure, place: Int) {
  claim value_of(written_digits(figure, place)) == figure.count.value().abs() * big.power(10, place)

  size = figure.count.value().abs()
  digits = decimal(size) + repeated_byte('0', if size == 0 { 0 } else { max(place, 0) })
  padded = written_digits(figure, place)
  digit_strings.trailing_zeros_multiply(digits, decimal(size).size)
  digit_strings.leading_zeros_add_nothing(padded, padded.size - digits.size)
}

// Zeros that were only written to fill out a whole number are never read as significant.
proof fn no_digit_is_gained(written: Numeral, suggested: Figure, reread: Figure, zeros: Zeros) {
  require written.means(reread, zeros), written.is_negative == (suggested.count.value() < 0)
  require written.fraction is none
  require written.decimals == max(written.exponent() - suggested.place, 0)
  require value_of(written.digits)
    == suggested.count.value().abs() * big.power(10, suggested.place - written.exponent())
  require suggested.place <= written.exponent()
    or (zeros != :significant and suggested.count.value().abs() >= 10)
  claim reread.place >= suggested.place
  claim reread.count.value() * big.power(10, reread.place - suggested.place)
    == suggested.count.value()

  filled = max(suggested.place - written.exponent(), 0)
  dropped = reread.place - (written.exponent() - written.decimals)
  if dropped >= filled {
    big.exponents_add(10, dropped - filled, filled)
    prove reread.count.value().abs() * big.power(10, dropped - filled)
      == suggested.count.value().abs()
  } else {
    big.exponents_add(10, filled - dropped, dropped)

    // It would keep some of the zeros that fill it out.
    prove reread.count.value().abs()
      == suggested.count.value().abs() * big.power(10, filled - dropped)

    // So it would have three digits or more and end in 0, which only strict zeros allow.
    prove reread.count.value().abs()
      == 10 * (suggested.count.value().abs() * big.power(10, filled - dropped - 1))
  }
}

// The same for a suggestion in fives.
pub fn fives_pass(conversion: Conversion, first: Figure, second: Numeral, zeros: Zeros) -> Bool {
  require second.is_all_digits()
  claim result

  // If there's none, it's in decimals, which `suggestion_passes` covers.
  suggested = fives.suggest(conversion, first, zeros) else return true
  unsigned = Numeral.parse(second.unsigned_text(suggested)) else return false
  written = Numeral { ..unsigned, is_negative: suggested.count.sign() < 0 }
  reread = written.figure(zeros)
  proof written_value(suggested, suggested.place)
  proof digits_are_read_one_way(suggested, reread, zeros)
  proof digits_are_read_one_way(reread, suggested, zeros)
  prove reread.place == suggested.place and reread.count.value() == suggested.count.value()
  conversion.agrees(first, reread)
}

// Of two readings of a whole number by the same rule, neither has more placeholders.
proof fn digits_are_read_one_way(a: Figure, b: Figure, zeros: Zeros) {
  spec a_size = a.count.value().abs()
  spec b_size = b.count.value().abs()

  require a.place >= 0, b.place >= 0
  require zeros.allow(a_size, a.place, 0), zeros.allow(b_size, b.place, 0)
  require a_size * big.power(10, a.place) == b_size * big.power(10, b.place)

  claim a.place <= b.place

  if a.place > b.place {
    big.exponents_add(10, a.place - b.place, b.place)

    // So `b` would have kept a zero that the rule drops.
    prove b_size == 10 * (a_size * big.power(10, a.place - b.place - 1))
  }
}

// What's read from the whole number and the fraction that `fraction_text` writes for this figure.
fn Numeral.reread_fraction(self, figure: Figure, is_negative: Bool) -> Numeral {
  require figure.parts is 2 | 3 | 4 | 8 | 16 | 32 | 64
  spec denominator = result.fraction?.denominator else 1
  claim result.is_negative == is_negative and result.decimals == 0 and result.multiplier is none
  claim (value_of(result.digits) * denominator + (result.fraction?.numerator else 0)) * figure.parts
    == figure.count.value().abs() * denominator
  claim denominator <= figure.parts
  claim if result.is_bare_fraction { value_of(result.digits) == 0 }

  (whole, fraction) = fractions.in_lowest_terms(figure.count.magnitude, figure.parts, false)
  Numeral {
    ..@reread_whole(whole.to_integer()),
    is_negative,
    fraction,
    is_bare_fraction: whole.is_zero() and fraction is not none,
  }
}

fn Numeral.reread_whole(self, number: Integer) -> Numeral {
  claim value_of(result.digits) == number.value().abs()
  claim result.decimals == 0 and result.multiplier is none

  Numeral.parse(@whole_text(number)) else panic("it's well formed")
}

// The same for a suggestion that's a fraction. It still passes in lowest terms, even though "½" has
// half the step.
pub fn fraction_passes(
  conversion: Conversion,
  first: Figure,
  second: Numeral,
  denominator: Denominator,
  zeros: Zeros,
) -> Bool {
  claim result

  suggested = conversion.suggest(first, Rounding { place: 0, denominator })
  if suggested.parts == 1 { return true }  // It's in decimals, which `suggestion_passes` covers.
  written = second.reread_fraction(suggested, suggested.count.negative)
  reread = written.figure(zeros)
  value = first.value()
  spec converted = conversion.exact(first.exact())
  prove suggested.place == 0 and suggested.covers(converted) and converted.bottom > 0
  proof nearest_count_reaches(suggested, converted, 3)
  prove suggested.count.value().abs() >= 3
  if written.fraction is none {
    whole = Figure { count: written.signed(number_in(written.digits)), place: 0 }
    proof fewer_parts_cover(suggested, whole, converted)
    proof coarser_figure_covers(whole, reread, converted)
  } else {
    proof fewer_parts_cover(suggested, reread, converted)
  }

  proof honest_rounding_agrees(conversion, value, first, reread)
  conversion.agrees(first, reread)
}

// The same for a suggestion in two parts, where the first unit is `size` of the second.
pub fn mixed_passes(
  conversion: Conversion,
  first: Figure,
  last: Numeral,
  size: Integer,
  rounding: Rounding,
) -> Bool {
  require is_above_zero(size), last.multiplier is none
  require rounding.place <= 0, rounding.place == 0 or rounding.denominator is none
  claim result

  suggested = conversion.suggest(first, rounding)
  is_negative = suggested.count.negative
  (larger, rest) = suggested.carry(size)
  written = if rest.parts == 1 {
    proof written_value(rest, rest.place)
    Numeral { ..(Numeral.parse(last.unsigned_text(rest)) else return false), is_negative }
  } else {
    last.reread_fraction(rest, is_negative)
  }

  reread = written.figure_after(last.reread_whole(larger).whole_size().mul(size))
  value = first.value()
  spec converted = conversion.exact(first.exact())
  prove reread.place == suggested.place and reread.parts <= suggested.parts

  // The last part has the same value as before, and so the two parts together do.
  spec earlier = larger.value() * size.value() * big.power(10, -suggested.place)
  spec last_count = value_of(written.digits) * reread.parts + (written.fraction?.numerator else 0)
  spec total = earlier * reread.parts + last_count
  prove last_count * suggested.parts == rest.count.value() * reread.parts
  prove reread.count.value() == if is_negative { -total } else { total }

  // Adding the same whole number to equal fractions keeps them equal.
  proof parts_add_up(earlier, last_count, reread.parts, rest.count.value(), suggested.parts)
  prove reread.count.value() * suggested.parts == suggested.count.value() * reread.parts
  proof fewer_parts_cover(suggested, reread, converted)
  proof honest_rounding_agrees(conversion, value, first, reread)
  conversion.agrees(first, reread)
}

proof fn parts_add_up(whole: Int, count: Int, parts: Int, other_count: Int, other_parts: Int) {
  require count * other_parts == other_count * parts
  claim (whole * parts + count) * other_parts == (whole * other_parts + other_count) * parts
}
