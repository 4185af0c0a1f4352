// Proves that a suggestion still passes once it has been written out and read again.
part of numerals

// Does what an editor does: puts the suggested digits in place of the second numeral's, with the
// sign and the multiplier that `rewrite` gives them, and checks again. Only its claim is ever used.
pub fn suggestion_passes(
  conversion: Conversion,
  first: Figure,
  second: Numeral,
  zeros: Zeros,
) -> Bool {
  claim result

  suggested = conversion.suggest(first, Rounding { place: second.figure(zeros).place })
  unsigned = Numeral.parse(second.unsigned_text(suggested)) else return false
  written = Numeral {
    ..unsigned,
    is_negative: suggested.count.sign() < 0,
    multiplier: second.multiplier,
  }

  reread = written.figure(zeros)
  value = first.value()

  proof written_value(suggested, suggested.place - second.exponent())
  proof no_digit_is_gained(written, suggested, reread, zeros)
  proof coarser_figure_covers(suggested, reread, conversion.exact(first.exact()))
  proof honest_rounding_agrees(conversion, value, first, reread)
  conversion.agrees(first, reread)
}

proof fn written_value(figure: Figure, place: Int) {
  claim value_of(written_digits(figure, place)) == figure.count.value().abs() * big.power(10, place)

  size = figure.count.value().abs()
  digits = decimal(size) + repeated_byte('0', if size == 0 { 0 } else { max(place, 0) })
  padded = written_digits(figure, place)
  digit_strings.trailing_zeros_multiply(digits, decimal(size).size)
  digit_strings.leading_zeros_add_nothing(padded, padded.size - digits.size)
}

// Zeros that were only written to fill out a whole number are never read as significant.
proof fn no_digit_is_gained(written: Numeral, suggested: Figure, reread: Figure, zeros: Zeros) {
  require written.means(reread, zeros), written.is_negative == (suggested.count.value() < 0)
  require written.fraction is none
  require written.decimals == max(written.exponent() - suggested.place, 0)
  require value_of(written.digits)
    == suggested.count.value().abs() * big.power(10, suggested.place - written.exponent())
  require suggested.place <= written.exponent()
    or (zeros != :significant and suggested.count.value().abs() >= 10)
  claim reread.place >= suggested.place
  claim reread.count.value() * big.power(10, reread.place - suggested.place)
    == suggested.count.value()

  filled = max(suggested.place - written.exponent(), 0)
  dropped = reread.place - (written.exponent() - written.decimals)
  if dropped >= filled {
    big.exponents_add(10, dropped - filled, filled)
    prove reread.count.value().abs() * big.power(10, dropped - filled)
      == suggested.count.value().abs()
  } else {
    big.exponents_add(10, filled - dropped, dropped)
    prove reread.count.value().abs()
      == suggested.count.value().abs() * big.power(10, filled - dropped)

    // So it would have three digits or more and end in 0, which only strict zeros allow.
    prove reread.count.value().abs()
      == 10 * (suggested.count.value().abs() * big.power(10, filled - dropped - 1))
  }
}
