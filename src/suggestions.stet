// Rounds and writes a suggestion in the style of the measurement that it replaces.
import big { Integer }
import ./figure { Figure }
import ./measurements { Measurement }
import ./numerals { Numeral, Zeros }
import ./pairs { Pair }
import ./rounding { Rounding }
import ./tokens { Passage }
import ./units { Unit }

// The numeral that the suggestion for this end is modeled on.
fn style_of(second: Measurement, at: Int) -> Numeral {
  second.numerals[at].styled_like(second.numerals[second.numerals.size - 1 - at])
}

pub fn rounding_for(pair: Pair, at: Int, zeros: Zeros) -> Rounding {
  // Decimals are rounded where the author rounded, and two parts are rounded to their step.
  spec figure_written = pair.second.figure(at, zeros)
  claim if pair.second.is_plain() { result == Rounding { place: figure_written.place } }
  claim if pair.second.numerals[at].fraction is some(fraction) {
    result.denominator == fraction.denominator
  }

  claim (result.mixed_from is not none) == (pair.second.first_part is not none)
  claim if pair.second.first_part is not none and pair.second.numerals.size == 1 {
    result.place == figure_written.place and result.parts() == figure_written.parts
  }

  style = style_of(pair.second, at)
  denominator = style.fraction?.denominator
  first = pair.second.first_part
    else return Rounding { place: style.figure(zeros).place, denominator }
  figure = pair.second.figure(at, zeros)
  mixed_from = if needs_both_parts(pair) {
    Integer.from_int(0)
  } else {
    figure.steps_in(first.size)
  }

  Rounding { place: figure.place, denominator, mixed_from }
}

// Whether its suggestion may be in fives, where the user asked for that in these units.
pub fn takes_fives(second: Measurement, units: [Unit]) -> Bool {
  units.any(unit => unit.is_same_as(second.unit))
    and second.first_part is none
    and second.numerals.all(numeral => numeral.is_whole_number() and numeral.is_all_digits())
}

// "10 in (0 ft 10 in)" passes, but "10 in (10 in)" wouldn't be checked.
fn needs_both_parts(pair: Pair) -> Bool {
  pair.first.first_part is none and pair.first.unit.is_same_as(pair.second.unit)
}

// There's a figure for each of the second measurement's numerals.
pub fn write(pair: Pair, figures: [Figure]) -> Text {
  second = pair.second
  if second.first_part is some(first) {
    (larger, rest) = figures[0].carry(first.size)
    if not larger.is_zero() or needs_both_parts(pair) {
      sign = if figures[0].count.negative { "-" } else { "" }
      comma = if first.has_comma { "," } else { "" }
      return "{sign}{first.numeral.whole_text(larger)} {first.unit_name}{comma} "
        + "{second.numerals[0].rewrite(rest)} {second.unit_name}"
    }
  }

  numbers = List.filled_by(second.numerals.size, at => style_of(second, at).rewrite(figures[at]))
  joiner = if numbers is [first, last] and is_misread(first, second.joiner, last) {
    " to "
  } else {
    second.joiner
  }

  "{numbers.join(joiner)} {second.unit_name}"
}

// "-10--5" and "1-3/4" couldn't be read as ranges, and "-10–-5" is hardly better.
fn is_misread(first: Str, joiner: Str, last: Str) -> Bool {
  if last.starts_with("-") { return not joiner.starts_with(" ") }
  (tokens.is_hyphen(joiner) or joiner == " and ")
    and numerals.read_with_fraction(Passage(first), 0) is some((low, _))
    and numerals.read_with_fraction(Passage(last), 0) is some((high, _))
    and numerals.run_together(low, high)
}
