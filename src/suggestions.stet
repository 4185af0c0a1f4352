// Rounds and writes a suggestion in the style of the measurement that it replaces.
import ./figure { Figure }
import ./measurements { Measurement }
import ./numerals { Numeral, Zeros }
import ./rounding { Rounding }
import ./tokens { Passage }

// The numeral that the suggestion for this end is modeled on.
fn style_of(second: Measurement, at: Int) -> Numeral {
  second.numerals[at].styled_like(second.numerals[second.numerals.size - 1 - at])
}

pub fn rounding_for(second: Measurement, at: Int, zeros: Zeros) -> Rounding {
  style = style_of(second, at)
  Rounding { place: style.figure(zeros).place, denominator: style.fraction?.denominator }
}

// There's a figure for each of the measurement's numerals.
pub fn write(second: Measurement, figures: [Figure]) -> Text {
  numbers = List.filled_by(second.numerals.size, at => style_of(second, at).rewrite(figures[at]))
  joiner = if numbers is [first, last] and is_misread(first, second.joiner, last) {
    " to "
  } else {
    second.joiner
  }

  "{numbers.join(joiner)} {second.unit_name}"
}

// "-10--5" and "1-3/4" couldn't be read as ranges, and "-10–-5" is hardly better.
fn is_misread(first: Str, joiner: Str, last: Str) -> Bool {
  if last.starts_with("-") { return not joiner.starts_with(" ") }
  (tokens.is_hyphen(joiner) or joiner == " and ")
    and numerals.read_with_fraction(Passage(first), 0) is some((low, _))
    and numerals.read_with_fraction(Passage(last), 0) is some((high, _))
    and numerals.run_together(low, high)
}
