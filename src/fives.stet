// Suggestions in multiples of 5, as cookbooks print them.
import big
import ./conversion { Conversion }
import ./figure { Figure }
import ./numerals { Numeral, Zeros }
import ./ratio { Fraction, Ratio }

// A smaller conversion would be moved too far.
const smallest = 25

spec fn is_large_enough(value: Fraction) -> Bool { value.top.abs() >= 25 * value.bottom }

// Whether this is the multiple of 5 that's nearest to `value`. A tie has to have gone away from
// zero.
spec fn is_nearest_multiple(whole: Int, value: Fraction) -> Bool {
  twice_miss = 2 * (whole * value.bottom - value.top)
  whole % 5 == 0
    and twice_miss.abs() <= 5 * value.bottom
    and (whole > 0 or twice_miss != 5 * value.bottom)
    and (whole < 0 or twice_miss != -5 * value.bottom)
}

// Whether the figure is that multiple, with just the digits that would be read as significant.
spec fn is_rounded_from(figure: Figure, value: Fraction, zeros: Zeros) -> Bool {
  figure.parts == 1
    and figure.place >= 0
    and is_nearest_multiple(figure.count.value() * big.power(10, figure.place), value)
    and zeros.allow(figure.count.value().abs(), figure.place, 0)
}

// Whether this is the multiple of 5 to suggest for `first`.
pub spec fn is_due(figure: Figure, conversion: Conversion, first: Figure, zeros: Zeros) -> Bool {
  value = conversion.exact(first.exact())
  is_large_enough(value)
    and is_rounded_from(figure, value, zeros)
    and conversion.overlaps(first, figure)
}

// Whether the conversion is too small, or its nearest multiple of 5 would be called wrong.
pub spec fn are_ruled_out(conversion: Conversion, first: Figure, zeros: Zeros) -> Bool {
  value = conversion.exact(first.exact())
  not is_large_enough(value) or any figure: Figure {
    is_rounded_from(figure, value, zeros) and not conversion.overlaps(first, figure)
  }
}

// Converts `first`, and rounds it to a multiple of 5. There's none if the conversion is small, or
// if the pair would still be wrong with it, as "8.00 oz (225 g)" is.
pub fn suggest(conversion: Conversion, first: Figure, zeros: Zeros) -> Figure? {
  claim if result is some(multiple) {
    is_due(multiple, conversion, first, zeros)
  } else {
    are_ruled_out(conversion, first, zeros)
  }

  value = conversion.apply(first.value())
  if not Ratio.of(smallest).is_at_most(Ratio { ..value, top: value.top.abs() }) { return none }
  figure = nearest(value, zeros)
  if conversion.agrees(first, figure) { figure } else { none }
}

// It has the step that it would be read with, so 225 is to the nearest 1 and 230 may be to 10.
fn nearest(value: Ratio, zeros: Zeros) -> Figure {
  claim is_rounded_from(result, value.exact(), zeros)

  fives = Figure.nearest(value.over(Ratio.of(5)), 0).count
  Numeral.from_whole(fives.mul_int(5)).figure(zeros)
}
