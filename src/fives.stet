// Suggestions in multiples of 5, as cookbooks print them.
import ./conversion { Conversion }
import ./figure { Figure }
import ./numerals { Numeral, Zeros }
import ./ratio { Ratio }

// A smaller conversion would be moved too far.
const smallest = 25

// Converts `first`, and rounds it to a multiple of 5. There's none if the conversion is small, or
// if the pair would still be wrong with it, as "8.00 oz (225 g)" is.
pub fn suggest(conversion: Conversion, first: Figure, zeros: Zeros) -> Figure? {
  value = conversion.apply(first.value())
  if not Ratio.of(smallest).is_at_most(Ratio { ..value, top: value.top.abs() }) { return none }
  figure = nearest(value, zeros)
  if conversion.agrees(first, figure) { figure } else { none }
}

// It has the step that it would be read with, so 225 is to the nearest 1 and 230 may be to 10.
fn nearest(value: Ratio, zeros: Zeros) -> Figure {
  fives = Figure.nearest(value.over(Ratio.of(5)), 0).count
  Numeral.from_whole(fives.mul_int(5)).figure(zeros)
}
