// Rounded numbers, and the interval of values that each one stands for.
import big { Integer }
import ./ratio { Fraction, Ratio, at_most, product }

// The number `count` × 10^`place`, where `place` is that of its last significant digit. So 2.5 is
// 25 at place -1, 2.50 is 250 at place -2, and 1,600 to the nearest hundred is 16 at place 2.
pub data Figure { count: Integer, place: Int }

pub spec fn exact_step(place: Int) -> Fraction {
  claim result.top > 0 and result.bottom > 0

  Fraction { top: big.power(10, max(place, 0)), bottom: big.power(10, max(-place, 0)) }
}

// Half a step below the figure.
pub spec fn Figure.exact_low(self) -> Fraction {
  product(Fraction { top: 2 * @count.value() - 1, bottom: 2 }, exact_step(@place))
}

// Half a step above the figure.
pub spec fn Figure.exact_high(self) -> Fraction {
  product(Fraction { top: 2 * @count.value() + 1, bottom: 2 }, exact_step(@place))
}

// Whether `value` could have been rounded to this figure. A tie may have gone either way.
pub spec fn Figure.covers(self, value: Fraction) -> Bool {
  at_most(@exact_low(), value) and at_most(value, @exact_high())
}

// Returns 10^`place`.
pub fn step(place: Int) -> Ratio {
  claim result.exact() == exact_step(place)

  ten = Integer.from_int(10)
  Ratio { top: ten.pow(max(place, 0)), bottom: ten.pow(max(-place, 0)) }
}

pub fn Figure.value(self) -> Ratio {
  claim result.exact() == product(Fraction { top: @count.value(), bottom: 1 }, exact_step(@place))
  claim @covers(result.exact())

  Ratio { top: @count, bottom: Integer.from_int(1) }.times(step(@place))
}

pub fn Figure.low(self) -> Ratio {
  claim result.exact() == @exact_low()

  Ratio { top: @count.mul_int(2).sub_int(1), bottom: Integer.from_int(2) }.times(step(@place))
}

pub fn Figure.high(self) -> Ratio {
  claim result.exact() == @exact_high()

  Ratio { top: @count.mul_int(2).add_int(1), bottom: Integer.from_int(2) }.times(step(@place))
}

// Rounds to the given place, with ties going away from zero.
pub fn Figure.nearest(value: Ratio, place: Int) -> Figure {
  claim result.place == place and result.covers(value.exact())

  steps = value.over(step(place))
  count = steps.top.div_rounded(steps.bottom, :half_up) else panic("a denominator is never zero")

  // Rounding moved it by at most half a step.
  prove (2 * count.value() - 1) * steps.bottom.value()
    <= 2 * steps.top.value()
    <= (2 * count.value() + 1) * steps.bottom.value()
  Figure { count, place }
}

// Rounds to the given place, or to a finer one if that would leave less than two digits. Otherwise
// a wild figure, as in "1 inch (100 cm)", would get a suggestion of 0.
pub fn Figure.with_two_digits(value: Ratio, place: Int) -> Figure {
  claim result.place <= place and result.covers(value.exact())

  if value.top.is_zero() { return Figure.nearest(value, min(place, 0)) }

  // This is within one place of the value's first digit, so the loop is short.
  magnitude = digit_count(value.top) - digit_count(value.bottom)
  var figure = Figure.nearest(value, min(place, magnitude))
  while digit_count(figure.count) < 2 { figure = Figure.nearest(value, figure.place - 1) }
  figure
}

fn digit_count(number: Integer) -> Int { number.magnitude.decimal().size }
