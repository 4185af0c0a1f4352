// Rounded numbers, and the interval of values that each one stands for.
import big { Integer }
import ./ratio { Fraction, Ratio, at_most, is_above_zero, product }

// The number `count` × 10^`place`, where `place` is that of its last significant digit. So 2.5 is
// 25 at place -1, 2.50 is 250 at place -2, and 1,600 to the nearest hundred is 16 at place 2.
// A fraction splits that step into `parts`, so 1¾ is 7 at place 0, in 4 parts.
pub data Figure { count: Integer, place: Int, parts: Parts = 1 }

pub type Parts = Int where it > 0

pub spec fn exact_step(place: Int, parts: Parts) -> Fraction {
  claim result.top > 0 and result.bottom > 0

  Fraction { top: big.power(10, max(place, 0)), bottom: big.power(10, max(-place, 0)) * parts }
}

pub spec fn Figure.exact(self) -> Fraction {
  product(Fraction { top: @count.value(), bottom: 1 }, exact_step(@place, @parts))
}

// Half a step below the figure.
pub spec fn Figure.exact_low(self) -> Fraction {
  product(Fraction { top: 2 * @count.value() - 1, bottom: 2 }, exact_step(@place, @parts))
}

// Half a step above the figure.
pub spec fn Figure.exact_high(self) -> Fraction {
  product(Fraction { top: 2 * @count.value() + 1, bottom: 2 }, exact_step(@place, @parts))
}

// Whether `value` could have been rounded to this figure. A tie may have gone either way.
pub spec fn Figure.covers(self, value: Fraction) -> Bool {
  at_most(@exact_low(), value) and at_most(value, @exact_high())
}

// Whether no figure with this step is nearer to `value`. A tie has to have gone away from zero.
pub spec fn Figure.is_nearest_to(self, value: Fraction) -> Bool {
  @covers(value)
    and (@count.value() > 0 or not at_most(value, @exact_low()))
    and (@count.value() < 0 or not at_most(@exact_high(), value))
}

// Whether `value` is less than 9.5 steps from zero, so that it rounds to one digit at this place.
pub spec fn has_one_digit_at(value: Fraction, place: Int) -> Bool {
  not reaches(value, 10, exact_step(place, 1))
}

// Whether this is the figure to suggest for `value`, where the author rounded at `place`. It's the
// nearest, it has two digits unless it's zero, and it's no finer than `place` unless it needs to
// be.
pub spec fn Figure.is_suggestion_for(self, value: Fraction, place: Int) -> Bool {
  @parts == 1
    and @is_nearest_to(value)
    and if value.top == 0 {
      @count.value() == 0 and @place == min(place, 0)
    } else {
      @count.value().abs() >= 10
        and (@place == place or (@place < place and has_one_digit_at(value, @place + 1)))
    }
}

// Returns 10^`place` / `parts`.
pub fn step(place: Int, parts: Parts) -> Ratio {
  claim result.exact() == exact_step(place, parts)

  ten = Integer.from_int(10)
  Ratio { top: ten.pow(max(place, 0)), bottom: ten.pow(max(-place, 0)).mul_int(parts) }
}

pub fn Figure.value(self) -> Ratio {
  claim result.exact() == @exact()
  claim @covers(result.exact())

  Ratio { top: @count, bottom: Integer.from_int(1) }.times(step(@place, @parts))
}

pub fn Figure.low(self) -> Ratio {
  claim result.exact() == @exact_low()

  Ratio { top: @count.mul_int(2).sub_int(1), bottom: Integer.from_int(2) }.times(
    step(@place, @parts)
  )
}

pub fn Figure.high(self) -> Ratio {
  claim result.exact() == @exact_high()

  Ratio { top: @count.mul_int(2).add_int(1), bottom: Integer.from_int(2) }.times(
    step(@place, @parts)
  )
}

// Rounds to the given step, with ties going away from zero.
pub fn Figure.nearest(value: Ratio, place: Int, parts: Parts = 1) -> Figure {
  claim result.place == place and result.parts == parts and result.is_nearest_to(value.exact())
  claim if parts == 1 {
    (result.count.value().abs() < 10) == has_one_digit_at(value.exact(), place)
  }

  claim if value.exact().top == 0 { result.count.value() == 0 }

  steps = value.over(step(place, parts))
  count = steps.top.div_rounded(steps.bottom, :half_up) else panic("a denominator is never zero")

  // Rounding moved it by at most half a step.
  prove (2 * count.value() - 1) * steps.bottom.value()
    <= 2 * steps.top.value()
    <= (2 * count.value() + 1) * steps.bottom.value()
  figure = Figure { count, place, parts }
  proof nearest_count_reaches(figure, value.exact(), 10)
  figure
}

// Whether `value` is within half a step of being so many steps from zero, or is further out.
pub spec fn reaches(value: Fraction, steps: Int, step: Fraction) -> Bool {
  at_most(product(Fraction { top: 2 * steps - 1, bottom: 2 }, step), Fraction {
    top: value.top.abs(),
    bottom: value.bottom,
  })
}

pub proof fn nearest_count_reaches(figure: Figure, value: Fraction, steps: Int) {
  require value.bottom > 0, figure.is_nearest_to(value)
  claim (figure.count.value().abs() >= steps)
    == reaches(value, steps, exact_step(figure.place, figure.parts))

  step = exact_step(figure.place, figure.parts)
  size = figure.count.value().abs()
  (half_step, distance) = (step.top * value.bottom, 2 * step.bottom * value.top.abs())
  prove (2 * size - 1) * half_step <= distance < (2 * size + 1) * half_step
}

// Rounds to the given place, or to a finer one if that would leave less than two digits. Otherwise
// a wild figure, as in "1 inch (100 cm)", would get a suggestion of 0.
pub fn Figure.with_two_digits(value: Ratio, place: Int) -> Figure {
  claim result.is_suggestion_for(value.exact(), place)

  if value.top.is_zero() { return Figure.nearest(value, min(place, 0)) }

  // This is within one place of the value's first digit, so the loop is short.
  magnitude = digit_count(value.top) - digit_count(value.bottom)
  proof no_place_is_skipped(value.exact(), digit_count(value.top), digit_count(value.bottom))
  var figure = Figure.nearest(value, min(place, magnitude))
  while digit_count(figure.count) < 2 {
    invariant (figure.count.value().abs() < 10) == has_one_digit_at(value.exact(), figure.place)

    figure = Figure.nearest(value, figure.place - 1)
  }

  figure
}

// How many of its steps there are in so many of its unit.
pub fn Figure.steps_in(self, units: Integer) -> Integer {
  require @place <= 0
  claim result.value() == units.value() * big.power(10, -@place) * @parts

  units.mul(Integer.from_int(10).pow(-@place)).mul_int(@parts)
}

// Splits it, without its sign, into a number of a unit that's `size` times as large, and the rest.
pub fn Figure.carry(self, size: Integer) -> (Integer, Figure) {
  require @place <= 0, is_above_zero(size)
  spec steps = size.value() * big.power(10, -@place) * @parts

  // Nothing is lost, and nothing is left to carry.
  claim result.1.place == @place and result.1.parts == @parts
  claim result.0.value() * steps + result.1.count.value() == @count.value().abs()
  claim result.0.value() >= 0 and 0 <= result.1.count.value() < steps

  division = @count.abs().div_rem_floor(@steps_in(size)) else panic("no unit is empty")
  (division.quotient, Figure { ..self, count: division.remainder })
}

fn digit_count(number: Integer) -> Int {
  claim result == decimal(number.value().abs()).size
  claim (result < 2) == (number.value().abs() < 10)

  number.magnitude.decimal().size
}

proof fn digits_bound_a_number(number: Int) {
  require number > 0
  claim big.power(10, decimal(number).size - 1) <= number < big.power(10, decimal(number).size)

  if number >= 10 { digits_bound_a_number(number / 10) }
}

// Just above the place where `with_two_digits` starts, the value is less than one step.
proof fn no_place_is_skipped(value: Fraction, top_digits: Int, bottom_digits: Int) {
  require value.top != 0, value.bottom > 0
  require top_digits == decimal(value.top.abs()).size, bottom_digits == decimal(value.bottom).size
  claim has_one_digit_at(value, top_digits - bottom_digits + 1)

  // The top is below 10^top_digits, and the bottom is at least 10^(bottom_digits - 1).
  digits_bound_a_number(value.top.abs())
  digits_bound_a_number(value.bottom)
  place = top_digits - bottom_digits + 1
  big.exponents_add(10, top_digits, max(-place, 0))
  big.exponents_add(10, bottom_digits - 1, max(place, 0))
}

// 1,600 to the nearest hundred covers all that 1,600 to the nearest ten does.
pub proof fn coarser_figure_covers(fine: Figure, coarse: Figure, value: Fraction) {
  require value.bottom > 0, fine.covers(value), coarse.place >= fine.place
  require fine.parts == 1, coarse.parts == 1
  require coarse.count.value() * big.power(10, coarse.place - fine.place) == fine.count.value()
  claim coarse.covers(value)

  times = big.power(10, coarse.place - fine.place)
  (small, large) = (exact_step(fine.place, 1), exact_step(coarse.place, 1))
  big.exponents_add(10, max(coarse.place, 0), max(-fine.place, 0))
  big.exponents_add(10, max(fine.place, 0), max(-coarse.place, 0))
  big.exponents_add(10, coarse.place - fine.place, max(fine.place, 0) + max(-coarse.place, 0))
  prove large.top * small.bottom == times * (small.top * large.bottom)
  prove at_most(coarse.exact_low(), fine.exact_low())
  prove at_most(fine.exact_high(), coarse.exact_high())

  // The coarse interval reaches as far as the fine one at each end.
  ratio.order_is_transitive(coarse.exact_low(), fine.exact_low(), value)
  ratio.order_is_transitive(value, fine.exact_high(), coarse.exact_high())
}

// 3/4 covers all that 6/8 does.
pub proof fn fewer_parts_cover(fine: Figure, coarse: Figure, value: Fraction) {
  require value.bottom > 0,
    fine.covers(value),
    coarse.place == fine.place,
    coarse.parts <= fine.parts
  require coarse.count.value() * fine.parts == fine.count.value() * coarse.parts
  claim coarse.covers(value)

  prove at_most(coarse.exact_low(), fine.exact_low())
  prove at_most(fine.exact_high(), coarse.exact_high())

  // The coarse interval reaches as far as the fine one at each end.
  ratio.order_is_transitive(coarse.exact_low(), fine.exact_low(), value)
  ratio.order_is_transitive(value, fine.exact_high(), coarse.exact_high())
}
