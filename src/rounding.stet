// How a suggestion is rounded, so that it looks like the figure that it replaces.
import big { Integer }
import ./figure { Figure, Parts, exact_step, nearest_count_reaches, reaches }
import ./fractions { Denominator }
import ./ratio { Fraction, Ratio }

// The author rounded at `place`, or wrote a fraction with this denominator.
pub data Rounding {
  place: Int,
  denominator: Denominator? = none,

  // If the author mixed two units, a suggestion of this many steps or more is mixed too.
  mixed_from: Integer? = none,
}

pub fn Rounding.parts(self) -> Parts { @denominator else 1 }

// Whether this is the figure to suggest for `value`.
pub spec fn Rounding.gives(self, figure: Figure, value: Fraction) -> Bool {
  if @is_mixed_for(value) {
    figure.place == @place and figure.parts == @parts() and figure.is_nearest_to(value)
  } else if @denominator is some(written) and has_three_parts(value, 64) {
    is_fraction_for(figure, value, written)
  } else {
    figure.is_suggestion_for(value, @place)
  }
}

spec fn Rounding.is_mixed_for(self, value: Fraction) -> Bool {
  @mixed_from is some(steps) and reaches(value, steps.value(), exact_step(@place, @parts()))
}

// It's the nearest in the first denominator that's tried and gives three parts.
spec fn is_fraction_for(figure: Figure, value: Fraction, written: Denominator) -> Bool {
  figure.place == 0
    and figure.is_nearest_to(value)
    and is_tried(figure.parts, written)
    and has_three_parts(value, figure.parts)
    and every fewer in 1..figure.parts {
      not (is_tried(fewer, written) and has_three_parts(value, fewer))
    }
}

// The author's denominator is tried unless it's 2, and so is each larger one.
spec fn is_tried(parts: Int, written: Denominator) -> Bool {
  (parts == 3 and written == 3) or (parts >= written and parts is 4 | 8 | 16 | 32 | 64)
}

// Whether `value` is at least two and a half of these parts from zero.
spec fn has_three_parts(value: Fraction, parts: Int) -> Bool {
  opaque
  2 * value.top.abs() * parts >= 5 * value.bottom
}

pub fn Rounding.round(self, value: Ratio) -> Figure {
  claim @gives(result, value.exact())

  if @mixed_from is some(steps) {
    figure = Figure.nearest(value, @place, @parts())
    proof nearest_count_reaches(figure, value.exact(), steps.value())
    if figure.count.abs().compare(steps) >= 0 { return figure }
  }

  if @denominator is some(written) and as_fraction(value, written) is some(figure) { return figure }
  Figure.with_two_digits(value, @place)
}

fn as_fraction(value: Ratio, written: Denominator) -> Figure? {
  claim (result is not none) == has_three_parts(value.exact(), 64)
  claim if result is some(figure) { is_fraction_for(figure, value.exact(), written) }

  var parts = if written == 2 { 4 } else { Int(written) }
  while parts <= 64 {
    invariant is_tried(parts, written) or parts == 128
    invariant every fewer in 1..parts {
      not (is_tried(fewer, written) and has_three_parts(value.exact(), fewer))
    }

    figure = Figure.nearest(value, 0, parts)
    proof nearest_count_reaches(figure, value.exact(), 3)
    prove (figure.count.value().abs() >= 3) == has_three_parts(value.exact(), parts)
    if figure.count.abs().sub_int(3).sign() >= 0 { return figure }
    next = if parts == 3 { 4 } else { 2 * parts }
    prove every between in parts + 1..next { not is_tried(between, written) }
    parts = next
  }

  prove is_tried(64, written)
  none
}
