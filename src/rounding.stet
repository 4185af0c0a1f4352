// How a suggestion is rounded, so that it looks like the figure that it replaces.
import big { Integer }
import ./figure { Figure, Parts, exact_step }
import ./fractions { Denominator }
import ./ratio { Fraction, Ratio, at_most, product }

// The author rounded at `place`, or wrote a fraction with this denominator.
pub data Rounding {
  place: Int,
  denominator: Denominator? = none,

  // If the author mixed two units, a suggestion of this many steps or more is mixed too.
  mixed_from: Integer? = none,
}

pub fn Rounding.parts(self) -> Parts { @denominator else 1 }

// Whether this is the figure to suggest for `value`.
pub spec fn Rounding.gives(self, figure: Figure, value: Fraction) -> Bool {
  if @is_mixed_for(value) {
    figure.place == @place and figure.parts == @parts() and figure.is_nearest_to(value)
  } else if @denominator is some(written) and has_three_parts(value, 64) {
    figure.place == 0
      and figure.is_nearest_to(value)
      and is_tried(figure.parts, written)
      and has_three_parts(value, figure.parts)
      and every fewer in 1..figure.parts {
        not (is_tried(fewer, written) and has_three_parts(value, fewer))
      }
  } else {
    figure.is_suggestion_for(value, @place)
  }
}

spec fn Rounding.is_mixed_for(self, value: Fraction) -> Bool {
  steps = @mixed_from else return false
  least = product(Fraction { top: 2 * steps.value() - 1, bottom: 2 }, exact_step(@place, @parts()))
  at_most(least, Fraction { top: value.top.abs(), bottom: value.bottom })
}

// The author's denominator is tried unless it's 2, and so is each larger one.
spec fn is_tried(parts: Int, written: Denominator) -> Bool {
  (parts == 3 and written == 3) or (parts >= written and parts is 4 | 8 | 16 | 32 | 64)
}

// Whether `value` is at least two and a half of these parts from zero.
spec fn has_three_parts(value: Fraction, parts: Int) -> Bool {
  2 * value.top.abs() * parts >= 5 * value.bottom
}

pub fn Rounding.round(self, value: Ratio) -> Figure {
  claim @gives(result, value.exact())

  if @mixed_from is some(steps) {
    figure = Figure.nearest(value, @place, @parts())
    if figure.count.abs().compare(steps) >= 0 { return figure }
  }

  if @denominator is some(written) {
    var parts = if written == 2 { 4 } else { Int(written) }
    while parts <= 64 {
      figure = Figure.nearest(value, 0, parts)
      if figure.count.abs().sub_int(3).sign() >= 0 { return figure }
      parts = if parts == 3 { 4 } else { 2 * parts }
    }
  }

  Figure.with_two_digits(value, @place)
}
