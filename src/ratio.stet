// Exact fractions of any size. All of the arithmetic behind a verdict is done with these, so none
// of it rounds or overflows.
import big { Integer }

// Fractions aren't reduced, since no calculation here is more than a few steps long. So compare
// them with `is_at_most` or `equals`, and not with `==`.
pub data Ratio { top: Integer, bottom: Integer } where is_above_zero(bottom)

pub fn is_above_zero(number: Integer) -> Bool {
  claim result == (number.value() > 0)

  number.compare(Integer.from_int(0)) > 0
}

// What a Ratio means, in the unbounded numbers that claims use.
pub spec data Fraction { top: Int, bottom: Int }

pub spec fn Ratio.exact(self) -> Fraction {
  Fraction { top: @top.value(), bottom: @bottom.value() }
}

pub spec fn sum(a: Fraction, b: Fraction) -> Fraction {
  Fraction { top: a.top * b.bottom + b.top * a.bottom, bottom: a.bottom * b.bottom }
}

pub spec fn negative(a: Fraction) -> Fraction { Fraction { top: -a.top, bottom: a.bottom } }

pub spec fn product(a: Fraction, b: Fraction) -> Fraction {
  Fraction { top: a.top * b.top, bottom: a.bottom * b.bottom }
}

pub spec fn inverse(a: Fraction) -> Fraction { Fraction { top: a.bottom, bottom: a.top } }
pub spec fn at_most(a: Fraction, b: Fraction) -> Bool { a.top * b.bottom <= b.top * a.bottom }
pub spec fn equal(a: Fraction, b: Fraction) -> Bool { a.top * b.bottom == b.top * a.bottom }

pub fn Ratio.of(top: Int, bottom: Int = 1) -> Ratio {
  require bottom > 0
  claim result.exact() == Fraction { top, bottom }

  Ratio { top: Integer.from_int(top), bottom: Integer.from_int(bottom) }
}

pub fn Ratio.is_positive(self) -> Bool {
  claim result == (@exact().top > 0)

  is_above_zero(@top)
}

pub fn Ratio.plus(self, other: Ratio) -> Ratio {
  claim result.exact() == sum(@exact(), other.exact())

  Ratio {
    top: @top.mul(other.bottom).add(other.top.mul(@bottom)),
    bottom: @bottom.mul(other.bottom),
  }
}

pub fn Ratio.minus(self, other: Ratio) -> Ratio {
  claim result.exact() == sum(@exact(), negative(other.exact()))

  @plus(Ratio { top: other.top.neg(), bottom: other.bottom })
}

pub fn Ratio.times(self, other: Ratio) -> Ratio {
  claim result.exact() == product(@exact(), other.exact())

  Ratio { top: @top.mul(other.top), bottom: @bottom.mul(other.bottom) }
}

pub fn Ratio.over(self, divisor: Ratio) -> Ratio {
  require divisor.is_positive()
  claim result.exact() == product(@exact(), inverse(divisor.exact()))

  @times(Ratio { top: divisor.bottom, bottom: divisor.top })
}

pub fn Ratio.is_at_most(self, other: Ratio) -> Bool {
  claim result == at_most(@exact(), other.exact())

  @top.mul(other.bottom).compare(other.top.mul(@bottom)) <= 0
}

pub fn Ratio.equals(self, other: Ratio) -> Bool {
  claim result == equal(@exact(), other.exact())

  @top.mul(other.bottom).compare(other.top.mul(@bottom)) == 0
}

pub proof fn order_is_transitive(a: Fraction, b: Fraction, c: Fraction) {
  require a.bottom > 0, b.bottom > 0, c.bottom > 0, at_most(a, b), at_most(b, c)
  claim at_most(a, c)
}

pub proof fn sum_keeps_order(a: Fraction, b: Fraction, added: Fraction) {
  require a.bottom > 0, b.bottom > 0, added.bottom > 0, at_most(a, b)
  claim at_most(sum(a, added), sum(b, added))
  claim sum(a, added).bottom > 0 and sum(b, added).bottom > 0
}

pub proof fn product_keeps_order(a: Fraction, b: Fraction, factor: Fraction) {
  require a.bottom > 0, b.bottom > 0, factor.top > 0, factor.bottom > 0, at_most(a, b)
  claim at_most(product(a, factor), product(b, factor))
  claim product(a, factor).bottom > 0 and product(b, factor).bottom > 0
}

// Dividing and then subtracting is undone by adding and then multiplying.
pub proof fn converting_back(a: Fraction, factor: Fraction, offset: Fraction) {
  claim equal(a, product(sum(sum(product(a, inverse(factor)), negative(offset)), offset), factor))
}
