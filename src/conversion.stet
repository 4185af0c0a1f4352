// Converts between two units, and decides whether two figures can describe the same measurement.
import ./figure { Figure }
import ./ratio { Fraction, Ratio, at_most, equal, inverse, negative, product, sum }
import ./rounding { Rounding }

// A value of x in a unit is (x + offset) × factor in the base unit of its kind.
pub data Scale { factor: Ratio, offset: Ratio } where factor.is_positive()

// A reading is a point on a scale, and a change is the distance between two points.
pub type Sense = reading | change

pub fn Sense.opposite(self) -> Sense {
  if self == :reading { :change } else { :reading }
}

pub data Conversion { from: Scale, to: Scale, sense: Sense }

spec fn Conversion.exact_offset(self, scale: Scale) -> Fraction {
  if @sense == :reading { scale.offset.exact() } else { Fraction { top: 0, bottom: 1 } }
}

pub spec fn Conversion.exact(self, value: Fraction) -> Fraction {
  in_base = product(sum(value, @exact_offset(@from)), @from.factor.exact())
  sum(product(in_base, inverse(@to.factor.exact())), negative(@exact_offset(@to)))
}

fn Conversion.offset(self, scale: Scale) -> Ratio {
  match @sense {
    :reading => scale.offset
    :change => Ratio.of(0)
  }
}

pub fn Conversion.apply(self, value: Ratio) -> Ratio {
  claim result.exact() == @exact(value.exact())

  // Two readings are the same point on the base scale.
  claim if @sense == :reading {
    equal(
      product(sum(value.exact(), @from.offset.exact()), @from.factor.exact()),
      product(sum(result.exact(), @to.offset.exact()), @to.factor.exact()),
    )
  }

  // Two changes are the same size, whatever the offsets are.
  claim if @sense == :change {
    equal(product(value.exact(), @from.factor.exact()), product(result.exact(), @to.factor.exact()))
  }

  in_base = value.plus(@offset(@from)).times(@from.factor)
  proof ratio.converting_back(in_base.exact(), @to.factor.exact(), @exact_offset(@to))
  in_base.over(@to.factor).minus(@offset(@to))
}

// Whether the first figure's interval, once it's converted, overlaps the second's.
pub spec fn Conversion.overlaps(self, first: Figure, second: Figure) -> Bool {
  at_most(@exact(first.exact_low()), second.exact_high())
    and at_most(second.exact_low(), @exact(first.exact_high()))
}

pub fn Conversion.agrees(self, first: Figure, second: Figure) -> Bool {
  claim result == @overlaps(first, second)

  @apply(first.low()).is_at_most(second.high()) and second.low().is_at_most(@apply(first.high()))
}

// Converts `first`, and rounds it as the author rounded the second figure.
pub fn Conversion.suggest(self, first: Figure, rounding: Rounding) -> Figure {
  claim rounding.gives(result, @exact(first.exact()))
  claim @overlaps(first, result)

  value = first.value()
  suggestion = rounding.round(@apply(value))
  proof honest_rounding_agrees(self, value, first, suggestion)
  suggestion
}

// An author who measured `value`, and rounded it properly in each unit, is never told off.
pub proof fn honest_rounding_agrees(
  conversion: Conversion,
  value: Ratio,
  first: Figure,
  second: Figure,
) {
  require first.covers(value.exact()), second.covers(conversion.exact(value.exact()))
  claim conversion.overlaps(first, second)

  keeps_order(conversion, first.exact_low(), value.exact())
  keeps_order(conversion, value.exact(), first.exact_high())
  converted = conversion.exact(value.exact())

  // The converted value is in both intervals, so the first can't lie wholly above the second,
  ratio.order_is_transitive(conversion.exact(first.exact_low()), converted, second.exact_high())

  // and it can't lie wholly below it.
  ratio.order_is_transitive(second.exact_low(), converted, conversion.exact(first.exact_high()))
}

// This is why converting an interval's two ends converts the whole interval.
proof fn keeps_order(conversion: Conversion, a: Fraction, b: Fraction) {
  require a.bottom > 0, b.bottom > 0, at_most(a, b)
  claim at_most(conversion.exact(a), conversion.exact(b))
  claim conversion.exact(a).bottom > 0 and conversion.exact(b).bottom > 0

  offset = conversion.exact_offset(conversion.from)
  factor = conversion.from.factor.exact()
  divisor = inverse(conversion.to.factor.exact())

  // Each of the conversion's four operations keeps the order, since both factors are positive.
  ratio.product_keeps_order(sum(a, offset), sum(b, offset), factor)
  a_in_base = product(sum(a, offset), factor)
  b_in_base = product(sum(b, offset), factor)
  ratio.product_keeps_order(a_in_base, b_in_base, divisor)
  ratio.sum_keeps_order(
    product(a_in_base, divisor),
    product(b_in_base, divisor),
    negative(conversion.exact_offset(conversion.to)),
  )
}

pub fn have_same_zero(from: Scale, to: Scale) -> Bool {
  claim result == equal(
    product(from.offset.exact(), from.factor.exact()),
    product(to.offset.exact(), to.factor.exact()),
  )

  from.offset.times(from.factor).equals(to.offset.times(to.factor))
}

// So between such units, nothing is lost by converting a change as if it were a reading.
pub proof fn same_zero_makes_senses_alike(from: Scale, to: Scale, value: Ratio) {
  require equal(
    product(from.offset.exact(), from.factor.exact()),
    product(to.offset.exact(), to.factor.exact()),
  )
  claim equal(
    Conversion { from, to, sense: :reading }.exact(value.exact()),
    Conversion { from, to, sense: :change }.exact(value.exact()),
  )

  offsets_cancel(
    value.exact(),
    from.offset.exact(),
    from.factor.exact(),
    to.offset.exact(),
    to.factor.exact(),
  )
}

proof fn offsets_cancel(
  value: Fraction,
  offset: Fraction,
  factor: Fraction,
  to_offset: Fraction,
  to_factor: Fraction,
) {
  require equal(product(offset, factor), product(to_offset, to_factor))
  claim equal(
    sum(product(product(sum(value, offset), factor), inverse(to_factor)), negative(to_offset)),
    product(product(value, factor), inverse(to_factor)),
  )

  in_base = product(sum(value, offset), factor)
  reading = sum(product(in_base, inverse(to_factor)), negative(to_offset))
  change = product(product(value, factor), inverse(to_factor))

  // The reading is the change with its top and bottom both multiplied by this.
  common = offset.bottom * to_offset.bottom
  prove reading.bottom == change.bottom * common
  prove reading.top == change.top * common
}
