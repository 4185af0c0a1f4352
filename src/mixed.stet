// Measurements in two units, such as "6 ft 2 in".
part of measurements

// The "6 ft" of "6 ft 2 in". The measurement's own numeral and unit are its last part's, but that
// numeral has the sign of the whole.
pub data FirstPart {
  numeral: Numeral,
  unit: Unit,
  unit_name: Text,
  size: Integer,  // How many of the last part's unit make one of this.
  has_comma: Bool,
  last_start: Int,
} where is_above_zero(size)

// Reads a mixed measurement that starts as `single` does.
fn mixed_from(single: Measurement, passage: Passage, table: Table) -> Measurement? {
  numeral = single.numerals[0]
  if not numeral.is_whole_number() { return none }

  // The longest name won't do in "6 ft 2 in", since "ft 2" is a square foot.
  for name_end in reverse single.name_start + 1..=single.end {
    has_comma = passage.key(name_end) == ","
    last_start = if has_comma or passage.has_hyphen(name_end) { name_end + 1 } else { name_end }
    last = single_at(passage, table, last_start) else continue
    unit = table.named(passage, single.name_start, name_end) else continue
    size = unit.size_in(last.unit) else continue
    is_signed = numerals.past_sign(passage, last_start) > last_start
    if is_signed or last.numerals[0].multiplier is not none or not last.is_below(size) { continue }

    unit_name = passage.excerpt(single.name_start, name_end)
    return Measurement {
      ..last,
      numerals: [if numeral.is_negative { last.numerals[0].negated() } else { last.numerals[0] }],
      first_part: FirstPart { numeral, unit, unit_name, size, has_comma, last_start },
      start: single.start,
    }
  }

  none
}

fn Measurement.is_below(self, size: Integer) -> Bool {
  not Ratio { top: size, bottom: Integer.from_int(1) }.is_at_most(
    @numerals[0].figure(:significant).value()
  )
}

// The larger unit of a mixed measurement, and the only unit of any other.
fn Measurement.first_unit(self) -> read Unit {
  if @first_part is some(first) { first.unit } else { @unit }
}

// False of "11 stone 4 lb" and "158 lb".
pub fn Measurement.has_same_units(self, other: Measurement) -> Bool {
  @unit.is_same_as(other.unit) and @first_unit().is_same_as(other.first_unit())
}

// Whether "or" makes a range of these, as in "5 ft 10 in or 6 ft" and "5 ft 10 in or 11 in". It
// doesn't in "5 ft 10 in or 70 in".
pub fn may_be_mixed_range(a: Measurement, b: Measurement) -> Bool {
  a.may_run_to(b) or b.may_run_to(a)
}

fn Measurement.may_run_to(self, other: Measurement) -> Bool {
  first = @first_part else return false
  unit = other.first_unit()
  unit.is_same_as(first.unit) or (unit.is_same_as(@unit) and other.is_below(first.size))
}
