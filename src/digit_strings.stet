// Strings of decimal digits, and the numbers that they stand for.
import big

pub spec fn value_of(digits: [u8]) -> Int { value_of_digits(digits, 10) }

pub spec fn are_digits(text: [u8]) -> Bool {
  every c in text { '0' <= c <= '9' }
}

pub spec fn are_zeros(text: [u8]) -> Bool {
  every c in text { c == '0' }
}

pub proof fn trailing_zeros_multiply(digits: [u8], kept: Int) {
  require 0 <= kept <= digits.size, are_zeros(digits[kept..])
  claim value_of(digits) == value_of(digits[..kept]) * big.power(10, digits.size - kept)

  if kept < digits.size { trailing_zeros_multiply(digits[..digits.size - 1], kept) }
}

pub proof fn leading_zeros_add_nothing(digits: [u8], zeros: Int) {
  require 0 <= zeros <= digits.size, are_zeros(digits[..zeros])
  claim value_of(digits) == value_of(digits[zeros..])

  if digits.size > 0 {
    leading_zeros_add_nothing(digits[..digits.size - 1], min(zeros, digits.size - 1))
  }
}

// `first` is where the first digit that isn't 0 is.
pub proof fn size_bounds_value(digits: [u8], first: Int) {
  require are_digits(digits),
    0 <= first < digits.size,
    are_zeros(digits[..first]),
    digits[first] != '0'
  claim value_of(digits) > 0
  claim (value_of(digits) >= 10) == (digits.size - first >= 2)
  claim (value_of(digits) >= 100) == (digits.size - first >= 3)

  if first < digits.size - 1 {
    size_bounds_value(digits[..digits.size - 1], first)
  } else {
    leading_zeros_add_nothing(digits[..first], first)
  }
}
