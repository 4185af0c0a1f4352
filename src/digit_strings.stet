// Strings of decimal digits, and the numbers that they stand for.
import big

pub spec fn value_of(digits: [u8]) -> Int { value_of_digits(digits, 10) }

pub spec fn are_digits(text: [u8]) -> Bool {
  every c in text { '0' <= c <= '9' }
}

pub spec fn are_zeros(text: [u8]) -> Bool {
  every c in text { c == '0' }
}

pub proof fn trailing_zeros_multiply(digits: [u8], kept: Int) {
  require 0 <= kept <= digits.size, are_zeros(digits[kept..])
  claim value_of(digits) == value_of(digits[..kept]) * big.power(10, digits.size - kept)

  if kept < digits.size { trailing_zeros_multiply(digits[..digits.size - 1], kept) }
}

pub proof fn leading_zeros_add_nothing(digits: [u8], zeros: Int) {
  require 0 <= zeros <= digits.size, are_zeros(digits[..zeros])
  claim value_of(digits) == value_of(digits[zeros..])

  if digits.size > 0 {
    leading_zeros_add_nothing(digits[..digits.size - 1], min(zeros, digits.size - 1))
  }
}

// `first` is where the first digit that isn't 0 is.
pub proof fn size_bounds_value(digits: [u8], first: Int) {
  require are_digits(digits),
    0 <= first < digits.size,
    are_zeros(digits[..first]),
    digits[first] != '0'
  claim value_of(digits) > 0
  claim (value_of(digits) >= 10) == (digits.size - first >= 2)
  claim (value_of(digits) >= 100) == (digits.size - first >= 3)

  if first < digits.size - 1 {
    size_bounds_value(digits[..digits.size - 1], first)
  } else {
    leading_zeros_add_nothing(digits[..first], first)
  }
}

pub spec fn without_commas(text: [u8]) -> [u8] { text.filter(c => c != ',') }

// Whether there's a comma before each three characters from the end, and nowhere else.
pub spec fn has_group_commas(text: [u8]) -> Bool {
  text.size % 4 != 0
    and every at in 0..text.size { (text[at] == ',') == ((text.size - at) % 4 == 0) }
}

// True of "1,250", but not of "1,25" or "0,250", where the comma may be a decimal point.
pub fn is_grouped_in_threes(whole: Str) -> Bool {
  claim result == (has_group_commas(whole) and whole[0] != '0')

  whole.size % 4 != 0
    and whole[0] != '0'
    and every at in 0..whole.size { (whole[at] == ',') == ((whole.size - at) % 4 == 0) }
}

pub fn group_in_threes(digits: Str) -> Text {
  proved require digits.size > 0, are_digits(digits)
  claim has_group_commas(result) and result[0] == digits[0]
  claim without_commas(result) == digits.bytes

  spec total = digits.size + (digits.size - 1) / 3
  var text = ""
  for at, digit in digits.bytes {
    invariant text.size
      == if at == 0 { 0 } else { total - (digits.size - at) - (digits.size - at) / 3 }
    invariant every i in 0..text.size { (text[i] == ',') == ((total - i) % 4 == 0) }
    invariant without_commas(text) == digits.bytes[..at]

    if at > 0 and (digits.size - at) % 3 == 0 { text.push(',') }
    text.push(digit)
  }

  text
}

pub proof fn replace_drops_commas(text: [u8]) {
  claim text.replace(",", "") == without_commas(text)
  decreases text.size

  if text.find_bytes(",") is some(at) {
    replace_drops_commas(text[at + 1..])
    prove without_commas(text[..at]) == text[..at]
  }
}
