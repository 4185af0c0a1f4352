// The figure that `text` starts with, as its count and its place.
fn figure_in(text: Str, zeros: Zeros = :placeholders, at: Int = 0) -> Text {
  (numeral, _) = read(Passage(text), at) else return "none"
  figure = numeral.figure(zeros)
  "{figure.count}e{figure.place}"
}

test "every decimal is significant" (zeros: Zeros) {
  expect figure_in("2.5", zeros) == "25e-1"
  expect figure_in("2.50", zeros) == "250e-2"
  expect figure_in(".030", zeros) == "30e-3"
  expect figure_in("1,200.0", zeros) == "12000e-1"
  expect figure_in("0", zeros) == "0e0"
  expect figure_in("7", zeros) == "7e0"
}

test "zeros at the end of a whole number follow the chosen rule" {
  expect figure_in("1,000", :placeholders) == "1e3"
  expect figure_in("1,000", :two_digits) == "10e2"
  expect figure_in("1,000", :significant) == "1000e0"
  expect figure_in("10500", :two_digits) == "105e2"
  expect figure_in("010", :two_digits) == "10e0"
}

test "numbers can be words, or have a multiplier" {
  expect figure_in("Twelve") == "12e0"
  expect figure_in("twenty-five") == "25e0"
  expect figure_in("twenty-mile") == "2e1"
  expect figure_in("three hundred thousand") == "3e5"
  expect figure_in("1.50 million") == "150e4"
  expect figure_in("150 million", :significant) == "150e6"
}

test "a dash is a sign only where it can't be anything else" {
  expect figure_in(each("-5", "–5", "−5", "− 5", "minus five", "negative 5")) == "-5e0"
  expect figure_in(each("minus-5", "negative-five", "minus-\n5")) == "-5e0"
  expect figure_in("negative - 5") == "none"
  expect figure_in("+5") == "5e0"
  expect figure_in(each("(-5", "to -5", "—-5"), at: 1) == "-5e0"
  expect figure_in(each("10-12", "a - 5", "sub-5", ")–20"), at: 1) == "none"
  expect figure_in(each("far--12", "+/-2", "+/−2", "plus or minus 2"), at: 2) == "none"
}

test "a malformed number isn't read" {
  expect Numeral.parse(
    each("", ".", "5.", "1,5", "0,500", "1234,567", ",500", "1.2.3", "1.000,5", "2½")
  ) is none
}

fn rewritten(original: Str, count: Int, place: Int) -> Text {
  (numeral, _) = read(Passage(original), 0) else panic("a numeral")
  numeral.rewrite(Figure { count: Integer.from_int(count), place })
}

test "a figure is written in the style of the one that it replaces" {
  expect rewritten("5", -250, -2) == "-2.50"
  expect rewritten("5", 16, -4) == "0.0016"
  expect rewritten("2000", 16, 2) == "1600"
  expect rewritten("2,000", 16, 2) == "1,600"
  expect rewritten("5", 16, 5) == "1,600,000"
  expect rewritten("2 million", 15, 5) == "1.5 million"
}

test "a figure that's written reads back the same" (count: i32, decimals: u8) {
  expect figure_in(rewritten("1,000", count, -Int(decimals)), :significant)
    == "{count}e{-Int(decimals)}"
}
