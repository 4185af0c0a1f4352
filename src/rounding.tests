// The suggestion for `top` / `bottom`, where the author's fraction has this denominator.
fn in_parts(top: Int, bottom: Int, denominator: Denominator) -> Text {
  figure = Rounding { place: 0, denominator }.round(Ratio.of(top, bottom))
  if figure.parts == 1 { "{figure.count}e{figure.place}" } else { "{figure.count}/{figure.parts}" }
}

test "a suggestion is rounded to the author's denominator, or to quarters if that's 2" {
  expect in_parts(170, 100, 2) == "7/4"
  expect in_parts(170, 100, 3) == "5/3"
  expect in_parts(170, 100, 16) == "27/16"
  expect in_parts(13, 8, 4) == "7/4"
  expect in_parts(-13, 8, 4) == "-7/4"
}

test "it has at least three parts, whatever its sign" {
  expect in_parts(5, 8, 4) == "3/4"
  expect in_parts(624, 1000, 4) == "5/8"
  expect in_parts(-2, 3, 3) == "-3/4"
  expect in_parts(1, 5, 2) == "3/16"
  expect in_parts(5, 128, 2) == "3/64"
}

test "a value that's too small for sixty-fourths is rounded as for a whole number" {
  expect in_parts(39, 1000, 2) == "39e-3"
  expect in_parts(0, 1, 64) == "0e0"
}
