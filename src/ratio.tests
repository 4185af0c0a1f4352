test "tenths add up exactly" {
  expect Ratio.of(1, 10).plus(Ratio.of(2, 10)).equals(Ratio.of(3, 10))
  expect Ratio.of(1, 10).minus(Ratio.of(3, 10)).equals(Ratio.of(-1, 5))
}

test "products can outgrow an Int" {
  huge = Ratio.of(Int.max_value())
  expect huge.times(huge).over(huge).equals(huge)
  expect not huge.times(huge).plus(Ratio.of(1, 1000)).is_at_most(huge.times(huge))
}

test "fractions are ordered by their values" {
  expect Ratio.of(-1, 2).is_at_most(Ratio.of(-1, 3))
  expect Ratio.of(2, 4).is_at_most(Ratio.of(1, 2))
  expect not Ratio.of(5, 9).is_at_most(Ratio.of(5555, 10000))
}
