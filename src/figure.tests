fn figure(count: Int, place: Int) -> Figure { Figure { count: Integer.from_int(count), place } }

test "2.5 covers 2.45 to 2.55, while 2.50 is tighter" {
  expect figure(25, -1).low().equals(Ratio.of(245, 100))
  expect figure(25, -1).high().equals(Ratio.of(255, 100))
  expect figure(250, -2).low().equals(Ratio.of(2495, 1000))
  expect figure(250, -2).high().equals(Ratio.of(2505, 1000))
}

test "negative figures and round ones have intervals too" {
  expect figure(-40, 0).low().equals(Ratio.of(-81, 2))
  expect figure(16, 2).low().equals(Ratio.of(1550))
  expect figure(16, 2).value().equals(Ratio.of(1600))
}

test "a value rounds to the nearest figure, and a tie goes away from zero" {
  expect Figure.nearest(Ratio.of(19312, 1000), 0) == figure(19, 0)
  expect Figure.nearest(Ratio.of(1609), 2) == figure(16, 2)
  expect Figure.nearest(Ratio.of(255, 100), -1) == figure(26, -1)
  expect Figure.nearest(Ratio.of(-255, 100), -1) == figure(-26, -1)
}

test "a figure in quarters covers an eighth on each side" {
  quarters = Figure { ..figure(7, 0), parts: 4 }
  expect quarters.low().equals(Ratio.of(13, 8)) and quarters.high().equals(Ratio.of(15, 8))
  expect Figure.nearest(Ratio.of(13, 8), 0, parts: 4) == quarters
}
