import big { Integer }

fn figure(count: Int, place: Int = 0) -> Figure { Figure { count: Integer.from_int(count), place } }

fn scale(top: Int, bottom: Int = 1, offset: Int = 0) -> Scale {
  Scale { factor: Ratio.of(top, bottom), offset: Ratio.of(offset) }
}

fn miles_to_km() -> Conversion {
  Conversion { from: scale(1_609_344, 1000), to: scale(1000), sense: :reading }
}

fn celsius_to_fahrenheit(sense: Sense) -> Conversion {
  Conversion { from: scale(1), to: scale(5, 9, offset: -32), sense }
}

test "12 miles agrees with 19 km and 20 km, and with no other whole number" {
  km = each(15..25)
  expect miles_to_km().agrees(figure(12), figure(km)) == (km is 19 | 20)
}

test "more digits make a tighter claim" {
  expect not miles_to_km().agrees(figure(120, -1), figure(20))
}

test "a rise of 10 Celsius is 18 Fahrenheit, while a reading of 10 is 50" {
  expect celsius_to_fahrenheit(:change).apply(Ratio.of(10)).equals(Ratio.of(18))
  expect celsius_to_fahrenheit(:reading).apply(Ratio.of(10)).equals(Ratio.of(50))
  expect celsius_to_fahrenheit(:reading).agrees(figure(-40), figure(-40))
}

test "intervals that touch agree, and the smallest gap doesn't" {
  cm_to_mm = Conversion { from: scale(10), to: scale(1), sense: :reading }
  expect cm_to_mm.agrees(figure(25, -1), figure(26))
  expect cm_to_mm.agrees(figure(25, -1), figure(24))

  // A float couldn't tell this factor from 10.
  just_short = Conversion { ..cm_to_mm, from: scale(10.pow(18) - 1, 10.pow(17)) }
  expect not just_short.agrees(figure(25, -1), figure(26))
}

test "the verdict is the same whichever interval is converted" (
  sense: Sense,
  celsius: i8,
  miss: i8,
) {
  forward = celsius_to_fahrenheit(sense)
  backward = Conversion { from: forward.to, to: forward.from, sense }
  first = figure(celsius)
  second = figure(Int(celsius) * 18 + (if sense == :reading { 320 } else { 0 }) + miss, -1)
  expect forward.agrees(first, second) == (-9 <= miss <= 9)
  expect backward.agrees(second, first) == (-9 <= miss <= 9)
}

test "a suggestion keeps the author's precision" {
  expect miles_to_km().suggest(figure(12), Rounding { place: 0 }) == figure(19)
  expect miles_to_km().suggest(figure(12), Rounding { place: -2 }) == figure(1931, -2)
  expect miles_to_km().suggest(figure(3000), Rounding { place: 1 }) == figure(483, 1)
}

test "a suggestion has at least two digits, unless it's zero" {
  expect miles_to_km().suggest(figure(12), Rounding { place: 3 }) == figure(19)
  expect miles_to_km().suggest(figure(1, -3), Rounding { place: 0 }) == figure(16, -4)
  expect miles_to_km().suggest(figure(62, -1), Rounding { place: 0 }) == figure(10)
  expect celsius_to_fahrenheit(:reading).suggest(figure(-20), Rounding { place: 1 })
    == figure(-40, -1)
  expect miles_to_km().suggest(figure(0), Rounding { place: 2 }) == figure(0)
}
