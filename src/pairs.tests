import ./samples { sample_table }

fn found_in(text: Str) -> Text {
  passage = Passage(text)
  find(passage, sample_table())
    .map(found => match found {
      :pair(Pair { first, second, .. }) =>
        "{passage.excerpt(first.start, first.end)} = {passage.excerpt(second.start, second.end)}"
      :unchecked(start, end, reason) => "{passage.excerpt(start, end)}: {reason}"
    })
    .join("; ")
}

test "a conversion can be in brackets" {
  expect found_in(
    each(
      "We ran 12 miles (19 km).",
      "12 miles [19 km]",
      "12\nmiles\n(19\u{a0}km)",
      "12 miles (about 19 km)",
      "12 miles (or approx. 19 km)",
      "12 miles (~19 km)",
      "12 miles away (19 km)",
      "12 miles long (19 km long)",
    )
  ) == "12 miles = 19 km"
  expect found_in("a 12-mile-long (19-km) hike") == "12-mile = 19-km"
  expect found_in("1 ft (30 cm) by 2 ft (61 cm)") == "1 ft = 30 cm; 2 ft = 61 cm"
}

test "other brackets aren't pairs" {
  expect found_in(
    each("12 miles (see map)", "12 miles (1994)", "the trail (19 km)", "(", "12 miles (")
  ) == ""
}

test "a pair that isn't a plain conversion is left unchecked" {
  expect found_in("12 miles (19 kg)") == `12 miles (19 kg): different_kinds("length", "mass")`
  expect found_in("12 miles (19 mi)") == "12 miles (19 mi): same_unit"
  expect found_in("10–12 miles (19 km)") == "10–12 miles (19 km): range_and_single"
  expect found_in("1/2 inch (13 mm)") == "2 inch (13 mm): part_of_quantity"
  expect found_in("20 °C (4 °F) below zero") == "20 °C (4 °F): part_of_quantity"
}

test "ranges pair up" {
  expect found_in("between 10 and 12 miles (16–19 km)") == "10 and 12 miles = 16–19 km"
}
