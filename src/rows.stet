// Temperatures that are joined by slashes, as in "180°C/160°C fan/350°F".
part of pairs

// One measurement of a row. `end` is past any "fan" after it.
data Setting { measurement: Measurement, is_fan: Bool, end: Int }

// Reads the row whose first slash this is, and returns its pairs and its end. Between units that
// aren't temperatures a slash may mean "per", as in "50 g/1 kg".
fn in_row(passage: Passage, table: Table, slash: Int) -> (List<Pair>, Int)? {
  if setting_after(passage, table, slash) is none { return none }
  var first = try start_of_row(passage, table, slash)
  var found = List<Pair>(), group: List<Int> = [first.unit.line], end = slash
  while setting_after(passage, table, end) is some(next)
      and next.measurement.unit.kind == first.unit.kind {
    second = next.measurement
    if next.is_fan and second.unit.line == first.unit.line {
      // It's lower on purpose, so it's passed over, even by the words that give a pair its sense.
      if found.last()?.after == end { found[found.size - 1].after = next.end }
    } else {
      pair = Pair { first, second, end: second.end, after: second.end }
      if group.has(second.unit.line) {
        group.clear()
      } else if pair.is_temperature() {
        found.push(pair)
      }

      group.push(second.unit.line)
      first = second
    }

    end = next.end
  }

  (found, end)
}

fn setting_after(passage: Passage, table: Table, slash: Int) -> Setting? {
  if passage.key(slash) != "/" { return none }
  follows_fan = passage.key(slash + 1) == "fan"
  measurement =
    try measurements.starting_at(passage, table, slash + if follows_fan { 2 } else { 1 })
  if passage.key(measurement.end) == "fan" {
    Setting { measurement, is_fan: true, end: measurement.end + 1 }
  } else {
    Setting { measurement, is_fan: follows_fan, end: measurement.end }
  }
}

fn start_of_row(passage: Passage, table: Table, slash: Int) -> Measurement? {
  if passage.key(slash - 1) != "fan" { return measurements.ending_at(passage, table, slash) }
  fan = try measurements.ending_at(passage, table, slash - 1)

  // In "180°C (160°C fan/350°F)", it's the 180°C that's converted.
  is_aside = passage.key(fan.start - 1) is "(" | "[" | ","
    and measurements.ending_at(passage, table, fan.start - 1)?.unit.line == fan.unit.line
  if is_aside { none } else { fan }
}
