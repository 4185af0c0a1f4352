// Temperatures that are joined by slashes, as in "180°C/160°C fan/350°F".
part of pairs

// One measurement of a row. `end` is past any "fan" after it.
data Setting { measurement: Measurement, is_fan: Bool, end: Int }

// What's left of a row from token `start`, and the first measurement in that.
data RestOfRow { start: Int, next: Setting? }

// Reads the row whose first slash this is, and returns its pairs and its end. Between units that
// aren't temperatures a slash may mean "per", as in "50 g/1 kg".
fn in_row(passage: Passage, table: Table, slash: Int) -> (List<Pair>, Int)? {
  var rest = rest_of_row(passage, table, slash)
  if rest.next is none { return none }
  var first = try start_of_row(passage, table, slash)
  var found = List<Pair>(), group: List<Unit> = [first.unit]
  rest.pass_over_fans(passage, table, first.unit)
  while rest.next.take() is some(setting) and setting.measurement.unit.kind == first.unit.kind {
    second = setting.measurement
    rest = rest_of_row(passage, table, setting.end)
    rest.pass_over_fans(passage, table, second.unit)

    if group.any(unit => unit.is_same_as(second.unit)) {
      group.clear()
    } else {
      // The "fan" in "160°C/325°F fan" isn't passed over, since its figure isn't.
      sequel = Sequel { start: if setting.end > second.end { second.end } else { rest.start } }
      pair = Pair { first, second, end: second.end, sequel }
      if pair.is_temperature() { found.push(pair) }
    }

    group.push(second.unit)
    first = second
  }

  (found, rest.start)
}

fn rest_of_row(passage: Passage, table: Table, start: Int) -> RestOfRow {
  RestOfRow { start, next: setting_after(passage, table, start) }
}

// Drops the fan figures that follow a figure in this unit, since they're lower on purpose.
fn RestOfRow.pass_over_fans(edit self, passage: Passage, table: Table, unit: Unit) {
  while @next is some(next) and next.is_fan and next.measurement.unit.is_same_as(unit) {
    self = rest_of_row(passage, table, next.end)
  }
}

fn setting_after(passage: Passage, table: Table, slash: Int) -> Setting? {
  if passage.key(slash) != "/" { return none }
  follows_fan = passage.key(slash + 1) == "fan"
  measurement =
    try measurements.starting_at(passage, table, slash + if follows_fan { 2 } else { 1 })
  if passage.key(measurement.end) == "fan" {
    Setting { measurement, is_fan: true, end: measurement.end + 1 }
  } else {
    Setting { measurement, is_fan: follows_fan, end: measurement.end }
  }
}

fn start_of_row(passage: Passage, table: Table, slash: Int) -> Measurement? {
  if passage.key(slash - 1) != "fan" { return measurements.ending_at(passage, table, slash) }
  fan = try measurements.ending_at(passage, table, slash - 1)

  // In "180°C (160°C fan/350°F)", it's the 180°C that's converted.
  is_aside = passage.key(fan.start - 1) is "(" | "[" | ","
    and measurements.ending_at(passage, table, fan.start - 1) is some(plain)
    and plain.unit.is_same_as(fan.unit)
  if is_aside { none } else { fan }
}
