import ./samples { sample_table }

// The name that `text` starts with, and its kind.
fn unit_in(text: Str) -> Text {
  passage = Passage(text)
  (unit, end) = sample_table().read(passage, 0) else return "none"
  "{passage.excerpt(0, end)}: {unit.kind}"
}

test "the longest name wins" {
  expect unit_in("miles away") == "miles: length"
  expect unit_in("miles per\nhour") == "miles per hour: speed"
  expect unit_in("km/h)") == "km/h: speed"
  expect unit_in("m²") == "m²: area"
  expect unit_in("milestones") == "none"
}

test "spaces and hyphens in a name don't matter" {
  expect unit_in("° C") == "° C: temperature"
  expect unit_in("mile-per-hour wind") == "mile-per-hour: speed"
  expect unit_in("mile-long") == "mile: length"
}

test "capitals matter in a symbol, but not in a word" {
  expect unit_in("Mile") == "Mile: length"
  expect unit_in("DEGREES celsius") == "DEGREES celsius: temperature"
  expect unit_in("Mm") == "none"
  _ = Table.parse("rate | 1 | 0 | Mbps\nrate | 8 | 0 | MBps")
}

test "factors and offsets are exact" {
  table = Table.parse("# Heat\r\n\r\n Heat | 5 / 9 | -459.67 | F  # a comment\r\n")
  (unit, _) = table.read(Passage("F"), 0) else panic("it's in the table")
  expect unit.line == 3 and unit.kind == "heat"
  expect unit.scale.factor.equals(Ratio.of(5, 9))
  expect unit.scale.offset.equals(Ratio.of(-45967, 100))
}

fn problem_with(text: Str) -> Text {
  _ = Table.parse(text) catch e { return "{e.line}: {e.problem}" }
  "none"
}

test "a mistake in the table is refused, with its line" {
  expect problem_with("\nlength | 1 | m") == "2: expected kind | factor | offset | names"
  expect problem_with(" | 1 | 0 | m") == "1: the kind is missing"
  expect problem_with("a | {each("0", "-1", "0/5")} | 0 | m") == "1: the factor must be above 0"
  expect problem_with("a | 1 | 0 | {each("", "m,", "2m")}")
    == "1: a name can't be blank or start with a digit"
  expect problem_with("a | 1 | 0 | ton\nb | 2 | 0 | ton")
    == "2: \"ton\" is already a name on line 1"
}

test "a number that isn't exact and plain is refused" {
  number = each("", "x", "1,609", "1e3", "1/0", "1/-2", "1/2/3", "--1")
  expect problem_with("a | 1 | {number} | m")
    == "1: expected a number such as 0.3048 or 5/9, but found \"{number}\""
}
