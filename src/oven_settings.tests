// Which temperatures are pairs, in a row that's joined by slashes.
import ./findings
import ./samples { brief, entry, report, sample_table }
import ./styles { Small }

test "a right oven setting passes" {
  expect report("Heat the oven to 180°C/350°F/160°C fan.") == """
    ms:1:18: ok: 180°C/350°F
      as a reading, it agrees: converts to 360 °F

    """
  expect report("Heat the oven to 180°C/fan 160°C/350°F/gas 4.") == """
    ms:1:18: ok: 180°C/fan 160°C/350°F
      as a reading, it agrees: converts to 360 °F

    """
  expect report("Heat the oven to 160°C/325°F fan.") == """
    ms:1:18: ok: 160°C/325°F
      as a reading, it agrees: converts to 320 °F

    """
}

test "a wrong one is listed" {
  expect report("Heat the oven to 180°C/160°C fan/450°F/gas 4.") == """
    ms:1:18: wrong: 180°C/160°C fan/450°F
      as a reading, it doesn't agree: suggest 360 °F

    """
  expect report("Heat the oven to 180°C/450°F/160°C fan.") == """
    ms:1:18: wrong: 180°C/450°F
      as a reading, it doesn't agree: suggest 360 °F

    """
}

test "a unit that repeats starts a new group" {
  expect report("Keep at 25°C/77°F / 18°C/64°F.") == """
    ms:1:9: ok: 25°C/77°F
      as a reading, it agrees: converts to 77 °F
    ms:1:21: unclear: 18°C/64°F
      the words around it don't settle whether it's a reading or a change
      as a reading, it agrees: converts to 64 °F
      as a change, it doesn't agree: suggest 32 °F

    """
  expect report("Heat the oven to 180°C/350°F/fan 160°C/425°F.") == """
    ms:1:18: ok: 180°C/350°F
      as a reading, it agrees: converts to 360 °F
    ms:1:34: wrong: 160°C/425°F
      the words around it don't settle whether it's a reading or a change
      as a reading, it doesn't agree: suggest 320 °F
      as a change, it doesn't agree: suggest 288 °F

    """
  expect report("It froze at 0°C/32°F/373 K.") == """
    ms:1:13: ok: 0°C/32°F
      as a reading, it agrees: converts to 32 °F
    ms:1:17: wrong: 32°F/373 K
      the words around it don't settle whether it's a reading or a change
      as a reading, it doesn't agree: suggest 273 K
      as a change, it doesn't agree: suggest 18 K

    """
}

test "a fan figure in brackets isn't paired with the plain oven's conversion" {
  setting = each("180°C (160°C fan/350°F/gas 4)", "180°C, 160°C fan/350°F")
  expect findings.check("Heat it to {setting}.", sample_table())
    .all(found => found.status != :wrong)
  expect brief("Heat the oven to 180°C (160°C fan/350°F).")
    .starts_with("not checked: 180°C (160°C fan/350°F)")
}

test "any other fan figure is taken as a conversion" {
  expect report("Heat the oven to 160°C fan/350°F.")
    == entry("1:18", "wrong", "160°C fan/350°F", ["as a reading, it doesn't agree: suggest 320 °F"])
  expect brief("Heat the oven to 180°C/fan 160°C (350°F).")
    == "wrong: suggest 320 °F; as a change, it doesn't agree: suggest 290 °F"
}

test "the words after a fan figure give the sense of the pair before it" {
  expect report("Use a 180°C/350°F/325°F fan oven.")
    == entry("1:7", "ok", "180°C/350°F", ["as a reading, it agrees: converts to 360 °F"])
}

table Scale  | names: Str {
  celsius    | "°C, C, degrees Celsius"
  fahrenheit | "°F, ℉, Fahrenheit"
  kelvin     | "K, kelvins, kelvin"
}

type Fan = plain | before | after

data Setting { tens: Small, scale: Scale, name: u8, fan: Fan, is_spaced: Bool }

fn Setting.temperature(self) -> Text {
  "{10 * @tens} {@scale.names.split_text(", ").list()[Int(@name) % 3]}"
}

// The row as it's written, and where each temperature starts and ends in that.
fn written(row: [Setting]) -> (Text, List<(Int, Int)>) {
  var text = "", spans = List<(Int, Int)>()
  for at, setting in row {
    if at > 0 {
      text.add(if setting.is_spaced { " / " } else { "/" })
    }

    if setting.fan == :before { text.add("fan ") }
    spans.push((text.size, text.size + setting.temperature().size))
    text.add(setting.temperature())
    if setting.fan == :after { text.add(" Fan") }
  }

  (text, spans)
}

// The places of those that aren't passed over.
fn kept(row: [Setting]) -> List<Int> {
  List
    .filled_by(row.size, at => at)
    .filter(at => at == 0 or row[at].fan == :plain or row[at].scale != row[at - 1].scale)
}

test "the pairs in a row are the neighbors in each group, with what lies between them" (
  row: List<Setting>,
) {
  var groups: List<List<Int>> = [[]]
  for at in kept(row) {
    if groups[groups.size - 1].any(other => row[other].scale == row[at].scale) { groups.push([]) }
    groups[groups.size - 1].push(at)
  }

  (text, spans) = written(row)
  var expected = List<(Int, Text)>()
  for group in groups {
    for at in 1..group.size {
      (start, end) = (spans[group[at - 1]].0, spans[group[at]].1)
      expected.push((text[..start].char_count() + 1, text[start..end]))
    }
  }

  found = findings.check(text, sample_table())
  expect found.map(finding => (finding.position.column, finding.phrase)) == expected
  expect found.all(finding => finding.status != :unchecked)
}

test "a row gets the same verdicts without the fan figures that are passed over" (
  settings: [Setting; 4],
  fans: [Setting?; 4],
  sentence: u8,
) {
  table = sample_table()
  sentences = ["Heat it to @.", "Use a @ oven.", "It fell by @.", "It is @ warmer.", "@ below zero"]
  var row = List<Setting>()
  for at, setting in settings[..2 + Int(sentence) % 3] {
    row.push(setting)
    if fans[at] is some(extra) {
      fan: Fan = if extra.fan == :plain { :after } else { extra.fan }
      row.push(Setting { ..extra, scale: setting.scale, fan })
    }
  }

  verdicts = [row, kept(row).map(at => row[at])].map(shown => {
    text = sentences[Int(sentence) % sentences.size].replace("@", written(shown).0)
    findings.check(text, table).map(finding => (finding.status, finding.details))
  })

  expect verdicts[0] == verdicts[1]
}
