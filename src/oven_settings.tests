// Which temperatures are pairs, in a row that's joined by slashes.
import ./findings
import ./samples { sample_table }

// Each finding's column, status, phrase and last figure.
fn listed(manuscript: Str) -> Text {
  findings.check(manuscript, sample_table())
    .map(finding => {
      figure = finding.details[finding.details.size - 1].cut_last(':').1 else ""
      "{finding.position.column} {finding.status} {finding.phrase}:{figure}"
    })
    .join("; ")
}

test "a right oven setting passes" {
  expect listed("Heat the oven to 180°C/350°F/160°C fan.")
    == "18 ok 180°C/350°F: converts to 360 °F"
  expect listed("Heat the oven to 180°C/fan 160°C/350°F/gas 4.")
    == "18 ok 180°C/fan 160°C/350°F: converts to 360 °F"
  expect listed("Heat the oven to 160°C/325°F fan.") == "18 ok 160°C/325°F: converts to 320 °F"
}

test "a wrong one is listed" {
  expect listed("Heat the oven to 180°C/160°C fan/450°F/gas 4.")
    == "18 wrong 180°C/160°C fan/450°F: suggest 360 °F"
  expect listed("Heat the oven to 180°C/450°F/160°C fan.") == "18 wrong 180°C/450°F: suggest 360 °F"
}

test "a unit that repeats starts a new group" {
  expect listed("Keep at 25°C/77°F / 18°C/64°F.")
    == "9 ok 25°C/77°F: converts to 77 °F; 21 unclear 18°C/64°F: suggest 32 °F"
  expect listed("Heat the oven to 180°C/350°F/fan 160°C/425°F.")
    == "18 ok 180°C/350°F: converts to 360 °F; 34 wrong 160°C/425°F: suggest 288 °F"
  expect listed("It froze at 0°C/32°F/373 K.")
    == "13 ok 0°C/32°F: converts to 32 °F; 17 wrong 32°F/373 K: suggest 18 K"
}
