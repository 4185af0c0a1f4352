// A range that may be shortened is listed if it disagrees, but isn't called wrong.
import ./samples { brief, report, unchecked }

const reason = "a range may be shortened"

test "a range that may be shortened isn't called wrong" {
  phrase = each(
    "120–25 miles (193–201 km)",
    "193–201 km (120–25 miles)",
    "350–75 °F (177–191 °C)",
    "twenty-five or six miles (40 or 42 km)",
    "2–3,000 feet (600–900 m)",
    "15–20,000 ft (4,600–6,100 m)",
    "5–600 yards (460–550 m)",
    "minus thirty or forty degrees Celsius (-22 or -40 °F)",
  )
  expect report("It was {phrase} outside.") == "ms:1:8: not checked: {phrase}\n  {reason}\n"
}

test "one that agrees as it's written is judged" {
  expect brief("It was 1–200 m (3.3–660 ft) deep.") == "ok: converts to 3.3–660 ft"
  expect brief("It was minus 10 to 20 °C (14 to 68 °F) outside.") == "ok: converts to 14 to 68 °F"
}

test "so is a range of any other shape" {
  (text, suggestion) = each(
    ("It was 120–125 miles (193–251 km).", "193–201 km"),
    ("It shrank from 120 to 25 miles (193 to 60 km).", "193 to 40 km"),
    ("It was 10–3,000 m (33–5,800 ft) deep.", "33–9,800 ft"),
    ("It was 0–200 m (0–330 ft) deep.", "0–660 ft"),
    ("It was -10 to 20 °C (14 to 88 °F) outside.", "14 to 68 °F"),
  )
  expect brief(text) == "wrong: suggest {suggestion}"
}

test "a doubt about the first sign is still the reason that's given" {
  phrase = "minus 2 to 3 oz (57 to 85 g)"
  expect brief(phrase)
    == unchecked(phrase, "it depends on whether the first figure has a minus sign")
}
