// A range that may be shortened is listed if it disagrees, but isn't called wrong.
import ./findings
import ./judging { Status }
import ./samples { brief, entry, only_finding, report, sample_table, unchecked }
import ./styles { Small, words }

const reason = "a range may be shortened"

test "a range that may be shortened isn't called wrong" {
  phrase = each(
    "120–25 miles (193–201 km)",
    "193–201 km (120–25 miles)",
    "350–75 °F (177–191 °C)",
    "twenty-five or six miles (40 or 42 km)",
    "2–3,000 feet (600–900 m)",
    "600–900 m (2–3,000 ft)",
    "15–20,000 ft (4,600–6,100 m)",
    "5–600 yards (460–550 m)",
    "minus thirty or forty degrees Celsius (-22 or -40 °F)",
  )
  expect report("It was {phrase} outside.") == entry("1:8", "not checked", phrase, [reason])
}

test "one that agrees as it's written is judged" {
  expect brief("It was 1–200 m (3.3–660 ft) deep.") == "ok: converts to 3.3–660 ft"
  expect brief("It was minus 10 to 20 °C (14 to 68 °F) outside.") == "ok: converts to 14 to 68 °F"
}

test "so is a range of any other shape" {
  (text, suggestion) = each(
    ("It was 120–125 miles (193–251 km).", "193–201 km"),
    ("It shrank from 120 to 25 miles (193 to 60 km).", "193 to 40 km"),
    ("It was 10–3,000 m (33–5,800 ft) deep.", "33–9,800 ft"),
    ("It was 0–200 m (0–330 ft) deep.", "0–660 ft"),
    ("It was -10 to 20 °C (14 to 88 °F) outside.", "14 to 68 °F"),
    ("It was negative thirty or forty °C (-22 or -40 °F) outside.", "-22 or 104 °F"),
  )
  expect brief(text) == "wrong: suggest {suggestion}"
}

test "a second range isn't short of zeros if its first end converts the other's" {
  expect brief("It was 10–3,000 m (33–5,800 ft) deep.") == "wrong: suggest 33–9,800 ft"
  phrase = each(
    "1,000–1,770 m (33–5,800 ft)",
    "12–3,000 m (33–5,800 ft)",
    "33–5,800 ft (10–3,000 m)",
    "1–200 m (3–400 ft)",
  )
  expect brief("It was {phrase} deep.") == unchecked(phrase, reason)
}

test "a doubt about the first sign is still the reason that's given" {
  phrase = "minus 2 to 3 oz (57 to 85 g)"
  expect brief(phrase)
    == unchecked(phrase, "it depends on whether the first figure has a minus sign")
  expect brief("minus 2 to 3 oz (97 to 125 g)")
    == unchecked("minus 2 to 3 oz (97 to 125 g)", reason)
}

// Each is a way to write a range short. It returns what's written, and the values that are meant.
type Habit = last_digits | last_word | thousands | hundreds | one_minus

fn Habit.shorten(self, a: Small, b: Small, joiner: u8) -> (Text, Int, Int) {
  (low, high) = (min(a, b), max(a, b) + 1)
  any_joiner = ["–", "-", " or ", " - ", " to ", " and "][Int(joiner) % 6]
  close_joiner = ["–", "-", " or ", " - "][Int(joiner) % 4]
  match self {
    :last_digits => ("{100 * a + b - 1}{close_joiner}{b.zero_pad(2)}", 100 * a + b - 1, 100 * a + b)
    :last_word => {
      first = 20 + 10 * (a % 8) + 1 + b % 8
      ("{words(first)} or {words(first % 10 + 1)}", first, first + 1)
    }
    :thousands => ("{low}{any_joiner}{high},000", 1000 * low, 1000 * high)
    :hundreds => {
      last = if high % 10 == 0 { high + 1 } else { high }  // Or else it would be in thousands.
      ("{low}{any_joiner}{(100 * last).with_commas()}", 100 * low, 100 * last)
    }
    :one_minus => ("minus {words(low)} or {high}", -low, -high)
  }
}

test "a right conversion of a shortened range is never called wrong, on either side" (
  habit: Habit,
  a: Small,
  b: Small,
  joiner: u8,
) {
  (short, low, high) = habit.shorten(a, b, joiner)
  for (own, other) in [
    ("{short} m", "{100 * low} to {100 * high} cm"),
    ("{short} °C", "{low * 9 / 5 + 32} to {high * 9 / 5 + 32} °F"),
  ] {
    for phrase in ["{own} ({other})", "{other} ({own})", "{own}, or {other}"] {
      finding = only_finding("It was at {phrase}.", strict_zeros: true)
      expect finding.phrase == phrase and finding.status != :wrong
    }
  }
}

table Sign | text: Str {
  unsigned | ""
  plus     | "+"
  dash     | "-"
  minus    | "minus "
  negative | "negative "
}

type Zeros = Int where 0 <= it <= 4

data End { sign: Sign, count: u8, zeros: Zeros, tail: u8 }

fn End.size(self) -> Int { Int(@count) % 32 * 10.pow(@zeros) }
fn End.tail_text(self) -> Str { ["", "", "", "", "", "", ".0", "½"][Int(@tail) % 8] }
fn End.text(self) -> Text { "{@sign.text}{@size().with_commas()}{@tail_text()}" }
fn End.is_positive(self) -> Bool { @sign is :unsigned | :plus }

// The three shapes in README.md's "Shortened ranges".
fn may_be_short(first: End, joiner: Str, last: End) -> Bool {
  if [first, last].any(end => end.size() == 0 or end.tail_text() != "") { return false }
  if first.sign == :minus { return last.sign == :unsigned and last.size() > first.size() }
  if not first.is_positive() or not last.is_positive() { return false }
  (low, high) = ("{first.size()}", "{last.size()}")
  count = high.strip_suffix("000") else high.strip_suffix("00") else "0"
  (joiner is "–" | " or " and high.size < low.size) or first.size() < (count.to_int() else 0)
}

test "a range that disagrees is always listed, and is wrong unless it has one of the shapes" (
  ends: List<(End, End)>,
) {
  table = sample_table()
  for (first, last) in ends {
    for joiner in ["–", " or ", " to "] {
      range = "{first.text()}{joiner}{last.text()} miles"
      expected: Status = if may_be_short(first, joiner, last) { :unchecked } else { :wrong }

      // No drawn number converts to anything near this, under either sign.
      other = "7,777,777.7 to 7,777,777.7 km"
      for phrase in ["{range} ({other})", "{other} ({range})"] {
        expect findings.check(phrase, table).map(finding => (finding.phrase, finding.status))
          == [(phrase, expected)]
      }
    }
  }
}
