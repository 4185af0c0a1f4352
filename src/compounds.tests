// A quantity that's written in several pieces is never judged on one of them.
import unicode
import ./findings
import ./samples { sample_table, table_text }
import ./styles { Small, Style, words }
import ./units { Table }

// That's how the report shows a phrase.
fn with_plain_spaces(text: Str) -> Text { text.replace("\u{a0}", " ").replace("\u{202f}", " ") }

fn expect_listed_in_brackets(quantity: Str, other: Str, table: Table) {
  for (first, second) in [(quantity, other), (other, quantity)] {
    for phrase in ["{first} ({second})", "{first} [about {second}]"] {
      found = findings.check("It was {phrase} in all.", table)
      expect found.map(finding => (finding.status, finding.position.column, finding.phrase))
        == [(:unchecked, 8, with_plain_spaces(phrase))]
    }
  }
}

// Tries the quantity on each side of each kind of pair. The bracketed ones have to be listed whole.
fn expect_unchecked(quantity: Str, other: Str, table: Table) {
  expect_listed_in_brackets(quantity, other, table)
  for (first, second) in [(quantity, other), (other, quantity)] {
    for text in ["{first}, or {second}.", "{first}, or {second}, in all.", "{first}/{second}"] {
      judged = findings.check(text, table).filter(finding => finding.status != :unchecked)
      expect judged.map(finding => finding.phrase) == []
    }
  }
}

// The same for a quantity that can be read. It has to be judged on all of it, though a wrong one
// may be excused by where it starts. The model says when.
fn expect_judged(quantity: Str, other: Str, table: Table) {
  for (first, second) in [(quantity, other), (other, quantity)] {
    for phrase in ["{first} ({second})", "{first} [about {second}]", "{first}, or {second}"] {
      [finding] = findings.check("It was {phrase}, in all.", table) else panic("one pair: {phrase}")
      expect (finding.position.column, finding.phrase) == (8, with_plain_spaces(phrase))
      expect finding.status != :unchecked
        or (first == quantity
          and finding.details == ["it depends on where the first figure starts"])
    }
  }
}

const unit_pairs = [("inches", "mm"), ("miles", "km"), ("lb", "kg"), ("pints", "ml"), ("°F", "°C")]

type Fraction =
  | slashed
  | whole_and_slashed
  | slashed_range
  | one_character
  | whole_and_character
  | and_a_half
  | part_of_one

fn Fraction.spell(self, style: Style, a: Small, b: Small, c: Small) -> Text {
  slash = style.one_of(["/", "\u{2044}", "\u{2215}", " / ", "\u{ff0f}"])
  character = style.one_of(["½", "¼", "¾", "⅓", "⅛", "⅝", "⅒"])
  match self {
    :slashed => "{a}{slash}{b}"
    :whole_and_slashed => "{a}{style.one_of([" ", "-", " and ", "\u{a0}"])}{b}{slash}{c}"
    :slashed_range => "{a}{slash}{b}{style.one_of([" to ", "–", " or "])}{c}"
    :one_character => character
    :whole_and_character => "{a}{style.one_of(["", " ", "-"])}{character}"
    :and_a_half => [style.number(a), "and", style.one_of(["a", "one"]), "half"].join(style.gap())
    :part_of_one => {
      part = style.one_of(["half", "one-tenth", "two thirds", "three-quarters", "{a}/{b}"])
      "{part} of {style.number(1)}"
    }
  }
}

fn is_usual(numerator: Small, denominator: Small) -> Bool {
  numerator < denominator and denominator is 2 | 3 | 4 | 8 | 16 | 32 | 64
}

// Whether it's one of the spellings that README.md's "Fractions" lists.
fn Fraction.is_read(self, spelled: Str, a: Small, b: Small, c: Small) -> Bool {
  if ["\u{2215}", " / ", "\u{ff0f}", "⅒", "and"].any(odd => spelled.contains(odd)) { return false }
  match self {
    :slashed => is_usual(a, b)
    :whole_and_slashed => is_usual(b, c)
    :one_character | :whole_and_character => true
    :slashed_range | :and_a_half | :part_of_one => false  // The range has no range to pair with.
  }
}

test "a fraction isn't judged on a piece" (
  style: Style,
  a: Small,
  b: Small,
  c: Small,
  other: Small,
) {
  table = sample_table()
  for fraction in Fraction.all {
    for (unit, other_unit) in unit_pairs {
      spelled = fraction.spell(style, a, b, c)
      quantity = "{spelled}{style.gap()}{unit}"
      if fraction.is_read(spelled, a, b, c) {
        expect_judged(quantity, "{other} {other_unit}", table)
      } else {
        expect_unchecked(quantity, "{other} {other_unit}", table)
      }
    }
  }
}

type Separator = comma | comma_below_one | comma_after_groups | comma_range | raised_point | spoken

// A comma before just three digits is left out, since "1,500" is how a thousand is written.
fn Separator.spell(self, style: Style, a: Small, b: Small, c: Small) -> Text {
  decimals = style.one_of(["{b}", b.zero_pad(2), b.zero_pad(4)])
  match self {
    :comma => "{a},{decimals}"
    :comma_below_one => "0,{b.zero_pad(1 + c % 4)}"
    :comma_after_groups =>
      "{a}{style.one_of([".", " ", "\u{202f}", "’"])}{c.zero_pad(3)},{decimals}"
    :comma_range => "{a},{decimals}{style.one_of([" to ", "–"])}{c}"
    :raised_point => "{a}·{decimals}"
    :spoken => {
      whole = style.one_of([words(a), "zero", "nought"])
      zero = style.one_of(["", "oh ", "zero ", "nought "])
      "{whole} point {zero}{words(b % 9 + 1)}"
    }
  }
}

test "a decimal with a comma, or in words, isn't judged on a piece" (
  style: Style,
  a: Small,
  b: Small,
  c: Small,
  other: Small,
) {
  table = sample_table()
  for separator in Separator.all {
    for (unit, other_unit) in unit_pairs {
      quantity = "{separator.spell(style, a, b, c)}{style.gap()}{unit}"
      expect_unchecked(quantity, "{other} {other_unit}", table)
    }
  }
}

// Some of the larger units aren't in units.txt.
table Mixed     | larger: Str                   | smaller: Str          | other: Str {
  height        | "feet, foot, ft, ft."         | "inches, in, in."     | "cm"
  cloth         | "yards, yd, yd."              | "feet, ft, ft."       | "m"
  race          | "miles, mi, mi."              | "yards, yd, yd."      | "km"
  metric_height | "m, meters"                   | "cm, centimeters"     | "inches"
  baby          | "pounds, lb, lb., lbs."       | "ounces, oz, oz."     | "kg"
  adult         | "stone, st, st."              | "pounds, lb, lb."     | "kg"
  cargo         | "tons, ton, long tons"        | "pounds, lb"          | "kg"
  jug           | "quarts, qt, qt., pints, pt." | "fl oz, fluid ounces" | "ml"
  recipe        | "cups, cup"                   | "fl oz, fluid ounces" | "ml"
  gallop        | "furlongs, furlong, chains"   | "yards, yd"           | "m"
  depth         | "fathoms, fathom"             | "feet, ft"            | "m"
  horse         | "hands"                       | "inches, in"          | "cm"
  load          | "cwt, cwt., hundredweight"    | "pounds, lb"          | "kg"
  tank          | "gallons, gal, gal."          | "pints"               | "liters"
}

// How many of the smaller unit make one of the larger, where units.txt has that.
table size_of(larger: Str) -> Int? {
  "feet" or "foot" or "ft" or "ft." => 12
  "yards" or "yd" or "yd."          => 3
  "miles" or "mi" or "mi."          => 1760
  "m" or "meters"                   => 100
  "pounds" or "lb" or "lb." or "lbs." or "pints" => 16
  "stone"                           => 14
  "long tons"                       => 2240
  "cups" or "cup" or "gallons" or "gal" or "gal." => 8
  else                              => none
}

const links = [" ", "-", ", ", " and ", ", and ", " plus ", " + ", " & ", " less "]

// A user's table may not list "ft." beside "ft".
const dropped_names = ["ft.", "yd.", "mi.", "lb.", "lbs.", "gal."]

fn table_without_periods() -> Table {
  var text = "{table_text}"
  for name in dropped_names { text = text.replace(", {name},", ",") }
  Table.parse(text) catch _ { panic("it's still valid") }
}

test "mixed units aren't judged on one of them" (
  larger: Style,
  smaller: Style,
  a: Small,
  b: Small,
  other: Small,
  has_periods: Bool,
) {
  table = if has_periods { sample_table() } else { table_without_periods() }
  count = smaller.one_of([larger.number(a), larger.number(a), "a", "{a}½", "{a},5"])
  for mixed in Mixed.all {
    larger_name = larger.one_of(mixed.larger.split_text(", ").list())
    smaller_name = smaller.one_of(mixed.smaller.split_text(", ").list())
    can_be_read = count == larger.number(a)
      and b < (size_of(larger_name) else 0)
      and (has_periods or not dropped_names.has(larger_name))
    for link in links {
      quantity =
        "{count}{larger.gap()}{larger_name}{link}{smaller.number(b)}{smaller.gap()}{smaller_name}"
      if not can_be_read or link is not " " | "-" | ", " {
        expect_unchecked(quantity, "{other} {mixed.other}", table)
      } else if has_periods or not dropped_names.has(smaller_name) {
        expect_judged(quantity, "{other} {mixed.other}", table)
      } else {
        // After "or", the period ends the sentence, and both parts are judged.
        expect_listed_in_brackets(quantity, "{other} {mixed.other}", table)
      }
    }
  }
}

const times_signs = [" × ", "×", " x ", "x", " X ", "-x-", " ✕ ", " * "]

// "3 m by 4 m" is left out, since "beat 8 m by 2 cm (0.8 in)" is a pair.
test "dimensions aren't judged on one side" (
  style: Style,
  a: Small,
  b: Small,
  c: Small,
  has_three_sides: Bool,
) {
  table = sample_table()
  (unit, other_unit) = (style.one_of(["m", "ft", "in.", "inches", "meters"]), "cm")
  sides = if has_three_sides { [a, b, c][..] } else { [a, b][..] }
  numbers = sides.map(side => "{side}")
  for times in times_signs[..] + [" by ", "-by-"] {
    quantity = "{numbers.join(times)}{style.gap()}{unit}"
    expect_unchecked(quantity, "{c} {other_unit}", table)
    expect_unchecked(quantity, "{numbers.join(times)} {other_unit}", table)
  }

  // Each side can have its own unit.
  for times in times_signs.filter(sign => sign != "x") {
    quantity = numbers.map(number => "{number}{style.gap()}{unit}").join(times)
    expect_unchecked(quantity, "{c} {other_unit}", table)
    expect_unchecked(quantity, numbers.map(number => "{number} {other_unit}").join(times), table)
  }
}

// ASCII, Latin-1, general punctuation, superscripts, mathematical operators and the wide forms.
const symbol_blocks = [(0x21, 0xff), (0x2010, 0x208e), (0x2200, 0x22ff), (0xff01, 0xff20)]

// Brackets and a table's bars are left out, since they keep numbers apart.
const symbols: List<Char> = symbol_blocks
  .flat_map(((low, high)) => List.filled_by(high - low + 1, at => Char.of(u32(low + at))))
  .filter_map(symbol => symbol)
  .filter(symbol => not unicode.is_letter(symbol) and not "()[]|".contains("{symbol}"))

test "whatever symbols stand between two runs of digits, the last run isn't judged alone" (
  a: Small,
  b: Small,
  is_doubled: Bool,
  could_be_year: Bool,
) {
  table = sample_table()
  misread = symbols.filter(symbol => {
    // A year may be followed by punctuation, but not by a range's dash.
    head = if could_be_year and symbol is '-' | '–' { "{1900 + a}" } else { "{a}" }
    glue = "{symbol}".repeat(if is_doubled and head.size < 4 { 2 } else { 1 })
    findings.check("It lies in {head}{glue}{b} m (5 ft) of water.", table)
      .any(finding => finding.status != :unchecked and finding.position.column != 12)
  })

  expect misread == []
}

test "a number with a space after a comma isn't judged on its last groups" (a: Small, b: Small) {
  space = each(" ", "\n", "\u{a0}")
  head = each("{a}", "{a},{b.zero_pad(3)}")
  text = "It was {head},{space}{100 + b}{each("", ".5", ",000")} km (5 miles) in all."
  expect findings.check(text, sample_table()).map(found => (found.status, found.position.column))
    == [(:unchecked, 8)]
}

test "a unit that isn't in the table is listed, whatever its number" (
  style: Style,
  a: Small,
  b: Small,
) {
  table = sample_table()
  numbers = [style.number(a), "{a}.{b}", "{a}–{b}", "{a} to {b}", "{a}/{b}", "{a}½", "{a} million"]
  for unknown in numbers.map(number => "{number}{style.gap()}leagues")
      + ["{a}'", "{a}′{b}\u{2033}"] {
    expect_unchecked(unknown, "{b} km", table)
  }
}

test "a number that can't be read is listed, whatever its unit" (style: Style, a: Small, b: Small) {
  table = sample_table()
  unit = style.one_of(["m", "m/s", "km²", "°C", "sq. ft.", "miles per hour", "degrees Fahrenheit"])
  for number in ["{a}×10⁸", "{a} × 10⁻³", "³\u{2044}₄", "{a},5", "a hundred", "half a million"] {
    expect_unchecked("{number} {unit}", "{b} km", table)
  }
}
