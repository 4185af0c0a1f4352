// "A, or B" is a conversion wherever its clause ends after B, and nowhere else.
import ./findings
import ./samples { entry, report, table_text }
import ./styles { Small, words }
import ./units { Table }

test "an abbreviation's period can end the sentence" {
  expect report("Use 225 g, or 12 oz. Mix well.")
    == entry("1:5", "wrong", "225 g, or 12 oz.", ["it doesn't agree: suggest 7.9 oz."])
  expect report("It is 30 m, or 150 ft. The next is longer.")
    == entry("1:7", "wrong", "30 m, or 150 ft.", ["it doesn't agree: suggest 100 ft."])
  expect report("Use 225 g, or 8 oz. Mix well.")
    == "ms:1:5: ok: 225 g, or 8 oz.\n  it agrees: converts to 7.9 oz.\n"
}

test "a word that starts the next sentence doesn't describe B" {
  expect report("It is 31 m wide, or 150 ft. High winds blew.")
    == entry("1:7", "wrong", "31 m wide, or 150 ft.", ["it doesn't agree: suggest 100 ft."])
}

test "other punctuation can end the clause" {
  (before, after) = each(
    ("It is ", ", half of it uphill."),
    ("It is ", ", one of the longest."),
    ("He said ‘it is ", "’."),
    ("It is ", " – a long way."),
    ("It is ", "--a long way."),
    ("It is ", ": a long way."),
    ("It is far [", "]."),
    ("It is ", "…"),
  )
  expect report("{before}12 miles, or 25 km{after}")
    == entry("1:{before.char_count() + 1}", "wrong", "12 miles, or 25 km", [
      "it doesn't agree: suggest 19 km",
    ])
}

test "so can the next item of a list" {
  expect report("- Trail: 12 miles, or 25 km\n- River: 5 miles, or 27 km\n")
    == entry("1:10", "wrong", "12 miles, or 25 km", ["it doesn't agree: suggest 19 km"])
      + entry("2:10", "wrong", "5 miles, or 27 km", ["it doesn't agree: suggest 8.0 km"])
}

test "a clause that goes on has no pair" {
  text = each(
    "Use 225 g, or 12 oz. of butter.",
    "It is 12 miles, or 25 km – 30 km by road.",
    "It is 12 miles, or 25 km, 300 m of it steep.",
    "It is 12 miles, or 25 km if you go by road.",
  )
  expect report(text) == ""
}

// Older books write "50° F." with a period.
fn table_with_periods() -> Table {
  Table.parse(table_text.replace("°F, ", "°F, °F., ")) catch _ { panic("it's still valid") }
}

// Each starts a sentence, and has its first number at # and its second at $.
const plain_pairs = [
  "It is # miles, or $ km",
  "It is # km, or about $ miles",
  "It is # m long, or $ ft long",
  "It is #–100 g, or $–100 ounces",
  "It is # cm, or $ ft 2½ inches",
  "It hit # °C, or $ Fahrenheit",
]

const abbreviated_pairs = [
  "Use # g, or $ oz.",
  "Use # ml, or $ fl. oz.",
  "It is # m wide, or $ ft.",
  "It is # kg, or $ lb. 2 oz.",
  "It hit # °C, or $ °F.",
  "It fell # °C, or $ °F.",
]

fn filled(form: Str, a: Small, b: Small) -> Text { form.replace("#", "{a}").replace("$", "{b}") }

// Returns the endings that make the pair's finding differ from what it is with nothing after it.
fn changing(pair: Str, endings: [Text], table: Table) -> List<Text> {
  alone = findings.check(pair, table)
  expect alone.size == 1
  endings.filter(ending => findings.check(pair + ending, table) != alone)
}

const dashes = ["-", "‐", "‒", "–", "--", "---", "―"]
const bullets = ["-", "–", "*", "+", "•", "◦", "‣", "⁃", "▪", "●", "·"]

test "however its clause ends, a pair is reported as it is with nothing after it" (
  a: Small,
  b: Small,
  count: Small,
  form: u8,
) {
  table = table_with_periods()
  forms = plain_pairs[..] + abbreviated_pairs[..]
  pair = filled(forms[Int(form) % forms.size], a, b)
  marks = [".", ";", ":", "!", "?", ")", "]", "…", "...", "”", "\"", "’", "'", "—", ","]
  shares = [words(count), "half", "{words(count)} hundred", "two thirds", "three-quarters"]
  endings = marks[..].flat_map(mark => ["{mark}", "{mark}. So it goes."])
    + marks[..].filter(mark => mark is not "’" | "'").map(mark => "{mark} so it goes.")
    + dashes[..].map(dash => " {dash} so it goes.")
    + ["–so it goes.", "--so it goes."]
    + bullets[..].flat_map(bullet => ["\n{bullet} River", "\n  {bullet} the river"])
    + shares[..].map(share => ", {share} of it uphill.")
  expect changing(pair, endings, table) == []
}

test "the next sentence has no say in a pair that ends with its abbreviation's period" (
  a: Small,
  b: Small,
  form: u8,
) {
  pair = filled(abbreviated_pairs[Int(form) % abbreviated_pairs.size], a, b)
  sentences = """
    Mix well|I left|Été came|Two more follow|High winds blew|Long ago|Higher, it thins|
    Warmer than ever|Above normal tides|Below zero, it froze|Outside it rained|NASA agreed
    """
  endings = sentences.split('|').list().flat_map(next => [" {next.trim()}.", "\n{next.trim()}."])
  expect changing(pair, endings, table_with_periods()) == []
}

test "a clause that goes on after B has no pair, whatever the pair" (
  a: Small,
  b: Small,
  count: Small,
  form: u8,
) {
  table = table_with_periods()
  forms = plain_pairs[..] + abbreviated_pairs[..]
  pair = filled(forms[Int(form) % forms.size], a, b)
  numbers = ["{count}", words(count), "½", "minus {count}"]
  links = dashes[..].map(dash => " {dash} ") + bullets[..].map(bullet => "\n{bullet} ")
  endings = links.flat_map(link => numbers[..].map(number => "{link}{number} days"))
    + [" if you like", " of it", "-odd", "’s worth", "'s worth", " 'as the crow flies'"]
    + [" + a bit", " *at most*", "\n*at most*", ", {count} of them", ", {words(count)} days of it"]
  expect endings.filter(ending => not findings.check(pair + ending, table).is_empty()) == []
}

test "an apostrophe after a plural only ends the clause if it closes a quotation" {
  (opening, closing) = each(("‘", "’"), ("'", "'"))
  text = "It{closing}s 5 km, or 10 miles{closing} he said."
  expect report(text) == ""
  expect report("{opening}No,{closing} I said. {text}") == ""
  expect report(opening + text)
    == entry("1:7", "wrong", "5 km, or 10 miles", ["it doesn't agree: suggest 3.1 miles"])
}

test "a fraction of a smaller unit isn't a clause of its own" {
  expect report("It is 154 cm, or 5 feet, three quarters of {each("an", "one")} inch.") == ""
}
