// Whether a temperature is a reading or a change, from the manuscript to the report.
import ./findings
import ./judging { Status }
import ./samples { open_sense, report, sample_table, verdicts }
import ./styles { Small }
import ./units { Table }
import ./vocabulary
import ./conversion { Sense }

test "a rise of 10 Celsius is 18 Fahrenheit, while a reading of 10 is 50" {
  expect verdicts("a rise of 10 degrees Celsius (18 Fahrenheit)")
    == "ok, as a change, it agrees: converts to 18 Fahrenheit"
  expect verdicts("a rise of 10 °C (50 °F)")
    == "wrong, as a change, it doesn't agree: suggest 18 °F; "
      + "it would agree as a reading: check which is meant"
  expect verdicts("a reading of 10 °C (50 °F)") == "ok, as a reading, it agrees: converts to 50 °F"
  expect verdicts("a reading of 10 °C (18 °F)")
    == "wrong, as a reading, it doesn't agree: suggest 50 °F; "
      + "it would agree as a change: check which is meant"
}

test "an unsettled temperature says so, and shows both results" {
  expect report("10 °C (18 °F)") == """
    ms:1:1: unclear: 10 °C (18 °F)
      the words around it don't settle whether it's a reading or a change
      as a reading, it doesn't agree: suggest 50 °F
      as a change, it agrees: converts to 18 °F

    """
  expect report("10 °C (33 °F)") == """
    ms:1:1: wrong: 10 °C (33 °F)
      the words around it don't settle whether it's a reading or a change
      as a reading, it doesn't agree: suggest 50 °F
      as a change, it doesn't agree: suggest 18 °F

    """
  expect verdicts("5,500 °C (9,900 °F)").starts_with("unclear")  // It agrees both ways.
}

test "a wrong temperature says so if it would agree in the other sense" {
  expect report("There was a rise of 10 °C (50 °F).") == """
    ms:1:21: wrong: 10 °C (50 °F)
      as a change, it doesn't agree: suggest 18 °F
      it would agree as a reading: check which is meant

    """
  expect report("We had a high of 30 °C (54 °F).") == """
    ms:1:18: wrong: 30 °C (54 °F)
      as a reading, it doesn't agree: suggest 86 °F
      it would agree as a change: check which is meant

    """
  expect report("There was a rise of 10 °C (30 °F).")
    == "ms:1:21: wrong: 10 °C (30 °F)\n  as a change, it doesn't agree: suggest 18 °F\n"
}

test "a range only says so if both of its ends would agree" {
  expect report("It fell by 10–20 °C (50–68 °F).") == """
    ms:1:12: wrong: 10–20 °C (50–68 °F)
      as a change, it doesn't agree: suggest 18–36 °F
      it would agree as a reading: check which is meant

    """
  phrase = each("10–20 °C (50–86 °F)", "10–20 °C (18–68 °F)")
  expect report("It fell by {phrase}.")
    == "ms:1:12: wrong: {phrase}\n  as a change, it doesn't agree: suggest 18–36 °F\n"
}

// The verdict on a pair whose sense is open, and that only agrees as a change.
fn unclear_change(as_reading: Str, as_change: Str) -> Text {
  "unclear, {open_sense}; as a reading, it doesn't agree: suggest {as_reading}; "
    + "as a change, it agrees: converts to {as_change}"
}

test "a change that's led by 'below', 'hit', 'at' or 'to' is unclear, and not wrong" {
  expect report("Nations agreed to stay below 2 °C (3.6 °F).") == """
    ms:1:30: unclear: 2 °C (3.6 °F)
      the words around it don't settle whether it's a reading or a change
      as a reading, it doesn't agree: suggest 35.6 °F
      as a change, it agrees: converts to 3.6 °F

    """
  expect verdicts("We could hit 3 °C (5.4 °F) by 2100.") == unclear_change("37.4 °F", "5.4 °F")
  expect verdicts("Cool the kiln at 50 °C (90 °F) an hour.") == unclear_change("122 °F", "90 °F")
  expect verdicts("Current policies lead to 2.5–3.0 °C (4.5–5.4 °F).")
    == unclear_change("36.5–37.4 °F", "4.5–5.4 °F")
  expect verdicts("Summers will be from 2 °C (3.6 °F) to 4 °C (7.2 °F) warmer.")
    == unclear_change("35.6 °F", "3.6 °F") + "; ok, as a change, it agrees: converts to 7.2 °F"
}

test "any other pair that's led by such a word is a reading" {
  expect verdicts("Bake at 350 °F (180 °C).") == "ok, as a reading, it agrees: converts to 180 °C"
  expect verdicts("Bake at 350 °F (250 °C).")
    == "wrong, as a reading, it doesn't agree: suggest 180 °C"
  expect verdicts("The surface glows at 5,500 °C (9,900 °F).")
    == "ok, as a reading, it agrees: converts to 9,900 °F"
  expect verdicts("stay below 2 °C (35.6 °F)") == "ok, as a reading, it agrees: converts to 35.6 °F"
}

test "another sign of a reading settles it" {
  text = each(
    "It hit a high of 10 °C (18 °F).",
    "It stood at 10 °C (18 °F) outside.",
    "The gauge read 10 °C (18 °F).",
  )
  expect verdicts(text)
    == "wrong, as a reading, it doesn't agree: suggest 50 °F; "
      + "it would agree as a change: check which is meant"
}

test "a leading word doesn't make a reading of \"A, or B,\" before words of change" {
  (before, after) = each(
    ("The world may hit ", "above preindustrial levels"),
    ("The sea reached ", "warmer than usual"),
    ("Cool it at ", "per hour"),
  )
  expect report("{before}2 °C, or 35.6 °F, {after}.") == """
    ms:1:{before.size + 1}: unclear: 2 °C, or 35.6 °F
      the words around it don't settle whether it's a reading or a change
      as a reading, it agrees: converts to 35.6 °F
      as a change, it doesn't agree: suggest 3.6 °F

    """
  expect verdicts("{before}2 °C, or 8 °F, {after}.")
    == "wrong, {open_sense}; "
      + "as a reading, it doesn't agree: suggest 36 °F; as a change, it doesn't agree: suggest 3.6 °F"
}

test "other words around \"A, or B,\" still give its sense" {
  expect verdicts("It hit 40 °C, or 104 °F, on Monday.")
    == "ok, as a reading, it agrees: converts to 104 °F"
  expect verdicts("It showed a rise of 2 °C, or 3.6 °F, above normal.")
    == "ok, as a change, it agrees: converts to 3.6 °F"
}

test "a correct change isn't called wrong because its sentence starts like a reading" {
  text = each(
    "The temperature was 2 °C, or 3.6 °F, above normal.",
    "The temperature was 2 °C (3.6 °F) or more above normal.",
    "The temperature was 2 °C (3.6 °F) milder than usual.",
    "The sensor read 2 °C (3.6 °F) high.",
    "We saw a 2 °C (3.6 °F) water temperature rise.",
    "The daily range in temperature is 2 °C (3.6 °F).",
    "It's warmer by 2 °C (3.6 °F) outside.",
  )
  expect verdicts(text) == unclear_change("35.6 °F", "3.6 °F")
  expect verdicts("The temperature was 2 °C (3.6 °F) to 4 °C (7.2 °F) warmer.")
    == unclear_change("35.6 °F", "3.6 °F") + "; ok, as a change, it agrees: converts to 7.2 °F"
}

test "a correct reading isn't called wrong because a word near it can mean a change" {
  text = each(
    "Water boils at 100 °C (212 °F) under normal pressure.",
    "The sauna hit 100 °C (212 °F) more than once.",
    "It reached 100 °C (212 °F) apart from Tuesday.",
    "The spring's temperature this fall was 100 °C (212 °F).",
    "Heat the wax, which melts by 100 °C (212 °F).",
    "They had one hour at 100 °C (212 °F) per day.",
  )
  expect verdicts(text)
    == "unclear, {open_sense}; as a reading, it agrees: converts to 212 °F; "
      + "as a change, it doesn't agree: suggest 180 °F"
}

test "a spike may be a reading or a change, unless it's by some amount" {
  expect report("She had a fever spike of 39.5 °C (103.1 °F).") == """
    ms:1:26: unclear: 39.5 °C (103.1 °F)
      the words around it don't settle whether it's a reading or a change
      as a reading, it agrees: converts to 103.1 °F
      as a change, it doesn't agree: suggest 71.1 °F

    """
  expect report("A 2 °C (3.6 °F) spike followed.") == """
    ms:1:3: unclear: 2 °C (3.6 °F)
      the words around it don't settle whether it's a reading or a change
      as a reading, it doesn't agree: suggest 35.6 °F
      as a change, it agrees: converts to 3.6 °F

    """
  expect report("It spikes by 2 °C (3.6 °F).")
    == "ms:1:14: ok: 2 °C (3.6 °F)\n  as a change, it agrees: converts to 3.6 °F\n"
}

// The tests below build sentences whose sense a reader would know. The checker may leave the sense
// open, but it must never call the right conversion wrong, or pass the one for the other sense.

// The ways to write a pair, where # is the first measurement and $ is the second.
const forms = ["# ($)", "# [about $]", "#, or $,", "#/$"]

// The status of the pair that @ stands for, when it's converted in this sense. Its temperature is
// so many steps of 5 °C, which is 9 °F, so that the conversion is exact.
fn status_of(sentence: Str, form: Str, steps: Small, sense: Sense, table: Table) -> Status {
  fahrenheit = 9 * steps + if sense == :reading { 32 } else { 0 }
  pair = form.replace("#", "{5 * steps}.0 °C").replace("$", "{fahrenheit}.0 °F")
  findings.check(sentence.replace("@", pair).replace(",.", "."), table)[0].status
}

fn expect_never_misjudged(sentences: [Text], sense: Sense, steps: Small, form: u8) {
  table = sample_table()
  written = forms[Int(form) % forms.size]
  other: Sense = if sense == :reading { :change } else { :reading }
  misjudged = sentences.filter(
    sentence => status_of(sentence, written, steps, sense, table) == :wrong
      or status_of(sentence, written, steps, other, table) == :ok
  )
  expect misjudged == []
}

// Every sentence that takes one of the choices from each part. Those are separated by "|".
fn sentences(parts: [Str]) -> List<Text> {
  var built: List<Text> = [""]
  for part in parts {
    built = built.flat_map(start => part.split('|').map(choice => "{start} {choice.trim()}"))
  }

  built.map(sentence => "{sentence.trim()}.")
}

const reading_starts = "The temperature was @ | Highs were about @ | The gauge read @"

test "a comparison is a change, however its sentence starts" (steps: Small, form: u8) {
  between = "| or more | or so | to 600.0 °C (1,080.0 °F) | and 600.0 °C, or 1,080.0 °F,"
  comparisons = """
    warmer | lower than in May | milder than usual | more extreme than in May | above normal |
    below the average | beyond the norm | shy of the record | away from boiling | from the target |
    outside the normal range | in excess of the limit | different | too high | high | low | off
    """
  expect_never_misjudged(sentences([reading_starts, between, comparisons]), :change, steps, form)
}

test "a figure that measures a rise or a range is a change" (steps: Small, form: u8) {
  things = "water | air temperature | heat | day-night | oven temperature"
  changes = "rise | gain | swing | difference | drops"
  amounts = sentences([
    "The range of | A boost in | An elevation in | The excess",
    "temperature was @ | temperature of @",
  ])
  expect_never_misjudged(amounts, :change, steps, form)
  expect_never_misjudged(
    sentences(["It's warmer | It's milder", "by @ outside"]),
    :change,
    steps,
    form,
  )

  // "A, or B, water rise" isn't English, so these are only written with brackets.
  described = sentences(["We saw a @ | It registered @", things, changes])
  expect_never_misjudged(described, :change, steps, form % 2)
}

test "a reading stays one when the words after it only say when or where" (steps: Small, form: u8) {
  starts = reading_starts + " | Water boils at @ | It hit @ | It was @"
  conditions = sentences([
    starts,
    "under | over",
    "normal | ambient | the usual | average",
    "pressure | summers",
  ])
  counts = sentences([starts, "more than | less than", "once | twice | 20 times | an hour later"])
  others = sentences([starts, "apart from Tuesday"])
    + sentences(["They had one hour | Bake it for 20 minutes", "at @", "per day | per 500 g"])
  expect_never_misjudged(conditions + counts + others, :reading, steps, form)
}

test "a reading stays one when a word before it is about something else" (steps: Small, form: u8) {
  seasons = sentences(["The high", "this | last | that | each", "fall was @ | fall is about @"])
  clauses = sentences([
    "Heat the wax | The highs increased | Warm it up",
    ", which melts | ; it has melted | , and it melts | , but it melts | until it melts",
    "by @",
  ])
  expect_never_misjudged(seasons + clauses, :reading, steps, form)
}

test "a word that names both a peak and the way up to it settles nothing" (steps: Small, form: u8) {
  nouns = sentences([
    "She had a spike | She had fever spikes | The spike | Spikes | A spike in temperature",
    "of | is | was | are | were",
    "| about | more than | up to",
    "@ | @ at night | @ outside",
  ])
  verbs = sentences(["Her fever spikes | Fevers can spike", "@ | nearly @", "| at night"])
  described =
    sentences(["A | The | Each", "@", "spike | temperature spike", "followed | was brief"])
  expect_never_misjudged(nouns + verbs + described, each(Sense.all), steps, form)
}

test "a plain change is still settled" (steps: Small) {
  table = sample_table()
  changes = """
    It was @ over the average | It is @ over pre-industrial levels | It is @ over baseline values |
    It is @ above average this year | It is @ more than in May | The two are @ apart |
    The fall was @ | It saw a fall of @ | It rose, on average, by @ | It rose in May, and by @ |
    It rose in May and June by @ | Heat it for an hour at a rate of @ per minute |
    It spikes by @ | They spike at night by about @ | It was a spike of @ above normal |
    The spike was @ higher | The spike was a rise of @ | A spike of ±@ | The spike was a @ jump
    """
  unsettled = sentences([changes]).filter(
    sentence => status_of(sentence, forms[0], steps, :change, table) != :ok
      or status_of(sentence, forms[0], steps, :reading, table) != :wrong
  )
  expect unsettled == []
}

test "a plain reading is still settled" (steps: Small) {
  table = sample_table()
  endings = """
    | at noon | on Tuesday | Tuesday | outside the house | from noon to three | and rising |
    before the drop | in the lower valley | and the wind was 5 knots (9 km/h) | rather than less
    """
  unsettled = sentences([reading_starts + " | It hit a high of @", endings]).filter(
    sentence => forms.any(
      form => status_of(sentence, form, steps, :reading, table) != :ok
        or status_of(sentence, form, steps, :change, table) != :wrong
    )
  )
  expect unsettled == []
}

test "after a leading word, \"A, or B,\" is unclear just where brackets would make a change" (
  steps: Small,
  lead: u8,
) {
  table = sample_table()
  start = "We saw it {vocabulary.leading_words[Int(lead) % vocabulary.leading_words.size]}"
  endings = """
    above normal | below the average | over pre-industrial levels | under baseline values | warmer |
    lower than in May | apart | more than in May | less than usual | too high | of warming |
    per hour | per 100 m | on Monday | at noon | more than once | per the manual | apart from May |
    under normal pressure | above the clouds | outside | and rising | half of it by noon
    """
  for sentence in sentences([start, "@ | about @", endings]) {
    is_change = status_of(sentence, forms[0], steps, :change, table) == :ok
    expect (sentence, Sense.all.map(sense => status_of(sentence, forms[2], steps, sense, table)))
      == (sentence, [if is_change { Status.unclear } else { :ok }, :unclear])
  }
}
