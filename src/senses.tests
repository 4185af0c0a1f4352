// Builds sentences whose sense a reader would know. The checker may leave the sense open, but it
// must never call the right conversion wrong, or pass the one for the other sense.
import ./findings
import ./judging { Status }
import ./samples { sample_table }
import ./styles { Small }
import ./units { Table }
import ./vocabulary
import ./conversion { Sense }

// The ways to write a pair, where # is the first measurement and $ is the second.
const forms = ["# ($)", "# [about $]", "#, or $,", "#/$"]

// The status of the pair that @ stands for, when it's converted in this sense.
fn status_of(sentence: Str, form: Str, fives: Small, sense: Sense, table: Table) -> Status {
  fahrenheit = 9 * fives + if sense == :reading { 32 } else { 0 }
  pair = form.replace("#", "{5 * fives}.0 °C").replace("$", "{fahrenheit}.0 °F")
  findings.check(sentence.replace("@", pair).replace(",.", "."), table)[0].status
}

fn expect_never_misjudged(sentences: [Text], sense: Sense, fives: Small, form: u8) {
  table = sample_table()
  written = forms[Int(form) % forms.size]
  other: Sense = if sense == :reading { :change } else { :reading }
  misjudged = sentences.filter(
    sentence => status_of(sentence, written, fives, sense, table) == :wrong
      or status_of(sentence, written, fives, other, table) == :ok
  )
  expect misjudged == []
}

// Every sentence that takes one of the choices from each part. Those are separated by "|".
fn sentences(parts: [Str]) -> List<Text> {
  var built: List<Text> = [""]
  for part in parts {
    built = built.flat_map(start => part.split('|').map(choice => "{start} {choice.trim()}"))
  }

  built.map(sentence => "{sentence.trim()}.")
}

const reading_starts = "The temperature was @ | Highs were about @ | The gauge read @"

test "a comparison is a change, however its sentence starts" (fives: Small, form: u8) {
  between = "| or more | or so | to 600.0 °C (1,080.0 °F) | and 600.0 °C, or 1,080.0 °F,"
  comparisons = """
    warmer | lower than in May | milder than usual | more extreme than in May | above normal |
    below the average | beyond the norm | shy of the record | away from boiling | from the target |
    outside the normal range | in excess of the limit | different | too high | high | low | off
    """
  expect_never_misjudged(sentences([reading_starts, between, comparisons]), :change, fives, form)
}

test "a figure that measures a rise or a range is a change" (fives: Small, form: u8) {
  things = "water | air temperature | heat | day-night | oven temperature"
  changes = "rise | gain | swing | difference | drops"
  amounts = sentences([
    "The range of | A boost in | An elevation in | The excess",
    "temperature was @ | temperature of @",
  ])
  expect_never_misjudged(amounts, :change, fives, form)
  expect_never_misjudged(
    sentences(["It's warmer | It's milder", "by @ outside"]),
    :change,
    fives,
    form,
  )

  // "A, or B, water rise" isn't English, so these are only written with brackets.
  described = sentences(["We saw a @ | It registered @", things, changes])
  expect_never_misjudged(described, :change, fives, form % 2)
}

test "a reading stays one when the words after it only say when or where" (fives: Small, form: u8) {
  starts = reading_starts + " | Water boils at @ | It hit @ | It was @"
  conditions = sentences([
    starts,
    "under | over",
    "normal | ambient | the usual | average",
    "pressure | summers",
  ])
  counts = sentences([starts, "more than | less than", "once | twice | 20 times | an hour later"])
  others = sentences([starts, "apart from Tuesday"])
    + sentences(["They had one hour | Bake it for 20 minutes", "at @", "per day | per 500 g"])
  expect_never_misjudged(conditions + counts + others, :reading, fives, form)
}

test "a reading stays one when a word before it is about something else" (fives: Small, form: u8) {
  seasons = sentences(["The high", "this | last | that | each", "fall was @ | fall is about @"])
  clauses = sentences([
    "Heat the wax | The highs increased | Warm it up",
    ", which melts | ; it has melted | , and it melts | , but it melts | until it melts",
    "by @",
  ])
  expect_never_misjudged(seasons + clauses, :reading, fives, form)
}

test "a word that names both a peak and the way up to it settles nothing" (fives: Small, form: u8) {
  nouns = sentences([
    "She had a spike | She had fever spikes | The spike | Spikes | A spike in temperature",
    "of | is | was | are | were",
    "| about | more than | up to",
    "@ | @ at night | @ outside",
  ])
  verbs = sentences(["Her fever spikes | Fevers can spike", "@ | nearly @", "| at night"])
  described =
    sentences(["A | The | Each", "@", "spike | temperature spike", "followed | was brief"])
  expect_never_misjudged(nouns + verbs + described, each(Sense.all), fives, form)
}

test "a plain change is still settled" (fives: Small) {
  table = sample_table()
  changes = """
    It was @ over the average | It is @ over pre-industrial levels | It is @ over baseline values |
    It is @ above average this year | It is @ more than in May | The two are @ apart |
    The fall was @ | It saw a fall of @ | It rose, on average, by @ | It rose in May, and by @ |
    It rose in May and June by @ | Heat it for an hour at a rate of @ per minute |
    It spikes by @ | They spike at night by about @ | It was a spike of @ above normal |
    The spike was @ higher | The spike was a rise of @ | A spike of ±@ | The spike was a @ jump
    """
  unsettled = sentences([changes]).filter(
    sentence => status_of(sentence, forms[0], fives, :change, table) != :ok
      or status_of(sentence, forms[0], fives, :reading, table) != :wrong
  )
  expect unsettled == []
}

test "a plain reading is still settled" (fives: Small) {
  table = sample_table()
  endings = """
    | at noon | on Tuesday | Tuesday | outside the house | from noon to three | and rising |
    before the drop | in the lower valley | and the wind was 5 knots (9 km/h) | rather than less
    """
  unsettled = sentences([reading_starts + " | It hit a high of @", endings]).filter(
    sentence => forms.any(
      form => status_of(sentence, form, fives, :reading, table) != :ok
        or status_of(sentence, form, fives, :change, table) != :wrong
    )
  )
  expect unsettled == []
}

test "after a leading word, \"A, or B,\" is unclear just where brackets would make a change" (
  fives: Small,
  lead: u8,
) {
  table = sample_table()
  start = "We saw it {vocabulary.leading_words[Int(lead) % vocabulary.leading_words.size]}"
  endings = """
    above normal | below the average | over pre-industrial levels | under baseline values | warmer |
    lower than in May | apart | more than in May | less than usual | too high | of warming |
    per hour | per 100 m | on Monday | at noon | more than once | per the manual | apart from May |
    under normal pressure | above the clouds | outside | and rising | half of it by noon
    """
  for sentence in sentences([start, "@ | about @", endings]) {
    is_change = status_of(sentence, forms[0], fives, :change, table) == :ok
    expect (sentence, Sense.all.map(sense => status_of(sentence, forms[2], fives, sense, table)))
      == (sentence, [if is_change { Status.unclear } else { :ok }, :unclear])
  }
}
