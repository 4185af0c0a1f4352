// Decides from the words around a temperature whether it's a reading or a change. A wrong guess
// would accuse a correct pair, while no guess only shows both results, so any doubt leaves it open.
import unicode
import ./numerals
import ./pairs { Pair }
import ./qualifiers { temperature_comparisons, temperature_hedges }
import ./tokens { Passage }
import ./verdict { Evidence }
import ./vocabulary

// What the words on one side of a pair say about it.
type Cue = nothing | leading_word | reading | change | certain_change | doubt

pub fn evidence_for(pair: Pair, passage: Passage) -> Evidence {
  after: Cue = if holds_comparison(pair, passage) {
    :certain_change
  } else if pair.sequel.follows_comma {
    :nothing
  } else {
    cue_after(pair, passage)
  }

  evidence = settle(cue_before(pair, passage), after)
  is_doubted = match evidence {
    :settles(:reading) => may_be_difference(pair, passage)

    // As in "hit 2 °C, or 35.6 °F, above normal". The comma keeps those words from settling it.
    :suggests_reading => pair.sequel.follows_comma and cue_after(pair, passage) == :certain_change
    else => false
  }

  if is_doubted { :inconclusive } else { evidence }
}

table settle(before: Cue, after: Cue) -> Evidence {
  _                         | :certain_change               => :settles(:change)
  :change                   | :nothing or :change or :doubt => :settles(:change)
  :nothing or :doubt        | :change                       => :settles(:change)
  :reading                  | :nothing or :reading          => :settles(:reading)
  :nothing or :leading_word | :reading                      => :settles(:reading)
  :leading_word             | :nothing                      => :suggests_reading
  _                         | _                             => :inconclusive
}

fn cue_before(pair: Pair, passage: Passage) -> Cue {
  (at, is_bound) = lead_before(passage, pair.first.start)
  word = passage.key(at)
  if numerals.ends_plus_or_minus(passage, at) { return :change }
  if word == "within" {
    is_before_of = not pair.sequel.follows_comma and passage.key(pair.sequel.start) == "of"
    return if passage.key(at - 1) == "to" or is_before_of { :change } else { :doubt }
  }

  // "It fell 5 °C" is a change, but "it fell under 5 °C" and "they cooled 90 °C tea" may not be.
  is_moved = if word == "by" {
    follows_movement(passage, at)
  } else {
    not is_bound and is_movement(passage, at)
  }

  if is_moved {
    describes_nothing = pair.sequel.follows_comma or ends_phrase(passage, pair.sequel.start)
    return if describes_nothing { change_unless_peak(word) } else { :doubt }
  }

  is_link = word is "of" | "is" | "are" | "was" | "were"
  if is_link and change_noun_ending_at(passage, at - 1) is some(noun) {
    if word == "of" or not may_say_when(passage, noun) {
      return change_unless_peak(passage.key(noun))
    }
  }

  if may_be_about_change(passage, at) { return :doubt }
  if word == "by" { return :doubt }
  if is_link and vocabulary.levels.has(passage.key(at - 1)) {
    return if is_extent_of(passage, at - 1) { :doubt } else { :reading }
  }

  // In "up 2 °C (3.6 °F) to 4 °C (7.2 °F)", the second pair may be either.
  follows_pair = word == "to" and passage.key(at - 1) is ")" | "]"
  if follows_pair and not sentence_has(passage, at, before => passage.key(before) == "from") {
    return :doubt
  }

  if vocabulary.reading_verbs.has(word) { return :reading }
  if vocabulary.leading_words.has(word) { :leading_word } else { :nothing }
}

fn change_unless_peak(word: Str) -> Cue {
  if vocabulary.peaks.has(word) { :doubt } else { :change }
}

// Finds the word that leads up to token `start`, past any such as "about" and "more than". Also
// says whether one of those could mean a place on the scale, as "under" can.
fn lead_before(passage: Passage, start: Int) -> (Int, Bool) {
  var at = start - 1, is_bound = false
  loop {
    match (passage.key(at - 1), passage.key(at)) {
      ("more" | "less", "than") | ("at", "least" | "most") | ("a", "further") => at -= 2
      ("much" | "little", "as") => at -= 3
      ("up", "to") => {
        at -= 2
        is_bound = true
      }
      (_, "over" | "under" | "around" | "between") => {
        at -= 1
        is_bound = true
      }
      (_, word) if temperature_hedges.has(word) => at -= 1
      else => return (at, is_bound)
    }
  }
}

fn is_movement(passage: Passage, at: Int) -> Bool {
  vocabulary.movement_verbs.has(passage.key(at))
    or (vocabulary.movements.has(passage.key(at)) and not may_say_when(passage, at))
}

// This tells "rose last year by 2 °C" from "followed by 72 °C", and from a verb in an earlier
// clause.
fn follows_movement(passage: Passage, by: Int) -> Bool {
  if passage.key(by - 1) is "followed" | "preceded" | "replaced" { return false }
  nearest =
    last_in_sentence(passage, by, at => starts_clause(passage, at) or takes_by(passage.key(at)))
  nearest is some(at) and takes_by(passage.key(at))
}

fn takes_by(word: Str) -> Bool {
  vocabulary.movement_verbs.has(word) or vocabulary.verbs_with_by.has(word) or is_change_noun(word)
}

// "And" and "but" only start one if a new subject follows, unlike in "rose in May, and by 2 °C".
fn starts_clause(passage: Passage, at: Int) -> Bool {
  next = passage.key(at + 1)
  match passage.key(at) {
    ";" | "which" | "until" => true
    "and" | "but" => next is "it" | "they" or is_determiner(next)
    else => false
  }
}

// As in "in the fall", "last fall" and "the temperature after cooling".
fn may_say_when(passage: Passage, noun: Int) -> Bool {
  is_season = passage.key(noun) == "fall"
    and passage.key(noun - 1) is "this" | "that" | "last" | "next" | "each" | "every"
  is_season
    or [1, 2, 3].any(
      back => passage.key(noun - back) is "in" | "after" | "before" | "during" | "for" | "at" | "on"
        | "of"
    )
}

fn is_change_noun(word: Str) -> Bool {
  vocabulary.movements.has(word) or vocabulary.differences.has(word)
}

// Finds the noun in "a rise" or "a rise in temperature".
fn change_noun_ending_at(passage: Passage, last: Int) -> Int? {
  has_object = passage.key(last - 1) == "in" and passage.key(last) is "temperature" | "temperatures"
  noun = if has_object { last - 2 } else { last }
  if is_change_noun(passage.key(noun)) { noun } else { none }
}

// True of the last word in "a boost in temperature" and "the range of temperatures".
fn is_extent_of(passage: Passage, level: Int) -> Bool {
  (passage.key(level - 1) == "in" and passage.key(level) is "temperature" | "temperatures")
    or [1, 2, 3].any(back => vocabulary.extents.has(passage.key(level - back)))
}

// Whether the sentence so far may have made a change its subject, as in "limit warming to" or "the
// rise since then has reached".
fn may_be_about_change(passage: Passage, end: Int) -> Bool {
  sentence_has(passage, end, at => {
    word = passage.key(at)
    vocabulary.differences.has(word)
      or vocabulary.hints.has(word)
      or (vocabulary.movements.has(word) and not is_verb_of_direction(passage, at))
      or (vocabulary.movement_verbs.has(word) and passage.key(at + 1) == "by")
  })
}

// True of "temperatures rise to" and "the temperature rises to", but not "the temperature rise to".
fn is_verb_of_direction(passage: Passage, at: Int) -> Bool {
  agrees_with_subject = passage.key(at).ends_with("s") or passage.key(at - 1).ends_with("s")
  is_noun = is_determiner(passage.key(at - 1))
    or (is_determiner(passage.key(at - 2)) and not agrees_with_subject)
  not is_noun and passage.key(at + 1) is "to" | "from" | "above" | "below"
}

fn is_determiner(word: Str) -> Bool {
  word is "a" | "an" | "the" | "this" | "each" | "every" | "any"
}

// How many tokens back a sentence is searched, which keeps a text with no periods quick to check.
const sentence_reach = 100

// Finds the last token that matches, of those before `end` in the same sentence.
fn last_in_sentence(passage: Passage, end: Int, matches: fn(Int) -> Bool) -> Int? {
  for at in reverse max(end - sentence_reach, 0)..end {
    if ends_sentence(passage, at) { break }
    if matches(at) { return at }
  }

  none
}

fn sentence_has(passage: Passage, end: Int, matches: fn(Int) -> Bool) -> Bool {
  last_in_sentence(passage, end, matches) is not none
}

// The periods in "the U.S. Midwest" and "approx. half" don't.
fn ends_sentence(passage: Passage, at: Int) -> Bool {
  if passage.key(at) is not "." | "!" | "?" { return false }
  is_initial = passage.has(at - 1, :word) and passage.key(at - 1).size == 1
  next = passage.tokens.get(at + 1) else return true
  not is_initial and (next.kind == :symbol or next.text.chars.any(unicode.is_upper))
}

fn ends_phrase(passage: Passage, at: Int) -> Bool {
  not passage.has(at, :word) or vocabulary.phrase_breaks.has(passage.key(at))
}

// True of "10 °C warmer (18 °F)".
fn holds_comparison(pair: Pair, passage: Passage) -> Bool {
  [pair.first.end, pair.second.end].any(
    at => at < pair.end and temperature_comparisons.has(passage.key(at))
  )
}

fn cue_after(pair: Pair, passage: Passage) -> Cue {
  at = pair.sequel.start
  word = passage.key(at)
  next = passage.key(at + 1)
  match word {
    "above" | "below" | "over" | "under" => certain_if(measures_from_baseline(passage, at))
    "per" => certain_if(is_rate(pair, passage))
    "more" | "less" => certain_if(next == "than" and not is_count(passage, at + 2))
    "apart" if next == "from" => :doubt
    "too" => certain_if(next is "high" | "low" | "hot" | "cold" | "warm" | "cool")
    "of" if next is "warming" | "cooling" => :certain_change
    "off" | "up" | "down" | "short" => :doubt

    // "At 30 °C warmer air rises" compares nothing with the figure.
    _ if temperature_comparisons.has(word) => certain_if(ends_phrase(passage, at + 1))
    _ if vocabulary.settings.has(word) => :reading
    _ if change_noun_after(pair, passage) is some(noun) => change_unless_peak(passage.key(noun))
    else => :nothing
  }
}

// "Above normal" makes a difference. "Above the clouds" and "under normal pressure" don't.
fn measures_from_baseline(passage: Passage, preposition: Int) -> Bool {
  object = if passage.key(preposition + 1) == "the" { preposition + 2 } else { preposition + 1 }
  after = passage.key(object + 1)
  vocabulary.baselines.has(passage.key(object))
    and (passage.key(preposition) is "above" | "below"
      or ends_phrase(passage, object + 1)
      or vocabulary.levels.has(after)
      or after is "level" | "levels" | "value" | "values")
}

// True of "2 °C per hour", but in "one hour at 37 °C per day" it's the hour that's per day.
fn is_rate(pair: Pair, passage: Passage) -> Bool {
  (lead, _) = lead_before(passage, pair.first.start)
  follows_span =
    passage.key(lead) == "at" and vocabulary.spans.has(passage.key(lead - 1).trim_suffix("s"))
  object = pair.sequel.start + 1
  not follows_span and (vocabulary.spans.has(passage.key(object)) or passage.has(object, :number))
}

// As in "more than once" and "less than an hour later".
fn is_count(passage: Passage, at: Int) -> Bool {
  numerals.is_number_part(passage, at) or passage.key(at) is "once" | "twice" | "a" | "an"
}

fn certain_if(is_change: Bool) -> Cue {
  if is_change { :certain_change } else { :doubt }
}

// Finds the noun in "a 2 °C rise". There's none in "temperatures near 30 °C increase thirst" or in
// "a 10 °C fall day".
fn change_noun_after(pair: Pair, passage: Passage) -> Int? {
  at = pair.sequel.start
  noun = if passage.key(at) == "temperature" { at + 1 } else { at }
  may_describe_more =
    passage.key(noun) is "fall" | "warming" | "cooling" and not ends_phrase(passage, noun + 1)
  is_described =
    is_determiner(passage.key(pair.first.start - 1)) and is_change_noun(passage.key(noun))
  if is_described and not may_describe_more { noun } else { none }
}

// The most tokens in the rest of a range and the start of a comparison, or in a compound noun.
const range_reach = 20
const noun_reach = 4

// Whether a sentence that starts like a reading goes on as if the pair were a difference.
fn may_be_difference(pair: Pair, passage: Passage) -> Bool {
  at = pair.sequel.start
  is_joined = passage.key(at) is "to" | "and" | "or" | "-"
  if is_joined and passage.key(at + 1) is "more" | "less" | "so" {
    return starts_comparison(passage, at + 2)
  }

  // In "2 °C (3.6 °F) to 4 °C (7.2 °F) warmer", the comparison is for both pairs.
  if is_joined and numerals.read_with_fraction(passage, at + 1) is not none {
    for later in at + 2..at + range_reach {
      if ends_sentence(passage, later) { break }
      if starts_comparison(passage, later) { return true }
    }
  }

  starts_comparison(passage, at) or starts_change_noun(passage, at)
}

// This is wider than what settles a change, since it only leaves the sense open.
fn starts_comparison(passage: Passage, at: Int) -> Bool {
  word = passage.key(at)
  temperature_comparisons.has(word)
    or vocabulary.offsets.has(word)
    or (passage.has(at, :word) and word != "rather" and passage.key(at + 1) == "than")
    or (word == "in" and passage.key(at + 1) == "excess")
    or (word is "from" | "outside" and [1, 2, 3].any(ahead => is_standard(passage.key(at + ahead))))
}

fn is_standard(word: Str) -> Bool {
  vocabulary.baselines.has(word) or vocabulary.limits.has(word)
}

// True of "water temperature rise" and "day-night swing".
fn starts_change_noun(passage: Passage, start: Int) -> Bool {
  for at in start..start + noun_reach {
    if is_change_noun(passage.key(at)) { return true }
    if ends_phrase(passage, at) and passage.key(at) != "-" { break }
  }

  false
}
