import ./samples { sample_table }

// The sense of each pair in `text`, where @ stands for a pair.
fn senses(text: Str) -> Text {
  passage = Passage(text.replace("@", "10 °C (18 °F)"))
  var found = List<Text>()
  for phrase in pairs.find(passage, sample_table()) {
    :pair(pair) = phrase else panic("every phrase here is a pair")
    found.push(match evidence_for(pair, passage) {
      :settles(sense) => "{sense}"
      :suggests_reading => "led"
      :inconclusive => "unsettled"
    })
  }

  found.join(" ")
}

// Takes phrases that are separated by semicolons, and returns those that have another sense.
fn exceptions(phrases: Str, sense: Str) -> List<Str> {
  phrases.split(';').map(phrase => phrase.trim()).filter(phrase => senses(phrase) != sense)
}

test "words that make it a change" {
  phrases = """
    a rise of @; An increase of about @; a rise in temperature of @; the difference was @;
    it warmed by @; it rose in 2020 by as much as @; it fell by up to @; It dropped @ overnight.;
    raise the heat by @; it rose more than @; accurate to within @; within @ of the target; ±@;
    plus or minus @; +/-@; a @ rise; a @ temperature drop; It was @ warmer.; 10 °C warmer (18 °F);
    The temperature was @ colder than before.; at @ above the average; @ below freezing;
    @ of warming; at @ per hour; the reading was @ too high
    """
  expect exceptions(phrases, "change") == []
}

test "words that make it a reading" {
  phrases = """
    a reading of @; a high of nearly @; The temperature was @.; It was @ outside.; a @ oven;
    it registered @; it reached @ outside; it hit a high of @
    """
  expect exceptions(phrases, "reading") == []
}

test "leading words that only suggest a reading" {
  phrases = """
    Water boils at @.; It reached @.; it rose to @; temperatures drop to @;
    the temperature rises above @; keep it below @; at @ or higher; The rise (so far). It reached @.;
    at @ changes occur; hitting @; the temperature was above @
    """
  expect exceptions(phrases, "led") == []
}

test "words that don't settle it" {
  phrases =
    "@; The log said @.; It was @.; at least @; it rose over @; it warmed up to @; It rose. @"
  expect exceptions(phrases, "unsettled") == []
}

test "a change isn't taken for a reading because of the word before it" {
  phrases = """
    limit warming to @; limit temperature rise to @; the rise to @; accurate to @;
    an increase in the global mean temperature of @; The warming in the U.S. Midwest reached @.;
    the anomaly peaked at @; the temperature was @ above the 1990 level; it rose by a high of @;
    the reading was @ off
    """
  expect exceptions(phrases, "unsettled") == []
}

test "a reading isn't taken for a change because of a word nearby" {
  phrases = """
    In the fall @ is normal; the temperature after cooling was @; a @ fall day; a @ cooling bath;
    temperatures near @ increase thirst; heat it, followed by @; By @ the wax melts;
    they cooled @ tea; cooled by @ brine; a drop of @ water; its color changes around @;
    Near @ warmer air rises; use @ per the manual
    """
  expect exceptions(phrases, "unsettled") == []
}

test "each pair in a sentence has its own sense" {
  expect senses("Temperatures rise from @ to @.") == "led led"
  expect senses("It was at @, and then fell by @.") == "led change"
  expect senses("It rose @ to @.") == "change unsettled"
}

test "a range has one sense" {
  expect senses("it rose from 10 to 20 °C (50 to 68 °F)") == "led"
  expect senses("it rose by 10 to 20 °C (18 to 36 °F)") == "change"
  expect senses("the difference between 10 and 20 °C (50 and 68 °F)") == "unsettled"
  expect senses("keep it within 10–20 °C (50–68 °F)") == "unsettled"
}
