// Words the lines of detail that follow a finding's heading.
import ./conversion { Sense }
import ./excuses { Excuse }
import ./pairs { Obstacle, Pair }
import ./suggestions
import ./verdict { Outcome, Verdict }

// Whether the last line says that the pair would agree in this sense.
pub spec fn points_to(details: [Text], sense: Sense) -> Bool {
  details.last() is some(line) and match sense {
    :reading => line == "it would agree as a reading: check which is meant"
    :change => line == "it would agree as a change: check which is meant"
  }
}

pub fn describe_verdict(judged: Verdict, pair: Pair) -> List<Text> {
  claim points_to(result, :reading) == (judged is :settled(:change, _, true))
  claim points_to(result, :change) == (judged is :settled(:reading, _, true))

  match judged {
    :plain(outcome) => [describe_outcome(outcome, pair)]
    :settled(sense, outcome, only_opposite_agrees) => {
      var details: List<Text> = ["as a {sense}, {describe_outcome(outcome, pair)}"]
      if only_opposite_agrees {
        details.push("it would agree as a {sense.opposite()}: check which is meant")
      }

      details
    }
    :unsettled(as_reading, as_change) => [
      "the words around it don't settle whether it's a reading or a change",
      "as a reading, {describe_outcome(as_reading, pair)}",
      "as a change, {describe_outcome(as_change, pair)}",
    ]
  }
}

fn describe_outcome(outcome: Outcome, pair: Pair) -> Text {
  converted = suggestions.write(pair, outcome.suggestions)
  if outcome.agrees {
    "it agrees: converts to {converted}"
  } else {
    "it doesn't agree: suggest {converted}"
  }
}

pub fn describe_obstacle(obstacle: Obstacle) -> Text {
  match obstacle {
    :part_of_quantity => "it seems to be part of a longer quantity"
    :different_kinds(first, second) => "{first} doesn't convert to {second}"
    :different_things => "the two seem to measure different things"
    :same_unit => "both measurements are in the same unit"
    :range_and_single => "one is a range and the other isn't"
    :unreadable => "it has a number, a unit or a wording that isn't recognized"
  }
}

pub fn describe_excuse(excuse: Excuse) -> Text {
  match excuse {
    :doubtful_sign(_) => "it depends on whether the first figure has a minus sign"
    :doubtful_start => "it depends on where the first figure starts"
    :shortened_range => "a range may be shortened"
  }
}
