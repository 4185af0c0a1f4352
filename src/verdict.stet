// Judges a pair's figures, as a reading, as a change or as both.
import ./conversion { Conversion, Scale, Sense }
import ./figure { Figure }
import ./ratio { equal, product }

// Two figures that should be the same measurement. A pair of ranges has one of these for each end.
pub data Figures { first: Figure, second: Figure }

// There's a suggestion for each second figure, even if it already agrees.
pub data Outcome { agrees: Bool, suggestions: List<Figure> }

pub type Verdict =
  | plain(Outcome)  // The units have the same zero, so a reading converts just as a change does.
  | settled(Sense, Outcome)
  | unsettled(as_reading: Outcome, as_change: Outcome)

spec fn all_overlap(from: Scale, to: Scale, sense: Sense, ends: [Figures]) -> Bool {
  every end in ends {
    Conversion { from, to, sense }.overlaps(end.first, end.second)
  }
}

// Whether this is the right outcome for the figures, when they're taken in this sense.
spec fn Outcome.is_for(self, from: Scale, to: Scale, sense: Sense, ends: [Figures]) -> Bool {
  @agrees == all_overlap(from, to, sense, ends)
    and @suggestions.size == ends.size
    and every at, end in ends {
      Conversion { from, to, sense }.overlaps(end.first, @suggestions[at])
    }
}

// `sense` is none if the words around the pair don't settle it.
pub fn judge(from: Scale, to: Scale, sense: Sense?, ends: [Figures]) -> Verdict {
  claim (result is :plain(_)) == conversion.have_same_zero(from, to)
  claim match result {
    :plain(outcome) => outcome.is_for(from, to, :reading, ends)
    :settled(chosen, outcome) => sense == chosen and outcome.is_for(from, to, chosen, ends)
    :unsettled(as_reading, as_change) => sense is none
      and as_reading.is_for(from, to, :reading, ends)
      and as_change.is_for(from, to, :change, ends)
  }

  // Without a cue, a pair that's right in either sense is never called wrong.
  claim if sense is none and not conversion.have_same_zero(from, to) {
    result.is_wrong()
      == not (all_overlap(from, to, :reading, ends) or all_overlap(from, to, :change, ends))
  }

  if conversion.have_same_zero(from, to) { return :plain(outcome_as(from, to, :reading, ends)) }
  if sense is some(chosen) { return :settled(chosen, outcome_as(from, to, chosen, ends)) }
  :unsettled(outcome_as(from, to, :reading, ends), outcome_as(from, to, :change, ends))
}

fn outcome_as(from: Scale, to: Scale, sense: Sense, ends: [Figures]) -> Outcome {
  claim result.is_for(from, to, sense, ends)

  conversion = Conversion { from, to, sense }
  Outcome {
    agrees: ends.all(end => conversion.agrees(end.first, end.second)),
    suggestions: ends.map(end => conversion.suggest(end.first, end.second.place)),
  }
}

pub fn Verdict.is_wrong(self) -> Bool {
  claim if self is :plain(outcome) | :settled(_, outcome) { result == not outcome.agrees }

  match self {
    :plain(outcome) | :settled(_, outcome) => not outcome.agrees
    :unsettled(as_reading, as_change) => not as_reading.agrees and not as_change.agrees
  }
}
