// Judges a pair's figures, as a reading, as a change or as both.
import ./conversion { Conversion, Scale, Sense }
import ./figure { Figure }
import ./fives
import ./numerals { Zeros }
import ./ratio { equal, product }
import ./rounding { Rounding }

// Two figures that should be the same measurement. A pair of ranges has one of these for each end.
// `rounding` is for the suggestion.
pub data Figures { first: Figure, second: Figure, rounding: Rounding }

// There's a suggestion for each second figure, even if it already agrees.
pub data Outcome { agrees: Bool, suggestions: List<Figure> }

// What the words around a pair say about its sense.
pub type Evidence =
  | settles(Sense)
  | suggests_reading  // It's taken as a reading, unless it only agrees as a change.
  | inconclusive

pub type Verdict =
  | plain(Outcome)  // The units have the same zero, so a reading converts just as a change does.
  | settled(Sense, Outcome, only_opposite_agrees: Bool)
  | unsettled(as_reading: Outcome, as_change: Outcome)

pub spec fn all_overlap(from: Scale, to: Scale, sense: Sense, ends: [Figures]) -> Bool {
  every end in ends {
    Conversion { from, to, sense }.overlaps(end.first, end.second)
  }
}

// Whether this is the figure to suggest. It's only rounded as the author's was if it can't be in
// fives.
spec fn Figures.call_for(
  self,
  figure: Figure,
  conversion: Conversion,
  zeros_for_fives: Zeros?,
) -> Bool {
  is_usual = @rounding.gives(figure, conversion.exact(@first.exact()))
  zeros = zeros_for_fives else return is_usual
  fives.is_due(figure, conversion, @first, zeros)
    or (is_usual and fives.are_ruled_out(conversion, @first, zeros))
}

// Whether this is the right outcome for the figures, when they're taken in this sense.
spec fn Outcome.is_for(
  self,
  from: Scale,
  to: Scale,
  sense: Sense,
  ends: [Figures],
  zeros_for_fives: Zeros?,
) -> Bool {
  conversion = Conversion { from, to, sense }
  @agrees == all_overlap(from, to, sense, ends)
    and @suggestions.size == ends.size
    and every at, end in ends {
      conversion.overlaps(end.first, @suggestions[at])
        and end.call_for(@suggestions[at], conversion, if @agrees { none } else { zeros_for_fives })
    }
}

// To have suggestions in fives, pass the rule that their zeros would be read by.
pub fn judge(
  from: Scale,
  to: Scale,
  evidence: Evidence,
  ends: [Figures],
  zeros_for_fives: Zeros? = none,
) -> Verdict {
  claim (result is :plain(_)) == conversion.have_same_zero(from, to)
  claim match result {
    :plain(outcome) => outcome.is_for(from, to, :reading, ends, zeros_for_fives)
    :settled(chosen, outcome, only_opposite_agrees) => outcome.is_for(
      from, to, chosen, ends, zeros_for_fives,
    )
      and only_opposite_agrees
        == (not outcome.agrees and all_overlap(from, to, chosen.opposite(), ends))
      and (evidence == :settles(chosen) or (evidence == :suggests_reading and chosen == :reading))
    :unsettled(as_reading, as_change) => evidence is not :settles(_)
      and as_reading.is_for(from, to, :reading, ends, zeros_for_fives)
      and as_change.is_for(from, to, :change, ends, zeros_for_fives)
  }

  claim if evidence == :suggests_reading and not conversion.have_same_zero(from, to) {
    (result is :unsettled(_, _))
      == (all_overlap(from, to, :change, ends) and not all_overlap(from, to, :reading, ends))
  }

  // Unless the words settle it, a pair that's right in either sense is never called wrong, and any
  // other always is.
  claim if evidence is not :settles(_) and not conversion.have_same_zero(from, to) {
    result.is_wrong()
      == not (all_overlap(from, to, :reading, ends) or all_overlap(from, to, :change, ends))
  }

  if conversion.have_same_zero(from, to) {
    return :plain(outcome_as(from, to, :reading, ends, zeros_for_fives))
  }

  if evidence is :settles(sense) {
    outcome = outcome_as(from, to, sense, ends, zeros_for_fives)
    only_opposite_agrees = not outcome.agrees and all_agree(from, to, sense.opposite(), ends)
    return :settled(sense, outcome, only_opposite_agrees)
  }

  as_reading = outcome_as(from, to, :reading, ends, zeros_for_fives)
  if evidence == :suggests_reading and as_reading.agrees {
    return :settled(:reading, as_reading, only_opposite_agrees: false)
  }

  as_change = outcome_as(from, to, :change, ends, zeros_for_fives)
  if evidence == :suggests_reading and not as_change.agrees {
    return :settled(:reading, as_reading, only_opposite_agrees: false)
  }

  :unsettled(as_reading, as_change)
}

fn outcome_as(
  from: Scale,
  to: Scale,
  sense: Sense,
  ends: [Figures],
  zeros_for_fives: Zeros?,
) -> Outcome {
  claim result.is_for(from, to, sense, ends, zeros_for_fives)

  conversion = Conversion { from, to, sense }
  agrees = all_agree(from, to, sense, ends)

  // Where the figures agree, the report only says what the first converts to.
  zeros = if agrees { none } else { zeros_for_fives }
  Outcome { agrees, suggestions: ends.map(end => end.suggestion(conversion, zeros)) }
}

fn Figures.suggestion(self, conversion: Conversion, zeros_for_fives: Zeros?) -> Figure {
  claim @call_for(result, conversion, zeros_for_fives)
  claim conversion.overlaps(@first, result)

  if zeros_for_fives is some(zeros) and fives.suggest(conversion, @first, zeros) is some(figure) {
    return figure
  }

  conversion.suggest(@first, @rounding)
}

fn all_agree(from: Scale, to: Scale, sense: Sense, ends: [Figures]) -> Bool {
  conversion = Conversion { from, to, sense }
  ends.all(end => conversion.agrees(end.first, end.second))
}

pub fn Verdict.is_wrong(self) -> Bool {
  claim if self is :plain(outcome) | :settled(_, outcome, _) { result == not outcome.agrees }

  match self {
    :plain(outcome) | :settled(_, outcome, _) => not outcome.agrees
    :unsettled(as_reading, as_change) => not as_reading.agrees and not as_change.agrees
  }
}
