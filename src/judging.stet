// Judges a pair as it's written, from its figures and the words around it.
import ./conversion { Sense }
import ./numerals { Zeros }
import ./pairs { Pair }
import ./suggestions
import ./tokens { Passage }
import ./units { Unit }
import ./verdict { Figures, Verdict, all_overlap }
import ./wording

pub table Status | label: Str {
  ok             | "ok"
  wrong          | "wrong"
  unclear        | "unclear"
  unchecked      | "not checked"
}

// Whether these figures overlap, if they're in the pair's units.
pub spec fn overlap_as(sense: Sense, pair: Pair, ends: [Figures]) -> Bool {
  all_overlap(pair.first.unit.scale, pair.second.unit.scale, sense, ends)
}

pub spec fn overlap_somehow(pair: Pair, ends: [Figures]) -> Bool {
  overlap_as(:reading, pair, ends) or overlap_as(:change, pair, ends)
}

// The status that a pair's figures call for, given what the words around it say.
pub spec fn due_status(pair: Pair, passage: Passage, strict_zeros: Bool) -> Status {
  as_reading = overlap_as(:reading, pair, figures_of(pair, strict_zeros))
  as_change = overlap_as(:change, pair, figures_of(pair, strict_zeros))
  if conversion.have_same_zero(pair.first.unit.scale, pair.second.unit.scale) {
    return if as_reading { :ok } else { :wrong }
  }

  match wording.evidence_for(pair, passage) {
    :settles(:reading) => if as_reading { :ok } else { :wrong }
    :settles(:change) => if as_change { :ok } else { :wrong }
    :suggests_reading => if as_reading { :ok } else if as_change { :unclear } else { :wrong }
    :inconclusive => if as_reading or as_change { :unclear } else { :wrong }
  }
}

pub spec fn is_due_wrong(pair: Pair, passage: Passage, strict_zeros: Bool) -> Bool {
  due_status(pair, passage, strict_zeros) == :wrong
}

pub fn judge(pair: Pair, passage: Passage, strict_zeros: Bool, fives: [Unit] = []) -> Verdict {
  claim result.is_wrong() == is_due_wrong(pair, passage, strict_zeros)
  claim result.is_wrong() or overlap_somehow(pair, figures_of(pair, strict_zeros))

  zeros_for_fives: Zeros? = if suggestions.takes_fives(pair.second, fives) {
    zeros_rule(strict_zeros, pair.is_temperature())
  } else {
    none
  }

  judge_ends(pair, passage, figures_of(pair, strict_zeros), zeros_for_fives)
}

// Judges just these figures, in the pair's units and by the words around it.
pub fn judge_ends(
  pair: Pair,
  passage: Passage,
  ends: [Figures],
  zeros_for_fives: Zeros? = none,
) -> Verdict {
  evidence = wording.evidence_for(pair, passage)
  verdict.judge(pair.first.unit.scale, pair.second.unit.scale, evidence, ends, zeros_for_fives)
}

pub fn figures_of(pair: Pair, strict_zeros: Bool) -> List<Figures> {
  require pair.first.numerals.size == pair.second.numerals.size
  spec is_temperature = not conversion.have_same_zero(pair.first.unit.scale, pair.second.unit.scale)
  spec rule = if strict_zeros {
    Zeros.significant
  } else if is_temperature {
    Zeros.two_digits
  } else {
    Zeros.placeholders
  }

  claim result.size == pair.first.numerals.size
  claim every at, end in result {
    pair.first.means(at, end.first, rule)
      and pair.second.means(at, end.second, rule)
      and end.rounding == suggestions.rounding_for(pair, at, rule)
  }

  zeros = zeros_rule(strict_zeros, pair.is_temperature())
  List.filled_by(pair.first.numerals.size, at => Figures {
    first: pair.first.figure(at, zeros),
    second: pair.second.figure(at, zeros),
    rounding: suggestions.rounding_for(pair, at, zeros),
  })
}

// Nobody who writes "10 °C" means anything from 5 to 15.
table zeros_rule(strict_zeros: Bool, is_temperature: Bool) -> Zeros {
  true  | _     => :significant
  false | true  => :two_digits
  false | false => :placeholders
}

pub fn status_of(judged: Verdict) -> Status {
  if judged.is_wrong() { :wrong } else if judged is :unsettled(_, _) { :unclear } else { :ok }
}
