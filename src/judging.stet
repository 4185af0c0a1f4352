// Judges a pair as it's written, from its figures and the words around it.
import ./conversion { Scale }
import ./numerals { Zeros }
import ./pairs { Pair }
import ./suggestions
import ./tokens { Passage }
import ./units { Unit }
import ./verdict { Evidence, Figures, Verdict, all_overlap }
import ./wording

pub table Status | label: Str {
  ok             | "ok"
  wrong          | "wrong"
  unclear        | "unclear"
  unchecked      | "not checked"
}

// The status that a pair's figures call for, given what the words around it say.
pub spec fn due_status(from: Scale, to: Scale, evidence: Evidence, ends: [Figures]) -> Status {
  as_reading = all_overlap(from, to, :reading, ends)
  as_change = all_overlap(from, to, :change, ends)
  if conversion.have_same_zero(from, to) {
    return if as_reading { :ok } else { :wrong }
  }

  match evidence {
    :settles(:reading) => if as_reading { :ok } else { :wrong }
    :settles(:change) => if as_change { :ok } else { :wrong }
    :suggests_reading => if as_reading { :ok } else if as_change { :unclear } else { :wrong }
    :inconclusive => if as_reading or as_change { :unclear } else { :wrong }
  }
}

pub spec fn is_due_wrong(pair: Pair, passage: Passage, strict_zeros: Bool) -> Bool {
  (from, to) = (pair.first.unit.scale, pair.second.unit.scale)
  due_status(from, to, wording.evidence_for(pair, passage), figures_of(pair, strict_zeros))
    == :wrong
}

pub spec fn overlap_somehow(from: Scale, to: Scale, ends: [Figures]) -> Bool {
  all_overlap(from, to, :reading, ends) or all_overlap(from, to, :change, ends)
}

pub fn judge(pair: Pair, passage: Passage, strict_zeros: Bool, fives: [Unit] = []) -> Verdict {
  claim result.is_wrong() == is_due_wrong(pair, passage, strict_zeros)
  claim result.is_wrong()
    or overlap_somehow(
      pair.first.unit.scale,
      pair.second.unit.scale,
      figures_of(pair, strict_zeros),
    )

  evidence = wording.evidence_for(pair, passage)
  in_fives: Zeros? = if suggestions.takes_fives(pair.second, fives) {
    zeros_rule(strict_zeros, pair.is_temperature())
  } else {
    none
  }

  verdict.judge(
    pair.first.unit.scale,
    pair.second.unit.scale,
    evidence,
    figures_of(pair, strict_zeros),
    in_fives,
  )
}

pub fn figures_of(pair: Pair, strict_zeros: Bool) -> List<Figures> {
  require pair.first.numerals.size == pair.second.numerals.size
  spec is_temperature = not conversion.have_same_zero(pair.first.unit.scale, pair.second.unit.scale)
  spec rule = if strict_zeros {
    Zeros.significant
  } else if is_temperature {
    Zeros.two_digits
  } else {
    Zeros.placeholders
  }

  claim result.size == pair.first.numerals.size
  claim every at, end in result {
    pair.first.means(at, end.first, rule)
      and pair.second.means(at, end.second, rule)
      and end.rounding == suggestions.rounding_for(pair, at, rule)
  }

  (from, to) = (pair.first.unit.scale, pair.second.unit.scale)
  zeros = zeros_rule(strict_zeros, is_temperature: not conversion.have_same_zero(from, to))
  List.filled_by(pair.first.numerals.size, at => Figures {
    first: pair.first.figure(at, zeros),
    second: pair.second.figure(at, zeros),
    rounding: suggestions.rounding_for(pair, at, zeros),
  })
}

// Nobody who writes "10 °C" means anything from 5 to 15.
table zeros_rule(strict_zeros: Bool, is_temperature: Bool) -> Zeros {
  true  | _     => :significant
  false | true  => :two_digits
  false | false => :placeholders
}

pub fn status_of(judged: Verdict) -> Status {
  if judged.is_wrong() { :wrong } else if judged is :unsettled(_, _) { :unclear } else { :ok }
}
