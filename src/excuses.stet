// Why a pair that's wrong as it was read may be right as it was meant. It's then "not checked".
import ./judging { figures_of, is_due_wrong, judge, overlap_somehow }
import ./measurements { Measurement }
import ./pairs { Pair }
import ./tokens { Passage }

pub type Excuse =
  | doubtful_sign(start: Int)  // The phrase is shown from the dash or the word that's in doubt.
  | doubtful_start
  | shortened_range

// The order matters, since only the first excuse that applies is reported. The sign comes first,
// because it may take a dash into the phrase. A shortened range comes last, because it goes by the
// range's shape, while the other two have found a way to read the pair that isn't wrong.
pub fn excuse_for(pair: Pair, passage: Passage, strict_zeros: Bool) -> Excuse? {
  require pair.first.numerals.size == pair.second.numerals.size
  spec has_right_start = any later in pair.with_later_starts(passage) {
    not is_due_wrong(later, passage, strict_zeros)
  }

  claim if pair.with_other_sign(passage) is some(other)
      and not is_due_wrong(other, passage, strict_zeros) {
    result == :doubtful_sign(other.first.start)
  } else if has_right_start {
    result == :doubtful_start
  } else if may_be_shortened(pair, passage, strict_zeros) {
    result == :shortened_range
  } else {
    result is none
  }

  // A doubt only excuses a pair whose figures would then agree.
  claim if result is some(:doubtful_sign(_)) {
    overlap_somehow(pair, figures_of(pair.with_first_negated(), strict_zeros))
  }

  claim if result == :doubtful_start {
    any later in pair.with_later_starts(passage) {
      overlap_somehow(pair, figures_of(later, strict_zeros))
    }
  }

  if pair.with_other_sign(passage) is some(other)
      and not judge(other, passage, strict_zeros).is_wrong() {
    proof start_is_ignored(pair.with_first_negated(), other, strict_zeros)
    return :doubtful_sign(other.first.start)
  }

  if passes_from_later_start(pair, passage, strict_zeros) { return :doubtful_start }
  if may_be_shortened(pair, passage, strict_zeros) { return :shortened_range }
  none
}

proof fn start_is_ignored(pair: Pair, moved: Pair, strict_zeros: Bool) {
  require pair.first.numerals.size == pair.second.numerals.size
  require moved == Pair { ..pair, first: Measurement { ..pair.first, start: moved.first.start } }
  claim figures_of(moved, strict_zeros) == figures_of(pair, strict_zeros)
}

fn passes_from_later_start(pair: Pair, passage: Passage, strict_zeros: Bool) -> Bool {
  require pair.first.numerals.size == pair.second.numerals.size
  claim result == any later in pair.with_later_starts(passage) {
    not is_due_wrong(later, passage, strict_zeros)
  }

  claim if result {
    any later in pair.with_later_starts(passage) {
      overlap_somehow(pair, figures_of(later, strict_zeros))
    }
  }

  for later in pair.with_later_starts(passage) {
    if not judge(later, passage, strict_zeros).is_wrong() { return true }
  }

  false
}

pub fn may_be_shortened(pair: Pair, passage: Passage, strict_zeros: Bool) -> Bool {
  require pair.first.numerals.size == pair.second.numerals.size

  // It's never true of single figures, or for the sake of a range with a decimal, a fraction or 0.
  claim if result { pair.first.is_whole_range() or pair.second.is_whole_range() }

  if pair.first.shortening(passage) is not none { return true }
  shortening = pair.second.shortening(passage) else return false
  if shortening != :last_zeros { return true }

  // The 33 in "10–3,000 m (33–5,800 ft)" isn't short for 3,300, since it converts the 10.
  first_ends = figures_of(pair, strict_zeros)[..1]
  judging.judge_ends(pair, passage, first_ends).is_wrong()
}
