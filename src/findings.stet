// Checks a manuscript, and makes a finding of each phrase that looks like a pair.
import printf
import ./excuses { excuse_for, may_be_shortened }
import ./explanations { describe_excuse, describe_obstacle, describe_verdict, points_to }
import ./judging {
  Status, due_status, figures_of, is_due_wrong, judge, overlap_as, overlap_somehow, status_of,
}
import ./pairs { Found }
import ./tokens { Passage, Position }
import ./units { Table, Unit }

pub data Finding { position: Position, status: Status, phrase: Text, details: List<Text> }

// With `strict_zeros`, the zeros at the end of a whole number are significant. `fives` has the
// units whose suggestions are in multiples of 5.
pub fn check(
  manuscript: Str,
  table: Table,
  strict_zeros: Bool = false,
  fives: [Unit] = [],
) -> List<Finding> {
  // Each phrase that's found is judged with the given options, and no finding is lost or changed.
  claim finding_for.calls.size == pairs.find.calls.sum(call => call.result?.size else 0)
  claim before finding_for(_, _, is_strict, units) { is_strict == strict_zeros and units == fives }
  claim result.map(finding => some(finding)) == finding_for.calls.map(call => call.result)

  var findings = List<Finding>()
  tokens.each_paragraph(manuscript, passage => {
    for found in pairs.find(passage, table) {
      findings.push(finding_for(found, passage, strict_zeros, fives))
    }
  })

  findings
}

fn finding_for(found: Found, passage: Passage, strict_zeros: Bool, fives: [Unit]) -> Finding {
  claim if found is :unchecked(_, _, _) { result.status == :unchecked }

  // A pair has the status that's due, unless it's only wrong by a sign or a start that's in doubt,
  // or it's wrong and has a range that may be shortened.
  claim if found is :pair(pair) {
    due = due_status(pair, passage, strict_zeros)
    if due == :wrong
        and pair.with_other_sign(passage) is some(other)
        and not is_due_wrong(other, passage, strict_zeros) {
      result.status == :unchecked and result.position == passage.tokens[other.first.start].position
    } else {
      has_right_start = any later in pair.with_later_starts(passage) {
        not is_due_wrong(later, passage, strict_zeros)
      }

      is_excused =
        due == :wrong and (has_right_start or may_be_shortened(pair, passage, strict_zeros))
      result.status == (if is_excused { :unchecked } else { due })
        and result.position == passage.tokens[pair.first.start].position
    }
  }

  // Whatever stands around it, a pair that agrees under neither sign, and from no start, is wrong.
  // If it has a range that may be shortened, it's still listed.
  claim if found is :pair(pair) {
    if not overlap_somehow(pair, figures_of(pair, strict_zeros))
        and not overlap_somehow(pair, figures_of(pair.with_first_negated(), strict_zeros))
        and every later in pair.with_later_starts(passage) {
          not overlap_somehow(pair, figures_of(later, strict_zeros))
        } {
      result.status
        == if may_be_shortened(pair, passage, strict_zeros) { :unchecked } else { :wrong }
    }
  }

  // Nobody is told to replace a temperature that's right in some sense, without being told which.
  claim if found is :pair(pair) and pair.is_temperature() and result.status == :wrong {
    ends = figures_of(pair, strict_zeros)
    points_to(result.details, :reading) == overlap_as(:reading, pair, ends)
      and points_to(result.details, :change) == overlap_as(:change, pair, ends)
  }

  match found {
    :unchecked(start, end, obstacle) =>
      finding_at(passage, start, end, :unchecked, [describe_obstacle(obstacle)])
    :pair(pair) => {
      judged = judge(pair, passage, strict_zeros, fives)
      if judged.is_wrong() and excuse_for(pair, passage, strict_zeros) is some(excuse) {
        start = if excuse is :doubtful_sign(sign) { sign } else { pair.first.start }
        return finding_at(passage, start, pair.end, :unchecked, [describe_excuse(excuse)])
      }

      details = describe_verdict(judged, pair)
      finding_at(passage, pair.first.start, pair.end, status_of(judged), details)
    }
  }
}

fn finding_at(
  passage: Passage,
  start: Int,
  end: Int,
  status: Status,
  take details: List<Text>,
) -> Finding {
  Finding {
    position: passage.tokens[start].position,
    status,
    phrase: passage.excerpt(start, end),
    details,
  }
}

// The first line is in the form that editors can jump from. None of it can disturb a terminal.
pub fn Finding.lines(self, file_name: Str) -> Text {
  heading = "{file_name}:{@position.line}:{@position.column}: {@status.label}: {@phrase}"
  var lines = "{printf.replace_control_chars(heading)}\n"
  for detail in @details { lines.add("  {printf.replace_control_chars(detail)}\n") }
  lines
}
