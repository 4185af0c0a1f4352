// What the other tests share. `report`, `verdicts` and `brief` each show less of a manuscript's
// findings than the one before. Use the one that shows just what a test is about.
import ./findings { Finding }
import ./units { Table, Unit }

pub const table_text: Str = embed "../units.txt"

// Lines of detail that many tests expect.
pub const longer_quantity = "it seems to be part of a longer quantity"
pub const open_sense = "the words around it don't settle whether it's a reading or a change"

pub fn sample_table() -> Table {
  Table.parse(table_text) catch _ { panic("units.txt is valid") }
}

pub fn units_named(names: [Str], table: Table) -> List<Unit> {
  names.map(name => table.get(name) else panic("the table has {name}"))
}

// What's printed with --all, for a file named "ms".
pub fn report(manuscript: Str) -> Text {
  findings.check(manuscript, sample_table()).map(finding => finding.lines("ms")).join("")
}

// What `report` has for one finding. `place` is its line and column, as in "1:8".
pub fn entry(place: Str, status: Str, phrase: Str, details: [Str]) -> Text {
  "ms:{place}: {status}: {phrase}\n" + details.map(detail => "  {detail}\n").join("")
}

// Each finding's status, and all of its lines of detail.
pub fn verdicts(manuscript: Str, strict_zeros: Bool = false) -> Text {
  findings.check(manuscript, sample_table(), strict_zeros)
    .map(finding => "{finding.status}, {finding.details.join("; ")}")
    .join("; ")
}

pub fn only_finding(manuscript: Str, strict_zeros: Bool = false, fives: [Str] = []) -> Finding {
  table = sample_table()
  [finding] = findings.check(manuscript, table, strict_zeros, units_named(fives, table))
    else panic("one pair: {manuscript}")
  finding
}

// The only finding's status, and its figures or else its phrase and its reason.
pub fn brief(manuscript: Str, strict_zeros: Bool = false, fives: [Str] = []) -> Text {
  finding = only_finding(manuscript, strict_zeros, fives)
  if finding.status == :unchecked { return unchecked(finding.phrase, finding.details[0]) }
  "{finding.status}: {finding.details.join("; ").cut_text(": ").1 else ""}"
}

// What `brief` gives for a phrase that isn't checked.
pub fn unchecked(phrase: Str, reason: Str) -> Text { "not checked: {phrase}: {reason}" }
