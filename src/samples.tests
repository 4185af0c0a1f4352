// What the other tests share.
import ./findings
import ./units { Table, Unit }

pub const table_text: Str = embed "../units.txt"

pub fn sample_table() -> Table {
  Table.parse(table_text) catch _ { panic("units.txt is valid") }
}

pub fn units_named(names: [Str], table: Table) -> List<Unit> {
  names.map(name => table.get(name) else panic("the table has {name}"))
}

// What's printed with --all, for a file named "ms".
pub fn report(manuscript: Str) -> Text {
  findings.check(manuscript, sample_table()).map(finding => finding.lines("ms")).join("")
}

// The only finding's status, and its figures or else its phrase and its reason.
pub fn brief(manuscript: Str, strict_zeros: Bool = false, fives: [Str] = []) -> Text {
  table = sample_table()
  [finding] = findings.check(manuscript, table, strict_zeros, units_named(fives, table))
    else panic("one pair")
  if finding.status == :unchecked { return unchecked(finding.phrase, finding.details[0]) }
  "{finding.status}: {finding.details.join("; ").cut_text(": ").1 else ""}"
}

pub fn unchecked(phrase: Str, reason: Str) -> Text { "not checked: {phrase}: {reason}" }
