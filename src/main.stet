// convcheck --units TABLE [FILE...]
//
// Reads the table and the manuscripts, and prints the findings.
import cli
import io
import system
import ./findings { Finding }
import ./judging { Status }
import ./units { Table, Unit }

// Checks the unit conversions in plain-text manuscripts, such as "12 miles (19 km)".
// With no FILE, it reads standard input.
data Options {
  files: List<cli.File>,
  units: cli.File,     // the table of units, in lines of: kind | factor | offset | names
  strict_zeros: Bool,  // count the zeros at the end of a whole number as significant
  fives: List<Text>,   // suggest multiples of 5 in these units, as in: g,ml
  all: Bool,           // also list the pairs that agree
}

Options is cli.Cli {
  files as "FILE", units as "-u --units TABLE", fives as "--fives UNITS", all as "-a --all"
}

// A file or a name that can't be used, with the message for the user.
type BadInput { message: Text }

fn name_of(file: cli.File?) -> Str {
  if file is some(named) { named.text() } else { "stdin" }
}

// UTF-16 can be valid UTF-8, with a zero byte beside each letter.
fn as_text(bytes: [u8]) -> Str? {
  if bytes.has(0) { none } else { bytes.utf8() }
}

fn read_text(file: cli.File?) -> Text {
  var bytes = io.reader_or_stdin(file?.path()).read_all() catch e {
    fail BadInput { message: e.unquoted() }
  }

  // Some word processors end lines with CR alone. In a file with any LF, a CR isn't a line end.
  if not bytes.has('\n') { bytes = bytes.replace("\r", "\n") }
  if as_text(bytes) is some(text) { return text.trim_prefix("\u{feff}") }
  line = bytes.split('\n').list().find_where(line => as_text(line) is none)
    else panic("some line is at fault")
  fail BadInput { message: "{name_of(file)}:{line + 1}: this isn't UTF-8 text" }
}

fn read_table(file: cli.File) -> Table {
  text = read_text(file)
  table = Table.parse(text) catch e {
    fail BadInput { message: "{file.text()}:{e.line}: {e.problem}" }
  }

  if table.is_empty() {
    fail BadInput { message: "{file.text()}: the table has no units" }
  }

  table
}

// Finds the units that are named in each use of --fives.
fn read_fives(lists: [Text], table: Table) -> List<Unit> {
  var units = List<Unit>()
  for names in lists {
    for name in names.split(',') {
      if name.is_blank() { fail BadInput { message: "--fives: a unit's name is empty" } }
      unit = table.get(name)
        else fail BadInput { message: "--fives: the table has no unit named \"{name}\"" }
      units.push(unit)
    }
  }

  units
}

fn print_findings(found: [Finding], file_name: Str, all: Bool) {
  // Each is printed once and in order. Only the pairs that agree may be left out.
  claim if succeeds {
    io.printed() == found.flat_map(finding => if all or finding.status != :ok {
      finding.lines(file_name).bytes
    } else {
      []
    })
  }

  io.with_stdout(print => {
    for finding in found {
      if all or finding.status != :ok { print(finding.lines(file_name)) }
    }
  })
}

// Prints one manuscript's findings, and adds their statuses to `statuses`.
fn check_file(
  file: cli.File?,
  table: Table,
  fives: [Unit],
  options: Options,
  edit statuses: List<Status>,
) {
  claim before findings.check(_, _, is_strict, units) {
    is_strict == options.strict_zeros and units == fives
  }

  claim before print_findings(shown, _, all) {
    all == options.all and findings.check returned shown
  }

  claim if succeeds { print_findings returned _ }

  found = findings.check(read_text(file), table, options.strict_zeros, fives)
  statuses.append(found.map(finding => finding.status))
  print_findings(found, name_of(file), options.all)
}

fn summary(statuses: [Status]) -> Text {
  counts = Status.all.map(
    status => "{statuses.count(each => each == status).with_commas()} {status.label}"
  )
  "{statuses.size.with_noun("pair", "pairs")}: {counts.join(", ")}"
}

fn complain(problem: BadInput) -> u8 {
  io.report(2, "convcheck: {system.unquoted_line(problem.message)}")
}

spec fn has_found_wrong_pair() -> Bool {
  any findings.check returned found { found.any(finding => finding.status == :wrong) }
}

fn main() -> u8 {
  // It exits with 2 if a file or a name couldn't be used, else with 1 if a pair is wrong, and else
  // with 0.
  claim if read_table failed _ or read_fives failed _ or check_file failed _ { result == 2 }
  claim if read_table returned _ and read_fives never failed and check_file never failed {
    result == if has_found_wrong_pair() { 1 } else { 0 }
  }

  // A bad name stops it before anything is checked.
  claim if read_fives failed _ { check_file never called }

  // A script that sees 0 can trust that each manuscript was checked, and that nothing was wrong.
  claim if result == 0 { not has_found_wrong_pair() }
  claim if result == 0 {
    every cli.read<Options>(_, _, _, _, _) returned options {
      findings.check.calls.size == max(options.files.size, 1)
    }
  }

  options = cli.read<Options>("convcheck") catch e { return cli.report(e) }
  table = read_table(options.units) catch e { return complain(e) }
  fives = read_fives(options.fives, table) catch e { return complain(e) }

  // A manuscript that can't be read doesn't stop the others from being checked.
  var statuses = List<Status>(), error_code: u8 = 0
  files: List<cli.File?> = if options.files.is_empty() {
    [none]
  } else {
    options.files.map(file => some(file))
  }

  for at, file in files {
    invariant statuses.has(:wrong) == has_found_wrong_pair()
    invariant error_code == if check_file never failed { 0 } else { 2 }
    invariant error_code != 0 or findings.check.calls.size == at

    check_file(file, table, fives, options, edit statuses) catch e {
      match e {
        BadInput(problem) => error_code = complain(problem)
        io.Error(reason) => return io.report(2, "convcheck: the report is incomplete: {reason}")
      }
    }
  }

  io.print_error(summary(statuses))
  if error_code != 0 { error_code } else if statuses.has(:wrong) { 1 } else { 0 }
}
