// convcheck --units TABLE [FILE...]
//
// Reads the table and the manuscripts, and prints the findings.
import cli
import io
import system
import ./findings { Status }
import ./units { Table }

// Checks the unit conversions in plain-text manuscripts, such as "12 miles (19 km)".
// With no FILE, it reads standard input.
data Options {
  files: List<cli.File>,
  units: cli.File,     // the table of units, in lines of: kind | factor | offset | names
  strict_zeros: Bool,  // count the zeros at the end of a whole number as significant
  all: Bool,           // also list the pairs that agree
}

Options is cli.Cli {
  files as "FILE", units as "-u --units TABLE", all as "-a --all"
}

// A file that can't be used, with the message for the user.
type BadInput { message: Text }

fn name_of(file: cli.File?) -> Str {
  if file is some(named) { named.text() } else { "stdin" }
}

fn read_text(file: cli.File?) -> Text {
  bytes = io.reader_or_stdin(file?.path()).read_all() catch e {
    fail BadInput { message: e.unquoted() }
  }

  if bytes.utf8() is some(text) { return text.trim_prefix("\u{feff}") }
  line = bytes.split('\n').list().find_where(line => line.utf8() is none)
    else panic("some line is at fault")
  fail BadInput { message: "{name_of(file)}:{line + 1}: this isn't UTF-8 text" }
}

fn read_table(file: cli.File) -> Table {
  text = read_text(file)
  table = Table.parse(text) catch e {
    fail BadInput { message: "{file.text()}:{e.line}: {e.problem}" }
  }

  if table.is_empty() {
    fail BadInput { message: "{file.text()}: the table has no units" }
  }

  table
}

// Prints one manuscript's findings, and adds their statuses to `statuses`.
fn check_file(file: cli.File?, table: Table, options: Options, edit statuses: List<Status>) {
  found = findings.check(read_text(file), table, options.strict_zeros)
  statuses.append(found.map(finding => finding.status))
  io.with_stdout(print => {
    for finding in found {
      if options.all or finding.status != :ok { print(finding.lines(name_of(file))) }
    }
  })
}

fn summary(statuses: [Status]) -> Text {
  counts = Status.all.map(
    status => "{statuses.count(each => each == status).with_commas()} {status.label}"
  )
  "{statuses.size.with_noun("pair", "pairs")}: {counts.join(", ")}"
}

fn complain(problem: BadInput) -> u8 {
  io.report(2, "convcheck: {system.unquoted_line(problem.message)}")
}

fn main() -> u8 {
  options = cli.read<Options>("convcheck") catch e { return cli.report(e) }
  table = read_table(options.units) catch e { return complain(e) }

  // A manuscript that can't be read doesn't stop the others from being checked.
  var statuses = List<Status>(), error_code: u8 = 0
  files: List<cli.File?> = if options.files.is_empty() {
    [none]
  } else {
    options.files.map(file => some(file))
  }

  for file in files {
    check_file(file, table, options, edit statuses) catch e {
      match e {
        BadInput(problem) => error_code = complain(problem)
        io.Error(reason) => return io.report(2, "convcheck: the report is incomplete: {reason}")
      }
    }
  }

  io.print_error(summary(statuses))
  if error_code != 0 { error_code } else if statuses.has(:wrong) { 1 } else { 0 }
}
