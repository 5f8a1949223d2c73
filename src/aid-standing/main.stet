// The command that drives the library: aid-standing [FILE]
import aid_standing
import cli
import io

// Reports each student's aid standing, from a JSON file of a policy and records, or standard input.
data Options { file: cli.FileOrDash? }

Options is cli.Cli { file as "FILE" }

fn main() -> u8 {
  options = cli.read<Options>("aid-standing") catch e { return cli.report(e) }
  source = io.reader_or_stdin(options.file?.path()).read_all() catch e {
    return io.report(2, "aid-standing: {e}")
  }

  given = aid_standing.parse(source) catch e { return io.report(1, "aid-standing: {e}") }

  // Nothing is printed until every record has been accepted, so a report is never missing anyone.
  var reports = List<Text>()
  for student in given.students {
    assessment = aid_standing.assess(given.policy, student) catch e {
      return io.report(1, "aid-standing: student {student.id}: {e}")
    }

    reports.push(aid_standing.render(given.policy, assessment))
  }

  io.with_stdout(add => add(reports.join("\n"))) catch e {
    return io.report(3, "aid-standing: the output is incomplete: {e}")
  }

  0
}
