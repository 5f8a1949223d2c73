// The command that drives the library: aid-standing [FILE]
import cli
import io
import ./cohort
import ./progress
import ./report

// Reports each student's aid standing, from a JSON file of a policy and records, or standard input.
data Options { file: cli.FileOrDash? }

Options is cli.Cli { file as "FILE" }

fn main() -> u8 {
  options = cli.read<Options>("aid-standing") catch e { return cli.report(e) }
  source = io.reader_or_stdin(options.file?.path()).read_all() catch e {
    return io.report(2, "aid-standing: {e}")
  }

  given = cohort.parse(source) catch e { return io.report(1, "aid-standing: {e}") }

  // Nothing is printed until every record has been accepted, so a report is never missing anyone.
  var reports = List<Text>()
  for student in given.students {
    assessment = progress.assess(given.policy, student) catch e {
      return io.report(1, "aid-standing: student {student.id}: {e}")
    }

    reports.push(report.render(given.policy, assessment))
  }

  io.with_stdout(add => add(reports.join("\n"))) catch e {
    return io.report(3, "aid-standing: the output is incomplete: {e}")
  }

  0
}
