// The command: reads a model, audits it and prints the report.
import cli
import io
import system
import ./audit
import ./formats
import ./geometry { Triangle }
import ./report

// Checks that an OBJ or STL model with whole-number corners bounds a solid, and gives its exact
// volume and center of mass. Reads standard input if there's no FILE. Exits with 0 for a solid, 1
// for a model with faults, 2 for input that can't be read, and 3 for output that can't be written.
data Options { file: cli.File? }

Options is cli.Cli { file as "FILE" }

// Each case holds the message for the user.
type Failure = bad_input(Text) | write_failed(Text)

fn read_model(file: cli.File?) -> List<Triangle> {
  bytes = io.reader_or_stdin(file?.path()).read_all() catch e { fail Failure.bad_input("{e}") }
  formats.parse(bytes) catch e { fail Failure.bad_input("{e.place}: {e.flaw.message}") }
}

fn run(options: Options) -> u8 {
  verdict = audit.examine(read_model(options.file))
  io.with_stdout(add => report.write(verdict, add)) catch e {
    fail Failure.write_failed("the report is incomplete: {e}")
  }

  if verdict is :solid(_) { 0 } else { 1 }
}

fn report_error(exit_code: u8, message: Str) -> u8 {
  io.report(exit_code, "mesh-audit: {system.unquoted_line(message)}")
}

fn main() -> u8 {
  options = cli.read<Options>("mesh-audit") catch e { return cli.report(e) }
  run(options) catch failure {
    match failure {
      :bad_input(message) => report_error(2, message)
      :write_failed(message) => report_error(3, message)
    }
  }
}
