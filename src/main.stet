// The command: reads a model, audits it, saves it if it's a solid, and prints the report.
import cli
import io
import system
import ./audit { Solid, Verdict }
import ./formats
import ./grid { Grid }
import ./model { Model }
import ./report

// Checks that an OBJ or STL model bounds a solid, and gives its exact volume and center of mass.
// Its coordinates have to be whole numbers, unless there's a --grid. Reads standard input if
// there's no FILE. Exits with 0 for a solid, 1 for a model with faults, 2 for input that can't be
// read, and 3 for output that can't be written.
data Options {
  file: cli.File?,
  // move each coordinate to the nearest multiple of STEP, such as 0.001
  grid: Grid?,
  // save a solid here, facing outward: as STL if the name ends in .stl, or else OBJ
  out: cli.File?,
}

Options is cli.Cli { file as "FILE", grid as "--grid STEP", out as "-o --out OUT" }

// Each case holds the message for the user.
type Failure = bad_input(Text) | write_failed(Text)

// Returns what `--out` leads to, if anything is there yet.
fn find_target(out: Path?) -> io.Stat? {
  io.stat(try out) catch e { fail Failure.write_failed("the model can't be saved: {e}") }
}

fn read_model(file: Path?, target: io.Stat?, grid: Grid?) -> Model {
  bytes = read_input(file, target) catch io.Error(e) { fail Failure.bad_input("{e}") }
  parsed = formats.parse(bytes, grid) catch e {
    fail Failure.bad_input("{e.place}: {e.flaw.message}")
  }

  Model(parsed, grid)
}

// The saved model has only triangles, so saving over the input could lose its names and textures.
// A terminal or a socket can be both, since what's written there doesn't replace what's read.
fn read_input(file: Path?, target: io.Stat?) -> List<u8> {
  if target is some(out)
      and out.kind is not :char_device | :socket
      and leads_to(file else "/dev/stdin", out) {
    fail Failure.bad_input("--out names the input file")
  }

  io.reader_or_stdin(file).read_all()
}

fn leads_to(path: Path, target: io.Stat) -> Bool {
  io.stat(path) is some(found) and found.is_same_file(target)
}

fn save(solid: Solid, grid: Grid?, file: Path, file_name: Str) {
  io.save_or_print(file, add => formats.write(solid, grid, file_name, add)) catch e {
    fail Failure.write_failed("the model wasn't saved: {e}")
  }
}

// If the model goes to standard output, the report mustn't be mixed into it. A terminal or
// /dev/null doesn't count, since no model is read back from those.
fn print_report(verdict: Verdict, model: Model, target: io.Stat?) {
  if target is some(out) and out.kind != :char_device and leads_to("/dev/stdout", out) {
    report.write(verdict, model, piece => {
      if Stderr.write(piece) is :failed(reason) { fail io.error("standard error", reason) }
    })
  } else {
    io.with_stdout(add => report.write(verdict, model, add))
  }
}

fn run(options: Options) -> u8 {
  // The model that's audited is the one that was read, and only its solid is saved.
  claim before audit.examine(triangles) {
    any read_model(_, _, _) returned model { model.triangles == triangles }
  }

  claim before save(solid, _, _, _) {
    any audit.examine(_) returned verdict { verdict is :solid(found) and identical(found, solid) }
  }

  claim never uses files except [files.read, save]

  // The model is read, reported and saved on the user's grid, or on none if there's none.
  claim before formats.parse(_, grid) { grid == options.grid }
  claim before print_report(_, reported, _) { reported.grid == options.grid }
  claim before save(_, grid, _, _) { grid == options.grid }

  // The exit code is 0 just for a solid.
  claim if succeeds {
    any audit.examine(_) returned verdict {
      result == if verdict is :solid(_) { 0 } else { 1 }
    }
  }

  target = find_target(options.out?.path())
  model = read_model(options.file?.path(), target, options.grid)
  verdict = audit.examine(model.triangles)
  if verdict is :solid(solid) and options.out is some(out) {
    save(solid, model.grid, out.path(), out.text())
  }

  print_report(verdict, model, target) catch e {
    fail Failure.write_failed("the report is incomplete: {e}")
  }

  if verdict is :solid(_) { 0 } else { 1 }
}

fn report_error(exit_code: u8, message: Str) -> u8 {
  io.report(exit_code, "mesh-audit: {system.unquoted_line(message)}")
}

fn main() -> u8 {
  options = cli.read<Options>("mesh-audit") catch e { return cli.report(e) }
  run(options) catch failure {
    match failure {
      :bad_input(message) => report_error(2, message)
      :write_failed(message) => report_error(3, message)
    }
  }
}
