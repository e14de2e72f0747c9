// The command: reads a frame, and prints what it finds. Only this module uses ports.
import cli
import io
import system
import ./analysis
import ./drawing
import ./frame { Frame }
import ./parser
import ./report

// Decides whether a flat frame of pinned bars resists small movements.
data Options {
  file: cli.FileOrDash?,  // the frame, which is read from standard input by default
  svg: cli.File?,         // also draw the frame and its motions in this file
}

Options is cli.Cli { file as "FILE" }

// The ways that a run can fail. Each one holds the message for the user.
type Failure = bad_input(Text) | write_failed(Text)

fn read_frame(path: Path?) -> Frame {
  bytes = io.reader_or_stdin(path).read_all() catch e { fail Failure.bad_input("{e}") }
  text = bytes.utf8() else fail Failure.bad_input("the input isn't UTF-8")
  parser.parse(text) catch e { fail Failure.bad_input(e.message()) }
}

fn refuse_to_overwrite(input: Path, output: Path) {
  is_same = io.is_same_file(input, output) catch e { fail Failure.bad_input("{e}") }
  if is_same { fail Failure.bad_input("--svg would overwrite the frame") }
}

fn save_picture(path: Path, picture: Str) {
  io.save_or_print(path, add => add(picture)) catch e { fail Failure.write_failed("{e}") }
}

fn print(text: Str) {
  io.with_stdout(add => add(text)) catch e {
    fail Failure.write_failed("the report is incomplete: {e}")
  }
}

fn run(options: Options) -> u8 {
  frame = read_frame(options.file?.path())
  if options.file?.path() is some(input) and options.svg is some(output) {
    refuse_to_overwrite(input, output.path())
  }

  findings = analysis.analyze(frame)
  if options.svg is some(output) { save_picture(output.path(), drawing.svg(frame, findings)) }
  print(report.text(frame, findings))
  if findings.is_rigid() { 0 } else { 1 }
}

fn report_error(exit_code: u8, message: Str) -> u8 {
  io.report(exit_code, "wobble: {system.unquoted_line(message)}")
}

fn main() -> u8 {
  options = cli.read<Options>("wobble") catch e { return cli.report(e) }
  run(options) catch failure {
    match failure {
      :bad_input(message) => report_error(2, message)
      :write_failed(message) => report_error(3, message)
    }
  }
}
