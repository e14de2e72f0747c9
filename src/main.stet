// The command: reads a frame, and prints what it finds. Only this module uses ports.
import cli
import io
import system
import ./analysis
import ./drawing
import ./frame { Frame }
import ./parser
import ./report

const picture_start = "<svg"

// Decides whether a flat frame of pinned bars resists small movements.
data Options {
  file: cli.FileOrDash?,  // the frame, which is read from standard input by default
  svg: cli.File?,         // also draw the frame and its motions in this file
  trim: Bool,             // list the redundant bars to take out that save the most length
}

Options is cli.Cli { file as "FILE" }

// The picture is the only file that's written, and only where the command has seen that there's no
// ordinary file, or one that's empty or begins as a picture does.
claim never uses files except [files.read, io.save_or_print]

claim before io.save_or_print(output, _) {
  any io.stat(path) returned found {
    output == path
      and if found is some(stat) and stat.kind is :file and stat.size != 0 {
        any io.File.read_exact(file, at, _) returned start {
          file.name == path.display() and at == 0 and start == "<svg".bytes
        }
      }
  }
}

// The ways that a run can fail. Each one holds the message for the user.
type Failure = bad_input(Text) | write_failed(Text)

fn read_input(path: Path?) -> List<u8> {
  io.reader_or_stdin(path).read_all() catch e { fail Failure.bad_input("{e}") }
}

fn parse_frame(input: [u8]) -> Frame {
  text = input.utf8() else fail Failure.bad_input("the input isn't UTF-8")
  parser.parse(text) catch e { fail Failure.bad_input(e.message()) }
}

fn refuse_to_overwrite(output: Path) {
  is_allowed = may_take_picture(output) catch e { fail Failure.write_failed("{e}") }
  if not is_allowed {
    fail Failure.bad_input("--svg would overwrite a file that isn't a picture")
  }
}

// Only an ordinary file has contents to lose. Reading a pipe or a device could wait forever.
fn may_take_picture(path: Path) -> Bool {
  stat = io.stat(path) else return true
  if stat.kind is not :file or stat.size == 0 { return true }

  io.open(path).read_exact(0, picture_start.size) is some(start) and start == picture_start.bytes
}

fn save_picture(path: Path, picture: Str) {
  refuse_to_overwrite(path)  // The file may have changed during a long analysis.
  io.save_or_print(path, add => add(picture)) catch e { fail Failure.write_failed("{e}") }
}

fn print(text: Str) {
  io.with_stdout(add => add(text)) catch e {
    fail Failure.write_failed("the report is incomplete: {e}")
  }
}

fn run(options: Options) -> u8 {
  frame = parse_frame(read_input(options.file?.path()))
  if options.svg is some(output) { refuse_to_overwrite(output.path()) }

  findings = analysis.analyze(frame, should_trim: options.trim)
  if options.svg is some(output) { save_picture(output.path(), drawing.svg(frame, findings)) }
  print(report.text(frame, findings))
  if findings.is_rigid() and not findings.has_uncarried_loads() { 0 } else { 1 }
}

fn report_error(exit_code: u8, message: Str) -> u8 {
  io.report(exit_code, "wobble: {system.unquoted_line(message)}")
}

fn main() -> u8 {
  options = cli.read<Options>("wobble") catch e { return cli.report(e) }
  run(options) catch failure {
    match failure {
      :bad_input(message) => report_error(2, message)
      :write_failed(message) => report_error(3, message)
    }
  }
}
