// The command line: reads a file of glyphs, and writes their outlines.
import cli
import io
import system
import ./extrema
import ./glyph_file

// Adds points at the extrema of glyph outlines, and rounds all points to whole units.
data Options {
  file: cli.FileOrDash,  // the glyphs to read, or - for standard input
  out: cli.File?,        // write the outlines here, and not to standard output
}

Options is cli.Cli { file as "FILE", out as "-o --out FILE" }

// The ways that a run can fail. Each one holds the message for the user.
type Failure = bad_input(Text) | write_failed(Text)

fn read_glyphs(path: Path?) -> glyph_file.GlyphFile {
  bytes = io.reader_or_stdin(path).read_all() catch e { fail Failure.bad_input("{e}") }
  text = bytes.utf8() else fail Failure.bad_input("the input isn't UTF-8 text")
  glyph_file.parse(text) catch e { fail Failure.bad_input("line {e.line}: {e.problem.message}") }
}

fn overwrites_input(options: Options) -> Bool {
  input = options.file.path() else return false
  output = options.out?.path() else return false
  io.is_same_file(input, output) catch e { fail Failure.bad_input("{e}") }
}

fn run(options: Options) -> u8 {
  claim before io.save_or_print(_, _) { overwrites_input returned false }

  if overwrites_input(options) { fail Failure.bad_input("--out would overwrite the input") }
  file = read_glyphs(options.file.path())
  io.save_or_print(options.out?.path(), add => {
    add(file.preamble)
    for glyph in file.glyphs {
      add(glyph.text_with(glyph.contours.map(contour => extrema.split(contour).contour)))
    }
  }) catch e {
    fail Failure.write_failed("couldn't write the outlines: {e}")
  }

  0
}

fn report_error(exit_code: u8, message: Str) -> u8 {
  io.report(exit_code, "gridnorm: {system.unquoted_line(message)}")
}

fn main() -> u8 {
  options = cli.read<Options>("gridnorm") catch e { return cli.report(e) }
  run(options) catch failure {
    match failure {
      :bad_input(message) => report_error(2, message)
      :write_failed(message) => report_error(3, message)
    }
  }
}
