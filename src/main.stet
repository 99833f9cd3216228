// The command line: reads a file of glyphs, writes their new outlines, and reports on each.
import cli
import cores
import io
import system
import ./glyph_file { Glyph }
import ./normalizer { Limits, Outcome }
import ./report
import ./rules { Distance }

// Adds points at the extrema of glyph outlines, and rounds all points to whole units.
data Options {
  file: cli.FileOrDash,     // the glyphs to read, or - for standard input
  out: cli.File?,           // write the outlines here, and not to standard output
  tolerance: Distance = 1,  // how far an outline may stray, in font units
  reach: Int = 2,           // how far from the nearest grid point to look for a better one
} where tolerance >= 0, "--tolerance can't be negative", reach >= 0, "--reach can't be negative"

Options is cli.Cli {
  file as "FILE",
  out as "-o --out FILE",
  tolerance as "-t --tolerance UNITS",
  reach as "--reach UNITS"
}

// The ways that a run can fail. Each one holds the message for the user.
type Failure = bad_input(Text) | write_failed(Text)

fn read_glyphs(path: Path?) -> glyph_file.GlyphFile {
  bytes = io.reader_or_stdin(path).read_all() catch e { fail Failure.bad_input("{e}") }
  text = bytes.utf8() else fail Failure.bad_input("the input isn't UTF-8 text")
  glyph_file.parse(text) catch e { fail Failure.bad_input("line {e.line}: {e.problem.message}") }
}

fn overwrites_input(options: Options) -> Bool {
  input = options.file.path() else return false
  output = options.out?.path() else return false
  io.is_same_file(input, output) catch e { fail Failure.bad_input("{e}") }
}

fn output_text(glyph: Glyph, outcome: Outcome) -> Text {
  claim if outcome is :refused(_) { result == glyph.source }

  match outcome {
    :normalized(contours, _) => glyph.text_with(contours)
    :refused(_) => glyph.source
  }
}

fn run(options: Options) -> u8 {
  claim before io.save_or_print(_, _) { overwrites_input returned false }

  if overwrites_input(options) { fail Failure.bad_input("--out would overwrite the input") }
  file = read_glyphs(options.file.path())
  limits = Limits { tolerance: options.tolerance, reach: options.reach }
  outcomes = cores.map(file.glyphs, glyph => normalizer.normalize(glyph.contours, limits))
  io.save_or_print(options.out?.path(), add => {
    add(file.preamble)
    for index, glyph in file.glyphs { add(output_text(glyph, outcomes[index])) }
  }) catch e {
    fail Failure.write_failed("couldn't write the outlines: {e}")
  }

  for index, glyph in file.glyphs {
    io.print_error(report.glyph_lines(glyph, outcomes[index]).join("\n"))
  }

  io.print_error(report.summary(outcomes))
  if outcomes.any(outcome => outcome is :refused(_)) { 1 } else { 0 }
}

fn report_error(exit_code: u8, message: Str) -> u8 {
  io.report(exit_code, "gridnorm: {system.unquoted_line(message)}")
}

fn main() -> u8 {
  options = cli.read<Options>("gridnorm") catch e { return cli.report(e) }
  run(options) catch failure {
    match failure {
      :bad_input(message) => report_error(2, message)
      :write_failed(message) => report_error(3, message)
    }
  }
}
