// The command line: reads a file of glyphs, writes their new outlines, and reports on each.
import cli
import cores
import io
import system
import ./font_units { Distance }
import ./glyph_file { Glyph, GlyphFile }
import ./joins { Angle }
import ./normalizer { Limits, Outcome }
import ./report
import ./spelling

type KinkLimit = Angle where 0.1 <= it <= 30, "has to be from 0.1 to 30"
type Gap = Distance where 0 <= it <= 50, "has to be from 0 to 50"

// Adds points at the extrema of glyph outlines, and rounds all points to whole units.
data Options {
  file: cli.FileOrDash,     // the glyphs to read, or - for standard input
  out: cli.File?,           // write the outlines here, and not to standard output
  tolerance: Distance = 1,  // how far an outline may stray, in font units
  reach: Int = 2,           // how far from the nearest grid point to look for a better one
  kink: KinkLimit?,         // keep smooth joins from bending by more than this, from 0.1 to 30
  allow_kinks: Bool,        // list the kinks that can't be mended, and normalize the glyph anyway
  gap: Gap = 0,             // add no point nearer than this to a segment's ends, from 0 to 50
}
  where tolerance >= 0, "--tolerance can't be negative",
    reach >= 0, "--reach can't be negative",
    kink is not none or not allow_kinks, "--allow-kinks needs --kink"

Options is cli.Cli {
  file as "FILE",
  out as "-o --out FILE",
  tolerance as "-t --tolerance UNITS",
  reach as "--reach UNITS",
  kink as "--kink DEGREES",
  gap as "--gap UNITS"
}

fn Options.limits(self) -> Limits {
  claim result.tolerance == @tolerance and result.reach == @reach and result.gap == @gap
  claim result.kink == @kink and result.allows_kinks == @allow_kinks

  Limits {
    tolerance: @tolerance,
    reach: @reach,
    kink: @kink,
    allows_kinks: @allow_kinks,
    gap: @gap,
  }
}

// There's no other way to change a file, so the claims of `run` cover all that's saved.
claim never uses files except [files.read, write_outlines]
claim never uses write_outlines except [run]

// The ways that a run can fail. Each one holds the message for the user.
type Failure = bad_input(Text) | write_failed(Text)

fn read_glyphs(path: Path?) -> GlyphFile {
  bytes = io.reader_or_stdin(path).read_all() catch e { fail Failure.bad_input("{e}") }
  text = bytes.utf8() else fail Failure.bad_input("the input isn't UTF-8 text")
  glyph_file.parse(text) catch e { fail Failure.bad_input("line {e.line}: {e.problem.message}") }
}

fn overwrites_input(options: Options) -> Bool {
  claim if succeeds
      and not result
      and options.file.path() is some(input)
      and options.out is some(out) {
    io.is_same_file(input, out.path()) returned false
  }

  input = options.file.path() else return false
  output = options.out?.path() else return false
  io.is_same_file(input, output) catch e { fail Failure.bad_input("{e}") }
}

// Each glyph has its own outcome, which keeps the rules that `normalize` claims.
spec fn are_outcomes_of(outcomes: [Outcome], glyphs: [Glyph], limits: Limits) -> Bool {
  outcomes.size == glyphs.size and every index, outcome in outcomes {
    identical(outcome, normalizer.normalize(glyphs[index].contours, limits))
      and if outcome is :normalized(done) {
        normalizer.are_normal_forms_of(done.contours, glyphs[index].contours)
      }
  }
}

fn normalize_all(glyphs: [Glyph], limits: Limits) -> List<Outcome> {
  claim are_outcomes_of(result, glyphs, limits)

  cores.map(glyphs, glyph => normalizer.normalize(glyph.contours, limits))
}

spec fn spelled_outcome(glyph: Glyph, outcome: Outcome) -> [u8] {
  match outcome {
    :normalized(done) => spelling.spelled_glyph(glyph, done.contours)
    :refused(_) => glyph.source.bytes
  }
}

// Each glyph is written once, in order, with its own outcome.
spec fn spelled_file(file: GlyphFile, outcomes: [Outcome]) -> [u8] {
  file.preamble.bytes + range_list(0, min(file.glyphs.size, outcomes.size))
    .flat_map(index => spelled_outcome(file.glyphs[index], outcomes[index]))
}

fn output_text(glyph: Glyph, outcome: Outcome) -> Text {
  proved require if outcome is :normalized(done) {
    every contour in done.contours { contour.is_whole() }
  }

  claim if outcome is :refused(_) { result == glyph.source }
  claim result == spelled_outcome(glyph, outcome)

  match outcome {
    :normalized(done) => glyph.text_with(done.contours)
    :refused(_) => glyph.source
  }
}

fn file_text(file: GlyphFile, outcomes: [Outcome]) -> Text {
  require outcomes.size == file.glyphs.size
  proved require every outcome in outcomes {
    if outcome is :normalized(done) {
      every contour in done.contours { contour.is_whole() }
    }
  }

  claim result == spelled_file(file, outcomes)

  var text = file.preamble
  for index, glyph in file.glyphs { text.add(output_text(glyph, outcomes[index])) }
  text
}

fn write_outlines(out: Path?, text: Str) {
  claim before io.save_or_print(path, _) { path == out }
  claim never uses files except [io.save_or_print]
  claim if succeeds and out is none { io.printed() == text.bytes }

  io.save_or_print(out, add => add(text)) catch e {
    fail Failure.write_failed("couldn't write the outlines: {e}")
  }
}

fn run(options: Options) -> u8 {
  claim never uses Stdout except [write_outlines]
  claim before io.save_or_print(_, _) { overwrites_input(options) returned false }

  // What's written is the text of the outcomes for the glyphs that were read.
  claim before write_outlines(out, text) {
    out == options.out?.path() and any read_glyphs(path) returned file {
      path == options.file.path() and any normalize_all(_, _) returned outcomes {
        are_outcomes_of(outcomes, file.glyphs, options.limits())
          and text == spelled_file(file, outcomes)
      }
    }
  }

  claim write_outlines.calls.size <= 1
  claim if succeeds { write_outlines returned _ }
  claim if succeeds {
    any normalize_all(_, _) returned outcomes {
      result == if outcomes.all(outcome => outcome is :normalized(_)) { 0 } else { 1 }
    }
  }

  if overwrites_input(options) { fail Failure.bad_input("--out would overwrite the input") }
  file = read_glyphs(options.file.path())
  outcomes = normalize_all(file.glyphs, options.limits())
  write_outlines(options.out?.path(), file_text(file, outcomes))
  for index, glyph in file.glyphs {
    io.print_error(report.glyph_lines(glyph, outcomes[index]).join("\n"))
  }

  io.print_error(report.summary(outcomes, options.allow_kinks))
  if outcomes.any(outcome => outcome is :refused(_)) { 1 } else { 0 }
}

fn report_error(exit_code: u8, message: Str) -> u8 {
  io.report(exit_code, "gridnorm: {system.unquoted_line(message)}")
}

fn main() -> u8 {
  options = cli.read<Options>("gridnorm") catch e { return cli.report(e) }
  run(options) catch failure {
    match failure {
      :bad_input(message) => report_error(2, message)
      :write_failed(message) => report_error(3, message)
    }
  }
}
