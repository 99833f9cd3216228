// Tests the command line: its files, options, errors and exit codes. The tests in scenes/ run it on
// each kind of hard glyph.
import server/scenarios { CommandResult, check_all_or_nothing, read_file, run_command, write_file }
import ./random_glyphs
import ./scenes/tool { glyph_text, triangle, with_tool }

fn refusal(exit_code: u8, message: Str) -> CommandResult {
  CommandResult { exit_code, stderr: "gridnorm: {message}\n" }
}

test "reads a file or standard input, and writes a file or standard output" with scenarios {
  with_tool(() => {
    expect run_command("in").stdout == triangle
    expect run_command("-", input: triangle).stdout == triangle
    expect run_command("in -o new").stdout == ""
    expect read_file("new") == triangle
  })
}

// This is written out, since its layout is what's tested.
const rough = """
  # Two glyphs
  glyph arch
  move 0 0
  quad 50 100.4 100 0
  close
  glyph  corner
  \tmove 0.40 0.3e0
  # This one is odd.
  line 100 0
  line 0 100
  close

  """

test "normalizes what it can, keeps the rest as written, and says where and why" with scenarios {
  with_tool(() => {
    expect run_command("- -t 0.25", input: rough) == CommandResult {
      exit_code: 1,
      stdout: """
        # Two glyphs
        glyph arch
          move 0 0
          quad 25 50 50 50
          quad 75 50 100 0
          close
        glyph  corner
        \tmove 0.40 0.3e0
        # This one is odd.
        line 100 0
        line 0 100
        close

        """,
      stderr: """
        arch: strays at most 0.200, 3 segments (was 2)
        corner: left unchanged
          line 9, near (0, 0): contour 1 would exceed the tolerance, straying up to 0.500
          line 11, near (0, 0): contour 1 would exceed the tolerance, straying up to 0.500
        1 glyph normalized, 1 left unchanged

        """,
    }

    expect run_command("-", input: rough).exit_code == 0
  })
}

test "comments, blank lines and repeated names are kept" with scenarios {
  input = "# My font\n\n{glyph_text("a", "move 0.2 0; # the foot; line 10 0; line 0 10; close")}# after\n\nglyph a\n"
  output = "# My font\n\n{glyph_text("a", "# the foot; move 0 0; line 10 0; line 0 10; close")}# after\n\nglyph a\n"
  with_tool(() => {
    ran = run_command("-", input: input)
    expect ran.exit_code == 0 and ran.stdout == output
    expect ran.stderr.ends_with("\n2 glyphs normalized, 0 left unchanged\n")
  })
}

test "the output has LF line ends and no byte-order mark, even in an unchanged glyph"
    with scenarios {
  refused = "glyph  b\n\tmove 0.40 0.3e0\nline 100 0\nline 0 100\nclose\n"
  input = "\u{feff}" + (triangle.replace("move 0", "move 0.1") + refused).replace("\n", "\r\n")
  with_tool(() => {
    ran = run_command("- -t 0.25", input: input)
    expect ran.exit_code == 1 and ran.stdout == triangle + refused
    expect ran.stderr.ends_with("\n1 glyph normalized, 1 left unchanged\n")
  })
}

test "halves round up, even below zero" with scenarios {
  stem = glyph_text("stem", "move -10.5 -0.5; line 9.5 -0.5; line 9.5 20.5; line -10.5 20.5; close")
  with_tool(() => {
    expect run_command("-", input: stem) == CommandResult {
      stdout: glyph_text("stem", "move -10 0; line 10 0; line 10 21; line -10 21; close"),
      stderr: "stem: strays at most 0.708, 4 segments (was 4)\n1 glyph normalized, 0 left unchanged\n",
    }
  })
}

test "--reach 0 turns the search off, and the report names both sides of a touch" with scenarios {
  ring = glyph_text(
    "o",
    "move 0.6 0; line 50 0; line 0.6 50; close; move 1.2 9; line 1.2 30; line 20 9; close",
  )
  with_tool(() => {
    expect run_command("-", input: ring).exit_code == 0
    expect run_command("- --reach 0", input: ring).stderr.lines()[1]
      == "  line 5, near (1, 9): contour 1 would touch contour 2 (line 7)"
    expect run_command("in --reach=-1").exit_code == 2
  })
}

test "--reach limits how far a handle may slide" with scenarios {
  // The only handle that fits is two units from the nearest grid point.
  curve = glyph_text("a", "move 0 0; quad 36.4 7.5 100 20; line 0 20; close")
  with_tool(() => {
    expect run_command("- -t 0.05 --reach 1", input: curve).stdout == curve
    expect run_command("- -t 0.05", input: curve).stdout.contains("quad 34 7 100 20")
  })
}

test "a bad tolerance is refused" with scenarios {
  with_tool(() => {
    expect run_command("in -t {each("-1", "nan", "0.0001")}").exit_code == 2
  })
}

test "--allow-kinks needs --kink" with scenarios {
  with_tool(() => {
    expect run_command("- --allow-kinks", input: triangle)
      == refusal(2, "--allow-kinks needs --kink (see --help)")
  })
}

test "--kink takes tenths from 0.1 to 30" with scenarios {
  with_tool(() => {
    for good in ["0.1", "2", "30.0"] { expect run_command("in --kink {good}").exit_code == 0 }
    for bad in ["0", "0.09", "2.05", "30.1", "-2", "nan", ""] {
      ran = run_command("in --kink={bad}")
      expect ran.exit_code == 2 and ran.stdout == "" and ran.stderr.contains("--kink")
    }
  })
}

test "--gap takes thousandths from 0 to 50" with scenarios {
  with_tool(() => {
    for good in ["0", "0.001", "3", "50.000"] {
      expect run_command("in --gap {good}") == run_command("in")
    }

    for bad in ["-0.001", "0.0001", "50.001", "nan", "wide", ""] {
      ran = run_command("- --gap={bad}", input: triangle)
      expect ran.exit_code == 2 and ran.stdout == "" and ran.stderr.contains("--gap")
    }
  })
}

type Seeds = List<u16> where it.size <= 4

// Names repeat, and comments stand inside contours and between glyphs.
fn random_font(seeds: Seeds) -> Text {
  var text = "# A font\n"
  for seed in seeds {
    contours = random_glyphs.weave(seed)
    surroundings = ["glyph g{seed % 2}\n", "", "\n# End of {seed}\n"]
    drawn = Glyph { name: "", contours, surroundings }.text_with(contours)
    text.add(drawn.replace("  close", "# line 0.5 0.5\n\tclose "))
  }

  text
}

fn comments(text: Str) -> List<Text> {
  text.lines().filter(line => line.starts_with("#")).map(line => "{line}")
}

test "the output reads back as each glyph's outcome, and the report agrees" (seeds: Seeds)
    with scenarios {
  set_time_limit(120s)
  input = random_font(seeds)
  with_tool(() => {
    ran = run_command("- -t 0.55 --reach 1 -o new", input: input)
    output = read_file("new") else panic("it was written")
    (before, after) = (glyph_file.parse(input).glyphs, glyph_file.parse(output).glyphs)
    headings = ran.stderr.lines().filter(line => line.starts_with("g"))
    expect after.size == before.size and headings.size == before.size
    expect comments(output) == comments(input)
    for i, glyph in before {
      expect after[i].name == glyph.name
      match normalizer.normalize(glyph.contours, Limits { tolerance: 0.55, reach: 1 }) {
        :normalized(done) => {
          expect after[i].contours == done.contours
          expect headings[i].starts_with("{glyph.name}: strays at most {done.deviation}, ")
        }
        :refused(_) => {
          expect after[i].source == glyph.source
          expect headings[i] == "{glyph.name}: left unchanged"
        }
      }
    }
  })
}

test "bad input is refused, and nothing is written" with scenarios {
  with_tool(() => {
    expect run_command("x") == refusal(2, "\"x\": no such file or folder")
    expect run_command("- -o old", input: glyph_text("a", "move 0 0"))
      == refusal(2, "line 2: the contour that begins here has no close")
    expect read_file("old") == "# old\n"
  })
}

test "an error in a later glyph stops the run before any is written" with scenarios {
  input = triangle + glyph_text("b", "move 0 0; line 1000000.5 0; line 0 10; close")
  with_tool(() => {
    expect run_command("-", input: input)
      == refusal(2, "line 8: expected a number from -1000000 to 1000000")
  })
}

test "the input is never overwritten" with scenarios {
  font = triangle.replace("move 0 0", "move 0.2 0.3")
  with_tool(() => {
    write_file("font.glyphs", font)
    expect run_command("font.glyphs -o ./font.glyphs")
      == refusal(2, "--out would overwrite the input")
    expect read_file("font.glyphs") == font

    ran = run_command("font.glyphs -t 0 --reach 0")
    expect ran.exit_code == 1 and ran.stdout == font and ran.stderr.starts_with("a: left unchanged")
  })
}

test "output that can't be written exits with 3" with scenarios {
  with_tool(() => { expect run_command("in -o nowhere/new").exit_code == 3 })
}

test "whatever fails, the output is the old file or the new one" with scenarios {
  with_tool(() => check_all_or_nothing("in -o old"))
}
