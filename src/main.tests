// These tests run the real main on a simulated machine.
import server/scenarios { CommandResult, check_all_or_nothing, read_file, run_command }
import ./random_glyphs

// Lays out a glyph as the program would. It takes the same commands as `draw`.
fn glyph_text(name: Str, commands: Str) -> Text {
  "glyph {name}\n  {commands.replace("; ", "\n  ")}\n"
}

// The result for an input of one glyph, which is refused with one complaint.
fn left_unchanged(input: Str, complaint: Str) -> CommandResult {
  name = input.lines()[0].trim_prefix("glyph ")
  CommandResult {
    exit_code: 1,
    stdout: input,
    stderr: "{name}: left unchanged\n  {complaint}\n0 glyphs normalized, 1 left unchanged\n",
  }
}

const triangle = glyph_text("a", "move 0 0; line 10 0; line 0 10; close")

fn with_tool(scene: fn()) {
  scenarios.run(main, autostart: false, files: [("in", triangle), ("old", "# old\n")], scene)
}

fn refusal(exit_code: u8, message: Str) -> CommandResult {
  CommandResult { exit_code, stderr: "gridnorm: {message}\n" }
}

test "reads a file or standard input, and writes a file or standard output" with scenarios {
  with_tool(() => {
    expect run_command("in").stdout == triangle
    expect run_command("-", input: triangle).stdout == triangle
    expect run_command("in -o new").stdout == ""
    expect read_file("new") == triangle
  })
}

// This is written out, since its layout is what's tested.
const rough = """
  # Two glyphs
  glyph arch
  move 0 0
  quad 50 100.4 100 0
  close
  glyph  corner
  \tmove 0.40 0.3e0
  # This one is odd.
  line 100 0
  line 0 100
  close

  """

test "normalizes what it can, keeps the rest as written, and says where and why" with scenarios {
  with_tool(() => {
    expect run_command("- -t 0.25", input: rough) == CommandResult {
      exit_code: 1,
      stdout: """
        # Two glyphs
        glyph arch
          move 0 0
          quad 25 50 50 50
          quad 75 50 100 0
          close
        glyph  corner
        \tmove 0.40 0.3e0
        # This one is odd.
        line 100 0
        line 0 100
        close

        """,
      stderr: """
        arch: strays at most 0.200, 3 segments (was 2)
        corner: left unchanged
          line 9, near (0, 0): contour 1 would exceed the tolerance, straying up to 0.500
          line 11, near (0, 0): contour 1 would exceed the tolerance, straying up to 0.500
        1 glyph normalized, 1 left unchanged

        """,
    }

    expect run_command("-", input: rough).exit_code == 0
  })
}

test "--reach 0 turns the search off, and the report names both sides of a touch" with scenarios {
  ring = glyph_text(
    "o",
    "move 0.6 0; line 50 0; line 0.6 50; close; move 1.2 9; line 1.2 30; line 20 9; close",
  )
  with_tool(() => {
    expect run_command("-", input: ring).exit_code == 0
    expect run_command("- --reach 0", input: ring).stderr.lines()[1]
      == "  line 5, near (1, 9): contour 1 would touch contour 2 (line 7)"
    expect run_command("in --reach=-1").exit_code == 2
  })
}

test "a spoiled loop or bow tie is left unchanged, and the report says where and why"
    with scenarios {
  (options, commands, complaint) = each(
    (
      "--reach 0",
      "move 0 0.3; line 0 -50; line 100 -50; line 100 13.3; line 0 0.3; line 61 7.9; line 75 9.6",
      "line 7, near (0, 0.3): contour 1 has a loop that would flip or flatten",
    ),
    (
      "--reach 0",
      "move 0 -0.3; line 0 -50; line 100 -50; line 100 9.7; line 0 -0.3; line 24 -3; line 32 -4",
      "line 7, near (0, -0.3): contour 1 has a loop that would flip or flatten",
    ),
    (
      "-t 0.5",
      "move -20 0; line 50 0; line 30 0.3; line 0 0; line 0 30; line 100 30; line 100 -30; line -20 -30",
      "line 3, near (0, 0): contour 1 has a loop that would flip or flatten",
    ),
    (
      "-t 0.5",
      "move 0 0; line 100 0.4; line 100 0; line 0 0.4",
      "line 3, near (0, 0): contour 1 would flip or flatten",
    ),
  )
  input = glyph_text("a", "{commands}; close")
  with_tool(() => {
    expect run_command("- {options}", input: input) == left_unchanged(input, complaint)
  })
}

test "the report says when a loop would hop over the rest" with scenarios {
  input = glyph_text(
    "a",
    "move 0 -90; line 0.6 0.3; line 55.6 -5.05; line 27.95 -2.3; line 0.6 0.3; line 100 -8.8; line 100 -90; close",
  )
  with_tool(() => {
    expect run_command("- --reach 0", input: input).stderr.lines()[1]
      == "  line 4, near (0.6, 0.3): contour 1 has a loop that would jump to the other side of the rest"
  })
}

test "a loop that would leave a spike on the other side is left unchanged" with scenarios {
  input = glyph_text(
    "spike",
    "move 20.32 0.44; line 0.5 1; line 6.57 0.76; line 1.45 0.93; line 6.82 0.14; line 0.49999 1; line 0 -20; line -20 -20; line -20 20; line 20 20; close",
  )
  with_tool(() => {
    expect run_command("- --reach 0", input: input) == left_unchanged(
      input,
      "line 4, near (0.5, 1): contour 1 has a loop that would jump to the other side of the rest",
    )
  })
}

test "nearby points keep all of a loop on its side" with scenarios {
  body = "line 0 -20; line -20 -20; line -20 20; line 20 20"
  input = glyph_text(
    "spike",
    "move 20.32 0.44; line 0.32 1; line 6.57 0.76; line 2.45 0.83; line 6.82 0.14; line 0.32 1; {body}; close",
  )
  with_tool(() => {
    ran = run_command("-", input: input)
    expect ran.exit_code == 0
    expect ran.stdout == glyph_text(
      "spike",
      "move 20 0; line 1 1; line 7 0; line 1 1; line 7 0; line 0 1; {body}; close",
    )
  })
}

test "--reach limits how far a handle may slide" with scenarios {
  // The only handle that fits is two units from the nearest grid point.
  curve = glyph_text("a", "move 0 0; quad 36.4 7.5 100 20; line 0 20; close")
  with_tool(() => {
    expect run_command("- -t 0.05 --reach 1", input: curve).stdout == curve
    expect run_command("- -t 0.05", input: curve).stdout.contains("quad 34 7 100 20")
  })
}

const ramp_commands = "move 0 0; line 38 17; quad 45.6 20.4 49 42; line 0 42; close"
const ramp = glyph_text("ramp", ramp_commands)

test "--kink reports the largest bend of a smooth join, and leaves corners out" with scenarios {
  corners =
    glyph_text("corners", "move 0 0; line 4 1.6; line 10 4; quad 14.4 8.6 15 20; line 0 20; close")
  with_tool(() => {
    expect run_command("- --kink 4", input: ramp + corners) == CommandResult {
      exit_code: 0,
      stdout: ramp.replace("45.6 20.4", "46 20")
        + glyph_text("corners", "move 0 0; line 4 2; line 10 4; quad 14 9 15 20; line 0 20; close"),
      stderr: """
        ramp: strays at most 0.266, 4 segments (was 4), kinks at most 3.6 degrees
        corners: strays at most 0.372, 5 segments (was 5), kinks at most 0.0 degrees
        2 glyphs normalized, 0 left unchanged

        """,
    }
  })
}

test "a glyph that would kink is left unchanged, and the report says where" with scenarios {
  (commands, complaint) = each(
    (
      "move 0 0; line 38 17; quad 45.6 20.4 49 42; line 0 42",
      "line 4, near (38, 17): contour 1 would kink by 3.6 degrees",
    ),
    (
      "move 50 0; cubic 50.4 0 60 5 60 20; line 0 20; line 0 0",
      "line 3, near (50, 0): contour 1 would kink by 26.6 degrees",
    ),
    (
      "move 0 0; line 99.7 0; quad 100 0 100 0.3; line 100 50; line 0 50",
      "line 5, near (100, 0.3): contour 1 would kink by 90.0 degrees",
    ),
    (
      "move 0 0.6; quad 5.5 -1.4 20 16.6; line 0 30",
      "line 3, near (1.2, 0.4): contour 1 would kink by 45.0 degrees",
    ),
  )
  input = glyph_text("a", "{commands}; close")
  with_tool(() => {
    expect run_command("- --reach 0", input: input).exit_code == 0
    expect run_command("- --kink 2 --reach 0", input: input) == left_unchanged(input, complaint)
  })
}

// The ramp, with one more point on its first line.
fn ramp_through(point: Str) -> Text {
  glyph_text("ramp", ramp_commands.replace("line 38 17", "line {point}; line 38 17"))
}

test "a smooth join is still reported when the line before it rounds away" with scenarios {
  input = ramp_through("37.8 16.91")
  with_tool(() => {
    expect run_command("- --kink 2 --reach 0", input: input)
      == left_unchanged(input, "line 5, near (38, 17): contour 1 would kink by 3.6 degrees")
  })
}

test "a smooth join is still mended when the line before it is dropped" with scenarios {
  input = ramp_through("37.8 16.91")
  with_tool(() => {
    ran = run_command("- --kink 2 -t 0.4 --reach 1", input: input)
    expect ran.exit_code == 0 and ran.stdout == ramp.replace("45.6 20.4", "45 20")
    expect ran.stderr.contains("4 segments (was 5), kinks at most 1.0 degrees")
  })
}

test "the search can't mend a kink just by dropping a short line" with scenarios {
  with_tool(() => {
    ran = run_command("- --kink 2", input: ramp_through("36.8 16.46"))
    expect ran.exit_code == 0
    expect ran.stdout == ramp.replace("38 17", "37 16").replace("45.6 20.4", "46 20")
    expect ran.stderr.contains("4 segments (was 5), kinks at most 0.6 degrees")
  })
}

test "a smooth join that merges with a corner is a corner" with scenarios {
  input = ramp_through("37.8 16.91").replace("move 0 0", "move 0 10")
  with_tool(() => {
    ran = run_command("- --kink 2 --reach 0", input: input)
    expect ran.exit_code == 0
    expect ran.stdout == ramp.replace("move 0 0", "move 0 10").replace("45.6 20.4", "46 20")
    expect ran.stderr.contains("4 segments (was 5), kinks at most 0.0 degrees")
  })
}

test "a mended glyph is the same with --allow-kinks, and the summary counts no kinks"
    with scenarios {
  (option, aside) = each(("", ""), (" --allow-kinks", " (0 with kinks)"))
  with_tool(() => {
    ran = run_command("- --kink 2 -t 0.4 --reach 1{option}", input: ramp)
    expect ran.exit_code == 0 and ran.stdout == ramp.replace("45.6 20.4", "45 20")
    expect ran.stderr.ends_with(
      ", kinks at most 1.0 degrees\n1 glyph normalized{aside}, 0 left unchanged\n"
    )
  })
}

test "--allow-kinks normalizes a glyph that kinks, and lists the kink" with scenarios {
  with_tool(() => {
    ran = run_command("- --kink 2 --reach 0 --allow-kinks", input: ramp)
    expect ran.exit_code == 0 and ran.stdout == ramp.replace("45.6 20.4", "46 20")
    expect ran.stderr.ends_with("""
      4 segments (was 4), kinks at most 3.6 degrees
        line 4, near (38, 17): contour 1 kinks by 3.6 degrees
      1 glyph normalized (1 with kinks), 0 left unchanged

      """)
  })
}

test "--allow-kinks keeps what was mended, and lists the rest in order" with scenarios {
  nicks = "move 0 100; line 99.9 100; quad 100 100 100 100.1; line 100 149.9; quad 100 150 99.9 150; line 0 150; close"
  input = glyph_text("ramp", "{ramp_commands}; {nicks}")
  with_tool(() => {
    ran = run_command("- --kink 2 -t 0.24 --allow-kinks", input: input)
    expect ran.exit_code == 0 and ran.stdout.contains("quad 45 20 49 42")
    expect ran.stderr.lines()[1..] == [
      "  line 10, near (100, 100.1): contour 2 kinks by 90.0 degrees",
      "  line 12, near (99.9, 150): contour 2 kinks by 90.0 degrees",
      "1 glyph normalized (1 with kinks), 0 left unchanged",
    ]
  })
}

test "--allow-kinks doesn't excuse another fault" with scenarios {
  with_tool(() => {
    strict = run_command("- --kink 2 -t 0.01", input: ramp)
    expect strict.exit_code == 1 and strict.stdout == ramp
    expect strict.stderr.contains("would exceed") and strict.stderr.contains("would kink")
    expect run_command("- --kink 2 -t 0.01 --allow-kinks", input: ramp) == CommandResult {
      ..strict,
      stderr: strict.stderr.replace("normalized", "normalized (0 with kinks)"),
    }
  })
}

test "--allow-kinks needs --kink" with scenarios {
  with_tool(() => {
    expect run_command("- --allow-kinks", input: ramp)
      == refusal(2, "--allow-kinks needs --kink (see --help)")
  })
}

test "--kink takes tenths from 0.1 to 30" with scenarios {
  with_tool(() => {
    for good in ["0.1", "2", "30.0"] { expect run_command("in --kink {good}").exit_code == 0 }
    for bad in ["0", "0.09", "2.05", "30.1", "-2", "nan", ""] {
      ran = run_command("in --kink={bad}")
      expect ran.exit_code == 2 and ran.stdout == "" and ran.stderr.contains("--kink")
    }
  })
}

const bowl_commands = "move 0 0; cubic 60 -0.4 100 20 100 60; line 0 60; close"
const bowl = glyph_text("bowl", bowl_commands)
const tip = glyph_text("tip", "move 0 0; line 40 0; quad 80.4 50 80 100; line 0 100; close")
const lip = glyph_text("lip", "move 0 0; cubic 35.2 -0.4 47.4 2.6 60 40; line 0 40; close")

test "--gap leaves a curve whole at a near extremum, and splits it at the others" with scenarios {
  (options, input, output, heading) = each(
    (
      "--gap 3",
      bowl + tip,
      bowl.replace("-0.4", "0") + tip.replace("80.4", "80"),
      "3 segments (was 3)",
    ),
    (
      "--gap 1.5",
      bowl + tip,
      glyph_text("bowl", bowl_commands.replace("60 -0.4", "1 0 1 0 2 0; cubic 61 0"))
        + tip.replace("80.4", "80"),
      "4 segments (was 3)",
    ),
    (
      "--gap 3",
      glyph_text("hook", "move 0 0; cubic 30 -40 100.4 -20 100 80; line 0 80; close"),
      glyph_text(
        "hook",
        "move 0 0; cubic 9 -13 23 -19 37 -19; cubic 67 -19 100 12 100 80; line 0 80; close",
      ),
      "4 segments (was 3)",
    ),
    (
      "--gap 5",
      glyph_text("edge", "move 0 0; quad 6 -12 28 24; line 0 24; close"),
      glyph_text("edge", "move 0 0; quad 2 -3 4 -3; quad 12 -3 28 24; line 0 24; close"),
      "edge: strays at most 0.191, 4 segments (was 3)",
    ),
    (
      "--gap 3 --kink 2",
      glyph_text("foot", "move -50 0; line 0 0; cubic 60 -0.4 100 20 100 60; line -50 60; close"),
      glyph_text("foot", "move -50 0; line 0 0; cubic 60 0 100 20 100 60; line -50 60; close"),
      "4 segments (was 4), kinks at most 0.0 degrees",
    ),
  )
  with_tool(() => {
    ran = run_command("- {options}", input: input)
    expect ran.exit_code == 0 and ran.stdout == output
    expect ran.stderr.lines()[0].ends_with(heading) and not ran.stderr.contains("--gap")
  })
}

test "a glyph that needs its stub is normalized without --gap, and the report says so"
    with scenarios {
  with_tool(() => {
    plain = run_command("- -t 0.1 --reach 0", input: lip)
    expect plain.exit_code == 0
    expect plain.stdout
      == glyph_text("lip", "move 0 0; cubic 2 0 3 0 5 0; cubic 36 0 48 4 60 40; line 0 40; close")
    expect run_command("- --gap 10 -t 0.1 --reach 0", input: lip) == CommandResult {
      ..plain,
      stderr: plain.stderr.replace("(was 3)\n", "(was 3)\n  normalized without --gap\n"),
    }
  })
}

test "a glyph that's refused either way has the report that it has without --gap" with scenarios {
  with_tool(() => {
    plain = run_command("- -t 0.01", input: lip)
    expect plain.exit_code == 1 and run_command("- --gap 10 -t 0.01", input: lip) == plain
  })
}

test "a glyph that only kinks with --gap gets its stub, even if kinks are allowed" with scenarios {
  input = glyph_text("a", "move -27 2; line 0 0; quad 27 -2 90 40; line -27 60; close")
  options = each("--kink 2", "--kink 2 --allow-kinks")
  with_tool(() => {
    expect not run_command("- --gap 20", input: input).stderr.contains("--gap")
    plain = run_command("- {options}", input: input)
    expect plain.exit_code == 0
      and run_command("- {options} --gap 20", input: input) == CommandResult {
        ..plain,
        stderr: plain.stderr.replace("degrees\n", "degrees\n  normalized without --gap\n"),
      }
  })
}

test "a glyph that kinks either way keeps its gap, if kinks are allowed" with scenarios {
  // The first curve is split without the gap, so the kink is at another piece then.
  raised = "move 0 100; line 38 117; quad 45.6 120.4 49 142; line 0 142; close"
  input = glyph_text("bowl", "{bowl_commands}; {raised}")
  with_tool(() => {
    ran = run_command("- --gap 3 --kink 2 --reach 0 --allow-kinks", input: input)
    expect ran.exit_code == 0
      and ran.stdout == input.replace("-0.4", "0").replace("45.6 120.4", "46 120")
    expect ran.stderr.lines()[1..] == [
      "  line 8, near (38, 117): contour 2 kinks by 3.6 degrees",
      "1 glyph normalized (1 with kinks), 0 left unchanged",
    ]
    expect run_command("- --gap 3 --kink 2 --reach 0", input: input)
      == run_command("- --kink 2 --reach 0", input: input)
  })
}

test "the note on --gap comes ahead of a glyph's kinks" with scenarios {
  input = glyph_text("ramp", "{ramp_commands}; move 0 100; quad 10 80 90 180; line 0 180; close")
  with_tool(() => {
    ran = run_command("- --gap 10 --kink 2 --reach 0 --allow-kinks", input: input)
    expect ran.exit_code == 0
      and ran.stderr.lines()[1..] == [
        "  normalized without --gap",
        "  line 4, near (38, 17): contour 1 kinks by 3.6 degrees",
        "1 glyph normalized (1 with kinks), 0 left unchanged",
      ]
  })
}

test "--gap takes thousandths from 0 to 50" with scenarios {
  with_tool(() => {
    for good in ["0", "0.001", "3", "50.000"] {
      expect run_command("in --gap {good}") == run_command("in")
    }

    for bad in ["-0.001", "0.0001", "50.001", "nan", "wide", ""] {
      ran = run_command("- --gap={bad}", input: bowl)
      expect ran.exit_code == 2 and ran.stdout == "" and ran.stderr.contains("--gap")
    }
  })
}

test "a finished glyph is kept, however many of its edges cross at one point" with scenarios {
  pinwheel = glyph_text(
    "pinwheel",
    "move 300 0; line -300 0; line -200 -200; line 200 200; line 0 300; line 0 -300; line 200 -200; line -200 200; close",
  )
  star = glyph_text(
    "star",
    "move 400 100; line 200 400; line 100 400; line 400 200; line 100 100; line 400 400; close",
  )
  with_tool(() => {
    expect run_command("-", input: pinwheel + star) == CommandResult {
      exit_code: 0,
      stdout: pinwheel + star,
      stderr: """
        pinwheel: strays at most 0.000, 8 segments (was 8)
        star: strays at most 0.000, 6 segments (was 6)
        2 glyphs normalized, 0 left unchanged

        """,
    }
  })
}

const lower_sliver = "move 0 0; line 200 0; line 400 0.6; close"

test "slivers that would land on each other are left unchanged" with scenarios {
  (upper, line) = each(("line 200 0.4; line 400 1.4", 7), ("line 400 1.4; line 200 0.4", 9))
  input = glyph_text("slivers", "{lower_sliver}; move 0 0; {upper}; close")
  with_tool(() => {
    expect run_command("- --reach 0", input: input) == left_unchanged(
      input,
      "line 3, near (100, 0): contour 1 would overlap contour 2 (line {line})",
    )
  })
}

test "nearby points keep slivers side by side" with scenarios {
  input = glyph_text("slivers", "{lower_sliver}; move 0 0; line 200 0.4; line 400 1.4; close")
  with_tool(() => {
    ran = run_command("-", input: input)
    expect ran.exit_code == 0
    expect ran.stdout == glyph_text(
      "slivers",
      "move 0 -1; line 200 -1; line 400 1; close; move 0 0; line 200 0; line 400 1; close",
    )
  })
}

const square = "move 0 0; line 300 0; line 300 300; line 0 300; close"
const frame = "{square}; move 0 0; line 0.4 299.6; line 299.6 299.6; line 299.6 0.4; close"

test "a frame whose holes would fill it is left unchanged" with scenarios {
  input = glyph_text(
    "frame",
    each(
      frame,
      "{frame}; move 400 0; line 450 0; line 450 50; close",
      "{square}; move 0 0; line 0.4 299.6; line 299.6 299.7; close; move 0 0; line 299.7 299.6; line 299.6 0.4; close",
    ),
  )
  with_tool(() => {
    ran = run_command("- --reach 0", input: input)
    expect ran.exit_code == 1 and ran.stdout == input
    expect ran.stderr.lines()[1].ends_with("contour 1 would be filled by its holes")
    expect ran.stderr.lines()[2..] == ["0 glyphs normalized, 1 left unchanged"]
  })
}

test "nearby points keep some of a frame's ink, or the report says where it was" with scenarios {
  input = glyph_text("frame", frame)
  with_tool(() => {
    ran = run_command("-", input: input)
    expect ran.exit_code == 0
    expect ran.stdout
      == glyph_text("frame", "{square}; move 0 0; line 1 300; line 300 300; line 300 0; close")
    expect run_command("- -t 0.59", input: input).stderr.lines()[1]
      == "  line 3, near (150, 0): contour 1 would be filled by its holes"
  })
}

test "a frame's hairlines may close up if it keeps some ink" with scenarios {
  input =
    glyph_text("dart", "{square}; move 0 0; line 0.4 299.6; line 200 200; line 299.6 0.4; close")
  with_tool(() => {
    ran = run_command("-", input: input)
    expect ran.exit_code == 0 and ran.stdout == input.replace("0.4", "0").replace("299.6", "300")
  })
}

type Seeds = List<u16> where it.size <= 4

// Names repeat, and comments stand inside contours and between glyphs.
fn random_font(seeds: Seeds) -> Text {
  var text = "# A font\n"
  for seed in seeds {
    contours = random_glyphs.weave(seed)
    surroundings = ["glyph g{seed % 2}\n", "", "\n# End of {seed}\n"]
    drawn = Glyph { name: "", contours, surroundings }.text_with(contours)
    text.add(drawn.replace("  close", "# line 0.5 0.5\n\tclose "))
  }

  text
}

fn comments(text: Str) -> List<Text> {
  text.lines().filter(line => line.starts_with("#")).map(line => "{line}")
}

test "the output reads back as each glyph's outcome, and the report agrees" (seeds: Seeds)
    with scenarios {
  set_time_limit(120s)
  input = random_font(seeds)
  with_tool(() => {
    ran = run_command("- -t 0.55 --reach 1 -o new", input: input)
    output = read_file("new") else panic("it was written")
    (before, after) = (glyph_file.parse(input).glyphs, glyph_file.parse(output).glyphs)
    headings = ran.stderr.lines().filter(line => line.starts_with("g"))
    expect after.size == before.size and headings.size == before.size
    expect comments(output) == comments(input)
    for i, glyph in before {
      expect after[i].name == glyph.name
      match normalizer.normalize(glyph.contours, Limits { tolerance: 0.55, reach: 1 }) {
        :normalized(done) => {
          expect after[i].contours == done.contours
          expect headings[i].starts_with("{glyph.name}: strays at most {done.deviation}, ")
        }
        :refused(_) => {
          expect after[i].source == glyph.source
          expect headings[i] == "{glyph.name}: left unchanged"
        }
      }
    }
  })
}

test "a bad tolerance is refused" with scenarios {
  with_tool(() => {
    expect run_command("in -t {each("-1", "nan", "0.0001")}").exit_code == 2
  })
}

test "bad input is refused, and nothing is written" with scenarios {
  with_tool(() => {
    expect run_command("x") == refusal(2, "\"x\": no such file or folder")
    expect run_command("- -o old", input: glyph_text("a", "move 0 0"))
      == refusal(2, "line 2: the contour that begins here has no close")
    expect read_file("old") == "# old\n"
  })
}

test "the input is never overwritten" with scenarios {
  with_tool(() => {
    expect run_command("in -o ./in") == refusal(2, "--out would overwrite the input")
  })
}

test "output that can't be written exits with 3" with scenarios {
  with_tool(() => { expect run_command("in -o nowhere/new").exit_code == 3 })
}

test "whatever fails, the output is the old file or the new one" with scenarios {
  with_tool(() => check_all_or_nothing("in -o old"))
}
