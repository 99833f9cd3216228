// Runs the command with --gap.
import server/scenarios { CommandResult, run_command }
import ./kinks { ramp_commands }
import ./tool { glyph_text, with_tool }

const bowl_commands = "move 0 0; cubic 60 -0.4 100 20 100 60; line 0 60; close"
const bowl = glyph_text("bowl", bowl_commands)
const tip = glyph_text("tip", "move 0 0; line 40 0; quad 80.4 50 80 100; line 0 100; close")
const lip = glyph_text("lip", "move 0 0; cubic 35.2 -0.4 47.4 2.6 60 40; line 0 40; close")

test "--gap leaves a curve whole at a near extremum, and splits it at the others" with scenarios {
  (options, input, output, heading) = each(
    (
      "--gap 3",
      bowl + tip,
      bowl.replace("-0.4", "0") + tip.replace("80.4", "80"),
      "3 segments (was 3)",
    ),
    (
      "--gap 1.5",
      bowl + tip,
      glyph_text("bowl", bowl_commands.replace("60 -0.4", "1 0 1 0 2 0; cubic 61 0"))
        + tip.replace("80.4", "80"),
      "4 segments (was 3)",
    ),
    (
      "--gap 3",
      glyph_text("hook", "move 0 0; cubic 30 -40 100.4 -20 100 80; line 0 80; close"),
      glyph_text(
        "hook",
        "move 0 0; cubic 9 -13 23 -19 37 -19; cubic 67 -19 100 12 100 80; line 0 80; close",
      ),
      "4 segments (was 3)",
    ),
    (
      "--gap 5",
      glyph_text("edge", "move 0 0; quad 6 -12 28 24; line 0 24; close"),
      glyph_text("edge", "move 0 0; quad 2 -3 4 -3; quad 12 -3 28 24; line 0 24; close"),
      "edge: strays at most 0.191, 4 segments (was 3)",
    ),
    (
      "--gap 3 --kink 2",
      glyph_text("foot", "move -50 0; line 0 0; cubic 60 -0.4 100 20 100 60; line -50 60; close"),
      glyph_text("foot", "move -50 0; line 0 0; cubic 60 0 100 20 100 60; line -50 60; close"),
      "4 segments (was 4), kinks at most 0.0 degrees",
    ),
  )
  with_tool(() => {
    ran = run_command("- {options}", input: input)
    expect ran.exit_code == 0 and ran.stdout == output
    expect ran.stderr.lines()[0].ends_with(heading) and not ran.stderr.contains("--gap")
  })
}

test "a glyph that needs its stub is normalized without --gap, and the report says so"
    with scenarios {
  with_tool(() => {
    plain = run_command("- -t 0.1 --reach 0", input: lip)
    expect plain.exit_code == 0
    expect plain.stdout
      == glyph_text("lip", "move 0 0; cubic 2 0 3 0 5 0; cubic 36 0 48 4 60 40; line 0 40; close")
    expect run_command("- --gap 10 -t 0.1 --reach 0", input: lip) == CommandResult {
      ..plain,
      stderr: plain.stderr.replace("(was 3)\n", "(was 3)\n  normalized without --gap\n"),
    }
  })
}

test "a glyph that's refused either way has the report that it has without --gap" with scenarios {
  with_tool(() => {
    plain = run_command("- -t 0.01", input: lip)
    expect plain.exit_code == 1 and run_command("- --gap 10 -t 0.01", input: lip) == plain
  })
}

test "a glyph that only kinks with --gap gets its stub, even if kinks are allowed" with scenarios {
  input = glyph_text("a", "move -27 2; line 0 0; quad 27 -2 90 40; line -27 60; close")
  options = each("--kink 2", "--kink 2 --allow-kinks")
  with_tool(() => {
    expect not run_command("- --gap 20", input: input).stderr.contains("--gap")
    plain = run_command("- {options}", input: input)
    expect plain.exit_code == 0
      and run_command("- {options} --gap 20", input: input) == CommandResult {
        ..plain,
        stderr: plain.stderr.replace("degrees\n", "degrees\n  normalized without --gap\n"),
      }
  })
}

test "a glyph that kinks either way keeps its gap, if kinks are allowed" with scenarios {
  // The first curve is split without the gap, so the kink is at another piece then.
  raised = "move 0 100; line 38 117; quad 45.6 120.4 49 142; line 0 142; close"
  input = glyph_text("bowl", "{bowl_commands}; {raised}")
  with_tool(() => {
    ran = run_command("- --gap 3 --kink 2 --reach 0 --allow-kinks", input: input)
    expect ran.exit_code == 0
      and ran.stdout == input.replace("-0.4", "0").replace("45.6 120.4", "46 120")
    expect ran.stderr.lines()[1..] == [
      "  line 8, near (38, 117): contour 2 kinks by 3.6 degrees",
      "1 glyph normalized (1 with kinks), 0 left unchanged",
    ]
    expect run_command("- --gap 3 --kink 2 --reach 0", input: input)
      == run_command("- --kink 2 --reach 0", input: input)
  })
}

test "the note on --gap comes ahead of a glyph's kinks" with scenarios {
  input = glyph_text("ramp", "{ramp_commands}; move 0 100; quad 10 80 90 180; line 0 180; close")
  with_tool(() => {
    ran = run_command("- --gap 10 --kink 2 --reach 0 --allow-kinks", input: input)
    expect ran.exit_code == 0
      and ran.stderr.lines()[1..] == [
        "  normalized without --gap",
        "  line 4, near (38, 17): contour 1 kinks by 3.6 degrees",
        "1 glyph normalized (1 with kinks), 0 left unchanged",
      ]
  })
}
