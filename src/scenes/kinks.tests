// Runs the command with --kink and --allow-kinks.
import server/scenarios { CommandResult, run_command }
import ./tool { glyph_text, left_unchanged, with_tool }

pub const ramp_commands = "move 0 0; line 38 17; quad 45.6 20.4 49 42; line 0 42; close"
const ramp = glyph_text("ramp", ramp_commands)

test "--kink reports the largest bend of a smooth join, and leaves corners out" with scenarios {
  corners =
    glyph_text("corners", "move 0 0; line 4 1.6; line 10 4; quad 14.4 8.6 15 20; line 0 20; close")
  with_tool(() => {
    expect run_command("- --kink 4", input: ramp + corners) == CommandResult {
      exit_code: 0,
      stdout: ramp.replace("45.6 20.4", "46 20")
        + glyph_text("corners", "move 0 0; line 4 2; line 10 4; quad 14 9 15 20; line 0 20; close"),
      stderr: """
        ramp: strays at most 0.266, 4 segments (was 4), kinks at most 3.6 degrees
        corners: strays at most 0.372, 5 segments (was 5), kinks at most 0.0 degrees
        2 glyphs normalized, 0 left unchanged

        """,
    }
  })
}

test "a glyph that would kink is left unchanged, and the report says where" with scenarios {
  (commands, complaint) = each(
    (
      "move 0 0; line 38 17; quad 45.6 20.4 49 42; line 0 42",
      "line 4, near (38, 17): contour 1 would kink by 3.6 degrees",
    ),
    (
      "move 50 0; cubic 50.4 0 60 5 60 20; line 0 20; line 0 0",
      "line 3, near (50, 0): contour 1 would kink by 26.6 degrees",
    ),
    (
      "move 0 0; line 99.7 0; quad 100 0 100 0.3; line 100 50; line 0 50",
      "line 5, near (100, 0.3): contour 1 would kink by 90.0 degrees",
    ),
    (
      "move 0 0.6; quad 5.5 -1.4 20 16.6; line 0 30",
      "line 3, near (1.2, 0.4): contour 1 would kink by 45.0 degrees",
    ),
  )
  input = glyph_text("a", "{commands}; close")
  with_tool(() => {
    expect run_command("- --reach 0", input: input).exit_code == 0
    expect run_command("- --kink 2 --reach 0", input: input) == left_unchanged(input, complaint)
  })
}

// The ramp, with one more point on its first line.
fn ramp_through(point: Str) -> Text {
  glyph_text("ramp", ramp_commands.replace("line 38 17", "line {point}; line 38 17"))
}

test "a smooth join is still reported when the line before it rounds away" with scenarios {
  input = ramp_through("37.8 16.91")
  with_tool(() => {
    expect run_command("- --kink 2 --reach 0", input: input)
      == left_unchanged(input, "line 5, near (38, 17): contour 1 would kink by 3.6 degrees")
  })
}

test "a smooth join is still mended when the line before it is dropped" with scenarios {
  input = ramp_through("37.8 16.91")
  with_tool(() => {
    ran = run_command("- --kink 2 -t 0.4 --reach 1", input: input)
    expect ran.exit_code == 0 and ran.stdout == ramp.replace("45.6 20.4", "45 20")
    expect ran.stderr.contains("4 segments (was 5), kinks at most 1.0 degrees")
  })
}

test "the search can't mend a kink just by dropping a short line" with scenarios {
  with_tool(() => {
    ran = run_command("- --kink 2", input: ramp_through("36.8 16.46"))
    expect ran.exit_code == 0
    expect ran.stdout == ramp.replace("38 17", "37 16").replace("45.6 20.4", "46 20")
    expect ran.stderr.contains("4 segments (was 5), kinks at most 0.6 degrees")
  })
}

test "a smooth join that merges with a corner is a corner" with scenarios {
  input = ramp_through("37.8 16.91").replace("move 0 0", "move 0 10")
  with_tool(() => {
    ran = run_command("- --kink 2 --reach 0", input: input)
    expect ran.exit_code == 0
    expect ran.stdout == ramp.replace("move 0 0", "move 0 10").replace("45.6 20.4", "46 20")
    expect ran.stderr.contains("4 segments (was 5), kinks at most 0.0 degrees")
  })
}

test "a mended glyph is the same with --allow-kinks, and the summary counts no kinks"
    with scenarios {
  (option, aside) = each(("", ""), (" --allow-kinks", " (0 with kinks)"))
  with_tool(() => {
    ran = run_command("- --kink 2 -t 0.4 --reach 1{option}", input: ramp)
    expect ran.exit_code == 0 and ran.stdout == ramp.replace("45.6 20.4", "45 20")
    expect ran.stderr.ends_with(
      ", kinks at most 1.0 degrees\n1 glyph normalized{aside}, 0 left unchanged\n"
    )
  })
}

test "--allow-kinks normalizes a glyph that kinks, and lists the kink" with scenarios {
  with_tool(() => {
    ran = run_command("- --kink 2 --reach 0 --allow-kinks", input: ramp)
    expect ran.exit_code == 0 and ran.stdout == ramp.replace("45.6 20.4", "46 20")
    expect ran.stderr.ends_with("""
      4 segments (was 4), kinks at most 3.6 degrees
        line 4, near (38, 17): contour 1 kinks by 3.6 degrees
      1 glyph normalized (1 with kinks), 0 left unchanged

      """)
  })
}

test "--allow-kinks keeps what was mended, and lists the rest in order" with scenarios {
  nicks = "move 0 100; line 99.9 100; quad 100 100 100 100.1; line 100 149.9; quad 100 150 99.9 150; line 0 150; close"
  input = glyph_text("ramp", "{ramp_commands}; {nicks}")
  with_tool(() => {
    ran = run_command("- --kink 2 -t 0.24 --allow-kinks", input: input)
    expect ran.exit_code == 0 and ran.stdout.contains("quad 45 20 49 42")
    expect ran.stderr.lines()[1..] == [
      "  line 10, near (100, 100.1): contour 2 kinks by 90.0 degrees",
      "  line 12, near (99.9, 150): contour 2 kinks by 90.0 degrees",
      "1 glyph normalized (1 with kinks), 0 left unchanged",
    ]
  })
}

test "--allow-kinks doesn't excuse another fault" with scenarios {
  with_tool(() => {
    strict = run_command("- --kink 2 -t 0.01", input: ramp)
    expect strict.exit_code == 1 and strict.stdout == ramp
    expect strict.stderr.contains("would exceed") and strict.stderr.contains("would kink")
    expect run_command("- --kink 2 -t 0.01 --allow-kinks", input: ramp) == CommandResult {
      ..strict,
      stderr: strict.stderr.replace("normalized", "normalized (0 with kinks)"),
    }
  })
}
