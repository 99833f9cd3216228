// Runs the command on contours that touch or cross themselves.
import server/scenarios { CommandResult, run_command }
import ./tool { glyph_text, left_unchanged, with_tool }

test "a spoiled loop or bow tie is left unchanged, and the report says where and why"
    with scenarios {
  (options, commands, complaint) = each(
    (
      "--reach 0",
      "move 0 0.3; line 0 -50; line 100 -50; line 100 13.3; line 0 0.3; line 61 7.9; line 75 9.6",
      "line 7, near (0, 0.3): contour 1 has a loop that would flip or flatten",
    ),
    (
      "--reach 0",
      "move 0 -0.3; line 0 -50; line 100 -50; line 100 9.7; line 0 -0.3; line 24 -3; line 32 -4",
      "line 7, near (0, -0.3): contour 1 has a loop that would flip or flatten",
    ),
    (
      "-t 0.5",
      "move -20 0; line 50 0; line 30 0.3; line 0 0; line 0 30; line 100 30; line 100 -30; line -20 -30",
      "line 3, near (0, 0): contour 1 has a loop that would flip or flatten",
    ),
    (
      "-t 0.5",
      "move 0 0; line 100 0.4; line 100 0; line 0 0.4",
      "line 3, near (0, 0): contour 1 would flip or flatten",
    ),
  )
  input = glyph_text("a", "{commands}; close")
  with_tool(() => {
    expect run_command("- {options}", input: input) == left_unchanged(input, complaint)
  })
}

test "the report says when a loop would hop over the rest" with scenarios {
  input = glyph_text(
    "a",
    "move 0 -90; line 0.6 0.3; line 55.6 -5.05; line 27.95 -2.3; line 0.6 0.3; line 100 -8.8; line 100 -90; close",
  )
  with_tool(() => {
    expect run_command("- --reach 0", input: input).stderr.lines()[1]
      == "  line 4, near (0.6, 0.3): contour 1 has a loop that would jump to the other side of the rest"
  })
}

test "a loop that would leave a spike on the other side is left unchanged" with scenarios {
  input = glyph_text(
    "spike",
    "move 20.32 0.44; line 0.5 1; line 6.57 0.76; line 1.45 0.93; line 6.82 0.14; line 0.49999 1; line 0 -20; line -20 -20; line -20 20; line 20 20; close",
  )
  with_tool(() => {
    expect run_command("- --reach 0", input: input) == left_unchanged(
      input,
      "line 4, near (0.5, 1): contour 1 has a loop that would jump to the other side of the rest",
    )
  })
}

test "two loops that would land on each other are both reported" with scenarios {
  input = glyph_text(
    "fan",
    "move 0 0; line 200 0; line 400 0.6; line 0 0; line 200 0.4; line 400 1.4; close",
  )
  complaint = "near (0, 0): contour 1 has a loop that would jump to the other side of the rest"
  with_tool(() => {
    expect run_command("- --reach 0", input: input)
      == left_unchanged(input, "line 3, {complaint}\n  line 6, {complaint}")
  })
}

test "nearby points keep all of a loop on its side" with scenarios {
  body = "line 0 -20; line -20 -20; line -20 20; line 20 20"
  input = glyph_text(
    "spike",
    "move 20.32 0.44; line 0.32 1; line 6.57 0.76; line 2.45 0.83; line 6.82 0.14; line 0.32 1; {body}; close",
  )
  with_tool(() => {
    ran = run_command("-", input: input)
    expect ran.exit_code == 0
    expect ran.stdout == glyph_text(
      "spike",
      "move 20 0; line 1 1; line 7 0; line 1 1; line 7 0; line 0 1; {body}; close",
    )
  })
}

test "a finished glyph is kept, however many of its edges cross at one point" with scenarios {
  pinwheel = glyph_text(
    "pinwheel",
    "move 300 0; line -300 0; line -200 -200; line 200 200; line 0 300; line 0 -300; line 200 -200; line -200 200; close",
  )
  star = glyph_text(
    "star",
    "move 400 100; line 200 400; line 100 400; line 400 200; line 100 100; line 400 400; close",
  )
  with_tool(() => {
    expect run_command("-", input: pinwheel + star) == CommandResult {
      exit_code: 0,
      stdout: pinwheel + star,
      stderr: """
        pinwheel: strays at most 0.000, 8 segments (was 8)
        star: strays at most 0.000, 6 segments (was 6)
        2 glyphs normalized, 0 left unchanged

        """,
    }
  })
}
