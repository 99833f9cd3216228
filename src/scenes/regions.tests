// Runs the command on slivers that could overlap, and frames that could be filled.
import server/scenarios { run_command }
import ./tool { glyph_text, left_unchanged, with_tool }

const lower_sliver = "move 0 0; line 200 0; line 400 0.6; close"

test "slivers that would land on each other are left unchanged" with scenarios {
  (upper, line) = each(("line 200 0.4; line 400 1.4", 7), ("line 400 1.4; line 200 0.4", 9))
  input = glyph_text("slivers", "{lower_sliver}; move 0 0; {upper}; close")
  with_tool(() => {
    expect run_command("- --reach 0", input: input) == left_unchanged(
      input,
      "line 3, near (100, 0): contour 1 would overlap contour 2 (line {line})",
    )
  })
}

test "nearby points keep slivers side by side" with scenarios {
  input = glyph_text("slivers", "{lower_sliver}; move 0 0; line 200 0.4; line 400 1.4; close")
  with_tool(() => {
    ran = run_command("-", input: input)
    expect ran.exit_code == 0
    expect ran.stdout == glyph_text(
      "slivers",
      "move 0 -1; line 200 -1; line 400 1; close; move 0 0; line 200 0; line 400 1; close",
    )
  })
}

const square = "move 0 0; line 300 0; line 300 300; line 0 300; close"
const frame = "{square}; move 0 0; line 0.4 299.6; line 299.6 299.6; line 299.6 0.4; close"

test "a frame whose holes would fill it is left unchanged" with scenarios {
  input = glyph_text(
    "frame",
    each(
      frame,
      "{frame}; move 400 0; line 450 0; line 450 50; close",
      "{square}; move 0 0; line 0.4 299.6; line 299.6 299.7; close; move 0 0; line 299.7 299.6; line 299.6 0.4; close",
    ),
  )
  with_tool(() => {
    ran = run_command("- --reach 0", input: input)
    expect ran.exit_code == 1 and ran.stdout == input
    expect ran.stderr.lines()[1].ends_with("contour 1 would be filled by its holes")
    expect ran.stderr.lines()[2..] == ["0 glyphs normalized, 1 left unchanged"]
  })
}

test "an island may not come to fill the hole that it's in" with scenarios {
  outer = "move 0 0; line 400 0; line 400 400; line 0 400; close"
  hole = "move 50 50; line 50 350; line 350 350; line 350 50; close"
  island = "move 50 50; line 349.6 50.4; line 349.6 349.6; line 50.4 349.6; close"
  input = glyph_text("island", "{outer}; {hole}; {island}")
  with_tool(() => {
    expect run_command("- --reach 0", input: input)
      == left_unchanged(input, "line 8, near (50, 200): contour 2 would be filled by its holes")
  })
}

test "nearby points keep some of a frame's ink, or the report says where it was" with scenarios {
  input = glyph_text("frame", frame)
  with_tool(() => {
    ran = run_command("-", input: input)
    expect ran.exit_code == 0
    expect ran.stdout
      == glyph_text("frame", "{square}; move 0 0; line 1 300; line 300 300; line 300 0; close")
    expect run_command("- -t 0.59", input: input).stderr.lines()[1]
      == "  line 3, near (150, 0): contour 1 would be filled by its holes"
  })
}

test "a frame's hairlines may close up if it keeps some ink" with scenarios {
  input =
    glyph_text("dart", "{square}; move 0 0; line 0.4 299.6; line 200 200; line 299.6 0.4; close")
  with_tool(() => {
    ran = run_command("-", input: input)
    expect ran.exit_code == 0 and ran.stdout == input.replace("0.4", "0").replace("299.6", "300")
  })
}
