// Helpers for the tests that run the real main on a simulated machine.
import server/scenarios { CommandResult }
import ../main

// Lays out a glyph as the program would. It takes the same commands as `draw`.
pub fn glyph_text(name: Str, commands: Str) -> Text {
  "glyph {name}\n  {commands.replace("; ", "\n  ")}\n"
}

// The result for an input of one glyph, which is refused with this complaint.
pub fn left_unchanged(input: Str, complaint: Str) -> CommandResult {
  name = input.lines()[0].trim_prefix("glyph ")
  CommandResult {
    exit_code: 1,
    stdout: input,
    stderr: "{name}: left unchanged\n  {complaint}\n0 glyphs normalized, 1 left unchanged\n",
  }
}

pub const triangle = glyph_text("a", "move 0 0; line 10 0; line 0 10; close")

pub fn with_tool(scene: fn()) {
  scenarios.run(main.main, autostart: false, files: [("in", triangle), ("old", "# old\n")], scene)
}
