// Tells the designer what happened to each glyph.
import ./curve { Vector }
import ./glyph_file { Glyph }
import ./normalizer { Obstacle, Origin, Outcome }
import ./outline { Contour }

fn segment_count(contours: [Contour]) -> Int { contours.sum(contour => contour.segments.size) }

fn line_of(glyph: Glyph, origin: Origin) -> Int {
  glyph.segment_lines[origin.contour][origin.segment]
}

fn position_text(at: Vector) -> Text {
  // Adding zero turns -0 into 0.
  "({at.x.round_to(1) + 0.0}, {at.y.round_to(1) + 0.0})"
}

fn other_text(glyph: Glyph, obstacle: Obstacle) -> Text {
  other = obstacle.other else panic("this kind of obstacle involves two segments")
  name: Text = if other.contour == obstacle.origin.contour {
    "itself"
  } else {
    "contour {other.contour + 1}"
  }

  "{name} (line {line_of(glyph, other)})"
}

fn place_line(glyph: Glyph, origin: Origin, at: Vector, problem: Str) -> Text {
  place = "line {line_of(glyph, origin)}, near {position_text(at)}"
  "  {place}: contour {origin.contour + 1} {problem}"
}

fn obstacle_line(glyph: Glyph, obstacle: Obstacle) -> Text {
  problem: Text = match obstacle.reason {
    :loses_direction => "would flip or flatten"
    :loop_loses_direction => "has a loop that would flip or flatten"
    :loop_jumps => "has a loop that would jump to the other side of the rest"
    :turns_back => "would have an extremum with no point on it"
    :too_far(distance) => "would exceed the tolerance, straying up to {distance}"
    :crosses => "would cross {other_text(glyph, obstacle)}"
    :jumps => "would jump to the other side of {other_text(glyph, obstacle)}"
    :overlaps => "would overlap {other_text(glyph, obstacle)}"
    :is_filled => "would be filled by its holes"
    :touches => "would touch {other_text(glyph, obstacle)}"
    :kinks(bend) => "would kink by {bend} degrees"
  }

  place_line(glyph, obstacle.origin, obstacle.at, problem)
}

pub fn glyph_lines(glyph: Glyph, outcome: Outcome) -> List<Text> {
  match outcome {
    :normalized(done) => {
      segments = segment_count(done.contours).with_noun("segment", "segments")
      before = segment_count(glyph.contours).with_commas()
      heading = "{glyph.name}: strays at most {done.deviation}, {segments} (was {before})"
      notes: List<Text> = if done.ignores_gap { ["  normalized without --gap"] } else { [] }
      bends = done.bends else return [heading] + notes
      ["{heading}, kinks at most {bends.largest} degrees"] + notes + bends.kinks.map(kink => {
        place_line(glyph, kink.origin, kink.at, "kinks by {kink.bend} degrees")
      })
    }
    :refused(obstacles) => {
      var lines: List<Text> = ["{glyph.name}: left unchanged"]

      // Two pieces of one segment have the same thing to say about the extremum between them.
      for obstacle in obstacles { lines.push_unique(obstacle_line(glyph, obstacle)) }
      lines
    }
  }
}

pub fn summary(outcomes: [Outcome], counts_kinks: Bool = false) -> Text {
  refused = outcomes.count(outcome => outcome is :refused(_))
  glyphs = (outcomes.size - refused).with_noun("glyph", "glyphs")
  kinked = outcomes.count(outcome => outcome.has_kinks())
  aside: Text = if counts_kinks { " ({kinked.with_commas()} with kinks)" } else { "" }
  "{glyphs} normalized{aside}, {refused.with_commas()} left unchanged"
}
