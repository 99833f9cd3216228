// The ways in which a rounded glyph can break a rule, and where it does.
import ./curve { Vector }
import ./font_units { Distance }
import ./joins { Angle }
import ./pinches { Pinch }

pub type Reason =
  | loses_direction
  | turns_back
  | too_far(Distance)
  | crosses
  | touches
  | jumps
  | overlaps
  | is_filled
  | loop_loses_direction
  | loop_jumps
  | kinks(Angle)

// How closely a figure is checked. Its regions are only looked at once its outlines have no fault,
// so they never steer the search for those.
pub type Depth = outlines | regions

pub data Fault {
  reason: Reason,
  piece: Size,  // Where it is, for the report.
  at: Vector,
  other: Size? = none,   // The piece that it runs into.
  pieces: List<Size>,    // All the pieces that take part.
  pinch: Pinch? = none,  // Where its loop is joined, if it's a loop's fault.
  depth: Depth = :outlines,
}
