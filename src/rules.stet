// Compares a rounded glyph with its original, and lists each place where it breaks a rule.
//
// This file has what's remembered of the original, and the order of the checks. Each kind of check
// is in a part of its own.
part rules/tolerance, rules/outlines, rules/regions

import ./abutting { Pair }
import ./contacts
import ./direction { Direction }
import ./faults { Depth, Fault, Reason }
import ./figure { Figure }
import ./font_units { Distance, in_units }
import ./loops { Loop }
import ./nesting { Neighbors }
import ./old_contacts { OldContacts }
import ./outline { Contour }
import ./parts { Layout, Survey }
import ./pinches { Pinch }

pub type Rules {
  pub readonly original: Figure,
  directions: List<Direction>,
  loops: List<List<Loop>>,  // For each contour.
  old_contacts: OldContacts,
  neighbors: List<Neighbors>,
  layout: Layout,
  meets_another: List<Bool>,  // For each contour.
  pairs: List<Pair>,          // The contours that meet.
  pub readonly tolerance: Distance,
  pub readonly gap: Distance,  // Unless it's 0, an original piece may hold a near extremum.
}
  claim @directions.size == @original.spans.size
  claim every pair in @neighbors { pair.contour < @original.spans.size }

// `drawn` is the contours as they were read, and `original` has their extrema added.
pub fn Rules.new(
  take original: Figure,
  drawn: [Contour],
  tolerance: Distance,
  gap: Distance,
) -> Rules {
  require drawn.size == original.spans.size

  directions = drawn.map(contour => direction.of(contour))
  found = contacts.find(original, original.indexes())
  hop = 2.0 * in_units(tolerance)
  own_loops = loops.by_contour(original, pinches.among(found, original, drawn), directions, hop)
  neighbors = nesting.neighbors(original, hop)
  pairs = abutting.pairs(original, found, directions)
  layout = Layout.of(original, found)
  var meets_another = List.filled(original.spans.size, false)
  for pair in pairs {
    (meets_another[pair.first], meets_another[pair.second]) = (true, true)
  }

  Rules {
    original,
    directions,
    loops: own_loops,
    old_contacts: OldContacts.of(found),
    neighbors,
    layout,
    meets_another,
    pairs,
    tolerance,
    gap,
  }
}

pub fn Rules.loop_count(self) -> Int { @loops.sum(own => own.size) }

// Lists the faults that involve these pieces, which are in rising order. They're those of the
// outlines, or if there are none and the depth allows, those of the regions.
pub fn Rules.faults_along(self, rounded: Figure, pieces: [Size], depth: Depth) -> List<Fault> {
  spec met = contacts.find(rounded, pieces)
  claim if result.is_empty() { @outline_faults_along(rounded, met, pieces).is_empty() }
  claim if result.is_empty() and depth == :regions {
    @region_faults_along(Survey { figure: rounded, layout: Layout.of(rounded, met) }, pieces)
      .is_empty()
  }

  found = contacts.find(rounded, pieces)
  faults = @outline_faults_along(rounded, found, pieces)
  if depth == :outlines or not faults.is_empty() { return faults }
  @region_faults_along(Survey { figure: rounded, layout: Layout.of(rounded, found) }, pieces)
}

// Lists the faults along every piece, at full depth.
pub fn Rules.all_faults(self, rounded: Figure) -> List<Fault> {
  require rounded.spans.size == @original.spans.size

  // A figure only passes if each contour, loop, piece and pair of neighbors has passed its rules.
  spec passes = result.is_empty()
  spec met = contacts.find(rounded, rounded.indexes())
  claim if passes {
    every piece in 0..rounded.pieces.size { extremum_fault(rounded, piece) is none }
  }

  claim if passes {
    every piece in 0..rounded.pieces.size { @tolerance_fault(rounded, piece) is none }
  }

  claim if passes { @old_contacts.new_among(@original, met).is_empty() }

  claim if passes {
    every contour in 0..rounded.spans.size { @direction_fault(rounded, contour) is none }
  }

  claim if passes {
    every pair in @neighbors { @jump_fault(rounded, pair) is none }
  }

  claim if passes {
    every piece in 0..rounded.pieces.size { @keeps_loops_along(rounded, piece) }
  }

  claim if passes {
    every piece in 0..rounded.pieces.size {
      @keeps_regions_by(Survey { figure: rounded, layout: Layout.of(rounded, met) }, piece)
    }
  }

  pieces = rounded.indexes()
  prove every piece in 0..rounded.pieces.size { pieces[piece] == piece }
  prove every contour, span in rounded.spans {
    pieces[span.first] == span.first and rounded.pieces[span.first].contour == contour
  }

  @faults_along(rounded, pieces, :regions)
}

fn fault_at(pinch: Pinch, original: Figure, reason: Reason, depth: Depth) -> Fault {
  pieces = pinch.pieces(original)
  Fault { reason, piece: pieces[0], at: pinch.from.at(original), pieces, pinch, depth }
}

// Returns the contours that these pieces belong to, which are in rising order.
fn contours_of(figure: Figure, pieces: [Size]) -> List<Size> {
  claim every piece in pieces { result.has(figure.pieces[piece].contour) }

  var contours = pieces.map(piece => figure.pieces[piece].contour)
  contours.dedup()
  contours
}
