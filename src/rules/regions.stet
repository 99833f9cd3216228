// Checks the regions that a rounded glyph's outlines bound, which can change with no new contact to
// show for it: contours can overlap, holes can fill a contour, and part of a loop can change sides.
part of rules

import ../holes

fn Rules.original_survey(self) -> Survey { Survey { figure: @original, layout: @layout } }

fn overlap_fault(pair: Pair, before: Survey, after: Survey) -> Fault? {
  claim (result is none) == (pair.new_overlap(before, after) is none)

  spot = try pair.new_overlap(before, after)
  rounded = after.figure
  Fault {
    reason: :overlaps,
    piece: spot.piece,
    at: spot.at,
    other: rounded.nearest_piece(pair.partner_of(rounded.pieces[spot.piece].contour), spot.at),
    pieces: rounded.spans[pair.first].indexes() + rounded.spans[pair.second].indexes(),
    depth: :regions,
  }
}

fn filling_fault(contour: Size, before: Survey, after: Survey) -> Fault? {
  claim (result is none) == (holes.new_filling(contour, before, after) is none)

  filling = try holes.new_filling(contour, before, after)
  piece = before.figure.nearest_piece(contour, filling.at)
  edge = before.figure.pieces[piece].curve
  Fault {
    reason: :is_filled,
    piece,
    at: edge.at(edge.nearest(filling.at).t),
    pieces: ([contour] + filling.holes).flat_map(each => after.figure.spans[each].indexes()),
    depth: :regions,
  }
}

fn side_or_overlap_fault(own_loop: Loop, before: Survey, after: Survey) -> Fault? {
  claim (result is not none) == own_loop.gains_side_or_overlap(before, after)

  if not own_loop.gains_side_or_overlap(before, after) { return none }
  fault_at(own_loop.pinch, before.figure, :loop_jumps, :regions)
}

// The piece's contour isn't filled or overlapped, and no loop that begins on the piece has changed
// sides or come to overlap the rest.
pub spec fn Rules.keeps_regions_by(self, after: Survey, piece: Size) -> Bool {
  before = @original_survey()
  after.figure.pieces.get(piece) is some(found)
    and (if @meets_another.get(found.contour) == true {
      filling_fault(found.contour, before, after) is none
    })
    and (every pair in @pairs {
      if pair.first == found.contour { overlap_fault(pair, before, after) is none }
    })
    and @loops.get(found.contour) is some(own)
    and every each in own {
      if each.pinch.from.piece == piece { side_or_overlap_fault(each, before, after) is none }
    }
}

// Lists the faults of those of a contour's loops that begin or end on these pieces.
fn side_or_overlap_faults(
  own: [Loop],
  before: Survey,
  after: Survey,
  pieces: [Size],
) -> List<Fault> {
  claim if result.is_empty() {
    every each in own {
      if pieces.has(each.pinch.from.piece) { side_or_overlap_fault(each, before, after) is none }
    }
  }

  own.filter_map(each => {
    if pieces.has(each.pinch.from.piece) or pieces.has(each.pinch.to.piece) {
      side_or_overlap_fault(each, before, after)
    } else {
      none
    }
  })
}

// Lists the faults of the regions along these pieces.
fn Rules.region_faults_along(self, after: Survey, pieces: [Size]) -> List<Fault> {
  claim if result.is_empty() {
    every piece in pieces { @keeps_regions_by(after, piece) }
  }

  before = @original_survey()
  contours = contours_of(after.figure, pieces)
  overlapping = @pairs.filter_map(pair => {
    if contours.has(pair.first) or contours.has(pair.second) {
      overlap_fault(pair, before, after)
    } else {
      none
    }
  })

  // A hole can't reach its contour's outline without a contact, and a new one is a fault already.
  filled = contours.filter_map(contour => {
    if @meets_another[contour] { filling_fault(contour, before, after) } else { none }
  })

  of_loops =
    contours.flat_map(contour => side_or_overlap_faults(@loops[contour], before, after, pieces))
  prove if of_loops.is_empty() {
    every contour in contours {
      side_or_overlap_faults(@loops[contour], before, after, pieces).is_empty()
    }
  }

  // Slivers that have landed on each other aren't also said to fill each other.
  alone = filled.filter(fault => not overlapping.any(other => other.pieces.has(fault.piece)))
  overlapping + alone + of_loops
}
