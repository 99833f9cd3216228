// Checks the regions that a rounded glyph's outlines bound, which can change with no new contact to
// show for it: contours can overlap, holes can fill a contour, and part of a loop can change sides.
part of rules

import ../holes

fn Rules.drawn(self) -> Survey { Survey { figure: @original, layout: @layout } }

fn Rules.overlap_fault(self, rounded: Figure, layout: Layout, pair: Pair) -> Fault? {
  claim (result is none) == (pair.new_overlap(@drawn(), Survey { figure: rounded, layout }) is none)

  spot = try pair.new_overlap(@drawn(), Survey { figure: rounded, layout })
  Fault {
    reason: :overlaps,
    piece: spot.piece,
    at: spot.at,
    other: rounded.nearest_piece(pair.partner_of(rounded.pieces[spot.piece].contour), spot.at),
    pieces: rounded.spans[pair.first].indexes() + rounded.spans[pair.second].indexes(),
    depth: :regions,
  }
}

fn Rules.filling_fault(self, rounded: Figure, layout: Layout, contour: Size) -> Fault? {
  claim (result is none)
    == (holes.new_filling(contour, @drawn(), Survey { figure: rounded, layout }) is none)

  filling = try holes.new_filling(contour, @drawn(), Survey { figure: rounded, layout })
  piece = @original.nearest_piece(contour, filling.at)
  edge = @original.pieces[piece].curve
  Fault {
    reason: :is_filled,
    piece,
    at: edge.at(edge.nearest(filling.at).t),
    pieces: ([contour] + filling.holes).flat_map(each => rounded.spans[each].indexes()),
    depth: :regions,
  }
}

fn Rules.spike_fault(self, rounded: Figure, layout: Layout, own_loop: Loop) -> Fault? {
  claim (result is not none) == own_loop.has_strayed(@drawn(), Survey { figure: rounded, layout })

  if not own_loop.has_strayed(@drawn(), Survey { figure: rounded, layout }) { return none }
  @fault_at(own_loop.pinch, :loop_jumps, :regions)
}

// The piece's contour isn't filled or overlapped, and no loop that begins on it has strayed.
pub spec fn Rules.keeps_regions_by(self, rounded: Figure, layout: Layout, piece: Size) -> Bool {
  rounded.pieces.get(piece) is some(found)
    and (if @meets_another.get(found.contour) == true {
      @filling_fault(rounded, layout, found.contour) is none
    })
    and (every pair in @pairs {
      if pair.first == found.contour { @overlap_fault(rounded, layout, pair) is none }
    })
    and @loops.get(found.contour) is some(own)
    and every each in own {
      if each.pinch.from.piece == piece { @spike_fault(rounded, layout, each) is none }
    }
}

fn Rules.spike_faults(
  self,
  rounded: Figure,
  layout: Layout,
  contour: Size,
  pieces: [Size],
) -> List<Fault> {
  claim if result.is_empty() {
    @loops.get(contour) is some(own) and every each in own {
      if pieces.has(each.pinch.from.piece) { @spike_fault(rounded, layout, each) is none }
    }
  }

  @loops[contour].filter_map(each => {
    if pieces.has(each.pinch.from.piece) or pieces.has(each.pinch.to.piece) {
      @spike_fault(rounded, layout, each)
    } else {
      none
    }
  })
}

// Lists the faults of the regions by these pieces.
fn Rules.region_faults(self, rounded: Figure, layout: Layout, pieces: [Size]) -> List<Fault> {
  claim if result.is_empty() {
    every piece in pieces { @keeps_regions_by(rounded, layout, piece) }
  }

  contours = contours_of(rounded, pieces)
  overlapping = @pairs.filter_map(pair => {
    if contours.has(pair.first) or contours.has(pair.second) {
      @overlap_fault(rounded, layout, pair)
    } else {
      none
    }
  })

  // A hole can't reach its contour's outline without a contact, and a new one is a fault already.
  filled = contours.filter_map(contour => {
    if @meets_another[contour] { @filling_fault(rounded, layout, contour) } else { none }
  })

  spikes = contours.flat_map(contour => @spike_faults(rounded, layout, contour, pieces))
  prove if spikes.is_empty() {
    every contour in contours { @spike_faults(rounded, layout, contour, pieces).is_empty() }
  }

  // Slivers that have landed on each other aren't also said to fill each other.
  alone = filled.filter(fault => not overlapping.any(other => other.pieces.has(fault.piece)))
  overlapping + alone + spikes
}
