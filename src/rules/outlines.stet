// Checks a rounded glyph's outlines, for flips, missing extrema, straying, new contacts and hops.
part of rules

import ../contacts { Contact }
import ../extrema
import ../loops { Totals }

fn extremum_fault(rounded: Figure, piece: Size) -> Fault? {
  claim (result is not none) == extrema.turns_back(rounded.pieces[piece].controls())

  if not extrema.turns_back(rounded.pieces[piece].controls()) { return none }
  Fault { reason: :turns_back, piece, at: rounded.pieces[piece].curve.at(0.5), pieces: [piece] }
}

fn Rules.direction_fault(self, rounded: Figure, contour: Size) -> Fault? {
  claim (result is none) == direction.is_kept(@directions[contour], rounded.direction(contour))

  if direction.is_kept(@directions[contour], rounded.direction(contour)) { return none }
  pieces = rounded.spans[contour].indexes()
  piece = pieces[0]
  Fault { reason: :loses_direction, piece, at: @original.pieces[piece].curve.a, pieces }
}

fn contact_fault(contact: Contact) -> Fault {
  meeting = contact.meetings[0]
  reason: Reason = if contact.crossing == 0 { :touches } else { :crosses }
  pieces = Set.of(
    contact.meetings.map(each => each.first) + contact.meetings.map(each => each.second)
  ).keys()
  Fault { reason, piece: meeting.first, at: meeting.at, other: meeting.second, pieces }
}

fn Rules.jump_fault(self, rounded: Figure, pair: Neighbors) -> Fault? {
  claim (result is not none) == pair.has_jumped(@original, rounded)

  if not pair.has_jumped(@original, rounded) { return none }
  var pieces = rounded.spans[pair.contour].indexes()
  piece = pieces[0]
  pieces.push(pair.wall_piece)
  Fault {
    reason: :jumps,
    piece,
    at: @original.pieces[piece].curve.a,
    other: pair.wall_piece,
    pieces,
  }
}

fn Rules.loop_fault(self, rounded: Figure, totals: Totals, own_loop: Loop) -> Fault? {
  claim (result is none)
    == (own_loop.keeps_direction(rounded, totals) and not own_loop.has_jumped(@original, rounded))

  is_kept = own_loop.keeps_direction(rounded, totals)
  if is_kept and not own_loop.has_jumped(@original, rounded) { return none }
  reason: Reason = if is_kept { :loop_jumps } else { :loop_loses_direction }
  fault_at(own_loop.pinch, @original, reason, :outlines)
}

// No loop that runs along this piece has a fault.
pub spec fn Rules.keeps_loops_along(self, rounded: Figure, piece: Size) -> Bool {
  rounded.pieces.get(piece) is some(found)
    and @loops.get(found.contour) is some(own)
    and every each in own {
      if each.pinch.spans(piece) {
        @loop_fault(rounded, Totals.of(rounded, found.contour), each) is none
      }
    }
}

// Lists the faults of a contour's loops that any of these pieces shape.
fn Rules.loop_faults(self, rounded: Figure, contour: Size, pieces: [Size]) -> List<Fault> {
  claim if result.is_empty() {
    every piece in pieces {
      if rounded.pieces.get(piece)?.contour == contour { @keeps_loops_along(rounded, piece) }
    }
  }

  if @loops[contour].is_empty() { return [] }
  own = pieces.filter(piece => rounded.pieces[piece].contour == contour)
  totals = Totals.of(rounded, contour)
  @loops[contour].filter_map(each => {
    if own.any(piece => each.pinch.spans(piece)) {
      @loop_fault(rounded, totals, each)
    } else {
      none
    }
  })
}

// Lists the faults of the outlines along these pieces, whose contacts are `found`.
fn Rules.outline_faults_along(
  self,
  rounded: Figure,
  found: [Contact],
  pieces: [Size],
) -> List<Fault> {
  spec passes = result.is_empty()
  claim if passes {
    every piece in pieces { extremum_fault(rounded, piece) is none }
  }

  claim if passes {
    every piece in pieces { @tolerance_fault(rounded, piece) is none }
  }

  claim if passes { @old_contacts.new_among(@original, found).is_empty() }

  claim if passes {
    every piece in pieces {
      @direction_fault(rounded, rounded.pieces[piece].contour) is none
    }
  }

  claim if passes {
    every pair in @neighbors {
      every piece in pieces {
        if rounded.pieces[piece].contour == pair.contour { @jump_fault(rounded, pair) is none }
      }
    }
  }

  claim if passes {
    every piece in pieces { @keeps_loops_along(rounded, piece) }
  }

  contours = contours_of(rounded, pieces)
  flips = contours.filter_map(contour => @direction_fault(rounded, contour))
  spoiled = contours.flat_map(contour => @loop_faults(rounded, contour, pieces))
  prove if spoiled.is_empty() {
    every contour in contours { @loop_faults(rounded, contour, pieces).is_empty() }
  }

  prove if spoiled.is_empty() {
    every piece in pieces { @keeps_loops_along(rounded, piece) }
  }

  turns = pieces.filter_map(piece => extremum_fault(rounded, piece))
  strays = pieces.filter_map(piece => @tolerance_fault(rounded, piece))
  fresh = @old_contacts.new_among(@original, found)
  jumps = @neighbors.filter_map(pair => {
    if contours.has(pair.contour) or contours.has(pair.wall) {
      @jump_fault(rounded, pair)
    } else {
      none
    }
  })

  flips + spoiled + turns + strays + fresh.map(contact => contact_fault(contact)) + jumps
}
