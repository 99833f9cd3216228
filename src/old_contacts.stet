// Remembers where a glyph's contours met before rounding, to tell old contacts from new ones.
import ./contacts { Contact, Meeting }
import ./curve { Vector }
import ./deviation { Goal }
import ./figure { Figure }

// Strands that cross at a shallow angle move their crossing a long way when they're rounded. It's
// still the same crossing if the original strands were within this many units all along that way.
const corridor = 2.0

// A contact may also slide this many pieces along each strand.
const max_slide = 2

// Crossings that were drawn within this many units of each other are at one point.
const crowding = 0.01

// An original contact, at one of its meetings.
data OldMeeting { id: Size, crossing: Int, at: Vector }

// Each meeting is listed under its two pieces, in both orders.
pub type OldContacts { by_pieces: Map<(Size, Size), List<OldMeeting>> }

// Takes all the contacts of the original.
pub fn OldContacts.of(earlier: [Contact]) -> OldContacts {
  var by_pieces = Map<(Size, Size), List<OldMeeting>>()
  for id, found in earlier {
    for contact in [found, found.mirrored()] {
      for meeting in contact.meetings {
        old_meeting = OldMeeting { id, crossing: contact.crossing, at: meeting.at }
        by_pieces.get_or_insert((meeting.first, meeting.second), []).push(old_meeting)
      }
    }
  }

  OldContacts { by_pieces }
}

// An old meeting that a new one may have come from, and how many pieces away it is on each strand.
data Candidate { old_meeting: OldMeeting, meeting: Meeting, first_offset: Int, second_offset: Int }

fn Candidate.slide(self) -> Int { @first_offset.abs() + @second_offset.abs() }

fn OldContacts.candidates(self, original: Figure, meetings: [Meeting]) -> List<Candidate> {
  var found = List<Candidate>()
  for meeting in meetings {
    for first_offset in -max_slide..=max_slide {
      for second_offset in -max_slide..=max_slide {
        first = original.along(meeting.first, first_offset)
        second = original.along(meeting.second, second_offset)
        listed = @by_pieces.get((first, second)) else continue
        for old_meeting in listed {
          found.push(Candidate { old_meeting, meeting, first_offset, second_offset })
        }
      }
    }
  }

  found.sorted_by(candidate => candidate.old_meeting.at.distance(candidate.meeting.at))
}

fn strand(figure: Figure, piece: Size, offset: Int) -> List<Size> {
  List.filled_by(offset.abs() + 1, i => figure.along(piece, i * offset.sign()))
}

// The same candidate, with its strands in the other order.
fn Candidate.mirrored(self) -> Candidate {
  Candidate {
    old_meeting: OldMeeting { ..@old_meeting, crossing: -@old_meeting.crossing },
    meeting: @meeting.mirrored(),
    first_offset: @second_offset,
    second_offset: @first_offset,
  }
}

// Both strands are walked, since one can make a long detour while the other stays near its ends.
fn Candidate.is_same_place(self, original: Figure) -> Bool {
  @stays_in_corridor(original) and @mirrored().stays_in_corridor(original)
}

// Walks the first strand of the original from the new place to the old, watching the second.
fn Candidate.stays_in_corridor(self, original: Figure) -> Bool {
  first = strand(original, @meeting.first, @first_offset)
  second = strand(original, @meeting.second, @second_offset)
  if first.any(piece => second.has(piece)) { return false }

  targets = second.map(piece => original.pieces[piece].curve)
  start = original.pieces[@meeting.first].curve.nearest(@meeting.at).t

  // A contact that has hardly moved needs no walk.
  if @meeting.at.distance(@old_meeting.at) <= corridor {
    point = original.pieces[@meeting.first].curve.at(start)
    return targets.any(target => target.nearest(point).distance <= corridor)
  }

  (entry, exit) = if @first_offset > 0 { (0.0, 1.0) } else { (1.0, 0.0) }
  for i, piece in first {
    curve = original.pieces[piece].curve
    from = if i == 0 { start } else { entry }
    to = if i == first.size - 1 { curve.nearest(@old_meeting.at).t } else { exit }
    goal = Goal { enough: corridor, slack: F64.infinity() }
    if deviation.farthest(curve.part(from, to), targets, goal).distance > corridor { return false }
  }

  true
}

fn OldContacts.accounts_for(self, original: Figure, meeting: Meeting) -> Bool {
  @candidates(original, [meeting]).any(candidate => candidate.is_same_place(original))
}

// Returns the nearest old crossing that this one may be. Where several were drawn at one point,
// distance can't tell them apart, so it's the one between the same pieces, or the nearest to those.
fn OldContacts.source_of(self, original: Figure, contact: Contact, taken: Set<Size>) -> Candidate? {
  var source: Candidate? = none
  for candidate in @candidates(original, contact.meetings) {
    old_meeting = candidate.old_meeting
    if old_meeting.crossing != contact.crossing or taken.has(old_meeting.id) { continue }
    if source is some(nearer) {
      is_crowded = old_meeting.at.distance(nearer.old_meeting.at) <= crowding
      if not is_crowded or candidate.slide() >= nearer.slide() { continue }
    }

    if candidate.is_same_place(original) { source = candidate }
  }

  source
}

// Returns the contacts of a rounded glyph that the original didn't have. Any old contact may become
// a touch, but a crossing needs an old crossing of its own that runs the same way. If a contact has
// spread farther than it may slide, the part that's too far is a new touch.
pub fn OldContacts.new_among(self, original: Figure, found: [Contact]) -> List<Contact> {
  var taken = Set<Size>(), fresh = List<Contact>()
  for contact in found {
    if contact.crossing != 0 {
      source = @source_of(original, contact, taken) else {
        fresh.push(contact)
        continue
      }

      taken.add(source.old_meeting.id)
    }

    meetings = contact.meetings.filter(meeting => not @accounts_for(original, meeting))
    if not meetings.is_empty() { fresh.push(Contact { crossing: 0, meetings }) }
  }

  fresh
}
