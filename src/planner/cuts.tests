import ../helpers { seating }
import ../manuscript { Manuscript, Written, abrupt_ensemble }
import ../room { cheapest_cuts, seats_of, ticks_lost_between }

test "a note goes out of tune, or moves another, before it cuts a tail" {
  expect seating(1, ["ring 0 10 C4", "pad 12 5 E4+8"], keep: 0) == "0:60 0:64"
  expect seating(2, ["ring 0 10 C4", "ring 0 10 E4+2", "pad 12 5 G4+50"], keep: 0)
    == "1:60 1:64 0:67"
}

test "of channels that lose as much, a note takes the lowest" {
  expect seating(2, ["ring 0 10 C4", "ring 0 10 E4+30", "pad 12 5 G4+50"], keep: 0)
    == "0:60/12 1:64 0:67"
}

test "a note's own tail counts among those that are lost" {
  notes = ["lead 0 1 C4", "lead 0 1 E4+30", "ring 2 10 G4+50", "lead 15 9 C4", "lead 16 9 E4+30"]
  expect seating(2, notes, keep: 0) == "0:60 1:64 1:67/16 0:60 1:64"
}

test "an ordinary note goes elsewhere, or lives with the essential voices' silence" {
  notes = ["bell 0 10 C4", "ring 0 10 E4", "lead 12 5 G4+50"]
  expect seating(1, notes, keep: 0) == "0:60/12 0:64/12 0:67"

  crowded = ["bell 0 10 C4", "lead 0 5 F4+30", "ring 6 4 E4", "lead 8 20 C4", "lead 12 5 G4+50"]
  expect seating(2, crowded, keep: 0) == "0:60/12 1:65 1:64 1:60 0:67"
}

test "an ordinary note goes out of tune before it lets a silence that's already there cut it" {
  // The bell has to be cut, since the other channel's C4 is taken. The E4 is in tune with the bell.
  notes = ["bell 0 10 C4", "lead 0 30 C4+4", "ring 0 10 E4", "lead 12 5 G4+50"]
  expect seating(2, notes, keep: 0) == "0:60/12 1:60 1:64 0:67"
}

test "an ordinary note's silence can't catch an essential tail" {
  expect seating(1, ["bell 0 10 C4", "ring 0 10 E4-4", "lead 12 5 G4+4"], keep: 0) == "0:60 - 0:67"
}

test "a silence goes when an earlier one has cut the tail that it was for" {
  expect seating(1, ["ring 0 10 C4+50", "lead 18 5 G4"], keep: 0) == "0:60/18 0:67"
  expect seating(1, ["ring 0 10 C4+50", "pad 12 20 E4", "lead 18 5 G4"], keep: 0)
    == "0:60/12 0:64 0:67"
}

test "a tail rings on when the silence that caught it has lost its reason" {
  notes = ["ring 0 10 C4+8", "ring 12 2 D4+4", "lead 18 5 G4"]
  expect seating(1, notes, keep: 0) == "0:60/18 0:62/18 0:67"
  expect seating(1, notes + ["pad 12 2 E4-4"], keep: 0) == "0:60/12 0:62 0:64 0:67"
}

test "a note that's cut at its end needs no silence for what it would do after that" {
  expect seating(1, ["ring 0 10 C4", "ring 12 3 D4 swell 2:127 3:60", "lead 15 5 G4+50"], keep: 0)
    == "0:60/15 0:62/15 0:67"
}

test "a tail isn't cut for a step that's never heard, unless another channel loses as little" {
  notes = ["ring 0 2 C4", "bell 6 2 E4 swell 1:127 2:60", "lead 8 2 G4+50"]
  expect seating(1, notes, keep: 0) == "0:60/8 0:64/8 0:67"
  expect seating(2, notes + ["lead 8 2 A4+30"], keep: 0) == "1:60/8 0:64/8 1:67 0:69"
}

test "a tail isn't cut for a step that's never heard, even if it fades before that step" {
  notes = ["ring 0 2 C4+8", "ring 4 4 E4", "ring 4 1 D4-4", "bell 14 2 F4 swell 1:127 2:60"]
  expect seating(1, notes + ["lead 16 2 G4+50"], keep: 0) == "0:60/4 0:64/16 0:62 0:65/16 0:67"
}

test "a step that's never heard doesn't keep another note from moving away" {
  notes = [
    "pad 0 20 A4+12",
    "ring 0 2 C4",
    "pad 0 4 D4+4",
    "ring 2 4 E4 swell 3:127 4:60",
    "lead 6 2 G4+50",
  ]

  expect seating(2, notes, keep: 0) == "1:69 0:60/6 0:62 0:64/6 0:67"
  expect seating(2, notes + ["pad 3 1 F4-7"], keep: 0) == "1:69 0:60/6 1:62 0:64/6 0:65 0:67"
}

test "a dropped note is tried again once a later one has cut the tail in its way" {
  // The second note clashes with the first only from tick 10, when the third has both cut.
  expect seating(1, ["ring 0 10 C4 swell 9:127 10:60", "ring 0 10 D4", "pad 10 5 G4+50"], keep: 0)
    == "0:60/10 0:62/10 0:67"
}

test "a tail is heard whole again when the note that it was cut for moves away" {
  notes = [
    "ring 6 4 F4+4",
    "ring 12 6 G4+50",
    "lead 18 3 B4+30",
    "pad 19 7 D4-8",
    "ring 19 9 C4",
    "lead 26 9 C4+8",
    "lead 28 4 C4+30",
  ]

  expect seating(3, notes, keep: 0) == "1:65/19 2:67/19 0:71 1:62 2:60 0:60 1:60"
  expect seating(3, notes + ["pad 20 3 B4+50"], keep: 0)
    == "1:65 2:67/19 0:71 2:62 2:60 1:71 0:60 1:60"
}

test "a tail that was cut for a note that moves away rings on until the next that it clashes with" {
  notes = [
    "ring 3 5 A4+8",
    "ring 3 7 C4+50",
    "lead 12 6 C4",
    "pad 13 2 C4+30",
    "pad 13 6 G4+30",
    "lead 17 1 B4+4",
  ]

  expect seating(3, notes, keep: 0) == "1:69/13 2:60/13 0:60 1:60 2:67 1:71"
  expect seating(3, notes + ["pad 14 1 D4+50"], keep: 0)
    == "1:69/14 2:60/13 0:60 2:60 2:67 1:62 1:71"
}

// A dropped note is tried again among later notes and their silences. This puts each note in that
// place in turn, by seating all the others first.
fn expect_cheapest_cuts(drawn: Manuscript) {
  written = Manuscript { ..drawn, notes: drawn.notes.sorted_by(note => note.start) }
  notes = written.score().notes
  for index, note in written.notes {
    // An essential note is placed before any ordinary one.
    if note.is_essential and notes.any(other => not other.is_essential) { continue }

    var seats =
      seats_of(Manuscript { ..written, notes: written.notes[..index] + written.notes[index + 1..] })
    seats.insert(index, none)
    var planner = planner_with(written.synth(), notes, seats)
    if planner.try_seat(index) { continue }

    (least, _) = cheapest_cuts(written, note, seats) else continue
    expect planner.try_cutting(index)
    expect ticks_lost_between(written.notes, seats, planner.seats) <= least
  }
}

test "whichever note comes last is saved if cuts allow, by those that lose least" (seed: u32) {
  written = abrupt_ensemble(seed)
  expect_cheapest_cuts(written)
  expect_cheapest_cuts(Manuscript {
    ..written,
    notes: written.notes.map(note => Written { ..note, is_essential: true }),
  })
}
