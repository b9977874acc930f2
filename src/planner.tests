import ./helpers { FewChannels, Sketch, seating, sketched, synth_of }

// A planner whose notes have these seats. It needs them in order of their starts.
fn planner_with(synth: Synth, notes: [Note], seats: [Seat?]) -> Planner {
  var timeline = Timeline(notes.map(note => note.start))
  for index, seat in seats {
    if seat is some(taken) { timeline.add(index, taken.until(notes[index])) }
  }

  Planner {
    synth,
    notes,
    has_cuttable_tail: true,
    seats: copy seats,
    tries_to_move: notes.map(_ => 0),
    last_seated: [0; max_channels],
    timeline,
  }
}

test "notes that are in tune together share, even with channels to spare" {
  expect seating(16, ["pad 0 9 C4+50", "pad 0 9 E4", "pad 0 9 G4-50", "pad 0 9 E4"])
    == "0:60 1:64 0:66 2:64"
}

test "notes compromise only once the channels have run out, with the nearest" {
  notes = ["pad 0 9 C4", "pad 0 9 E4+7", "pad 0 9 G4+4"]
  expect seating(3, notes) == "0:60 1:64 2:67"
  expect seating(2, notes) == "0:60 1:64 1:67"
}

test "notes that had channels to themselves close ranks, rather than have another dropped" {
  expect seating(2, ["pad 0 9 C4", "pad 0 9 E4+2", "pad 5 9 G4+50"]) == "1:60 1:64 0:67"
  expect seating(2, ["lead 0 9 C4", "lead 0 9 E4+2", "lead 5 9 G4+50"]) == "1:60 1:64 0:67"
}

test "essential notes don't close ranks for an ordinary one" {
  expect seating(2, ["lead 0 9 C4", "lead 0 9 E4+2", "pad 5 9 G4+50"]) == "0:60 1:64 -"
}

// The last note could have taken either channel, and left the other.
test "essential notes can shut another out though there's always a channel for each" {
  notes = ["lead 0 10 C4", "lead 5 15 D4+30", "pad 15 20 E4+60", "lead 30 10 C4"]
  expect seating(2, notes) == "0:60 1:62 - 0:60"
  expect not seating(2, notes.map(note => note.replace("lead", "pad")).map(note => note[..]))
    .has('-')
}

// The channel is 4 cents sharp, which would suit the third note.
test "an ordinary note has to fit each essential one, even where they meet in the middle" {
  expect seating(1, ["lead 0 9 C4", "lead 0 9 E4+8", "pad 0 9 G4+8"]) == "0:60 0:64 -"
  expect seating(1, ["lead 0 9 C4", "lead 0 9 E4+8", "pad 0 9 G4+4"]) == "0:60 0:64 0:67"
}

test "a note changes its key to let a slide join it" {
  expect seating(1, ["pad 0 9 C4", "pad 8 20 G4 slide 5:G4 20:B4"]) == "0:62 0:69"
}

test "if the notes in the way can't all move, none does" {
  notes = ["pad 0 9 C4", "pad 0 9 E4", "pad 0 9 E4+2", "pad 5 9 G4+50"]
  expect seating(2, notes) == "0:60 0:64 1:64 -"
}

test "a note tries to move only so many times" {
  // No move makes room for a swell, but the last note fits if the drone takes another key.
  for (swells, seat) in [(31, "0:69"), (32, "-")] {
    notes = ["pad 0 100 C4"]
      + List.filled_by(swells, start => "pad {start} 1 E4 swell 0:9")
      + ["pad 99 20 G4 slide 5:G4 20:B4"]
    expect seating(1, notes.map(note => note[..])).ends_with(seat)
  }
}

test "a cluster of every cent fits in sixteen channels" {
  notes = List.filled_by(100, cents => "pad 0 9 {12 + cents}.{(cents * 37 % 100).zero_pad(2)}")
  expect not seating(16, notes.map(note => note[..])).has('-')
}

test "a channel isn't free until its tail has faded" {
  expect seating(1, ["ring 0 10 C4", "pad 19 5 D4+30", "pad 20 5 D4+30"]) == "0:60 - 0:62"
}

test "an essential note is served before an ordinary one that started earlier" {
  expect seating(1, ["pad 0 100 C4", "lead 99 10 D4+30"]) == "- 0:62"
}

test "a slide that's wider than the bend is dropped" {
  expect seating(16, ["lead 0 9 C4 slide 9:C5"]) == "-"
}

test "essential notes get the seats that they'd get alone" (
  sketches: List<Sketch>,
  channel_count: FewChannels,
) {
  synth = synth_of(channel_count)
  notes = sketched(sketches, channel_count).score().notes
  var essential_seats = List<Seat?>()
  for index, seat in plan(synth, notes) {
    if notes[index].is_essential { essential_seats.push(seat) }
  }

  expect essential_seats == plan(synth, notes.filter(note => note.is_essential))
}

test "seated notes can all share, and no seat is left for a dropped one" (
  sketches: List<Sketch>,
  channel_count: FewChannels,
) {
  synth = synth_of(channel_count)
  notes = sketched(sketches, channel_count).score().notes
  seats = plan(synth, notes)
  for index in 0..notes.size {
    if seats[index] is some(seat) {
      expect is_accepted(synth, notes, seats, index, seat)
      continue
    }

    for channel in 0..channel_count {
      for key in synth.keys_for(notes[index]) {
        expect not is_accepted(synth, notes, seats, index, Seat { channel, key })
      }
    }
  }
}

// An essential note only has to fit among the other essential notes.
fn is_accepted(synth: Synth, notes: [Note], seats: [Seat?], index: Size, seat: Seat) -> Bool {
  for other, note in notes {
    taken = seats[other] else continue
    if other == index or taken.channel != seat.channel { continue }
    if notes[index].is_essential and not note.is_essential { continue }
    if synth.strain(notes[index], seat, note, taken) is none { return false }
  }

  true
}
