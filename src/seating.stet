// What has to be true of the seats that notes are given. These are only for claims.
import ./score { Note }
import ./synth { Seat, Synth }

// The seat of the note at `at`, if it's on this channel and is heard at some tick of `note`.
pub spec fn seat_beside(notes: [Note], seats: [Seat?], note: Note, channel: Int, at: Int) -> Seat? {
  if 0 <= at < min(notes.size, seats.size)
      and seats[at] is some(seat)
      and seat.channel == channel
      and notes[at].start < note.faded_at()
      and note.start < seat.until(notes[at]) {
    seat
  } else {
    none
  }
}

// The note at `index` can be played in this seat, and can share it with each other note there.
pub spec fn fits(synth: Synth, notes: [Note], seats: [Seat?], index: Int, seat: Seat) -> Bool {
  0 <= index < notes.size
    and seat.channel < synth.channel_count
    and synth.can_play(notes[index], seat.key)
    and seat.has_valid_cut(notes[index])
    and every at in 0..notes.size {
      if at != index and seat_beside(notes, seats, notes[index], seat.channel, at) is some(taken) {
        synth.can_share(notes[index], seat, notes[at], taken)
      }
    }
}

pub spec fn is_playable(synth: Synth, notes: [Note], seats: [Seat?]) -> Bool {
  seats.size == notes.size and every index in 0..notes.size {
    if seats[index] is some(seat) { fits(synth, notes, seats, index, seat) }
  }
}

// The note would fit in this seat, uncut. An ordinary note doesn't count as in an essential one's
// way.
pub spec fn has_room(synth: Synth, notes: [Note], seats: [Seat?], note: Note, seat: Seat) -> Bool {
  seat.channel < synth.channel_count
    and seat.cut is none
    and synth.is_near(note, seat.key)
    and every at in 0..notes.size {
      if seat_beside(notes, seats, note, seat.channel, at) is some(taken)
          and (notes[at].is_essential or not note.is_essential) {
        synth.has_room_for(note, seat, notes[at], taken)
      }
    }
}

pub spec fn has_no_room(synth: Synth, notes: [Note], seats: [Seat?], note: Note) -> Bool {
  every seat: Seat { not has_room(synth, notes, seats, note, seat) }
}

// The seat's key reaches the note's slide, and its channel is silent for all of the note's life.
pub spec fn is_free(synth: Synth, notes: [Note], seats: [Seat?], note: Note, seat: Seat) -> Bool {
  seat.channel < synth.channel_count
    and seat.cut is none
    and synth.is_near(note, seat.key)
    and every at in 0..notes.size { seat_beside(notes, seats, note, seat.channel, at) is none }
}

pub spec fn has_free_seat(synth: Synth, notes: [Note], seats: [Seat?], note: Note) -> Bool {
  any seat: Seat { is_free(synth, notes, seats, note, seat) }
}

// In this seat, the note would be in tune with each one that's there.
pub spec fn is_in_tune(
  synth: Synth,
  notes: [Note],
  seats: [Seat?],
  note: Note,
  seat: Seat,
) -> Bool {
  every at in 0..notes.size {
    if seat_beside(notes, seats, note, seat.channel, at) is some(taken) {
      synth.are_in_tune(note, seat, notes[at], taken)
    }
  }
}
