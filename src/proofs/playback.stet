// Why the seats that were planned can always be played.
part of playback

// They're the demands of just those notes before `done` that are on the channel.
spec fn Demands.are_from(self, notes: [Note], seats: [Seat?], channel: Int, done: Int) -> Bool {
  0 <= done <= min(notes.size, seats.size)
    and (every demand in @bends {
      any at in 0..done {
        seats[at] is some(seat)
          and seat.channel == channel
          and identical(demand, bend_demand(notes[at], seat.key))
      }
    })
    and every demand in @volumes {
      any at in 0..done {
        seats[at] is some(seat)
          and seat.channel == channel
          and identical(demand, volume_demand(notes[at]))
      }
    }
}

proof fn channel_can_share(synth: Synth, notes: [Note], seats: [Seat?], channel: Int) {
  require is_playable(synth, notes, seats)
  claim every a in 0..notes.size {
    every b in 0..notes.size {
      if seats[a] is some(a_seat)
          and seats[b] is some(b_seat)
          and a_seat.channel == channel
          and b_seat.channel == channel {
        synth.reconciles(notes[a], a_seat.key, notes[b], b_seat.key)
      }
    }
  } by {
    if seats[a] is some(a_seat) and seats[b] is some(b_seat) {
      if a == b {
        suits_itself(synth, notes[a], a_seat.key)
      } else if a_seat.channel == b_seat.channel and notes[b].overlaps(notes[a]) {
        prove key_beside(notes, seats, notes[a], a_seat.channel, b) == b_seat.key
        prove synth.can_share(notes[a], a_seat.key, notes[b], b_seat.key)
      }
    }
  }
}

proof fn suits_itself(synth: Synth, note: Note, key: Key) {
  require synth.can_play(note, key)
  claim synth.reconciles(note, key, note, key)

  volume_is_in_range(note)
}
