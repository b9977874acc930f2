// The terms in which the planner's steps say what they do.
part of planner

// Whether every essential note has the seat, or the lack of one, that it had before.
spec fn keeps_essentials(notes: [Note], before: [Seat?], after: [Seat?]) -> Bool {
  before.size == notes.size
    and after.size == notes.size
    and every at in 0..notes.size { not notes[at].is_essential or after[at] == before[at] }
}

spec fn is_ordinary(notes: [Note], index: Int) -> Bool {
  0 <= index < notes.size and not notes[index].is_essential
}

spec fn moves_no_essential(notes: [Note], vacancy: Vacancy) -> Bool {
  every blocker in vacancy.blockers { is_ordinary(notes, blocker) }
}

// The same notes are seated, wherever that may be, and one more.
spec fn adds_only(before: [Seat?], after: [Seat?], index: Int) -> Bool {
  before.size == after.size and every at in 0..before.size {
    (after[at] is not none) == (at == index or before[at] is not none)
  }
}

// The note fits in the seat once the blockers, which are all seated, have left.
spec fn is_vacancy(
  synth: Synth,
  notes: [Note],
  seats: [Seat?],
  note: Note,
  vacancy: Vacancy,
) -> Bool {
  vacancy.seat.channel < synth.channel_count
    and synth.can_play(note, vacancy.seat.key)
    and vacancy.seat.cut is none
    and (every blocker in vacancy.blockers { blocker < seats.size and seats[blocker] is not none })
    and every at in 0..notes.size {
      if seat_beside(notes, seats, note, vacancy.seat.channel, at) is some(taken) {
        vacancy.blockers.has(at) or synth.can_share(note, vacancy.seat, notes[at], taken)
      }
    }
}

// Just the notes on this channel that sound at some tick of this one.
spec fn Planner.are_neighbors(self, note: Note, channel: Int, neighbors: [Placement]) -> Bool {
  (every neighbor in neighbors {
    seat_beside(@notes, @seats, note, channel, neighbor.index) == neighbor.seat
  })
    and every at in 0..@notes.size {
      seat_beside(@notes, @seats, note, channel, at) is none
        or any neighbor in neighbors { neighbor.index == at }
    }
}

// Just the notes on this channel that start before `until` and are still heard at `from`.
spec fn Planner.are_heard_on(
  self,
  channel: Int,
  from: Int,
  until: Int,
  heard: [Placement],
) -> Bool {
  (every one in heard {
    one.index < @notes.size
      and @seats[one.index] == one.seat
      and one.seat.channel == channel
      and @notes[one.index].start < until
      and from < one.seat.until(@notes[one.index])
  })
    and every at, note in @notes {
      if @seats[at] is some(seat)
          and seat.channel == channel
          and note.start < until
          and from < seat.until(note) {
        any one in heard { one.index == at }
      }
    }
}

// Each is heard at some tick of this note.
spec fn Planner.are_beside(self, note: Note, neighbors: [Placement]) -> Bool {
  every neighbor in neighbors {
    neighbor.index < @notes.size
      and @notes[neighbor.index].start < note.faded_at()
      and note.start < neighbor.seat.until(@notes[neighbor.index])
  }
}

// On this key, the note can share with none of them.
spec fn Planner.is_apart(self, note: Note, key: Key, neighbors: [Placement]) -> Bool {
  every neighbor in neighbors {
    seat = Seat { channel: neighbor.seat.channel, key }
    neighbor.index < @notes.size
      and not @synth.can_share(note, seat, @notes[neighbor.index], neighbor.seat)
  }
}

// No ordinary note is seated while the essential ones are being served.
spec fn Planner.is_turn_of(self, is_essential: Bool) -> Bool {
  not is_essential or every at in 0..@notes.size { @notes[at].is_essential or @seats[at] is none }
}

// The best seat so far, which has this strain, is as good as `seat` requires it to be.
spec fn Planner.is_matched(self, note: Note, seat: Seat, best: Seat?, strain: Int) -> Bool {
  (best is not none
      or not (@is_turn_of(note.is_essential) and has_room(@synth, @notes, @seats, note, seat)))
    and (strain == 0 or not is_free(@synth, @notes, @seats, note, seat))
}

spec fn are_notes(notes: [Note], neighbors: [Placement]) -> Bool {
  every neighbor in neighbors { neighbor.index < notes.size }
}

// They're just the essential notes that have no seat, or just the ordinary ones, in order.
spec fn Planner.are_dropped(self, dropped: [Size], is_essential: Bool) -> Bool {
  are_rising(dropped)
    and (every index in dropped {
      index < @notes.size and @notes[index].is_essential == is_essential and @seats[index] is none
    })
    and every at in 0..@notes.size {
      if @notes[at].is_essential == is_essential and @seats[at] is none { dropped.has(at) }
    }
}

// The same notes are seated, wherever that may be.
spec fn keeps_seated(before: [Seat?], after: [Seat?]) -> Bool {
  before.size == after.size
    and every at in 0..before.size { (after[at] is none) == (before[at] is none) }
}

spec fn are_rising(indexes: [Size]) -> Bool {
  every late in 0..indexes.size {
    every early in 0..late { indexes[early] < indexes[late] }
  }
}

// The same seat, after a silence on this channel at this tick.
spec fn silenced(note: Note, seat: Seat, channel: Channel, tick: Tick) -> Seat {
  if seat.channel == channel and note.start < tick < seat.until(note) {
    Seat { ..seat, cut: tick }
  } else {
    seat
  }
}

proof fn silence_keeps_playable(
  synth: Synth,
  notes: [Note],
  before: [Seat?],
  after: [Seat?],
  channel: Channel,
  tick: Tick,
) {
  require is_playable(synth, notes, before), after.size == notes.size
  require every at, note in notes {
    if before[at] is some(seat) {
      after[at] is some(cut)
        and cut == silenced(note, seat, channel, tick)
        and cut.has_valid_cut(note)
    } else {
      after[at] is none
    }
  }

  claim is_playable(synth, notes, after)

  prove every index in 0..notes.size {
    every at in 0..notes.size {
      if after[index] is some(seat)
          and at != index
          and seat_beside(notes, after, notes[index], seat.channel, at) is some(taken) {
        synth.can_share(notes[index], seat, notes[at], taken)
      }
    }
  } by {
    if before[index] is some(a_seat) and before[at] is some(b_seat) {
      silence_keeps_sharing(synth, notes[index], a_seat, notes[at], b_seat, channel, tick)
    }
  }
}

proof fn silence_keeps_sharing(
  synth: Synth,
  a: Note,
  a_seat: Seat,
  b: Note,
  b_seat: Seat,
  channel: Channel,
  tick: Tick,
) {
  claim if a_seat.channel == b_seat.channel and synth.can_share(a, a_seat, b, b_seat) {
    synth.can_share(a, silenced(a, a_seat, channel, tick), b, silenced(b, b_seat, channel, tick))
  }
}
