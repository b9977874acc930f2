// Why the seats that were planned can always be played.
part of playback

// They're the demands of just those notes before `done` that are on the channel.
spec fn Demands.are_from(self, notes: [Note], seats: [Seat?], channel: Int, done: Int) -> Bool {
  0 <= done <= min(notes.size, seats.size)
    and (every demand in @bends {
      any at in 0..done {
        seats[at] is some(seat)
          and seat.channel == channel
          and identical(demand, bend_demand(notes[at], seat))
      }
    })
    and every demand in @volumes {
      any at in 0..done {
        seats[at] is some(seat)
          and seat.channel == channel
          and identical(demand, volume_demand(notes[at], seat))
      }
    }
}

spec fn Demands.include(self, notes: [Note], seats: [Seat?], channel: Int, done: Int) -> Bool {
  done <= min(notes.size, seats.size) and every at in 0..done {
    if seats[at] is some(seat) and seat.channel == channel {
      @bends.has(bend_demand(notes[at], seat)) and @volumes.has(volume_demand(notes[at], seat))
    }
  }
}

proof fn channel_can_share(synth: Synth, notes: [Note], seats: [Seat?], channel: Int) {
  require is_playable(synth, notes, seats)
  claim every a in 0..notes.size {
    every b in 0..notes.size {
      if seats[a] is some(a_seat)
          and seats[b] is some(b_seat)
          and a_seat.channel == channel
          and b_seat.channel == channel {
        synth.reconciles(notes[a], a_seat, notes[b], b_seat)
      }
    }
  } by {
    if seats[a] is some(a_seat) and seats[b] is some(b_seat) {
      if a == b {
        suits_itself(synth, notes[a], a_seat)
      } else if a_seat.channel == b_seat.channel {
        prove synth.can_share(notes[a], a_seat, notes[b], b_seat)
      }
    }
  }
}

proof fn suits_itself(synth: Synth, note: Note, seat: Seat) {
  require synth.can_play(note, seat.key)
  claim synth.reconciles(note, seat, note, seat)

  volume_is_in_range(note, seat)
}

// However the events are ordered within a tick, the control has this setting at the end of it.
spec fn sets(events: [Event], channel: Int, control: Control, tick: Int, setting: Setting) -> Bool {
  any turn in events {
    turn.tick <= tick
      and setting_of(turn, channel, control) == setting
      and lasts(events, channel, control, turn.tick, tick, setting)
  }
}

spec fn lasts(
  events: [Event],
  channel: Int,
  control: Control,
  from: Int,
  to: Int,
  setting: Setting,
) -> Bool {
  every event in events {
    if from <= event.tick <= to and setting_of(event, channel, control) is some(other) {
      other == setting
    }
  }
}

spec fn plays(events: [Event], channel: Int, control: Control, holds: [Hold]) -> Bool {
  opaque
  every hold in holds {
    every tick in hold.from..hold.until { sets(events, channel, control, tick, hold.setting) }
  }
}

spec fn has_turns_of(events: [Event], others: [Event], channel: Int, control: Control) -> Bool {
  every event in others {
    setting_of(event, channel, control) is none or events.has(event)
  }
}

proof fn only_turns_matter(
  before: [Event],
  after: [Event],
  channel: Int,
  control: Control,
  holds: [Hold],
) {
  require plays(before, channel, control, holds)
  require has_turns_of(before, after, channel, control),
    has_turns_of(after, before, channel, control)
  claim plays(after, channel, control, holds)
}

// Each tick of the note is in a hold whose setting suits it.
spec fn suit(holds: [Hold], knob: Knob, demand: Demand) -> Bool {
  opaque
  every tick in demand.curve.from()..demand.until {
    any hold in holds {
      hold.from <= tick < hold.until and knob.suits(hold.setting, demand.at(tick))
    }
  }
}

proof fn holds_suit(holds: [Hold], knob: Knob, stride: Value, demands: [Demand]) {
  require every demand in demands { cover(holds, demand.curve.from(), demand.until) }
  require every hold in holds { hold.serves(knob, stride, demands) }
  claim every demand in demands { suit(holds, knob, demand) }
}

spec fn suit_channel(
  synth: Synth,
  notes: [Note],
  seats: [Seat?],
  channel: Int,
  bends: [Hold],
  volumes: [Hold],
) -> Bool {
  seats.size == notes.size and every at, note in notes {
    if seats[at] is some(seat) and seat.channel == channel {
      suit(bends, synth.bend(), bend_demand(note, seat))
        and suit(volumes, volume, volume_demand(note, seat))
    }
  }
}

proof fn holds_are_heard(events: [Event], channel: Int, control: Control, holds: [Hold]) {
  require are_in_playing_order(events), plays(events, channel, control, holds)
  claim are_heard(events, channel, control, holds)
}

proof fn note_is_followed(
  synth: Synth,
  note: Note,
  seat: Seat,
  events: [Event],
  bends: [Hold],
  volumes: [Hold],
) {
  require are_heard(events, seat.channel, :bend, bends),
    suit(bends, synth.bend(), bend_demand(note, seat))
  require are_heard(events, seat.channel, :volume, volumes),
    suit(volumes, volume, volume_demand(note, seat))
  claim keeps_pitch(synth, note, seat, events) and keeps_volume(note, seat, events)
}

proof fn seats_keep_keys_apart(synth: Synth, notes: [Note], seats: [Seat?]) {
  require is_playable(synth, notes, seats)
  claim keeps_keys_apart(notes, seats)
}

// In any order, these events keep rule 1, and play these holds on each of the first channels.
spec fn are_complete(
  synth: Synth,
  notes: [Note],
  seats: [Seat?],
  events: [Event],
  bends: [List<Hold>],
  volumes: [List<Hold>],
) -> Bool {
  opaque
  bends.size == volumes.size
    and strikes_each_once(notes, seats, events)
    and (every event in events { moves_key(event) or event.channel < bends.size })
    and every channel in 0..bends.size {
      plays(events, channel, :bend, bends[channel])
        and plays(events, channel, :volume, volumes[channel])
        and suit_channel(synth, notes, seats, channel, bends[channel], volumes[channel])
    }
}

spec fn are_turns_for(events: [Event], channel: Int, control: Control, holds: [Hold]) -> Bool {
  (every event in events { setting_of(event, channel, control) is not none })
    and plays(events, channel, control, holds)
}

// The first `done` holds are played, and the latest turn has the setting of the latest of those.
spec fn are_turns_so_far(
  events: [Event],
  channel: Int,
  control: Control,
  holds: [Hold],
  done: Int,
) -> Bool {
  0 <= done <= holds.size
    and are_turns_for(events, channel, control, holds[..done])
    and if done == 0 {
      events.is_empty()
    } else {
      (every event in events { event.tick <= holds[done - 1].from })
        and sets(events, channel, control, holds[done - 1].from, holds[done - 1].setting)
    }
}

proof fn one_more_note(notes: [Note], seats: [Seat?], events: [Event], done: Int) {
  require seats.size == notes.size, 0 <= done < notes.size

  spec note = notes[done]
  spec after = if seats[done] is some(seat) {
    events + [start_of(note, seat)] + [end_of(note, seat)]
  } else {
    events
  }

  claim if keeps_keys_apart(notes, seats)
      and strikes_each_once(notes[..done], seats[..done], events) {
    strikes_each_once(notes[..done + 1], seats[..done + 1], after)
  }

  if not (keeps_keys_apart(notes, seats)
      and strikes_each_once(notes[..done], seats[..done], events)) {
    return
  }

  if seats[done] is some(taken) {
    // An earlier note with either event would have held this key at the same time.
    prove not events.has(start_of(note, taken)) and not events.has(end_of(note, taken))
  }
}

proof fn turns_strike_nothing(notes: [Note], seats: [Seat?], events: [Event], added: [Event]) {
  require strikes_each_once(notes, seats, events), every event in added { not moves_key(event) }
  claim strikes_each_once(notes, seats, events + added)
}

proof fn one_more_channel(
  synth: Synth,
  notes: [Note],
  seats: [Seat?],
  events: [Event],
  bends: [List<Hold>],
  volumes: [List<Hold>],
  bend_holds: List<Hold>,
  volume_holds: List<Hold>,
  bend_turns: [Event],
  volume_turns: [Event],
) {
  require are_complete(synth, notes, seats, events, bends, volumes)
  require are_turns_for(bend_turns, bends.size, :bend, bend_holds),
    are_turns_for(volume_turns, bends.size, :volume, volume_holds)
  require suit_channel(synth, notes, seats, bends.size, bend_holds, volume_holds)
  claim are_complete(
    synth,
    notes,
    seats,
    events + bend_turns + volume_turns,
    bends + [bend_holds],
    volumes + [volume_holds],
  )

  all = events + bend_turns + volume_turns
  turns_strike_nothing(notes, seats, events + bend_turns, volume_turns)
  only_turns_matter(bend_turns, all, bends.size, :bend, bend_holds)
  only_turns_matter(volume_turns, all, bends.size, :volume, volume_holds)
}

spec fn are_cuts_of(cuts: [(Channel, Tick)], seats: [Seat?]) -> Bool {
  (every seat in seats {
    if seat is some(taken) and taken.cut is some(tick) { cuts.has((taken.channel, tick)) }
  })
    and every cut in cuts {
      any seat in seats {
        seat is some(taken) and taken.channel == cut.0 and taken.cut == cut.1
      }
    }
}

// There's a silence for each cut, and no other event.
spec fn are_silences_for(events: [Event], seats: [Seat?]) -> Bool {
  (every seat in seats {
    if seat is some(taken) and taken.cut is some(tick) {
      events.has(silence_at(tick, taken.channel))
    }
  })
    and every event in events {
      event.action is :silence and any seat in seats {
        seat is some(taken) and taken.cut == event.tick and taken.channel == event.channel
      }
    }
}

proof fn silences_finish_them(
  synth: Synth,
  notes: [Note],
  seats: [Seat?],
  events: [Event],
  cuts: [Event],
  bends: [List<Hold>],
  volumes: [List<Hold>],
) {
  require is_playable(synth, notes, seats), are_silences_for(cuts, seats)
  require are_complete(synth, notes, seats, events, bends, volumes),
    bends.size == synth.channel_count
  require every event in events { event.action is not :silence }
  claim are_complete(synth, notes, seats, events + cuts, bends, volumes)
  claim cuts_each_as_seated(notes, seats, events + cuts)

  // Each cut has its silence, so all that could go wrong is that one stops another note.
  cuts_stop_no_other(synth, notes, seats)
}

// The silence that cuts one note doesn't fall while any note on its channel is heard.
proof fn cuts_stop_no_other(synth: Synth, notes: [Note], seats: [Seat?]) {
  require is_playable(synth, notes, seats)
  claim every a in 0..notes.size {
    every b in 0..notes.size {
      if seats[a] is some(a_seat)
          and seats[b] is some(b_seat)
          and a_seat.channel == b_seat.channel
          and a_seat.cut is some(tick) {
        tick <= notes[b].start or b_seat.until(notes[b]) <= tick
      }
    }
  }
}

proof fn sorting_finishes_them(
  synth: Synth,
  notes: [Note],
  seats: [Seat?],
  unsorted: [Event],
  events: [Event],
  bends: [List<Hold>],
  volumes: [List<Hold>],
) {
  require is_playable(synth, notes, seats), keeps_keys_apart(notes, seats)
  require are_complete(synth, notes, seats, unsorted, bends, volumes),
    bends.size == synth.channel_count
  require cuts_each_as_seated(notes, seats, unsorted)
  require is_permutation(events, unsorted), are_in_playing_order(events)
  claim is_true_to_score(synth, notes, seats, events)
  claim every channel, holds in bends { are_heard(events, channel, :bend, holds) }
  claim cover_each_note(bends, notes, seats)

  prove every channel in 0..bends.size {
    are_heard(events, channel, :bend, bends[channel])
      and are_heard(events, channel, :volume, volumes[channel])
  } by {
    only_turns_matter(unsorted, events, channel, :bend, bends[channel])
    only_turns_matter(unsorted, events, channel, :volume, volumes[channel])
    holds_are_heard(events, channel, :bend, bends[channel])
  }

  prove every at, note in notes {
    if seats[at] is some(seat) {
      keeps_pitch(synth, note, seat, events) and keeps_volume(note, seat, events)
    }
  } by {
    if seats[at] is some(taken) {
      note_is_followed(synth, note, taken, events, bends[taken.channel], volumes[taken.channel])
    }
  }
}

spec fn end_in_time(holds: [Hold], notes: [Note], seats: [Seat?], channel: Int) -> Bool {
  every hold in holds {
    every tick in hold.from..hold.until { not has_finished(notes, seats, channel, tick) }
  }
}

proof fn resets_harm_no_note(
  synth: Synth,
  notes: [Note],
  seats: [Seat?],
  before: [Event],
  after: [Event],
) {
  require is_true_to_score(synth, notes, seats, before)
  require are_in_playing_order(after), without_resets(after, notes, seats) == before
  require are_put_back(before, after, notes, seats, max_channels)
  claim is_true_to_score(synth, notes, seats, after)

  prove every event in after { before.has(event) or is_reset(event, notes, seats) }
  prove every event in before { after.has(event) }
  prove every event in after { event.channel < synth.channel_count }
  prove strikes_each_once(notes, seats, after)
  prove cuts_each_as_seated(notes, seats, after)
  prove every at, note in notes {
    if seats[at] is some(seat) {
      keeps_pitch(synth, note, seat, after) and keeps_volume(note, seat, after)
    }
  }
}
