// Why comparing a channel's strokes with its notes decides rule 1.
part of audit

spec fn press(channel: Channel, tick: Tick, key: Key, velocity: Velocity) -> Event {
  Event { tick, channel, action: :on(key, velocity) }
}

spec fn release(channel: Channel, tick: Tick, key: Key) -> Event {
  Event { tick, channel, action: :off(key) }
}

spec fn is_apart(a: Stroke, b: Stroke) -> Bool { a.2 != b.2 or a.1 <= b.0 or b.1 <= a.0 }

spec fn are_apart(strokes: [Stroke]) -> Bool {
  every late in 0..strokes.size {
    every early in 0..late { is_apart(strokes[early], strokes[late]) }
  }
}

// The strokes and the keys that are down account for just this channel's starts and ends.
spec fn History.has_keys_of(self, events: [Event], channel: Channel) -> Bool {
  opaque
  are_apart(@strokes)
    and (every stroke in @strokes {
      stroke.0 < stroke.1
        and events.has(press(channel, stroke.0, stroke.2, stroke.3))
        and events.has(release(channel, stroke.1, stroke.2))
    })
    and (every key: Key {
      if @held.get(key) is some(down) {
        events.has(press(channel, down.0, key, down.1))
          and every stroke in @strokes { stroke.2 != key or stroke.1 <= down.0 }
      }
    })
    and every event in events {
      if event.channel == channel and moves_key(event) {
        events.count_of(event) == 1 and @remembers(event)
      }
    }
}

spec fn History.remembers(self, event: Event) -> Bool {
  match event.action {
    :on(key, velocity) => @held.get(key) == (event.tick, velocity) or any stroke in @strokes {
      stroke.0 == event.tick and stroke.2 == key and stroke.3 == velocity
    }
    :off(key) => any stroke in @strokes { stroke.1 == event.tick and stroke.2 == key }
    else => true
  }
}

spec fn History.accepts(self, event: Event) -> Bool {
  match event.action {
    :on(key, _) => @held.get(key) is none
    :off(key) => @held.get(key) is not none
    else => true
  }
}

// What an event that's accepted does to the keys.
spec fn moves_keys(before: History, event: Event, after: History) -> Bool {
  match event.action {
    :on(key, velocity) => after.strokes == before.strokes
      and after.held.get(key) == (event.tick, velocity)
      and every other: Key {
        other == key or after.held.get(other) == before.held.get(other)
      }
    :off(key) => before.held.get(key) is some(down)
      and after.strokes == before.strokes + [(down.0, event.tick, key, down.1)]
      and after.held.get(key) is none
      and every other: Key {
        other == key or after.held.get(other) == before.held.get(other)
      }
    else => after.strokes == before.strokes and identical(after.held, before.held)
  }
}

proof fn next_key(
  before: History,
  after: History,
  events: [Event],
  event: Event,
  channel: Channel,
) {
  require before.has_keys_of(events, channel)
  require every earlier in events { may_follow(event, earlier) }
  require if event.channel == channel {
    before.accepts(event) and moves_keys(before, event, after)
  } else {
    identical(before, after)
  }

  claim after.has_keys_of(events + [event], channel)

  prove if event.channel == channel and moves_key(event) { not events.has(event) }
  prove every other in events + [event] {
    if other.channel == channel and moves_key(other) { (events + [event]).count_of(other) == 1 }
  }

  prove every other in events { (events + [event]).has(other) }
  prove (events + [event]).has(event)
  prove every stroke in before.strokes { after.strokes.has(stroke) }
  prove are_apart(after.strokes)
  prove every other in events + [event] {
    if other.channel == channel { after.remembers(other) }
  }
}

spec fn is_stroke_of(stroke: Stroke, notes: [Note], seats: [Seat?], channel: Int, at: Int) -> Bool {
  0 <= at < min(notes.size, seats.size)
    and seats[at] is some(seat)
    and seat.channel == channel
    and stroke == (notes[at].start, notes[at].end, seat.key, notes[at].velocity)
}

// What the first `done` notes should play on a channel.
spec fn strokes_on(notes: [Note], seats: [Seat?], channel: Int, done: Int) -> [Stroke] {
  claim every stroke in result {
    any at in 0..done { is_stroke_of(stroke, notes, seats, channel, at) }
  }

  claim if done <= min(notes.size, seats.size) {
    every at in 0..done {
      if seats[at] is some(seat) and seat.channel == channel {
        result.has((notes[at].start, notes[at].end, seat.key, notes[at].velocity))
      }
    }
  }

  if not (0 < done <= min(notes.size, seats.size)) { return [] }
  earlier = strokes_on(notes, seats, channel, done - 1)
  note = notes[done - 1]
  if seats[done - 1] is some(seat) and seat.channel == channel {
    earlier + [(note.start, note.end, seat.key, note.velocity)]
  } else {
    earlier
  }
}

spec fn keeps_keys_apart_on(notes: [Note], seats: [Seat?], channel: Int, done: Int) -> Bool {
  done <= min(notes.size, seats.size) and every late in 0..done {
    every early in 0..late {
      if seats[late] is some(seat) and seat.channel == channel and seats[early] == seat {
        notes[early].end <= notes[late].start or notes[late].end <= notes[early].start
      }
    }
  }
}

proof fn strokes_are_as_far_apart(notes: [Note], seats: [Seat?], channel: Int, done: Int) {
  require 0 <= done <= notes.size, seats.size == notes.size
  decreases done
  claim are_apart(strokes_on(notes, seats, channel, done))
    == keeps_keys_apart_on(notes, seats, channel, done)

  if done == 0 { return }
  strokes_are_as_far_apart(notes, seats, channel, done - 1)
  if seats[done - 1] is some(seat) and seat.channel == channel {
    note = notes[done - 1]
    earlier = strokes_on(notes, seats, channel, done - 1)
    added: Stroke = (note.start, note.end, seat.key, note.velocity)
    one_more_stroke(earlier, added)
    prove (every stroke in earlier { is_apart(stroke, added) }) == every early in 0..done - 1 {
      seats[early] != seat or notes[early].end <= note.start or note.end <= notes[early].start
    }
  }
}

proof fn one_more_stroke(strokes: [Stroke], added: Stroke) {
  claim are_apart(strokes + [added])
    == (are_apart(strokes) and every stroke in strokes { is_apart(stroke, added) })

  prove every at in 0..strokes.size { (strokes + [added])[at] == strokes[at] }
  prove (strokes + [added])[strokes.size] == added
}

// No key is left down, and the strokes are the notes'.
spec fn History.strikes_just(self, notes: [Note], seats: [Seat?], channel: Int) -> Bool {
  opaque
  @held.is_empty() and is_permutation(@strokes, strokes_on(notes, seats, channel, notes.size))
}

// Rule 1, for one channel.
spec fn is_struck_right(notes: [Note], seats: [Seat?], events: [Event], channel: Int) -> Bool {
  seats.size == notes.size
    and keeps_keys_apart_on(notes, seats, channel, notes.size)
    and (every at, note in notes {
      if seats[at] is some(seat) and seat.channel == channel {
        events.has(start_of(note, seat)) and events.has(end_of(note, seat))
      }
    })
    and every event in events {
      if event.channel == channel and moves_key(event) {
        events.count_of(event) == 1 and is_written(event, notes, seats)
      }
    }
}

proof fn matching_strokes_are_right(
  history: History,
  notes: [Note],
  seats: [Seat?],
  events: [Event],
  channel: Channel,
) {
  require seats.size == notes.size,
    history.has_keys_of(events, channel),
    history.strikes_just(notes, seats, channel)
  claim is_struck_right(notes, seats, events, channel)

  expected = strokes_on(notes, seats, channel, notes.size)
  permutation_has_same_items(history.strokes, expected)
  permutation_all_pairs(history.strokes, expected, (a, b) => is_apart(a, b))
  prove are_apart(expected)
  strokes_are_as_far_apart(notes, seats, channel, notes.size)
  prove every stroke in expected { history.strokes.has(stroke) }
  prove every stroke in history.strokes {
    any at in 0..notes.size { is_stroke_of(stroke, notes, seats, channel, at) }
  }
}

proof fn right_on_every_channel(
  notes: [Note],
  seats: [Seat?],
  events: [Event],
  channel_count: ChannelCount,
) {
  require seats.size == notes.size
  require every event in events { event.channel < channel_count }
  require every at in 0..seats.size {
    if seats[at] is some(seat) { seat.channel < channel_count }
  }

  require every channel in 0..channel_count { is_struck_right(notes, seats, events, channel) }
  claim strikes_each_once(notes, seats, events) and keeps_keys_apart(notes, seats)

  prove every event in events { is_struck_right(notes, seats, events, event.channel) }
  prove every at in 0..seats.size {
    if seats[at] is some(seat) { is_struck_right(notes, seats, events, seat.channel) }
  }
}
