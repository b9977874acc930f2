// Why comparing a channel's strokes with its notes decides rule 1.
part of audit

spec fn press(channel: Channel, tick: Tick, key: Key, velocity: Velocity) -> Event {
  Event { tick, channel, action: :on(key, velocity) }
}

spec fn release(channel: Channel, tick: Tick, key: Key) -> Event {
  Event { tick, channel, action: :off(key) }
}

spec fn is_apart(a: Stroke, b: Stroke) -> Bool { a.2 != b.2 or a.1 <= b.0 or b.1 <= a.0 }

spec fn are_apart(strokes: [Stroke]) -> Bool {
  every late in 0..strokes.size {
    every early in 0..late { is_apart(strokes[early], strokes[late]) }
  }
}

// The strokes and the keys that are down account for just this channel's starts and ends.
spec fn History.has_keys_of(self, events: [Event], channel: Channel) -> Bool {
  opaque
  are_apart(@strokes)
    and (every stroke in @strokes {
      stroke.0 < stroke.1
        and events.has(press(channel, stroke.0, stroke.2, stroke.3))
        and events.has(release(channel, stroke.1, stroke.2))
    })
    and (every key: Key {
      if @held.get(key) is some(down) {
        events.has(press(channel, down.0, key, down.1))
          and every stroke in @strokes { stroke.2 != key or stroke.1 <= down.0 }
      }
    })
    and every event in events {
      if event.channel == channel and moves_key(event) {
        events.count_of(event) == 1 and @remembers(event)
      }
    }
}

spec fn History.remembers(self, event: Event) -> Bool {
  match event.action {
    :on(key, velocity) => @held.get(key) == (event.tick, velocity) or any stroke in @strokes {
      stroke.0 == event.tick and stroke.2 == key and stroke.3 == velocity
    }
    :off(key) => any stroke in @strokes { stroke.1 == event.tick and stroke.2 == key }
    else => true
  }
}

spec fn History.accepts(self, event: Event) -> Bool {
  match event.action {
    :on(key, _) => @held.get(key) is none
    :off(key) => @held.get(key) is not none
    else => true
  }
}

// What an event that's accepted does to the keys.
spec fn moves_keys(before: History, event: Event, after: History) -> Bool {
  match event.action {
    :on(key, velocity) => after.strokes == before.strokes
      and after.held.get(key) == (event.tick, velocity)
      and every other: Key {
        other == key or after.held.get(other) == before.held.get(other)
      }
    :off(key) => before.held.get(key) is some(down)
      and after.strokes == before.strokes + [(down.0, event.tick, key, down.1)]
      and after.held.get(key) is none
      and every other: Key {
        other == key or after.held.get(other) == before.held.get(other)
      }
    else => after.strokes == before.strokes and identical(after.held, before.held)
  }
}

proof fn next_key(
  before: History,
  after: History,
  events: [Event],
  event: Event,
  channel: Channel,
) {
  require before.has_keys_of(events, channel)
  require every earlier in events { may_follow(event, earlier) }
  require if event.channel == channel {
    before.accepts(event) and moves_keys(before, event, after)
  } else {
    identical(before, after)
  }

  claim after.has_keys_of(events + [event], channel)

  prove if event.channel == channel and moves_key(event) { not events.has(event) }
}

spec fn is_stroke_of(stroke: Stroke, notes: [Note], seats: [Seat?], channel: Int, at: Int) -> Bool {
  0 <= at < min(notes.size, seats.size)
    and seats[at] is some(seat)
    and seat.channel == channel
    and stroke == (notes[at].start, notes[at].end, seat.key, notes[at].velocity)
}

// What the first `done` notes should play on a channel.
spec fn strokes_on(notes: [Note], seats: [Seat?], channel: Int, done: Int) -> [Stroke] {
  claim every stroke in result {
    any at in 0..done { is_stroke_of(stroke, notes, seats, channel, at) }
  }

  claim if done <= min(notes.size, seats.size) {
    every at in 0..done {
      if seats[at] is some(seat) and seat.channel == channel {
        result.has((notes[at].start, notes[at].end, seat.key, notes[at].velocity))
      }
    }
  }

  if not (0 < done <= min(notes.size, seats.size)) { return [] }
  earlier = strokes_on(notes, seats, channel, done - 1)
  note = notes[done - 1]
  if seats[done - 1] is some(seat) and seat.channel == channel {
    earlier + [(note.start, note.end, seat.key, note.velocity)]
  } else {
    earlier
  }
}

spec fn keeps_keys_apart_on(notes: [Note], seats: [Seat?], channel: Int, done: Int) -> Bool {
  done <= min(notes.size, seats.size) and every late in 0..done {
    every early in 0..late {
      if seats[late] is some(seat) and seat.channel == channel and is_same_key(seats[early], seat) {
        notes[early].end <= notes[late].start or notes[late].end <= notes[early].start
      }
    }
  }
}

proof fn strokes_are_as_far_apart(notes: [Note], seats: [Seat?], channel: Int, done: Int) {
  require 0 <= done <= notes.size, seats.size == notes.size
  decreases done
  claim are_apart(strokes_on(notes, seats, channel, done))
    == keeps_keys_apart_on(notes, seats, channel, done)

  if done == 0 { return }
  strokes_are_as_far_apart(notes, seats, channel, done - 1)
}

// No key is left down, and the strokes are the notes'.
spec fn History.strikes_just(self, notes: [Note], seats: [Seat?], channel: Int) -> Bool {
  opaque
  @held.is_empty() and is_permutation(@strokes, strokes_on(notes, seats, channel, notes.size))
}

// Rule 1, for one channel.
spec fn is_struck_right(notes: [Note], seats: [Seat?], events: [Event], channel: Int) -> Bool {
  seats.size == notes.size
    and keeps_keys_apart_on(notes, seats, channel, notes.size)
    and (every at, note in notes {
      if seats[at] is some(seat) and seat.channel == channel {
        events.has(start_of(note, seat)) and events.has(end_of(note, seat))
      }
    })
    and every event in events {
      if event.channel == channel and moves_key(event) {
        events.count_of(event) == 1 and is_written(event, notes, seats)
      }
    }
}

proof fn matching_strokes_are_right(
  history: History,
  notes: [Note],
  seats: [Seat?],
  events: [Event],
  channel: Channel,
) {
  require seats.size == notes.size,
    history.has_keys_of(events, channel),
    history.strikes_just(notes, seats, channel)
  claim is_struck_right(notes, seats, events, channel)

  expected = strokes_on(notes, seats, channel, notes.size)
  permutation_has_same_items(history.strokes, expected)
  prove are_apart(expected)
  strokes_are_as_far_apart(notes, seats, channel, notes.size)
  prove every stroke in history.strokes {
    any at in 0..notes.size { is_stroke_of(stroke, notes, seats, channel, at) }
  }
}

proof fn right_on_every_channel(
  notes: [Note],
  seats: [Seat?],
  events: [Event],
  channel_count: ChannelCount,
) {
  require seats.size == notes.size
  require every event in events { event.channel < channel_count }
  require every at in 0..seats.size {
    if seats[at] is some(seat) { seat.channel < channel_count }
  }

  require every channel in 0..channel_count { is_struck_right(notes, seats, events, channel) }
  claim strikes_each_once(notes, seats, events) and keeps_keys_apart(notes, seats)

  prove every event in events { is_struck_right(notes, seats, events, event.channel) }
  prove every at in 0..seats.size {
    if seats[at] is some(seat) { is_struck_right(notes, seats, events, seat.channel) }
  }
}

// The other direction: events that keep rule 1 are accepted.

spec fn keeps_rule_1(notes: [Note], seats: [Seat?], events: [Event]) -> Bool {
  are_in_playing_order(events)
    and strikes_each_once(notes, seats, events)
    and keeps_keys_apart(notes, seats)
}

// No key is struck while it's down, or let go while it's up.
spec fn can_be_obeyed(events: [Event]) -> Bool {
  opaque
  every done in 0..events.size {
    every history: History {
      if history.has_keys_of(events[..done], events[done].channel) { history.accepts(events[done]) }
    }
  }
}

// The note that a start or an end belongs to.
spec fn note_of(event: Event, notes: [Note], seats: [Seat?]) -> Int {
  claim if is_written(event, notes, seats) { belongs_to(event, notes, seats, result) }

  range_list(0, notes.size).first_where(at => belongs_to(event, notes, seats, at)) else -1
}

spec fn belongs_to(event: Event, notes: [Note], seats: [Seat?], at: Int) -> Bool {
  0 <= at < min(notes.size, seats.size)
    and seats[at] is some(seat)
    and (event == start_of(notes[at], seat) or event == end_of(notes[at], seat))
}

proof fn comes_earlier(events: [Event], early: Event, at: Int) {
  require are_in_playing_order(events),
    events.has(early),
    0 <= at < events.size,
    not may_follow(early, events[at])
  claim events[..at].has(early)
}

proof fn comes_once(events: [Event], at: Int) {
  require 0 <= at < events.size, events.count_of(events[at]) == 1
  claim not events[..at].has(events[at])
}

proof fn next_is_accepted(
  history: History,
  notes: [Note],
  seats: [Seat?],
  events: [Event],
  done: Int,
) {
  require keeps_rule_1(notes, seats, events), 0 <= done < events.size
  require history.has_keys_of(events[..done], events[done].channel)
  claim history.accepts(events[done])

  event = events[done]
  if not moves_key(event) { return }

  channel = event.channel
  comes_once(events, done)
  at = note_of(event, notes, seats)
  prove belongs_to(event, notes, seats, at)
  seat = seats[at] else return
  if event.action is :on(key, _) {
    // The note that's down would have ended by now.
    down = history.held.get(key) else return
    pressed = press(channel, down.0, key, down.1)
    prove events[..done].has(pressed) and events.has(pressed) and may_follow(event, pressed)
    other = note_of(pressed, notes, seats)
    prove belongs_to(pressed, notes, seats, other)
    comes_earlier(events, end_of(notes[other], seat), done)
    prove history.remembers(end_of(notes[other], seat))
  } else {
    // Its start has been played, and if the key isn't down, some other note's end let go of it.
    started = start_of(notes[at], seat)
    comes_earlier(events, started, done)
    stroke =
      history.strokes.first_where(one => one.0 == notes[at].start and one.2 == seat.key) else return
    released = release(channel, stroke.1, stroke.2)
    prove events[..done].has(released) and events.has(released) and may_follow(event, released)
  }
}

proof fn rule_1_can_be_obeyed(notes: [Note], seats: [Seat?], events: [Event]) {
  claim if keeps_rule_1(notes, seats, events) { can_be_obeyed(events) }

  if not keeps_rule_1(notes, seats, events) { return }
  prove every done in 0..events.size {
    every history: History {
      if history.has_keys_of(events[..done], events[done].channel) { history.accepts(events[done]) }
    }
  } by {
    next_is_accepted(history, notes, seats, events, done)
  }
}

// A stroke that began with one note's start and ran on to another's end would overlap the first's.
proof fn stroke_is_a_note(
  history: History,
  notes: [Note],
  seats: [Seat?],
  events: [Event],
  channel: Channel,
  stroke: Stroke,
) {
  require keeps_rule_1(notes, seats, events),
    history.has_keys_of(events, channel),
    history.strokes.has(stroke)
  claim any at in 0..notes.size { is_stroke_of(stroke, notes, seats, channel, at) }

  pressed = press(channel, stroke.0, stroke.2, stroke.3)
  first = note_of(pressed, notes, seats)
  seat = seats[first] else return
  prove history.remembers(end_of(notes[first], seat))
  prove every other in history.strokes { other == stroke or is_apart(other, stroke) }
}

proof fn note_is_a_stroke(
  history: History,
  notes: [Note],
  seats: [Seat?],
  events: [Event],
  channel: Channel,
  at: Int,
  seat: Seat,
) {
  require keeps_rule_1(notes, seats, events), history.has_keys_of(events, channel)
  require 0 <= at < notes.size, seats[at] == seat, seat.channel == channel
  claim history.strokes.has((notes[at].start, notes[at].end, seat.key, notes[at].velocity))

  stroke =
    history.strokes.first_where(one => one.1 == notes[at].end and one.2 == seat.key) else return
  stroke_is_a_note(history, notes, seats, events, channel, stroke)
}

proof fn apart_strokes_differ(strokes: [Stroke]) {
  require are_apart(strokes), every stroke in strokes { stroke.0 < stroke.1 }
  decreases strokes.size
  claim every stroke: Stroke { strokes.count_of(stroke) == Int(strokes.has(stroke)) }

  last = strokes.last() else return
  apart_strokes_differ(strokes[..strokes.size - 1])
  prove not strokes[..strokes.size - 1].has(last)
}

proof fn right_strokes_match(
  history: History,
  notes: [Note],
  seats: [Seat?],
  events: [Event],
  channel: Channel,
) {
  require history.has_keys_of(events, channel)
  claim if keeps_rule_1(notes, seats, events) { history.strikes_just(notes, seats, channel) }

  if not keeps_rule_1(notes, seats, events) { return }

  // A key that's down would be a note's start, whose end has been played too.
  prove every key: Key { history.held.get(key) is none }

  expected = strokes_on(notes, seats, channel, notes.size)
  prove every stroke in history.strokes { expected.has(stroke) } by {
    stroke_is_a_note(history, notes, seats, events, channel, stroke)
  }

  prove every at in 0..notes.size {
    if seats[at] is some(seat) and seat.channel == channel {
      history.strokes.has((notes[at].start, notes[at].end, seat.key, notes[at].velocity))
    }
  } by {
    if seats[at] is some(taken) {
      note_is_a_stroke(history, notes, seats, events, channel, at, taken)
    }
  }

  strokes_are_as_far_apart(notes, seats, channel, notes.size)
  apart_strokes_differ(history.strokes)
  apart_strokes_differ(expected)
}
