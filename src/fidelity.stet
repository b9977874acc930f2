// What it means for events to be true to a score. These are only for claims.
import ./curve { Tick }
import ./events { Control, Event, place_in_tick }
import ./knob { Setting }
import ./pitch { semitone }
import ./score { Note, level }
import ./synth { Channel, Seat, Synth, bend_step }

pub spec fn may_follow(late: Event, early: Event) -> Bool {
  early.tick < late.tick
    or (early.tick == late.tick and place_in_tick(early.action) <= place_in_tick(late.action))
}

pub spec fn are_in_playing_order(events: [Event]) -> Bool {
  every late in 0..events.size {
    every early in 0..late { may_follow(events[late], events[early]) }
  }
}

// No knob turns and no silence falls at a tick once a key has been struck at it, so a note is heard
// from its start, with the bend and the volume that `setting_at` gives for that.
pub spec fn turns_before_striking(events: [Event]) -> Bool {
  every late in 0..events.size {
    every early in 0..late {
      if events[early].action is :on(_, _) and not moves_key(events[late]) {
        events[early].tick < events[late].tick
      }
    }
  }
}

// The setting that an event gives to this control of this channel, if it's that kind of event.
pub spec fn setting_of(event: Event, channel: Int, control: Control) -> Setting? {
  match event.action {
    :bend(setting) if event.channel == channel and control == :bend => setting
    :volume(setting) if event.channel == channel and control == :volume => setting
    else => none
  }
}

// Where a control stands once the events up to the end of this tick have been played.
pub spec fn setting_at(events: [Event], channel: Int, control: Control, tick: Int) -> Setting? {
  last = events.last() else return none
  if last.tick <= tick and setting_of(last, channel, control) is some(setting) { return setting }
  setting_at(events[..events.size - 1], channel, control, tick)
}

// Rule 2. For as long as it's heard, the note is within the tolerance of its pitch.
pub spec fn keeps_pitch(synth: Synth, note: Note, seat: Seat, events: [Event]) -> Bool {
  every tick in note.start..seat.until(note) {
    setting_at(events, seat.channel, :bend, tick) is some(bend)
      and (seat.key * semitone + bend * bend_step(synth.bend_range) - note.pitch.at(tick)).abs()
        <= synth.tolerance
  }
}

// Rule 3. For all that time, it's less than a level from its own swell.
pub spec fn keeps_volume(note: Note, seat: Seat, events: [Event]) -> Bool {
  every tick in note.start..seat.until(note) {
    setting_at(events, seat.channel, :volume, tick) is some(volume)
      and (volume * level - note.volume.at(tick)).abs() < level
  }
}

pub spec fn follows_each_note(
  synth: Synth,
  notes: [Note],
  seats: [Seat?],
  events: [Event],
) -> Bool {
  seats.size == notes.size and every at, note in notes {
    if seats[at] is some(seat) {
      keeps_pitch(synth, note, seat, events) and keeps_volume(note, seat, events)
    }
  }
}

pub spec fn start_of(note: Note, seat: Seat) -> Event {
  Event { tick: note.start, channel: seat.channel, action: :on(seat.key, note.velocity) }
}

pub spec fn end_of(note: Note, seat: Seat) -> Event {
  Event { tick: note.end, channel: seat.channel, action: :off(seat.key) }
}

pub spec fn moves_key(event: Event) -> Bool { event.action is :on(_, _) | :off(_) }

// Rule 1. Each seated note has a start and an end at its own ticks. There's no other start or end,
// and none comes twice.
pub spec fn strikes_each_once(notes: [Note], seats: [Seat?], events: [Event]) -> Bool {
  seats.size == notes.size
    and (every at, note in notes {
      if seats[at] is some(seat) {
        events.has(start_of(note, seat)) and events.has(end_of(note, seat))
      }
    })
    and every event in events {
      if moves_key(event) {
        events.count_of(event) == 1 and is_written(event, notes, seats)
      }
    }
}

pub spec fn is_written(event: Event, notes: [Note], seats: [Seat?]) -> Bool {
  any at in 0..min(notes.size, seats.size) {
    seats[at] is some(seat)
      and (event == start_of(notes[at], seat) or event == end_of(notes[at], seat))
  }
}

pub spec fn is_same_key(first: Seat?, second: Seat?) -> Bool {
  first is some(a) and second is some(b) and a.channel == b.channel and a.key == b.key
}

// The rest of rule 1. No note takes the channel and key of another while that's held.
pub spec fn keeps_keys_apart(notes: [Note], seats: [Seat?]) -> Bool {
  seats.size == notes.size and every late in 0..notes.size {
    every early in 0..late {
      if is_same_key(seats[early], seats[late]) {
        notes[early].end <= notes[late].start or notes[late].end <= notes[early].start
      }
    }
  }
}

pub spec fn silence_at(tick: Tick, channel: Channel) -> Event {
  Event { tick, channel, action: :silence }
}

// Rule 9. The note is heard for just as long as its seat says. No silence stops it before that, and
// if it's cut, there's a silence then, in the part of its tail that needn't be kept.
pub spec fn is_cut_as_seated(note: Note, seat: Seat, events: [Event]) -> Bool {
  (if seat.cut is some(tick) {
    note.kept_until <= tick < note.faded_at() and events.has(silence_at(tick, seat.channel))
  })
    and every event in events {
      if event.action is :silence and event.channel == seat.channel {
        event.tick <= note.start or seat.until(note) <= event.tick
      }
    }
}

pub spec fn cuts_each_as_seated(notes: [Note], seats: [Seat?], events: [Event]) -> Bool {
  seats.size == notes.size and every at, note in notes {
    if seats[at] is some(seat) { is_cut_as_seated(note, seat, events) }
  }
}

pub spec fn is_true_to_score(synth: Synth, notes: [Note], seats: [Seat?], events: [Event]) -> Bool {
  are_in_playing_order(events)
    and (every event in events { event.channel < synth.channel_count })
    and strikes_each_once(notes, seats, events)
    and keeps_keys_apart(notes, seats)
    and follows_each_note(synth, notes, seats, events)
    and cuts_each_as_seated(notes, seats, events)
}

// The channel has played a note, and none of its notes is heard at this tick or later.
pub spec fn has_finished(notes: [Note], seats: [Seat?], channel: Int, tick: Int) -> Bool {
  seats.size == notes.size
    and (any at in 0..notes.size { seats[at] is some(seat) and seat.channel == channel })
    and every at, note in notes {
      if seats[at] is some(seat) and seat.channel == channel { seat.until(note) <= tick }
    }
}

pub spec fn is_reset(event: Event, notes: [Note], seats: [Seat?]) -> Bool {
  event.action is :bend(_) | :volume(_) and has_finished(notes, seats, event.channel, event.tick)
}

pub spec fn without_resets(events: [Event], notes: [Note], seats: [Seat?]) -> [Event] {
  events.filter(event => not is_reset(event, notes, seats))
}
