// Turns a score into what the synthesizer plays.
part proofs/playback

import ./audit { is_faithful }
import ./curve { Tick, Value, max_score_tick }
import ./events { Control, Event }
import ./fidelity {
  are_in_playing_order, is_true_to_score, is_written, keeps_keys_apart, keeps_pitch, keeps_volume,
  moves_key, setting_at, setting_of, strikes_each_once, start_of, end_of, turns_before_striking,
  cuts_each_as_seated, silence_at, has_finished, is_reset, without_resets,
}
import ./holds { Hold, are_in_order, can_be_followed, cover, follow, start_in_order }
import ./knob { Demand, Knob, Setting }
import ./pitch { cent }
import ./planner { plan }
import ./resets { add_resets, are_put_back }
import ./score { Note, are_in_order_of_starts, level }
import ./seating { has_no_room, is_playable }
import ./synth {
  Channel, Seat, Synth, bend_demand, max_channels, volume, volume_demand, volume_is_in_range,
}

// How far a slide or a swell moves before its channel follows.
const bend_stride = cent
const volume_stride = level / 2

// There's a seat or none for each note, and a list of bends for each channel.
pub data Playback { seats: List<Seat?>, bends: List<List<Hold>>, events: List<Event> }

pub fn perform(synth: Synth, notes: [Note], should_reset: Bool = false) -> Playback {
  require are_in_order_of_starts(notes)
  claim never panics except ["deep recursion"]
  claim terminates
  claim is_true_to_score(synth, notes, result.seats, result.events)
  claim turns_before_striking(result.events)

  // No silence stops a note that's held, or the part of its tail that has to be kept.
  claim every index, note in notes {
    every event in result.events {
      if event.action is :silence
          and result.seats[index] is some(seat)
          and seat.channel == event.channel {
        event.tick <= note.start or event.tick >= max(note.end, note.kept_until)
      }
    }
  }

  // Dropping every note would be true to the score too, so only those with no room may be.
  claim every index, note in notes {
    result.seats[index] is not none or has_no_room(synth, notes, result.seats, note)
  }

  // The report is made from these holds, so it's about what's heard.
  claim every channel, holds in result.bends { are_heard(result.events, channel, :bend, holds) }
  claim cover_each_note(result.bends, notes, result.seats)

  // Rule 11. After the last event that there could be, no channel that played is left out of place.
  // The next claim only speaks of a channel that `has_finished`. This adds that each one that
  // played does come to rest, so a slip in that definition can't leave both true and a knob astray.
  claim every seat in result.seats {
    if should_reset and seat is some(taken) {
      setting_at(result.events, taken.channel, :bend, 2 * max_score_tick) == 0
        and setting_at(result.events, taken.channel, :volume, 2 * max_score_tick) == 127
    }
  }

  // Each is back from the tick at which its own last note is over.
  claim every channel: Channel {
    every tick: Tick {
      if should_reset and has_finished(notes, result.seats, channel, tick) {
        setting_at(result.events, channel, :bend, tick) == 0
          and setting_at(result.events, channel, :volume, tick) == 127
      }
    }
  }

  // Apart from the resets, it's what would be played without them.
  spec plain = play(synth, notes, plan(synth, notes))
  claim result.seats == plain.seats and result.bends == plain.bends
  claim plain.events
    == if should_reset { without_resets(result.events, notes, result.seats) } else { result.events }

  var playback = play(synth, notes, plan(synth, notes))
  if should_reset {
    spec before = playback.events
    add_resets(edit playback.events, notes, playback.seats)
    proof resets_harm_no_note(synth, notes, playback.seats, before, playback.events)
  }

  // The events are proved to pass the audit. It's still run, in case a build was made without
  // proofs.
  if not is_faithful(synth, notes, playback.seats, playback.events) {
    panic("the events don't match the score")
  }

  playback
}

// The rest of rule 11. The other events are the same and in the same order, and so is all that the
// report is made from.
pub proof fn reset_only_adds_events(synth: Synth, notes: [Note]) {
  require are_in_order_of_starts(notes)

  spec plain = perform(synth, notes, should_reset: false)
  spec reset = perform(synth, notes, should_reset: true)
  claim without_resets(reset.events, notes, reset.seats) == plain.events
  claim reset.seats == plain.seats and reset.bends == plain.bends
}

fn play(synth: Synth, notes: [Note], take seats: List<Seat?>) -> Playback {
  require seats.size == notes.size
  proved require are_in_order_of_starts(notes) and is_playable(synth, notes, seats)
  claim result.seats == old seats and is_true_to_score(synth, notes, result.seats, result.events)
  claim result.bends.size == synth.channel_count
    and cover_each_note(result.bends, notes, result.seats)
  claim every channel, holds in result.bends { are_heard(result.events, channel, :bend, holds) }

  // No knob is turned or held once its channel has finished.
  claim every event in result.events { not is_reset(event, notes, result.seats) }
  claim every channel, holds in result.bends { end_in_time(holds, notes, result.seats, channel) }

  proof seats_keep_keys_apart(synth, notes, seats)
  var events = key_events(notes, seats), bends = List<List<Hold>>()
  spec var volumes = List<List<Hold>>()
  for channel in 0..synth.channel_count {
    // Each channel's turns leave the earlier ones' as they were.
    invariant bends.size == channel and are_complete(synth, notes, seats, events, bends, volumes)
    invariant every event in events { not is_reset(event, notes, seats) }

    demands = demands_on(synth, notes, seats, channel)
    bend_holds = follow(synth.bend(), bend_stride, demands.bends)
    volume_holds = follow(volume, volume_stride, demands.volumes)
    bend_turns = turns(channel, :bend, bend_holds)
    volume_turns = turns(channel, :volume, volume_holds)
    proof holds_suit(bend_holds, synth.bend(), bend_stride, demands.bends)
    proof holds_suit(volume_holds, volume, volume_stride, demands.volumes)
    proof one_more_channel(
      synth, notes, seats, events, bends, volumes, bend_holds, volume_holds, bend_turns,
      volume_turns,
    )
    events.append(bend_turns)
    events.append(volume_turns)
    bends.push(bend_holds)
    spec volumes = volumes + [volume_holds]
  }

  cuts = silences(seats)
  proof silences_finish_them(synth, notes, seats, events, cuts, bends, volumes)
  events.append(cuts)
  spec unsorted = events

  // Events that tie were added in the order to play them, so the sort has to be stable. Putting the
  // channel in its key would make it slower.
  events.sort_by_int(event => event.position())
  proof sorting_finishes_them(synth, notes, seats, unsorted, events, bends, volumes)
  Playback { seats, bends, events }
}

// At each tick of each hold, the events have given the control its setting.
pub spec fn are_heard(events: [Event], channel: Int, control: Control, holds: [Hold]) -> Bool {
  every hold in holds {
    every tick in hold.from..hold.until {
      setting_at(events, channel, control, tick) == hold.setting
    }
  }
}

// Each tick at which a seated note is heard is in one of its channel's holds.
pub spec fn cover_each_note(bends: [List<Hold>], notes: [Note], seats: [Seat?]) -> Bool {
  seats.size == notes.size and every at, note in notes {
    if seats[at] is some(seat) {
      seat.channel < bends.size and cover(bends[seat.channel], note.start, seat.until(note))
    }
  }
}

// What the notes of one channel want, in order.
data Demands { bends: List<Demand> = [], volumes: List<Demand> = [] }

fn demands_on(synth: Synth, notes: [Note], seats: [Seat?], channel: Channel) -> Demands {
  require seats.size == notes.size
  proved require are_in_order_of_starts(notes) and is_playable(synth, notes, seats)
  claim can_be_followed(synth.bend(), result.bends) and can_be_followed(volume, result.volumes)
  claim result.include(notes, seats, channel, notes.size)
  claim result.are_from(notes, seats, channel, notes.size)

  var demands = Demands {}
  for index, note in notes {
    invariant demands.are_from(notes, seats, channel, index)
    invariant start_in_order(demands.bends) and start_in_order(demands.volumes)

    if seats[index] is some(seat) and seat.channel == channel {
      demands.bends.push(bend_demand(note, seat))
      demands.volumes.push(volume_demand(note, seat))
    }
  }

  proof channel_can_share(synth, notes, seats, channel)
  demands
}

fn key_events(notes: [Note], seats: [Seat?]) -> List<Event> {
  require seats.size == notes.size
  claim every event in result { moves_key(event) }
  claim if keeps_keys_apart(notes, seats) { strikes_each_once(notes, seats, result) }

  var events = List<Event>()
  for index, note in notes {
    invariant if keeps_keys_apart(notes, seats) {
      strikes_each_once(notes[..index], seats[..index], events)
    }

    proof one_more_note(notes, seats, events, index)
    seat = seats[index] else continue
    channel = seat.channel
    events.push(Event { tick: note.start, channel, action: :on(seat.key, note.velocity) })
    events.push(Event { tick: note.end, channel, action: :off(seat.key) })
  }

  events
}

// One for each tick and channel at which a tail is cut, with the lowest channel first.
fn silences(seats: [Seat?]) -> List<Event> {
  claim are_silences_for(result, seats)

  var cuts = List<(Channel, Tick)>()
  for done, seat in seats {
    invariant are_cuts_of(cuts, seats[..done])

    if seat is some(taken) and taken.cut is some(tick) { cuts.push((taken.channel, tick)) }
  }

  cuts.sort()
  cuts.dedup()
  prove are_cuts_of(cuts, seats)
  cuts.map(((channel, tick)) => Event { tick, channel, action: :silence })
}

// The first setting is always sent, since the last piece may have left the knob anywhere.
fn turns(channel: Channel, control: Control, holds: [Hold]) -> List<Event> {
  proved require are_in_order(holds)
  claim are_turns_for(result, channel, control, holds)
  claim every event in result {
    any hold in holds { event.tick == hold.from }
  }

  var events = List<Event>()
  for index, hold in holds {
    invariant are_turns_so_far(events, channel, control, holds, index)

    if index > 0 and holds[index - 1].setting == hold.setting { continue }
    events.push(Event { tick: hold.from, channel, action: control.turn_to(hold.setting) })
  }

  events
}
