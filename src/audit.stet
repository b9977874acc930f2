// Replays finished events against the score. It shares none of the planner's reasoning, so a
// mistake there can't reach the output.
part proofs/audit, proofs/strokes

import ./curve { Band, Curve, Tick, Value }
import ./events { Control, Event, place_in_tick }
import ./fidelity {
  are_in_playing_order, follows_each_note, keeps_pitch, keeps_volume, may_follow, setting_at,
  setting_of, is_true_to_score, keeps_keys_apart, strikes_each_once, moves_key, start_of, end_of,
  is_written, is_same_key, cuts_each_as_seated, is_cut_as_seated, silence_at,
}
import ./knob { Setting }
import ./pitch { Key, semitone }
import ./score { Note, Velocity, level }
import ./synth { Channel, ChannelCount, Seat, Synth, bend_step, max_channels }

// Whether the events are in order, and play just the seated notes, each at its own ticks, within
// the tolerance and at its own volume for as long as it sounds, and cut just where its seat says.
pub fn is_faithful(synth: Synth, notes: [Note], seats: [Seat?], events: [Event]) -> Bool {
  claim result == is_true_to_score(synth, notes, seats, events)

  if seats.size != notes.size or not is_in_order(events) { return false }
  if not has_right_cuts(notes, seats, events) { return false }

  proof rule_1_can_be_obeyed(notes, seats, events)
  channels = replay(synth.channel_count, events) else return false
  var expected = List.filled(channels.size, List<Stroke>())
  for index, note in notes {
    invariant follows_each_note(synth, notes[..index], seats[..index], events)
    invariant every at in 0..index {
      if seats[at] is some(taken) { taken.channel < channels.size }
    }

    invariant every number, strokes in expected {
      strokes == strokes_on(notes, seats, number, index)
    }

    seat = seats[index] else continue
    prove if strikes_each_once(notes, seats, events) { events.has(start_of(note, seat)) }
    channel = channels.get(seat.channel) else return false
    if not channel.follows(synth, note, seat, proof_only(events)) { return false }
    expected[seat.channel].push((note.start, note.end, seat.key, note.velocity))
  }

  for index, channel in channels {
    invariant every earlier in 0..index { is_struck_right(notes, seats, events, earlier) }

    proof right_strokes_match(channel, notes, seats, events, index)
    if not channel.has_played(expected[index]) { return false }
    proof matching_strokes_are_right(channel, notes, seats, events, index)
  }

  proof right_on_every_channel(notes, seats, events, synth.channel_count)
  true
}

fn is_in_order(events: [Event]) -> Bool {
  claim result == are_in_playing_order(events)

  for index in 1..events.size {
    before = events[index - 1]
    after = events[index]
    if (before.tick, place_in_tick(before.action)) > (after.tick, place_in_tick(after.action)) {
      return false
    }
  }

  true
}

fn has_right_cuts(notes: [Note], seats: [Seat?], events: [Event]) -> Bool {
  proved require seats.size == notes.size and are_in_playing_order(events)
  claim result == cuts_each_as_seated(notes, seats, events)

  var silences = List.filled(max_channels, List<Tick>())
  for done, event in events {
    invariant every channel, ticks in silences { are_silences_on(ticks, events[..done], channel) }

    if event.action is :silence { silences[event.channel].push(event.tick) }
  }

  for index, note in notes {
    invariant every at in 0..index {
      if seats[at] is some(taken) { is_cut_as_seated(notes[at], taken, events) }
    }

    seat = seats[index] else continue
    proof first_silence_decides(note, seat, silences[seat.channel], events)
    if seat.cut != first_silence_in(note, silences[seat.channel]) { return false }
    if seat.cut is some(tick) and tick < note.kept_until { return false }
  }

  true
}

// The first of these ticks, which are in order, at which a silence would stop the note.
fn first_silence_in(note: Note, ticks: [Tick]) -> Tick? {
  proved require ticks.is_sorted()
  claim if result is some(first) { ticks.has(first) and note.start < first < note.faded_at() }
  claim every tick in ticks { tick <= note.start or tick >= (result else note.faded_at()) }

  next = try ticks.get(ticks.partition_point(tick => tick <= note.start))
  if next < note.faded_at() { next } else { none }
}

// A start, an end, a key and a velocity.
type Stroke = (Tick, Tick, Key, Velocity)

// From this tick on, a knob has this setting.
data Turn { tick: Tick, setting: Setting }

// What happened on one channel.
data History {
  bends: List<Turn> = [],
  volumes: List<Turn> = [],
  strokes: List<Stroke> = [],
  held: Map<Key, (Tick, Velocity)> = Map(),  // The start and the velocity of each key that's down.
}

// Returns none if an event is for a channel that isn't there, strikes a key that's down, or lets go
// of one that's up.
fn replay(channel_count: ChannelCount, events: [Event]) -> List<History>? {
  proved require are_in_playing_order(events)
  claim if result is some(histories) {
    histories.size == channel_count
      and (every event in events { event.channel < channel_count })
      and every channel, history in histories {
        history.has_turns_of(events, channel) and history.has_keys_of(events, channel)
      }
  }

  claim if can_be_obeyed(events) and every event in events { event.channel < channel_count } {
    result is not none
  }

  var channels = List.filled(channel_count, History {})
  for done, event in events {
    invariant every number, history in channels {
      history.has_turns_of(events[..done], number) and history.has_keys_of(events[..done], number)
    }

    spec before = channels
    edit channel = try channels.get(event.channel)
    if not channel.obey(event) { return none }
    prove every number, history in channels {
      history.has_turns_of(events[..done] + [event], number)
        and history.has_keys_of(events[..done] + [event], number)
    } by {
      next_key(before[number], history, events[..done], event, number)
      next_turn(before[number].bends, events[..done], event, number, :bend)
      next_turn(before[number].volumes, events[..done], event, number, :volume)
    }
  }

  channels
}

fn History.obey(edit self, event: Event) -> Bool {
  claim @bends == turned(old @bends, event, event.channel, :bend)
  claim @volumes == turned(old @volumes, event, event.channel, :volume)
  claim result == (old self).accepts(event)
  claim if result { moves_keys(old self, event, self) }

  tick = event.tick
  match event.action {
    :silence => {}  // It lets go of no key, and turns no knob.
    :bend(setting) => @bends.push(Turn { tick, setting })
    :volume(setting) => @volumes.push(Turn { tick, setting })
    :on(key, velocity) => {
      if @held.has(key) { return false }
      @held[key] = (tick, velocity)
    }
    :off(key) => {
      (start, velocity) = @held.swap_remove(key) else return false
      @strokes.push((start, tick, key, velocity))
    }
  }

  true
}

// Whether no key is left down, and these were the strokes, in any order.
fn History.has_played(self, strokes: [Stroke]) -> Bool {
  claim result == (@held.is_empty() and is_permutation(@strokes, strokes))

  @held.is_empty() and @strokes.sorted() == strokes.sorted()
}

fn History.follows(
  self,
  synth: Synth,
  note: Note,
  seat: Seat,
  events: ProofOnly<List<Event>>,
) -> Bool {
  proved require @has_turns_of(events, seat.channel)
  claim result == (keeps_pitch(synth, note, seat, events) and keeps_volume(note, seat, events))

  step = bend_step(synth.bend_range)
  until = seat.until(note)
  stays_close(note.pitch, until, seat.key * semitone, step, @bends, synth.tolerance)
    and stays_close(note.volume, until, 0, level, @volumes, level - 1)
}

// Whether the knob has been set by the time that the curve begins, and from then until `end`,
// `base` plus that many steps is within the tolerance of it.
fn stays_close(
  curve: Curve,
  end: Tick,
  base: Value,
  step: Value,
  turns: [Turn],
  tolerance: Value,
) -> Bool {
  proved require are_in_order(turns) and curve.from() < end <= curve.until()
  claim result
    == every tick in curve.from()..end { is_close_at(curve, base, step, turns, tolerance, tick) }

  first = turns.partition_point(turn => turn.tick <= curve.from()) - 1
  prove first >= 0 or not is_close_at(curve, base, step, turns, tolerance, curve.from())
  if first < 0 { return false }

  for index in first..turns.size {
    invariant every tick in curve.from()..end {
      if index == turns.size or tick < turns[index].tick {
        is_close_at(curve, base, step, turns, tolerance, tick)
      }
    }

    from = max(turns[index].tick, curve.from())
    if from >= end { break }

    until = if index + 1 < turns.size { min(turns[index + 1].tick, end) } else { end }
    played = base + turns[index].setting * step
    band = Band { low: played - tolerance, high: played + tolerance }
    left_at = curve.leaves(band, from, until)
    if left_at < until { return false }
  }

  true
}
