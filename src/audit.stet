// Replays finished events against the score. It shares none of the planner's reasoning, so a
// mistake there can't reach the output.
import ./curve { Band, Curve, Tick, Value }
import ./events { Event, place_in_tick }
import ./knob { Amount }
import ./pitch { semitone }
import ./score { Note, level }
import ./synth { Seat, Synth, bend_step }

// Whether the events are in order, and play just the seated notes, each at its own ticks, within
// the tolerance and at its own volume for as long as it sounds.
pub fn is_faithful(synth: Synth, notes: [Note], seats: [Seat?], events: [Event]) -> Bool {
  if seats.size != notes.size or not is_in_order(events) { return false }

  channels = replay(synth, events) else return false
  var expected = List.filled(channels.size, List<Stroke>())
  for index, note in notes {
    seat = seats[index] else continue
    channel = channels.get(seat.channel) else return false
    if not stays_close(note.pitch, seat.key * semitone, channel.bends, synth.tolerance) {
      return false
    }

    if not stays_close(note.volume, 0, channel.volumes, level - 1) { return false }
    expected[seat.channel].push((note.start, note.end, seat.key, note.velocity))
  }

  for index, channel in channels {
    if not channel.held.is_empty() or channel.strokes.sorted() != expected[index].sorted() {
      return false
    }
  }

  true
}

fn is_in_order(events: [Event]) -> Bool {
  for index in 1..events.size {
    before = events[index - 1]
    after = events[index]
    if (before.tick, place_in_tick(before.action)) > (after.tick, place_in_tick(after.action)) {
      return false
    }
  }

  true
}

// A start, an end, a key and a velocity.
type Stroke = (Int, Int, Int, Int)

// From this tick on, a knob adds this amount, in the units of a curve.
data Turn { tick: Tick, amount: Amount }

// What happened on one channel.
data History {
  bends: List<Turn> = [],
  volumes: List<Turn> = [],
  strokes: List<Stroke> = [],
  held: Map<Int, (Int, Int)> = Map(),  // The start and the velocity of each key that's down.
}

// Returns none if an event is for a channel that isn't there, strikes a key that's down, or lets go
// of one that's up.
fn replay(synth: Synth, events: [Event]) -> List<History>? {
  var channels = List.filled(synth.channel_count, History {})
  for event in events {
    edit channel = try channels.get(event.channel)
    tick = event.tick
    match event.action {
      :bend(setting) =>
        channel.bends.push(Turn { tick, amount: setting * bend_step(synth.bend_range) })
      :volume(setting) => channel.volumes.push(Turn { tick, amount: setting * level })
      :on(key, velocity) => {
        if channel.held.has(key) { return none }
        channel.held[key] = (tick, velocity)
      }
      :off(key) => {
        (start, velocity) = try channel.held.swap_remove(key)
        channel.strokes.push((start, tick, key, velocity))
      }
    }
  }

  channels
}

// Whether the knob has been set by the time that the curve begins, and from then on `base` plus the
// knob is within the tolerance of it. The turns are in order.
fn stays_close(curve: Curve, base: Value, turns: [Turn], tolerance: Value) -> Bool {
  claim if result { turns.size > 0 }
  claim if result and are_in_order(turns) {
    turns[0].tick <= curve.from()
      and every at in 0..turns.size { is_close_during(curve, base, turns, tolerance, at) }
  }

  first = turns.partition_point(turn => turn.tick <= curve.from()) - 1
  if first < 0 { return false }

  for index in first..turns.size {
    from = max(turns[index].tick, curve.from())
    if from >= curve.until() { break }

    until = if index + 1 < turns.size {
      min(turns[index + 1].tick, curve.until())
    } else {
      curve.until()
    }

    played = base + turns[index].amount
    band = Band { low: played - tolerance, high: played + tolerance }
    if curve.leaves(band, from, until) < until { return false }
  }

  true
}

spec fn are_in_order(turns: [Turn]) -> Bool {
  every late in 0..turns.size {
    every early in 0..late { turns[early].tick <= turns[late].tick }
  }
}

// At every tick of the curve from one turn until the next.
spec fn is_close_during(curve: Curve, base: Int, turns: [Turn], tolerance: Int, at: Int) -> Bool {
  every tick in curve.from()..curve.until() {
    if 0 <= at < turns.size
        and turns[at].tick <= tick
        and (at + 1 == turns.size or tick < turns[at + 1].tick) {
      (base + turns[at].amount - curve.at(tick)).abs() <= tolerance
    }
  }
}
