// Puts each channel back as the next piece expects it.
part proofs/resets

import ./curve { Tick }
import ./events { Control, Event }
import ./fidelity {
  are_in_playing_order, has_finished, is_reset, setting_at, setting_of, without_resets,
}
import ./knob { Setting }
import ./score { Note, highest_level }
import ./synth { Channel, Seat, max_channels }

table resting_setting(control: Control) -> Setting {
  :bend   => 0
  :volume => highest_level
}

// Adds a turn for each knob that the finished events leave out of place.
pub fn add_resets(edit events: List<Event>, notes: [Note], seats: [Seat?]) {
  require seats.size == notes.size
  proved require are_in_playing_order(events)
  proved require every event in events { not is_reset(event, notes, seats) }
  claim are_in_playing_order(events) and without_resets(events, notes, seats) == old events
  claim are_put_back(old events, events, notes, seats, max_channels)

  for channel, ending in endings(notes, seats) {
    // The earlier channels have been put back, and nothing else has changed.
    invariant are_in_playing_order(events) and without_resets(events, notes, seats) == old events
    invariant are_put_back(old events, events, notes, seats, channel)
    invariant every event in events { event.channel < channel or not is_reset(event, notes, seats) }

    tick = ending else continue
    add_reset(edit events, channel, :bend, tick)
    add_reset(edit events, channel, :volume, tick)
  }
}

// The first channels' knobs are at rest once they've finished. The rest are as they were.
pub spec fn are_put_back(
  before: [Event],
  after: [Event],
  notes: [Note],
  seats: [Seat?],
  done: Int,
) -> Bool {
  every channel: Channel {
    every control: Control {
      every tick: Tick {
        setting_at(after, channel, control, tick)
          == if channel < done and has_finished(notes, seats, channel, tick) {
            resting_setting(control)
          } else {
            setting_at(before, channel, control, tick)
          }
      }
    }
  }
}

// For each channel that plays a note, the tick from which none is heard. Tails count, since a
// reset would retune one that's still fading.
fn endings(notes: [Note], seats: [Seat?]) -> List<Tick?> {
  require seats.size == notes.size
  claim result.size == max_channels
  claim every channel, ending in result {
    every tick: Tick {
      has_finished(notes, seats, channel, tick) == (ending is some(from) and from <= tick)
    }
  }

  var latest: List<Tick?> = List.filled(max_channels, none)
  for index, note in notes {
    invariant are_endings(latest, notes, seats, index)

    seat = seats[index] else continue
    latest[seat.channel] = max(latest[seat.channel] else 0, seat.until(note))
  }

  latest
}

fn reset_at(tick: Tick, channel: Channel, control: Control) -> Event {
  Event { tick, channel, action: control.turn_to(resting_setting(control)) }
}

// Adds nothing if the knob is at rest already. Within its tick, it goes after the turns of its own
// channel and of lower ones, so a bend has to be added before a volume.
fn add_reset(edit events: List<Event>, channel: Channel, control: Control, tick: Tick) {
  proved require are_in_playing_order(events)
  proved require every event in events {
    event.tick < tick or setting_of(event, channel, control) is none
  }

  claim are_in_playing_order(events) and rests_from(old events, events, channel, control, tick)
  claim adds_at_most(old events, events, reset_at(tick, channel, control))

  reset = reset_at(tick, channel, control)
  last_turn = events.last_where(event => event.channel == channel and event.action.turns(control))
  if last_turn?.action == reset.action { return }

  at = events.partition_point(
    event => (event.position(), event.channel) <= (reset.position(), channel)
  )
  proof comes_to_rest(events, at, reset, control)
  events.insert(at, reset)
}
