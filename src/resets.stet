// Puts each channel back as the next piece expects it.
import ./curve { Tick }
import ./events { Control, Event, place_in_tick }
import ./knob { Setting }
import ./score { Note, highest_level }
import ./synth { Channel, Seat, max_channels }

table resting_setting(control: Control) -> Setting {
  :bend   => 0
  :volume => highest_level
}

// Adds a turn for each knob that the finished events leave out of place.
pub fn add_resets(edit events: List<Event>, notes: [Note], seats: [Seat?]) {
  require seats.size == notes.size

  for channel, ending in endings(notes, seats) {
    tick = ending else continue
    put_back(edit events, channel, :bend, tick)
    put_back(edit events, channel, :volume, tick)
  }
}

// For each channel that plays a note, the tick from which none is heard. Tails count, since a
// reset would retune one that's still fading.
fn endings(notes: [Note], seats: [Seat?]) -> List<Tick?> {
  require seats.size == notes.size

  var latest: List<Tick?> = List.filled(max_channels, none)
  for index, note in notes {
    seat = seats[index] else continue
    latest[seat.channel] = max(latest[seat.channel] else 0, seat.until(note))
  }

  latest
}

fn put_back(edit events: List<Event>, channel: Channel, control: Control, tick: Tick) {
  reset = Event { tick, channel, action: control.turn_to(resting_setting(control)) }
  last_turn = events.last_where(event => event.channel == channel and event.action.turns(control))
  if last_turn?.action == reset.action { return }

  events.insert(events.partition_point(event => position(event) <= position(reset)), reset)
}

// A tick's bends and volumes go by channel.
fn position(event: Event) -> (Tick, u8, Channel) {
  (event.tick, place_in_tick(event.action), event.channel)
}
