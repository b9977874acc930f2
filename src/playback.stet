// Turns a score into what the synthesizer plays.
part proofs/playback

import ./audit { is_faithful }
import ./events { Action, Event, place_in_tick }
import ./fidelity { is_true_to_score }
import ./holds { Hold, can_be_followed, follow, start_in_order }
import ./knob { Demand, Setting }
import ./pitch { Key, cent }
import ./planner { plan }
import ./score { Note, are_in_order_of_starts, level }
import ./seating { is_playable, key_beside }
import ./synth { Channel, Seat, Synth, bend_demand, volume, volume_demand, volume_is_in_range }

// How far a slide or a swell moves before its channel follows.
const bend_stride = cent
const volume_stride = level / 2

// There's a seat or none for each note, and a list of bends for each channel.
pub data Playback { seats: List<Seat?>, bends: List<List<Hold>>, events: List<Event> }

pub fn perform(synth: Synth, notes: [Note]) -> Playback {
  require are_in_order_of_starts(notes)
  claim is_true_to_score(synth, notes, result.seats, result.events)

  seats = plan(synth, notes)
  var events = key_events(notes, seats), bends = List<List<Hold>>()
  for channel in 0..synth.channel_count {
    demands = demands_on(synth, notes, seats, channel)
    bend_holds = follow(synth.bend(), bend_stride, demands.bends)
    volume_holds = follow(volume, volume_stride, demands.volumes)
    add_turns(edit events, channel, bend_holds, setting => :bend(setting))
    add_turns(edit events, channel, volume_holds, setting => :volume(setting))
    bends.push(bend_holds)
  }

  events.sort_by_int(event => 3 * event.tick + place_in_tick(event.action))
  if not is_faithful(synth, notes, seats, events) { panic("the events don't match the score") }
  Playback { seats, bends, events }
}

// What the notes of one channel want, in order.
data Demands { bends: List<Demand> = [], volumes: List<Demand> = [] }

fn demands_on(synth: Synth, notes: [Note], seats: [Seat?], channel: Channel) -> Demands {
  require seats.size == notes.size
  proved require are_in_order_of_starts(notes) and is_playable(synth, notes, seats)
  claim can_be_followed(synth.bend(), result.bends) and can_be_followed(volume, result.volumes)

  var demands = Demands {}
  for index, note in notes {
    invariant demands.are_from(notes, seats, channel, index)
    invariant start_in_order(demands.bends) and start_in_order(demands.volumes)

    if seats[index] is some(seat) and seat.channel == channel {
      demands.bends.push(bend_demand(note, seat.key))
      demands.volumes.push(volume_demand(note))
    }
  }

  proof channel_can_share(synth, notes, seats, channel)
  demands
}

fn key_events(notes: [Note], seats: [Seat?]) -> List<Event> {
  require seats.size == notes.size

  var events = List<Event>()
  for index, note in notes {
    seat = seats[index] else continue
    channel = seat.channel
    events.push(Event { tick: note.start, channel, action: :on(seat.key, note.velocity) })
    events.push(Event { tick: note.end, channel, action: :off(seat.key) })
  }

  events
}

// The first setting is always sent, since the last piece may have left the knob anywhere.
fn add_turns(
  edit events: List<Event>,
  channel: Channel,
  holds: [Hold],
  turn: fn(Setting) -> Action,
) {
  for index, hold in holds {
    if index > 0 and holds[index - 1].setting == hold.setting { continue }
    events.push(Event { tick: hold.from, channel, action: turn(hold.setting) })
  }
}
