// Turns a score into what the synthesizer plays.
import ./audit { is_faithful }
import ./events { Action, Event, place_in_tick }
import ./holds { Hold, follow }
import ./knob { Demand, Setting }
import ./pitch { cent }
import ./planner { plan }
import ./score { Note, level }
import ./synth { Channel, Seat, Synth, bend_demand, volume, volume_demand }

// How far a slide or a swell moves before its channel follows.
const bend_stride = cent
const volume_stride = level / 2

// There's a seat or none for each note, and a list of bends for each channel.
pub data Playback { seats: List<Seat?>, bends: List<List<Hold>>, events: List<Event> }

// The notes are in order of their starts.
pub fn perform(synth: Synth, notes: [Note]) -> Playback {
  claim is_faithful(synth, notes, result.seats, result.events)

  seats = plan(synth, notes)
  var events = key_events(notes, seats), bends = List<List<Hold>>()
  for channel in 0..synth.channel_count {
    var bend_demands = List<Demand>(), volume_demands = List<Demand>()
    for index, note in notes {
      if seats[index] is some(seat) and seat.channel == channel {
        bend_demands.push(bend_demand(note, seat.key))
        volume_demands.push(volume_demand(note))
      }
    }

    bend_holds = follow(synth.bend(), bend_stride, bend_demands)
    volume_holds = follow(volume, volume_stride, volume_demands)
    add_turns(edit events, channel, bend_holds, setting => :bend(setting))
    add_turns(edit events, channel, volume_holds, setting => :volume(setting))
    bends.push(bend_holds)
  }

  events.sort_by_int(event => 3 * event.tick + place_in_tick(event.action))
  if not is_faithful(synth, notes, seats, events) { panic("the events don't match the score") }
  Playback { seats, bends, events }
}

fn key_events(notes: [Note], seats: [Seat?]) -> List<Event> {
  require seats.size == notes.size

  var events = List<Event>()
  for index, note in notes {
    seat = seats[index] else continue
    channel = seat.channel
    events.push(Event { tick: note.start, channel, action: :on(seat.key, note.velocity) })
    events.push(Event { tick: note.end, channel, action: :off(seat.key) })
  }

  events
}

// The first setting is always sent, since the last piece may have left the knob anywhere.
fn add_turns(
  edit events: List<Event>,
  channel: Channel,
  holds: [Hold],
  turn: fn(Setting) -> Action,
) {
  for index, hold in holds {
    if index > 0 and holds[index - 1].setting == hold.setting { continue }
    events.push(Event { tick: hold.from, channel, action: turn(hold.setting) })
  }
}
