// Gives each note a channel and a key, or leaves it out.
//
// A note keeps its seat from its start until its tail has faded. Notes that can share a knob two by
// two can all share it together, so a seat is only ever compared with each neighbor in turn.
import ./pitch { Key }
import ./score { Note }
import ./synth { Seat, Synth }
import ./timeline { Timeline }

// Returns each note's seat, or none if it's dropped. The notes are in order of their starts.
pub fn plan(synth: Synth, notes: [Note]) -> List<Seat?> {
  var planner = Planner {
    synth,
    notes,
    seats: notes.map(_ => none),
    timeline: Timeline(notes.map(note => note.start)),
  }

  // The whole of each essential voice goes first, so that no ordinary note can be in its way.
  planner.serve(is_essential: true)
  planner.serve(is_essential: false)
  planner.seats
}

type Planner { synth: Synth, notes: [Note], seats: List<Seat?>, timeline: Timeline }

// A seated note that sounds at the same time as another.
data Neighbor { index: Size, key: Key }

fn Planner.serve(edit self, is_essential: Bool) {
  for index in 0..@notes.size {
    if @notes[index].is_essential == is_essential { _ = @try_seat(index) }
  }
}

// Seats a note without moving any other, if there's room.
fn Planner.try_seat(edit self, index: Size) -> Bool {
  seat = @best_seat(@notes[index]) else return false
  @seats[index] = seat
  @timeline.add(index, @notes[index].silent_at())
  true
}

// The best seat is the one with the least strain. Among those, a channel that's already in use
// comes before an empty one, and a low one before a high one, which keeps whole channels free.
fn Planner.best_seat(self, note: Note) -> Seat? {
  keys = @synth.keys_for(note)
  var best: Seat? = none, best_cost = (Int.max_value(), true)
  for channel, neighbors in @neighbors_by_channel(note) {
    for key in keys {
      strain = @strain_among(note, key, neighbors) else continue
      cost = (strain, neighbors.is_empty())
      if cost < best_cost {
        best = Seat { channel, key }
        best_cost = cost
      }
    }
  }

  best
}

// The worst strain between a note and a channel's notes, or none if it can't share with them all.
fn Planner.strain_among(self, note: Note, key: Key, neighbors: [Neighbor]) -> Int? {
  var worst = 0
  for neighbor in neighbors {
    worst = max(worst, try @synth.strain(note, key, @notes[neighbor.index], neighbor.key))
  }

  worst
}

fn Planner.neighbors_by_channel(self, note: Note) -> List<List<Neighbor>> {
  var by_channel = List.filled(@synth.channel_count, List<Neighbor>())
  for index in @timeline.sounding(note.start, note.silent_at()) {
    seat = @seats[index] else panic("the timeline only holds seated notes")
    by_channel[seat.channel].push(Neighbor { index, key: seat.key })
  }

  by_channel
}
