// Gives each note a channel and a key, or leaves it out.
//
// A note keeps its seat from its start until its tail has faded. Notes that can share a knob two by
// two can all share it together, so a seat is only ever compared with each neighbor in turn.
import ./pitch { Key }
import ./score { Note }
import ./synth { Seat, Synth }
import ./timeline { Timeline }

// Returns each note's seat, or none if it's dropped. The notes are in order of their starts.
pub fn plan(synth: Synth, notes: [Note]) -> List<Seat?> {
  var planner = Planner {
    synth,
    notes,
    seats: notes.map(_ => none),
    timeline: Timeline(notes.map(note => note.start)),
  }

  // The whole of each essential voice goes first, so that no ordinary note can be in its way.
  planner.serve(is_essential: true)
  planner.serve(is_essential: false)
  planner.seats
}

type Planner { synth: Synth, notes: [Note], seats: List<Seat?>, timeline: Timeline }
  claim @seats.size == @notes.size

// Whether every essential note has the seat, or the lack of one, that it had before.
spec fn keeps_essentials(notes: [Note], before: [Seat?], after: [Seat?]) -> Bool {
  before.size == notes.size
    and after.size == notes.size
    and every at in 0..notes.size { not notes[at].is_essential or after[at] == before[at] }
}

spec fn is_ordinary(notes: [Note], index: Int) -> Bool {
  0 <= index < notes.size and not notes[index].is_essential
}

spec fn spares_essentials(notes: [Note], vacancy: Vacancy) -> Bool {
  every blocker in vacancy.blockers { is_ordinary(notes, blocker) }
}

// A seated note that sounds at the same time as another.
data Neighbor { index: Size, key: Key }

// A seat, and the notes that would have to leave it.
data Vacancy { seat: Seat, blockers: List<Size> }

fn Planner.serve(edit self, is_essential: Bool) {
  // Serving the ordinary notes never moves or drops an essential one.
  claim if not is_essential { keeps_essentials(@notes, old @seats, @seats) }

  var dropped = List<Size>()
  for index in 0..@notes.size {
    invariant if not is_essential {
      keeps_essentials(@notes, old @seats, @seats)
        and every left in dropped { is_ordinary(@notes, left) }
    }

    if @notes[index].is_essential != is_essential { continue }
    if not (@try_seat(index) or @try_making_room(index)) { dropped.push(index) }
  }

  // Making room for a later note may have left some for an earlier one.
  for index in dropped { _ = @try_seat(index) }
}

// Seats a note without moving any other, if there's room.
fn Planner.try_seat(edit self, index: Size) -> Bool {
  claim if is_ordinary(@notes, index) { keeps_essentials(@notes, old @seats, @seats) }

  seat = @best_seat(@notes[index]) else return false
  @seat(index, seat)
  true
}

// Seats a note by moving those in its way to other seats. If any of them would be left without one,
// nothing changes.
fn Planner.try_making_room(edit self, index: Size) -> Bool {
  claim if is_ordinary(@notes, index) { keeps_essentials(@notes, old @seats, @seats) }

  for vacancy in @vacancies(@notes[index]) {
    if @try_vacancy(index, vacancy) { return true }
  }

  false
}

fn Planner.try_vacancy(edit self, index: Size, vacancy: Vacancy) -> Bool {
  claim if is_ordinary(@notes, index) and spares_essentials(@notes, vacancy) {
    keeps_essentials(@notes, old @seats, @seats)
  }

  old_seats = vacancy.blockers.map(blocker => @seat_of(blocker))
  for blocker in vacancy.blockers { @unseat(blocker) }
  @seat(index, vacancy.seat)
  if vacancy.blockers.all(blocker => @try_seat(blocker)) { return true }

  @unseat(index)
  for at, blocker in vacancy.blockers { @seat(blocker, old_seats[at]) }
  false
}

// For each channel, the key with the fewest notes in its way. The easiest channels come first.
fn Planner.vacancies(self, note: Note) -> List<Vacancy> {
  claim if not note.is_essential {
    every vacancy in result { spares_essentials(@notes, vacancy) }
  }

  keys = @synth.keys_for(note)
  var found = List<Vacancy>()
  for channel, neighbors in @neighbors_by_channel(note) {
    choices = keys.filter_map(key => @vacancy(note, Seat { channel, key }, neighbors))
    if choices.min_by(choice => choice.blockers.size) is some(easiest) { found.push(easiest) }
  }

  found.sort_by_int(vacancy => vacancy.blockers.size)
  found
}

// Returns none if an essential note would have to move for an ordinary one.
fn Planner.vacancy(self, note: Note, seat: Seat, neighbors: [Neighbor]) -> Vacancy? {
  claim if result is some(vacancy) and not note.is_essential { spares_essentials(@notes, vacancy) }

  var blockers = List<Size>()
  for neighbor in neighbors {
    other = @notes[neighbor.index]
    if @synth.strain(note, seat.key, other, neighbor.key) is not none { continue }
    if other.is_essential and not note.is_essential { return none }
    blockers.push(neighbor.index)
  }

  Vacancy { seat, blockers }
}

// The best seat is the one with the least strain. Among those, a channel that's already in use
// comes before an empty one, and a low one before a high one, which keeps whole channels free.
fn Planner.best_seat(self, note: Note) -> Seat? {
  keys = @synth.keys_for(note)
  var best: Seat? = none, best_cost = (Int.max_value(), true)
  for channel, neighbors in @neighbors_by_channel(note) {
    for key in keys {
      strain = @strain_among(note, key, neighbors) else continue
      cost = (strain, neighbors.is_empty())
      if cost < best_cost {
        best = Seat { channel, key }
        best_cost = cost
      }
    }
  }

  best
}

// The worst strain between a note and a channel's notes, or none if it can't share with them all.
fn Planner.strain_among(self, note: Note, key: Key, neighbors: [Neighbor]) -> Int? {
  var worst = 0
  for neighbor in neighbors {
    worst = max(worst, try @synth.strain(note, key, @notes[neighbor.index], neighbor.key))
  }

  worst
}

fn Planner.neighbors_by_channel(self, note: Note) -> List<List<Neighbor>> {
  var by_channel = List.filled(@synth.channel_count, List<Neighbor>())
  for index in @timeline.sounding(note.start, note.silent_at()) {
    seat = @seat_of(index)
    by_channel[seat.channel].push(Neighbor { index, key: seat.key })
  }

  by_channel
}

fn Planner.seat_of(self, index: Size) -> Seat {
  @seats[index] else panic("the timeline only holds seated notes")
}

fn Planner.seat(edit self, index: Size, seat: Seat) {
  @seats[index] = seat
  @timeline.add(index, @notes[index].silent_at())
}

fn Planner.unseat(edit self, index: Size) {
  @seats[index] = none
  @timeline.remove(index)
}
