// Gives each note a channel and a key, or leaves it out.
//
// A note keeps its seat from its start until its tail has faded or been cut. Notes that can share a
// knob two by two can all share it together, so a seat is only ever compared with each neighbor in
// turn.
part cutting, planner/search, planner/bookkeeping, proofs/planner

import ./curve { Band, Tick, max_score_tick }
import ./pitch { Key, highest_key }
import ./score { Note, are_in_order_of_starts }
import ./seating {
  fits, has_free_seat, has_no_room, has_room, is_free, is_in_tune, is_playable, seat_beside,
}
import ./synth { Channel, Seat, Synth, max_channels, sharing_is_mutual }
import ./timeline { Timeline }

// Looking for a seat takes time by a note's length, so a drone can't look again for each short note
// that it's in the way of. This is enough that the crowded scores in test/ lose nothing by it.
const max_tries_to_move = 32

// Returns each note's seat, or none if it's dropped.
pub fn plan(synth: Synth, notes: [Note]) -> List<Seat?> {
  require are_in_order_of_starts(notes)
  claim never panics except ["deep recursion"]

  // Each note's key reaches its whole slide, and the notes on a channel can share it two by two.
  claim is_playable(synth, notes, result)

  // No note is dropped if a channel has room for it.
  claim every index, note in notes {
    result[index] is not none or has_no_room(synth, notes, result, note)
  }

  var planner = Planner {
    synth,
    notes,
    has_cuttable_tail: notes.any(note => note.kept_until < note.faded_at()),
    seats: notes.map(_ => none),
    tries_to_move: notes.map(_ => 0),
    last_seated: [0; max_channels],
    timeline: Timeline(notes.map(note => note.start)),
  }

  // The whole of each essential voice goes first, so that no ordinary note can be in its way.
  planner.serve(is_essential: true)
  planner.serve(is_essential: false)
  planner.seats
}

type Planner {
  synth: Synth,
  notes: [Note],
  has_cuttable_tail: Bool,  // If not, no time is spent on looking for cuts.
  seats: List<Seat?>,
  tries_to_move: List<Int>,
  last_seated: [Size; max_channels],  // On each channel. It's only a hint, and may have left.
  timeline: Timeline,
}
  claim @seats.size == @notes.size and @timeline.starts.size == @notes.size
  claim @tries_to_move.size == @notes.size
  claim is_playable(@synth, @notes, @seats)
  // The timeline has just the seated notes.
  claim every at in 0..@notes.size {
    @timeline.starts[at] == @notes[at].start
      and @timeline.until_of(at)
        == if @seats[at] is some(seat) { seat.until(@notes[at]) } else { 0 }
  }

// A note and a seat, which is either the one that it has or one that it might be given.
data Placement { index: Size, seat: Seat }

// A seat, and the notes that would have to leave it.
data Vacancy { seat: Seat, blockers: List<Size> }

// Whether they left. If not, one had nowhere to go, or the silences behind them couldn't be
// settled.
type Move = made | stuck | unsettled

fn Planner.serve(edit self, is_essential: Bool) {
  proved require @is_turn_of(is_essential)
  proved require every at in 0..@notes.size {
    @notes[at].is_essential != is_essential or @seats[at] is none
  }

  claim @is_turn_of(is_essential)
  claim every at in 0..@notes.size {
    if @notes[at].is_essential == is_essential and @seats[at] is none {
      has_no_room(@synth, @notes, @seats, @notes[at])
    }
  }

  // Serving the ordinary notes never moves or drops an essential one.
  claim if not is_essential { keeps_essentials(@notes, old @seats, @seats) }

  var dropped = List<Size>()
  for index in 0..@notes.size {
    invariant every at in 0..@notes.size {
      if @notes[at].is_essential == is_essential {
        (@seats[at] is none) == (at >= index or dropped.has(at))
      }
    }

    invariant every left in dropped { left < index and @notes[left].is_essential == is_essential }

    // Ordinary notes are only ever moved or cut among themselves.
    invariant is_essential or keeps_essentials(@notes, old @seats, @seats)

    if @notes[index].is_essential != is_essential { continue }
    if not (@try_seat(index) or @try_making_room(index) or @try_cutting(index)) {
      dropped.push(index)
    }
  }

  // Making room for a later note may have left some for an earlier one. Where tails can be cut, so
  // may seating one that was dropped.
  loop {
    decreases dropped.size

    // Each pass is given just the notes that still have no seat.
    invariant @is_turn_of(is_essential) and @are_dropped(dropped, is_essential)

    // The prover can find this by itself, but not reliably.
    invariant is_essential or keeps_essentials(@notes, old @seats, @seats)

    left = @try_again(dropped, is_essential)
    if left.size == dropped.size or not @has_cuttable_tail { return }
    dropped = left
  }
}

// Returns the notes that still have no seat.
fn Planner.try_again(edit self, dropped: [Size], is_essential: Bool) -> List<Size> {
  proved require @is_turn_of(is_essential) and @are_dropped(dropped, is_essential)
  claim @is_turn_of(is_essential) and @are_dropped(result, is_essential)
  claim result.size <= dropped.size
  claim if result.size == dropped.size or not @has_cuttable_tail {
    every index in result { has_no_room(@synth, @notes, @seats, @notes[index]) }
  }

  claim if not is_essential { keeps_essentials(@notes, old @seats, @seats) }

  var left = List<Size>()
  for done, index in dropped {
    invariant @is_turn_of(is_essential) and left.size <= done and are_rising(left)
    invariant every later in done..dropped.size {
      @seats[dropped[later]] is none and every earlier in left { earlier < dropped[later] }
    }

    invariant every earlier in left {
      earlier < @notes.size
        and @notes[earlier].is_essential == is_essential
        and @seats[earlier] is none
    }

    invariant every at in 0..@notes.size {
      if @notes[at].is_essential == is_essential and @seats[at] is none {
        left.has(at) or any later in done..dropped.size { dropped[later] == at }
      }
    }

    invariant if left.size == done or not @has_cuttable_tail {
      every earlier in left { has_no_room(@synth, @notes, @seats, @notes[earlier]) }
    }

    if not (@try_seat(index) or @try_cutting(index)) { left.push(index) }
  }

  left
}

// Seats a note by moving those in its way to other seats. If any of them would be left without one,
// or the silences that they leave can't be settled, nothing changes.
fn Planner.try_making_room(edit self, index: Size) -> Bool {
  proved require index < @notes.size and @seats[index] is none
  proved require not has_free_seat(@synth, @notes, @seats, @notes[index])
  claim if result { adds_only(old @seats, @seats, index) } else { @seats == old @seats }
  claim if is_ordinary(@notes, index) { keeps_essentials(@notes, old @seats, @seats) }

  var unsettled = List<Vacancy>()
  vacancies = @vacancies(@notes[index])
  for vacancy in vacancies {
    invariant @seats == old @seats and every earlier in unsettled { vacancies.has(earlier) }

    match @try_vacancy(index, vacancy, is_sparing: false) {
      :made => return true
      :stuck => {}
      :unsettled => unsettled.push(vacancy)
    }
  }

  // A note is only counted on to stop dead if no other move can be made.
  for vacancy in unsettled {
    invariant @seats == old @seats

    if @try_vacancy(index, vacancy, is_sparing: true) is :made { return true }
  }

  false
}

// A sparing move is a second look at one that was unsettled, so it isn't another try for its notes.
fn Planner.try_vacancy(edit self, index: Size, vacancy: Vacancy, is_sparing: Bool) -> Move {
  proved require index < @notes.size and @seats[index] is none
  proved require not has_free_seat(@synth, @notes, @seats, @notes[index])
  proved require is_vacancy(@synth, @notes, @seats, @notes[index], vacancy)
  claim if result is :made { adds_only(old @seats, @seats, index) } else { @seats == old @seats }
  claim if is_ordinary(@notes, index) and moves_no_essential(@notes, vacancy) {
    keeps_essentials(@notes, old @seats, @seats)
  }

  spec before = @seats
  old_seats = vacancy.blockers.map(blocker => @seats[blocker])
  @unseat_all(vacancy.blockers)
  @seat(index, vacancy.seat)
  have_moved = @try_seating_all(vacancy.blockers, is_new_try: not is_sparing)
  if have_moved and @try_settling(@stretch_left_by(vacancy, @notes[index], is_sparing)) {
    return :made
  }

  @unseat(index)
  @restore_seats(vacancy.blockers, old_seats, proof_only(before))
  if have_moved { :unsettled } else { :stuck }
}

// Stops at the first note that has no room, or has used up its tries.
fn Planner.try_seating_all(edit self, indexes: [Size], is_new_try: Bool) -> Bool {
  proved require every index in indexes { index < @notes.size }
  claim every at in 0..@notes.size { indexes.has(at) or @seats[at] == (old @seats)[at] }
  claim if result {
    every index in indexes { @seats[index] is not none }
  }

  for index in indexes {
    if is_new_try {
      if @tries_to_move[index] >= max_tries_to_move { return false }
      @tries_to_move[index] += 1
    }

    if not @try_seat(index) { return false }
  }

  true
}

// For each channel, the key with the fewest notes in its way. The easiest channels come first.
fn Planner.vacancies(self, note: Note) -> List<Vacancy> {
  claim every vacancy in result { is_vacancy(@synth, @notes, @seats, note, vacancy) }
  claim if not note.is_essential {
    every vacancy in result { moves_no_essential(@notes, vacancy) }
  }

  keys = @synth.keys_for(note)
  var found = List<Vacancy>()
  for channel, neighbors in @neighbors_by_channel(note) {
    choices = @distinct_keys(note, keys, neighbors)
      .filter_map(key => @vacancy(note, Seat { channel, key }, neighbors))
    if choices.min_by(choice => choice.blockers.size) is some(easiest) { found.push(easiest) }
  }

  found.sort_by_int(vacancy => vacancy.blockers.size)
  found
}

// Returns none if an essential note would have to move for an ordinary one.
fn Planner.vacancy(self, note: Note, seat: Seat, neighbors: [Placement]) -> Vacancy? {
  spec is_offered = seat.channel < @synth.channel_count
    and @synth.can_play(note, seat.key)
    and seat.cut is none
    and @are_neighbors(note, seat.channel, neighbors)
  claim if result is some(vacancy) and is_offered {
    is_vacancy(@synth, @notes, @seats, note, vacancy)
  }

  claim if result is some(vacancy) and not note.is_essential { moves_no_essential(@notes, vacancy) }

  var blockers = List<Size>()
  for done, neighbor in neighbors {
    invariant if is_offered {
      every blocker in blockers { blocker < @seats.size and @seats[blocker] is not none }
    }

    invariant every earlier in neighbors[..done] {
      not is_offered
        or blockers.has(earlier.index)
        or @synth.can_share(note, seat, @notes[earlier.index], earlier.seat)
    }

    other = @notes[neighbor.index]
    if @synth.strain(note, seat, other, neighbor.seat) is not none { continue }
    if other.is_essential and not note.is_essential { return none }
    blockers.push(neighbor.index)
  }

  Vacancy { seat, blockers }
}
