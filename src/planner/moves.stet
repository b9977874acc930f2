// Saves a note by moving those in its way to other seats.
part of planner

// Looking for a seat takes time by a note's length, so a drone can't look again for each short note
// that it's in the way of. This is enough that the crowded scores in test/ lose nothing by it.
const max_tries_to_move = 32

// A seat, and the notes that would have to leave it.
data Vacancy { seat: Seat, blockers: List<Size> }

// Whether they left. If not, one had nowhere to go, or the silences behind them couldn't be
// settled.
type Move = made | stuck | unsettled

// Seats a note by moving those in its way to other seats. If any of them would be left without one,
// or the silences that they leave can't be settled, nothing changes.
fn Planner.try_making_room(edit self, index: Size) -> Bool {
  proved require index < @notes.size and @seats[index] is none
  proved require not has_free_seat(@synth, @notes, @seats, @notes[index])
  claim if result { adds_only(old @seats, @seats, index) } else { @seats == old @seats }
  claim if is_ordinary(@notes, index) { keeps_essentials(@notes, old @seats, @seats) }

  var unsettled = List<Vacancy>()
  vacancies = @vacancies(@notes[index])
  for vacancy in vacancies {
    invariant @seats == old @seats and every earlier in unsettled { vacancies.has(earlier) }

    match @try_vacancy(index, vacancy, dead_stops: :nobody, is_new_try: true) {
      :made => return true
      :stuck => {}
      :unsettled => unsettled.push(vacancy)
    }
  }

  // A note is only counted on to stop dead if no other move can be made. These notes have been
  // charged for their tries already.
  for vacancy in unsettled {
    invariant @seats == old @seats

    move = @try_vacancy(index, vacancy, dead_stops: :anyone(none), is_new_try: false)
    if move is :made { return true }
  }

  false
}

// Changes nothing but the count of tries, unless the move is made.
fn Planner.try_vacancy(
  edit self,
  index: Size,
  vacancy: Vacancy,
  dead_stops: DeadStops,
  is_new_try: Bool,
) -> Move {
  proved require index < @notes.size and @seats[index] is none
  proved require not has_free_seat(@synth, @notes, @seats, @notes[index])
  proved require is_vacancy(@synth, @notes, @seats, @notes[index], vacancy)
  claim if result is :made { adds_only(old @seats, @seats, index) } else { @seats == old @seats }
  claim if is_ordinary(@notes, index) and moves_no_essential(@notes, vacancy) {
    keeps_essentials(@notes, old @seats, @seats)
  }

  spec before = @seats
  old_seats = vacancy.blockers.map(blocker => @seats[blocker])
  @unseat_all(vacancy.blockers)
  @seat(index, vacancy.seat)
  have_moved = @try_seating_all(vacancy.blockers, is_new_try)
  if have_moved and @try_settling(@stretch_left_by(vacancy, @notes[index], dead_stops)) {
    return :made
  }

  @unseat(index)
  @restore_seats(vacancy.blockers, old_seats, proof_only(before))
  if have_moved { :unsettled } else { :stuck }
}

// Stops at the first note that has no room, or has used up its tries.
fn Planner.try_seating_all(edit self, indexes: [Size], is_new_try: Bool) -> Bool {
  proved require every index in indexes { index < @notes.size }
  claim every at in 0..@notes.size { indexes.has(at) or @seats[at] == (old @seats)[at] }
  claim if result {
    every index in indexes { @seats[index] is not none }
  }

  for index in indexes {
    if is_new_try {
      if @tries_to_move[index] >= max_tries_to_move { return false }
      @tries_to_move[index] += 1
    }

    if not @try_seat(index) { return false }
  }

  true
}

// Takes out the silences that a move has left with no reason. Returns false, and changes nothing,
// if the tails that would then ring on don't fit, or would cost another some ticks.
fn Planner.try_settling(edit self, stretch: Stretch) -> Bool {
  claim if result { keeps_seated(old @seats, @seats) } else { @seats == old @seats }
  claim if not stretch.is_essential { keeps_essentials(@notes, old @seats, @seats) }

  if not @has_cuttable_tail { return true }

  changes = @changes_in(stretch, none)
  @ticks_lost(changes) == 0 and @try_reseating(changes)
}

// A note that has left may have been the reason for a silence at its start, or for one in its tail.
fn Planner.stretch_left_by(self, vacancy: Vacancy, note: Note, dead_stops: DeadStops) -> Stretch {
  proved require every blocker in vacancy.blockers { blocker < @notes.size }
  claim result.is_essential == note.is_essential

  var from = note.start, until = note.start
  for blocker in vacancy.blockers {
    from = min(from, @notes[blocker].start)
    until = max(until, @notes[blocker].faded_at())
  }

  Stretch {
    channel: vacancy.seat.channel,
    from,
    until,
    is_essential: note.is_essential,
    dead_stops,
  }
}

// For each channel, the key with the fewest notes in its way. The easiest channels come first.
fn Planner.vacancies(self, note: Note) -> List<Vacancy> {
  claim every vacancy in result { is_vacancy(@synth, @notes, @seats, note, vacancy) }
  claim if not note.is_essential {
    every vacancy in result { moves_no_essential(@notes, vacancy) }
  }

  keys = @synth.keys_for(note)
  var found = List<Vacancy>()
  for channel, neighbors in @neighbors_by_channel(note) {
    choices = @distinct_keys(note, keys, neighbors)
      .filter_map(key => @vacancy(note, Seat { channel, key }, neighbors))
    if choices.min_by(choice => choice.blockers.size) is some(easiest) { found.push(easiest) }
  }

  found.sort_by_int(vacancy => vacancy.blockers.size)
  found
}

// Returns none if an essential note would have to move for an ordinary one.
fn Planner.vacancy(self, note: Note, seat: Seat, neighbors: [Placement]) -> Vacancy? {
  spec is_offered = seat.channel < @synth.channel_count
    and @synth.can_play(note, seat.key)
    and seat.cut is none
    and @are_neighbors(note, seat.channel, neighbors)
  claim if result is some(vacancy) and is_offered {
    is_vacancy(@synth, @notes, @seats, note, vacancy)
  }

  claim if result is some(vacancy) and not note.is_essential { moves_no_essential(@notes, vacancy) }

  var blockers = List<Size>()
  for done, neighbor in neighbors {
    invariant if is_offered {
      every blocker in blockers { blocker < @seats.size and @seats[blocker] is not none }
    }

    invariant every earlier in neighbors[..done] {
      not is_offered
        or blockers.has(earlier.index)
        or @synth.can_share(note, seat, @notes[earlier.index], earlier.seat)
    }

    other = @notes[neighbor.index]
    if @synth.strain(note, seat, other, neighbor.seat) is not none { continue }
    if other.is_essential and not note.is_essential { return none }
    blockers.push(neighbor.index)
  }

  Vacancy { seat, blockers }
}
