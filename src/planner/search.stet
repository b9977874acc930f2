// Finds the best seat that has room for a note as things are.
part of planner

// Seats a note without moving any other, if there's room.
fn Planner.try_seat(edit self, index: Size) -> Bool {
  require index < @notes.size
  claim if result { @seats[index] is not none } else { @seats == old @seats }
  claim every at in 0..@notes.size { at == index or @seats[at] == (old @seats)[at] }
  claim if is_ordinary(@notes, index) { keeps_essentials(@notes, old @seats, @seats) }
  claim if not result and @is_turn_of(@notes[index].is_essential) {
    has_no_room(@synth, @notes, @seats, @notes[index])
  }

  // No note goes out of tune to share a channel while one is free.
  claim if has_free_seat(@synth, @notes, old @seats, @notes[index]) {
    result
      and @seats[index] is some(taken)
      and is_in_tune(@synth, @notes, old @seats, @notes[index], taken)
  }

  if @is_shut_out(@notes[index]) { return false }

  seat = @best_seat(index) else return false
  @seat(index, seat)
  true
}

// Whether the last note on each channel is enough to keep this one off it. Most searches in a
// crowded passage end that way, and then needn't list all the tails of a part that's left to ring.
fn Planner.is_shut_out(self, note: Note) -> Bool {
  claim if result { not has_free_seat(@synth, @notes, @seats, note) }
  claim if result and @is_turn_of(note.is_essential) { has_no_room(@synth, @notes, @seats, note) }

  for channel in 0..@synth.channel_count {
    last = @last_seated[channel]
    some(some(taken)) = @seats.get(last) else return false
    other = @notes[last]
    is_beside = other.start < note.faded_at() and note.start < taken.until(other)
    if taken.channel != channel or not is_beside { return false }

    beside = @synth.keys_beside(note, other, taken)
    for key in beside.from..beside.until {
      invariant every seat: Seat {
        if seat.channel == channel and seat.cut is none and seat.key < key {
          not @synth.has_room_for(note, seat, other, taken)
        }
      }

      if @synth.strain(note, Seat { channel, key }, other, taken) is not none { return false }
    }
  }

  true
}

// The best seat is the one with the least strain. Among those, a channel that's already in use
// comes before an empty one, and a low one before a high one, which keeps whole channels free.
fn Planner.best_seat(self, index: Size) -> Seat? {
  require index < @notes.size
  claim if result is some(seat) { fits(@synth, @notes, @seats, index, seat) }
  claim if result is none and @is_turn_of(@notes[index].is_essential) {
    has_no_room(@synth, @notes, @seats, @notes[index])
  }

  claim if has_free_seat(@synth, @notes, @seats, @notes[index]) {
    result is some(seat) and is_in_tune(@synth, @notes, @seats, @notes[index], seat)
  }

  note = @notes[index]
  keys = @synth.keys_for(note)
  var best: Seat? = none, best_cost = (Int.max_value(), true)
  for channel, neighbors in @neighbors_by_channel(note) {
    // No seat on an earlier channel is better.
    invariant every seat: Seat {
      if seat.channel < channel { @is_matched(note, seat, best, best_cost.0) }
    }

    // Any one neighbor rules out nearly every key.
    beside = if neighbors.first() is some(first) {
      @synth.keys_beside(note, @notes[first.index], first.seat)
    } else {
      all_keys
    }

    for done, key in keys {
      invariant best_cost.0 >= 0 and (best is not none or best_cost == (Int.max_value(), true))
      invariant if best is some(seat) {
        fits(@synth, @notes, @seats, index, seat)
          and (best_cost.0 > 0 or is_in_tune(@synth, @notes, @seats, note, seat))
      }

      invariant every seat: Seat {
        if seat.channel < channel or (seat.channel == channel and keys[..done].has(seat.key)) {
          @is_matched(note, seat, best, best_cost.0)
        }
      }

      if not beside.has(key) { continue }

      offered = Seat { channel, key }
      strain = @strain_among(note, offered, neighbors) else continue
      cost = (strain, neighbors.is_empty())
      if cost == (0, false) { return offered }  // No seat could be better.
      if cost < best_cost {
        best = offered
        best_cost = cost
      }
    }
  }

  best
}

// The worst strain between a note and a channel's notes, or none if it can't share with them all.
fn Planner.strain_among(self, note: Note, seat: Seat, neighbors: [Placement]) -> Int? {
  proved require every neighbor in neighbors { neighbor.index < @notes.size }
  claim if result is not none and @synth.can_play(note, seat.key) {
    every neighbor in neighbors {
      if @synth.can_play(@notes[neighbor.index], neighbor.seat.key) {
        @synth.can_share(note, seat, @notes[neighbor.index], neighbor.seat)
      }
    }
  }

  claim if every neighbor in neighbors {
    @synth.has_room_for(note, seat, @notes[neighbor.index], neighbor.seat)
  } {
    result is not none
  }

  claim if result is some(amount) { amount >= 0 and (amount == 0 or not neighbors.is_empty()) }
  claim if result == 0 {
    every neighbor in neighbors {
      @synth.are_in_tune(note, seat, @notes[neighbor.index], neighbor.seat)
    }
  }

  var worst = 0
  for neighbor in neighbors {
    worst = max(worst, try @synth.strain(note, seat, @notes[neighbor.index], neighbor.seat))
  }

  worst
}

// Keys on which a note can share with none of its neighbors all come to the same, so this leaves
// out all but the first of those. However wide the bend is, few keys are left.
fn Planner.distinct_keys(self, note: Note, keys: [Key], neighbors: [Placement]) -> List<Key> {
  proved require @are_beside(note, neighbors)
  claim every key in result { keys.has(key) }
  claim every key in keys {
    result.has(key)
      or (@is_apart(note, key, neighbors)
        and any kept in result { @is_apart(note, kept, neighbors) })
  }

  var may_share = [false; highest_key + 1]
  for done, neighbor in neighbors {
    invariant every key: Key { may_share[key] or @is_apart(note, key, neighbors[..done]) }

    beside = @synth.keys_beside(note, @notes[neighbor.index], neighbor.seat)
    for key in beside.from..beside.until { may_share[key] = true }
  }

  first_apart = keys.first_where(key => not may_share[key])
  keys.filter(key => may_share[key] or key == first_apart)
}
