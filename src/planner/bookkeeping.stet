// Looks up and changes the seats, and keeps the timeline in step with them. Nothing here chooses.
part of planner

fn Planner.neighbors_by_channel(self, note: Note) -> List<List<Placement>> {
  claim result.size == @synth.channel_count
  claim every channel, neighbors in result { @are_neighbors(note, channel, neighbors) }

  var by_channel = List.filled(@synth.channel_count, List<Placement>())
  sounding = @timeline.sounding(note.start, note.faded_at())
  for done, index in sounding {
    invariant every channel, neighbors in by_channel {
      every neighbor in neighbors {
        seat_beside(@notes, @seats, note, channel, neighbor.index) == neighbor.seat
      }
    }

    invariant every earlier in sounding[..done] {
      @seats[earlier] is some(taken)
        and by_channel[taken.channel].has(Placement { index: earlier, seat: taken })
    }

    seat = @seat_of(index)

    // A crowded score would otherwise spend a tenth of its time on growing these lists.
    if by_channel[seat.channel].is_empty() { by_channel[seat.channel].reserve(8) }
    by_channel[seat.channel].push(Placement { index, seat })
  }

  by_channel
}

// The notes that a channel sounds in `from..until`, in order of their starts. If those are one
// tick, it's the notes that a silence there would stop.
fn Planner.heard_on(self, channel: Channel, from: Tick, until: Tick) -> List<Placement> {
  claim @are_heard_on(channel, from, until, result)

  @timeline.sounding(from, until)
    .map(index => Placement { index, seat: @seat_of(index) })
    .filter(heard => heard.seat.channel == channel)
}

fn Planner.seat_of(self, index: Size) -> Seat {
  proved require index < @seats.size and @seats[index] is not none

  @seats[index] else panic("the timeline only holds seated notes")
}

fn Planner.seat(edit self, index: Size, seat: Seat) {
  proved require fits(@synth, @notes, @seats, index, seat)
  claim @seats == (old @seats).with_item_at(index, seat)

  prove every at in 0..@notes.size {
    if at != index and @seats[at] is some(taken) and taken.channel == seat.channel {
      @synth.can_share(@notes[at], taken, @notes[index], seat)
    }
  } by {
    if @seats[at] is some(taken) {
      sharing_is_mutual(@synth, @notes[index], seat, @notes[at], taken)
    }
  }

  @seats[index] = seat
  @last_seated[seat.channel] = index
  @timeline.add(index, seat.until(@notes[index]))
}

fn Planner.unseat(edit self, index: Size) {
  require index < @notes.size
  claim @seats == (old @seats).with_item_at(index, none)

  @seats[index] = none
  @timeline.remove(index)
}

fn Planner.unseat_all(edit self, indexes: [Size]) {
  proved require every index in indexes { index < @notes.size }
  claim every at in 0..@notes.size {
    @seats[at] == if indexes.has(at) { none } else { (old @seats)[at] }
  }

  for index in indexes { @unseat(index) }
}

// Undoes a change of these notes' seats.
fn Planner.restore_seats(
  edit self,
  indexes: [Size],
  old_seats: [Seat?],
  before: ProofOnly<List<Seat?>>,
) {
  proved require is_playable(@synth, @notes, before) and old_seats.size == indexes.size
  proved require every at, index in indexes {
    index < @notes.size and old_seats[at] == before[index]
  }

  proved require every at in 0..@notes.size { indexes.has(at) or @seats[at] == before[at] }
  claim @seats == before

  // They all leave first, since one may be in the way of another's old seat.
  @unseat_all(indexes)
  for done, index in indexes {
    invariant every at in 0..@notes.size {
      @seats[at] == before[at]
        or (@seats[at] is none and any later in done..indexes.size { indexes[later] == at })
    }

    if old_seats[done] is some(seat) { @seat(index, seat) }
  }
}

// Gives some notes new seats. If any doesn't fit, nothing changes.
fn Planner.try_reseating(edit self, changes: [Placement]) -> Bool {
  proved require are_notes(@notes, changes)
  claim result or @seats == old @seats
  claim every at in 0..@notes.size {
    @seats[at] == (old @seats)[at] or any change in changes { change.index == at }
  }

  claim if result {
    every change in changes { @seats[change.index] is not none }
  }

  spec before = @seats
  indexes = changes.map(change => change.index)
  old_seats = indexes.map(index => @seats[index])
  changing = Set.of(indexes)
  var silences = changes.filter_map(change => (change.seat.channel, try change.seat.cut))
  silences.dedup()
  for (channel, tick) in silences {
    tails = @heard_on(channel, tick, tick)
    if tails.all(tail => changing.has(tail.index) and @notes[tail.index].may_be_cut_at(tick)) {
      @silence(channel, tick, tails)
    }
  }

  // That leaves the notes that are new or ring on, and any cut that couldn't be made for a whole
  // channel. Those have to be compared with their neighbors.
  left = changes.filter(change => @seats[change.index] != change.seat)
  @unseat_all(left.map(change => change.index))
  for done, change in left {
    invariant every one in changes {
      @seats[one.index] is not none
        or any later in done..left.size { left[later].index == one.index }
    }

    if not @can_take(change.index, change.seat) {
      @restore_seats(indexes, old_seats, proof_only(before))
      return false
    }

    @seat(change.index, change.seat)
  }

  true
}

// Cuts the tails, which are all that the channel sounds at this tick. Notes that could share still
// can, so however many they are, none is compared with another.
fn Planner.silence(edit self, channel: Channel, tick: Tick, tails: [Placement]) {
  proved require @are_heard_on(channel, tick, tick, tails)
  proved require every tail in tails { @notes[tail.index].may_be_cut_at(tick) }
  claim every at in 0..@notes.size {
    @seats[at] == (old @seats)[at] or any tail in tails { tail.index == at }
  }

  spec before = @seats
  for done, tail in tails {
    invariant every at in 0..@notes.size {
      if before[at] is some(seat) and any earlier in tails[..done] { earlier.index == at } {
        @seats[at] == Seat { ..seat, cut: tick } and @timeline.until_of(at) == tick
      } else {
        @seats[at] == before[at] and @timeline.until_of(at) == (old @timeline).until_of(at)
      }
    }

    @seats[tail.index] = Seat { ..tail.seat, cut: tick }
    @timeline.add(tail.index, tick)
  }

  proof silence_keeps_playable(@synth, @notes, before, @seats, channel, tick)
}

fn Planner.can_take(self, index: Size, seat: Seat) -> Bool {
  require index < @notes.size
  claim if result { fits(@synth, @notes, @seats, index, seat) }

  note = @notes[index]
  seat.has_valid_cut(note)
    and @synth.keys_for(note).has(seat.key)
    and @neighbors_by_channel(note).get(seat.channel) is some(neighbors)
    and @strain_among(note, seat, neighbors) is not none
}
