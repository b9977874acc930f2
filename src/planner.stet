// Gives each note a channel and a key, or leaves it out.
//
// A note keeps its seat from its start until its tail has faded or been cut. Notes that can share a
// knob two by two can all share it together, so a seat is only ever compared with each neighbor in
// turn.
//
// This file has the order in which notes are served. Each tries search.stet, moves.stet and then
// cuts.stet, which are in planner/. The last two ask silences.stet which tails would be cut, and
// all three change the seats through bookkeeping.stet.
part planner/search, planner/moves, planner/cuts, planner/bookkeeping
part planner/silences, planner/dead_stops, planner/watch, proofs/planner

import ./curve { Tick, max_score_tick }
import ./pitch { Key, highest_key }
import ./score { Note, are_in_order_of_starts }
import ./seating {
  fits, has_free_seat, has_no_room, has_room, is_free, is_in_tune, is_playable, seat_beside,
}
import ./synth { Channel, Seat, Synth, all_keys, max_channels, sharing_is_mutual }
import ./timeline { Timeline }

// Returns each note's seat, or none if it's dropped.
pub fn plan(synth: Synth, notes: [Note]) -> List<Seat?> {
  require are_in_order_of_starts(notes)
  claim never panics except ["deep recursion"]

  // Each note's key reaches its whole slide, and the notes on a channel can share it two by two.
  claim is_playable(synth, notes, result)

  // No note is dropped if a channel has room for it.
  claim every index, note in notes {
    result[index] is not none or has_no_room(synth, notes, result, note)
  }

  var planner = Planner {
    synth,
    notes,
    has_cuttable_tail: notes.any(note => note.kept_until < note.faded_at()),
    seats: notes.map(_ => none),
    tries_to_move: notes.map(_ => 0),
    last_seated: [0; max_channels],
    timeline: Timeline(notes.map(note => note.start)),
  }

  // The whole of each essential voice goes first, so that no ordinary note can be in its way.
  planner.serve(is_essential: true)
  planner.serve(is_essential: false)
  planner.seats
}

type Planner {
  synth: Synth,
  notes: [Note],
  has_cuttable_tail: Bool,  // If not, no time is spent on looking for cuts.
  seats: List<Seat?>,
  tries_to_move: List<Int>,
  last_seated: [Size; max_channels],  // On each channel. It's only a hint, and may have left.
  timeline: Timeline,
}
  claim @seats.size == @notes.size and @timeline.starts.size == @notes.size
  claim @tries_to_move.size == @notes.size
  claim is_playable(@synth, @notes, @seats)
  // The timeline has just the seated notes.
  claim every at in 0..@notes.size {
    @timeline.starts[at] == @notes[at].start
      and @timeline.until_of(at)
        == if @seats[at] is some(seat) { seat.until(@notes[at]) } else { 0 }
  }

// A note and a seat, which is either the one that it has or one that it might be given.
data Placement { index: Size, seat: Seat }

fn Planner.serve(edit self, is_essential: Bool) {
  proved require @is_turn_of(is_essential)
  proved require every at in 0..@notes.size {
    @notes[at].is_essential != is_essential or @seats[at] is none
  }

  claim @is_turn_of(is_essential)
  claim every at in 0..@notes.size {
    if @notes[at].is_essential == is_essential and @seats[at] is none {
      has_no_room(@synth, @notes, @seats, @notes[at])
    }
  }

  // Serving the ordinary notes never moves or drops an essential one.
  claim if not is_essential { keeps_essentials(@notes, old @seats, @seats) }

  var dropped = List<Size>()
  for index in 0..@notes.size {
    invariant every at in 0..@notes.size {
      if @notes[at].is_essential == is_essential {
        (@seats[at] is none) == (at >= index or dropped.has(at))
      }
    }

    invariant every left in dropped { left < index and @notes[left].is_essential == is_essential }

    // Ordinary notes are only ever moved or cut among themselves.
    invariant is_essential or keeps_essentials(@notes, old @seats, @seats)

    if @notes[index].is_essential != is_essential { continue }
    if not (@try_seat(index) or @try_making_room(index) or @try_cutting(index)) {
      dropped.push(index)
    }
  }

  // Making room for a later note may have left some for an earlier one. Where tails can be cut, so
  // may seating one that was dropped.
  loop {
    decreases dropped.size

    // Each pass is given just the notes that still have no seat.
    invariant @is_turn_of(is_essential) and @are_dropped(dropped, is_essential)

    // The prover can find this by itself, but not reliably.
    invariant is_essential or keeps_essentials(@notes, old @seats, @seats)

    left = @try_again(dropped, is_essential)
    if left.size == dropped.size or not @has_cuttable_tail { return }
    dropped = left
  }
}

// Returns the notes that still have no seat.
fn Planner.try_again(edit self, dropped: [Size], is_essential: Bool) -> List<Size> {
  proved require @is_turn_of(is_essential) and @are_dropped(dropped, is_essential)
  claim @is_turn_of(is_essential) and @are_dropped(result, is_essential)
  claim result.size <= dropped.size
  claim if result.size == dropped.size or not @has_cuttable_tail {
    every index in result { has_no_room(@synth, @notes, @seats, @notes[index]) }
  }

  claim if not is_essential { keeps_essentials(@notes, old @seats, @seats) }

  var left = List<Size>()
  for done, index in dropped {
    invariant @is_turn_of(is_essential) and left.size <= done and are_rising(left)
    invariant every later in done..dropped.size {
      @seats[dropped[later]] is none and every earlier in left { earlier < dropped[later] }
    }

    invariant every earlier in left {
      earlier < @notes.size
        and @notes[earlier].is_essential == is_essential
        and @seats[earlier] is none
    }

    invariant every at in 0..@notes.size {
      if @notes[at].is_essential == is_essential and @seats[at] is none {
        left.has(at) or any later in done..dropped.size { dropped[later] == at }
      }
    }

    invariant if left.size == done or not @has_cuttable_tail {
      every earlier in left { has_no_room(@synth, @notes, @seats, @notes[earlier]) }
    }

    if not (@try_seat(index) or @try_cutting(index)) { left.push(index) }
  }

  left
}
