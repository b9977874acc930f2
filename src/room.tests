// Checks that nothing is sacrificed needlessly. What fits on a channel is worked out here from the
// written notes, a tick at a time, so that it can't agree with a mistake in the program's rules.
import ./helpers { FewChannels, Setup, Sketch, sketched }
import ./manuscript { Manuscript, Written, ensemble, rounding }
import ./planner { plan }
import ./playback { perform }
import ./report
import ./synth { Seat }

// In the order of the manuscript's notes, and not of their starts.
fn seats_of(written: Manuscript) -> List<Seat?> {
  notes = written.score().notes
  var seats: List<Seat?> = notes.map(_ => none)
  for index, seat in plan(written.synth(), notes) { seats[notes[index].velocity - 1] = seat }
  seats
}

fn reaches(written: Manuscript, note: Written, key: Int) -> Bool {
  note.pitches.all(mark => (mark.value - 10_000 * key).abs() <= 10_000 * written.bend_range)
}

fn bend_at(note: Written, key: Int, tick: Int) -> F64 { note.cents_at(tick) - F64(100 * key) }

fn swells(note: Written) -> Bool { note.levels.any(mark => mark.value != note.levels[0].value) }

// Far less than a unit of the program's, so a steady note that's just at the limit has to fit.
const float_error = 0.000_000_01

fn fit_together(written: Manuscript, a: Written, a_key: Int, b: Written, b_key: Int) -> Bool {
  if a_key == b_key and a.start < b.end() and b.start < a.end() { return false }

  // Equals each come half of the way, but an essential note stays where it is.
  reach = if a.is_essential == b.is_essential { 1.0 } else { 0.5 }
  step = written.step()
  for tick in max(a.start, b.start)..min(a.silent_at(), b.silent_at()) {
    level_gap = (a.level_at(tick) - b.level_at(tick)).abs()
    if level_gap > (if swells(a) or swells(b) { 0.99 * reach } else { 0.0 }) { return false }

    a_bend = bend_at(a, a_key, tick)
    b_bend = bend_at(b, b_key, tick)
    if a.slides() or b.slides() {
      if (a_bend - b_bend).abs() > (2.0 * written.tolerance() - step) * reach - rounding {
        return false
      }
    } else {
      aim = if a.is_essential == b.is_essential {
        (a_bend + b_bend) / 2.0
      } else if a.is_essential {
        a_bend
      } else {
        b_bend
      }

      bend = (aim / step).round().clamp(-8192.0, 8191.0) * step
      error = max((bend - a_bend).abs(), (bend - b_bend).abs())
      if error > written.tolerance() + float_error { return false }
    }
  }

  true
}

// The seated notes that sound on a channel at some tick of this one, and their keys.
fn neighbors(
  note: Written,
  channel: Int,
  notes: [Written],
  seats: [Seat?],
) -> List<(Written, Int)> {
  var found = List<(Written, Int)>()
  for index, other in notes {
    seat = seats[index] else continue
    if seat.channel == channel
        and other.start < note.silent_at()
        and note.start < other.silent_at() {
      found.push((other, seat.key))
    }
  }

  found
}

fn expect_no_room_for_the_dropped(written: Manuscript) {
  seats = seats_of(written)
  for index, note in written.notes {
    if seats[index] is not none { continue }

    keys = List.filled_by(128, key => key).filter(key => reaches(written, note, key))
    for channel in 0..written.channel_count {
      // An ordinary note is no reason to drop an essential one.
      others = neighbors(note, channel, written.notes, seats)
        .filter(((other, _)) => other.is_essential or not note.is_essential)
      for key in keys {
        expect not others.all(
          ((other, its_key)) => fit_together(written, note, key, other, its_key)
        )
      }
    }
  }
}

test "no channel has room for a dropped note" (
  sketches: List<Sketch>,
  channel_count: FewChannels,
  setup: Setup,
) {
  expect_no_room_for_the_dropped(sketched(sketches, channel_count, setup))
}

test "no channel has room for a note that an ensemble dropped" (seed: u32) {
  expect_no_room_for_the_dropped(ensemble(seed))
}

// Adds the notes one by one, in the order that they're placed, so that the seats of each score are
// the ones that its next note finds. A note that's dropped is left out of the later scores.
fn expect_free_channels_used(written: Manuscript) {
  var notes = List<Written>(), seats = List<Seat?>()
  for note in written.notes.sorted_by(note => (not note.is_essential, note.start)) {
    longer = Manuscript { ..written, notes: notes + [note] }
    new_seats = seats_of(longer)
    has_key = List.filled_by(128, key => key).any(key => reaches(written, note, key))
    has_free_channel = List
      .filled_by(written.channel_count, channel => channel)
      .any(channel => neighbors(note, channel, notes, seats).is_empty())
    if has_key and has_free_channel {
      expect new_seats[..seats.size] == seats
      seat = new_seats[seats.size] else panic("a note was dropped though a channel was free")
      for (other, its_key) in neighbors(note, seat.channel, notes, seats) {
        for tick in max(note.start, other.start)..min(note.silent_at(), other.silent_at()) {
          gap = (bend_at(note, seat.key, tick) - bend_at(other, its_key, tick)).abs()
          expect gap <= written.step() / 2.0 + rounding
        }
      }

      expect not is_last_note_reported(longer)
    }

    if new_seats[seats.size] is not none {
      notes.push(note)
      seats = new_seats
    }
  }
}

fn is_last_note_reported(written: Manuscript) -> Bool {
  score = written.score()
  report.sacrifices(written.synth(), score, perform(written.synth(), score.notes))
    .any(sacrifice => score.notes[sacrifice.note].velocity == written.notes.size)
}

test "no note goes out of tune while a channel is free" (
  sketches: List<Sketch>,
  channel_count: FewChannels,
  setup: Setup,
) {
  expect_free_channels_used(sketched(sketches, channel_count, setup))
}

test "no note of an ensemble goes out of tune while a channel is free" (seed: u32) {
  written = ensemble(seed)
  expect_free_channels_used(Manuscript { ..written, notes: written.notes.first_items(50) })
}
