// Checks that nothing is sacrificed needlessly. What fits on a channel is worked out here from the
// written notes, a tick at a time, so that it can't agree with a mistake in the program's rules.
import ./helpers { FewChannels, Setup, Sketch, sketched }
import ./manuscript { Manuscript, Written, abrupt_ensemble, ensemble, ringing_ensemble, rounding }
import ./planner { plan }
import ./playback { perform }
import ./report
import ./synth { Seat }

// In the order of the manuscript's notes, and not of their starts.
pub fn seats_of(written: Manuscript) -> List<Seat?> {
  notes = written.score().notes
  var seats: List<Seat?> = notes.map(_ => none)
  for index, seat in plan(written.synth(), notes) { seats[notes[index].velocity - 1] = seat }
  seats
}

// The keys from which the bend reaches all of a note's slide.
fn keys_of(written: Manuscript, note: Written) -> List<Int> {
  List.filled_by(128, key => key).filter(key => {
    note.pitches.all(mark => (mark.value - 10_000 * key).abs() <= 10_000 * written.bend_range)
  })
}

fn bend_at(note: Written, key: Int, tick: Int) -> F64 { note.cents_at(tick) - F64(100 * key) }

fn swells(note: Written) -> Bool { note.levels.any(mark => mark.value != note.levels[0].value) }

// Far less than a unit of the program's, so a steady note that's just at the limit has to fit.
const float_error = 0.000_000_01

// Moving notes that are just at the margin could go either way, and only fit if this is lenient.
fn fit_together(
  written: Manuscript,
  a: Written,
  a_key: Int,
  b: Written,
  b_key: Int,
  is_lenient: Bool = false,
) -> Bool {
  if a_key == b_key and a.start < b.end() and b.start < a.end() { return false }

  // Equals each come half of the way, but an essential note stays where it is.
  reach = if a.is_essential == b.is_essential { 1.0 } else { 0.5 }
  step = written.step()
  (level_limit, doubt) = if is_lenient { (1.01, rounding) } else { (0.99, -rounding) }
  for tick in max(a.start, b.start)..min(a.silent_at(), b.silent_at()) {
    level_gap = (a.level_at(tick) - b.level_at(tick)).abs()
    if level_gap > (if swells(a) or swells(b) { level_limit * reach } else { 0.0 }) { return false }

    a_bend = bend_at(a, a_key, tick)
    b_bend = bend_at(b, b_key, tick)
    if a.slides() or b.slides() {
      if (a_bend - b_bend).abs() > (2.0 * written.tolerance() - step) * reach + doubt {
        return false
      }
    } else {
      aim = if a.is_essential == b.is_essential {
        (a_bend + b_bend) / 2.0
      } else if a.is_essential {
        a_bend
      } else {
        b_bend
      }

      bend = (aim / step).round().clamp(-8192.0, 8191.0) * step
      error = max((bend - a_bend).abs(), (bend - b_bend).abs())
      if error > written.tolerance() + float_error { return false }
    }
  }

  true
}

// A note on a channel, as it was written.
data Tenant { note: Written, key: Int, cut: Int? }

fn Tenant.heard(self) -> Written { @note.cut_at(@cut) }

fn tenants_of(channel: Int, notes: [Written], seats: [Seat?]) -> List<Tenant> {
  var found = List<Tenant>()
  for index, seat in seats {
    if seat is some(taken) and taken.channel == channel {
      found.push(Tenant { note: notes[index], key: taken.key, cut: taken.cut })
    }
  }

  found
}

// Those that are heard at some tick of this note.
fn tenants_beside(note: Written, channel: Int, notes: [Written], seats: [Seat?]) -> List<Tenant> {
  tenants_of(channel, notes, seats).filter(tenant => {
    tenant.note.start < note.silent_at() and note.start < tenant.heard().silent_at()
  })
}

fn expect_no_room_for_the_dropped(written: Manuscript) {
  seats = seats_of(written)
  for index, note in written.notes {
    if seats[index] is not none { continue }

    keys = keys_of(written, note)
    for channel in 0..written.channel_count {
      // An ordinary note is no reason to drop an essential one.
      others = tenants_beside(note, channel, written.notes, seats)
        .filter(other => other.note.is_essential or not note.is_essential)
      for key in keys {
        expect not others.all(other => {
          heard = other.heard()
          fit_together(written, note, key, heard, other.key) and not heard.stops(note)
        })
      }
    }
  }
}

test "no channel has room for a dropped note" (
  sketches: List<Sketch>,
  channel_count: FewChannels,
  setup: Setup,
) {
  expect_no_room_for_the_dropped(sketched(sketches, channel_count, setup))
}

test "no channel has room for a note that an ensemble dropped" (seed: u32) {
  expect_no_room_for_the_dropped(ensemble(seed))
  expect_no_room_for_the_dropped(ringing_ensemble(seed))
}

// A score whose last note has just been added, and the seats without that note and with it.
data Arrival { written: Manuscript, note: Written, before: List<Seat?>, after: List<Seat?> }

// The seat that the new note took.
fn Arrival.seat(self) -> Seat? { @after[@before.size] }

// Adds the notes one by one, in the order that they're placed, so that the seats of each score are
// the ones that its next note finds. A note that's dropped is left out of the later scores.
fn arrivals(whole: Manuscript) -> List<Arrival> {
  var found = List<Arrival>(), notes = List<Written>(), seats = List<Seat?>()
  for note in whole.notes.sorted_by(note => (not note.is_essential, note.start)) {
    written = Manuscript { ..whole, notes: notes + [note] }
    arrival = Arrival { written, note, before: seats, after: seats_of(written) }
    found.push(arrival)
    if arrival.seat() is not none {
      notes.push(note)
      seats = arrival.after
    }
  }

  found
}

fn expect_free_channels_used(whole: Manuscript) {
  for arrival in arrivals(whole) {
    Arrival { written, note, before, after } = arrival
    has_free_channel = List
      .filled_by(written.channel_count, channel => channel)
      .any(channel => tenants_beside(note, channel, written.notes, before).is_empty())
    if keys_of(written, note).is_empty() or not has_free_channel { continue }

    expect after[..before.size] == before
    seat = arrival.seat() else panic("a note was dropped though a channel was free")
    for tenant in tenants_beside(note, seat.channel, written.notes, before) {
      other = tenant.heard()
      for tick in max(note.start, other.start)..min(note.silent_at(), other.silent_at()) {
        gap = (bend_at(note, seat.key, tick) - bend_at(other, tenant.key, tick)).abs()
        expect gap <= written.step() / 2.0 + rounding
      }
    }

    expect not is_last_note_reported(written)
  }
}

fn is_last_note_reported(written: Manuscript) -> Bool {
  score = written.score()
  report.sacrifices(written.synth(), score, perform(written.synth(), score.notes))
    .any(sacrifice => score.notes[sacrifice.note].velocity == written.notes.size)
}

test "no note goes out of tune while a channel is free" (
  sketches: List<Sketch>,
  channel_count: FewChannels,
  setup: Setup,
) {
  expect_free_channels_used(sketched(sketches, channel_count, setup))
}

test "no note of an ensemble goes out of tune while a channel is free" (seed: u32) {
  written = ensemble(seed)
  expect_free_channels_used(Manuscript { ..written, notes: written.notes.first_items(50) })
}

// A note starts at this tick that couldn't share with one of the tails that are cut there.
fn has_reason(written: Manuscript, tenants: [Tenant], tick: Int, is_lenient: Bool) -> Bool {
  tenants.any(
    tail => tail.cut == tick and tenants.any(starter => {
      starter.note.start == tick
        and not fit_together(written, tail.note, tail.key, starter.note, starter.key, is_lenient)
    })
  )
}

fn silences_of(tenants: [Tenant]) -> List<Int> {
  Set.of(tenants.filter_map(tenant => tenant.cut)).keys().sorted()
}

fn silenced(tenants: [Tenant], silences: [Int]) -> List<Tenant> {
  tenants.map(tenant => {
    cut = silences.filter(tick => tenant.note.start < tick < tenant.note.silent_at()).min()
    Tenant { ..tenant, cut }
  })
}

// The further ticks of tail that are lost if a note joins a channel, which is also silenced at
// these ticks. A silence that's left with no reason is taken out. Returns none if that would break
// a rule.
fn loss_by(written: Manuscript, newcomer: Tenant, tenants: [Tenant], added: [Int]) -> Int? {
  before = tenants + [newcomer]
  var silences = (silences_of(tenants) + added).sorted()
  for tick in copy silences {
    if not has_reason(written, silenced(before, silences), tick, is_lenient: true) {
      silences.retain(other => other != tick)
    }
  }

  after = silenced(before, silences)
  var lost = 0
  for at, tenant in after {
    note = tenant.note
    heard = tenant.heard()
    if tenant.cut == before[at].cut and at < tenants.size { continue }

    is_fixed = note.is_essential and not newcomer.note.is_essential
    if is_fixed or heard.silent_at() < note.kept_until() { return none }

    shortened_by = before[at].heard().silent_at() - heard.silent_at()
    lost += max(shortened_by, 0)
    if shortened_by > 0 and at < tenants.size { continue }

    for beside, other in after {
      if beside != at and not fit_together(written, heard, tenant.key, other.heard(), other.key) {
        return none
      }
    }
  }

  lost
}

// The least loss for which a note can be played, and the lowest channel that offers it. This tries
// each key, with and without a silence at its start, and with one at each start in its tail.
pub fn cheapest_cuts(written: Manuscript, note: Written, seats: [Seat?]) -> (Int, Int)? {
  var found = List<(Int, Int)>()
  keys = keys_of(written, note)
  for channel in 0..written.channel_count {
    tenants = tenants_of(channel, written.notes, seats)
      .filter(tenant => tenant.note.is_essential or not note.is_essential)
    starts =
      tenants.map(tenant => tenant.note.start).filter(tick => note.end() <= tick < note.silent_at())
    var choices: List<List<Int>> = [[], [note.start]]
    for tick in starts { choices.extend([[tick], [note.start, tick]]) }
    for added in choices {
      for key in keys {
        lost = loss_by(written, Tenant { note, key, cut: none }, tenants, added) else continue
        found.push((lost, channel))
      }
    }
  }

  found.min()
}

fn expect_cuts_needed_and_enough(written: Manuscript) {
  seats = seats_of(written)
  for channel in 0..written.channel_count {
    tenants = tenants_of(channel, written.notes, seats)
    expect silences_of(tenants).all(tick => has_reason(written, tenants, tick, is_lenient: false))
  }

  for index, note in written.notes {
    if seats[index] is none { expect cheapest_cuts(written, note, seats) is none }
  }
}

test "each silence has a reason, and no cuts would make room for a dropped note" (
  sketches: List<Sketch>,
  channel_count: FewChannels,
  setup: Setup,
) {
  expect_cuts_needed_and_enough(sketched(sketches, channel_count, setup))
}

test "each silence in an ensemble has a reason, and no cuts would save another note" (seed: u32) {
  expect_cuts_needed_and_enough(ringing_ensemble(seed))
}

test "where notes leap at their last tick, each silence has a reason and no cuts would save another" (
  seed: u32,
) {
  expect_cuts_needed_and_enough(abrupt_ensemble(seed))
}

// The ticks of tail that are heard in the first seats and not in the second. A note that has no
// seat counts as whole.
pub fn ticks_lost_between(notes: [Written], before: [Seat?], after: [Seat?]) -> Int {
  var lost = 0
  for index, note in notes {
    old_seat = before.get(index) else none
    lost += max(note.cut_at(old_seat?.cut).tail - note.cut_at(after[index]?.cut).tail, 0)
  }

  lost
}

test "a note cuts only if it has no room, and then as little as it can" (seed: u32) {
  for arrival in arrivals(ringing_ensemble(seed)) {
    Arrival { written, note, before, after } = arrival
    seat = arrival.seat() else continue
    lost = ticks_lost_between(written.notes, before, after)
    if lost > 0 and cheapest_cuts(written, note, before) is some(cheapest) {
      expect (lost, Int(seat.channel)) <= cheapest
    }
  }
}

test "if any tail may be cut whole, a channel for each held note is enough" (seed: u32) {
  written = ringing_ensemble(seed)
  var notes = List<Written>()
  for note in written.notes.sorted_by(note => note.start) {
    has_key = not keys_of(written, note).is_empty()
    if has_key and notes.count(held => held.end() > note.start) < written.channel_count {
      notes.push(Written { ..note, is_essential: false, keep: 0 })
    }
  }

  expect seats_of(Manuscript { ..written, notes }).all(seat => seat is not none)
}
