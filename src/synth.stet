// The playback system, and which notes can share one of its channels.
import ./curve { Tick, Value }
import ./knob {
  Demand, Knob, Setting, near_notes_have_room, stay_within, suited_notes_are_reconciled,
}
import ./pitch { Key, highest_key, semitone }
import ./score { Note, highest_level, level }

pub const max_channels = 16

// Counted from 0 here, and from 1 in what's printed.
pub type Channel = Int where 0 <= it < max_channels
pub type ChannelCount = Int where 1 <= it <= max_channels

// In semitones each way. MIDI sends it in seven bits.
pub type BendRange = Int where 1 <= it <= 127

const bend_steps_each_way = 8192

pub fn bend_step(range: BendRange) -> Value {
  // A bend of 8192 is exactly the whole range.
  claim result * 8192 == range * semitone

  range * (semitone / bend_steps_each_way)
}

// The tolerance has to be at least a step of the bend, or even a note by itself might miss it.
pub data Synth { channel_count: ChannelCount, bend_range: BendRange, tolerance: Value }
  where tolerance >= bend_step(bend_range)

// Where a note is played, and the tick of the silence that cuts its tail, if one does.
pub data Seat { channel: Channel, key: Key, cut: Tick? = none }

// The tick from which the note is no longer heard in this seat.
pub fn Seat.until(self, note: Note) -> Tick {
  if @cut is some(tick) and note.start < tick < note.faded_at() { tick } else { note.faded_at() }
}

// The note is heard for all that it has to be, and isn't said to be cut if it's heard whole.
pub fn Seat.has_valid_cut(self, note: Note) -> Bool {
  if @cut is some(tick) { note.may_be_cut_at(tick) } else { true }
}

pub fn Synth.bend(self) -> Knob {
  Knob {
    step: bend_step(@bend_range),
    lowest: -bend_steps_each_way,
    highest: bend_steps_each_way - 1,
    tolerance: @tolerance,
  }
}

// A swell's level may be rounded up or down, and no more.
pub const volume = Knob { step: level, lowest: 0, highest: highest_level, tolerance: level - 1 }

pub fn bend_demand(note: Note, seat: Seat) -> Demand {
  base = seat.key * semitone
  Demand { curve: note.pitch, until: seat.until(note), base, is_essential: note.is_essential }
}

pub fn volume_demand(note: Note, seat: Seat) -> Demand {
  Demand { curve: note.volume, until: seat.until(note), base: 0, is_essential: note.is_essential }
}

// At every tick, the bend that the note needs on this key is within the bend's range.
pub spec fn Synth.can_play(self, note: Note, key: Key) -> Bool {
  opaque
  every tick in note.start..note.faded_at() { @bend().has_in_range(bend_for(note, key, tick)) }
}

// Every pitch that the note is written to reach is within the bend's range of this key.
pub spec fn Synth.is_near(self, note: Note, key: Key) -> Bool {
  opaque
  every point in note.pitch.points {
    (point.value - key * semitone).abs() <= @bend_range * semitone
  }
}

// The keys from which the bend reaches all of a note's slide, the nearest to its first pitch first.
pub fn Synth.keys_for(self, note: Note) -> List<Key> {
  claim every key in result { @can_play(note, key) }
  claim every key: Key {
    if @is_near(note, key) { result.has(key) }
  }

  extent = note.pitch.extent()
  reach = @bend_range * semitone
  lowest = max((extent.high - reach).ceil_div(semitone), 0)
  highest = min((extent.low + reach).floor_div(semitone), highest_key)
  var keys = List<Key>()
  for key in lowest..=highest { keys.push(key) }

  first_pitch = note.pitch.at(note.start)
  keys.sort_by_int(key => (first_pitch - key * semitone).abs())
  keys
}

// Some neighboring keys of the keyboard. There are none unless `from` is below `until`.
pub data KeyRange { from: Int, until: Int } where 0 <= from, until <= highest_key + 1

pub const all_keys = KeyRange { from: 0, until: highest_key + 1 }

pub fn KeyRange.has(self, key: Key) -> Bool { @from <= key < @until }

// The keys on which a note is near enough to another's bend when the two first sound together. On
// any other key they can't share, however they're cut.
pub fn Synth.keys_beside(self, note: Note, other: Note, other_seat: Seat) -> KeyRange {
  require other.start < note.faded_at(), note.start < other_seat.until(other)
  claim every seat: Seat {
    if other.start < seat.until(note)
        and (@can_share(note, seat, other, other_seat)
          or @has_room_for(note, seat, other, other_seat)) {
      result.has(seat.key)
    }
  }

  tick = max(note.start, other.start)
  aim = note.pitch.at(tick) - bend_demand(other, other_seat).at(tick)
  lowest = (aim - 2 * @tolerance).ceil_div(semitone)
  highest = (aim + 2 * @tolerance).floor_div(semitone)
  KeyRange { from: max(lowest, 0), until: min(highest, highest_key) + 1 }
}

// The narrowest bend that reaches all of a note's slide, from the key nearest its middle.
pub fn least_bend_range(note: Note) -> BendRange {
  extent = note.pitch.extent()
  key = (extent.low + extent.high + semitone) / (2 * semitone)
  reach = max(extent.high - key * semitone, key * semitone - extent.low)
  max(reach.ceil_div(semitone), 1)
}

// One key can't be held twice, since the first end would stop both notes.
pub spec fn hold_one_key(a: Note, a_seat: Seat, b: Note, b_seat: Seat) -> Bool {
  a_seat.key == b_seat.key and a.start < b.end and b.start < a.end
}

// A silence stops all that sounds on its channel, so the one that cuts either note can't fall while
// the other is heard.
pub spec fn cut_across(a: Note, a_seat: Seat, b: Note, b_seat: Seat) -> Bool {
  (a_seat.cut is some(tick) and b.start < tick < b_seat.until(b))
    or (b_seat.cut is some(other) and a.start < other < a_seat.until(a))
}

// At every tick, the bend and the volume that the two notes would be given suit them both.
pub spec fn Synth.reconciles(self, a: Note, a_seat: Seat, b: Note, b_seat: Seat) -> Bool {
  every tick: Tick {
    @bend().reconciles(bend_demand(a, a_seat), bend_demand(b, b_seat), tick)
      and volume.reconciles(volume_demand(a, a_seat), volume_demand(b, b_seat), tick)
  }
}

// The two notes do each other no harm on one channel.
pub spec fn Synth.can_share(self, a: Note, a_seat: Seat, b: Note, b_seat: Seat) -> Bool {
  opaque
  not hold_one_key(a, a_seat, b, b_seat)
    and not cut_across(a, a_seat, b, b_seat)
    and @reconciles(a, a_seat, b, b_seat)
}

// Two notes that have to be allowed to share.
pub spec fn Synth.has_room_for(self, a: Note, a_seat: Seat, b: Note, b_seat: Seat) -> Bool {
  opaque
  not hold_one_key(a, a_seat, b, b_seat)
    and not cut_across(a, a_seat, b, b_seat)
    and @bend().has_room_for(bend_demand(a, a_seat), bend_demand(b, b_seat))
    and volume.has_room_for(volume_demand(a, a_seat), volume_demand(b, b_seat))
}

// The knobs above set both what the planner allows and what `has_room_for` asks of it. So this says
// what room is without them, from the tolerance that was given and the size of a level.
pub proof fn room_reaches_the_tolerance(
  synth: Synth,
  a: Note,
  a_seat: Seat,
  b: Note,
  b_seat: Seat,
  bend: Setting,
) {
  spec from = max(a.start, b.start)
  spec until = min(a_seat.until(a), b_seat.until(b))
  spec step = bend_step(synth.bend_range)

  // A gap counts double if just one of the notes is essential, since that one doesn't give way.
  spec weight = if a.is_essential == b.is_essential { 1 } else { 2 }

  require synth.can_play(a, a_seat.key), synth.can_play(b, b_seat.key)
  require not hold_one_key(a, a_seat, b, b_seat), not cut_across(a, a_seat, b, b_seat)
  require every tick in from..until {
    weight * (a.volume.at(tick) - b.volume.at(tick)).abs() <= level * 99 / 100
  }

  // Any two notes have room if they leave a step of the bend, and a little for rounding.
  claim if every tick in from..until {
    weight * (bend_for(a, a_seat.key, tick) - bend_for(b, b_seat.key, tick)).abs() + step + 3
      <= 2 * synth.tolerance
  } {
    synth.has_room_for(a, a_seat, b, b_seat)
  } by {
    near_notes_have_room(synth.bend(), bend_demand(a, a_seat), bend_demand(b, b_seat))
  }

  // Steady ones have room if a bend suits them both. An essential one allows only its nearest.
  claim if a.pitch.is_steady() and b.pitch.is_steady() and every tick in from..until {
    (bend_for(a, a_seat.key, tick) - bend * step).abs() <= synth.tolerance
      and (bend_for(b, b_seat.key, tick) - bend * step).abs() <= synth.tolerance
      and (weight == 1
        or (b.is_essential and 2 * (bend_for(b, b_seat.key, tick) - bend * step).abs() < step))
  } {
    synth.has_room_for(a, a_seat, b, b_seat)
  } by {
    prove every tick: Tick {
      synth.bend().reconciles(bend_demand(a, a_seat), bend_demand(b, b_seat), tick)
    } by {
      if from <= tick < until {
        suited_notes_are_reconciled(
          synth.bend(),
          bend_demand(a, a_seat),
          bend_demand(b, b_seat),
          bend,
          tick,
        )
      }
    }
  }

  volume_is_in_range(a, a_seat)
  volume_is_in_range(b, b_seat)  // Neither note can want a level that the knob lacks.
  near_notes_have_room(volume, volume_demand(a, a_seat), volume_demand(b, b_seat))
}

spec fn bend_for(note: Note, key: Key, tick: Tick) -> Int { note.pitch.at(tick) - key * semitone }

// The bends that the two notes want are never more than half a step apart.
pub spec fn Synth.are_in_tune(self, a: Note, a_seat: Seat, b: Note, b_seat: Seat) -> Bool {
  opaque
  stay_within(bend_demand(a, a_seat), bend_demand(b, b_seat), @bend().step / 2)
}

// If two notes can be played on one channel in these seats, returns about how far apart their
// bends get. That's 0 if the bend is too coarse to tell them apart.
pub fn Synth.strain(self, a: Note, a_seat: Seat, b: Note, b_seat: Seat) -> Int? {
  claim if result is not none { not hold_one_key(a, a_seat, b, b_seat) }
  claim if result is not none and @can_play(a, a_seat.key) and @can_play(b, b_seat.key) {
    @can_share(a, a_seat, b, b_seat)
  } by {
    volume_is_in_range(a, a_seat)
    volume_is_in_range(b, b_seat)
  }

  claim if @has_room_for(a, a_seat, b, b_seat) { result is not none }
  claim if result is some(amount) { amount >= 0 }
  claim if result == 0 { @are_in_tune(a, a_seat, b, b_seat) }

  if a_seat.cut is some(tick) and b.start < tick < b_seat.until(b) { return none }
  if b_seat.cut is some(tick) and a.start < tick < a_seat.until(a) { return none }
  if a_seat.key == b_seat.key and a.start < b.end and b.start < a.end { return none }
  if a_seat.until(a) <= b.start or b_seat.until(b) <= a.start { return 0 }

  bend = @bend()
  gap = try bend.strain(bend_demand(a, a_seat), bend_demand(b, b_seat))
  _ = try volume.strain(volume_demand(a, a_seat), volume_demand(b, b_seat))
  if gap <= bend.step / 2 { 0 } else { gap }
}

pub proof fn volume_is_in_range(note: Note, seat: Seat) {
  claim volume.can_reach(volume_demand(note, seat))

  prove every tick in note.start..note.faded_at() {
    note.volume.at(tick) <= highest_level * level
  } by {
    prove note.volume.extent().has(note.volume.at(tick))
  }
}

pub proof fn sharing_is_mutual(synth: Synth, a: Note, a_seat: Seat, b: Note, b_seat: Seat) {
  claim synth.can_share(a, a_seat, b, b_seat) == synth.can_share(b, b_seat, a, a_seat)
}
