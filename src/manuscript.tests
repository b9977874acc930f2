// What a student wrote, and what it means. That's worked out in floats, and without the program's
// curves, bars or rules for sharing, so that the program can be compared with it.
import random
import ./pitch { cent }
import ./reader { Reader }
import ./score { Score }
import ./synth { BendRange, ChannelCount, Synth }

// The most that the floats here differ from the program's units, in cents.
pub const rounding = 0.0001

// A pitch in hundredths of a cent, or a level, at some ticks after a note's start.
pub data Mark { offset: Int, value: Int }

// The first pitch is at offset 0. There are no levels if the note has no swell.
pub data Written {
  is_essential: Bool,
  tail: Int,
  keep: Int?,
  is_cut: Bool = false,  // Its tail is what a silence left of it.
  start: Int,
  length: Int,
  pitches: List<Mark>,
  levels: List<Mark>,
}

pub fn Written.end(self) -> Int { @start + @length }

pub fn Written.silent_at(self) -> Int { @end() + @tail }

pub fn Written.kept_until(self) -> Int { @end() + (@keep else @tail) }

pub fn Written.sounds_at(self, tick: Int) -> Bool { @start <= tick < @silent_at() }

// The note as it's heard, if a silence stops it at this tick.
pub fn Written.cut_at(self, cut: Int?) -> Written {
  Written { ..self, tail: (cut else @silent_at()) - @end(), is_cut: cut is not none }
}

// The silence that cut this note would stop the other too, if they were on one channel.
pub fn Written.stops(self, other: Written) -> Bool {
  @is_cut and other.start < @silent_at() < other.silent_at()
}

pub fn Written.slides(self) -> Bool { @pitches.any(mark => mark.value != @pitches[0].value) }

pub fn Written.cents_at(self, tick: Int) -> F64 { value_at(@pitches, tick - @start) / 100.0 }

pub fn Written.level_at(self, tick: Int) -> F64 {
  if @levels.is_empty() { 127.0 } else { value_at(@levels, tick - @start) }
}

fn value_at(marks: [Mark], offset: Int) -> F64 {
  before = marks.last_where(mark => mark.offset <= offset) else marks[0]
  after = marks.first_where(mark => mark.offset > offset) else before
  if before == after { return F64(before.value) }

  done = F64(offset - before.offset) / F64(after.offset - before.offset)
  F64(before.value) + F64(after.value - before.value) * done
}

fn Written.voice(self) -> Text {
  "{if @is_essential { "lead" } else { "pad" }}{@tail}/{@keep else -1}"
}

fn Written.line(self, velocity: Int) -> Text {
  var line = "note {@voice()} {@start} {@length} {key_number(@pitches[0])} velocity {velocity}"
  if @pitches.size > 1 { line.add(" slide") }
  for mark in @pitches[1..] { line.add(" {mark.offset}:{key_number(mark)}") }
  if not @levels.is_empty() { line.add(" swell") }
  for mark in @levels { line.add(" {mark.offset}:{mark.value}") }
  line
}

fn key_number(mark: Mark) -> Text { "{mark.value / 10_000}.{(mark.value % 10_000).zero_pad(4)}" }

pub data Meter { bar: Int, beats: Int, unit: Int }

// A score, and the options that it's converted with. The meters are in order of their bars.
pub data Manuscript {
  notes: List<Written>,
  resolution: Int,
  meters: List<Meter>,
  channel_count: ChannelCount,
  bend_range: BendRange,
  tolerance_hundredths: Int,
} where notes.size <= 127

// A step of the bend, in cents.
pub fn Manuscript.step(self) -> F64 { F64(@bend_range) * 100.0 / 8192.0 }

pub fn Manuscript.tolerance(self) -> F64 { F64(@tolerance_hundredths) / 100.0 }

pub fn Manuscript.last_tick(self) -> Int { @notes.map(note => note.silent_at()).max() else 0 }

// The bar that each tick is in.
pub fn Manuscript.bars_by_tick(self) -> List<Int> {
  var bars = List<Int>(), bar = 1
  while bars.size <= @last_tick() {
    meter = @meters.last_where(meter => meter.bar <= bar) else Meter { bar: 1, beats: 4, unit: 4 }
    bars.grow_by(4 * @resolution * meter.beats / meter.unit, bar)
    bar += 1
  }

  bars
}

pub fn Manuscript.synth(self) -> Synth {
  tolerance = @tolerance_hundredths * cent / 100
  Synth { channel_count: @channel_count, bend_range: @bend_range, tolerance }
}

// A note's velocity, and its line in the list "notes", are its position here counted from 1.
pub fn Manuscript.score(self) -> Score {
  var heading = "resolution {@resolution}\n", lines = ""
  for meter in @meters {
    heading.add("meter {meter.beats}/{meter.unit} bar {meter.bar}\n")
  }

  for index, note in @notes {
    essential = if note.is_essential { "essential" } else { "" }
    keep = if note.keep is some(ticks) { "keep {ticks}" } else { "" }
    heading.add("voice {note.voice()} {essential} tail {note.tail} {keep}\n")
    lines.add("{note.line(velocity: index + 1)}\n")
  }

  var reader = Reader()
  reader.add_list("heading", heading)
  reader.add_list("notes", lines)
  reader.finish()
}

const highest_pitch = 127 * 10_000

// A crowded score for up to sixteen channels, with changing meters, and notes all over the
// keyboard. Lists that a test generates are too short to fill that many channels, so this draws
// from a seed.
pub fn ensemble(seed: u32) -> Manuscript {
  var rng = random.new(seed)
  bend_range = pick(edit rng, [1, 2, 2, 12, 127, 1 + rng.below(127)])
  least_tolerance = (bend_range * 10_000).ceil_div(8192)
  tolerance = max(least_tolerance, pick(edit rng, [0, 100, 500, 500, 2500, rng.below(20_000)]))

  var meters = List<Meter>(), bar = 0
  for _ in 0..rng.below(6) {
    bar += 1 + rng.below(3)
    meters.push(Meter { bar, beats: 1 + rng.below(7), unit: pick(edit rng, [2, 4, 8]) })
  }

  tunings = List.filled_by(1 + rng.below(12), _ => pick(edit rng, [0, 5000, rng.below(10_000)]))
  note_count = pick(edit rng, [127, 1 + rng.below(127)])
  notes = List.filled_by(note_count, _ => random_note(edit rng, tunings, bend_range, tolerance))
  Manuscript {
    notes,
    resolution: pick(edit rng, [2, 4, 6]),
    meters,
    channel_count: pick(edit rng, [16, 1 + rng.below(16)]),
    bend_range,
    tolerance_hundredths: tolerance,
  }
}

// An ensemble that's crowded by its tails more than by its held notes. Most of those may be cut.
pub fn ringing_ensemble(seed: u32) -> Manuscript {
  var rng = random.new(seed)
  written = ensemble(seed)
  notes = written.notes.first_items(60).map(note => {
    tail = pick(edit rng, [note.tail, rng.below(60), 60])
    keep: Int? = if rng.below(8) == 0 { none } else { pick(edit rng, [0, 0, rng.below(tail + 1)]) }
    Written { ..note, start: 3 * note.start, tail, keep }
  })

  Manuscript { ..written, notes, channel_count: 1 + rng.below(5) }
}

// A few notes that start and end on beats, so that one is often cut just at its end. Many leap at
// their last tick, and so can share with a tail only if they're cut there.
pub fn abrupt_ensemble(seed: u32) -> Manuscript {
  var rng = random.new(seed)
  Manuscript {
    notes: List.filled_by(6 + rng.below(14), _ => abrupt_note(edit rng)),
    resolution: 4,
    meters: [],
    channel_count: pick(edit rng, [1, 1, 2, 3]),
    bend_range: pick(edit rng, [1, 2]),
    tolerance_hundredths: 500,
  }
}

fn abrupt_note(edit rng: random.Rng) -> Written {
  length = pick(edit rng, [2, 2, 2, 4, 6])
  first = 10_000 * (48 + rng.below(24)) + pick(edit rng, [0, 0, 0, 0, 0, 400, -400, 800, 5000])
  var pitches: List<Mark> = [Mark { offset: 0, value: first }], levels = List<Mark>()
  match rng.below(6) {
    0 | 1 => {
      leap = pick(edit rng, [400, -800, 1200, 5000])
      pitches.push(Mark { offset: length - 1, value: first })
      pitches.push(Mark { offset: length, value: first + leap })
    }
    2 => levels = [Mark { offset: length - 1, value: 127 }, Mark { offset: length, value: 60 }]
    else => {}
  }

  tail = pick(edit rng, [0, 3, 8, 20, 20, 20])
  Written {
    is_essential: rng.below(4) == 0,
    tail,
    keep: min(pick(edit rng, [0, 0, 0, 0, 0, 0, 1, 2]), tail),
    start: 2 * rng.below(10),
    length,
    pitches,
    levels,
  }
}

// Its pitch is near enough to one of the tunings that it may or may not share with the others.
fn random_note(edit rng: random.Rng, tunings: [Int], bend_range: Int, tolerance: Int) -> Written {
  length = 1 + rng.below(40)
  key = pick(edit rng, [rng.below(3), 127 - rng.below(3), rng.below(128), rng.below(128)])
  first = near(edit rng, key * 10_000 + pick(edit rng, tunings), pick(edit rng, [0, 2 * tolerance]))
  var pitches: List<Mark> = [Mark { offset: 0, value: first }]
  reach = pick(edit rng, [150, tolerance, 2 * tolerance, 25_000 * bend_range])
  for offset in random_offsets(edit rng, 1, length) {
    pitches.push(Mark { offset, value: near(edit rng, first, reach) })
  }

  levels = random_offsets(edit rng, 0, length)
    .map(offset => Mark { offset, value: pick(edit rng, [0, 126, 127, 127, rng.below(128)]) })
  Written {
    is_essential: rng.below(3) == 0,
    tail: pick(edit rng, [0, rng.below(20)]),
    keep: none,
    start: rng.below(80),
    length,
    pitches,
    levels,
  }
}

// Up to three in order, and usually none.
fn random_offsets(edit rng: random.Rng, first: Int, last: Int) -> List<Int> {
  count = if rng.below(3) == 0 { 1 + rng.below(3) } else { 0 }
  var offsets = List.filled_by(count, _ => first + rng.below(last - first + 1)).sorted()
  offsets.dedup()
  offsets
}

fn near(edit rng: random.Rng, pitch: Int, reach: Int) -> Int {
  (pitch - reach + rng.below(2 * reach + 1)).clamp(0, highest_pitch)
}

fn pick(edit rng: random.Rng, choices: [Int]) -> Int { choices[rng.below(choices.size)] }
