// Scores and synthesizers for the tests.
import ./pitch { cent }
import ./reader { Reader }
import ./score { Note, Score }
import ./synth { ChannelCount, Synth }

// The voices that the tests' notes use. Only `ring` and `bell` have tails.
pub const voices = """
  voice lead essential tail 0
  voice bell essential tail 10
  voice pad tail 0
  voice ring tail 10

  """

// Reads lines that are each a note without its keyword, as in "pad 0 10 C4".
pub fn score_of(notes: [Str]) -> Score {
  var reader = Reader()
  reader.add_list("voices", voices)
  reader.add_list("notes", notes.map(note => "note {note}").join("\n"))
  reader.finish()
}

pub fn note_of(line: Str) -> Note { score_of([line]).notes[0] }

pub fn synth_of(channel_count: ChannelCount = 16, tolerance_cents: Int = 5) -> Synth {
  Synth { channel_count, bend_range: 2, tolerance: tolerance_cents * cent }
}

// Generated scores are short and crowded, and their tunings lie on both sides of a tolerance of 5.
type Brief = Int where 1 <= it <= 24
type Degree = Int where 60 <= it <= 63
pub type FewChannels = Int where 1 <= it <= 3
type VoiceName = pad | lead | ring | bell

table Tuning | cents: Str {
  plain      | "00"
  close      | "02"
  at_limit   | "05"
  halfway    | "09"
  too_far    | "11"
  under_half | "49"
  over_half  | "52"
}

type Slide = still | to(Degree, Tuning) | there_and_back(Degree, Tuning) | too_wide
type Swell = full | soft | growing | fading

pub type Sketch {
  voice: VoiceName,
  start: Brief,
  length: Brief,
  degree: Degree,
  tuning: Tuning,
  slide: Slide?,
  swell: Swell?,
}

pub fn Sketch.is_essential(self) -> Bool { @voice is :lead | :bell }

pub fn Sketch.line(self, velocity: Int = 80) -> Text {
  length = 2 * @length
  pitch = "{@degree}.{@tuning.cents}"
  slide = match @slide else :still {
    :still => ""
    :to(degree, tuning) => " slide {length}:{degree}.{tuning.cents}"
    :there_and_back(degree, tuning) => " slide {@length}:{degree}.{tuning.cents} {length}:{pitch}"
    :too_wide => " slide {length}:72"
  }

  swell = match @swell else :full {
    :full => ""
    :soft => " swell 0:126"
    :growing => " swell 0:100 {length}:127"
    :fading => " swell {@length}:127 {length}:0"
  }

  "{@voice.name} {2 * @start} {length} {pitch} velocity {velocity}{slide}{swell}"
}

// What a sketch means, worked out in floats and without the program's curves.

pub fn Sketch.start_tick(self) -> Int { 2 * @start }

pub fn Sketch.end_tick(self) -> Int { 2 * (@start + @length) }

pub fn Sketch.sounds_at(self, tick: Int) -> Bool {
  @start_tick() <= tick < @end_tick() + if @voice is :ring | :bell { 10 } else { 0 }
}

pub fn Sketch.is_steady(self) -> Bool { (@slide else :still) is :still }

pub fn Sketch.cents_at(self, tick: Int) -> F64 {
  first = cents_of(@degree, @tuning)
  done = @part_done(tick)
  match @slide else :still {
    :still => first
    :to(degree, tuning) => first + (cents_of(degree, tuning) - first) * done
    :there_and_back(degree, tuning) =>
      first + (cents_of(degree, tuning) - first) * (1.0 - (2.0 * done - 1.0).abs())
    :too_wide => first + (7200.0 - first) * done
  }
}

pub fn Sketch.level_at(self, tick: Int) -> F64 {
  done = @part_done(tick)
  match @swell else :full {
    :full => 127.0
    :soft => 126.0
    :growing => 100.0 + 27.0 * done
    :fading => min(127.0, 254.0 * (1.0 - done))
  }
}

fn Sketch.part_done(self, tick: Int) -> F64 {
  min(F64(tick - @start_tick()) / F64(2 * @length), 1.0)
}

fn cents_of(degree: Degree, tuning: Tuning) -> F64 {
  "{degree}{tuning.cents}".to_float() else panic("those are digits")
}

pub fn sketched(sketches: [Sketch]) -> Score {
  lines = sketches.map(sketch => sketch.line())
  score_of(lines.map(line => line[..]))
}
