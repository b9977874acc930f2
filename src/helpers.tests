// Scores and synthesizers for the tests.
import ./manuscript { Manuscript, Mark, Meter, Written }
import ./pitch { cent }
import ./planner { plan }
import ./reader { Keep, Reader }
import ./score { Note, Score }
import ./synth { ChannelCount, Synth }

// The voices that the tests' notes use. Only `ring` and `bell` have tails.
const voices = """
  voice lead essential tail 0
  voice bell essential tail 10
  voice pad tail 0
  voice ring tail 10

  """

// Reads lines that are each a note without its keyword, as in "pad 0 10 C4".
pub fn score_of(notes: [Str], keep: Keep? = none) -> Score {
  var reader = Reader(keep)
  reader.add_list("voices", voices)
  reader.add_list("notes", notes.map(note => "note {note}").join("\n"))
  reader.finish()
}

pub fn note_of(line: Str) -> Note { score_of([line]).notes[0] }

pub fn synth_of(channel_count: ChannelCount = 16, tolerance_cents: Int = 5) -> Synth {
  Synth { channel_count, bend_range: 2, tolerance: tolerance_cents * cent }
}

// Each note's CHANNEL:KEY, with channels counted from 0, and then /TICK if its tail is cut. A note
// that's dropped is a dash.
pub fn seating(channel_count: ChannelCount, notes: [Str], keep: Keep? = none) -> Text {
  plan(synth_of(channel_count), score_of(notes, keep).notes)
    .map(seat => {
      taken = seat else return "-"
      "{taken.channel}:{taken.key}{if taken.cut is some(tick) { "/{tick}" } else { "" }}"
    })
    .join(" ")
}

// Generated scores are short and crowded, and their tunings lie on both sides of a tolerance of 5.
type Brief = Int where 1 <= it <= 24
type Degree = Int where 60 <= it <= 63
type Kept = Int where 0 <= it <= 10
pub type FewChannels = Int where 1 <= it <= 3
type VoiceName = pad | lead | ring | bell

table Tuning | cents: Int {
  plain      | 0
  close      | 2
  at_limit   | 5
  halfway    | 9
  too_far    | 11
  under_half | 49
  over_half  | 52
}

type Slide = still | to(Degree, Tuning) | there_and_back(Degree, Tuning) | too_wide
type Swell = full | soft | growing | fading

pub type Sketch {
  voice: VoiceName,
  start: Brief,
  length: Brief,
  degree: Degree,
  tuning: Tuning,
  slide: Slide?,
  swell: Swell?,
  keep: Kept?,
}

fn Sketch.written(self) -> Written {
  length = 2 * @length
  pitch = hundredths(@degree, @tuning)
  slide: List<(Int, Int)> = match @slide else :still {
    :still => []
    :to(degree, tuning) => [(length, hundredths(degree, tuning))]
    :there_and_back(degree, tuning) => [(@length, hundredths(degree, tuning)), (length, pitch)]
    :too_wide => [(length, 72 * 10_000)]
  }

  swell: List<(Int, Int)> = match @swell else :full {
    :full => []
    :soft => [(0, 126)]
    :growing => [(0, 100), (length, 127)]
    :fading => [(@length, 127), (length, 0)]
  }

  has_tail = @voice is :ring | :bell
  Written {
    is_essential: @voice is :lead | :bell,
    tail: if has_tail { 10 } else { 0 },
    keep: if has_tail and @keep is some(ticks) { Int(ticks) } else { none },
    start: 2 * @start,
    length,
    pitches: marks([(0, pitch)]) + marks(slide),
    levels: marks(swell),
  }
}

fn hundredths(degree: Degree, tuning: Tuning) -> Int { 100 * (100 * degree + tuning.cents) }

fn marks(pairs: [(Int, Int)]) -> List<Mark> {
  pairs.map(((offset, value)) => Mark { offset, value })
}

pub table Setup | bend_range: u8 | tolerance_hundredths: u16 {
  usual         | 2              | 500
  narrow        | 1              | 150
  wide          | 12             | 2500
  strict        | 2              | 3
}

// Its bars are 15 ticks long.
pub fn sketched(
  sketches: [Sketch],
  channel_count: FewChannels,
  setup: Setup = :usual,
) -> Manuscript {
  Manuscript {
    notes: sketches.first_items(127).map(sketch => sketch.written()),
    resolution: 480,
    meters: [Meter { bar: 1, beats: 1, unit: 128 }],
    channel_count,
    bend_range: setup.bend_range,
    tolerance_hundredths: setup.tolerance_hundredths,
  }
}
