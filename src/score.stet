// A score, as the student wrote it.
import ./bars { Bars, Count }
import ./curve { Curve, Tick }

// Volumes are counted in thousandths of the synthesizer's levels, so that a swell has a value
// between two of them.
pub const level = 1000
pub const highest_level = 127

pub type Velocity = Int where 1 <= it <= 127

// Both curves cover all the time that the note can sound: from its start, past its end, until its
// tail has faded.
pub data Note {
  voice: Text,
  is_essential: Bool,
  start: Tick,
  end: Tick,
  kept_until: Tick,  // Its tail may be cut at this tick or later.
  velocity: Velocity,
  pitch: Curve,
  volume: Curve,
  written_pitch: Text,
  source: Text,  // FILE:LINE
}
  where start == pitch.from() and start == volume.from(),
    start < end <= kept_until <= pitch.until(),
    pitch.until() == volume.until(),
    every point in volume.points { point.value <= highest_level * level }

// The tick at which its whole tail has faded. A silence may stop it sooner, as `Seat.until` says.
pub fn Note.faded_at(self) -> Tick { @pitch.until() }

// A silence at this tick would stop some of the tail, and nothing that has to be heard.
pub fn Note.may_be_cut_at(self, tick: Tick) -> Bool { @kept_until <= tick < @faded_at() }

pub fn are_in_order_of_starts(notes: [Note]) -> Bool {
  claim result == every late in 0..notes.size {
    every early in 0..late { notes[early].start <= notes[late].start }
  }

  every index in 1..notes.size { notes[index - 1].start <= notes[index].start }
}

// The notes are in order of their starts. The resolution is the ticks in a quarter note.
pub data Score { resolution: Count, bars: Bars, notes: List<Note> }
