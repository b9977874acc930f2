// Tells the student where tuning, tails or notes were sacrificed.
import ./bars { BarRange, Bars, merged }
import ./curve { Band, Tick }
import ./holds { Hold }
import ./knob { Demand, Knob }
import ./pitch { cents_text }
import ./playback { Playback }
import ./score { Note, Score }
import ./synth { BendRange, Synth, bend_demand, least_bend_range }

pub type Loss =
  | no_room
  | slide_too_wide(needs: BendRange)
  | detuned(worst_error: Int)  // in pitch units, and positive if it's sharp
  | cut(heard: Int)            // in ticks of its tail

// `note` is a position in the score's notes.
pub data Sacrifice { note: Size, bars: BarRange, loss: Loss }

// Returns what was sacrificed, in order of bars.
pub fn sacrifices(synth: Synth, score: Score, playback: Playback) -> List<Sacrifice> {
  // Each dropped note is there, with the bars in which it would have been held.
  claim every index, note in score.notes {
    if playback.seats.get(index) is some(seat) and seat is none {
      any sacrifice in result {
        sacrifice.note == index
          and sacrifice.loss is :no_room | :slide_too_wide(_)
          and sacrifice.bars == score.bars.covering(note.start, note.end)
      }
    }
  }

  // Each tail that was cut is there, and no other.
  claim every index, note in score.notes {
    if playback.seats.get(index) is some(seat) and seat?.cut is some(tick) {
      any sacrifice in result {
        sacrifice.note == index and sacrifice.tells_of_cut(note, tick, score.bars)
      }
    }
  }

  claim every sacrifice in result {
    if sacrifice.loss is :cut(_) {
      sacrifice.note < min(score.notes.size, playback.seats.size)
        and playback.seats[sacrifice.note]?.cut is some(tick)
        and sacrifice.tells_of_cut(score.notes[sacrifice.note], tick, score.bars)
    }
  }

  var found = List<Sacrifice>()
  for index, note in score.notes {
    if playback.seats[index] is some(seat) {
      holds = playback.bends[seat.channel]
      for run in detunings(synth.bend(), bend_demand(note, seat), holds, score.bars) {
        found.push(Sacrifice { note: index, bars: run.bars, loss: :detuned(run.worst_error) })
      }

      if seat.cut is some(tick) {
        bar = score.bars.at(tick)
        bars = BarRange { first: bar, last: bar }
        found.push(Sacrifice { note: index, bars, loss: :cut(tick - note.end) })
      }
    } else {
      bars = score.bars.covering(note.start, note.end)
      found.push(Sacrifice { note: index, bars, loss: why_dropped(synth, note) })
    }
  }

  found.sort_by_int(sacrifice => sacrifice.bars.first)
  found
}

// It gives the bar in which the silence falls, and the ticks of the tail that were heard.
pub spec fn Sacrifice.tells_of_cut(self, note: Note, tick: Tick, bars: Bars) -> Bool {
  @loss is :cut(heard) and note.end + heard == tick and @bars.first == @bars.last == bars.at(tick)
}

fn why_dropped(synth: Synth, note: Note) -> Loss {
  needs = least_bend_range(note)
  if needs > synth.bend_range { :slide_too_wide(needs) } else { :no_room }
}

// Neighboring bars in which one note is out of tune.
data Detuning { bars: BarRange, worst_error: Int }

// A note is detuned while its channel is set more than a step of the bend from what it wants. That
// leaves out the rounding and a slide's strides, which it would have on a channel of its own too.
fn detunings(bend: Knob, demand: Demand, holds: [Hold], bars: Bars) -> List<Detuning> {
  var runs = List<Detuning>()
  first = holds.partition_point(hold => hold.from < demand.curve.from())
  for hold in holds[first..] {
    if hold.from >= demand.until { break }

    played = hold.setting * bend.step
    first_error = played - demand.at(hold.from)
    if first_error.abs() <= bend.step { continue }

    // A slide may carry the note back into tune before the hold is over.
    heard = demand.base + played
    still_off = if first_error > 0 {
      Band { low: Int.min_value(), high: heard - bend.step - 1 }
    } else {
      Band { low: heard + bend.step + 1, high: Int.max_value() }
    }

    until = demand.curve.leaves(still_off, hold.from, hold.until)
    worst_error = worse(first_error, played - demand.at(until - 1))
    range = bars.covering(hold.from, until)
    if edit runs.last() is some(run) and range.first <= run.bars.last + 1 {
      run.bars.last = range.last
      run.worst_error = worse(run.worst_error, worst_error)
    } else {
      runs.push(Detuning { bars: range, worst_error })
    }
  }

  runs
}

fn worse(a: Int, b: Int) -> Int {
  if b.abs() > a.abs() { b } else { a }
}

// A line for each sacrifice, and then a summary.
pub fn lines(score: Score, found: [Sacrifice]) -> List<Text> {
  var report = List<Text>()
  var detuned = List<BarRange>(), cut = List<BarRange>(), dropped = List<BarRange>()
  for sacrifice in found {
    report.push(sacrifice.line(score.notes[sacrifice.note]))
    match sacrifice.loss {
      :detuned(_) => detuned.push(sacrifice.bars)
      :cut(_) => cut.push(sacrifice.bars)
      :no_room | :slide_too_wide(_) => dropped.push(sacrifice.bars)
    }
  }

  exported = score.notes.size - dropped.size
  report.push("Exported {exported.with_commas()} of {score.notes.size.with_noun("note", "notes")}.")
  if found.is_empty() { report.push("Nothing was sacrificed.") }
  if not detuned.is_empty() {
    report.push("Tuning was sacrificed in {bars_text(detuned)}.")
  }

  if not cut.is_empty() { report.push("Tails were cut in {bars_text(cut)}.") }
  if not dropped.is_empty() { report.push("Notes were dropped in {bars_text(dropped)}.") }
  report
}

fn Sacrifice.line(self, note: Note) -> Text {
  outcome = match @loss {
    :no_room => "was dropped: no channel had room"
    :slide_too_wide(needs) => "was dropped: its slide needs --bend-range {needs}"
    :detuned(error) =>
      "is up to {cents_text(error.abs())} cents {if error > 0 { "sharp" } else { "flat" }}"
    :cut(heard) => "had its tail cut to {heard} of {note.faded_at() - note.end} ticks"
  }

  voice = if note.is_essential { "essential {note.voice}" } else { note.voice }
  "{bars_text([@bars])}: {voice} {note.written_pitch} ({note.source}) {outcome}"
}

fn bars_text(ranges: [BarRange]) -> Text {
  joined = merged(ranges)
  noun = if joined is [only] and only.first == only.last { "bar" } else { "bars" }
  "{noun} {joined.map(range => range.text()).join(", ")}"
}
