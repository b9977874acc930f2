// Plays the printed events on a simple synthesizer, a tick at a time, and compares what it sounds
// with what was written and what was reported. A note is recognized by its velocity.
import ./helpers { FewChannels, Setup, Sketch, sketched }
import ./manuscript { Manuscript, abrupt_ensemble, ensemble, ringing_ensemble, rounding }
import ./playback { perform }
import ./report

data Output { events: List<List<Text>>, report: List<Text> }

fn convert(written: Manuscript, should_reset: Bool = false) -> Output {
  score = written.score()
  playback = perform(written.synth(), score.notes, should_reset)
  Output {
    events: playback.events.map(event => event.line().words().map(word => copy word)),
    report: report.lines(score, report.sacrifices(written.synth(), score, playback)),
  }
}

fn number(word: Str) -> Int { word.to_int() else panic("\"{word}\" isn't a number") }

data Played { channel: Int, key: Int, start: Int, end: Int?, silenced: Int? = none }

fn Played.stroke(self) -> (Int, Int, Int, Int?) { (@channel, @key, @start, @end) }

// Knobs are by channel, and notes by their position in the list.
type Player {
  bends: Map<Int, Int> = Map(),
  volumes: Map<Int, Int> = Map(),
  notes: Map<Int, Played> = Map(),
  held: Map<(Int, Int), Int> = Map(),
  obeyed: Size = 0,
}

fn Player.obey(edit self, words: [Text]) {
  tick = number(words[0])
  channel = number(words[1])
  if words[2] == "silence" {
    for _, edit played in @notes {
      if played.channel == channel and played.silenced is none {
        expect played.end is not none
        played.silenced = tick
      }
    }

    return
  }

  value = number(words[3])
  match words[2][..] {
    "bend" => @bends[channel] = value
    "volume" => @volumes[channel] = value
    "on" => {
      note = number(words[4]) - 1
      expect not @held.has((channel, value)) and not @notes.has(note)
      @held[(channel, value)] = note
      @notes[note] = Played { channel, key: value, start: tick, end: none }
    }
    "off" => {
      note = @held.swap_remove((channel, value)) else panic("the key isn't down")
      edit played = @notes.get(note) else panic("a held note was started")
      played.end = tick
    }
    else => panic("unknown event")
  }
}

// Obeys the events up to the end of this tick.
fn Player.play_until(edit self, tick: Int, events: [List<Text>]) {
  while events.get(@obeyed) is some(words) and number(words[0]) <= tick {
    expect number(words[0]) == tick
    @obey(words)
    @obeyed += 1
  }
}

fn lines_about(note: Int, output: Output) -> List<Text> {
  output.report.filter(line => line.contains("(notes:{note + 1})"))
}

// A line of the report, such as "bars 2-3: pad 60.02 (notes:4) is up to 1.00 cents flat".
// Its cents are negative if the note is flat, and none if it was dropped.
data Entry { first_bar: Int, last_bar: Int, cents: F64? }

fn entries_for(note: Int, output: Output) -> List<Entry> {
  lines_about(note, output).filter(line => not line.contains("tail cut")).map(line => {
    words = line.words().list()
    (first, last) = words[1].trim_suffix(":").cut('-')
    sign = if line.ends_with("flat") { "-" } else { "" }
    cents = if line.contains("was dropped") {
      none
    } else {
      "{sign}{words[words.size - 3]}".to_float()
    }

    Entry { first_bar: number(first), last_bar: number(last else first), cents }
  })
}

fn expect_heard_as_written(written: Manuscript, should_reset: Bool = false) {
  notes = written.notes
  output = convert(written, should_reset)
  entries = List.filled_by(notes.size, index => entries_for(index, output))
  bars = written.bars_by_tick()
  step = written.step()
  var player = Player {}, errors = Map<(Int, Int), List<F64>>()
  for tick in 0..=written.last_tick() {
    player.play_until(tick, output.events)
    for index, played in player.notes {
      note = notes[index]
      if not note.sounds_at(tick) or played.silenced is not none { continue }

      level = player.volumes.get(played.channel) else panic("the volume was never set")
      expect (F64(level) - note.level_at(tick)).abs() < 1.0

      bend = player.bends.get(played.channel) else panic("the bend was never set")
      sharpness = F64(100 * played.key) + F64(bend) * step - note.cents_at(tick)
      error = sharpness.abs()
      expect error <= written.tolerance() + rounding
      if error > step - rounding {
        errors.get_or_insert((index, bars[tick]), []).push(sharpness)
      }

      // Only a slide's stride of one cent goes unreported.
      if error > step + rounding + (if note.slides() { 1.0 } else { 0.0 }) {
        expect entries[index].any(entry => {
          entry.first_bar <= bars[tick] <= entry.last_bar
            and error <= (entry.cents else 0.0).abs() + 0.005 + rounding
        })
      }
    }
  }

  expect player.obeyed == output.events.size
  expect output.events.all(words => 1 <= number(words[1]) <= written.channel_count)
  for index, note in notes {
    if player.notes.get(index) is some(played) {
      expect played.start == note.start and played.end == note.end()
      for entry in entries[index] {
        cents = entry.cents else panic("a note that was played is reported as dropped")
        var heard = List<F64>()
        for bar in entry.first_bar..=entry.last_bar {
          expect errors.has((index, bar))
          heard.extend(errors[(index, bar)])
        }

        expect heard.any(sharpness => (sharpness - cents).abs() <= 0.005 + rounding)
      }
    } else {
      first_bar = bars[note.start]
      expect entries[index] == [Entry { first_bar, last_bar: bars[note.end() - 1], cents: none }]
    }
  }

  expect output.report.any(
    line => line.starts_with("Exported {player.notes.size} of {notes.size} ")
  )
  all_entries = entries.flat_map(own => own)
  expect summary_bars(output, "Tuning was sacrificed in ")
    == bars_of(all_entries.filter(entry => entry.cents is not none))
  expect summary_bars(output, "Notes were dropped in ")
    == bars_of(all_entries.filter(entry => entry.cents is none))
  cut_bars = expect_cuts_reported(written, player, output)
  expect summary_bars(output, "Tails were cut in ") == cut_bars
  expect output.report.has("Nothing was sacrificed.")
    == (all_entries.is_empty() and cut_bars.is_empty())
}

// Each note that a silence stopped had had its keep, and has a line. Returns the bars of those
// lines.
fn expect_cuts_reported(written: Manuscript, player: Player, output: Output) -> Set<Int> {
  bars = written.bars_by_tick()
  var cut_bars = Set<Int>(), cuts = Set<(Int, Int)>()
  for index, note in written.notes {
    lines = lines_about(index, output).filter(line => line.contains("tail cut"))
    if player.notes.get(index) is some(played)
        and played.silenced is some(tick)
        and tick < note.silent_at() {
      expect tick >= note.kept_until()
      expect lines.size == 1 and lines[0].starts_with("bar {bars[tick]}: ")
      expect lines[0].ends_with(" had its tail cut to {tick - note.end()} of {note.tail} ticks")
      cut_bars.add(bars[tick])
      cuts.add((tick, played.channel))
    } else {
      expect lines.is_empty()
    }
  }

  // There's no other silence, and none comes twice.
  silences = output.events.filter(words => words[2] == "silence")
  expect silences.map(words => (number(words[0]), number(words[1]))) == cuts.keys().sorted()
  cut_bars
}

// The bars in a line such as "Notes were dropped in bars 2-3, 6.", if there is one.
fn summary_bars(output: Output, opening: Str) -> Set<Int> {
  var bars = Set<Int>()
  for line in output.report {
    rest = line.strip_prefix(opening) else continue
    for range in rest.words().list()[1..] {
      (first, last) = range[..range.size - 1].cut('-')
      for bar in number(first)..=number(last else first) { bars.add(bar) }
    }
  }

  bars
}

fn bars_of(entries: [Entry]) -> Set<Int> {
  var bars = Set<Int>()
  for entry in entries {
    for bar in entry.first_bar..=entry.last_bar { bars.add(bar) }
  }

  bars
}

test "what's heard is what was written, apart from what's reported" (
  sketches: List<Sketch>,
  channel_count: FewChannels,
  setup: Setup,
) {
  expect_heard_as_written(sketched(sketches, channel_count, setup))
}

test "an ensemble is heard as it was written, apart from what's reported" (seed: u32) {
  expect_heard_as_written(ensemble(seed))
}

test "an ensemble whose tails may be cut is heard as it was written, apart from what's reported" (
  seed: u32,
) {
  expect_heard_as_written(ringing_ensemble(seed))
  expect_heard_as_written(abrupt_ensemble(seed))
}

test "the ringing ensembles cut both essential and ordinary tails" {
  lines =
    List.filled_by(30, seed => convert(ringing_ensemble(u32(seed))).report).flat_map(own => own)
  for voice in [": essential lead", ": pad"] {
    expect lines.count(line => line.contains(voice) and line.contains("tail cut")) >= 20
  }
}

test "the ensembles reach the last channel, both ends of each control, and every sacrifice" {
  var lines = ""
  for seed in 0..12 {
    output = convert(ensemble(u32(seed)))
    for words in output.events { lines.add("{words.join(" ")}\n") }
    lines.add(output.report.join("\n"))
  }

  for event in [" 16 on ", " on 0 ", " on 127 ", "bend -8192", "bend 8191", "volume 0"] {
    expect lines.contains(event)
  }

  for sacrifice in ["sharp", "flat", "no channel had room", "its slide needs", "essential"] {
    expect lines.contains(sacrifice)
  }
}

test "with a channel for each note, nothing is sacrificed" (sketches: List<Sketch>) {
  expect convert(sketched(sketches.first_items(3), 3, :wide)).report.has("Nothing was sacrificed.")
}

test "essential notes lose the same with and without the others" (
  sketches: List<Sketch>,
  channel_count: FewChannels,
  setup: Setup,
) {
  // The essential notes go first, so that they keep their lines. They don't slide, since another
  // note's events can shorten a stride.
  written = sketched(sketches, channel_count, setup)
  essential = written.notes.filter(note => note.is_essential and not note.slides())
  everything = essential + written.notes.filter(note => not note.is_essential)
  together = convert(Manuscript { ..written, notes: everything }).report
  alone = convert(Manuscript { ..written, notes: essential }).report
  expect together.filter(line => line.contains("essential"))
    == alone.filter(line => line.contains("essential"))
}

// The ordinary notes change nothing that's heard of the essential ones, except for the ticks at
// which a slide or a swell takes its steps.
fn expect_essentials_undisturbed(written: Manuscript) {
  essential = written.notes.filter(note => note.is_essential)
  everything = essential + written.notes.filter(note => not note.is_essential)
  alone_events = convert(Manuscript { ..written, notes: essential }).events
  together_events = convert(Manuscript { ..written, notes: everything }).events
  step = written.step()
  var alone = Player {}, together = Player {}
  for tick in 0..=written.last_tick() {
    alone.play_until(tick, alone_events)
    together.play_until(tick, together_events)
    for index, note in essential {
      // A silence makes no difference to a note that has faded.
      if not note.sounds_at(tick) {
        expect together.notes.get(index)?.stroke() == alone.notes.get(index)?.stroke()
        continue
      }

      expect together.notes.get(index) == alone.notes.get(index)
      played = alone.notes.get(index) else continue
      if played.silenced is not none { continue }

      sharers = alone.notes.filter_map((other, its) => {
        if its.channel == played.channel
            and essential[other].sounds_at(tick)
            and its.silenced is none {
          other
        } else {
          none
        }
      })

      bend = F64(together.bends[played.channel]) * step
      moved = (bend - F64(alone.bends[played.channel]) * step).abs()
      if sharers.any(other => essential[other].slides()) {
        expect moved < 1.0 + step
      } else {
        expect moved == 0.0
      }

      // Nor can they use up the tolerance of one that has no other essential note beside it.
      if sharers.size == 1 {
        error = (F64(100 * played.key) + bend - note.cents_at(tick)).abs()
        expect error <= step + rounding + if note.slides() { 1.0 } else { 0.0 }
      }
    }
  }
}

test "the other notes move an essential one by no more than a slide's step" (
  sketches: List<Sketch>,
  channel_count: FewChannels,
  setup: Setup,
) {
  expect_essentials_undisturbed(sketched(sketches, channel_count, setup))
}

test "an ensemble moves its essential notes by no more than a slide's step" (seed: u32) {
  expect_essentials_undisturbed(ensemble(seed))
}

test "an ensemble's essential notes have the same cuts as they do alone" (seed: u32) {
  expect_essentials_undisturbed(ringing_ensemble(seed))
  expect_essentials_undisturbed(abrupt_ensemble(seed))
}

// The events that `--reset` should give, from those that there are without it.
fn with_resets(written: Manuscript, events: [List<Text>]) -> List<List<Text>> {
  var player = Player {}, endings = Map<Int, Int>()
  for tick in 0..=written.last_tick() {
    player.play_until(tick, events)
    for index, played in player.notes {
      if written.notes[index].sounds_at(tick) and played.silenced is none {
        endings[played.channel] = tick + 1
      }
    }
  }

  var all = copy events
  for channel, tick in endings {
    if player.bends[channel] != 0 { all.push(["{tick}", "{channel}", "bend", "0"]) }
    if player.volumes[channel] != 127 { all.push(["{tick}", "{channel}", "volume", "127"]) }
  }

  all.sorted_by(words => (number(words[0]), rank_in_tick(words)))
}

fn rank_in_tick(words: [Text]) -> Int {
  match words[2][..] {
    "off" | "silence" => 0
    "bend" => 2 * number(words[1])
    "volume" => 2 * number(words[1]) + 1
    else => 100
  }
}

fn expect_put_back(written: Manuscript) {
  plain = convert(written)
  reset = convert(written, should_reset: true)
  expect reset == Output { events: with_resets(written, plain.events), report: plain.report }
  expect reset.events.filter(words => plain.events.has(words)) == plain.events

  var player = Player {}
  for words in reset.events { player.obey(words) }
  for _, played in player.notes {
    expect player.bends[played.channel] == 0 and player.volumes[played.channel] == 127
  }

  expect_heard_as_written(written, should_reset: true)
}

test "--reset adds just the lines that put each channel back, and harms no note" (
  sketches: List<Sketch>,
  channel_count: FewChannels,
  setup: Setup,
) {
  expect_put_back(sketched(sketches, channel_count, setup))
}

test "an ensemble's channels are put back" (seed: u32) { expect_put_back(ensemble(seed)) }

test "an ensemble's channels are put back when its tails may be cut" (seed: u32) {
  expect_put_back(ringing_ensemble(seed))
}
