// Plays the printed events on a simple synthesizer, a tick at a time, and compares what it sounds
// with what was written and what was reported. A note is recognized by its velocity.
import ./helpers { FewChannels, Sketch, voices }
import ./pitch { cent }
import ./playback { perform }
import ./reader { Reader }
import ./report
import ./synth { Synth }

const bar_ticks = 15
const last_tick = 110

// The most that the floats here differ from the program's units.
const rounding = 0.0001

table Setup | bend_range: u8 | tolerance_hundredths: u16 {
  usual     | 2              | 500
  narrow    | 1              | 150
  wide      | 12             | 2500
  strict    | 2              | 3
}

data Output { events: List<List<Text>>, report: List<Text> }

fn convert(notes: [Sketch], channel_count: FewChannels, setup: Setup) -> Output {
  var list = ""
  for index, note in notes { list.add("note {note.line(velocity: index + 1)}\n") }
  var reader = Reader()
  reader.add_list("voices", "meter 1/128\n{voices}")
  reader.add_list("notes", list)
  score = reader.finish()

  tolerance = Int(setup.tolerance_hundredths) * cent / 100
  synth = Synth { channel_count, bend_range: setup.bend_range, tolerance }
  playback = perform(synth, score.notes)
  Output {
    events: playback.events.map(event => event.line().words().map(word => copy word)),
    report: report.lines(score, report.sacrifices(synth, score, playback)),
  }
}

fn number(word: Str) -> Int { word.to_int() else panic("\"{word}\" isn't a number") }

data Played { channel: Int, key: Int, start: Int, end: Int? }

// Knobs are by channel, and notes by their position in the list.
type Player {
  bends: Map<Int, Int> = Map(),
  volumes: Map<Int, Int> = Map(),
  notes: Map<Int, Played> = Map(),
  held: Map<(Int, Int), Int> = Map(),
}

fn Player.obey(edit self, words: [Text]) {
  tick = number(words[0])
  channel = number(words[1])
  value = number(words[3])
  match words[2][..] {
    "bend" => @bends[channel] = value
    "volume" => @volumes[channel] = value
    "on" => {
      note = number(words[4]) - 1
      expect not @held.has((channel, value)) and not @notes.has(note)
      @held[(channel, value)] = note
      @notes[note] = Played { channel, key: value, start: tick, end: none }
    }
    "off" => {
      note = @held.swap_remove((channel, value)) else panic("the key isn't down")
      edit played = @notes.get(note) else panic("a held note was started")
      played.end = tick
    }
    else => panic("unknown event")
  }
}

// A line of the report, such as "bars 2-3: pad 60.02 (notes:4) is up to 1.00 cents flat".
data Entry { first_bar: Int, last_bar: Int, cents: F64? }

fn entries_for(note: Int, output: Output) -> List<Entry> {
  output.report.filter(line => line.contains("(notes:{note + 1})")).map(line => {
    words = line.words().list()
    (first, last) = words[1].trim_suffix(":").cut('-')
    cents = if line.contains("was dropped") { none } else { words[words.size - 3].to_float() }
    Entry { first_bar: number(first), last_bar: number(last else first), cents }
  })
}

fn bar_at(tick: Int) -> Int { tick / bar_ticks + 1 }

test "what's heard is what was written, apart from what's reported" (
  drawn: List<Sketch>,
  channel_count: FewChannels,
  setup: Setup,
) {
  notes = drawn.first_items(127)
  output = convert(notes, channel_count, setup)
  entries = List.filled_by(notes.size, index => entries_for(index, output))
  step = F64(setup.bend_range) * 100.0 / 8192.0
  var player = Player {}, next = 0, detuned = Set<(Int, Int)>()
  for tick in 0..=last_tick {
    while output.events.get(next) is some(words) and number(words[0]) == tick {
      expect 1 <= number(words[1]) <= channel_count
      player.obey(words)
      next += 1
    }

    for index, played in player.notes {
      note = notes[index]
      if not note.sounds_at(tick) { continue }

      level = player.volumes.get(played.channel) else panic("the volume was never set")
      expect (F64(level) - note.level_at(tick)).abs() < 1.0

      bend = player.bends.get(played.channel) else panic("the bend was never set")
      error = (F64(100 * played.key) + F64(bend) * step - note.cents_at(tick)).abs()
      expect error <= F64(setup.tolerance_hundredths) / 100.0 + rounding
      if error > step - rounding { detuned.add((index, bar_at(tick))) }

      // Only a slide's stride of one cent goes unreported.
      if error > step + rounding + (if note.is_steady() { 0.0 } else { 1.0 }) {
        expect entries[index].any(entry => {
          entry.first_bar <= bar_at(tick) <= entry.last_bar
            and error <= (entry.cents else 0.0) + 0.005 + rounding
        })
      }
    }
  }

  expect next == output.events.size
  for index, note in notes {
    if player.notes.get(index) is some(played) {
      expect played.start == note.start_tick() and played.end == note.end_tick()
      for entry in entries[index] {
        expect entry.cents is not none
        for bar in entry.first_bar..=entry.last_bar { expect detuned.has((index, bar)) }
      }
    } else {
      first_bar = bar_at(note.start_tick())
      expect entries[index]
        == [Entry { first_bar, last_bar: bar_at(note.end_tick() - 1), cents: none }]
    }
  }
}

test "with a channel for each note, nothing is sacrificed" (drawn: List<Sketch>) {
  expect convert(drawn.first_items(3), 3, :wide).report.has("Nothing was sacrificed.")
}

test "essential notes lose the same with and without the others" (
  drawn: List<Sketch>,
  channel_count: FewChannels,
  setup: Setup,
) {
  // The essential notes go first, so that they keep their lines. They don't slide, since another
  // note's events can shorten a stride.
  essential = drawn.first_items(127).filter(note => note.is_essential() and note.is_steady())
  everything = essential + drawn.first_items(127).filter(note => not note.is_essential())
  expect convert(everything, channel_count, setup).report.filter(line => line.contains("essential"))
    == convert(essential, channel_count, setup).report.filter(line => line.contains("essential"))
}
