// Reads note lists, in the format that README.md describes.
import ./bars { Bars, Count }
import ./curve { Curve, Point, Tick, Value, max_score_tick }
import ./pitch
import ./score { Note, Score, are_in_order_of_starts, highest_level, level }

const default_resolution = 480
const default_velocity = 80

// A quarter note can't be longer than this, since a bar of four has to fit in a score.
const max_resolution = max_score_tick / 4

const line_ends = ascii_set("\n\r")

// Some editors start a new line at these and some don't, so it's unclear where a comment would end.
fn is_unusual_line_break(char: Char) -> Bool {
  char is '\u{b}' | '\u{c}' | '\u{85}' | '\u{2028}' | '\u{2029}'
}

// Something wrong with one line. `source` is its FILE:LINE.
pub data Mistake { source: Text, message: Text }

type Complaint { message: Text }

// How many ticks of a tail have to be heard.
pub type Keep = Int where 0 <= it <= max_score_tick

data Voice { is_essential: Bool, tail: Tick, keep: Keep? }

// What has been read so far, from any number of note lists.
pub type Reader {
  keep: Keep?,                // This serves each voice that has none of its own.
  resolution: Count? = none,  // The first line that isn't blank fixes it.
  has_heading: Bool = false,  // A list has begun with a `resolution` line, and had no notes.
  meters: Map<Count, Count> = Map(),
  voices: Map<Text, Voice> = Map(),
  notes: List<Note> = [],
}

pub fn Reader.new(keep: Keep? = none) -> Reader { Reader { keep } }

// Adds one note list to the score. Its name is for messages.
pub fn Reader.add_list(edit self, name: Str, list: [u8]) {
  var line_number = 0, first_keyword: Text? = none
  earlier_notes = @notes.size
  body = (list.strip_prefix("\u{feff}") else list).replace("\r\n", "\n")
  for line in body.split_in(line_ends) {
    line_number += 1
    source = "{name}:{line_number}"
    @add_line(line, source, edit first_keyword) catch complaint {
      fail Mistake { source, message: complaint.message }
    }
  }

  if first_keyword == "resolution" and @notes.size == earlier_notes { @has_heading = true }
}

pub fn Reader.finish(take self) -> Score {
  claim are_in_order_of_starts(result.notes)

  resolution = @resolution else default_resolution
  var notes = take @notes
  notes.sort_by_int(note => note.start)
  Score { resolution, bars: Bars(4 * resolution, @meters), notes }
}

// `first_keyword` is that of the list's first line, not counting blank lines and comments.
fn Reader.add_line(edit self, line: [u8], source: Str, edit first_keyword: Text?) {
  text = line.utf8() else fail Complaint { message: "the line isn't UTF-8" }
  if text.trim().chars.any(is_unusual_line_break) {
    fail Complaint { message: "the line contains a line break that isn't LF, CR LF or CR" }
  }

  var words = Words(text)
  keyword = words.next() else return
  if first_keyword is none {
    first_keyword = keyword
    if keyword != "resolution" { @check_unstated_resolution() }
  }

  if keyword == "resolution" {
    @set_resolution(edit words)
  } else {
    resolution = @resolution else default_resolution
    @resolution = resolution
    match keyword {
      "meter" => @add_meter(edit words, resolution)
      "voice" => @add_voice(edit words, resolution)
      "note" => @add_note(edit words, source)
      else => fail expected("resolution, meter, voice or note", keyword)
    }
  }

  if words.next() is some(extra) { fail Complaint { message: "unexpected \"{extra}\"" } }
}

// A list that doesn't begin with a `resolution` line takes a heading's, which is the score's too.
// With no heading before it, it's at the default, as it is alone.
fn Reader.check_unstated_resolution(self) {
  if not @has_heading and @resolution is some(fixed) and fixed != default_resolution {
    fail Complaint {
      message: "this file's resolution is {default_resolution} by default, but the score's is "
        + "already {fixed}, so the file needs a `resolution` line or a heading before it",
    }
  }
}

// resolution TICKS
fn Reader.set_resolution(edit self, edit words: Words) {
  resolution = words.number("a resolution", 1, max_resolution)
  if @resolution is some(fixed) and fixed != resolution {
    fail Complaint { message: "the resolution is already {fixed}, and can only be set at the top" }
  }

  @resolution = resolution
}

// meter BEATS/UNIT [bar NUMBER]
fn Reader.add_meter(edit self, edit words: Words, resolution: Count) {
  what = "a meter such as 3/4"
  meter = words.word(what)
  (beats, some(unit)) = meter.cut('/') else fail expected(what, meter)
  whole_notes = i128(4 * resolution) * parse_number(beats, "a count of beats", 1, max_score_tick)
  divisor = parse_number(unit, "a beat's unit", 1, max_score_tick)
  if whole_notes % divisor != 0 {
    fail Complaint { message: "a bar of {meter} isn't a whole number of ticks" }
  }

  bar_ticks = Count.of(whole_notes / divisor)
    else fail Complaint { message: "a bar of {meter} is longer than {max_score_tick} ticks" }
  bar = if words.skip("bar") { words.number("a bar", 1, max_score_tick) } else { 1 }
  if @meters.get_or_insert(bar, bar_ticks) != bar_ticks {
    fail Complaint { message: "bar {bar} already has a meter of another length" }
  }
}

// voice NAME [essential] [tail TICKS] [keep TICKS]
fn Reader.add_voice(edit self, edit words: Words, resolution: Count) {
  name = words.word("a voice's name")
  if name.chars.any(char => char.is_unsafe_to_print()) {
    fail Complaint { message: "a voice's name can't contain control characters" }
  }

  is_essential = words.skip("essential")
  tail = if words.skip("tail") { words.number("a tail", 0, max_score_tick) } else { resolution / 2 }
  keep: Keep? = if words.skip("keep") { words.number("a keep", 0, tail) } else { none }
  voice = Voice { is_essential, tail, keep }
  if @voices.get_or_insert(name, voice) != voice {
    fail Complaint { message: "the voice \"{name}\" was already declared differently" }
  }
}

// note VOICE START LENGTH PITCH [velocity N] [slide OFFSET:PITCH ...] [swell OFFSET:LEVEL ...]
fn Reader.add_note(edit self, edit words: Words, source: Str) {
  name = words.word("a voice's name")
  voice = @voices.get(name)
    else fail Complaint { message: "the voice \"{name}\" hasn't been declared" }
  start = words.number("a start", 0, max_score_tick - 1)
  end = start + words.number("a length", 1, max_score_tick - start)
  written_pitch = words.word("a pitch")
  var slide: List<Point> = [Point { tick: start, value: parse_pitch(written_pitch) }]
  var swell = List<Point>()

  velocity = if words.skip("velocity") {
    words.number("a velocity", 1, 127)
  } else {
    default_velocity
  }

  if words.skip("slide") {
    words.add_points(edit slide, start, end, "OFFSET:PITCH", parse_pitch)
  }

  if words.skip("swell") {
    words.add_points(edit swell, start, end, "OFFSET:LEVEL", parse_level)
  } else {
    swell.push(Point { tick: start, value: highest_level * level })
  }

  faded_at = end + voice.tail
  keep = voice.keep else @keep else voice.tail

  // allow(slow-guard): it goes once through the swell's points, which were just read.
  @notes.push(Note {
    voice: name,
    is_essential: voice.is_essential,
    start,
    end,
    kept_until: end + min(keep, voice.tail),
    velocity,
    pitch: Curve(start, faded_at, slide),
    volume: Curve(start, faded_at, swell),
    written_pitch,
    source,
  })
}

fn expected(what: Str, found: Str) -> Complaint {
  Complaint { message: "expected {what}, but found \"{found}\"" }
}

fn parse_number(text: Str, what: Str, low: Int, high: Int) -> Int {
  if text.parse_digits(10) is some(number) and low <= number <= high { return Int(number) }
  fail expected("{what} from {low} to {high}", text)
}

fn parse_pitch(text: Str) -> Value {
  pitch.parse(text)
    else fail expected("a pitch from C-1 to G9, such as F#4-14, 60.5 or 440Hz", text)
}

fn parse_level(text: Str) -> Value { parse_number(text, "a level", 0, highest_level) * level }

// The words of a line that are still to be read.
type Words { all: List<Str>, at: Size = 0 }

// A comment begins with a # at the start of a word, since one inside a word is a sharp.
fn Words.new(line: Str) -> Words {
  var all = List<Str>()
  for word in line.words() {
    if word.starts_with("#") { break }
    all.push(word)
  }

  Words { all }
}

fn Words.next(edit self) -> Text? {
  word = try @all.get(@at)
  @at += 1
  word
}

// Takes the next word only if it's this keyword.
fn Words.skip(edit self, keyword: Str) -> Bool {
  is_next = @all.get(@at) == keyword
  if is_next { @at += 1 }
  is_next
}

fn Words.word(edit self, what: Str) -> Text {
  @next() else fail Complaint { message: "expected {what}, but the line ended" }
}

fn Words.number(edit self, what: Str, low: Int, high: Int) -> Int {
  parse_number(@word(what), what, low, high)
}

// Reads one or more points of a note that's held from start to end, each later than the last.
fn Words.add_points(
  edit self,
  edit points: List<Point>,
  start: Tick,
  end: Tick,
  form: Str,
  parse_value: fn(Str) -> Value fails Complaint,
) {
  loop {
    word = @word(form)
    (offset, some(value)) = word.cut(':') else fail expected(form, word)
    tick = start + parse_number(offset, "an offset", 0, end - start)
    if points.last() is some(previous) and tick <= previous.tick {
      fail Complaint { message: "\"{word}\" has to come later than offset {previous.tick - start}" }
    }

    points.push(Point { tick, value: parse_value(value) })
    if not (@all.get(@at) is some(next) and next.has(':')) { return }
  }
}
