import ./pitch { cent, semitone }

fn read(list: Str) -> Score {
  var reader = Reader()
  reader.add_list("list", list)
  reader.finish()
}

// The message for a line that follows a declaration of the voice v.
fn complaint_about(line: Str) -> Text {
  _ = read("voice v\n{line}") catch mistake { return mistake.message }
  "none"
}

const every_feature = """
  resolution 100  # ticks in a quarter note
  meter 3/4
  meter 7/8 bar 3

  voice horn essential tail 30 keep 20
  voice pad
  note pad 50 10 60.5
  note horn 20 100 C#4+10 velocity 99 slide 50:C#4+10 100:D4 swell 10:20 60:120
  """

test "a note has its voice's marks, and its curves run on through its tail" {
  [horn, pad] = read(every_feature).notes else panic("there are two notes")
  expect (horn.start, horn.end, horn.faded_at(), horn.velocity) == (20, 120, 150, 99)
  expect horn.is_essential and horn.source == "list:8"
  expect [20, 70, 95, 149].map(tick => (horn.pitch.at(tick) - 61 * semitone) / cent)
    == [10, 10, 55, 100]
  expect [20, 55, 149].map(tick => horn.volume.at(tick) / level) == [20, 70, 120]

  expect (pad.faded_at(), pad.velocity, pad.volume.at(50)) == (110, 80, 127 * level)
  expect not pad.is_essential
}

// The ticks of its tail that a note of this voice has to keep.
fn kept_by(voice: Str, option: Keep?) -> Int {
  var reader = Reader(option)
  reader.add_list("list", "voice v {voice}\nnote v 5 10 C4")
  reader.finish().notes[0].kept_until - 15
}

test kept_by {
  "tail 960", none          => 960
  "tail 960 keep 120", none => 120
  "tail 960 keep 120", 0    => 120
  "tail 960 keep 0", 500    => 0
  "tail 960", 500           => 500
  "tail 960", 4_294_967_295 => 960
  "essential keep 240", 0   => 240
}

test "a voice that's declared again gives the same keep, or none both times" {
  expect complaint_about("voice w keep 9\nvoice w tail 240 keep 9") == "none"
  expect complaint_about("voice w keep 240\nvoice w {each("", "keep 239")}")
    == `the voice "w" was already declared differently`
}

test "meters set the bars, which are otherwise 4/4 with 480 ticks to a quarter" {
  bars = read(every_feature).bars
  expect [299, 300, 600, 949, 950].map(tick => bars.at(tick)) == [1, 2, 3, 3, 4]
  expect [1919, 1920].map(tick => read("").bars.at(tick)) == [1, 2]
}

test "lists may repeat each other's declarations, and come from Windows" {
  var reader = Reader()
  reader.add_list("a", every_feature)
  reader.add_list("b", "\u{feff}" + every_feature.replace("\n", "\r\n"))
  expect reader.finish().notes.map(note => note.source) == ["a:8", "b:8", "a:7", "b:7"]
}

// Each way that Unicode has to end a line.
table LineBreak | text: Str  | is_usual: Bool {
  lf            | "\n"       | true
  cr_lf         | "\r\n"     | true
  cr            | "\r"       | true
  vertical_tab  | "\u{b}"    | false
  form_feed     | "\u{c}"    | false
  next_line     | "\u{85}"   | false
  new_line      | "\u{2028}" | false
  new_paragraph | "\u{2029}" | false
}

test "however its lines end, a list is read whole or refused" (lines: List<(Bool, LineBreak)>) {
  var list = "voice v\n", sources = List<Text>()
  for index, (has_comment, line_break) in lines {
    list.add("note v {index} 1 C4{if has_comment { " # a remark" } else { "" }}{line_break.text}")
    sources.push("list:{index + 2}")
  }

  score = read(list) catch _ {
    expect lines.any(((_, line_break)) => not line_break.is_usual)
    return
  }

  expect score.notes.map(note => note.source) == sources
}

test "a form feed may stand between pages" {
  expect read("voice v\n\u{c}\nnote v 0 1 C4").notes.map(note => note.source) == ["list:3"]
}

// Each kind of list that the rule for resolutions has to tell apart.
const kinds_of_list: List<Text> = [
  "",
  "# Nothing yet\n\n",
  "meter 3/4",
  "\n# Who plays\nvoice v",
  "note v 0 9 C4",
  "# resolution 96\nvoice v\nnote v 0 9 C4",
  "voice v\nresolution 96",
  "voice v\nresolution 480\nnote v 0 9 C4",
  "resolution 96",
  "# The heading\nresolution 96\nmeter 3/4\nvoice v",
  "resolution 480\nvoice v",
  "resolution 96\nvoice v\nnote v 0 9 C4\nmeter 3/4",
  "resolution 480\nvoice v\nnote v 0 9 C4",
  "resolution 960\nvoice v\nnote v 0 9 C4",
]

// One kind is empty, so this covers the shorter scores too.
fn each_order_of_four() -> List<Text> { List.filled_by(4, _ => each(kinds_of_list)) }

// A score's resolution, or the FILE:LINE of its first mistake. A list is named by its position.
type Outcome = accepted(Int) | refused(Text)

fn outcome_of(lists: [Text]) -> Outcome {
  var reader = Reader()
  for index, list in lists {
    reader.add_list("{index}", list) catch mistake { return :refused(mistake.source) }
  }

  :accepted(reader.finish().resolution)
}

// The lines that count, with their numbers.
fn lines_of(list: Str) -> List<(Int, Text)> {
  var lines = List<(Int, Text)>()
  for index, line in list.lines() {
    if not line.is_blank() and not line.starts_with("#") { lines.push((index + 1, line)) }
  }

  lines
}

fn stated_resolution(line: Str) -> Int? { (try line.strip_prefix("resolution ")).to_int() }

// The list's resolution, if it's a heading.
fn heading_of(list: Str) -> Int? {
  lines = lines_of(list)
  if lines.any(((_, line)) => line.starts_with("note ")) { return none }
  stated_resolution((try lines.first()).1)
}

// What README.md says of those kinds of list.
fn expected_outcome(lists: [Text]) -> Outcome {
  var resolutions = Set<Int>(), has_voice = false
  for index, list in lists {
    unstated = lists[..index].filter_map(earlier => heading_of(earlier)).first() else 480
    for position, (number, line) in lines_of(list) {
      if stated_resolution(line) is some(stated) {
        resolutions.add(stated)
      } else if position == 0 {
        resolutions.add(unstated)
      }

      if line.starts_with("voice ") { has_voice = true }
      if resolutions.size > 1 or (line.starts_with("note ") and not has_voice) {
        return :refused("{index}:{number}")
      }
    }
  }

  :accepted(resolutions.keys().first() else 480)
}

test "in any order, lists are accepted or refused just as the rule says" {
  lists = each_order_of_four()
  expect outcome_of(lists) == expected_outcome(lists)
}

test "with no heading before it, a part plays at the speed it has alone, or is refused" {
  lists = each_order_of_four()
  :accepted(together) = outcome_of(lists) else return
  for list in lists {
    if heading_of(list) is not none { break }
    if list.contains("note ") and outcome_of([list]) is :accepted(alone) {
      expect together == alone
    }
  }
}

test "a list with no resolution takes that of an earlier heading" {
  var reader = Reader()
  reader.add_list("a", "resolution 96")
  reader.add_list("b", "voice v\nnote v 0 480 C4")
  expect reader.finish().resolution == 96
}

test "declarations that disagree are refused" {
  expect complaint_about("voice v essential") == `the voice "v" was already declared differently`
  expect complaint_about("resolution 96")
    == "the resolution is already 480, and can only be set at the top"
  expect complaint_about("meter 3/4\nmeter 4/4") == "bar 1 already has a meter of another length"
}

test "a mistake says what was expected" {
  for (line, message) in [
    ("rest v", `expected resolution, meter, voice or note, but found "rest"`),
    ("# a\u{2028}voice w", "the line contains a line break that isn't LF, CR LF or CR"),
    ("meter 3", `expected a meter such as 3/4, but found "3"`),
    ("meter 3/0", `expected a beat's unit from 1 to 4294967295, but found "0"`),
    ("meter 1/7", "a bar of 1/7 isn't a whole number of ticks"),
    ("meter 4294967295/1", "a bar of 4294967295/1 is longer than 4294967295 ticks"),
    ("voice w esential", `unexpected "esential"`),
    ("voice w keep 241", `expected a keep from 0 to 240, but found "241"`),
    ("voice w keep 5 tail 9", `unexpected "tail"`),
    ("voice \u{1b}", "a voice's name can't contain control characters"),
    ("note w 0 1 C4", `the voice "w" hasn't been declared`),
    ("note v 0 1", "expected a pitch, but the line ended"),
    ("note v 5 0 C4", `expected a length from 1 to 4294967290, but found "0"`),
    ("note v -1 1 C4", `expected a start from 0 to 4294967294, but found "-1"`),
    ("note v 0 1 C4 velocity 0", `expected a velocity from 1 to 127, but found "0"`),
    ("note v 0 9 C4 slide D4", `expected OFFSET:PITCH, but found "D4"`),
    ("note v 0 9 C4 slide 0:D4", `"0:D4" has to come later than offset 0`),
    ("note v 0 9 C4 slide 10:D4", `expected an offset from 0 to 9, but found "10"`),
    ("note v 0 9 C4 swell 5:1 4:2", `"4:2" has to come later than offset 5`),
    ("note v 0 9 C4 swell 5:128", `expected a level from 0 to 127, but found "128"`),
  ] {
    expect complaint_about(line) == message
  }
}

test "a damaged list is read or refused, without a panic" (position: u16, new_byte: u8?) {
  var list = copy every_feature.bytes, reader = Reader()
  index = Int(position) % list.size
  if new_byte is some(byte) { list[index] = byte } else { list.truncate(index) }
  reader.add_list("list", list) catch _ {}
  _ = reader.finish()
}
