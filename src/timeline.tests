type Few = Int where 1 <= it <= 20
type Stretch { from: Few, length: Few, is_added: Bool, is_removed: Bool }

test "finds the same notes as looking at each one" (drawn: List<Stretch>, from: Few, length: Few) {
  notes = drawn.sorted_by(note => note.from)
  var timeline = Timeline(notes.map(note => Tick(note.from))), expected = List<Size>()
  for index, note in notes {
    if not note.is_added { continue }
    timeline.add(index, note.from + note.length)
    if note.is_removed {
      timeline.remove(index)
      continue
    }

    if note.from < from + length and from < note.from + note.length { expected.push(index) }
  }

  expect timeline.sounding(from, from + length) == expected
}
