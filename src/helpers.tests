// Scores and synthesizers for the tests.
import ./pitch { cent }
import ./reader { Reader }
import ./score { Note, Score }
import ./synth { ChannelCount, Synth }

// The voices that the tests' notes use. Only `ring` and `bell` have tails.
pub const voices = """
  voice lead essential tail 0
  voice bell essential tail 10
  voice pad tail 0
  voice ring tail 10

  """

// Reads lines that are each a note without its keyword, as in "pad 0 10 C4".
pub fn score_of(notes: [Str]) -> Score {
  var reader = Reader()
  reader.add_list("voices", voices)
  reader.add_list("notes", notes.map(note => "note {note}").join("\n"))
  reader.finish()
}

pub fn note_of(line: Str) -> Note { score_of([line]).notes[0] }

pub fn synth_of(channel_count: ChannelCount = 16, tolerance_cents: Int = 5) -> Synth {
  Synth { channel_count, bend_range: 2, tolerance: tolerance_cents * cent }
}
