import ./helpers { note_of, synth_of }
import ./manuscript { ensemble }

// Whether any pair of keys lets the two notes share a channel.
fn can_share(
  first: Str,
  second: Str,
  tolerance_cents: Int = 5,
  cuts: (Tick?, Tick?) = (none, none),
) -> Bool {
  synth = synth_of(tolerance_cents: tolerance_cents)
  a = note_of(first)
  b = note_of(second)
  a_seat = Seat { channel: 0, key: synth.keys_for(a)[0], cut: cuts.0 }
  synth.keys_for(b).any(key => {
    b_seat = Seat { channel: 0, key, cut: cuts.1 }
    expect synth.strain(a, a_seat, b, b_seat) == synth.strain(b, b_seat, a, a_seat)
    synth.strain(a, a_seat, b, b_seat) is not none
  })
}

test "a note prefers its nearest key, and a slide needs one that reaches all of it" {
  synth = synth_of()
  expect synth.keys_for(note_of("pad 0 9 C4+50")) == [60, 61, 59, 62]
  expect synth.keys_for(note_of("pad 0 9 C-1")) == [0, 1, 2]
  expect synth.keys_for(note_of("pad 0 9 G9")) == [127, 126, 125]
  expect synth.keys_for(note_of("pad 0 9 C4 slide 9:E4")) == [62]
  expect synth.keys_for(note_of("pad 0 9 C4 slide 5:E4+1 9:C4")).is_empty()
}

type Tenths = Int where 0 <= it <= 1270

test "the least bend range is the first that has a key" (from: Tenths, to: Tenths) {
  note = note_of("pad 0 9 {from / 10}.{from % 10} slide 9:{to / 10}.{to % 10}")
  for bend_range in 1..=127 {
    has_key = not Synth { ..synth_of(), bend_range }.keys_for(note).is_empty()
    expect has_key == (bend_range >= least_bend_range(note))
  }
}

test "equals meet in the middle, on whichever keys bring them closest" {
  expect can_share("pad 0 9 C4", "pad 0 9 E4+9.9")
  expect not can_share("pad 0 9 C4", "pad 0 9 E4+10.1")
  expect can_share("pad 0 9 C4+49", "pad 0 9 E4-49")
  expect can_share("pad 0 9 C4", "pad 0 9 E4+50", tolerance_cents: 25)
}

test "an ordinary note has to come all the way to an essential one" {
  expect can_share("lead 0 9 C4", "pad 0 9 E4+5")
  expect not can_share("lead 0 9 C4", "pad 0 9 E4+5.01")
  expect not can_share("lead 0 9 C4", "pad 0 9 E4 slide 5:E4+6")
  expect can_share("lead 0 9 C4", "lead 0 9 E4+9.9")
}

test "a tail keeps its channel's bend and volume, but not its key" {
  expect not can_share("ring 0 10 C4", each("pad 19 5 E4+50", "pad 19 5 E4 swell 0:126"))
  expect can_share("ring 0 10 C4", "pad 20 5 E4+50 swell 0:126")
  expect can_share("ring 0 10 C4", "pad 10 5 C4")
  expect not can_share("ring 0 10 C4", "pad 9 5 C4")
}

test "slides and swells share only while they move together" {
  expect can_share("pad 0 100 C4 slide 100:D4", "pad 50 50 F4 slide 50:F#4")
  expect not can_share("pad 0 100 C4 slide 100:D4", "pad 0 100 E4 slide 50:F4+20 100:F#4")
  expect can_share("pad 0 100 C4 swell 0:0 100:100", "pad 50 50 E4 swell 0:50 50:100")
  expect not can_share("pad 0 100 C4 swell 0:0 100:100", "pad 0 100 E4 swell 0:0 100:102")
}

test "a tail that's been cut is in nobody's way" {
  expect can_share("ring 0 10 C4", "pad 15 5 E4+50", cuts: (15, none))
  expect not can_share("ring 0 10 C4", "pad 15 5 E4+50", cuts: (16, none))

  // The swell takes its last step at the tick of the silence.
  swell = "ring 0 10 E4 swell 9:127 10:60"
  expect can_share("ring 0 10 C4", swell, cuts: (10, 10))
  expect not can_share("ring 0 10 C4", swell, cuts: (11, 11))
}

test "a silence can't cut one note and spare another" {
  expect not can_share("ring 0 10 C4", "ring 0 10 E4", cuts: (15, each(none, 14, 16)))
  expect can_share("ring 0 10 C4", "ring 0 10 E4", cuts: (15, 15))
  expect can_share("ring 0 10 C4", "pad 0 15 E4", cuts: (15, none))
}

test "two notes can share only on the keys that are beside each other" (seed: u32) {
  written = ensemble(seed)
  synth = written.synth()
  notes = written.score().notes.first_items(12)
  for note in notes {
    for other in notes {
      if other.start >= note.faded_at() or note.start >= other.faded_at() { continue }

      other_seat = Seat { channel: 0, key: synth.keys_for(other).last() else continue }
      beside = synth.keys_beside(note, other, other_seat)
      for key in synth.keys_for(note) {
        expect beside.has(key)
          or synth.strain(note, Seat { channel: 0, key }, other, other_seat) is none
      }
    }
  }
}
