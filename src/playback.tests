import ./helpers { score_of, synth_of }

fn played(notes: [Str]) -> Text {
  perform(synth_of(1), score_of(notes).notes).events.map(event => event.line()).join("")
}

test "at one tick, a key is let go, the knobs turn, and then it's struck again" {
  expect played(["pad 10 10 C4-25 swell 0:64", "pad 0 10 C4+50 velocity 99"]) == """
    0 1 bend 2048
    0 1 volume 127
    0 1 on 60 99
    10 1 off 60
    10 1 bend -1024
    10 1 volume 64
    10 1 on 60 80
    20 1 off 60

    """
}

test "a slide across the whole bend stays on one key, and arrives for its tail" {
  expect played(["ring 0 2 C4 slide 2:E4"]) == """
    0 1 bend -8192
    0 1 volume 127
    0 1 on 62 80
    1 1 bend 0
    2 1 off 62
    2 1 bend 8191

    """
}

test "a swell passes through each level" {
  expect played(["pad 0 40 C4 swell 0:10 30:13"]) == """
    0 1 bend 0
    0 1 volume 10
    0 1 on 60 80
    6 1 volume 11
    18 1 volume 12
    30 1 volume 13
    40 1 off 60

    """
}

test "swells that share take their steps together" {
  // By itself, the first would be at 100 until tick 6.
  expect played(["pad 0 100 C4 swell 0:100 100:110", "pad 4 90 E4 swell 0:101 90:110"])
    .contains("\n4 1 volume 101\n")
}

test "a dropped note leaves no event" {
  expect played(["pad 0 10 C4", "pad 5 10 D4+30"]) == played(["pad 0 10 C4"])
}

test "silences come once each, after the keys are let go and lowest channel first" {
  notes = ["ring 0 10 C4", "ring 0 5 D4", "ring 0 10 E4", "pad 10 5 F4+50", "pad 10 5 G4+25"]
  seats: List<Seat?> = [
    Seat { channel: 1, key: 60, cut: 10 },
    Seat { channel: 0, key: 62, cut: 10 },
    Seat { channel: 1, key: 64, cut: 10 },
    Seat { channel: 0, key: 65 },
    Seat { channel: 1, key: 67 },
  ]

  events = play(synth_of(2), score_of(notes, keep: 0).notes, seats).events
  expect events.filter(event => event.tick == 10).map(event => event.line()).join("") == """
    10 2 off 60
    10 2 off 64
    10 1 silence
    10 2 silence
    10 1 bend 2048
    10 2 bend 1024
    10 1 on 65 80
    10 2 on 67 80

    """
}
