import ./helpers { score_of, synth_of }
import ./playback { perform }
import ./synth { Seat }

// The report for one channel, and bars of 1920 ticks.
fn reported(notes: [Str]) -> Text {
  synth = synth_of(1)
  score = score_of(notes)
  lines(score, sacrifices(synth, score, perform(synth, score.notes))).join("\n")
}

test "a long note is reported only for the bars in which it gave way" {
  expect reported([
    "pad 0 19200 C4",
    "pad 1920 1920 E4+4",
    "pad 3840 100 E4-8",
    "pad 9600 1920 G4+2",
  ]) == """
    bars 2-3: pad C4 (notes:1) is up to 4.00 cents flat
    bar 2: pad E4+4 (notes:2) is up to 2.00 cents flat
    bar 3: pad E4-8 (notes:3) is up to 4.00 cents sharp
    bar 6: pad C4 (notes:1) is up to 1.00 cents sharp
    bar 6: pad G4+2 (notes:4) is up to 1.00 cents flat
    Exported 4 of 4 notes.
    Tuning was sacrificed in bars 2-3, 6.
    """
}

test "a detuned tail is reported in the bar where it fades" {
  expect reported(["ring 0 1920 C4", "lead 1920 100 D4+3"]) == """
    bar 2: ring C4 (notes:1) is up to 3.00 cents sharp
    Exported 2 of 2 notes.
    Tuning was sacrificed in bar 2.
    """
}

test "a note that slides into tune isn't reported for the next bar" {
  expect reported(["lead 0 3840 C4", "pad 0 3840 E4-0.5 slide 3840:E4+0.5"])
    .starts_with("bar 1: pad E4-0.5 (notes:2) is up to 0.50 cents sharp\n")
}

test "a dropped note is reported with its reason, for the bars in which it was held" {
  expect reported(["lead 0 9600 C4", "bell 1920 3840 D4+30", "pad 9600 9 C4 slide 9:C5+1"]) == """
    bars 2-3: essential bell D4+30 (notes:2) was dropped: no channel had room
    bar 6: pad C4 (notes:3) was dropped: its slide needs --bend-range 7
    Exported 1 of 3 notes.
    Notes were dropped in bars 2-3, 6.
    """
}

test "a note isn't reported until it's more than a step of the bend out" {
  expect reported(["lead 0 9 C4", "pad 0 9 E4+0.024"]).ends_with("Nothing was sacrificed.")
  expect reported(["lead 0 9 C4", "pad 0 9 E4+0.025"]).ends_with("Tuning was sacrificed in bar 1.")
}

test "slides that move together sacrifice nothing" {
  expect reported(["pad 0 1000 C4 slide 1000:E4", "pad 250 750 G4 slide 750:A#4"])
    == "Exported 2 of 2 notes.\nNothing was sacrificed."
}

test "an ordinary note can only change when an essential slide takes its steps" {
  duet = ["lead 0 100 C4", "lead 0 100 E4 slide 100:E4+4"]
  expect reported(duet)
    .starts_with("bar 1: essential lead C4 (notes:1) is up to 1.56 cents sharp\n")
  expect reported(duet + ["pad 99 1 G4"])
    .starts_with("bar 1: essential lead C4 (notes:1) is up to 1.98 cents sharp\n")
}

test "a cut is reported for the bar of its silence, and detuning only until then" {
  synth = synth_of(1)
  score = score_of(["ring 0 1917 C4", "pad 3840 9 C4"], keep: 0)
  playback = Playback {
    seats: [Seat { channel: 0, key: 60, cut: 1920 }, none],
    bends: [
      [Hold { from: 0, until: 1920, setting: 41 }, Hold { from: 1920, until: 1927, setting: 2048 }],
    ],
    events: [],
  }

  expect lines(score, sacrifices(synth, score, playback)).join("\n") == """
    bar 1: ring C4 (notes:1) is up to 1.00 cents sharp
    bar 2: ring C4 (notes:1) had its tail cut to 3 of 10 ticks
    bar 3: pad C4 (notes:2) was dropped: no channel had room
    Exported 1 of 2 notes.
    Tuning was sacrificed in bar 1.
    Tails were cut in bar 2.
    Notes were dropped in bar 3.
    """
}
