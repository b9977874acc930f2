// Cuts among notes whose slide or swell takes a step at their last tick. A note that's cut just at
// its end stops dead, and that step is never heard.
import server/scenarios
import ../main { converted }

test "a silence saves a note, and leaves a later slide and the tail beside it alone"
    with scenarios {
  list = """
    voice harp tail 960 keep 0
    voice flute essential
    note harp 0 120 G4
    note harp 0 120 C4 slide 120:C4+10
    note harp 120 120 D4
    note harp 240 120 F4 slide 120:F4+10
    note flute 360 480 C5+50
    """
  expect converted("--channels 1", list) == """
    0 1 bend 0
    0 1 volume 127
    0 1 on 67 80
    0 1 on 60 80
    13 1 bend 22
    26 1 bend 44
    39 1 bend 67
    52 1 bend 89
    65 1 bend 111
    78 1 bend 133
    91 1 bend 155
    104 1 bend 177
    112 1 bend 191
    116 1 bend 198
    119 1 bend 203
    120 1 off 67
    120 1 off 60
    120 1 silence
    120 1 bend 0
    120 1 on 62 80
    240 1 off 62
    240 1 on 65 80
    253 1 bend 22
    266 1 bend 44
    279 1 bend 67
    292 1 bend 89
    305 1 bend 111
    318 1 bend 133
    331 1 bend 155
    344 1 bend 177
    352 1 bend 191
    356 1 bend 198
    359 1 bend 203
    360 1 off 65
    360 1 silence
    360 1 bend 2048
    360 1 on 72 80
    840 1 off 72

    bar 1: harp G4 (-:3) is up to 4.96 cents sharp
    bar 1: harp G4 (-:3) had its tail cut to 0 of 960 ticks
    bar 1: harp C4 (-:4) is up to 5.00 cents flat
    bar 1: harp C4 (-:4) had its tail cut to 0 of 960 ticks
    bar 1: harp D4 (-:5) is up to 4.96 cents sharp
    bar 1: harp D4 (-:5) had its tail cut to 120 of 960 ticks
    bar 1: harp F4 (-:6) is up to 5.00 cents flat
    bar 1: harp F4 (-:6) had its tail cut to 0 of 960 ticks
    Exported 5 of 5 notes.
    Tuning was sacrificed in bar 1.
    Tails were cut in bar 1.
    """
}

test "a silence saves a note, and leaves a later swell and the tail beside it alone"
    with scenarios {
  list = """
    voice harp tail 960 keep 0
    voice flute essential
    note harp 0 120 G4 velocity 70 swell 0:100
    note harp 0 120 C4 swell 0:100 119:100 120:60
    note harp 120 120 D4 swell 0:100
    note harp 240 120 F4 swell 0:100 119:100 120:60
    note flute 360 480 C5+50
    """
  expect converted("--channels 1", list) == """
    0 1 bend 0
    0 1 volume 100
    0 1 on 67 70
    0 1 on 60 80
    120 1 off 67
    120 1 off 60
    120 1 silence
    120 1 on 62 80
    240 1 off 62
    240 1 on 65 80
    360 1 off 65
    360 1 silence
    360 1 bend 2048
    360 1 volume 127
    360 1 on 72 80
    840 1 off 72

    bar 1: harp G4 (-:3) had its tail cut to 0 of 960 ticks
    bar 1: harp C4 (-:4) had its tail cut to 0 of 960 ticks
    bar 1: harp D4 (-:5) had its tail cut to 120 of 960 ticks
    bar 1: harp F4 (-:6) had its tail cut to 0 of 960 ticks
    Exported 5 of 5 notes.
    Tails were cut in bar 1.
    """
}

test "a silence saves a note beside a channel that's full" with scenarios {
  list = """
    voice drone essential tail 0
    voice flute essential
    voice harp tail 960 keep 0
    note drone 0 1920 C2 swell 0:50
    note harp 0 120 G4 velocity 70
    note harp 0 120 C4 slide 119:C4 120:C4+50
    note harp 120 120 D4
    note harp 240 120 F4 slide 119:F4 120:F4+50
    note flute 360 480 C5+25
    """
  expect converted("--channels 2 --reset", list) == """
    0 1 bend 0
    0 1 volume 50
    0 2 bend 0
    0 2 volume 127
    0 1 on 36 80
    0 2 on 67 70
    0 2 on 60 80
    120 2 off 67
    120 2 off 60
    120 2 silence
    120 2 on 62 80
    240 2 off 62
    240 2 on 65 80
    360 2 off 65
    360 2 silence
    360 2 bend 1024
    360 2 on 72 80
    840 2 off 72
    1080 2 bend 0
    1920 1 off 36
    1920 1 volume 127

    bar 1: harp G4 (-:5) had its tail cut to 0 of 960 ticks
    bar 1: harp C4 (-:6) had its tail cut to 0 of 960 ticks
    bar 1: harp D4 (-:7) had its tail cut to 120 of 960 ticks
    bar 1: harp F4 (-:8) had its tail cut to 0 of 960 ticks
    Exported 6 of 6 notes.
    Tails were cut in bar 1.
    """
}

test "a note is dropped if the silence that it needs would cut what's kept" with scenarios {
  list = """
    voice harp tail 960 keep 0
    voice bell tail 960 keep 1
    voice flute essential
    note bell 0 120 G4 velocity 70
    note harp 0 120 C4 slide 119:C4 120:C4+50
    note harp 120 120 D4
    note harp 240 120 F4 slide 119:F4 120:F4+50
    note flute 360 480 C5+25
    """
  expect converted("--channels 1", list) == """
    0 1 bend 0
    0 1 volume 127
    0 1 on 67 70
    120 1 off 67
    120 1 on 62 80
    240 1 off 62
    240 1 on 65 80
    360 1 off 65
    360 1 silence
    360 1 bend 1024
    360 1 on 72 80
    840 1 off 72

    bar 1: bell G4 (-:4) had its tail cut to 240 of 960 ticks
    bar 1: harp C4 (-:5) was dropped: no channel had room
    bar 1: harp D4 (-:6) had its tail cut to 120 of 960 ticks
    bar 1: harp F4 (-:7) had its tail cut to 0 of 960 ticks
    Exported 4 of 5 notes.
    Tails were cut in bar 1.
    Notes were dropped in bar 1.
    """
}

test "of equal cuts, one that counts on no dead stop comes first, even on a higher channel"
    with scenarios {
  list = """
    voice harp tail 1200
    voice bell essential tail 1200
    voice oboe essential tail 0
    note harp 0 240 C4
    note bell 720 240 E4 swell 239:127 240:60
    note oboe 960 240 G4+50
    note oboe 960 240 A4+25 velocity 70
    """
  expect converted("-c 2 -k 0", list) == """
    0 2 bend 0
    0 2 volume 127
    0 2 on 60 80
    240 2 off 60
    720 1 bend 0
    720 1 volume 127
    720 1 on 64 80
    960 1 off 64
    960 1 silence
    960 2 silence
    960 1 bend 1024
    960 2 bend 2048
    960 2 on 67 80
    960 1 on 69 70
    1200 2 off 67
    1200 1 off 69

    bar 1: harp C4 (-:4) had its tail cut to 720 of 1200 ticks
    bar 1: essential bell E4 (-:5) had its tail cut to 0 of 1200 ticks
    Exported 4 of 4 notes.
    Tails were cut in bar 1.
    """
}

test "a move counts on a dead stop if no other can be made" with scenarios {
  list = """
    voice organ tail 0
    voice harp tail 1200
    voice oboe essential tail 0
    note organ 0 2400 A4+12
    note harp 0 240 C4
    note organ 0 480 D4+4
    note harp 240 480 E4 swell 479:127 480:60
    note organ 360 120 F4-7
    note oboe 720 240 G4+50
    """
  expect converted("-c 2 -k 0", list) == """
    0 1 bend 0
    0 1 volume 127
    0 2 bend 328
    0 2 volume 127
    0 2 on 69 80
    0 1 on 60 80
    0 2 on 62 80
    240 1 off 60
    240 1 on 64 80
    360 1 bend -143
    360 1 on 65 80
    480 2 off 62
    480 1 off 65
    480 1 bend 0
    480 2 bend 492
    720 1 off 64
    720 1 silence
    720 1 bend 2048
    720 1 on 67 80
    960 1 off 67
    2400 2 off 69

    bar 1: organ A4+12 (-:4) is up to 3.99 cents flat
    bar 1: harp C4 (-:5) is up to 3.49 cents flat
    bar 1: harp C4 (-:5) had its tail cut to 480 of 1200 ticks
    bar 1: organ D4+4 (-:6) is up to 4.01 cents sharp
    bar 1: harp E4 (-:7) is up to 3.49 cents flat
    bar 1: harp E4 (-:7) had its tail cut to 0 of 1200 ticks
    bar 1: organ F4-7 (-:8) is up to 3.51 cents sharp
    Exported 6 of 6 notes.
    Tuning was sacrificed in bar 1.
    Tails were cut in bar 1.
    """
}
