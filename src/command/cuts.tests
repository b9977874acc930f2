// Which tails are cut to save a note, and which never are.
import server/scenarios
import ../main { converted }

test "a tail is cut to save a note" with scenarios {
  list = """
    voice harp tail 960 keep 120
    note harp 1320 480 C4
    note harp 1920 480 E4+50
    """
  expect converted("-c 1", list) == """
    1320 1 bend 0
    1320 1 volume 127
    1320 1 on 60 80
    1800 1 off 60
    1920 1 silence
    1920 1 bend 2048
    1920 1 on 64 80
    2400 1 off 64

    bar 2: harp C4 (-:2) had its tail cut to 120 of 960 ticks
    Exported 2 of 2 notes.
    Tails were cut in bar 2.
    """
}

test "a held note and a voice's own keep are never cut" with scenarios {
  list = """
    voice harp tail 960 keep 120
    voice organ
    note harp 0 480 C4
    note harp 599 480 E4+50
    note organ 1920 961 C3
    note harp 2880 480 E4+50
    """
  expect converted("-c 1 --keep 0", list) == """
    0 1 bend 0
    0 1 volume 127
    0 1 on 60 80
    480 1 off 60
    1920 1 on 48 80
    2881 1 off 48

    bar 1: harp E4+50 (-:4) was dropped: no channel had room
    bar 2: harp E4+50 (-:6) was dropped: no channel had room
    Exported 2 of 4 notes.
    Notes were dropped in bars 1-2.
    """
}

test "one silence cuts each tail on its channel" with scenarios {
  list = """
    voice piano tail 960
    note piano 0 480 C4
    note piano 480 480 D4
    note piano 960 480 E4 swell 0:60
    """
  expect converted("-c 1 -k 0", list) == """
    0 1 bend 0
    0 1 volume 127
    0 1 on 60 80
    480 1 off 60
    480 1 on 62 80
    960 1 off 62
    960 1 silence
    960 1 volume 60
    960 1 on 64 80
    1440 1 off 64

    bar 1: piano C4 (-:2) had its tail cut to 480 of 960 ticks
    bar 1: piano D4 (-:3) had its tail cut to 0 of 960 ticks
    Exported 3 of 3 notes.
    Tails were cut in bar 1.
    """
}

test "a note may need a silence at its start and another in its tail" with scenarios {
  list = """
    voice flute essential
    voice harp tail 960 keep 240
    note harp 0 480 C4+50
    note harp 960 480 D4+25
    note flute 1920 480 E5
    """
  expect converted("-c 1", list) == """
    0 1 bend 2048
    0 1 volume 127
    0 1 on 60 80
    480 1 off 60
    960 1 silence
    960 1 bend 1024
    960 1 on 62 80
    1440 1 off 62
    1920 1 silence
    1920 1 bend 0
    1920 1 on 76 80
    2400 1 off 76

    bar 1: harp C4+50 (-:3) had its tail cut to 480 of 960 ticks
    bar 2: harp D4+25 (-:4) had its tail cut to 480 of 960 ticks
    Exported 3 of 3 notes.
    Tails were cut in bars 1-2.
    """
}

test "a note takes the channel where the least tail is lost" with scenarios {
  list = """
    voice harp tail 960
    note harp 0 480 C4
    note harp 0 480 G4 velocity 70
    note harp 480 100 D4+50
    note harp 1240 480 A4+25
    """
  expect converted("-c 2 -k 0", list) == """
    0 1 bend 0
    0 1 volume 127
    0 1 on 60 80
    0 1 on 67 70
    480 1 off 60
    480 1 off 67
    480 2 bend 2048
    480 2 volume 127
    480 2 on 62 80
    580 2 off 62
    1240 2 silence
    1240 2 bend 1024
    1240 2 on 69 80
    1720 2 off 69

    bar 1: harp D4+50 (-:4) had its tail cut to 660 of 960 ticks
    Exported 4 of 4 notes.
    Tails were cut in bar 1.
    """
}

test "a part that's left to ring isn't cut if another tail loses less" with scenarios {
  list = """
    voice harp tail 96000
    voice viola
    note harp 60 60 36
    note harp 300 60 43
    note harp 540 60 50
    note harp 780 60 57
    note viola 0 480 48 swell 0:40 239:40 240:100
    note viola 480 480 48 swell 0:40 239:40 240:100
    """
  expect converted("--keep 0 --channels 2 --bend-range 48", list, bend_range: 48) == """
    0 1 bend 0
    0 1 volume 40
    0 1 on 48 80
    60 2 bend 0
    60 2 volume 127
    60 2 on 36 80
    120 2 off 36
    240 1 volume 100
    300 2 on 43 80
    360 2 off 43
    480 1 off 48
    480 1 silence
    480 1 volume 40
    480 1 on 48 80
    540 2 on 50 80
    600 2 off 50
    720 1 volume 100
    780 2 on 57 80
    840 2 off 57
    960 1 off 48

    bar 1: viola 48 (-:7) had its tail cut to 0 of 240 ticks
    Exported 6 of 6 notes.
    Tails were cut in bar 1.
    """
}

test "an ordinary tail is cut for an essential note, but not the other way round" with scenarios {
  list = """
    voice flute essential tail 480
    voice harp tail 960
    note harp 0 480 C4+50
    note flute 720 480 E5
    note harp 1440 480 D4+50
    """
  expect converted("-c 1 -k 0", list) == """
    0 1 bend 2048
    0 1 volume 127
    0 1 on 60 80
    480 1 off 60
    720 1 silence
    720 1 bend 0
    720 1 on 76 80
    1200 1 off 76

    bar 1: harp C4+50 (-:3) had its tail cut to 240 of 960 ticks
    bar 1: harp D4+50 (-:5) was dropped: no channel had room
    Exported 2 of 3 notes.
    Tails were cut in bar 1.
    Notes were dropped in bar 1.
    """
}

test "an essential tail is cut for another, and no note is held through that" with scenarios {
  list = """
    voice flute essential tail 480
    voice cello
    note flute 0 480 C5 swell 0:100
    note flute 480 480 D5 swell 0:60
    note cello 0 960 C3 swell 0:100 479:100 480:60
    """
  expect converted("-c 1 -k 0", list) == """
    0 1 bend 0
    0 1 volume 100
    0 1 on 72 80
    480 1 off 72
    480 1 silence
    480 1 volume 60
    480 1 on 74 80
    960 1 off 74

    bar 1: essential flute C5 (-:3) had its tail cut to 0 of 480 ticks
    bar 1: cello C3 (-:5) was dropped: no channel had room
    Exported 2 of 3 notes.
    Tails were cut in bar 1.
    Notes were dropped in bar 1.
    """
}

test "a part that's left to ring is cut by an essential chord" with scenarios {
  list = """
    voice piano tail 1000000
    voice choir essential
    note piano 0 120 36
    note piano 120 120 43
    note piano 240 120 50
    note piano 360 120 57
    note choir 480 1920 48 swell 0:60
    note choir 480 1920 49 velocity 70 swell 0:61
    """
  expect converted("--keep 0 --channels 2", list) == """
    0 1 bend 0
    0 1 volume 127
    0 1 on 36 80
    120 1 off 36
    120 1 on 43 80
    240 1 off 43
    240 1 on 50 80
    360 1 off 50
    360 1 on 57 80
    480 1 off 57
    480 1 silence
    480 1 volume 60
    480 2 bend 0
    480 2 volume 61
    480 1 on 48 80
    480 2 on 49 70
    2400 1 off 48
    2400 2 off 49

    bar 1: piano 36 (-:3) had its tail cut to 360 of 1000000 ticks
    bar 1: piano 43 (-:4) had its tail cut to 240 of 1000000 ticks
    bar 1: piano 50 (-:5) had its tail cut to 120 of 1000000 ticks
    bar 1: piano 57 (-:6) had its tail cut to 0 of 1000000 ticks
    Exported 6 of 6 notes.
    Tails were cut in bar 1.
    """
}
