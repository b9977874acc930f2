// What --reset adds to the events.
import server/scenarios
import ../main { converted }

test "a channel is put back when its last note is over" with scenarios {
  list = """
    voice flute tail 0
    note flute 0 480 E5+50
    """
  expect converted("--reset", list) == """
    0 1 bend 2048
    0 1 volume 127
    0 1 on 76 80
    480 1 off 76
    480 1 bend 0

    Exported 1 of 1 note.
    Nothing was sacrificed.
    """
}

test "a channel is put back without waiting for the others" with scenarios {
  list = """
    voice oboe tail 0
    voice horn tail 0
    voice viola tail 0
    note oboe 0 480 C5+25 swell 0:90
    note horn 0 480 E4-25 velocity 70 swell 0:60
    note viola 0 480 G3+50 velocity 60 swell 0:40
    note oboe 480 480 D5-25 swell 0:100
    """
  expect converted("-r", list) == """
    0 1 bend 1024
    0 1 volume 90
    0 2 bend -1024
    0 2 volume 60
    0 3 bend 2048
    0 3 volume 40
    0 1 on 72 80
    0 2 on 64 70
    0 3 on 55 60
    480 1 off 72
    480 2 off 64
    480 3 off 55
    480 1 bend -1024
    480 1 volume 100
    480 2 bend 0
    480 2 volume 127
    480 3 bend 0
    480 3 volume 127
    480 1 on 74 80
    960 1 off 74
    960 1 bend 0
    960 1 volume 127

    Exported 4 of 4 notes.
    Nothing was sacrificed.
    """
}

test "a knob that's already in place isn't put back" with scenarios {
  list = """
    voice piano tail 0
    voice cello tail 0
    note piano 0 480 C4
    note cello 0 960 C3 swell 0:70
    """
  expect converted("--reset", list) == """
    0 1 bend 0
    0 1 volume 127
    0 2 bend 0
    0 2 volume 70
    0 1 on 60 80
    0 2 on 48 80
    480 1 off 60
    960 2 off 48
    960 2 volume 127

    Exported 2 of 2 notes.
    Nothing was sacrificed.
    """
}

test "a channel isn't put back in a rest" with scenarios {
  list = """
    voice flute tail 0
    note flute 0 480 E5+50 swell 0:90
    note flute 3840 480 D5+25 swell 0:90
    """
  expect converted("--reset -c 1", list) == """
    0 1 bend 2048
    0 1 volume 90
    0 1 on 76 80
    480 1 off 76
    3840 1 bend 1024
    3840 1 on 74 80
    4320 1 off 74
    4320 1 bend 0
    4320 1 volume 127

    Exported 2 of 2 notes.
    Nothing was sacrificed.
    """
}

test "a knob is put back only if its slide or swell leaves it out of place" with scenarios {
  list = """
    voice violin tail 0
    note violin 0 480 A4 slide 239:A4 240:A4+25 swell 0:60 239:60 240:127
    """
  expect converted("--reset", list) == """
    0 1 bend 0
    0 1 volume 60
    0 1 on 69 80
    240 1 bend 1024
    240 1 volume 127
    480 1 off 69
    480 1 bend 0

    Exported 1 of 1 note.
    Nothing was sacrificed.
    """
}

test "a channel doesn't wait for a note that was dropped" with scenarios {
  list = """
    voice flute essential tail 0
    voice cello tail 0
    note flute 0 480 E5+50
    note cello 0 1920 C3
    """
  expect converted("--reset --channels 1", list) == """
    0 1 bend 2048
    0 1 volume 127
    0 1 on 76 80
    480 1 off 76
    480 1 bend 0

    bar 1: cello C3 (-:4) was dropped: no channel had room
    Exported 1 of 2 notes.
    Notes were dropped in bar 1.
    """
}

test "a channel doesn't wait for a tail that was cut" with scenarios {
  list = """
    voice harp tail 1920 keep 0
    voice flute tail 0
    note harp 0 480 C4
    note flute 480 480 E5+50
    """
  expect converted("--reset -c 1", list) == """
    0 1 bend 0
    0 1 volume 127
    0 1 on 60 80
    480 1 off 60
    480 1 silence
    480 1 bend 2048
    480 1 on 76 80
    960 1 off 76
    960 1 bend 0

    bar 1: harp C4 (-:3) had its tail cut to 0 of 1920 ticks
    Exported 2 of 2 notes.
    Tails were cut in bar 1.
    """
}

test "a channel waits for the tail that fades last, which needn't be the last note's"
    with scenarios {
  list = """
    voice harp tail 960
    voice flute tail 0
    note harp 0 480 C4+50 swell 0:90
    note flute 480 480 E5+50 swell 0:90
    """
  expect converted("--reset --keep 0", list) == """
    0 1 bend 2048
    0 1 volume 90
    0 1 on 60 80
    480 1 off 60
    480 1 on 76 80
    960 1 off 76
    1440 1 bend 0
    1440 1 volume 127

    Exported 2 of 2 notes.
    Nothing was sacrificed.
    """
}

test "a channel that played no note isn't put back" with scenarios {
  expect converted("--reset", "voice flute") == "\nExported 0 of 0 notes.\nNothing was sacrificed."
}
