// Which notes share a channel, and what they give up for it.
import server/scenarios
import ../main { converted }

test "vibratos share only if they move together, however wide the bend" with scenarios {
  list = """
    voice oboe tail 0
    voice horn tail 0
    voice viola tail 0
    voice flute tail 0
    note oboe 0 4 72 slide 1:72.75 2:72 3:71.25 4:72
    note horn 0 4 60 velocity 70 slide 1:59.25 2:60 3:60.75 4:60
    note viola 0 4 55 velocity 60 slide 1:55.75 2:55 3:54.25 4:55
    note flute 0 4 79 velocity 50 slide 1:79.75 2:79 3:79.75 4:79
    """
  expect converted("--bend-range 48 --channels 2", list, bend_range: 48) == """
    0 1 bend 0
    0 1 volume 127
    0 2 bend 0
    0 2 volume 127
    0 1 on 72 80
    0 2 on 60 70
    0 1 on 55 60
    1 1 bend 128
    1 2 bend -128
    2 1 bend 0
    2 2 bend 0
    3 1 bend -128
    3 2 bend 128
    4 1 off 72
    4 2 off 60
    4 1 off 55

    bar 1: flute 79 (-:8) was dropped: no channel had room
    Exported 3 of 4 notes.
    Notes were dropped in bar 1.
    """
}

test "a note takes a distant key to join a wide slide" with scenarios {
  list = """
    voice cello tail 0
    voice viola tail 0
    note cello 0 960 C3 slide 239:C3 240:C5
    note viola 480 480 E4 velocity 70
    """
  expect converted("--bend-range 48 --channels 1", list, bend_range: 48) == """
    0 1 bend 0
    0 1 volume 127
    0 1 on 48 80
    240 1 bend 4096
    480 1 on 40 70
    960 1 off 48
    960 1 off 40

    Exported 2 of 2 notes.
    Nothing was sacrificed.
    """
}

test "notes meet in the middle, and are reported for just that bar of a changing meter"
    with scenarios {
  list = """
    meter 3/4
    meter 2/4 bar 3
    voice viola tail 0
    note viola 0 4800 C4
    note viola 3840 480 E4+8 velocity 70
    """
  expect converted("-c 1", list) == """
    0 1 bend 0
    0 1 volume 127
    0 1 on 60 80
    3840 1 bend 164
    3840 1 on 64 70
    4320 1 off 64
    4320 1 bend 0
    4800 1 off 60

    bar 4: viola C4 (-:4) is up to 4.00 cents sharp
    bar 4: viola E4+8 (-:5) is up to 4.00 cents flat
    Exported 2 of 2 notes.
    Tuning was sacrificed in bar 4.
    """
}

test "an ordinary note comes all the way to an essential one, or is dropped" with scenarios {
  list = """
    voice flute essential tail 0
    voice cello tail 0
    note flute 0 960 440Hz
    note cello 0 480 48.08 velocity 60
    note cello 480 480 D3+11
    """
  expect converted("-c 1 --tolerance 10", list) == """
    0 1 bend 0
    0 1 volume 127
    0 1 on 69 80
    0 1 on 48 60
    480 1 off 48
    960 1 off 69

    bar 1: cello 48.08 (-:4) is up to 8.00 cents flat
    bar 1: cello D3+11 (-:5) was dropped: no channel had room
    Exported 2 of 3 notes.
    Tuning was sacrificed in bar 1.
    Notes were dropped in bar 1.
    """
}

test "notes close ranks to free a channel for another" with scenarios {
  list = """
    voice choir tail 0
    note choir 0 960 C4
    note choir 0 960 E4+2 velocity 70
    note choir 480 480 G4+50 velocity 60
    """
  expect converted("-c 2", list) == """
    0 2 bend 41
    0 2 volume 127
    0 2 on 60 80
    0 2 on 64 70
    480 1 bend 2048
    480 1 volume 127
    480 1 on 67 60
    960 2 off 60
    960 2 off 64
    960 1 off 67

    bar 1: choir C4 (-:2) is up to 1.00 cents sharp
    bar 1: choir E4+2 (-:3) is up to 1.00 cents flat
    Exported 3 of 3 notes.
    Tuning was sacrificed in bar 1.
    """
}

test "a leap across the whole bend is played, and a unison takes two channels" with scenarios {
  list = """
    voice violin tail 0
    note violin 0 480 C4 slide 239:C4 240:E4
    note violin 0 480 C4 velocity 70 slide 239:C4 240:E4
    """
  expect converted("", list) == """
    0 1 bend -8192
    0 1 volume 127
    0 2 bend -8192
    0 2 volume 127
    0 1 on 62 80
    0 2 on 62 70
    240 1 bend 8191
    240 2 bend 8191
    480 1 off 62
    480 2 off 62

    Exported 2 of 2 notes.
    Nothing was sacrificed.
    """
}
