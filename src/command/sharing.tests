// Which notes share a channel, and what they give up for it.
import server/scenarios
import ../main { converted }

test "vibratos share only if they move together, however wide the bend" with scenarios {
  list = """
    voice oboe tail 0
    voice horn tail 0
    voice viola tail 0
    voice flute tail 0
    note oboe 0 4 72 slide 1:72.75 2:72 3:71.25 4:72
    note horn 0 4 60 velocity 70 slide 1:59.25 2:60 3:60.75 4:60
    note viola 0 4 55 velocity 60 slide 1:55.75 2:55 3:54.25 4:55
    note flute 0 4 79 velocity 50 slide 1:79.75 2:79 3:79.75 4:79
    """
  expect converted("--bend-range 48 --channels 2", list, bend_range: 48) == """
    0 1 bend 0
    0 1 volume 127
    0 2 bend 0
    0 2 volume 127
    0 1 on 72 80
    0 2 on 60 70
    0 1 on 55 60
    1 1 bend 128
    1 2 bend -128
    2 1 bend 0
    2 2 bend 0
    3 1 bend -128
    3 2 bend 128
    4 1 off 72
    4 2 off 60
    4 1 off 55

    bar 1: flute 79 (-:8) was dropped: no channel had room
    Exported 3 of 4 notes.
    Notes were dropped in bar 1.
    """
}

test "a note takes a distant key to join a wide slide" with scenarios {
  list = """
    voice cello tail 0
    voice viola tail 0
    note cello 0 960 C3 slide 239:C3 240:C5
    note viola 480 480 E4 velocity 70
    """
  expect converted("--bend-range 48 --channels 1", list, bend_range: 48) == """
    0 1 bend 0
    0 1 volume 127
    0 1 on 48 80
    240 1 bend 4096
    480 1 on 40 70
    960 1 off 48
    960 1 off 40

    Exported 2 of 2 notes.
    Nothing was sacrificed.
    """
}
