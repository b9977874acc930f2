// These tests run the real main on a simulated machine.
import server/scenarios { CommandResult, run_command, start_command, write_file }

// Runs a test's commands on a machine that starts with these files.
pub fn with_tool(scene: fn()) {
  files = [
    ("flute", "voice flute essential\nnote flute 480 480 E5+50\n"),
    ("cello", "voice cello\nnote cello 0 960 C3 velocity 60\n"),
  ]

  scenarios.run(main, autostart: false, files: files.map(x => (x.0, x.1.bytes)), scene)
}

test "several lists make one score" with scenarios {
  events = """
    resolution 480
    bend-range 2
    0 2 bend 0
    0 2 volume 127
    0 2 on 48 60
    480 1 bend 2048
    480 1 volume 127
    480 1 on 76 80
    960 2 off 48
    960 1 off 76

    """
  with_tool(() => {
    expect run_command("flute cello") == CommandResult {
      stdout: events,
      stderr: "Exported 2 of 2 notes.\nNothing was sacrificed.\n",
    }

    expect run_command("flute -", input: "voice cello\nnote cello 0 960 C3 velocity 60").stdout
      == events
  })
}

test "the options describe the synthesizer" with scenarios {
  with_tool(() => {
    expect run_command("--bend-range 8 flute").stdout.contains("bend-range 8\n480 1 bend 512\n")
    expect not run_command("--channels 1 flute cello").stdout.contains(" on 48 ")
    expect run_command("--channels 1 --tolerance 50 flute cello").stdout.contains("0 1 on 48")
  })
}

const trio: [u8] = embed "../examples/trio.notes"

test "the README's trio" with scenarios {
  with_tool(() => {
    write_file("trio", trio)
    expect run_command("trio").stderr == "Exported 7 of 7 notes.\nNothing was sacrificed.\n"
    expect run_command("--channels 2 trio").stderr == """
      bar 1: cello C3 (trio:8) is up to 1.00 cents sharp
      bar 1: viola G3+2 (trio:9) is up to 1.00 cents flat
      bar 2: viola Bb3-31 (trio:13) was dropped: no channel had room
      Exported 6 of 7 notes.
      Tuning was sacrificed in bar 1.
      Notes were dropped in bar 2.

      """
  })
}

test "the README's trio is rescued by the option, or by the cello's own keep" with scenarios {
  rescued = """
    bar 1: cello C3 (trio:8) is up to 1.00 cents sharp
    bar 1: viola G3+2 (trio:9) is up to 1.00 cents flat
    bar 2: cello C3 (trio:8) had its tail cut to 240 of 480 ticks
    Exported 7 of 7 notes.
    Tuning was sacrificed in bar 1.
    Tails were cut in bar 2.

    """
  with_tool(() => {
    write_file("trio", trio)
    expect run_command("--channels 2 --keep 240 trio").stderr == rescued
    write_file("trio", trio.replace("cello tail 480", "cello tail 480 keep 240"))
    expect run_command("--channels 2 trio").stderr == rescued
  })
}

test "the README's trio gains two lines with --reset" with scenarios {
  with_tool(() => {
    write_file("trio", trio)
    plain = run_command("trio").stdout
    reset = run_command("--reset trio").stdout
    expect reset.lines().filter(line => not plain.lines().has(line))
      == ["2640 3 bend 0", "4080 1 bend 0"]
  })
}

test "a sacrifice is reported, and isn't a failure" with scenarios {
  with_tool(() => {
    run = run_command("--channels 1 flute cello")
    expect run.exit_code == 0
    expect run.stderr == """
      bar 1: cello C3 (cello:2) was dropped: no channel had room
      Exported 1 of 2 notes.
      Notes were dropped in bar 1.

      """
  })
}

test "a file's name can't put control characters in the report" with scenarios {
  with_tool(() => {
    write_file("a\u{1b}b", "voice v\nnote v 0 9 C4 slide 9:C6")
    expect run_command("a\u{1b}b").stderr.starts_with(`bar 1: v C4 (a\u{1b}b:2) was dropped`)
  })
}

test "an empty score has no events" with scenarios {
  with_tool(() => {
    expect run_command("", input: "") == CommandResult {
      stdout: "resolution 480\nbend-range 2\n",
      stderr: "Exported 0 of 0 notes.\nNothing was sacrificed.\n",
    }
  })
}

test "a list whose lines end with CR isn't lost in its first comment" with scenarios {
  with_tool(() => {
    expect run_command("", input: "# Solo\rvoice v\rnote v 0 9 C4\r").stderr
      == "Exported 1 of 1 note.\nNothing was sacrificed.\n"
  })
}

test "a mistake in a list gives its line, and no events" with scenarios {
  with_tool(() => {
    expect run_command("flute -", input: "\nnote oboe 0 1 C4") == CommandResult {
      exit_code: 1,
      stderr: "microscore: -:2: the voice \"oboe\" hasn't been declared\n",
    }
  })
}

// Runs the command on a list at the default resolution. Returns the events that follow the first
// two lines, and then a blank line and the report.
pub fn converted(options: Str, list: Str, bend_range: Int = 2) -> Text {
  var ran = CommandResult {}
  with_tool(() => { ran = run_command(options, input: list) })
  expect ran.exit_code == 0

  events = ran.stdout.strip_prefix("resolution 480\nbend-range {bend_range}\n")
    else panic("the events begin with other lines")
  report = ran.stderr.strip_suffix("\n") else panic("the report's last line isn't ended")
  "{events}\n{report}"
}

test "a tail is cut to save a note" with scenarios {
  list = """
    voice harp tail 960 keep 120
    note harp 1320 480 C4
    note harp 1920 480 E4+50
    """
  expect converted("-c 1", list) == """
    1320 1 bend 0
    1320 1 volume 127
    1320 1 on 60 80
    1800 1 off 60
    1920 1 silence
    1920 1 bend 2048
    1920 1 on 64 80
    2400 1 off 64

    bar 2: harp C4 (-:2) had its tail cut to 120 of 960 ticks
    Exported 2 of 2 notes.
    Tails were cut in bar 2.
    """
}

test "a held note and a voice's own keep are never cut" with scenarios {
  list = """
    voice harp tail 960 keep 120
    voice organ
    note harp 0 480 C4
    note harp 599 480 E4+50
    note organ 1920 961 C3
    note harp 2880 480 E4+50
    """
  expect converted("-c 1 --keep 0", list) == """
    0 1 bend 0
    0 1 volume 127
    0 1 on 60 80
    480 1 off 60
    1920 1 on 48 80
    2881 1 off 48

    bar 1: harp E4+50 (-:4) was dropped: no channel had room
    bar 2: harp E4+50 (-:6) was dropped: no channel had room
    Exported 2 of 4 notes.
    Notes were dropped in bars 1-2.
    """
}

test "one silence cuts each tail on its channel" with scenarios {
  list = """
    voice piano tail 960
    note piano 0 480 C4
    note piano 480 480 D4
    note piano 960 480 E4 swell 0:60
    """
  expect converted("-c 1 -k 0", list) == """
    0 1 bend 0
    0 1 volume 127
    0 1 on 60 80
    480 1 off 60
    480 1 on 62 80
    960 1 off 62
    960 1 silence
    960 1 volume 60
    960 1 on 64 80
    1440 1 off 64

    bar 1: piano C4 (-:2) had its tail cut to 480 of 960 ticks
    bar 1: piano D4 (-:3) had its tail cut to 0 of 960 ticks
    Exported 3 of 3 notes.
    Tails were cut in bar 1.
    """
}

test "a note takes the channel where the least tail is lost" with scenarios {
  list = """
    voice harp tail 960
    note harp 0 480 C4
    note harp 0 480 G4 velocity 70
    note harp 480 100 D4+50
    note harp 1240 480 A4+25
    """
  expect converted("-c 2 -k 0", list) == """
    0 1 bend 0
    0 1 volume 127
    0 1 on 60 80
    0 1 on 67 70
    480 1 off 60
    480 1 off 67
    480 2 bend 2048
    480 2 volume 127
    480 2 on 62 80
    580 2 off 62
    1240 2 silence
    1240 2 bend 1024
    1240 2 on 69 80
    1720 2 off 69

    bar 1: harp D4+50 (-:4) had its tail cut to 660 of 960 ticks
    Exported 4 of 4 notes.
    Tails were cut in bar 1.
    """
}

test "an ordinary tail is cut for an essential note, but not the other way round" with scenarios {
  list = """
    voice flute essential tail 480
    voice harp tail 960
    note harp 0 480 C4+50
    note flute 720 480 E5
    note harp 1440 480 D4+50
    """
  expect converted("-c 1 -k 0", list) == """
    0 1 bend 2048
    0 1 volume 127
    0 1 on 60 80
    480 1 off 60
    720 1 silence
    720 1 bend 0
    720 1 on 76 80
    1200 1 off 76

    bar 1: harp C4+50 (-:3) had its tail cut to 240 of 960 ticks
    bar 1: harp D4+50 (-:5) was dropped: no channel had room
    Exported 2 of 3 notes.
    Tails were cut in bar 1.
    Notes were dropped in bar 1.
    """
}

test "an essential tail is cut for another, and no note is held through that" with scenarios {
  list = """
    voice flute essential tail 480
    voice cello
    note flute 0 480 C5 swell 0:100
    note flute 480 480 D5 swell 0:60
    note cello 0 960 C3 swell 0:100 479:100 480:60
    """
  expect converted("-c 1 -k 0", list) == """
    0 1 bend 0
    0 1 volume 100
    0 1 on 72 80
    480 1 off 72
    480 1 silence
    480 1 volume 60
    480 1 on 74 80
    960 1 off 74

    bar 1: essential flute C5 (-:3) had its tail cut to 0 of 480 ticks
    bar 1: cello C3 (-:5) was dropped: no channel had room
    Exported 2 of 3 notes.
    Tails were cut in bar 1.
    Notes were dropped in bar 1.
    """
}

test "a note may need a silence at its start and another in its tail" with scenarios {
  list = """
    voice flute essential
    voice harp tail 960 keep 240
    note harp 0 480 C4+50
    note harp 960 480 D4+25
    note flute 1920 480 E5
    """
  expect converted("-c 1", list) == """
    0 1 bend 2048
    0 1 volume 127
    0 1 on 60 80
    480 1 off 60
    960 1 silence
    960 1 bend 1024
    960 1 on 62 80
    1440 1 off 62
    1920 1 silence
    1920 1 bend 0
    1920 1 on 76 80
    2400 1 off 76

    bar 1: harp C4+50 (-:3) had its tail cut to 480 of 960 ticks
    bar 2: harp D4+25 (-:4) had its tail cut to 480 of 960 ticks
    Exported 3 of 3 notes.
    Tails were cut in bars 1-2.
    """
}

test "a silence saves a note, and leaves a later slide and the tail beside it alone"
    with scenarios {
  list = """
    voice harp tail 960 keep 0
    voice flute essential
    note harp 0 120 G4
    note harp 0 120 C4 slide 120:C4+10
    note harp 120 120 D4
    note harp 240 120 F4 slide 120:F4+10
    note flute 360 480 C5+50
    """
  expect converted("--channels 1", list) == """
    0 1 bend 0
    0 1 volume 127
    0 1 on 67 80
    0 1 on 60 80
    13 1 bend 22
    26 1 bend 44
    39 1 bend 67
    52 1 bend 89
    65 1 bend 111
    78 1 bend 133
    91 1 bend 155
    104 1 bend 177
    112 1 bend 191
    116 1 bend 198
    119 1 bend 203
    120 1 off 67
    120 1 off 60
    120 1 silence
    120 1 bend 0
    120 1 on 62 80
    240 1 off 62
    240 1 on 65 80
    253 1 bend 22
    266 1 bend 44
    279 1 bend 67
    292 1 bend 89
    305 1 bend 111
    318 1 bend 133
    331 1 bend 155
    344 1 bend 177
    352 1 bend 191
    356 1 bend 198
    359 1 bend 203
    360 1 off 65
    360 1 silence
    360 1 bend 2048
    360 1 on 72 80
    840 1 off 72

    bar 1: harp G4 (-:3) is up to 4.96 cents sharp
    bar 1: harp G4 (-:3) had its tail cut to 0 of 960 ticks
    bar 1: harp C4 (-:4) is up to 5.00 cents flat
    bar 1: harp C4 (-:4) had its tail cut to 0 of 960 ticks
    bar 1: harp D4 (-:5) is up to 4.96 cents sharp
    bar 1: harp D4 (-:5) had its tail cut to 120 of 960 ticks
    bar 1: harp F4 (-:6) is up to 5.00 cents flat
    bar 1: harp F4 (-:6) had its tail cut to 0 of 960 ticks
    Exported 5 of 5 notes.
    Tuning was sacrificed in bar 1.
    Tails were cut in bar 1.
    """
}

test "a silence saves a note, and leaves a later swell and the tail beside it alone"
    with scenarios {
  list = """
    voice harp tail 960 keep 0
    voice flute essential
    note harp 0 120 G4 velocity 70 swell 0:100
    note harp 0 120 C4 swell 0:100 119:100 120:60
    note harp 120 120 D4 swell 0:100
    note harp 240 120 F4 swell 0:100 119:100 120:60
    note flute 360 480 C5+50
    """
  expect converted("--channels 1", list) == """
    0 1 bend 0
    0 1 volume 100
    0 1 on 67 70
    0 1 on 60 80
    120 1 off 67
    120 1 off 60
    120 1 silence
    120 1 on 62 80
    240 1 off 62
    240 1 on 65 80
    360 1 off 65
    360 1 silence
    360 1 bend 2048
    360 1 volume 127
    360 1 on 72 80
    840 1 off 72

    bar 1: harp G4 (-:3) had its tail cut to 0 of 960 ticks
    bar 1: harp C4 (-:4) had its tail cut to 0 of 960 ticks
    bar 1: harp D4 (-:5) had its tail cut to 120 of 960 ticks
    bar 1: harp F4 (-:6) had its tail cut to 0 of 960 ticks
    Exported 5 of 5 notes.
    Tails were cut in bar 1.
    """
}

test "a silence saves a note beside a channel that's full" with scenarios {
  list = """
    voice drone essential tail 0
    voice flute essential
    voice harp tail 960 keep 0
    note drone 0 1920 C2 swell 0:50
    note harp 0 120 G4 velocity 70
    note harp 0 120 C4 slide 119:C4 120:C4+50
    note harp 120 120 D4
    note harp 240 120 F4 slide 119:F4 120:F4+50
    note flute 360 480 C5+25
    """
  expect converted("--channels 2 --reset", list) == """
    0 1 bend 0
    0 1 volume 50
    0 2 bend 0
    0 2 volume 127
    0 1 on 36 80
    0 2 on 67 70
    0 2 on 60 80
    120 2 off 67
    120 2 off 60
    120 2 silence
    120 2 on 62 80
    240 2 off 62
    240 2 on 65 80
    360 2 off 65
    360 2 silence
    360 2 bend 1024
    360 2 on 72 80
    840 2 off 72
    1080 2 bend 0
    1920 1 off 36
    1920 1 volume 127

    bar 1: harp G4 (-:5) had its tail cut to 0 of 960 ticks
    bar 1: harp C4 (-:6) had its tail cut to 0 of 960 ticks
    bar 1: harp D4 (-:7) had its tail cut to 120 of 960 ticks
    bar 1: harp F4 (-:8) had its tail cut to 0 of 960 ticks
    Exported 6 of 6 notes.
    Tails were cut in bar 1.
    """
}

test "a note is dropped if the silence that it needs would cut what's kept" with scenarios {
  list = """
    voice harp tail 960 keep 0
    voice bell tail 960 keep 1
    voice flute essential
    note bell 0 120 G4 velocity 70
    note harp 0 120 C4 slide 119:C4 120:C4+50
    note harp 120 120 D4
    note harp 240 120 F4 slide 119:F4 120:F4+50
    note flute 360 480 C5+25
    """
  expect converted("--channels 1", list) == """
    0 1 bend 0
    0 1 volume 127
    0 1 on 67 70
    120 1 off 67
    120 1 on 62 80
    240 1 off 62
    240 1 on 65 80
    360 1 off 65
    360 1 silence
    360 1 bend 1024
    360 1 on 72 80
    840 1 off 72

    bar 1: bell G4 (-:4) had its tail cut to 240 of 960 ticks
    bar 1: harp C4 (-:5) was dropped: no channel had room
    bar 1: harp D4 (-:6) had its tail cut to 120 of 960 ticks
    bar 1: harp F4 (-:7) had its tail cut to 0 of 960 ticks
    Exported 4 of 5 notes.
    Tails were cut in bar 1.
    Notes were dropped in bar 1.
    """
}

test "vibratos share only if they move together, however wide the bend" with scenarios {
  list = """
    voice oboe tail 0
    voice horn tail 0
    voice viola tail 0
    voice flute tail 0
    note oboe 0 4 72 slide 1:72.75 2:72 3:71.25 4:72
    note horn 0 4 60 velocity 70 slide 1:59.25 2:60 3:60.75 4:60
    note viola 0 4 55 velocity 60 slide 1:55.75 2:55 3:54.25 4:55
    note flute 0 4 79 velocity 50 slide 1:79.75 2:79 3:79.75 4:79
    """
  expect converted("--bend-range 48 --channels 2", list, bend_range: 48) == """
    0 1 bend 0
    0 1 volume 127
    0 2 bend 0
    0 2 volume 127
    0 1 on 72 80
    0 2 on 60 70
    0 1 on 55 60
    1 1 bend 128
    1 2 bend -128
    2 1 bend 0
    2 2 bend 0
    3 1 bend -128
    3 2 bend 128
    4 1 off 72
    4 2 off 60
    4 1 off 55

    bar 1: flute 79 (-:8) was dropped: no channel had room
    Exported 3 of 4 notes.
    Notes were dropped in bar 1.
    """
}

test "a note takes a distant key to join a wide slide" with scenarios {
  list = """
    voice cello tail 0
    voice viola tail 0
    note cello 0 960 C3 slide 239:C3 240:C5
    note viola 480 480 E4 velocity 70
    """
  expect converted("--bend-range 48 --channels 1", list, bend_range: 48) == """
    0 1 bend 0
    0 1 volume 127
    0 1 on 48 80
    240 1 bend 4096
    480 1 on 40 70
    960 1 off 48
    960 1 off 40

    Exported 2 of 2 notes.
    Nothing was sacrificed.
    """
}

test "a part that's left to ring is cut by an essential chord" with scenarios {
  list = """
    voice piano tail 1000000
    voice choir essential
    note piano 0 120 36
    note piano 120 120 43
    note piano 240 120 50
    note piano 360 120 57
    note choir 480 1920 48 swell 0:60
    note choir 480 1920 49 velocity 70 swell 0:61
    """
  expect converted("--keep 0 --channels 2", list) == """
    0 1 bend 0
    0 1 volume 127
    0 1 on 36 80
    120 1 off 36
    120 1 on 43 80
    240 1 off 43
    240 1 on 50 80
    360 1 off 50
    360 1 on 57 80
    480 1 off 57
    480 1 silence
    480 1 volume 60
    480 2 bend 0
    480 2 volume 61
    480 1 on 48 80
    480 2 on 49 70
    2400 1 off 48
    2400 2 off 49

    bar 1: piano 36 (-:3) had its tail cut to 360 of 1000000 ticks
    bar 1: piano 43 (-:4) had its tail cut to 240 of 1000000 ticks
    bar 1: piano 50 (-:5) had its tail cut to 120 of 1000000 ticks
    bar 1: piano 57 (-:6) had its tail cut to 0 of 1000000 ticks
    Exported 6 of 6 notes.
    Tails were cut in bar 1.
    """
}

test "a part that's left to ring isn't cut if another tail loses less" with scenarios {
  list = """
    voice harp tail 96000
    voice viola
    note harp 60 60 36
    note harp 300 60 43
    note harp 540 60 50
    note harp 780 60 57
    note viola 0 480 48 swell 0:40 239:40 240:100
    note viola 480 480 48 swell 0:40 239:40 240:100
    """
  expect converted("--keep 0 --channels 2 --bend-range 48", list, bend_range: 48) == """
    0 1 bend 0
    0 1 volume 40
    0 1 on 48 80
    60 2 bend 0
    60 2 volume 127
    60 2 on 36 80
    120 2 off 36
    240 1 volume 100
    300 2 on 43 80
    360 2 off 43
    480 1 off 48
    480 1 silence
    480 1 volume 40
    480 1 on 48 80
    540 2 on 50 80
    600 2 off 50
    720 1 volume 100
    780 2 on 57 80
    840 2 off 57
    960 1 off 48

    bar 1: viola 48 (-:7) had its tail cut to 0 of 240 ticks
    Exported 6 of 6 notes.
    Tails were cut in bar 1.
    """
}

test "a keep that's longer than the tail is a mistake" with scenarios {
  with_tool(() => {
    write_file(
      "harp.notes",
      "# The tail is an eighth note, 240 ticks\nvoice harp keep 241\nnote harp 0 480 C4\n",
    )
    expect run_command("harp.notes") == CommandResult {
      exit_code: 1,
      stderr: "microscore: harp.notes:2: expected a keep from 0 to 240, but found \"241\"\n",
    }
  })
}

test "--reset is in the help, and takes no value" with scenarios {
  with_tool(() => {
    expect run_command("--help").stdout.contains("-r, --reset")
    expect run_command("--reset=1 flute").exit_code == 2
  })
}

test "a wrong option or a missing file exits with 2" with scenarios {
  with_tool(() => {
    expect run_command("x")
      == CommandResult { exit_code: 2, stderr: "microscore: \"x\": no such file or folder\n" }
    for options in ["-c 0", "-c 17", "-b 0", "-b 128", "-t -1", "-t 0.02", "-t 12701", "-t x"] {
      expect run_command("{options} flute").exit_code == 2
    }

    expect ["-1", "x", "4294967296"].all(keep => run_command("-k {keep} flute").exit_code == 2)
    expect run_command("--keep 4294967295 flute").exit_code == 0
    expect run_command("-t 0 flute").stderr.contains("at least 0.03 cents")
    expect run_command("-t 0.03 flute").exit_code == 0
    expect run_command("--help").stdout.contains("usage")
  })
}

test "a reader that goes away ends the tool with 141" with scenarios {
  with_tool(() => {
    process = start_command("flute")
    process.close_output()
    expect process.wait_for_exit(1m) == 141
  })
}
