// These tests run the real main on a simulated machine.
import server/scenarios { CommandResult, run_command, start_command, write_file }

// Runs a test's commands on a machine that starts with these files.
pub fn with_tool(scene: fn()) {
  files = [
    ("flute", "voice flute essential\nnote flute 480 480 E5+50\n"),
    ("cello", "voice cello\nnote cello 0 960 C3 velocity 60\n"),
  ]

  scenarios.run(main, autostart: false, files: files.map(x => (x.0, x.1.bytes)), scene)
}

test "several lists make one score" with scenarios {
  events = """
    resolution 480
    bend-range 2
    0 2 bend 0
    0 2 volume 127
    0 2 on 48 60
    480 1 bend 2048
    480 1 volume 127
    480 1 on 76 80
    960 2 off 48
    960 1 off 76

    """
  with_tool(() => {
    expect run_command("flute cello") == CommandResult {
      stdout: events,
      stderr: "Exported 2 of 2 notes.\nNothing was sacrificed.\n",
    }

    expect run_command("flute -", input: "voice cello\nnote cello 0 960 C3 velocity 60").stdout
      == events
  })
}

test "the options describe the synthesizer" with scenarios {
  with_tool(() => {
    expect run_command("--bend-range 8 flute").stdout.contains("bend-range 8\n480 1 bend 512\n")
    expect not run_command("--channels 1 flute cello").stdout.contains(" on 48 ")
    expect run_command("--channels 1 --tolerance 50 flute cello").stdout.contains("0 1 on 48")
  })
}

const trio: [u8] = embed "../examples/trio.notes"

test "the README's trio" with scenarios {
  with_tool(() => {
    write_file("trio", trio)
    expect run_command("trio").stderr == "Exported 7 of 7 notes.\nNothing was sacrificed.\n"
    expect run_command("--channels 2 trio").stderr == """
      bar 1: cello C3 (trio:8) is up to 1.00 cents sharp
      bar 1: viola G3+2 (trio:9) is up to 1.00 cents flat
      bar 2: viola Bb3-31 (trio:13) was dropped: no channel had room
      Exported 6 of 7 notes.
      Tuning was sacrificed in bar 1.
      Notes were dropped in bar 2.

      """
  })
}

test "the README's trio is rescued by the option, or by the cello's own keep" with scenarios {
  rescued = """
    bar 1: cello C3 (trio:8) is up to 1.00 cents sharp
    bar 1: viola G3+2 (trio:9) is up to 1.00 cents flat
    bar 2: cello C3 (trio:8) had its tail cut to 240 of 480 ticks
    Exported 7 of 7 notes.
    Tuning was sacrificed in bar 1.
    Tails were cut in bar 2.

    """
  with_tool(() => {
    write_file("trio", trio)
    expect run_command("--channels 2 --keep 240 trio").stderr == rescued
    write_file("trio", trio.replace("cello tail 480", "cello tail 480 keep 240"))
    expect run_command("--channels 2 trio").stderr == rescued
  })
}

test "the README's trio gains two lines with --reset" with scenarios {
  with_tool(() => {
    write_file("trio", trio)
    plain = run_command("trio").stdout
    reset = run_command("--reset trio").stdout
    expect reset.lines().filter(line => not plain.lines().has(line))
      == ["2640 3 bend 0", "4080 1 bend 0"]
  })
}

test "a sacrifice is reported, and isn't a failure" with scenarios {
  with_tool(() => {
    run = run_command("--channels 1 flute cello")
    expect run.exit_code == 0
    expect run.stderr == """
      bar 1: cello C3 (cello:2) was dropped: no channel had room
      Exported 1 of 2 notes.
      Notes were dropped in bar 1.

      """
  })
}

test "a file's name can't put control characters in the report" with scenarios {
  with_tool(() => {
    write_file("a\u{1b}b", "voice v\nnote v 0 9 C4 slide 9:C6")
    expect run_command("a\u{1b}b").stderr.starts_with(`bar 1: v C4 (a\u{1b}b:2) was dropped`)
  })
}

test "an empty score has no events" with scenarios {
  with_tool(() => {
    expect run_command("", input: "") == CommandResult {
      stdout: "resolution 480\nbend-range 2\n",
      stderr: "Exported 0 of 0 notes.\nNothing was sacrificed.\n",
    }
  })
}

test "a list whose lines end with CR isn't lost in its first comment" with scenarios {
  with_tool(() => {
    expect run_command("", input: "# Solo\rvoice v\rnote v 0 9 C4\r").stderr
      == "Exported 1 of 1 note.\nNothing was sacrificed.\n"
  })
}

test "a mistake in a list gives its line, and no events" with scenarios {
  with_tool(() => {
    expect run_command("flute -", input: "\nnote oboe 0 1 C4") == CommandResult {
      exit_code: 1,
      stderr: "microscore: -:2: the voice \"oboe\" hasn't been declared\n",
    }
  })
}

// Runs the command on a list at the default resolution. Returns the events that follow the first
// two lines, and then a blank line and the report.
pub fn converted(options: Str, list: Str, bend_range: Int = 2) -> Text {
  var ran = CommandResult {}
  with_tool(() => { ran = run_command(options, input: list) })
  expect ran.exit_code == 0

  events = ran.stdout.strip_prefix("resolution 480\nbend-range {bend_range}\n")
    else panic("the events begin with other lines")
  report = ran.stderr.strip_suffix("\n") else panic("the report's last line isn't ended")
  "{events}\n{report}"
}

test "vibratos share only if they move together, however wide the bend" with scenarios {
  list = """
    voice oboe tail 0
    voice horn tail 0
    voice viola tail 0
    voice flute tail 0
    note oboe 0 4 72 slide 1:72.75 2:72 3:71.25 4:72
    note horn 0 4 60 velocity 70 slide 1:59.25 2:60 3:60.75 4:60
    note viola 0 4 55 velocity 60 slide 1:55.75 2:55 3:54.25 4:55
    note flute 0 4 79 velocity 50 slide 1:79.75 2:79 3:79.75 4:79
    """
  expect converted("--bend-range 48 --channels 2", list, bend_range: 48) == """
    0 1 bend 0
    0 1 volume 127
    0 2 bend 0
    0 2 volume 127
    0 1 on 72 80
    0 2 on 60 70
    0 1 on 55 60
    1 1 bend 128
    1 2 bend -128
    2 1 bend 0
    2 2 bend 0
    3 1 bend -128
    3 2 bend 128
    4 1 off 72
    4 2 off 60
    4 1 off 55

    bar 1: flute 79 (-:8) was dropped: no channel had room
    Exported 3 of 4 notes.
    Notes were dropped in bar 1.
    """
}

test "a note takes a distant key to join a wide slide" with scenarios {
  list = """
    voice cello tail 0
    voice viola tail 0
    note cello 0 960 C3 slide 239:C3 240:C5
    note viola 480 480 E4 velocity 70
    """
  expect converted("--bend-range 48 --channels 1", list, bend_range: 48) == """
    0 1 bend 0
    0 1 volume 127
    0 1 on 48 80
    240 1 bend 4096
    480 1 on 40 70
    960 1 off 48
    960 1 off 40

    Exported 2 of 2 notes.
    Nothing was sacrificed.
    """
}

test "a keep that's longer than the tail is a mistake" with scenarios {
  with_tool(() => {
    write_file(
      "harp.notes",
      "# The tail is an eighth note, 240 ticks\nvoice harp keep 241\nnote harp 0 480 C4\n",
    )
    expect run_command("harp.notes") == CommandResult {
      exit_code: 1,
      stderr: "microscore: harp.notes:2: expected a keep from 0 to 240, but found \"241\"\n",
    }
  })
}

test "--reset is in the help, and takes no value" with scenarios {
  with_tool(() => {
    expect run_command("--help").stdout.contains("-r, --reset")
    expect run_command("--reset=1 flute").exit_code == 2
  })
}

test "a wrong option or a missing file exits with 2" with scenarios {
  with_tool(() => {
    expect run_command("x")
      == CommandResult { exit_code: 2, stderr: "microscore: \"x\": no such file or folder\n" }
    for options in ["-c 0", "-c 17", "-b 0", "-b 128", "-t -1", "-t 0.02", "-t 12701", "-t x"] {
      expect run_command("{options} flute").exit_code == 2
    }

    expect ["-1", "x", "4294967296"].all(keep => run_command("-k {keep} flute").exit_code == 2)
    expect run_command("--keep 4294967295 flute").exit_code == 0
    expect run_command("-t 0 flute").stderr.contains("at least 0.03 cents")
    expect run_command("-t 0.03 flute").exit_code == 0
    expect run_command("--help").stdout.contains("usage")
  })
}

test "a reader that goes away ends the tool with 141" with scenarios {
  with_tool(() => {
    process = start_command("flute")
    process.close_output()
    expect process.wait_for_exit(1m) == 141
  })
}
