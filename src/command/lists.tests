// Reading note lists, and refusing those with mistakes.
import server/scenarios { CommandResult, run_command, write_file }
import ../main { with_tool }

test "several lists make one score" with scenarios {
  events = """
    resolution 480
    bend-range 2
    0 2 bend 0
    0 2 volume 127
    0 2 on 48 60
    480 1 bend 2048
    480 1 volume 127
    480 1 on 76 80
    960 2 off 48
    960 1 off 76

    """
  with_tool(() => {
    expect run_command("flute cello") == CommandResult {
      stdout: events,
      stderr: "Exported 2 of 2 notes.\nNothing was sacrificed.\n",
    }

    expect run_command("flute -", input: "voice cello\nnote cello 0 960 C3 velocity 60").stdout
      == events
  })
}

test "an empty score has no events" with scenarios {
  with_tool(() => {
    expect run_command("", input: "") == CommandResult {
      stdout: "resolution 480\nbend-range 2\n",
      stderr: "Exported 0 of 0 notes.\nNothing was sacrificed.\n",
    }
  })
}

test "a list whose lines end with CR isn't lost in its first comment" with scenarios {
  with_tool(() => {
    expect run_command("", input: "# Solo\rvoice v\rnote v 0 9 C4\r").stderr
      == "Exported 1 of 1 note.\nNothing was sacrificed.\n"
  })
}

test "a mistake in a list gives its line, and no events" with scenarios {
  with_tool(() => {
    expect run_command("flute -", input: "\nnote oboe 0 1 C4") == CommandResult {
      exit_code: 1,
      stderr: "microscore: -:2: the voice \"oboe\" hasn't been declared\n",
    }
  })
}

test "a keep that's longer than the tail is a mistake" with scenarios {
  with_tool(() => {
    write_file(
      "harp.notes",
      "# The tail is an eighth note, 240 ticks\nvoice harp keep 241\nnote harp 0 480 C4\n",
    )
    expect run_command("harp.notes") == CommandResult {
      exit_code: 1,
      stderr: "microscore: harp.notes:2: expected a keep from 0 to 240, but found \"241\"\n",
    }
  })
}
