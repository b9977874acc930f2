// How several lists come to have one resolution, or are refused.
import server/scenarios { CommandResult, run_command, write_file }
import ../main { with_tool }

// Runs a test's commands on a machine with some parts that are each one bar long, and a heading.
fn with_parts(scene: fn()) {
  with_tool(() => {
    write_file("flute.notes", "resolution 96\nvoice flute\nnote flute 0 384 E5+50\n")
    write_file("cello.notes", "# One bar\nvoice cello\nnote cello 0 1920 C3\n")
    write_file("heading.notes", "# The heading\nresolution 96\nmeter 4/4\nvoice harp\n")
    scene()
  })
}

// What the command does when the list that begins at `source` is at 480, in a score at 96.
fn wrong_speed_at(source: Str) -> CommandResult {
  CommandResult {
    exit_code: 1,
    stderr: "microscore: {source}: this file's resolution is 480 by default, but the score's is "
      + "already 96, so the file needs a `resolution` line or a heading before it\n",
  }
}

test "a part that would play at the wrong speed is refused, in either order" with scenarios {
  with_parts(() => {
    expect run_command("flute.notes cello.notes") == wrong_speed_at("cello.notes:2")
    expect run_command("cello.notes flute.notes") == CommandResult {
      exit_code: 1,
      stderr: "microscore: flute.notes:1: "
        + "the resolution is already 480, and can only be set at the top\n",
    }
  })
}

test "a list with only voices is refused at the wrong resolution too" with scenarios {
  with_parts(() => {
    write_file("voices.notes", "\n# Who plays\nvoice harp tail 960\n")
    expect run_command("flute.notes voices.notes") == wrong_speed_at("voices.notes:3")
  })
}

test "a heading doesn't serve a list before it, even on standard input" with scenarios {
  with_parts(() => {
    expect run_command("flute.notes - heading.notes", input: "voice cello\nnote cello 0 384 C3\n")
      == wrong_speed_at("-:1")
  })
}

// The flute and the cello, playing together for one bar.
fn duet_at(resolution: Int) -> CommandResult {
  stdout = """
    resolution {resolution}
    bend-range 2
    0 1 bend 2048
    0 1 volume 127
    0 2 bend 0
    0 2 volume 127
    0 1 on 76 80
    0 2 on 48 80
    {4 * resolution} 1 off 76
    {4 * resolution} 2 off 48

    """
  CommandResult { stdout, stderr: "Exported 2 of 2 notes.\nNothing was sacrificed.\n" }
}

test "a heading serves a part anywhere after it" with scenarios {
  with_parts(() => {
    write_file("cello.notes", "voice cello\nnote cello 0 384 C3\n")
    expect run_command("heading.notes flute.notes cello.notes") == duet_at(96)
    expect run_command("flute.notes heading.notes cello.notes") == duet_at(96)
  })
}

test "a part needs no heading in a score that's at 480" with scenarios {
  with_parts(() => {
    write_file("flute.notes", "resolution 480\nvoice flute\nnote flute 0 1920 E5+50\n")
    expect run_command("flute.notes cello.notes") == duet_at(480)
  })
}

test "a list with no lines is never refused, and sets nothing" with scenarios {
  solo = CommandResult {
    stdout: "resolution 96\nbend-range 2\n"
      + "0 1 bend 2048\n0 1 volume 127\n0 1 on 76 80\n384 1 off 76\n",
    stderr: "Exported 1 of 1 note.\nNothing was sacrificed.\n",
  }

  with_parts(() => {
    write_file("sketch.notes", "# Nothing yet\n\n")
    expect run_command("flute.notes sketch.notes") == solo
    expect run_command("sketch.notes flute.notes") == solo
  })
}
