// Writing the events and the report.
import server/scenarios { run_command, start_command, write_file }
import ../main { converted, with_tool }

test "a sacrifice is reported, and isn't a failure" with scenarios {
  with_tool(() => {
    run = run_command("--channels 1 flute cello")
    expect run.exit_code == 0
    expect run.stderr == """
      bar 1: cello C3 (cello:2) was dropped: no channel had room
      Exported 1 of 2 notes.
      Notes were dropped in bar 1.

      """
  })
}

test "a file's name can't put control characters in the report" with scenarios {
  with_tool(() => {
    write_file("a\u{1b}b", "voice v\nnote v 0 9 C4 slide 9:C6")
    expect run_command("a\u{1b}b").stderr.starts_with(`bar 1: v C4 (a\u{1b}b:2) was dropped`)
  })
}

test "a reader that goes away ends the tool with 141" with scenarios {
  with_tool(() => {
    process = start_command("flute")
    process.close_output()
    expect process.wait_for_exit(1m) == 141
  })
}

test "a slide that's too wide is reported with its bars and the range that it needs"
    with scenarios {
  list = "# Solo\rvoice trombone tail 0\rnote trombone 0 480 C3\r"
    + "note trombone 1920 2400 C3 slide 2400:G3\r"
  expect converted("", list) == """
    0 1 bend 0
    0 1 volume 127
    0 1 on 48 80
    480 1 off 48

    bars 2-3: trombone C3 (-:4) was dropped: its slide needs --bend-range 4
    Exported 1 of 2 notes.
    Notes were dropped in bars 2-3.
    """
}
