// The examples in README.md run as they're shown.
import server/scenarios { run_command, write_file }
import ../main { with_tool }

const readme: [u8] = embed "../../README.md"
const chord: [u8] = embed "../../examples/chord.notes"
const trio: [u8] = embed "../../examples/trio.notes"

// README.md has just these lines, as a block of their own.
fn is_shown(text: Str) -> Bool {
  indented = text.lines().map(line => if line.is_empty() { "" } else { "    {line}" })
  readme.contains("\n\n{indented.join("\n")}\n\n")
}

test "the README's first score gives the events and the report that it shows" with scenarios {
  list = chord.utf8_lossy()
  arguments = "--channels 2 examples/chord.notes"
  expect is_shown(list) and is_shown("stet build\ntmp/main {arguments} > chord.events")
  with_tool(() => {
    write_file("examples/chord.notes", list)
    ran = run_command(arguments)
    expect ran.exit_code == 0 and is_shown(ran.stdout) and is_shown(ran.stderr)
    expect run_command("examples/chord.notes").stderr.ends_with("Nothing was sacrificed.\n")
  })
}

test "the README's trio fits in sixteen channels, and has to compromise in two" with scenarios {
  with_tool(() => {
    write_file("trio", trio)
    expect run_command("trio").stderr == "Exported 7 of 7 notes.\nNothing was sacrificed.\n"
    expect run_command("--channels 2 trio").stderr == """
      bar 1: cello C3 (trio:8) is up to 1.00 cents sharp
      bar 1: viola G3+2 (trio:9) is up to 1.00 cents flat
      bar 2: viola Bb3-31 (trio:13) was dropped: no channel had room
      Exported 6 of 7 notes.
      Tuning was sacrificed in bar 1.
      Notes were dropped in bar 2.

      """
  })
}

test "the README's trio is rescued by the option, or by the cello's own keep" with scenarios {
  rescued = """
    bar 1: cello C3 (trio:8) is up to 1.00 cents sharp
    bar 1: viola G3+2 (trio:9) is up to 1.00 cents flat
    bar 2: cello C3 (trio:8) had its tail cut to 240 of 480 ticks
    Exported 7 of 7 notes.
    Tuning was sacrificed in bar 1.
    Tails were cut in bar 2.

    """
  with_tool(() => {
    write_file("trio", trio)
    expect run_command("--channels 2 --keep 240 trio").stderr == rescued
    write_file("trio", trio.replace("cello tail 480", "cello tail 480 keep 240"))
    expect run_command("--channels 2 trio").stderr == rescued
  })
}

test "the README's trio gains two lines with --reset" with scenarios {
  with_tool(() => {
    write_file("trio", trio)
    plain = run_command("trio").stdout
    reset = run_command("--reset trio").stdout
    expect reset.lines().filter(line => not plain.lines().has(line))
      == ["2640 3 bend 0", "4080 1 bend 0"]
  })
}
