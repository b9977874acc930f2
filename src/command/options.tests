// The command line.
import server/scenarios { CommandResult, run_command }
import ../main { with_tool }

test "the options describe the synthesizer" with scenarios {
  with_tool(() => {
    expect run_command("--bend-range 8 flute").stdout.contains("bend-range 8\n480 1 bend 512\n")
    expect not run_command("--channels 1 flute cello").stdout.contains(" on 48 ")
    expect run_command("--channels 1 --tolerance 50 flute cello").stdout.contains("0 1 on 48")
  })
}

test "--reset is in the help, and takes no value" with scenarios {
  with_tool(() => {
    expect run_command("--help").stdout.contains("-r, --reset")
    expect run_command("--reset=1 flute").exit_code == 2
  })
}

test "a wrong option or a missing file exits with 2" with scenarios {
  with_tool(() => {
    expect run_command("x")
      == CommandResult { exit_code: 2, stderr: "microscore: \"x\": no such file or folder\n" }
    for options in ["-c 0", "-c 17", "-b 0", "-b 128", "-t -1", "-t 0.02", "-t 12701", "-t x"] {
      expect run_command("{options} flute").exit_code == 2
    }

    expect ["-1", "x", "4294967296"].all(keep => run_command("-k {keep} flute").exit_code == 2)
    expect run_command("--keep 4294967295 flute").exit_code == 0
    expect run_command("-t 0 flute").stderr.contains("at least 0.03 cents")
    expect run_command("-t 0.03 flute").exit_code == 0
    expect run_command("--help").stdout.contains("usage")
  })
}

test "a wider bend needs a wider tolerance" with scenarios {
  with_tool(() => {
    ran = run_command("-b 48 -t 0.5", input: "voice flute\nnote flute 0 480 C5\n")
    expect ran.exit_code == 2 and ran.stdout == "" and ran.stderr.contains("at least 0.59 cents")
  })
}
