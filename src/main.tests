// Runs the real main on a simulated machine, for the tests in command/, which has a file for each
// subject.
import server/scenarios { CommandResult, run_command }

// Runs a test's commands on a machine that starts with these files.
pub fn with_tool(scene: fn()) {
  files = [
    ("flute", "voice flute essential\nnote flute 480 480 E5+50\n"),
    ("cello", "voice cello\nnote cello 0 960 C3 velocity 60\n"),
  ]

  scenarios.run(main, autostart: false, files: files.map(x => (x.0, x.1.bytes)), scene)
}

// Runs the command on a list at the default resolution. Returns the events that follow the first
// two lines, and then a blank line and the report.
pub fn converted(options: Str, list: Str, bend_range: Int = 2) -> Text {
  var ran = CommandResult {}
  with_tool(() => { ran = run_command(options, input: list) })
  expect ran.exit_code == 0

  events = ran.stdout.strip_prefix("resolution 480\nbend-range {bend_range}\n")
    else panic("the events begin with other lines")
  report = ran.stderr.strip_suffix("\n") else panic("the report's last line isn't ended")
  "{events}\n{report}"
}
