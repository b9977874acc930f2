// microscore [OPTIONS] [FILE...]
//
// Reads note lists, writes playback events to standard output, and says on standard error where
// tuning, tails or notes were sacrificed.
import cli
import error
import io
import system
import ./pitch { cent, cents_text }
import ./playback { perform }
import ./reader { Keep, Mistake, Reader }
import ./report
import ./score { Score }
import ./synth { BendRange, ChannelCount, Synth, bend_step }

type Cents = Decimal(2)

// No two pitches are further apart than this.
type Tolerance = Cents where 0 <= it <= 12_700

// Converts note lists with freely tuned notes into events for a synthesizer whose bend and volume
// act on whole channels. Reads standard input if there's no file.
data Options {
  files: List<cli.FileOrDash>,
  tolerance: Tolerance = 5,     // how far a note may be from its written pitch
  bend_range: BendRange = 2,    // how far the synthesizer bends each way
  channels: ChannelCount = 16,  // use only the first N channels
  keep: Keep?,                  // let a tail be cut after this many ticks, to save a note
  reset: Bool,                  // put each channel back to bend 0 and volume 127 when it's done
}

Options is cli.Cli {
  files as "FILE",
  tolerance as "-t --tolerance CENTS",
  bend_range as "-b --bend-range SEMITONES",
  channels as "-c --channels N",
  keep as "-k --keep TICKS",
  reset as "-r --reset"
}

fn synth_for(options: Options) -> Synth {
  hundredth = cent / 100
  tolerance = options.tolerance.units * hundredth
  step = bend_step(options.bend_range)
  if tolerance < step {
    least = cents_text(step.round_up(hundredth))
    message = "--tolerance has to be at least {least} cents, which is a step of the bend"
    fail cli.invalid("microscore", system.unquoted_line(message))
  }

  Synth { channel_count: options.channels, bend_range: options.bend_range, tolerance }
}

fn read_score(files: [cli.FileOrDash], keep: Keep?) -> Score {
  // A mistake in any list refuses the whole score.
  claim if succeeds { Reader.add_list never failed }

  var reader = Reader(keep)
  if files.is_empty() { reader.add_list("-", io.read_stdin()) }
  for file in files {
    reader.add_list(file.text(), io.reader_or_stdin(file.path()).read_all())
  }

  reader.finish()
}

// Prints the message on standard error, with any control characters escaped, and returns the code.
fn report_error(exit_code: u8, message: Str) -> u8 {
  io.report(exit_code, "microscore: {system.unquoted_line(message)}")
}

// The report is the only sign that a note was dropped, so unlike io.print_error this fails if a
// line is lost. A file's name may hold control characters, which are escaped.
fn print_report(lines: [Text]) {
  for line in lines {
    shown = error.printable(line, max_bytes: Int.max_value())
    if Stderr.write("{shown}\n") is :failed(reason) { fail reason }
  }
}

fn main() -> u8 {
  // A score that's refused writes no events. The two cli calls are let off for `--help`.
  claim before io.with_stdout(_) { read_score returned _ }
  claim never uses Stdout except [io.with_stdout, cli.read, cli.report]

  options = cli.read<Options>("microscore") catch e { return cli.report(e) }
  synth = synth_for(options) catch e { return cli.report(e) }
  score = read_score(options.files, options.keep) catch e {
    return match e {
      Mistake(mistake) => report_error(1, "{mistake.source}: {mistake.message}")
      io.Error(reason) => report_error(2, "{reason}")
    }
  }

  playback = perform(synth, score.notes, should_reset: options.reset)
  io.with_stdout(add => {
    add("resolution {score.resolution}\nbend-range {synth.bend_range}\n")
    for event in playback.events { add(event.line()) }
  }) catch e {
    return report_error(3, "the events are incomplete: {e}")
  }

  print_report(report.lines(score, report.sacrifices(synth, score, playback))) catch e {
    return report_error(3, "the report is incomplete: {e}")
  }

  0
}
