// Reads a night's file, simulates it and prints the advice.
import cli
import io
import system
import ./advice
import ./night
import ./report
import ./simulation { Run, Seconds }

// Recommends an adaptive optics loop's speed and gain for tonight's wind and guide star.
data Options {
  night: cli.FileOrDash,   // a JSON file that describes the night and the instrument
  seed: Int = 1,           // chooses the air and the noise
  seconds: Seconds = 2.0,  // how long to simulate each setting
  all: Bool,               // list every setting, and not just the best at each speed
}

Options is cli.Cli { night as "NIGHT" }

fn complain(exit_code: u8, message: Str) -> u8 {
  io.report(exit_code, "mirrortune: {system.unquoted_line(message)}")
}

fn main() -> u8 {
  // What's printed is the report on the advice for the night that was read, with the stated
  // options.
  claim before io.write_stdout(printed) {
    any cli.read<Options>(_, _, _, _, _) returned options {
      any night.parse(_) returned tonight {
        run = Run { seed: options.seed, seconds: options.seconds }
        printed == report.text(tonight, run, advice.advise(tonight, run), options.all).bytes
      }
    }
  }

  // Once there's advice, the exit code says whether it recommends anything, or that output was
  // lost.
  claim every advice.advise(_, _) returned tuned {
    if io.write_stdout returned _ {
      result == if tuned.recommended is none { 1 } else { 0 }
    } else {
      result == 3
    }
  }

  options = cli.read<Options>("mirrortune") catch e { return cli.report(e) }
  source = io.reader_or_stdin(options.night.path()).read_all() catch e { return complain(2, "{e}") }

  tonight = night.parse(source) catch e { return complain(2, "{options.night.text()}: {e}") }
  run = Run { seed: options.seed, seconds: options.seconds }
  tuned = advice.advise(tonight, run) catch _ {
    return complain(2, "no lenslet is half lit: use more lenslets, or a smaller obstruction")
  }

  io.write_stdout(report.text(tonight, run, tuned, options.all)) catch e {
    return complain(3, "the output is incomplete: {e}")
  }

  if tuned.recommended is none { 1 } else { 0 }
}
