// Reads a night's file, simulates it and prints the advice.
import cli
import io
import system
import ./advice
import ./night
import ./report
import ./simulation { Run, Seconds }

// Recommends an adaptive optics loop's speed and gain for tonight's wind and guide star.
data Options {
  night: cli.FileOrDash,   // a JSON file that describes the night and the instrument
  seed: Int = 1,           // chooses the air and the noise
  seconds: Seconds = 2.0,  // how long to simulate each setting
  all: Bool,               // list every setting, and not just the best
}

Options is cli.Cli { night as "NIGHT" }

fn complain(exit_code: u8, message: Str) -> u8 {
  io.report(exit_code, "mirrortune: {system.unquoted_line(message)}")
}

// Returns `exit_code`, or 3 if the text was lost.
fn print(text: Str, exit_code: u8) -> u8 {
  io.write_stdout(text) catch e { return complain(3, "the output is incomplete: {e}") }
  exit_code
}

fn help_text(request: cli.Error) -> Text { request.help.map(line => "{line}\n").join("") }

spec fn has_bad_input() -> Bool {
  io.reader_or_stdin failed
    or io.Reader.read_all failed
    or night.parse failed
    or advice.advise failed
}

fn main() -> u8 {
  // What's printed is the report on the advice for the night that was read, with the stated
  // options, or else the help that was asked for.
  claim before io.write_stdout(printed) {
    any cli.read<Options>(_, _, _, _, _) failed request {
      request.reason is :help and printed == help_text(request).bytes
    }
      or any cli.read<Options>(_, _, _, _, _) returned options {
        any night.parse(parsed) returned tonight {
          run = Run { seed: options.seed, seconds: options.seconds }
          printed == report.text(tonight, run, advice.advise(tonight, run), options.all).bytes
            and any io.Reader.read_all(_) returned source { parsed == source }
        }
      }
  }

  // Once there's advice, the exit code says whether it recommends or keeps anything, or that
  // output was lost.
  claim every advice.advise(_, _) returned tuned {
    if io.write_stdout returned _ {
      result == if tuned.recommended is none and not tuned.keeps_current() { 1 } else { 0 }
    } else {
      result == 3
    }
  }

  // Otherwise it has only answered its command line, or it exits with 2 for a mistake in the input.
  claim advice.advise returned _
    or (cli.read failed and cli.report returned result)
    or (cli.read failed and result == if io.write_stdout returned _ { 0 } else { 3 })
    or (result == 2 and has_bad_input())

  // Whatever is printed, it exits with 3 just if that was lost. Console can't report a loss, so
  // nothing may print through it, even in a library.
  claim (result == 3) == io.write_stdout failed
  claim Console.print never called and Console.line never called

  // It prints once at most. The library could only print through Console, which is ruled out above.
  claim io.write_stdout.calls.size <= 1
  claim never uses Stdout except [io.write_stdout, cli.read, cli.report]

  options = cli.read<Options>("mirrortune", prints_help: false) catch e {
    return if e.reason is :help { print(help_text(e), 0) } else { cli.report(e) }
  }

  source = io.reader_or_stdin(options.night.path()).read_all() catch e { return complain(2, "{e}") }

  tonight = night.parse(source) catch e { return complain(2, "{options.night.text()}: {e}") }
  run = Run { seed: options.seed, seconds: options.seconds }
  tuned = advice.advise(tonight, run) catch _ {
    return complain(2, "no lenslet is half lit: use more lenslets, or a smaller obstruction")
  }

  exit_code: u8 = if tuned.advised() is none { 1 } else { 0 }
  print(report.text(tonight, run, tuned, options.all), exit_code)
}
