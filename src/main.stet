// The command line. This is the only module that reads or writes anything.
import cli
import io
import system
import ./machine
import ./parser
import ./program { Choices, Program }
import ./report { Report }
import ./rounding { Digits, Precision }
import ./shadow { Limit }
import ./sweep { Sweep }
import ./sweep_report
import ./value { Setup }

// Runs a numerical program in low precision, beside an exact shadow of every number.
type Command =
  | run(file: cli.FileOrDash, RunOptions)      // run it once, and show where its digits went
  | sweep(file: cli.FileOrDash, SweepOptions)  // find how few digits each printed value needs

data RunOptions {
  digits: Digits?,  // significant decimal digits, in place of the program's own or 7
  common: CommonOptions,
  top: Top = 10,    // how many lines to rank
  fractions: Bool,  // show shadows and bounds in full
}

data SweepOptions {
  lowest: Digits = 2,    // the lowest precision to try
  highest: Digits = 16,  // the highest precision to try
  keep: Digits = 3,      // the correct digits that a value has to keep
  common: CommonOptions,
} where lowest <= highest, "--from is above --to"

data CommonOptions {
  rounding: Round?,  // half_even (the usual), half_up, half_down, up, down, ceiling or floor
  shadow_limit: ShadowDigits = 1000,  // most digits in a shadow's numerator or denominator
  bounds: BoundDigits = 100,  // significant digits in a lost shadow's bounds, or 0 for none
  max_passes: Size = machine.default_max_passes,  // most times that a while loop may go around
}

type Top = Int where it >= 1
type ShadowDigits = Int where 0 <= it <= 1_000_000, "has to be from 0 to 1,000,000"
type BoundDigits = Int where 0 <= it <= 10_000, "has to be from 0 to 10,000"

Command is cli.Cli

RunOptions is cli.Cli { digits as "-d --digits N", top as "--top N" }

SweepOptions is cli.Cli {
  lowest as "--from N", highest as "--to N", keep as "-k --keep N"
}

CommonOptions is cli.Cli {
  rounding as "-r --rounding RULE",
  shadow_limit as "--shadow-limit N",
  bounds as "--bounds B",
  max_passes as "--max-passes N"
}

// Each case holds the message for the user.
type Failure = in_program(Text) | unreadable(Text) | unwritable(Text)

// The parser and the report count lines by their line feeds, so no other line end may reach them.
claim before parser.parse(source) { not source.bytes.has('\r') }

fn run_once(file: cli.FileOrDash, options: RunOptions) {
  claim before machine.run(program, setup, _) {
    setup.format.digits == (options.digits else program.choices.digits else 7)
      and setup.format.rule
        == (options.common.rounding else program.choices.rule else Round.half_even)
      and setup.limit.digits == options.common.shadow_limit
      and (setup.limit.bound_digits else 0) == options.common.bounds
  }

  Job { source, program, setup } = prepare(file, options.digits, options.common)
  run = machine.run(program, setup, options.common.max_passes)
  write(
    Report {
      run,
      setup,
      source_lines: source.lines(),
      top: options.top,
      shows_fractions: options.fractions,
    }.text()
  )
  if run.stop is some(stop) {
    fail Failure.in_program("{file.text()}:{stop.line}: {stop.message}")
  }
}

// A run that stops early is one of a sweep's findings, and not a failure.
fn run_sweep(file: cli.FileOrDash, options: SweepOptions) {
  // Each trial is of the arithmetic that was asked for, and is filed under its own precision.
  claim before machine.run(program, setup, max_passes) {
    setup.format.rule == (options.common.rounding else program.choices.rule else Round.half_even)
      and setup.limit.digits == options.common.shadow_limit
      and (setup.limit.bound_digits else 0) == options.common.bounds
      and max_passes == options.common.max_passes
  }

  claim before Sweep.add(_, digits, added) {
    last machine.run(_, setup, _) returned run
      and identical(run, added)
      and setup.format.digits == digits
  }

  claim before sweep_report.text(_, _, wanted) { wanted == options.keep }

  var job = prepare(file, options.lowest, options.common), sweep = Sweep.new()
  for digits in options.lowest..=options.highest {
    job.setup.format.digits = digits
    sweep.add(digits, machine.run(job.program, job.setup, options.common.max_passes))
  }

  write(sweep_report.text(sweep, job.setup.format.rule, options.keep))
}

// A program that's ready to run.
type Job { source: Text, program: Program, setup: Setup }

fn prepare(file: cli.FileOrDash, digits: Digits?, options: CommonOptions) -> Job {
  source = read_source(file)
  program = parser.parse(source) catch e {
    fail Failure.in_program("{file.text()}:{e.line}:{e.column}: {e.message}")
  }

  setup = Setup {
    format: program.format(Choices { digits, rule: options.rounding }),
    limit: Limit.new(options.shadow_limit, Precision.of(options.bounds)),
  }

  Job { source, program, setup }
}

// Returns the source with a line feed at each line's end, however it was saved.
fn read_source(file: cli.FileOrDash) -> Text {
  bytes = io.reader_or_stdin(file.path()).read_all() catch e { fail Failure.unreadable("{e}") }
  saved = bytes.into_text() else fail Failure.unreadable("{file.text()} isn't UTF-8 text")
  saved.replace("\r\n", "\n").replace("\r", "\n")
}

fn write(text: Str) {
  io.with_stdout(add => add(text)) catch e {
    fail Failure.unwritable("the output is incomplete: {e}")
  }
}

fn report_error(exit_code: u8, message: Str) -> u8 {
  io.report(exit_code, "shadow: {system.unquoted_line(message)}")
}

fn perform(command: Command) {
  match command {
    :run(file, options) => run_once(file, options)
    :sweep(file, options) => run_sweep(file, options)
  }
}

fn main() -> u8 {
  command = cli.read<Command>("shadow") catch e { return cli.report(e) }
  perform(command) catch failure {
    return match failure {
      :in_program(message) => report_error(1, message)
      :unreadable(message) => report_error(2, message)
      :unwritable(message) => report_error(3, message)
    }
  }

  0
}
