// The command: reads the job and the table, and writes the result.
import cli
import io
import system
import ./catalog { TableError }
import ./cutting { Trim }
import ./job { JobError }
import ./lists
import ./plan { Plan }
import ./sawing { Saw }
import ./sheet
import ./view { Corner }

// Turns a spoken-style list of pipe runs into an isometric drawing, with a cut list, a picking
// list and a cutting plan, as SVG.
data Options {
  job: cli.File?,      // the runs (standard input if it's left out)
  fittings: cli.File,  // the shop's table of fittings, as CSV
  out: cli.File?,      // save to this file, and don't print
  view: Corner?,       // the corner to look from (the clearest if it's left out)
  lists: Bool,         // give just the lists, as plain text
  saw: Saw = 0,        // the millimeters that each cut wastes
  trim: Trim = 0,      // the millimeters to leave on each open end
}

Options is cli.Cli {
  job as "JOB",
  fittings as "-f --fittings TABLE",
  out as "-o --out FILE",
  view as "--view",
  saw as "--saw N",
  trim as "--trim N"
}

table Exit    | code: u8 {
  done        | 0
  flagged     | 1
  refused     | 2
  output_lost | 3
}

data Stop { exit: Exit, message: Text }

fn refuse(message: Str) -> Stop { Stop { exit: :refused, message } }

fn lose_output(cause: io.Error) -> Stop {
  Stop { exit: :output_lost, message: "can't write the output: {cause}" }
}

// Where the job is read from.
type JobInput =
  | named(Path)
  | redirected(io.File)  // After `< job`, it has a file though the command line doesn't name it.
  | stream

// Standard input is only opened as a file if there's an --out to compare it with.
fn open_job(options: Options) -> JobInput {
  if options.job is some(named) { return :named(named.path()) }
  if options.out is not none and io.open_stdin() is some(file) { return :redirected(file) }
  :stream
}

fn read_job(input: JobInput) -> Text {
  bytes = match input {
    :named(path) => return io.read_text(path)
    :redirected(file) => file.read_all()
    :stream => io.read_stdin()
  }

  bytes.into_text() else fail refuse("the job isn't UTF-8 text")
}

fn check_output_is_no_named_input(options: Options) {
  out = options.out else return
  if options.job is some(named) and io.stat(named.path()) is some(stat) {
    check_output_is_not(stat, out)
  }

  if io.stat(options.fittings.path()) is some(stat) { check_output_is_not(stat, out) }
}

fn check_output_is_not_standard_input(options: Options, input: JobInput) {
  out = options.out else return
  match input {
    :named(_) => {}
    :redirected(file) => check_output_is_not(file.stat(), out)

    // A file that's partly read, or open for writing too, can only be found by this name.
    :stream => if io.stat("/dev/stdin") is some(stat) and stat.kind is :file {
      check_output_is_not(stat, out)
    }
  }
}

fn check_output_is_not(input: system.Stat, out: cli.File) {
  existing = io.stat(out.path()) catch e { fail lose_output(e) }
  if existing is some(stat) and stat.is_same_file(input) {
    fail refuse("--out is one of the inputs")
  }
}

fn load(options: Options) -> Plan {
  {
    check_output_is_no_named_input(options)
    stock = catalog.read(io.read_text(options.fittings.path()))

    // Standard input isn't touched until the table is read, so a fault in that is reported first.
    input = open_job(options)
    check_output_is_not_standard_input(options, input)
    plan.make(job.read(read_job(input)), stock, options.saw, options.trim)
  } catch failure {
    fail match failure {
      Stop(stop) => stop
      io.Error(e) => refuse("{e}")
      TableError(e) => refuse("line {e.line} of the table: {e.message}")
      JobError(e) => refuse("line {e.line} of the job: {e.message}")
    }
  }
}

fn run(options: Options) -> Exit {
  // Nothing is made from a job that's refused, and a job with a flag never counts as done.
  claim before io.save_or_print(_, _) { plan.make returned _ }
  claim if succeeds and result is :done { lists.flags returned [] }

  fitted = load(options)
  output = if options.lists { lists.as_text(fitted) } else { sheet.render(fitted, options.view) }
  io.save_or_print(options.out?.path(), add => add(output)) catch e { fail lose_output(e) }

  flags = lists.flags(fitted)
  for flag in flags { io.print_error("piperun: {flag}") }
  if flags.is_empty() { :done } else { :flagged }
}

fn main() -> u8 {
  options = cli.read<Options>("piperun") catch e { return cli.report(e) }
  exit = run(options) catch stop {
    return io.report(stop.exit.code, "piperun: {system.unquoted_line(stop.message)}")
  }

  exit.code
}
