// The shorebeds command, which runs the library on files.
import cli
import io
import system
import time { Date }
import ./formats
import ./planner { propose }
import ./report
import ./request { Request }
import ./shore { Shore }
import ./weight { Weight }

// Plans seaweed harvests that leave every bed its floor, and its neighbors their rest.
data Options { command: Command }

type Command =
  | plan(shore: cli.File, PlanOptions)  // propose dated cuts toward a target

data PlanOptions {
  target: Weight,  // the weight to harvest
  from: Date?,     // the first day for cuts, which is otherwise the day of the survey
  through: Date,   // the last day for cuts
  csv: Bool,       // print the cuts as a plan file, and the rest on standard error
}

Options is cli.Cli { command as "COMMAND" }

PlanOptions is cli.Cli {
  target as "--target KG", from as "--from DATE", through as "--through DATE"
}

table Exit        | code: u8 {
  done            | 0
  short_or_unsafe | 1
  bad_input       | 2
  output_lost     | 3
}

data BadInput { message: Text }

// `remarks` goes to standard error.
data Answer { output: Text, remarks: Text = "", exit: Exit = :done }

fn main() -> u8 {
  options = cli.read<Options>("shorebeds") catch e { return cli.report(e) }
  answer = run(options.command) catch e { return complain(:bad_input, e.message) }
  io.write_stdout(answer.output) catch e { return complain(:output_lost, "output was lost: {e}") }
  if not answer.remarks.is_empty() { io.print_error(answer.remarks.trim_end()) }
  answer.exit.code
}

fn complain(exit: Exit, message: Str) -> u8 {
  io.report(exit.code, "shorebeds: {system.unquoted_line(message)}")
}

fn run(command: Command) -> Answer {
  match command {
    :plan(shore, options) => run_plan(load_shore(shore), options)
  }
}

fn run_plan(shore: Shore, options: PlanOptions) -> Answer {
  first_day = options.from else shore.surveyed_on
  request = Request { target: options.target, first_day, last_day: options.through }
  proposal = propose(shore, request) catch e { fail BadInput { message: e.message } }
  outcome = report.outcome(proposal, request)
  exit: Exit = if proposal.shortfall == 0 { :done } else { :short_or_unsafe }
  if options.csv {
    Answer { output: formats.write_plan(proposal.cuts), remarks: outcome, exit }
  } else {
    Answer { output: "{report.schedule(proposal)}\n{outcome}", exit }
  }
}

fn load_shore(file: cli.File) -> Shore {
  formats.read_shore(read_text(file)) catch formats.FormatError(e) {
    fail BadInput { message: "{file}: {e.message}" }
  }
}

fn read_text(file: cli.File) -> Text {
  io.read_text(file.path()) catch e { fail BadInput { message: e.unquoted() } }
}
