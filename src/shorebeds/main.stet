// The shorebeds command, which runs the library on files.
import cli
import io
import shorebeds {
  Bag, Crew, Cut, Request, Shore, Weight, check_plan, project, propose, total_weight,
}
import system
import time { Date }
import unix { Stderr }
import ./report

// Plans seaweed harvests that leave every bed its floor, and its neighbors their rest.
data Options {
  made: cli.File?,  // the cuts already made since the survey, as a plan file
  command: Command,
}

type Command =
  | plan(shore: cli.File, PlanOptions, CrewOptions)      // propose dated cuts toward a target
  | check(shore: cli.File, plan: cli.File, CrewOptions)  // check a plan that was made by hand
  | project(shore: cli.File, ProjectOptions)             // print each bed's daily biomass, as CSV

data PlanOptions {
  target: Weight,  // the weight to harvest
  from: Date?,     // the first day for cuts, or else the survey's, or the day after the made cuts
  through: Date,   // the last day for cuts
  bag: Bag?,       // the weight of one bag, to make every cut a whole number of bags
  csv: Bool,       // print the cuts as a plan file, and the rest on standard error
}

data CrewOptions {
  days: cli.File?,      // the working days, as CSV with the columns from, through and kg
  min_cut: Weight = 0,  // the smallest cut that's worth the trip
}

data ProjectOptions {
  plan: cli.File?,  // the cuts to make, if any
  through: Date,    // the last day to print
}

Options is cli.Cli { made as "--made FILE", command as "COMMAND" }

PlanOptions is cli.Cli {
  target as "--target KG", from as "--from DATE", through as "--through DATE", bag as "--bag KG"
}

CrewOptions is cli.Cli { days as "--days FILE", min_cut as "--min-cut KG" }
ProjectOptions is cli.Cli { plan as "--plan PLAN", through as "--through DATE" }

table Exit         | code: u8 {
  done             | 0
  short_or_refused | 1
  bad_input        | 2
  output_lost      | 3
}

data BadInput { message: Text }

// `remarks` goes to standard error.
data Answer { output: Text, remarks: Text = "", exit: Exit = :done }

fn main() -> u8 {
  // If an option's last value won, a second `--made` would hide the first file's cuts.
  options = cli.read<Options>("shorebeds", reject_repeats: true) catch e { return cli.report(e) }
  answer = run(options.command, options.made) catch e { return complain(:bad_input, e.message) }
  io.write_stdout(answer.output) catch e { return complain(:output_lost, "output was lost: {e}") }
  if not answer.remarks.is_empty() and Stderr.write(answer.remarks) is not :done {
    return complain(:output_lost, "output was lost: standard error couldn't be written")
  }

  answer.exit.code
}

fn complain(exit: Exit, message: Str) -> u8 {
  io.report(exit.code, "shorebeds: {system.unquoted_line(message)}")
}

fn run(command: Command, made: cli.File?) -> Answer {
  match command {
    :plan(shore, options, crew) => run_plan(load_shore(shore, made), options, load_crew(crew))
    :check(shore, plan, crew) =>
      run_check(load_shore(shore, made), load_plan(plan), load_crew(crew))
    :project(shore, options) => run_project(load_shore(shore, made), options)
  }
}

fn run_plan(shore: Shore, options: PlanOptions, crew: Crew) -> Answer {
  first_day = options.from else default_first_day(shore, options.through)
  request = Request {
    target: options.target,
    first_day,
    last_day: options.through,
    crew,
    bag: options.bag,
  }

  proposal = propose(shore, request) catch e { fail BadInput { message: e.text() } }
  outcome = report.outcome(proposal, request)
  exit: Exit = if proposal.shortfall == 0 { :done } else { :short_or_refused }
  if options.csv {
    Answer { output: shorebeds.write_plan(proposal.cuts, request.bag), remarks: outcome, exit }
  } else {
    Answer { output: "{report.schedule(proposal, request.bag)}\n{outcome}", exit }
  }
}

fn default_first_day(shore: Shore, last_day: Date) -> Date {
  latest = shore.latest_made_cut() else return shore.surveyed_on
  if last_day <= latest {
    fail BadInput { message: "the last day isn't after the latest made cut, on {latest}" }
  }

  latest.plus_days(1) else panic("the last day is later")
}

fn run_check(shore: Shore, cuts: [Cut], crew: Crew) -> Answer {
  breaches = check_plan(shore, cuts, crew) catch e { fail BadInput { message: e.text() } }
  if not breaches.is_empty() {
    return Answer { output: report.refusal(breaches), exit: :short_or_refused }
  }

  harvest = total_weight(cuts) catch _ { panic("the check has added these up") }
  Answer { output: report.approval(cuts, harvest) }
}

fn run_project(shore: Shore, options: ProjectOptions) -> Answer {
  if options.through < shore.surveyed_on {
    fail BadInput { message: "the last day is earlier than the survey" }
  }

  cuts: List<Cut> = if options.plan is some(file) { load_plan(file) } else { [] }
  projections = project(shore, cuts, options.through) catch e {
    fail BadInput { message: e.text() }
  }

  Answer {
    output: shorebeds.write_projections(projections, shore.surveyed_on.through(options.through)),
  }
}

fn load_shore(file: cli.File, made: cli.File?) -> Shore {
  shore = shorebeds.read_shore(read_text(file)) catch shorebeds.FormatError(e) {
    fail BadInput { message: "{file}: {e.message}" }
  }

  made_file = made else return shore
  shorebeds.with_made_cuts(shore, load_plan(made_file)) catch shorebeds.PlanError(e) {
    fail BadInput { message: "{made_file}: {e.text()}" }
  }
}

fn load_plan(file: cli.File) -> List<Cut> {
  shorebeds.read_plan(read_text(file)) catch shorebeds.FormatError(e) {
    fail BadInput { message: "{file}: {e.message}" }
  }
}

fn load_crew(options: CrewOptions) -> Crew {
  file = options.days else return Crew { smallest_cut: options.min_cut }
  days = shorebeds.read_working_days(read_text(file)) catch shorebeds.FormatError(e) {
    fail BadInput { message: "{file}: {e.message}" }
  }

  Crew { days, smallest_cut: options.min_cut }
}

fn read_text(file: cli.File) -> Text {
  io.read_text(file.path()) catch e { fail BadInput { message: e.unquoted() } }
}
