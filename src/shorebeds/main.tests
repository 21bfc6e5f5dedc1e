// The shores and helpers that the command's tests share. Those run the real main on a simulated
// machine, and each file beside this one has the tests of one command or option.
import server/scenarios { CommandResult, run_command, write_file }

// Each bed has some to spare and grows 1 kg a day, and b is recovering through 5 March.
pub const resting_pair = """
  \{
    "surveyed_on": "2027-03-01",
    "curves": \{"wrack": \{"biomass": [0, 1000], "seasons": [\{"on": "01-01", "growth": [1, 1]}]}},
    "beds": [
      \{"name": "a", "neighbors": ["b"], "biomass": 500, "floor": 400, "recovery_days": 10,
       "curve": "wrack"},
      \{"name": "b", "neighbors": [], "biomass": 450, "floor": 400, "recovery_days": 10,
       "curve": "wrack", "last_cut": "2027-02-23"}
    ]
  }
  """

// Two neighbors that each grow 10 kg a day.
pub const even_pair = """
  \{
    "surveyed_on": "2027-03-01",
    "curves": \{"k": \{"biomass": [0, 10000], "seasons": [\{"on": "01-01", "growth": [10, 10]}]}},
    "beds": [
      \{"name": "east", "neighbors": ["west"], "biomass": 1000, "floor": 500, "recovery_days": 10,
       "curve": "k"},
      \{"name": "west", "neighbors": ["east"], "biomass": 1000, "floor": 500, "recovery_days": 10,
       "curve": "k"}
    ]
  }
  """

// The same, but west has only 800 kg.
pub const uneven_pair = even_pair.replace(`["east"], "biomass": 1000`, `["east"], "biomass": 800`)

// As the uneven pair, but the beds aren't neighbors.
pub const separate_pair = uneven_pair.replace(`["east"]`, "[]").replace(`["west"]`, "[]")

// README.md's example shore.
pub const cove: Str = embed "../../examples/cove.json"

// Runs a scene on a machine whose only file, `shore`, has this text.
pub fn with_shore(json: Str, scene: fn()) {
  scenarios.run(main, autostart: false, files: [("shore", json)], scene)
}

// A run of each command, for the rules that they share. Check and project read the file `plan`.
pub table Run | command: Str {
  plan        | "plan shore --target 9000 --through 2027-05-22"
  check       | "check shore plan"
  project     | "project shore --plan plan --through 2027-05-22"
}

// The plan command only reads a file of cuts if it's given as the made cuts.
pub fn Run.reading_plan(self) -> Text {
  if self is :plan { "{@command} --made plan" } else { @command }
}

pub fn write_cuts(name: Str, rows: Str) { write_file(name, "date,bed,kg\n{rows}\n") }

pub fn write_days(rows: Str) { write_file("days", "from,through,kg\n{rows}\n") }

pub fn refusal(message: Str) -> CommandResult {
  CommandResult { exit_code: 2, stderr: "shorebeds: {message}\n" }
}

pub fn approval(what: Str) -> CommandResult {
  CommandResult { stdout: "The plan is safe. It takes {what}.\n" }
}

pub fn has_one_problem(checked: CommandResult, problem: Str) -> Bool {
  checked.exit_code == 1 and checked.stdout.lines() is [_, _, _, row] and row.ends_with(problem)
}

// Returns the rows of a plan that meets its target, and that the check passes with the same
// options.
pub fn workable_plan(options: Str, asked: Str) -> List<Text> {
  planned = run_command("plan shore {options} {asked} --csv")
  expect planned.exit_code == 0 and planned.stderr.lines().size == 1
  write_file("plan", planned.stdout)
  expect run_command("check shore plan {options}").exit_code == 0
  planned.stdout.lines()[1..].map(row => Text(row))
}
