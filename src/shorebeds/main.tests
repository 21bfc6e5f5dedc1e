// These tests run the real main on a simulated machine.
import server/scenarios { CommandResult, run_command, start_command, write_file }

// Each bed has some to spare and grows 1 kg a day, and b is recovering through 5 March.
pub const resting_pair = """
  \{
    "surveyed_on": "2027-03-01",
    "curves": \{"wrack": \{"biomass": [0, 1000], "seasons": [\{"on": "01-01", "growth": [1, 1]}]}},
    "beds": [
      \{"name": "a", "neighbors": ["b"], "biomass": 500, "floor": 400, "recovery_days": 10,
       "curve": "wrack"},
      \{"name": "b", "neighbors": [], "biomass": 450, "floor": 400, "recovery_days": 10,
       "curve": "wrack", "last_cut": "2027-02-23"}
    ]
  }
  """

// Two neighbors that each grow 10 kg a day.
pub const even_pair = """
  \{
    "surveyed_on": "2027-03-01",
    "curves": \{"k": \{"biomass": [0, 10000], "seasons": [\{"on": "01-01", "growth": [10, 10]}]}},
    "beds": [
      \{"name": "east", "neighbors": ["west"], "biomass": 1000, "floor": 500, "recovery_days": 10,
       "curve": "k"},
      \{"name": "west", "neighbors": ["east"], "biomass": 1000, "floor": 500, "recovery_days": 10,
       "curve": "k"}
    ]
  }
  """

// The same, but west has only 800 kg.
pub const uneven_pair = even_pair.replace(`["east"], "biomass": 1000`, `["east"], "biomass": 800`)

// As the uneven pair, but the beds aren't neighbors.
pub const separate_pair = uneven_pair.replace(`["east"]`, "[]").replace(`["west"]`, "[]")

// README.md's example shore.
pub const cove: Str = embed "../../examples/cove.json"

// Runs a scene on a machine whose only file, `shore`, has this text.
pub fn with_shore(json: Str, scene: fn()) {
  scenarios.run(main, autostart: false, files: [("shore", json)], scene)
}

// A run of each command, for the rules that they share. Check and project read the file `plan`.
pub table Run | command: Str {
  plan        | "plan shore --target 9000 --through 2027-05-22"
  check       | "check shore plan"
  project     | "project shore --plan plan --through 2027-05-22"
}

// The plan command only reads a file of cuts if it's given as the made cuts.
pub fn Run.reading_plan(self) -> Text {
  if self is :plan { "{@command} --made plan" } else { @command }
}

pub fn write_cuts(name: Str, rows: Str) { write_file(name, "date,bed,kg\n{rows}\n") }

pub fn write_days(rows: Str) { write_file("days", "from,through,kg\n{rows}\n") }

pub fn refusal(message: Str) -> CommandResult {
  CommandResult { exit_code: 2, stderr: "shorebeds: {message}\n" }
}

pub fn approval(what: Str) -> CommandResult {
  CommandResult { stdout: "The plan is safe. It takes {what}.\n" }
}

pub fn has_one_problem(checked: CommandResult, problem: Str) -> Bool {
  checked.exit_code == 1 and checked.stdout.lines() is [_, _, _, row] and row.ends_with(problem)
}

// Returns the rows of a plan that meets its target, and that the check passes with the same
// options.
pub fn workable_plan(options: Str, asked: Str) -> List<Text> {
  planned = run_command("plan shore {options} {asked} --csv")
  expect planned.exit_code == 0 and planned.stderr.lines().size == 1
  write_file("plan", planned.stdout)
  expect run_command("check shore plan {options}").exit_code == 0
  planned.stdout.lines()[1..].map(row => Text(row))
}

const example_days: Str = embed "../../examples/days.csv"

fn given_twice(option: Str) -> CommandResult { refusal("{option} was given twice (see --help)") }

fn runs_over(file: Str, line: Int) -> CommandResult {
  refusal("{file}: a quoted cell runs over the end of line {line}, as only a bed's name may")
}

fn write_bags(first_bags: Str, last_row: Str = "975,39") {
  write_file(
    "plan",
    """
      date,bed,kg,bags
      2027-05-21,seal-rock,1550,{first_bags}
      2027-05-21,north-ledge,1475,59
      2027-07-21,mill-cove,{last_row}
      """,
  )
}

test "bad input exits with 2" with scenarios {
  with_shore(resting_pair, () => {
    write_file("typo", resting_pair.replace(`["b"]`, `["c"]`))
    expect run_command("plan typo --target 1 --through 2027-04-01")
      == refusal("typo: a lists c as a neighbor, which isn't a bed")
    expect run_command("plan missing --target 1 --through 2027-04-01")
      == refusal("missing: no such file or folder")
    expect run_command("plan shore --target 1 --from 2027-02-28 --through 2027-04-01")
      == refusal("the first day is earlier than the survey")
    expect run_command("project shore --through 2027-02-28")
      == refusal("the last day is earlier than the survey")
    write_cuts("plan", "2027-03-09,z,1")
    expect run_command("check shore plan")
      == refusal("the cut on 2027-03-09 is of z, which isn't a bed")
    expect run_command("plan shore --target=-1 --through 2027-04-01").exit_code == 2
  })
}

test "a plan that can't be read or judged is never called safe, or projected" with scenarios {
  (rows, message) = each(
    ("2027-04-01,a,lots", "plan: kg: must be a number with at most 3 decimal places, on line 2"),
    ("2027-02-28,a,1", "the cut of a on 2027-02-28 is earlier than the survey"),
    ("2027-04-01,a,1000000000000\n2027-05-01,a,1", "the cuts add up to more than a trillion kg"),
  )

  with_shore(resting_pair, () => {
    write_cuts("plan", "{rows}")
    expect run_command("check shore plan") == refusal(message)
    expect run_command("project shore --plan plan --through 2027-06-01") == refusal(message)
  })
}

test "output that's lost exits with 3" with scenarios {
  with_shore(resting_pair, () => {
    process = start_command("plan shore --target 1 --through 2027-04-01")
    process.close_output()
    expect process.wait_for_exit(1m) == 3
  })
}

test "plan --bag prints each cut's number of bags" with scenarios {
  with_shore(uneven_pair, () => {
    expect run_command("plan shore --bag 25 --target 400 --through 2027-03-01") == CommandResult {
      stdout: """
        date        bed        kg  bags
        2027-03-01  east  400.000    16

        The target of 400.000 kg is met, in 1 cut.

        """,
    }
  })
}

test "a plan file with bags can be checked, projected or given as made cuts" with scenarios {
  with_shore(uneven_pair, () => {
    planned = run_command("plan shore --bag 25 --target 400 --through 2027-03-01 --csv")
    expect planned == CommandResult {
      stdout: "date,bed,kg,bags\n2027-03-01,east,400.000,16\n",
      stderr: "The target of 400.000 kg is met, in 1 cut.\n",
    }

    write_file("plan", planned.stdout)
    expect run_command("check shore plan") == approval("400.000 kg, in 1 cut")
    expect run_command("project shore {each("--plan", "--made")} plan --through 2027-03-02")
      == CommandResult {
        stdout: "date,east,west\n2027-03-01,1000.000,800.000\n2027-03-02,610.000,810.000\n",
      }
  })
}

test "a plan with no cuts still has the column for bags" with scenarios {
  with_shore(uneven_pair, () => {
    asked = "plan shore --bag 25 --target 0 --through 2027-03-01"
    expect run_command("{asked} --csv").stdout == "date,bed,kg,bags\n"
    expect run_command(asked).stdout.starts_with("date  bed  kg  bags\n\n")
  })
}

test "plan takes from each bed only the bags that it can fill" with scenarios {
  with_shore(separate_pair, () => {
    expect run_command("plan shore --bag 40 --target 760 --through 2027-03-01") == CommandResult {
      stdout: """
        date        bed        kg  bags
        2027-03-01  east  480.000    12
        2027-03-01  west  280.000     7

        The target of 760.000 kg is met, in 2 cuts.

        """,
    }
  })
}

test "beds whose bags reach their floors are held back by nothing else" with scenarios {
  with_shore(separate_pair, () => {
    expect run_command("plan shore --bag 12.5 --target 1000 --through 2027-03-01")
      == CommandResult {
        exit_code: 1,
        stdout: """
          date        bed        kg  bags
          2027-03-01  east  500.000    40
          2027-03-01  west  300.000    24

          Short by 200.000 kg: 800.000 of 1000.000 kg by 2027-03-01, in 2 cuts.

          bed   held back by  days  up to kg
          east  its floor        1   500.000
          west  its floor        1   500.000

          """,
      }
  })
}

test "plan says when whole bags held it back, and counts a day with no room for one as full"
    with scenarios {
  with_shore(separate_pair, () => {
    write_days("2027-03-01,2027-03-01,420")
    expect run_command("plan shore --bag 25 --days days --target 410 --through 2027-03-01")
      == CommandResult {
        exit_code: 1,
        stdout: """
          date        bed        kg  bags
          2027-03-01  east  400.000    16

          Short by 10.000 kg: 400.000 of 410.000 kg by 2027-03-01, in 1 cut.
          Full working days: 1 of 1.

          bed   held back by        days  up to kg
          east  its own recovery       1   100.000
          east  the day's capacity     1   100.000
          east  whole bags             1   100.000
          west  the day's capacity     1   300.000
          west  whole bags             1   300.000

          """,
      }
  })
}

test "plan keeps to whole bags and to the crew's limits together" with scenarios {
  with_shore(separate_pair, () => {
    write_days("2027-03-01,2027-03-02,300")
    asked = "--bag 50 --target 600 --through 2027-03-02"
    [first, second] =
      workable_plan("--days days --min-cut 100", asked) else panic("there are two cuts")
    expect first.starts_with("2027-03-01,") and first.ends_with(",300.000,6")
    expect second.starts_with("2027-03-02,") and second.ends_with(",300.000,6")
  })
}

test "a made cut needn't be a whole number of bags" with scenarios {
  with_shore(uneven_pair, () => {
    write_cuts("made", "2027-03-01,east,400.123")
    expect workable_plan("--made made", "--bag 50 --target 400 --through 2027-03-12")
      == ["2027-03-12,west,400.000,8"]
  })
}

test "a bag that weighs nothing, or isn't a weight, is refused" with scenarios {
  with_shore(uneven_pair, () => {
    bag = each("--bag 0", "--bag -5", "--bag=-5", "--bag 12.3456")
    refused = run_command("plan shore {bag} --target 400 --through 2027-03-01")
    expect refused.exit_code == 2 and refused.stdout.is_empty()
    expect refused.stderr.lines()[0].contains("bag")
  })
}

test "check and project don't take a bag" with scenarios {
  command = each(Run.check, Run.project).command
  with_shore(uneven_pair, () => {
    write_cuts("plan", "2027-03-01,east,400")
    expect run_command(command).exit_code == 0
    expect run_command("{command} --bag 25").exit_code == 2
  })
}

test "a second file of made cuts is refused, wherever it's given" with scenarios {
  command = each(Run.all).command
  with_shore(cove, () => {
    write_cuts("tern", "2027-05-21,north-ledge,1491.619")
    write_cuts("gull", "2027-05-21,seal-rock,1558.335")
    write_cuts("plan", "2027-05-22,north-ledge,1400")
    expect run_command("{command} --made tern --made gull") == given_twice("--made")
    expect run_command("--made tern {command} --made gull") == given_twice("--made")
  })
}

test "two boats' cuts both count in one file, and a flag may be given twice" with scenarios {
  with_shore(cove, () => {
    write_cuts("made", "2027-05-21,north-ledge,1491.619\n2027-05-21,seal-rock,1558.335")
    planned = run_command("plan shore --made made --target 1400 --through 2027-05-22 --csv --csv")
    expect planned.exit_code == 1 and planned.stdout == "date,bed,kg\n"
  })
}

test "any option that takes a value is refused if it's given twice, even with the same value"
    with scenarios {
  (command, option, value) = each(
    ("plan shore --target 9 --through 2027-05-22", "--made", "made"),
    ("plan shore --target 9 --through 2027-05-22", "--days", "days"),
    ("plan shore --target 9 --through 2027-05-22", "--min-cut", "0"),
    ("plan shore --target 25 --through 2027-05-22", "--bag", "25"),
    ("plan shore --target 9 --through 2027-05-22", "--from", "2027-05-01"),
    ("plan shore --through 2027-05-22", "--target", "9"),
    ("plan shore --target 9", "--through", "2027-05-22"),
    ("check shore plan", "--days", "days"),
    ("check shore plan", "--min-cut", "5"),
    ("project shore --through 2027-05-22", "--plan", "plan"),
    ("project shore", "--through", "2027-05-22"),
  )

  with_shore(cove, () => {
    write_cuts("made", "2027-03-01,seal-rock,1")
    write_cuts("plan", "2027-05-22,north-ledge,9")
    write_days("2027-05-22,2027-05-22,100")
    expect run_command("{command} {option} {value}").exit_code == 0
    for again in ["{option} {value}", "{option}={value}"] {
      expect run_command("{command} {option} {value} {again}") == given_twice(option)
      expect run_command("{command} {option}={value} {again}") == given_twice(option)
    }
  })
}

test "ditto marks that would hide a cut are refused, with their first line" with scenarios {
  command = each(Run.all).reading_plan()
  with_shore(cove, () => {
    write_file(
      "plan",
      """
        date,bed,kg,boat
        2027-04-01,mill-cove,50,Tern
        2027-05-21,seal-rock,1558.335,"
        2027-05-21,north-ledge,1491.619,"
        """,
    )
    expect run_command(command) == runs_over("plan", 3)
    write_file("plan", "date,bed,kg,\"\n2027-05-21,seal-rock,9558.335,\"\n")
    expect run_command(command) == runs_over("plan", 1)
  })
}

test "ditto marks in place of a bed's name are an unknown bed" with scenarios {
  command = each(Run.all).reading_plan()
  with_shore(cove, () => {
    write_cuts("plan", "2027-03-01,seal-rock,1\n2027-05-21,\",1\n2027-07-21,\",1")
    refused = run_command(command)
    expect refused.exit_code == 2 and refused.stderr.contains("which isn't a bed")
  })
}

test "ditto marks that would hide working days are refused" with scenarios {
  command = each(Run.plan, Run.check).command
  with_shore(cove, () => {
    write_cuts("plan", "2027-05-21,seal-rock,800")
    write_file(
      "days",
      """
        from,through,kg,boat
        2027-05-18,2027-05-21,800,"
        2027-07-16,2027-07-19,1000,"
        """,
    )
    expect run_command("{command} --days days") == runs_over("days", 2)
  })
}

test "a quoted cell is read within a line, and a bed's name over several" with scenarios {
  with_shore(cove, () => {
    write_file(
      "plan",
      [
        "date,bed,kg,boat",
        `2027-05-21,seal-rock,1558.335,"Tern, ""the old one"""`,
        "2027-05-21,north-ledge,1491.619,Tern",
      ].join("\n"),
    )
    expect run_command("check shore plan") == approval("3049.954 kg, in 2 cuts")

    write_file("renamed", cove.replace("seal-rock", `seal\nrock`))
    planned = run_command("plan renamed --target 4000 --through 2027-10-31 --csv").stdout
    expect planned.contains("\"seal\nrock\"")
    write_file("plan", planned)
    expect run_command("check renamed plan") == approval("4000.000 kg, in 3 cuts")
  })
}

test "bags that contradict the weights, or aren't a whole number, are refused" with scenarios {
  command = each(Run.all).reading_plan()
  (bags, message) = each(
    ("100", "must give the same weight per bag as line 3"),
    ("62.5", "must be empty or a whole number"),
    ("-62", "must be empty or a whole number"),
    ("many", "must be empty or a whole number"),
    ("0", "must be 0 exactly when kg is 0"),
  )

  with_shore(cove, () => {
    write_bags(bags)
    expect run_command(command) == refusal("plan: bags: {message}, on line 2")
  })
}

test "bags may agree with the weights, be left empty, or be on just one row" with scenarios {
  with_shore(cove, () => {
    write_bags("62")
    expect run_command("check shore plan") == approval("4000.000 kg, in 3 cuts")
    write_bags("62", "900.5,")
    expect run_command("check shore plan") == approval("3925.500 kg, in 3 cuts")
    write_bags("62", "0,0")
    expect run_command("check shore plan") == approval("3025.000 kg, in 3 cuts")
    write_file("plan", "date,bed,kg,bags\n2027-05-21,seal-rock,1550,100\n")
    expect run_command("check shore plan") == approval("1550.000 kg, in 1 cut")
  })
}

test "plan keeps to its own bag and the crew's limits after cuts that were made in other bags"
    with scenarios {
  with_shore(cove, () => {
    write_file("days", example_days)
    write_file(
      "made",
      "date,bed,kg,bags\n2027-05-21,seal-rock,1520,38\n2027-05-21,north-ledge,1480,37\n",
    )
    options = "--made made --days days --min-cut 200 --bag 25"
    planned = run_command("plan shore {options} --target 2500 --through 2027-10-31")
    expect planned.exit_code == 1
    expect planned.stdout.starts_with("""
      date        bed               kg  bags
      2027-09-14  north-ledge  800.000    32
      2027-09-15  seal-rock    800.000    32

      Short by 900.000 kg: 1600.000 of 2500.000 kg by 2027-10-31, in 2 cuts.
      Full working days: 2 of 8.
      """)
  })
}

test "a mistake in the quotes is reported before one in a row, and one in the bags comes last"
    with scenarios {
  with_shore(cove, () => {
    var cuts = """
      date,bed,kg,bags,boat
      2027-04-01,seal-rock,50,many,Tern
      2027-05-21,north-ledge,lots,2,Tern
      2027-07-21,mill-cove,50,2,"
      2027-09-21,seal-rock,50,2,"
      """

    for (answer, mistake, correction) in [
      (runs_over("plan", 4), `"`, "Tern"),
      (
        refusal("plan: kg: must be a number with at most 3 decimal places, on line 3"),
        "lots",
        "50",
      ),
      (refusal("plan: bags: must be empty or a whole number, on line 2"), "many", "2"),
    ] {
      write_file("plan", cuts)
      expect run_command("check shore plan") == answer
      cuts = cuts.replace(mistake, correction)
    }

    write_file("plan", cuts)
    expect run_command("check shore plan") == approval("200.000 kg, in 4 cuts")
  })
}

test "bags are read after a byte-order mark and before CR LF, up to the largest whole number"
    with scenarios {
  safe = approval("1550.000 kg, in 1 cut")
  not_whole = refusal("plan: bags: must be empty or a whole number, on line 2")
  (bags, answer) = each(
    ("62", safe),
    ("9223372036854775807", safe),
    ("9223372036854775808", not_whole),
    (" ", not_whole),
  )

  with_shore(cove, () => {
    write_file("plan", "\u{feff}date,bed,kg,bags\r\n2027-05-21,seal-rock,1550,{bags}\r\n")
    expect run_command("check shore plan") == answer
  })
}
