// The option `--made`, of every command.
import server/scenarios { CommandResult, run_command, write_file }
import ./main { Run, approval, even_pair, has_one_problem, refusal, with_shore, write_cuts }

fn with_made_cut(scene: fn()) {
  with_shore(even_pair, () => {
    write_cuts("made", "2027-03-05,east,400")
    scene()
  })
}

fn check_after_made(row: Str) -> CommandResult {
  write_cuts("plan", row)
  run_command("check shore plan --made made")
}

test "plan begins after the latest made cut, and its limits reflect that cut" with scenarios {
  with_made_cut(() => {
    expect run_command("plan shore --made made --target 100 --through 2027-03-15")
      == CommandResult {
        exit_code: 1,
        stdout: """
          date  bed  kg

          Short by 100.000 kg: 0.000 of 100.000 kg by 2027-03-15, in 0 cuts.

          bed   held back by          days  up to kg
          east  its own recovery        10   240.000
          west  the recovery of east    10   640.000

          """,
      }
  })
}

test "a made cut isn't in the schedule, and doesn't count toward the target" with scenarios {
  with_made_cut(() => {
    expect run_command("plan shore --made made --target 650 --from 2027-03-16 --through 2027-03-16")
      == CommandResult {
        stdout: """
          date        bed        kg
          2027-03-16  west  650.000

          The target of 650.000 kg is met, in 1 cut.

          """,
      }
  })
}

test "check counts a made cut's weight and its recovery" with scenarios {
  with_made_cut(() => {
    expect check_after_made("2027-03-16,east,250") == approval("250.000 kg, in 1 cut")
    too_deep = check_after_made("2027-03-16,east,250.001")
    expect has_one_problem(too_deep, "leaves 499.999 kg, below the floor of 500.000 kg")
    early = check_after_made("2027-03-15,west,100")
    expect has_one_problem(early, "east is recovering for 10 days after its cut on 2027-03-05")
  })
}

test "made cuts that broke the rules are followed, with no complaint" with scenarios {
  with_made_cut(() => {
    write_cuts("made", "2027-03-06,west,100\n2027-03-05,east,900")
    asked = "--target 560 --from 2027-03-17 --through 2027-03-17"
    expect run_command("plan shore --made made {asked} --csv") == CommandResult {
      stdout: "date,bed,kg\n2027-03-17,west,560.000\n",
      stderr: "The target of 560.000 kg is met, in 1 cut.\n",
    }

    expect check_after_made("2027-03-17,west,560.000") == approval("560.000 kg, in 1 cut")
    early = check_after_made("2027-03-16,west,100")
    expect has_one_problem(early, "west is recovering for 10 days after its cut on 2027-03-06")
  })
}

test "project follows the made cuts and then the plan, from the day of the survey" with scenarios {
  with_made_cut(() => {
    write_cuts("plan", "2027-03-16,west,650")
    printed = run_command("project shore --made made --plan plan --through 2027-03-17")
    rows = printed.stdout.lines()
    expect printed.exit_code == 0 and rows.size == 18
    expect rows[1] == "2027-03-01,1000.000,1000.000"
    expect rows[5] == "2027-03-05,1040.000,1040.000"
    expect rows[6] == "2027-03-06,650.000,1050.000"
    expect rows[17] == "2027-03-17,760.000,510.000"
    expect run_command("project shore --made made --through 2027-03-01")
      == CommandResult { stdout: "date,east,west\n2027-03-01,1000.000,1000.000\n" }
  })
}

test "a plan that isn't after the latest made cut is refused, with that day" with scenarios {
  (command, row, what) = each(
    ("plan shore --target 100 --from 2027-03-05 --through 2027-03-31", "", "the first day"),
    ("plan shore --target 100 --from 2027-02-28 --through 2027-03-31", "", "the first day"),
    ("plan shore --target 100 --through 2027-03-05", "", "the last day"),
    ("check shore plan", "2027-03-05,west,100", "the cut of west on 2027-03-05"),
    ("check shore plan", "2027-02-28,west,100", "the cut of west on 2027-02-28"),
    (
      "project shore --plan plan --through 2027-03-31",
      "2027-03-02,west,100",
      "the cut of west on 2027-03-02",
    ),
  )

  with_made_cut(() => {
    write_cuts("plan", row)
    expect run_command("{command} --made made")
      == refusal("{what} isn't after the latest made cut, on 2027-03-05")
  })
}

test "a made cut on the calendar's last day leaves no day to plan" with scenarios {
  with_made_cut(() => {
    write_cuts("made", "9999-12-31,east,1")
    expect run_command("plan shore --made made --target 1 --through 9999-12-31")
      == refusal("the last day isn't after the latest made cut, on 9999-12-31")
  })
}

test "every command refuses made cuts that can't be read, or don't fit the shore" with scenarios {
  command = each(Run.all).command
  (row, message) = each(
    ("2027-02-28,east,400", "the cut of east on 2027-02-28 is earlier than the survey"),
    ("2027-03-05,north,400", "the cut on 2027-03-05 is of north, which isn't a bed"),
    ("2027-03-05,east,lots", "kg: must be a number with at most 3 decimal places, on line 2"),
  )

  with_made_cut(() => {
    write_cuts("made", row)
    write_cuts("plan", "2027-03-16,west,650")
    expect run_command("{command} --made made") == refusal("made: {message}")
    expect run_command("{command} --made missing") == refusal("missing: no such file or folder")
  })
}

test "a file of no made cuts changes no answer" with scenarios {
  command = each(Run.all).command
  with_made_cut(() => {
    write_file("made", "date,bed,kg\n")
    write_cuts("plan", "2027-03-01,west,500")
    without = run_command(command)
    expect not without.stdout.is_empty() and run_command("{command} --made made") == without
  })
}
