// The option `--bag`, of `plan`.
import server/scenarios { CommandResult, run_command, write_file }
import ./main {
  Run, approval, cove, separate_pair, uneven_pair, with_shore, workable_plan, write_cuts,
  write_days,
}

const example_days: Str = embed "../../examples/days.csv"

test "plan --bag prints each cut's number of bags" with scenarios {
  with_shore(uneven_pair, () => {
    expect run_command("plan shore --bag 25 --target 400 --through 2027-03-01") == CommandResult {
      stdout: """
        date        bed        kg  bags
        2027-03-01  east  400.000    16

        The target of 400.000 kg is met, in 1 cut.

        """,
    }
  })
}

test "a plan file with bags can be checked, projected or given as made cuts" with scenarios {
  with_shore(uneven_pair, () => {
    planned = run_command("plan shore --bag 25 --target 400 --through 2027-03-01 --csv")
    expect planned == CommandResult {
      stdout: "date,bed,kg,bags\n2027-03-01,east,400.000,16\n",
      stderr: "The target of 400.000 kg is met, in 1 cut.\n",
    }

    write_file("plan", planned.stdout)
    expect run_command("check shore plan") == approval("400.000 kg, in 1 cut")
    expect run_command("project shore {each("--plan", "--made")} plan --through 2027-03-02")
      == CommandResult {
        stdout: "date,east,west\n2027-03-01,1000.000,800.000\n2027-03-02,610.000,810.000\n",
      }
  })
}

test "a plan with no cuts still has the column for bags" with scenarios {
  with_shore(uneven_pair, () => {
    asked = "plan shore --bag 25 --target 0 --through 2027-03-01"
    expect run_command("{asked} --csv").stdout == "date,bed,kg,bags\n"
    expect run_command(asked).stdout.starts_with("date  bed  kg  bags\n\n")
  })
}

test "plan takes from each bed only the bags that it can fill" with scenarios {
  with_shore(separate_pair, () => {
    expect run_command("plan shore --bag 40 --target 760 --through 2027-03-01") == CommandResult {
      stdout: """
        date        bed        kg  bags
        2027-03-01  east  480.000    12
        2027-03-01  west  280.000     7

        The target of 760.000 kg is met, in 2 cuts.

        """,
    }
  })
}

test "beds whose bags reach their floors are held back by nothing else" with scenarios {
  with_shore(separate_pair, () => {
    expect run_command("plan shore --bag 12.5 --target 1000 --through 2027-03-01")
      == CommandResult {
        exit_code: 1,
        stdout: """
          date        bed        kg  bags
          2027-03-01  east  500.000    40
          2027-03-01  west  300.000    24

          Short by 200.000 kg: 800.000 of 1000.000 kg by 2027-03-01, in 2 cuts.

          bed   held back by  days  up to kg
          east  its floor        1   500.000
          west  its floor        1   500.000

          """,
      }
  })
}

test "plan says when whole bags held it back, and counts a day with no room for one as full"
    with scenarios {
  with_shore(separate_pair, () => {
    write_days("2027-03-01,2027-03-01,420")
    expect run_command("plan shore --bag 25 --days days --target 410 --through 2027-03-01")
      == CommandResult {
        exit_code: 1,
        stdout: """
          date        bed        kg  bags
          2027-03-01  east  400.000    16

          Short by 10.000 kg: 400.000 of 410.000 kg by 2027-03-01, in 1 cut.
          Full working days: 1 of 1.

          bed   held back by        days  up to kg
          east  its own recovery       1   100.000
          east  the day's capacity     1   100.000
          east  whole bags             1   100.000
          west  the day's capacity     1   300.000
          west  whole bags             1   300.000

          """,
      }
  })
}

test "plan keeps to whole bags and to the crew's limits together" with scenarios {
  with_shore(separate_pair, () => {
    write_days("2027-03-01,2027-03-02,300")
    asked = "--bag 50 --target 600 --through 2027-03-02"
    [first, second] =
      workable_plan("--days days --min-cut 100", asked) else panic("there are two cuts")
    expect first.starts_with("2027-03-01,") and first.ends_with(",300.000,6")
    expect second.starts_with("2027-03-02,") and second.ends_with(",300.000,6")
  })
}

test "a made cut needn't be a whole number of bags" with scenarios {
  with_shore(uneven_pair, () => {
    write_cuts("made", "2027-03-01,east,400.123")
    expect workable_plan("--made made", "--bag 50 --target 400 --through 2027-03-12")
      == ["2027-03-12,west,400.000,8"]
  })
}

test "plan keeps to its own bag and the crew's limits after cuts that were made in other bags"
    with scenarios {
  with_shore(cove, () => {
    write_file("days", example_days)
    write_file(
      "made",
      "date,bed,kg,bags\n2027-05-21,seal-rock,1520,38\n2027-05-21,north-ledge,1480,37\n",
    )
    options = "--made made --days days --min-cut 200 --bag 25"
    planned = run_command("plan shore {options} --target 2500 --through 2027-10-31")
    expect planned.exit_code == 1
    expect planned.stdout.starts_with("""
      date        bed               kg  bags
      2027-09-14  north-ledge  800.000    32
      2027-09-15  seal-rock    800.000    32

      Short by 900.000 kg: 1600.000 of 2500.000 kg by 2027-10-31, in 2 cuts.
      Full working days: 2 of 8.
      """)
  })
}

test "a bag that weighs nothing, or isn't a weight, is refused" with scenarios {
  with_shore(uneven_pair, () => {
    bag = each("--bag 0", "--bag -5", "--bag=-5", "--bag 12.3456")
    refused = run_command("plan shore {bag} --target 400 --through 2027-03-01")
    expect refused.exit_code == 2 and refused.stdout.is_empty()
    expect refused.stderr.lines()[0].contains("bag")
  })
}

test "check and project don't take a bag" with scenarios {
  command = each(Run.check, Run.project).command
  with_shore(uneven_pair, () => {
    write_cuts("plan", "2027-03-01,east,400")
    expect run_command(command).exit_code == 0
    expect run_command("{command} --bag 25").exit_code == 2
  })
}
