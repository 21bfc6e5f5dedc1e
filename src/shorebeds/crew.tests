// The options `--days` and `--min-cut`, of `plan` and `check`.
import server/scenarios { CommandResult, run_command, write_file }
import ./main {
  Run, approval, even_pair, has_one_problem, refusal, separate_pair, uneven_pair, with_shore,
  workable_plan, write_cuts, write_days,
}

fn check_for_crew(rows: Str) -> CommandResult {
  write_days("2027-03-01,2027-03-02,600")
  write_cuts("plan", rows)
  run_command("check shore plan --days days --min-cut 100")
}

test "plan keeps to a day's capacity, and says what the working days held back" with scenarios {
  with_shore(uneven_pair, () => {
    write_days("2027-03-02,2027-03-02,400")
    expect run_command("plan shore --days days --target 1000 --through 2027-03-03")
      == CommandResult {
        exit_code: 1,
        stdout: """
          date        bed        kg
          2027-03-02  east  400.000

          Short by 600.000 kg: 400.000 of 1000.000 kg by 2027-03-03, in 1 cut.
          Full working days: 1 of 1.

          bed   held back by          days  up to kg
          east  no work that day         2   500.000
          east  its own recovery         1   110.000
          east  the day's capacity       1   110.000
          west  no work that day         2   320.000
          west  the recovery of east     1   310.000
          west  the day's capacity       1   310.000

          """,
      }
  })
}

test "only the requested dates count as working days, with --csv too" with scenarios {
  with_shore(uneven_pair, () => {
    write_days("2027-03-04,9999-12-31,99\n2027-03-03,2027-03-03,0\n0000-01-01,2027-03-02,600")
    asked = "--target 2000 --from 2027-03-02 --through 2027-03-05 --csv"
    printed = run_command("plan shore --days days --min-cut 100 {asked}")
    expect printed.stdout == "date,bed,kg\n2027-03-02,east,510.000\n"
    expect printed.stderr.lines()[1] == "Full working days: 3 of 3."
    expect run_command("plan shore --days days {asked}").stderr.lines()[1]
      == "Full working days: 0 of 3."
  })
}

test "working days with only a header leave no day to work" with scenarios {
  with_shore(uneven_pair, () => {
    write_file("days", "from,through,kg\n")
    expect run_command("plan shore --days days --target 100 --through 2027-03-01")
      == CommandResult {
        exit_code: 1,
        stdout: """
          date  bed  kg

          Short by 100.000 kg: 0.000 of 100.000 kg by 2027-03-01, in 0 cuts.
          Full working days: 0 of 0.

          bed   held back by      days  up to kg
          east  no work that day     1   500.000
          west  no work that day     1   300.000

          """,
      }
  })
}

test "plan spreads a large target over three spells of work" with scenarios {
  beds = List.filled_by(20, at => """
    \{"name": "b{at}", "neighbors": [{if at > 0 { "\"b{at - 1}\"" } else { "" }}], "biomass": 1000,
     "floor": 500, "recovery_days": 10, "curve": "k"}
    """)

  row = "{even_pair.cut_text(`"beds"`).0} \"beds\": [{beds.join(", ")}]}"
  with_shore(row, () => {
    write_days("2027-03-01,2027-03-05,1000\n2027-03-15,2027-03-19,1000\n2027-03-29,2027-04-02,1000")
    _ = workable_plan("--days days --min-cut 200", "--target 12000 --through 2027-04-02")
  })
}

test "plan has no cuts while the beds or the target have less than the smallest cut"
    with scenarios {
  with_shore(uneven_pair, () => {
    expect run_command("plan shore --min-cut 520 --target 1000 --through 2027-03-02")
      == CommandResult {
        exit_code: 1,
        stdout: """
          date  bed  kg

          Short by 1000.000 kg: 0.000 of 1000.000 kg by 2027-03-02, in 0 cuts.

          bed   held back by      days  up to kg
          east  the smallest cut     2   510.000
          west  the smallest cut     2   310.000

          """,
      }

    expect run_command("plan shore --min-cut 520 --target 1000 --through 2027-03-03 --csv").stdout
      == "date,bed,kg\n2027-03-03,east,520.000\n"
    expect run_command("plan shore --min-cut 100 --target 99.999 --through 2027-03-01")
      == CommandResult {
        exit_code: 1,
        stdout: """
          date  bed  kg

          Short by 99.999 kg: 0.000 of 99.999 kg by 2027-03-01, in 0 cuts.

          bed   held back by      days  up to kg
          east  the smallest cut     1   500.000
          west  the smallest cut     1   300.000

          """,
      }
  })
}

test "plan shares the target between two cuts, so that neither is too small" with scenarios {
  with_shore(separate_pair, () => {
    expect workable_plan("--min-cut 100", "--target 550 --through 2027-03-01")
      == ["2027-03-01,east,450.000", "2027-03-01,west,100.000"]
  })
}

test "a made cut closes working days, and isn't held to the crew's limits" with scenarios {
  with_shore(uneven_pair, () => {
    write_cuts("made", "2027-03-05,east,400")
    write_days("2027-03-10,2027-03-16,450")
    options = "--made made --days days --min-cut 450"
    expect workable_plan(options, "--target 450 --through 2027-03-16")
      == ["2027-03-16,west,450.000"]
  })
}

test "check allows a day's whole capacity and the smallest cut, but no more" with scenarios {
  with_shore(separate_pair, () => {
    expect check_for_crew("2027-03-01,east,500\n2027-03-01,west,100")
      == approval("600.000 kg, in 2 cuts")
    expect check_for_crew("2027-03-01,east,500\n2027-03-01,west,100.001") == CommandResult {
      exit_code: 1,
      stdout: """
        The plan is safe, but can't be worked.

        date        bed        kg  problem
        2027-03-01  east  500.000  the day's cuts take 600.001 kg, over its capacity of 600.000 kg
        2027-03-01  west  100.001  the day's cuts take 600.001 kg, over its capacity of 600.000 kg

        """,
    }
  })
}

test "check only calls a plan safe if the crew's limits are its only problems" with scenarios {
  with_shore(separate_pair, () => {
    expect check_for_crew("2027-03-03,west,99.999") == CommandResult {
      exit_code: 1,
      stdout: """
        The plan is safe, but can't be worked.

        date        bed       kg  problem
        2027-03-03  west  99.999  not a working day
        2027-03-03  west  99.999  under the smallest cut of 100.000 kg

        """,
    }

    expect check_for_crew("2027-03-03,east,600") == CommandResult {
      exit_code: 1,
      stdout: """
        The plan isn't safe.

        date        bed        kg  problem
        2027-03-03  east  600.000  leaves 420.000 kg, below the floor of 500.000 kg
        2027-03-03  east  600.000  not a working day

        """,
    }
  })
}

test "check takes either of the crew's limits alone" with scenarios {
  with_shore(uneven_pair, () => {
    write_days("2027-03-01,2027-03-02,600")
    write_cuts("plan", "2027-03-03,west,0")
    expect has_one_problem(run_command("check shore plan --days days"), "not a working day")
    too_small = run_command("check shore plan --min-cut 0.001")
    expect has_one_problem(too_small, "under the smallest cut of 0.001 kg")
  })
}

test "working days that overlap, run backward or can't be read are refused" with scenarios {
  command = each(Run.plan, Run.check).command
  (rows, message) = each(
    ("2027-03-01,2027-03-05,9\n2027-03-05,2027-03-09,9", "two rows share the day 2027-03-05"),
    ("2027-03-05,2027-03-04,9", "the row from 2027-03-05 ends earlier, on 2027-03-04"),
    ("2027-03-05,2027-03-05,lots", "kg: must be a number with at most 3 decimal places, on line 2"),
  )

  with_shore(uneven_pair, () => {
    write_days(rows)
    write_cuts("plan", "2027-03-01,east,100")
    expect run_command("{command} --days days") == refusal("days: {message}")
    expect run_command("{command} --days missing") == refusal("missing: no such file or folder")
    expect run_command("{command} --min-cut=-1").exit_code == 2
  })
}
