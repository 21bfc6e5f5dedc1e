// What every command does with bad input, a repeated option or output that it loses.
import server/scenarios { CommandResult, run_command, start_command, write_file }
import ./main { Run, cove, refusal, resting_pair, with_shore, write_cuts, write_days }

fn given_twice(option: Str) -> CommandResult { refusal("{option} was given twice (see --help)") }

test "bad input exits with 2" with scenarios {
  with_shore(resting_pair, () => {
    write_file("typo", resting_pair.replace(`["b"]`, `["c"]`))
    expect run_command("plan typo --target 1 --through 2027-04-01")
      == refusal("typo: a lists c as a neighbor, which isn't a bed")
    expect run_command("plan missing --target 1 --through 2027-04-01")
      == refusal("missing: no such file or folder")
    expect run_command("plan shore --target 1 --from 2027-02-28 --through 2027-04-01")
      == refusal("the first day is earlier than the survey")
    expect run_command("project shore --through 2027-02-28")
      == refusal("the last day is earlier than the survey")
    write_cuts("plan", "2027-03-09,z,1")
    expect run_command("check shore plan")
      == refusal("the cut on 2027-03-09 is of z, which isn't a bed")
    expect run_command("plan shore --target=-1 --through 2027-04-01").exit_code == 2
  })
}

test "a plan that can't be read or judged is never called safe, or projected" with scenarios {
  (rows, message) = each(
    ("2027-04-01,a,lots", "plan: kg: must be a number with at most 3 decimal places, on line 2"),
    ("2027-02-28,a,1", "the cut of a on 2027-02-28 is earlier than the survey"),
    ("2027-04-01,a,1000000000000\n2027-05-01,a,1", "the cuts add up to more than a trillion kg"),
  )

  with_shore(resting_pair, () => {
    write_cuts("plan", "{rows}")
    expect run_command("check shore plan") == refusal(message)
    expect run_command("project shore --plan plan --through 2027-06-01") == refusal(message)
  })
}

test "a second file of made cuts is refused, wherever it's given" with scenarios {
  command = each(Run.all).command
  with_shore(cove, () => {
    write_cuts("tern", "2027-05-21,north-ledge,1491.619")
    write_cuts("gull", "2027-05-21,seal-rock,1558.335")
    write_cuts("plan", "2027-05-22,north-ledge,1400")
    expect run_command("{command} --made tern --made gull") == given_twice("--made")
    expect run_command("--made tern {command} --made gull") == given_twice("--made")
  })
}

test "two boats' cuts both count in one file, and a flag may be given twice" with scenarios {
  with_shore(cove, () => {
    write_cuts("made", "2027-05-21,north-ledge,1491.619\n2027-05-21,seal-rock,1558.335")
    planned = run_command("plan shore --made made --target 1400 --through 2027-05-22 --csv --csv")
    expect planned.exit_code == 1 and planned.stdout == "date,bed,kg\n"
  })
}

test "any option that takes a value is refused if it's given twice, even with the same value"
    with scenarios {
  (command, option, value) = each(
    ("plan shore --target 9 --through 2027-05-22", "--made", "made"),
    ("plan shore --target 9 --through 2027-05-22", "--days", "days"),
    ("plan shore --target 9 --through 2027-05-22", "--min-cut", "0"),
    ("plan shore --target 25 --through 2027-05-22", "--bag", "25"),
    ("plan shore --target 9 --through 2027-05-22", "--from", "2027-05-01"),
    ("plan shore --through 2027-05-22", "--target", "9"),
    ("plan shore --target 9", "--through", "2027-05-22"),
    ("check shore plan", "--days", "days"),
    ("check shore plan", "--min-cut", "5"),
    ("project shore --through 2027-05-22", "--plan", "plan"),
    ("project shore", "--through", "2027-05-22"),
  )

  with_shore(cove, () => {
    write_cuts("made", "2027-03-01,seal-rock,1")
    write_cuts("plan", "2027-05-22,north-ledge,9")
    write_days("2027-05-22,2027-05-22,100")
    expect run_command("{command} {option} {value}").exit_code == 0
    for again in ["{option} {value}", "{option}={value}"] {
      expect run_command("{command} {option} {value} {again}") == given_twice(option)
      expect run_command("{command} {option}={value} {again}") == given_twice(option)
    }
  })
}

test "output that's lost exits with 3" with scenarios {
  with_shore(resting_pair, () => {
    process = start_command("plan shore --target 1 --through 2027-04-01")
    process.close_output()
    expect process.wait_for_exit(1m) == 3
  })
}
