// The command `plan`: what it prints, and the targets that it has to meet.
import server/scenarios { CommandResult, run_command }
import ./main { cove, resting_pair, with_shore, workable_plan, write_days }

// Each pair is a month and a day in 2027, and that day's capacity.
fn write_single_days(days: [(Str, Int)]) {
  write_days(days.map(((on, kg)) => "2027-{on},2027-{on},{kg}").join("\n"))
}

test "plan prints the schedule" with scenarios {
  with_shore(resting_pair, () => {
    expect run_command("plan shore --target 80.5 --through 2027-03-09") == CommandResult {
      stdout: """
        date        bed      kg
        2027-03-06  a    80.500

        The target of 80.500 kg is met, in 1 cut.

        """,
    }
  })
}

test "plan reports a shortfall and its limits, and exits with 1" with scenarios {
  with_shore(resting_pair, () => {
    expect run_command("plan shore --target 200 --through 2027-03-06") == CommandResult {
      exit_code: 1,
      stdout: """
        date        bed       kg
        2027-03-06  a    105.000

        Short by 95.000 kg: 105.000 of 200.000 kg by 2027-03-06, in 1 cut.

        bed  held back by       days  up to kg
        a    the recovery of b     5   104.000
        a    its floor             1   400.000
        b    its own recovery      5    54.000
        b    the recovery of a     1    55.000

        """,
    }
  })
}

test "plan says when a bed had no time to recover" with scenarios {
  with_shore(resting_pair, () => {
    printed = run_command("plan shore --target 200 --through 2027-03-09").stdout
    expect printed.contains("\nb    no time to recover before a later cut     3    57.000\n")
  })
}

test "a season's plan for more than there is cuts each bed again once it has regrown"
    with scenarios {
  with_shore(cove, () => {
    planned = run_command("plan shore --target 9000 --through 2027-10-31")
    expect planned.exit_code == 1
    expect planned.stdout.starts_with("""
      date        bed                kg
      2027-03-28  seal-rock    1353.467
      2027-03-28  north-ledge  1193.934
      2027-05-28  mill-cove     717.177
      2027-07-13  north-ledge   964.716
      2027-07-13  seal-rock     908.428
      2027-09-12  mill-cove     923.301
      2027-10-28  north-ledge   641.234
      2027-10-28  seal-rock     616.170

      Short by 1681.573 kg: 7318.427 of 9000.000 kg by 2027-10-31, in 8 cuts.
      """)
  })
}

test "plan --csv prints nothing but the plan on standard output" with scenarios {
  with_shore(resting_pair, () => {
    expect run_command("plan shore --target 9 --from 2027-04-01 --through 2027-05-01 --csv")
      == CommandResult {
        stdout: "date,bed,kg\n2027-04-01,a,9.000\n",
        stderr: "The target of 9.000 kg is met, in 1 cut.\n",
      }
  })
}

test "plan --csv reports a shortfall on standard error, and exits with 1" with scenarios {
  with_shore(resting_pair, () => {
    expect run_command("plan shore --target 200 --through 2027-03-01 --csv") == CommandResult {
      exit_code: 1,
      stdout: "date,bed,kg\n",
      stderr: """
        Short by 200.000 kg: 0.000 of 200.000 kg by 2027-03-01, in 0 cuts.

        bed  held back by       days  up to kg
        a    the recovery of b     1   100.000
        b    its own recovery      1    50.000

        """,
    }
  })
}

test "plan meets a target in bags that it reaches when it's asked for more" with scenarios {
  target = each(2750, 2700)
  with_shore(cove, () => {
    write_single_days([("05-01", 400), ("08-01", 400), ("08-15", 2000), ("09-15", 500)])
    _ = workable_plan("--days days", "--bag 25 --target {target} --through 2027-10-31")
  })
}

test "plan takes every whole bag of a target that it only reaches when it's asked for more"
    with scenarios {
  with_shore(cove, () => {
    write_single_days([("05-01", 400), ("08-01", 400), ("08-15", 2000), ("09-15", 500)])
    planned = run_command("plan shore --days days --bag 25 --target 2760 --through 2027-10-31")
    expect planned.exit_code == 1
    expect planned.stdout.starts_with("""
      date        bed                kg  bags
      2027-05-01  mill-cove     400.000    16
      2027-08-15  north-ledge  1850.000    74
      2027-09-15  seal-rock     500.000    20

      Short by 10.000 kg: 2750.000 of 2760.000 kg by 2027-10-31, in 3 cuts.
      Full working days: 2 of 4.
      """)
    expect planned.stdout.lines().filter(line => line.contains("whole bags")) == [
      "north-ledge  whole bags                      4  1829.238",
      "mill-cove    whole bags                      4  1239.476",
      "seal-rock    whole bags                      4  1798.308",
    ]
  })
}

test "plan meets a target that's just under what it gets when it's asked for all" with scenarios {
  with_shore(cove, () => {
    write_single_days([("05-01", 1500), ("07-01", 500), ("08-15", 1500), ("10-15", 2000)])
    _ = workable_plan("--days days", "--target 5100 --through 2027-10-31")
  })
}

test "plan isn't short by what its own first cut could take" with scenarios {
  with_shore(cove, () => {
    write_single_days([("08-01", 2000), ("09-01", 1000), ("10-01", 400)])
    _ = workable_plan("--days days --min-cut 400", "--target 3100 --through 2027-10-31")
  })
}
