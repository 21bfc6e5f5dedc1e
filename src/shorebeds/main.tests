// These tests run the real main on a simulated machine.
import server/scenarios { CommandResult, run_command, start_command, write_file }

// Each bed has some to spare and grows 1 kg a day, and b is recovering through 5 March.
const shore_json = """
  \{
    "surveyed_on": "2027-03-01",
    "curves": \{"wrack": \{"biomass": [0, 1000], "seasons": [\{"on": "01-01", "growth": [1, 1]}]}},
    "beds": [
      \{"name": "a", "neighbors": ["b"], "biomass": 500, "floor": 400, "recovery_days": 10,
       "curve": "wrack"},
      \{"name": "b", "neighbors": [], "biomass": 450, "floor": 400, "recovery_days": 10,
       "curve": "wrack", "last_cut": "2027-02-23"}
    ]
  }
  """

fn with_tool(scene: fn()) {
  scenarios.run(main, autostart: false, files: [("shore", shore_json)], scene)
}

fn refusal(message: Str) -> CommandResult {
  CommandResult { exit_code: 2, stderr: "shorebeds: {message}\n" }
}

test "plan prints the schedule" with scenarios {
  with_tool(() => {
    expect run_command("plan shore --target 80.5 --through 2027-03-09") == CommandResult {
      stdout: """
        date        bed      kg
        2027-03-06  a    80.500

        The target of 80.500 kg is met, in 1 cut.

        """,
    }
  })
}

test "plan reports a shortfall and its limits, and exits with 1" with scenarios {
  with_tool(() => {
    expect run_command("plan shore --target 200 --through 2027-03-06") == CommandResult {
      exit_code: 1,
      stdout: """
        date        bed       kg
        2027-03-06  a    105.000

        Short by 95.000 kg: 105.000 of 200.000 kg by 2027-03-06, in 1 cut.

        bed  held back by       days  up to kg
        a    the recovery of b     5   104.000
        a    its floor             1   400.000
        b    its own recovery      5    54.000
        b    the recovery of a     1    55.000

        """,
    }
  })
}

test "plan says when a bed had no time to recover" with scenarios {
  with_tool(() => {
    printed = run_command("plan shore --target 200 --through 2027-03-09").stdout
    expect printed.contains("\nb    no time to recover before a later cut     3    57.000\n")
  })
}

test "plan --csv prints nothing but the plan on standard output" with scenarios {
  with_tool(() => {
    expect run_command("plan shore --target 9 --from 2027-04-01 --through 2027-05-01 --csv")
      == CommandResult {
        stdout: "date,bed,kg\n2027-04-01,a,9.000\n",
        stderr: "The target of 9.000 kg is met, in 1 cut.\n",
      }
  })
}

test "plan --csv reports a shortfall on standard error, and exits with 1" with scenarios {
  with_tool(() => {
    expect run_command("plan shore --target 200 --through 2027-03-01 --csv") == CommandResult {
      exit_code: 1,
      stdout: "date,bed,kg\n",
      stderr: """
        Short by 200.000 kg: 0.000 of 200.000 kg by 2027-03-01, in 0 cuts.

        bed  held back by       days  up to kg
        a    the recovery of b     1   100.000
        b    its own recovery      1    50.000

        """,
    }
  })
}

test "check passes a plan that the planner printed" with scenarios {
  with_tool(() => {
    write_file("plan", run_command("plan shore --target 150 --through 2027-03-31 --csv").stdout)
    expect run_command("check shore plan")
      == CommandResult { stdout: "The plan is safe. It takes 150.000 kg, in 2 cuts.\n" }
  })
}

test "check lists each breach, and exits with 1" with scenarios {
  with_tool(() => {
    write_file("plan", "date,bed,kg\n2027-03-05,a,105\n2027-04-01,b,500\n")
    expect run_command("check shore plan") == CommandResult {
      exit_code: 1,
      stdout: """
        The plan isn't safe.

        date        bed       kg  problem
        2027-03-05  a    105.000  leaves 399.000 kg, below the floor of 400.000 kg
        2027-03-05  a    105.000  b is recovering for 10 days after its cut on 2027-02-23
        2027-04-01  b    500.000  asks for 19.000 kg more than the whole bed

        """,
    }
  })
}

test "project prints each morning's biomass" with scenarios {
  with_tool(() => {
    write_file("plan", "date,bed,kg\n2027-03-01,a,50\n")
    expect run_command("project shore --through 2027-03-02 --plan plan") == CommandResult {
      stdout: "date,a,b\n2027-03-01,500.000,450.000\n2027-03-02,451.000,451.000\n",
    }

    expect run_command("project shore --through 2027-03-02").stdout.ends_with("501.000,451.000\n")
  })
}

test "bad input exits with 2" with scenarios {
  with_tool(() => {
    write_file("typo", shore_json.replace(`["b"]`, `["c"]`))
    expect run_command("plan typo --target 1 --through 2027-04-01")
      == refusal("typo: a lists c as a neighbor, which isn't a bed")
    expect run_command("plan missing --target 1 --through 2027-04-01")
      == refusal("missing: no such file or folder")
    expect run_command("plan shore --target 1 --from 2027-02-28 --through 2027-04-01")
      == refusal("the first day is earlier than the survey")
    expect run_command("project shore --through 2027-02-28")
      == refusal("the last day is earlier than the survey")
    write_file("plan", "date,bed,kg\n2027-03-09,z,1\n")
    expect run_command("check shore plan")
      == refusal("the cut on 2027-03-09 is of z, which isn't a bed")
    expect run_command("plan shore --target=-1 --through 2027-04-01").exit_code == 2
  })
}

test "a plan that can't be read or judged is never called safe, or projected" with scenarios {
  (rows, message) = each(
    ("2027-04-01,a,lots", "plan: kg: must be a number with at most 3 decimal places, on line 2"),
    ("2027-02-28,a,1", "the cut of a on 2027-02-28 is earlier than the survey"),
    ("2027-04-01,a,1000000000000\n2027-05-01,a,1", "the cuts add up to more than a trillion kg"),
  )

  with_tool(() => {
    write_file("plan", "date,bed,kg\n{rows}\n")
    expect run_command("check shore plan") == refusal(message)
    expect run_command("project shore --plan plan --through 2027-06-01") == refusal(message)
  })
}

test "output that's lost exits with 3" with scenarios {
  with_tool(() => {
    process = start_command("plan shore --target 1 --through 2027-04-01")
    process.close_output()
    expect process.wait_for_exit(1m) == 3
  })
}
