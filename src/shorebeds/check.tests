// The command `check`.
import server/scenarios { CommandResult, run_command, write_file }
import ./main { approval, resting_pair, with_shore, write_cuts }

test "check passes a plan that the planner printed" with scenarios {
  with_shore(resting_pair, () => {
    write_file("plan", run_command("plan shore --target 150 --through 2027-03-31 --csv").stdout)
    expect run_command("check shore plan") == approval("150.000 kg, in 2 cuts")
  })
}

test "check lists each breach, and exits with 1" with scenarios {
  with_shore(resting_pair, () => {
    write_cuts("plan", "2027-03-05,a,105\n2027-04-01,b,500")
    expect run_command("check shore plan") == CommandResult {
      exit_code: 1,
      stdout: """
        The plan isn't safe.

        date        bed       kg  problem
        2027-03-05  a    105.000  leaves 399.000 kg, below the floor of 400.000 kg
        2027-03-05  a    105.000  b is recovering for 10 days after its cut on 2027-02-23
        2027-04-01  b    500.000  asks for 19.000 kg more than the whole bed

        """,
    }
  })
}
