// The command `project`.
import server/scenarios { CommandResult, run_command, write_file }
import ./main { approval, cove, resting_pair, with_shore, write_cuts }

test "project prints each morning's biomass" with scenarios {
  with_shore(resting_pair, () => {
    write_cuts("plan", "2027-03-01,a,50")
    expect run_command("project shore --through 2027-03-02 --plan plan") == CommandResult {
      stdout: "date,a,b\n2027-03-01,500.000,450.000\n2027-03-02,451.000,451.000\n",
    }

    expect run_command("project shore --through 2027-03-02").stdout.ends_with("501.000,451.000\n")
  })
}

test "a name that looks like a formula is marked in a projection, and left as it is in a plan"
    with scenarios {
  with_shore(cove.replace("seal-rock", "=seal"), () => {
    expect run_command("project shore --through 2027-03-01").stdout.lines()[0]
      == `date,north-ledge,mill-cove,"'=seal"`

    planned = run_command("plan shore --target 4000 --through 2027-10-31 --csv").stdout
    expect planned.contains("\n2027-05-21,=seal,1558.335\n")
    write_file("plan", planned)
    expect run_command("check shore plan") == approval("4000.000 kg, in 3 cuts")
  })
}
