// How the commands read CSV: quoted cells, the column `bags`, and which mistake is reported.
import server/scenarios { CommandResult, run_command, write_file }
import ./main { Run, approval, cove, refusal, with_shore, write_cuts }

fn runs_over(file: Str, line: Int) -> CommandResult {
  refusal("{file}: a quoted cell runs over the end of line {line}, as only a bed's name may")
}

fn write_bags(first_bags: Str, last_row: Str = "975,39") {
  write_file(
    "plan",
    """
      date,bed,kg,bags
      2027-05-21,seal-rock,1550,{first_bags}
      2027-05-21,north-ledge,1475,59
      2027-07-21,mill-cove,{last_row}
      """,
  )
}

test "ditto marks that would hide a cut are refused, with their first line" with scenarios {
  command = each(Run.all).reading_plan()
  with_shore(cove, () => {
    write_file(
      "plan",
      """
        date,bed,kg,boat
        2027-04-01,mill-cove,50,Tern
        2027-05-21,seal-rock,1558.335,"
        2027-05-21,north-ledge,1491.619,"
        """,
    )
    expect run_command(command) == runs_over("plan", 3)
    write_file("plan", "date,bed,kg,\"\n2027-05-21,seal-rock,9558.335,\"\n")
    expect run_command(command) == runs_over("plan", 1)
  })
}

test "ditto marks in place of a bed's name are an unknown bed" with scenarios {
  command = each(Run.all).reading_plan()
  with_shore(cove, () => {
    write_cuts("plan", "2027-03-01,seal-rock,1\n2027-05-21,\",1\n2027-07-21,\",1")
    refused = run_command(command)
    expect refused.exit_code == 2 and refused.stderr.contains("which isn't a bed")
  })
}

test "ditto marks that would hide working days are refused" with scenarios {
  command = each(Run.plan, Run.check).command
  with_shore(cove, () => {
    write_cuts("plan", "2027-05-21,seal-rock,800")
    write_file(
      "days",
      """
        from,through,kg,boat
        2027-05-18,2027-05-21,800,"
        2027-07-16,2027-07-19,1000,"
        """,
    )
    expect run_command("{command} --days days") == runs_over("days", 2)
  })
}

test "a quoted cell is read within a line, and a bed's name over several" with scenarios {
  with_shore(cove, () => {
    write_file(
      "plan",
      [
        "date,bed,kg,boat",
        `2027-05-21,seal-rock,1558.335,"Tern, ""the old one"""`,
        "2027-05-21,north-ledge,1491.619,Tern",
      ].join("\n"),
    )
    expect run_command("check shore plan") == approval("3049.954 kg, in 2 cuts")

    write_file("renamed", cove.replace("seal-rock", `seal\nrock`))
    planned = run_command("plan renamed --target 4000 --through 2027-10-31 --csv").stdout
    expect planned.contains("\"seal\nrock\"")
    write_file("plan", planned)
    expect run_command("check renamed plan") == approval("4000.000 kg, in 3 cuts")
  })
}

test "bags that contradict the weights, or aren't a whole number, are refused" with scenarios {
  command = each(Run.all).reading_plan()
  (bags, message) = each(
    ("100", "must give the same weight per bag as line 3"),
    ("62.5", "must be empty or a whole number"),
    ("-62", "must be empty or a whole number"),
    ("many", "must be empty or a whole number"),
    ("0", "must be 0 exactly when kg is 0"),
  )

  with_shore(cove, () => {
    write_bags(bags)
    expect run_command(command) == refusal("plan: bags: {message}, on line 2")
  })
}

test "bags may agree with the weights, be left empty, or be on just one row" with scenarios {
  with_shore(cove, () => {
    write_bags("62")
    expect run_command("check shore plan") == approval("4000.000 kg, in 3 cuts")
    write_bags("62", "900.5,")
    expect run_command("check shore plan") == approval("3925.500 kg, in 3 cuts")
    write_bags("62", "0,0")
    expect run_command("check shore plan") == approval("3025.000 kg, in 3 cuts")
    write_file("plan", "date,bed,kg,bags\n2027-05-21,seal-rock,1550,100\n")
    expect run_command("check shore plan") == approval("1550.000 kg, in 1 cut")
  })
}

test "bags are read after a byte-order mark and before CR LF, up to the largest whole number"
    with scenarios {
  safe = approval("1550.000 kg, in 1 cut")
  not_whole = refusal("plan: bags: must be empty or a whole number, on line 2")
  (bags, answer) = each(
    ("62", safe),
    ("9223372036854775807", safe),
    ("9223372036854775808", not_whole),
    (" ", not_whole),
  )

  with_shore(cove, () => {
    write_file("plan", "\u{feff}date,bed,kg,bags\r\n2027-05-21,seal-rock,1550,{bags}\r\n")
    expect run_command("check shore plan") == answer
  })
}

test "a mistake in the quotes is reported before one in a row, and one in the bags comes last"
    with scenarios {
  with_shore(cove, () => {
    var cuts = """
      date,bed,kg,bags,boat
      2027-04-01,seal-rock,50,many,Tern
      2027-05-21,north-ledge,lots,2,Tern
      2027-07-21,mill-cove,50,2,"
      2027-09-21,seal-rock,50,2,"
      """

    for (answer, mistake, correction) in [
      (runs_over("plan", 4), `"`, "Tern"),
      (
        refusal("plan: kg: must be a number with at most 3 decimal places, on line 3"),
        "lots",
        "50",
      ),
      (refusal("plan: bags: must be empty or a whole number, on line 2"), "many", "2"),
    ] {
      write_file("plan", cuts)
      expect run_command("check shore plan") == answer
      cuts = cuts.replace(mistake, correction)
    }

    write_file("plan", cuts)
    expect run_command("check shore plan") == approval("200.000 kg, in 4 cuts")
  })
}
