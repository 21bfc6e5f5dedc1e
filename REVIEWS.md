# Reviews

## 2027-01-06, at a0ff4bd (with `--bag`)
One bug, in the command. I found none in the planning of bags.

### Bug: a second `--made` silently drops the first, so an unsafe cut is proposed and passed
Split examples/made.csv in two, as if each boat kept its own log. Under the header `date,bed,kg`, a.csv has `2027-05-21,north-ledge,1491.619`, and b.csv has `2027-05-21,seal-rock,1558.335`.

    shorebeds plan examples/cove.json --made a.csv --made b.csv --target 1400 --through 2027-05-22 --csv > p.csv
    shorebeds check examples/cove.json p.csv --made a.csv --made b.csv

**The right answer** is to refuse the repeat with exit code 2, as a field or a column that's given twice is refused, or else to count both files, which leaves nothing to cut. SPEC.md says that no cut may take a bed below its floor, and rule 1 of NOTES.md counts "every cut already made". Nothing tells a user that only the last file counts.

**What it did:** `plan` proposed 1400.000 kg of north-ledge on 05-22, and `check` said "The plan is safe." Both exited with 0, and neither gave a warning. With `--made examples/made.csv`, `check` says that this cut leaves 108.489 kg against a floor of 1,500 kg, on the first of 60 days of recovery. `project` drops the first file too, even one that doesn't exist. A second `--days` or `--bag` also replaces the first.

### Known gaps, for the owner to decide
The program does as README.md or NOTES.md allows in each of these, but they could hurt a user.
1. **`bags` may disagree with `kg`, with no warning.** The crew counts bags, so that's the column that they're likely to change. On the example shore, `check` calls `2027-05-21,seal-rock,1550.000,100` safe, and `--made` accepts it. But 100 bags of 25 kg would leave 858.335 kg, against a floor of 1,800 kg.
2. **A file that's cut short in its last number is read as whole.** With made cuts that end in `2027-05-21,seal-rock,15` for 1558.335, `plan` for 4,000 kg on 07-21 alone proposes a cut that really leaves seal-rock 679.893 kg. The only sign is that the last line has no end, which CSV allows.
3. **The search can miss half of the harvest, even on two beds.** East and west are neighbors, each with 750 kg, a floor of 500 kg and no growth. East is listed first and has 10 recovery days, and west has 1. For 500 kg from 03-01 through 03-03, with or without `--bag 50`, `plan` is short by 250 kg. `check` passes 250 kg of west on 03-01 and 250 kg of east on 03-03. Also, on 5 of 12,000 drawn shores, all with working days, the planner missed a target equal to what it takes when asked for everything, at worst by 25%.
4. **A bed can die back below its floor after a cut.** On the example shore, a plan for all there is on 12-20 leaves seal-rock to sink to 1786.452 kg by 01-23, against a floor of 1,800 kg.
5. **A shortfall in bags may never name the floor.** On the shore of the ticket's case 2, `--bag 40` for 1,000 kg is short by 240 kg. It lists only `its own recovery` and `whole bags`, at 20 kg a bed, though the floors account for 200 kg. This bears on the open question in NOTES.md.

### What I tried
- 36,000 plans on 12,000 drawn shores, against a separate model, with and without bags, working days, a smallest cut and made cuts. They included steep curves, and weights from grams to the limit. All agreed on safety, the crew's limits, the column `bags`, no room for one more bag or cut, every limit's figures, the full days and the exit code. None panicked.
- 2,000 plans without a bag matched the build from before the ticket, byte for byte. 6,000 tiny shores were compared with a search over which day to cut each bed.
- Odd bed names from `plan --csv` back into `check` and `--made`, a plan piped into `check`, odd and broken CSV and JSON, odd bag weights, huge recovery periods, the calendar's end and a full disk.
- A year for 1,000 beds in six layouts, four runs at a time: 5 to 12 s with no options, 9 to 21 s with a bag, and 12 to 28 s with a bag and working days.
- I tried the library only through the command.
