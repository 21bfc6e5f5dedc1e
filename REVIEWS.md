# Reviews

## 2027-01-06, at a0ff4bd (with `--bag`)
One bug, in the command. I found none in the planning of bags.

### Bug: a second `--made` silently drops the first, so an unsafe cut is proposed and passed
Split examples/made.csv in two, as if each boat kept its own log. Under the header `date,bed,kg`, a.csv has `2027-05-21,north-ledge,1491.619`, and b.csv has `2027-05-21,seal-rock,1558.335`.

    shorebeds plan examples/cove.json --made a.csv --made b.csv --target 1400 --through 2027-05-22 --csv > p.csv
    shorebeds check examples/cove.json p.csv --made a.csv --made b.csv

**The right answer** is to refuse the repeat with exit code 2, as a field or a column that's given twice is refused, or else to count both files, which leaves nothing to cut. SPEC.md says that no cut may take a bed below its floor, and rule 1 of NOTES.md counts "every cut already made". Nothing tells a user that only the last file counts.

**What it did:** `plan` proposed 1400.000 kg of north-ledge on 05-22, and `check` said "The plan is safe." Both exited with 0, and neither gave a warning. With `--made examples/made.csv`, `check` says that this cut leaves 108.489 kg against a floor of 1,500 kg, on the first of 60 days of recovery. `project` drops the first file too, even one that doesn't exist. A second `--days` or `--bag` also replaces the first.

### Known gaps, for the owner to decide
The program does as README.md or NOTES.md allows in each of these, but they could hurt a user.
1. **`bags` may disagree with `kg`, with no warning.** The crew counts bags, so that's the column that they're likely to change. On the example shore, `check` calls `2027-05-21,seal-rock,1550.000,100` safe, and `--made` accepts it. But 100 bags of 25 kg would leave 858.335 kg, against a floor of 1,800 kg.
2. **A file that's cut short in its last number is read as whole.** With made cuts that end in `2027-05-21,seal-rock,15` for 1558.335, `plan` for 4,000 kg on 07-21 alone proposes a cut that really leaves seal-rock 679.893 kg. The only sign is that the last line has no end, which CSV allows.
3. **The search can miss half of the harvest, even on two beds.** East and west are neighbors, each with 750 kg, a floor of 500 kg and no growth. East is listed first and has 10 recovery days, and west has 1. For 500 kg from 03-01 through 03-03, with or without `--bag 50`, `plan` is short by 250 kg. `check` passes 250 kg of west on 03-01 and 250 kg of east on 03-03. Also, on 5 of 12,000 drawn shores, all with working days, the planner missed a target equal to what it takes when asked for everything, at worst by 25%.
4. **A bed can die back below its floor after a cut.** On the example shore, a plan for all there is on 12-20 leaves seal-rock to sink to 1786.452 kg by 01-23, against a floor of 1,800 kg.
5. **A shortfall in bags may never name the floor.** On the shore of the ticket's case 2, `--bag 40` for 1,000 kg is short by 240 kg. It lists only `its own recovery` and `whole bags`, at 20 kg a bed, though the floors account for 200 kg. This bears on the open question in NOTES.md.

### What I tried
- 36,000 plans on 12,000 drawn shores, against a separate model, with and without bags, working days, a smallest cut and made cuts. They included steep curves, and weights from grams to the limit. All agreed on safety, the crew's limits, the column `bags`, no room for one more bag or cut, every limit's figures, the full days and the exit code. None panicked.
- 2,000 plans without a bag matched the build from before the ticket, byte for byte. 6,000 tiny shores were compared with a search over which day to cut each bed.
- Odd bed names from `plan --csv` back into `check` and `--made`, a plan piped into `check`, odd and broken CSV and JSON, odd bag weights, huge recovery periods, the calendar's end and a full disk.
- A year for 1,000 beds in six layouts, four runs at a time: 5 to 12 s with no options, 9 to 21 s with a bag, and 12 to 28 s with a bag and working days.
- I tried the library only through the command.

## 2027-01-06, at a48c17c (a second look)
The code is as it was for the review above, and its bug with `--made` is still there. I found one more, which is only about time.

### Bug: with a finely tabulated curve, a year for 1,000 beds takes well over a minute
A growth model could give a curve with a row for each day and a level every 40 kg. This script writes such a shore, of 229 KB, as `python3 shore.py 1 100`. With `92 4`, it writes the same curve in 4 rows of 5 levels.

    import datetime as d, json, sys
    step, top = map(int, sys.argv[1:])
    levels = [4000 * n // top for n in range(top + 1)]
    seasons = [{"on": str(d.date(2027, 1, 1) + d.timedelta(n))[5:], "growth": [5] * (top + 1)}
               for n in range(0, 365, step)]
    beds = [{"name": f"b{n}", "neighbors": [f"b{n - 1}"] if n % 10 else [], "curve": "c",
             "biomass": 900 + n * 37 % 2500, "floor": 1200, "recovery_days": 30 + n * 7 % 90}
            for n in range(1000)]
    curves = {"c": {"biomass": levels, "seasons": seasons}}
    print(json.dumps({"surveyed_on": "2027-03-01", "curves": curves, "beds": beds}))

Run `shorebeds plan shore.json --target 9000000 --through 2028-02-29`, with the options below. The one row of days.csv is `2027-03-01,2028-02-29,15000`.

**The right answer** is the plan, in seconds. The ticket says "A year for 1,000 beds should still take seconds." README.md says about 5, doubled for a bag and again for working days, whatever the curve's size.

**What it did,** one run at a time. Down each column, the output is the same, byte for byte.

| Rows × levels | No more options | `--bag 25` | `--bag 25 --days days.csv --min-cut 200` | Memory |
|-|-|-|-|-|
| 4 × 5 | 5 s | 8 s | 17 s | 17 MB |
| 53 × 41 (`7 40`) | 16 s | 22 s | 45 s | 42 MB |
| 365 × 101 | 30 s | 75 s | 85 s | 613 MB |

A seasonal curve of the largest size took 87 s, on another layout. `project` follows the script's largest shore through that year in 0.2 s.

### More known gaps, for the owner to decide
6. **Ditto marks in a spare column hide a cut, so an unsafe one is proposed and passed.** CSV allows a quoted cell to run over a line's end, and other columns are ignored. So this log, typed by hand, is read as two cuts, with no warning:

       date,bed,kg,boat
       2027-04-01,mill-cove,50,Tern
       2027-05-21,seal-rock,1558.335,"
       2027-05-21,north-ledge,1491.619,"

   With it as `--made` on the example shore, `plan` for 1,400 kg through 05-22 cuts north-ledge on 05-22, and `check` calls that safe. It really leaves 108.489 kg, against a floor of 1,500 kg, during the bed's recovery. `check` loses a row of a hand-made plan in the same way. A lone mark is refused.
7. **A plan can be short by less than the smallest cut, though one of its own cuts could take the rest.** NOTES.md says that the planner avoids such a shortfall "where it can", but README.md says that it may miss a way. If NOTES.md is meant strictly, this is a bug. On the example shore, work only on 08-01 (2,000 kg), 09-01 (1,000 kg) and 10-01 (400 kg), with `--min-cut 400`. `plan` for 3,100 kg through 10-31 is short by 123.298 kg. Raise its first cut, of seal-rock, from 1576.702 to 1,700 kg, and `check` passes it with the same options, at 3,100 kg. On 39 of 5,000 drawn calendars for that shore, raising one cut met a target that the planner had missed. That happens without a smallest cut too.
8. **Easing a request can lower the harvest.** This adds to gap 3. On 5,000 drawn shores of up to eight beds, one more working day lowered it in 7% of the cases, at worst by 40%. Thirty more days did in 6%, at worst by 26%. On one shore of two beds, a target of 1,725 kg got 1,000 kg, while one of 9,000 kg got 1742.333 kg in a single cut.
9. **A made cut that's listed twice is taken twice, with no warning.** With the rows of examples/made.csv pasted in again, `plan` for 9,000 kg through 10-31 gets 1799.167 kg, and not 3647.208 kg.

### What I tried
- The library, from a project that added it as a package: made cuts in two calls, a shore rebuilt from its beds or surveyed again, repeated cuts and neighbors, an empty projection, no working days, the largest bag and a plan written and read back. All were right.
- The drawn shores of gap 8, with three kinds of seaweed that peak in different seasons, changing one thing at a time: the order of the beds, a bed more, the whole shore twice, the dates, the crew's limits and the target. Also the example shore with every last day for three years, under ten sets of options. None panicked.
- 3,504 shores of one bed, with a target that one cut was known to meet. The planner met them all.
- About 50 odd files, with repeated curves and escaped field names, nulls, exponents, times in dates, two documents in one, thousands marks and CR line ends, and standard input given twice. Only the ditto marks lost a row.
- Times for 1,000 beds that are all neighbors (17 to 31 s), that need no recovery (up to 8 s) or are planned for ten years (23 s), for 10,000 beds (26 s), and for the example shore through 9999 (up to 21 s).
