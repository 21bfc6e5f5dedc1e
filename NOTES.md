# Notes

## Open questions about the spec
None.

## Rules that must always hold
1. No cut that's proposed, or that passes the check, takes a bed below its floor, counting every cut already made.
2. No such cut opens a bed while it or a neighbor is recovering, whether from a cut of the plan, a made cut or a `last_cut`.
3. No such cut is outside the working days, under the smallest cut, or on a day whose cuts take more than its capacity.
4. A plan made by hand passes the check if it keeps those three rules, and only then, whatever the made cuts broke.
5. A proposed plan cuts only on the dates that were asked for and never takes more than the target. What it takes and its shortfall add up to the target.
6. A shortfall always comes with the limits that held the plan back, and each of them really applied. Every bed has at least one, and so does every day on which a recovery period rules out cutting it.
7. A bed is never expected to grow more than its curve says.
8. No cut can be added to a proposed plan that's short, safely, within the crew's limits and the target, and in whole bags if a bag is given, either of an uncut bed or after a bed's last cut. So it has no cuts only if the target is 0, or no such plan could take anything.
9. With a bag given, every proposed cut is a whole number of bags, and that number times the bag's weight is exactly the cut's weight.
10. Every row of every file that's given is counted, or the run is refused.
11. A target is met whenever one of these would meet it exactly, within all of the rules: the short plan with one cut made heavier, or the plan for the same request with a target of a trillion kg, as it is or with one cut made lighter. A cut that's lightened to nothing counts, and is left out of the plan. With a bag, this also holds for the whole bags within a target that isn't a whole number of them.

## Other rules
### The shore and its growth
- A bed's biomass is what stands after its `last_cut`, which can be on the day of the survey. A bed may start below its floor, and can't be cut until it has grown above it.
- A shore is refused if it has an unknown curve, or a field that isn't known or is given twice. Names are compared exactly.
- Above a curve's top level, a bed loses what the top level loses, and gains nothing.
- Times of year are spaced as in a leap year, so a date has the same growth in every year.

### Cuts
- Recovery runs from the day of the cut, and for its full days after that. A bed with 30 recovery days that's cut on 1 March recovers through 31 March, and it and its neighbors open on 1 April. So even with 0 recovery days, no bed is cut twice on one day, or on the same day as a neighbor.
- Every cut takes its weight and starts a full recovery, even if it's of 0 kg, a day's capacity held it back or it breaks a rule. A cut of more than the whole bed leaves 0 kg.
- Made cuts are those that the surveyed biomass doesn't show, from the day of the survey on. They aren't held to the crew's limits, and are in no printed schedule, total or number of cuts, though a shortfall's limits reflect them. When a plan isn't after the latest of them, the refusal gives that cut's day. That goes for a first day, for a plan's cut, and for the last day of a `plan` with no `--from`, but `project` may end on any day from the survey on.
- No weight, and no plan's total, may be over a trillion kg. The made cuts have no total, so only each one's weight is limited.

### The crew and its bags
- The check finds a cut on a day that isn't a working day at fault even at 0 kg, and doesn't also call it over capacity. On a working day that's over, every cut has that problem, even one of 0 kg.
- A working day whose whole capacity is too little for a cut is full with no cuts. Without working days, no day is ever full.
- A target, a capacity or a smallest cut needn't be a whole number of bags, and none is bent to fit them. So a smallest cut of 110 kg takes five bags of 25 kg, and a day with less than those five left is full.

### The planner
- A change to the planner may not lower a harvest, or alter the plan for a target that was met. Both are measured against the planner at commit a69d8b4, of 2027-01-07. src/harvests.tests, test/large.sh and test/curves.sh record the least that it takes from their shores.
- The planner never exceeds the target to make up a smallest cut. To avoid falling short by less than one, it has to do no more than rule 11 says, and share the target between the heaviest cuts of a plan for all there is.
- Among a shortfall's limits, the day's capacity and the smallest cut count alongside each other and the recoveries. Whole bags count as the smallest cut does, but only on days when it doesn't. Having no time to recover only counts on days with no other limit.

### Files and options
- A second use of an option that takes a value is refused even if the value is the same. A flag such as `--csv` can be given twice.
- In a CSV file, other columns are ignored. A column that's given twice is refused, and so is a row with more cells than the header.
- A lone CR inside a quoted cell counts as a line's end. A bed's name is a cell under the header `bed` in a file of cuts, and the working days have none.
- Of several mistakes in a file of cuts, one in its quotes or line ends is reported first, then one in its header or its rows, and last those in the column `bags`.
- The column `bags` is found by that exact name, and isn't compared with `--bag` or with another file. A weight per bag needn't be whole grams. `62.0` is a whole number, a number of 2^63 or more isn't, and a cell of spaces isn't empty. Where rows disagree, the message blames those that differ from the commonest weight per bag, or from the earliest in a tie.
- Two rows of working days that share a day are refused even if one has 0 kg, or the day is outside the plan. A file with only a header has no working days.
