# Notes

## Open questions about the spec
None.

## Rules that must always hold
1. No cut that's proposed, or that passes the check, takes a bed below its floor, counting every cut already made.
2. No such cut opens a bed while it or a neighbor is recovering, whether from a cut of the plan, a made cut or a `last_cut`.
3. No such cut is outside the working days, under the smallest cut, or on a day whose cuts take more than its capacity.
4. A plan made by hand passes the check if it keeps those three rules, and only then, whatever the made cuts broke.
5. A proposed plan cuts only on the dates that were asked for and never takes more than the target. What it takes and its shortfall add up to the target.
6. A shortfall always comes with the limits that held the plan back, and each of them really applied. Every bed has at least one, and so does every day on which a recovery period rules out cutting it.
7. A bed is never expected to grow more than its curve says.
8. No cut can be added to a proposed plan that's short, safely, within the crew's limits and the target, and in whole bags if a bag is given, either of an uncut bed or after a bed's last cut. So it has no cuts only if the target is 0, or no such plan could take anything.
9. With a bag given, every proposed cut is a whole number of bags, and that number times the bag's weight is exactly the cut's weight.
10. Every row of every file that's given is counted, or the run is refused.
11. A target is met whenever one of these would meet it exactly, within all of the rules: the short plan with one cut made heavier, or the plan for the same request with a target of a trillion kg, as it is or with one cut made lighter.

## Other rules
- Recovery runs for its full days after the day of the cut. A bed with 30 recovery days that's cut on 1 March recovers through 31 March, and its neighbors open on 1 April. So neighbors are never cut on the same day, even with 0 recovery days.
- A bed is closed during its own recovery, so it can't be cut twice on one day either.
- A neighbor that's listed one way counts both ways.
- The floor is tested at the cut, and doesn't guard against dieback. A bed that's cut to its floor in autumn may sink below it in winter.
- The search needn't find the best harvest, but may not get less than it does today, and a target that it meets today keeps its plan.
- A made cut is one from the day of the survey or later that the surveyed biomass doesn't show. It takes its weight and starts its recovery as a cut in any plan does, and each bed's `last_cut` still counts.
- Made cuts are facts, and aren't judged, or held to the crew's limits. They don't count toward the target, and are in no printed schedule, total or number of cuts. A shortfall's limits do reflect them.
- Every made cut comes before the plan. A first day or a plan's cut on or before the latest made cut's day is refused, and the message gives that day. A `plan` with no `--from` that ends by then is refused in the same way, but `project` may end on any day from the survey on.
- A made cut of an unknown bed, or before the survey, is refused.
- A bed's biomass is what stands on the day of the survey, after its `last_cut`, which can be on that day but no later.
- A bed may start below its floor. It can't be cut until it has grown above it.
- Below a curve's first level, growth tapers to nothing at 0 kg. Above its top level, a bed loses what the top level loses, and gains nothing.
- Dieback stops at 0 kg, even if the curve gives a greater loss.
- Times of year are spaced as in a leap year, so a date has the same growth in every year.
- A cut of 0 kg, made or in a hand-made plan, still opens the bed, and starts its recovery. The planner proposes none.
- A cut that breaks a rule still counts as made when the rest of its plan is judged.
- `project` follows a plan even if it's unsafe. A cut of more than the whole bed leaves 0 kg.
- A shore is refused if it has no beds, a repeated name, an unknown neighbor or curve, a bed that's its own neighbor, or a field that isn't known. Names are compared exactly.
- An option that takes a value can't be given twice, even with the same value. A flag such as `--csv` can.
- The column `bags` is found by that exact name, and isn't compared with `--bag` or with another file. A weight per bag needn't be whole grams. `62.0` is a whole number, a number of 2^63 or more isn't, and a cell of spaces isn't empty. Where rows disagree, the message blames those that differ from the commonest weight per bag, or from the earliest in a tie.
- A plan file's other columns are ignored. A field or a column that's given twice is refused, and so is a row with more cells than the header.
- A lone CR inside a quoted cell counts as a line's end. A bed's name is a cell under the header `bed` in a file of cuts, and the working days have none.
- On a day when a bed has nothing above its floor, only the floor is reported as its limit, working day or not. Otherwise a day that isn't a working day has only that limit. The day's capacity and the smallest cut count alongside each other and the recoveries. Whole bags count as the smallest cut does, but only on days when it doesn't. Having no time to recover is only reported for days with no other limit.
- A working day is full if the plan leaves none of its capacity, or less than the smallest cut. With a bag, it's also full if what's left is under the fewest bags that make a cut. So one whose whole capacity is under either is full with no cuts. Without working days, no day is ever full.
- A cut that capacity holds back still starts a full recovery.
- A plan that's short takes each bed's last cut down to the floor, unless none of that day's capacity is left. With a bag, no bed's last cut could take one more, within its floor, that day's capacity and the target.
- A target, a capacity or a smallest cut needn't be a whole number of bags, and none is bent to fit them. So a target of 410 kg in 25 kg bags is short by at least 10 kg, and a smallest cut of 110 kg takes five of them.
- A bag weighs more than 0 kg. Only proposed cuts are held to it, and not a plan made by hand or the made cuts.
- The planner never exceeds the target to make up a smallest cut. Where it can, it shares the weight between cuts, rather than fall short by less than one. "Where it can" means no more than rule 11, and sharing the target between the heaviest cuts of a plan for all there is.
- Rule 11 counts a cut that's lightened to nothing, which is left out of the plan. With a bag, it also holds for the whole bags within a target that isn't a whole number of them.
- A cut on a day that isn't a working day has that problem even at 0 kg, and isn't also over capacity. Every cut of a working day that's over has that problem, even one of 0 kg.
- Working days are read as a plan file is. Two rows that share a day are refused even if one has 0 kg, or the day is outside the plan. A file with only a header has no working days.
- No weight, and no plan's total, may be over a trillion kg. The made cuts have no total, so only each one's weight is limited.
