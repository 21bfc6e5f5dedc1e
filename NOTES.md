# Notes

## Open questions about the spec
- **When does a recovery period end?** The day of the cut isn't counted, which is the safer reading. A bed with 30 recovery days that's cut on 1 March recovers through 31 March, and its neighbors open on 1 April. So neighbors are never cut on the same day, even with 0 recovery days.
- **May a bed be cut during its own recovery?** The spec only speaks of adjacent beds. It's refused, and so is a second cut of a bed on one day.
- **What if only one of two beds lists the other?** They're neighbors both ways.
- **Does the floor also guard against dieback after a cut?** No, it's tested at the cut. A bed that's cut to its floor in autumn may be projected to sink below it in winter, and can't be cut again until it's back above it. A cooperative that wants a margin has to raise the floor. The alternative is to refuse a cut if the bed would sink below its floor while it recovers.
- **What about a cut made after the survey, but before the plan begins?** A `last_cut` that's later than the survey is refused, since the weight that it took isn't known. So replanning in mid-season needs a shore with that day's weights, which `project` can estimate. The alternative is to give `plan` the cuts that were already made.
- **Is there a smallest cut that's worth making?** There's none, so the planner may open a bed for a few grams, which closes its neighbors for its whole recovery. The alternative is a least weight in the request.
- **How near the best possible harvest does the planner have to get?** The spec leaves the strategy open. Where neighbors' recovery periods differ widely, it may get only about two thirds of what another safe plan would. The alternative is a slower search that moves single cuts.

## Rules that must always hold
1. No cut takes a bed below its floor.
2. No bed is opened while it or a neighbor is recovering, even from a cut made before the plan began.
3. A plan made by hand passes the check if it keeps those two rules, and only then.
4. A proposed plan cuts only on the dates that were asked for and never takes more than the target. What it takes and its shortfall add up to the target.
5. A shortfall always comes with the limits that held the plan back, and each of them really applied. Every bed has at least one, and so does every day on which a recovery period rules out cutting it.
6. A bed is never expected to grow more than its curve says.
7. No cut can be safely added to a proposed plan that's short, either of an uncut bed or after a bed's last cut. So it has no cuts only if the target is 0, or no safe plan could take anything.

## Other rules
- A bed's biomass is what stands on the day of the survey, after its `last_cut`, which can be on that day but no later.
- A bed may start below its floor. It can't be cut until it has grown above it.
- Below a curve's first level, growth tapers to nothing at 0 kg. Above its top level, a bed loses what the top level loses, and gains nothing.
- Dieback stops at 0 kg, even if the curve gives a greater loss.
- Times of year are spaced as in a leap year, so a date has the same growth in every year.
- A cut of 0 kg in a hand-made plan still opens the bed, and starts its recovery. The planner proposes none, but has no other smallest cut, and no limit on a day's work.
- A cut that breaks a rule still counts as made when the rest of its plan is judged.
- `project` follows a plan even if it's unsafe. A cut of more than the whole bed leaves 0 kg.
- A shore is refused if it has no beds, a repeated name, an unknown neighbor or curve, a bed that's its own neighbor, or a field that isn't known. Names are compared exactly.
- A plan file's other columns are ignored. A field or a column that's given twice is refused, and so is a row with more cells than the header.
- On a day when a bed has nothing above its floor, only the floor is reported as its limit. Having no time to recover is only reported for days with no other limit.
- No weight, and no plan's total, may be over a trillion kg.
