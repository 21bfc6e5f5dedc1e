# Notes

## Open questions about the spec
- **When does a recovery period end?** The day of the cut isn't counted, which is the safer reading. A bed with 30 recovery days that's cut on 1 March recovers through 31 March, and its neighbors open on 1 April. So neighbors are never cut on the same day, even with 0 recovery days.
- **May a bed be cut during its own recovery?** The spec only speaks of adjacent beds. It's refused, and so is a second cut of a bed on one day.
- **What if only one of two beds lists the other?** They're neighbors both ways.
- **Does the floor also guard against dieback after a cut?** No, it's tested at the cut. A bed that's cut to its floor in autumn may be projected to sink below it in winter, and can't be cut again until it's back above it. A cooperative that wants a margin has to raise the floor.

## Rules that must always hold
1. No cut takes a bed below its floor.
2. No bed is opened while it or a neighbor is recovering, even from a cut made before the plan began.
3. A plan made by hand passes the check if it keeps those two rules, and only then.
4. A proposed plan cuts only on the dates that were asked for and never takes more than the target. What it takes and its shortfall add up to the target.
5. A shortfall always comes with the limits that held the plan back, and each of them really applied.
6. A bed is never expected to grow more than its curve says.
