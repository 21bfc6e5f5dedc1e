# shorebeds
A Stet library, with a small command, that plans wild seaweed harvests. It projects each bed forward, proposes dated cuts toward a target and checks plans made by hand. No cut takes a bed below its floor, and no bed is opened while it or a neighbor is recovering. Plans can also be held to what the crew can work, and proposed in whole bags. NOTES.md has the finer points.

## The command
`stet build src/shorebeds/main.stet -o tmp/shorebeds` builds the command.

    $ tmp/shorebeds plan examples/cove.json --target 4000 --through 2027-10-31
    date        bed                kg
    2027-05-21  seal-rock    1558.335
    2027-05-21  north-ledge  1491.619
    2027-07-21  mill-cove     950.046

    The target of 4000.000 kg is met, in 3 cuts.

Cuts may begin on the day of the survey, or on `--from DATE`. `--csv` prints them as a plan file. When the planner can't reach the target, it prints its best schedule, and then what held it back:

    $ tmp/shorebeds plan examples/cove.json --target 9000 --through 2027-10-31
    date        bed                kg
    2027-03-28  seal-rock    1353.467
    2027-03-28  north-ledge  1193.934
    2027-05-28  mill-cove     717.177
    2027-07-13  north-ledge   964.716
    2027-07-13  seal-rock     908.428
    2027-09-12  mill-cove     923.301
    2027-10-28  north-ledge   641.234
    2027-10-28  seal-rock     616.170

    Short by 1681.573 kg: 7318.427 of 9000.000 kg by 2027-10-31, in 8 cuts.

    bed          held back by                 days  up to kg
    north-ledge  the recovery of mill-cove     119  1189.420
    north-ledge  its floor                       3  1500.000
    north-ledge  its own recovery              123   502.440
    …

`days` counts the days on which that limit kept more from being cut, and `up to kg` is the most that it kept standing on any one of them. Limits overlap, so those weights don't add up to the shortfall. The limit `no time to recover before a later cut` counts the days on which a bed was open and had some to spare, but a cut would have left it recovering at the plan's next cut of it or of a neighbor.

    $ tmp/shorebeds check examples/cove.json examples/by-hand.csv
    The plan isn't safe.

    date        bed               kg  problem
    2027-03-20  north-ledge  800.000  mill-cove is recovering for 45 days after its cut on 2027-02-10
    2027-06-01  mill-cove    900.000  leaves 1058.101 kg, below the floor of 1200.000 kg

    $ tmp/shorebeds project examples/cove.json --plan examples/by-hand.csv --through 2027-03-02
    date,north-ledge,mill-cove,seal-rock
    2027-03-01,2600.000,1300.000,3100.000
    2027-03-02,2602.396,1303.339,3101.014

To replan in mid-season, give any of the three commands `--made FILE`, a plan file of the cuts made since the survey:

    $ tmp/shorebeds plan examples/cove.json --made examples/made.csv --target 2000 --from 2027-06-01 --through 2027-10-31
    date        bed                kg
    2027-07-21  mill-cove    1262.156
    2027-09-05  north-ledge   737.844

    The target of 2000.000 kg is met, in 2 cuts.

Made cuts take their weight and start their recoveries, but aren't judged, and don't count toward the target. A plan has to come after the latest of them, and without `--from` it begins on the next day.

To keep to what the crew can work, give `plan` or `check` either or both of `--days FILE`, the working days and their capacities, and `--min-cut KG`, the smallest cut that's worth the trip:

    $ tmp/shorebeds plan examples/cove.json --days examples/days.csv --min-cut 200 --target 6000 --through 2027-10-31
    date        bed                kg
    2027-05-21  mill-cove     648.118
    2027-07-16  north-ledge  1000.000
    2027-07-17  seal-rock    1000.000
    2027-09-15  north-ledge   800.000
    2027-09-16  seal-rock     800.000

    Short by 1751.882 kg: 4248.118 of 6000.000 kg by 2027-10-31, in 5 cuts.
    Full working days: 5 of 12.
    …

A day is full if the plan leaves none of its capacity, or less than the smallest cut. A shortfall then has three more limits: `no work that day`, `the day's capacity` on a full day, and `the smallest cut`, when the bed has less than that above its floor, or the shortfall is less. `check` lists each cut that's not on a working day, is on a day that's over its capacity, or is under the smallest cut. If those are the only problems, it says "The plan is safe, but can't be worked."

To cut in whole bags, give `plan` the weight of one as `--bag KG`, alone or with any other option. The schedule and the `--csv` file then have a last column, `bags`:

    $ tmp/shorebeds plan examples/cove.json --bag 25 --target 4000 --through 2027-10-31
    date        bed                kg  bags
    2027-05-21  seal-rock    1550.000    62
    2027-05-21  north-ledge  1475.000    59
    2027-07-21  mill-cove     975.000    39

    The target of 4000.000 kg is met, in 3 cuts.

A plan never goes over its target, so a target that isn't a whole number of bags always leaves a shortfall. A shortfall has one more limit, `whole bags`, when what the bed has above its floor, or the shortfall, is at least the smallest cut but too little for a cut of whole bags. A day with too little left for such a cut is full. `check` and `project` don't take the option, since a plan made by hand and the made cuts may have any weights.

An option that takes a value is refused if it's given twice, so keep all made cuts in one file.

The exit code is 0 for success, 1 for a shortfall or a plan that's unsafe or can't be worked, 2 for bad input and 3 if output was lost.

## The files
Weights are in kilograms, with up to three decimal places. A **plan** is CSV, with the columns `date`, `bed` and `kg`. **Working days** are CSV, with the columns `from`, `through` and `kg`, like [examples/days.csv](examples/days.csv). On each day of a row, both ends included, the crew can land that weight from all beds together. A day in no row, or with 0 kg, isn't a working day. Rows may be in any order, but can't share a day or end before they start.

In these CSV files, only a bed's name may run over a line's end. Any other cell that does is refused, with the line on which it begins, since ditto marks (`"`) on two rows would otherwise hide the second.

A file of cuts may have a column `bags`. Each of its cells must be empty or a whole number, and all rows with a number must give exactly the same weight per bag. Zero bags goes only with 0 kg, and the reverse, and such a row fits any bag. Otherwise the file is refused, with the lines at fault. A row with an empty cell may have any weight, and `kg` alone says what a cut takes.

A **shore** is JSON, like [examples/cove.json](examples/cove.json):
- `surveyed_on` is the day on which the beds have the given biomass.
- Each of the `beds` has a `name`, `neighbors`, `biomass`, `floor`, `recovery_days` and the name of a `curve`. If it was cut before it was surveyed, give the date as `last_cut`.
- Each of the `curves` has rising `biomass` levels, and `seasons` in calendar order. A season has a month and day (`on`), and the `growth` in **kg per day** at each level, which is negative for dieback. The figures are for a whole bed, so beds of different sizes need different curves.

## The library
To use it in your project, run `stet add DIR coop/shorebeds`, where DIR is this folder, and write `import coop/shorebeds`. [shorebeds.stet](shorebeds.stet) has all that you can call, and [examples/two_beds.stet](examples/two_beds.stet) is a whole program that uses it. The library reads no files and no clock.

| Call | Module in src/ | Returns |
|-|-|-|
| `Curve(levels, seasons)` | curve | a regrowth curve |
| `Shore(surveyed_on, beds)` | shore | a shore whose names and neighbors have been checked |
| `with_made_cuts(shore, made)` | cuts | the shore with those cuts in its beds' `made` lists, which `project`, `propose` and `check_plan` count |
| `shore.latest_made_cut()` | shore | the day after which a plan may begin, or none |
| `WorkingDays(spells)` | crew | the working days, from a `Spell { from, through, kg }` for each row |
| `Crew { days, smallest_cut }` | crew | the crew's limits, either of which may be left out. A `Request` has them as its `crew` |
| `count_bags(kg, bag)` | bags | how many bags a weight is, or none if that isn't a whole number. A `Bag` is a weight of more than 0 kg, and a `Request` may have one as its `bag` |
| `project(shore, cuts, last_day)` | projection | each bed's biomass on each morning |
| `propose(shore, request)` | planner | cuts, their total, the shortfall and its limits, and how many working days there are and are full |
| `check_plan(shore, cuts, crew)` | safety | the breaches, of which a safe and workable plan has none. `crew` may be left out, and `problem.is_unsafe()` tells the two kinds apart |
| `total_weight(cuts)` | cuts | what a plan takes in all |
| `read_shore`, `read_plan`, `read_working_days`, `write_plan`, `write_projections` | formats | the files' contents as values, and a plan or projections as CSV. `write_plan(cuts, bag)` adds the column `bags`, and requires cuts of whole bags |

**Growth** goes a day at a time: a bed is cut first, and what's left then grows. Curves are interpolated linearly in both time of year and biomass, wrap around the new year, and are rounded down to the gram.

**The planner** cuts in rounds. It tries up to about 200 rotations, which differ in when the rounds start, how far apart they are, which bed goes first, and whether earlier cuts leave a bed where it regrows fastest. It keeps the one with the most harvest up to the target, then the fewest cuts, then the earliest end. If that's short, it adds cuts wherever a bed is still free after its last one. A shortfall means that it found no plan, and not that there is none. A year's plan for 1,000 beds takes about 5 seconds, and one for 10,000 about a minute and a half. For very long plans, the time grows as the square of their length: the example's three beds take about a second for 100 years, and half a minute for 800. A year's made cuts add little, but a million of them take up to half a minute.

With working days, a round goes on from day to day until its beds are cut, and starts early if the days that are left couldn't land it. Up to about 50 more rotations try to fit each cut to a day with room for it, so planning takes up to twice as long. A plan that's short by less than the smallest cut is planned again, once or twice, for all that there is, and the target is shared between the heaviest of those cuts if it can be.

With a bag, the rounds cut only whole bags, and leave the rest standing. If that's a bag or more short, the planner also tries its plan without bags, rounded down, so planning takes about twice as long.

A plan that's still short tries each of its cuts heavier. Failing that, the planner takes its plan for a trillion kg, and tries each of those cuts lighter, or heavier if that plan takes less. So a target is met whenever one such change, or that plan as it is, would meet it exactly within all of the rules. The second plan about doubles the time, and is skipped if the target is more than the crew could land, or than the beds could give at their fastest growth.

The size of a curve's table makes little difference to time or memory, since beds with the same curve share it. A curve's `levels` and `seasons` are `Frozen` lists, so compare them by their `.value`.

## What's proved, and what isn't
The proofs are about the library, from the values that it's given to those that it returns. They go by projected weights, so they say nothing about a survey or a curve that's wrong. A floor is only kept on the day of a cut, and a bed may die back below it later. The proofs use claims of Stet's libraries that are proved separately, and none rests on unproved library code. `slow/trust.sh` checks that.

**Proved:**
- A curve is accepted exactly when it has a level above 0 kg, its levels rise, and it has seasons, in calendar order, each with a figure for each level. It then holds the table that it was given, with no growth at 0 kg added if the levels start higher.
- A day's growth is exactly the table's linear interpolation, rounded down to the gram, except that a bed neither grows past the top level nor falls below 0 kg. Within those bounds, it's the table's own figure at each point of the table, and it's nowhere more than the highest figure.
- A shore is accepted exactly when it has beds, their names differ, each lists only other beds of that shore, no last cut is after the survey, and each bed's made cuts are its own and not before the survey. Two beds are neighbors if either lists the other.
- `with_made_cuts` refuses only an unknown bed or a date before the survey. It gives each bed all of its made cuts, and changes nothing else. A made cut takes the same weight, and closes its bed for the same days, as it would in a plan.
- Working days are accepted exactly when no row ends before it starts and no two share a day. Each day then has its row's capacity, or none if it's in no row.
- The check finds a plan safe exactly when each cut leaves its bed's projected floor standing, and falls outside the recovery periods of that bed and its neighbors, including those from before the plan. That counts every made cut, and judges none of them. It refuses to judge a plan exactly when that has an unknown bed, a date that's before the survey or isn't after every made cut, or a total of over a trillion kg.
- The check passes a plan exactly when it's safe, each cut is on a working day and at least the smallest cut, and no day's cuts take more than its capacity.
- `count_bags` gives a number exactly when that many bags weigh just what it was given.
- `project` gives the same biomass that the check goes by. It refuses just the plans that the check refuses to judge, so it follows an unsafe one.
- A proposal's harvest is the total of its cuts, and adds up with its shortfall to the target. A request is refused exactly when it starts before the survey, doesn't start after every made cut, or ends before it starts.
- A shortfall lists each limit that held a bed back on a requested day, once, with the right number of days and the right weight. A target that's met has no limits.
  - The floor counts only on days when the bed has nothing above it, and is then the only limit. It doesn't count when what's above it is less than a bag, or is needed for a later cut. When a bed has some to spare, a day that isn't a working day counts only as `no work that day`, even during a recovery.
  - Each limit really applied. On a day that it counts, no further cut could take anything from that bed safely, within the crew's limits and the target, and in whole bags if there's a bag. If the limit is the floor or a recovery, such a cut would be unsafe.
  - On a day when a bed has no limit, no recovery period stands in the way of cutting it.
- If there are working days, a proposal has the right count of those on the requested dates, and of the full ones.
- `with_made_cuts`, `check_plan`, `project` and `propose` always finish, given the time and memory. The first three never panic. `propose` can panic only if the search fails a check below, or in splitting the shore into stretches, the groups of beds that are linked as neighbors.

**Checked on every call:** the search isn't proved, so `propose` checks its answer, and panics if that's wrong. It's proved that no proposal gets past those checks unless:
- It's safe, keeps to the requested dates and the crew's limits, and stays within the target. Its cuts are in order of date, and none is of 0 kg.
- With a bag, each of its cuts is a whole number of bags.
- If it's short, it names a limit for every bed, and no cut can be added to a bed that it leaves uncut, or after a bed's last cut, safely, within the crew's limits and the target, and in whole bags if there's a bag. More may still be had by moving cuts, or by adding one earlier.
- It has cuts, unless the target is 0 or no plan could take anything on those dates safely, within the crew's limits and the target, and in whole bags if there's a bag.

**Only tested:**
- That the search passes those checks, on drawn shores that include steep curves and extreme weights, and the split into stretches.
- How much the planner harvests. These tests aren't a bound for other shores, and REVIEWS.md has one of two beds where it gets only half of what's possible.
  - It may not get less than it does today from 40 sample coasts, or from one of 1,000 beds. Some of those are also tried with a crew, or in bags.
  - On the 40, a plan in bags for all there is gets at least what rounding down the plan without them would.
  - Against an exhaustive search of a week on 512 rows of three beds, with no crew or bag, it gets 94% of what's possible overall, and 65% on the worst.
- That a plan that's short takes each bed's last cut down to its floor, unless that day's capacity is used up. With a bag, that no bed's last cut could take one more.
- That the target is shared between cuts, rather than missed by less than the smallest cut. The search may miss a way to do that, as it may miss any plan.
- That a target is met whenever one heavier cut would meet it, or the plan for a trillion kg would, as it is or with one lighter cut.
- That a large table plans about as fast as a small one.
- The details of each breach.
- Reading and printing the files, including that no row is lost, the column `bags`, the messages, and the command's options and exit codes, which include `--made`, `--days`, `--min-cut`, `--bag`, an option that's given twice and the day on which a plan begins without `--from`.

**Not checked at all:** the proofs only cover the cuts that reach the library. These slips in a file can't be seen:
- A lone row with a number of bags has no other to disagree with, so a wrong number there passes. So do rows that are all wrong in the same proportion.
- A made cut that's listed twice counts twice.
- A file that's cut short in its last number is read as it stands.
