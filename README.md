# shorebeds
shorebeds plans wild seaweed harvests for a cooperative that cuts from many **beds**, or patches of shore. You describe the beds and say how much you want by when. It proposes dated cuts, or tells you how far short it fell and why. It also checks plans made by hand, and projects how each bed will grow. It's a Stet library, with a small command.

It uses these words:
- A bed's **biomass** is the weight of its living seaweed. The **survey** is the day on which you measured that, and every later weight is projected from it.
- A bed's **floor** is the weight that a cut has to leave standing.
- A bed's **recovery** is its days of rest after a cut. During those, neither it nor a neighbor may be cut.
- A plan is **safe** if all of its cuts keep to the floors and the recoveries.

No plan that it proposes or passes is unsafe, and no proposal takes more than you asked for. [What's proved](#whats-proved-and-what-is-only-tested) says how sure that is. Please read [What to beware of](#what-to-beware-of) before you rely on a plan.

## Planning a season
Build the command with `stet build src/shorebeds/main.stet -o tmp/shorebeds`. Then describe your shore in a JSON file, like this one. All weights are in kilograms, with up to three decimal places.

    $ cat examples/cove.json
    {
      "surveyed_on": "2027-03-01",
      "curves": {
        "rockweed": {
          "biomass": [0, 1000, 2000, 4000],
          "seasons": [
            {"on": "01-15", "growth": [0, 0, -1, -4]},
            {"on": "04-15", "growth": [0, 6, 9, 1]},
            {"on": "07-15", "growth": [0, 8, 12, 0]},
            {"on": "10-15", "growth": [0, 2, 2, -2]}
          ]
        }
      },
      "beds": [
        {"name": "north-ledge", "neighbors": ["mill-cove"], "curve": "rockweed",
         "biomass": 2600, "floor": 1500, "recovery_days": 60},
        {"name": "mill-cove", "neighbors": ["north-ledge", "seal-rock"], "curve": "rockweed",
         "biomass": 1300, "floor": 1200, "recovery_days": 45, "last_cut": "2027-02-10"},
        {"name": "seal-rock", "neighbors": ["mill-cove"], "curve": "rockweed",
         "biomass": 3100, "floor": 1800, "recovery_days": 60}
      ]
    }

- `surveyed_on` is the day of the survey.
- Each of the `beds` has a name of its own, and the name of its curve. Two beds are neighbors if either lists the other. If a bed was cut before it was surveyed, give that date as `last_cut`.
- Each of the `curves` is a table of regrowth, with rising `biomass` levels, and `seasons` in calendar order. A season has a month and a day (`on`), and the `growth` in **kg per day** at each level, which is negative where the bed dies back. The figures are for a whole bed, so beds of different sizes need different curves.

Ask `plan` for a target weight by a last day:

    $ tmp/shorebeds plan examples/cove.json --target 4000 --through 2027-10-31
    date        bed                kg
    2027-05-21  seal-rock    1558.335
    2027-05-21  north-ledge  1491.619
    2027-07-21  mill-cove     950.046

    The target of 4000.000 kg is met, in 3 cuts.

Cuts may begin on the day of the survey, or on the day that you give as `--from DATE`. With `--csv`, the cuts are printed as a plan file, which the other commands can read.

### When the target isn't reached
The planner then prints the best plan that it found, the **shortfall**, and the limits that held each bed back:

    $ tmp/shorebeds plan examples/cove.json --target 9000 --through 2027-10-31
    date        bed                kg
    2027-03-28  seal-rock    1353.467
    2027-03-28  north-ledge  1193.934
    2027-05-28  mill-cove     717.177
    2027-07-13  north-ledge   964.716
    2027-07-13  seal-rock     908.428
    2027-09-12  mill-cove     923.301
    2027-10-28  north-ledge   641.234
    2027-10-28  seal-rock     616.170

    Short by 1681.573 kg: 7318.427 of 9000.000 kg by 2027-10-31, in 8 cuts.

    bed          held back by                 days  up to kg
    north-ledge  the recovery of mill-cove     119  1189.420
    north-ledge  its floor                       3  1500.000
    north-ledge  its own recovery              123   502.440
    …

`days` counts the days on which that limit kept more from being cut, and `up to kg` is the most that it kept standing on any one of them. Limits overlap, so those weights don't add up to the shortfall. The last four limits in this table come with the options further down.

| Limit | It counts on a day when |
|-|-|
| `its floor` | The bed has nothing above its floor. No other limit counts on that day. |
| `its own recovery`, `the recovery of` a neighbor | That bed is recovering. |
| `no time to recover before a later cut` | The bed is open, but a cut would leave it recovering at the plan's next cut of it or of a neighbor. |
| `no work that day` | It isn't a working day. No other limit counts on that day, even a recovery. |
| `the day's capacity` | The day is full. |
| `the smallest cut` | What the bed has above its floor, or the shortfall, is less than the smallest cut. |
| `whole bags` | Both of those reach the smallest cut, but one is too little for a cut of whole bags. |

## Checking and projecting a plan
A plan file is CSV, with the columns `date`, `bed` and `kg`, like [examples/by-hand.csv](examples/by-hand.csv). `check` says that a plan is safe, or lists each of its problems:

    $ tmp/shorebeds check examples/cove.json examples/by-hand.csv
    The plan isn't safe.

    date        bed               kg  problem
    2027-03-20  north-ledge  800.000  mill-cove is recovering for 45 days after its cut on 2027-02-10
    2027-06-01  mill-cove    900.000  leaves 1058.101 kg, below the floor of 1200.000 kg

`project` prints each bed's biomass on each morning, with or without a plan. It follows a plan even if that's unsafe.

    $ tmp/shorebeds project examples/cove.json --plan examples/by-hand.csv --through 2027-03-02
    date,north-ledge,mill-cove,seal-rock
    2027-03-01,2600.000,1300.000,3100.000
    2027-03-02,2602.396,1303.339,3101.014

Each day, a bed is cut first, and what's left then grows. Growth is interpolated linearly in both time of year and biomass, wraps around the new year, and is rounded down to the gram. If a curve's levels start above 0 kg, growth tapers to nothing at 0 kg. A bed neither grows past its curve's top level nor falls below 0 kg.

## Options
You can combine any of these. An option that takes a value is refused if it's given twice.

### Replanning in mid-season
Give any of the three commands `--made FILE`, one plan file with all of the cuts made since the survey:

    $ tmp/shorebeds plan examples/cove.json --made examples/made.csv --target 2000 --from 2027-06-01 --through 2027-10-31
    date        bed                kg
    2027-07-21  mill-cove    1262.156
    2027-09-05  north-ledge   737.844

    The target of 2000.000 kg is met, in 2 cuts.

These **made cuts** take their weight and start their recoveries, but they aren't judged, and don't count toward the target. A plan has to come after the latest of them, and without `--from` it begins on the next day.

### Keeping to what the crew can work
`plan` and `check` take `--days FILE` for the working days, and `--min-cut KG` for the **smallest cut** that's worth the trip.

The working days are CSV, with the columns `from`, `through` and `kg`, like [examples/days.csv](examples/days.csv). On each day of a row, both ends included, the crew can land that weight from all beds together, which is the day's **capacity**. A day in no row, or with 0 kg, isn't a working day. Rows may be in any order, but can't share a day or end before they start.

    $ tmp/shorebeds plan examples/cove.json --days examples/days.csv --min-cut 200 --target 6000 --through 2027-10-31
    date        bed                kg
    2027-05-21  mill-cove     648.118
    2027-07-16  north-ledge  1000.000
    2027-07-17  seal-rock    1000.000
    2027-09-15  north-ledge   800.000
    2027-09-16  seal-rock     800.000

    Short by 1751.882 kg: 4248.118 of 6000.000 kg by 2027-10-31, in 5 cuts.
    Full working days: 5 of 12.
    …

A working day is **full** if the plan leaves none of its capacity, or too little for another cut. `check` lists each cut that isn't on a working day, is on a day that's over its capacity, or is under the smallest cut. If those are the only problems, it says "The plan is safe, but can't be worked."

### Cutting in whole bags
Give `plan` the weight of one bag, which is more than 0 kg, as `--bag KG`. The schedule and the `--csv` file then have a last column, `bags`:

    $ tmp/shorebeds plan examples/cove.json --bag 25 --target 4000 --through 2027-10-31
    date        bed                kg  bags
    2027-05-21  seal-rock    1550.000    62
    2027-05-21  north-ledge  1475.000    59
    2027-07-21  mill-cove     975.000    39

    The target of 4000.000 kg is met, in 3 cuts.

A plan never goes over its target, so a target that isn't a whole number of bags always leaves a shortfall. `check` and `project` don't take this option, since a plan made by hand and the made cuts may have any weights.

## Exit codes and bad input
The exit code is 0 for success, 1 for a shortfall or for a plan that's unsafe or can't be worked, 2 for bad input and 3 if output was lost.

In a CSV file, only a bed's name may run over a line's end. Any other cell that does is refused, with the line on which it begins, since ditto marks (`"`) on two rows would otherwise hide the second.

If a file of cuts has a column `bags`, each of its cells must be empty or a whole number, and all rows with a number must give exactly the same weight per bag. Zero bags goes only with 0 kg, and the reverse, and such a row fits any bag. Otherwise the file is refused, with the lines at fault. A row with an empty cell may have any weight, and `kg` alone says what a cut takes.

## What to beware of
- **Every weight after the survey is a projection.** If the survey or a curve is wrong, a plan that's called safe may not be.
- **A floor is only kept on the day of a cut.** A bed that's cut to its floor in autumn may die back below it in winter.
- **A shortfall doesn't mean that no plan exists.** The search can get just half of what's possible. Take two neighbors that don't grow, with 250 kg to spare each. The first needs 10 days to recover, and the second needs 1. In three days, the planner cuts only the first, though the second and then the first would give 500 kg. If you see a better plan, give it to `check`.
- **Easing a request can lower the harvest.** One more working day, or a later last day, changes which plans are tried, and the best of those may take less.
- **A shortfall in bags may never name the floor,** since a bed with less than a bag above its floor is put down to `whole bags`.
- **Some slips in a file can't be seen.** A made cut that's listed twice counts twice. A file that's cut short in its last number is read as it stands. A wrong number of bags passes if it's on the only row that has one, or if all rows are wrong in the same proportion.
- **A spreadsheet may run a bed's name as a formula,** if the name is like `=seal`. `project` prevents that by putting a `'` in front. `plan --csv` doesn't, since its file has to be read back.

## The library
To use it in your project, run `stet add DIR coop/shorebeds`, where DIR is this folder, and write `import coop/shorebeds`. [shorebeds.stet](shorebeds.stet) has all that you can call, and [examples/two_beds.stet](examples/two_beds.stet) is a whole program that uses it. The library reads no files and no clock.

| Call | Module in src/ | Returns |
|-|-|-|
| `Curve(levels, seasons)` | curve | a regrowth curve |
| `Shore(surveyed_on, beds)` | shore | a shore whose names and neighbors have been checked |
| `with_made_cuts(shore, made)` | cuts | the shore with those cuts in its beds' `made` lists, which `project`, `propose` and `check_plan` count |
| `shore.latest_made_cut()` | shore | the day after which a plan may begin, or none |
| `WorkingDays(spells)` | crew | the working days, from a `Spell { from, through, kg }` for each row |
| `Crew { days, smallest_cut }` | crew | the crew's limits, either of which may be left out. A `Request` has them as its `crew` |
| `count_bags(kg, bag)` | bags | how many bags a weight is, or none if that isn't a whole number. A `Bag` is a weight of more than 0 kg, and a `Request` may have one as its `bag` |
| `project(shore, cuts, last_day)` | projection | each bed's biomass on each morning |
| `propose(shore, request)` | planner | cuts, their total, the shortfall and its limits, and how many working days there are and are full |
| `check_plan(shore, cuts, crew)` | safety | the breaches, of which a safe and workable plan has none. `crew` may be left out, and `problem.is_unsafe()` tells the two kinds apart |
| `total_weight(cuts)` | cuts | what a plan takes in all |
| `read_shore`, `read_plan`, `read_working_days`, `write_plan`, `write_projections` | formats/ | the files' contents as values, and a plan or projections as CSV. `write_plan(cuts, bag)` adds the column `bags`, and requires cuts of whole bags |

A curve's `levels` and `seasons` are `Frozen` lists, so compare them by their `.value`.

## How the planner searches
The planner cuts in rounds. A **rotation** is one way to do that: when the rounds start, how far apart they are, which bed goes first, and whether earlier cuts leave a bed where it regrows fastest. With working days, a round goes on from day to day until its beds are cut, and may start early if the days that are left couldn't land it. The search, in [src/search.stet](src/search.stet), has three stages, and stops as soon as the target is met.

1. It tries up to about 200 rotations, or 250 with working days. It keeps the one with the most harvest up to the target, then the fewest cuts, then the earliest end. Then it adds cuts wherever a bed is still free after its last one.
2. It tries some remedies. With a bag, it plans without bags and rounds each cut down. If less than the smallest cut is missing, it plans for all there is, and shares the target between the heaviest cuts. Last, it tries each cut heavier.
3. It repeats those two stages for a trillion kg, and tries each cut of that plan lighter, or heavier if the plan takes less than the target. It skips this if the target is more than the crew could land, or than the beds could give at their fastest growth.

A year's plan takes about 5 seconds for 1,000 beds, and about a minute and a half for 10,000. Working days, a bag and the third stage can each double that. The time grows as the square of a very long plan's length, so the example's three beds take about a second for 100 years, and half a minute for 800. The size of a curve's table matters little, and so do a year's made cuts, though a million of them take up to half a minute.

## What's proved, and what is only tested
The proofs are about the library, from the values that it's given to those that it returns. They use claims of Stet's libraries that are proved separately, and `slow/trust.sh` checks that none rests on unproved library code. [NOTES.md](NOTES.md) has the rules that must always hold, and the finer ones that this page leaves out.

### The main guarantees
- **The check is proved right.** It finds a plan safe exactly when each cut leaves its bed's projected floor standing, and falls outside every recovery of that bed and its neighbors, including those from before the plan. It passes a plan exactly when that's safe and within the crew's limits.
- **Every proposal is checked before you see it.** The search isn't proved, so `propose` checks its answer on every call, and panics if that's wrong. It's proved that a proposal only gets past if it's safe, and keeps to the dates, the target, the crew's limits and whole bags.
- **A shortfall's account is proved right.** The harvest is the total of the cuts, and adds up with the shortfall to the target. Each limit that held a bed back is listed once, with the right days and weight.

### Also checked on every call
Here a cut is *allowed* if it's safe, and keeps to the dates, the target, the crew's limits and whole bags.
- A proposal's cuts are in order of date, and none is of 0 kg.
- A short plan names a limit for every bed.
- No allowed cut can be added to a short plan, of an uncut bed or after a bed's last cut. More may still be had by moving cuts, or by adding one earlier.
- A proposal has cuts, unless the target is 0 or no plan of allowed cuts could take anything.

### Also proved
About growth:
- A day's growth is exactly the table's linear interpolation, rounded down to the gram, and kept between 0 kg and the top level as described above. Within those bounds, it's the table's own figure at each point of the table, and nowhere more than the highest figure.
- `project` gives the same biomass that the check goes by.
- `with_made_cuts` gives each bed all of its made cuts, and changes nothing else. A made cut takes the same weight, and closes its bed for the same days, as it would in a plan.

About limits and counts:
- Each limit really applied. On a day that it counts, no further cut of that bed would be allowed. If the limit is the floor or a recovery, such a cut would be unsafe.
- On a day when a bed has no limit, no recovery stands in the way of cutting it.
- A target that's met has no limits.
- The counts of working days and of full days are right.
- `count_bags` gives a number exactly when that many bags weigh just what it was given.

About what's accepted:
- A curve is accepted exactly when it has a level above 0 kg, its levels rise, and it has seasons, in calendar order, each with a figure for each level. It then holds the table that it was given, with no growth at 0 kg added if the levels start higher.
- A shore is accepted exactly when it has beds, their names differ, each lists only other beds of that shore, no last cut is after the survey, and each bed's made cuts are its own and not before the survey. Two beds are then neighbors exactly when either lists the other.
- Made cuts are refused only for an unknown bed or a date before the survey.
- Working days are accepted exactly when no row ends before it starts and no two share a day. Each day then has its row's capacity, or none if it's in no row.
- The check and `project` refuse a plan exactly when it has an unknown bed, a date that's before the survey or isn't after every made cut, or a total of over a trillion kg.
- A request is refused exactly when it starts before the survey, doesn't start after every made cut, or ends before it starts.

About crashes:
- `with_made_cuts`, `check_plan`, `project` and `propose` always finish, given the time and memory.
- The first three never panic. `propose` can panic only if the search fails its checks, or in splitting the shore into stretches, the groups of beds that are linked as neighbors.

### Only tested
- The search passes its checks on drawn shores, which include steep curves and extreme weights. The split into stretches is tested with it.
- The planner takes at least the recorded harvests from 40 sample coasts, and from a coast of 1,000 beds. Some of those are also tried with a crew, or in bags.
- On the 40 coasts, a plan in bags for all there is gets at least what rounding down the plan without them would.
- On 512 rows of three beds, for a week with no crew or bag, it gets 94% of what an exhaustive search does overall, and 65% on the worst row.
- A short plan takes each bed's last cut down to its floor, unless that day's capacity is used up. With a bag, no bed's last cut could take one more.
- The target is shared between cuts where the second stage can do that, rather than missed by less than the smallest cut.
- A target is met whenever one heavier cut would meet it, or the plan for a trillion kg would, as it is or with one lighter cut.
- A large table plans about as fast as a small one.
- The details of each problem that the check lists are right.
- The files are read and printed correctly, with no row lost. The command's options, messages and exit codes are as described, and the examples on this page print what they show.
