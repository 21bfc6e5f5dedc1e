// Harvests a shore in rounds. Nothing here has to be trusted, since the planner checks the result.
import time { Date, DayNumber }
import ./cuts { Cut }
import ./projection { project_bed }
import ./request { Request }
import ./shore { Shore }
import ./weight { Kg, Weight }

// Rounds begin `delay` days after the request's first day, and come every `spacing` days.
pub data Rotation {
  delay: Size = 0,
  spacing: Size = 1,
  depth: Depth = :to_floor,
  priority: Priority = :richest,
} where spacing > 0

// A gentle cut leaves a bed at the level where it regrows fastest, if that's above its floor. Each
// bed's last cut still goes down to the floor, if the target needs it.
pub type Depth = to_floor | gentle

// Which bed goes first in a round: the one with the most to cut, or the one that closes the least
// of its neighbors' harvest for what it gives.
pub type Priority = richest | least_blocking

data OpenBed { at: Size, kg: Weight, blocking: F64 = 0.0 }

// Returns the positions of the beds that have something available.
fn Priority.order(self, shore: Shore, available: [Weight]) -> List<Size> {
  require available.size == shore.beds.size
  claim every at in result { at < available.size }

  // Each bed carries its keys. If a sort's closure looked them up by position, the proof of that
  // index would rest on an unproved claim of std's, and so would every claim of `propose`.
  var open = List<OpenBed>()
  for at, kg in available {
    if kg > 0 { open.push(OpenBed { at, kg }) }
  }

  open.sort_by(bed => -bed.kg)
  if self is :least_blocking {
    // A bed's harvest is only lost once, however many of its neighbors are cut, so they share it.
    shares = List.filled_by(available.size, at => {
      rivals = shore.adjacent[at].count(other => available[other] > 0)
      if rivals == 0 { 0.0 } else { F64(available[at]) / F64(rivals) }
    })

    open = open.map(bed => OpenBed {
      ..bed,
      blocking: shore.adjacent[bed.at].sum(other => shares[other]) / F64(bed.kg),
    })

    open.sort_by(bed => bed.blocking)
  }

  open.map(bed => bed.at)
}

// There's always a round on the last day, to take what has grown since the one before.
fn Rotation.has_round(self, request: Request, date: Date) -> Bool {
  since = time.days_between(request.first_day, date) - @delay
  date == request.last_day or (since >= 0 and since % @spacing == 0)
}

// What each bed weighs on the morning of the request's first day.
pub fn starting_biomass(shore: Shore, request: Request) -> List<Weight> {
  require request.first_day >= shore.surveyed_on
  claim never panics
  claim result.size == shore.beds.size

  lead = time.days_between(shore.surveyed_on, request.first_day)
  shore.beds.map(bed => project_bed(bed, shore.surveyed_on, [], request.first_day)[lead])
}

// Returns the cuts by date, given the starting biomass. They stop when they reach the target.
pub fn Rotation.follow(self, shore: Shore, request: Request, biomass: [Weight]) -> List<Cut> {
  require biomass.size == shore.beds.size
  claim never panics
  claim result.sum(cut => cut.kg) <= request.target

  var harvest = Harvest(shore, biomass, request.target, @depth)
  for day in request.first_day.day_number()..=request.last_day.day_number() {
    if harvest.wanted == 0 { break }
    date = Date.from_day_number(day)
    if date == request.last_day { harvest.keep = floors(shore) }
    if @has_round(request, date) { harvest.cut_round(date, @priority) }
    harvest.grow(date)
  }

  harvest.deepen_last_cuts()
  harvest.cuts
}

fn floors(shore: Shore) -> List<Weight> { shore.beds.map(bed => bed.floor) }

// A bed's latest cut so far: its position among the cuts, and what it left above the floor.
data LastCut { position: Size, spare: Weight }

// A harvest under way.
type Harvest {
  shore: read Shore,
  target: Weight,
  wanted: Weight,
  biomass: List<Weight>,
  keep: List<Weight>,
  opens_on: List<Int>,
  last_cuts: List<LastCut?>,
  cuts: List<Cut> = [],
}
  claim @biomass.size == @keep.size == @opens_on.size == @last_cuts.size == @shore.beds.size
  claim every at, bed in @shore.beds { @keep[at] >= bed.floor }
  claim every last_cut in @last_cuts {
    if last_cut is some(last) { last.position < @cuts.size }
  }
  claim @cuts.sum(cut => cut.kg) + @wanted == @target

fn Harvest.new(shore: Shore, biomass: [Weight], target: Weight, depth: Depth) -> Harvest {
  require biomass.size == shore.beds.size

  var harvest = Harvest {
    shore,
    target,
    wanted: target,
    biomass,
    keep: match depth {
      :to_floor => floors(shore)
      :gentle => shore.beds.map(bed => max(bed.floor, bed.curve.most_productive_level()))
    },
    last_cuts: List.filled(shore.beds.size, none),
    opens_on: List.filled(shore.beds.size, Int(shore.surveyed_on.day_number())),
  }

  for at, bed in shore.beds {
    if bed.last_cut is some(date) { harvest.close_around(at, date) }
    for cut in bed.made { harvest.close_around(at, cut.date) }
  }

  harvest
}

fn Harvest.close_around(edit self, at: Size, cut_on: Date) {
  recovered = cut_on.day_number() + @shore.beds[at].recovery_days + 1
  @opens_on[at] = max(@opens_on[at], recovered)
  for other in @shore.adjacent[at] { @opens_on[other] = max(@opens_on[other], recovered) }
}

// What could be cut from a bed today.
fn Harvest.available(self, at: Size, today: DayNumber) -> Weight {
  if @opens_on[at] > today { 0 } else { max(@biomass[at] - @keep[at], 0) }
}

// Cuts the open beds, in order of priority. Each cut closes its neighbors.
fn Harvest.cut_round(edit self, date: Date, priority: Priority) {
  today = date.day_number()
  available = List.filled_by(@biomass.size, at => @available(at, today))
  for at in priority.order(@shore, available) {
    kg = min(@available(at, today), @wanted)
    if kg == 0 { continue }
    @cuts.push(Cut { date, bed: @shore.beds[at].name, kg })
    @biomass[at] -= kg
    @wanted -= kg
    @last_cuts[at] = LastCut {
      position: @cuts.size - 1,
      spare: @biomass[at] - @shore.beds[at].floor,
    }

    @close_around(at, date)
  }
}

fn Harvest.grow(edit self, date: Date) {
  for at, bed in @shore.beds { @biomass[at] = bed.curve.grow(date, @biomass[at]) }
}

// No later cut depends on what a bed's last one leaves.
fn Harvest.deepen_last_cuts(edit self) {
  for last_cut in @last_cuts {
    last = last_cut else continue
    extra = min(last.spare, @wanted)
    @cuts[last.position].kg += extra
    @wanted -= extra
  }
}
