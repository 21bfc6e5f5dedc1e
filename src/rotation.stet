// Harvests a shore in rounds. Nothing here has to be trusted, since the planner checks the result.
import time { Date, DayNumber }
import ./bags { Bag, round_down }
import ./cuts { Cut }
import ./load { Load }
import ./projection { project_bed }
import ./request { Request }
import ./rooms { Room }
import ./shore { Shore }
import ./weight { Kg, Weight, max_weight }

// Rounds begin `delay` days after the request's first day, and come every `spacing` days. A
// round that the crew can't finish goes on over the next working days.
pub data Rotation {
  delay: Size = 0,
  spacing: Size = 1,
  depth: Depth = :to_floor,
  priority: Priority = :richest,
  pace: Pace = :eager,
} where spacing > 0

// A gentle cut leaves a bed at the level where it regrows fastest, if that's above its floor. Each
// bed's last cut still goes down to the floor, if the target needs it.
pub type Depth = to_floor | gentle

// Which bed goes first in a round: the one with the most to cut, the one that closes the least of
// its neighbors' harvest for what it gives, or the richest of those that the day's room would hold
// back least.
pub type Priority = richest | least_blocking | best_fit

// An eager rotation fills each day of a round, and starts one early if the later days couldn't land
// it. A patient one keeps to its dates, and spends no recovery on a cut that a later day has more
// room for. Where the room does hold a cut back, it leaves the bed enough for another.
pub type Pace = eager | patient

// A bed's position, with what a priority sorts it by.
data SortKeys { at: Size, kg: Weight, blocking: F64 = 0.0 }

// Returns the positions of the beds that have something available.
fn Priority.order(self, shore: Shore, available: [Weight], room: Weight) -> List<Size> {
  require available.size == shore.beds.size
  claim every at in result { at < available.size }

  // Each bed carries its keys. If a sort's closure looked them up by position, the proof of that
  // index would rest on an unproved claim of std's, and so would every claim of `propose`.
  var open = List<SortKeys>()
  for at, kg in available {
    if kg > 0 { open.push(SortKeys { at, kg }) }
  }

  open.sort_by(bed => -bed.kg)
  if self is :best_fit { open.sort_by(bed => max(bed.kg - room, 0)) }
  if self is :least_blocking {
    // A bed's harvest is only lost once, however many of its neighbors are cut, so they share it.
    shares = List.filled_by(available.size, at => {
      rivals = shore.adjacent[at].count(other => available[other] > 0)
      if rivals == 0 { 0.0 } else { F64(available[at]) / F64(rivals) }
    })

    open = open.map(bed => SortKeys {
      ..bed,
      blocking: shore.adjacent[bed.at].sum(other => shares[other]) / F64(bed.kg),
    })

    open.sort_by(bed => bed.blocking)
  }

  open.map(bed => bed.at)
}

fn Rotation.starts_round(self, days_in: Size) -> Bool {
  days_in >= @delay and (days_in - @delay) % @spacing == 0
}

// What each bed weighs on the morning of the request's first day.
pub fn starting_biomass(shore: Shore, request: Request) -> List<Weight> {
  require request.first_day >= shore.surveyed_on
  claim never panics
  claim result.size == shore.beds.size

  lead = time.days_between(shore.surveyed_on, request.first_day)
  shore.beds.map(bed => project_bed(bed, shore.surveyed_on, [], request.first_day)[lead])
}

// Returns the cuts by date, given the starting biomass. They stop when they reach the target.
pub fn Rotation.follow(
  self,
  shore: Shore,
  request: Request,
  biomass: [Weight],
  rooms: [Room],
) -> List<Cut> {
  require biomass.size == shore.beds.size
  claim never panics
  claim result.sum(cut => cut.kg) <= request.target

  var harvest = Harvest(shore, biomass, request, @depth), is_in_round = false
  for days_in, room in rooms {
    if harvest.wanted == 0 or harvest.wanted < harvest.smallest_cut { break }

    // There's always a closing round, to take what has grown since the one before.
    is_last_day = room.later == 0
    is_closing = is_last_day or (@pace is :eager and harvest.is_pressed(room))
    if is_closing { harvest.keep = floors(shore) }
    is_in_round = is_in_round or is_closing or @starts_round(days_in)
    if is_in_round and room.today > 0 { is_in_round = harvest.cut_round(room, @priority, @pace) }
    if is_last_day { break }
    harvest.grow(room.date)
  }

  harvest.take_leftovers()
  harvest.cuts
}

fn floors(shore: Shore) -> List<Weight> { shore.beds.map(bed => bed.floor) }

// A bed's latest cut so far: its position among the cuts, its day's position in `unused`, and what
// it left above the floor.
data LastCut { position: Size, day: Size, spare: Weight }

// A bed that's to be cut today, with all that it has above what it keeps.
data ChosenBed { at: Size, available: Weight }

// A harvest under way.
type Harvest {
  shore: read Shore,
  target: Weight,
  wanted: Weight,
  smallest_cut: Weight,
  bag: Bag?,
  biomass: List<Weight>,
  keep: List<Weight>,
  opens_on: List<Int>,
  last_cuts: List<LastCut?>,
  cuts: List<Cut> = [],
  unused: List<Weight> = [],  // The room that's left on each day of a round so far.
}
  claim @biomass.size == @keep.size == @opens_on.size == @last_cuts.size == @shore.beds.size
  claim every at, bed in @shore.beds { @keep[at] >= bed.floor }
  claim every last_cut in @last_cuts {
    if last_cut is some(last) { last.position < @cuts.size and last.day < @unused.size }
  }
  claim @cuts.sum(cut => cut.kg) + @wanted == @target

fn Harvest.new(shore: Shore, biomass: [Weight], request: Request, depth: Depth) -> Harvest {
  require biomass.size == shore.beds.size

  var harvest = Harvest {
    shore,
    target: request.target,
    wanted: request.target,
    smallest_cut: request.crew.smallest_cut,
    bag: request.bag,
    biomass,
    keep: match depth {
      :to_floor => floors(shore)
      :gentle => shore.beds.map(bed => max(bed.floor, bed.curve.most_productive_level()))
    },
    last_cuts: List.filled(shore.beds.size, none),
    opens_on: List.filled(shore.beds.size, Int(shore.surveyed_on.day_number())),
  }

  for at, bed in shore.beds {
    if bed.last_cut is some(date) { harvest.close_around(at, date) }
    for cut in bed.made { harvest.close_around(at, cut.date) }
  }

  harvest
}

fn Harvest.close_around(edit self, at: Size, cut_on: Date) {
  recovered = cut_on.day_number() + @shore.beds[at].recovery_days + 1
  @opens_on[at] = max(@opens_on[at], recovered)
  for other in @shore.adjacent[at] { @opens_on[other] = max(@opens_on[other], recovered) }
}

// What could be cut from a bed today, before it's rounded down to whole bags.
fn Harvest.available(self, at: Size, today: DayNumber) -> Weight {
  if @opens_on[at] > today { return 0 }
  kg = @biomass[at] - @keep[at]
  if kg < @smallest_cut { 0 } else { kg }
}

// Whether the later days have too little room for what's wanted of the beds that are open today.
fn Harvest.is_pressed(self, room: Room) -> Bool {
  if @wanted <= room.later { return false }

  var left = room.later
  for at, bed in @shore.beds {
    if @opens_on[at] > room.date.day_number() { continue }
    left = Weight.of(left - round_down(max(@biomass[at] - bed.floor, 0), @bag)) else return true
  }

  false
}

// Cuts the open beds, in order of priority, as far as the day has room. Each cut closes its
// neighbors. Returns whether the round has to go on another day.
fn Harvest.cut_round(edit self, room: Room, priority: Priority, pace: Pace) -> Bool {
  today = room.date.day_number()
  available = List.filled_by(@biomass.size, at => @available(at, today))
  var load = Load(min(room.today, @wanted), @smallest_cut), chosen = List<ChosenBed>()
  var has_waiting = false
  for at in priority.order(@shore, available, load.limit) {
    invariant load.limit <= min(room.today, @wanted) and are_offers_of(chosen, load, @keep)

    if not load.has_room() { break }
    kg = @available(at, today)
    if kg == 0 { continue }
    bagged = round_down(kg, @bag)
    offer = if pace is :patient { @patient_offer(bagged, load.left, room) } else { bagged }
    if offer == 0 {
      has_waiting = true
      continue
    }

    load.add(offer)
    chosen.push(ChosenBed { at, available: kg })
    @close_around(at, room.date)
  }

  @cut_load(room, chosen, load)
  has_waiting or not load.has_room()
}

// How much of a bed's available weight to put up for what's left of today's load.
fn Harvest.patient_offer(self, kg: Weight, left: Weight, room: Room) -> Weight {
  if @wanted <= room.today or room.later == 0 { return kg }
  if left < min(kg, room.best_later) { return 0 }

  would_leave_a_scrap = 0 < kg - left < @smallest_cut
  if would_leave_a_scrap and kg >= @smallest_cut * 2 { kg - @smallest_cut } else { kg }
}

// Whether each of the load's offers is from a chosen bed that has that much above what it keeps.
spec fn are_offers_of(chosen: [ChosenBed], load: Load, keep: [Weight]) -> Bool {
  chosen.size == load.offers.size and every n, bed in chosen {
    bed.at < keep.size
      and load.offers[n] <= bed.available
      and keep[bed.at] + bed.available <= max_weight
  }
}

fn Harvest.cut_load(edit self, room: Room, chosen: [ChosenBed], load: Load) {
  proved require load.limit <= min(room.today, @wanted) and are_offers_of(chosen, load, @keep)

  shares = load.shares()
  @unused.push(room.today - shares.sum())
  for n, bed in chosen {
    invariant shares[n..].sum() <= @wanted

    at = bed.at
    @cuts.push(Cut { date: room.date, bed: @shore.beds[at].name, kg: shares[n] })
    @biomass[at] = @keep[at] + (bed.available - shares[n])
    @wanted -= shares[n]
    @last_cuts[at] = LastCut {
      position: @cuts.size - 1,
      day: @unused.size - 1,
      spare: @biomass[at] - @shore.beds[at].floor,
    }
  }
}

fn Harvest.grow(edit self, date: Date) {
  for at, bed in @shore.beds { @biomass[at] = bed.curve.grow(date, @biomass[at]) }
}

// Adds to each bed's last cut what it left above the floor, since no later cut depends on that. The
// top-up's `deepen_last_cuts` would come too late, since rotations are ranked by what they take,
// and it's too slow to run for each of them.
fn Harvest.take_leftovers(edit self) {
  for last_cut in @last_cuts {
    last = last_cut else continue
    extra = min(round_down(last.spare, @bag), min(@unused[last.day], @wanted))
    @unused[last.day] -= extra
    @cuts[last.position].kg += extra
    @wanted -= extra
  }
}
