// What a plan asks of the crew on each day, and whether the crew can do it.
import time { Date }
import ./crew { Crew }
import ./cuts { Cut, is_light_enough, taken_exactly }
import ./request { Request }
import ./weight { Weight, max_weight }

pub spec fn is_workable(crew: Crew, cuts: [Cut]) -> Bool {
  every cut in cuts { is_workable_cut(crew, cuts, cut) }
}

pub spec fn is_workable_cut(crew: Crew, cuts: [Cut], cut: Cut) -> Bool {
  cut.kg >= crew.smallest_cut
    and if crew.capacity_on(cut.date) is some(capacity) {
      capacity > 0 and taken_exactly(cuts, cut.date) <= capacity
    }
}

// Whether the cuts leave none of a working day's capacity, or less than the lightest cut.
pub spec fn is_full(request: Request, cuts: [Cut], date: Date) -> Bool {
  capacity = request.crew.capacity_on(date) else return false
  room = capacity - taken_exactly(cuts, date)
  capacity > 0 and (room <= 0 or room < request.lightest_cut())
}

// What some cuts take from all beds together.
pub type Workload { pub readonly total: Weight, by_date: Map<Date, Weight> }
  claim every _, kg in @by_date { kg <= @total }

pub spec fn is_workload_of(cuts: [Cut], workload: Workload) -> Bool {
  workload.total == cuts.sum(cut => cut.kg)
    and every date: Date { workload.on(date) == taken_exactly(cuts, date) }
}

pub fn Workload.new(cuts: [Cut]) -> Workload {
  proved require is_light_enough(cuts)
  claim is_workload_of(cuts, result)

  var workload = Workload { total: 0, by_date: Map() }
  for done, cut in cuts {
    invariant is_workload_of(cuts[..done], workload)

    workload.add(cut.date, cut.kg)
  }

  workload
}

pub fn Workload.on(self, date: Date) -> Weight { @by_date.get(date) else 0 }

pub fn Workload.fills(self, request: Request, date: Date) -> Bool {
  capacity = request.crew.capacity_on(date) else return false
  capacity > 0 and capacity - @on(date) < max(request.lightest_cut(), 0.001)
}

// What more the crew could land on a date. With no limit, that's the most that any plan takes.
pub fn Workload.room_on(self, crew: Crew, date: Date) -> Weight {
  capacity = crew.capacity_on(date) else return max_weight
  max(capacity - @on(date), 0)
}

pub fn Workload.add(edit self, date: Date, kg: Weight) {
  proved require @total + kg <= max_weight
  claim @total == old @total + kg
  claim every day: Date {
    @on(day) == (old self).on(day) + if day == date { kg } else { 0 }
  }

  @by_date[date] = @on(date) + kg
  @total += kg
}

pub data DayCount { working: Size, full: Size }

pub spec fn is_day_count(request: Request, cuts: [Cut], dates: [Date], count: DayCount) -> Bool {
  count.working == dates.count(date => request.crew.works_on(date))
    and count.full == dates.count(date => is_full(request, cuts, date))
}

pub fn count_days(request: Request, cuts: [Cut], dates: [Date]) -> DayCount {
  proved require is_light_enough(cuts)
  claim is_day_count(request, cuts, dates, result)

  workload = Workload(cuts)
  DayCount {
    working: dates.count(date => request.crew.works_on(date)),
    full: dates.count(date => workload.fills(request, date)),
  }
}
