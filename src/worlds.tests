// Small generated shores, and a plain model of the rules that's written from SPEC.md and NOTES.md.
import ./bags { Bag }
import ./crew { Crew, WorkingDays }
import ./curve { Curve }
import ./cuts { Cut }
import ./samples { day, season, shore_of, spell }
import ./shore { Bed, Shore }
import ./weight { Growth, Kg, Weight }

pub type Few = Int where 0 <= it <= 8
pub type Length = Int where 0 <= it <= 30
type Figure = Int where -4 <= it <= 9

pub data SmallBed {
  lists: [Bool; 4],
  biomass: Few,
  floor: Few,
  recovery_days: Few,
  days_since_cut: Few?,
  growth: [Figure; 4],
}

pub const names = ["a", "b", "c", "d"]

pub fn small_shore(beds: [SmallBed; 4]) -> Shore {
  shore_of(List.filled_by(4, at => {
    small = beds[at]
    growth = small.growth[..].map(kg => Growth(kg))
    var neighbors = List<Text>()
    for other in 0..4 {
      if other != at and small.lists[other] { neighbors.push(names[other]) }
    }

    Bed {
      name: names[at],
      neighbors,
      biomass: Weight(small.biomass * 10),
      floor: Weight(small.floor * 5),
      recovery_days: small.recovery_days,
      last_cut: small.days_since_cut.map(days => day(-days)),
      curve: Curve([30, 70], [season("03-03", growth[..2]), season("03-17", growth[2..])]),
    }
  }))
}

type WildWeight = Int where 0 <= it <= 5
type WildFigure = Int where -5 <= it <= 5

pub data WildBed {
  small: SmallBed,
  biomass: WildWeight,
  floor: WildWeight,
  growth: [[WildFigure; 3]; 2],
  rests_forever: Bool,
}

// The scale of a wild shore. A crew's figures run higher than a bed's, so its huge unit is smaller.
pub table Unit | for_shore: Kg   | for_crew: Kg {
  gram         | 0.001           | 0.001
  kilogram     | 1               | 1
  huge         | 200_000_000_000 | 20_000_000_000
}

// The curves are so steep that a deeper cut can leave more standing the next day, the weights run
// from a few grams to the most that's allowed, and few beds are linked, so that there are
// stretches.
pub fn wild_shore(beds: [WildBed; 4], unit: Kg) -> Shore {
  tame = small_shore([beds[0].small, beds[1].small, beds[2].small, beds[3].small]).beds
  shore_of(List.filled_by(4, at => {
    wild = beds[at]
    rows = wild.growth[..].map(row => row[..].map(figure => Growth(unit * figure)))
    Bed {
      ..tame[at],
      neighbors: copy tame[at].neighbors.first_items(at % 2),
      biomass: unit * wild.biomass,
      floor: unit * wild.floor,
      recovery_days: if wild.rests_forever and at == 0 {
        1 << 56
      } else {
        wild.small.recovery_days
      },
      curve: Curve([0, unit * 2, unit * 4], [season("03-03", rows[0]), season("03-09", rows[1])]),
    }
  }))
}

pub type Position = Int where 0 <= it <= 3

// A cut on one of the first nine days, which may break any rule.
pub data SmallCut { on_day: Few, at: Position, kg: Few }

pub fn small_cuts(drawn: [SmallCut]) -> List<Cut> {
  drawn.map(each => Cut { date: day(each.on_day), bed: names[each.at], kg: Weight(each.kg * 5) })
}

// Its capacities repeat every five days, and a third of them are 0 kg.
pub data SmallCrew { capacities: [Few; 5]?, smallest_cut: Few }

pub fn SmallCrew.capacity(self, today: Int) -> Int? { max((try @capacities)[today % 5] - 2, 0) * 7 }

// Each unit is a kilogram, unless a test scales it. Of the days off, only the odd ones are listed.
pub fn SmallCrew.crew(self, unit: Kg = 1) -> Crew {
  smallest_cut = unit * (@smallest_cut * 3)
  if @capacities is none { return Crew { smallest_cut } }

  spells = List.filled_by(50, today => spell(today, today, unit * (@capacity(today) else 0)))
  listed = spells.filter(each => each.kg > 0 or each.from.day % 2 == 1)
  Crew { days: WorkingDays(listed.reversed()), smallest_cut }
}

// Few of these divide a small crew's capacities or its smallest cut.
pub type SmallBag = Int where 1 <= it <= 12

pub fn bag_of(small: SmallBag, unit: Kg = 1.5) -> Bag { unit * small }

// Goes through the first 50 days, which are all that a small crew has.
pub fn model_is_workable(crew: SmallCrew, cuts: [Cut]) -> Bool {
  for today in 0..50 {
    var landed: Kg = 0
    for cut in cuts.filter(cut => cut.date == day(today)) {
      if cut.kg < Kg(crew.smallest_cut * 3) { return false }
      landed += cut.kg
      if crew.capacity(today) is some(most) and (most == 0 or landed > Kg(most)) { return false }
    }
  }

  true
}

// Lives through the first 100 days with a countdown for each bed. Only growth is the real code's,
// and that has a model of its own. It's told of made cuts by `made`, and not by the beds.
pub fn model_is_safe(beds: [Bed], cuts: [Cut], made: [Cut] = []) -> Bool {
  var biomass = beds.map(bed => Kg(bed.biomass)), closed_for = List.filled(beds.size, 0)
  for today in -10..100 {
    for at, bed in beds {
      if bed.last_cut == day(today) { closed_for[at] = bed.recovery_days + 1 }
    }

    for cut in made.filter(cut => cut.date == day(today)) {
      at = beds.find_where(bed => bed.name == cut.bed) else panic("the cut is of a bed")
      biomass[at] = max(biomass[at] - cut.kg, 0)
      closed_for[at] = beds[at].recovery_days + 1
    }

    for cut in cuts.filter(cut => cut.date == day(today)) {
      at = beds.find_where(bed => bed.name == cut.bed) else panic("the cut is of a bed")
      for other, bed in beds {
        is_near = other == at or bed.neighbors.has(cut.bed) or beds[at].neighbors.has(bed.name)
        if is_near and closed_for[other] > 0 { return false }
      }

      biomass[at] -= cut.kg
      if biomass[at] < beds[at].floor { return false }
      closed_for[at] = beds[at].recovery_days + 1
    }

    for at, bed in beds {
      if today >= 0 { biomass[at] = bed.curve.grow(day(today), biomass[at]) }
      closed_for[at] -= 1
    }
  }

  true
}
