// Uses the library without any files: plans two beds, checks a plan made by hand, replans, and
// plans for a crew and in bags.
import shorebeds {
  Bed, Crew, Curve, Cut, Request, Season, Shore, Spell, TimeOfYear, WorkingDays, check_plan,
  propose,
}
import time { Date }

fn main() {
  spring = Date { year: 2027, month: 3, day: 1 }
  autumn = Date { year: 2027, month: 10, day: 31 }
  curve = Curve(
    [0, 2000, 4000],
    [
      Season { on: TimeOfYear { month: 1, day: 15 }, growth: [0, -1, -4] },
      Season { on: TimeOfYear { month: 7, day: 15 }, growth: [0, 12, 0] },
    ],
  )

  shore = Shore(spring, [
    Bed { name: "east", neighbors: ["west"], biomass: 2600, floor: 1500, recovery_days: 60, curve },
    Bed { name: "west", neighbors: ["east"], biomass: 1900, floor: 1200, recovery_days: 45, curve },
  ])

  proposal = propose(shore, Request { target: 3000, first_day: spring, last_day: autumn })
  for cut in proposal.cuts { Console.print("{cut.date}: {cut.kg} kg from {cut.bed}") }
  Console.print("short by {proposal.shortfall} kg")

  for breach in check_plan(shore, [Cut { date: spring, bed: "west", kg: 800 }]) {
    Console.print("{breach.cut.bed}: {breach.problem}")
  }

  summer = Date { year: 2027, month: 7, day: 1 }
  since = shorebeds.with_made_cuts(shore, [Cut { date: summer, bed: "east", kg: 2000 }])
  _ = propose(since, Request { target: 500, first_day: spring, last_day: autumn }) catch e {
    Console.print(e.text())
  }

  rest = Request { target: 500, first_day: summer.with_day(2), last_day: autumn }
  for cut in propose(since, rest).cuts { Console.print("then {cut.bed} on {cut.date}") }

  days = WorkingDays([Spell { from: summer, through: summer.with_day(5), kg: 600 }])
  crew = Crew { days, smallest_cut: 100 }
  workable = propose(shore, Request { target: 500, first_day: spring, last_day: autumn, crew })
  for cut in workable.cuts { Console.print("the crew cuts {cut.kg} kg on {cut.date}") }
  for breach in check_plan(shore, [Cut { date: spring, bed: "west", kg: 200 }], crew) {
    Console.print("{breach.cut.date}: {breach.problem}")
  }

  in_bags = Request { target: 510, first_day: spring, last_day: spring, bag: 25 }
  Console.print(shorebeds.write_plan(propose(shore, in_bags).cuts, in_bags.bag))
}
