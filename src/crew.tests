import ./samples { date, day, spell }
import ./worlds { Few }

test "a spell gives its capacity to each of its days, and other days have none" {
  days = WorkingDays([spell(5, 5, 70), spell(1, 2, 30), spell(3, 3, 0)])
  expect day(0).through(day(6)).map(each => days.capacity_on(each)) == [0, 30, 30, 0, 0, 70, 0]
  expect WorkingDays([]).capacity_on(day(0)) == 0
}

test "a spell may cover the whole calendar" {
  days = WorkingDays([Spell { from: date("0000-01-01"), through: date("9999-12-31"), kg: 1 }])
  expect days.capacity_on(date(each("0000-01-01", "2027-03-01", "9999-12-31"))) == 1
}

test "a spell that ends before it starts is refused" {
  expect WorkingDays([spell(0, 1, 5), spell(4, 3, 5)]) fails :ends_before_start(_)
}

test "spells that share a day are refused, even if they agree or have no capacity" {
  expect WorkingDays([spell(4, 8, each(0, 5)), spell(0, 4, 5)]) fails :shared_day(_)
  expect WorkingDays([spell(0, 30, 5), spell(40, 41, 5), spell(9, 9, 5)]) fails :shared_day(_)
}

test "working days are what listing each spell's dates would give" (drawn: [(Few, Few, Few); 3]) {
  spells = drawn[..].map(((start, length, kg)) => spell(3 * start, 3 * start + length, Weight(kg)))
  listed = spells.flat_map(each => each.from.through(each.through).map(on => (on, each.kg)))
  days = WorkingDays(spells) catch e {
    expect e is :shared_day(shared) and listed.count(((on, _)) => on == shared) > 1
    return
  }

  capacities = Map.of_pairs(listed)
  expect capacities.size == listed.size
  for on in day(-1).through(day(33)) { expect days.capacity_on(on) == (capacities.get(on) else 0) }
}
