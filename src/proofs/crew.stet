// Shows that comparing each spell with the one before it finds any day that's shared.
part of crew

proof fn order_keeps_them_apart(a: [Spell], b: [Spell]) {
  require is_permutation(a, b)
  claim are_apart(a) == are_apart(b)

  prove every date: Date { spells_on(a, date) == spells_on(b, date) }
}

proof fn an_overlap_shares_a_day(spells: [Spell], i: Int) {
  require 1 <= i < spells.size
  require spells[i - 1].from <= spells[i].from <= spells[i - 1].through
  require spells[i].from <= spells[i].through
  claim not are_apart(spells)

  date = spells[i].from
  prove spells_on(spells[..i], date) >= 1
  prove spells_on(spells[i..], date) >= 1
  prove spells_on(spells, date) >= 2
}

proof fn spells_in_order_are_apart(spells: [Spell]) {
  require are_in_order(spells)
  claim are_apart(spells)

  prove every date: Date { spells_on(spells, date) <= 1 } by { one_spell_at_most(spells, date) }
}

proof fn one_spell_at_most(spells: [Spell], date: Date) {
  require are_in_order(spells)
  claim spells_on(spells, date) <= 1

  last = spells.last() else return
  before = spells[..spells.size - 1]
  one_spell_at_most(before, date)
  prove if last.from <= date { spells_on(before, date) == 0 }
}
